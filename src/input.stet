// What a typed line means.
import unicode
import ./dates { Day }

pub type Input =
  | blank
  | text(Text)
  | dated(Day, Text)        // The text may be empty, with the entry on the lines below.
  | timed(Day, time: Text)  // A heading like "Monday evening", with the entry on the lines below.
  | command(name: Text, argument: Text)

pub fn parse(typed: Str, today: Day) -> Input {
  claim if succeeds and result is :dated(day, _) | :timed(day, _) { day <= today }

  line = unicode.trim(typed)
  if line.is_empty() { return :blank }
  if line.strip_prefix("/") is some(command) {
    (name, argument) = command.cut(' ')
    return :command(name.lower_ascii(), unicode.trim(argument else ""))
  }

  if split_heading(line) is some((heading, rest)) and dates.parse(heading, today) is some(day) {
    return headed(day, line, rest)
  }

  (day, rest) = heading_without_colon(line, today) else return :text(line)
  headed(day, line, rest)
}

// `rest` is the end of the line, after its date.
fn headed(day: Day, line: Str, rest: Str) -> Input {
  text = unicode.trim(rest)
  if is_only_time(line, rest) { :timed(day, text) } else { :dated(day, text) }
}

// Of a line that `parse` refused: true if it's all heading, so that its entry is still to come.
pub fn is_only_heading(typed: Str, today: Day) -> Bool {
  line = unicode.trim(typed)
  if split_heading(line) is some((heading, rest)) and is_refused(heading, today) {
    return rest.is_empty()
      or is_only_time(line, rest)
      or without_time_of_day(line.trim_suffix(":")) == heading
  }

  (heading, after_dash) = cut_at_dash(line)
  text = after_dash else ""

  // A weekday is only refused along with the date after its dash.
  (if dates.is_weekday(heading) { cut_at_dash(text).1 else "" } else { text }).is_empty()
}

fn is_refused(heading: Str, today: Day) -> Bool {
  _ = dates.parse(heading, today) catch _ { return true }
  false
}

// Reads a date that's alone on its line or comes before a dash, and returns it with the text.
fn heading_without_colon(line: Str, today: Day) -> (Day, Str)? {
  claim if succeeds and result is some((day, _)) { day <= today }

  (heading, after_dash) = cut_at_dash(line)
  if is_prose(if after_dash is none { heading } else { heading.trim_suffix(".") }) { return none }
  date = without_time_of_day(heading)
  rest = if date.size < heading.size { line[date.size..] } else { after_dash else "" }

  // In "Monday - Jan 4", the weekday by itself may mean a later Monday.
  second = cut_at_dash(after_dash else "").0
  numbered = without_time_of_day(second)
  if dates.is_weekday(date) and numbered_date(numbered, today) is some(meant) {
    if dates.parse(date, today) is some(day) and day == meant {
      is_all_heading = date == heading and after_dash == second
      return (day, if is_all_heading { second[numbered.size..] } else { rest })
    }

    fail dates.DateProblem.not_on_calendar("{heading} - {second}")
  }

  if dates.is_only_short_weekdays(date) { return none }
  (try dates.parse(date, today), rest)
}

// Cuts at the first dash that's a word of its own.
fn cut_at_dash(text: Str) -> (Str, Str?) {
  var follows_space = false
  for (at, c) in unicode.char_indices(text) {
    after = text[at + c.utf8_size()..]
    if c is '-' | '–' | '—'
        and follows_space
        and (after.chars.first() is not some(next) or next.is_space()) {
      return (unicode.trim(text[..at]), unicode.trim(after))
    }

    follows_space = c.is_space()
  }

  (text, none)
}

// True for "Jan 4.", "Friday!", "Friday at last" and "June: 4", which only have a date's words.
fn is_prose(text: Str) -> Bool {
  ends_in_word = (text.bytes.last() is some(end) and (end.is_letter() or end.is_digit()))
    or ["a.m.", "p.m."].any(ending => text.lower_ascii().ends_with(ending))
  not ends_in_word or text.lower_ascii().ends_with(" at last") or split_heading(text) is not none
}

// The day that text like "Jan 4" names, even if it hasn't come yet.
fn numbered_date(text: Str, today: Day) -> Day? {
  if not text.bytes.any(byte => byte.is_digit()) { return none }
  dates.parse(text, today) catch problem {
    match problem {
      :in_future(day) => day
      :not_on_calendar(_) => none
    }
  }
}

const digits = ascii_set("0123456789")

// A date ends at a colon, which one like 2027-01-04 can do without. A time of day just before the
// colon goes with the text.
fn split_heading(line: Str) -> (Str, Str)? {
  if year_first_size(line) is some(end) {
    has_mark = line.get(end) is some(':' | ',' | '.' | ';')
    return (line[..end], line[end + Int(has_mark)..])
  }

  for at, byte in line.bytes {
    if byte != ':' { continue }
    hour = time_start(line, at) else {
      date = without_time_of_day(line[..at])
      return (date, line[if date.size < at { date.size } else { at + 1 }..])
    }

    // "Jan 4 10:30" has a whole date before its time, and "June 4:30" doesn't.
    (date, rest) = (line[..hour], line[hour..])
    if not dates.ends_in_month_and_day(date) { continue }

    // "Monday - Jan 4 10:30" is read by its dash, as it is with any other time.
    is_dashed = cut_at_dash(date).1 is not none and is_time_of_day(cut_at_dash(rest).0)
    if not is_dashed { return (date, rest) }
  }

  none
}

// The size of a date like 2027-01-04 or 2027/1/4 at the start of the line.
fn year_first_size(line: Str) -> Int? {
  var end = line.bytes.skip(0, digits)
  if end != 4 or line.get(end) is not some('-' | '/' | '.') { return none }
  for _ in 0..2 {
    if line.get(end) != line[4] { return none }
    start = end + 1
    end = line.bytes.skip(start, digits)
    if not (1 <= end - start <= 2) { return none }
  }

  end
}

// "Monday at 6 pm", "Monday noon" and "Monday late evening, 9:30" are all "Monday".
fn without_time_of_day(heading: Str) -> Str {
  clock = before_clock_time(heading).map(before => without_at(before))
  up_to_part = if clock is some(before) { before.trim_suffix(",") } else { heading }
  if before_word(up_to_part, parts_of_day) is some(before) {
    return without_at(before_word(before, ["early", "late"]) else before)
  }

  clock else without_at(before_word(heading, named_hours) else return heading)
}

const parts_of_day = ["morning", "afternoon", "evening", "night"]
const named_hours = ["noon", "midnight"]

fn without_at(text: Str) -> Str { before_word(text, ["at"]) else text }

fn before_clock_time(text: Str) -> Str? {
  (before, last) = cut_last_word(text)
  if is_on_clock(last) { return before }
  if last is "am" | "pm" and before_hour(before) is some(date) { return date }

  // Only a plain space ends a clock time, so "6:15" may run on into its entry.
  (date, run_on) = text.cut_last(' ')
  if is_on_clock((try run_on).lower_ascii()) { date } else { none }
}

// Of text that comes before "am" or "pm". "Jan 4 pm" may mean January 4, so it's left to be
// refused.
fn before_hour(text: Str) -> Str? {
  (date, hour) = cut_last_word(text)
  is_day_of_month = dates.ends_in_month_and_day(text)
    and not (dates.ends_in_month_and_day(date) or date.ends_with(","))
  if is_on_clock(hour) or (is_hour(hour) and not is_day_of_month) { date } else { none }
}

fn is_on_clock(word: Str) -> Bool {
  word.get(0) is some('0'..='9') and (word.has(':') or word.ends_with("am") or word.ends_with("pm"))
}

// True for "6" and "6.30", which are only times before "am" or "pm".
fn is_hour(word: Str) -> Bool {
  (hour, minutes) = word.cut('.')
  hour.parse_digits(10) is some(1..=12) and (minutes else "0").parse_digits(10) is some(0..=59)
}

// What comes before the last word, if that's one of these.
fn before_word(text: Str, wanted: [Str]) -> Str? {
  from text

  (before, last) = cut_last_word(text)
  if wanted.has(last) { before } else { none }
}

// The word is in lower case, and "p.m." is "pm".
fn cut_last_word(text: Str) -> (Str, Text) {
  (before, last) = unicode.split_suffix_where(text, c => not c.is_space())
  (unicode.trim(before), last.lower_ascii().replace(".m.", "m").replace(".m", "m"))
}

// True if the rest of the line is its heading's time of day, and has none of the entry. A time is
// dropped if no entry comes, so "6:15-swam" mustn't pass for one.
fn is_only_time(line: Str, rest: Str) -> Bool {
  date = unicode.trim(line.trim_suffix(rest))
  (time, after_dash) = cut_at_dash(unicode.trim(rest.trim_suffix(":")))
  if [":", "-", "–", "—"].any(mark => date.ends_with(mark)) or not (after_dash else "").is_empty() {
    return false
  }

  words = unicode.words(time.lower_ascii())
    .join(" ")
    .replace(".", "")
    .replace(" am", "am")
    .replace(" pm", "pm")
  is_time_of_day(words)
    and unicode
      .split_where(cut_last_word(words).1, c => c.is_digit() or c is ':' | '-' | '–')
      .all(part => part is "" | "am" | "pm" | "ish" or is_time_of_day(part))
}

fn is_time_of_day(text: Str) -> Bool {
  not text.is_empty() and without_time_of_day(text).is_empty()
}

// Where the hour begins, if this colon is part of a time.
fn time_start(line: Str, colon: Int) -> Int? {
  start = (line.bytes[..colon].find_last_where(byte => not byte.is_digit()) else -1) + 1
  hour = try line[start..colon].to_int()
  if hour <= 24 and line.bytes.skip(colon + 1, digits) == colon + 3 { start } else { none }
}
