// What a typed line means.
import unicode
import ./dates { Day }
import ./times

pub type Input =
  | blank
  | text(Text)
  | dated(Day, Text)        // The text may be empty, with the entry on the lines below.
  | timed(Day, time: Text)  // A heading like "Monday evening", with the entry on the lines below.
  | command(name: Text, argument: Text)

pub fn parse(typed: Str, today: Day) -> Input {
  claim if succeeds and result is :dated(day, _) | :timed(day, _) { day <= today }

  line = unicode.trim(typed)
  if line.is_empty() { return :blank }
  if line.strip_prefix("/") is some(command) {
    (name, argument) = command.cut(' ')
    return :command(name.lower_ascii(), unicode.trim(argument else ""))
  }

  if split_heading(line) is some((heading, rest)) and dates.parse(heading, today) is some(day) {
    return headed(day, line, rest)
  }

  (day, rest) = heading_without_colon(line, today) else return :text(line)
  headed(day, line, rest)
}

// `rest` is the end of the line, after its date.
fn headed(day: Day, line: Str, rest: Str) -> Input {
  text = unicode.trim(rest)
  if is_only_time(line, rest) { :timed(day, text) } else { :dated(day, text) }
}

// Of a line that `parse` refused: true if it's all heading, so that its entry is still to come.
pub fn is_only_heading(typed: Str, today: Day) -> Bool {
  line = unicode.trim(typed)
  if split_heading(line) is some((heading, rest)) and is_refused(heading, today) {
    return rest.is_empty()
      or is_only_time(line, rest)
      or times.without_time(line.trim_suffix(":")) == heading
  }

  (heading, after_dash) = cut_at_dash(line)
  text = after_dash else ""

  // A weekday is only refused along with the date after its dash.
  (if dates.is_weekday(heading) { cut_at_dash(text).1 else "" } else { text }).is_empty()
}

fn is_refused(heading: Str, today: Day) -> Bool {
  _ = dates.parse(heading, today) catch _ { return true }
  false
}

// Reads a date that's alone on its line or comes before a dash, and returns it with the text.
fn heading_without_colon(line: Str, today: Day) -> (Day, Str)? {
  claim if succeeds and result is some((day, _)) { day <= today }

  (heading, after_dash) = cut_at_dash(line)
  if is_prose(if after_dash is none { heading } else { heading.trim_suffix(".") }) { return none }
  date = times.without_time(heading)
  rest = if date.size < heading.size { line[date.size..] } else { after_dash else "" }

  // In "Monday - Jan 4", the weekday by itself may mean a later Monday.
  second = cut_at_dash(after_dash else "").0
  numbered = times.without_time(second)
  if dates.is_weekday(date) and numbered_date(numbered, today) is some(meant) {
    if dates.parse(date, today) is some(day) and day == meant {
      is_all_heading = date == heading and after_dash == second
      return (day, if is_all_heading { second[numbered.size..] } else { rest })
    }

    fail dates.DateProblem.not_on_calendar("{heading} - {second}")
  }

  if dates.is_only_short_weekdays(date) { return none }
  (try dates.parse(date, today), rest)
}

// Cuts at the first dash that's a word of its own.
fn cut_at_dash(text: Str) -> (Str, Str?) {
  var follows_space = false
  for (at, c) in unicode.char_indices(text) {
    after = text[at + c.utf8_size()..]
    if c is '-' | '–' | '—'
        and follows_space
        and (after.chars.first() is not some(next) or next.is_space()) {
      return (unicode.trim(text[..at]), unicode.trim(after))
    }

    follows_space = c.is_space()
  }

  (text, none)
}

// True for "Jan 4.", "Friday!", "Friday at last" and "June: 4", which only have a date's words.
fn is_prose(text: Str) -> Bool {
  ends_in_word = (text.bytes.last() is some(end) and (end.is_letter() or end.is_digit()))
    or times.ends_in_own_period(text)
  not ends_in_word or text.lower_ascii().ends_with(" at last") or split_heading(text) is not none
}

// The day that text like "Jan 4" names, even if it hasn't come yet.
fn numbered_date(text: Str, today: Day) -> Day? {
  if not text.bytes.any(byte => byte.is_digit()) { return none }
  dates.parse(text, today) catch problem {
    match problem {
      :in_future(day) => day
      :not_on_calendar(_) => none
    }
  }
}

const digits = ascii_set("0123456789")

// A date ends at a colon, which one like 2027-01-04 can do without. A time of day just before the
// colon goes with the text.
fn split_heading(line: Str) -> (Str, Str)? {
  if year_first_size(line) is some(end) {
    has_mark = line.get(end) is some(':' | ',' | '.' | ';')
    return (line[..end], line[end + Int(has_mark)..])
  }

  for at, byte in line.bytes {
    if byte != ':' { continue }
    hour = times.hour_start(line, at) else {
      date = times.without_time(line[..at])
      return (date, line[if date.size < at { date.size } else { at + 1 }..])
    }

    // "Jan 4 10:30" has a whole date before its time, and "June 4:30" doesn't.
    (date, rest) = (line[..hour], line[hour..])
    if not dates.ends_in_month_and_day(date) { continue }

    // "Monday - Jan 4 10:30" is read by its dash, as it is with any other time.
    is_dashed = cut_at_dash(date).1 is not none and times.is_time(cut_at_dash(rest).0)
    if not is_dashed { return (date, rest) }
  }

  none
}

// The size of a date like 2027-01-04 or 2027/1/4 at the start of the line.
fn year_first_size(line: Str) -> Int? {
  var end = line.bytes.skip(0, digits)
  if end != 4 or line.get(end) is not some('-' | '/' | '.') { return none }
  for _ in 0..2 {
    if line.get(end) != line[4] { return none }
    start = end + 1
    end = line.bytes.skip(start, digits)
    if not (1 <= end - start <= 2) { return none }
  }

  end
}

// True if the rest of the line is its heading's time of day, and has none of the entry.
fn is_only_time(line: Str, rest: Str) -> Bool {
  date = unicode.trim(line.trim_suffix(rest))
  (time, after_dash) = cut_at_dash(unicode.trim(rest.trim_suffix(":")))
  not [":", "-", "–", "—"].any(mark => date.ends_with(mark))
    and (after_dash else "").is_empty()
    and times.is_nothing_but_time(time)
}
