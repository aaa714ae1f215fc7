// What a typed line means.
import unicode
import ./dates { DateProblem, Day }
import ./times

pub type Input =
  | blank
  | text(Text)
  | command(name: Text, argument: Text)
  | dated(Day, Text)           // A heading, and the first line of its entry.
  | heading(Day, time: Text?)  // A heading alone, such as "Monday evening". Its entry is to come.
  | badly_dated(DateProblem)   // These are the same two, with a date that she refuses.
  | bad_heading(DateProblem)

pub fn parse(typed: Str, today: Day) -> Input {
  claim if result is :dated(day, _) | :heading(day, _) { day <= today }

  line = unicode.trim(typed)
  if line.is_empty() { return :blank }
  if line.strip_prefix("/") is some(command) {
    (name, argument) = command.cut(' ')
    return :command(name.lower_ascii(), unicode.trim(argument else ""))
  }

  read_by_colon(line, today) else read_by_dash(line, today) else :text(line)
}

// Reads "Jan 4: swam", and the dates that need no colon to end them.
fn read_by_colon(line: Str, today: Day) -> Input? {
  (date, rest) = try cut_after_date(line)
  day = dates.parse(date, today) catch problem {
    // Nothing of it is kept, so here any time before a closing colon will do, even "6:15🙂:".
    is_alone = rest.is_empty()
      or is_only_time(line, rest)
      or times.without_time(line.trim_suffix(":")) == date
    return refused(problem, is_alone)
  }

  accepted(try day, line, rest)
}

// Reads "Jan 4 - swam", and a date that's alone on its line.
fn read_by_dash(line: Str, today: Day) -> Input? {
  (heading, after_dash) = cut_at_dash(line)
  if is_prose(if after_dash is none { heading } else { heading.trim_suffix(".") }) { return none }
  (date, text) = (times.without_time(heading), after_dash else "")
  rest = if date.size < heading.size { line[date.size..] } else { text }
  if dates.is_weekday(date) and not text.is_empty() {
    return read_weekday_and_dash(line, date, text, rest, today)
  }

  if dates.is_only_short_weekdays(date) { return none }
  day = dates.parse(date, today) catch problem { return refused(problem, text.is_empty()) }
  accepted(try day, line, rest)
}

// A weekday's date may follow its dash, as in "Monday - Jan 4". The two have to agree, since the
// weekday by itself may mean a later Monday. `rest` is all that follows the weekday.
fn read_weekday_and_dash(
  line: Str,
  weekday: Str,
  after_dash: Str,
  rest: Str,
  today: Day,
) -> Input? {
  (second, entry) = cut_at_dash(after_dash)
  date = times.without_time(second)
  meant = numbered_date(date, today)
  if meant is none and dates.is_only_short_weekdays(weekday) { return none }

  // With a time in between, as in "Monday evening - Jan 4", the date belongs to the entry.
  is_one_heading = rest == after_dash
  is_alone = is_one_heading and (entry else "").is_empty()
  day = try (dates.parse(weekday, today) catch problem { return refused(problem, is_alone) })
  if meant is none { return accepted(day, line, rest) }
  if meant != day {
    return refused(:not_on_calendar("{cut_at_dash(line).0} - {second}"), is_alone)
  }

  accepted(day, line, if is_one_heading and entry is none { second[date.size..] } else { rest })
}

// `rest` is the end of the line, after its date.
fn accepted(day: Day, line: Str, rest: Str) -> Input {
  text = unicode.trim(rest)
  if text.is_empty() { return :heading(day, none) }
  if is_only_time(line, rest) { :heading(day, text) } else { :dated(day, text) }
}

fn refused(take problem: DateProblem, is_alone: Bool) -> Input {
  if is_alone { :bad_heading(problem) } else { :badly_dated(problem) }
}

// True if the rest of the line is its heading's time of day, and has none of the entry.
fn is_only_time(line: Str, rest: Str) -> Bool {
  date = unicode.trim(line.trim_suffix(rest))
  (time, after_dash) = cut_at_dash(unicode.trim(rest.trim_suffix(":")))
  not [":", "-", "–", "—"].any(mark => date.ends_with(mark))
    and (after_dash else "").is_empty()
    and times.is_nothing_but_time(time)
}

// True for "Jan 4.", "Friday!", "Friday at last" and "June: 4", which only have a date's words.
fn is_prose(text: Str) -> Bool {
  ends_in_word = (text.bytes.last() is some(end) and (end.is_letter() or end.is_digit()))
    or times.ends_in_own_period(text)
  not ends_in_word or text.lower_ascii().ends_with(" at last") or cut_after_date(text) is not none
}

// The day that text like "Jan 4" names, even if it hasn't come yet.
fn numbered_date(text: Str, today: Day) -> Day? {
  if not text.bytes.any(byte => byte.is_digit()) { return none }
  dates.parse(text, today) catch problem {
    match problem {
      :in_future(day) => day
      :not_on_calendar(_) => none
    }
  }
}

// Cuts at the first dash that's a word of its own.
fn cut_at_dash(text: Str) -> (Str, Str?) {
  var follows_space = false
  for (at, c) in unicode.char_indices(text) {
    after = text[at + c.utf8_size()..]
    if c is '-' | '–' | '—'
        and follows_space
        and (after.chars.first() is not some(next) or next.is_space()) {
      return (unicode.trim(text[..at]), unicode.trim(after))
    }

    follows_space = c.is_space()
  }

  (text, none)
}

// A date ends at a colon, which one like 2027-01-04 can do without. A time of day just before the
// colon goes with the text.
fn cut_after_date(line: Str) -> (Str, Str)? {
  if year_first_size(line) is some(end) {
    has_mark = line.get(end) is some(':' | ',' | '.' | ';')
    return (line[..end], line[end + Int(has_mark)..])
  }

  for at, byte in line.bytes {
    if byte != ':' { continue }
    hour = times.hour_start(line, at) else {
      date = times.without_time(line[..at])
      return (date, line[if date.size < at { date.size } else { at + 1 }..])
    }

    if is_ended_by_clock(line[..hour], line[hour..]) { return (line[..hour], line[hour..]) }
  }

  none
}

// `rest` begins with a time like 10:30. "Jan 4 10:30" has a whole date before it, and "June 4:30"
// doesn't. A line that dashes part into a date and its time is left to be read by those.
fn is_ended_by_clock(date: Str, rest: Str) -> Bool {
  dates.ends_in_month_and_day(date)
    and (cut_at_dash(date).1 is none or not times.is_time(cut_at_dash(rest).0))
}

const digits = ascii_set("0123456789")

// The size of a date like 2027-01-04 or 2027/1/4 at the start of the line.
fn year_first_size(line: Str) -> Int? {
  var end = line.bytes.skip(0, digits)
  if end != 4 or line.get(end) is not some('-' | '/' | '.') { return none }
  for _ in 0..2 {
    if line.get(end) != line[4] { return none }
    start = end + 1
    end = line.bytes.skip(start, digits)
    if not (1 <= end - start <= 2) { return none }
  }

  end
}
