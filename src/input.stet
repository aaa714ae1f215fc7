// What a typed line means.
import unicode
import ./dates { Day }

pub type Input =
  | blank
  | text(Text)
  | dated(Day, Text)  // The text may be empty, with the entry on the lines below.
  | command(name: Text, argument: Text)

pub fn parse(typed: Str, today: Day) -> Input {
  claim if succeeds and result is :dated(day, _) { day <= today }

  line = unicode.trim(typed)
  if line.is_empty() { return :blank }
  if line.strip_prefix("/") is some(command) {
    (name, argument) = command.cut(' ')
    return :command(name.lower_ascii(), unicode.trim(argument else ""))
  }

  (heading, rest) = split_heading(line) else return :text(line)
  day = dates.parse(heading, today) else return :text(line)
  :dated(day, unicode.trim(rest))
}

const digits = ascii_set("0123456789")

// A date ends at a colon, which one like 2027-01-04 can do without. A time of day just before the
// colon goes with the text.
fn split_heading(line: Str) -> (Str, Str)? {
  if year_first_size(line) is some(end) {
    has_mark = line.get(end) is some(':' | ',' | '.' | ';')
    return (line[..end], line[end + Int(has_mark)..])
  }

  for at, byte in line.bytes {
    if byte != ':' { continue }
    hour = time_start(line, at) else {
      date = without_time_of_day(line[..at])
      return (date, line[if date.size < at { date.size } else { at + 1 }..])
    }

    // "Jan 4 10:30" has a whole date before its time, and "June 4:30" doesn't.
    if dates.ends_in_month_and_day(line[..hour]) { return (line[..hour], line[hour..]) }
  }

  none
}

// The size of a date like 2027-01-04 or 2027/1/4 at the start of the line.
fn year_first_size(line: Str) -> Int? {
  var end = line.bytes.skip(0, digits)
  if end != 4 or line.get(end) is not some('-' | '/' | '.') { return none }
  for _ in 0..2 {
    if line.get(end) != line[4] { return none }
    start = end + 1
    end = line.bytes.skip(start, digits)
    if not (1 <= end - start <= 2) { return none }
  }

  end
}

// "Monday at 6pm" and "Monday evening" are both "Monday".
fn without_time_of_day(heading: Str) -> Str {
  (date, some(last)) = heading.cut_last(' ') else return heading
  word = last.lower_ascii()
  is_on_clock = word.get(0) is some('0'..='9')
    and (word.has(':') or word.ends_with("am") or word.ends_with("pm"))
  if is_on_clock or word is "morning" | "afternoon" | "evening" | "night" {
    date.trim_suffix(" at")
  } else {
    heading
  }
}

// Where the hour begins, if this colon is part of a time.
fn time_start(line: Str, colon: Int) -> Int? {
  start = (line.bytes[..colon].find_last_where(byte => not byte.is_digit()) else -1) + 1
  hour = try line[start..colon].to_int()
  if hour <= 24 and line.bytes.skip(colon + 1, digits) == colon + 3 { start } else { none }
}
