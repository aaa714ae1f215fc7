// What a typed line means.
import unicode
import ./dates { Day }

pub type Input =
  | blank
  | text(Text)
  | dated(Day, Text)  // The text may be empty, with the entry on the lines below.
  | command(name: Text, argument: Text)

pub fn parse(typed: Str, today: Day) -> Input {
  claim if succeeds and result is :dated(day, _) { day <= today }

  line = unicode.trim(typed)
  if line.is_empty() { return :blank }
  if line.strip_prefix("/") is some(command) {
    (name, argument) = command.cut(' ')
    return :command(name.lower_ascii(), unicode.trim(argument else ""))
  }

  (heading, rest) = split_heading(line) else return :text(line)
  day = dates.parse(heading, today) else return :text(line)
  :dated(day, unicode.trim(rest))
}

const word_ends = ascii_set(" \t,.;:")

// A date ends at a colon, which one like 2027-01-04 can do without.
fn split_heading(line: Str) -> (Str, Str)? {
  end = line.find_in(word_ends) else line.size
  if end == 10 and line[4] == '-' and line[7] == '-' {
    return (line[..end], line[min(end + 1, line.size)..])
  }

  for at, byte in line.bytes {
    if byte == ':' and not is_in_time(line[..at], line[at + 1..]) {
      return (line[..at], line[at + 1..])
    }
  }

  none
}

const digits = ascii_set("0123456789")

// True for the colon in "June 4:30 piano". The one in "Jan 4 10:30" does come after a date.
fn is_in_time(before: Str, after: Str) -> Bool {
  hour_start = (before.bytes.find_last_where(byte => not byte.is_digit()) else -1) + 1
  before[hour_start..].to_int() is some(hour)
    and hour <= 24
    and after.bytes.skip(0, digits) == 2
    and not dates.ends_in_month_and_day(before[..hour_start])
}
