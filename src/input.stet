// What a typed line means.
import unicode
import ./dates { Day }

pub type Input =
  | blank
  | text(Text)
  | dated(Day, Text)  // The text may be empty, with the entry on the lines below.
  | command(name: Text, argument: Text)

pub fn parse(typed: Str, today: Day) -> Input {
  claim if succeeds and result is :dated(day, _) { day <= today }

  line = unicode.trim(typed)
  if line.is_empty() { return :blank }
  if line.strip_prefix("/") is some(command) {
    (name, argument) = command.cut(' ')
    return :command(name.lower_ascii(), unicode.trim(argument else ""))
  }

  (heading, rest) = split_heading(line) else return :text(line)
  day = dates.parse(heading, today) else return :text(line)
  :dated(day, unicode.trim(rest))
}

// A date ends at a colon, which one like 2027-01-04 can do without.
fn split_heading(line: Str) -> (Str, Str)? {
  (word, after_word) = line.cut(' ')
  if word.size == 10 and word[4] == '-' and word[7] == '-' { return (word, after_word else "") }
  (heading, rest) = line.cut(':')
  (heading, try rest)
}
