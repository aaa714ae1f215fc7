// The time of day that may end a heading. `without_time` says what one is, and no other module
// knows how it's spelled.
import unicode
import ./dates

const parts_of_day = ["morning", "afternoon", "evening", "night"]
const named_hours = ["noon", "midnight"]
const halves_of_day = ["am", "pm"]
const digits = ascii_set("0123456789")

// "Monday at 6 pm", "Monday noon" and "Monday late evening, 9:30" are all "Monday".
pub fn without_time(heading: Str) -> Str {
  clock = before_clock_time(heading).map(before => without_at(before))
  up_to_part = if clock is some(before) { before.trim_suffix(",") } else { heading }
  if before_word(up_to_part, parts_of_day) is some(before) {
    return without_at(before_word(before, ["early", "late"]) else before)
  }

  clock else without_at(before_word(heading, named_hours) else return heading)
}

pub fn is_time(text: Str) -> Bool { not text.is_empty() and without_time(text).is_empty() }

// Of the text after a date that has been read already. It can't make prose of that date, so it may
// be spelled more freely, as in "2027-01-04 evening." But it's dropped if no entry comes, so
// "6:15-swam" mustn't pass.
pub fn is_nothing_but_time(text: Str) -> Bool {
  closed = closed_up(text)
  is_time(closed) and not has_word_run_on(cut_last_word(closed).1)
}

// True for "6:15-swam", but not for "6:15-7pm", "6:15-noon" or "6:15ish".
fn has_word_run_on(word: Str) -> Bool {
  unicode
    .split_where(word, c => c.is_digit() or c is ':' | '-' | '–')
    .any(part => not (part is "" | "ish" or halves_of_day.has(part) or is_time(part)))
}

// Where the hour begins, if this colon is part of a time.
pub fn hour_start(line: Str, colon: Int) -> Int? {
  start = (line.bytes[..colon].find_last_where(byte => not byte.is_digit()) else -1) + 1
  hour = try line[start..colon].to_int()
  if hour <= 24 and line.bytes.skip(colon + 1, digits) == colon + 3 { start } else { none }
}

fn without_at(text: Str) -> Str { before_word(text, ["at"]) else text }

fn before_clock_time(text: Str) -> Str? {
  (before, last) = cut_last_word(text)
  if is_on_clock(last) { return before }
  if halves_of_day.has(last) and before_hour(before) is some(date) { return date }

  // Only a plain space ends a clock time, so "6:15" may run on into its entry.
  (date, run_on) = text.cut_last(' ')
  if is_on_clock((try run_on).lower_ascii()) { date } else { none }
}

// Of text that comes before "am" or "pm". "Jan 4 pm" may mean January 4, so it's left to be
// refused.
fn before_hour(text: Str) -> Str? {
  (date, hour) = cut_last_word(text)
  is_day_of_month = dates.ends_in_month_and_day(text)
    and not (dates.ends_in_month_and_day(date) or date.ends_with(","))
  if is_on_clock(hour) or (is_hour(hour) and not is_day_of_month) { date } else { none }
}

fn is_on_clock(word: Str) -> Bool {
  word.get(0) is some('0'..='9')
    and (word.has(':') or halves_of_day.any(half => word.ends_with(half)))
}

// True for "6" and "6.30", which are only times before "am" or "pm".
fn is_hour(word: Str) -> Bool {
  (hour, minutes) = word.cut('.')
  hour.parse_digits(10) is some(1..=12) and (minutes else "0").parse_digits(10) is some(0..=59)
}

// What comes before the last word, if that's one of these.
fn before_word(text: Str, wanted: [Str]) -> Str? {
  from text

  (before, last) = cut_last_word(text)
  if wanted.has(last) { before } else { none }
}

// The word is in lower case, and "p.m." is "pm".
fn cut_last_word(text: Str) -> (Str, Text) {
  (before, last) = unicode.split_suffix_where(text, c => not c.is_space())
  (unicode.trim(before), last.lower_ascii().replace(".m.", "m").replace(".m", "m"))
}

// True if the last period is that of "a.m." or "p.m.", and so needn't end a sentence.
pub fn ends_in_own_period(text: Str) -> Bool {
  ["a.m.", "p.m."].any(ending => text.lower_ascii().ends_with(ending))
}

// "6 A.M.-7.30 pm." is "6am-730pm".
fn closed_up(text: Str) -> Text {
  var closed = unicode.words(text.lower_ascii()).join(" ").replace(".", "")
  for half in halves_of_day { closed = closed.replace(" {half}", half) }
  closed
}
