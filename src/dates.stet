// Dates as the diarist types them and as the knitter says them.
import time { Date }
import unicode

// A date as a count of days, since rhythms are arithmetic on dates.
pub type Day = time.DayNumber

// Oldest first, and no date twice.
pub spec fn is_ascending(days: [Day]) -> Bool {
  every later in 0..days.size {
    every earlier in 0..later { days[earlier] < days[later] }
  }
}

// The number of days from each of these to the next.
pub fn gaps(days: [Day]) -> List<Int> {
  List.filled_by(max(days.size - 1, 0), at => days[at + 1] - days[at])
}

pub type DateProblem = not_on_calendar(Text) | in_future(Day)

pub fn DateProblem.explain(self, today: Day) -> Text {
  match self {
    :not_on_calendar(text) =>
      "I can't find \"{text}\" on my calendar. Try yesterday, Monday, Jan 4 or 2027-01-04."
    :in_future(day) => "{long(day, today)} hasn't come yet, and I don't knit ahead."
  }
}

const weekday_names = ["Monday", "Tuesday", "Wednesday", "Thursday", "Friday", "Saturday", "Sunday"]

// From 0 for Monday to 6 for Sunday.
pub type Weekday = Int where 0 <= it <= 6

// Day 0 was a Thursday.
pub fn weekday(day: Day) -> Weekday {
  claim result + 1 == Date.from_day_number(day).weekday()

  (day + 3).floor_mod(7)
}

pub fn weekday_name(which: Weekday) -> Str { weekday_names[which] }

// "Jan 4", or "Jan 4 2026" if that isn't this year.
pub fn short(day: Day, today: Day) -> Text {
  date = Date.from_day_number(day)
  text = "{time.month_names[date.month - 1][..3]} {date.day}"
  if date.year == Date.from_day_number(today).year { text } else { "{text} {date.year}" }
}

// "Monday, Jan 4"
pub fn long(day: Day, today: Day) -> Text { "{weekday_name(weekday(day))}, {short(day, today)}" }

// Returns the day that the text names, or none if it isn't meant as a date. Text that looks like a
// date and can't be used fails, so that its entry doesn't end up on today's row.
pub fn parse(text: Str, today: Day) -> Day? {
  claim if succeeds and result is some(day) { day <= today }

  number = day_number_of(text, today) else {
    if is_meant_as_date(text) { fail DateProblem.not_on_calendar(text) }
    return none
  }

  day = Day.of(number) else fail DateProblem.not_on_calendar(text)
  if day > today { fail DateProblem.in_future(day) }
  day
}

// "The 4th of Jan." is "4th" and "jan", but "the sun" keeps both of its words.
fn words_of(text: Str) -> List<Text> {
  has_number = text.bytes.any(byte => byte.is_digit())
  unicode.words(text.lower_ascii().replace(",", " "))
    .filter(word => not (has_number and word is "the" | "of"))
    .map(word => "{word.trim_suffix(".")}")
}

fn day_number_of(text: Str, today: Day) -> Int? {
  words = words_of(text)
  match words {
    ["today"] => today
    ["yesterday"] => today - 1
    [count, "day" | "days", "ago"] => {
      days = try count.parse_digits(10)
      today - (u32.of(days) else fail DateProblem.not_on_calendar(text))
    }
    ["last", name] => latest(try weekday_named(name), today - 1)
    [word] if is_numeric_date(word) => {
      (Date.parse(word) else fail DateProblem.not_on_calendar(text)).day_number()
    }
    [name] => latest(try weekday_named(name), today)
    [name, number] if weekday_named(name) is some(named) => {
      day = try Day.of(latest(named, today))
      if day_of_month(number) != Date.from_day_number(day).day { return none }
      day
    }
    [name, _, _, ..] if weekday_named(name) is some(named) => {
      day = try spelled_date(words[1..], text, today)
      if weekday(day) != named { fail DateProblem.not_on_calendar(text) }
      day
    }
    else => try spelled_date(words, text, today)
  }
}

const date_words = [
  "day", "days", "week", "weeks", "ago", "yesterday", "last", "before", "on", "at", "to", "and",
  "the", "of", "st", "nd", "rd", "th", "am", "pm", "a", "few", "couple", "one", "two", "three",
  "four", "five", "six", "seven", "eight", "nine", "ten",
]

// True for text like "two days ago" or "Mon 1/4", which names a day and says nothing else. "June at
// 4" is a person and a time.
fn is_meant_as_date(text: Str) -> Bool {
  lower = text.lower_ascii()
  words = runs_of(lower, c => unicode.is_letter(c))
  has_month = words.any(word => month_named(word) is not none)
  has_day = runs_of(lower.cut_text(" at ").0, c => c.is_digit()).any(number => number.size <= 2)
  has_weekday = words is not ["the", ..] and words.any(word => weekday_named(word) is not none)
  is_relative = has_weekday or words.any(word => word is "ago" | "yesterday")
  (is_relative or (has_month and has_day)) and words.all(word => is_date_word(word))
}

fn is_date_word(word: Str) -> Bool {
  date_words.has(word) or weekday_named(word) is not none or month_named(word) is not none
}

fn runs_of(text: Str, belongs: fn(Char) -> Bool) -> List<Str> {
  unicode.split_where(text, c => not belongs(c)).filter(run => not run.is_empty())
}

// The last such weekday up to and including the limit.
fn latest(wanted: Weekday, limit: Int) -> Int { limit - (limit + 3 - wanted).floor_mod(7) }

// True for 2027-01-04, and also for 1/4 and 4.1.27, whose order we won't guess.
fn is_numeric_date(word: Str) -> Bool {
  "-/.".bytes.any(separator => {
    parts = word.split(separator).list()
    fewest = if separator == '.' { 3 } else { 2 }
    fewest <= parts.size <= 3 and parts.all(part => part.parse_digits(10) is not none)
  })
}

// Reads "jan 4" or "4th january", with or without a year.
fn spelled_date(words: [Text], text: Str, today: Day) -> Day? {
  if not (2 <= words.size <= 3) { return none }
  (month, number) = try (month_and_day(words[0], words[1]) else month_and_day(words[1], words[0]))
  year = if words.get(2) is some(word) { try word.to_int() } else { likely_year(month, today) }
  if year < 100 { fail DateProblem.not_on_calendar(text) }
  (Date.of(year, month, number) else fail DateProblem.not_on_calendar(text)).day_number()
}

// In January, "Dec 28" is last year's, but "Feb 2" is a date that hasn't come yet.
fn likely_year(month: Int, today: Day) -> Int {
  now = Date.from_day_number(today)
  if month > now.month + 1 { now.year - 1 } else { now.year }
}

pub fn is_weekday(text: Str) -> Bool {
  words_of(text) is [word] and weekday_named(word) is not none
}

// True for "Sun", "Sat at 10", "Sat 6 pm" or "Sat and Sun", whose only sign of a date is a word
// that may mean something else.
pub fn is_only_short_weekdays(text: Str) -> Bool {
  lower = text.lower_ascii()
  words = runs_of(lower.cut_text(" at ").0, c => unicode.is_letter(c) or c.is_digit())
  has_time = words.last() is some("am" | "pm")
  words.all(
    word => (weekday_named(word) is not none and not word.ends_with("day"))
      or word is "on" | "and" | "am" | "pm"
      or (has_time and word.to_int() is not none)
  )
}

pub fn ends_in_month_and_day(text: Str) -> Bool {
  words = words_of(text)
  [first, second] = words.last_items(2) else return false
  (month_and_day(first, second) else month_and_day(second, first)) is not none
}

fn month_and_day(month: Str, day: Str) -> (Int, Int)? {
  (try month_named(month), try day_of_month(day))
}

fn month_named(word: Str) -> Int? {
  1 + try time.month_names.find_where(name => abbreviates(word, name))
}

fn day_of_month(word: Str) -> Int? {
  digits = word.trim_suffix("st").trim_suffix("nd").trim_suffix("rd").trim_suffix("th")
  if digits.size > 2 { return none }
  digits.to_int()
}

fn weekday_named(word: Str) -> Weekday? {
  try weekday_names.find_where(name => abbreviates(if word == "weds" { "wed" } else { word }, name))
}

fn abbreviates(word: Str, name: Str) -> Bool {
  word.size >= 3 and name.lower_ascii().starts_with(word)
}
