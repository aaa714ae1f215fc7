import time
import ./helpers { jan }

test parse {
  "  ", jan(7)                      => :blank
  " Swam. ", jan(7)                 => :text("Swam.")
  "Note to self: rest", jan(7)      => :text("Note to self: rest")
  "10:30 and still in bed", jan(7)  => :text("10:30 and still in bed")
  "yesterday: up at 6:15", jan(7)   => :dated(jan(6), "up at 6:15")
  "Monday:", jan(7)                 => :heading(jan(4), none)
  "2027-01-02: swam", jan(7)        => :dated(jan(2), "swam")
  "2027-01-02 swam at 6:15", jan(7) => :dated(jan(2), "swam at 6:15")
  "2027-01-02", jan(7)              => :heading(jan(2), none)
  "2027-01-02, swam", jan(7)        => :dated(jan(2), "swam")
  "2027-01-02. Swam", jan(7)        => :dated(jan(2), "Swam")
  "2027-01-02\tswam", jan(7)        => :dated(jan(2), "swam")
  "2027-01-02:30 laps", jan(7)      => :dated(jan(2), "30 laps")
  "Jan 2:5 laps", jan(7)            => :dated(jan(2), "5 laps")
  "well-to-do, they say", jan(7)    => :text("well-to-do, they say")
  "/Read  last monday", jan(7)      => :command("read", "last monday")
}

test "a heading's day is read however it's punctuated, and its time of day is kept" {
  weekday = each("", "Monday ", "Mon., ")
  date =
    each("Jan 4", "Jan. 4th", "January the 4th", "the 4th of January", "4 Jan. 2027", "Jan\u{a0}4")
  expect parse("{weekday}{date}: swam", jan(7)) == :dated(jan(4), "swam")
  for time in ["evening", "6pm", "at 6:15", "6:15-7:30"] {
    expect parse("{weekday}{date}, {time}: swam", jan(7)) == :dated(jan(4), "{time}: swam")
  }
}

test "a heading that names an earlier day gets that day or is refused" {
  (heading, days_ago) = each(
    ("Yesterday", 1),
    ("Weds", 1),
    ("two days ago", 2),
    ("the day before yesterday", 2),
    ("Monday", 3),
    ("Monday the 4th", 3),
    ("Mon 1/4", 3),
    ("Monday, 2027-01-04", 3),
    ("Jan4", 3),
    ("4-Jan-2027", 3),
    ("Jan 4–6", 3),
    ("a week ago", 7),
    ("2 weeks ago", 14),
  )
  (opening, closing) = each(("", ""), ("On ", ""), ("# ", ""), ("", " night"), ("", " at 6"))
  heard = parse("{opening}{heading}{closing}: swam", jan(7))
  if heard is :badly_dated(:not_on_calendar(_)) { return }
  expect heard is :dated(day, _) and day == jan(7 - days_ago)
}

test "a date that begins with its year needs no colon, whatever follows it" {
  rest = each(" swam", "—swam", "- swam", "! swam", "\u{a0}swam", "T09:30 swam")
  expect parse("2027-01-04{rest}", jan(7)) is :dated(day, text)
    and day == jan(4)
    and text == unicode.trim(rest)
  expect parse("{each("2027-1-4", "2027/01/04")}{rest}", jan(7))
    is :badly_dated(:not_on_calendar(_))
}

test "a heading that names no earlier day is part of the text" {
  heading = each(
    "May",
    "Jan, 6pm",
    "June at 4",
    "Evening",
    "Last night",
    "Tomorrow",
    "Next Monday",
    "Monday 5k",
    "Monday was long",
    "March 2020",
    "10 years ago",
    "Day 4",
    "The sun",
    "The sun at 6pm",
    "The last sun",
    "0800-123-456 rang",
    "1.2.3 is out",
    "",
  )
  line = "{heading}: swam"
  expect parse(line, jan(7)) == :text(line)
}

test "a line that opens with a time, or one word and a time, is kept whole" {
  opening = each("", "Jan ", "june ", "May, ", "Sat ", "Yesterday ", "9-", "9:30-", "1/")
  for hour in 0..24 {
    for time in ["{hour}:00", "{hour.zero_pad(2)}:30", "{hour}:45pm", "{hour}:15:09"] {
      line = "{opening}{time} piano"
      expect parse(line, jan(7)) == :text(line)
    }
  }
}

test "a date with a time in place of its colon doesn't land on today" {
  expect parse("{each("Jan 4", "4th January,")} 6:15 swam", jan(7)) == :dated(jan(4), "6:15 swam")
}

// The day that a line is for, with its text, or else why it's refused.
fn outcome(line: Str, today: Day = jan(7)) -> Text {
  match parse(line, today) {
    :dated(day, text) => "{dates.short(day, today)}: {text}"
    :heading(day, none) => "{dates.short(day, today)}, waiting"
    :heading(day, some(when)) => "{dates.short(day, today)}, waiting with {when}"
    :badly_dated(problem) | :bad_heading(problem) => problem.explain(today)
    else => "text"
  }
}

test "any date is read or refused alone, or before a dash, just as before a colon" (
  days_ago: u16,
  days_into_year: u8,
) {
  today = jan(1 + Int(days_into_year))
  day = today + 20 - Int(days_ago) % 800
  date = time.Date.from_day_number(day)
  (weekday, month) = (dates.weekday_name(dates.weekday(day)), time.month_names[date.month - 1])
  for heading in [
    dates.short(day, today),
    dates.long(day, today),
    "{weekday}",
    "last {weekday[..3]}",
    "On {weekday}",
    "{weekday[..3]} {date.day}",
    "{weekday[..3]}. {month} {date.day}",
    "the {date.day}th of {month.upper_ascii()}",
    "{month} {date.day + 10}",
    "{date.month}/{date.day}",
    "{weekday[..3]} {date.month}/{date.day}",
    "{days_ago} days ago",
    "two days ago",
    "yesterday",
    "Today",
  ] {
    expect outcome("{heading}:", today) != "text"
    for alone in [heading, " {heading} ", "{heading} - "] {
      expect outcome(alone, today) == outcome("{heading}:", today)
    }

    for dash in [" - ", " – ", " — ", "  -  ", "\u{a0}–\t"] {
      for text in ["swam.", "swam - twice", "6:15 swim", "lunch: soup", "sun", "10", "🙂"] {
        expect outcome("{heading}{dash}{text}", today) == outcome("{heading}: {text}", today)
      }
    }
  }
}

test outcome {
  "Monday evening"        => "Jan 4, waiting with evening"
  "Monday at 6:15 - swam" => "Jan 4: at 6:15 - swam"
  "Jan. 4. - swam"        => "Jan 4: swam"
  "Jan 4 - Monday"        => "Jan 4: Monday"
  "Sun: bright"           => "Jan 3: bright"
  "2027-01-04 - swam"     => "Jan 4: - swam"
  "2027-01-04."           => "Jan 4, waiting"
}

test "a heading with a time of day and nothing more has its entry still to come" {
  when = each("evening", "Night", "6pm", "at 6:15", "6.30am", "6:15-7:30", "6:15ish")
  for closing in ["", ":", " -"] {
    for date in ["Monday", "Jan 4,", "3 days ago", "2027-01-04", "2027-01-04,"] {
      expect parse("{date} {when}{closing}", jan(7)) == :heading(jan(4), "{when}{closing}")
    }

    for date in ["Jan 20", "2027-01-20", "2027-01-20,"] {
      expect parse("{date} {when}{closing}", jan(7)) is :bad_heading(:in_future(_))
    }
  }
}

// The times of day that README.md lists.
fn times_of_day() -> List<Text> {
  clocks: List<Text> = [
    "6am", "6 pm", "11 AM", "6 p.m.", "6P.M.", "12 a.m.", "6:30", "18:05", "6:30pm", "6:30 pm",
    "6:30 p.m.",
  ]
  var times = clocks + ["noon", "Midnight"]
  for part in ["morning", "afternoon", "Evening", "night"] {
    for opening in ["", "early ", "Late "] {
      times += ["{opening}{part}", "{opening}{part}, 7:30", "{opening}{part} at 6 p.m."]
    }
  }

  times + clocks.map(clock => "late evening {clock}")
}

// What becomes of the line, with its time of day left out.
fn fate(opening: Str, when: Str, closing: Str, today: Day) -> Text {
  line = "{opening}{when}{closing}"
  match parse(line, today) {
    :badly_dated(_) => "refused"
    :bad_heading(_) => "refused, and waits"
    else => outcome(line, today).replace(when, "")
  }
}

test "each time of day is treated as 6pm is, wherever it stands" {
  date = each(
    "Monday",
    "Jan 4",
    "Jan 4,",
    "4 Jan",
    "Mon. January 4th 2027",
    "yesterday",
    "3 days ago",
    "last Monday",
    "2027-01-04",
    "Monday - Jan 4",
    "Mon – 4 Jan,",
    "Monday - Jan 11",
    "Monday -",
    "Monday:",
    "Jan 20",
    "2027-01-20",
    "Feb 30",
    "1/4",
    "two days ago",
    "Sat",
    "June,",
    "The sun",
    "Swam",
  )
  closing =
    each("", ":", " -", ": Swam.", " - Swam.", " — lunch: soup", " - Jan 4", " - Jan 4 - swam")
  for when in times_of_day() {
    for opening in ["{date} ", "{date} at "] {
      for today in [jan(7), jan(14)] {
        line = "{opening}{when}{closing}"
        expect (line, fate(opening, when, closing, today))
          == (line, fate(opening, "6pm", closing, today))
      }
    }
  }
}

expect parse("Jan 4 pm: swam", jan(7)) is :badly_dated(:not_on_calendar(_))
expect parse("Monday 6.30\u{202f}PM", jan(7)) == :heading(jan(4), "6.30\u{202f}PM")
expect parse("Monday at noon.", jan(7)) == :text("Monday at noon.")
expect parse("Jan 4 10:30 p.m.", jan(7)) == :heading(jan(4), "10:30 p.m.")
expect parse("Jan 4 6:15🙂", jan(7)) == :dated(jan(4), "6:15🙂")
expect parse("Monday 6:15🙂", jan(7)) == :text("Monday 6:15🙂")

test "a time that's nearly one of the listed forms is read, refused or kept as text" {
  expect parse("Jan 4 morning 7:30: Swam.", jan(7)) == :dated(jan(4), "morning 7:30: Swam.")
  for line in ["Monday 12 noon: Swam.", "June 6 pm: Swam."] {
    expect parse(line, jan(7)) is :badly_dated(:not_on_calendar(_))
  }

  for line in ["Jan 4 p.m.: Swam.", "Monday evening at 6: Swam."] {
    expect parse(line, jan(7)) == :text(line)
  }
}

test "a time is spelled more freely after a date that needs no colon" {
  when = each("evening.", "13 pm", "6 am-7 pm")
  expect outcome("2027-01-04 {when}") == "Jan 4, waiting with {when}"
  expect not outcome("Monday {when}").starts_with("Jan 4")
}

test "a line with any of its entry isn't taken for a heading alone" {
  date = each("Monday", "Jan 4", "2027-01-04")
  for rest in [
    ": evening", " - evening", " — 6pm", " evening: swam", " evening - 10", " evening: 6pm",
    " 6:15-swam", " 6:15\tswam", " 6pm - lunch:",
  ] {
    expect parse("{date}{rest}", jan(7)) is :dated(day, text) and day == jan(4) and text != ""
  }
}

test "a weekday that's parted from its date by a dash never takes the entry to another week" {
  line = "{each("Monday", "Mon")} - January 4{each("", " - swam")}"
  expect parse(line, jan(7)) is :dated(day, _) | :heading(day, _) and day == jan(4)
  expect parse(line, jan(14)) is :badly_dated(:not_on_calendar(_))
    | :bad_heading(:not_on_calendar(_))
}

test "a weekday and its date, parted by a dash, are one heading, which may end in a time of day" {
  expect parse("Monday - Jan 4", jan(7)) == :heading(jan(4), none)
  expect parse("Monday - Jan 4 evening", jan(7)) == :heading(jan(4), "evening")
  expect parse("Monday - Jan 4 evening", jan(14)) is :bad_heading(:not_on_calendar(_))
}

test "a shortened weekday with no more to its date needs its colon" {
  weekday = each("Mon", "Tues", "Weds", "thu", "Sat", "Sun", "SUN")
  for rest in [
    "", ".", " evening", " at 10", " 6:15 pm", " at last", ", sun", " - warm", ". - warm",
    " - today",
  ] {
    expect outcome("{weekday}{rest}") == "text"
  }
}

test "a date is text if a period, or anything but a dash between spaces, follows it" {
  date = each("Jan 4", "Monday", "yesterday", "Jan 20")
  for rest in [
    ".", "...", "!", " 🎉", " at last", " was lovely", ", swam", "-swam", " -swam", "- swam",
    " was cold - swam",
  ] {
    expect outcome("{date}{rest}") == "text"
  }

  for line in ["June", "June: 4", "June 4:30", "June 4:30 - piano", "9 - 10 yoga", "- swam", "-"] {
    expect outcome(line) == "text"
  }
}

test "a refused line is only a heading if it has none of its entry" {
  date = each("Jan 20", "1/4", "Feb 30", "two days ago", "Jan 20 evening", "Monday - Jan 11")
  (rest, is_alone) = each(
    ("", true),
    (": ", true),
    (" -", true),
    (": swam", false),
    (": sun", false),
    (" - swam", false),
    (" - lunch:", false),
  )
  heard = parse("{date}{rest}", jan(7))
  expect if is_alone { heard is :bad_heading(_) } else { heard is :badly_dated(_) }
}

expect parse("2027-01-20", jan(7)) is :bad_heading(_)
expect parse(" 2027-02-30. ", jan(7)) is :bad_heading(_)
expect parse("2027-01-20 swam", jan(7)) is :badly_dated(_)

test "no line makes it panic" (line: Text, today: Day) { _ = parse(line, today) }
