import ./helpers { jan }

test parse {
  "  ", jan(7)                      => :blank
  " Swam. ", jan(7)                 => :text("Swam.")
  "Note to self: rest", jan(7)      => :text("Note to self: rest")
  "10:30 and still in bed", jan(7)  => :text("10:30 and still in bed")
  "yesterday: up at 6:15", jan(7)   => :dated(jan(6), "up at 6:15")
  "Monday:", jan(7)                 => :dated(jan(4), "")
  "2027-01-02: swam", jan(7)        => :dated(jan(2), "swam")
  "2027-01-02 swam at 6:15", jan(7) => :dated(jan(2), "swam at 6:15")
  "2027-01-02", jan(7)              => :dated(jan(2), "")
  "2027-01-02, swam", jan(7)        => :dated(jan(2), "swam")
  "2027-01-02. Swam", jan(7)        => :dated(jan(2), "Swam")
  "2027-01-02\tswam", jan(7)        => :dated(jan(2), "swam")
  "2027-01-02:30 laps", jan(7)      => :dated(jan(2), "30 laps")
  "Jan 2:5 laps", jan(7)            => :dated(jan(2), "5 laps")
  "well-to-do, they say", jan(7)    => :text("well-to-do, they say")
  "/Read  last monday", jan(7)      => :command("read", "last monday")
}

test "a heading's day is read however it's punctuated, and its time of day is kept" {
  weekday = each("", "Monday ", "Mon., ")
  date =
    each("Jan 4", "Jan. 4th", "January the 4th", "the 4th of January", "4 Jan. 2027", "Jan\u{a0}4")
  expect parse("{weekday}{date}: swam", jan(7)) == :dated(jan(4), "swam")
  for time in ["evening", "6pm", "at 6:15", "6:15-7:30"] {
    expect parse("{weekday}{date}, {time}: swam", jan(7)) == :dated(jan(4), "{time}: swam")
  }
}

test "a heading that names an earlier day gets that day or is refused" {
  (heading, days_ago) = each(
    ("Yesterday", 1),
    ("Weds", 1),
    ("two days ago", 2),
    ("the day before yesterday", 2),
    ("Monday", 3),
    ("Monday the 4th", 3),
    ("Mon 1/4", 3),
    ("Monday, 2027-01-04", 3),
    ("Jan4", 3),
    ("4-Jan-2027", 3),
    ("Jan 4–6", 3),
    ("a week ago", 7),
    ("2 weeks ago", 14),
  )
  (opening, closing) = each(("", ""), ("On ", ""), ("# ", ""), ("", " night"), ("", " at 6"))
  heard = parse("{opening}{heading}{closing}: swam", jan(7)) catch :not_on_calendar(_) { return }
  expect heard is :dated(day, _) and day == jan(7 - days_ago)
}

test "a date that begins with its year needs no colon, whatever follows it" {
  rest = each(" swam", "—swam", "- swam", "! swam", "\u{a0}swam", "T09:30 swam")
  expect parse("2027-01-04{rest}", jan(7)) is :dated(day, text)
    and day == jan(4)
    and text == unicode.trim(rest)
  expect parse("{each("2027-1-4", "2027/01/04")}{rest}", jan(7)) fails :not_on_calendar(_)
}

test "a heading that names no earlier day is part of the text" {
  heading = each(
    "May",
    "Jan, 6pm",
    "June at 4",
    "Evening",
    "Last night",
    "Tomorrow",
    "Next Monday",
    "Monday 5k",
    "Monday was long",
    "March 2020",
    "10 years ago",
    "Day 4",
    "The sun",
    "The sun at 6pm",
    "The last sun",
    "0800-123-456 rang",
    "1.2.3 is out",
    "",
  )
  line = "{heading}: swam"
  expect parse(line, jan(7)) == :text(line)
}

test "a line that opens with a time, or one word and a time, is kept whole" {
  opening = each("", "Jan ", "june ", "May, ", "Sat ", "Yesterday ", "9-", "9:30-", "1/")
  for hour in 0..24 {
    for time in ["{hour}:00", "{hour.zero_pad(2)}:30", "{hour}:45pm", "{hour}:15:09"] {
      line = "{opening}{time} piano"
      expect parse(line, jan(7)) == :text(line)
    }
  }
}

test "a date with a time in place of its colon doesn't land on today" {
  expect parse("{each("Jan 4", "4th January,")} 6:15 swam", jan(7)) == :dated(jan(4), "6:15 swam")
}

test "no line makes it panic" (line: Text, today: Day) {
  _ = parse(line, today) catch _ { :blank }
}
