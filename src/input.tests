import ./helpers { jan }

test parse {
  "  ", jan(7)                      => :blank
  " Swam. ", jan(7)                 => :text("Swam.")
  "Note to self: rest", jan(7)      => :text("Note to self: rest")
  "10:30 and still in bed", jan(7)  => :text("10:30 and still in bed")
  "yesterday: up at 6:15", jan(7)   => :dated(jan(6), "up at 6:15")
  "Monday:", jan(7)                 => :dated(jan(4), "")
  "2027-01-02: swam", jan(7)        => :dated(jan(2), "swam")
  "2027-01-02 swam at 6:15", jan(7) => :dated(jan(2), "swam at 6:15")
  "2027-01-02", jan(7)              => :dated(jan(2), "")
  "2027-01-02, swam", jan(7)        => :dated(jan(2), "swam")
  "2027-01-02. Swam", jan(7)        => :dated(jan(2), "Swam")
  "2027-01-02\tswam", jan(7)        => :dated(jan(2), "swam")
  "2027-01-02:30 laps", jan(7)      => :dated(jan(2), "30 laps")
  "Jan 2:5 laps", jan(7)            => :dated(jan(2), "5 laps")
  "well-to-do, they say", jan(7)    => :text("well-to-do, they say")
  "/Read  last monday", jan(7)      => :command("read", "last monday")
}

test "a line that opens with a time, or one word and a time, is kept whole" {
  opening = each("", "Jan ", "june ", "May, ", "Sat ", "Yesterday ", "9-", "9:30-", "1/")
  for hour in 0..24 {
    for time in ["{hour}:00", "{hour.zero_pad(2)}:30", "{hour}:45pm", "{hour}:15:09"] {
      line = "{opening}{time} piano"
      expect parse(line, jan(7)) == :text(line)
    }
  }
}

test "a date with a time in place of its colon doesn't land on today" {
  expect parse(each("Jan 4 10:30 swam", "4th January, 6:15 swam"), jan(7)) fails :not_on_calendar(_)
}

test "no line makes it panic" (line: Text, today: Day) {
  _ = parse(line, today) catch _ { :blank }
}
