import ./helpers { day, jan }

fn on_thursday_the_7th(text: Str) -> Text {
  found = parse(text, jan(7)) catch problem {
    return match problem {
      :not_on_calendar(_) => "refused"
      :in_future(_) => "future"
    }
  }

  if found is some(named) { "{Date.from_day_number(named)}" } else { "no date" }
}

test on_thursday_the_7th {
  "today"               => "2027-01-07"
  "Yesterday"           => "2027-01-06"
  "3 days ago"          => "2027-01-04"
  "monday"              => "2027-01-04"
  "Thu"                 => "2027-01-07"
  "last Thursday"       => "2026-12-31"
  "2024-02-29"          => "2024-02-29"
  "Jan 4"               => "2027-01-04"
  "4th January"         => "2027-01-04"
  "Dec 28"              => "2026-12-28"
  "March 3, 2025"       => "2025-03-03"
  "Monday, Jan 4"       => "2027-01-04"
  "Tuesday, Jan 4"      => "refused"
  "2027-02-30"          => "refused"
  "2027-1-4"            => "refused"
  "1/4"                 => "refused"
  "Feb 29 2025"         => "refused"
  "Jan 4 26"            => "refused"
  "9999999999 days ago" => "refused"
  "2027-01-08"          => "future"
  "Feb 2"               => "future"
  "10"                  => "no date"
  "10.30"               => "no date"
  "Note to self"        => "no date"
  "Monday was long"     => "no date"
  "March 2020"          => "no date"
  ""                    => "no date"
}

test "the year is said only when it isn't this one" {
  expect short(jan(4), jan(7)) == "Jan 4"
  expect long(day("2026-12-28"), jan(7)) == "Monday, Dec 28 2026"
}

test "any date that she says can be typed back" (days_ago: u16, days_into_year: u8) {
  today = jan(1 + Int(days_into_year))
  said = today - days_ago
  expect parse(short(said, today), today) == said
  expect parse(long(said, today), today) == said
}

test "weekdays agree with the calendar" (any_day: Day) {
  expect weekday(any_day) + 1 == Date.from_day_number(any_day).weekday()
}

test "no text makes it panic" (text: Text, today: Day) {
  _ = parse(text, today) catch _ { none }
}
