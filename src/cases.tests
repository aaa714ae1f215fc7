// What she says of monthly and loose rhythms, in diaries whose dates are written out.
import ./citing
import ./helpers { chart_of, day, jan, marks_of }
import ./knitter
import ./reader { flat }
import ./rhythms

// What /patterns gives on the diary's last day.
fn listed(days: Str) -> Text {
  (chart, today) = (chart_of(days), jan(days.size))
  flat(rhythms.find(chart, today).map(found => citing.mention(found, "", chart, today)).join(" "))
}

// What she says of rhythms in her reply to the diary's last day, or to a late entry.
fn said(days: Str, late: Str? = none) -> Text {
  today = jan(days.size)
  row = late.map(date => day("2027-{date}")) else today
  flat(knitter.reply(chart_of(days), row, today, 0, :plain).observations.join(" "))
}

// Her words for the rhythm of these dates, on the last of them.
fn timing(swims: Str, skipped: Str = "") -> Text {
  listed(marks_of(swims, swims.last_bytes(5), skipped)).cut('.').0.trim_prefix("I find swimming ")
}

const the_15th = "01-15 02-15 03-15"

test "a monthly rhythm is found, is next due a month on, and can drop a stitch" {
  expect listed(marks_of(the_15th, "03-14")) == ""
  expect said(marks_of(the_15th, "03-16"))
    == "I find swimming on the 15th of each month. By my count it's next due on Thursday, Apr 15. "
      + "knitted: Jan 15, Feb 15, Mar 15"
  expect said(marks_of(the_15th, "04-15"))
    .ends_with("a dropped stitch. knitted: Jan 15, Feb 15, Mar 15 dropped: Apr 15")

  skipped = said(marks_of(the_15th, "04-16", skipped: "04-15"))
  expect skipped.ends_with("unknown: Apr 15") and not skipped.contains("dropped")
}

test timing {
  "07-15 08-15 09-15" => "on the 15th of each month"
  "01-31 02-28 03-31" => "on the last day of each month"
  "01-30 02-28 03-30" => "on the 30th of each month"
  "01-29 02-28 03-29" => "on the 29th of each month"
  "02-26 03-26 04-30" => "on the last Friday of each month"
  "02-02 03-02 04-06" => "on the first Tuesday of each month"
  "02-23 03-23 04-27" => "on the fourth Tuesday of each month"
  "01-05 02-02 03-02" => "every 28 days"
  "01-15 02-15 03-18" => "every 31 days"
  "03-15 05-15 07-15" => "every 61 days"
}

test "a monthly rhythm takes two adjoining months, and a fourth date if the yarn has a past" {
  expect timing("01-15 02-15 06-15", skipped: "03-15 04-15 05-15") == "on the 15th of each month"
  expect timing("01-15 03-15 06-15", skipped: "02-15 04-15 05-15") == ""
  expect timing("01-01 01-02 01-05 {the_15th}") == ""
  expect timing("01-01 01-02 01-05 {the_15th} 04-15") == "on the 15th of each month"
}

test "of two monthly rhythms that fit the same dates, she prefers the one that goes by the date" {
  expect timing(
    "02-15 03-15 11-15",
    skipped: "04-15 04-19 05-15 05-17 06-15 06-21 07-15 07-19 08-15 08-16 09-15 09-20 10-15 10-18",
  ) == "on the 15th of each month"
}

const four_weekly = "01-05 02-02 03-02"

test "a dropped stitch that a monthly rhythm explains casts her choice off for that one" {
  expect said(marks_of(four_weekly, "03-30"))
    == "I had been finding swimming every 28 days. This row drops one stitch too many, so I'm "
      + "casting that rhythm off. knitted: Jan 5, Feb 2, Mar 2 dropped: Mar 30"
  expect listed(marks_of(four_weekly, "03-30"))
    == "I find swimming on the first Tuesday of each month. knitted: Jan 5, Feb 2, Mar 2"
  expect said(marks_of("{four_weekly} 04-06", "04-06"))
    .ends_with("This row keeps to it. knitted: Jan 5, Feb 2, Mar 2, Apr 6")
}

test "so does a date off the beat" {
  days = marks_of("{four_weekly} 04-06", "04-06", skipped: "03-30")
  expect said(days).contains("every 28 days. This row has it off the beat once too often")
  expect listed(days).starts_with("I find swimming on the first Tuesday of each month.")
}

test "one monthly rhythm gives way to another, and so does a longer spacing" {
  expect timing("04-27 05-25 07-27", skipped: "06-22 06-29")
    == "on the fourth Tuesday of each month"
  expect listed(marks_of("04-27 05-25 07-27", "08-24", skipped: "06-22 06-29"))
    .starts_with("I find swimming on the last Tuesday of each month.")

  expect timing("03-15 05-15 07-15", skipped: "04-15 06-15") == "every 61 days"
  expect timing("03-15 05-15 07-15 08-15", skipped: "04-15 06-15") == "on the 15th of each month"
}

test "her choice stays if the monthly rhythm misses one of its dates" {
  // The last three of these are each their month's last Tuesday, and the first three aren't.
  expect said(marks_of("{four_weekly} 03-30 04-27 05-25", "06-22"))
    .contains("every 28 days. It was due in this row and isn't there")

  // April's first Tuesday is written without it.
  expect said(marks_of(four_weekly, "04-27", skipped: "03-30"))
    .contains("every 28 days. It was due in this row and isn't there")
}
