// What she says of monthly and loose rhythms, in diaries whose dates are written out.
import ./helpers { chart_of, day, jan, marks_of, mentioned }
import ./knitter
import ./reader { flat }

fn listed(days: Str) -> Text { flat(mentioned(days)) }

// What she says of rhythms in her reply to the diary's last day, or to a late entry.
fn said(days: Str, late: Str? = none) -> Text {
  today = jan(days.size)
  row = late.map(date => day("2027-{date}")) else today
  chart = chart_of(days)
  flat(knitter.reply(chart, chart.without(row), row, today, 0, :plain).observations.join(" "))
}

// Her words for the rhythm of these dates, on the last of them.
fn timing(swims: Str, skipped: Str = "") -> Text {
  listed(marks_of(swims, swims.last_bytes(5), skipped)).cut('.').0.trim_prefix("I find swimming ")
}

const the_15th = "01-15 02-15 03-15"

test "a monthly rhythm is found, is next due a month on, and can drop a stitch" {
  expect listed(marks_of(the_15th, "03-14")) == ""
  expect said(marks_of(the_15th, "03-16"))
    == "I find swimming on the 15th of each month. By my count it's next due on Thursday, Apr 15. "
      + "knitted: Jan 15, Feb 15, Mar 15"
  expect said(marks_of(the_15th, "04-15"))
    .ends_with("a dropped stitch. knitted: Jan 15, Feb 15, Mar 15 dropped: Apr 15")

  skipped = said(marks_of(the_15th, "04-16", skipped: "04-15"))
  expect skipped.ends_with("unknown: Apr 15") and not skipped.contains("dropped")
}

test timing {
  "07-15 08-15 09-15" => "on the 15th of each month"
  "01-31 02-28 03-31" => "on the last day of each month"
  "01-30 02-28 03-30" => "on the 30th of each month"
  "01-29 02-28 03-29" => "on the 29th of each month"
  "02-26 03-26 04-30" => "on the last Friday of each month"
  "02-02 03-02 04-06" => "on the first Tuesday of each month"
  "02-23 03-23 04-27" => "on the fourth Tuesday of each month"
  "01-05 02-02 03-02" => "every 28 days"
  "01-15 02-15 03-18" => "every 31 days"
  "03-15 05-15 07-15" => "every 61 days"
}

test "a monthly rhythm takes two adjoining months, and a fourth date if the yarn has a past" {
  expect timing("01-15 02-15 06-15", skipped: "03-15 04-15 05-15") == "on the 15th of each month"
  expect timing("01-15 03-15 06-15", skipped: "02-15 04-15 05-15") == ""
  expect timing("01-01 01-02 01-05 {the_15th}") == ""
  expect timing("01-01 01-02 01-05 {the_15th} 04-15") == "on the 15th of each month"
}

test "of two monthly rhythms that fit the same dates, she prefers the one that goes by the date" {
  expect timing(
    "02-15 03-15 11-15",
    skipped: "04-15 04-19 05-15 05-17 06-15 06-21 07-15 07-19 08-15 08-16 09-15 09-20 10-15 10-18",
  ) == "on the 15th of each month"
}

const four_weekly = "01-05 02-02 03-02"

test "a dropped stitch that a monthly rhythm explains casts her choice off for that one" {
  expect said(marks_of(four_weekly, "03-30"))
    == "I had been finding swimming every 28 days. This row drops one stitch too many, so I'm "
      + "casting that rhythm off. knitted: Jan 5, Feb 2, Mar 2 dropped: Mar 30"
  expect listed(marks_of(four_weekly, "03-30"))
    == "I find swimming on the first Tuesday of each month. knitted: Jan 5, Feb 2, Mar 2"
  expect said(marks_of("{four_weekly} 04-06", "04-06"))
    .ends_with("This row keeps to it. knitted: Jan 5, Feb 2, Mar 2, Apr 6")
}

test "a date off the beat that a monthly rhythm explains casts her choice off for that one" {
  days = marks_of("{four_weekly} 04-06", "04-06", skipped: "03-30")
  expect said(days).contains("every 28 days. This row has it off the beat once too often")
  expect listed(days).starts_with("I find swimming on the first Tuesday of each month.")
}

test "a monthly rhythm can take the place of another, or of a longer spacing" {
  expect timing("04-27 05-25 07-27", skipped: "06-22 06-29")
    == "on the fourth Tuesday of each month"
  expect listed(marks_of("04-27 05-25 07-27", "08-24", skipped: "06-22 06-29"))
    .starts_with("I find swimming on the last Tuesday of each month.")

  expect timing("03-15 05-15 07-15", skipped: "04-15 06-15") == "every 61 days"
  expect timing("03-15 05-15 07-15 08-15", skipped: "04-15 06-15") == "on the 15th of each month"
}

test "every 28 days doesn't give way to a monthly rhythm that misses one of its dates" {
  // The last three of these are each their month's last Tuesday, and the first three aren't.
  expect said(marks_of("{four_weekly} 03-30 04-27 05-25", "06-22"))
    .contains("every 28 days. It was due in this row and isn't there")

  // April's first Tuesday is written without it.
  expect said(marks_of(four_weekly, "04-27", skipped: "03-30"))
    .contains("every 28 days. It was due in this row and isn't there")
}

const five_swims = "01-01 01-09 01-19 01-28 02-05"
const five_knitted = "knitted: Jan 1, Jan 9, Jan 19, Jan 28, Feb 5"

test "a loose rhythm is found at its fifth date, and is next due on a run of days" {
  expect listed(marks_of(five_swims, "02-04")) == ""
  expect said(marks_of(five_swims, "02-05"))
    == "I find swimming every 8 to 10 days. This row keeps to it. {five_knitted}"
  expect said(marks_of(five_swims, "02-06"))
    .contains("By my count it's next due between Saturday, Feb 13 and Monday, Feb 15.")
}

test "a loose rhythm drops a stitch on its last due day, and is cast off at the third" {
  for last in ["02-13", "02-14"] {
    expect said(marks_of(five_swims, last)) == "I find swimming every 8 to 10 days. {five_knitted}"
  }

  expect said(marks_of(five_swims, "02-15"))
    .ends_with("isn't there: a dropped stitch. {five_knitted} dropped: Feb 15")
  expect said(marks_of(five_swims, "02-25"))
    .ends_with("That's another dropped stitch. {five_knitted} dropped: Feb 15, Feb 25")
  expect listed(marks_of(five_swims, "03-06")).contains("every 8 to 10 days")
  expect said(marks_of(five_swims, "03-07")).contains("casting that rhythm off")
  expect listed(marks_of(five_swims, "03-07")) == ""
}

test "a loose rhythm's skipped due day makes more days due" {
  gray = said(marks_of(five_swims, "02-15", skipped: "02-14"))
  expect gray.ends_with("{five_knitted} unknown: Feb 14") and not gray.contains("dropped")
  for number in [22, 23, 24] {
    expect said(marks_of("{five_swims} 02-{number}", "02-{number}", skipped: "02-14"))
      .ends_with("keeps to it. {five_knitted}, Feb {number} unknown: Feb 14")
  }

  expect said(marks_of("{five_swims} 02-21", "02-21", skipped: "02-14"))
    .ends_with("off the beat. {five_knitted} unknown: Feb 14 also on: Feb 21")
  expect said(marks_of(five_swims, "02-24", skipped: "02-14"))
    .ends_with("a dropped stitch. {five_knitted} dropped: Feb 24 unknown: Feb 14")
}

test "a loose rhythm is counted from a date off the beat too" {
  expect said(marks_of("{five_swims} 02-18", "02-18")).ends_with(
    "every 8 to 10 days. This row has it off the beat. {five_knitted} dropped: Feb 15 "
      + "also on: Feb 18"
  )
  expect said(marks_of("{five_swims} 02-18", "02-19"))
    .contains("next due between Friday, Feb 26 and Sunday, Feb 28.")
}

test "a loose rhythm outlasts months of skipped days" {
  days = marks_of(five_swims, "02-05") + "_".repeat(115)
  expect listed(days + "_")
    .starts_with("I find swimming every 8 to 10 days. {five_knitted} unknown")
  expect listed(days + "s").contains("{five_knitted}, Jun 1 unknown")
}

test "a loose rhythm takes more than half of its days written" {
  days = marks_of(five_swims, "02-05")
  expect listed(days.replace(".", "_")) == ""
  for cut in 0..days.size {
    part = days[..cut].replace(".", "_") + days[cut..]
    expect listed(part).is_empty() == (part.count("_") >= 18)
  }
}

test "a loose rhythm's gaps are six days or more, and differ by half at most" {
  expect timing("01-01 01-07 01-16 01-23 01-31") == "every 6 to 9 days"
  expect timing("01-01 01-06 01-13 01-19 01-26") == ""
  expect timing("01-01 01-08 01-19 01-27 02-05") == ""
}

test "a loose rhythm waits until the yarn has no other" {
  expect timing("01-01 01-10 01-19 01-29 02-06") == "every ninth day"
  expect timing("01-01 01-10 01-19 01-29 02-06 02-14") == "every 8 to 10 days"

  // Here the repeat is cast off on a day without the yarn.
  expect listed(marks_of("01-01 01-10 01-19 01-29 02-06", "02-15")).contains("every 8 to 10 days")
}

test "a range widens to take a gap that's close enough, and her lists go by the new one" {
  widened = "This row makes a gap that I hadn't allowed for, so I've widened the range."
  expect said(marks_of("{five_swims} 02-16", "02-16"))
    == "I find swimming every 8 to 11 days. {widened} {five_knitted}, Feb 16"
  expect said(marks_of("{five_swims} 02-12", "02-12")).contains("every 7 to 10 days. {widened}")
  expect said(marks_of("{five_swims} 02-16", "02-20"), late: "02-16").contains(widened)
  expect not said(marks_of("{five_swims} 02-16 02-27", "02-27")).contains(widened)

  // Seven days and eleven are too far apart.
  expect timing("{five_swims} 02-16 02-23") == "every 8 to 11 days"

  // The stitch of February 15 is now dropped a day later, or not at all if that day is skipped.
  later = "{five_swims} 02-23 03-06"
  expect listed(marks_of(later, "03-06")).ends_with("Mar 6 dropped: Feb 16 also on: Feb 23")
  expect listed(marks_of(later, "03-06", skipped: "02-16"))
    .ends_with("Mar 6 unknown: Feb 16 also on: Feb 23")
}

test "a range never narrows, and she goes back for the dates that show it" {
  days = marks_of(five_swims, "02-05") + ("........s" + ".......s").repeat(30)
  expect listed(days)
    .starts_with("I find swimming every 8 to 10 days. knitted: Jan 9 2027, Jan 19 2027,")
}

test "six evenly spaced dates take a loose rhythm's place" {
  days = marks_of("01-05 01-13 01-19 01-26 02-03 02-09 02-16 02-23 03-02 03-09 03-16", "03-16")
  for last in day("2027-02-03")..=day("2027-03-15") {
    expect listed(days[..last - jan(0)]).starts_with("I find swimming every 6 to 8 days.")
  }

  // Tuesday, February 2 was no dropped stitch at the time, and doesn't become one.
  expect said(days)
    == "I find swimming every Tuesday. This row keeps to it. "
      + "knitted: Feb 9, Feb 16, Feb 23, Mar 2, Mar 9, Mar 16"
}

test "six monthly dates take a loose rhythm's place, even with a month skipped" {
  drifting = "01-10 02-11 03-12 04-14 05-17"
  expect timing("{drifting} 06-15 07-15 08-15 09-15 10-15") == "every 29 to 33 days"
  expect said(marks_of("{drifting} 06-15 07-15 08-15 09-15 10-15 11-15", "11-15"))
    .starts_with("I find swimming on the 15th of each month. This row keeps to it.")
  expect timing("{drifting} 06-15 07-15 09-15 10-15 11-15 12-15", skipped: "08-15")
    == "on the 15th of each month"
}

test "writing only every so often doesn't make a loose rhythm exact" {
  shown = marks_of("01-05 01-13 01-19 01-26 02-03", "02-03")
  first_tuesdays = marks_of("03-02 04-06 05-04 06-01 07-06 08-03 09-07", "09-07")[shown.size..]
  days = shown + each(first_tuesdays.replace(".", "_"), ("_".repeat(13) + "s").repeat(9))
  expect listed(days).starts_with("I find swimming every 6 to 8 days.")
}

test "she notices a dropped stitch at the late entry that settles it, and at no other" {
  settled = "That settles it: a dropped stitch on Monday, Feb 15."
  expect said(marks_of(five_swims, "02-15") + "_", late: "02-14")
    == "I had been finding swimming every 8 to 10 days. {settled} {five_knitted} dropped: Feb 15"
  expect not said(marks_of(five_swims, "02-16"), late: "02-10").contains("dropped stitch")

  // A late swim can settle one too, whether or not it widens the range.
  expect said(marks_of("{five_swims} 02-07", "02-17"), late: "02-07")
    .contains("a dropped stitch on Wednesday, Feb 17.")
  expect said(marks_of("{five_swims} 02-16", "02-27"), late: "02-16")
    .contains("widened the range. That settles it: a dropped stitch on Saturday, Feb 27.")
}

test "she says when a late entry ends a loose rhythm by putting a later date off the beat" {
  swims = "{five_swims} 02-06 02-07 02-23"
  expect listed(marks_of(swims, "02-23", skipped: "02-15 02-17")).contains("every 8 to 10 days")
  expect listed(marks_of(swims, "02-23", skipped: "02-17")) == ""
  expect said(marks_of(swims, "02-23", skipped: "02-17"), late: "02-15")
    .contains("This row changes my count of the ones after it, so I'm casting that rhythm off.")
}

test "a late date in the gap that widened a range counts as if it had come on time" {
  expect timing("{five_swims} 02-16", skipped: "02-13") == "every 8 to 11 days"
  expect said(marks_of("{five_swims} 02-13 02-16", "02-16"), late: "02-13")
    == "I find swimming every 8 to 10 days. This row parts a gap that I had been going by, so I've "
      + "counted again. {five_knitted}, Feb 13 also on: Feb 16"
}

test "she says when a late entry ends a loose rhythm by changing which came first" {
  // A repeat is cast off on March 11, when the last five dates are loose without the late one.
  (swims, skipped) = ("01-07 01-14 01-21 01-28 02-04 02-11 02-19 03-12", "02-26 03-04 03-05")
  expect timing(swims, skipped) == "every 7 to 8 days"
  expect said(marks_of("{swims} 03-05", "03-12", skipped), late: "03-05")
    .contains("every 7 to 8 days. This row changes my count of the ones after it")
}
