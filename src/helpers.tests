import random
import time { Date }
import ./chart { Chart }
import ./dates { Day }
import ./diary { Diary }

pub fn day(iso: Str) -> Day {
  (Date.parse(iso) else panic("a test's date is wrong")).day_number()
}

// A day counted from Friday, January 1, 2027, which is jan(1).
pub fn jan(number: Int) -> Day { day("2027-01-01") + number - 1 }

// A diary from January 1, with a character for each day: `_` if it was skipped, `.` if it's written
// with no yarn in it, `s` for swimming, `c` for cake and `b` for both.
pub fn diary_of(days: Str) -> Diary {
  var made = Diary.new()
  for name in ["swimming", "cake"] { _ = made.track(name, []) }
  for index, mark in days.bytes {
    made.write(
      jan(index + 1),
      :line(match mark {
        '_' => continue
        's' => "Swam."
        'c' => "Cake."
        'b' => "Swam, then cake."
        else => "A quiet day."
      }),
    )
  }

  made
}

// The marks of a diary that's written from January 1 to `last`, with swimming on some dates of 2027
// and others skipped. Dates are given as in "01-09 02-05".
pub fn marks_of(swims: Str, last: Str, skipped: Str = "") -> Text {
  var days = ""
  for number in 1..=day("2027-{last}") - jan(0) {
    date = "{Date.from_day_number(jan(number))}"
    days += if swims.contains(date[5..]) {
      "s"
    } else if skipped.contains(date[5..]) {
      "_"
    } else {
      "."
    }
  }

  days
}

pub fn chart_of(days: Str) -> Chart { Chart(diary_of(days)) }

pub const swimming = 0
pub const cake = 1

// A diary in which swimming mostly keeps to a period, with some days skipped or changed.
pub fn unsteady_days(seed: u64) -> Text {
  var rng = random.new(seed), days = ""
  period = 1 + rng.below(9)
  for index in 0..20 + rng.below(60) {
    usual = if index % period == 0 { "s" } else if index % period == 1 { "c" } else { "." }
    days += if rng.below(7) == 0 {
      ["_", "_", "_", ".", "s", "c", "b"][rng.below(7)]
    } else {
      usual
    }
  }

  days
}
