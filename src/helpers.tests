import random
import time { Date }
import ./chart { Chart }
import ./citing
import ./dates { Day }
import ./diary { Diary }
import ./rhythms

pub fn day(iso: Str) -> Day {
  (Date.parse(iso) else panic("a test's date is wrong")).day_number()
}

// A day counted from Friday, January 1, 2027, which is jan(1).
pub fn jan(number: Int) -> Day { day("2027-01-01") + number - 1 }

// A diary from January 1, with a character for each day: `_` if it was skipped, `.` if it's written
// with no yarn in it, `s` for swimming, `c` for cake and `b` for both.
pub fn diary_of(days: Str) -> Diary {
  var made = Diary.new()
  for name in ["swimming", "cake"] { _ = made.track(name, []) }
  for index, mark in days.bytes {
    made.write(
      jan(index + 1),
      :line(match mark {
        '_' => continue
        's' => "Swam."
        'c' => "Cake."
        'b' => "Swam, then cake."
        else => "A quiet day."
      }),
    )
  }

  made
}

// The marks of a diary that's written from January 1 to `last`, with swimming on some dates of 2027
// and others skipped. Dates are given as in "01-09 02-05".
pub fn marks_of(swims: Str, last: Str, skipped: Str = "") -> Text {
  var days = ""
  for number in 1..=day("2027-{last}") - jan(0) {
    date = "{Date.from_day_number(jan(number))}"
    days += if swims.contains(date[5..]) {
      "s"
    } else if skipped.contains(date[5..]) {
      "_"
    } else {
      "."
    }
  }

  days
}

pub fn chart_of(days: Str) -> Chart { Chart(diary_of(days)) }

// Each rhythm that stands on the diary's last day, in her words.
pub fn mentioned(days: Str) -> Text {
  (chart, today) = (chart_of(days), jan(days.size))
  rhythms.find(chart, today).map(pattern => citing.mention(pattern, "", chart, today)).join("\n")
}

pub const swimming = 0
pub const cake = 1

// A diary in which swimming mostly keeps to a period, with some days skipped or changed.
pub fn unsteady_days(seed: u64) -> Text {
  var rng = random.new(seed), days = ""
  period = 1 + rng.below(9)
  for index in 0..20 + rng.below(60) {
    usual = if index % period == 0 { "s" } else if index % period == 1 { "c" } else { "." }
    days += if rng.below(7) == 0 {
      ["_", "_", "_", ".", "s", "c", "b"][rng.below(7)]
    } else {
      usual
    }
  }

  days
}

// A diary in which cake follows swimming, in spells that differ in their delay and their slips.
// Either yarn may keep a rhythm of its own for a spell, or come on no day or on all of them.
pub fn following_days(seed: u64, spells: Int = 3) -> Text {
  var rng = random.new(seed), days = "", swims = List<Bool>(), lag = rng.between(1, 6)
  for _ in 0..spells {
    if rng.below(3) == 0 { lag = rng.between(1, 6) }
    (period, one_in) = (rng.between(1, 20), rng.between(3, 9))
    (drops, strays, skips) = (rng.below(3), [0, 0, 0, 1, 3, 20][rng.below(6)], rng.below(3))
    for _ in 0..rng.between(10, 70) {
      swam = if period < 10 {
        days.size % period == 0
      } else {
        period < 20 and rng.below(one_in) == 0
      }

      is_due = swims.get(days.size - lag) == true
      came = if is_due { rng.below(8) >= drops } else { rng.below(20) < strays }
      swims.push(swam)
      days += if rng.below(10) < skips {
        "_"
      } else {
        [".", "s", "c", "b"][Int(swam) + 2 * Int(came)]
      }
    }
  }

  days
}
