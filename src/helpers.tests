import time { Date }
import ./dates { Day }

pub fn day(iso: Str) -> Day {
  (Date.parse(iso) else panic("a test's date is wrong")).day_number()
}

// A day counted from Friday, January 1, 2027, which is jan(1).
pub fn jan(number: Int) -> Day { day("2027-01-01") + number - 1 }
