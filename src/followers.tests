// Cake follows swimming in these diaries. What's due is read off their marks.
import random
import ./helpers { cake, chart_of, following_days, jan }
import ./rhythms

// How many days after swimming she finds cake, on the diary's last day.
fn lag_in(days: Str) -> Int? {
  for pattern in rhythms.find(chart_of(days), jan(days.size)) {
    if pattern.yarn == cake and pattern.rule is :after(_, lag) { return lag }
  }

  none
}

fn is_due(days: Str, at: Int, lag: Int) -> Bool { days.get(at - lag) is some('s' | 'b') }

fn agrees(days: Str, at: Int, lag: Int) -> Bool {
  days[at] == '_' or days[at - lag] == '_' or is_due(days, at, lag) == (days[at] is 'c' | 'b')
}

test "a follower stands on each day that's skipped or agrees with it" (seed: u64) {
  days = following_days(seed)
  var held: Int? = none
  for at in 0..days.size {
    found = lag_in(days[..=at])
    if held is some(lag) and agrees(days, at, lag) { expect found == lag }
    held = found
  }
}

test "skipping quiet days doesn't make a follower's exceptions count for more" (seed: u64) {
  var rng = random.new(seed), part = "", held: Int? = none
  (days, skips) = (following_days(seed), rng.between(1, 4))
  for at in 0..days.size {
    found = lag_in(days[..=at])
    if held is some(lag) and found == lag {
      is_skipped = days[at] == '.' and not is_due(days, at, lag) and rng.below(4) < skips
      part += if is_skipped { "_" } else { days[at..=at] }

      // Skipped days can hide what's wrong with another delay, which then takes its place.
      if lag_in(part) is some(other) and other != lag {
        expect not agrees(part, at, lag)
        return
      }

      expect lag_in(part) == lag
    } else {
      part = days[..=at]
    }

    held = found
  }
}
