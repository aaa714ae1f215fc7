import ./helpers { chart_of, following_days, jan, unsteady_days }

fn at_first_entry(chart: Chart, day: Day, today: Day) -> List<Topic> {
  choose(chart, chart.without(day), day, today, 0)
}

// What she brings up about this day of January, when the diary's last day is today.
fn occasions(days: Str, number: Int) -> List<Occasion> {
  at_first_entry(chart_of(days), jan(number), jan(days.size)).map(topic => topic.occasion)
}

fn on_last_day(days: Str) -> List<Occasion> { occasions(days, days.size) }

test on_last_day {
  "s....s"                     => []
  "s....s....s"                => [:kept]
  "s....s....s."               => [:standing]
  "s....s....s.s"              => [:off_beat]
  "s....s....s.s..s.s"         => [:crowded_out]
  "s....s....s....."           => [:dropped]
  "s....s....s.........."      => [:cast_off]
  "s....s....s..............." => []
  "s....s....s...__."          => [:unwitnessed]
  "s....s....s....s.........s" => [:picked_up]
  "sc..sc....sc.s"             => [:leading]
  "sc..sc....sc.s."            => [:dropped]
  "ssssss"                     => [:standing]
  "bbbbbb."                    => [:dropped, :dropped]
}

// What she brings up when a line or a mend gives this day of January a new mark.
fn on_reworking(days: Str, number: Int, mark: Str) -> List<Occasion> {
  after = chart_of("{days[..number - 1]}{mark}{days[number..]}")
  choose(after, chart_of(days), jan(number), jan(days.size), 0).map(topic => topic.occasion)
}

test on_reworking {
  "s.........s....s....s....s", 21, "." => [:cast_off]
  "sc..sc....sc", 11, "."               => []
  "s....s....s.....", 16, "c"           => [:dropped]
  "s....s....s....s", 16, "."           => [:dropped]
  "s....s....s....s", 1, "."            => [:standing]
  "s....s....s", 6, "."                 => []
  "s....s....s..........", 21, "."      => []
  "s....s....s.s..s..", 18, "s"         => [:crowded_out]
  "s....s....s.s..s.s", 18, "b"         => []
  "ss...s..s....s....s....s", 24, "."   => [:cast_off]
  "sc..sc....sc...", 14, "s"            => [:dropped]
  "sc..sc....sc.", 12, "b"              => [:dropped]
}

test "an old rhythm is cast off at its third dropped stitch, and skipped days don't count" {
  steady = "s....".repeat(6)
  expect on_last_day(steady + "_...._...._.....") == [:dropped]
  expect on_last_day(steady + "......") == [:dropped]
  expect on_last_day(steady + "...........") == [:cast_off]
}

test "a late entry can break a rhythm in its middle" {
  expect on_last_day("s...s..._...s") == [:kept]
  expect occasions("s...s.......s", 9) == [:cast_off]
}

test "a leader that's written late breaks the rhythm of a follower that didn't come" {
  expect occasions("sc..sc....sc.s.", 14) == [:dropped]
  expect occasions("sc..sc....sc.s..s.", 17) == [:cast_off]
}

test "a follower isn't off the beat if its leader may have come on a skipped day" {
  expect on_last_day("sc..sc....sc..c") == [:off_beat]
  expect on_last_day("sc..sc....sc._c") == [:standing]
}

test "writing a due date without its yarn is always noticed, however late" (seed: u64) {
  days = unsteady_days(seed) + "______"
  for pattern in rhythms.find(chart_of(days), jan(days.size)) {
    for due in pattern.unknown {
      index = due - jan(1)
      filled = chart_of("{days[..index]}.{days[index + 1..]}")

      // A loose rhythm drops nothing while a later due day is left, and knitter.tests tries those.
      if pattern.rule is :loose(_) and not pattern.rule.is_due(filled, due) { continue }
      expect at_first_entry(filled, due, jan(days.size)).any(
        topic => topic.occasion is :dropped | :cast_off
          and topic.pattern.rule == pattern.rule
          and topic.pattern.yarn == pattern.yarn
          and topic.pattern.dropped.has(due)
      )
    }
  }
}

test "no row ends a yarn's own rhythm without a word" (seed: u64) {
  days = unsteady_days(seed)
  for size in 1..days.size {
    (after, day) = (chart_of(days[..size + 1]), jan(size + 1))
    standing = rhythms.find(after, day).filter(pattern => pattern.is_own())
    for held in rhythms.find(chart_of(days[..size]), day) {
      if held.is_own() and standing.all(pattern => pattern.yarn != held.yarn) {
        expect at_first_entry(after, day, day).any(
          topic => topic.occasion is :cast_off | :crowded_out
            and topic.pattern.yarn == held.yarn
            and topic.pattern.rule == held.rule
        )
      }
    }
  }
}

test "no row ends a follower without a word" (seed: u64) {
  days = following_days(seed, spells: 2)
  for size in 1..days.size {
    (after, day) = (chart_of(days[..size + 1]), jan(size + 1))
    standing = rhythms.find(after, day).map(pattern => pattern.rule)
    for held in rhythms.find(after.without(day), day) {
      if not held.is_own() and not standing.has(held.rule) {
        expect at_first_entry(after, day, day).any(
          topic => topic.occasion is :cast_off | :crowded_out and topic.pattern.rule == held.rule
        )
      }
    }
  }
}

test "she says when a late date off the beat ends a follower" {
  expect occasions("sc.sc.c.sc..", 7) == [:crowded_out]
}

test "a break is noticed even if the clock went back while its entry was open" {
  chosen = at_first_entry(chart_of("s....s....s....."), jan(16), jan(15))
  expect chosen.map(topic => topic.occasion) == [:dropped]
}
