import random
import ./candidates
import ./evidence
import ./helpers { chart_of, jan, unsteady_days }
import ./patterns { Rule }

// Each pattern as its rule, and its counts of kept, dropped and unknown dates.
fn found_in(days: Str) -> Text {
  find(chart_of(days), jan(days.size))
    .map(pattern => {
      rule = match pattern.rule {
        :repeat(period, _) => "every {period}"
        :weekly(weekdays) => weekdays.map(day => dates.weekday_name(day)[..3]).join("+")
        :monthly(kind) => "{kind}"
        :loose(loose) => "every {loose.range.shortest} to {loose.range.longest}"
        :after(_, lag) => "{["swimming", "cake"][pattern.yarn]} {lag} after"
      }

      "{rule}: {pattern.kept.size}/{pattern.dropped.size}/{pattern.unknown.size}"
    })
    .join(", ")
}

test "a repeat takes three dates, or more if they're close" {
  expect found_in("") == ""
  expect found_in("s........s") == ""
  expect found_in("s........s........s") == "every 9: 3/0/0"
  expect found_in("s________s________s") == "every 9: 3/0/0"
  expect found_in("s........s.......s") == ""
  expect found_in("s.s.s") == "" and found_in("s.s.s.s") == "every 2: 4/0/0"
  expect found_in("ssss") == "" and found_in("sssss") == "every 1: 5/0/0"
  expect found_in("s".repeat(60)) == "every 1: 14/0/0"
}

test "a yarn with an irregular past needs a fourth date" {
  expect found_in("ss...s..s........s........s") == ""
  expect found_in("ss...s..s........s........s........s") == "every 9: 4/0/0"
}

test "a repeat carries on across a skipped day, but isn't made up from them" {
  expect found_in("s....s...._....s") == "every 5: 3/0/1"
  expect found_in("s....s....s" + "_".repeat(49) + "s") == "every 5: 4/0/9"
  expect found_in("s..s" + "_".repeat(26) + "s") == ""
}

test "a repeat isn't lost because skipped days part its last few dates" {
  expect found_in("sssss__s__ss__s__s___s__s__s") == "every 1: 13/0/15"
  expect found_in("sssss" + "__s".repeat(4)) == "every 1: 9/0/8"
  expect found_in("s....".repeat(4) + "_....s....".repeat(4)) == "every 5: 8/0/4"
}

test "a repeat isn't lost because its yarn came on four days in between" {
  expect found_in("s......".repeat(20) + "sssss...") == "every 7: 8/1/0"
}

test "a new daily habit takes over from an old one" {
  expect found_in("s......".repeat(20) + "ssssss") == "every 1: 6/0/0"
}

test "a repeat survives a slip, and ends after three in a row" {
  steady = "s....".repeat(6)
  expect found_in(steady + ".") == "every 5: 6/1/0"
  expect found_in(steady + ".....s") == "every 5: 7/1/0"
  expect found_in(steady + "s.s..s") == "every 5: 8/0/0"
  expect found_in(steady + ".".repeat(6)) == "every 5: 6/2/0"
  expect found_in(steady + ".".repeat(11)) == ""
}

test "only a date that goes against a rhythm can end it" {
  expect found_in("s....s....s.........s") == "every 5: 4/1/0"
  expect found_in("s....s....s.........s.....") == ""
  expect found_in("sss.sss".repeat(3)) == "every 1: 12/2/0"
  expect found_in("sss.sss".repeat(3) + "sss.") == "Tue+Wed+Thu+Fri+Sat+Sun: 21/0/0"
}

test "a weekday that was skipped for long goes at its third drop, and not before" {
  hidden = "s..s...".repeat(4) + "_..s...".repeat(30)
  expect found_in(hidden + "...s...".repeat(2)) == "Mon+Fri: 34/2/30"
  expect found_in(hidden + "...s...".repeat(3)) == "every 7: 8/0/0"
}

test "skipping the days between its beats doesn't make a rhythm's slips count for more" {
  slips = each("__.__s__.", "s_s__.", "s_ss", "__.__ss")
  days = "s..".repeat(6) + "s" + "__s".repeat(10) + slips
  expect found_in(days).starts_with("every 3: ")
  expect found_in(days.replace("_", ".")).starts_with("every 3: ")
}

test "a rhythm that's cast off doesn't leave one that was already failing in its place" {
  every_sixth_day = "s_____._____._____" + "s_____".repeat(5) + "."
  expect found_in("sssss..".repeat(6) + every_sixth_day + "_...") == ""
}

test "an old repeat doesn't keep a new habit out until its next beat" {
  yearly = ("s" + ".".repeat(364)).repeat(4)
  expect found_in(yearly + "s" + ".s.....".repeat(13)) == "every 7: 8/0/0"
}

test "a weekly habit with slips isn't taken for one of its weeks in each month" (seed: u64) {
  var rng = random.new(seed), days = ""
  for week in 0..60 {
    days += if week % 3 == 0 and rng.below(2) == 0 { "......." } else { "s......" }
    expect week < 8 or not found_in(days).contains("weekday")
  }
}

test "a weekly habit isn't taken for a monthly one when other dates crowd out its last weeks" {
  var rng = random.new(1)
  for _ in 0..200 {
    var days = ""
    for index in 0..400 {
      came = if index % 7 == 0 { rng.below(6) > 0 } else { rng.below(25) == 0 }
      days += if came { "s" } else { "." }
    }

    expect not found_in(days).contains("weekday")
  }
}

test "a weekday of the month doesn't take over from every 28 days if the yarn has turned weekly" {
  four_weekly = "....s" + (".".repeat(27) + "s").repeat(2)
  expect found_in(four_weekly + ".".repeat(28)).contains("weekday")
  expect found_in(four_weekly + "......s".repeat(2) + ".".repeat(14)) == "every 28: 3/1/0"
}

test "days of the week are found, and outlast a dropped stitch" {
  expect found_in("s..s...".repeat(3)) == "Mon+Fri: 6/0/0"
  expect found_in("s..ssss".repeat(4) + ".") == "Mon+Tue+Wed+Thu+Fri: 20/1/0"
}

test "any period is found, at any distance into the diary" (gap: u8, lead_in: u8) {
  period = Int(gap) + 1
  days = ".".repeat(lead_in) + ("s" + ".".repeat(gap)).repeat(5)
  expect found_in(days) == "every {period}: 5/0/0"
}

test "skipping days never drops a stitch or ends a pattern" (seed: u64, skipped: u8) {
  days = unsteady_days(seed)
  before = find(chart_of(days), jan(days.size))
  after = find(chart_of(days), jan(days.size + Int(skipped)))
  expect after.map(pattern => (pattern.kept, pattern.dropped))
    == before.map(pattern => (pattern.kept, pattern.dropped))
}

test "a pattern that holds is still there on the day that it breaks" (seed: u64) {
  days = unsteady_days(seed)
  for size in 1..=days.size {
    next = chart_of(days[..size] + ".")
    broken = find(next, jan(size + 1)).filter(pattern => pattern.dropped.has(jan(size + 1)))
    chart = chart_of(days[..size])
    for held in find(chart, jan(size)) {
      // One with too many exceptions, or a better rival, only stands until a date goes against it.
      thread = Thread(chart, held.yarn)
      favorite = if held.rule is :after(leader, _) {
        evidence.best_among(chart, thread, trails.lags.map(lag => Rule.after(leader, lag)))
      } else {
        candidates.best_rival(chart, thread)
      }

      is_outworn = favorite?.rule != held.rule
      if held.misses().is_empty() and held.rule.is_due(next, jan(size + 1)) and not is_outworn {
        expect broken.any(pattern => pattern.yarn == held.yarn and pattern.rule == held.rule)
      }
    }
  }
}

test "a follower takes three dates, and outlasts a dropped stitch or a skipped day" {
  expect found_in("sc..sc") == ""
  expect found_in("sc..sc....sc") == "cake 1 after: 3/0/0"
  expect found_in("sc__sc____sc") == "cake 1 after: 3/0/0"
  expect found_in("s.c..s.c....s.c") == "cake 2 after: 3/0/0"
  expect found_in("sc..sc....sc.s.") == "cake 1 after: 3/1/0"
  expect found_in("sc..sc....sc.s_") == "cake 1 after: 3/0/1"
}

test "a follower after a skipped day doesn't count against its pattern" {
  expect found_in("sc..sc._c..sc") == "cake 1 after: 3/0/0"
  expect found_in("sc..sc..c..sc") == ""
}

test "something that happens every day doesn't follow anything" {
  expect found_in("bccbccccbcbcccccbc") == "every 1: 14/0/0"
}

test "of two weekly things, only the one that's close behind follows" {
  expect found_in("sc.....".repeat(4)) == "every 7: 4/0/0, every 7: 4/0/0, cake 1 after: 4/0/0"
}

test "at most one in ten diaries that are filled in by dice has a pattern, and few a loose one" {
  var rng = random.new(1), found = 0, found_loose = 0
  for _ in 0..200 {
    var days = ""
    for _ in 0..60 {
      marks = [".", "s", "c", "b"]
      days += if rng.below(8) == 0 {
        "_"
      } else {
        marks[Int(rng.below(4) == 0) + 2 * Int(rng.below(4) == 0)]
      }
    }

    // Any five dates with close gaps are a loose rhythm, which has no odds to beat.
    rules = find(chart_of(days), jan(60)).map(pattern => pattern.rule)
    found += Int(rules.any(rule => rule is not :loose(_)))
    found_loose += Int(rules.any(rule => rule is :loose(_)))
  }

  expect found <= 20 and found_loose <= 4
}
