import random
import ./helpers { jan, mentioned }
import ./loose { Loose, Range }
import ./model { Model, names }
import ./patterns { Rule }
import ./reader

test "a pattern comes with each kind of date" {
  expect mentioned("s........s........s........_........s.s.......") == """
    I had been finding swimming every ninth day.
      knitted: Jan 1, Jan 10, Jan 19, Feb 6
      dropped: Feb 15
      unknown: Jan 28
      also on: Feb 8
    """
}

test "days in a row are given by their ends" {
  expect mentioned("ssss_ss") == """
    I find swimming every day that you write.
      knitted: Jan 1 to Jan 4, Jan 6, Jan 7
      unknown: Jan 5
    """
}

test "she says when the days between are all unknown" {
  expect mentioned("s______s______s" + "_".repeat(49)) == """
    I find swimming every Friday. I know nothing of the days in between.
      knitted: Jan 1, Jan 8, Jan 15
      unknown: 7 dates between Jan 22 and Mar 5
    """
}

test "she has plain words for each period, and for days of the week" {
  for (cycle, words) in [
    ("s", "every day."),
    ("s.", "every other day."),
    ("s" + ".".repeat(11), "every twelfth day."),
    ("s" + ".".repeat(13), "every other Friday."),
    ("s" + ".".repeat(29), "every 30 days."),
    ("s..s...", "every Monday and Friday."),
    ("s..ssss", "every weekday."),
  ] {
    expect mentioned(cycle.repeat(5)).starts_with("I find swimming {words}")
  }
}

test "a follower's dates come with its leader's" {
  expect mentioned("s.c..s.c....s.c.s..") == """
    I had been finding cake 2 days after swimming.
      knitted: Jan 1 → Jan 3, Jan 6 → Jan 8, Jan 13 → Jan 15
      dropped: Jan 17 → Jan 19
    """
}

test "a long list is summed up by its dates, and not by its runs" {
  expect mentioned("sssss__s__ss__s__s___s__s__ss")
    .ends_with("unknown: 15 dates between Jan 6 and Jan 27")
}

test "past twenty knitted dates, she names those that show the rhythm and a few at each end" {
  every_third_day = "s..s..s..s"
  expect mentioned(every_third_day + "_____s".repeat(17)).count("dates between") == 1
  expect mentioned(every_third_day + "_____s".repeat(18)) == """
    I find swimming every third day.
      knitted: Jan 4, Jan 7, Jan 10, 15 dates between Jan 16 and Apr 10, Apr 16,
               Apr 22, Apr 28
      unknown: 18 dates between Jan 13 and Apr 25
    """

  days = "s..s.s.".repeat(4) + "_..s.s.".repeat(10) + "_..s._.".repeat(12)
  expect mentioned(days) == """
    I find swimming every Monday, Wednesday and Friday.
      knitted: Jan 22, Jan 25, Jan 27, 19 dates between Feb 1 and Apr 5, Apr 7,
               9 dates between Apr 12 and Jun 7, Jun 14, Jun 21, Jun 28
      unknown: 34 dates between Jan 29 and Jun 30
    """
}

// Has her describe each rule for a yarn, however badly it fits, and reads that back. Returns how
// many of the rules had enough dates.
fn read_back(diary: Model, yarn: Size, rules: [Rule], start: Day, today: Day) -> Int {
  chart = Chart(diary.diary())
  var count = 0
  for rule in rules {
    since = (patterns.gather(chart, yarn, rule, start, today) else continue).kept[0]
    pattern = patterns.gather(chart, yarn, rule, since, today) else panic("it has the same dates")
    said = reader.checked_mention(mention(pattern, "", chart, today), diary, today)
    expect said.name == names[yarn] and said.kept == pattern.kept
    count += 1
  }

  count
}

test "the words for any days of the week agree with the dates under them" {
  var rng = random.new(1), rules = List<Rule>()
  for bits in 1..128 {
    var weekdays = List<dates.Weekday>()
    for weekday in 0..7 {
      if (bits >> weekday) % 2 == 1 { weekdays.push(weekday) }
    }

    rules.push(:weekly(weekdays))
  }

  expect read_back(model.by_dice(edit rng, jan(-40), 90), 2, rules, jan(-40), jan(52)) == 127
}

test "the words for any period agree with the dates under them" {
  var rng = random.new(2), rules = List<Rule>()
  for period in 1..=22 {
    for offset in 0..7 { rules.push(:repeat(period, jan(offset))) }
  }

  expect read_back(model.by_dice(edit rng, jan(-200), 300), 3, rules, jan(-200), jan(105)) == 154
}

test "the words for any day of the month agree with the dates under them" {
  var rng = random.new(3), rules = List<Rule>()
  for number in 1..=31 {
    for kind in monthly.due_on(jan(number)) { _ = rules.push_unique(:monthly(kind)) }
  }

  expect read_back(model.by_dice(edit rng, jan(1), 600), 1, rules, jan(1), jan(605)) == 66
}

test "the words for any range agree with the dates under them" (seed: u64) {
  var rng = random.new(seed)
  start = model.drawn_start(edit rng)
  diary = model.loosely(edit rng, start, 30)
  (chart, shortest) = (Chart(diary.diary()), rng.between(6, 12))
  range = Range { shortest, longest: shortest + rng.between(1, shortest / 2) }
  (first, today) = (chart.sightings[0][0], chart.horizon(start) + rng.below(50))
  pattern =
    patterns.gather(chart, 0, :loose(Loose { yarn: 0, range, first }), first, today) else return
  said = reader.checked_mention(mention(pattern, "", chart, today), diary, today)
  expect said.beat == :loosely(range.shortest, range.longest) and said.kept == pattern.kept
}

test "a follower's words name its own leader and delay, among five yarns" (seed: u64) {
  var rng = random.new(seed), rules = List<Rule>()
  start = model.drawn_start(edit rng)
  yarn = rng.below(names.size)
  for leader in 0..names.size {
    if leader != yarn { rules.push(:after(leader, rng.between(1, 6))) }
  }

  var diary = model.by_dice(edit rng, start, 40)
  for day in start + 40..start + 49 { diary.jot(day, :line(names)) }
  expect read_back(diary, yarn, rules, start, start + 50) == 4
}
