// The search for patterns. It only proposes rules, and `patterns.gather` supplies their dates.
//
// A rule is judged by the written days up to the last time that it held. So skipping days can't
// weaken it, and it's still there to be noticed on the day that it breaks.
import ./chart { Chart }
import ./dates { Day, Weekday }
import ./patterns { Gap, Pattern, Rule }

// A rhythm still stands after this many dropped stitches in a row.
const most_misses = 2

// How many days one thing may come after another.
const lags: List<Gap> = [1, 2, 3, 4, 5, 6]

// What the written days say of a rule, over a stretch that begins and ends with its holding.
data Tally {
  kept: Int = 0,
  dropped: Int = 0,
  strays: Int = 0,  // Days on which the yarn came and wasn't due.
  clear: Int = 0,   // Days on which it wasn't due and didn't come.
}

data Proposal { yarn: Size, rule: Rule, since: Day, tally: Tally }

// How much evidence a rule needs.
data Standard {
  fewest_kept: Int = patterns.fewest_dates,
  most_cited: Int = 8,  // She looks back over this many written due dates.
  kept_per_drop: Int = 3,

  // Any rule fits by luck now and then. These are the odds that it has to beat with no exception,
  // with one, and with more.
  odds: [F64; 3] = [1.0, 100.0, 5000.0],
}

fn standard_for(rule: Rule) -> Standard {
  match rule {
    :repeat(1, _) => Standard { fewest_kept: 5, most_cited: 14, kept_per_drop: 6, odds: [1.0; 3] }
    :repeat(2, _) => Standard { fewest_kept: 4, most_cited: 10 }
    :repeat(_, _) => Standard {}
    :weekly(days) => Standard {
      fewest_kept: 3 * days.size,
      most_cited: 4 * days.size,
      odds: [1.0, 2000.0, 50_000.0],
    }
    :after(_, 1) => Standard { odds: [10.0, 300.0, 10_000.0] }
    :after(_, _) => Standard { odds: [100.0, 3000.0, 50_000.0] }
  }
}

pub fn find(chart: Chart, today: Day) -> List<Pattern> {
  claim every pattern in result {
    pattern.is_borne_out(chart) and pattern.hides_nothing(chart, chart.horizon(today))
  }

  var found = List<Pattern>()
  for proposal in proposals(chart) {
    found.push(
      patterns.gather(chart, proposal.yarn, proposal.rule, proposal.since, chart.horizon(today))
        else panic("a proposal has enough dates")
    )
  }

  found
}

fn proposals(chart: Chart) -> List<Proposal> {
  var chosen = List<Proposal>()
  for yarn in 0..chart.yarns.size {
    own_rhythm = best(chart, yarn, calendar_rules(chart, yarn))
    if own_rhythm is some(proposal) { chosen.push(proposal) }

    for leader in 0..chart.yarns.size {
      if leader == yarn { continue }
      follows = best(chart, yarn, lags.map(lag => Rule.after(leader, lag))) else continue
      if own_rhythm is none or is_close_follower(follows) { chosen.push(follows) }
    }
  }

  chosen
}

// Any two weekly things follow each other, so a yarn with a rhythm of its own is only called a
// follower if it comes soon after its leader and at no other time.
fn is_close_follower(proposal: Proposal) -> Bool {
  proposal.rule is :after(_, lag) and lag <= 3 and proposal.tally.strays == 0
}

fn best(chart: Chart, yarn: Size, rules: [Rule]) -> Proposal? {
  fitting = rules.filter_map(rule => longest_stretch(chart, yarn, rule))
  try fitting.max_by(proposal => (odds(proposal.rule, proposal.tally), proposal.tally.kept))
}

// Every gap among the yarn's last few dates, and its usual days of the week.
fn calendar_rules(chart: Chart, yarn: Size) -> List<Rule> {
  recent = chart.sightings[yarn].last_items(5)
  var rules = List<Rule>()
  for index, later in recent {
    for earlier in recent[..index] { rules.push(:repeat(later - earlier, later)) }
  }

  weekdays = usual_weekdays(chart, yarn, recent.last() else return rules)
  if 2 <= weekdays.size <= 6 { rules.push(:weekly(weekdays)) }
  rules
}

// The weekdays that had the yarn on three of the last four times that they were written.
fn usual_weekdays(chart: Chart, yarn: Size, last_seen: Day) -> List<Weekday> {
  end = chart.written_days.partition_point(day => day <= last_seen)
  recent = chart.written_days[..end].last_items(8 * 7)
  var usual = List<Weekday>()
  for weekday in 0..7 {
    days = recent.filter(day => dates.weekday(day) == weekday)
    if days.last_items(4).count(day => chart.stitch(yarn, day) == :present) >= 3 {
      usual.push(weekday)
    }
  }

  usual
}

// Walks back through the written days, and returns the longest stretch that's convincing.
fn longest_stretch(chart: Chart, yarn: Size, rule: Rule) -> Proposal? {
  standard = standard_for(rule)
  first_seen = try chart.sightings[yarn].first()
  var tally = Tally {}, kept = List<Day>(), misses = 0, found: Proposal? = none
  for day in reverse chart.written_days {
    if day < first_seen
        or misses > most_misses
        or tally.kept + tally.dropped == standard.most_cited {
      break
    }

    came = chart.stitch(yarn, day) == :present
    if not rule.is_due(chart, day) {
      if tally.kept == 0 { continue }
      if not came {
        tally.clear += 1
      } else if not may_have_been_due(rule, chart, day) {
        tally.strays += 1
      }
    } else if came {
      tally.kept += 1
      kept.insert(0, day)
      earlier_dates = chart.sightings[yarn].partition_point(seen => seen < day)
      if misses <= misses_allowed(tally.kept)
          and is_convincing(rule, tally, earlier_dates)
          and shows_its_period(rule, kept) {
        found = Proposal { yarn, rule, since: day, tally }
      }
    } else if tally.kept == 0 {
      misses += 1
    } else {
      tally.dropped += 1
    }
  }

  found
}

// The leader may have come on a day that was skipped.
fn may_have_been_due(rule: Rule, chart: Chart, day: Day) -> Bool {
  rule is :after(_, lag) and not (Day.of(day - lag) is some(before) and chart.is_written(before))
}

// A young rhythm is forgotten sooner than an old one.
fn misses_allowed(kept: Int) -> Int { min(kept - 2, most_misses) }

fn is_convincing(rule: Rule, tally: Tally, earlier_dates: Int) -> Bool {
  standard = standard_for(rule)
  exceptions = tally.dropped + tally.strays

  // Among many dates, some few will line up, so a yarn with a past needs one more.
  tally.kept >= standard.fewest_kept + Int(earlier_dates >= 3)
    and tally.dropped * standard.kept_per_drop <= tally.kept
    and tally.strays * 2 <= tally.clear
    and odds(rule, tally) >= standard.odds[min(exceptions, 2)]
}

// Skipped days fit any period, so a repeat has to have been seen at its own spacing.
fn shows_its_period(rule: Rule, kept: [Day]) -> Bool {
  :repeat(period, _) = rule else return true
  var exact_gaps = 0
  for i in 1..kept.size {
    if kept[i] - kept[i - 1] == period { exact_gaps += 1 }
  }

  due_dates = (kept[kept.size - 1] - kept[0]) / period + 1
  exact_gaps >= 2 or (exact_gaps == 1 and due_dates <= 2 * kept.size - 2)
}

// The odds against this tally, if the yarn had fallen on the stretch's written days at random.
fn odds(rule: Rule, tally: Tally) -> F64 {
  // Any two dates make a repeat, so those two count for nothing.
  kept = if rule is :repeat(_, _) { tally.kept - 2 } else { tally.kept }
  came = kept + tally.strays
  stayed_away = tally.dropped + tally.clear
  choose(came + stayed_away, kept + tally.dropped)
    / (choose(came, kept) * choose(stayed_away, tally.dropped))
}

fn choose(total: Int, taken: Int) -> F64 {
  var ways = 1.0
  for i in 0..taken { ways = ways * F64(total - i) / F64(i + 1) }
  ways
}
