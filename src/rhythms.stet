// The search for patterns. It only proposes rules, and `patterns.gather` supplies their dates.
//
// A rule is judged by the written days up to the last time that it held. So skipping days can't
// weaken it, and it's still there to be noticed on the day that it breaks.
import ./chart { Chart }
import ./dates { Day, Weekday }
import ./patterns { Pattern, Rule }

// After this many dropped stitches in a row, a rhythm is cast off.
pub const most_misses = 3

// What the written days say of a rule, over a stretch that begins and ends with its holding.
data Tally {
  kept: Int = 0,
  dropped: Int = 0,
  strays: Int = 0,  // Days on which the yarn came and wasn't due.
  clear: Int = 0,   // Days on which it wasn't due and didn't come.
}

data Proposal { yarn: Size, rule: Rule, since: Day, tally: Tally }

// How much evidence a rule needs. Any rule fits by luck now and then, so one with exceptions has to
// beat long odds.
data Standard {
  fewest_kept: Int,
  most_cited: Int,  // She looks back over this many written due dates.
  odds_if_perfect: F64 = 1.0,
  odds_otherwise: F64,
}

fn standard_for(rule: Rule) -> Standard {
  match rule {
    :repeat(1, _) => Standard { fewest_kept: 5, most_cited: 14, odds_otherwise: 1.0 }
    :repeat(2, _) => Standard { fewest_kept: 4, most_cited: 8, odds_otherwise: 100.0 }
    :repeat(_, _) => Standard { fewest_kept: 3, most_cited: 8, odds_otherwise: 100.0 }
    :weekly(days) => Standard {
      fewest_kept: 3 * days.size,
      most_cited: 4 * days.size,
      odds_otherwise: 2000.0,
    }
    :after(_, _) => panic("followers aren't proposed yet")
  }
}

pub fn find(chart: Chart, today: Day) -> List<Pattern> {
  claim every pattern in result {
    pattern.is_borne_out(chart) and pattern.hides_nothing(chart, today)
  }

  // The clock may have gone back since the last row was written.
  until = max(today, chart.written_days.last() else today)
  var found = List<Pattern>()
  for proposal in proposals(chart) {
    found.push(
      patterns.gather(chart, proposal.yarn, proposal.rule, proposal.since, until)
        else panic("a proposal has enough dates")
    )
  }

  found
}

fn proposals(chart: Chart) -> List<Proposal> {
  var chosen = List<Proposal>()
  for yarn in 0..chart.yarns.size {
    if best(chart, yarn, calendar_rules(chart, yarn)) is some(own) { chosen.push(own) }
  }

  chosen
}

fn best(chart: Chart, yarn: Size, rules: [Rule]) -> Proposal? {
  fitting = rules.filter_map(rule => longest_stretch(chart, yarn, rule))
  try fitting.max_by(proposal => (odds(proposal.rule, proposal.tally), proposal.tally.kept))
}

// Every gap among the yarn's last few dates, and its usual days of the week.
fn calendar_rules(chart: Chart, yarn: Size) -> List<Rule> {
  recent = chart.sightings[yarn].last_items(5)
  var rules = List<Rule>()
  for index, later in recent {
    for earlier in recent[..index] { rules.push(:repeat(later - earlier, later)) }
  }

  weekdays = usual_weekdays(chart, yarn, recent.last() else return rules)
  if 2 <= weekdays.size <= 6 { rules.push(:weekly(weekdays)) }
  rules
}

// The weekdays that had the yarn on three of the last four times that they were written.
fn usual_weekdays(chart: Chart, yarn: Size, last_seen: Day) -> List<Weekday> {
  end = chart.written_days.partition_point(day => day <= last_seen)
  recent = chart.written_days[..end].last_items(8 * 7)
  var usual = List<Weekday>()
  for weekday in 0..7 {
    days = recent.filter(day => dates.weekday(day) == weekday)
    if days.last_items(4).count(day => chart.stitch(yarn, day) == :present) >= 3 {
      usual.push(weekday)
    }
  }

  usual
}

// Walks back through the written days, and returns the longest stretch that's convincing.
fn longest_stretch(chart: Chart, yarn: Size, rule: Rule) -> Proposal? {
  standard = standard_for(rule)
  first_seen = try chart.sightings[yarn].first()
  var tally = Tally {}, kept = List<Day>(), misses = 0, found: Proposal? = none
  for day in reverse chart.written_days {
    if day < first_seen
        or misses > most_misses
        or tally.kept + tally.dropped == standard.most_cited {
      break
    }

    came = chart.stitch(yarn, day) == :present
    if not rule.is_due(chart, day) {
      if tally.kept == 0 { continue }
      if came { tally.strays += 1 } else { tally.clear += 1 }
    } else if came {
      tally.kept += 1
      kept.insert(0, day)
      if misses <= misses_allowed(tally.kept)
          and is_convincing(rule, tally)
          and shows_its_period(rule, kept) {
        found = Proposal { yarn, rule, since: day, tally }
      }
    } else if tally.kept == 0 {
      misses += 1
    } else {
      tally.dropped += 1
    }
  }

  found
}

// A young rhythm is forgotten sooner than an old one.
fn misses_allowed(kept: Int) -> Int { min(kept - 2, most_misses) }

fn is_convincing(rule: Rule, tally: Tally) -> Bool {
  standard = standard_for(rule)
  is_perfect = tally.dropped == 0 and tally.strays == 0
  kept_per_drop = if rule is :repeat(1, _) { 5 } else { 3 }
  tally.kept >= standard.fewest_kept
    and tally.dropped * kept_per_drop <= tally.kept
    and tally.strays * 2 <= tally.clear
    and odds(rule, tally)
      >= if is_perfect { standard.odds_if_perfect } else { standard.odds_otherwise }
}

// Skipped days fit any period, so a repeat has to have been seen at its own spacing.
fn shows_its_period(rule: Rule, kept: [Day]) -> Bool {
  :repeat(period, _) = rule else return true
  var exact_gaps = 0
  for i in 1..kept.size {
    if kept[i] - kept[i - 1] == period { exact_gaps += 1 }
  }

  due_dates = (kept[kept.size - 1] - kept[0]) / period + 1
  exact_gaps >= 2 or (exact_gaps == 1 and due_dates <= 2 * kept.size - 2)
}

// The odds against this tally, if the yarn had fallen on the stretch's written days at random.
fn odds(rule: Rule, tally: Tally) -> F64 {
  // Any two dates make a repeat, so those two count for nothing.
  kept = if rule is :repeat(_, _) { tally.kept - 2 } else { tally.kept }
  came = kept + tally.strays
  stayed_away = tally.dropped + tally.clear
  choose(came + stayed_away, kept + tally.dropped)
    / (choose(came, kept) * choose(stayed_away, tally.dropped))
}

fn choose(total: Int, taken: Int) -> F64 {
  var ways = 1.0
  for i in 0..taken { ways = ways * F64(total - i) / F64(i + 1) }
  ways
}
