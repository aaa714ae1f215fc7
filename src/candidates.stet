// Proposes rules for a yarn's own exact rhythm, and picks the best of them.
import ./chart { Chart }
import ./dates { Day, Weekday }
import ./evidence { Evidence }
import ./monthly
import ./patterns { Gap, Rule }
import ./steady { is_steady, is_steady_beat }
import ./threads { Thread }

// Most rules are proposed from just this many of the yarn's last dates.
const latest_dates = 5

// For when no rhythm stands: the best rule that the yarn's last date keeps to, and that no date
// since has gone against.
pub fn best_to_begin(chart: Chart, thread: Thread) -> Evidence? {
  claim if result is some(found) { found.rule is not :after(_, _) }
  claim every period: Gap {
    if is_steady(thread.seen, thread.written, period) { result is not none }
  }

  last_seen = try thread.seen.last()
  since = thread.written_since(last_seen)
  evidence.best_among(
    chart,
    thread,
    likely_rules(thread)
      .filter(rule => since.all(day => rule.is_due(chart, day) == (day == last_seen))),
  )
}

// For when a date has gone against a rhythm: the best rule that could take its place. That may have
// exceptions since the yarn's last date, or be a repeat that its latest dates don't keep to.
pub fn best_rival(chart: Chart, thread: Thread) -> Evidence? {
  claim if result is some(found) { found.rule is not :after(_, _) }

  likely = distinct(likely_rules(thread))
  favorite = evidence.best_among(chart, thread, likely)
  older = distinct(repeats_crowded_out(thread.seen.last_items(evidence.recent_dates)))
    .filter(rule => not is_known_repeat(rule, likely))
    .filter(rule => not (favorite is some(found) and evidence.swallows(found.rule, rule)))
  other = evidence.best_among(chart, thread, older) else return favorite
  if favorite is some(found) and found.rank() >= other.rank() { found } else { other }
}

// Every gap among the yarn's latest dates, older gaps that those fit, the days of the month that
// they share, and its usual weekdays.
fn likely_rules(thread: Thread) -> List<Rule> {
  claim every rule in result { rule is not :after(_, _) }
  claim every period: Gap {
    if is_steady(thread.seen, thread.written, period) {
      any rule in result { is_steady_beat(rule, thread) }
    }
  }

  latest = thread.seen.last_items(latest_dates)
  var rules = List<Rule>()
  for index, later in latest {
    invariant index < 2
      or (rules.last() is some(rule)
        and rule is :repeat(gap, anchor)
        and anchor == latest[index - 1]
        and gap == anchor - latest[index - 2])

    for earlier in latest[..index] { rules.push(:repeat(later - earlier, later)) }
  }

  last_seen = latest.last() else return rules
  rules.append(
    repeats_parted_by_skips(thread.seen.last_items(evidence.recent_dates), latest, last_seen)
  )
  for kind in monthly.shared_by(latest) { rules.push(:monthly(kind)) }
  weekdays = usual_weekdays(thread.up_to(last_seen))
  if 2 <= weekdays.size <= 6 { rules.push(:weekly(weekdays)) }
  rules
}

// Skipped days can part all of the latest dates, so that a repeat's own gap only shows further
// back.
fn repeats_parted_by_skips(recent: [Day], latest: [Day], last_seen: Day) -> List<Rule> {
  claim every rule in result { rule is not :after(_, _) }

  var rules = List<Rule>()
  for later in 1..=recent.size - latest.size {
    gap = recent[later] - recent[later - 1]
    if latest.all(day => (last_seen - day) % gap == 0) {
      _ = rules.push_unique(:repeat(gap, last_seen))
    }
  }

  rules
}

// Dates that are off the beat can crowd a repeat's own out of the latest ones.
fn repeats_crowded_out(recent: [Day]) -> List<Rule> {
  claim every rule in result { rule is not :after(_, _) }

  var rules = List<Rule>()
  for later in 1..recent.size {
    rules.push(:repeat(recent[later] - recent[later - 1], recent[later]))
  }

  rules
}

// The weekdays that had the yarn on three of the last four times that they were written.
fn usual_weekdays(thread: Thread) -> List<Weekday> {
  var written = [0; 7], came = [0; 7], earlier_dates = thread.seen.size
  for day in reverse thread.written.last_items(8 * 7) {
    is_seen = thread.seen.get(earlier_dates - 1) == day
    earlier_dates -= Int(is_seen)
    weekday = dates.weekday(day)
    written[weekday] += 1
    came[weekday] += Int(is_seen and written[weekday] <= 4)
  }

  var usual = List<Weekday>()
  for weekday in 0..7 {
    if came[weekday] >= 3 { usual.push(weekday) }
  }

  usual
}

fn distinct(rules: [Rule]) -> List<Rule> {
  claim every rule in result { rules.has(rule) }

  var kept = List<Rule>()
  for rule in rules {
    if not is_known_repeat(rule, kept) { kept.push(rule) }
  }

  kept
}

// True if it's one of these repeats, counted from any of its dates.
fn is_known_repeat(rule: Rule, known: [Rule]) -> Bool {
  rule is :repeat(period, anchor)
    and known.any(
      other => other is :repeat(gap, date) and gap == period and (date - anchor) % period == 0
    )
}
