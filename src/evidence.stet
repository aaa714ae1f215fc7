// Weighs what the written days say for a rule and against it.
//
// A rule is judged by the written days up to the last time that it held. So skipping days can't
// weaken it, and it's still there to be noticed on the day that it breaks.
import ./chart { Chart }
import ./dates { Day }
import ./monthly
import ./patterns { Rule }
import ./steady { dates_needed, is_steady_beat }
import ./threads { Thread }
import ./trails

// A rhythm still stands after this many dropped stitches in a row.
const most_misses = 2

// Any yarn's recent dates are its last this many. A repeat is only found if they show its spacing,
// and a rule is crowded out if fewer than two of them keep to it.
pub const recent_dates = 14

// It takes this many written dates to show that one rhythm has turned into another.
const telling_dates = 3

// She prefers a spacing of up to this many days to a monthly rhythm, and that to a longer spacing.
const four_weeks = 28

// What the written days say of a rule, over a span that begins and ends with its holding.
pub data Tally {
  kept: Int = 0,
  dropped: Int = 0,
  strays: Int = 0,  // Days on which the yarn came and wasn't due.
  clear: Int = 0,   // Days on which it wasn't due and didn't come.
}

// A convincing span of written days, from `since` to the last date on which the rule held.
pub data Evidence { rule: Rule, since: Day, tally: Tally }

// How much evidence a rule needs.
pub data Standard {
  fewest_kept: Int = patterns.fewest_dates,
  most_cited: Int = 8,  // She looks back over this many written due dates.
  kept_per_drop: Int = 3,

  // Any rule fits by luck now and then. These are the odds that it has to beat with no exception,
  // with one, and with more. Odds of 1 ask for nothing.
  odds: [F64; 3] = [1.0, 100.0, 5000.0],
}

pub fn standard_for(rule: Rule) -> Standard {
  match rule {
    :repeat(1, _) => Standard { fewest_kept: 5, most_cited: 14, kept_per_drop: 6, odds: [1.0; 3] }
    :repeat(2, _) => Standard { fewest_kept: 4, most_cited: 10 }
    :repeat(_, _) | :monthly(_) | :loose(_) => Standard {}
    :weekly(days) => Standard {
      fewest_kept: 3 * days.size,
      most_cited: 4 * days.size,
      odds: [1.0, 2000.0, 50_000.0],
    }
    :after(_, 1) => Standard { most_cited: trails.judged_dates, odds: [10.0, 300.0, 10_000.0] }
    :after(_, _) => Standard { most_cited: trails.judged_dates, odds: [100.0, 3000.0, 50_000.0] }
  }
}

// The longest span by which a rule could be newly found. The written days alone have to show it.
pub fn span_that_shows(chart: Chart, thread: Thread, rule: Rule) -> Evidence? {
  claim if result is some(span) { span.rule == rule }
  claim if is_steady_beat(rule, thread) { result is not none }

  var walk = Walk(thread, rule), kept = List<Day>(), found: Evidence? = none
  spec seen = thread.seen
  spec days = thread.written
  for at, day in reverse thread.written {
    invariant 0 <= walk.earlier_dates <= seen.size
      and (walk.earlier_dates == 0 or (at > 0 and seen[walk.earlier_dates - 1] <= days[at - 1]))
      and (walk.earlier_dates == seen.size
        or (at < days.size and days[at] <= seen[walk.earlier_dates]))

    invariant walk.is_over == walk.is_far_enough()

    // Until a steady beat is found, the walk has met just its latest dates, and no exception.
    invariant if is_steady_beat(rule, thread) and found is none and rule is :repeat(period, _) {
      walk.misses == 0
        and walk.tally.dropped == 0
        and walk.tally.strays == 0
        and walk.tally.clear >= 0
        and 0 <= walk.tally.kept < dates_needed(period, seen.size)
        and walk.earlier_dates == seen.size - walk.tally.kept
        and kept == seen[walk.earlier_dates..]
    }

    if walk.is_over { break }
    if not walk.pass(day, chart, thread, rule) { continue }
    kept.insert(0, day)
    if walk.is_convincing(rule, walk.tally)
        and is_shown(rule, kept)
        and not (rule is :monthly(kind)
          and kind.is_part_of_weekly(thread.seen[walk.earlier_dates..])) {
      found = Evidence { rule, since: day, tally: walk.tally }
    }
  }

  found
}

// The longest span by which a rule that was found earlier may go on standing. It mustn't lose by
// skipped days, so it needn't be shown again, and those between its beats count as clear.
pub fn span_that_upholds(chart: Chart, thread: Thread, rule: Rule) -> Evidence? {
  claim if result is some(span) { span.rule == rule }

  var walk = Walk(thread, rule), last_kept: Day? = none, found: Evidence? = none
  for day in reverse thread.written {
    if walk.is_over { break }
    if not walk.pass(day, chart, thread, rule) { continue }
    last = last_kept else day
    last_kept = last
    if walk.is_convincing(rule, with_gaps_clear(walk.tally, rule, day, last)) {
      found = Evidence { rule, since: day, tally: walk.tally }
    }
  }

  found
}

// The span by which a rule that has stood still stands, if there is one. `seen` has those of the
// yarn's dates that count for the rule or against it.
pub fn judged_again(chart: Chart, thread: Thread, rule: Rule, seen: [Day]) -> Evidence? {
  if is_crowded_out(chart, rule, seen) { return none }
  span_that_upholds(chart, thread, rule)
}

pub fn is_crowded_out(chart: Chart, rule: Rule, seen: [Day]) -> Bool {
  seen.last_items(recent_dates).count(day => rule.is_due(chart, day)) < 2
}

pub fn best_among(chart: Chart, thread: Thread, rules: [Rule]) -> Evidence? {
  claim if result is some(found) { rules.has(found.rule) }
  claim if any rule in rules { is_steady_beat(rule, thread) } { result is not none }

  fitting = rules.filter_map(rule => span_that_shows(chart, thread, rule))
  try fitting.max_by(found => found.rank())
}

// Rules that fit the same dates have the same odds, and only differ in the last part.
pub fn Evidence.rank(self) -> (F64, Int, Int) {
  (
    odds(@rule, @tally),
    @tally.kept,
    match @rule {
      :monthly(kind) => -kind.order()
      :repeat(period, _) if period > four_weeks => Int.min_value()
      else => 0
    },
  )
}

pub fn outranks(rival: Evidence, held: Evidence) -> Bool {
  swallows(rival.rule, held.rule) or rival.rank() > held.rank()
}

// A daily habit keeps every old repeat, and beats no odds itself. So going by those, a repeat that
// it has swallowed would always win.
pub fn swallows(rule: Rule, older: Rule) -> Bool {
  rule is :repeat(1, _) and older is :repeat(_, _)
}

// Where days are skipped, some of a rhythm's beats fit as well as all of them. So a rival has to
// fit more of the written dates than the old rule does, among those that can tell against either.
pub fn is_told_apart(chart: Chart, thread: Thread, rival: Evidence, held: Rule) -> Bool {
  days = thread.written_since(rival.since).filter(
    day => not (rival.rule.may_have_been_due(chart, day) or held.may_have_been_due(chart, day))
  )
  days.count(day => rival.rule.agrees_with(chart, thread.yarn, day))
    >= days.count(day => held.agrees_with(chart, thread.yarn, day)) + telling_dates
}

// A walk back through a thread's written days, which counts what they say of one rule.
type Walk {
  standard: Standard,
  earlier_dates: Int,  // How many of the yarn's dates haven't been passed.
  misses: Int = 0,     // The stitches that were dropped since the rule last held.
  tally: Tally = Tally {},
  is_over: Bool = false,  // What `is_far_enough` last said.
}

fn Walk.new(thread: Thread, rule: Rule) -> Walk {
  walk = Walk { standard: standard_for(rule), earlier_dates: thread.seen.size }
  Walk { ..walk, is_over: walk.is_far_enough() }
}

// She looks no further back, or no longer span could be convincing.
fn Walk.is_far_enough(self) -> Bool {
  @earlier_dates == 0
    or @misses > most_misses
    or @tally.dropped * (@standard.kept_per_drop + 1) > @standard.most_cited
    or @tally.kept + @tally.dropped == @standard.most_cited
}

// Takes in the next written day back. Returns whether the rule held, so that a span may begin
// there.
fn Walk.pass(edit self, day: Day, chart: Chart, thread: Thread, rule: Rule) -> Bool {
  came = thread.seen[@earlier_dates - 1] == day
  is_due = rule.is_due(chart, day)
  if not (came or is_due) {
    if @tally.kept > 0 { @tally.clear += 1 }
    return false
  }

  @earlier_dates -= Int(came)
  if not is_due {
    if @tally.kept > 0 and not rule.may_have_been_due(chart, day) { @tally.strays += 1 }
  } else if came {
    @tally.kept += 1
  } else if @tally.kept == 0 {
    @misses += 1
  } else {
    @tally.dropped += 1
  }

  // The other days can't change this, and they're most of a long walk.
  @is_over = @is_far_enough()
  came and is_due
}

// Whether the span that has been passed is enough for the rule, if it's counted as `tally`.
fn Walk.is_convincing(self, rule: Rule, tally: Tally) -> Bool {
  least_odds = @standard.odds[min(tally.dropped + tally.strays, 2)]

  // Among many dates, some few will line up, so a yarn with a past needs one more.
  @misses <= misses_allowed(tally.kept)
    and tally.kept >= @standard.fewest_kept + Int(@earlier_dates >= 3)
    and tally.dropped * @standard.kept_per_drop <= tally.kept
    and tally.strays * 2 <= tally.clear
    and (least_odds <= 1.0 or odds(rule, tally) >= least_odds)
}

// A young rhythm is forgotten sooner than an old one.
fn misses_allowed(kept: Int) -> Int { min(kept - 2, most_misses) }

// The tally from `first` to `last`, if the skipped days between its dates are clear. So are those
// on which a follower came after a skipped day.
fn with_gaps_clear(tally: Tally, rule: Rule, first: Day, last: Day) -> Tally {
  not_due = if rule is :after(_, _) {
    last - first + 1 - tally.kept - tally.dropped
  } else {
    days_off(rule, first, last)
  }

  Tally { ..tally, clear: not_due - tally.strays }
}

// How many days from `first` to `last`, written or not, a yarn's own rule isn't due on. It's due on
// both of those.
fn days_off(rule: Rule, first: Day, last: Day) -> Int {
  span = last - first
  span + 1 - match rule {
    :repeat(period, _) => span / period + 1
    :weekly(weekdays) =>
      weekdays.sum(weekday => (span + 7 - (weekday - dates.weekday(first)).floor_mod(7)) / 7)
    :monthly(_) => monthly.months_apart(first, last) + 1
    :loose(_) | :after(_, _) => panic("it doesn't go by the calendar")
  }
}

// Skipped days fit any rhythm, so it has to have been seen at its own spacing, on each of its
// weekdays, or in adjoining months.
pub fn is_shown(rule: Rule, kept: [Day]) -> Bool {
  claim if rule is :repeat(period, _)
      and kept.size >= 3
      and kept[1] - kept[0] == period
      and kept[2] - kept[1] == period {
    result
  }

  if rule is :weekly(weekdays) {
    return weekdays.all(weekday => kept.any(day => dates.weekday(day) == weekday))
  }

  if rule is :monthly(_) { return monthly.adjoining(kept) is not none }
  :repeat(period, _) = rule else return true
  var exact_gaps = 0
  for i in 1..kept.size {
    invariant if kept.size >= 3 and kept[1] - kept[0] == period and kept[2] - kept[1] == period {
      exact_gaps >= min(i - 1, 2)
    }

    if kept[i] - kept[i - 1] == period { exact_gaps += 1 }
  }

  due_dates = (kept[kept.size - 1] - kept[0]) / period + 1
  exact_gaps >= 2 or (exact_gaps == 1 and due_dates <= 2 * kept.size - 2)
}

// The odds against this tally, if the yarn had fallen on the span's written days at random.
fn odds(rule: Rule, tally: Tally) -> F64 {
  // Any two dates make a repeat, so those two count for nothing. A monthly rule is judged alike.
  kept = if rule is :repeat(_, _) | :monthly(_) { tally.kept - 2 } else { tally.kept }
  came = kept + tally.strays
  stayed_away = tally.dropped + tally.clear
  choose(came + stayed_away, kept + tally.dropped)
    / (choose(came, kept) * choose(stayed_away, tally.dropped))
}

fn choose(total: Int, taken: Int) -> F64 {
  var ways = 1.0
  for i in 0..taken { ways = ways * F64(total - i) / F64(i + 1) }
  ways
}
