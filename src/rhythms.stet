// The search for patterns. It only proposes rules, and `patterns.gather` supplies their dates.
//
// A rule is judged by the written days up to the last time that it held. So skipping days can't
// weaken it, and it's still there to be noticed on the day that it breaks. A rhythm is followed
// from the start of the diary, and only judged again on a date that goes against it.
part followers

import ./chart { Chart }
import ./courses { Course }
import ./dates { Day, Weekday }
import ./monthly
import ./patterns { Gap, Pattern, Rule }
import ./threads { Thread }
import ./trails { Trail, close_lags, lags }

// A rhythm still stands after this many dropped stitches in a row.
const most_misses = 2

// A yarn's recent dates are this many of its last. A repeat is only found if its own spacing is
// among them, and no rhythm outlasts an exception unless two of them keep to it.
const recent_dates = 14

// Most rules are proposed from just this many of the yarn's last dates.
const latest_dates = 5

// It takes this many written dates to show that one rhythm has turned into another.
const telling_dates = 3

// She prefers a spacing of up to this many days to a monthly rhythm, and that to a longer spacing.
const four_weeks = 28

// Looking for a clean slate costs about as much as following a yarn through this many of its dates.
const slate_spacing = 32

const weekday_sets: List<List<Weekday>> = List
  .filled_by(128, bits => every_weekday.filter(weekday => (bits >> weekday) % 2 == 1))
  .filter(weekdays => 2 <= weekdays.size <= 6)

const every_weekday: List<Weekday> = [0, 1, 2, 3, 4, 5, 6]

// What the written days say of a rule, over a span that begins and ends with its holding.
data Tally {
  kept: Int = 0,
  dropped: Int = 0,
  strays: Int = 0,  // Days on which the yarn came and wasn't due.
  clear: Int = 0,   // Days on which it wasn't due and didn't come.
}

// A convincing span of written days, from `since` to the last date on which the rule held.
data Evidence { rule: Rule, since: Day, tally: Tally }

// A rhythm that stands, and the first date that she goes by.
data Proposal {
  yarn: Size,
  rule: Rule,
  since: Day,
  was_loose: Bool = false,  // The dates before `since` belonged to a loose rhythm.
}

fn Evidence.proposal(self, yarn: Size) -> Proposal { Proposal { yarn, rule: @rule, since: @since } }

// A yarn's own rhythm, as far as the diary has been followed.
type Standing = nothing | exact(Proposal) | loose(Course)

// What became of a yarn's own rhythms, from the date at position `start` on.
data History {
  start: Size,
  turns: List<Day> = [],  // The dates on which it gained one, and then was left with none, in turn.
  latest: Proposal? = none,  // The one that stands at the end, with the span that she cites.
}

fn History.has_rhythm_on(self, day: Day) -> Bool {
  @turns.partition_point(turn => turn <= day) % 2 == 1
}

// How much evidence a rule needs.
data Standard {
  fewest_kept: Int = patterns.fewest_dates,
  most_cited: Int = 8,  // She looks back over this many written due dates.
  kept_per_drop: Int = 3,

  // Any rule fits by luck now and then. These are the odds that it has to beat with no exception,
  // with one, and with more. Odds of 1 ask for nothing.
  odds: [F64; 3] = [1.0, 100.0, 5000.0],
}

fn standard_for(rule: Rule) -> Standard {
  match rule {
    :repeat(1, _) => Standard { fewest_kept: 5, most_cited: 14, kept_per_drop: 6, odds: [1.0; 3] }
    :repeat(2, _) => Standard { fewest_kept: 4, most_cited: 10 }
    :repeat(_, _) | :monthly(_) | :loose(_) => Standard {}
    :weekly(days) => Standard {
      fewest_kept: 3 * days.size,
      most_cited: 4 * days.size,
      odds: [1.0, 2000.0, 50_000.0],
    }
    :after(_, 1) => Standard { most_cited: trails.judged_dates, odds: [10.0, 300.0, 10_000.0] }
    :after(_, _) => Standard { most_cited: trails.judged_dates, odds: [100.0, 3000.0, 50_000.0] }
  }
}

// How many dates a repeat takes, as NOTES.md has it, for a yarn that has come `times` in all.
pub spec fn dates_needed(period: Int, times: Int) -> Int {
  usual = if period == 1 { 5 } else if period == 2 { 4 } else { 3 }
  if times - usual >= 3 { usual + 1 } else { usual }
}

// The yarn's latest dates are `period` apart, there are enough of them, and any beat since then
// fell on a skipped day.
pub spec fn is_steady(seen: [Day], written: [Day], period: Gap) -> Bool {
  needed = dates_needed(period, seen.size)
  if seen.size < needed { return false }
  last = seen[seen.size - 1]
  (every at in seen.size - needed..seen.size { seen[at] == last - (seen.size - 1 - at) * period })
    and every day in written { day <= last or (day - last) % period != 0 }
}

pub fn find(chart: Chart, today: Day) -> List<Pattern> {
  claim every pattern in result {
    pattern.is_borne_out(chart) and pattern.hides_nothing(chart, chart.horizon(today))
  }

  // A yarn that keeps a steady beat is never left without a rhythm of its own.
  claim every yarn in 0..chart.yarns.size {
    every period: Gap {
      if is_steady(chart.sightings[yarn], chart.written_days, period) {
        any pattern in result { pattern.yarn == yarn and pattern.rule is not :after(_, _) }
      }
    }
  }

  var found = List<Pattern>()
  proposed = proposals(chart)
  for done, proposal in proposed {
    invariant found.size == done
    invariant every at in 0..done {
      found[at].yarn == proposed[at].yarn and found[at].rule == proposed[at].rule
    }

    found.push(
      patterns.gather(chart, proposal.yarn, proposal.rule, proposal.since, chart.horizon(today))
        else panic("a proposal has enough dates")
    )
  }

  found
}

fn proposals(chart: Chart) -> List<Proposal> {
  claim every yarn in 0..chart.yarns.size {
    every period: Gap {
      if is_steady(chart.sightings[yarn], chart.written_days, period) {
        any proposal in result { proposal.yarn == yarn and proposal.rule is not :after(_, _) }
      }
    }
  }

  var chosen = List<Proposal>()
  all_trails = trails.of(chart)
  for yarn in 0..chart.yarns.size {
    thread = Thread(chart, yarn)
    var own = own_history(chart, thread, clean_slate(chart, thread))
    if own.latest is some(proposal) { chosen.push(proposal) }

    for leader in 0..chart.yarns.size {
      if leader == yarn { continue }
      if follower(chart, all_trails, yarn, leader, edit own) is some(proposal) {
        chosen.push(proposal)
      }
    }
  }

  chosen
}

// Follows the thread, but for the yarn's first `start` dates. A date that agrees with the rhythm
// changes nothing, so no amount of skipping can.
fn own_history(chart: Chart, thread: Thread, start: Size) -> History {
  require start == 0 or start < thread.seen.size
  claim if result.latest is some(proposal) { is_own(proposal, thread) }
  claim every period: Gap {
    if is_steady(thread.seen, thread.written, period) { result.latest is not none }
  }

  var standing = Standing.nothing, times = start, turns = List<Day>()
  days = thread.written_since(thread.seen.get(start) else return History { start })
  spec seen = thread.seen
  for done, day in days {
    // `times` counts the yarn's dates that have been passed.
    invariant start <= times <= seen.size
      and (if done == 0 { times == start } else { times > 0 and seen[times - 1] <= days[done - 1] })
      and (times == seen.size or (done < days.size and days[done] <= seen[times]))

    invariant every period: Gap {
      if is_steady(seen, thread.written, period) and times == seen.size { standing is not :nothing }
    }

    invariant if standing is :exact(held) { is_own(held, thread) }

    came = thread.seen.get(times) == day
    times += Int(came)
    match edit standing {
      :nothing => if came { standing = afresh(chart, thread.up_to(day)) }
      :exact(held) => if came != held.rule.is_due(chart, day) {
        standing = after_exception(chart, thread.up_to(day), held)
      }
      :loose(course) => {
        if came { course.widen(thread.up_to(day)) }
        course.follow(chart, day)
        if came and settled(chart, thread.up_to(day), course) is some(proposal) {
          standing = :exact(proposal)
        } else if course.is_cast_off() {
          standing = afresh(chart, thread.up_to(day))
        }
      }
    }

    if (standing is :nothing) == (turns.size % 2 == 1) { turns.push(day) }
  }

  latest: Proposal? = match standing {
    :nothing => none
    :exact(held) => as_cited(chart, thread, held)
    :loose(course) => {
      rule = course.as_cited(thread)
      Proposal { yarn: thread.yarn, rule: :loose(rule), since: rule.first }
    }
  }

  History { start, turns, latest }
}

// The exact rhythm that a loose one has settled into, as of the thread's last date.
fn settled(chart: Chart, thread: Thread, course: Course) -> Proposal? {
  claim if result is some(proposal) { is_own(proposal, thread) }

  found = try best_among(chart, thread, course.successors(thread))
  since = thread.seen.last_items(courses.settled_dates)[0]
  Proposal { yarn: thread.yarn, rule: found.rule, since, was_loose: true }
}

// What she finds at the end of the thread, when no rhythm stands.
fn afresh(chart: Chart, thread: Thread) -> Standing {
  claim if result is :exact(proposal) { is_own(proposal, thread) }
  claim every period: Gap {
    if is_steady(thread.seen, thread.written, period) { result is not :nothing }
  }

  if best_to_begin(chart, thread) is some(found) { return :exact(found.proposal(thread.yarn)) }
  :loose(courses.begin(chart, thread) else return :nothing)
}

// The position of one of the yarn's dates on which no rhythm can have stood, or else 0. Starting
// there gives the same answer as starting at 0, and saves a search at each date of a long diary.
fn clean_slate(chart: Chart, thread: Thread) -> Size {
  var start = thread.seen.size - slate_spacing
  while start > 0 and may_have_rhythm(chart, thread.up_to(thread.seen[start])) {
    // A rhythm that has stood this long is likely to be much older.
    start -= max(slate_spacing, (thread.seen.size - start) / 16)
  }

  max(start, 0)
}

// Tries every rule that could stand. A repeat or a monthly one has two of the yarn's last dates.
fn may_have_rhythm(chart: Chart, thread: Thread) -> Bool {
  if best_rival(chart, thread) is not none { return true }  // This is only a shortcut.
  if courses.may_stand(thread) { return true }

  recent = thread.seen.last_items(recent_dates)
  for index, later in reverse recent {
    for earlier in reverse recent[..index] {
      for period in 1..=later - earlier {
        if (later - earlier) % period == 0 and may_stand(chart, thread, :repeat(period, later)) {
          return true
        }
      }
    }
  }

  weekday_sets.any(weekdays => may_stand(chart, thread, :weekly(weekdays)))
    or monthly.shared_by(recent).any(kind => may_stand(chart, thread, :monthly(kind)))
}

// A rule that stands was convincing at its last exception, or on one of the yarn's dates since.
fn may_stand(chart: Chart, thread: Thread, rule: Rule) -> Bool {
  var earlier_dates = thread.seen.size
  for day in reverse thread.written {
    came = thread.seen.get(earlier_dates - 1) == day
    earlier_dates -= Int(came)
    is_due = rule.is_due(chart, day)
    if not (came or is_due) { continue }
    if span_that_upholds(chart, thread.up_to(day), rule) is not none { return true }
    if came != is_due { break }
  }

  false
}

spec fn is_own(proposal: Proposal, thread: Thread) -> Bool {
  proposal.yarn == thread.yarn and proposal.rule is not :after(_, _)
}

// The rhythm that stands once the thread's last date has gone against `held`.
fn after_exception(chart: Chart, thread: Thread, take held: Proposal) -> Standing {
  claim if is_own(held, thread) and result is :exact(proposal) { is_own(proposal, thread) }
  claim every period: Gap {
    if is_steady(thread.seen, thread.written, period) { result is not :nothing }
  }

  if monthly_instead(chart, thread, held) is some(proposal) { return :exact(proposal) }

  judged = judged_again(chart, thread, held.rule, thread.seen)
  if best_rival(chart, thread) is some(rival)
      and (judged is not some(still) or outranks(rival, still))
      and is_told_apart(chart, thread, rival, held.rule) {
    return :exact(rival.proposal(thread.yarn))
  }

  if judged is none { afresh(chart, thread) } else { :exact(held) }
}

// The span by which a rule that has stood still stands, if there is one. `seen` has those of the
// yarn's dates that count for the rule or against it.
fn judged_again(chart: Chart, thread: Thread, rule: Rule, seen: [Day]) -> Evidence? {
  if is_crowded_out(chart, rule, seen) { return none }
  span_that_upholds(chart, thread, rule)
}

fn is_crowded_out(chart: Chart, rule: Rule, seen: [Day]) -> Bool {
  seen.last_items(recent_dates).count(day => rule.is_due(chart, day)) < 2
}

// A monthly rhythm that fits the thread's last date, and every date that `held` has fitted.
fn monthly_instead(chart: Chart, thread: Thread, held: Proposal) -> Proposal? {
  claim if result is some(proposal) { is_own(proposal, thread) }

  days = thread.written_since(held.since)
  for kind in monthly.due_on(held.since) {
    rule = Rule.monthly(kind)
    fits = rule.agrees_with(chart, thread.yarn, days[days.size - 1])
      and days.all(
        day => rule.agrees_with(chart, thread.yarn, day)
          or not held.rule.agrees_with(chart, thread.yarn, day)
      )
    if fits
        and not kind.is_part_of_weekly(thread.seen.filter(day => day >= held.since))
        and is_shown(rule, thread.seen.filter(day => day >= held.since and kind.is_due(day)))
        and span_that_upholds(chart, thread, rule) is not none {
      return Proposal { ..held, yarn: thread.yarn, rule }
    }
  }

  none
}

fn outranks(rival: Evidence, held: Evidence) -> Bool {
  swallows(rival.rule, held.rule) or rival.rank() > held.rank()
}

// A daily habit keeps every old repeat, and beats no odds itself. So going by those, a repeat that
// it has swallowed would always win.
fn swallows(rule: Rule, older: Rule) -> Bool { rule is :repeat(1, _) and older is :repeat(_, _) }

// Where days are skipped, some of a rhythm's beats fit as well as all of them. So a rival has to
// fit more of the written dates than the old rule does, among those that can tell against either.
fn is_told_apart(chart: Chart, thread: Thread, rival: Evidence, held: Rule) -> Bool {
  days = thread.written_since(rival.since).filter(
    day => not (rival.rule.may_have_been_due(chart, day) or held.may_have_been_due(chart, day))
  )
  days.count(day => rival.rule.agrees_with(chart, thread.yarn, day))
    >= days.count(day => held.agrees_with(chart, thread.yarn, day)) + telling_dates
}

// For when no rhythm stands: the best rule that the yarn's last date keeps to, and that no date
// since has gone against.
fn best_to_begin(chart: Chart, thread: Thread) -> Evidence? {
  claim if result is some(found) { found.rule is not :after(_, _) }
  claim every period: Gap {
    if is_steady(thread.seen, thread.written, period) { result is not none }
  }

  last_seen = try thread.seen.last()
  since = thread.written_since(last_seen)
  best_among(
    chart,
    thread,
    likely_rules(thread)
      .filter(rule => since.all(day => rule.is_due(chart, day) == (day == last_seen))),
  )
}

// For when a date has gone against a rhythm: the best rule that could take its place. That may have
// exceptions since the yarn's last date, or be a repeat that its latest dates don't keep to.
fn best_rival(chart: Chart, thread: Thread) -> Evidence? {
  claim if result is some(found) { found.rule is not :after(_, _) }

  likely = distinct(likely_rules(thread))
  favorite = best_among(chart, thread, likely)
  older = distinct(repeats_crowded_out(thread.seen.last_items(recent_dates)))
    .filter(rule => not is_known_repeat(rule, likely))
    .filter(rule => not (favorite is some(found) and swallows(found.rule, rule)))
  other = best_among(chart, thread, older) else return favorite
  if favorite is some(found) and found.rank() >= other.rank() { found } else { other }
}

fn distinct(rules: [Rule]) -> List<Rule> {
  claim every rule in result { rules.has(rule) }

  var kept = List<Rule>()
  for rule in rules {
    if not is_known_repeat(rule, kept) { kept.push(rule) }
  }

  kept
}

// True if it's one of these repeats, counted from any of its dates.
fn is_known_repeat(rule: Rule, known: [Rule]) -> Bool {
  rule is :repeat(period, anchor)
    and known.any(
      other => other is :repeat(gap, date) and gap == period and (date - anchor) % period == 0
    )
}

// The rhythm with its latest convincing span, or else one that goes back far enough to show it.
fn as_cited(chart: Chart, thread: Thread, held: Proposal) -> Proposal {
  claim if is_own(held, thread) { is_own(result, thread) }

  kept = thread.seen.filter(day => day >= held.since and held.rule.is_due(chart, day))

  // Counted from its latest date, a repeat is the same rule wherever it was first found.
  rule = if held.rule is :repeat(period, _) {
    Rule.repeat(period, kept[kept.size - 1])
  } else {
    held.rule
  }

  if span_that_shows(chart, thread, rule) is some(latest) {
    return if held.was_loose and latest.since < held.since {
      Proposal { ..held, rule }
    } else {
      latest.proposal(thread.yarn)
    }
  }

  Proposal {
    ..held,
    rule,
    since: min(kept.last_items(standard_for(rule).most_cited)[0], rule.showing_dates(kept)[0]),
  }
}

// The rule is the beat that the yarn keeps, counted from its latest date.
spec fn is_steady_beat(rule: Rule, thread: Thread) -> Bool {
  rule is :repeat(period, anchor)
    and is_steady(thread.seen, thread.written, period)
    and thread.seen.last() == anchor
}

fn best_among(chart: Chart, thread: Thread, rules: [Rule]) -> Evidence? {
  claim if result is some(found) { rules.has(found.rule) }
  claim if any rule in rules { is_steady_beat(rule, thread) } { result is not none }

  fitting = rules.filter_map(rule => span_that_shows(chart, thread, rule))
  try fitting.max_by(found => found.rank())
}

// Rules that fit the same dates have the same odds, and only differ in the last part.
fn Evidence.rank(self) -> (F64, Int, Int) {
  (
    odds(@rule, @tally),
    @tally.kept,
    match @rule {
      :monthly(kind) => -kind.order()
      :repeat(period, _) if period > four_weeks => Int.min_value()
      else => 0
    },
  )
}

// Every gap among the yarn's latest dates, older gaps that those fit, the days of the month that
// they share, and its usual weekdays.
fn likely_rules(thread: Thread) -> List<Rule> {
  claim every rule in result { rule is not :after(_, _) }
  claim every period: Gap {
    if is_steady(thread.seen, thread.written, period) {
      any rule in result { is_steady_beat(rule, thread) }
    }
  }

  latest = thread.seen.last_items(latest_dates)
  var rules = List<Rule>()
  for index, later in latest {
    invariant index < 2
      or (rules.last() is some(rule)
        and rule is :repeat(gap, anchor)
        and anchor == latest[index - 1]
        and gap == anchor - latest[index - 2])

    for earlier in latest[..index] { rules.push(:repeat(later - earlier, later)) }
  }

  last_seen = latest.last() else return rules
  rules.append(repeats_parted_by_skips(thread.seen.last_items(recent_dates), latest, last_seen))
  for kind in monthly.shared_by(latest) { rules.push(:monthly(kind)) }
  weekdays = usual_weekdays(thread.up_to(last_seen))
  if 2 <= weekdays.size <= 6 { rules.push(:weekly(weekdays)) }
  rules
}

// Skipped days can part all of the latest dates, so that a repeat's own gap only shows further
// back.
fn repeats_parted_by_skips(recent: [Day], latest: [Day], last_seen: Day) -> List<Rule> {
  claim every rule in result { rule is not :after(_, _) }

  var rules = List<Rule>()
  for later in 1..=recent.size - latest.size {
    gap = recent[later] - recent[later - 1]
    if latest.all(day => (last_seen - day) % gap == 0) {
      _ = rules.push_unique(:repeat(gap, last_seen))
    }
  }

  rules
}

// Dates that are off the beat can crowd a repeat's own out of the latest ones.
fn repeats_crowded_out(recent: [Day]) -> List<Rule> {
  claim every rule in result { rule is not :after(_, _) }

  var rules = List<Rule>()
  for later in 1..recent.size {
    rules.push(:repeat(recent[later] - recent[later - 1], recent[later]))
  }

  rules
}

// The weekdays that had the yarn on three of the last four times that they were written.
fn usual_weekdays(thread: Thread) -> List<Weekday> {
  var written = [0; 7], came = [0; 7], earlier_dates = thread.seen.size
  for day in reverse thread.written.last_items(8 * 7) {
    is_seen = thread.seen.get(earlier_dates - 1) == day
    earlier_dates -= Int(is_seen)
    weekday = dates.weekday(day)
    written[weekday] += 1
    came[weekday] += Int(is_seen and written[weekday] <= 4)
  }

  var usual = List<Weekday>()
  for weekday in 0..7 {
    if came[weekday] >= 3 { usual.push(weekday) }
  }

  usual
}

// The longest span by which a rule could be newly found. The written days alone have to show it.
fn span_that_shows(chart: Chart, thread: Thread, rule: Rule) -> Evidence? {
  claim if result is some(evidence) { evidence.rule == rule }
  claim if is_steady_beat(rule, thread) { result is not none }

  var walk = Walk(thread, rule), found: Evidence? = none
  spec seen = thread.seen
  spec days = thread.written
  for at, day in reverse thread.written {
    invariant 0 <= walk.earlier_dates <= seen.size
      and (walk.earlier_dates == 0 or (at > 0 and seen[walk.earlier_dates - 1] <= days[at - 1]))
      and (walk.earlier_dates == seen.size
        or (at < days.size and days[at] <= seen[walk.earlier_dates]))

    // Until a steady beat is found, the walk has met just its latest dates, and no exception.
    invariant if is_steady_beat(rule, thread) and found is none and rule is :repeat(period, _) {
      walk.misses == 0
        and walk.tally.dropped == 0
        and walk.tally.strays == 0
        and walk.tally.clear >= 0
        and 0 <= walk.tally.kept < dates_needed(period, seen.size)
        and walk.earlier_dates == seen.size - walk.tally.kept
        and walk.kept == seen[walk.earlier_dates..]
    }

    if walk.is_over() { break }
    if walk.pass(day, chart, thread, rule)
        and walk.is_convincing(rule, walk.tally)
        and is_shown(rule, walk.kept)
        and not (rule is :monthly(kind)
          and kind.is_part_of_weekly(thread.seen[walk.earlier_dates..])) {
      found = Evidence { rule, since: day, tally: walk.tally }
    }
  }

  found
}

// The longest span by which a rule that was found earlier may go on standing. It mustn't lose by
// skipped days, so it needn't be shown again, and those between its beats count as clear.
fn span_that_upholds(chart: Chart, thread: Thread, rule: Rule) -> Evidence? {
  claim if result is some(evidence) { evidence.rule == rule }

  var walk = Walk(thread, rule), found: Evidence? = none
  for day in reverse thread.written {
    if walk.is_over() { break }
    if walk.pass(day, chart, thread, rule)
        and walk.is_convincing(
          rule,
          with_gaps_clear(walk.tally, rule, day, walk.kept[walk.kept.size - 1]),
        ) {
      found = Evidence { rule, since: day, tally: walk.tally }
    }
  }

  found
}

// A walk back through a thread's written days, which counts what they say of one rule.
type Walk {
  standard: Standard,
  earlier_dates: Int,  // How many of the yarn's dates haven't been passed.
  misses: Int = 0,     // The stitches that were dropped since the rule last held.
  tally: Tally = Tally {},
  kept: List<Day> = [],  // Oldest first.
}

fn Walk.new(thread: Thread, rule: Rule) -> Walk {
  Walk { standard: standard_for(rule), earlier_dates: thread.seen.size }
}

// She looks no further back, or no longer span could be convincing.
fn Walk.is_over(self) -> Bool {
  @earlier_dates == 0
    or @misses > most_misses
    or @tally.dropped * (@standard.kept_per_drop + 1) > @standard.most_cited
    or @tally.kept + @tally.dropped == @standard.most_cited
}

// Takes in the next written day back. Returns whether the rule held, so that a span may begin
// there.
fn Walk.pass(edit self, day: Day, chart: Chart, thread: Thread, rule: Rule) -> Bool {
  came = thread.seen[@earlier_dates - 1] == day
  @earlier_dates -= Int(came)
  if not rule.is_due(chart, day) {
    if @tally.kept == 0 { return false }
    if not came {
      @tally.clear += 1
    } else if not rule.may_have_been_due(chart, day) {
      @tally.strays += 1
    }

    return false
  }

  if came {
    @tally.kept += 1
    @kept.insert(0, day)
  } else if @tally.kept == 0 {
    @misses += 1
  } else {
    @tally.dropped += 1
  }

  came
}

// Whether the span that has been passed is enough for the rule, if it's counted as `tally`.
fn Walk.is_convincing(self, rule: Rule, tally: Tally) -> Bool {
  least_odds = @standard.odds[min(tally.dropped + tally.strays, 2)]

  // Among many dates, some few will line up, so a yarn with a past needs one more.
  @misses <= misses_allowed(tally.kept)
    and tally.kept >= @standard.fewest_kept + Int(@earlier_dates >= 3)
    and tally.dropped * @standard.kept_per_drop <= tally.kept
    and tally.strays * 2 <= tally.clear
    and (least_odds <= 1.0 or odds(rule, tally) >= least_odds)
}

// The tally from `first` to `last`, if the skipped days between its dates are clear. So are those
// on which a follower came after a skipped day.
fn with_gaps_clear(tally: Tally, rule: Rule, first: Day, last: Day) -> Tally {
  not_due = if rule is :after(_, _) {
    last - first + 1 - tally.kept - tally.dropped
  } else {
    days_off(rule, first, last)
  }

  Tally { ..tally, clear: not_due - tally.strays }
}

// How many days from `first` to `last`, written or not, a yarn's own rule isn't due on. It's due on
// both of those.
fn days_off(rule: Rule, first: Day, last: Day) -> Int {
  span = last - first
  span + 1 - match rule {
    :repeat(period, _) => span / period + 1
    :weekly(weekdays) =>
      weekdays.sum(weekday => (span + 7 - (weekday - dates.weekday(first)).floor_mod(7)) / 7)
    :monthly(_) => monthly.months_apart(first, last) + 1
    :loose(_) | :after(_, _) => panic("it doesn't go by the calendar")
  }
}

// A young rhythm is forgotten sooner than an old one.
fn misses_allowed(kept: Int) -> Int { min(kept - 2, most_misses) }

// Skipped days fit any rhythm, so it has to have been seen at its own spacing, on each of its
// weekdays, or in adjoining months.
fn is_shown(rule: Rule, kept: [Day]) -> Bool {
  claim if rule is :repeat(period, _)
      and kept.size >= 3
      and kept[1] - kept[0] == period
      and kept[2] - kept[1] == period {
    result
  }

  if rule is :weekly(weekdays) {
    return weekdays.all(weekday => kept.any(day => dates.weekday(day) == weekday))
  }

  if rule is :monthly(_) { return monthly.adjoining(kept) is not none }
  :repeat(period, _) = rule else return true
  var exact_gaps = 0
  for i in 1..kept.size {
    invariant if kept.size >= 3 and kept[1] - kept[0] == period and kept[2] - kept[1] == period {
      exact_gaps >= min(i - 1, 2)
    }

    if kept[i] - kept[i - 1] == period { exact_gaps += 1 }
  }

  due_dates = (kept[kept.size - 1] - kept[0]) / period + 1
  exact_gaps >= 2 or (exact_gaps == 1 and due_dates <= 2 * kept.size - 2)
}

// The odds against this tally, if the yarn had fallen on the span's written days at random.
fn odds(rule: Rule, tally: Tally) -> F64 {
  // Any two dates make a repeat, so those two count for nothing. A monthly rule is judged alike.
  kept = if rule is :repeat(_, _) | :monthly(_) { tally.kept - 2 } else { tally.kept }
  came = kept + tally.strays
  stayed_away = tally.dropped + tally.clear
  choose(came + stayed_away, kept + tally.dropped)
    / (choose(came, kept) * choose(stayed_away, tally.dropped))
}

fn choose(total: Int, taken: Int) -> F64 {
  var ways = 1.0
  for i in 0..taken { ways = ways * F64(total - i) / F64(i + 1) }
  ways
}
