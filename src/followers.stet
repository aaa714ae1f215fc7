// The life of a follower, from the date that shows it until a date goes against it once too often.
part of rhythms

// How many days one thing may come after another.
const lags: List<Gap> = [1, 2, 3, 4, 5, 6]
const close_lags: List<Gap> = [1, 2, 3]

// A yarn, and another that it may follow.
type Pair { chart: read Chart, thread: Thread, leader: Size }

fn Pair.rule(self, lag: Gap) -> Rule { :after(@leader, lag) }

// The way of following `leader` that stands at the end of the thread, with the stretch that she
// cites.
fn follower(chart: Chart, thread: Thread, leader: Size) -> Proposal? {
  pair = Pair { chart, thread, leader }
  var lag: Gap? = none
  for day in thread.written { lag = pair.lag_after(day, lag) }
  pair.as_cited(try lag)
}

// The lag that stands after this written day, if `held` stood before it.
fn Pair.lag_after(self, day: Day, held: Gap?) -> Gap? {
  lag = held else return lag_of(try @newly_found(day))
  (rule, thread) = (@rule(lag), @thread.up_to(day))
  if rule.agrees_with(@chart, thread.yarn, day) { return lag }

  rival = @newly_found(day)
  still = judged_again(@chart, thread, rule) else return lag_of(try rival)
  if rival is some(other)
      and outranks(other, still)
      and is_told_apart(@chart, thread, other, rule) {
    lag_of(other)
  } else {
    lag
  }
}

fn lag_of(proposal: Proposal) -> Gap {
  :after(_, lag) = proposal.rule else panic("it's a follower")
  lag
}

// Any two weekly things follow each other, so a yarn with a rhythm of its own is only found to be a
// follower if it comes soon after its leader and at no other time.
fn Pair.newly_found(self, day: Day) -> Proposal? {
  thread = @thread.up_to(day)
  found = try @shown(day, lags).max_by(proposal => rank(proposal))
  if is_close(found) or own_rhythm(@chart, thread, clean_slate(@chart, thread)) is none {
    found
  } else {
    none
  }
}

fn is_close(proposal: Proposal) -> Bool {
  close_lags.has(lag_of(proposal)) and proposal.tally.strays == 0
}

// Those of the lags that the diary up to this day shows.
fn Pair.shown(self, day: Day, tried: [Gap]) -> List<Proposal> {
  thread = @thread.up_to(day)
  tried
    .filter(lag => not is_crowded_out(@chart, thread, @rule(lag)))
    .filter_map(lag => longest_stretch(@chart, thread, @rule(lag)))
}

// She cites its last kept dates, as far back as the latest stretch that showed it.
fn Pair.as_cited(self, lag: Gap) -> Proposal {
  rule = @rule(lag)
  var kept = List<Day>()
  for day in reverse @thread.seen {
    if kept.size == standard_for(rule).most_cited { break }
    if rule.is_due(@chart, day) { kept.insert(0, day) }
  }

  for day in reverse kept {
    shown = longest_stretch(@chart, @thread.up_to(day), rule) else continue
    return Proposal { ..shown, since: max(shown.since, kept[0]) }
  }

  Proposal { yarn: @thread.yarn, rule, since: kept[0], tally: Tally {} }
}
