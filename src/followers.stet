// The life of a follower, from the date that shows it until a date goes against it once too often.
// All of the rules are here, and begin at `Pair.lag_after`.
part follower_shortcuts

import ./chart { Chart }
import ./dates { Day }
import ./evidence { Evidence }
import ./histories { History, Proposal }
import ./patterns { Gap, Rule }
import ./slates
import ./threads { Thread }
import ./trails { Trail, close_lags, lags }

// A yarn, and another that it may follow.
type Pair {
  chart: read Chart,
  all_trails: [Trail],
  thread: Thread,
  leader: Size,
  own: read History,
}

fn Pair.rule(self, lag: Gap) -> Rule { :after(@leader, lag) }
fn Pair.came(self, lag: Gap) -> [Day] { @all_trails[@thread.yarn].came(lag) }
fn Pair.due(self, lag: Gap) -> [Day] { @all_trails[@leader].due(lag) }

// The lag that stands after this written day, if `held` stood before it.
fn Pair.lag_after(self, day: Day, held: Gap?) -> Gap? {
  lag = held else return lag_of(try @newly_found(day))
  if @rule(lag).agrees_with(@chart, @thread.yarn, day) { return lag }

  still = @judged(day, lag) else return lag_of(try @newly_found(day))
  if @newly_found(day) is some(rival)
      and evidence.outranks(rival, still)
      and evidence.is_told_apart(@chart, @thread.up_to(day), rival, still.rule) {
    lag_of(rival)
  } else {
    lag
  }
}

fn lag_of(found: Evidence) -> Gap {
  :after(_, lag) = found.rule else panic("it's a follower")
  lag
}

fn Pair.judged(self, day: Day, lag: Gap) -> Evidence? {
  evidence.judged_again(@chart, @thread.up_to(day), @rule(lag), up_to(day, @came(lag)))
}

// Any two weekly things follow each other, so a yarn with a rhythm of its own is only found to be a
// follower if it comes soon after its leader and at no other time.
fn Pair.newly_found(self, day: Day) -> Evidence? {
  found = try lags.filter_map(lag => @shown(day, lag)).max_by(shown => shown.rank())
  if is_close(found) or not @own.has_rhythm_on(day) { found } else { none }
}

fn is_close(found: Evidence) -> Bool { close_lags.has(lag_of(found)) and found.tally.strays == 0 }

// The span by which the diary up to this day shows the lag.
fn Pair.shown(self, day: Day, lag: Gap) -> Evidence? {
  if evidence.is_crowded_out(@chart, @rule(lag), up_to(day, @came(lag))) { return none }
  last_due = try up_to(day, @due(lag)).last()
  evidence.span_that_shows(@chart, @thread.up_to(last_due), @rule(lag))
}

// She cites its last kept dates, as far back as the latest span that showed it.
fn Pair.as_cited(self, lag: Gap) -> Proposal {
  rule = @rule(lag)
  var kept = List<Day>()
  for day in reverse @thread.seen {
    if kept.size == evidence.standard_for(rule).most_cited { break }
    if rule.is_due(@chart, day) { kept.insert(0, day) }
  }

  for day in reverse kept {
    shown = evidence.span_that_shows(@chart, @thread.up_to(day), rule) else continue
    return Proposal { yarn: @thread.yarn, rule, since: max(shown.since, kept[0]) }
  }

  Proposal { yarn: @thread.yarn, rule, since: kept[0] }
}

fn up_to(last: Int, days: [Day]) -> [Day] { days[..days.partition_point(day => day <= last)] }
