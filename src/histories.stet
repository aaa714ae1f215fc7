// The life of a yarn's own rhythm. It's followed from the start of the diary, and only judged again
// on a date that goes against it.
import ./candidates
import ./chart { Chart }
import ./courses { Course }
import ./dates { Day }
import ./evidence { Evidence }
import ./monthly
import ./patterns { Gap, Rule }
import ./steady { is_steady }
import ./threads { Thread }

// A rhythm that stands, and the first date that she goes by.
pub data Proposal {
  yarn: Size,
  rule: Rule,
  since: Day,
  was_loose: Bool = false,  // The dates before `since` belonged to a loose rhythm.
}

fn Proposal.new(yarn: Size, found: Evidence) -> Proposal {
  Proposal { yarn, rule: found.rule, since: found.since }
}

// A yarn's own rhythm, as far as the diary has been followed.
type Standing = nothing | exact(Proposal) | loose(Course)

// What became of a yarn's own rhythms, from the date at position `start` on.
pub data History {
  start: Size,
  turns: List<Day> = [],  // The dates on which it gained one, and then was left with none, in turn.
  latest: Proposal? = none,  // The one that stands at the end, with the span that she cites.
}

pub fn History.has_rhythm_on(self, day: Day) -> Bool {
  @turns.partition_point(turn => turn <= day) % 2 == 1
}

spec fn is_own(proposal: Proposal, thread: Thread) -> Bool {
  proposal.yarn == thread.yarn and proposal.rule is not :after(_, _)
}

// Follows the thread, but for the yarn's first `start` dates. A date that agrees with the rhythm
// changes nothing, so no amount of skipping can.
pub fn own_history(chart: Chart, thread: Thread, start: Size) -> History {
  require start == 0 or start < thread.seen.size
  claim if result.latest is some(proposal) { is_own(proposal, thread) }
  claim every period: Gap {
    if is_steady(thread.seen, thread.written, period) { result.latest is not none }
  }

  var standing = Standing.nothing, times = start, turns = List<Day>()
  days = thread.written_since(thread.seen.get(start) else return History { start })
  spec seen = thread.seen
  for done, day in days {
    // `times` counts the yarn's dates that have been passed.
    invariant start <= times <= seen.size
      and (if done == 0 { times == start } else { times > 0 and seen[times - 1] <= days[done - 1] })
      and (times == seen.size or (done < days.size and days[done] <= seen[times]))

    invariant every period: Gap {
      if is_steady(seen, thread.written, period) and times == seen.size { standing is not :nothing }
    }

    invariant if standing is :exact(held) { is_own(held, thread) }

    came = thread.seen.get(times) == day
    times += Int(came)
    match edit standing {
      :nothing => if came { standing = afresh(chart, thread.up_to(day)) }
      :exact(held) => if came != held.rule.is_due(chart, day) {
        standing = after_exception(chart, thread.up_to(day), held)
      }
      :loose(course) => {
        if came { course.widen(thread.up_to(day)) }
        course.follow(chart, day)
        if came and settled(chart, thread.up_to(day), course) is some(proposal) {
          standing = :exact(proposal)
        } else if course.is_cast_off() {
          standing = afresh(chart, thread.up_to(day))
        }
      }
    }

    if (standing is :nothing) == (turns.size % 2 == 1) { turns.push(day) }
  }

  latest: Proposal? = match standing {
    :nothing => none
    :exact(held) => as_cited(chart, thread, held)
    :loose(course) => {
      rule = course.as_cited(thread)
      Proposal { yarn: thread.yarn, rule: :loose(rule), since: rule.first }
    }
  }

  History { start, turns, latest }
}

// What she finds at the end of the thread, when no rhythm stands.
fn afresh(chart: Chart, thread: Thread) -> Standing {
  claim if result is :exact(proposal) { is_own(proposal, thread) }
  claim every period: Gap {
    if is_steady(thread.seen, thread.written, period) { result is not :nothing }
  }

  if candidates.best_to_begin(chart, thread) is some(found) {
    return :exact(Proposal(thread.yarn, found))
  }

  :loose(courses.begin(chart, thread) else return :nothing)
}

// The exact rhythm that a loose one has settled into, as of the thread's last date.
fn settled(chart: Chart, thread: Thread, course: Course) -> Proposal? {
  claim if result is some(proposal) { is_own(proposal, thread) }

  found = try evidence.best_among(chart, thread, course.successors(thread))
  since = thread.seen.last_items(courses.settled_dates)[0]
  Proposal { yarn: thread.yarn, rule: found.rule, since, was_loose: true }
}

// The rhythm that stands once the thread's last date has gone against `held`.
fn after_exception(chart: Chart, thread: Thread, take held: Proposal) -> Standing {
  claim if is_own(held, thread) and result is :exact(proposal) { is_own(proposal, thread) }
  claim every period: Gap {
    if is_steady(thread.seen, thread.written, period) { result is not :nothing }
  }

  if monthly_instead(chart, thread, held) is some(proposal) { return :exact(proposal) }

  judged = evidence.judged_again(chart, thread, held.rule, thread.seen)
  if candidates.best_rival(chart, thread) is some(rival)
      and (judged is not some(still) or evidence.outranks(rival, still))
      and evidence.is_told_apart(chart, thread, rival, held.rule) {
    return :exact(Proposal(thread.yarn, rival))
  }

  if judged is none { afresh(chart, thread) } else { :exact(held) }
}

// A monthly rhythm that fits the thread's last date, and every date that `held` has fitted.
fn monthly_instead(chart: Chart, thread: Thread, held: Proposal) -> Proposal? {
  claim if result is some(proposal) { is_own(proposal, thread) }

  days = thread.written_since(held.since)
  for kind in monthly.due_on(held.since) {
    rule = Rule.monthly(kind)
    fits = rule.agrees_with(chart, thread.yarn, days[days.size - 1])
      and days.all(
        day => rule.agrees_with(chart, thread.yarn, day)
          or not held.rule.agrees_with(chart, thread.yarn, day)
      )
    if fits
        and not kind.is_part_of_weekly(thread.seen.filter(day => day >= held.since))
        and evidence.is_shown(
          rule,
          thread.seen.filter(day => day >= held.since and kind.is_due(day)),
        )
        and evidence.span_that_upholds(chart, thread, rule) is not none {
      return Proposal { ..held, yarn: thread.yarn, rule }
    }
  }

  none
}

// The rhythm with its latest convincing span, or else one that goes back far enough to show it.
fn as_cited(chart: Chart, thread: Thread, held: Proposal) -> Proposal {
  claim if is_own(held, thread) { is_own(result, thread) }

  kept = thread.seen.filter(day => day >= held.since and held.rule.is_due(chart, day))

  // Counted from its latest date, a repeat is the same rule wherever it was first found.
  rule = if held.rule is :repeat(period, _) {
    Rule.repeat(period, kept[kept.size - 1])
  } else {
    held.rule
  }

  if evidence.span_that_shows(chart, thread, rule) is some(latest) {
    return if held.was_loose and latest.since < held.since {
      Proposal { ..held, rule }
    } else {
      Proposal(thread.yarn, latest)
    }
  }

  Proposal {
    ..held,
    rule,
    since: min(
      kept.last_items(evidence.standard_for(rule).most_cited)[0],
      rule.showing_dates(kept)[0],
    ),
  }
}
