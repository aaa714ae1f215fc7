// A pattern and its evidence. This module alone can make one, so the knitter has no way to speak of
// a pattern whose dates weren't read off the chart.
import time { Date }
import ./chart { Chart, Stitch }
import ./dates { Day, Weekday }
import ./loose { Loose }
import ./monthly { Monthly }

// No two dates are further apart than this.
pub type Gap = Int where 1 <= it <= 3_652_424

// When a yarn is due.
pub type Rule =
  | repeat(period: Gap, anchor: Day)
  | weekly(List<Weekday>)
  | monthly(Monthly)
  | loose(Loose)
  | after(leader: Size, lag: Gap)

pub const fewest_dates = 3

pub type Pattern {
  pub readonly yarn: Size,
  pub readonly rule: Rule,
  pub readonly kept: List<Day>,     // It was due, and it came.
  pub readonly dropped: List<Day>,  // It was due, the day is written, and it didn't come.
  pub readonly unknown: List<Day>,  // It was due on a day that was skipped.
  pub readonly strays: List<Day>,   // It came when it wasn't due.
}
  claim @kept.size >= 3

  // So a list's size is its number of dates, and its ends are the first and the last of them.
  claim dates.is_ascending(@kept) and dates.is_ascending(@dropped)
  claim dates.is_ascending(@unknown) and dates.is_ascending(@strays)

// What a rule means. The claims use this and not `is_due`, so that a slip there can't hide in them.
pub spec fn Rule.falls_on(self, chart: Chart, day: Day) -> Bool {
  match self {
    :repeat(period, anchor) => any beats: Int { day == anchor + beats * period }
    :weekly(weekdays) => any named in weekdays { Date.from_day_number(day).weekday() == named + 1 }
    :monthly(kind) => kind.falls_on(Date.from_day_number(day))
    :loose(rule) => rule.falls_on(chart, day)
    :after(leader, lag) => any earlier: Day {
      earlier + lag == day and chart.stitch(leader, earlier) == :present
    }
  }
}

// The yarn was due, and it came.
pub spec fn Rule.holds_on(self, chart: Chart, yarn: Int, day: Day) -> Bool {
  @falls_on(chart, day) and chart.stitch(yarn, day) == :present
}

pub fn Rule.is_due(self, chart: Chart, day: Day) -> Bool {
  claim result == @falls_on(chart, day)

  match self {
    :repeat(period, anchor) => (day - anchor) % period == 0
    :weekly(weekdays) => weekdays.has(dates.weekday(day))
    :monthly(kind) => kind.is_due(day)
    :loose(rule) => rule.due_days(chart, day).has(day)
    :after(leader, lag) =>
      Day.of(day - lag) is some(before) and chart.stitch(leader, before) == :present
  }
}

// On this written day, the yarn came if it was due, and didn't if it wasn't. A day whose leader's
// day was skipped agrees either way.
pub fn Rule.agrees_with(self, chart: Chart, yarn: Int, day: Day) -> Bool {
  @is_due(chart, day) == (chart.stitch(yarn, day) == :present) or @may_have_been_due(chart, day)
}

// The latest of the kept dates that show the rule, oldest first. That's one for each weekday, two
// in adjoining months, or both ends of two gaps of one period. If there aren't two such gaps, it's
// the first date as well, since the stretch that showed the period begins there. A loose rule has
// to be given its off-beat dates too, as a gap may begin at one.
pub fn Rule.showing_dates(self, kept: [Day]) -> List<Day> {
  var showing = List<Day>()
  match self {
    :weekly(weekdays) => for weekday in weekdays {
      if kept.last_where(day => dates.weekday(day) == weekday) is some(day) { showing.push(day) }
    }
    :repeat(period, _) => {
      for later in reverse 1..kept.size {
        if kept[later] - kept[later - 1] == period { showing.extend(kept[later - 1..=later]) }
        if showing.size == 4 { break }
      }

      if showing.size < 4 { showing.push(kept[0]) }
    }
    :monthly(_) => if monthly.adjoining(kept) is some(pair) { showing.extend(pair) }
    :loose(rule) => return rule.range.showing_dates(kept)
    :after(_, _) => {}
  }

  showing.sorted()
}

// The leader may have come on a day that was skipped.
pub fn Rule.may_have_been_due(self, chart: Chart, day: Day) -> Bool {
  claim if self is :after(leader, lag) and not result and not @falls_on(chart, day) {
    Day.of(day - lag) is some(before) and chart.stitch(leader, before) == :absent
  }

  self is :after(_, lag) and not (Day.of(day - lag) is some(before) and chart.is_written(before))
}

// The chart bears out every date that the pattern gives.
pub spec fn Pattern.is_borne_out(self, chart: Chart) -> Bool {
  (every day in @kept { @rule.holds_on(chart, @yarn, day) })
    and (every day in @dropped {
      @rule.falls_on(chart, day) and chart.stitch(@yarn, day) == :absent
    })
    and (every day in @unknown { @rule.falls_on(chart, day) and not chart.is_written(day) })
    and (every day in @strays {
      not @rule.falls_on(chart, day) and chart.stitch(@yarn, day) == :present
    })
}

// From the first supporting date up to `until`, the lists leave out no date on which the yarn was
// due or came, and they have none from after that.
pub spec fn Pattern.hides_nothing(self, chart: Chart, until: Day) -> Bool {
  (every day: Day {
    if @kept[0] <= day <= until
        and (@rule.falls_on(chart, day) or chart.stitch(@yarn, day) == :present) {
      @cites(day)
    }
  })
    and every day: Day {
      if @cites(day) { day <= until }
    }
}

pub spec fn Pattern.cites(self, day: Day) -> Bool {
  @kept.has(day) or @dropped.has(day) or @unknown.has(day) or @strays.has(day)
}

// Reads the evidence for a rule off the chart. Returns none if too few dates support it.
pub fn gather(chart: Chart, yarn: Size, rule: Rule, since: Day, until: Day) -> Pattern? {
  claim if result is some(pattern) {
    pattern.yarn == yarn
      and pattern.rule == rule
      and pattern.is_borne_out(chart)
      and pattern.hides_nothing(chart, until)
  }

  // It passes over no supporting date, and three are always enough.
  spec supporting = range_list(since, until + 1).filter(day => rule.holds_on(chart, yarn, day))
  claim if result is some(pattern) { pattern.kept == supporting } else { supporting.size < 3 }

  // Nor does it pass over a dropped one.
  claim if result is some(pattern) {
    every day: Day {
      if since <= day <= until
          and rule.falls_on(chart, day)
          and chart.stitch(yarn, day) == :absent {
        pattern.dropped.has(day)
      }
    }
  }

  // Asking a loose rule about each day would start its count again each time.
  counted: Set<Day>? = if rule is :loose(loose) { loose.due_days(chart, until) } else { none }
  var kept = List<Day>(), dropped = List<Day>(), unknown = List<Day>(), strays = List<Day>()
  for day in since..until + 1 {
    invariant dates.is_ascending(kept)
      and dates.is_ascending(dropped)
      and dates.is_ascending(unknown)
      and dates.is_ascending(strays)
    invariant kept == range_list(since, day).filter(earlier => rule.holds_on(chart, yarn, earlier))
    invariant every cited in kept { since <= cited < day and rule.holds_on(chart, yarn, cited) }
    invariant every cited in dropped {
      since <= cited < day
        and cited <= until
        and rule.falls_on(chart, cited)
        and chart.stitch(yarn, cited) == :absent
    }

    invariant every cited in unknown {
      since <= cited < day
        and cited <= until
        and rule.falls_on(chart, cited)
        and not chart.is_written(cited)
    }

    invariant every cited in strays {
      since <= cited < day
        and cited <= until
        and not rule.falls_on(chart, cited)
        and chart.stitch(yarn, cited) == :present
    }

    invariant every earlier: Day {
      if since <= earlier < day
          and (rule.falls_on(chart, earlier) or chart.stitch(yarn, earlier) == :present) {
        kept.has(earlier) or dropped.has(earlier) or unknown.has(earlier) or strays.has(earlier)
      }
    }

    is_due = if counted is some(due) { due.has(day) } else { rule.is_due(chart, day) }
    match (is_due, chart.stitch(yarn, day)) {
      (true, :present) => kept.push(day)
      (true, :absent) => dropped.push(day)
      (true, :unknown) => unknown.push(day)
      (false, :present) => strays.push(day)
      (false, :absent | :unknown) => {}
    }
  }

  if kept.size < fewest_dates { return none }
  Pattern { yarn, rule, kept, dropped, unknown, strays }
}

pub fn Pattern.last_kept(self) -> Day { @kept[@kept.size - 1] }

pub fn Pattern.showing_dates(self) -> List<Day> {
  @rule.showing_dates(if @rule is :loose(_) { (@kept + @strays).sorted() } else { @kept })
}

// True if the two are one rhythm, wherever each is counted from.
pub fn Pattern.is_same_rhythm(self, other: Pattern) -> Bool {
  @yarn == other.yarn and match (@rule, other.rule) {
    (:repeat(period, anchor), :repeat(gap, date)) => period == gap and (date - anchor) % period == 0
    (:loose(mine), :loose(theirs)) => mine.range == theirs.range
    else => @rule == other.rule
  }
}

// The yarn came on this day, and can't have been due.
pub fn Pattern.is_off_beat(self, chart: Chart, day: Day) -> Bool {
  @strays.has(day) and not @rule.may_have_been_due(chart, day)
}

// The stitches that were dropped since the rhythm last held.
pub fn Pattern.misses(self) -> List<Day> { @dropped.filter(day => day > @last_kept()) }

// True if it goes by the calendar, and not by another yarn.
pub fn Pattern.is_own(self) -> Bool { @rule is not :after(_, _) }

// True if it's due on most days.
pub fn Pattern.is_everyday(self) -> Bool {
  match @rule {
    :repeat(period, _) => period == 1
    :weekly(weekdays) => weekdays.size >= 4
    :monthly(_) | :loose(_) | :after(_, _) => false
  }
}
