// A pattern and its evidence. This module alone can make one, so the knitter has no way to speak of
// a pattern whose dates weren't read off the chart.
import ./chart { Chart, Stitch }
import ./dates { Day, Weekday }

// No two dates are further apart than this.
pub type Gap = Int where 1 <= it <= 3_652_424

// When a yarn is due.
pub type Rule =
  | repeat(period: Gap, anchor: Day)
  | weekly(List<Weekday>)
  | after(leader: Size, lag: Gap)

pub const fewest_dates = 3

pub type Pattern {
  pub readonly yarn: Size,
  pub readonly rule: Rule,
  pub readonly kept: List<Day>,     // It was due, and it came.
  pub readonly dropped: List<Day>,  // It was due, the day is written, and it didn't come.
  pub readonly unknown: List<Day>,  // It was due on a day that was skipped.
  pub readonly strays: List<Day>,   // It came when it wasn't due.
}
  claim @kept.size >= 3

pub fn Rule.is_due(self, chart: Chart, day: Day) -> Bool {
  match self {
    :repeat(period, anchor) => (day - anchor) % period == 0
    :weekly(weekdays) => weekdays.has(dates.weekday(day))
    :after(leader, lag) =>
      Day.of(day - lag) is some(before) and chart.stitch(leader, before) == :present
  }
}

// The chart bears out every date that the pattern gives.
pub spec fn Pattern.is_borne_out(self, chart: Chart) -> Bool {
  (every day in @kept {
    @rule.is_due(chart, day) and chart.stitch(@yarn, day) == :present
  })
    and (every day in @dropped {
      @rule.is_due(chart, day) and chart.stitch(@yarn, day) == :absent
    })
    and (every day in @unknown { @rule.is_due(chart, day) and not chart.is_written(day) })
    and (every day in @strays {
      not @rule.is_due(chart, day) and chart.stitch(@yarn, day) == :present
    })
    and (every i in 1..@kept.size { @kept[i - 1] < @kept[i] })
}

// No date on which the yarn was due is passed over, from the first that's cited up to `until`.
pub spec fn Pattern.hides_nothing(self, chart: Chart, until: Day) -> Bool {
  every day: Day {
    if @kept[0] <= day <= until and @rule.is_due(chart, day) {
      @kept.has(day) or @dropped.has(day) or @unknown.has(day)
    }
  }
}

// Reads the evidence for a rule off the chart. Returns none if too few dates support it.
pub fn gather(chart: Chart, yarn: Size, rule: Rule, since: Day, until: Day) -> Pattern? {
  claim if result is some(pattern) {
    pattern.is_borne_out(chart) and pattern.hides_nothing(chart, until)
  }

  var kept = List<Day>(), dropped = List<Day>(), unknown = List<Day>(), strays = List<Day>()
  for day in since..until + 1 {
    invariant every cited in kept { since <= cited < day }
    invariant every earlier: Day {
      if since <= earlier < day and rule.is_due(chart, earlier) {
        kept.has(earlier) or dropped.has(earlier) or unknown.has(earlier)
      }
    }

    match (rule.is_due(chart, day), chart.stitch(yarn, day)) {
      (true, :present) => kept.push(day)
      (true, :absent) => dropped.push(day)
      (true, :unknown) => unknown.push(day)
      (false, :present) => strays.push(day)
      (false, :absent | :unknown) => {}
    }
  }

  if kept.size < fewest_dates { return none }
  Pattern { yarn, rule, kept, dropped, unknown, strays }
}

pub fn Pattern.last_kept(self) -> Day { @kept[@kept.size - 1] }

// The stitches that were dropped since the rhythm last held.
pub fn Pattern.misses(self) -> List<Day> { @dropped.filter(day => day > @last_kept()) }

// True if it's due on most days.
pub fn Pattern.is_everyday(self) -> Bool {
  match @rule {
    :repeat(period, _) => period == 1
    :weekly(weekdays) => weekdays.size >= 4
    :after(_, _) => false
  }
}
