// When a rhythm like "every 8 to 10 days" is due. That depends on the days before, so it's counted
// forward a day at a time.
import ./chart { Chart }
import ./dates { Day }
import ./patterns { Gap }

pub data Range { shortest: Gap, longest: Gap } where shortest < longest

pub fn Range.has(self, gap: Int) -> Bool { @shortest <= gap <= @longest }

pub fn Range.covers(self, other: Range) -> Bool { @has(other.shortest) and @has(other.longest) }

// Both ends of the latest gap at each end of the range, among a yarn's dates.
pub fn Range.showing_dates(self, seen: [Day]) -> List<Day> {
  var showing = List<Day>()
  for gap in [@shortest, @longest] {
    for later in reverse 1..seen.size {
      if seen[later] - seen[later - 1] == gap {
        showing.extend(seen[later - 1..=later])
        break
      }
    }
  }

  showing.sorted()
}

// It's counted from `first`, which is one of its knitted dates.
pub data Loose { yarn: Size, range: Range, first: Day }

// What the rule means. It's due a gap in its range after a day that it's counted from, unless the
// yarn has come since. A day without the yarn only counts if no later due day is left.
pub spec fn Loose.falls_on(self, chart: Chart, day: Day) -> Bool {
  decreases day - @first

  if day <= @first { return day == @first }
  any start in @first..day {
    @range.shortest <= day - start <= @range.longest
      and (chart.stitch(@yarn, start) == :present or @falls_on(chart, start))
      and (every between in start + 1..day { chart.stitch(@yarn, between) != :present })
      and if chart.stitch(@yarn, day) == :absent {
        day - start == @range.longest
          and every between in start + 1..day { not @falls_on(chart, between) }
      }
  }
}

// Say that the yarn came on `path[0]` or dropped a stitch there, and then came on any skipped days
// that keep the range. If a stitch is dropped before its next written date, the range had run out.
pub proof fn no_skipped_day_could_keep_it(rule: Loose, chart: Chart, path: [Day], dropped: Day) {
  require path.size > 0 and rule.first <= path[0] and path[path.size - 1] < dropped
  require chart.stitch(rule.yarn, path[0]) == :present or rule.falls_on(chart, path[0])
  require every at in 1..path.size {
    rule.range.has(path[at] - path[at - 1]) and not chart.is_written(path[at])
  }

  require every day in path[0] + 1..dropped { chart.stitch(rule.yarn, day) != :present }
  require chart.stitch(rule.yarn, dropped) == :absent and rule.falls_on(chart, dropped)
  claim path[path.size - 1] + rule.range.longest <= dropped

  if path.size > 1 {
    no_skipped_day_could_keep_it(rule, chart, path[1..], dropped)
  }
}

// Where the count stands, after each day from the rule's first has been passed in turn.
pub type Count {
  pub readonly rule: Loose,

  // What the next date may be counted from: the yarn's latest date, and since then each due day
  // that was skipped and each dropped stitch. Oldest first.
  starts: List<Day> = [],
}

pub fn Count.new(rule: Loose) -> Count { Count { rule } }

// Just the days before this one have been passed.
spec fn Count.has_reached(self, day: Int, chart: Chart) -> Bool {
  dates.is_ascending(@starts) and every start: Day {
    @starts.has(start)
      == (@rule.first <= start < day
        and (chart.stitch(@rule.yarn, start) == :present or @rule.falls_on(chart, start))
        and every between: Day {
          if start < between < day { chart.stitch(@rule.yarn, between) != :present }
        })
  }
}

// The yarn would be knitted if it came on this day.
fn Count.is_open(self, day: Day) -> Bool {
  claim if dates.is_ascending(@starts) {
    result == any start in @starts { @rule.range.has(day - start) }
  }

  at = @starts.partition_point(start => day - start > @rule.range.longest)
  @starts.get(at) is some(start) and @rule.range.has(day - start)
}

// Returns whether the day counts as due. One that's written without the yarn only does if no later
// due day is left.
pub fn Count.pass(edit self, day: Day, chart: Chart) -> Bool {
  claim @rule == old @rule
  claim if @rule.first <= day and (old self).has_reached(day, chart) {
    result == @rule.falls_on(chart, day) and @has_reached(day + 1, chart)
  }

  stitch = chart.stitch(@rule.yarn, day)
  is_due = day == @rule.first
    or if stitch == :absent {
      @starts.last() is some(start) and day - start == @rule.range.longest
    } else {
      @is_open(day)
    }

  if stitch == :present { @starts.clear() }
  if stitch == :present or is_due { @starts.push(day) }
  is_due
}

// The days up to `until` that count as due.
pub fn Loose.due_days(self, chart: Chart, until: Day) -> Set<Day> {
  claim every day: Day { result.has(day) == (day <= until and @falls_on(chart, day)) }

  var count = Count(self), due = Set<Day>()
  for day in @first..until + 1 {
    invariant count.rule == self and count.has_reached(day, chart)
    invariant every earlier: Day {
      due.has(earlier) == (earlier < day and earlier <= until and @falls_on(chart, earlier))
    }

    if count.pass(day, chart) { due.add(day) }
  }

  due
}

// The ends of the next run of due days, or none if it's due today.
pub fn Loose.next_run(self, chart: Chart, today: Day) -> (Day, Day)? {
  var count = Count(self)
  for day in @first..today { _ = count.pass(day, chart) }
  if count.is_open(today) { return none }
  _ = count.pass(today, chart)

  var start = try Day.of(today + 1)
  while not count.is_open(start) { start = try Day.of(start + 1) }
  var end = start
  while Day.of(end + 1) is some(next) and count.is_open(next) { end = next }
  (start, end)
}
