// When a rhythm like "every 8 to 10 days" is due. That depends on the days before, so it's counted
// forward a day at a time.
import ./chart { Chart, Stitch }
import ./dates { Day }
import ./patterns { Gap }

pub data Range { shortest: Gap, longest: Gap } where shortest < longest

pub fn Range.has(self, gap: Int) -> Bool { @shortest <= gap <= @longest }

pub fn Range.covers(self, other: Range) -> Bool { @has(other.shortest) and @has(other.longest) }

// Both ends of the latest gap at each end of the range, among a yarn's dates.
pub fn Range.showing_dates(self, seen: [Day]) -> List<Day> {
  var showing = List<Day>()
  for gap in [@shortest, @longest] {
    for later in reverse 1..seen.size {
      if seen[later] - seen[later - 1] == gap {
        showing.extend(seen[later - 1..=later])
        break
      }
    }
  }

  showing.sorted()
}

// It's counted from `first`, which is one of its knitted dates.
pub data Loose { yarn: Size, range: Range, first: Day }

// What the rule means. It's due a gap in its range after a day that it's counted from, unless the
// yarn has come since. A day without the yarn only counts if no later due day is left.
pub spec fn Loose.falls_on(self, chart: Chart, day: Day) -> Bool {
  decreases day - @first

  if day <= @first { return day == @first }
  any start in @first..day {
    @range.shortest <= day - start <= @range.longest
      and (chart.stitch(@yarn, start) == :present or @falls_on(chart, start))
      and (every between in start + 1..day { chart.stitch(@yarn, between) != :present })
      and if chart.stitch(@yarn, day) == :absent {
        day - start == @range.longest
          and every between in start + 1..day { not @falls_on(chart, between) }
      }
  }
}

// Where the count stands, after each day from the rule's first has been passed in turn.
pub type Count {
  pub readonly rule: Loose,

  // What the next date may be counted from: the yarn's latest date, and since then each due day
  // that was skipped and each dropped stitch. Oldest first.
  starts: List<Day> = [],
}

pub fn Count.new(rule: Loose) -> Count { Count { rule } }

// The yarn would be knitted if it came on this day.
fn Count.is_open(self, day: Int) -> Bool {
  at = @starts.partition_point(start => day - start > @rule.range.longest)
  @starts.get(at) is some(start) and @rule.range.has(day - start)
}

// Returns whether the day counts as due. One that's written without the yarn only does if no later
// due day is left.
pub fn Count.pass(edit self, day: Day, stitch: Stitch) -> Bool {
  is_due = day == @rule.first
    or if stitch == :absent {
      @starts.last() is some(start) and day - start == @rule.range.longest
    } else {
      @is_open(day)
    }

  if stitch == :present { @starts.clear() }
  if stitch == :present or is_due { @starts.push(day) }
  is_due
}

// The days up to `until` that count as due.
pub fn Loose.due_days(self, chart: Chart, until: Day) -> Set<Day> {
  var count = Count(self), due = Set<Day>()
  for day in @first..until + 1 {
    if count.pass(day, chart.stitch(@yarn, day)) { due.add(day) }
  }

  due
}

// The ends of the next run of due days, or none if it's due today.
pub fn Loose.next_run(self, chart: Chart, today: Day) -> (Day, Day)? {
  var count = Count(self)
  for day in @first..today { _ = count.pass(day, chart.stitch(@yarn, day)) }
  if count.is_open(today) { return none }
  _ = count.pass(today, chart.stitch(@yarn, today))

  var start = today + 1
  while not count.is_open(start) { start = try Day.of(start + 1) }
  var end = start
  while count.is_open(end + 1) { end += 1 }
  (try Day.of(start), try Day.of(end))
}
