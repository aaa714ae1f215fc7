// One yarn's way through the chart, as it stood on some date.
import ./chart { Chart }
import ./dates { Day }

pub type Thread {
  pub readonly yarn: Size,
  pub readonly written: [Day],  // Every day that was written, oldest first.
  pub readonly seen: [Day],     // Those that have the yarn.
}
  claim dates.is_ascending(@written) and dates.is_ascending(@seen)
  claim every day in @seen { @written.has(day) }

pub fn Thread.new(chart: Chart, yarn: Size) -> Thread {
  claim result.yarn == yarn
  claim result.written == chart.written_days and result.seen == chart.sightings[yarn]

  Thread { yarn, written: chart.written_days, seen: chart.sightings[yarn] }
}

pub fn Thread.up_to(self, last: Day) -> Thread {
  claim result.yarn == @yarn
  claim every day in result.written { @written.has(day) }
  claim if every day in @seen { day <= last } { result.seen == @seen }

  Thread {
    yarn: @yarn,
    written: @written[..@written.partition_point(day => day <= last)],
    seen: @seen[..@seen.partition_point(day => day <= last)],
  }
}

// The written days from this one on.
pub fn Thread.written_since(self, first: Day) -> [Day] {
  claim dates.is_ascending(result)
  claim every day: Day { result.has(day) == (day >= first and @written.has(day)) }

  @written[@written.partition_point(day => day < first)..]
}

// How many of the days from `first` to `last` are written.
pub fn Thread.count_written(self, first: Day, last: Day) -> Int {
  @written.partition_point(day => day <= last) - @written.partition_point(day => day < first)
}
