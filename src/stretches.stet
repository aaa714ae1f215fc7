// How long it has been since a yarn came, and the longest that the diarist has gone without it.
import ./chart { Chart }
import ./dates { Day }

// A run of days that are written without a yarn. A skipped day may have had it, so it's in none.
pub data Stretch { first: Day, last: Day }

pub fn Stretch.days(self) -> Int { @last - @first + 1 }

pub data Absences { latest_date: Day?, present: Stretch?, longest: Stretch? }

pub fn measure(chart: Chart, yarn: Size, today: Day) -> Absences {
  latest_date = chart.sightings[yarn].last()
  start = chart.written_days.first() else today
  var present: Stretch? = none, longest: Stretch? = none
  for day in start..last_counted(chart, latest_date, today) + 1 {
    if chart.stitch(yarn, day) != :absent {
      present = none
      continue
    }

    run = Stretch { first: present?.first else day, last: day }
    present = run
    if longest is not some(record) or run.days() >= record.days() { longest = run }
  }

  Absences { latest_date, present, longest }
}

// Today may yet be written, so it doesn't end a stretch as a skipped day does. The yarn's latest
// date is only after today if the clock has gone back.
fn last_counted(chart: Chart, latest_date: Day?, today: Day) -> Int {
  last = if chart.is_written(today) { today } else { today - 1 }
  max(last, latest_date else last)
}
