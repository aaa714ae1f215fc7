// The diary as a knitting chart, which says what each yarn did on each date.
import time { Date }
import ./dates { Day }
import ./diary { Diary, Note }
import ./yarns { Listener, Yarn }

// Only a written day can show that a yarn was absent.
pub type Stitch = present | absent | unknown

// A yarn goes by its position in `yarns`.
pub type Chart {
  pub readonly yarns: List<Yarn>,
  written: Map<Day, Set<Int>>,
  pub readonly written_days: List<Day>,     // Oldest first.
  pub readonly sightings: List<List<Day>>,  // The days on which each yarn is present, oldest first.
}

pub fn Chart.new(diary: Diary) -> Chart {
  // The chart knows of the days that were written, and of no others.
  claim every day: Day { result.is_written(day) == diary.is_written(day) }

  listener = Listener(diary.yarns)
  var written = Map<Day, Set<Int>>()
  for date, notes in diary.pages {
    invariant every day: Day {
      written.has(day) == (diary.is_written(day) and not _rest.has(Date.from_day_number(day)))
    }

    written[date.day_number()] = yarns_of_page(notes, diary, listener)
  }

  written_days = written.keys().sorted()
  sightings = sightings_of(written, written_days, diary.yarns.size)
  Chart { yarns: diary.yarns, written, written_days, sightings }
}

// Where notes disagree, the later one wins.
fn yarns_of_page(notes: [Note], diary: Diary, listener: Listener) -> Set<Int> {
  var found = Set<Int>()
  for note in notes {
    match note {
      :line(text) => found.add_all(listener.yarns_in(text))
      :answer(_, _) => {}
      :mend(name, is_present) => {
        yarn = diary.find_yarn(name) else continue  // It's no longer tracked.
        if is_present { _ = found.add(yarn) } else { _ = found.swap_remove(yarn) }
      }
    }
  }

  found
}

fn sightings_of(written: Map<Day, Set<Int>>, days: [Day], yarn_count: Size) -> List<List<Day>> {
  var sightings = List.filled(yarn_count, List<Day>())
  for day in days {
    for yarn in written[day] { sightings[yarn].push(day) }
  }

  sightings
}

// The chart as it would be if this day had been skipped.
pub fn Chart.without(self, day: Day) -> Chart {
  var written = @written
  _ = written.swap_remove(day)
  Chart {
    yarns: @yarns,
    written,
    written_days: @written_days.filter(other => other != day),
    sightings: @sightings.map(days => days.filter(other => other != day)),
  }
}

// The last date that has come. That's today, unless the clock has gone back.
pub fn Chart.horizon(self, today: Day) -> Day { max(today, @written_days.last() else today) }

pub fn Chart.written_before(self, day: Day) -> Day? {
  try @written_days.last_where(other => other < day)
}

pub fn Chart.is_written(self, day: Day) -> Bool { @written.has(day) }

pub fn Chart.stitch(self, yarn: Int, day: Day) -> Stitch {
  claim (result == :unknown) == not @is_written(day)

  found = @written.get(day) else return :unknown
  if found.has(yarn) { :present } else { :absent }
}

pub fn Chart.yarns_on(self, day: Day) -> List<Int> {
  var found = List<Int>()
  for yarn in 0..@yarns.size {
    if @stitch(yarn, day) == :present { found.push(yarn) }
  }

  found
}

// The dates of the scarf's rows, in order. The scarf ends at the last date that was written.
pub fn Chart.rows(self) -> List<Day> {
  // Every written date has a row, and each row is for the day after the one before it. So no date
  // has two, and a skipped date has one too.
  claim every day: Day {
    if @is_written(day) { result.has(day) }
  }

  claim every i in 1..result.size { result[i] == result[i - 1] + 1 }
  claim result.is_empty() or (@is_written(result[0]) and @is_written(result[result.size - 1]))

  days = @written.keys()
  first = days.min() else return []
  last = days.max() else return []
  rows: List<Day> = List.filled_by(last - first + 1, i => first + i)
  prove every day: Day {
    if @is_written(day) { first <= day <= last and rows[day - first] == day }
  }

  rows
}
