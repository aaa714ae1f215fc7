// The diary as a knitting chart, which says what each yarn did on each date.
import time { Date }
import ./dates { Day }
import ./diary { Diary, Note }
import ./yarns { Listener, Yarn }

// Only a written day can show that a yarn was absent.
pub type Stitch = present | absent | unknown

// A yarn goes by its position in `yarns`.
pub type Chart {
  pub readonly yarns: List<Yarn>,
  written: Map<Day, Set<Int>>,
  pub readonly written_days: List<Day>,     // Oldest first.
  pub readonly sightings: List<List<Day>>,  // The days on which each yarn is present, oldest first.
}
  // The two lists are only indexes of what's written, so neither can tell another story.
  claim dates.is_ascending(@written_days)
  claim every day: Day { @written_days.has(day) == @written.has(day) }
  claim @sightings.size == @yarns.size
  claim every yarn, days in @sightings { lists_sightings(days, yarn, @written) }

spec fn lists_sightings(days: [Day], yarn: Int, written: Map<Day, Set<Int>>) -> Bool {
  dates.is_ascending(days) and every day: Day { days.has(day) == has_yarn(written, day, yarn) }
}

spec fn has_yarn(written: Map<Day, Set<Int>>, day: Day, yarn: Int) -> Bool {
  written.get(day) is some(found) and found.has(yarn)
}

pub fn Chart.new(diary: Diary) -> Chart {
  // The chart knows of the days that were written, and of no others.
  claim every day: Day { result.is_written(day) == diary.is_written(day) }
  claim result.yarns == diary.yarns

  // Each row is read from its own date's page, and from nothing else.
  claim every day: Day {
    every yarn: Int {
      (result.stitch(yarn, day) == :present)
        == is_on_page(yarn, diary.notes_on(day), diary, Listener(diary.yarns))
    }
  }

  listener = Listener(diary.yarns)
  var written = Map<Day, Set<Int>>()
  for date, notes in diary.pages {
    invariant every day: Day {
      written.has(day) == (diary.is_written(day) and not _rest.has(Date.from_day_number(day)))
    }

    invariant every day: Day {
      every yarn: Int {
        if written.has(day) {
          has_yarn(written, day, yarn) == is_on_page(yarn, diary.notes_on(day), diary, listener)
        }
      }
    }

    written[date.day_number()] = yarns_of_page(notes, diary, listener)
  }

  written_days = written.keys().sorted()
  sightings = sightings_of(written, written_days, diary.yarns.size)
  Chart { yarns: diary.yarns, written, written_days, sightings }
}

// A line or a mend puts the yarn in, and no later mend takes it out. An answer does neither.
pub spec fn is_on_page(yarn: Int, notes: [Note], diary: Diary, listener: Listener) -> Bool {
  any at, note in notes {
    puts_in(note, yarn, diary, listener) and every later in at + 1..notes.size {
      not (notes[later] is :mend(name, false)
        and diary.find_yarn(name) is some(named)
        and named == yarn)
    }
  }
}

spec fn puts_in(note: Note, yarn: Int, diary: Diary, listener: Listener) -> Bool {
  (note is :line(text) and listener.yarns_in(text).has(yarn))
    or (note is :mend(name, true) and diary.find_yarn(name) is some(named) and named == yarn)
}

// Where notes disagree, the later one wins.
fn yarns_of_page(notes: [Note], diary: Diary, listener: Listener) -> Set<Int> {
  claim every yarn: Int { result.has(yarn) == is_on_page(yarn, notes, diary, listener) }

  var found = Set<Int>()
  for done, note in notes {
    invariant every yarn: Int {
      found.has(yarn) == is_on_page(yarn, notes[..done], diary, listener)
    }

    match note {
      :line(text) => found.add_all(listener.yarns_in(text))
      :answer(_, _) => {}
      :mend(name, is_present) => {
        yarn = diary.find_yarn(name) else continue  // It's no longer tracked.
        if is_present { _ = found.add(yarn) } else { _ = found.swap_remove(yarn) }
      }
    }
  }

  found
}

fn sightings_of(written: Map<Day, Set<Int>>, days: [Day], yarn_count: Size) -> List<List<Day>> {
  proved require dates.is_ascending(days)
  proved require every day: Day { days.has(day) == written.has(day) }
  claim result.size == yarn_count
  claim every yarn, seen in result { lists_sightings(seen, yarn, written) }

  var sightings = List.filled(yarn_count, List<Day>())
  for done, day in days {
    invariant every yarn, seen in sightings {
      seen == days[..done].filter(other => has_yarn(written, other, yarn))
    }

    found = written[day]
    for yarn in found {
      invariant every other_yarn, seen in sightings {
        seen
          == days[..done].filter(other => has_yarn(written, other, other_yarn))
            + if has_yarn(written, day, other_yarn) and not _rest.has(other_yarn) {
              [day]
            } else {
              []
            }
      }

      sightings[yarn].push(day)
    }
  }

  sightings
}

// The chart as it would be if this day had been skipped.
pub fn Chart.without(self, day: Day) -> Chart {
  claim not result.is_written(day) and result.yarns == @yarns
  claim every yarn: Int {
    every other: Day {
      other == day or result.stitch(yarn, other) == @stitch(yarn, other)
    }
  }

  var written = @written
  _ = written.swap_remove(day)
  Chart {
    yarns: @yarns,
    written,
    written_days: @written_days.filter(other => other != day),
    sightings: @sightings.map(days => days.filter(other => other != day)),
  }
}

// The diary's chart as it was when this day's page had only its first `earlier_notes`.
pub fn Chart.before_entry(self, diary: Diary, day: Day, earlier_notes: Size) -> Chart {
  require @is_written(day)
  claim result.is_written(day) == (earlier_notes > 0) and result.yarns == @yarns
  claim every yarn: Int {
    (result.stitch(yarn, day) == :present) == is_on_page(
      yarn,
      diary.notes_on(day).first_items(earlier_notes),
      diary,
      Listener(diary.yarns),
    )
  }

  claim every yarn: Int {
    every other: Day {
      other == day or result.stitch(yarn, other) == @stitch(yarn, other)
    }
  }

  if earlier_notes == 0 { return @without(day) }
  var written = @written
  written[day] =
    yarns_of_page(diary.notes_on(day).first_items(earlier_notes), diary, Listener(diary.yarns))
  sightings = sightings_of(written, @written_days, @yarns.size)
  Chart { yarns: @yarns, written, written_days: @written_days, sightings }
}

// The last date that has come. That's today, unless the clock has gone back.
pub fn Chart.horizon(self, today: Day) -> Day {
  claim result >= today and (result == today or @is_written(result))
  claim every day: Day {
    if @is_written(day) { day <= result }
  }

  max(today, @written_days.last() else today)
}

pub fn Chart.written_before(self, day: Day) -> Day? {
  claim if result is some(previous) { previous < day and @is_written(previous) }
  claim every other: Day {
    if other < day and @is_written(other) { result is some(previous) and other <= previous }
  }

  try @written_days.last_where(other => other < day)
}

pub fn Chart.is_written(self, day: Day) -> Bool { @written.has(day) }

pub fn Chart.stitch(self, yarn: Int, day: Day) -> Stitch {
  claim (result == :unknown) == not @is_written(day)

  found = @written.get(day) else return :unknown
  if found.has(yarn) { :present } else { :absent }
}

pub fn Chart.yarns_on(self, day: Day) -> List<Int> {
  var found = List<Int>()
  for yarn in 0..@yarns.size {
    if @stitch(yarn, day) == :present { found.push(yarn) }
  }

  found
}

// The dates of the scarf's rows, in order. The scarf ends at the last date that was written.
pub fn Chart.rows(self) -> List<Day> {
  // Every written date has a row, and each row is for the day after the one before it. So no date
  // has two, and a skipped date has one too.
  claim every day: Day {
    if @is_written(day) { result.has(day) }
  }

  claim every i in 1..result.size { result[i] == result[i - 1] + 1 }
  claim result.is_empty() or (@is_written(result[0]) and @is_written(result[result.size - 1]))

  days = @written.keys()
  first = days.min() else return []
  last = days.max() else return []
  rows: List<Day> = List.filled_by(last - first + 1, i => first + i)
  prove every day: Day {
    if @is_written(day) { first <= day <= last and rows[day - first] == day }
  }

  rows
}

// The number that she gives a written day's row, counting from 1.
pub fn Chart.row_number(self, day: Day) -> Int {
  claim if @is_written(day) { @rows().get(result - 1) == day }

  day - @written_days[0] + 1
}
