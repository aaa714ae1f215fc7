// A plain model of the diary, written from NOTES.md. It knows which names went into each line, so
// it shares no logic with the chart.
import random
import time { Date }
import ./dates { Day }
import ./diary { Diary }

pub const names: List<Text> = ["swimming", "cake", "Mom", "book club", "tea"]

pub type Jotting =
  | line(named: List<Text>)
  | mend(name: Text, is_present: Bool)
  | answer(question: Text, reply: Text)

pub data Model { tracked: List<Text> = names, pages: Map<Day, List<Jotting>> = Map() }

pub fn Model.jot(edit self, day: Day, take jotting: Jotting) {
  @pages.get_or_insert(day, []).push(jotting)
}

pub fn Model.unpick(edit self, day: Day) {
  edit jottings = @pages.get(day) else return
  _ = jottings.pop()
  if jottings.is_empty() { _ = @pages.swap_remove(day) }
}

pub fn Model.is_written(self, day: Day) -> Bool { @pages.has(day) }

pub fn Model.has(self, name: Str, day: Day) -> Bool {
  var came = false
  for jotting in @pages.get(day) else return false {
    match jotting {
      :line(named) => if named.any(other => other == name) { came = true }
      :mend(other, is_present) => if other == name { came = is_present }
      :answer(_, _) => {}
    }
  }

  came
}

// The first and last day of each run of written days without the name, oldest first.
pub fn Model.stretches(self, name: Str) -> List<(Day, Day)> {
  without = Set.of(@pages.keys().filter(day => not @has(name, day)))
  firsts = without.keys().filter(day => not without.has(day - 1)).sorted()
  lasts = without.keys().filter(day => not without.has(day + 1)).sorted()
  List.filled_by(firsts.size, at => (firsts[at], lasts[at]))
}

// Each line also denies a yarn, which must neither add it nor take it away.
pub fn line_naming(named: [Text]) -> Text {
  if named.is_empty() { "No tea." } else { "No tea, but {named.join(", ")}." }
}

pub fn Model.diary(self) -> Diary {
  var made = Diary.new()
  for name in @tracked { _ = made.track(name, []) }
  for day, jottings in @pages {
    for jotting in jottings {
      made.write(day, match jotting {
        :line(named) => :line(line_naming(named))
        :mend(name, is_present) => :mend(name, is_present)
        :answer(question, reply) => :answer(question, reply)
      })
    }
  }

  made
}

// From 1 for Monday to 7 for Sunday.
pub fn weekday_of(day: Day) -> Int { Date.from_day_number(day).weekday() }

// A day in late autumn or winter, so that a few months from it often have a new year or a leap day.
pub fn drawn_start(edit rng: random.Rng) -> Day {
  year = [1969, 1999, 2026, 2027, 2099][rng.below(5)]
  (Date.of(year, 10, 15) else panic("every year has one")).day_number() + rng.below(130)
}

// A diary of every name by dice. Days are skipped in runs, some of them long.
pub fn by_dice(edit rng: random.Rng, start: Day, size: Int) -> Model {
  var model = Model {}, is_skipping = false
  for day in start..start + size {
    if rng.below(if is_skipping { 3 } else { 8 }) == 0 { is_skipping = not is_skipping }
    if not is_skipping { model.jot(day, :line(names.filter(_ => rng.below(3) > 0))) }
  }

  model
}

// The names that each day has in it, in a life with one rhythm of each kind. All of them lapse now
// and then, and any name may come by chance.
pub fn habits(edit rng: random.Rng, start: Day, size: Int) -> Map<Day, List<Text>> {
  var roles: List<Text> = names, life = Map<Day, List<Text>>()
  rng.shuffle(edit roles)
  [repeating, weekly, leader, follower, ..] = roles else panic("there are five names")
  (period, lag) = (rng.between(1, 14), rng.between(1, 6))
  weekdays = rng.sample([1, 2, 3, 4, 5, 6, 7], rng.between(2, 6))
  for day in start..start + size {
    var usual = List<Text>()
    if (day - start) % period == 0 { usual.push(repeating) }
    if weekdays.has(weekday_of(day)) { usual.push(weekly) }
    if rng.below(5) == 0 { usual.push(leader) }
    if life.get(day - lag) is some(earlier) and earlier.has(leader) { usual.push(follower) }
    life[day] =
      names.filter(name => if usual.has(name) { rng.below(12) > 0 } else { rng.below(30) == 0 })
  }

  life
}

pub type Mark = knitted | dropped | unknown | off_beat

// The dates of a loose rhythm from `first` on, and the days that are then still due.
pub data Reckoning { marks: List<(Day, Mark)> = [], due: Set<Day> }

pub fn Reckoning.days(self, wanted: Mark) -> List<Day> {
  @marks.filter(((_, mark)) => mark == wanted).map(((day, _)) => day)
}

pub fn Model.reckon(self, name: Str, gaps: (Int, Int), first: Day, last: Day) -> Reckoning {
  var so_far = Reckoning { due: Set.of([first]) }
  for day in first..=last {
    is_due = so_far.due.has(day)
    _ = so_far.due.swap_remove(day)
    if @has(name, day) {
      so_far.marks.push((day, if is_due { :knitted } else { :off_beat }))
      so_far.due = Set()
    } else if is_due and not @is_written(day) {
      so_far.marks.push((day, :unknown))
    } else if is_due and so_far.due.is_empty() {
      so_far.marks.push((day, :dropped))
    } else {
      continue
    }

    for gap in gaps.0..=gaps.1 { so_far.due.add(day + gap) }
  }

  so_far
}

// Swimming that mostly keeps to a range, and now and then slips, drifts or keeps exact time, which
// may be monthly.
pub fn loosely(edit rng: random.Rng, start: Day, size: Int) -> Model {
  var model = Model { tracked: ["swimming"] }, next = start, gap = 0
  shortest = [5, 6, 6, 7, 8, 8, 10, 13, 27, 27][rng.below(10)]
  (spread, slips) = (rng.between(1, shortest / 2), rng.between(3, 20))
  (skips, is_settling) = ([0, 0, 1, 3, 8][rng.below(5)], rng.below(4) == 0)
  for day in start..start + size * shortest {
    if rng.below(20) >= skips {
      model.jot(day, :line(if day == next { ["swimming"] } else { [] }))
    }

    if day < next { continue }
    if rng.below(slips) == 0 {
      gap = rng.between(1, 3 * shortest)
    } else if is_settling and shortest == 27 and day > start + 5 * shortest {
      gap = time.days_in_month(Date.from_day_number(day).year, Date.from_day_number(day).month)
    } else if not (is_settling and shortest <= gap <= shortest + spread and rng.below(3) > 0) {
      gap = shortest + rng.between(0, spread)
    }

    next += gap
  }

  model
}
