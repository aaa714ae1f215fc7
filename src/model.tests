// A plain model of the diary, written from NOTES.md. It knows which names went into each line, so
// it shares no logic with the chart.
import random
import time { Date }
import ./dates { Day }
import ./diary { Diary }

pub const names: List<Text> = ["swimming", "cake", "Mom", "book club", "tea"]

pub type Jotting =
  | line(named: List<Text>)
  | mend(name: Text, is_present: Bool)
  | answer(question: Text, reply: Text)

pub data Model { tracked: List<Text> = names, pages: Map<Day, List<Jotting>> = Map() }

pub fn Model.jot(edit self, day: Day, take jotting: Jotting) {
  @pages.get_or_insert(day, []).push(jotting)
}

pub fn Model.unpick(edit self, day: Day) {
  edit jottings = @pages.get(day) else return
  _ = jottings.pop()
  if jottings.is_empty() { _ = @pages.swap_remove(day) }
}

pub fn Model.is_written(self, day: Day) -> Bool { @pages.has(day) }

pub fn Model.has(self, name: Str, day: Day) -> Bool {
  var came = false
  for jotting in @pages.get(day) else return false {
    match jotting {
      :line(named) => if named.any(other => other == name) { came = true }
      :mend(other, is_present) => if other == name { came = is_present }
      :answer(_, _) => {}
    }
  }

  came
}

// Each line also denies a yarn, which must neither add it nor take it away.
pub fn line_naming(named: [Text]) -> Text {
  if named.is_empty() { "No tea." } else { "No tea, but {named.join(", ")}." }
}

pub fn Model.diary(self) -> Diary {
  var made = Diary.new()
  for name in @tracked { _ = made.track(name, []) }
  for day, jottings in @pages {
    for jotting in jottings {
      made.write(day, match jotting {
        :line(named) => :line(line_naming(named))
        :mend(name, is_present) => :mend(name, is_present)
        :answer(question, reply) => :answer(question, reply)
      })
    }
  }

  made
}

// From 1 for Monday to 7 for Sunday.
pub fn weekday_of(day: Day) -> Int { Date.from_day_number(day).weekday() }

// A day in late autumn or winter, so that a few months from it often have a new year or a leap day.
pub fn drawn_start(edit rng: random.Rng) -> Day {
  year = [1969, 1999, 2026, 2027, 2099][rng.below(5)]
  (Date.of(year, 10, 15) else panic("every year has one")).day_number() + rng.below(130)
}

// A diary of every name by dice. Days are skipped in runs, some of them long.
pub fn by_dice(edit rng: random.Rng, start: Day, size: Int) -> Model {
  var model = Model {}, is_skipping = false
  for day in start..start + size {
    if rng.below(if is_skipping { 3 } else { 8 }) == 0 { is_skipping = not is_skipping }
    if not is_skipping { model.jot(day, :line(names.filter(_ => rng.below(3) > 0))) }
  }

  model
}

// The names that each day has in it, in a life with one rhythm of each kind. All of them lapse now
// and then, and any name may come by chance.
pub fn habits(edit rng: random.Rng, start: Day, size: Int) -> Map<Day, List<Text>> {
  var roles: List<Text> = names, life = Map<Day, List<Text>>()
  rng.shuffle(edit roles)
  [repeating, weekly, leader, follower, ..] = roles else panic("there are five names")
  (period, lag) = (rng.between(1, 14), rng.between(1, 6))
  weekdays = rng.sample([1, 2, 3, 4, 5, 6, 7], rng.between(2, 6))
  for day in start..start + size {
    var usual = List<Text>()
    if (day - start) % period == 0 { usual.push(repeating) }
    if weekdays.has(weekday_of(day)) { usual.push(weekly) }
    if rng.below(5) == 0 { usual.push(leader) }
    if life.get(day - lag) is some(earlier) and earlier.has(leader) { usual.push(follower) }
    life[day] =
      names.filter(name => if usual.has(name) { rng.below(12) > 0 } else { rng.below(30) == 0 })
  }

  life
}
