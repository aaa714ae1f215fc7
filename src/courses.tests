// Follows a loose rhythm by NOTES.md's words, counting it all again each day, and checks that she
// agrees on every written day.
import random
import time
import ./helpers { swimming }
import ./model { Model }
import ./patterns { Pattern }
import ./reader
import ./rhythms

data Slow { first: Day, shortest: Int, longest: Int }

fn Slow.is_allowed(self) -> Bool {
  6 <= @shortest < @longest and @longest - @shortest <= @shortest / 2
}

fn Slow.reckon(self, diary: Model, today: Day) -> model.Reckoning {
  diary.reckon("swimming", (@shortest, @longest), @first, today)
}

// Whether each of its knitted, dropped or off-beat dates is knitted.
fn Slow.record(self, diary: Model, today: Day) -> List<Bool> {
  @reckon(diary, today).marks
    .filter(((_, mark)) => mark != :unknown)
    .map(((_, mark)) => mark == :knitted)
}

fn last_gaps(swims: [Day], count: Int) -> List<Int> {
  List.filled_by(count, back => swims[swims.size - 1 - back] - swims[swims.size - 2 - back])
}

fn slow_start(diary: Model, swims: [Day], today: Day) -> Slow? {
  [first, _, _, _, fifth] = swims.last_items(5) else return none
  gaps = last_gaps(swims, 4).sorted()
  slow = Slow { first, shortest: gaps[0], longest: gaps[3] }
  written = diary.pages.count((day, _) => first <= day <= fifth)
  is_found = slow.is_allowed() and written > fifth + 1 - first - written
  if is_found and not slow.record(diary, today).has(false) { slow } else { none }
}

fn Slow.after_swim(self, diary: Model, swims: [Day], today: Day) -> Slow {
  gap = last_gaps(swims, 1)[0]
  wider = Slow { ..self, shortest: min(@shortest, gap), longest: max(@longest, gap) }
  if not @reckon(diary, today - 1).due.has(today) and wider.is_allowed() { wider } else { self }
}

fn Slow.check(self, found: Pattern?, diary: Model, today: Day) {
  pattern = found else panic("she has lost {self}")
  expect pattern.rule is :loose(rule)
    and rule.range == Range { shortest: @shortest, longest: @longest }

  // She cites at least its last eight dates, and says of each what a count from its start does.
  whole = @reckon(diary, today)
  cited = model.Reckoning {
    ..whole,
    marks: whole.marks.filter(((day, _)) => day >= pattern.kept[0]),
  }

  expect pattern.kept == cited.days(:knitted) and pattern.dropped == cited.days(:dropped)
  expect pattern.unknown == cited.days(:unknown) and pattern.strays == cited.days(:off_beat)
  expect pattern.kept[0] == @first or cited.marks.size - pattern.unknown.size >= 8
}

// What she found on each written day.
fn history(diary: Model) -> List<(Day, Pattern?)> {
  var chart = Chart(diary.diary()), found = List<(Day, Pattern?)>()
  while chart.written_days.last() is some(day) {
    found.push((day, rhythms.find(chart, day).first()))
    chart = chart.without(day)
  }

  found.reversed()
}

test "a loose rhythm is found, widened, replaced and cast off just when the rules say" (seed: u64) {
  set_time_limit(120s)
  var rng = random.new(seed), standing: Slow? = none, swims = List<Day>()
  start = model.drawn_start(edit rng)
  diary = model.loosely(edit rng, start, 22)
  for (today, found) in history(diary) {
    came = diary.has("swimming", today)
    if came { swims.push(today) }
    is_exact = found is some(pattern) and pattern.rule is not :loose(_)
    if standing is some(held) {
      slow = if came { held.after_swim(diary, swims, today) } else { held }
      gaps = if came { last_gaps(swims, 5) } else { [] }
      is_monthly = came
        and reader.monthly_names(today)
          .any(name => swims.last_items(6).all(day => reader.monthly_names(day).has(name)))
      if came and gaps.all(gap => gap == gaps[0] and slow.shortest <= gap <= slow.longest) {
        expect found?.rule is some(:repeat(period, _)) and period == gaps[0]
      } else if is_monthly and gaps.any(gap => gap <= min(slow.longest, 31)) {
        expect found?.rule is some(:monthly(_))
      } else if slow.record(diary, today).last_items(8).count(is_knitted => not is_knitted) < 3 {
        slow.check(found, diary, today)
        standing = slow
        continue
      }
    }

    standing = if is_exact { none } else { slow_start(diary, swims, today) }
    if standing is some(slow) {
      slow.check(found, diary, today)
    } else {
      expect is_exact or found is none
    }
  }
}

test "no way of skipping days ends a loose rhythm that's kept, or drops a stitch in it" (
  seed: u64,
) {
  var rng = random.new(seed), diary = Model { tracked: ["swimming"] }
  (start, shortest) = (model.drawn_start(edit rng), rng.between(6, 16))
  longest = shortest + rng.between(1, shortest / 2)
  (way, stride) = (rng.below(3), rng.between(2, 30))
  var next = start, times = 0
  for day in start..start + rng.between(100, 900) {
    is_written = times < 5 or match way {
      0 => day % stride == 0
      1 => time.Date.from_day_number(day).day == stride
      else => rng.below(stride) < 2
    }

    if is_written {
      diary.jot(day, :line(if day == next { ["swimming"] } else { [] }))
    }

    if day < next { continue }

    // It never has the same gap for long, so it doesn't settle.
    next += [shortest, longest, shortest, longest].get(times % 6)
      else rng.between(shortest, longest)
    times += 1
  }

  chart = Chart(diary.diary())
  [pattern] = rhythms.find(chart, chart.horizon(start)) else panic("it's gone")
  expect pattern.rule is :loose(rule) and rule.range == Range { shortest, longest }
  expect pattern.dropped.is_empty() and pattern.strays.is_empty()
  expect pattern.kept.last() == chart.sightings[swimming].last()
}
