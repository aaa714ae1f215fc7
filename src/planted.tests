// Each diary here has a rhythm planted in it, so what she has to find and notice is known without
// asking `rhythms.find`. The other yarns come by dice.
import random
import ./chart { Chart }
import ./citing
import ./dates { Day }
import ./helpers
import ./knitter
import ./model { Model, names, weekday_of }
import ./reader { Beat, Mention }
import ./rhythms

// Writes a day with the planted names, and by dice any that aren't reserved for the planting.
fn write(edit diary: Model, edit rng: random.Rng, day: Day, planted: [Text], reserved: [Text]) {
  diary.jot(
    day,
    :line(planted + names.filter(name => not reserved.has(name) and rng.below(4) == 0)),
  )
}

fn listed(diary: Model, name: Str, today: Day) -> List<Mention> {
  chart = Chart(diary.diary())
  mentions = rhythms.find(chart, today)
    .filter(pattern => chart.yarns[pattern.yarn].name == name)
    .map(pattern => reader.checked_mention(citing.mention(pattern, "", chart, today), diary, today))
  for mention in mentions { reader.check_shown(mention) }
  mentions
}

// What she says of the planted rhythm when `day` has just been written. It was due `lag` days
// later.
fn noticed(diary: Model, name: Str, beat: Beat, day: Day, today: Day, lag: Int = 0) -> Mention {
  chart = Chart(diary.diary())
  reply = knitter.reply(chart, chart.without(day), day, today, 0, :plain)
  mentions = reply.observations.map(block => reader.checked_mention(block, diary, today))
  said = mentions.first_where(mention => mention.name == name and mention.beat == beat)
    else panic("she didn't notice {name}, {beat}: {reply.text()}")
  reader.check_question(reply.question, mentions[0], diary, day, today)
  expect said.dropped.has(day + lag)
  expect said.remark.contains("dropped stitch") or said.remark.contains("casting that rhythm off")
  said
}

// The rhythm is listed, skipping its next date drops nothing, and writing that date without it is
// noticed, on time or late.
fn check_break(diary: Model, name: Str, beat: Beat, due: Day, edit rng: random.Rng) {
  late = due + rng.between(1, 400)
  for today in [due, late] {
    said = listed(diary, name, today).first_where(mention => mention.beat == beat)
      else panic("she didn't find {name}, {beat}")
    expect said.dropped.is_empty() and said.unknown.has(due)
  }

  var broken = copy diary
  broken.jot(due, :line([]))
  for today in [due, late] {
    expect noticed(broken, name, beat, due, today).remark
      .ends_with("isn't there: a dropped stitch.")
  }
}

// She names the weekday of a repeat that's seven days apart.
fn repeat_from(start: Day, period: Int) -> Beat {
  if period == 7 { :on_weekdays([weekday_of(start)]) } else { :every_so_many(period) }
}

fn dates_for(period: Int) -> Int {
  if period == 1 { 5 } else if period == 2 { 4 } else { 3 }
}

// The first day from `start` on which a repeat can begin without its first dates being monthly too.
fn unmonthly(start: Day, period: Int) -> Day {
  var first = start
  while reader.monthly_names(first)
      .any(name => [1, 2].all(beats => reader.monthly_names(first + beats * period).has(name))) {
    first += 1
  }

  first
}

test "a repeat is found as soon as it has its dates, and its break is noticed" {
  period = each(1..=31)
  var rng = random.new(u64(period)), diary = Model {}
  (start, name) = (unmonthly(model.drawn_start(edit rng), period), names[period % names.size])
  last = start + (dates_for(period) - 1) * period
  for day in start..last {
    is_due = (day - start) % period == 0
    if is_due or rng.below(4) > 0 {
      write(edit diary, edit rng, day, if is_due { [name] } else { [] }, [name])
    }
  }

  expect listed(diary, name, last).is_empty()
  write(edit diary, edit rng, last, [name], [name])
  check_break(diary, name, repeat_from(start, period), last + period, edit rng)
}

test "a repeat outlasts skipped due dates, and its break is still noticed" (seed: u64) {
  var rng = random.new(seed), diary = Model {}
  (start, name) = (model.drawn_start(edit rng), names[rng.below(names.size)])
  period = rng.between(1, 9)
  wanted = rng.between(dates_for(period), 8)
  var day = start, written = 0
  while written < wanted {
    is_due = (day - start) % period == 0
    if (is_due and written < dates_for(period)) or rng.below(2) == 0 {
      write(edit diary, edit rng, day, if is_due { [name] } else { [] }, [name])
      written += Int(is_due)
    }

    day += 1
  }

  check_break(diary, name, repeat_from(start, period), day - 1 + period, edit rng)
}

test "a repeat outlasts extra dates since its last beat, and its break is still noticed" (
  seed: u64,
) {
  var rng = random.new(seed), diary = Model {}
  (drawn, name) = (model.drawn_start(edit rng), names[rng.below(names.size)])
  period = rng.between(5, 31)
  start = unmonthly(drawn, period)
  last = start + rng.between(3, 9) * period

  // They come in one run, which is too short to be a daily rhythm.
  size = rng.between(1, 4)
  first_extra = last + rng.between(1, period - size)
  for day in start..last + period {
    if (day - start) % period == 0 or first_extra <= day < first_extra + size {
      write(edit diary, edit rng, day, [name], [name])
    } else if rng.below(4) > 0 {
      write(edit diary, edit rng, day, [], [name])
    }
  }

  // If an extra date fits a finer beat whose other dates were skipped, that's a fair reading too.
  due = last + period
  own = listed(diary, name, due).first_where(mention => mention.beat is not :following(_, _))
  if own is some(finer) and finer.kept.any(day => day > last) {
    expect finer.kept.has(last) and finer.is_due(diary, due)
    diary.jot(due, :line([]))
    _ = noticed(diary, name, finer.beat, due, due)
  } else {
    check_break(diary, name, repeat_from(start, period), due, edit rng)
  }
}

test "any days of the week are found after three weeks, and a break on one is noticed" {
  bits = each(1..127)
  var rng = random.new(u64(bits)), diary = Model {}
  weekdays = [1, 2, 3, 4, 5, 6, 7].filter(weekday => (bits >> (weekday - 1)) % 2 == 1)
  (start, name) = (model.drawn_start(edit rng), names[bits % names.size])
  var due = start + 7 * rng.between(3, 5)

  // Six days a week begin as a daily rhythm, which stands until the next day off goes against it.
  while weekdays.size == 6 and weekdays.has(weekday_of(due - 1)) { due += 1 }
  for day in start..due {
    write(edit diary, edit rng, day, if weekdays.has(weekday_of(day)) { [name] } else { [] }, [
      name,
    ])
  }

  while not weekdays.has(weekday_of(due)) { due += 1 }
  check_break(diary, name, :on_weekdays(weekdays), due, edit rng)
}

test "a follower is found behind any leader at any delay, and its break is noticed" {
  (lag, leading, behind) = (each(1..=6), each(0..5), each(1..5))
  var rng = random.new(u64(100 * lag + 10 * leading + behind)), diary = Model {}
  (leader, name) = (names[leading], names[(leading + behind) % names.size])

  // The leader has no rhythm of its own, since no gap between its dates comes twice.
  start = model.drawn_start(edit rng)
  led = [0, 8, 21, 31, 48].map(offset => start + offset)
  due = led[4] + lag
  for day in start..due {
    planted: List<Text> = if led.has(day) {
      [leader]
    } else if led.has(day - lag) {
      [name]
    } else {
      []
    }

    if not planted.is_empty() or rng.below(5) > 0 {
      write(edit diary, edit rng, day, planted, [leader, name])
    }
  }

  check_break(diary, name, :following(leader, lag), due, edit rng)

  // The same break, when the leader's day is the last to be written.
  diary.jot(due, :line([]))
  _ = noticed(diary, name, :following(leader, lag), led[4], due + rng.below(400), lag)
}

test "each drop is noticed until the third in a row casts the rhythm off" (seed: u64) {
  var rng = random.new(seed), diary = Model {}
  (start, name) = (model.drawn_start(edit rng), names[rng.below(names.size)])
  period = rng.between(1, 9)
  var remarks = List<Text>(), day = start
  while remarks.size < 3 {
    is_due = (day - start) % period == 0
    is_held = day < start + 6 * period
    if is_held or rng.below(2) == 0 {
      write(edit diary, edit rng, day, if is_due and is_held { [name] } else { [] }, [name])
      if is_due and not is_held {
        remarks.push(noticed(diary, name, repeat_from(start, period), day, day).remark)
      }
    }

    day += 1
  }

  expect remarks == [
    "It was due in this row and isn't there: a dropped stitch.",
    "That's another dropped stitch.",
    "This row drops one stitch too many, so I'm casting that rhythm off.",
  ]
  expect listed(diary, name, day).all(mention => mention.beat is :following(_, _))
}

// A rhythm of swimming, whose diary is written up to the day before `next`.
data Planting { diary: Model, beat: Beat, start: Day, next: Day }

fn Planting.is_due(self, day: Day) -> Bool {
  Mention { name: "swimming", beat: @beat, remark: "", kept: [@start] }.is_due(@diary, day)
}

fn Planting.next_due(self) -> Day {
  var day = @next
  while not @is_due(day) { day += 1 }
  day
}

fn Planting.jot(edit self, day: Day, came: Bool) {
  @diary.jot(day, :line(if came { ["swimming"] } else { [] }))
  @next = day + 1
}

// Writes on for up to two years, and never against the rhythm. Some weekdays are always skipped, or
// all but every so many days are, or most days by dice.
fn Planting.write_in_part(edit self, edit rng: random.Rng) {
  (way, stride, one_in) = (rng.below(3), rng.between(2, 24), rng.between(2, 9))
  weekdays = rng.sample([1, 2, 3, 4, 5, 6, 7], rng.between(1, 6))
  for day in @next..@next + rng.below(730) {
    is_written = match way {
      0 => weekdays.has(weekday_of(day))
      1 => (day - @start) % stride == 0
      else => rng.below(one_in) == 0
    }

    if is_written { @jot(day, came: @is_due(day)) }
  }
}

fn Planting.own_rhythm(self) -> Mention? { listed(@diary, "swimming", @next).first() }

// Any repeat, days of the week or day of the month, written out in full and then only in part.
fn half_written(edit rng: random.Rng) -> Planting {
  (start, period) = (model.drawn_start(edit rng), rng.between(1, 12))
  weekdays = rng.sample([1, 2, 3, 4, 5, 6, 7], rng.between(2, 6)).sorted()
  monthly = reader.monthly_names(start)
  (beat, cycle) = match rng.below(3) {
    0 => (repeat_from(start, period), period)
    1 => (Beat.on_weekdays(weekdays), 7)
    else => (Beat.monthly(monthly[rng.below(monthly.size)]), 61)
  }

  var planting = Planting { diary: Model { tracked: ["swimming"] }, beat, start, next: start }
  for day in start..start + 6 * cycle { planting.jot(day, came: planting.is_due(day)) }
  planting.write_in_part(edit rng)
  planting
}

test "any day of the month is found by its sixth date, from any month on" {
  (number, month) = (each(1..=31), each(0, 1, 5, 11))
  for named in reader.monthly_names(helpers.jan(number)) {
    start = helpers.jan(1 + 31 * month)
    beat = Beat.monthly(named)
    var planting = Planting { diary: Model { tracked: ["swimming"] }, beat, start, next: start }
    var times = 0
    while times < 6 {
      times += Int(planting.is_due(planting.next))
      planting.jot(planting.next, came: planting.is_due(planting.next))
    }

    expect planting.own_rhythm() is some(said) and said.beat == beat and said.kept.size == 6
  }
}

test "a rhythm outlasts any skipping, with the dates that show it, and its break is noticed" (
  seed: u64,
) {
  var rng = random.new(seed)
  planting = half_written(edit rng)
  check_break(planting.diary, "swimming", planting.beat, planting.next_due(), edit rng)
}

test "a rhythm that skipped days hide is cast off at its third drop, and no part of it is left" (
  seed: u64,
) {
  var rng = random.new(seed)
  var planting = half_written(edit rng)
  for remark in ["a dropped stitch.", "another dropped stitch.", "casting that rhythm off."] {
    due = planting.next_due()
    planting.jot(due, came: false)
    expect noticed(planting.diary, "swimming", planting.beat, due, due).remark.ends_with(remark)
  }

  // Some of its beats may still be a rhythm, if none of the drops was among them. A spacing like 61
  // days strays from a monthly rhythm's beats, so it may have dropped a stitch on some other day.
  rest = planting.own_rhythm() else return
  expect rest.dropped.all(day => planting.beat is :monthly(_) and not planting.is_due(day))
}

test "a rhythm that skipped days hide outlasts a slip now and then" (seed: u64) {
  var rng = random.new(seed)
  var planting = half_written(edit rng)
  for _ in 0..3 {
    slip = if rng.below(2) == 0 { planting.next_due() } else { planting.next }
    planting.jot(slip, came: not planting.is_due(slip))
    said = planting.own_rhythm() else panic("one slip ended {planting.beat}")
    expect said.beat == planting.beat and (said.dropped + said.strays).has(slip)

    // Only every other beat is written until the slip is long past.
    for _ in 0..24 {
      planting.next = planting.next_due() + 1
      planting.jot(planting.next_due(), came: true)
    }
  }
}

test "whatever rhythm she finds in any diary stands while the later dates agree with it" (
  seed: u64,
) {
  var rng = random.new(seed), diary = Model { tracked: ["swimming"] }
  start = model.drawn_start(edit rng)
  for day, named in model.habits(edit rng, start, 90) {
    if rng.below(5) == 0 { continue }
    diary.jot(day, :line(named))
    shown = listed(diary, "swimming", day).first() else continue
    var planting = Planting { diary, beat: shown.beat, start: shown.kept[0], next: day + 1 }

    // Coming on its first due day each time would make a loose rhythm exact, as a sixth evenly
    // spaced date does. courses.tests follows those for longer.
    is_loose = shown.beat is :loosely(_, _)
    if rng.below(12) == 0 and not is_loose {
      planting.write_in_part(edit rng)
    } else {
      planting.jot(day + 1, came: planting.is_due(day + 1))
    }

    gaps = dates.gaps(Chart(planting.diary.diary()).sightings[0].last_items(6))
    if is_loose and gaps.size == 5 and gaps.min() == gaps.max() { continue }
    expect planting.own_rhythm() is some(later)
      and later.beat == shown.beat
      and planting.is_due(later.kept[0])
  }
}
