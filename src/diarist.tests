// A diarist uses the whole program at random, and checks all that she says against the model.
import json
import random
import server/scenarios { read_file, run_command, write_file }
import ./dates { Day }
import ./diary { Diary }
import ./helpers
import ./main { chat, iso, with_tool }
import ./model { Model, names }
import ./reader { Mention }

// Someone who uses every command, with a model of what their diary should hold.
type Diarist { model: Model, today: Day }

// The paragraphs that she prints in a sitting, without her greeting and her hint.
fn Diarist.sit(self, typed: Str) -> List<Text> {
  ran = run_command("diary --today {iso(@today)}", input: typed)
  expect ran.exit_code == 0 and ran.stderr == ""
  blocks = ran.stdout.trim_end().split_text("\n\n").map(block => "{block}")
  blocks[1..].filter(block => not block.starts_with("(To answer"))
}

fn Diarist.patterns(self) -> List<Mention> {
  @sit("/patterns")
    .filter(block => not block.starts_with("No rhythm is showing"))
    .map(block => reader.checked_mention(block, @model, @today))
}

fn Diarist.has_rhythm(self, mentions: [Mention], rhythm: Mention) -> Bool {
  mentions.any(
    other => other.name == rhythm.name
      and other.beat == rhythm.beat
      and (rhythm.beat is not :every_so_many(_) or other.is_due(@model, rhythm.kept[0]))
  )
}

// What she casts off was `listed` before the entry or mend, and isn't now. She brings up each
// listed rhythm that has lost a stitch, if enough of its dates come before that one to show it.
fn Diarist.check_cast_offs(self, mentions: [Mention], listed: [Mention], day: Day) {
  for at, said in mentions {
    expect not @has_rhythm(mentions[..at], said)
    if said.remark.contains("casting") {
      expect @has_rhythm(listed, said) and not @has_rhythm(@patterns(), said)
    }
  }

  for rhythm in listed {
    if rhythm.beat is :loosely(_, _) or @model.has(rhythm.name, day) { continue }
    if rhythm.kept.find(day) is some(earlier) and earlier >= 3 {
      expect @has_rhythm(mentions, rhythm)
    }
  }
}

fn Diarist.enter(edit self, day: Day, named: [Text], answers: Bool) {
  (listed, is_reworked) = (@patterns(), @model.is_written(day))
  heading = if day == @today { "" } else { "{iso(day)}: " }
  var said = @sit(
    "{heading}{model.line_naming(named)}{if answers { "\n/answer Tea and cake." } else { "" }}"
  )
  if answers {
    expect said.pop() is some(nod) and nod.starts_with("She nods")
  }

  @model.jot(day, :line(copy named))
  mentions = reader.checked_reply(said, is_reworked, @model, day, @today)
  @check_cast_offs(mentions, listed, day)
  for rhythm in listed {
    if not rhythm.unknown.has(day) or named.has(rhythm.name) { continue }

    // A loose rhythm drops its stitch on the last due day, which may be a later one or none yet.
    dropped: List<Day> = if rhythm.beat is :loosely(shortest, longest) {
      @model.reckon(rhythm.name, (shortest, longest), rhythm.kept[0], @today)
        .days(:dropped)
        .filter(date => not rhythm.dropped.has(date))
    } else {
      [day]
    }

    for date in dropped {
      expect mentions.any(
        other => other.name == rhythm.name and other.beat == rhythm.beat and other.dropped.has(date)
      )
    }
  }

  if answers {
    @model.jot(day, :answer(reader.flat(said[said.size - 1]), "Tea and cake."))
  }
}

fn Diarist.mend(edit self, day: Day, name: Str, is_present: Bool) {
  listed = @patterns()
  said = @sit("/mend {iso(day)}: {if is_present { "" } else { "no " }}{name.upper_ascii()}")
  if not @model.tracked.any(other => other == name) {
    expect said[0].starts_with("I have no yarn")
  } else if not @model.is_written(day) {
    expect said[0].starts_with("Nothing is written")
  } else {
    @model.jot(day, :mend(name, is_present))
    @check_cast_offs(reader.checked_reply(said, true, @model, day, @today), listed, day)
  }
}

fn Diarist.unpick(edit self, day: Day) {
  expect @sit("/unpick {iso(day)}")[0].starts_with("I've unpicked") == @model.is_written(day)
  @model.unpick(day)
}

// Tracks the name if it's put away, and otherwise puts it away.
fn Diarist.change_yarn(edit self, name: Str) {
  if @model.tracked.find_where(other => other == name) is some(at) {
    _ = @sit("/untrack {name}")
    @model.tracked.remove(at)
  } else {
    _ = @sit("/track {name}")
    @model.tracked.push(name)
  }
}

fn Diarist.check_file(self) {
  saved = json.decode_saved<Diary>(read_file("diary") else panic("there's no file"))
  expect saved.pages == @model.diary().pages
    and saved.yarns.map(yarn => yarn.name) == @model.tracked
}

fn Diarist.check_since(self, name: Str) {
  [said] = @sit("/since {name}") else panic("it isn't one paragraph")
  if @model.tracked.any(other => other == name) {
    reader.check_since(said, name, @model, @today)
  } else {
    expect said.starts_with("I have no yarn")
  }
}

fn Diarist.check_scarf(self) {
  written = @model.pages.keys().sorted()
  rows = @sit("/scarf all")[0].lines()
  expect rows.size == written[written.size - 1] - written[0] + 1
  for at, row in rows { reader.check_row(row, @model, written[0] + at, @today) }
}

// What's typed for a mark of `helpers.unsteady_days`, and the yarns that it names.
table entry_for(mark: u8) -> (Str, List<Text>) {
  's'  => ("Swam.", ["swimming"])
  'c'  => ("Cake.", ["cake"])
  'b'  => ("Swam for cake.", ["swimming", "cake"])
  else => ("No cake.", [])
}

test "every date that she prints is true of the entries so far, in whatever order they come" (
  seed: u64,
) with scenarios {
  days = helpers.unsteady_days(seed).first_bytes(40)
  var order = List.filled_by(days.size, i => i).filter(index => days[index] != '_')
  var rng = random.new(seed)
  for _ in 0..6 { order.swap(rng.below(order.size), rng.below(order.size)) }

  var diarist = Diarist { model: Model { tracked: ["swimming", "cake"] }, today: helpers.jan(60) }
  entries = order.map(index => "{iso(helpers.jan(index + 1))}: {entry_for(days[index]).0}")
  with_tool(() => {
    _ = chat("/track swimming, cake")
    var said = diarist.sit(entries.join("\n"))
    for index in order {
      day = helpers.jan(index + 1)
      diarist.model.jot(day, :line(entry_for(days[index]).1))
      question = said.find_where(block => block.contains("?")) else panic("she didn't reply")
      _ = reader.checked_reply(said[..=question], false, diarist.model, day, diarist.today)
      said.remove_range(0, question + 1)
    }

    expect said.is_empty()
  })
}

test "through entries, mends, answers and changes of yarn, all that she says and saves is true" (
  seed: u64,
) with scenarios {
  set_time_limit(120s)
  var rng = random.new(seed)
  start = model.drawn_start(edit rng)
  life = model.habits(edit rng, start, 300)
  var diarist = Diarist { model: Model {}, today: start + rng.between(20, 70) }
  for day in start..diarist.today {
    if rng.below(6) > 0 { diarist.model.jot(day, :line(life[day])) }
  }

  with_tool(() => {
    write_file("diary", json.encode(diarist.model.diary()))
    for _ in 0..16 {
      (recent, name) = (diarist.today - rng.below(12), names[rng.below(names.size)])
      match rng.below(12) {
        0..=4 => {
          diarist.today += [1, 1, 1, 2, 3, 9][rng.below(6)]
          diarist.enter(diarist.today, life[diarist.today], answers: rng.below(3) == 0)
        }
        5 => diarist.enter(recent, [name], answers: rng.below(3) == 0)
        6 => diarist.enter(diarist.today - rng.below(500), [], answers: false)
        7 | 8 => diarist.mend(recent, name, is_present: rng.below(2) == 0)
        9 => diarist.unpick(recent)
        else => diarist.change_yarn(name)
      }

      diarist.check_since(name)
      diarist.check_file()
    }

    _ = diarist.patterns()
    diarist.check_scarf()
  })
}

test "whatever is added to an old row, she only casts off what was standing" (seed: u64)
    with scenarios {
  set_time_limit(120s)
  var rng = random.new(seed), diary = Model {}
  start = model.drawn_start(edit rng)
  if rng.below(3) == 0 {
    diary = model.loosely(edit rng, start, rng.between(6, 10))
  } else {
    for day, named in model.habits(edit rng, start, rng.between(20, 70)) {
      if rng.below(8) > 0 { diary.jot(day, :line(named)) }
    }
  }

  written = diary.pages.keys()
  var diarist = Diarist { model: diary, today: written[written.size - 1] }
  with_tool(() => {
    write_file("diary", json.encode(diary.diary()))
    for _ in 0..8 {
      name = diary.tracked[rng.below(diary.tracked.size)]
      day = written[rng.below(written.size)]
      match rng.below(3) {
        0 => diarist.enter(day, [name], answers: false)
        1 => diarist.enter(day, [], answers: false)
        else => {
          came = rng.choice(written.filter(date => diarist.model.has(name, date))) else continue
          diarist.mend(came, name, is_present: false)
          diarist.enter(came, [], answers: false)
        }
      }
    }
  })
}
