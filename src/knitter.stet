// The knitter's reply to an entry.
import ./chart { Chart }
import ./citing
import ./dates { Day }
import ./patterns { Rule }
import ./picture { Ink }
import ./prose { paragraph }
import ./questions
import ./topics { Topic }

pub data Reply { row: Text, observations: List<Text>, question: Text }

// The scarf reaches the next of these every so many rows.
const rows_per_landmark = 30

const landmarks = [
  "the curb",
  "the mailbox, and been taken for a parcel",
  "the bus stop, where people are standing in line behind it",
  "the baker's step, and smells of rye",
  "the corner, and turned it without asking",
  "the park, where a wren is helping itself",
  "the bridge",
  "somewhere I've never been, and came back damp",
]

// `before` is the chart just before this entry or mend, when the date's page had `earlier_notes`.
pub fn reply(
  chart: Chart,
  before: Chart,
  day: Day,
  today: Day,
  earlier_notes: Size,
  ink: Ink,
) -> Reply {
  // This varies her wording from day to day, and between a day's entries.
  turn = day + Int(earlier_notes > 0) * (1 + earlier_notes / 2)
  chosen = topics.choose(chart, before, day, today, turn)
  Reply {
    row: "{picture.row(chart, day, today, ink)}\n\n{describe(chart, day, today, earlier_notes > 0)}",
    observations: chosen.map(
      topic => citing.mention(topic.pattern, remark(topic, chart, day, today), chart, today)
    ),
    question: if chosen.first() is some(topic) {
      questions.about_topic(topic, chart, day, today, turn)
    } else {
      questions.about_row(chart, day, turn)
    },
  }
}

pub fn Reply.text(self) -> Text {
  ([@row] + @observations + [paragraph(@question)]).join("\n\n")
}

fn describe(chart: Chart, day: Day, today: Day, is_reworked: Bool) -> Text {
  number = chart.row_number(day)
  var said: List<Text> = [
    "Row {number.with_commas()}, {dates.long(day, today)}.",
    colors(chart, day),
  ]
  later_rows = chart.written_days[chart.written_days.size - 1] - day
  if is_reworked {
    said.push("It's the same row as before, with this worked into it.")
  } else if later_rows > 0 {
    said.push("I went back {later_rows.with_noun("row", "rows")} to put it in its own place.")
  } else {
    said.append(gray_rows(chart, day) + far_end(number))
  }

  paragraph(said.join(" "))
}

fn colors(chart: Chart, day: Day) -> Text {
  strands = chart.yarns_on(day).map(index => {
    debut = if chart.sightings[index][0] == day { " (its first row)" } else { "" }
    "{chart.yarns[index].color.name} for {chart.yarns[index].name}{debut}"
  })

  questions.pick(day, match strands {
    [] => [
      "Plain oatmeal wool from edge to edge.",
      "No colors in it, just the undyed wool that holds the rest together.",
      "A plain row, soft and even.",
    ]
    [only] => [
      "One stripe of {only}, on oatmeal.",
      "Mostly undyed wool, with a bar of {only}.",
      "I carried {only} across it, and nothing else.",
    ]
    [first, second] => [
      "I twisted {first} together with {second}.",
      "It has {first}, shoulder to shoulder with {second}.",
      "Two strands: {first}, crossed by {second}.",
    ]
    else => [
      "A crowded one, with {prose.series(strands)}.",
      "I needed my teeth to hold all the ends: {prose.series(strands)}.",
    ]
  })
}

fn gray_rows(chart: Chart, day: Day) -> List<Text> {
  skipped = day - (chart.written_before(day) else return []) - 1
  match skipped {
    0 => []
    1 => ["The row before it is gray, which only means that I don't know."]
    else => [
      "The {skipped.with_commas()} rows before it are gray, which only means that I don't know.",
    ]
  }
}

fn far_end(row_number: Int) -> List<Text> {
  if row_number % rows_per_landmark != 0 { return [] }
  ["The far end has reached {landmarks[(row_number / rows_per_landmark - 1) % landmarks.size]}."]
}

fn remark(topic: Topic, chart: Chart, day: Day, today: Day) -> Text {
  pattern = topic.pattern
  settled = if topics.settled_date(pattern, day) is some(date) {
    "That settles it: a dropped stitch on {dates.long(date, today)}."
  } else {
    ""
  }

  match topic.occasion {
    :cast_off => "This row drops one stitch too many, so I'm casting that rhythm off."
    :dropped if not settled.is_empty() => settled
    :dropped if not pattern.dropped.has(day) =>
      "This row has the first half of that, and the second didn't follow: a dropped stitch."
    :dropped if pattern.misses().size > 1 => "That's another dropped stitch."
    :dropped => "It was due in this row and isn't there: a dropped stitch."
    :crowded_out => "This row has it off the beat once too often, so I'm casting that rhythm off."
    :unraveled => "This row changes my count of the ones after it, so I'm casting that rhythm off."
    :widened =>
      "This row makes a gap that I hadn't allowed for, so I've widened the range. {settled}"
    :recounted => "This row parts a gap that I had been going by, so I've counted again. {settled}"
    :picked_up => "This row picks up the stitch that was dropped."
    :unwitnessed => {
      due = topics.unwitnessed_date(pattern, chart, day) else panic("that's why it came up")
      "It was due on a gray row, which I count neither way. If you remember, begin a line with "
        + "\"{dates.short(due, today)}:\"."
    }
    :off_beat => "This row has it off the beat."
    :kept if pattern.kept.size == patterns.fewest_dates =>
      "It's only three dates, so I hold it loosely."
    :kept => "This row keeps to it."
    :leading => "This row has the first half of that."
    :standing => if next_due(pattern.rule, chart, today) is some(when) {
      "By my count it's next due {when}."
    } else {
      ""
    }
  }
}

// She doesn't say on a day when it's due.
fn next_due(rule: Rule, chart: Chart, today: Day) -> Text? {
  if rule.is_due(chart, today) { return none }
  next = match rule {
    :repeat(period, anchor) => try Day.of(today + (anchor - today).floor_mod(period))
    :monthly(kind) => try kind.next_after(today)
    :loose(loose) => {
      (start, end) = try loose.next_run(chart, today)
      return "between {dates.long(start, today)} and {dates.long(end, today)}"
    }
    :weekly(_) | :after(_, _) => return none
  }

  "on {dates.long(next, today)}"
}
