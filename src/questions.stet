// The knitter's questions. A yarn may be a friend or a headache, so none assumes that it's welcome.
import ./chart { Chart }
import ./dates { Day }
import ./patterns { Pattern }
import ./topics { Topic }

pub fn pick(turn: Int, choices: [Text]) -> Text { choices[turn.floor_mod(choices.size)] }

pub fn about_topic(topic: Topic, chart: Chart, day: Day, today: Day, turn: Int) -> Text {
  pattern = topic.pattern
  name = chart.yarns[pattern.yarn].name
  when = if day == today { "today" } else { "that day" }

  // Going by the date alone, a rhythm of the wrong period would get the same question every time.
  is_on_beat = topic.occasion is :kept | :dropped
  mixed = if is_on_beat { turn - day + chart.sightings[pattern.yarn].size } else { turn }

  pick(mixed, match topic.occasion {
    :cast_off | :unraveled => [
      "What has grown into the space that {name} used to have?",
      "Was it time for that rhythm with {name} to end?",
      "Are you glad or sorry to see that rhythm with {name} come off the needles?",
    ]
    :dropped | :standing if not pattern.misses().is_empty() and pattern.misses() != [day] => [
      "Is your rhythm with {name} changing, or only resting?",
      "What do you make of the gap where I was expecting {name}?",
      "What has been different since {name} on {dates.short(pattern.last_kept(), today)}?",
    ]
    :dropped if topics.settled_date(pattern, day) is some(date) =>
      about_drop(pattern, chart, "on {dates.short(date, today)}")
    :dropped => about_drop(pattern, chart, when)
    :standing if pattern.dropped.has(day) => about_drop(pattern, chart, when)
    :standing | :kept => about_rhythm(pattern, chart, day, today)
    :picked_up => [
      "What brought {name} back?",
      "After the gap, how did it feel to have {name} {when}?",
    ]
    :unwitnessed => {
      due = topics.unwitnessed_date(pattern, chart, day) else panic("that's why it came up")
      ["Do you remember whether {dates.long(due, today)} had {name} in it?"]
    }
    :off_beat | :crowded_out => [
      "What brought {name} into a day when I wasn't expecting it?",
      "How is it different to have {name} off the usual beat?",
    ]
    :widened | :recounted => [
      "What moved {name} a little this time?",
      "How far could {name} drift and still feel like the same rhythm?",
    ]
    :leading => [
      "Can you feel {name} coming this time?",
      "What would it take for {name} not to follow this time?",
      "Shall I have the {chart.yarns[pattern.yarn].color.name} ready for {name}?",
    ]
  })
}

fn about_drop(pattern: Pattern, chart: Chart, when: Str) -> List<Text> {
  name = chart.yarns[pattern.yarn].name
  if pattern.rule is :after(leader, _) {
    return ["What was different this time, with {chart.yarns[leader].name} and then no {name}?"]
  }

  [
    "What took the place of {name} {when}?",
    "Was it a choice to go without {name} {when}, or did it just slip off the needle?",
    "Did you notice the gap where {name} would have been?",
  ]
}

fn about_rhythm(pattern: Pattern, chart: Chart, day: Day, today: Day) -> List<Text> {
  name = chart.yarns[pattern.yarn].name
  if pattern.rule is :after(yarn, _) {
    leader = chart.yarns[yarn].name
    return [
      "What happens between {leader} and {name} that doesn't get written down?",
      "Is there a thread from {leader} to {name}, or is something else pulling both?",
      "If you went a month without {leader}, what would become of {name}?",
      "Had you noticed {name} trailing after {leader}, before I laid the rows side by side?",
    ]
  }

  var asked: List<Text> = [
    "Who keeps the count for {name}: you, or something else?",
    "Where do you think your rhythm with {name} began?",
    "If you could move {name} to a different beat, what would it be?",
    "Who else would notice if your rhythm with {name} changed?",
  ]

  if chart.stitch(pattern.yarn, day) == :absent {
    asked.push("What do the days without {name} have that the others don't?")
  } else if pattern.kept.last_where(kept => kept < day) is some(previous) {
    asked.push("With {name}, what was different this time from {dates.short(previous, today)}?")
  }

  asked
}

// For when there's no pattern to ask about.
pub fn about_row(chart: Chart, day: Day, turn: Int) -> Text {
  names = chart.yarns_on(day).map(yarn => chart.yarns[yarn].name)
  pick(turn, match names {
    [] if chart.yarns.is_empty() => [
      "Who or what in that day deserves a color, if you were to /track it?",
    ]
    [] => [
      "What filled the day that I have no color for?",
      "Did it feel as plain from the inside as it looks in wool?",
      "What's one small thing from that day that you nearly didn't tell me?",
    ]
    [name] => [
      "What would the day have been without {name}?",
      "What led up to {name}?",
      "When do you expect I'll need the yarn for {name} again?",
      "What stayed with you afterward, from {name}?",
    ]
    else => [
      "Was it chance that put {names[0]} and {names[1]} in the same row?",
      "Which colored the day more, {names[0]} or {names[1]}?",
    ]
  })
}
