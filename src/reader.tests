// Reads what she prints as the diarist would, and checks it against the model. It works out the due
// dates from her words alone, and calls none of the program's code.
import time { Date }
import ./dates { Day }
import ./model { Mark, Model, weekday_of }

const months = ["Jan", "Feb", "Mar", "Apr", "May", "Jun", "Jul", "Aug", "Sep", "Oct", "Nov", "Dec"]
const weekdays = ["Monday", "Tuesday", "Wednesday", "Thursday", "Friday", "Saturday", "Sunday"]

table days_in(ordinal: Str) -> Int? {
  "other"    => 2
  "third"    => 3
  "fourth"   => 4
  "fifth"    => 5
  "sixth"    => 6
  "seventh"  => 7
  "eighth"   => 8
  "ninth"    => 9
  "tenth"    => 10
  "eleventh" => 11
  "twelfth"  => 12
  else       => none
}

// When her words say that a yarn comes.
pub type Beat =
  | every_so_many(days: Int)
  | on_weekdays(List<Int>)  // From 1 for Monday.
  | monthly(Text)           // Such as "15th", "last day" or "first Tuesday".
  | loosely(shortest: Int, longest: Int)
  | following(leader: Text, lag: Int)

pub data Mention {
  name: Text,
  beat: Beat,
  remark: Text,
  kept: List<Day>,
  named: List<Day> = [],  // The knitted dates that aren't summed up.
  named_strays: List<Day> = [],
  dropped: List<Day> = [],
  unknown: List<Day> = [],
  strays: List<Day> = [],
}

pub fn Mention.is_due(self, model: Model, day: Day) -> Bool {
  match @beat {
    :every_so_many(days) => (day - @kept[0]).floor_mod(days) == 0
    :on_weekdays(named) => named.has(weekday_of(day))
    :monthly(named) => monthly_names(day).has(named)
    :loosely(shortest, longest) =>
      model.reckon(@name, (shortest, longest), @kept[0], day - 1).due.has(day)
    :following(leader, lag) => model.has(leader, day - lag)
  }
}

fn Mention.marks(self, model: Model, today: Day) -> List<(Day, Mark)> {
  if @beat is :loosely(shortest, longest) {
    return model.reckon(@name, (shortest, longest), @kept[0], today).marks
  }

  var marks = List<(Day, Mark)>()
  for day in @kept[0]..=today {
    is_due = @is_due(model, day)
    if model.has(@name, day) {
      marks.push((day, if is_due { :knitted } else { :off_beat }))
    } else if is_due {
      marks.push((day, if model.is_written(day) { :dropped } else { :unknown }))
    }
  }

  marks
}

pub fn month_of(day: Day) -> Int {
  12 * Date.from_day_number(day).year + Date.from_day_number(day).month
}

// All that she may call this day of its month, in the order that she prefers.
pub fn monthly_names(day: Day) -> List<Text> {
  (found, weekday) = (Date.from_day_number(day), weekdays[weekday_of(day) - 1])
  is_last = month_of(day + 1) != month_of(day)
  var named = List<Text>()
  for nth in found.day..=if is_last and found.month == 2 { 30 } else { min(found.day, 30) } {
    ending = if nth / 10 == 1 { "th" } else { ["th", "st", "nd", "rd"].get(nth % 10) else "th" }
    named.push("{nth}{ending}")
  }

  if is_last { named.push("last day") }
  earlier = [7, 14, 21, 28].count(back => month_of(day - back) == month_of(day))
  if ["first", "second", "third", "fourth"].get(earlier) is some(nth) {
    named.push("{nth} {weekday}")
  }

  if month_of(day + 7) != month_of(day) { named.push("last {weekday}") }
  named
}

// The row has the leader of a date that was dropped, or a loose rhythm drops one after it.
fn Mention.leads_to_drop(self, day: Day) -> Bool {
  if @beat is :loosely(_, _) { return @dropped.any(dropped => dropped > day) }
  @beat is :following(_, lag) and @dropped.has(day + lag)
}

pub fn flat(text: Str) -> Text { text.words().list().join(" ") }

fn number(text: Str) -> Int { text.to_int() else panic("not a number: {text}") }

fn weekday_named(text: Str) -> Int {
  1 + (weekdays.find_where(name => name == text) else panic("not a weekday: {text}"))
}

// Reads "Feb 3", "Feb 3 2026" or "Wednesday, Feb 3".
pub fn date(text: Str, today: Day) -> Day {
  if text.cut_text(", ") is (weekday, some(rest)) {
    day = date(rest, today)
    expect weekday_of(day) == weekday_named(weekday)
    return day
  }

  words = text.words().list()
  month = months.find_where(name => name == words[0]) else panic("not a date: {text}")
  year = if words.size == 3 { number(words[2]) } else { Date.from_day_number(today).year }
  (Date.of(year, month + 1, number(words[1])) else panic("not a date: {text}")).day_number()
}

fn beat_of(timing: Str) -> Beat {
  if timing.cut_text(" after ") is (delay, some(leader)) {
    return :following(
      leader,
      if delay == "the day" { 1 } else { number(delay.trim_suffix(" days")) },
    )
  }

  if timing.strip_suffix(" of each month") is some(named) {
    return :monthly(named.trim_prefix("on the "))
  }

  match timing.trim_prefix("nearly ").trim_suffix(" that you write").words().list() {
    ["every", "day"] => :every_so_many(1)
    ["every", "weekday"] => :on_weekdays([1, 2, 3, 4, 5])
    ["every", count, "days"] => :every_so_many(number(count))
    ["every", shortest, "to", longest, "days"] => :loosely(number(shortest), number(longest))
    ["every", nth, "day"] => :every_so_many(days_in(nth) else panic("not an ordinal: {nth}"))
    ["every", "other", _] => :every_so_many(14)
    else => :on_weekdays(
      timing.trim_prefix("every ")
        .replace(" and ", ", ")
        .split_text(", ")
        .map(name => weekday_named(name))
    )
  }
}

// The items after a label, up to the next label.
fn items(said: Str, label: Str) -> List<Text> {
  var listed = said.cut_text(" {label}: ").1 else return []
  for later in [" dropped:", " unknown:", " also on:"] { listed = listed.cut_text(later).0 }
  listed.split_text(", ").map(item => "{item}")
}

// Spells out "Jan 1 to Jan 4". `lag` is how far back the leader's date must be, if one is due.
fn listed_days(listed: [Text], lag: Int?, today: Day) -> List<Day> {
  var days = List<Day>()
  for item in listed {
    (leading, following) = item.cut_text(" → ")
    expect following.map(text => date(text, today) - date(leading, today)) == lag
    (first, last) = (following else leading).cut_text(" to ")
    for day in date(first, today)..=date(last else first, today) { days.push(day) }
  }

  days
}

// Checks that the items give just these days, in order, and returns those that aren't summed up.
fn named_days(listed: [Text], days: [Day], lag: Int?, today: Day) -> List<Day> {
  var named = List<Day>(), left = days
  for item in listed {
    if item.cut_text(" dates between ") is (count, some(ends)) {
      expect number(count) > 6
      expect ends.split_text(" and ").map(end => date(end, today))
        == [left[0], left[number(count) - 1]]
      left = left[number(count)..]
    } else {
      given = listed_days([item], lag, today)
      expect given == left.first_items(given.size)
      left = left[given.size..]
      named.extend(given)
    }
  }

  expect left.is_empty()
  named
}

fn check_list_or_sum(listed: [Text], days: [Day], today: Day) {
  expect named_days(listed, days, none, today) == days or listed.size == 1
}

// Checks that a pattern's words and its four lists are just what the model gives, from the first
// date that she cites up to today.
pub fn checked_mention(block: Str, model: Model, today: Day) -> Mention {
  said = flat(block)
  (statement, some(remark)) =
    said.cut_text(" knitted: ").0.cut('.') else panic("no sentence: {said}")
  subject = statement.trim_prefix("I find ").trim_prefix("I had been finding ")
  name = model.tracked.first_where(name => subject.starts_with(name)) else panic("no yarn: {said}")
  timing = subject[name.size + 1..]
  beat = beat_of(timing)
  lag: Int? = if beat is :following(_, days) { days } else { none }
  knitted = items(said, "knitted")
  first = listed_days(knitted[..1], lag, today)[0]

  var mention = Mention { name, beat, remark: remark.trim(), kept: [first] }, kept = List<Day>()
  for (day, mark) in mention.marks(model, today) {
    match mark {
      :knitted => kept.push(day)
      :dropped => mention.dropped.push(day)
      :unknown => mention.unknown.push(day)
      :off_beat => mention.strays.push(day)
    }
  }

  mention.named = named_days(knitted, kept, lag, today)
  expect kept.size >= 3 and kept.last_items(3) == mention.named.last_items(3)
  expect mention.named == kept or kept.size > 20
  mention.kept = kept
  expect listed_days(items(said, "dropped"), lag, today) == mention.dropped
  check_list_or_sum(items(said, "unknown"), mention.unknown, today)
  if beat is :loosely(_, _) {
    mention.named_strays = named_days(items(said, "also on"), mention.strays, none, today)
  } else {
    check_list_or_sum(items(said, "also on"), mention.strays, today)
  }

  check_wording(mention, statement, timing, model)
  mention
}

fn check_wording(mention: Mention, statement: Str, timing: Str, model: Model) {
  (first, last) = (mention.kept[0], mention.kept[mention.kept.size - 1])
  expect statement.starts_with("I had been") == mention.dropped.any(day => day > last)
  if mention.beat == :every_so_many(1) {
    expect timing.starts_with("nearly") == mention.dropped.any(day => day < last)
    expect timing != "every day" or mention.unknown.is_empty()
  } else {
    expect mention.remark.starts_with("I know nothing of the days in between.") == model.pages.all(
      (day, _) => day < first or day > last or mention.kept.has(day) or mention.dropped.has(day)
    )
  }

  if timing.strip_prefix("every other ") is some(named) and named != "day" {
    expect weekday_of(first) == weekday_named(named)
  }
}

// Skipped days fit any rhythm, so the dates that she names have to show its spacing, each of its
// weekdays, adjoining months, or both ends of its range. A gap that showed a range may since have
// been parted by `late_row`.
pub fn check_shown(mention: Mention, late_row: Day? = none) {
  match mention.beat {
    :every_so_many(days) => expect mention.named.any(day => mention.named.has(day + days))
    :on_weekdays(named) =>
      expect named.all(weekday => mention.named.any(day => weekday_of(day) == weekday))
    :monthly(_) => expect mention.named.any(
      day => mention.named.any(other => month_of(other) == month_of(day) + 1)
    )
    :loosely(shortest, longest) => for gap in [shortest, longest] {
      named = mention.named + mention.named_strays
      expect named.any(
        day => named.has(day + gap)
          and (mention.kept + mention.strays).all(
            other => other <= day or other >= day + gap or other == late_row
          )
      )
    }
    :following(_, _) => {}
  }
}

// Checks one drawn row, such as "  Sat Feb 6   (·····VVVVV)  Mom".
pub fn check_row(line: Str, model: Model, day: Day, today: Day) {
  (label, some(rest)) = line.cut('(') else panic("not a row: {line}")
  (stitches, some(caption)) = rest.cut(')') else panic("not a row: {line}")
  expect weekdays[weekday_of(day) - 1].starts_with(label.trim()[..3])
  expect date(label.trim()[4..], today) == day
  drawn = stitches.char_list()
  if not model.is_written(day) {
    expect caption.trim() == "(unknown)" and drawn.all(stitch => stitch == '░')
    return
  }

  expect caption.trim() == model.tracked.filter(name => model.has(name, day)).join(", ")
  for at, stitch in drawn {
    lane = model.tracked.get(at * model.tracked.size / drawn.size)
    expect stitch == if lane is some(name) and model.has(name, day) { 'V' } else { '·' }
  }
}

// Checks all that a reply says of its row, and returns the patterns that it brings up. `blocks` are
// its paragraphs.
pub fn checked_reply(
  blocks: [Text],
  is_reworked: Bool,
  model: Model,
  day: Day,
  today: Day,
) -> List<Mention> {
  check_row(blocks[0], model, day, today)
  check_description(flat(blocks[1]), is_reworked, model, day, today)
  mentions = blocks[2..blocks.size - 1].map(block => checked_mention(block, model, today))
  for mention in mentions {
    // A mend that ends a rhythm may have taken away the very date that showed it.
    is_cast_off = mention.remark.contains("casting")
    var shown = copy mention
    if is_cast_off and model.pages[day].last() == :mend(mention.name, false) {
      shown.named.push(day)
    }

    check_shown(shown, if is_cast_off { day } else { none })
    check_remark(mention, model, day, today)
  }

  question = flat(blocks[blocks.size - 1])
  expect blocks.sum(block => block.count("?")) == 1 and question.ends_with("?")
  if mentions.first() is some(mention) {
    check_question(question, mention, model, day, today)
  } else {
    expect model.tracked.all(name => model.has(name, day) or not question.contains(name))
  }

  expect mentions.size <= 1
    or mentions.all(
      mention => mention.dropped.has(day)
        or mention.leads_to_drop(day)
        or mention.remark.contains("once too often")
        or mention.remark.contains("changes my count")
        or mention.remark.contains("widened")
        or mention.remark.contains("counted again")
    )
  mentions
}

fn check_description(said: Str, is_reworked: Bool, model: Model, day: Day, today: Day) {
  written = model.pages.keys().sorted()
  (row, some(row_date)) = said.cut('.').0.cut_text(", ") else panic("no date: {said}")
  expect row == "Row {(day - written[0] + 1).with_commas()}" and date(row_date, today) == day
  for name in model.tracked {
    is_first = written.first_where(other => model.has(name, other)) == day
    expect said.contains(" for {name}") == model.has(name, day)
    expect said.contains(" for {name} (its first row)") == is_first
  }

  later = written[written.size - 1] - day
  skipped = if written.last_where(other => other < day) is some(before) {
    day - before - 1
  } else {
    0
  }

  expect said.contains("the same row as before") == is_reworked
  expect said.contains("I went back {later.with_commas()} row") == (not is_reworked and later > 0)
  expect said.contains(
    if skipped == 1 {
      "The row before it is gray"
    } else {
      "The {skipped.with_commas()} rows before it are gray"
    }
  ) == (not is_reworked and later == 0 and skipped > 0)
}

// What she says of a pattern and the row has to agree with the pattern's dates.
fn check_remark(mention: Mention, model: Model, day: Day, today: Day) {
  (opening, settled) = mention.remark.cut_text("That settles it: a dropped stitch on ")
  if settled is some(named) {
    expect mention.beat is :loosely(_, _)
    expect date(named.trim_suffix("."), today) == mention.dropped.first_where(other => other > day)
  }

  match opening.trim_prefix("I know nothing of the days in between.").trim() {
    "" => {}
    "It was due in this row and isn't there: a dropped stitch." => expect mention.dropped.has(day)
    "This row drops one stitch too many, so I'm casting that rhythm off." =>
      expect mention.dropped.has(day) or mention.leads_to_drop(day)
    "This row has the first half of that, and the second didn't follow: a dropped stitch." =>
      expect mention.leads_to_drop(day)
    "That's another dropped stitch." => expect mention.dropped.has(day) and mention.dropped.size > 1
    "This row keeps to it." => expect mention.kept.has(day)
    "It's only three dates, so I hold it loosely." => expect mention.kept.size == 3
    "This row has it off the beat."
        | "This row has it off the beat once too often, so I'm casting that rhythm off." => {
      expect mention.strays.has(day)
      if mention.beat is :following(_, lag) { expect model.is_written(day - lag) }
    }
    "This row changes my count of the ones after it, so I'm casting that rhythm off." =>
      expect mention.beat is :loosely(_, _) and mention.kept[0] < day < today
    "This row makes a gap that I hadn't allowed for, so I've widened the range."
      | "This row parts a gap that I had been going by, so I've counted again." =>
        expect mention.beat is :loosely(_, _) and model.has(mention.name, day)
    "This row picks up the stitch that was dropped." => {
      previous = (mention.kept + mention.dropped).filter(due => due < day).max()
      expect mention.kept.has(day) and previous is some(due) and mention.dropped.has(due)
    }
    "This row has the first half of that." => expect mention.beat is :following(leader, lag)
      and model.has(leader, day)
      and day + lag > today
    remark => if remark.strip_prefix("By my count it's next due on ") is some(named) {
      next = date(named.trim_suffix("."), today)
      expect next > today and mention.is_due(model, next)
      expect every between in today..next { not mention.is_due(model, between) }
    } else if remark.strip_prefix("By my count it's next due between ") is some(named) {
      [start, end] = named.trim_suffix(".").split_text(" and ").map(text => date(text, today))
        else panic("not two dates: {named}")
      :loosely(shortest, longest) = mention.beat else panic("it isn't loose: {remark}")
      due = model.reckon(mention.name, (shortest, longest), mention.kept[0], today).due
      expect not mention.is_due(model, today) and due.keys().min() == start
      expect not due.has(end + 1) and every between in start..=end { due.has(between) }
    } else {
      expect remark.starts_with("It was due on a gray row")
      expect mention.unknown.has(date(remark.cut('"').1?.cut(':').0 else "", today))
    }
  }
}

// Her question is drawn from the pattern, so any other yarn or any date in it is the pattern's own.
pub fn check_question(question: Str, mention: Mention, model: Model, day: Day, today: Day) {
  expect question.contains(mention.name)
  for name in model.tracked {
    is_leader = mention.beat is :following(leader, _) and leader == name
    expect name == mention.name or is_leader or not question.contains(name)
  }

  // A question may only speak of the yarn's absence if the row or a dropped date shows it.
  absences = ["without", "the gap", "the place of", "and then no"]
  if absences.any(words => question.contains(words)) and not question.starts_with("If you") {
    expect not model.has(mention.name, day) or not mention.dropped.is_empty()
  }

  asked = question.trim_suffix("?")
  if asked.cut_text("since {mention.name} on ").1 is some(last) {
    expect date(last, today) == mention.kept.last()
  } else if asked.cut_text("this time from ").1 is some(previous) {
    expect date(previous, today) == mention.kept.last_where(kept => kept < day)
  } else if asked.strip_prefix("Do you remember whether ") is some(rest) {
    expect mention.unknown.has(date(rest.cut_text(" had ").0, today))
  }
}

// Checks each sentence that she says to /since, and that there's no other.
pub fn check_since(block: Str, name: Str, model: Model, today: Day) {
  var left = flat(block).trim_suffix(".").split_text(". ").map(sentence => "{sentence}")
  latest = model.pages.keys().filter(day => model.has(name, day)).max()
  if latest is none {
    expect left.remove(0) == "I haven't knitted {name} yet"
  } else {
    expect date(left.remove(0).trim_prefix("I last knitted {name} on "), today) == latest
  }

  runs = model.stretches(name)
  end = if model.is_written(today) { today } else { today - 1 }
  if runs.last() is some(run) and run.1 == end {
    check_stretch(left.remove(0), "You've gone # without {name}", run, today)
  }

  if runs.max_by(((first, last)) => (last - first, last)) is some(run) {
    check_stretch(left.remove(0), "Your longest stretch is #", run, today)
  }

  start = model.pages.keys().min() else panic("there are no rows")
  for first in [latest.map(day => day + 1) else start, start] {
    days = List.filled_by(today - first + 1, at => first + at)
    skipped = days.count(day => not model.is_written(day))
    if skipped == 0 { continue }
    clause = left.remove(0).trim_prefix("I only count days that you wrote, and ")
    span = clause.trim_suffix(if skipped == 1 { " is unknown" } else { " are unknown" })
    count = if days.size == 1 { "" } else { "{skipped} of the {days.size} from " }
    expect span.starts_with(count)
    check_ends(span.trim_prefix(count), (first, today), today)
    break
  }

  expect left.is_empty()
}

// `wording` has a # where the count of days goes.
fn check_stretch(sentence: Str, wording: Str, run: (Day, Day), today: Day) {
  (opening, some(ends)) = sentence.cut_text(": ") else panic("no dates: {sentence}")
  expect opening == wording.replace("#", (run.1 - run.0 + 1).with_noun("day"))
  check_ends(ends, run, today)
}

fn check_ends(said: Str, run: (Day, Day), today: Day) {
  ends: List<Day> = if run.0 == run.1 { [run.0] } else { [run.0, run.1] }
  expect said.split_text(" to ").map(text => date(text, today)) == ends
}
