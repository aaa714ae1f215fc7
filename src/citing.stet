// Puts a pattern into words. `mention` is the only way to do so, and it always gives the dates.
import ./chart { Chart }
import ./dates { Day }
import ./monthly { Monthly }
import ./patterns { Pattern }
import ./prose

// Dates that neither support a pattern nor break it are summed up if there are more than this.
const most_listed = 6

// So are the knitted dates if there are more than this, but for a few at each end and those that
// show the rhythm.
const most_knitted = 20
const named_at_each_end = 3

const ordinals = [
  "other", "third", "fourth", "fifth", "sixth", "seventh", "eighth", "ninth", "tenth", "eleventh",
  "twelfth",
]

// `remark` is what she has to add, between the pattern and its dates.
pub fn mention(pattern: Pattern, remark: Str, chart: Chart, today: Day) -> Text {
  verb = if pattern.misses().is_empty() { "I find" } else { "I had been finding" }
  statement = "{verb} {chart.yarns[pattern.yarn].name} {timing(pattern, chart)}."
  caveat = if is_blind_between(pattern, chart) {
    "I know nothing of the days in between."
  } else {
    ""
  }

  [
    prose.paragraph("{statement} {caveat} {remark}"),
    listing("knitted", knitted_dates(pattern, today)),
    listing("dropped", due_dates(pattern, pattern.dropped, today)),
    listing("unknown", summed_up(pattern.unknown, today)),
    listing("also on", summed_up_except(pattern.showing_dates(), pattern.strays, today)),
  ]
    .filter(line => not line.is_empty())
    .join("\n")
}

fn timing(pattern: Pattern, chart: Chart) -> Text {
  match pattern.rule {
    :repeat(1, _) if pattern.dropped.size > pattern.misses().size =>
      "nearly every day that you write"
    :repeat(1, _) => if pattern.unknown.is_empty() {
      "every day"
    } else {
      "every day that you write"
    }
    :repeat(7, anchor) => "every {dates.weekday_name(dates.weekday(anchor))}"
    :repeat(14, anchor) => "every other {dates.weekday_name(dates.weekday(anchor))}"
    :repeat(period, _) => if ordinals.get(period - 2) is some(nth) {
      "every {nth} day"
    } else {
      "every {period} days"
    }
    :weekly([0, 1, 2, 3, 4]) => "every weekday"
    :weekly(weekdays) => "every {prose.series(weekdays.map(day => "{dates.weekday_name(day)}"))}"
    :monthly(kind) => "on the {day_of_month(kind)} of each month"
    :loose(rule) => "every {rule.range.shortest} to {rule.range.longest} days"
    :after(leader, 1) => "the day after {chart.yarns[leader].name}"
    :after(leader, lag) => "{lag} days after {chart.yarns[leader].name}"
  }
}

fn day_of_month(kind: Monthly) -> Text {
  match kind {
    :on_date(number) => "{number}{ordinal_ending(number)}"
    :last_day => "last day"
    :nth_weekday(nth, weekday) =>
      "{["first", "second", "third", "fourth"][nth - 1]} {dates.weekday_name(weekday)}"
    :last_weekday(weekday) => "last {dates.weekday_name(weekday)}"
  }
}

table ordinal_ending(number: monthly.DateInMonth) -> Str {
  1 or 21 => "st"
  2 or 22 => "nd"
  3 or 23 => "rd"
  else    => "th"
}

// True if only the due dates were written, so that the yarn may have come on all the others too.
fn is_blind_between(pattern: Pattern, chart: Chart) -> Bool {
  due = Set.of(pattern.kept + pattern.dropped)
  pattern.rule is not :repeat(1, _) and every day in pattern.kept[0]..pattern.last_kept() {
    not chart.is_written(day) or due.has(day)
  }
}

fn knitted_dates(pattern: Pattern, today: Day) -> List<Text> {
  kept = pattern.kept
  in_full = due_dates(pattern, kept, today)
  if in_full.size <= most_knitted or pattern.rule is :after(_, _) { return in_full }

  named = pattern.showing_dates()
    + kept.first_items(named_at_each_end)
    + kept.last_items(named_at_each_end)
  summed_up_except(named, kept, today)
}

fn summed_up_except(named: [Day], days: [Day], today: Day) -> List<Text> {
  days
    .chunks_by(day => named.has(day))
    .flat_map(part => if named.has(part[0]) { runs(part, today) } else { summed_up(part, today) })
}

// A follower's date is given with its leader's.
fn due_dates(pattern: Pattern, days: [Day], today: Day) -> List<Text> {
  :after(_, lag) = pattern.rule else return runs(days, today)
  days.map(day => "{dates.short(day - lag, today)} → {dates.short(day, today)}")
}

// Three or more days in a row are given by their ends.
fn runs(days: [Day], today: Day) -> List<Text> {
  var items = List<Text>(), start = 0
  while start < days.size {
    var end = start
    while days.get(end + 1) is some(next) and next == days[end] + 1 { end += 1 }
    if end - start >= 2 {
      items.push("{dates.short(days[start], today)} to {dates.short(days[end], today)}")
      start = end + 1
    } else {
      items.push(dates.short(days[start], today))
      start += 1
    }
  }

  items
}

fn summed_up(days: [Day], today: Day) -> List<Text> {
  items = runs(days, today)
  if items.size <= most_listed { return items }
  [
    "{days.size} dates between {dates.short(days[0], today)} and {dates.short(days[days.size - 1], today)}",
  ]
}

fn listing(label: Str, items: [Text]) -> Text {
  if items.is_empty() { return "" }
  var pieces = items.map(item => "{item},")
  _ = pieces[pieces.size - 1].pop()
  prose.fill(pieces, "  {label}: ", " ".repeat(label.size + 4))
}
