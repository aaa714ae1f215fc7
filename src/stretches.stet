// How long it has been since a yarn came, and the longest that the diarist has gone without it.
import ./chart { Chart }
import ./dates { Day }
import ./prose

// A run of days that are written without a yarn. A skipped day may have had it, so it's in none.
pub data Stretch { first: Day, last: Day }

pub fn Stretch.days(self) -> Int { @last - @first + 1 }

pub data Absences { latest_date: Day?, present: Stretch?, longest: Stretch? }

spec fn is_without(run: Stretch, chart: Chart, yarn: Int) -> Bool {
  run.first <= run.last and every day: Day {
    if run.first <= day <= run.last { chart.stitch(yarn, day) == :absent }
  }
}

// It's the whole of the stretch that ends on `last`, if there's one.
spec fn is_present(found: Stretch?, chart: Chart, yarn: Int, last: Int) -> Bool {
  eve = if found is some(run) { run.first - 1 } else { last }
  (if found is some(run) { is_without(run, chart, yarn) and run.last == last })
    and every day: Day { day != eve or chart.stitch(yarn, day) != :absent }
}

// No stretch up to `last` is longer, or as long and later.
spec fn is_longest(found: Stretch?, chart: Chart, yarn: Int, last: Int) -> Bool {
  (if found is some(run) { is_without(run, chart, yarn) and run.last <= last })
    and every other: Stretch {
      if is_without(other, chart, yarn) and other.last <= last {
        found is some(run)
          and (other.last - other.first, other.last) <= (run.last - run.first, run.last)
      }
    }
}

pub fn measure(chart: Chart, yarn: Size, today: Day) -> Absences {
  // The date is that of the latest row with the yarn.
  claim if result.latest_date is some(latest) { chart.stitch(yarn, latest) == :present }
  claim every day: Day {
    if chart.stitch(yarn, day) == :present { result.latest_date is some(latest) and day <= latest }
  }

  claim is_present(result.present, chart, yarn, last_counted(chart, result.latest_date, today))
  claim is_longest(result.longest, chart, yarn, last_counted(chart, result.latest_date, today))

  // She never credits the diarist with a day that had the yarn, or that may have.
  claim every day: Day {
    if [result.present, result.longest].any(
      found => found is some(run) and run.first <= day <= run.last
    ) {
      chart.is_written(day) and not chart.sightings[yarn].has(day)
    }
  }

  // With no day skipped since the yarn came, the present stretch is all of them through today.
  claim if result.latest_date is some(latest) and latest < today and every day: Day {
    if latest < day <= today { chart.is_written(day) }
  } {
    result.present is some(run) and run.first == latest + 1 and run.last == today
  }

  latest_date = chart.sightings[yarn].last()
  start = chart.written_days.first() else today
  var present: Stretch? = none, longest: Stretch? = none
  for day in start..last_counted(chart, latest_date, today) + 1 {
    invariant is_present(present, chart, yarn, day - 1)
    invariant is_longest(longest, chart, yarn, day - 1)

    if chart.stitch(yarn, day) != :absent {
      present = none
      continue
    }

    run = Stretch { first: present?.first else day, last: day }
    prove is_present(run, chart, yarn, day)
    proof reaches_furthest_back(run, chart, yarn)
    present = run
    if longest is not some(record) or run.days() >= record.days() { longest = run }
  }

  prove if present is some(run) and latest_date is some(latest) and latest < run.first {
    chart.stitch(yarn, run.first - 1) != :absent
  }

  Absences { latest_date, present, longest }
}

// A stretch that began earlier would have the day before this one.
proof fn reaches_furthest_back(run: Stretch, chart: Chart, yarn: Size) {
  require is_present(run, chart, yarn, run.last)
  claim every other: Stretch {
    if is_without(other, chart, yarn) and other.last == run.last { run.first <= other.first }
  }

  if Day.of(run.first - 1) is some(eve) { prove chart.stitch(yarn, eve) != :absent }
}

// Today may yet be written, so it doesn't end a stretch as a skipped day does. The yarn's latest
// date is only after today if the clock has gone back.
fn last_counted(chart: Chart, latest_date: Day?, today: Day) -> Int {
  last = if chart.is_written(today) { today } else { today - 1 }
  max(last, latest_date else last)
}

// What she says to /since, in a diary that has rows.
pub fn tell(chart: Chart, yarn: Size, today: Day) -> Text {
  name = chart.yarns[yarn].name
  found = measure(chart, yarn, today)
  var lines: List<Text> = [
    if found.latest_date is some(day) {
      "I last knitted {name} on {dates.long(day, today)}."
    } else {
      "I haven't knitted {name} yet."
    },
  ]
  if found.present is some(run) {
    lines.push("You've gone {run.days().with_noun("day")} without {name}: {run.ends(today)}.")
  }

  if found.longest is some(run) {
    lines.push("Your longest stretch is {run.days().with_noun("day")}: {run.ends(today)}.")
  }

  // Skipped days since the yarn came matter most, but earlier ones may hide a longer stretch.
  eve = chart.written_days[0] - 1
  unknown =
    unknown_after(found.latest_date else eve, chart, today) else unknown_after(eve, chart, today)
  if unknown is some(clause) {
    lines.push("I only count days that you wrote, and {clause}.")
  }

  lines.map(line => prose.paragraph(line)).join("\n")
}

fn Stretch.ends(self, today: Day) -> Text {
  if @first == @last { return dates.short(@first, today) }
  "{dates.short(@first, today)} to {dates.short(@last, today)}"
}

// Says how many of the days after this one, through today, are unknown, if any are.
fn unknown_after(day: Int, chart: Chart, today: Day) -> Text? {
  days = today - day
  unknown = days - chart.written_days.count(written => day < written <= today)
  if unknown <= 0 { return none }
  (first, last) = (dates.short(day + 1, today), dates.short(today, today))
  if days == 1 { return "{last} is unknown" }
  verb = if unknown == 1 { "is" } else { "are" }
  "{unknown.with_commas()} of the {days.with_commas()} from {first} to {last} {verb} unknown"
}
