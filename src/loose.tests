import random
import ./helpers { chart_of, jan, swimming }
import ./model

const eight_to_ten = Range { shortest: 8, longest: 10 }

fn from_new_year() -> Loose { Loose { yarn: swimming, range: eight_to_ten, first: jan(1) } }

// The days of January that count as due.
fn due(days: Str) -> List<Int> {
  from_new_year().due_days(chart_of(days), jan(days.size)).keys().map(day => day - jan(0))
}

test due {
  "s........."            => [1]
  "s.........."           => [1, 11]
  "s........s"            => [1, 10]
  "s...................." => [1, 11, 21]
  "s........_.........."  => [1, 10, 20]
  "s......._._.........." => [1, 9, 11, 21]
  "s..s.........."        => [1, 14]
  "s.._......."           => [1, 11]
}

fn next(days: Str) -> (Int, Int)? {
  (start, end) = try from_new_year().next_run(chart_of(days), jan(days.size))
  (start - jan(0), end - jan(0))
}

test next {
  "s."           => (9, 11)
  "s........"    => none
  "s..........." => (19, 21)
  "s........_.." => (18, 20)
  "s......._._." => (17, 21)
}

// Whether the yarn could have gone on from `from` to beyond `day` by skipped days alone.
fn can_pass(chart: Chart, range: Range, from: Day, day: Day) -> Bool {
  var reached = Set.of([from])
  for step in from + 1..=day + range.longest {
    is_in_reach = reached.any(earlier => range.has(step - earlier))
    if is_in_reach and step > day { return true }
    if is_in_reach and not chart.is_written(step) { reached.add(step) }
  }

  false
}

test "a stitch is only dropped if no skipped days could have kept the range" (seed: u64) {
  var rng = random.new(seed)
  chart = Chart(model.loosely(edit rng, jan(1), 30).diary())
  var from = chart.sightings[swimming][0]
  rule = Loose { yarn: swimming, range: eight_to_ten, first: from }
  counted = rule.due_days(chart, chart.horizon(from))
  for day in chart.written_days.filter(written => written > rule.first) {
    if chart.stitch(swimming, day) == :present {
      from = day
    } else if counted.has(day) {
      expect not can_pass(chart, eight_to_ten, from, day)
      from = day
    } else {
      expect can_pass(chart, eight_to_ten, from, day)
    }
  }
}
