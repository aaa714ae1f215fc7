import random
import ./helpers { chart_of, jan, swimming }
import ./model
import ./reader { flat }

// The latest date, the present stretch and the longest, as days of January.
fn measured(days: Str, today: Int) -> Text {
  found = measure(chart_of(days), swimming, jan(today))
  latest = found.latest_date.map(day => "{day - jan(0)}") else "never"
  "{latest}, {ends(found.present)}, {ends(found.longest)}"
}

fn ends(stretch: Stretch?) -> Text {
  stretch.map(run => "{run.first - jan(0)}-{run.last - jan(0)}") else "none"
}

test measured {
  ".s...s..", 8 => "6, 7-8, 3-5"
  ".s...s", 6   => "6, none, 3-5"
  "...s.", 5    => "4, 5-5, 1-3"
  "s..s..", 6   => "4, 5-6, 5-6"
  "..s..s.", 7  => "6, 7-7, 4-5"
  "__...", 5    => "never, 3-5, 3-5"
  "sss", 3      => "3, none, none"
  "", 1         => "never, none, none"
}

test "a skipped day is in no stretch" {
  expect measured("s..._..", 7) == "1, 6-7, 2-4"
  expect measured("s____s.", 7) == "6, 7-7, 7-7"
  expect measured("s", 30) == "1, none, none"
}

test "until today is written, the present stretch ends yesterday" {
  expect measured("s...", 5) == "1, 2-4, 2-4"
  expect measured("s...", 6) == "1, none, 2-4"
}

test "if the clock has gone back, the latest date is still that of the latest row" {
  expect measured("s...s.", 3) == "5, none, 2-4"
  expect measured("s.....", 3) == "1, 2-3, 2-3"
  expect measured("____..", 3) == "never, none, none"
}

fn told(days: Str, today: Int) -> Text { flat(tell(chart_of(days), swimming, jan(today))) }

test "a date in another year has its year" {
  expect told("_".repeat(362) + "s...", 366)
    == "I last knitted swimming on Wednesday, Dec 29 2027. "
      + "You've gone 3 days without swimming: Dec 30 2027 to Jan 1. "
      + "Your longest stretch is 3 days: Dec 30 2027 to Jan 1."
}

fn caveat(days: Str, today: Int) -> Text {
  said = told(days, today)
  said.cut_text("I only count days that you wrote, and ").1 else ""
}

test caveat {
  "__.s..", 6  => ""
  "s", 2       => "Jan 2 is unknown."
  "s..", 4     => "1 of the 3 from Jan 2 to Jan 4 is unknown."
  "._s_._.", 7 => "2 of the 4 from Jan 4 to Jan 7 are unknown."
  ".__s.", 5   => "2 of the 5 from Jan 1 to Jan 5 are unknown."
  "_._.", 4    => "1 of the 3 from Jan 2 to Jan 4 is unknown."
  "____s", 2   => ""
}

test "all that she says of a drawn diary is what a plain model gives" (seed: u64) {
  var rng = random.new(seed)
  (start, size) = (model.drawn_start(edit rng), rng.between(1, 90))
  var drawn = model.Model {}
  skips = rng.below(3)
  for day, named in model.habits(edit rng, start, size) {
    if day == start or rng.below(8) >= skips { drawn.jot(day, :line(named)) }
  }

  (chart, today) = (Chart(drawn.diary()), start + size - 1 + rng.below(3))
  for yarn, name in drawn.tracked {
    reader.check_since(tell(chart, yarn, today), name, drawn, today)
  }
}
