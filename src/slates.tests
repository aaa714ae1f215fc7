import random
import ./helpers { chart_of, jan, swimming, unsteady_days }
import ./histories { own_history }
import ./model

fn check_slates(chart: Chart) {
  whole = Thread(chart, swimming)
  for day in whole.seen {
    thread = whole.up_to(day)
    from_first = own_history(chart, thread, 0).latest
    expect from_first is none or may_have_rhythm(chart, thread)
    expect own_history(chart, thread, clean_slate(chart, thread)).latest == from_first
  }
}

test "where she sees a clean slate, following the diary from its first date finds no rhythm" (
  seed: u64,
) {
  var rng = random.new(seed), days = ""
  for _ in 0..4 { days += unsteady_days(u64(rng.below(1_000_000))) }
  for _ in 0..3 {
    cycle = List.filled_by([1, 2, 3, 7, 7, 7][rng.below(6)], _ => rng.below(2) == 0)
    (slips, skips) = (rng.between(2, 20), rng.below(4))
    for index in 0..rng.below(120) {
      came = cycle[index % cycle.size] != (rng.below(slips) == 0)
      days += if rng.below(4) < skips { "_" } else if came { "s" } else { "." }
    }
  }

  check_slates(chart_of(days))
}

test "a clean slate hides no rhythm among loose and monthly dates" (seed: u64) {
  var rng = random.new(seed), diary = model.loosely(edit rng, jan(1), 60)
  (start, skips) = (diary.pages.keys().max() else jan(1), rng.below(4))
  kinds = monthly.due_on(start)
  kind = kinds[rng.below(kinds.size)]
  for day in start + 1..start + 400 {
    came = if kind.is_due(day) { rng.below(5) > 0 } else { rng.below(60) == 0 }
    if rng.below(8) >= skips {
      diary.jot(day, :line(if came { ["swimming"] } else { [] }))
    }
  }

  check_slates(Chart(diary.diary()))
}
