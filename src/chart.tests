import ./helpers { cake, chart_of, diary_of, jan, swimming, unsteady_days }

test "a skipped day is unknown, and a quiet one isn't" {
  chart = chart_of("s._")
  expect [1, 2, 3].map(n => chart.stitch(swimming, jan(n))) == [:present, :absent, :unknown]
}

test "a late entry reworks its row, or lengthens the scarf at its old end" {
  var diary = diary_of("__s_s")
  expect Chart(diary).rows() == [jan(3), jan(4), jan(5)]
  diary.write(jan(4), :line("swam"))
  diary.write(jan(3), :line("cake"))
  diary.write(jan(2), :line("swam"))
  chart = Chart(diary)
  expect chart.rows() == [jan(2), jan(3), jan(4), jan(5)]
  expect chart.yarns_on(jan(3)) == [swimming, cake]
  expect chart.sightings == [chart.rows(), [jan(3)]]
}

test "a chart without a day is the chart of a diary that skipped it" (seed: u64, place: u8) {
  days = unsteady_days(seed)
  index = Int(place) % days.size
  expect chart_of(days).without(jan(index + 1)) == chart_of("{days[..index]}_{days[index + 1..]}")
}

test "rows are numbered from the earliest written date, gray ones included" {
  expect [3, 6].map(n => chart_of("__s__.").row_number(jan(n))) == [1, 4]
}
