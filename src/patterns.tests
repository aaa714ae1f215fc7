import ./helpers { cake, chart_of, jan, swimming }

test "each due date is kept, dropped or unknown" {
  chart = chart_of("s.._..s...sss..._")
  pattern = gather(chart, swimming, :repeat(3, jan(1)), jan(1), jan(19)) else panic("no pattern")
  expect pattern.kept == [jan(1), jan(7), jan(13)]
  expect pattern.dropped == [jan(10), jan(16)]
  expect pattern.unknown == [jan(4), jan(19)]
  expect pattern.strays == [jan(11), jan(12)]
  expect pattern.misses() == [jan(16)]
}

test "a follower is only due after its leader was seen" {
  chart = chart_of("sc_.sc.scs_s.")
  pattern = gather(chart, cake, :after(swimming, 1), jan(2), jan(13)) else panic("no pattern")
  expect pattern.kept == [jan(2), jan(6), jan(9)]
  expect pattern.unknown == [jan(11)] and pattern.dropped == [jan(13)]
}

test "two dates aren't a pattern" {
  expect gather(chart_of("s..s.._"), swimming, :repeat(3, jan(1)), jan(1), jan(7)) is none
}
