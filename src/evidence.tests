import ./helpers { chart_of, jan }

test "days off are those on which the rule isn't due" (beats: u8) {
  rule = each(
    Rule.repeat(1, jan(1)),
    :repeat(9, jan(1)),
    :weekly([0, 4]),
    :weekly([1, 2, 4, 6]),
    :monthly(:on_date(1)),
    :monthly(:nth_weekday(1, 4)),
  )
  chart = chart_of("")
  last = List
      .filled_by(Int(beats) + 1, at => jan(1 + at))
      .last_where(day => rule.is_due(chart, day))
    else panic("it's due on January 1")
  expect days_off(rule, jan(1), last)
    == List.filled_by(last - jan(1), at => jan(1 + at)).count(day => not rule.is_due(chart, day))
}
