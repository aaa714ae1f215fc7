import ./helpers { day }

fn due(iso: Str) -> List<Monthly> { due_on(day(iso)) }

test due {
  "2027-01-15" => [:on_date(15), :nth_weekday(3, 4)]
  "2027-01-31" => [:last_day, :last_weekday(6)]
  "2027-04-30" => [:on_date(30), :last_day, :last_weekday(4)]
  "2028-02-28" => [:on_date(28), :nth_weekday(4, 0), :last_weekday(0)]
  "2028-02-29" => [:on_date(29), :on_date(30), :last_day, :last_weekday(1)]
}

test "the 29th and the 30th fall back to February's last day" {
  expect due("2027-02-28").first_items(4) == [:on_date(28), :on_date(29), :on_date(30), :last_day]
}

test "each kind is due exactly once in every month" (kind: Monthly, start: u16) {
  var previous = kind.next_after(Int(start)) else panic("the calendar goes on")
  for _ in 0..50 {
    next = kind.next_after(previous) else panic("the calendar goes on")
    expect months_apart(previous, next) == 1 and due_on(next).has(kind)
    expect next - previous >= least_gap
    previous = next
  }
}
