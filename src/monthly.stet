// The ways in which something can come once a month.
import time { Date }
import ./dates { Day, Weekday }

// The 31st is always a month's last day.
pub type DateInMonth = Int where 1 <= it <= 30
pub type Nth = Int where 1 <= it <= 4

// None comes round sooner than this.
pub const least_gap = 28

pub type Monthly =
  | on_date(DateInMonth)
  | last_day
  | nth_weekday(Nth, Weekday)
  | last_weekday(Weekday)

// The claims use this and not `is_due`, so that a slip there can't hide in them.
pub spec fn Monthly.falls_on(self, date: Date) -> Bool {
  is_last = Date.of(date.year, date.month, date.day + 1) is none
  match self {
    :on_date(number) => date.day == number or (date.month == 2 and is_last and date.day < number)
    :last_day => is_last
    :nth_weekday(nth, named) => date.weekday() == named + 1 and 7 * (nth - 1) < date.day <= 7 * nth
    :last_weekday(named) =>
      date.weekday() == named + 1 and Date.of(date.year, date.month, date.day + 7) is none
  }
}

pub fn Monthly.is_due(self, day: Day) -> Bool {
  claim result == @falls_on(Date.from_day_number(day))

  date = Date.from_day_number(day)
  last = time.days_in_month(date.year, date.month)
  match self {
    :on_date(number) => date.day == min(number, last)
    :last_day => date.day == last
    :nth_weekday(nth, named) => dates.weekday(day) == named and date.day.ceil_div(7) == nth
    :last_weekday(named) => dates.weekday(day) == named and date.day + 7 > last
  }
}

// Where several fit the same dates, she prefers the lowest.
pub table Monthly.order(self) -> Int {
  :on_date(_)        => 1
  :last_day          => 2
  :nth_weekday(_, _) => 3
  :last_weekday(_)   => 4
}

// Something that comes on most Tuesdays also comes on the first one of each month.
pub fn Monthly.is_part_of_weekly(self, seen: [Day]) -> Bool {
  :nth_weekday(_, named) | :last_weekday(named) = self else return false
  own = seen.count(day => @is_due(day))
  2 * (seen.count(day => dates.weekday(day) == named) - own) > own
}

pub fn Monthly.next_after(self, day: Day) -> Day? {
  var next = try Day.of(day + 1)
  while not @is_due(next) { next = try Day.of(next + 1) }
  next
}

// Every one that's due on this day, in order.
pub fn due_on(day: Day) -> List<Monthly> {
  (number, weekday) = (Date.from_day_number(day).day, dates.weekday(day))
  var kinds = List<Monthly>()
  for later in number..=min(number + 2, 30) { kinds.push(:on_date(later)) }
  kinds.push(:last_day)
  if Nth.of(number.ceil_div(7)) is some(nth) { kinds.push(:nth_weekday(nth, weekday)) }
  kinds.push(:last_weekday(weekday))
  kinds.filter(kind => kind.is_due(day))
}

// Those that are due on two or more of these days, which are in order.
pub fn shared_by(days: [Day]) -> List<Monthly> {
  if days.is_empty() or days[days.size - 1] - days[0] < least_gap { return [] }

  var met = List<Monthly>(), shared = List<Monthly>()
  for day in days {
    for kind in due_on(day) {
      if met.has(kind) { _ = shared.push_unique(kind) } else { met.push(kind) }
    }
  }

  shared
}

// This is 1 for adjoining months.
pub fn months_apart(earlier: Day, later: Day) -> Int {
  (from, to) = (Date.from_day_number(earlier), Date.from_day_number(later))
  12 * (to.year - from.year) + to.month - from.month
}

// The latest two of these days that are in adjoining months.
pub fn adjoining(days: [Day]) -> [Day]? {
  for later in reverse 1..days.size {
    if months_apart(days[later - 1], days[later]) == 1 { return days[later - 1..=later] }
  }

  none
}
