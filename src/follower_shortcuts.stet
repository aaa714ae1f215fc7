// The quick search for a follower. It adds no rule, and gives the same answer as asking
// `Pair.lag_after` about each written day.
part of followers

// Each look back takes in this many times as many of the yarn's dates as the last.
const reach_growth = 8

// The way of following `leader` that stands at the end of the diary, with the span that she
// cites. Following every pair of yarns through a long diary would be slow, so she only goes back
// until what came before makes no difference. `own` is taken back as far.
pub fn find(
  chart: Chart,
  all_trails: [Trail],
  yarn: Size,
  leader: Size,
  edit own: History,
) -> Proposal? {
  thread = Thread(chart, yarn)
  var reach = 2
  loop {
    start = if reach_growth * reach < thread.seen.size { thread.seen.size - reach } else { 0 }
    first = try thread.seen.get(start)
    if start < own.start {
      own = histories.own_history(chart, thread, slates.clean_slate(chart, thread.up_to(first)))
    }

    pair = Pair { chart, all_trails, thread, leader, own }
    if pair.outcomes_from(first) is [lag] { return pair.as_cited(try lag) }
    reach *= reach_growth
  }
}

// A lag that may be standing, or none, and the next date that could change that.
data Guess { lag: Gap?, until: Day? }

// All that may stand at the end of the diary, going by the dates from `first` on. The guesses go
// forward in step, so that two which meet become one.
fn Pair.outcomes_from(self, first: Day) -> List<Gap?> {
  var guesses = lags.filter(lag => @may_stand(first, lag)).map(lag => Guess { lag, until: first })
  guesses.push(Guess { lag: none, until: first })
  while guesses.find_min_by(guess => (guess.until is none, guess.until else first)) is some(at)
      and guesses[at].until is some(day) {
    lag = @lag_after(day, guesses.swap_remove(at).lag)
    until = if lag is some(held) { @next_exception(day, held) } else { @next_chance(day) }
    _ = guesses.push_unique(Guess { lag, until })
  }

  guesses.map(guess => guess.lag)
}

// False only if the lag can't stand after this day. One that does was convincing at its last
// exception, or on a date since.
fn Pair.may_stand(self, day: Day, lag: Gap) -> Bool {
  var came = up_to(day, @came(lag)), due = up_to(day, @due(lag))
  for _ in 0..trails.judged_dates {
    (some(last_came), some(last_due)) = (came.last(), due.last()) else return false
    if @judged(max(last_came, last_due), lag) is not none { return true }
    if last_came != last_due { return false }
    (came, due) = (came[..came.size - 1], due[..due.size - 1])
  }

  true
}

// The first date after `day` that goes against the lag.
fn Pair.next_exception(self, day: Day, lag: Gap) -> Day? {
  (came, due) = (later_than(day, @came(lag)), later_than(day, @due(lag)))
  shared_size = min(came.size, due.size)
  for at in 0..shared_size {
    if came[at] != due[at] { return min(came[at], due[at]) }
  }

  try (came.get(shared_size) else due.get(shared_size))
}

// If no follower is found on `day`, none is found before this date.
fn Pair.next_chance(self, day: Day) -> Day? {
  if not @own.has_rhythm_on(day) { return try later_than(day, @thread.seen).first() }

  // A better lag is in its way, which any day may end.
  if close_lags.any(lag => @is_shown_close(day, lag)) {
    return try later_than(day, @thread.written).first()
  }

  own_end: Day? = later_than(day, @own.turns).first()
  var led = later_than(day - close_lags.size, @chart.sightings[@leader])
  for date in later_than(day, @all_trails[@thread.yarn].chances) {
    if own_end is some(end) and end <= date { break }
    while led.first() is some(earlier) and earlier < date - close_lags.size { led = led[1..] }
    if led.first() is some(earlier)
        and earlier < date
        and close_lags.any(lag => @has_just_kept(date, lag) and @is_shown_close(date, lag)) {
      return date
    }
  }

  own_end
}

fn Pair.is_shown_close(self, day: Day, lag: Gap) -> Bool {
  @shown(day, lag) is some(found) and is_close(found)
}

// The yarn's last few dates keep to the lag, and `day` is one of them. It's only a shortcut.
fn Pair.has_just_kept(self, day: Day, lag: Gap) -> Bool {
  @rule(lag).is_due(@chart, day)
    and up_to(day, @came(lag))
      .last_items(patterns.fewest_dates)
      .all(date => @rule(lag).is_due(@chart, date))
}

fn later_than(last: Int, days: [Day]) -> [Day] { days[up_to(last, days).size..] }
