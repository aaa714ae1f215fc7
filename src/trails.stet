// Each yarn's dates, sorted out once for the search for followers, which tries every pair of yarns.
import ./chart { Chart }
import ./dates { Day }
import ./patterns { Gap }

// How many days one thing may come after another.
pub const lags: List<Gap> = [1, 2, 3, 4, 5, 6]
pub const close_lags: List<Gap> = [1, 2, 3]

// A follower is judged by this many written due dates.
pub const judged_dates = 8

// Each list has the oldest first. A follower's exceptions are where its `came` and its leader's
// `due` differ.
pub type Trail {
  came_by_lag: List<List<Day>>,
  due_by_lag: List<List<Day>>,

  // The dates that could show it to be a close follower. It takes a day without the yarn to beat
  // any odds, so these leave out most of a long run with it.
  pub readonly chances: List<Day>,
}

// The yarn's dates on which a leader's day is written.
pub fn Trail.came(self, lag: Gap) -> [Day] { @came_by_lag[lag - 1] }

// The written days on which a follower of the yarn is due.
pub fn Trail.due(self, lag: Gap) -> [Day] { @due_by_lag[lag - 1] }

pub fn of(chart: Chart) -> List<Trail> {
  chart.sightings.map(seen => Trail {
    came_by_lag: lags.map(lag => seen.filter(day => if_written(chart, day - lag) is not none)),
    due_by_lag: lags.map(lag => seen.filter_map(day => if_written(chart, day + lag))),
    chances: chances_among(chart, seen),
  })
}

fn if_written(chart: Chart, number: Int) -> Day? {
  day = try Day.of(number)
  if chart.is_written(day) { day } else { none }
}

fn chances_among(chart: Chart, seen: [Day]) -> List<Day> {
  var chances = List<Day>(), times = 0, in_a_row = close_lags.map(_ => 0)
  for day in chart.written_days {
    if seen.get(times) != day {
      in_a_row.fill(0)
      continue
    }

    times += 1
    for at, lag in close_lags {
      if in_a_row[at] == judged_dates or if_written(chart, day - lag) is none { continue }
      in_a_row[at] += 1
      if chances.last() != day { chances.push(day) }
    }
  }

  chances
}
