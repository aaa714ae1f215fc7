import ./helpers { cake, chart_of, following_days, jan, swimming }
import ./rhythms

test "her shortcuts find the same follower as looking at each day from the first" (seed: u64) {
  set_time_limit(120s)
  days = following_days(seed, spells: 8)
  whole = chart_of(days)
  (thread, all_trails) = (Thread(whole, cake), trails.of(whole))
  own = histories.own_history(whole, thread, 0)
  pair = Pair { chart: whole, all_trails, thread, leader: swimming, own }
  var lag: Gap? = none
  for day in thread.written {
    lag = pair.lag_after(day, lag)
    rules = rhythms.find(chart_of(days[..=day - jan(1)]), day)
      .filter(pattern => pattern.yarn == cake)
      .map(pattern => pattern.rule)
    expect rules.any(rule => rule is not :after(_, _)) == own.has_rhythm_on(day)
    expect rules.first_where(rule => rule is :after(_, _)) == lag.map(held => pair.rule(held))
  }
}
