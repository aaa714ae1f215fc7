// Which rhythms an entry or a mend breaks, or gives a new range.
//
// A broken rhythm may no longer be found, so she looks at each that she finds in an earlier chart,
// and asks what the row does to it. A list of rhythms is named for the chart that it's found in:
// - `after_entry`: the diary as it is now
// - `before_entry`: the diary just before this entry or mend
// - `without_row`: the diary as if the row's date had been skipped
//
// At a row's first entry, the last two are the same.
part of topics

// A row that has just been written or reworked. Dates are cited up to `until`.
type Row { chart: read Chart, day: Day, until: Day, after_entry: [Pattern] }
  claim @chart.horizon(@until) == @until
  claim every pattern in @after_entry {
    pattern.is_borne_out(@chart) and pattern.hides_nothing(@chart, @until)
  }

// All of the topics are true of the row, and none casts off a rhythm that wasn't standing.
spec fn Row.bears_out(self, topics: [Topic], before_entry: [Pattern]) -> Bool {
  every topic in topics {
    topic.is_true_of(@day, @chart, @until)
      and (not topic.casts_off() or is_among(topic.pattern, before_entry))
  }
}

fn Row.breaks_at_first_entry(self, before_entry: [Pattern]) -> List<Topic> {
  claim @bears_out(result, before_entry)
  claim every rhythm in before_entry { tell_of_breaks(result, @day, rhythm, @chart) }

  before_entry.filter_map(rhythm => @effect_on(rhythm))
}

fn Row.breaks_at_later_entry(self, before_entry: [Pattern]) -> List<Topic> {
  claim @bears_out(result, before_entry)
  claim every rhythm in rhythms.find(@chart.without(@day), @until) {
    if is_among(rhythm, before_entry) { tell_of_breaks(result, @day, rhythm, @chart) }
  }

  retold = @breaks_by_whole_row(before_entry)
  retold + @breaks_by_entry_alone(before_entry)
    .filter(topic => not retold.any(told => told.pattern.is_same_rhythm(topic.pattern)))
}

// She tells again of all that the row breaks, as if it were written at once. But she doesn't cast
// off a rhythm that had already ended, or that never stood.
fn Row.breaks_by_whole_row(self, before_entry: [Pattern]) -> List<Topic> {
  claim @bears_out(result, before_entry)

  without_row = rhythms.find(@chart.without(@day), @until)
  without_row
    .filter_map(rhythm => @effect_on(rhythm))
    .filter(topic => not topic.casts_off() or is_among(topic.pattern, before_entry))
}

// A rhythm may have stood only thanks to the row's earlier notes, so that it isn't found without
// the row. She tells of its break too, unless a mend has only taken away what showed it.
fn Row.breaks_by_entry_alone(self, before_entry: [Pattern]) -> List<Topic> {
  claim @bears_out(result, before_entry)

  before_entry
    .filter(rhythm => not @has_only_undone(rhythm))
    .filter_map(rhythm => @effect_on(rhythm))
}

// To cite a rhythm she needs its first date, and three in all. And a loose one isn't broken just by
// losing the date that showed it, or that set its range.
fn Row.has_only_undone(self, rhythm: Pattern) -> Bool {
  now = @gathered_again(rhythm) else return true
  if now.kept[0] != rhythm.kept[0] { return true }
  if rhythm.rule is not :loose(_) or is_among(rhythm, @after_entry) { return false }
  (now.dropped == rhythm.dropped and now.strays == rhythm.strays)
    or @own_rhythm(rhythm.yarn)?.rule is some(:loose(_))
}

// What the row does to a rhythm from an earlier chart, if it breaks it or gives it a new range.
fn Row.effect_on(self, rhythm: Pattern) -> Topic? {
  claim if result is some(topic) {
    topic.is_true_of(@day, @chart, @until)
      and (not topic.casts_off() or rhythm.is_same_rhythm(topic.pattern))
  }

  claim tell_of_breaks(if result is some(topic) { [topic] } else { [] }, @day, rhythm, @chart)

  if not @chart.is_written(@day) { return none }

  // What the old range would have dropped no longer counts.
  if @with_new_range(rhythm) is some(topic) { return topic }

  pattern = @gathered_again(rhythm) else panic("a row takes none of a rhythm's dates away")
  if pattern.dropped.any(date => is_settled_by(@day, date, rhythm)) {
    still_stands = is_among(pattern, @after_entry)
    return Topic { occasion: if still_stands { :dropped } else { :cast_off }, pattern }
  }

  if @after_entry.any(other => carries_on(other, pattern)) { return none }
  if pattern.is_off_beat(@chart, @day) { return Topic { occasion: :crowded_out, pattern } }
  if pattern.rule is :loose(_) and @day > rhythm.kept[0] and @own_rhythm(pattern.yarn) is none {
    return Topic { occasion: :unraveled, pattern }
  }

  none
}

// A rhythm from an earlier chart, with its dates as they are now.
fn Row.gathered_again(self, rhythm: Pattern) -> Pattern? {
  patterns.gather(@chart, rhythm.yarn, rhythm.rule, rhythm.kept[0], @until)
}

fn Row.own_rhythm(self, yarn: Int) -> read Pattern? {
  @after_entry.first_where(pattern => pattern.yarn == yarn and pattern.is_own())
}

// The loose rhythm as it now stands, if a row with its yarn has changed its range.
fn Row.with_new_range(self, rhythm: Pattern) -> Topic? {
  claim if result is some(topic) {
    @after_entry.has(topic.pattern) and topic.tells_of_new_range(@day, rhythm, @chart)
  }

  :loose(before) = rhythm.rule else return none
  pattern = try @own_rhythm(rhythm.yarn)
  :loose(now) = pattern.rule else return none
  if @chart.stitch(rhythm.yarn, @day) != :present or now.range == before.range { return none }
  if now.range.covers(before.range) { return Topic { occasion: :widened, pattern } }

  // A late date counts as if it had come on time, when the gap that it parts would never have been.
  showing = rhythm.showing_dates()
  if showing.chunks(2).any(gap => gap[0] < @day < gap[1]) {
    return Topic { occasion: :recounted, pattern }
  }

  none
}

// The row has a part in the stitch that's dropped on this date. `rhythm` is from before it.
fn is_settled_by(row: Day, date: Day, rhythm: Pattern) -> Bool {
  date == row or match rhythm.rule {
    :after(_, lag) => date == row + lag
    :loose(_) => date > row and not rhythm.dropped.has(date)
    :repeat(_, _) | :weekly(_) | :monthly(_) => false
  }
}

// It's the same rhythm, or one that takes its place without her casting it off.
fn carries_on(later: Pattern, earlier: Pattern) -> Bool {
  if later.is_same_rhythm(earlier) { return true }
  later.yarn == earlier.yarn and match earlier.rule {
    :after(_, _) => false
    :loose(_) => later.rule is :monthly(_)
    :repeat(_, _) | :weekly(_) | :monthly(_) => later.rule is :repeat(_, _) | :weekly(_)
  }
}
