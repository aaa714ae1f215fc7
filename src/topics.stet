// What the knitter brings up about a row.
part breaks

import ./chart { Chart }
import ./dates { Day }
import ./patterns { Pattern }
import ./rhythms

// The most pressing come first.
pub type Occasion =
  | cast_off     // The row broke the rhythm, which no longer stands.
  | dropped      // The row broke the rhythm.
  | crowded_out  // The yarn came when it wasn't due, and that ended the rhythm.
  | unraveled    // The row came late, and changed a loose rhythm's count so that it's gone.
  | widened      // The yarn came when it wasn't due, and its loose rhythm took that gap in.
  | recounted    // The row came late, and parted a gap that had set a loose rhythm's range.
  | picked_up    // The rhythm is back after a dropped stitch.
  | unwitnessed  // It was due in the skipped days just before the row.
  | off_beat     // The yarn came when it wasn't due.
  | kept
  | leading   // The row has a leader whose follower is still to come.
  | standing  // The row has nothing new to say of it.

pub data Topic { occasion: Occasion, pattern: Pattern }

pub fn Topic.casts_off(self) -> Bool { @occasion is :cast_off | :crowded_out | :unraveled }

pub fn is_among(rhythm: Pattern, others: [Pattern]) -> Bool {
  others.any(other => other.is_same_rhythm(rhythm))
}

// The rhythm had begun and was due, and the day is written without its yarn.
pub spec fn is_broken_on(day: Day, rhythm: Pattern, chart: Chart) -> Bool {
  rhythm.kept[0] <= day
    and rhythm.rule.falls_on(chart, day)
    and chart.stitch(rhythm.yarn, day) == :absent
}

// The claims use this and not `Pattern.is_off_beat`, so that a slip there can't hide in them.
spec fn is_off_beat_on(day: Day, rhythm: Pattern, chart: Chart) -> Bool {
  rhythm.strays.has(day) and not rhythm.rule.may_have_been_due(chart, day)
}

pub spec fn Topic.tells_of_break(self, day: Day, rhythm: Pattern) -> Bool {
  (@occasion is :cast_off | :dropped)
    and @pattern.yarn == rhythm.yarn
    and @pattern.rule == rhythm.rule
    and @pattern.dropped.has(day)
}

// The row has a loose rhythm's yarn, and she gives its lists by a new range.
pub spec fn Topic.tells_of_new_range(self, row: Day, rhythm: Pattern, chart: Chart) -> Bool {
  (@occasion is :widened | :recounted)
    and @pattern.yarn == rhythm.yarn
    and chart.stitch(rhythm.yarn, row) == :present
    and rhythm.rule is :loose(before)
    and @pattern.rule is :loose(now)
    and now.range != before.range
}

// Whether a rhythm holds on a date depends on that date's row, and on its leader's. A loose one
// depends on the rows before it too.
pub spec fn depends_on(row: Day, date: Day, rhythm: Pattern) -> Bool {
  date == row
    or (rhythm.rule is :after(_, lag) and date == row + lag)
    or (rhythm.rule is :loose(_) and date > row)
}

// She tells of each stitch that the rhythm drops with the row, and didn't drop without it.
pub spec fn tell_of_breaks(topics: [Topic], row: Day, rhythm: Pattern, chart: Chart) -> Bool {
  every date: Day {
    if depends_on(row, date, rhythm)
        and is_broken_on(date, rhythm, chart)
        and (rhythm.rule is not :loose(_)
          or (chart.is_written(row) and not rhythm.dropped.has(date))) {
      any topic in topics {
        topic.tells_of_break(date, rhythm) or topic.tells_of_new_range(row, rhythm, chart)
      }
    }
  }
}

// The row is written, and has its yarn or a part in a dropped stitch, as the occasion needs.
spec fn Topic.rests_on(self, row: Day, chart: Chart) -> Bool {
  chart.is_written(row) and match @occasion {
    :cast_off | :dropped => any date in @pattern.dropped { depends_on(row, date, @pattern) }
    :crowded_out => is_off_beat_on(row, @pattern, chart)
    :unraveled | :widened | :recounted => true
    else => false
  }
}

spec fn Topic.is_true_of(self, row: Day, chart: Chart, until: Day) -> Bool {
  @pattern.is_borne_out(chart) and @pattern.hides_nothing(chart, until) and @rests_on(row, chart)
}

// Returns every rhythm that the row breaks or gives a new range. If there are none, it's the one
// pattern that has most to do with the row, and `turn` takes equals in rotation. `before` is the
// chart just before the entry or mend.
pub fn choose(chart: Chart, before: Chart, day: Day, today: Day, turn: Int) -> List<Topic> {
  claim every topic in result {
    topic.pattern.is_borne_out(chart) and topic.pattern.hides_nothing(chart, chart.horizon(today))
  }

  // She never says that something broke or stopped on a day that was skipped.
  claim every topic in result {
    if topic.occasion is :cast_off | :dropped {
      any date in topic.pattern.dropped {
        depends_on(day, date, topic.pattern) and chart.stitch(topic.pattern.yarn, date) == :absent
      }
    }
  }

  claim every topic in result {
    if topic.occasion is :cast_off | :dropped | :unraveled { chart.is_written(day) }
  }

  claim every topic in result {
    if topic.occasion is :crowded_out { chart.stitch(topic.pattern.yarn, day) == :present }
  }

  // Nor does she call a follower off the beat unless its leader's day is written without the
  // leader.
  claim every topic in result {
    if topic.occasion is :off_beat | :crowded_out and topic.pattern.rule is :after(leader, lag) {
      Day.of(day - lag) is some(earlier) and chart.stitch(leader, earlier) == :absent
    }
  }

  // She only casts off a rhythm that was standing.
  spec found_before = rhythms.find(before, chart.horizon(today))
  claim every topic in result {
    if topic.occasion is :cast_off | :crowded_out | :unraveled {
      is_among(topic.pattern, found_before)
    }
  }

  // At a row's first entry, she brings up every rhythm that it breaks. A late row can do that by
  // having the leader of a follower that didn't come.
  claim if not before.is_written(day) {
    every rhythm in found_before { tell_of_breaks(result, day, rhythm, chart) }
  }

  // So she does at a later one, for each standing rhythm that would stand without the row too.
  claim if before.is_written(day) {
    every rhythm in rhythms.find(chart.without(day), chart.horizon(today)) {
      if is_among(rhythm, found_before) { tell_of_breaks(result, day, rhythm, chart) }
    }
  }

  // While there's any rhythm, she has something to bring up.
  claim rhythms.find(chart, today).is_empty() or not result.is_empty()

  // The row is after today if the clock went back while its entry was open.
  until = chart.horizon(today)
  (before_entry, after_entry) = (rhythms.find(before, until), rhythms.find(chart, today))
  row = Row { chart, day, until, after_entry }
  broken = if before.is_written(day) {
    row.breaks_at_later_entry(before_entry)
  } else {
    row.breaks_at_first_entry(before_entry)
  }

  if not broken.is_empty() { return broken }

  topics = after_entry.map(pattern => Topic {
    occasion: occasion_for(pattern, chart, day, today),
    pattern,
  })

  urgency = topics.map(topic => Int(topic.occasion)).min() else return []
  equals = topics.filter(topic => Int(topic.occasion) == urgency)
  [equals[turn.floor_mod(equals.size)]]
}

// The later stitch that a loose rhythm drops when it's counted on from this row.
pub fn settled_date(pattern: Pattern, row: Day) -> Day? {
  if pattern.rule is not :loose(_) or pattern.dropped.has(row) { return none }
  date = try pattern.dropped.first_where(dropped => dropped > row)
  if (pattern.kept + pattern.strays).any(came => row < came < date) { none } else { date }
}

fn occasion_for(pattern: Pattern, chart: Chart, day: Day, today: Day) -> Occasion {
  claim result is not :cast_off | :dropped | :crowded_out | :unraveled | :widened | :recounted
  claim if result is :off_beat { is_off_beat_on(day, pattern, chart) }

  is_kept = pattern.kept.has(day)
  if is_kept and follows_a_drop(pattern, day) { return :picked_up }

  // Something that happens most days would crowd out everything else.
  if pattern.is_everyday() { return :standing }
  if unwitnessed_date(pattern, chart, day) is not none { return :unwitnessed }
  if is_kept { return :kept }
  if pattern.is_off_beat(chart, day) { return :off_beat }
  match pattern.rule {
    :after(leader, lag) if chart.stitch(leader, day) == :present and day + lag > today => :leading
    else => :standing
  }
}

fn follows_a_drop(pattern: Pattern, day: Day) -> Bool {
  previous = pattern.kept.last_where(kept => kept < day) else return false
  pattern.dropped.any(dropped => previous < dropped < day)
}

// The last date on which the pattern was due, among the skipped days that come just before this
// one.
pub fn unwitnessed_date(pattern: Pattern, chart: Chart, day: Day) -> Day? {
  previous = try chart.written_before(day)
  try pattern.unknown.last_where(due => previous < due < day)
}
