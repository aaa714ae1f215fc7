// What the knitter brings up about a row.
import ./chart { Chart }
import ./dates { Day }
import ./patterns { Pattern }
import ./rhythms

// The most pressing come first.
pub type Occasion =
  | cast_off     // The row broke the rhythm, which no longer stands.
  | dropped      // The row broke the rhythm.
  | picked_up    // The rhythm is back after a dropped stitch.
  | unwitnessed  // It was due in the skipped days just before the row.
  | off_beat     // The yarn came when it wasn't due.
  | kept
  | leading   // The row has a leader whose follower is still to come.
  | standing  // The row has nothing new to say of it.

pub data Topic { occasion: Occasion, pattern: Pattern }

// Returns every rhythm that the row breaks. If there are none, it's the one pattern that has most
// to do with the row, and `turn` takes equals in rotation.
pub fn choose(chart: Chart, day: Day, today: Day, turn: Int) -> List<Topic> {
  claim every topic in result {
    topic.pattern.is_borne_out(chart) and topic.pattern.hides_nothing(chart, chart.horizon(today))
  }

  // She never says that something broke or stopped on a day that was skipped.
  claim every topic in result {
    if topic.occasion is :cast_off | :dropped { chart.stitch(topic.pattern.yarn, day) == :absent }
  }

  standing = rhythms.find(chart, today)
  broken = breaks(chart, standing, day, today)
  if not broken.is_empty() { return broken }

  topics =
    standing.map(pattern => Topic { occasion: occasion_for(pattern, chart, day, today), pattern })
  urgency = topics.map(topic => Int(topic.occasion)).min() else return []
  equals = topics.filter(topic => Int(topic.occasion) == urgency)
  [equals[turn.floor_mod(equals.size)]]
}

// A row can break a rhythm so badly that it's no longer found, so this starts from the rhythms that
// would stand if the row were unknown.
fn breaks(chart: Chart, standing: [Pattern], day: Day, today: Day) -> List<Topic> {
  var broken = List<Topic>()
  for expected in rhythms.find(chart.without(day), today) {
    if not expected.unknown.has(day) or chart.stitch(expected.yarn, day) != :absent { continue }
    pattern = patterns.gather(
      chart,
      expected.yarn,
      expected.rule,
      expected.kept[0],
      chart.horizon(today),
    ) else panic("a row that lacks a yarn takes none of its dates away")
    still_stands = standing.any(other => other.yarn == pattern.yarn and other.rule == pattern.rule)
    broken.push(Topic { occasion: if still_stands { :dropped } else { :cast_off }, pattern })
  }

  broken
}

fn occasion_for(pattern: Pattern, chart: Chart, day: Day, today: Day) -> Occasion {
  is_kept = pattern.kept.has(day)
  if is_kept and follows_a_drop(pattern, day) { return :picked_up }

  // Something that happens most days would crowd out everything else.
  if pattern.is_everyday() { return :standing }
  if unwitnessed_date(pattern, chart, day) is not none { return :unwitnessed }
  if is_kept { return :kept }
  if pattern.strays.has(day) { return :off_beat }
  match pattern.rule {
    :after(leader, lag) if chart.stitch(leader, day) == :present and day + lag > today => :leading
    else => :standing
  }
}

fn follows_a_drop(pattern: Pattern, day: Day) -> Bool {
  previous = pattern.kept.last_where(kept => kept < day) else return false
  pattern.dropped.any(dropped => previous < dropped < day)
}

// The last date on which the pattern was due, among the skipped days that come just before this
// one.
pub fn unwitnessed_date(pattern: Pattern, chart: Chart, day: Day) -> Day? {
  previous = try chart.written_before(day)
  try pattern.unknown.last_where(due => previous < due < day)
}
