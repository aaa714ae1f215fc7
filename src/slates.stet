// A shortcut for a long diary: a date from which a yarn's own rhythm can be followed, with the same
// answer as from its first. It adds no rule.
import ./candidates
import ./chart { Chart }
import ./courses
import ./dates { Weekday }
import ./evidence
import ./monthly
import ./patterns { Rule }
import ./threads { Thread }

// Looking for a clean slate costs about as much as following a yarn through this many of its dates.
const slate_spacing = 32

const weekday_sets: List<List<Weekday>> = List
  .filled_by(128, bits => every_weekday.filter(weekday => (bits >> weekday) % 2 == 1))
  .filter(weekdays => 2 <= weekdays.size <= 6)

const every_weekday: List<Weekday> = [0, 1, 2, 3, 4, 5, 6]

// The position of one of the yarn's dates on which no rhythm can have stood, or else 0. Starting
// there gives the same answer as starting at 0, and saves a search at each date of a long diary.
pub fn clean_slate(chart: Chart, thread: Thread) -> Size {
  var start = thread.seen.size - slate_spacing
  while start > 0 and may_have_rhythm(chart, thread.up_to(thread.seen[start])) {
    // A rhythm that has stood this long is likely to be much older.
    start -= max(slate_spacing, (thread.seen.size - start) / 16)
  }

  max(start, 0)
}

// Tries every rule that could stand. A repeat or a monthly one has two of the yarn's last dates.
fn may_have_rhythm(chart: Chart, thread: Thread) -> Bool {
  if candidates.best_rival(chart, thread) is not none { return true }  // This is only a shortcut.
  if courses.may_stand(thread) { return true }

  recent = thread.seen.last_items(evidence.recent_dates)
  for index, later in reverse recent {
    for earlier in reverse recent[..index] {
      for period in 1..=later - earlier {
        if (later - earlier) % period == 0 and may_stand(chart, thread, :repeat(period, later)) {
          return true
        }
      }
    }
  }

  weekday_sets.any(weekdays => may_stand(chart, thread, :weekly(weekdays)))
    or monthly.shared_by(recent).any(kind => may_stand(chart, thread, :monthly(kind)))
}

// A rule that stands was convincing at its last exception, or on one of the yarn's dates since.
fn may_stand(chart: Chart, thread: Thread, rule: Rule) -> Bool {
  var earlier_dates = thread.seen.size
  for day in reverse thread.written {
    came = thread.seen.get(earlier_dates - 1) == day
    earlier_dates -= Int(came)
    is_due = rule.is_due(chart, day)
    if not (came or is_due) { continue }
    if evidence.span_that_upholds(chart, thread.up_to(day), rule) is not none { return true }
    if came != is_due { break }
  }

  false
}
