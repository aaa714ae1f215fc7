// What the claims mean by a yarn that keeps a steady beat. It shares no code with the search.
import ./dates { Day }
import ./patterns { Gap, Rule }
import ./threads { Thread }

// How many dates a repeat takes, as NOTES.md has it, for a yarn that has come `times` in all.
pub spec fn dates_needed(period: Int, times: Int) -> Int {
  usual = if period == 1 { 5 } else if period == 2 { 4 } else { 3 }
  if times - usual >= 3 { usual + 1 } else { usual }
}

// The yarn's latest dates are `period` apart, there are enough of them, and any beat since then
// fell on a skipped day.
pub spec fn is_steady(seen: [Day], written: [Day], period: Gap) -> Bool {
  needed = dates_needed(period, seen.size)
  if seen.size < needed { return false }
  last = seen[seen.size - 1]
  (every at in seen.size - needed..seen.size { seen[at] == last - (seen.size - 1 - at) * period })
    and every day in written { day <= last or (day - last) % period != 0 }
}

// The rule is the beat that the yarn keeps, counted from its latest date.
pub spec fn is_steady_beat(rule: Rule, thread: Thread) -> Bool {
  rule is :repeat(period, anchor)
    and is_steady(thread.seen, thread.written, period)
    and thread.seen.last() == anchor
}
