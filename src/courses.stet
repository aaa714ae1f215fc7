// The life of a loose rhythm, from the five dates that show it until it's cast off.
import ./chart { Chart }
import ./dates { Day }
import ./loose { Count, Loose, Range }
import ./monthly
import ./patterns { Rule }
import ./threads { Thread }

const first_dates = 5
const least_gap = 6

// An exact rhythm takes its place once it has this many of the yarn's dates in a row.
pub const settled_dates = 6

// It's cast off once `too_many_slips` of its last `judged_marks` aren't knitted.
const judged_marks = 8
const too_many_slips = 3

// A knitted, dropped or off-beat date.
data Mark { day: Day, is_knitted: Bool }

pub type Course { count: Count, next_day: Int, marks: List<Mark> = [] }

fn Course.new(rule: Loose) -> Course { Course { count: Count(rule), next_day: rule.first } }

fn is_close(shortest: Int, longest: Int) -> Bool {
  shortest >= least_gap and 2 * longest <= 3 * shortest
}

// The rule that the last five of these dates show.
fn shown_by(seen: [Day], thread: Thread) -> Loose? {
  if seen.size < first_dates { return none }
  (first, fifth) = (seen[seen.size - first_dates], seen[seen.size - 1])
  gaps = dates.gaps(seen.last_items(first_dates))
  (shortest, longest) = (try gaps.min(), try gaps.max())
  if shortest == longest or not is_close(shortest, longest) { return none }
  if 2 * thread.count_written(first, fifth) <= fifth - first + 1 { return none }
  Loose { yarn: thread.yarn, range: Range { shortest, longest }, first }
}

// The rhythm that the thread's last dates show, unless it has dropped a stitch since.
pub fn begin(chart: Chart, thread: Thread) -> Course? {
  var course = Course(try shown_by(thread.seen, thread))
  course.follow(chart, try thread.written.last())
  if course.marks.all(mark => mark.is_knitted) { course } else { none }
}

// Takes in the gap before the thread's last date, if the range can. All of its dates are then
// counted again, by the next `follow`.
pub fn Course.widen(edit self, thread: Thread) {
  (rule, gap) = (@count.rule, dates.gaps(thread.seen.last_items(2))[0])
  (shortest, longest) = (min(rule.range.shortest, gap), max(rule.range.longest, gap))
  if not rule.range.has(gap) and is_close(shortest, longest) {
    self = Course(Loose { ..rule, range: Range { shortest, longest } })
  }
}

// Goes on to the next written day.
pub fn Course.follow(edit self, chart: Chart, until: Day) {
  for day in @next_day..until + 1 {
    (is_due, stitch) = (@count.pass(day, chart), chart.stitch(@count.rule.yarn, day))
    if stitch == :present or (is_due and stitch == :absent) {
      @marks.push(Mark { day, is_knitted: is_due and stitch == :present })
    }
  }

  @next_day = until + 1
}

pub fn Course.is_cast_off(self) -> Bool {
  @marks.last_items(judged_marks).count(mark => not mark.is_knitted) >= too_many_slips
}

// The exact rules that the thread's last dates keep to, and that may take its place.
pub fn Course.successors(self, thread: Thread) -> List<Rule> {
  claim every rule in result { rule is not :after(_, _) }

  if thread.seen.size < settled_dates { return [] }
  recent = thread.seen.last_items(settled_dates)
  (range, gaps) = (@count.rule.range, dates.gaps(recent))
  if range.has(gaps[0]) and gaps.all(gap => gap == gaps[0]) {
    return [:repeat(gaps[0], recent[settled_dates - 1])]
  }

  if gaps.any(gap => gap < monthly.least_gap) { return [] }

  // Writing only once a month makes anything look monthly, and skipping mustn't change a rhythm.
  is_bridged = gaps.all(gap => gap > range.longest)
    and @marks.last_items(gaps.size).all(mark => mark.is_knitted)
  if is_bridged or monthly.adjoining(recent) is none { return [] }
  monthly.due_on(recent[0])
    .filter(kind => recent.all(day => kind.is_due(day)))
    .map(kind => Rule.monthly(kind))
}

// The rule, counted from far enough back to give the dates that it's judged by and that show it.
pub fn Course.as_cited(self, thread: Thread) -> Loose {
  rule = @count.rule
  oldest = min(@marks.last_items(judged_marks)[0].day, rule.range.showing_dates(thread.seen)[0])
  first = @marks.last_where(mark => mark.is_knitted and mark.day <= oldest)
    else panic("it has shown its range since its first date, which is knitted")
  Loose { ..rule, first: first.day }
}

// Too many slips in this many gaps always fall within `judged_marks`, even if each is a dropped
// stitch before a knitted date. There are still too few gaps to have both those and a first
// showing.
const telling_gaps = 6

// False only if no loose rhythm can stand at the yarn's last date. One would have been shown since
// the last run of dates that's too ragged for any range.
pub fn may_stand(thread: Thread) -> Bool {
  for size in reverse first_dates..thread.seen.size + 1 {
    seen = thread.seen[..size]
    if shown_by(seen, thread) is not none { return true }
    if size > telling_gaps and is_ragged(seen.last_items(telling_gaps + 1), thread) { return false }
  }

  false
}

// Whatever the range, too many of these dates' gaps have a slip.
fn is_ragged(seen: [Day], thread: Thread) -> Bool {
  for shortest in least_gap..seen[seen.size - 1] - seen[0] {
    var slips = 0
    for at in 1..seen.size {
      slips += Int(has_slip(seen[at - 1], seen[at], shortest, thread))
    }

    if slips < too_many_slips { return false }
  }

  true
}

// No range that begins at `shortest` leads from one date to the next, even by a skipped day.
fn has_slip(earlier: Day, later: Day, shortest: Int, thread: Thread) -> Bool {
  gap = later - earlier
  if gap < 2 * shortest { return gap < shortest or not is_close(shortest, gap) }
  thread.count_written(earlier + shortest, later - shortest) > gap - 2 * shortest
}
