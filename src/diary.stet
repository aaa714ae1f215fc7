// Everything that's saved. Rows and patterns are worked out from it afresh, so a late entry counts
// exactly as if it had come on time.
import json { Json }
import time { Date }
import ./dates { Day }
import ./yarns { Yarn }

pub type Note =
  | line(Text)
  | mend(yarn: Text, is_present: Bool)  // The diarist's word on whether a yarn belongs in the row.
  // This isn't read for yarns, since it may be about any day.
  | answer(question: Text, reply: Text)

pub type Diary {
  pub readonly yarns: List<Yarn> = [],
  pub readonly pages: Map<Date, List<Note>> = Map(),  // A date that was skipped has no page.
}
  claim every _, notes in @pages { not notes.is_empty() }

  // Nothing else that's done to a diary changes what's written in it.
  claim every method except [write, unpick] { identical(@pages, old @pages) }

pub Diary is Json { is_saved = true }

pub fn Diary.new() -> Diary { Diary {} }

pub fn Diary.is_written(self, day: Day) -> Bool { @pages.has(Date.from_day_number(day)) }

pub fn Diary.notes_on(self, day: Day) -> List<Note> {
  @pages.get(Date.from_day_number(day)) else []
}

pub fn Diary.write(edit self, day: Day, take note: Note) {
  // The note joins what its date already has, and no other date changes.
  claim @notes_on(day) == (old self).notes_on(day) + [old note]
  claim every other: Day {
    other == day or @notes_on(other) == (old self).notes_on(other)
  }

  claim every other: Day {
    @is_written(other) == (other == day or (old self).is_written(other))
  }

  @pages.get_or_insert(Date.from_day_number(day), []).push(note)
}

// Takes out the date's latest note. A date with none left is unknown again.
pub fn Diary.unpick(edit self, day: Day) -> Note? {
  claim (result is none) == not (old self).is_written(day)
  claim if result is some(note) { (old self).notes_on(day) == @notes_on(day) + [note] }
  claim every other: Day {
    other == day or @notes_on(other) == (old self).notes_on(other)
  }

  date = Date.from_day_number(day)
  var notes = @notes_on(day)
  note = try notes.pop()
  if notes.is_empty() { _ = @pages.swap_remove(date) } else { @pages[date] = notes }
  note
}

pub fn Diary.find_yarn(self, name: Str) -> Size? { @yarns.find_where(yarn => yarn.is_named(name)) }

// Returns the yarn's position. One that's tracked already keeps its color, and gains the new names.
pub fn Diary.track(edit self, name: Str, other_names: [Text]) -> Size {
  index = @find_yarn(name) else @yarns.size
  if index == @yarns.size { @yarns.push(Yarn { name, color: yarns.next_color(@yarns) }) }
  for other in other_names { _ = @yarns[index].other_names.push_unique(other) }
  index
}

pub fn Diary.untrack(edit self, name: Str) -> Yarn? { @yarns.remove(try @find_yarn(name)) }
