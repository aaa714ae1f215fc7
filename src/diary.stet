// Everything that's saved. Rows and patterns are worked out from it afresh, so a late entry counts
// exactly as if it had come on time.
import json { Json }
import time { Date }
import ./dates { Day }

pub type Note = line(Text)

// A date that was skipped has no page.
pub type Diary { pub readonly pages: Map<Date, List<Note>> = Map() }
  claim every _, notes in @pages { not notes.is_empty() }

pub Diary is Json { is_saved = true }

pub fn Diary.new() -> Diary { Diary {} }

pub fn Diary.is_written(self, day: Day) -> Bool { @pages.has(Date.from_day_number(day)) }

pub fn Diary.notes_on(self, day: Day) -> List<Note> {
  @pages.get(Date.from_day_number(day)) else []
}

pub fn Diary.write(edit self, day: Day, take note: Note) {
  // The note joins what its date already has, and no other date changes.
  claim @notes_on(day) == (old self).notes_on(day) + [old note]
  claim every other: Day {
    other == day or @notes_on(other) == (old self).notes_on(other)
  }

  claim every other: Day {
    @is_written(other) == (other == day or (old self).is_written(other))
  }

  @pages.get_or_insert(Date.from_day_number(day), []).push(note)
}
