import random
import ./helpers { chart_of, jan, unsteady_days }
import ./model { Model }
import ./reader
import ./rhythms

// After any `earlier_notes`, the entry changes no stitch.
fn reply_at(chart: Chart, day: Day, today: Day, earlier_notes: Size) -> Reply {
  before = if earlier_notes == 0 { chart.without(day) } else { chart }
  reply(chart, before, day, today, earlier_notes, :plain)
}

fn reply_to(days: Str, number: Int, earlier_notes: Size = 0) -> Text {
  reader.flat(reply_at(chart_of(days), jan(number), jan(days.size), earlier_notes).text())
}

test "a broken rhythm comes with its dates and a question" {
  said = reply_to("s........s........s.........", 28)
  expect said.contains(
    "I had been finding swimming every ninth day. It was due in this row and isn't there: a "
      + "dropped stitch. knitted: Jan 1, Jan 10, Jan 19 dropped: Jan 28 "
  )
  expect said.ends_with("?")
}

test "she says when a date off the beat ends a rhythm" {
  expect reply_to("s....s....s.s..s.s", 18).contains(
    "every fifth day. This row has it off the beat once too often, so I'm casting that rhythm off. "
      + "knitted: Jan 1, Jan 6, Jan 11, Jan 16 also on: Jan 13, Jan 18 "
  )
}

test "a skipped due date is asked about, and not called dropped" {
  said = reply_to("s........s........s........_.", 29)
  expect said.contains("The row before it is gray") and said.contains("unknown: Jan 28")
  expect said.ends_with("Do you remember whether Thursday, Jan 28 had swimming in it?")
  expect not said.contains("dropped") and not said.contains("had been")
}

test "she doesn't ask about days without a yarn that's in every written row" {
  expect not reply_to("s__" + "s".repeat(20), 1).contains("days without swimming")
}

test "the row is described by its number, its colors and its place" {
  expect reply_to("s.b", 3).contains("Row 3, Sunday, Jan 3.")
  expect reply_to("s.b", 3).contains("red for cake (its first row)")
  expect reply_to("s.b", 2).contains("I went back 1 row")
  expect reply_to("s.b", 2, earlier_notes: 1).contains("the same row as before")
  expect reply_to(".".repeat(30), 30).contains("The far end has reached the curb.")
}

test "she says when a repeat is next due" {
  expect reply_to("s....s....s..", 13).contains("next due on Saturday, Jan 16.")
}

test "every entry, on time or late, gets its row and one question" (seed: u64, earlier_notes: u8) {
  days = unsteady_days(seed)
  for index, mark in days.bytes {
    if mark == '_' { continue }
    for so_far in [days[..index + 1], days[..]] {
      said = reply_to(so_far, index + 1, earlier_notes)
      expect said.count("Row ") == 1 and said.count("?") == 1 and said.ends_with("?")
      expect said.count("I find ") + said.count("I had been finding ") == said.count("knitted: ")
    }
  }
}

test "a yarn has only one first row" {
  expect [1, 2].map(number => reply_to("ss", number).contains("(its first row)")) == [true, false]
}

test "every reply to a life of habits is true of it, however it's worded" (seed: u64) {
  var rng = random.new(seed), diary = Model {}
  start = model.drawn_start(edit rng)
  for day, named in model.habits(edit rng, start, 50) {
    if rng.below(6) > 0 { diary.jot(day, :line(named)) }
  }

  (chart, today) = (Chart(diary.diary()), start + 49)
  for day in chart.written_days.last_items(12) {
    earlier_notes = rng.below(8)
    said = reply_at(chart, day, today, earlier_notes).text()
    blocks = said.split_text("\n\n").map(block => "{block}")
    _ = reader.checked_reply(blocks, earlier_notes > 0, diary, day, today)
  }
}

test "her question about an old row of an unbroken rhythm takes no absence for granted" {
  (period, earlier_notes) = (each(1..=3), each(0..10))
  var diary = Model {}
  for beat in 0..20 { diary.jot(jan(1 + beat * period), :line(["tea"])) }
  today = jan(1 + 19 * period)
  said = reply_at(Chart(diary.diary()), jan(1), today, earlier_notes).text()
  blocks = said.split_text("\n\n").map(block => "{block}")
  expect reader.checked_reply(blocks, earlier_notes > 0, diary, jan(1), today).size == 1
}

test "whichever entry comes last, she says what it does to a loose rhythm, and truly" (seed: u64) {
  var rng = random.new(seed)
  start = model.drawn_start(edit rng)
  diary = model.loosely(edit rng, start, rng.between(7, 16))
  chart = Chart(diary.diary())
  today = chart.horizon(start) + rng.below(3)
  standing = rhythms.find(chart, today)
  for day in chart.written_days.last_items(25) {
    text = reply_at(chart, day, today, 0).text()
    blocks = text.split_text("\n\n").map(block => "{block}")
    mentions = reader.checked_reply(blocks, false, diary, day, today)
    before = rhythms.find(chart.without(day), today).first() else continue
    :loose(rule) = before.rule else continue
    if day < rule.first { continue }

    said = mentions.first() else panic("she said nothing of {rule}")
    gaps = (rule.range.shortest, rule.range.longest)
    dropped = diary.reckon("swimming", gaps, rule.first, today).days(:dropped)
    is_wider = standing.first()?.rule is some(:loose(now))
      and now.range != rule.range
      and now.range.shortest <= gaps.0
      and now.range.longest >= gaps.1
    if is_wider and diary.has("swimming", day) {
      expect said.remark.contains("widened")
    } else if said.remark.contains("counted again") {
      expect said.kept == standing[0].kept and said.beat != :loosely(gaps.0, gaps.1)
    } else if standing.is_empty() {
      expect said.remark.contains("casting that rhythm off")
    } else if dropped.any(date => not before.dropped.has(date)) {
      expect said.dropped == dropped
      expect said.remark.contains("dropped stitch") or said.remark.contains("one stitch too many")
    } else {
      expect not said.remark.contains("dropped stitch") and not said.remark.contains("too many")
    }
  }
}
