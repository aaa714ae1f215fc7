# Reviews

## 2027-01-07, of d094992
I ran the built program on:
- about 90 headings, each alone, before a colon and before a dash, and commands inside entries
- 6,000 drawn diaries with changing habits, skipped days, late entries, mends and a clock gone back.
  None crashed.
- 12,000 drawn followers, each with every day written and again with days skipped
- `/since` with unwritten days, other names and an open entry
- empty, cut, foreign and linked files, CRLF, time zones, and her output piped back in. None lost
  anything.
- ten years of 100 yarns, and eighty years of 30. The slowest reply took 2.5 s.

### Bugs, worst first
All dates are in 2027.

**1. One skipped day ends a follower, and she then misses its break.**
- Input: `/track wine, headache`. Write "Wine." on Jan 1, Jan 10, Jan 18, Feb 3 and Feb 13, and
  "Headache." on Jan 6, Jan 15, Jan 23 and Feb 8. Skip Jan 31, and write "Quiet." on every other day
  through Feb 17. On Feb 18, write "Felt fine."
- Right: "headache 5 days after wine" stands, and drops a stitch on Feb 18. She has found it since
  Jan 23, and nothing written goes against it before Feb 18. By rules 5 and 7 in NOTES.md, skipping
  never ends "a rhythm of any kind". With Jan 31 written "Quiet.", she gives just that answer.
- Seen: on Feb 8, the very day that keeps to it, `/patterns` stops listing it, and has "headache
  every eighth day" instead. On Feb 18 she talks of that one, and says nothing of the wine or of a
  stitch dropped in that row. NOTES.md's limit on followers of a yarn with its own rhythm would
  allow this, but it doesn't outrank rule 7. I only saw it with delays of four to six days.

**2. A heading that ends in some times of day puts its entry on today.**
- Input: on Jan 7, `/track swimming`, then `Monday at noon: Swam.`
- Right: the swim goes to Jan 4, as it does for `Monday at 6pm: Swam.`, or it's refused, as for
  `Monday 6 pm: Swam.` README.md says that a heading may end in a time of day, and rule 8 says that
  its entry never goes to another date.
- Seen: Jan 7 gets the swim, Jan 4 stays unknown, and nothing is refused. It's the same for
  `Jan 4 at noon`, `Monday at midnight`, `Jan 4 at 6 p.m.`, `Monday 6:30 p.m.`,
  `Monday late evening` and `Monday morning, 7:30`, before a colon, before a dash or alone.
  `2027-01-04 noon`, an empty line and `Swam.` puts "noon" on Jan 4 and the swim on Jan 7.

**3. "Monday - Jan 4 at 6 pm" goes to the wrong week.**
- Input: on Jan 14, `Monday - Jan 4 at 6 pm`, and `Swam.` on the next line.
- Right: it's refused, as `Monday - Jan 4 6pm` and `Monday - Jan 4 evening` are, or it goes to
  Jan 4 (rule 8).
- Seen: both lines go to Jan 11. So do those under `Monday - Jan 4 6 pm`,
  `Monday - Jan 4 at 6:30 pm` and `Monday - 1/4`. On Jan 7, when the week is right,
  `Monday - Jan 4 6 pm` doesn't wait, so a swim after an empty line lands on Jan 7.

**4. A 24-hour time is taken for a year.**
- Input: on Jan 7, `Jan 4 0930: Swam.`, an empty line, and `Quiet.`
- Right: the swim goes to Jan 4 of this year, or is refused (rule 8). No diarist means the year 930.
- Seen: it goes to Jan 4 930, and today becomes "Row 400,675". `Jan 4 1800:` goes to 1800.

### For the owner to decide
These look deliberate, or the notes name them, but each could hurt.
- **A command cancels a waiting heading without a word.** `Monday evening`, `/since wine`, `Swam.`
  puts the swim on today. So does a refused `Jan 9`, just after she has said that the entry below it
  will be refused. A line such as `/r/knitting meetup` is dropped as an unknown command, and sends
  the rest of a late entry to today.
- **Some lines that look like headings aren't, so the entry lands on today.** `Mon evening`,
  `Jan 4 (Monday)` and `Monday evening, Jan 4` are plain text. Under `2027-01-04 Monday` or
  `Jan 4 - Monday`, with an empty line before `Swam.`, Jan 4 gets just the word "Monday", and so
  counts as a day without swimming. A late entry's second paragraph goes to today too.
- **A line that's only a day and a time is dropped silently,** such as `Friday night` at the end of
  an entry, or a run's time in `Today 24:10`. The ticket asks that nothing is written, but she could
  say so.
- **`/since` has no present stretch after one skipped day.** With wine on Jan 10 and every day
  written through Jan 16, on Jan 18 the "You've gone" line is left out. The ticket would give 8
  days. This is the open question in NOTES.md.
- **`/since` in an open entry changes which question `/answer` answers,** since she first replies to
  that entry. Rule 11 has no such exception.
- **Ways of noting a day off wine count as wine,** and so restart `/since wine`: "A wine-free day.",
  "Wine: none", "Zero wine", "Stayed off the wine." and "No beer, wine or gin." The other way round,
  "Couldn't resist the wine" and "Not much wine" count as days without it.

## 2027-01-07, a second review, of c3fe57f
The code is as it was for the review above, so its bugs stand. I ran the built program on:
- about 110 lines for finding yarns: word forms, denials, abbreviations, accents and emoji
- 3,000 drawn diaries with exceptions, comparing each reply with `/patterns` before and after it
- 12,000 drawn rhythms of a yarn's own, most with exceptions, with every day written and again with
  days skipped, and 3,000 changes from one habit to another. None crashed.
- notes added to old rows, unpicks, Ctrl-C on a terminal, four sessions at once, a diary shared with
  a group, a byte-order mark, control characters, a 5 MB line, and the years 0 and 9999
- twenty years of 15 ragged habits, where the slowest reply took 0.25 s. Piping in five years of
  entries with ten yarns took 24 s.

### Bugs, worst first
All dates are in 2027. In bugs 5 to 8, each day from Jan 1 on that isn't named is written "Quiet."

**5. Skipped days end a next-day follower that once dropped a stitch, and she misses its break.**
- Input: `/track wine, headache`. Write "Wine." on Jan 1, 4, 9, 13, 20 and 27, and "Headache." on
  Jan 2, 5, 10 and 21. Skip Jan 15 to Jan 19, and go on through Jan 28.
- Right: "headache the day after wine" picks up its stitch on Jan 21 and drops one on Jan 28, as it
  does when those five days are written "Quiet." (rules 5 and 7).
- Seen: on Jan 20 she still has it, and asks "Can you feel headache coming this time?" The headache
  comes, and that entry makes the rhythm vanish without a word. `/patterns` says "No rhythm is
  showing", and Jan 28 is just a plain row. Unlike in bug 1, the delay is one day, and headache has
  no rhythm of its own.

**6. Some emoji hide the word after them, so she drops a stitch that was knitted.**
- Input: `/track Mom`. Write "Mom." on Jan 1, 10 and 19. On Jan 28, write `❤️Mom came for lunch.`
  The heart is the usual one, U+2764 U+FE0F.
- Right: the row has Mom, who is there as a whole word. It does with `💕Mom came for lunch.`
- Seen: a plain row, a dropped stitch, and "What took the place of Mom today?" `/since Mom` gives
  Jan 19. `☕️wine` hides wine in the same way.

**7. A late date off the beat ends a follower, and she doesn't say so.**
- Input: `/track wine, headache`. Write "Wine." on Jan 1, 4 and 9, and "Headache." on Jan 2, 5 and
  10. Skip Jan 7. On Jan 12, `/patterns` lists the follower. Then write `Jan 7: Headache.`
- Right: she says that she's casting it off, with its dates, as she does for "every ninth day". By
  NOTES.md, a reply mentions every rhythm that its row breaks, also "by a date off the beat that
  ends it".
- Seen: she only describes the row and asks "What led up to headache?", and `/patterns` has none.

**8. A note added to an old row casts off a rhythm that never stood.**
- Input: `/track swimming`. Write "Swam." on Jan 1, 10 and 28, and go on through Jan 29. She finds
  no rhythm on any of those days. Then write `Jan 19: It rained too.`
- Right: the row and a question about it. Jan 19 was already written without swimming, so the line
  changes no stitch and ends nothing.
- Seen: "I find swimming every ninth day. This row drops one stitch too many, so I'm casting that
  rhythm off", and "What has grown into the space that swimming used to have?", the day after a swim.

**9. An emoji that's accepted as a name matches other emoji.**
- Input: `/track coffee = ☕️` (U+2615 U+FE0F), then `Lovely day ☀️` (U+2600 U+FE0F).
- Right: the name is refused, as `🍷` is, or it only matches the cup.
- Seen: the row has coffee, and `/since coffee` gives today. After `/track flying = ✈️`, it has
  flying too.

### For the owner to decide
These look deliberate, or the notes name them, but each could hurt.
- **One skipped due day can cost a loose rhythm.** Swim on Jan 1, 7, 15, 22 and 28, and Feb 13 and
  15. With every day written, Feb 13 is knitted, and the rhythm stands on Feb 15. With Feb 4
  skipped, she only counts on from Feb 4, so Feb 13 is off the beat, and Feb 15 casts it off. That
  follows "Loose rhythms" in NOTES.md, but sits badly with rule 7.
- **`/unpick` just after a late entry takes today's last line,** and leaves the late one. She prints
  what she took, but it can only be typed in again.
- **Unpicking the one line under `Monday evening` leaves the word "evening".** So the day stays
  written, and `/since wine` counts it as a day without wine, until a second `/unpick Monday`.
- **Ordinary lines are taken for headings.** A blood pressure, `120/80`, or `9-5: work` is refused
  as a date, along with the rest of its entry. `Sun: bright all day` sends its entry to last Sunday.
- **A birthday drops a stitch in a leap year.** After Mar 10 of 2025, 2026 and 2027 she finds "every
  365 days", misses it on Mar 9 2028, and calls Mar 10 off the beat.
- **More lines count that shouldn't.** An abbreviation's period ends a denial, as in "Skipped my
  6 a.m. swim" and "Didn't see Dr. Lee" (with Lee tracked). "Didn´t swim", "Swimming has been
  canceled" and "Tomorrow morning: swimming" count as swims. Book club is found in "Finished my
  book. Club sandwich for lunch.", and bees in "being".
