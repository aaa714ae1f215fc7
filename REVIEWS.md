# Reviews

## 2027-01-07, of d094992
I ran the built program on:
- about 90 headings, each alone, before a colon and before a dash, and commands inside entries
- 6,000 drawn diaries with changing habits, skipped days, late entries, mends and a clock gone back.
  None crashed.
- 12,000 drawn followers, each with every day written and again with days skipped
- `/since` with unwritten days, other names and an open entry
- empty, cut, foreign and linked files, CRLF, time zones, and her output piped back in. None lost
  anything.
- ten years of 100 yarns, and eighty years of 30. The slowest reply took 2.5 s.

### Bugs, worst first
All dates are in 2027.

**1. One skipped day ends a follower, and she then misses its break.**
- Input: `/track wine, headache`. Write "Wine." on Jan 1, Jan 10, Jan 18, Feb 3 and Feb 13, and
  "Headache." on Jan 6, Jan 15, Jan 23 and Feb 8. Skip Jan 31, and write "Quiet." on every other day
  through Feb 17. On Feb 18, write "Felt fine."
- Right: "headache 5 days after wine" stands, and drops a stitch on Feb 18. She has found it since
  Jan 23, and nothing written goes against it before Feb 18. By rules 5 and 7 in NOTES.md, skipping
  never ends "a rhythm of any kind". With Jan 31 written "Quiet.", she gives just that answer.
- Seen: on Feb 8, the very day that keeps to it, `/patterns` stops listing it, and has "headache
  every eighth day" instead. On Feb 18 she talks of that one, and says nothing of the wine or of a
  stitch dropped in that row. NOTES.md's limit on followers of a yarn with its own rhythm would
  allow this, but it doesn't outrank rule 7. I only saw it with delays of four to six days.

**2. A heading that ends in some times of day puts its entry on today.**
- Input: on Jan 7, `/track swimming`, then `Monday at noon: Swam.`
- Right: the swim goes to Jan 4, as it does for `Monday at 6pm: Swam.`, or it's refused, as for
  `Monday 6 pm: Swam.` README.md says that a heading may end in a time of day, and rule 8 says that
  its entry never goes to another date.
- Seen: Jan 7 gets the swim, Jan 4 stays unknown, and nothing is refused. It's the same for
  `Jan 4 at noon`, `Monday at midnight`, `Jan 4 at 6 p.m.`, `Monday 6:30 p.m.`,
  `Monday late evening` and `Monday morning, 7:30`, before a colon, before a dash or alone.
  `2027-01-04 noon`, an empty line and `Swam.` puts "noon" on Jan 4 and the swim on Jan 7.

**3. "Monday - Jan 4 at 6 pm" goes to the wrong week.**
- Input: on Jan 14, `Monday - Jan 4 at 6 pm`, and `Swam.` on the next line.
- Right: it's refused, as `Monday - Jan 4 6pm` and `Monday - Jan 4 evening` are, or it goes to
  Jan 4 (rule 8).
- Seen: both lines go to Jan 11. So do those under `Monday - Jan 4 6 pm`,
  `Monday - Jan 4 at 6:30 pm` and `Monday - 1/4`. On Jan 7, when the week is right,
  `Monday - Jan 4 6 pm` doesn't wait, so a swim after an empty line lands on Jan 7.

**4. A 24-hour time is taken for a year.**
- Input: on Jan 7, `Jan 4 0930: Swam.`, an empty line, and `Quiet.`
- Right: the swim goes to Jan 4 of this year, or is refused (rule 8). No diarist means the year 930.
- Seen: it goes to Jan 4 930, and today becomes "Row 400,675". `Jan 4 1800:` goes to 1800.

### For the owner to decide
These look deliberate, or the notes name them, but each could hurt.
- **A command cancels a waiting heading without a word.** `Monday evening`, `/since wine`, `Swam.`
  puts the swim on today. So does a refused `Jan 9`, just after she has said that the entry below it
  will be refused. A line such as `/r/knitting meetup` is dropped as an unknown command, and sends
  the rest of a late entry to today.
- **Some lines that look like headings aren't, so the entry lands on today.** `Mon evening`,
  `Jan 4 (Monday)` and `Monday evening, Jan 4` are plain text. Under `2027-01-04 Monday` or
  `Jan 4 - Monday`, with an empty line before `Swam.`, Jan 4 gets just the word "Monday", and so
  counts as a day without swimming. A late entry's second paragraph goes to today too.
- **A line that's only a day and a time is dropped silently,** such as `Friday night` at the end of
  an entry, or a run's time in `Today 24:10`. The ticket asks that nothing is written, but she could
  say so.
- **`/since` has no present stretch after one skipped day.** With wine on Jan 10 and every day
  written through Jan 16, on Jan 18 the "You've gone" line is left out. The ticket would give 8
  days. This is the open question in NOTES.md.
- **`/since` in an open entry changes which question `/answer` answers,** since she first replies to
  that entry. Rule 11 has no such exception.
- **Ways of noting a day off wine count as wine,** and so restart `/since wine`: "A wine-free day.",
  "Wine: none", "Zero wine", "Stayed off the wine." and "No beer, wine or gin." The other way round,
  "Couldn't resist the wine" and "Not much wine" count as days without it.
