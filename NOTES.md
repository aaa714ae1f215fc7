# Notes

## Open questions about the spec
- **Should a refused date wait through empty lines, as a good one does?** We say no, since a refused
  heading is to be treated as before, and an empty line is how you start afresh. So "Jan 20", an
  empty line and "Swam." has the date refused and the swim on today's row, which comes close to
  breaking rule 8.
- **Is "Monday evening", alone or before a dash, a heading?** We say yes, as it is with a colon. The
  ticket only speaks of a date.

## Rules that must always hold
1. Each date has exactly one row, however late or often I write about it.
2. Nothing that I've written is lost or moved to another date, unless I unpick it myself.
3. A day that I skipped is unknown. She never takes it as a sign that something stopped.
4. Every pattern that she mentions comes with its dates, and my diary bears out each of them.
5. When I write a day on which a rhythm was due and didn't come, she notices.
6. She answers each entry with its row and exactly one question.
7. Skipping days never ends or changes a rhythm. Only what I write can.
8. An entry under a date heading goes to that date or is refused, and never to another date.
9. Nobody else can read a new diary, at any moment, unless I let them.

## Rows
- A written day that doesn't mention a yarn is a day without it, today included.
- A skipped date has a gray row, and a late entry reworks that same row.
- With no pattern, her question comes from the row.

## Entries
- An entry ends at an empty line, a command, a line with another date, or the end of the input.
  A date on a line of its own waits for its first line, through any empty ones.
- An entry with no date is for the local date on which its first line was typed.
- A date is only read at the start of a line. "Yesterday I swam" is about today, and so are
  "Friday!" and "Friday at last".
- The colon in a time ends no date, so "June 4:30 piano" is about today.
- A date like 2027-01-04 needs no colon, and nor does a month and day before a time like 10:30.
- A time of day may end a heading, as in "Monday evening:", and is kept with the text.
- "Monday - Jan 4" is refused unless Jan 4 is the latest Monday, or it would go to another week.
- A heading that only names a day, in a form that she can't read, such as "two days ago:", is refused.
  "Tomorrow:", "Next Monday:" and "Last night:" aren't dates, and stay in the entry.
- A weekday means the latest one, which may be today. "Last Monday" is never today.
- A month with no year is last year's if it's more than one month ahead.
- A future date, an impossible one, one like 1/4, or a line that isn't UTF-8 is refused, and so are
  the lines that follow it in that entry.
- Rows are numbered from the earliest written date, so an entry before that renumbers them.
- A skipped day can't be mended or given an answer, and a day whose last note is unpicked is unknown.
- A file that can't be read as a diary is never saved over. That, or a failed save, ends the program
  with exit code 1. A bad option or setting gives 2, and a refused line doesn't change the code.

## Yarns
- She needs no more English than these rules, with `/mend` for the rest.
- A yarn is matched as whole words, in any case. One that's tracked in lower case, or ends in -ing,
  also matches its usual English forms, such as "swam". Any other with a capital is a name, and doesn't.
- A few names that are everyday words, such as Will and May, only match with their capital.
- A mention doesn't count within four words after "no", "didn't", "skipped", "tomorrow" or the like
  in the same clause, or just before "tomorrow", "was canceled" or "didn't come". A dash ends a
  clause, and the mark in "6:15" doesn't. Nor does one after "Tomorrow" at the start of a line.
- Where a date's lines and mends disagree, the later one wins, but a denial in a line removes nothing.
- There are twelve colors, and further yarns share them. A name can't have `,`, `=` or `?` in it.

## Rhythms
- Spacing is exact. Something that comes every eight to ten days, or monthly, isn't found.
- A rhythm takes three dates: four for every other day, five for daily, and three times the number
  of days for several days of the week. It takes one more if the yarn came three times before that.
- A rhythm with exceptions has to be unlikely by chance, as any follower does (src/rhythms.stet).
- A yarn has at most one rhythm of its own. If it has one, it's only also called a follower when it
  comes within three days of its leader, and at no other time.
- If a follower comes and its leader's day was skipped, the date is listed under "also on". It isn't
  called off the beat, and doesn't count against the rhythm.
- Once the diary up to some date shows a yarn's own rhythm, it stands while each later written date
  agrees with it: the yarn came if it was due, and didn't if it wasn't. Only a date that goes
  against it can end it or put another in its place. So six days a week are "nearly every day" until
  the first day off after their third week.
- To be found, a repeat has to show its own spacing among the yarn's last fourteen dates, and days
  of the week have to have come on each of those days.
- She judges a rhythm by its last eight written due dates, or more for a frequent one. She cites
  those, and goes back as far as it takes to show its spacing or each of its weekdays. A late entry
  from before those breaks nothing. Long lists of unknown or off-beat dates are summed up.
- Past twenty knitted dates, she names the first three, those that show the rhythm and the latest
  three, and sums up long stretches between them. Three or more days in a row count as one.
- She casts a rhythm off at its third dropped stitch in a row, or sooner if it had only three dates
  or too many exceptions, or if fewer than two of the yarn's last fourteen dates keep to it. An
  exception counts for no more because the days between the beats were skipped.
- While a rhythm stands, a better one only takes its place once it fits three more of the written
  dates. It has to be found afresh, so it doesn't inherit a weekday that has long been skipped.
- A reply mentions every rhythm that its row breaks, or else the one with most to do with the row.
  A row also breaks a rhythm by having the leader of a follower whose day is written without it,
  or by a date off the beat that leaves its yarn with no rhythm of its own.
