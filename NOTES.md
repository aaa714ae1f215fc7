# Notes
These are the rules that must always hold, and the others that SPEC.md and README.md don't give.

## Rules that must always hold
1. Each date has exactly one row, however late or often I write about it.
2. Nothing that I've written is lost or moved to another date, unless I unpick it myself.
3. A day that I haven't written is unknown, and that includes today. She never takes it as a sign
   that something stopped, and no stretch runs through it.
4. Every pattern that she mentions comes with its dates, and my diary bears out each of them.
5. When I write a day on which a rhythm was due and didn't come, she notices.
6. She answers each entry with its row and exactly one question.
7. Once the diary up to some date shows a rhythm, it stands until a later written date goes against
   it, however many days I skip. The order in which I write the days makes no difference. So a late
   entry or a mend counts as if it had come on time, and may undo a rhythm without going against it.
   A loose rhythm may also become an exact one. And it's counted on from a due day that I skip, so a
   later date may go against it that wouldn't have if I had written that day.
8. An entry under a date heading goes to that date or is refused, and never to another date.
   README.md's known limits list the headings that she misreads, and those that don't wait.
9. Nobody else can read a new diary, at any moment, unless I let them.
10. She only drops a stitch in a loose rhythm when no skipped day could have kept it within its
    range.
11. `/since` changes nothing in my diary, and asks no question of its own. Like any command, it
    first ends an entry that's still open, and `/answer` then answers her question about that entry.
12. The last date that `/since` gives is that of the latest row with the yarn, after any late
    entries, mends and unpicks.
13. She only says that she's casting a rhythm off if `/patterns` would have listed it just before
    that entry or mend.

## Rows
- Rows are numbered from the earliest written date, so an entry before that renumbers them.
- A day whose last note is unpicked is unknown again.
- With no pattern, her question comes from the row.

## Entries
- An entry ends at an empty line, a command, a line with another date, or the end of the input.
- An entry with no date is for the local date on which its first line was typed.
- A line that isn't UTF-8 is refused, and so is the rest of its entry.
- A file that can't be read as a diary is never saved over. That, or a failed save, ends the program
  with exit code 1. A bad option or setting gives 2, and a refused line doesn't change the code.

## Headings
- A heading that's alone on its line waits even if it's refused, or if the open entry has its date
  already. A heading with another date takes its place. The times of waiting headings for one date
  are each written as a line of their own, when the entry comes.
- In "Monday: evening" and "Monday - evening", the word is the entry itself.
- The colon in a time ends no date, so "June 4:30 piano" is about today. But a month and day before
  a time like 10:30 need no colon.
- "Jan 4 pm:" and "June 6 pm:" are refused, since either may be a date or a person and a time.
  "Jan 4 p.m.:" and "June at 6 pm:" are plain text.
- "Monday - Jan 4" is one heading, and may end in a time. It's refused unless Jan 4 is the latest
  Monday, or it would go to another week.
- A heading that only names a day, in a form that she can't read, such as "two days ago:", is refused.
  "Tomorrow:", "Next Monday:", "Last night:", "Friday!" and "Friday at last" are plain text.
- A weekday means the latest one, which may be today. "Last Monday" is never today.
- A month with no year is last year's if it's more than one month ahead.

## Yarns
- A yarn is matched as whole words, in any case. One that's tracked in lower case, or ends in -ing,
  also matches its usual English forms, such as "swam". Any other with a capital is a name, and doesn't.
- An emoji parts words as a space does, and can't be a name by itself. If an older diary has such a
  name, it matches nothing.
- A few names that are everyday words, such as Will and May, only match with their capital.
- A mention doesn't count within four words after "no", "didn't", "skipped", "tomorrow" or the like
  in the same clause, or just before "tomorrow", "was canceled" or "didn't come". A dash ends a
  clause, and the mark in "6:15" doesn't. Nor does one after "Tomorrow" at the start of a line.
- Where a date's lines and mends disagree, the later one wins, but a denial in a line removes nothing.
- There are twelve colors, and further yarns share them. A name can't have `,`, `=` or `?` in it.

## Stretches
- If the last day that she counts has the yarn or was skipped, there's no present stretch.
- She adds how many days are unknown since the yarn's latest date, or if none of those are, since
  the diary's first date. If every day is written, she adds nothing.
- If the clock has gone back, the yarn's latest row may be after today. She still gives it, and
  counts stretches up to it.

## Rhythms
- A yarn's own rhythm is a repeat, days of the week, monthly or loose. These rules hold for all
  four, except where the next two sections differ, and for followers.
- A rhythm takes three dates: four for every other day, five for daily, and three times the number
  of days for several days of the week. It takes one more if the yarn came three times before that.
- A rhythm with exceptions has to be unlikely by chance, as any follower does (src/evidence.stet).
- A yarn has at most one rhythm of its own, and follows each leader at one delay at most. While it
  has one of its own, it's only newly found to be a follower if it comes within three days of its
  leader, and at no other time. A follower that already stands stays, and she lists both.
- A date goes against a rhythm if it's a dropped stitch or off the beat. If a follower comes when
  its leader's day was skipped, that's neither. The date is listed under "also on", and isn't
  counted among the yarn's last fourteen.
- To be found, a repeat has to show its own spacing among the yarn's last fourteen dates, a follower
  has to have two of them, and days of the week have to have come on each of those days.
- She judges a rhythm by its last eight written due dates, or more for a frequent one. She cites
  those, and goes back as far as it takes to show its spacing or each of its weekdays. A late entry
  from before those breaks nothing. Long lists of unknown or off-beat dates are summed up.
- Past twenty knitted dates, she names the first three, those that show the rhythm and the latest
  three, and sums up long runs between them. Three or more days in a row count as one.
- She casts a rhythm off at its third dropped stitch in a row, or sooner if it had only three dates
  or too many exceptions, or if fewer than two of the yarn's last fourteen dates keep to it. An
  exception counts for no more because the days between the beats were skipped.
- A better rhythm only takes another's place on a date that goes against that one, and has to fit
  three more of the written dates. So six days a week are "nearly every day" until the first day off
  after their third week. The better one has to be found afresh, so it doesn't inherit a weekday
  that has long been skipped.
- A reply mentions every rhythm that its row breaks, or else the one with most to do with the row.
  A row also breaks a rhythm by having the leader of a follower whose day is written without it,
  or by a date off the beat that ends it, unless it's the yarn's own and a repeat or days of the
  week take its place.
- She doesn't say when a rhythm is next due on a day when it's due.
- When I add to a row, she tells of its dropped stitches again, but not of a rhythm that it has
  already ended. If a mend ends a rhythm by taking away its first date, or leaves it fewer than
  three, she says nothing of it.

## Monthly rhythms
- Its date may be any up to the 30th. In February, the 29th and 30th fall back to its last day.
- It takes as many dates as "every ninth day" does, two of them in adjoining months. To be found, it
  has to have two of the yarn's last five dates. One that goes by a weekday isn't found or taken up
  if the yarn came on that weekday off the beat more than half as often as on it, so a ragged weekly
  habit isn't called monthly.
- Where several rhythms fit the same dates, she prefers a spacing of up to 28 days, then a monthly
  one, then a longer spacing. Of monthly ones she prefers a date, then the last day, then the first
  to fourth of a weekday, then the last of a weekday.
- If a written date goes against her choice, and a monthly rhythm fits that date and every written
  date that her choice has fitted, she casts hers off and takes that one.

## Loose rhythms
- A yarn's last five dates show one if their gaps differ, the shortest is at least six days, and the
  longest is at most half as long again. More than half of the days from the first to the fifth must
  be written, and the yarn must have no other rhythm of its own. If another is cast off after the
  fifth, the loose one is found then, unless it has already dropped a stitch.
- She gives its shortest and longest gap, and names dates that show both, even off-beat ones.
- "Every 8 to 10 days" is due 8 to 10 days after the yarn's latest date, on the beat or off it.
  Until the yarn next comes, it's also due 8 to 10 days after each skipped due day and each dropped
  stitch.
- A due day that's written without the yarn is only a dropped stitch if no later due day is left.
  She notices at whichever entry settles it, late or not.
- If the yarn comes when it isn't due, and the range can take the gap from its latest date within
  the limits above, the range widens. She says so, and her lists and her count go by the new range,
  for earlier dates too. Otherwise the date is off the beat.
- A range never narrows as the days go on. If a late entry or a mend parts a gap that set the range,
  she counts again, and says so.
- She casts it off once three of its last eight knitted, dropped or off-beat dates aren't knitted.
  She says so at the entry that does it, even if a repeat or days of the week take its place. A late
  entry can also end it by changing the count of later dates, and she says so if it leaves none.
- Once the yarn's last six dates are evenly spaced within the range, or keep to a monthly rhythm,
  that rhythm takes its place, and she cites it from those six on. No other does while it stands.
  Nor does a monthly one while skipped days bridge all five of its gaps, as when I swim every 6 to 8
  days and only write on first Tuesdays.
