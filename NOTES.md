# Notes

## Open questions about the spec
- **Is a written day that doesn't mention a yarn evidence that it didn't happen?** We say yes, or
  no rhythm could ever break. That holds for today too, although the day isn't over.
- **Does a skipped date have a row?** We say yes, since each date has exactly one. It's knitted in
  gray, and a late entry reworks that same row.
- **What does she ask before there's any pattern?** Still one question, drawn from the row itself.

## Rules that must always hold
1. Each date has exactly one row, however late or often I write about it.
2. Nothing that I've written is lost or moved to another date, unless I unpick it myself.
3. A day that I skipped is unknown. She never takes it as a sign that something stopped.
4. Every pattern that she mentions comes with its dates, and my diary bears out each of them.
5. When I write a day on which a rhythm was due and didn't come, she notices.
6. She answers each entry with its row and exactly one question.
