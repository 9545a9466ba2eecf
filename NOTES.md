# Notes

## Open questions
The spec is silent on these, so each has an answer that the owner may want to change.

- **Which days are holidays?** It names no country. Each series has its own list, which begins as
  1 January and 25 December and is edited in the form. A working day is Monday to Friday, unless
  it's in that list.
- **Does a split make two series?** Here it makes two parts of one series, in one file, so that
  "the whole series" and the export still cover every meeting.
- **What's an "earlier" meeting?** One that's held before the date of the change, wherever the
  pattern first put it.

## Rules that must always hold
1. Changing the series from a date onward never adds, moves or removes a meeting before that date.
2. Splitting the series without other edits leaves exactly the same dates.
3. Editing the pattern keeps my moves and cancellations. If one no longer fits, I'm asked, and it's
   dropped only if I say so.
4. Moving or cancelling one meeting touches no other.
5. The dates are the ones that the plain English says, on the calendars and in the export alike.
6. A change that's shown as saved is in the file. A crash, a full disk or a second copy of the
   program never damages or silently overwrites what was saved.
