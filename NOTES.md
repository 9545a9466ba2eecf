# Notes

## Open questions
- **Is a meeting "lost" if it wasn't going to be held?** Here it isn't. So changing "skip the
  meeting" to "workday before" from a holiday leaves that day's meeting skipped, with no warning.

## Rules that must always hold
1. Changing the series from a date onward never adds, moves or removes a meeting before that date.
2. Splitting the series without other edits leaves exactly the same dates.
3. Editing the pattern keeps my moves and cancellations. If one no longer fits, I'm asked, and it's
   dropped only if I say so.
4. Moving or cancelling one meeting touches no other.
5. The dates are the ones that the plain English says, on the calendars and in the export alike.
6. A change that's shown as saved is in the file. A crash, a full disk or a second copy of the
   program never damages or silently overwrites what was saved.
7. Changing the ending never puts a meeting in a break, unless I edit from inside that break.
8. An edit never leaves a moved meeting newly past the last date, or on a holiday that we avoid,
   without asking me.

## Other rules
Patterns
- Each series has its own list of holidays, which begins as 1 January and 25 December and is edited
  in the form. A working day is Monday to Friday, unless it's in that list.
- The last date goes by the day that a meeting is held. So a series that ends on 31 December gets
  1 January's meeting, if the holiday brings that forward.
- "Every 2 weeks" counts from the week that holds the start, and weeks begin on Monday. Months and
  years count the same way.
- The 29th, 30th or 31st falls on the last day of a shorter month. A month with no fifth Tuesday has
  no meeting for it.
- A day has one meeting at most. Two that a holiday brings together become one.
- Only a listed holiday skips or shifts a meeting. A weekend doesn't.
- A holiday never shifts a meeting to before the start or after the last date. It's skipped then.
- "After 10 meetings" counts through every part of the series. A cancelled meeting counts, and one
  that a holiday skipped doesn't.
- Dates run from the year 0 to 9999. The previews look 100 years ahead.
- The form's calendars skip a month only if it has no meeting either before or after the edit.

Edits
- A split makes two parts of one series, in one file, so "the whole series" and the export still
  cover every meeting.
- An "earlier" meeting is one that's held before the date of the change, wherever the pattern first
  put it.
- An edit changes only the settings that were touched, in every part from its date on. The start
  belongs to the pattern, and the form warns if a later part's pattern will be replaced.
- The form shows the last part's ending, and any edit applies that to every part from its date on.
  But if the series was resumed and its ending hasn't been changed since, the parts keep their own
  endings and so their break, unless the ending is edited or the series would run past it.
- From a date onward, the form's start is that date. It's earlier if the date is in a week, month or
  year that the pattern leaves out, or follows a holiday whose meeting is still to be held. A new
  "Every" counts from that start, so a meeting that a holiday brought forward counts in the month
  that it's held in.
- Later parts that an edit makes alike are joined.
- An edit from a date governs the days on which meetings are held. So a holiday can't shift a
  meeting back before that date, and one that was already shifted there stays.
- The form doesn't warn of a doubled or lost meeting if it becomes one with another day's own, or
  was cancelled. Nor is a moved one "lost", since that's asked about.
- A start that's typed can't be after the last date.
- An edit from a date can't rename the series, or end it before a meeting that the pattern has
  before that date.
- `f` on or before the very start edits the whole series. `h` always applies to the whole series.

Breaks
- A gap that leaves out no meeting isn't a break, so a new pattern may meet in it. Nor is the time
  after an ending, if `f` there only split the series or set an ending that had already passed.
- A break that began with a count follows that count until the ending is next changed. From then on
  every break keeps its days, whatever the pattern becomes.
- Until then, a break is forgotten if another edit leaves it with no meeting to leave out, or uses
  up the series' count before it.

Exceptions
- A transfer changes the day that a move is said to be from, even if it's held before the edit's
  date.
- A kept exception is asked about again only for a new reason, and rejoins its meeting if the
  pattern comes back.
- A pattern of working days always counts as avoiding holidays.
- Dropping a move whose original day is still in the pattern puts the meeting back there. If another
  was moved to that day, I'm asked about that one too.
- A transfer is offered only to a meeting within 31 days that has no exception of its own.

Files
- A change that can't be saved isn't made. If another program has changed the file, its series is
  shown instead, and the undo history is cleared. Undo lasts for one session.
- A file that doesn't hold a series is left alone, and the program exits with 1.
- A series' file in the working folder can't be a link that leads out of it.
- An export runs from the first meeting to the date that's given. It replaces a file only after a
  warning, and never the series' own.
