# Notes

## Rules that must always hold
1. Changing the series from a date onward never adds, moves or removes a meeting before that date.
2. Splitting the series without other edits leaves exactly the same dates.
3. An edit keeps my moves, cancellations and extra meetings. If one no longer fits, I'm asked, and
   it's lost only if I say so. That includes a moved meeting that's newly past the last date, or on
   a holiday that we avoid.
4. Moving, cancelling or adding one meeting changes no other. Nor does a move or a cancellation take
   away a meeting that a holiday later shifts to its day, unless I say so.
5. The dates are the ones that the plain English says, on the calendars and in the export alike.
6. A change that's shown as saved is in the file. A crash, a full disk or a second copy of the
   program never damages or silently overwrites what was saved.
7. A break is never forgotten, even while a closure covers it, and changing the ending never puts a
   meeting in one, unless I change it from inside that break.
8. A closure takes away only the meetings that are due or would be held in it, and no ending lifts
   it. No meeting is on a closed day, unless I moved it there while it was closed, or was asked and
   kept it.
9. No change newly loses, adds or doubles a shifted meeting at any edit's date, its own included,
   without telling me first.

## Other rules
Patterns
- Each series has its own list of holidays, which begins as 1 January and 25 December. A working day
  is Monday to Friday, unless it's in that list.
- Only a listed holiday skips or shifts a meeting. A weekend doesn't.
- The start and the last date go by the day that a meeting is held. So one that a holiday would
  shift outside them is skipped, and a series that ends on 31 December gets 1 January's meeting, if
  the holiday brings that forward.
- "Every 2 weeks" counts from the week that holds the start, and weeks begin on Monday. Months and
  years count the same way.
- The 29th, 30th or 31st falls on the last day of a shorter month. A month with no fifth Tuesday has
  no meeting for it.
- A day has one meeting at most. Two that a holiday brings together become one.
- "After 10 meetings" counts through every part of the series. A cancelled meeting counts, and one
  that a holiday skipped doesn't.
- Dates run from the year 0 to 9999. The previews look 100 years ahead.
- The form's calendars skip a month only if it has no meeting either before or after the edit.

Holidays and closures
- A month or a weekday may be cut to three letters or more.
- `29 Feb observed` is a holiday only in leap years, and `29 Feb to 29 Feb` closes nothing in
  others.
- `h` on a day that's listed by its date, and also comes every year, removes the dated entry and
  says that the day is still a holiday.
- Closures don't change which days are working days, or the rhythm of "every 2 weeks".
- A closure that's added from a date skips a meeting that was due in it just before that date, if a
  holiday had put the meeting off until that date or later. So `f` on 31 Aug 2027, closed
  `1 Jul to 30 Aug`, skips the meeting that was put off from the 30th.

Edits
- The parts of a series are in one file, and "the whole series" and the export cover them all. Later
  parts that an edit makes alike are joined.
- An edit from a date governs the days on which meetings are held. So an "earlier" meeting is one
  that's held before that date, wherever the pattern first put it.
- The form shows the pattern of the part that it opens on, and `e` opens on the first, even if that
  has no meetings. It warns if a later part's pattern will be replaced.
- The form shows the last part's ending, and any edit applies that to every part from its date on.
  But if the series stopped short of that ending and was never resumed, the parts keep their own
  endings, unless the ending is edited or the series would run past it.
- From a date onward, the form's start is that date. It's earlier if the date is in a week, month or
  year that the pattern leaves out, or follows a holiday whose meeting is still to be held.
- A start that's typed can't be after the last date.
- An edit from a date can't rename the series, or end it before a meeting that the pattern has
  before that date.

Warnings of a lost, added or doubled meeting
- They come before questions, six to a screen. Enter shows any more before it saves.
- There's none if the meeting becomes one with another day's own, or was cancelled. But it's lost if
  the meeting that it would join was cancelled.
- A moved meeting isn't "lost", since that's asked about. Nor is one that wasn't going to be held,
  or one that's skipped by choice, by a closure or by the start of a break.
- A lost meeting that comes back, since a holiday no longer takes it across, is warned of as added.
- Here and in a question, a month's nth working day is "due" on its nth Monday to Friday, and it's
  shifted if holidays put it on another day. But a holiday that was there before a new pattern's
  start isn't warned of as shifting it.

Breaks
- A gap that left out no meeting when I resumed isn't a break, so a new pattern may meet in it. Nor
  is the time after an ending, if `f` there only split the series or set an ending that had passed.
- Closures are ignored in asking whether a gap leaves out a meeting. So a series that's ended before
  a closure and resumed after it has a break.
- A break that began with a count follows it, even under a closure, only until the ending is changed
  while the break has days. From then on it keeps those days, whatever the pattern becomes.
- If a closure keeps that count from running out, `f` is still inside the break on a day that would
  be in it without the closures.

Moves and cancellations
- One that I keep is asked about again only for a new reason, and rejoins its meeting if the pattern
  comes back. Newly closing its original day is a new reason, even if that day had left the pattern.
- A later start doesn't ask about a meeting that was moved to before it, if its original day is
  still in the pattern.
- A pattern of working days always counts as avoiding holidays.
- A move whose original day has left the pattern doesn't count towards the ending, so keeping it can
  give five meetings in a series of four. If I move it back to that day, its Note is still "Moved
  from" that day, even when the pattern comes back.
- If I keep a move on a day that the pattern now takes, and then move that day's one meeting again,
  the pattern's own is left cancelled. `r` on that day brings it back.
- If dropping a move puts its meeting back on a day that another was moved to, I'm asked about that
  one too. If the day has an extra meeting, the two share it with no question.

A meeting that's shifted to the day of a move or a cancellation
- My answer lasts while it's shifted to that day. If it goes elsewhere and comes back, that's a new
  reason, even if it's the very meeting that I moved or cancelled there.
- If I hold it there, `c` leaves it out after all, and `m` moves it as the meeting of the day that
  it was due. Neither touches that day's own move or cancellation.

Extra meetings
- If an edit puts a regular meeting on an extra one's day, nothing is asked. The day is listed as
  the extra meeting, and the regular one counts as usual.
- One may go on a day whose meeting was moved away or cancelled. That move or cancellation stays.
- The form's total, as in "That's 6 meetings", includes the extra ones.

Files
- A change that can't be saved isn't made. If another program has changed the file, its series is
  shown instead, and the undo history is cleared. Undo lasts for one session.
- A file that doesn't hold a series is left alone, and the program exits with 1.
- A series' file in the working folder can't be a link that leads out of it.
- An export runs from the first meeting to the date that's given.
