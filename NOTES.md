# Notes

## Open questions
- **Is a meeting that `f` adds at its own date warned of, though the form used to say nothing?**
  Here it is, since rule 16 asks for it. So is one on a month's nth working day that's lost or
  doubled there, and one that's lost because the meeting that it would join was cancelled.

## Rules that must always hold
1. Changing the series from a date onward never adds, moves or removes a meeting before that date.
2. Splitting the series without other edits leaves exactly the same dates.
3. Editing the pattern keeps my moves and cancellations. If one no longer fits, I'm asked, and it's
   dropped only if I say so.
4. Moving or cancelling one meeting touches no other.
5. The dates are the ones that the plain English says, on the calendars and in the export alike.
6. A change that's shown as saved is in the file. A crash, a full disk or a second copy of the
   program never damages or silently overwrites what was saved.
7. Changing the ending never puts a meeting in a break, unless I edit from inside that break.
8. An edit never leaves a moved meeting newly past the last date, or on a holiday that we avoid,
   without asking me.
9. No meeting is on a closed day, unless I moved it there while it was closed, or was asked and kept
   it.
10. A closure takes away only the meetings that are due or would be held in it.
11. No ending lifts a closure, and a break isn't forgotten because a closure covers it.
12. Adding an extra meeting adds that one date, and changes no other.
13. An extra meeting is never lost unless I say so.
14. My move or cancellation never takes away a meeting that a holiday later shifts to its day,
    unless I say so.
15. An edit that leaves the ending alone never forgets a break.
16. No change newly loses, adds or doubles a shifted meeting at any edit's date without telling me
    first.

## Other rules
Patterns
- Each series has its own list of holidays, which begins as 1 January and 25 December and is edited
  in the form. A working day is Monday to Friday, unless it's in that list.
- The last date goes by the day that a meeting is held. So a series that ends on 31 December gets
  1 January's meeting, if the holiday brings that forward.
- "Every 2 weeks" counts from the week that holds the start, and weeks begin on Monday. Months and
  years count the same way.
- The 29th, 30th or 31st falls on the last day of a shorter month. A month with no fifth Tuesday has
  no meeting for it.
- A day has one meeting at most. Two that a holiday brings together become one.
- Only a listed holiday skips or shifts a meeting. A weekend doesn't.
- A holiday never shifts a meeting to before the start or after the last date. It's skipped then.
- "After 10 meetings" counts through every part of the series. A cancelled meeting counts, and one
  that a holiday or a closure skipped doesn't.
- Dates run from the year 0 to 9999. The previews look 100 years ahead.
- The form's calendars skip a month only if it has no meeting either before or after the edit.

Holidays and closures
- A month or a weekday may be cut to three letters or more.
- `29 Feb observed` is a holiday only in leap years, and `29 Feb to 29 Feb` closes nothing in
  others.
- `h` on a day that's listed by its date, and also comes every year, removes the dated entry and
  says that the day is still a holiday.
- In a question or a warning, a month's nth working day is "due" on its nth Monday to Friday, and
  it's shifted if holidays put it on another day.
- Closures don't change which days are working days, or the rhythm of "every 2 weeks".
- A closure that's added from a date skips a meeting that was due in it just before that date, if a
  holiday had put the meeting off until that date or later. So `f` on 31 Aug 2027, closed
  `1 Jul to 30 Aug`, skips the meeting that was put off from the 30th.

Edits
- A split makes two parts of one series, in one file, so "the whole series" and the export still
  cover every meeting.
- An "earlier" meeting is one that's held before the date of the change, wherever the pattern first
  put it.
- An edit changes only the settings that were touched, in every part from its date on. The start
  belongs to the pattern, and the form warns if a later part's pattern will be replaced. Of the
  holidays and closures, only the entries that were added or removed change.
- The form shows the last part's ending, and any edit applies that to every part from its date on.
  But if the series stopped short of that ending and was never resumed, the parts keep their own
  endings, unless the ending is edited or the series would run past it.
- From a date onward, the form's start is that date. It's earlier if the date is in a week, month or
  year that the pattern leaves out, or follows a holiday whose meeting is still to be held. A new
  "Every" counts from that start, so a meeting that a holiday brought forward counts in the month
  that it's held in.
- Later parts that an edit makes alike are joined.
- An edit from a date governs the days on which meetings are held, so one that was already shifted
  to before that date stays. A later change to both sides can shift another there, with a warning.
- There's no warning of a lost, added or doubled meeting if it becomes one with another day's own,
  or was cancelled. Nor is a moved one "lost", since that's asked about, or one that wasn't going to
  be held, or one that's skipped by choice, by a closure or by the start of a break.
- A lost meeting that comes back, since a holiday no longer takes it across, is warned of as added.
- A holiday that was there before a new pattern's start isn't warned of as shifting that pattern's
  nth working day.
- Warnings come before questions, six to a screen. Enter shows any more before it saves.
- A start that's typed can't be after the last date.
- An edit from a date can't rename the series, or end it before a meeting that the pattern has
  before that date.
- `f` on or before the very start edits the whole series, unless a moved or extra meeting is earlier
  still. `h` always applies to the whole series.

Breaks
- A gap that left out no meeting when I resumed isn't a break, so a new pattern may meet in it. Nor
  is the time after an ending, if `f` there only split the series or set an ending that had passed.
- Closures are ignored in asking whether a gap leaves out a meeting. So a series that's ended before
  a closure and resumed after it has a break, which stays if the closure is removed.
- A break that began with a count follows that count, even under a closure, until the ending is
  changed while the break has days. From then on it keeps those days, whatever the pattern becomes.
- If a closure keeps that count from running out, `f` is still inside the break on a day that would
  be in it without the closures.

Exceptions
- A transfer changes the day that a move is said to be from, even if it's held before the edit's
  date.
- A kept exception is asked about again only for a new reason, and rejoins its meeting if the
  pattern comes back.
- Newly closing an exception's original day is a new reason, even if that day had left the pattern.
- A pattern of working days always counts as avoiding holidays.
- Dropping a move whose original day is still in the pattern puts the meeting back there. If another
  was moved to that day, I'm asked about that one too.
- A transfer is offered only to a meeting within 31 days that has no exception of its own, and no
  extra meeting on its day.
- My answer about a shifted meeting lasts while it's shifted to that day. If it goes elsewhere and
  comes back, that's a new reason, even if it's the very meeting that I moved or cancelled there.
- If I hold it there, `c` leaves it out after all, and `m` moves it as the meeting of the day that
  it was due. Neither touches that day's own move or cancellation, which `r` can't restore while
  it's held there.

Extra meetings
- An extra meeting is no part of the pattern. It doesn't count towards an ending, and no start,
  ending, break or holiday affects it. An edit asks about it only if it newly closes its day.
- On a closed day `a` asks first, and saves only if I keep the meeting.
- If an edit puts a regular meeting on its day, nothing is asked, and the day is listed once, as the
  extra meeting. Both are remembered, and the regular one counts as usual. `m` and `c` take just the
  extra one, and leave the regular one there.
- Moving or removing one leaves no trace of it on the old day.
- One may go on a day whose meeting was moved away or cancelled. That move or cancellation stays,
  and `r` can't restore it while the extra meeting is there.
- A move that's kept after an edit is still a move, and not an extra meeting.
- The form's total, as in "That's 6 meetings", includes the extra ones.

Files
- A change that can't be saved isn't made. If another program has changed the file, its series is
  shown instead, and the undo history is cleared. Undo lasts for one session.
- A file that doesn't hold a series is left alone, and the program exits with 1.
- A series' file in the working folder can't be a link that leads out of it.
- An export runs from the first meeting to the date that's given. It replaces a file only after a
  warning, and never the series' own.
