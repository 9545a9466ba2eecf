# Reviews
The four bugs below have since been dealt with, and so have the first review's first two points for
the owner. README.md says what happens now.

## 7 Jan 2027, at 60008b4
W is every Wednesday from 6 Jan 2027, with no end. All dates are in 2027.

### Bug
**A move that was kept takes away a different meeting, when a holiday shifts that to the move's old
day.**

1. Make W, with On those set to `workday after`. Move 13 Jan to Fri 15 Jan.
2. `e`, Tuesdays in place of Wednesdays. Answer `k`, and not `t`, which would hold it in place of
   Tue 12 Jan. January has 12, 15, 19 and 26.
3. `h` on Tue 12 Jan.

January should have 13, 15, 19 and 26, or I should be asked. The screen says "A meeting on a holiday
goes to the working day after" (rule 5), and I chose to have both meetings. NOTES.md has a kept move
rejoin its meeting if the pattern comes back, but Wednesdays haven't come back.

The program says "Saved." and asks nothing. The calendars and the export have 15, 19 and 26, so the
meeting of the 12th is gone. `h` on the 19th, for comparison, puts that meeting on the 20th.

### For the owner to decide
I saw each of these. The notes allow them, or don't say.

- **Making an edit and then its opposite can fill in a break.** README.md says that other edits keep
  a break, but NOTES.md lets one be forgotten. There's no warning, and `h` has no preview.
  - W ends on 13 Jan, and is resumed by `f` on 27 Jan. `h` twice on 20 Jan leaves a meeting there.
  - W ends after 10, and is resumed on 1 May. Every 2 weeks and then every week again leaves seven
    meetings in the break, from 17 Mar to 28 Apr.
  - W ends after 3, and is resumed on 1 Mar. Closing `10 Jan 2027 to 20 Feb 2027` and then removing
    that leaves a meeting on 24 Feb.
- **A holiday can shift a meeting onto a cancelled one, and then neither is held.** W with Tuesdays
  too and `workday after`, `c` on 13 Jan, `h` on 12 Jan. That week has no meeting, and nothing is
  asked.
- **An export doesn't notice that the file has changed.** With two copies open, cancel 13 Jan in
  one. The other still shows it and exports it, with no warning.
- **`e` can show a pattern that has no meetings.** W, `a` on 4 Jan, then `f` on 6 Jan and Thursdays.
  `e` still has Wednesday ticked, though every regular meeting is on a Thursday.
- **A later start doesn't ask about a meeting that was moved to before it,** as an earlier last date
  would. W, move 3 Feb to 29 Jan, and start on 1 Feb. 29 Jan stays.
- **Dropping a move can merge it with an extra meeting,** where `r` would refuse. W, move 13 Jan to
  the 14th, `a` on the 13th, `h` on the 14th and `d`. The question doesn't mention the extra one.

### What I tried
All of it was on the built program, in a terminal, and found nothing else.

- About 1,000 random sessions of 12 actions, with each export compared with a separate model of the
  dates. About 1,400 more made breaks, and then changed a closure or the ending and changed it back.
- Two copies, and a file that was cut short, removed, in another folder or reached through a link.
  Exports over the series, links and a folder.
- Names with quotes, formulas and wide letters, pasted lists, other keys while a question is open,
  screens from 1 by 1 to 300 by 100, and closing the terminal.
- The largest counts and intervals, 500 holidays, a whole year closed and an ending in 9999. A key
  took 0.6 s at most, apart from about a second for `x` over 8,000 years. Only a start in the year
  27 with a count of 999,999 was slow, at up to 8 s a key.

## 7 Jan 2027, second review, at 186340e
The code hasn't changed, so the bug above is still open. W and the year are as above.

### Bugs
All three come from changing the holidays of the whole series, by `h` or `e`, after an `f` that's
on or next to the holiday. In each, the program says "Saved." and neither warns nor asks.

**1. A meeting is lost.** Make W, with `workday after`. `f` on Thu 4 Mar, and tick Saturday too.
Then `h` on Wed 3 Mar.

That meeting should go to Thu 4 Mar, or I should be warned. The series has no end, and on both sides
of the 4th the screen has Wednesdays and says "A meeting on a holiday goes to the working day after"
(rule 5). With `h` first and then the same `f`, it's on the 4th. Instead, the calendars and the
export go from 24 Feb to 6 Mar.

**2. A holiday on a day with no meeting adds one.** Make W, with `workday before`. `f` on Wed 3 Mar,
with Fridays in place of Wednesdays, which leaves 24 Feb and then 5 Mar. Then `h` on 3 Mar.

No date should change, since I had done away with that meeting. NOTES.md says of an edit from a date
that "a holiday can't shift a meeting back before that date". Its exception is for one that was
already shifted there, and this one wasn't. Instead, the calendars and the export gain Tue 2 Mar,
"In place of the holiday on Wed 3 Mar 2027". Two more ways to see it:

- The last working day of each month. `f` on 31 Mar, to the first working day. `h` on 31 Mar adds a
  meeting on 30 Mar, two days before the one on 1 Apr.
- The 1st of each month from 1 Nov 2027, with the usual holidays. `f` on 1 Jan 2028, to the 15th.
  `e` and `workday before` adds 31 Dec, so January's meeting is held then and on the 15th.

**3. A meeting is held twice.** Make W, with `workday before`. `f` on Wed 3 Mar, and choose
`workday after`, which changes no date that week. Then `h` on 3 Mar, or add that holiday with `e`.

It should be held once, on 4 Mar, by the same line of NOTES.md. Failing that, README.md says that
the form warns of a meeting that's held on both sides of an edit's date. Instead, the export has
2 Mar and 4 Mar, each "In place of the holiday on Wed 3 Mar 2027". `e` marks both as new, but has no
warning, and `h` has no preview.

### For the owner to decide
- **A kept move stops counting towards the ending.** W ends after 4. Move 13 Jan to the 15th, `h` on
  the 13th and `k`. That adds 3 Feb, which the question doesn't mention. The form then says both
  "for 4 meetings in all" and "That's 5 meetings".
- **Moving and restoring can leave another meeting cancelled.** W, move 13 Jan to the 14th, tick
  Thursday too and `k`, to hold one meeting that day. Move it to the 15th, and `r`. The 13th is
  back, but the screen says that Thu 14 Jan's meeting "was cancelled".
- **A meeting can be "Moved from" its own day.** W, move 13 Jan to the 15th, change to Mondays and
  `k`, and move it back to the 13th. The export's Note is "Moved from Wed 13 Jan 2027", and stays so
  when Wednesdays come back.

### What I tried
All of it was on the built program, in a terminal, and found nothing else.

- 200 random sessions of 10 actions. About 800 previews had their marks, total and number of
  questions compared with what was then asked and exported. The sessions were then undone step by
  step, with the file compared each time, and given 300 random keys in bursts, and reopened.
- Files with kept moves and a resumed series, written by the builds from before each of the last
  three tickets. They open with the same dates, and those builds refuse a newer file.
- Eleven settings of TZ, odd file arguments, a series named dates.csv, and descriptions that are too
  long for their panels.
- 20 years of history, with 250 moves, cancellations, holidays and extra meetings. No key that I
  timed took half a second, even with 147 questions to ask.
