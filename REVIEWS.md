# Reviews

## 7 Jan 2027, at 60008b4
W is every Wednesday from 6 Jan 2027, with no end. All dates are in 2027.

### Bug
**A move that was kept takes away a different meeting, when a holiday shifts that to the move's old
day.**

1. Make W, with On those set to `workday after`. Move 13 Jan to Fri 15 Jan.
2. `e`, Tuesdays in place of Wednesdays. Answer `k`, and not `t`, which would hold it in place of
   Tue 12 Jan. January has 12, 15, 19 and 26.
3. `h` on Tue 12 Jan.

January should have 13, 15, 19 and 26, or I should be asked. The screen says "A meeting on a holiday
goes to the working day after" (rule 5), and I chose to have both meetings. NOTES.md has a kept move
rejoin its meeting if the pattern comes back, but Wednesdays haven't come back.

The program says "Saved." and asks nothing. The calendars and the export have 15, 19 and 26, so the
meeting of the 12th is gone. `h` on the 19th, for comparison, puts that meeting on the 20th.

### For the owner to decide
I saw each of these. The notes allow them, or don't say.

- **Making an edit and then its opposite can fill in a break.** README.md says that other edits keep
  a break, but NOTES.md lets one be forgotten. There's no warning, and `h` has no preview.
  - W ends on 13 Jan, and is resumed by `f` on 27 Jan. `h` twice on 20 Jan leaves a meeting there.
  - W ends after 10, and is resumed on 1 May. Every 2 weeks and then every week again leaves seven
    meetings in the break, from 17 Mar to 28 Apr.
  - W ends after 3, and is resumed on 1 Mar. Closing `10 Jan 2027 to 20 Feb 2027` and then removing
    that leaves a meeting on 24 Feb.
- **A holiday can shift a meeting onto a cancelled one, and then neither is held.** W with Tuesdays
  too and `workday after`, `c` on 13 Jan, `h` on 12 Jan. That week has no meeting, and nothing is
  asked.
- **An export doesn't notice that the file has changed.** With two copies open, cancel 13 Jan in
  one. The other still shows it and exports it, with no warning.
- **`e` can show a pattern that has no meetings.** W, `a` on 4 Jan, then `f` on 6 Jan and Thursdays.
  `e` still has Wednesday ticked, though every regular meeting is on a Thursday.
- **A later start doesn't ask about a meeting that was moved to before it,** as an earlier last date
  would. W, move 3 Feb to 29 Jan, and start on 1 Feb. 29 Jan stays.
- **Dropping a move can merge it with an extra meeting,** where `r` would refuse. W, move 13 Jan to
  the 14th, `a` on the 13th, `h` on the 14th and `d`. The question doesn't mention the extra one.

### What I tried
All of it was on the built program, in a terminal, and found nothing else.

- About 1,000 random sessions of 12 actions, with each export compared with a separate model of the
  dates. About 1,400 more made breaks, and then changed a closure or the ending and changed it back.
- Two copies, and a file that was cut short, removed, in another folder or reached through a link.
  Exports over the series, links and a folder.
- Names with quotes, formulas and wide letters, pasted lists, other keys while a question is open,
  screens from 1 by 1 to 300 by 100, and closing the terminal.
- The largest counts and intervals, 500 holidays, a whole year closed and an ending in 9999. A key
  took 0.6 s at most, apart from about a second for `x` over 8,000 years. Only a start in the year
  27 with a count of 999,999 was slow, at up to 8 s a key.
