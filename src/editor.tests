import ./helpers {
  all_dates, firsts_of_months, four_tuesdays, january, listed, on, revised, series_of, summer,
  tuesdays, weekly, with_summer_break,
}
import ./model { Near, SampleRevision, SampleRule, last_near, near }
import ./pattern { Interval, Pattern }
import ./rule { OnHoliday }

test "an untouched form splits the series and changes no date" (
  sample: SampleRule,
  changes: List<(Near, SampleRevision)>,
  from: Near?,
) {
  var series = series_of(sample.rule())
  for (day, change) in changes.first_items(3) {
    series.schedule = series.schedule.revised_from(near(day), change.revision())
  }

  split = Editor.of(series, from.map(offset => near(offset)) else days.first_day).change().draft
  expect split.dates(days.first_day, last_near) == series.dates(days.first_day, last_near)
  if from is some(offset) {
    expect split.schedule.parts.any(part => part.from == near(offset))
  }
}

test "a fortnightly meeting keeps its weeks when its weekday changes, even from a week off" {
  pattern = Pattern { ..weekly(:tuesday, 2), start: january(5) }
  series = series_of(Rule { ..tuesdays(), pattern, ending: :after(3) })

  var editor = Editor.of(series, january(each(8..=19)))
  editor.form.weekdays = [:thursday]
  expect all_dates(editor.change().draft) == "5 Jan, 21 Jan, 4 Feb"
}

test "an edit from a week off applies to that week" {
  pattern = Pattern { ..weekly(:tuesday, 2), start: january(5) }
  series = series_of(Rule { ..tuesdays(), pattern })
  var editor = Editor.of(series, january(11))
  editor.form.interval = "1"
  expect listed(editor.change().draft.coming(january(1), 3)) == "5 Jan, 12 Jan, 19 Jan"
}

test "an edit keeps a meeting that a holiday put off until after its date" {
  var editor = Editor.of(firsts_of_months(:later, :after(4)), on(each("2 Jan 2028", "3 Jan 2028")))
  editor.form.interval = "2"
  expect all_dates(editor.change().draft) == "1 Nov, 1 Dec, 3 Jan, 1 Mar"
}

test "an edit keeps a meeting that a holiday brought forward into a month off" {
  var editor = Editor.of(
    firsts_of_months(:earlier, :after(4), interval: 2),
    on(each("2 Dec 2027", "31 Dec 2027")),
  )
  editor.form.interval = "1"
  expect all_dates(editor.change().draft) == "1 Nov, 31 Dec, 1 Feb, 1 Mar"
}

test "a new interval counts from the month in which a meeting that was brought forward is held" {
  var editor = Editor.of(firsts_of_months(:earlier, :after(4)), on("31 Dec 2027"))
  editor.form.interval = "2"
  expect all_dates(editor.change().draft) == "1 Nov, 1 Dec, 1 Feb, 1 Apr"
}

test "a start in an earlier month that should count keeps a meeting that was brought forward" {
  var editor = Editor.of(firsts_of_months(:earlier, :after(4)), on("31 Dec 2027"))
  (editor.form.interval, editor.form.start) = ("2", "1 Nov 2027")
  expect all_dates(editor.change().draft) == "1 Nov, 1 Dec, 31 Dec, 1 Mar"
}

test "a new choice for holidays can double or lose a meeting that's shifted across its date" {
  (was, chosen, dates): (OnHoliday, OnHoliday, Text) = each(
    (:earlier, :later, "1 Nov, 1 Dec, 31 Dec, 3 Jan"),
    (:later, :earlier, "1 Nov, 1 Dec, 1 Feb, 1 Mar"),
  )
  var editor = Editor.of(firsts_of_months(was, :after(4)), on("1 Jan 2028"))
  editor.form.on_holiday = chosen
  expect all_dates(editor.change().draft) == dates
}

test "a meeting that's due after the last date is held if a holiday brings it forward" {
  var editor = Editor.of(firsts_of_months(:earlier, :after(4)), days.first_day)
  (editor.form.ending_kind, editor.form.last_date) = (:on_date, "31 Dec 2027")
  expect all_dates(editor.change().draft) == "1 Nov, 1 Dec, 31 Dec"
}

test "the start that's filled in gives the same meetings from the form's date on" (
  sample: SampleRule,
) {
  rule = Rule { ..sample.rule(), ending: :never_ends }
  series = series_of(rule)
  expected = model.expected_dates(rule)
  for from in near(0)..=near(99) {
    shown = Schedule.new(Editor.of(series, from).form.rule())
    expect shown.planned(from, from + 14) == expected.filter(day => from <= day <= from + 14)
  }
}

test "a later start makes a pause" {
  var editor = Editor.of(four_tuesdays(), january(19))
  editor.form.start = "1 Mar 2027"
  expect all_dates(editor.change().draft) == "5 Jan, 12 Jan, 2 Mar, 9 Mar"
}

test "a series can be ended at the change, but not before it" {
  var editor = Editor.of(four_tuesdays(), january(19))
  editor.form.count = "2"
  expect all_dates(editor.change().draft) == "5 Jan, 12 Jan"
  editor.form.count = "1"
  expect editor.change() fails Mistake { field: :count, .. }

  (editor.form.ending_kind, editor.form.last_date) = (:on_date, "12 Jan 2027")
  expect all_dates(editor.change().draft) == "5 Jan, 12 Jan"
  editor.form.last_date = "11 Jan 2027"
  expect editor.change() fails Mistake { field: :last_date, .. }
}

test "the whole series can't end before it starts" {
  var editor = Editor.of(four_tuesdays(), days.first_day)
  (editor.form.ending_kind, editor.form.last_date) = (:on_date, "31 Dec 2026")
  expect editor.change() fails Mistake { field: :last_date, .. }
}

test "a start can't be put after a last date that was left alone" {
  series = series_of(Rule { ..tuesdays(), ending: :on(january(26)) })
  var editor = Editor.of(series, each(days.first_day, january(19)))
  editor.form.start = "27 Jan 2027"
  expect editor.change() fails Mistake { field: :last_date, .. }
  editor.form.start = "26 Jan 2027"
  expect all_dates(editor.change().draft).ends_with("26 Jan")
}

// Meets every Tuesday from 5 January, with one ending at first and another that's set from a date.
fn ended_twice(first: Ending, from: Day, second: Ending) -> Series {
  revised(series_of(Rule { ..tuesdays(), ending: first }), from, Revision { ending: second })
}

test "a new pattern stops at the ending in the form, though that was set from a later date" {
  (ending, dates): (Ending, Text) = each(
    (:after(3), "4 Jan, 6 Jan, 11 Jan"),
    (:on(january(19)), "4 Jan, 6 Jan, 11 Jan, 13 Jan, 18 Jan"),
  )
  var editor = Editor.of(ended_twice(:never_ends, january(26), ending), days.first_day)
  editor.form.weekdays = [:monday, :wednesday]
  expect all_dates(editor.change().draft) == dates
}

test "a count that was raised from a later date leaves no gap in a new pattern" {
  var editor = Editor.of(ended_twice(:after(3), january(19), :after(5)), days.first_day)
  editor.form.weekdays = [:monday, :wednesday]
  expect all_dates(editor.change().draft) == "4 Jan, 6 Jan, 11 Jan, 13 Jan, 18 Jan"
}

test "a new pattern keeps the break in a series that ended and was resumed" {
  series = ended_twice(:on(january(12)), on("1 Mar 2027"), :after(5))
  var editor = Editor.of(series, days.first_day)
  editor.form.weekdays = [:monday, :wednesday]
  expect all_dates(editor.change().draft) == "4 Jan, 6 Jan, 11 Jan, 1 Mar, 3 Mar"
}

fn with_last_date(series: Series, last_date: Str, from: Day = days.first_day) -> Series {
  var editor = Editor.of(series, from)
  (editor.form.ending_kind, editor.form.last_date) = (:on_date, last_date)
  editor.change().draft
}

fn with_count(series: Series, count: Int) -> Series {
  var editor = Editor.of(series, days.first_day)
  (editor.form.ending_kind, editor.form.count) = (:after_count, "{count}")
  editor.change().draft
}

fn meetings(series: Series) -> List<Day> { series.dates(days.first_day, days.last_day) }

fn summer_break_on_thursdays(from: Day) -> Series {
  var editor = Editor.of(with_summer_break(), from)
  editor.form.weekdays = [:thursday]
  editor.change().draft
}

test "a new weekday keeps the summer break" {
  series = summer_break_on_thursdays(days.first_day)
  dates = meetings(series)
  expect dates.size == 40 and listed([dates[0], dates[39]]) == "7 Jan, 9 Dec"
  expect series.meeting_after(on("24 Jun 2027")) == on("2 Sep 2027")
}

test "a new weekday keeps the rest of a break, even from after the last meeting that it left out" {
  series = summer_break_on_thursdays(on(each("18 Aug 2027", "26 Aug 2027")))
  expect series.meeting_after(on("30 Jun 2027")) == on("2 Sep 2027")
}

test "a later last date keeps a break, unless it's set from inside it" {
  (from, count, resumed): (Day, Int, Text) = each(
    (days.first_day, 43, "1 Sep 2027"),
    (on("2 Jun 2027"), 43, "1 Sep 2027"),
    (on("30 Jun 2027"), 43, "1 Sep 2027"),
    (on("1 Jul 2027"), 51, "7 Jul 2027"),
    (on("18 Aug 2027"), 45, "18 Aug 2027"),
    (on("1 Sep 2027"), 43, "1 Sep 2027"),
  )
  series = with_last_date(with_summer_break(), "22 Dec 2027", from)
  expect meetings(series).size == count and series.meeting_after(on("30 Jun 2027")) == on(resumed)
}

test "a count goes on across a break" {
  dates = meetings(with_count(with_summer_break(), 30))
  expect dates.size == 30 and listed(dates[25..]) == "30 Jun, 1 Sep, 8 Sep, 15 Sep, 22 Sep"
}

test "an ending in or before a break adds no meeting there" {
  expect meetings(with_count(with_summer_break(), 10)).last() == on("10 Mar 2027")
  expect meetings(with_last_date(with_summer_break(), "31 Jul 2027")).last() == on("30 Jun 2027")
}

test "a break is remembered through an ending in or before it" {
  series = with_summer_break()
  shortened = each(
    with_count(series, each(10, 26)),
    with_last_date(series, each("10 Mar 2027", "30 Jun 2027", "31 Jul 2027")),
    with_last_date(series, "30 Jun 2027", on("1 Sep 2027")),
  )
  expect meetings(with_last_date(shortened, "15 Dec 2027")) == meetings(series)

  resumed = with_last_date(shortened, "15 Dec 2027", on("18 Aug 2027"))
  expect resumed.meeting_after(on("17 Aug 2027")) == on("18 Aug 2027")
}

test "a count that was raised from a later date leaves no new gap beside a paused break" {
  var raised = Editor.of(with_count(with_summer_break(), 30), on("22 Sep 2027"))
  raised.form.count = "53"
  var editor = Editor.of(raised.change().draft, days.first_day)
  editor.form.weekdays = [:monday, :wednesday]
  expect listed(meetings(editor.change().draft)[49..]) == "28 Jun, 30 Jun, 1 Sep, 6 Sep"
}

test "a series that was never resumed has no break" {
  var series = helpers.wednesdays(:on(on("30 Jun 2027")))
  revision = each(
    Revision {},
    Revision { on_holiday: :meet },
    Revision { ending: each(:on(on("31 Jul 2027")), :after(26)) },
  )
  series.schedule = series.schedule.revised_from(on("1 Sep 2027"), revision)
  expect meetings(with_last_date(series, "22 Dec 2027")).size == 51
}

test "a break is kept whole, and resumed whole, though it was split" {
  series = Editor.of(with_summer_break(), on("26 Aug 2027")).change().draft
  var editor = Editor.of(series, each(days.first_day, on("18 Aug 2027")))
  (editor.form.last_date, editor.form.weekdays) = ("22 Dec 2027", [:friday])
  expect listed(editor.change().draft.coming(on("1 Jul 2027"), 2))
    == if editor.onward_from() is none { "3 Sep, 10 Sep" } else { "20 Aug, 27 Aug" }
}

test "resuming from inside one break keeps the next" {
  series = with_last_date(with_summer_break(), "8 Mar 2028", on("1 Mar 2028"))
  dates = meetings(with_last_date(series, "15 Mar 2028", on("25 Aug 2027")))
  expect listed(dates[25..28]) == "30 Jun, 25 Aug, 1 Sep"
  expect listed(dates.last_items(4)) == "15 Dec, 1 Mar, 8 Mar, 15 Mar"
}

test "a break that began with a count keeps its days, though the pattern changes with the ending" {
  var editor = Editor.of(ended_twice(:after(2), on("1 Mar 2027"), :after(4)), days.first_day)
  (editor.form.count, editor.form.weekdays) = ("3", [:thursday])
  expect all_dates(editor.change().draft) == "7 Jan, 4 Mar, 11 Mar"
}

test "a series that was extended from its next meeting has no break" {
  var editor = Editor.of(ended_twice(:after(2), january(19), :after(4)), days.first_day)
  (editor.form.count, editor.form.weekdays) = ("3", [:thursday])
  expect all_dates(editor.change().draft) == "7 Jan, 14 Jan, 21 Jan"
}

test "a new count keeps a break that began on a date" {
  var editor = Editor.of(ended_twice(:on(january(12)), on("1 Mar 2027"), :after(4)), days.first_day)
  editor.form.count = "5"
  expect all_dates(editor.change().draft) == "5 Jan, 12 Jan, 2 Mar, 9 Mar, 16 Mar"
}

fn with_interval(series: Series, interval: Int) -> Series {
  var editor = Editor.of(series, days.first_day)
  editor.form.interval = "{interval}"
  editor.change().draft
}

// Meets weekly from 5 January to 9 March, which is the 10th meeting, and again from 4 May.
fn with_spring_break() -> Series { ended_twice(:after(10), on("1 May 2027"), :never_ends) }

test "a break that has no days follows its count through a new ending" {
  ended = with_last_date(with_interval(with_spring_break(), 2), "31 May 2027")
  expect with_interval(ended, 1).meeting_after(on("9 Mar 2027")) == on("4 May 2027")
}

test "a break that's back keeps its days from the next new ending on, or is lifted by it" {
  back = with_interval(with_interval(with_spring_break(), 2), 1)
  fixed = with_interval(with_last_date(back, "31 May 2027"), 2)
  expect listed(meetings(fixed)[4..]) == "9 Mar, 4 May, 18 May"
  lifted = with_last_date(back, "31 May 2027", on("20 Apr 2027"))
  expect listed(lifted.coming(on("9 Mar 2027"), 3)) == "9 Mar, 20 Apr, 27 Apr"
}

test "a gap that left out no meeting isn't a break, even beside one that is" {
  extended = ended_twice(each(:after(2), :on(january(12))), january(19), :after(4))
  var editor = Editor.of(with_last_date(extended, "10 Mar 2027", on("1 Mar 2027")), days.first_day)
  editor.form.weekdays = [:thursday]
  expect all_dates(editor.change().draft) == "7 Jan, 14 Jan, 21 Jan, 28 Jan, 4 Mar"
}

fn with_closures(series: Series, typed: Str) -> Series {
  var editor = Editor.of(series, days.first_day)
  editor.form.closures = typed
  editor.change().draft
}

test "a break isn't forgotten while a closure covers it" {
  closed = with_closures(with_summer_break(), summer)
  (edited, count) = each((closed, 42), (with_last_date(closed, "22 Dec 2027"), 43))
  opened = with_closures(edited, "")
  expect meetings(opened).size == count
  expect opened.meeting_after(on("30 Jun 2027")) == on("1 Sep 2027")
}

// The same dates as `with_summer_break`, since 30 June has the 26th meeting.
fn with_break_after_count() -> Series {
  with_last_date(helpers.wednesdays(:after(26)), "15 Dec 2027", on("1 Sep 2027"))
}

test "a break isn't forgotten though a closure keeps its count from running out" {
  closed = with_closures(with_break_after_count(), each("1 Jun to 31 Aug", "1 Jan to 31 Dec"))
  edited = each(closed, with_last_date(closed, "16 Dec 2027"))
  expect meetings(with_closures(edited, "")) == meetings(with_summer_break())
}

test "a break under a closure isn't forgotten when a holiday puts off the end of its count" {
  closed = with_closures(with_break_after_count(), summer)
  revision = Revision { added_holidays: [:once(on("23 Jun 2027"))] }
  opened = with_closures(Change.new(closed, days.first_day, revision).draft, "")
  expect listed(opened.coming(on("16 Jun 2027"), 4)) == "16 Jun, 30 Jun, 7 Jul, 1 Sep"
}

test "a break that began with a count follows it past the meetings that a closure skips" {
  closed = with_closures(with_break_after_count(), "24 Jun to 7 Jul")
  expect listed(closed.coming(on("23 Jun 2027"), 3)) == "23 Jun, 14 Jul, 1 Sep"
  expect with_closures(closed, "").schedule.parts.map(part => part.rule.break_after) == [26, none]
  expect meetings(with_closures(closed, "")) == meetings(with_break_after_count())
}

test "a break can be resumed from inside, though a closure keeps its count from running out" {
  closed = with_closures(with_break_after_count(), "1 Jun to 31 Aug")
  (from, next) = each(("30 Jun", "1 Sep"), ("1 Jul", "7 Jul"), ("18 Aug", "18 Aug"))
  resumed = with_last_date(closed, "22 Dec 2027", on("{from} 2027"))
  expect with_closures(resumed, "").meeting_after(on("30 Jun 2027")) == on("{next} 2027")
}

test "no ending lifts a closure, or turns it into a break" {
  closed = with_closures(helpers.wednesdays(), summer)
  ended = with_last_date(closed, "22 Dec 2027", each(days.first_day, on("20 Jul 2027")))
  expect meetings(ended).size == 43 and meetings(with_closures(ended, "")).size == 51
}

test "resuming from inside a break that's closed lifts the break, and not the closure" {
  closed = with_closures(with_summer_break(), summer)
  resumed = with_last_date(closed, "22 Dec 2027", on("18 Aug 2027"))
  expect resumed.meeting_after(on("30 Jun 2027")) == on("1 Sep 2027")
  expect with_closures(resumed, "").meeting_after(on("30 Jun 2027")) == on("18 Aug 2027")
}

test "a meeting that was moved to after a new last date is put to the user" {
  var series = four_tuesdays()
  series.move(january(12), january(25))
  var editor = Editor.of(series, days.first_day)
  (editor.form.ending_kind, editor.form.last_date) = (:on_date, "20 Jan 2027")
  change = editor.change()
  expect change.questions.size == 1 and all_dates(change.draft) == "5 Jan, 19 Jan, 25 Jan"
}

test "only the whole series can be renamed" {
  expect Editor.of(four_tuesdays(), days.first_day).fields().has(:title)
  expect not Editor.of(four_tuesdays(), january(19)).fields().has(:title)

  // A file that was edited by hand can have a name that the form would tidy.
  title: Text = each("", " Chess ")
  expect Editor.of(Series { ..four_tuesdays(), title }, january(19)).change().draft.title == title
}
