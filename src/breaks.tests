// Breaks, and the endings that make them.
import system { FakeDisk }
import ./change { Change }
import ./editor { Editor }
import ./form { Field }
import ./helpers {
  all_dates, january, listed, on, revised, series_of, summer, tuesdays, wednesdays,
}
import ./model { Few, Near, SampleClosure, SampleRevision, SampleRule, last_near, near }
import ./pattern { Pattern }
import ./rule { Ending }
import ./series { Series }
import ./user { User, saved_between, saved_january }

with Fs, Disk, FileInfo, FileControl = FakeDisk.new()

// Wednesdays from 6 January until 30 June, and again from 1 September until 15 December.
fn with_summer_break() -> Series {
  spring = wednesdays(:on(on("30 Jun 2027")))
  revised(spring, on("1 Sep 2027"), Revision { ending: :on(on("15 Dec 2027")) })
}

// Meets every Tuesday from 5 January, with one ending at first and another that's set from a date.
fn ended_twice(first: Ending, from: Day, second: Ending) -> Series {
  revised(series_of(Rule { ..tuesdays(), ending: first }), from, Revision { ending: second })
}

test "a new pattern stops at the ending in the form, though that was set from a later date" {
  (ending, dates): (Ending, Text) = each(
    (:after(3), "4 Jan, 6 Jan, 11 Jan"),
    (:on(january(19)), "4 Jan, 6 Jan, 11 Jan, 13 Jan, 18 Jan"),
  )
  var editor = Editor.of(ended_twice(:never_ends, january(26), ending), days.first_day)
  editor.form.weekdays = [:monday, :wednesday]
  expect all_dates(editor.change().draft) == dates
}

test "a count that was raised from a later date leaves no gap in a new pattern" {
  var editor = Editor.of(ended_twice(:after(3), january(19), :after(5)), days.first_day)
  editor.form.weekdays = [:monday, :wednesday]
  expect all_dates(editor.change().draft) == "4 Jan, 6 Jan, 11 Jan, 13 Jan, 18 Jan"
}

test "a new pattern keeps the break in a series that ended and was resumed" {
  series = ended_twice(:on(january(12)), on("1 Mar 2027"), :after(5))
  var editor = Editor.of(series, days.first_day)
  editor.form.weekdays = [:monday, :wednesday]
  expect all_dates(editor.change().draft) == "4 Jan, 6 Jan, 11 Jan, 1 Mar, 3 Mar"
}

fn with_last_date(series: Series, last_date: Str, from: Day = days.first_day) -> Series {
  var editor = Editor.of(series, from)
  (editor.form.ending_kind, editor.form.last_date) = (:on_date, last_date)
  editor.change().draft
}

fn with_count(series: Series, count: Int) -> Series {
  var editor = Editor.of(series, days.first_day)
  (editor.form.ending_kind, editor.form.count) = (:after_count, "{count}")
  editor.change().draft
}

fn meetings(series: Series) -> List<Day> { series.dates(days.first_day, days.last_day) }

fn summer_break_on_thursdays(from: Day) -> Series {
  var editor = Editor.of(with_summer_break(), from)
  editor.form.weekdays = [:thursday]
  editor.change().draft
}

test "a new weekday keeps the summer break" {
  series = summer_break_on_thursdays(days.first_day)
  dates = meetings(series)
  expect dates.size == 40 and listed([dates[0], dates[39]]) == "7 Jan, 9 Dec"
  expect series.meeting_after(on("24 Jun 2027")) == on("2 Sep 2027")
}

test "a new weekday keeps the rest of a break, even from after the last meeting that it left out" {
  series = summer_break_on_thursdays(on(each("18 Aug 2027", "26 Aug 2027")))
  expect series.meeting_after(on("30 Jun 2027")) == on("2 Sep 2027")
}

test "a later last date keeps a break, unless it's set from inside it" {
  (from, count, resumed): (Day, Int, Text) = each(
    (days.first_day, 43, "1 Sep 2027"),
    (on("2 Jun 2027"), 43, "1 Sep 2027"),
    (on("30 Jun 2027"), 43, "1 Sep 2027"),
    (on("1 Jul 2027"), 51, "7 Jul 2027"),
    (on("18 Aug 2027"), 45, "18 Aug 2027"),
    (on("1 Sep 2027"), 43, "1 Sep 2027"),
  )
  series = with_last_date(with_summer_break(), "22 Dec 2027", from)
  expect meetings(series).size == count and series.meeting_after(on("30 Jun 2027")) == on(resumed)
}

test "a count goes on across a break" {
  dates = meetings(with_count(with_summer_break(), 30))
  expect dates.size == 30 and listed(dates[25..]) == "30 Jun, 1 Sep, 8 Sep, 15 Sep, 22 Sep"
}

test "an ending in or before a break adds no meeting there" {
  expect meetings(with_count(with_summer_break(), 10)).last() == on("10 Mar 2027")
  expect meetings(with_last_date(with_summer_break(), "31 Jul 2027")).last() == on("30 Jun 2027")
}

test "a break is kept through an ending in or before it" {
  series = with_summer_break()
  shortened = each(
    with_count(series, each(10, 26)),
    with_last_date(series, each("10 Mar 2027", "30 Jun 2027", "31 Jul 2027")),
    with_last_date(series, "30 Jun 2027", on("1 Sep 2027")),
  )
  expect meetings(with_last_date(shortened, "15 Dec 2027")) == meetings(series)

  resumed = with_last_date(shortened, "15 Dec 2027", on("18 Aug 2027"))
  expect resumed.meeting_after(on("17 Aug 2027")) == on("18 Aug 2027")
}

test "a count that was raised from a later date leaves no new gap beside a break that's on record" {
  var raised = Editor.of(with_count(with_summer_break(), 30), on("22 Sep 2027"))
  raised.form.count = "53"
  var editor = Editor.of(raised.change().draft, days.first_day)
  editor.form.weekdays = [:monday, :wednesday]
  expect listed(meetings(editor.change().draft)[49..]) == "28 Jun, 30 Jun, 1 Sep, 6 Sep"
}

test "a series that was never resumed has no break" {
  var series = wednesdays(:on(on("30 Jun 2027")))
  revision = each(
    Revision {},
    Revision { on_holiday: :meet },
    Revision { ending: each(:on(on("31 Jul 2027")), :after(26)) },
  )
  series.schedule = series.schedule.revised_from(on("1 Sep 2027"), revision)
  expect meetings(with_last_date(series, "22 Dec 2027")).size == 51
}

test "a break is kept whole, and resumed whole, though it was split" {
  series = Editor.of(with_summer_break(), on("26 Aug 2027")).change().draft
  var editor = Editor.of(series, each(days.first_day, on("18 Aug 2027")))
  (editor.form.last_date, editor.form.weekdays) = ("22 Dec 2027", [:friday])
  expect listed(editor.change().draft.coming(on("1 Jul 2027"), 2))
    == if editor.onward_from() is none { "3 Sep, 10 Sep" } else { "20 Aug, 27 Aug" }
}

test "resuming from inside one break keeps the next" {
  series = with_last_date(with_summer_break(), "8 Mar 2028", on("1 Mar 2028"))
  dates = meetings(with_last_date(series, "15 Mar 2028", on("25 Aug 2027")))
  expect listed(dates[25..28]) == "30 Jun, 25 Aug, 1 Sep"
  expect listed(dates.last_items(4)) == "15 Dec, 1 Mar, 8 Mar, 15 Mar"
}

test "a break that began with a count keeps its days, though the pattern changes with the ending" {
  var editor = Editor.of(ended_twice(:after(2), on("1 Mar 2027"), :after(4)), days.first_day)
  (editor.form.count, editor.form.weekdays) = ("3", [:thursday])
  expect all_dates(editor.change().draft) == "7 Jan, 4 Mar, 11 Mar"
}

test "a series that was extended from its next meeting has no break" {
  var editor = Editor.of(ended_twice(:after(2), january(19), :after(4)), days.first_day)
  (editor.form.count, editor.form.weekdays) = ("3", [:thursday])
  expect all_dates(editor.change().draft) == "7 Jan, 14 Jan, 21 Jan"
}

test "a new count keeps a break that began on a date" {
  var editor = Editor.of(ended_twice(:on(january(12)), on("1 Mar 2027"), :after(4)), days.first_day)
  editor.form.count = "5"
  expect all_dates(editor.change().draft) == "5 Jan, 12 Jan, 2 Mar, 9 Mar, 16 Mar"
}

fn with_interval(series: Series, interval: Int) -> Series {
  var editor = Editor.of(series, days.first_day)
  editor.form.interval = "{interval}"
  editor.change().draft
}

// Meets weekly from 5 January to 9 March, which is the 10th meeting, and again from 4 May.
fn with_spring_break() -> Series { ended_twice(:after(10), on("1 May 2027"), :never_ends) }

test "a break that has no days follows its count through a new ending" {
  ended = with_last_date(with_interval(with_spring_break(), 2), "31 May 2027")
  expect with_interval(ended, 1).meeting_after(on("9 Mar 2027")) == on("4 May 2027")
}

test "a break that's back keeps its days from the next new ending on, or is lifted by it" {
  back = with_interval(with_interval(with_spring_break(), 2), 1)
  fixed = with_interval(with_last_date(back, "31 May 2027"), 2)
  expect listed(meetings(fixed)[4..]) == "9 Mar, 4 May, 18 May"
  lifted = with_last_date(back, "31 May 2027", on("20 Apr 2027"))
  expect listed(lifted.coming(on("9 Mar 2027"), 3)) == "9 Mar, 20 Apr, 27 Apr"
}

test "a gap that left out no meeting isn't a break, even beside one that is" {
  extended = ended_twice(each(:after(2), :on(january(12))), january(19), :after(4))
  var editor = Editor.of(with_last_date(extended, "10 Mar 2027", on("1 Mar 2027")), days.first_day)
  editor.form.weekdays = [:thursday]
  expect all_dates(editor.change().draft) == "7 Jan, 14 Jan, 21 Jan, 28 Jan, 4 Mar"
}

fn with_closures(series: Series, typed: Str) -> Series {
  var editor = Editor.of(series, days.first_day)
  editor.form.closures = typed
  editor.change().draft
}

test "a break isn't forgotten while a closure covers it" {
  closed = with_closures(with_summer_break(), summer)
  (edited, count) = each((closed, 42), (with_last_date(closed, "22 Dec 2027"), 43))
  opened = with_closures(edited, "")
  expect meetings(opened).size == count
  expect opened.meeting_after(on("30 Jun 2027")) == on("1 Sep 2027")
}

// The same dates as `with_summer_break`, since 30 June has the 26th meeting.
fn with_break_after_count() -> Series {
  with_last_date(wednesdays(:after(26)), "15 Dec 2027", on("1 Sep 2027"))
}

test "a break isn't forgotten though a closure keeps its count from running out" {
  closed = with_closures(with_break_after_count(), each("1 Jun to 31 Aug", "1 Jan to 31 Dec"))
  edited = each(closed, with_last_date(closed, "16 Dec 2027"))
  expect meetings(with_closures(edited, "")) == meetings(with_summer_break())
}

test "a break under a closure isn't forgotten when a holiday puts off the end of its count" {
  closed = with_closures(with_break_after_count(), summer)
  revision = Revision { added_holidays: [:once(on("23 Jun 2027"))] }
  opened = with_closures(Change.new(closed, days.first_day, revision).draft, "")
  expect listed(opened.coming(on("16 Jun 2027"), 4)) == "16 Jun, 30 Jun, 7 Jul, 1 Sep"
}

test "a break that began with a count follows it past the meetings that a closure skips" {
  closed = with_closures(with_break_after_count(), "24 Jun to 7 Jul")
  expect listed(closed.coming(on("23 Jun 2027"), 3)) == "23 Jun, 14 Jul, 1 Sep"
  expect with_closures(closed, "").schedule.parts.map(part => part.record.by_count) == [26, none]
  expect meetings(with_closures(closed, "")) == meetings(with_break_after_count())
}

test "a break can be resumed from inside, though a closure keeps its count from running out" {
  closed = with_closures(with_break_after_count(), "1 Jun to 31 Aug")
  (from, next) = each(("30 Jun", "1 Sep"), ("1 Jul", "7 Jul"), ("18 Aug", "18 Aug"))
  resumed = with_last_date(closed, "22 Dec 2027", on("{from} 2027"))
  expect with_closures(resumed, "").meeting_after(on("30 Jun 2027")) == on("{next} 2027")
}

test "no ending lifts a closure, or turns it into a break" {
  closed = with_closures(wednesdays(), summer)
  ended = with_last_date(closed, "22 Dec 2027", each(days.first_day, on("20 Jul 2027")))
  expect meetings(ended).size == 43 and meetings(with_closures(ended, "")).size == 51
}

test "resuming from inside a break that's closed lifts the break, and not the closure" {
  closed = with_closures(with_summer_break(), summer)
  resumed = with_last_date(closed, "22 Dec 2027", on("18 Aug 2027"))
  expect resumed.meeting_after(on("30 Jun 2027")) == on("1 Sep 2027")
  expect with_closures(resumed, "").meeting_after(on("30 Jun 2027")) == on("18 Aug 2027")
}

// Resumes the series from this day, with no end.
fn User.resume(edit self, from: Str) {
  @edit_from(from)
  @choose(:ending_kind, "never")
  @save()
}

fn User.save_with(edit self, field: Field, text: Str) {
  @edit_all()
  @fill(field, text)
  @save()
}

test "a break is back when an edit that left it nothing to leave out is changed back" {
  var user = User.open(wednesdays(:after(10)))
  user.resume("1 May 2027")
  user.save_with(:interval, "2")
  expect saved_between("1 Mar 2027", "15 May 2027")
    == "3 Mar, 17 Mar, 31 Mar, 14 Apr, 28 Apr, 12 May"

  var later = User.new()
  later.save_with(:interval, "1")
  expect saved_between("1 Mar 2027", "5 May 2027") == "3 Mar, 10 Mar, 5 May"
}

test "h twice on the one meeting that a break leaves out keeps the break" {
  var user = User.open(wednesdays(:on(january(13))))
  user.resume("27 Jan 2027")
  expect user.press_on("20 Jan 2027", "hh").contains("Saved.")
  expect saved_january() == "6 Jan, 13 Jan, 27 Jan"
}

test "a break is back, and follows its count, once a closure that filled it is removed" {
  var user = User.open(wednesdays(:after(3)))
  user.resume("1 Mar 2027")
  user.save_with(:closures, "10 Jan 2027 to 20 Feb 2027")
  expect saved_between("1 Jan 2027", "3 Mar 2027") == "6 Jan, 24 Feb, 3 Mar"
  user.save_with(:closures, "")
  expect saved_between("1 Jan 2027", "3 Mar 2027") == "6 Jan, 13 Jan, 20 Jan, 3 Mar"
  user.save_with(:interval, "2")
  expect saved_between("1 Jan 2027", "3 Mar 2027") == "6 Jan, 20 Jan, 3 Feb, 3 Mar"
}

fn with_ending(series: Series, from: Day, ending: Ending) -> Series {
  Change.new(series, from, Revision { ending }).draft
}

// Changes anything but the ending. It's dense, so that it often runs into one.
fn with_other_edit(series: Series, from: Day, change: SampleRevision, is_daily: Bool) -> Series {
  var revision = Revision { ..change.revision(), ending: none }
  if is_daily or revision.is_empty() {
    revision.pattern = Pattern { start: near(0), repeat: :daily }
  }

  Change.new(series, from, revision).draft
}

test "however a series got its ending, no edit plans a meeting past it" (
  sample: SampleRule,
  endings: List<(Near, SampleRule)>,
  from: Near?,
  change: SampleRevision,
  is_daily: Bool,
) {
  var series = series_of(sample.rule())
  for (day, other) in endings.first_items(3) {
    series = with_ending(series, near(day), other.rule().ending)
  }

  first = from.map(offset => near(offset)) else days.first_day
  dates = with_other_edit(series, first, change, is_daily).dates(days.first_day, last_near)
  edited = dates.filter(day => day >= first)
  match series.schedule.last_rule().ending {
    :never_ends => {}
    :on(last) => expect edited.all(day => day <= last)
    :after(count) => expect edited.is_empty() or dates.size <= count
  }
}

test "an ending that changed no earlier date acts alike, from whichever date it was set" (
  sample: SampleRule,
  other: SampleRule,
  set_from: Near,
  from: Near,
  change: SampleRevision,
  is_daily: Bool,
) {
  series = series_of(sample.rule())
  onward = with_ending(series, near(set_from), other.rule().ending)
  whole = with_ending(series, days.first_day, other.rule().ending)
  if onward.dates(days.first_day, last_near) != whole.dates(days.first_day, last_near) { return }

  // A break changes no date while a closure covers it, but it's a break all the same.
  if not sample.closures.is_empty() and not find(onward.schedule).is_empty() { return }
  expect with_other_edit(onward, near(from), change, is_daily).dates(days.first_day, last_near)
    == with_other_edit(whole, near(from), change, is_daily).dates(days.first_day, last_near)
}

test "a count that was used up when it was set makes no break" {
  ended = series_of(Rule { ..tuesdays(), ending: :on(january(12)) })

  series = with_ending(ended, january(26), :after(2))
  change = Change.new(series, days.first_day, Revision { added_holidays: [:once(january(12))] })
  expect all_dates(change.draft) == "5 Jan, 19 Jan"
}

test "through any new endings, the dates are the pattern's own outside the break" (
  sample: SampleRule,
  ended: Near,
  length: Near,
  endings: List<SampleRule>,
) {
  // The break begins after `ended`, and it leaves out a meeting.
  endless = Rule { ..sample.rule(), ending: :never_ends }
  all = model.expected_dates(endless)
  missed = all.first_where(day => day > near(ended)) else return
  resumed = Day(missed + 1 + length % 20)
  expected = all.filter(day => day <= near(ended) or day >= resumed)
  had = all.count(day => day <= near(ended))
  first: Ending = if length % 2 == 0 and had > 0 { :after(had) } else { :on(near(ended)) }

  var series = series_of(Rule { ..endless, ending: first })
  series = with_ending(series, resumed, :never_ends)
  for other in endings.first_items(4) {
    series = with_ending(series, days.first_day, other.rule().ending)
    expect series.dates(days.first_day, last_near) == match other.rule().ending {
      :never_ends => copy expected
      :on(last) => expected.filter(day => day <= last)
      :after(count) => copy expected.first_items(Size(count))
    }
  }
}

test "after any edits that leave the ending alone, the old settings give the old dates" (
  sample: SampleRule,
  ended: Near,
  length: Near,
  is_counted: Bool,
  more: Few?,
  edits: List<(Near?, SampleRevision, Bool)>,
) {
  // The break begins after `ended`, and it leaves out a meeting.
  endless = Rule { ..sample.rule(), ending: :never_ends }
  all = model.expected_dates(endless)
  missed = all.first_where(day => day > near(ended)) else return
  had = all.count(day => day <= near(ended))
  first: Ending = if is_counted and had > 0 { :after(had) } else { :on(near(ended)) }
  last = more.map(count => Ending.after(had + count)) else :never_ends

  var series = series_of(Rule { ..endless, ending: first })
  series = with_ending(series, Day(missed + 1 + length % 20), last)
  expected = series.dates(days.first_day, last_near)
  for (from, change, is_daily) in edits.first_items(3) {
    series =
      with_other_edit(series, from.map(day => near(day)) else days.first_day, change, is_daily)
  }

  rules = series.schedule.parts.map(part => part.rule)
  back = Revision {
    pattern: endless.pattern,
    on_holiday: endless.on_holiday,
    added_holidays: endless.holidays,
    removed_holidays: rules.flat_map(rule => rule.holidays),
    added_closures: endless.closures,
    removed_closures: rules.flat_map(rule => rule.closures),
  }

  expect Change.new(series, days.first_day, back).draft.dates(days.first_day, last_near) == expected
}

test "however a series got its ending, a closure takes away only what's due or held in it" (
  sample: SampleRule,
  endings: List<(Near, SampleRule)>,
  from: Near,
  added: SampleClosure,
) {
  var series = series_of(sample.rule())
  for (day, other) in endings.first_items(3) {
    // The form refuses an ending that's too soon for the earlier meetings.
    (ending, earlier) = (other.rule().ending, series.dates(days.first_day, near(day) - 1))
    if earlier.last() is some(last) and ending.has_passed(last, earlier.size - 1) { continue }
    series = with_ending(series, near(day), ending)
  }

  closed = model.closed_days([added.closure()])
  untouched = model.placements(sample.rule())
    .filter_map((due, held) => if closed.has(due) or closed.has(held) { none } else { held })
  draft = Change.new(series, near(from), Revision { added_closures: [added.closure()] }).draft
  left = draft.dates(days.first_day, last_near)
  for day in series.dates(days.first_day, last_near) {
    expect left.has(day) == (day < near(from) or untouched.has(day))
  }
}
