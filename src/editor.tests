import ./helpers {
  all_dates, firsts_of_months, four_tuesdays, january, listed, on, series_of, tuesdays, weekly,
}
import ./model { Near, SampleRevision, SampleRule, last_near, near }
import ./pattern { Pattern }
import ./rule { OnHoliday }

test "an untouched form splits the series and changes no date" (
  sample: SampleRule,
  changes: List<(Near, SampleRevision)>,
  from: Near?,
) {
  var series = series_of(sample.rule())
  for (day, change) in changes.first_items(3) {
    series.schedule = series.schedule.revised_from(near(day), change.revision())
  }

  split = Editor.of(series, from.map(offset => near(offset)) else days.first_day).change().draft
  expect split.dates(days.first_day, last_near) == series.dates(days.first_day, last_near)
  if from is some(offset) {
    expect split.schedule.parts.any(part => part.from == near(offset))
  }
}

test "a fortnightly meeting keeps its weeks when its weekday changes, even from a week off" {
  pattern = Pattern { ..weekly(:tuesday, 2), start: january(5) }
  series = series_of(Rule { ..tuesdays(), pattern, ending: :after(3) })

  var editor = Editor.of(series, january(each(8..=19)))
  editor.form.weekdays = [:thursday]
  expect all_dates(editor.change().draft) == "5 Jan, 21 Jan, 4 Feb"
}

test "an edit from a week off applies to that week" {
  pattern = Pattern { ..weekly(:tuesday, 2), start: january(5) }
  series = series_of(Rule { ..tuesdays(), pattern })
  var editor = Editor.of(series, january(11))
  editor.form.interval = "1"
  expect listed(editor.change().draft.coming(january(1), 3)) == "5 Jan, 12 Jan, 19 Jan"
}

test "an edit keeps a meeting that a holiday put off until after its date" {
  var editor = Editor.of(firsts_of_months(:later, :after(4)), on(each("2 Jan 2028", "3 Jan 2028")))
  editor.form.interval = "2"
  expect all_dates(editor.change().draft) == "1 Nov, 1 Dec, 3 Jan, 1 Mar"
}

test "an edit keeps a meeting that a holiday brought forward into a month off" {
  var editor = Editor.of(
    firsts_of_months(:earlier, :after(4), interval: 2),
    on(each("2 Dec 2027", "31 Dec 2027")),
  )
  editor.form.interval = "1"
  expect all_dates(editor.change().draft) == "1 Nov, 31 Dec, 1 Feb, 1 Mar"
}

test "a new interval counts from the month in which a meeting that was brought forward is held" {
  var editor = Editor.of(firsts_of_months(:earlier, :after(4)), on("31 Dec 2027"))
  editor.form.interval = "2"
  expect all_dates(editor.change().draft) == "1 Nov, 1 Dec, 1 Feb, 1 Apr"
}

test "a start in an earlier month that should count keeps a meeting that was brought forward" {
  var editor = Editor.of(firsts_of_months(:earlier, :after(4)), on("31 Dec 2027"))
  (editor.form.interval, editor.form.start) = ("2", "1 Nov 2027")
  expect all_dates(editor.change().draft) == "1 Nov, 1 Dec, 31 Dec, 1 Mar"
}

test "a new choice for holidays can double or lose a meeting that's shifted across its date" {
  (was, chosen, dates): (OnHoliday, OnHoliday, Text) = each(
    (:earlier, :later, "1 Nov, 1 Dec, 31 Dec, 3 Jan"),
    (:later, :earlier, "1 Nov, 1 Dec, 1 Feb, 1 Mar"),
  )
  var editor = Editor.of(firsts_of_months(was, :after(4)), on("1 Jan 2028"))
  editor.form.on_holiday = chosen
  expect all_dates(editor.change().draft) == dates
}

test "a meeting that's due after the last date is held if a holiday brings it forward" {
  var editor = Editor.of(firsts_of_months(:earlier, :after(4)), days.first_day)
  (editor.form.ending_kind, editor.form.last_date) = (:on_date, "31 Dec 2027")
  expect all_dates(editor.change().draft) == "1 Nov, 1 Dec, 31 Dec"
}

test "the start that's filled in gives the same meetings from the form's date on" (
  sample: SampleRule,
) {
  rule = Rule { ..sample.rule(), ending: :never_ends }
  series = series_of(rule)
  expected = model.expected_dates(rule)
  for from in near(0)..=near(99) {
    shown = Schedule.new(Editor.of(series, from).form.rule())
    expect shown.planned(from, from + 14) == expected.filter(day => from <= day <= from + 14)
  }
}

test "a later start leaves out the meetings before it" {
  var editor = Editor.of(four_tuesdays(), january(19))
  editor.form.start = "1 Mar 2027"
  expect all_dates(editor.change().draft) == "5 Jan, 12 Jan, 2 Mar, 9 Mar"
}

test "a series can be ended at the change, but not before it" {
  var editor = Editor.of(four_tuesdays(), january(19))
  editor.form.count = "2"
  expect all_dates(editor.change().draft) == "5 Jan, 12 Jan"
  editor.form.count = "1"
  expect editor.change() fails Mistake { field: :count, .. }

  (editor.form.ending_kind, editor.form.last_date) = (:on_date, "12 Jan 2027")
  expect all_dates(editor.change().draft) == "5 Jan, 12 Jan"
  editor.form.last_date = "11 Jan 2027"
  expect editor.change() fails Mistake { field: :last_date, .. }
}

test "the whole series can't end before it starts" {
  var editor = Editor.of(four_tuesdays(), days.first_day)
  (editor.form.ending_kind, editor.form.last_date) = (:on_date, "31 Dec 2026")
  expect editor.change() fails Mistake { field: :last_date, .. }
}

test "a start can't be put after a last date that was left alone" {
  series = series_of(Rule { ..tuesdays(), ending: :on(january(26)) })
  var editor = Editor.of(series, each(days.first_day, january(19)))
  editor.form.start = "27 Jan 2027"
  expect editor.change() fails Mistake { field: :last_date, .. }
  editor.form.start = "26 Jan 2027"
  expect all_dates(editor.change().draft).ends_with("26 Jan")
}

test "a meeting that was moved to after a new last date is put to the user" {
  var series = four_tuesdays()
  series.move(january(12), january(25))
  var editor = Editor.of(series, days.first_day)
  (editor.form.ending_kind, editor.form.last_date) = (:on_date, "20 Jan 2027")
  change = editor.change()
  expect change.questions.size == 1 and all_dates(change.draft) == "5 Jan, 19 Jan, 25 Jan"
}

test "only the whole series can be renamed" {
  expect Editor.of(four_tuesdays(), days.first_day).fields().has(:title)
  expect not Editor.of(four_tuesdays(), january(19)).fields().has(:title)

  // A file that was edited by hand can have a name that the form would tidy.
  title: Text = each("", " Chess ")
  expect Editor.of(Series { ..four_tuesdays(), title }, january(19)).change().draft.title == title
}
