import ./helpers { all_dates, four_tuesdays, january, tuesdays, weekly }
import ./model { Near, SampleRevision, SampleRule, last_near, near }

test "an untouched form splits the series and changes no date" (
  sample: SampleRule,
  changes: List<(Near, SampleRevision)>,
  from: Near?,
) {
  var series = Series { title: "Chess club", schedule: Schedule.new(sample.rule()) }
  for (day, change) in changes.first_items(3) {
    series.schedule = series.schedule.revised_from(near(day), change.revision())
  }

  split = Editor.of(series, from.map(offset => near(offset)) else days.first_day).change().draft
  expect split.dates(days.first_day, last_near) == series.dates(days.first_day, last_near)
  if from is some(offset) {
    expect split.schedule.parts.any(part => part.from == near(offset))
  }
}

test "a fortnightly meeting keeps its weeks when its weekday changes, even from a week off" {
  pattern = Pattern { ..weekly(:tuesday, 2), start: january(5) }
  series = Series {
    title: "",
    schedule: Schedule.new(Rule { ..tuesdays(), pattern, ending: :after(3) }),
  }

  var editor = Editor.of(series, january(each(8..=19)))
  editor.form.weekdays = [:thursday]
  expect all_dates(editor.change().draft) == "5 Jan, 21 Jan, 4 Feb"
}

test "a later start makes a pause" {
  var editor = Editor.of(four_tuesdays(), january(19))
  editor.form.start = "1 Mar 2027"
  expect all_dates(editor.change().draft) == "5 Jan, 12 Jan, 2 Mar, 9 Mar"
}

test "a series can be ended at the change, but not before it" {
  var editor = Editor.of(four_tuesdays(), january(19))
  editor.form.count = "2"
  expect all_dates(editor.change().draft) == "5 Jan, 12 Jan"
  editor.form.count = "1"
  expect editor.change() fails Mistake { field: :count, .. }

  (editor.form.ending_kind, editor.form.last_date) = (:on_date, "12 Jan 2027")
  expect all_dates(editor.change().draft) == "5 Jan, 12 Jan"
  editor.form.last_date = "11 Jan 2027"
  expect editor.change() fails Mistake { field: :last_date, .. }
}

test "only the whole series can be renamed" {
  expect Editor.of(four_tuesdays(), days.first_day).fields().has(:title)
  expect not Editor.of(four_tuesdays(), january(19)).fields().has(:title)
}
