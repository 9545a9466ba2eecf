import ./helpers { listed, on, tuesdays, weekly }
import ./model { Near, SampleRule, first_near, last_near, near }
import ./holidays

fn all_dates(schedule: Schedule) -> Text { listed(schedule.planned(days.first_day, days.last_day)) }

test "one rule gives the model's dates, wherever the listing begins" (
  sample: SampleRule,
  first: Near,
) {
  schedule = Schedule.new(sample.rule())
  expected = model.expected_dates(sample.rule())
  expect schedule.planned(days.first_day, last_near) == expected
  expect schedule.planned(near(first), last_near) == expected.filter(day => day >= near(first))
}

test "a meeting that a holiday skips doesn't use up the count" {
  rule = Rule { ..tuesdays(), ending: :after(3), holidays: holidays.parse("12 Jan") }
  expect all_dates(Schedule.new(rule)) == "5 Jan, 19 Jan, 26 Jan"
}

test "each part governs until the next, and a count runs through them" {
  thursdays = Rule { ..tuesdays(), pattern: weekly(:thursday), ending: :after(4) }
  schedule = Schedule.of([
    Part { from: days.first_day, rule: tuesdays() },
    Part { from: on("19 Jan 2027"), rule: thursdays },
  ])
  expect schedule.map(it => all_dates(it)) == "5 Jan, 12 Jan, 21 Jan, 28 Jan"
}

test "parts have to be in order, and cover every day" {
  starts: List<Day> = each([], [0], [days.first_day, 5, 5], [days.first_day, 5, 4])
  expect Schedule.of(starts.map(from => Part { from, rule: tuesdays() })) is none
}

test "a series runs to the calendar's last day" {
  rule = Rule { ..tuesdays(), pattern: weekly(:friday) }
  expect listed(Schedule.new(rule).planned(on("20 Dec 9999"), days.last_day)) == "24 Dec, 31 Dec"
}
