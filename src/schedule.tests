import ./helpers { bank_holidays, listed, on, tuesdays, weekly }
import ./model { Near, SampleRevision, SampleRule, last_near, near }
import ./holidays
import ./pattern { Pattern, Repeat }

fn all_dates(schedule: Schedule) -> Text { listed(schedule.planned(days.first_day, days.last_day)) }

test "one rule gives the model's dates, wherever the listing begins" (
  sample: SampleRule,
  first: Near,
) {
  schedule = Schedule.new(sample.rule())
  expected = model.expected_dates(sample.rule())
  expect schedule.planned(days.first_day, last_near) == expected
  expect schedule.planned(near(first), last_near) == expected.filter(day => day >= near(first))
}

test "a meeting that a holiday skips doesn't use up the count" {
  rule = Rule { ..tuesdays(), ending: :after(3), holidays: holidays.parse("12 Jan") }
  expect all_dates(Schedule.new(rule)) == "5 Jan, 19 Jan, 26 Jan"
}

test "each part governs until the next, and a count runs through them" {
  thursdays = Rule { ..tuesdays(), pattern: weekly(:thursday), ending: :after(4) }
  schedule = Schedule.of([
    Part { from: days.first_day, rule: tuesdays() },
    Part { from: on("19 Jan 2027"), rule: thursdays },
  ])
  expect schedule.map(it => all_dates(it)) == "5 Jan, 12 Jan, 21 Jan, 28 Jan"
}

test "parts have to be in order, and cover every day" {
  starts: List<Day> = each([], [0], [days.first_day, 5, 5], [days.first_day, 5, 4])
  expect Schedule.of(starts.map(from => Part { from, rule: tuesdays() })) is none
}

test "a series runs to the calendar's last day" {
  rule = Rule { ..tuesdays(), pattern: weekly(:friday) }
  expect listed(Schedule.new(rule).planned(on("20 Dec 9999"), days.last_day)) == "24 Dec, 31 Dec"
}

type History = List<(Near, SampleRevision)> where it.size <= 4

test "a split keeps every date, and a revision keeps the earlier ones" (
  sample: SampleRule,
  history: History,
) {
  var schedule = Schedule.new(sample.rule())
  for (offset, change) in history {
    from = near(offset)
    before = schedule.planned(days.first_day, last_near)
    expect schedule.revised_from(from, Revision {}).planned(days.first_day, last_near) == before

    schedule = schedule.revised_from(from, change.revision())
    expect schedule.planned(days.first_day, from - 1) == before.filter(day => day < from)
  }
}

test "a split on any day keeps a fortnight's rhythm and its count" {
  schedule = Schedule.new(Rule { ..tuesdays(), pattern: weekly(:friday, 2), ending: :after(4) })
  split = schedule.revised_from(on("30 Dec 2026") + each(0..60), Revision {})
  expect split.parts.size == 2 and all_dates(split) == "1 Jan, 15 Jan, 29 Jan, 12 Feb"
}

test "a later ending doesn't bring back the meetings before the change" {
  ended = Schedule.new(Rule { ..tuesdays(), ending: :after(2) })
  resumed = ended.revised_from(on("1 Mar 2027"), Revision { ending: :after(4) })
  expect all_dates(resumed) == "5 Jan, 12 Jan, 2 Mar, 9 Mar"
}

test "a paused part has no meetings under any revision, and a count goes on across it" {
  paused = Schedule.new(tuesdays()).with_pause(on("12 Jan 2027"), on("26 Jan 2027"), true)
  counted = paused.revised_from(days.first_day, Revision { ending: :after(3) })
  expect all_dates(counted) == "5 Jan, 26 Jan, 2 Feb"
  expect all_dates(counted.with_pause(on("19 Jan 2027"), on("26 Jan 2027"), false))
    == "5 Jan, 19 Jan, 26 Jan"
}

test "a holiday can't take a meeting back before the change" {
  schedule = Schedule.new(Rule { ..tuesdays(), ending: :after(3), holidays: [:yearly(1, 12)] })
  changed = schedule.revised_from(on("12 Jan 2027"), Revision { on_holiday: :earlier })
  expect all_dates(changed) == "5 Jan, 19 Jan, 26 Jan"
}

fn thursdays_from_19_january() -> Schedule {
  Schedule.new(Rule { ..tuesdays(), ending: :after(4) })
    .revised_from(on("19 Jan 2027"), Revision { pattern: weekly(:thursday) })
}

test "each part keeps what a change to the whole series leaves alone" {
  revision = Revision { ending: :after(5), added_holidays: [:yearly(1, 28)] }
  changed = thursdays_from_19_january().revised_from(days.first_day, revision)
  expect all_dates(changed) == "5 Jan, 12 Jan, 21 Jan, 4 Feb, 11 Feb"
}

test "parts that a change makes alike are joined" {
  revision = Revision { pattern: weekly(:monday) }
  changed = thursdays_from_19_january().revised_from(days.first_day, revision)
  expect changed.parts.size == 1 and all_dates(changed) == "4 Jan, 11 Jan, 18 Jan, 25 Jan"
}

fn with_bank_holidays(repeat: Repeat) -> Rule {
  pattern = Pattern { start: on("6 Jan 2027"), repeat }
  Rule { ..tuesdays(), pattern, holidays: holidays.parse(bank_holidays) }
}

fn between(rule: Rule, first: Str, last: Str) -> List<Day> {
  Schedule.new(rule).planned(on(first), on(last))
}

fn in_year(rule: Rule, year: Int) -> List<Day> { between(rule, "1 Jan {year}", "31 Dec {year}") }

test "a Monday club skips each year's bank holidays" {
  (year, skipped) = each(
    (2027, "29 Mar, 3 May, 31 May, 30 Aug, 27 Dec"),
    (2028, "3 Jan, 17 Apr, 1 May, 29 May, 28 Aug, 25 Dec"),
  )
  rule = with_bank_holidays(:weekly([:monday]))
  met = in_year(rule, year)
  expect met.size == 46
  expect listed(in_year(Rule { ..rule, holidays: [] }, year).filter(day => not met.has(day)))
    == skipped
}

test "a moving holiday isn't a working day" {
  schedule = Schedule.new(with_bank_holidays(:monthly(:working_days([:last]))))
  expect schedule.has_meeting_on(on(each("28 May 2027", "29 Mar 2029")))
}
