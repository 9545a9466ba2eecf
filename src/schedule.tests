import ./closures
import ./helpers {
  bank_holidays, january, listed, on, summer_and_winter, tuesdays, wednesdays, weekly,
}
import ./model { Near, SampleRevision, SampleRule, last_near, near }
import ./holidays
import ./pattern { Pattern, Repeat }
import ./rule { OnHoliday }

fn all_dates(schedule: Schedule) -> Text { listed(schedule.planned(days.first_day, days.last_day)) }

test "one rule gives the model's dates, wherever the listing begins" (
  sample: SampleRule,
  first: Near,
) {
  schedule = Schedule.new(sample.rule())
  expected = model.expected_dates(sample.rule())
  expect schedule.planned(days.first_day, last_near) == expected
  expect schedule.planned(near(first), last_near) == expected.filter(day => day >= near(first))
}

test "a meeting that a holiday skips doesn't use up the count" {
  rule = Rule { ..tuesdays(), ending: :after(3), holidays: holidays.parse("12 Jan") }
  expect all_dates(Schedule.new(rule)) == "5 Jan, 19 Jan, 26 Jan"
}

test "each part governs until the next, and a count runs through them" {
  thursdays = Rule { ..tuesdays(), pattern: weekly(:thursday), ending: :after(4) }
  schedule = Schedule.of([
    Part { from: days.first_day, rule: tuesdays() },
    Part { from: on("19 Jan 2027"), rule: thursdays },
  ])
  expect schedule.map(it => all_dates(it)) == "5 Jan, 12 Jan, 21 Jan, 28 Jan"
}

test "parts have to be in order, and cover every day" {
  starts: List<Day> = each([], [0], [days.first_day, 5, 5], [days.first_day, 5, 4])
  expect Schedule.of(starts.map(from => Part { from, rule: tuesdays() })) is none
}

test "a series runs to the calendar's last day" {
  rule = Rule { ..tuesdays(), pattern: weekly(:friday) }
  expect listed(Schedule.new(rule).planned(on("20 Dec 9999"), days.last_day)) == "24 Dec, 31 Dec"
}

type History = List<(Near, SampleRevision)> where it.size <= 4

test "a split keeps every date, and a revision keeps the earlier ones" (
  sample: SampleRule,
  history: History,
) {
  var schedule = Schedule.new(sample.rule())
  for (offset, change) in history {
    from = near(offset)
    before = schedule.planned(days.first_day, last_near)
    expect schedule.revised_from(from, Revision {}).planned(days.first_day, last_near) == before

    schedule = schedule.revised_from(from, change.revision())
    expect schedule.planned(days.first_day, from - 1) == before.filter(day => day < from)
  }
}

test "a split on any day keeps a fortnight's rhythm and its count" {
  schedule = Schedule.new(Rule { ..tuesdays(), pattern: weekly(:friday, 2), ending: :after(4) })
  split = schedule.revised_from(on("30 Dec 2026") + each(0..60), Revision {})
  expect split.parts.size == 2 and all_dates(split) == "1 Jan, 15 Jan, 29 Jan, 12 Feb"
}

test "a later ending doesn't bring back the meetings before the change" {
  ended = Schedule.new(Rule { ..tuesdays(), ending: :after(2) })
  resumed = ended.revised_from(on("1 Mar 2027"), Revision { ending: :after(4) })
  expect all_dates(resumed) == "5 Jan, 12 Jan, 2 Mar, 9 Mar"
}

test "a break that's on record has no meetings under any revision, and a count goes on across it" {
  broken = Schedule.new(tuesdays())
    .with_records(january(12), january(26), (_, _) => BreakRecord { by_days: true })
  counted = broken.revised_from(days.first_day, Revision { ending: :after(3) })
  expect all_dates(counted) == "5 Jan, 26 Jan, 2 Feb"
  expect all_dates(counted.with_records(january(19), january(26), (_, _) => BreakRecord {}))
    == "5 Jan, 19 Jan, 26 Jan"
}

test "no revision touches what's on record" (
  record: BreakRecord,
  from: Near,
  change: SampleRevision,
) {
  schedule = Schedule.new(tuesdays()).with_records(near(20), near(60), (_, _) => record)
  revised = schedule.revised_from(near(from), change.revision())
  for day in near(0)..near(99) { expect revised.record_on(day) == schedule.record_on(day) }
}

test "a holiday can't take a meeting back before the change" {
  schedule = Schedule.new(Rule { ..tuesdays(), ending: :after(3), holidays: [:yearly(1, 12)] })
  changed = schedule.revised_from(on("12 Jan 2027"), Revision { on_holiday: :earlier })
  expect all_dates(changed) == "5 Jan, 19 Jan, 26 Jan"
}

fn thursdays_from_19_january() -> Schedule {
  Schedule.new(Rule { ..tuesdays(), ending: :after(4) })
    .revised_from(on("19 Jan 2027"), Revision { pattern: weekly(:thursday) })
}

test "each part keeps what a change to the whole series leaves alone" {
  revision = Revision { ending: :after(5), added_holidays: [:yearly(1, 28)] }
  changed = thursdays_from_19_january().revised_from(days.first_day, revision)
  expect all_dates(changed) == "5 Jan, 12 Jan, 21 Jan, 4 Feb, 11 Feb"
}

test "parts that a change makes alike are joined" {
  revision = Revision { pattern: weekly(:monday) }
  changed = thursdays_from_19_january().revised_from(days.first_day, revision)
  expect changed.parts.size == 1 and all_dates(changed) == "4 Jan, 11 Jan, 18 Jan, 25 Jan"
}

fn with_bank_holidays(repeat: Repeat) -> Rule {
  pattern = Pattern { start: on("6 Jan 2027"), repeat }
  Rule { ..tuesdays(), pattern, holidays: holidays.parse(bank_holidays) }
}

fn between(rule: Rule, first: Str, last: Str) -> List<Day> {
  Schedule.new(rule).planned(on(first), on(last))
}

fn in_year(rule: Rule, year: Int) -> List<Day> { between(rule, "1 Jan {year}", "31 Dec {year}") }

test "a Monday club skips each year's bank holidays" {
  (year, skipped) = each(
    (2027, "29 Mar, 3 May, 31 May, 30 Aug, 27 Dec"),
    (2028, "3 Jan, 17 Apr, 1 May, 29 May, 28 Aug, 25 Dec"),
  )
  rule = with_bank_holidays(:weekly([:monday]))
  met = in_year(rule, year)
  expect met.size == 46
  expect listed(in_year(Rule { ..rule, holidays: [] }, year).filter(day => not met.has(day)))
    == skipped
}

test "a moving holiday isn't a working day" {
  schedule = Schedule.new(with_bank_holidays(:monthly(:working_days([:last]))))
  expect schedule.has_meeting_on(on(each("28 May 2027", "29 Mar 2029")))
}

fn closed(rule: Rule, typed: Str) -> Rule { Rule { ..rule, closures: closures.parse(typed) } }

test "a closure doesn't change which days are working days" {
  rule = closed(with_bank_holidays(:monthly(:working_days([:last]))), summer_and_winter)
  expect listed(between(rule, "1 Jun 2027", "31 Jan 2028"))
    == "30 Jun, 30 Sep, 29 Oct, 30 Nov, 31 Jan"
}

test "a closure skips its meetings whatever is done about holidays, and they don't count" {
  open = wednesdays(on_holiday: each(OnHoliday.all))
  rule = closed(open.schedule.last_rule(), summer_and_winter)
  expect in_year(rule, 2027).size == 42 and in_year(rule, 2028).size == 40
  expect listed(between(rule, "30 Jun 2027", "1 Sep 2027")) == "30 Jun, 1 Sep"
  expect listed(between(rule, "15 Dec 2027", "12 Jan 2028")) == "15 Dec, 12 Jan"
  expect listed(between(rule, "28 Jun 2028", "6 Sep 2028")) == "28 Jun, 6 Sep"
  expect between(Rule { ..rule, ending: :after(30) }, "1 Jan 2027", "31 Dec 9999").last()
    == on("22 Sep 2027")
}

fn mondays_around(first: Str, on_holiday: OnHoliday, closure: Str) -> Text {
  rule = closed(Rule { ..with_bank_holidays(:weekly([:monday])), on_holiday }, closure)
  listed(between(rule, first, "31 Dec 2027").first_items(3))
}

// A holiday shifts a meeting neither into a closure nor out of one.
test mondays_around {
  "22 Mar 2027", :later, "30 Mar 2027 to 2 Apr 2027"   => "22 Mar, 5 Apr, 12 Apr"
  "22 Mar 2027", :earlier, "30 Mar 2027 to 2 Apr 2027" => "22 Mar, 25 Mar, 5 Apr"
  "28 Jun 2027", :later, "1 Jul to 30 Aug"             => "28 Jun, 6 Sep, 13 Sep"
  "22 Mar 2027", :earlier, "26 Mar to 28 Mar"          => "22 Mar, 25 Mar, 5 Apr"
}

test "a closure keeps a fortnight's rhythm" {
  rule = closed(Rule { ..tuesdays(), pattern: weekly(:friday, 2) }, "11 Jan to 17 Jan")
  expect listed(between(rule, "1 Jan 2027", "12 Feb 2027")) == "1 Jan, 29 Jan, 12 Feb"
}
