import ./closures
import ./helpers { four_tuesdays, january, on, series_of, summer_and_winter, tuesdays, weekly }
import ./model { Near, SampleRevision, SampleRule, last_near, near }
import ./pattern { Interval, Repeat }
import ./rule { Revision }
import ./schedule { BreakRecord }

fn said(interval: Interval, repeat: Repeat) -> Text {
  pattern_text(Pattern { start: january(1), interval, repeat })
}

test said {
  1, :daily                                  => "Every day"
  3, :daily                                  => "Every 3 days"
  1, :weekly([:monday, :wednesday, :friday]) => "Every Monday, Wednesday and Friday"
  2, :weekly([:tuesday])                     => "Every 2 weeks on Tuesday"
  1, :monthly(:working_days([:last]))        => "The last working day of each month"
  3, :monthly(:weekdays([:first, :third], [:monday])) => "The first and third Monday of every 3rd month"
  1, :monthly(:numbered(12))                 => "The 12th of each month"
  1, :monthly(:numbered(30))                 => "The 30th of each month (or the last day of a shorter month)"
  1, :monthly(:numbered(31))                 => "The last day of each month"
  1, :yearly(4, :numbered(30))               => "The 30th of April each year"
  2, :yearly(6, :numbered(22))               => "The 22nd of June every 2 years"
}

test "a rule is restated with its start, its ending and its holidays" {
  expect describe(four_tuesdays().schedule, days.first_day)
    == ["Every Tuesday, from 1 Jan 2027, for 4 meetings in all. A meeting on a holiday is skipped."]
}

test "each part of a split series says when it applies" {
  schedule = Schedule.new(Rule { ..tuesdays(), pattern: weekly(:friday, 2), on_holiday: :meet })
    .revised_from(on("9 Mar 2027"), Revision {})
    .revised_from(on("1 Jun 2027"), Revision { ending: :on(on("31 May 2027")) })
  expect describe(schedule, days.first_day) == [
    "Every 2 weeks on Friday, from 1 Jan 2027 until 8 Mar 2027. Holidays make no difference.",
    "Every 2 weeks on Friday, from 9 Mar 2027 (counting from 1 Jan 2027) until 31 May 2027. "
      + "Holidays make no difference.",
    "No meetings from 1 Jun 2027.",
  ]
  expect describe(schedule, on("9 Mar 2027")).size == 2
}

test "a part runs until its ending or the next part, whichever is first" {
  (ending, span): (Ending, Text) = each(
    (:on(january(12)), "until 12 Jan 2027."),
    (:on(january(26)), "until 18 Jan 2027."),
    (:after(3), "until 18 Jan 2027 or the 3rd meeting."),
  )
  schedule = Schedule.new(Rule { ..tuesdays(), ending }).revised_from(january(19), Revision {})
  expect describe(schedule, days.first_day)[0].starts_with("Every Tuesday, from 1 Jan 2027 {span}")
}

test "a part runs until its break's count, if that comes before its ending" {
  (ending, span): (Ending, Text) = each(
    (each(:never_ends, :after(5), :on(january(26))), "until 18 Jan 2027 or the 3rd meeting."),
    (:on(january(12)), "until 12 Jan 2027 or the 3rd meeting."),
    (:after(2), "until 18 Jan 2027 or the 2nd meeting."),
  )
  schedule = Schedule.new(Rule { ..tuesdays(), ending })
    .revised_from(january(19), Revision {})
    .with_records(days.first_day, january(19), (_, _) => BreakRecord { by_count: 3 })
  expect describe(schedule, days.first_day)[0].starts_with("Every Tuesday, from 1 Jan 2027 {span}")
}

test "a break has a paragraph of its own only from inside it" {
  schedule = Schedule.new(tuesdays())
    .with_records(january(13), january(26), (_, _) => BreakRecord { by_days: true })
  skipped = "A meeting on a holiday is skipped."
  resumed = "Every Tuesday, from 26 Jan 2027, with no end. {skipped}"
  expect describe(schedule, january(12))
    == ["Every Tuesday, from 1 Jan 2027 until 12 Jan 2027. {skipped}", resumed]
  expect describe(schedule, january(13))
    == ["No meetings from 13 Jan 2027 until 25 Jan 2027.", resumed]
}

test "any rule can be restated" (rule: Rule, record: BreakRecord, from: Day) {
  schedule =
    Schedule.of([Part { from: days.first_day, rule, record }]) else panic("it has one part")
  expect describe(schedule.revised_from(from, Revision {}), from).size == 1
}

test "a day's text says why a meeting is or isn't there" {
  rule = Rule { ..tuesdays(), holidays: [:yearly(1, 5)], on_holiday: :later }
  var series = series_of(rule)
  series.move(january(12), january(14))
  series.cancel(january(19))
  expect [5, 6, 12, 14, 19, 26, 27].map(day => day_text(series, january(day))) == [
    "Tue 5 Jan 2027: a holiday.",
    "Wed 6 Jan 2027: a meeting. In place of the holiday on Tue 5 Jan 2027.",
    "The meeting of Tue 12 Jan 2027 was moved to Thu 14 Jan 2027.",
    "Thu 14 Jan 2027: a meeting. Moved from Tue 12 Jan 2027.",
    "The meeting of Tue 19 Jan 2027 was cancelled.",
    "Tue 26 Jan 2027: a meeting.",
    "Wed 27 Jan 2027",
  ]
}

test "the closures are named" {
  rule = Rule {
    ..tuesdays(),
    closures: closures.parse("{summer_and_winter}, 2027-04-05 to 2027-04-16"),
  }

  expect describe(Schedule.new(rule), days.first_day)[0]
    .ends_with("skipped. Closed 1 Jul to 31 Aug, 20 Dec to 5 Jan and 5 Apr 2027 to 16 Apr 2027.")
}

test "a day's text says that it's closed, along with anything else" {
  rule = Rule {
    ..tuesdays(),
    holidays: [:yearly(1, 1)],
    closures: closures.parse("1 Jan to 6 Jan"),
  }

  var series = series_of(rule)
  series.add_exception(Exception { planned: january(5), held: january(6) })
  expect [1, 2, 5, 6, 7].map(day => day_text(series, january(day))) == [
    "A closed day. Fri 1 Jan 2027: a holiday.",
    "Sat 2 Jan 2027: closed.",
    "A closed day. The meeting of Tue 5 Jan 2027 was moved to Wed 6 Jan 2027.",
    "A closed day. Wed 6 Jan 2027: a meeting. Moved from Tue 5 Jan 2027.",
    "Thu 7 Jan 2027",
  ]
}

test "a later part's count is plainly of the whole series" {
  schedule = four_tuesdays().schedule.revised_from(january(19), Revision {})
  expect describe(schedule, january(19))[0]
    .starts_with("Every Tuesday, from 19 Jan 2027 until the 4th meeting of the series.")
}

fn outlook_for(rule: Rule) -> Text {
  found = outlook(series_of(rule), january(6))
  expect found.is_warning == not found.text.contains("2027")
  found.text
}

test "the outlook counts the meetings, unless the end is out of sight" {
  expect outlook_for(Rule { ..tuesdays(), ending: each(:after(3), :on(january(25))) })
    == "That's 3 meetings, from Tue 5 Jan 2027 to Tue 19 Jan 2027."
  expect outlook_for(Rule { ..tuesdays(), ending: :after(1) })
    == "That's one meeting, on Tue 5 Jan 2027."
  expect outlook_for(Rule { ..tuesdays(), ending: :on(january(4)) }) == "That gives no meetings."
  expect outlook_for(Rule {
    ..tuesdays(),
    ending: each(:never_ends, :after(999_999), :on(days.last_day)),
  }) == "The next meeting is on Tue 12 Jan 2027."
}

test "the outlook says so if every meeting falls on a holiday" {
  pattern = Pattern { start: january(1), repeat: :yearly(12, :numbered(25)) }
  expect outlook_for(Rule { ..tuesdays(), pattern, holidays: [:yearly(12, 25)] })
    == "No meeting is in sight."
}

test "a part with no meetings doesn't speak for the parts after it" {
  schedule = four_tuesdays().schedule
    .revised_from(january(12), Revision { on_holiday: :meet })
    .revised_from(january(19), Revision { on_holiday: :later })
    .revised_from(days.first_day, Revision {
      pattern: Pattern { ..weekly(:tuesday), start: january(26) },
    })

  expect describe(schedule, days.first_day)[..2]
    == ["No meetings before 12 Jan 2027.", "No meetings from 12 Jan 2027 until 18 Jan 2027."]
}

// Reads the date that follows this word.
fn date_after(word: Str, sentence: Str) -> Day? {
  on((try sentence.cut_text(" {word} ").1).trim_suffix(".").words().list()[..3].join(" "))
}

test "wherever the English says that there are no meetings, none is planned" (
  sample: SampleRule,
  changes: List<(Near, SampleRevision)>,
) {
  var schedule = Schedule.new(sample.rule())
  for (from, change) in changes.first_items(4) {
    schedule = schedule.revised_from(near(from), change.revision())
  }

  for paragraph in describe(schedule, days.first_day) {
    if not paragraph.starts_with("No meetings") { continue }
    first = date_after("from", paragraph) else days.first_day
    last = date_after("until", paragraph) else last_near
    end = date_after("before", paragraph) else last + 1
    expect schedule.planned(first, end - 1).is_empty()
  }
}
