import ./helpers { all_dates, four_tuesdays, january, series_of, weekly }
import ./model { Near, SampleRule, last_near, near }
import ./rule { Revision }

test "a meeting that's moved twice remembers where it was planned" {
  var series = four_tuesdays()
  series.move(january(12), january(14))
  series.move(january(14), january(28))
  expect all_dates(series) == "5 Jan, 19 Jan, 26 Jan, 28 Jan"
  expect series.exceptions() == [Exception { planned: january(12), held: january(28) }]

  series.move(january(28), january(12))
  expect series == four_tuesdays()
}

test "a move is restored from either of its days" {
  var series = four_tuesdays()
  series.move(january(12), january(14))
  series.restore(january(each(12, 14)))
  expect series == four_tuesdays()
}

test "a cancelled meeting isn't made up at the end, and can be restored" {
  var series = four_tuesdays()
  series.move(january(12), january(14))
  series.cancel(january(14))
  expect all_dates(series) == "5 Jan, 19 Jan, 26 Jan"
  series.restore(january(12))
  expect series == four_tuesdays()
}

test "what can't be done is refused" {
  var series = four_tuesdays()
  expect series.move(january(6), january(7)) fails :no_meeting
  expect series.move(january(5), january(12)) fails :day_taken
  expect series.cancel(january(6)) fails :no_meeting
  expect series.restore(january(5)) fails :nothing_to_restore
  expect series == four_tuesdays()
}

test "restoring never loses a meeting" {
  var series = four_tuesdays()
  series.move(january(12), january(14))
  series.move(january(5), january(12))
  expect series.restore(january(14)) fails :origin_taken

  series.schedule = series.schedule.revised_from(january(1), Revision { pattern: weekly(:friday) })
  expect series.restore(january(12)) fails :origin_gone
}

test "two meetings that swapped days are put back by way of a free one" {
  var series = four_tuesdays()
  for (from, to) in [(5, 6), (12, 5), (6, 12)] { series.move(january(from), january(to)) }
  expect series.restore(january(each(5, 12))) fails :origin_taken

  series.move(january(5), january(7))
  series.restore(january(12))
  series.restore(january(7))
  expect series == four_tuesdays()
}

test "an extra meeting goes on any free day, and doesn't count towards the ending" {
  var series = four_tuesdays()
  for day in [january(30), january(2), january(16)] { series.add_extra(day) }
  expect all_dates(series) == "2 Jan, 5 Jan, 12 Jan, 16 Jan, 19 Jan, 26 Jan, 30 Jan"
  expect series.add_extra(january(each(12, 16))) fails :day_taken
  expect series.move(january(12), january(16)) fails :day_taken
}

test "an extra meeting leaves no trace when it's moved or removed" {
  var series = four_tuesdays()
  series.add_extra(january(16))
  series.move(january(16), january(18))
  expect series == Series { ..four_tuesdays(), extras: Set.of([january(18)]) }
  expect series.restore(january(each(16, 18))) fails :nothing_to_restore
  series.cancel(january(18))
  expect series == four_tuesdays()
}

test "a regular meeting that shares its day stays when the extra one is moved or removed" {
  var series = Series { ..four_tuesdays(), extras: Set.of([january(12)]) }
  expect all_dates(series) == "5 Jan, 12 Jan, 19 Jan, 26 Jan"
  if each(true, false) {
    series.move(january(12), january(13))
    series.cancel(january(13))
  } else {
    series.cancel(january(12))
  }

  expect series == four_tuesdays()
}

test "an extra meeting on a day that was vacated keeps that exception, and stops its restoring" {
  var series = four_tuesdays()
  series.move(january(12), january(14))
  series.cancel(january(19))
  before = copy series
  for day in [january(12), january(19)] { series.add_extra(day) }
  expect series.restore(january(each(12, 19))) fails :day_taken
  expect series.restore(january(14)) fails :origin_taken

  for day in [january(12), january(19)] { series.cancel(day) }
  expect series == before
}

// The first number picks one of the meetings.
type Step = move(u8, Near) | cancel(u8) | add(Near)

test "moves, cancellations and extras agree with a plain list" (
  sample: SampleRule,
  steps: List<Step>,
) {
  var series = series_of(sample.rule())
  var expected = model.expected_dates(sample.rule())
  for step in steps.first_items(12) {
    if expected.is_empty() and step is not :add(_) { continue }
    match step {
      :add(day) if expected.has(near(day)) => expect series.add_extra(near(day)) fails :day_taken
      :add(day) => {
        series.add_extra(near(day))
        expected.push(near(day))
      }
      :cancel(pick) => series.cancel(expected.remove(pick % expected.size))
      :move(pick, to) if expected.has(near(to)) => {
        expect series.move(expected[pick % expected.size], near(to)) fails :day_taken
      }
      :move(pick, to) => {
        series.move(expected.remove(pick % expected.size), near(to))
        expected.push(near(to))
      }
    }

    expect series.dates(days.first_day, last_near) == expected.sorted()
  }
}

test "the next and previous meetings are found however far away they are" {
  var series = four_tuesdays()
  series.move(january(5), days.first_day)
  series.move(january(26), days.last_day)
  expect series.next_meeting(january(12)) == january(12)
  expect series.next_meeting(january(20)) == days.last_day
  expect series.previous_meeting(january(11)) == days.first_day
  expect four_tuesdays().next_meeting(january(27)) is none
  expect four_tuesdays().previous_meeting(january(4)) is none
}
