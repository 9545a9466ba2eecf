import ./helpers { all_dates, four_tuesdays, january, series_of, tuesdays, weekly }
import ./holidays { Holiday }
import ./model { Near, SampleRevision, SampleRule, last_near, near }
import ./pattern { Pattern }
import ./rule { Rule }
import ./sample_changes { asked_about, closing, dates_after, to_thursdays, with_extra, with_move }
import ./schedule { Shift }

test "a move that still fits is kept with no question" {
  pattern = Pattern { start: january(1), repeat: :weekly([:tuesday, :saturday]) }
  change = Change.new(with_move(12, 13), days.first_day, Revision { pattern })
  expect change.finished().map(series => all_dates(series)) == "2 Jan, 5 Jan, 9 Jan, 13 Jan"
}

test "a move that no longer fits is kept, dropped or transferred, as the user says" {
  change = to_thursdays(with_move(12, 13))
  expect dates_after(change, :keep) == "7 Jan, 13 Jan, 14 Jan, 21 Jan, 28 Jan"
  expect dates_after(change, :drop) == "7 Jan, 14 Jan, 21 Jan, 28 Jan"
  expect dates_after(change, :transfer) == "7 Jan, 13 Jan, 21 Jan, 28 Jan"
}

test "a cancellation that no longer fits can be transferred" {
  var series = four_tuesdays()
  series.cancel(january(12))
  expect dates_after(to_thursdays(series), :transfer) == "7 Jan, 21 Jan, 28 Jan"
}

test "a kept move isn't asked about again, and rejoins the pattern if that comes back" {
  var change = to_thursdays(with_move(12, 13))
  change.answer(:keep)
  back = Change.new(change.draft, days.first_day, Revision { pattern: weekly(:tuesday) })
  expect back.finished() == with_move(12, 13)
}

test "a move onto a day that the new pattern also takes is put to the user" {
  pattern = Pattern { start: january(1), repeat: :weekly([:tuesday, :thursday]) }
  change = Change.new(with_move(12, 14), days.first_day, Revision { pattern })
  expect change.substitute(asked_about(change)) is none
  expect dates_after(change, :keep) == "5 Jan, 7 Jan, 14 Jan"
  expect dates_after(change, :drop) == "5 Jan, 7 Jan, 12 Jan, 14 Jan"
}

test "a drop that puts a meeting back on a day that another moved to asks about that one" {
  var series = series_of(tuesdays())
  series.move(january(12), january(13))
  series.move(january(5), january(12))
  pattern = Pattern { start: january(1), repeat: :weekly([:tuesday, :wednesday]) }
  var change = Change.new(series, days.first_day, Revision { pattern, ending: :after(4) })
  change.answer(:drop)
  expect change.questions == [:misfit(Exception { planned: january(5), held: january(12) })]
  expect dates_after(change, :keep) == "6 Jan, 12 Jan, 13 Jan"
  expect dates_after(change, :drop) == "5 Jan, 6 Jan, 12 Jan, 13 Jan"
}

test "an earlier ending puts a moved meeting to the user" {
  change = Change.new(with_move(26, 27), january(10), Revision { ending: :on(january(20)) })
  expect dates_after(change, :drop) == "5 Jan, 12 Jan, 19 Jan"
}

test "a move into a closure from before the edit's date can only be kept" {
  var change = closing(with_move(12, 28), 1, 31, january(27))
  change.answer(each(:drop, :transfer))
  expect dates_after(change, :keep) == "5 Jan, 19 Jan, 26 Jan, 28 Jan"
}

test "a stranded move from before the edit's date can only be kept" {
  var change = Change.new(with_move(12, 28), january(20), Revision { ending: :on(january(27)) })
  change.answer(each(:drop, :transfer))
  expect dates_after(change, :keep) == "5 Jan, 19 Jan, 26 Jan, 28 Jan"
}

test "a meeting that was moved across the date of the change stays as it is" {
  expect dates_after(to_thursdays(with_move(19, 13), january(15)), :keep)
    == "5 Jan, 12 Jan, 13 Jan, 21 Jan, 28 Jan"
  expect to_thursdays(with_move(12, 22), january(15)).finished().map(series => all_dates(series))
    == "5 Jan, 21 Jan, 22 Jan, 28 Jan"
}

test "a drop that would alter the earlier meetings leaves the question open" {
  var change = to_thursdays(each(with_move(19, 13), with_move(12, 21)), january(15))
  unanswered = copy change
  change.answer(:drop)
  expect change == unanswered and change.questions.size == 1
}

test "a transfer with no substitute leaves the question open" {
  var change = Change.new(with_move(19, 20), january(19), Revision { ending: :after(2) })
  change.answer(:transfer)
  expect dates_after(change, :keep) == "5 Jan, 12 Jan, 20 Jan"
}

test "an extra meeting outlasts a pattern that takes its day" {
  thursdays = to_thursdays(with_extra(14)).finished() else panic("nothing is asked")
  expect all_dates(thursdays) == "7 Jan, 14 Jan, 21 Jan, 28 Jan"
  back = Change.new(thursdays, days.first_day, Revision { pattern: weekly(:tuesday) })
  expect back.finished() == with_extra(14)
}

data Round {
  extras: List<Near>,
  moves: List<(u8, Near)>,
  from: Near,
  change: SampleRevision,
  answers: [Answer; 3],
}

test "through any changes, earlier meetings stay and only a drop loses a moved or extra one" (
  sample: SampleRule,
  rounds: List<Round>,
) {
  var series = series_of(sample.rule())
  for round in rounds.first_items(3) {
    for day in round.extras.first_items(3) {
      if not series.has_meeting_on(near(day)) { series.add_extra(near(day)) }
    }

    for (pick, to) in round.moves.first_items(5) {
      dates = series.dates(days.first_day, last_near)
      if dates.is_empty() or dates.has(near(to)) { continue }
      series.move(dates[pick % dates.size], near(to))
    }

    from = near(round.from)
    before = series.dates(days.first_day, last_near)
    split = Change.new(series, from, Revision {}).finished()
    expect split.map(it => it.dates(days.first_day, last_near)) == before

    var change = Change.new(series, from, round.change.revision()), kept = series.moved.keys()
    var extras = series.extras.keys()
    while change.questions.first() is some(question) {
      var answer = round.answers[change.questions.size % 3]
      match question {
        :misfit(exception) => {
          if answer is :transfer and change.substitute(exception) is none { answer = :keep }
          if answer is :drop and not change.can_drop(exception) { answer = :keep }
          if answer is :drop { kept.retain(day => day != exception.held) }
        }
        :closed_extra(closed) => {
          if answer is :transfer { answer = :keep }
          if answer is :drop { extras.retain(day => day != closed) }
        }
        :shifted(_) => if answer is :transfer { answer = :keep }
      }

      change.answer(answer)
    }

    series = change.finished() else panic("every question was answered")
    expect series.dates(days.first_day, from - 1) == before.filter(day => day < from)
    expect (kept + extras).all(day => series.has_meeting_on(day))
    expect series.extras == Set.of(extras)
  }
}

// Meets on 11, 12 and 13 January, but the last is moved to the 15th or else cancelled.
fn without_13_january(is_moved: Bool) -> Series {
  pattern = Pattern { start: january(11), repeat: :weekly([:monday, :tuesday, :wednesday]) }
  rule = Rule { pattern, ending: :on(january(17)), holidays: [], on_holiday: :later }
  var series = series_of(rule)
  if is_moved { series.move(january(13), january(15)) } else { series.cancel(january(13)) }
  series
}

// Makes a day of January a holiday or an ordinary day again, and gives each question this answer.
fn toggled(series: Series, day: Int, answer: Answer = :keep) -> Series {
  holiday = Holiday.once(january(day))
  revision = if series.schedule.last_rule().holidays.has(holiday) {
    Revision { removed_holidays: [holiday] }
  } else {
    Revision { added_holidays: [holiday] }
  }

  var change = Change.new(series, days.first_day, revision)
  while not change.questions.is_empty() { change.answer(answer) }
  change.draft
}

test "a kept shift is moved or cancelled apart from its day's own" {
  is_moved = each(false, true)
  (before, rest) = (without_13_january(is_moved), if is_moved { ", 15 Jan" } else { "" })
  var moved = toggled(before, 12), cancelled = toggled(before, 12)
  moved.move(january(13), january(14))
  expect all_dates(moved) == "11 Jan, 14 Jan{rest}"
  var ordinary = toggled(moved, 12)
  expect all_dates(ordinary) == "11 Jan, 14 Jan{rest}"
  ordinary.restore(january(14))
  expect ordinary == before

  cancelled.cancel(january(13))
  expect cancelled == toggled(before, 12, :drop) and all_dates(cancelled) == "11 Jan{rest}"
}

test "no meeting is restored to a kept shift's day" {
  var series = toggled(without_13_january(true), 12)
  expect series.restore(january(15)) fails :origin_taken
  expect series.restore(january(13)) fails :day_taken
}

test "of two meetings that are shifted to one day, each has its own answer" {
  (first, second, dates): (Answer, Answer, Text) =
    each((:keep, :drop, "11 Jan, 13 Jan"), (:drop, :keep, "11 Jan"))
  both = toggled(toggled(without_13_january(false), 12, first), 11, second)
  expect all_dates(both) == "13 Jan" and all_dates(toggled(both, 11)) == dates
}

test "a shifted meeting is asked about before the move on its day, which may then be dropped" {
  revision = Revision { added_holidays: [:once(january(12)), :once(january(15))] }
  var change = Change.new(without_13_january(true), days.first_day, revision)
  expect change.questions[0] == :shifted(Shift { due: january(12), day: january(13) })
  change.answer(:keep)
  expect dates_after(change, :keep) == "11 Jan, 13 Jan, 15 Jan"
  change.answer(:drop)
  expect all_dates(change.draft) == "11 Jan, 13 Jan" and change.draft.kept_shifts.is_empty()
}

test "a holiday shifts a month's nth working day too, and that's asked about" {
  pattern = Pattern { start: january(1), repeat: :monthly(:working_days([:second, :third])) }
  rule = Rule { ..tuesdays(), pattern, ending: :on(january(31)) }
  var series = series_of(rule)
  series.cancel(january(5))
  expect all_dates(toggled(series, 1, :drop)) == "6 Jan"
  expect all_dates(toggled(series, 1)) == "5 Jan, 6 Jan"
}

test "a kept shift that was moved isn't restored to a day that has another" {
  pattern = Pattern { start: january(1), repeat: :monthly(:working_days([:first, :second])) }
  var series = series_of(Rule { ..tuesdays(), pattern })
  series.vacated.add(january(5))
  series = toggled(series, 1)
  series.move(january(5), january(8))
  expect series.dates(january(1), january(31)) == [january(4), january(8)]
  expect series.restore(january(8)) fails :origin_taken
}
