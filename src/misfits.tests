import ./change { Change }
import ./helpers { four_tuesdays, january, series_of, tuesdays }
import ./pattern { Pattern }
import ./rule { Revision, Rule }
import ./sample_changes { asked_about, closing, dates_after, to_thursdays, with_move }

test "a move is asked about once, with every reason that the edit gave it" {
  revision = Revision { ending: :on(january(20)), added_holidays: [:once(january(27))] }
  change = Change.new(with_move(26, 27), days.first_day, revision)
  expect change.reasons(asked_about(change))
    == [:left_pattern, :past_end(january(27)), :holiday(january(27))]
  expect dates_after(change, :transfer) == "5 Jan, 12 Jan, 27 Jan"
}

test "a move that was kept is asked about again only for a new reason, and only that is given" {
  var kept = Change.new(with_move(26, 27), days.first_day, Revision { ending: :on(january(20)) })
  kept.answer(:keep)
  change = Change.new(kept.draft, days.first_day, Revision { added_holidays: [:once(january(27))] })
  expect change.questions.size == 1
    and change.reasons(asked_about(change)) == [:holiday(january(27))]
}

test "closing an exception's original day is asked about, even if it had left the pattern" {
  var cancelled = four_tuesdays(), kept = to_thursdays(with_move(12, 13))
  cancelled.cancel(january(12))
  kept.answer(:keep)
  change = closing(each(cancelled, kept.draft), 12, 12)
  expect change.questions.size == 1
    and change.reasons(asked_about(change)) == [:closed(january(12))]
}

test "a pattern of working days avoids holidays, whatever its hidden choice about them" {
  pattern = Pattern { start: january(1), repeat: :monthly(:working_days([:last])) }
  rule = Rule { ..tuesdays(), pattern, on_holiday: each(:meet, :skip) }
  var series = series_of(rule)
  series.move(january(29), january(20))
  change = Change.new(series, days.first_day, Revision { added_holidays: [:once(january(20))] })
  expect change.questions.size == 1
    and change.reasons(asked_about(change)) == [:holiday(january(20))]
}

test "a clash that was kept isn't asked about again, unless its meeting leaves the pattern" {
  both = Pattern { start: january(1), repeat: :weekly([:tuesday, :thursday]) }
  kept = Change.new(with_move(12, 14), days.first_day, Revision { pattern: both }).draft
  expect closing(kept, 30, 31).questions.is_empty()
  change = to_thursdays(kept)
  expect change.questions.size == 1 and change.reasons(asked_about(change)) == [:clash]
}
