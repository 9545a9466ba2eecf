import ./change { Change }
import ./helpers { january, series_of, weekly }
import ./model { SampleRevision, SampleRule, last_near, near }
import ./pattern { Pattern }
import ./rule { Revision, Rule }
import ./sample_changes { closing, dates_after, with_extra }

test "newly closing an extra meeting's day asks, once" {
  var change = closing(with_extra(16), 15, 17)
  change.answer(:transfer)
  expect change.questions == [:closed_extra(january(16))]
  expect dates_after(change, :keep) == "5 Jan, 12 Jan, 16 Jan, 19 Jan, 26 Jan"
  expect dates_after(change, :drop) == "5 Jan, 12 Jan, 19 Jan, 26 Jan"

  change.answer(:keep)
  expect closing(change.draft, 14, 16).questions.is_empty()
  expect closing(with_extra(16), 15, 17, from: january(17)).questions.is_empty()
}

test "no start, ending or holiday affects an extra meeting, or asks about it" {
  revision = each(
    Revision { pattern: Pattern { ..weekly(:tuesday), start: january(20) } },
    Revision { ending: :on(january(10)) },
    Revision { ending: :after(1) },
    Revision { added_holidays: [:once(january(16))] },
  )
  change = Change.new(with_extra(16), each(days.first_day, january(8)), revision)
  expect change.finished()?.has_meeting_on(january(16)) == true
}

// Lists the meetings that a holiday takes to another day, as the model has them.
fn expected_shifts(rule: Rule) -> List<Shift> {
  dates = model.expected_dates(rule)
  model.placements_by_due_day(rule)
    .map((due, day) => Shift { due, day })
    .filter(shift => shift.due != shift.day and dates.has(shift.day))
}

test "whatever was cancelled, a meeting that's newly shifted is held unless it's dropped" (
  sample: SampleRule,
  edits: List<SampleRevision>,
  is_daily: Bool,
  is_kept: Bool,
) {
  var rule = sample.rule()
  if is_daily { rule.pattern = Pattern { start: near(0), repeat: :daily } }
  var series = series_of(rule)
  for sampled in edits.first_items(3) {
    for day in series.dates(days.first_day, last_near) { series.cancel(day) }
    var change = Change.new(series, days.first_day, sampled.revision())
    (earlier, cancelled) = (expected_shifts(rule), copy series.vacated)
    rule = rule.revised(sampled.revision())
    while not change.questions.is_empty() {
      change.answer(if is_kept or change.questions[0] is :misfit(_) { :keep } else { :drop })
    }

    series = change.draft
    arrivals = expected_shifts(rule).filter(shift => not earlier.has(shift)).map(shift => shift.day)
    expect series.vacated == cancelled
    expect series.dates(days.first_day, last_near) == model.expected_dates(rule)
      .filter(day => not cancelled.has(day) or (is_kept and arrivals.has(day)))
  }
}
