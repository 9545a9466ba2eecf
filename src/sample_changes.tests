// Changes to `four_tuesdays`, for the tests of what a change asks and what the answers do.
import ./change { Answer, Change }
import ./days { Day }
import ./helpers { all_dates, four_tuesdays, january, weekly }
import ./rule { Revision }
import ./series { Exception, Series }

pub fn with_move(from: Int, to: Int) -> Series {
  var series = four_tuesdays()
  series.move(january(from), january(to))
  series
}

pub fn to_thursdays(series: Series, from: Day = days.first_day) -> Change {
  Change.new(series, from, Revision { pattern: weekly(:thursday) })
}

// Returns the exception that's asked about next.
pub fn asked_about(change: Change) -> Exception {
  :misfit(exception) =
    change.questions[0] else panic("the question is about no move or cancellation")
  exception
}

pub fn dates_after(take change: Change, answer: Answer) -> Text {
  expect change.questions.size == 1 and change.finished() is none
  change.answer(answer)
  all_dates(change.finished() else panic("there was one question"))
}

pub fn closing(series: Series, first: Int, last: Int, from: Day = days.first_day) -> Change {
  Change.new(series, from, Revision { added_closures: [:once(january(first), january(last))] })
}

pub fn with_extra(day: Int, take series: Series = four_tuesdays()) -> Series {
  series.add_extra(january(day))
  series
}
