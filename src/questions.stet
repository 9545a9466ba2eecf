// Finds what the user has to be asked before a change is saved. `before` and `after` are the series
// on either side of the change, and `from` is its date.
import ./days { Day }
import ./misfits { is_newly_closed, newly_closes, stops_fitting }
import ./schedule { Shift, is_shifted }
import ./series { Exception, Series, has_exception }

// An extra meeting is no part of the pattern, so it's in question only if its day is newly closed.
pub type Question = misfit(Exception) | closed_extra(Day) | shifted(Shift)

pub spec fn needs_asking(question: Question, before: Series, after: Series, from: Day) -> Bool {
  match question {
    :misfit(exception) =>
      has_exception(before, exception) and stops_fitting(exception, before, after)
    :closed_extra(day) =>
      before.extras.has(day) and is_newly_closed(day, before.schedule, after.schedule)
    :shifted(shift) => shift.day >= from and is_newly_shifted(shift, before, after)
  }
}

pub spec fn is_newly_shifted(shift: Shift, before: Series, after: Series) -> Bool {
  before.vacated.has(shift.day)
    and is_shifted(after.schedule, shift)
    and not is_shifted(before.schedule, shift)
}

// The shifted meetings come first, while the exception on each one's day is still there.
pub fn find(before: Series, after: Series, from: Day) -> List<Question> {
  claim every question: Question {
    result.has(question) == needs_asking(question, before, after, from)
  }

  claim result.all_distinct(question => question)

  shifts = new_shifts(before, after, from).keys().map(shift => Question.shifted(shift))
  exceptions = misfits.find(before, after).map(exception => Question.misfit(exception))
  extras = closed_extras(before, after).map(day => Question.closed_extra(day))
  prove every shift: Shift {
    shifts.has(:shifted(shift)) == needs_asking(:shifted(shift), before, after, from)
  }

  prove every question in shifts { question is :shifted(_) }
  prove every question in exceptions + extras { question is not :shifted(_) }
  shifts + (exceptions + extras)
}

// Lists the meetings that are newly shifted to a vacated day.
pub fn new_shifts(before: Series, after: Series, from: Day) -> Set<Shift> {
  claim every shift: Shift {
    result.has(shift) == (shift.day >= from and is_newly_shifted(shift, before, after))
  }

  var shifts = Set<Shift>()
  vacated = before.vacated.keys().filter(day => day >= from).sorted()
  for at, day in vacated {
    invariant every shift: Shift {
      shifts.has(shift) == (vacated[..at].has(shift.day) and is_newly_shifted(shift, before, after))
    }

    earlier = before.schedule.shifts_to(day)
    shifts.extend(after.schedule.shifts_to(day).filter(shift => not earlier.has(shift)))
  }

  shifts
}

fn closed_extras(before: Series, after: Series) -> List<Day> {
  claim every day: Day {
    result.has(day)
      == (before.extras.has(day) and is_newly_closed(day, before.schedule, after.schedule))
  }

  claim result.all_distinct(day => day)

  before.extras.keys().filter(day => newly_closes(day, before.schedule, after.schedule)).sorted()
}
