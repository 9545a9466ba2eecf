// A change to a series' rules, which isn't finished until the user has been asked about each
// exception that no longer fits.
import ./days { Day }
import ./rule { Revision }
import ./series { Exception, Series }

// How far from an exception to look for a meeting of the new pattern that it could apply to.
const days_to_search = 31

pub type Change {
  pub readonly original: Series,
  pub readonly from: Day,
  // The series as it will be if every exception that's still in question is kept.
  pub readonly draft: Series,
  pub readonly questions: List<Exception>,
}

// `transfer` applies the exception to the meeting that `Change.substitute` names.
pub type Answer = keep | drop | transfer

pub fn Change.new(take original: Series, from: Day, revision: Revision) -> Change {
  draft = Series { ..original, schedule: original.schedule.revised_from(from, revision) }
  Change { original, from, draft, questions: misfits(original, draft, from) }
}

// An exception no longer fits if the meeting that it's about has left the pattern, or if the
// pattern has put another meeting on the day that it was moved to.
fn misfits(before: Series, after: Series, from: Day) -> List<Exception> {
  // Dropping one that reaches back before `from` would alter the earlier meetings, so it's kept.
  exceptions = before.exceptions().filter(exception => is_from(exception, from))
  var last = from
  for exception in exceptions {
    last = max(last, max(exception.planned, exception.held else from))
  }

  was_planned = Set.of(before.schedule.planned(from, last))
  is_planned = Set.of(after.schedule.planned(from, last))
  exceptions.filter(exception => {
    if was_planned.has(exception.planned) and not is_planned.has(exception.planned) { return true }
    held = exception.held else return false
    is_planned.has(held) and not was_planned.has(held) and not after.vacated.has(held)
  })
}

fn is_from(exception: Exception, from: Day) -> Bool {
  exception.planned >= from and (exception.held else from) >= from
}

// Whether the new pattern has a meeting of its own on the day that this one was moved to.
pub fn Change.is_clash(self, exception: Exception) -> Bool {
  held = exception.held else return false
  @draft.schedule.has_meeting_on(held) and not @draft.vacated.has(held)
}

// Returns the new pattern's nearest meeting that has no exception yet, or the later of two that are
// equally near.
pub fn Change.substitute(self, exception: Exception) -> Day? {
  if @is_clash(exception) { return none }
  first = max(exception.planned - days_to_search, @from)
  last = min(exception.planned + days_to_search, days.last_day)
  @draft.schedule.planned(first, last)
    .filter(day => not @draft.vacated.has(day) and not @draft.moved.has(day))
    .min_by(day => ((day - exception.planned).abs(), -day))
}

// Answers the first question. A transfer with no substitute leaves it open.
pub fn Change.answer(edit self, answer: Answer) {
  require not @questions.is_empty()

  exception = @questions[0]
  match answer {
    :keep => {}
    :drop => @draft.forget(exception)
    :transfer => {
      planned = @substitute(exception) else return
      @draft.forget(exception)
      @draft.add(Exception { planned, held: exception.held })
    }
  }

  _ = @questions.remove(0)
}

// Returns the changed series, once every question has been answered.
pub fn Change.finished(self) -> Series? {
  if @questions.is_empty() { @draft } else { none }
}
