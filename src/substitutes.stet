// Finds the meeting that a move or a cancellation can be transferred to, if a change has taken its
// own out of the pattern. `draft` is the changed series, and `from` is the change's date.
import ./days { Day }
import ./schedule { is_planned }
import ./series { Exception, Series, is_held_as_planned }

// How far from an exception to look for a meeting of the new pattern that it could apply to.
const days_to_search = 31

// Whether the pattern has a meeting near this exception on this day, with no exception of its own
// and no extra meeting beside it.
spec fn can_stand_in(draft: Series, from: Day, exception: Exception, day: Day) -> Bool {
  day >= from
    and -31 <= day - exception.planned <= 31
    and is_held_as_planned(draft, day)
    and not draft.moved.has(day)
    and not draft.extras.has(day)
}

// A meeting that's still in the pattern needs none, and none would put a clash right.
spec fn needs_one(draft: Series, exception: Exception) -> Bool {
  not is_planned(draft.schedule, exception.planned)
    and not (exception.held is some(held) and is_held_as_planned(draft, held))
}

// Returns the new pattern's nearest meeting that has no exception yet, or the later of two that are
// equally near.
pub fn find(draft: Series, from: Day, exception: Exception) -> Day? {
  claim if result is some(day) {
    can_stand_in(draft, from, exception, day) and needs_one(draft, exception)
  }

  claim every other: Day {
    if can_stand_in(draft, from, exception, other) and needs_one(draft, exception) {
      result is some(day) and (day - exception.planned).abs() <= (other - exception.planned).abs()
    }
  }

  if draft.has_clash(exception) or draft.schedule.has_meeting_on(exception.planned) { return none }
  first = max(exception.planned - days_to_search, from)
  last = min(exception.planned + days_to_search, days.last_day)
  draft.schedule.planned(first, last)
    .filter(
      day => not draft.vacated.has(day) and not draft.moved.has(day) and not draft.extras.has(day)
    )
    .min_by(day => ((day - exception.planned).abs(), -day))
}
