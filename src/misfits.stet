// Finds the moves and cancellations that no longer fit after a change, and says why. `before` and
// `after` are the series on either side of the change.
import ./closures { is_closed }
import ./days { Day }
import ./holidays { is_holiday }
import ./schedule { Schedule, is_planned }
import ./series { Exception, Series, has_exception, is_held_as_planned }

// `clash` means that the pattern has a meeting of its own on the day that this one was moved to.
pub type Reason = clash | left_pattern | past_end(Day) | holiday(Day) | closed(Day)

// What a change has to ask about. The meeting has left the pattern or had its day closed, or the
// day that it was moved to newly has another meeting or was stranded.
pub spec fn stops_fitting(exception: Exception, before: Series, after: Series) -> Bool {
  (is_planned(before.schedule, exception.planned)
      and not is_planned(after.schedule, exception.planned))
    or is_newly_closed(exception.planned, before.schedule, after.schedule)
    or (exception.held is some(held)
      and not is_planned(before.schedule, held)
      and is_held_as_planned(after, held))
    or (exception.held is some(day) and is_stranded(day, before.schedule, after.schedule))
}

// What a question can be about, which is a little more. A clash on a day that the pattern had
// already isn't asked about at first, since it was kept before. But an answer can make one, by
// putting a meeting back on a day that another was moved to.
pub spec fn is_misfit(exception: Exception, before: Series, after: Series) -> Bool {
  stops_fitting(exception, before, after)
    or (exception.held is some(held) and is_held_as_planned(after, held))
}

pub spec fn is_stranded(day: Day, before: Schedule, after: Schedule) -> Bool {
  (is_past_end(after, day) and not is_past_end(before, day))
    or (is_avoided_holiday(after, day) and not is_avoided_holiday(before, day))
    or is_newly_closed(day, before, after)
}

pub spec fn is_newly_closed(day: Day, before: Schedule, after: Schedule) -> Bool {
  is_closed(after.rule_on(day).closures, day) and not is_closed(before.rule_on(day).closures, day)
}

// An ending by count has no last date.
pub spec fn is_past_end(schedule: Schedule, day: Day) -> Bool {
  schedule.rule_on(days.last_day).ending is :on(last) and day > last
}

// A pattern of working days avoids holidays by itself, and its form hides the choice about them.
pub spec fn is_avoided_holiday(schedule: Schedule, day: Day) -> Bool {
  rule = schedule.rule_on(day)
  is_holiday(rule.holidays, day)
    and (rule.on_holiday is :skip | :earlier | :later
      or rule.pattern.repeat is :monthly(:working_days(_)) | :yearly(_, :working_days(_)))
}

// Whether this is true of the exception.
spec fn applies(reason: Reason, exception: Exception, before: Series, after: Series) -> Bool {
  match reason {
    :clash => exception.held is some(held) and is_held_as_planned(after, held)
    :left_pattern => is_planned(before.schedule, exception.planned)
      and not is_planned(after.schedule, exception.planned)
    :past_end(day) => day == exception.held
      and is_past_end(after.schedule, day)
      and not is_past_end(before.schedule, day)
    :holiday(day) => day == exception.held
      and is_avoided_holiday(after.schedule, day)
      and not is_avoided_holiday(before.schedule, day)
    :closed(day) => (day == exception.planned or day == exception.held)
      and is_newly_closed(day, before.schedule, after.schedule)
  }
}

// Lists them in the order that they were planned.
pub fn find(before: Series, after: Series) -> List<Exception> {
  claim every exception: Exception {
    result.has(exception)
      == (has_exception(before, exception) and stops_fitting(exception, before, after))
  }

  claim result.all_distinct(exception => exception)

  // Asking about one day can mean counting from the start, so each schedule is listed just once.
  exceptions = before.exceptions()
  last = last_day_of(exceptions)
  old_days = Set.of(before.schedule.planned(days.first_day, last))
  new_days = Set.of(after.schedule.planned(days.first_day, last))
  prove every exception in exceptions {
    old_days.has(exception.planned) == is_planned(before.schedule, exception.planned)
      and new_days.has(exception.planned) == is_planned(after.schedule, exception.planned)
  }

  prove every exception in exceptions {
    if exception.held is some(held) {
      old_days.has(held) == is_planned(before.schedule, held)
        and new_days.has(held) == is_planned(after.schedule, held)
    }
  }

  exceptions.filter(exception => {
    found =
      all_reasons(exception, before, after, day => old_days.has(day), day => new_days.has(day))
    is_old_clash = found == [:clash] and exception.held is some(held) and old_days.has(held)
    not found.is_empty() and not is_old_clash
  })
}

// Lists the reasons to show the user. A clash, or the closing of its original day, is given in
// place of its leaving the pattern.
pub fn reasons(exception: Exception, before: Series, after: Series) -> List<Reason> {
  claim result.is_empty() == not is_misfit(exception, before, after)

  spec is_explained = applies(:clash, exception, before, after)
    or is_newly_closed(exception.planned, before.schedule, after.schedule)
  claim every reason: Reason {
    result.has(reason)
      == (applies(reason, exception, before, after)
        and not (reason is :left_pattern and is_explained))
  }

  found = all_reasons(
    exception,
    before,
    after,
    day => before.schedule.has_meeting_on(day),
    day => after.schedule.has_meeting_on(day),
  )
  if not found.has(:clash) and not found.has(:closed(exception.planned)) { return found }
  found.filter(reason => reason is not :left_pattern)
}

// The two functions say whether a day has a planned meeting, before the change and after it.
inline fn all_reasons(
  exception: Exception,
  before: Series,
  after: Series,
  was_planned: fn(Day) -> Bool,
  will_be_planned: fn(Day) -> Bool,
) -> List<Reason> {
  var found = List<Reason>()
  origin = exception.planned
  if exception.held is some(day) and will_be_planned(day) and not after.vacated.has(day) {
    found.push(:clash)
  }

  if newly_closes(origin, before.schedule, after.schedule) { found.push(:closed(origin)) }
  if was_planned(origin) and not will_be_planned(origin) { found.push(:left_pattern) }
  held = exception.held else return found
  if newly_ends_before(held, before.schedule, after.schedule) { found.push(:past_end(held)) }
  if newly_avoids(held, before.schedule, after.schedule) { found.push(:holiday(held)) }
  if newly_closes(held, before.schedule, after.schedule) { found.push_unique(:closed(held)) }
  found
}

fn newly_ends_before(day: Day, before: Schedule, after: Schedule) -> Bool {
  claim result == (is_past_end(after, day) and not is_past_end(before, day))

  after.last_rule().ending.has_passed(day, 0) and not before.last_rule().ending.has_passed(day, 0)
}

fn newly_avoids(day: Day, before: Schedule, after: Schedule) -> Bool {
  claim result == (is_avoided_holiday(after, day) and not is_avoided_holiday(before, day))

  after.rule_on(day).avoids(day) and not before.rule_on(day).avoids(day)
}

pub fn newly_closes(day: Day, before: Schedule, after: Schedule) -> Bool {
  claim result == is_newly_closed(day, before, after)

  after.rule_on(day).is_closed(day) and not before.rule_on(day).is_closed(day)
}

fn last_day_of(exceptions: [Exception]) -> Day {
  claim every exception in exceptions {
    exception.planned <= result and (exception.held else result) <= result
  }

  var last = days.first_day
  for exception in exceptions {
    last = max(last, max(exception.planned, exception.held else last))
  }

  last
}
