// Each side of an edit's date follows its own rule. So if a holiday takes a meeting across that
// date under just one of them, the meeting is held twice or not at all. This finds those meetings.
import ./change { Change }
import ./days { Day }
import ./holidays { is_holiday, is_working_day }
import ./schedule { Schedule }
import ./series { Series, days_in_century, horizon }

// Each meeting is named by the day that it's due on.
pub data Crossings { doubled: List<Day> = [], lost: List<Day> = [] }

data Meeting { due: Day, planned: Day }

pub fn find(change: Change) -> Crossings {
  (from, before, after) = (change.from, change.original.schedule, change.draft.schedule)
  if from == days.first_day or after.rule_on(from) == before.rule_on(from) { return Crossings {} }

  // No holiday takes a meeting past a day that's worked under every rule.
  days_off = (before.parts + after.parts).flat_map(part => part.rule.holidays)
  earliest = max(from - days_in_century, days.first_day)
  var first = Day(from - 1), last = from
  while first > earliest and not is_working_day(days_off, first) { first -= 1 }
  while last < horizon(from) and not is_working_day(days_off, last) { last += 1 }
  if not any day in first..=last { is_holiday(days_off, day) } { return Crossings {} }

  Crossings { doubled: doubled(change, first, last), lost: lost(change, first, last) }
}

fn doubled(change: Change, first: Day, last: Day) -> List<Day> {
  held = meetings(change.draft.schedule, first, last)
    .filter(meeting => not is_cancelled(change.draft, meeting.planned))
  earlier = Set.of(due_days(held.filter(meeting => meeting.planned < change.from)))
  due_days(held.filter(meeting => meeting.planned >= change.from and earlier.has(meeting.due)))
}

// A meeting that was moved or cancelled is asked about instead.
fn lost(change: Change, first: Day, last: Day) -> List<Day> {
  unheld = put_before(change.draft.schedule, first, change.from)
    .difference(Set.of(due_days(meetings(change.draft.schedule, first, last))))
  due_days(meetings(change.original.schedule, change.from, last).filter(meeting => {
    unheld.has(meeting.due) and not change.original.vacated.has(meeting.planned)
  }))
}

// Returns the due days whose meetings the rule at `from` puts on an earlier day that's empty. One
// that it puts on another meeting's day becomes one with that, and one past its ending isn't
// wanted.
fn put_before(schedule: Schedule, first: Day, from: Day) -> Set<Day> {
  rule = schedule.rule_on(from)
  planned = schedule.planned(if rule.ending is :after(_) { days.first_day } else { first }, from)
  var due = Set<Day>()
  for day in first..from {
    count = planned.partition_point(other => other < day)
    if planned.get(count) == day or rule.ending.has_passed(day, count) { continue }
    if rule.stays_on(day) { due.add(day) }
    due.extend(rule.shifted_to(day))
  }

  due
}

// A day that has a meeting of its own absorbs any that are shifted to it.
fn meetings(schedule: Schedule, first: Day, last: Day) -> List<Meeting> {
  schedule.planned(first, last).flat_map(planned => {
    rule = schedule.rule_on(planned)
    due: List<Day> = if rule.stays_on(planned) { [planned] } else { rule.shifted_to(planned) }
    due.map(day => Meeting { due: day, planned })
  })
}

fn is_cancelled(series: Series, planned: Day) -> Bool {
  series.vacated.has(planned) and not series.moved.any((_, origin) => origin == planned)
}

fn due_days(meetings: [Meeting]) -> List<Day> {
  Set.of(meetings.map(meeting => meeting.due)).keys().sorted()
}
