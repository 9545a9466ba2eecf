// A break runs from where a series ended to where it was resumed.
import ./days { Day }
import ./rule { Rule }
import ./schedule { Schedule, count_before }

// What it means for a day to be in a break. A gap that leaves out no meeting isn't one, since
// that's just a series which was extended from its next meeting.
pub spec fn is_in_break(schedule: Schedule, day: Day) -> Bool {
  any missed: Day {
    is_missed(schedule.rule_on(missed), missed)
      and is_stopped_throughout(schedule, min(day, missed), max(day, missed))
  }
}

// Whether this day is in the same gap as `from`, and not before it.
pub spec fn is_stopped_since(schedule: Schedule, from: Day, day: Day) -> Bool {
  from <= day and is_stopped_throughout(schedule, from, day)
}

spec fn is_stopped_throughout(schedule: Schedule, first: Day, last: Day) -> Bool {
  every day: Day { day < first or day > last or is_stopped(schedule, day) }
}

// Whether the series had ended by this day, and a later part gives it another ending to run to.
spec fn is_stopped(schedule: Schedule, day: Day) -> Bool {
  ending = schedule.rule_on(day).ending
  ending.has_passed(day, count_before(schedule, day)) and any part in schedule.parts {
    part.from > day and part.rule.ending != ending and not part.rule.ending.has_passed(part.from, 0)
  }
}

// Whether there'd be a meeting on this day, if the series weren't stopped.
spec fn is_missed(rule: Rule, day: Day) -> Bool {
  Rule { ..rule, ending: :never_ends }.meets_on(day, 0)
}
