// A break runs from where a series ended to where it was resumed. At first it's just what follows
// an earlier part's ending. A new ending would replace that one, so the break is paused beforehand.
import ./days { Day }
import ./rule { Rule }
import ./schedule { Schedule, count_before, is_planned, same_meetings_give_same_dates }

// What it means for a day to be in a break. A gap that leaves out no meeting isn't one, since
// that's just a series which was extended from its next meeting.
pub spec fn is_in_break(schedule: Schedule, day: Day) -> Bool {
  any missed: Day {
    is_missed(schedule.rule_on(missed), missed)
      and is_stopped_throughout(schedule, min(day, missed), max(day, missed))
  }
}

// Whether this day is in the same gap as `from`, and not before it.
pub spec fn is_stopped_since(schedule: Schedule, from: Day, day: Day) -> Bool {
  from <= day and is_stopped_throughout(schedule, from, day)
}

spec fn is_stopped_throughout(schedule: Schedule, first: Day, last: Day) -> Bool {
  every day: Day { day < first or day > last or is_stopped(schedule, day) }
}

// Whether the series is paused on this day, or had ended by it and a later part has an ending
// that's still to come.
spec fn is_stopped(schedule: Schedule, day: Day) -> Bool {
  (rule, count) = (schedule.rule_on(day), count_before(schedule, day))
  if rule.is_paused { return day < schedule.last_change() }
  rule.ending.has_passed(day, count) and any part in schedule.parts {
    part.from > day and not part.rule.ending.has_passed(part.from, count)
  }
}

// Whether there'd be a meeting on this day, if the series were neither stopped nor closed. A pause
// stays a break whatever its pattern becomes.
spec fn is_missed(rule: Rule, day: Day) -> Bool {
  rule.is_paused or Rule { ..rule, ending: :never_ends, closures: [] }.meets_on(day, 0)
}

// Whether this day of a break is still paused, or under the same ending. It then has no meeting,
// unless that's a count which an edit has made last longer.
pub spec fn keeps_break(after: Schedule, before: Schedule, day: Day) -> Bool {
  rule = before.rule_on(day)
  if rule.is_paused {
    return after.rule_on(day).is_paused and not is_planned(after, day)
  }

  after.rule_on(day).ending == rule.ending
    and (not is_planned(after, day) or rule.ending is :after(_))
}

pub data Break { first: Day, resumed: Day }

// Whether this is the whole of one break.
spec fn is_whole(schedule: Schedule, found: Break) -> Bool {
  found.first < found.resumed
    and (found.first == days.first_day or not is_stopped(schedule, found.first - 1))
    and not is_stopped(schedule, found.resumed)
    and every day: Day {
      if found.first <= day < found.resumed {
        is_stopped(schedule, day) and is_in_break(schedule, day)
      }
    }
}

// Lists the breaks in order.
pub fn find(schedule: Schedule) -> List<Break> {
  claim every found in result { is_whole(schedule, found) }
  claim every day: Day {
    is_in_break(schedule, day) == result.any(found => found.first <= day < found.resumed)
  }

  var breaks = List<Break>()
  ending = schedule.last_rule().ending
  if schedule.parts.all(part => part.rule.ending == ending and not part.rule.is_paused) {
    return breaks
  }

  // The days since `first` are stopped, and `missed` is one of them that leaves out a meeting.
  begin = first_day_of_note(schedule)
  var first: Int = begin, missed: Day? = none, count = 0
  for day in begin..schedule.last_change() + 1 {
    invariant if day <= schedule.last_change() { count == count_before(schedule, day) }
    invariant begin <= first <= day
    invariant every other: Day { other != first - 1 or not is_stopped(schedule, other) }
    invariant every other: Day {
      if first <= other < day {
        is_stopped(schedule, other)
          and (missed is not none or not is_missed(schedule.rule_on(other), other))
      }
    }

    invariant if missed is some(other) {
      first <= other < day and is_missed(schedule.rule_on(other), other)
    }

    invariant every found in breaks { is_whole(schedule, found) }
    invariant every other: Day {
      if other < first
          and is_stopped(schedule, other)
          and is_missed(schedule.rule_on(other), other) {
        breaks.any(found => found.first <= other < found.resumed)
      }
    }

    rule = schedule.rule_on(day)
    if stops_on(schedule, day, count) {
      if missed is none and (rule.is_paused or falls_if_open(rule, day)) { missed = day }
      continue
    }

    if missed is not none { breaks.push(Break { first: Day(first), resumed: day }) }
    (first, missed) = (day + 1, none)
    if rule.meets_on(day, count) { count += 1 }
  }

  prove every day: Day {
    if is_stopped(schedule, day) and is_missed(schedule.rule_on(day), day) {
      breaks.any(found => found.first <= day < found.resumed)
    }
  }

  breaks
}

// Whether a day from `from` on is in a break that only its part's own ending keeps.
pub fn has_unpaused(schedule: Schedule, from: Day) -> Bool {
  claim result or every day: Day {
    day < from or not is_in_break(schedule, day) or schedule.rule_on(day).is_paused
  }

  breaks = find(schedule)
  for at, found in breaks {
    invariant every day: Day {
      if day >= from and breaks[..at].any(done => done.first <= day < done.resumed) {
        schedule.rule_on(day).is_paused
      }
    }

    for day in max(found.first, from)..found.resumed {
      invariant every other: Day {
        if max(found.first, from) <= other < day { schedule.rule_on(other).is_paused }
      }

      if not schedule.rule_on(day).is_paused { return true }
    }
  }

  false
}

fn falls_if_open(rule: Rule, day: Day) -> Bool {
  day >= rule.pattern.start and Rule { ..rule, closures: [] }.falls_on(day)
}

fn stops_on(schedule: Schedule, day: Day, count: Int) -> Bool {
  rule = schedule.rule_on(day)
  if rule.is_paused { return day < schedule.last_change() }
  rule.ending.has_passed(day, count)
    and schedule.parts.any(
      part => part.from > day and not part.rule.ending.has_passed(part.from, count)
    )
}

// Before this day, the series has neither met nor stopped.
fn first_day_of_note(schedule: Schedule) -> Day {
  claim result <= schedule.last_change()
  claim every part in schedule.parts {
    result <= part.rule.pattern.start
      and (not part.rule.is_paused or result <= part.from)
      and not part.rule.ending.has_passed(result, 0)
  }

  var first = min(schedule.earliest_start(), schedule.last_change())
  for part in schedule.parts {
    if part.rule.is_paused { first = min(first, part.from) }
    if part.rule.ending is :on(last) { first = min(first, last) }
  }

  first
}

// The rule of this day, once the breaks have been made ready for a new ending from `from` on.
pub spec fn paused_rule(schedule: Schedule, from: Day, day: Day) -> Rule {
  rule = schedule.rule_on(day)
  if not is_in_break(schedule, day) { return rule }
  Rule { ..rule, is_paused: not is_stopped_since(schedule, from, day) }
}

// Pauses every break, so that a new ending leaves it empty. One that holds `from` is cut short
// there.
pub fn paused(schedule: Schedule, from: Day) -> Schedule {
  claim every day: Day { result.rule_on(day) == paused_rule(schedule, from, day) }
  claim every day: Day {
    day >= from or is_planned(result, day) == is_planned(schedule, day)
  }

  var kept = copy schedule
  breaks = find(schedule)
  for at, found in breaks {
    invariant every day: Day {
      kept.rule_on(day)
        == if breaks[..at].any(done => done.first <= day < done.resumed) {
          paused_rule(schedule, from, day)
        } else {
          schedule.rule_on(day)
        }
    }

    end = if found.first <= from < found.resumed { from } else { found.resumed }
    kept = kept.with_pause(found.first, end, true).with_pause(end, found.resumed, false)
  }

  proof same_meetings_give_same_dates(schedule, kept, from)
  kept
}

// A closure can keep a count from running out before the series resumes, which leaves no trace of
// the break that began with it. So if an edit from `from` has lost a break, this pauses each
// stretch of it whose meetings a closure skips.
pub fn with_covered_paused(before: Schedule, after: Schedule, from: Day) -> Schedule {
  claim every day: Day { is_planned(result, day) == is_planned(after, day) }
  claim has_only_empty_days_paused(result, before, after, from)
  claim after.has_closures() or result == after

  var kept = copy after
  if not after.has_closures() { return kept }
  left = find(after)
  for found in find(before) {
    if left.any(other => other.first < found.resumed and found.first < other.resumed) { continue }
    var first: Int = max(found.first, from)
    ends = after.planned(Day(first), Day(found.resumed - 1)) + [found.resumed]
    for at, end in ends {
      invariant first == if at == 0 { max(found.first, from) } else { ends[at - 1] + 1 }
      invariant has_only_empty_days_paused(kept, before, after, from)

      if any day in first..end { is_skipped_as_closed(after.rule_on(Day(day)), Day(day)) } {
        kept = kept.with_pause(Day(first), end, true)
      }

      first = end + 1
    }
  }

  proof same_meetings_give_same_dates(after, kept, days.last_day)
  kept
}

spec fn has_only_empty_days_paused(
  kept: Schedule,
  before: Schedule,
  after: Schedule,
  from: Day,
) -> Bool {
  every day: Day {
    kept.rule_on(day) == after.rule_on(day)
      or (kept.rule_on(day) == Rule { ..after.rule_on(day), is_paused: true }
        and day >= from
        and is_in_break(before, day)
        and not is_planned(after, day))
  }
}

fn is_skipped_as_closed(rule: Rule, day: Day) -> Bool {
  falls_if_open(rule, day) and not rule.falls_on(day)
}
