// Finds a schedule's breaks, and keeps them through an edit.
//
// A gap runs from where a series ended to where it was resumed, and it's a break if it leaves out a
// meeting. At first nothing marks it but an earlier part's ending. An edit could replace that
// ending, or leave it nothing to leave out, so `apply` first puts the break in its parts'
// BreakRecord:
// - Before most edits, `recorded` writes it down as it began, by its days or by its count.
// - Before a new ending, `fixed` pins it to its days, or lifts the rest if the edit is inside it.
import ./days { Day }
import ./rule { Count, Ending, Revision, Rule }
import ./schedule {
  BreakRecord, Schedule, agree_on, count_before, is_planned, same_meetings_give_same_dates,
}

// Applies an edit to the schedule from this day on, and keeps its breaks.
pub fn apply(schedule: Schedule, from: Day, revision: Revision) -> Schedule {
  claim every day: Day {
    if day < from or revision.is_empty() {
      is_planned(result, day) == is_planned(schedule, day)
        and result.rule_on(day) == schedule.rule_on(day)
    }
  }

  claim if revision.is_empty() {
    every day: Day { agree_on(result, schedule, day) }
  }

  // Anything but a split takes effect from that day on, and may bring the series' ending with it.
  claim if not revision.is_empty() {
    every day: Day {
      (rule, revised) = (result.rule_on(day), schedule.rule_on(day).revised(revision))
      day < from
        or rule == revised
        or (revision.ending is none
          and rule == Rule { ..revised, ending: schedule.last_rule().ending })
    }
  }

  // A new ending puts no meeting in a break, unless it's set from inside that break.
  claim if revision.ending is not none {
    every day: Day {
      if is_in_break(schedule, day) and is_planned(result, day) {
        is_in_gap_since(schedule, from, day)
      }
    }
  }

  claim if revision.ending is not none {
    every day: Day { result.record_on(day) == fixed_record(schedule, from, day) }
  }

  // Any other edit leaves every break on record, even if it has nothing left to leave out.
  claim if revision.ending is none and not revision.is_empty() {
    every day: Day { keeps_break(result.record_on(day), schedule, day) }
  }

  if revision.is_empty() { return schedule.revised_from(from, revision) }
  if revision.ending is not none { return fixed(schedule, from).revised_from(from, revision) }

  kept = recorded(schedule)
  prove kept.last_rule() == kept.rule_on(days.last_day)
    and schedule.last_rule() == schedule.rule_on(days.last_day)
  prove kept.last_rule().ending == schedule.last_rule().ending
  kept.revised_from(from, with_own_ending(kept, from, revision))
}

// What it means for a day to be in a break. A gap that leaves out no meeting isn't one, since
// that's just a series which was extended from its next meeting.
pub spec fn is_in_break(schedule: Schedule, day: Day) -> Bool {
  any missed: Day {
    is_missed(schedule, missed) and is_one_gap(schedule, min(day, missed), max(day, missed))
  }
}

// Whether this day is in the same gap as `from`, and not before it.
pub spec fn is_in_gap_since(schedule: Schedule, from: Day, day: Day) -> Bool {
  from <= day and is_one_gap(schedule, from, day)
}

spec fn is_one_gap(schedule: Schedule, first: Day, last: Day) -> Bool {
  every day: Day { day < first or day > last or is_in_gap(schedule, day) }
}

// Whether this day is in a break that's on record, or the series had ended by it and a later part
// has an ending that's still to come.
spec fn is_in_gap(schedule: Schedule, day: Day) -> Bool {
  count = count_before(schedule, day)
  if schedule.record_on(day).holds(count) { return day < schedule.last_change() }
  schedule.rule_on(day).ending.has_passed(day, count) and any part in schedule.parts {
    part.from > day and not part.rule.ending.has_passed(part.from, count)
  }
}

// Whether there'd be a meeting on this day, if the series were neither in a gap nor closed. A break
// that's on record stays one whatever its pattern becomes.
spec fn is_missed(schedule: Schedule, day: Day) -> Bool {
  schedule.record_on(day).holds(count_before(schedule, day))
    or Rule { ..schedule.rule_on(day), ending: :never_ends, closures: [] }.meets_on(day, 0)
}

pub data Break { first: Day, resumed: Day }

// Whether this is the whole of one break.
spec fn is_whole(schedule: Schedule, found: Break) -> Bool {
  found.first < found.resumed
    and (found.first == days.first_day or not is_in_gap(schedule, found.first - 1))
    and not is_in_gap(schedule, found.resumed)
    and every day: Day {
      if found.first <= day < found.resumed {
        is_in_gap(schedule, day) and is_in_break(schedule, day)
      }
    }
}

// Lists the breaks in order.
pub fn find(schedule: Schedule) -> List<Break> {
  claim every found in result { is_whole(schedule, found) }
  claim every day: Day {
    is_in_break(schedule, day) == result.any(found => found.first <= day < found.resumed)
  }

  var breaks = List<Break>()
  ending = schedule.last_rule().ending
  if schedule.parts.all(part => part.rule.ending == ending and part.record == BreakRecord {}) {
    return breaks
  }

  // The days since `first` are in a gap, and `missed` is one of them that leaves out a meeting.
  begin = first_day_of_note(schedule)
  var first: Int = begin, missed: Day? = none, count = 0
  for day in begin..schedule.last_change() + 1 {
    invariant if day <= schedule.last_change() { count == count_before(schedule, day) }
    invariant every other: Day { other != first - 1 or not is_in_gap(schedule, other) }
    invariant every other: Day {
      if first <= other < day {
        is_in_gap(schedule, other) and (missed is not none or not is_missed(schedule, other))
      }
    }

    invariant if missed is some(other) { first <= other < day and is_missed(schedule, other) }

    // The breaks so far are whole, and none before `first` is left out.
    invariant every found in breaks { is_whole(schedule, found) }
    invariant every other: Day {
      if other < first and is_in_gap(schedule, other) and is_missed(schedule, other) {
        breaks.any(found => found.first <= other < found.resumed)
      }
    }

    if has_gap_on(schedule, day, count) {
      if missed is none and misses_meeting(schedule, day, count) { missed = day }
      continue
    }

    if missed is not none { breaks.push(Break { first: Day(first), resumed: day }) }
    (first, missed) = (day + 1, none)
    if schedule.meets_on(day, count) { count += 1 }
  }

  prove every day: Day {
    if is_in_gap(schedule, day) and is_missed(schedule, day) {
      breaks.any(found => found.first <= day < found.resumed)
    }
  }

  breaks
}

fn misses_meeting(schedule: Schedule, day: Day, count: Int) -> Bool {
  rule = schedule.rule_on(day)
  schedule.record_on(day).holds(count)
    or (day >= rule.pattern.start and Rule { ..rule, closures: [] }.meeting_on(day) is not none)
}

fn has_gap_on(schedule: Schedule, day: Day, count: Int) -> Bool {
  own = schedule.part_on(day)
  if own.record.holds(count) { return day < schedule.last_change() }
  own.rule.ending.has_passed(day, count)
    and schedule.parts.any(
      part => part.from > day and not part.rule.ending.has_passed(part.from, count)
    )
}

// Before this day, the series has had neither a meeting nor a gap.
fn first_day_of_note(schedule: Schedule) -> Day {
  claim result <= schedule.last_change()
  claim every part in schedule.parts {
    result <= part.rule.pattern.start
      and (not part.record.by_days or result <= part.from)
      and not part.rule.ending.has_passed(result, 0)
  }

  var first = min(schedule.earliest_start(), schedule.last_change())
  for part in schedule.parts {
    if part.record.by_days { first = min(first, part.from) }
    if part.rule.ending is :on(last) { first = min(first, last) }
  }

  first
}

// Whether `kept` has this day's break on record, with the same days or the same count, and forgets
// none that was on record. It stops no meeting that the old ending allowed.
pub spec fn keeps_break(kept: BreakRecord, before: Schedule, day: Day) -> Bool {
  has_only_ending_added(kept, before, day)
    and (has_ending_on_record(kept, before, day) or not is_in_break(before, day))
}

spec fn has_only_ending_added(kept: BreakRecord, before: Schedule, day: Day) -> Bool {
  every count: Int {
    kept.holds(count) == before.record_on(day).holds(count)
      or (kept.holds(count) and before.rule_on(day).ending.has_passed(day, count))
  }
}

spec fn has_ending_on_record(kept: BreakRecord, before: Schedule, day: Day) -> Bool {
  every count: Int {
    kept.holds(count) or not before.rule_on(day).ending.has_passed(day, count)
  }
}

// Puts every break on record, ready for an edit that leaves the ending alone.
fn recorded(schedule: Schedule) -> Schedule {
  claim every day: Day {
    result.rule_on(day) == schedule.rule_on(day)
      and keeps_break(result.record_on(day), schedule, day)
  }

  claim every day: Day { is_planned(result, day) == is_planned(schedule, day) }

  var kept = copy schedule
  breaks = find(schedule)
  for at in 1..schedule.parts.size {
    invariant every day: Day { kept.rule_on(day) == schedule.rule_on(day) }

    invariant every day: Day { has_only_ending_added(kept.record_on(day), schedule, day) }

    invariant every day: Day {
      if day < schedule.parts[at - 1].from and is_in_break(schedule, day) {
        has_ending_on_record(kept.record_on(day), schedule, day)
      }
    }

    (part, end) = (schedule.parts[at - 1], schedule.parts[at].from)
    prove every day: Day {
      day < part.from
        or day >= end
        or (schedule.rule_on(day) == part.rule and schedule.record_on(day) == part.record)
    }

    if part.record.by_days { continue }
    if not breaks.any(found => found.first < end and part.from < found.resumed) { continue }
    match part.rule.ending {
      :on(last) if last + 1 < end => {
        kept = kept.with_records(max(part.from, last + 1), end, (_, record) => {
          BreakRecord { ..record, by_days: true }
        })
      }
      :after(count) if not part.record.holds(count) => {
        // Under other settings, the count may run out in an earlier part.
        kept = kept.with_records(days.first_day, end, (rule, record) => {
          if rule.ending is :after(own) and own <= count and not record.holds(count) {
            BreakRecord { ..record, by_count: count }
          } else {
            record
          }
        })
      }
      else => {}
    }
  }

  prove every day: Day {
    kept.meets_on(day, count_before(schedule, day)) == is_planned(schedule, day)
  }

  proof same_meetings_give_same_dates(schedule, kept, days.last_day)
  kept
}

// The series' ending is that of its last part. An earlier part may still have one that was
// replaced, which other settings could run into, or past the series' own. So this adds the series'
// ending to the revision, unless that would fill in a gap and isn't needed to end the series. The
// breaks have to be on record first.
fn with_own_ending(schedule: Schedule, from: Day, revision: Revision) -> Revision {
  claim result == revision
    or (not revision.is_empty()
      and revision.ending is none
      and result == Revision { ..revision, ending: schedule.last_rule().ending })

  ending = schedule.last_rule().ending
  if revision.is_empty() or revision.ending is not none { return revision }
  if schedule.parts.all(part => part.rule.ending == ending) { return revision }

  // The series may have stopped short of its ending, and never resumed.
  last = schedule.last_change()
  stops_short = schedule.revised_from(from, Revision { ending }).planned(from, last)
    != schedule.planned(from, last)
  if stops_short and not runs_past(schedule.revised_from(from, revision), ending, last) {
    return revision
  }

  Revision { ..revision, ending }
}

// Whether a meeting that's planned on or before `last` is past this ending.
fn runs_past(schedule: Schedule, ending: Ending, last: Day) -> Bool {
  claim if result { overruns(schedule, ending) }

  dates = schedule.planned(days.first_day, last)
  dates.last() is some(day) and ending.has_passed(day, dates.size - 1)
}

// Whether any meeting is planned past this ending.
spec fn overruns(schedule: Schedule, ending: Ending) -> Bool {
  any day: Day {
    is_planned(schedule, day) and ending.has_passed(day, count_before(schedule, day))
  }
}

// This day's record, once the breaks have been made ready for a new ending from `from` on.
pub spec fn fixed_record(schedule: Schedule, from: Day, day: Day) -> BreakRecord {
  record = schedule.record_on(day)
  is_settled = day < schedule.last_change()
    and record.by_count is some(count)
    and (has_begun(schedule, count) or (day >= from and count_of_break_on(schedule, from) == count))
  BreakRecord {
    by_days: if is_in_break(schedule, day) {
      not is_in_gap_since(schedule, from, day)
    } else {
      record.by_days
    },
    by_count: if is_settled { none } else { record.by_count },
  }
}

// Whether the break that follows this count has any days.
spec fn has_begun(schedule: Schedule, count: Count) -> Bool {
  any day: Day {
    day < schedule.last_change()
      and schedule.record_on(day).by_count == count
      and count_before(schedule, day) >= count
  }
}

fn counts_that_ran_out(schedule: Schedule) -> Set<Count> {
  claim every count: Count { result.has(count) == has_begun(schedule, count) }

  var counts = Set<Count>(), had = 0
  if schedule.parts.all(part => part.record.by_count is none) { return counts }
  begin = schedule.earliest_start()
  prove every day: Day { day > begin or count_before(schedule, day) == 0 }
  for day in begin..schedule.last_change() {
    invariant day > schedule.last_change() or had == count_before(schedule, day)
    invariant every count in counts { has_begun(schedule, count) }
    invariant every other: Day {
      if other < day
          and schedule.record_on(other).by_count is some(count)
          and count_before(schedule, other) >= count {
        counts.has(count)
      }
    }

    part = schedule.part_on(day)
    if part.record.by_count is some(count) and had >= count { counts.add(count) }
    if part.meets_on(day, had) { had += 1 }
  }

  counts
}

// Returns the count of the break that this day is in, or would be in but for the closures.
fn count_of_break_on(schedule: Schedule, day: Day) -> Count? {
  count = try schedule.record_on(day).by_count
  removed_closures = schedule.parts.flat_map(part => part.rule.closures)
  open = schedule.revised_from(days.first_day, Revision { removed_closures })
  if open.planned(days.first_day, day).count(other => other < day) >= count { count } else { none }
}

// Puts every break on record by its days, so that a new ending leaves it empty. One that holds
// `from` is cut short there. One that has no days goes on following its count.
fn fixed(schedule: Schedule, from: Day) -> Schedule {
  claim every day: Day { result.rule_on(day) == schedule.rule_on(day) }
  claim every day: Day { result.record_on(day) == fixed_record(schedule, from, day) }
  claim every day: Day {
    day >= from or is_planned(result, day) == is_planned(schedule, day)
  }

  (settled, lifted) = (counts_that_ran_out(schedule), count_of_break_on(schedule, from))
  uncounted = schedule
    .with_records(days.first_day, schedule.last_change(), (_, record) => {
      is_settled = record.by_count is some(count) and settled.has(count)
      if is_settled { BreakRecord { ..record, by_count: none } } else { record }
    })
    .with_records(from, schedule.last_change(), (_, record) => {
      if record.by_count == lifted { BreakRecord { ..record, by_count: none } } else { record }
    })

  var kept = copy uncounted
  breaks = find(schedule)
  for at, found in breaks {
    invariant every day: Day { kept.rule_on(day) == schedule.rule_on(day) }
    invariant every day: Day {
      kept.record_on(day)
        == if breaks[..at].any(done => done.first <= day < done.resumed) {
          fixed_record(schedule, from, day)
        } else {
          uncounted.record_on(day)
        }
    }

    end = if found.first <= from < found.resumed { from } else { found.resumed }
    kept = kept
      .with_records(found.first, end, (_, record) => BreakRecord { ..record, by_days: true })
      .with_records(end, found.resumed, (_, record) => BreakRecord { ..record, by_days: false })
  }

  proof same_meetings_give_same_dates(schedule, kept, from)
  kept
}
