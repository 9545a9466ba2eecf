// The rules of a series over time, and the dates that they plan.
//
// Each day is governed by one part, and whether it has a meeting depends only on that part and on
// how many meetings came before. That's why a change can't reach back, and why a split, which gives
// the same rule to both sides, can't shift a fortnight or restart a count.
part proofs/schedule

import ./closures { Closure }
import ./days { Day }
import ./rule { Count, Revision, Rule, closures_take_only_their_own, is_due_or_held_in, is_given }

// A part governs from this day until the next begins.
pub data Part { from: Day, rule: Rule, record: BreakRecord = BreakRecord {} }

// What's on record about a break in one part. The form doesn't show it, and no revision touches it.
// breaks.stet says how it gets there. It can be both, since a count still holds if the days go.
pub data BreakRecord {
  // All the part's days are in a break.
  by_days: Bool = false,
  // They are once the series has had this many meetings.
  by_count: Count? = none,
}

// Whether the break is under way, if the series has had this many meetings.
pub fn BreakRecord.holds(self, count: Int) -> Bool {
  @by_days or (@by_count is some(total) and count >= total)
}

pub fn Part.meets_on(self, day: Day, count: Int) -> Bool {
  not @record.holds(count) and @rule.meets_on(day, count)
}

// Whether nothing but the day that they begin on tells them apart.
pub fn Part.is_like(self, other: Part) -> Bool { @rule == other.rule and @record == other.record }

pub type Schedule { pub readonly parts: List<Part> }
  claim @parts.size > 0 and @parts[0].from == days.first_day
  claim every i in 0..@parts.size {
    every j in 0..i { @parts[j].from < @parts[i].from }
  }

// What it means for a day to be planned. The claims are stated in these terms.
pub spec fn is_planned(schedule: Schedule, day: Day) -> Bool {
  schedule.meets_on(day, count_before(schedule, day))
}

// Whether two schedules have the same rule for this day, and the same break on record.
pub spec fn agree_on(a: Schedule, b: Schedule, day: Day) -> Bool {
  a.rule_on(day) == b.rule_on(day) and a.record_on(day) == b.record_on(day)
}

pub spec fn count_before(schedule: Schedule, day: Day) -> Int {
  claim 0 <= result <= day - days.first_day
  decreases day - days.first_day

  if day == days.first_day { return 0 }
  count = count_before(schedule, day - 1)
  if schedule.meets_on(day - 1, count) { count + 1 } else { count }
}

// A holiday takes the meeting that's due on one day to another.
pub data Shift { due: Day, day: Day }

pub spec fn is_shifted(schedule: Schedule, shift: Shift) -> Bool {
  is_planned(schedule, shift.day)
    and shift.due != shift.day
    and is_given(schedule.rule_on(shift.day), shift.due, shift.day)
}

pub fn Schedule.new(take rule: Rule) -> Schedule {
  Schedule { parts: [Part { from: days.first_day, rule }] }
}

// Returns none unless the parts are in order and cover every day.
pub fn Schedule.of(take parts: List<Part>) -> Schedule? {
  if parts.is_empty() or parts[0].from != days.first_day { return none }
  if not every i in 1..parts.size { parts[i - 1].from < parts[i].from } { return none }
  Schedule { parts }
}

pub fn Schedule.index_on(self, day: Day) -> Size {
  claim result < @parts.size and @parts[result].from <= day
  claim every later in result + 1..@parts.size { day < @parts[later].from }

  @parts.find_last_where(part => part.from <= day) else panic("the first part has no beginning")
}

pub fn Schedule.part_on(self, day: Day) -> read Part { @parts[@index_on(day)] }

pub fn Schedule.rule_on(self, day: Day) -> read Rule { @part_on(day).rule }

pub fn Schedule.record_on(self, day: Day) -> BreakRecord { @part_on(day).record }

// Whether there's a meeting on this day, if the series has had `count` before it.
pub fn Schedule.meets_on(self, day: Day, count: Int) -> Bool {
  spec record = @record_on(day)
  spec is_on_break = record.by_days or (record.by_count is some(had) and count >= had)
  claim result == (not is_on_break and @rule_on(day).meets_on(day, count))

  @part_on(day).meets_on(day, count)
}

// Whether the series was edited between these days. A break that begins on the way from the first
// to the second is more like an ending.
pub fn Schedule.has_edit_between(self, day: Day, other: Day) -> Bool {
  if @rule_on(other) != @rule_on(day) { return true }
  (near, far) = (@record_on(day), @record_on(other))
  is_break_beginning = other > day and far.by_days
  far.by_count != near.by_count or (far.by_days != near.by_days and not is_break_beginning)
}

pub fn Schedule.last_rule(self) -> read Rule { @parts[@parts.size - 1].rule }

// Whether a meeting can depend on how many came before it.
pub fn Schedule.is_counted(self) -> Bool {
  @parts.any(part => part.rule.ending is :after(_) or part.record.by_count is not none)
}

// The day on which the last part begins.
pub fn Schedule.last_change(self) -> Day { @parts[@parts.size - 1].from }

// Lists the days from `first` to `last` that the rules put a meeting on, in order.
pub fn Schedule.planned(self, first: Day, last: Day) -> List<Day> {
  claim every day: Day {
    result.has(day) == (first <= day <= last and is_planned(self, day))
  }

  claim every i in 0..result.size {
    every j in 0..i { result[j] < result[i] }
  }

  claim if first == days.first_day and result.last() is some(day) {
    count_before(self, day) == result.size - 1
  }

  is_counted = @is_counted()
  begin = if is_counted { @earliest_start() } else { max(first, @earliest_start()) }
  var dates = List<Day>(), count = 0
  for day in begin..last + 1 {
    invariant if (is_counted or first == days.first_day) and day <= last {
      count == count_before(self, day)
    }

    invariant if first == days.first_day {
      count == dates.size
        and (dates.is_empty() or count_before(self, dates[count - 1]) == count - 1)
    }

    invariant every other: Day {
      dates.has(other) == (first <= other < day and is_planned(self, other))
    }

    if @is_over(day, count) {
      prove every later: Day { later < day or not is_planned(self, later) } by {
        none_once_over(self, day, later)
      }

      break
    }

    if not @meets_on(day, count) { continue }
    count += 1
    if day >= first { dates.push(day) }
  }

  dates
}

pub fn Schedule.has_meeting_on(self, day: Day) -> Bool {
  claim result == is_planned(self, day)

  @planned(day, day).has(day)
}

// Lists the meetings that a holiday puts on this day.
pub fn Schedule.shifts_to(self, day: Day) -> List<Shift> {
  claim every shift: Shift {
    result.has(shift) == (shift.day == day and is_shifted(self, shift))
  }

  others = @rule_on(day).due_days_of(day).filter(due => due != day)
  if others.is_empty() or not @has_meeting_on(day) { return [] }
  others.map(due => Shift { due, day })
}

// No meeting is planned before this day.
pub fn Schedule.earliest_start(self) -> Day {
  claim every part in @parts { result <= part.rule.pattern.start }

  var earliest = days.last_day
  for part in @parts { earliest = min(earliest, part.rule.pattern.start) }
  earliest
}

// If this is true, nothing is planned after this day.
pub fn Schedule.has_ended_by(self, day: Day) -> Bool {
  match @last_rule().ending {
    :never_ends => false
    :on(_) => @is_over(day, 0)
    :after(_) => @is_over(day, @planned(days.first_day, day).size)
  }
}

fn Schedule.is_over(self, day: Day, count: Int) -> Bool {
  day >= @last_change() and @last_rule().ending.has_passed(day, count)
}

// Applies the revision to every day from `from` on. From `days.first_day`, that's the whole series.
// An empty revision only splits it.
pub fn Schedule.revised_from(self, from: Day, revision: Revision) -> Schedule {
  claim every day: Day {
    day >= from or is_planned(result, day) == is_planned(self, day)
  }

  claim if revision.is_empty() {
    every day: Day { is_planned(result, day) == is_planned(self, day) }
  }

  claim every day: Day {
    if day < from or revision.is_empty() { result.rule_on(day) == @rule_on(day) }
  }

  claim every day: Day { result.record_on(day) == @record_on(day) }

  claim if not revision.is_empty() {
    every day: Day {
      day < from or result.rule_on(day) == @rule_on(day).revised(revision)
    }
  }

  split = @split_at(from)
  if revision.is_empty() {
    // Every day keeps its rule, and so by induction its count and its meeting.
    proof same_rules_give_same_dates(self, split, days.last_day)
    return split
  }

  revised = split.with_later_parts_revised(from, revision).joined_after(from)
  prove every day: Day {
    day >= from or is_planned(revised, day) == is_planned(self, day)
  } by {
    if day < from { same_rules_give_same_dates(self, revised, day) }
  }

  revised
}

// New closures take away only the meetings that are due or would be held in them, whatever the
// parts and their endings are.
pub proof fn closures_leave_other_meetings(
  schedule: Schedule,
  from: Day,
  added_closures: List<Closure>,
  day: Day,
) {
  spec closed = schedule.revised_from(from, Revision { added_closures })
  claim if is_planned(schedule, day) and not is_planned(closed, day) {
    day >= from and is_due_or_held_in(added_closures, schedule.rule_on(day), day)
  }

  // They add no meeting, so a count can't run out any sooner.
  prove every other: Day { meets_no_more(closed, schedule, other) } by {
    closures_take_only_their_own(schedule.rule_on(other), added_closures, other)
  }

  fewer_meetings_count_less(closed, schedule, day)
  closures_take_only_their_own(schedule.rule_on(day), added_closures, day)
}

// Gives each day from `first` to the one before `end` the record that's chosen for its part.
pub fn Schedule.with_records(
  self,
  first: Day,
  end: Day,
  choose: fn(Rule, BreakRecord) -> BreakRecord,
) -> Schedule {
  claim every day: Day { result.rule_on(day) == @rule_on(day) }
  claim every day: Day {
    result.record_on(day)
      == if first <= day < end { choose(@rule_on(day), @record_on(day)) } else { @record_on(day) }
  }

  Schedule {
    parts: @split_at(first).split_at(end).parts.map(part => {
      if first <= part.from < end {
        Part { ..part, record: choose(part.rule, part.record) }
      } else {
        part
      }
    }),
  }
}

fn Schedule.split_at(self, from: Day) -> Schedule {
  claim result.parts.any(part => part.from == from)
  claim every kept in @parts { result.parts.any(part => part.from == kept.from) }
  claim every day: Day { agree_on(result, self, day) }

  at = @index_on(from)
  if @parts[at].from == from { return self }
  var parts = copy @parts
  parts.insert(at + 1, Part { ..@parts[at], from })
  Schedule { parts }
}

fn Schedule.with_later_parts_revised(self, from: Day, revision: Revision) -> Schedule {
  proved require @parts.any(part => part.from == from)
  claim every day: Day {
    result.rule_on(day) == if day < from { @rule_on(day) } else { @rule_on(day).revised(revision) }
  }

  claim every day: Day { result.record_on(day) == @record_on(day) }

  Schedule {
    parts: @parts.map(part => {
      if part.from < from { part } else { Part { ..part, rule: part.rule.revised(revision) } }
    }),
  }
}

// A revision can leave nothing to tell a later part from the one before it.
fn Schedule.joined_after(self, from: Day) -> Schedule {
  claim every day: Day { agree_on(result, self, day) }

  var joined = copy self
  for at in reverse 1..@parts.size {
    part = joined.parts[at]
    if part.from > from and part.is_like(joined.parts[at - 1]) { joined = joined.without_part(at) }
  }

  joined
}

fn Schedule.without_part(self, at: Size) -> Schedule {
  require 1 <= at < @parts.size
  claim result.parts.size == @parts.size - 1
  claim if @parts[at].is_like(@parts[at - 1]) {
    every day: Day { agree_on(result, self, day) }
  }

  var parts = copy @parts
  _ = parts.remove(at)
  Schedule { parts }
}
