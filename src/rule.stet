// All that the form sets for a stretch of meetings: a pattern, an ending, closures and what to do
// about holidays.
part proofs/rule

import ./closures { Closure, is_closed }
import ./days { Day }
import ./holidays { Holiday, is_holiday, is_working_day }
import ./pattern { Pattern }

// What happens to a meeting that's due on a holiday. `earlier` and `later` take it to the nearest
// working day in that direction.
pub type OnHoliday = meet | skip | earlier | later

pub type Count = Int where it >= 1

// A count is of the whole series, so it doesn't start again when the rule changes.
pub type Ending = never_ends | on(Day) | after(Count)

pub data Rule {
  pattern: Pattern,
  ending: Ending,
  holidays: List<Holiday>,
  on_holiday: OnHoliday,
  closures: List<Closure> = [],
}

// Whether there's a meeting on this day, if the series has had `count` before it.
pub fn Rule.meets_on(self, day: Day, count: Int) -> Bool {
  not @ending.has_passed(day, count) and day >= @pattern.start and @meeting_on(day) is not none
}

// Between the start and the end, a meeting is on its due day unless that's a holiday that the rule
// avoids. Then it's on the nearest working day in the direction that was chosen, if any was.
// It's skipped if either of those days is closed.
pub proof fn holidays_are_handled_as_chosen(rule: Rule, day: Day, count: Int) {
  spec is_running = day >= rule.pattern.start and match rule.ending {
    :never_ends => true
    :on(last) => day <= last
    :after(total) => count < total
  }

  spec is_own = rule.pattern.is_due(rule.holidays, day)
    and (rule.on_holiday is :meet or not is_holiday(rule.holidays, day))
  spec is_shifted_here = is_working_day(rule.holidays, day) and any holiday: Day {
    (rule.on_holiday is :earlier and is_due_beside(rule, day, 1, holiday))
      or (rule.on_holiday is :later and is_due_beside(rule, day, -1, holiday))
  }

  claim rule.meets_on(day, count)
    == (is_running and not is_closed(rule.closures, day) and (is_own or is_shifted_here))
}

// Whether this day is closed, or a holiday whose meeting `open` takes to it is.
pub spec fn is_due_or_held_in(ranges: [Closure], open: Rule, day: Day) -> Bool {
  is_closed(ranges, day)
    or (not open.pattern.is_due(open.holidays, day)
      and open.nearest_holiday_taken_to(day) is some(holiday)
      and is_closed(ranges, holiday))
}

// New closures add no meeting, and take away only those that are due or would be held in them.
pub proof fn closures_take_only_their_own(rule: Rule, added_closures: List<Closure>, day: Day) {
  spec closed = rule.revised(Revision { added_closures })
  spec (had, has) = (rule.meeting_on(day) is not none, closed.meeting_on(day) is not none)
  claim if has { had and not is_closed(added_closures, day) }
  claim if had { has or is_due_or_held_in(added_closures, rule, day) }

  prove every other: Day {
    closed.is_closed(other) == (rule.is_closed(other) or is_closed(added_closures, other))
  }

  spec step = if rule.on_holiday is :earlier { 1 } else { -1 }
  if rule.nearest_holiday_taken_to(day) is some(holiday)
      and not is_closed(added_closures, holiday) {
    prove is_due_beside(closed, day, step, holiday)
  }
}

pub fn Ending.has_passed(self, day: Day, count: Int) -> Bool {
  match self {
    :never_ends => false
    :on(last) => day > last
    :after(total) => count >= total
  }
}

pub fn Rule.is_closed(self, day: Day) -> Bool { is_closed(@closures, day) }

// The meeting that a rule gives a day. That's the day's own if it has one, or else the one from the
// nearest holiday.
pub type Meeting = own | in_place_of(holiday: Day)

// Returns the day's meeting, whatever the start and the ending. Several can become that one, and
// `due_days_of` lists them all.
pub fn Rule.meeting_on(self, day: Day) -> Meeting? {
  if @is_closed(day) { return none }
  if not @pattern.is_due(@holidays, day) { return :in_place_of(try @nearest_holiday_taken_to(day)) }
  if @on_holiday is :meet or not is_holiday(@holidays, day) { :own } else { none }
}

// Answers just that part of `meeting_on`. It's quicker for a day's own meeting, and an export asks
// for every row.
pub fn Rule.replaced_holiday(self, day: Day) -> Day? {
  claim every holiday: Day {
    (result == holiday) == (@meeting_on(day) == :in_place_of(holiday))
  }

  if @pattern.is_due(@holidays, day) { none } else { @nearest_holiday_taken_to(day) }
}

// Lists the meetings that the rule gives this day, each by the day that it's due before any holiday
// moves it.
pub fn Rule.due_days_of(self, day: Day) -> List<Day> {
  claim every due: Day { result.has(due) == is_given(self, due, day) }

  match @meeting_on(day) {
    none => []
    some(:own) => @pattern.usual_days(@holidays, day) + @holidays_taken_to(day)
    some(:in_place_of(nearest)) => @holidays_outward_from(nearest, day)
  }
}

// Whether the meeting that's due on this holiday is taken to a day that has its own, and becomes
// one with it.
pub fn Rule.merges(self, holiday: Day, day: Day) -> Bool {
  @meeting_on(day) is some(:own) and @holidays_taken_to(day).has(holiday)
}

// Whether this day is a holiday that the rule skips or shifts meetings from.
pub fn Rule.avoids(self, day: Day) -> Bool {
  is_holiday(@holidays, day) and (@on_holiday is not :meet or @pattern.repeat.is_by_working_day())
}

pub spec fn is_given(rule: Rule, due: Day, day: Day) -> Bool {
  takes(rule, due, day)
    or (stays(rule, day) and rule.pattern.usual_days(rule.holidays, day).has(due))
}

// Whether a meeting is due on this day, and no holiday or closure takes it away.
spec fn stays(rule: Rule, day: Day) -> Bool {
  rule.pattern.is_due(rule.holidays, day) and not rule.avoids(day) and not rule.is_closed(day)
}

// Whether the meeting that's due on a holiday is taken to this day, whatever the start and the
// ending.
spec fn takes(rule: Rule, holiday: Day, day: Day) -> Bool {
  is_working_day(rule.holidays, day)
    and not is_closed(rule.closures, day)
    and ((rule.on_holiday is :earlier and is_due_beside(rule, day, 1, holiday))
      or (rule.on_holiday is :later and is_due_beside(rule, day, -1, holiday)))
}

fn Rule.holidays_taken_to(self, day: Day) -> List<Day> {
  claim every holiday: Day { result.has(holiday) == takes(self, holiday, day) }

  @holidays_outward_from(@nearest_holiday_taken_to(day) else return [], day)
}

fn Rule.holidays_outward_from(self, first: Day, day: Day) -> List<Day> {
  proved require @nearest_holiday_taken_to(day) == first
  claim every holiday: Day { result.has(holiday) == takes(self, holiday, day) }

  var shifted = List<Day>(), next: Day? = first
  while next is some(holiday) {
    invariant if next is some(nearest) { takes(self, nearest, day) }
    invariant every other: Day {
      shifted.has(other)
        == (takes(self, other, day)
          and (if next is some(nearest) { is_between(other, day, nearest) }))
    }

    shifted.push(holiday)
    next = @due_holiday_beside(holiday, if holiday > day { 1 } else { -1 })
  }

  shifted
}

fn Rule.nearest_holiday_taken_to(self, day: Day) -> Day? {
  if @on_holiday is :meet | :skip or @is_closed(day) { return none }
  if not is_working_day(@holidays, day) { return none }
  @due_holiday_beside(day, if @on_holiday is :earlier { 1 } else { -1 })
}

spec fn is_between(day: Int, a: Int, b: Int) -> Bool { a < day < b or b < day < a }

// Whether a meeting is due on this holiday, which isn't closed, with no working day between it and
// `day`.
spec fn is_due_beside(rule: Rule, day: Day, step: Int, holiday: Day) -> Bool {
  (if step > 0 { holiday > day } else { holiday < day })
    and is_holiday(rule.holidays, holiday)
    and rule.pattern.is_due(rule.holidays, holiday)
    and not is_closed(rule.closures, holiday)
    and every other: Day {
      not is_between(other, day, holiday) or not is_working_day(rule.holidays, other)
    }
}

// Looks through the weekends and holidays that are next to this one, forward for a step of 1 and
// back for -1, and returns the nearest holiday that a meeting is due on and that isn't closed.
fn Rule.due_holiday_beside(self, day: Day, step: Int) -> Day? {
  require step == 1 or step == -1
  claim if result is some(found) { is_due_beside(self, day, step, found) }
  claim every holiday: Day {
    if is_due_beside(self, day, step, holiday) {
      result is some(found) and not is_between(holiday, day, found)
    }
  }

  for distance in 1..days.last_day - days.first_day + 1 {
    invariant every passed: Day {
      if is_between(passed, day, day + step * distance) {
        not is_working_day(@holidays, passed)
          and not (is_holiday(@holidays, passed)
            and @pattern.is_due(@holidays, passed)
            and not @is_closed(passed))
      }
    }

    other = try Day.of(day + step * distance)
    if is_working_day(@holidays, other) { break }
    if is_holiday(@holidays, other)
        and @pattern.is_due(@holidays, other)
        and not @is_closed(other) {
      return other
    }
  }

  none
}

pub fn Rule.starting_on(self, start: Day) -> Rule {
  Rule { ..self, pattern: Pattern { ..@pattern, start } }
}

// Returns a start that's as close to `from` as it can be without changing a meeting from then on.
// It's in one of the pattern's own weeks or months, so that a fortnight keeps its rhythm, and it
// takes in a holiday whose meeting is still to be held.
pub fn Rule.restart(self, from: Day) -> Day {
  claim @pattern.start <= result <= max(from, @pattern.start)
  claim meet_alike_from(@starting_on(result), self, from)

  if from <= @pattern.start { return @pattern.start }
  latest = if @on_holiday is :later { @due_holiday_beside(from, -1) else from } else { from }
  var start = latest
  while not @pattern.is_in_active_period(start) { start -= 1 }

  proof later_start_keeps_meetings(self, start, from)
  start
}

// Whether two rules give the same meetings from this day on, however many there have been.
pub spec fn meet_alike_from(a: Rule, b: Rule, from: Day) -> Bool {
  every day: Day {
    every count: Int {
      day < from or a.meets_on(day, count) == b.meets_on(day, count)
    }
  }
}

// The settings that were changed in the form. A series may have several rules, and each keeps its
// own value for whatever was left alone.
pub data Revision {
  pattern: Pattern? = none,
  ending: Ending? = none,
  on_holiday: OnHoliday? = none,
  added_holidays: List<Holiday> = [],
  removed_holidays: List<Holiday> = [],
  added_closures: List<Closure> = [],
  removed_closures: List<Closure> = [],
}

pub fn Revision.between(before: Rule, after: Rule) -> Revision {
  claim if before == after { result.is_empty() }
  claim every holiday: Holiday {
    (had, has) = (before.holidays.has(holiday), after.holidays.has(holiday))
    result.added_holidays.has(holiday) == (has and not had)
      and result.removed_holidays.has(holiday) == (had and not has)
  }

  claim every closure: Closure {
    (had, has) = (before.closures.has(closure), after.closures.has(closure))
    result.added_closures.has(closure) == (has and not had)
      and result.removed_closures.has(closure) == (had and not has)
  }

  Revision {
    pattern: if after.pattern != before.pattern { after.pattern } else { none },
    ending: if after.ending != before.ending { after.ending } else { none },
    on_holiday: if after.on_holiday != before.on_holiday { after.on_holiday } else { none },
    added_holidays: after.holidays.filter(holiday => not before.holidays.has(holiday)),
    removed_holidays: before.holidays.filter(holiday => not after.holidays.has(holiday)),
    added_closures: after.closures.filter(closure => not before.closures.has(closure)),
    removed_closures: before.closures.filter(closure => not after.closures.has(closure)),
  }
}

pub fn Revision.is_empty(self) -> Bool { self == Revision {} }

pub fn Rule.revised(self, revision: Revision) -> Rule {
  claim result.pattern == (revision.pattern else @pattern)
  claim result.ending == (revision.ending else @ending)
  claim result.on_holiday == (revision.on_holiday else @on_holiday)
  claim every holiday: Holiday {
    result.holidays.has(holiday)
      == (revision.added_holidays.has(holiday)
        or (@holidays.has(holiday) and not revision.removed_holidays.has(holiday)))
  }

  claim every closure: Closure {
    result.closures.has(closure)
      == (revision.added_closures.has(closure)
        or (@closures.has(closure) and not revision.removed_closures.has(closure)))
  }

  Rule {
    pattern: revision.pattern else @pattern,
    ending: revision.ending else @ending,
    holidays: with_entries(@holidays, revision.added_holidays, revision.removed_holidays),
    on_holiday: revision.on_holiday else @on_holiday,
    closures: with_entries(@closures, revision.added_closures, revision.removed_closures),
  }
}

fn with_entries<T: Copy + Equal + Owned>(entries: [T], added: [T], removed: [T]) -> List<T> {
  kept = entries.filter(entry => not removed.has(entry))
  kept + added.filter(entry => not kept.has(entry))
}
