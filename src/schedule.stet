// The rules of a series over time, and the dates that they plan.
//
// Each day is governed by one rule, and whether it has a meeting depends only on that rule and on
// how many meetings came before. That's why a change can't reach back, and why a split, which gives
// the same rule to both sides, can't shift a fortnight or restart a count.
import ./days { Day }
import ./rule { Revision, Rule }

// A rule governs from this day until the next part begins.
pub data Part { from: Day, rule: Rule }

pub type Schedule { pub readonly parts: List<Part> }
  claim @parts.size > 0 and @parts[0].from == days.first_day
  claim every i in 1..@parts.size { @parts[i - 1].from < @parts[i].from }

pub fn Schedule.new(take rule: Rule) -> Schedule {
  Schedule { parts: [Part { from: days.first_day, rule }] }
}

// Returns none unless the parts are in order and cover every day.
pub fn Schedule.of(take parts: List<Part>) -> Schedule? {
  if parts.is_empty() or parts[0].from != days.first_day { return none }
  if not every i in 1..parts.size { parts[i - 1].from < parts[i].from } { return none }
  Schedule { parts }
}

pub fn Schedule.index_on(self, day: Day) -> Size {
  @parts.find_last_where(part => part.from <= day) else panic("the first part has no beginning")
}

pub fn Schedule.rule_on(self, day: Day) -> read Rule { @parts[@index_on(day)].rule }

pub fn Schedule.last_rule(self) -> read Rule { @parts[@parts.size - 1].rule }

// Lists the days from `first` to `last` that the rules put a meeting on, in order.
pub fn Schedule.planned(self, first: Day, last: Day) -> List<Day> {
  // Meetings before `first` matter only to an ending that counts them.
  is_counted = @parts.any(part => part.rule.ending is :after(_))
  begin = if is_counted { @earliest_start() } else { max(first, @earliest_start()) }
  var dates = List<Day>(), count = 0
  for day in begin..last + 1 {
    if @is_over(day, count) { break }
    if not @rule_on(day).meets_on(day, count) { continue }
    count += 1
    if day >= first { dates.push(day) }
  }

  dates
}

pub fn Schedule.has_meeting_on(self, day: Day) -> Bool { not @planned(day, day).is_empty() }

// No meeting is planned before this day.
pub fn Schedule.earliest_start(self) -> Day {
  var earliest = days.last_day
  for part in @parts { earliest = min(earliest, part.rule.pattern.start) }
  earliest
}

fn Schedule.is_over(self, day: Day, count: Int) -> Bool {
  day >= @parts[@parts.size - 1].from and @last_rule().ending.has_passed(day, count)
}

// Applies the revision to every day from `from` on. From `days.first_day`, that's the whole series.
// An empty revision only splits it.
pub fn Schedule.revised_from(self, from: Day, revision: Revision) -> Schedule {
  split = @split_at(from)
  if revision.is_empty() { return split }
  split.with_later_parts_revised(from, revision).joined_after(from)
}

fn Schedule.split_at(self, from: Day) -> Schedule {
  at = @index_on(from)
  if @parts[at].from == from { return self }
  var parts = copy @parts
  parts.insert(at + 1, Part { from, rule: @parts[at].rule })
  Schedule { parts }
}

fn Schedule.with_later_parts_revised(self, from: Day, revision: Revision) -> Schedule {
  Schedule {
    parts: @parts.map(part => {
      if part.from < from { part } else { Part { ..part, rule: part.rule.revised(revision) } }
    }),
  }
}

// A revision can leave nothing to tell a later part from the one before it.
fn Schedule.joined_after(self, from: Day) -> Schedule {
  var joined = copy self
  for at in reverse 1..@parts.size {
    if @parts[at].from > from and @parts[at].rule == @parts[at - 1].rule { joined.parts.remove(at) }
  }

  joined
}
