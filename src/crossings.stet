// Each side of an edit's date follows its own rule. So if a holiday takes a meeting across that
// date under just one of them, the meeting is lost, added or held twice. This finds the meetings
// that a change newly does that to, at its own date or any other edit's.
import ./change { Change }
import ./days { Day }
import ./holidays { Holiday, is_holiday, is_working_day }
import ./rule { Rule }
import ./schedule { Shift }
import ./series { Series, days_in_century, horizon }

// The days are those that the meeting would be held on.
pub type Fate = lost | added(Day) | doubled(List<Day>)

// `is_avoidable` means that it's lost or doubled at the change's own date, so that an earlier one
// would do better.
pub data Crossing { due: Day, fate: Fate, is_avoidable: Bool = false }

// Lists them in the order that they're due.
pub fn find(change: Change) -> List<Crossing> {
  (before, after) = (change.original.schedule, change.draft.schedule)
  parts = before.parts + after.parts
  dates = Set.of(parts.map(part => part.from)).keys().filter(day => day >= change.from).sorted()
  if dates.all(day => after.part_on(day).is_like(before.part_on(day))) { return [] }

  holidays = Set.of(parts.flat_map(part => part.rule.holidays)).keys()
  stretches = stretches_around(
    dates,
    holidays,
    parts.any(part => part.rule.pattern.repeat.is_by_working_day()),
  )
  [first, ..] = stretches else return []
  whole = Stretch { first: first.first, last: stretches[stretches.size - 1].last }.widened(holidays)
  var was = Version.new(change.original, whole), now = Version.new(change.draft, whole)
  var found = List<Crossing>()
  for stretch in stretches {
    was.look_at(stretch.widened(holidays))
    now.look_at(stretch.widened(holidays))
    for due in stretch.first..=stretch.last {
      if crossing(was, now, due, change.from) is some(one) { found.push(one) }
    }
  }

  found
}

data Stretch { first: Day, last: Day }

// Lists the stretches in which a meeting could be due that a holiday takes across one of these
// dates. A holiday anywhere in a month can move its nth working day.
fn stretches_around(dates: [Day], holidays: [Holiday], is_by_month: Bool) -> List<Stretch> {
  var stretches = List<Stretch>()
  for date in dates {
    eve = Day.of(date - 1) else continue
    var stretch = Stretch { first: eve, last: date }.widened(holidays)
    if is_by_month {
      stretch.first = days.month_start(days.month_of(stretch.first))
      stretch.last = days.month_end(days.month_of(stretch.last))
    }

    if not any day in stretch.first..=stretch.last { is_holiday(holidays, day) } { continue }
    if stretches.last() is some(previous) and stretch.first <= previous.last {
      stretches[stretches.size - 1].last = stretch.last
    } else {
      stretches.push(stretch)
    }
  }

  stretches
}

// No holiday shifts a meeting past a day that's worked under every rule.
fn Stretch.widened(self, holidays: [Holiday]) -> Stretch {
  var first = @first, last = @last
  earliest = max(@first - days_in_century, days.first_day)
  while first > earliest and not is_working_day(holidays, first) { first -= 1 }
  while last < horizon(@last) and not is_working_day(holidays, last) { last += 1 }
  Stretch { first, last }
}

// The series before or after the change.
type Version {
  series: read Series,
  // It goes back to the first meeting, if any rule counts them.
  planned: List<Day>,
  // For each part in the stretch that's being looked at, the day that its rule puts each due
  // meeting on, whether or not the part governs that day.
  placed: Map<Size, Map<Day, Day>> = Map(),
}

fn Version.new(series: Series, stretch: Stretch) -> Version {
  first = if series.schedule.is_counted() { days.first_day } else { stretch.first }
  Version { series, planned: series.schedule.planned(first, stretch.last) }
}

fn Version.look_at(edit self, stretch: Stretch) {
  schedule = @series.schedule
  @placed = Map()
  for at in schedule.index_on(stretch.first)..=schedule.index_on(stretch.last) {
    edit placed = @placed.get_or_insert(at, Map())
    for day in stretch.first..=stretch.last {
      for due in schedule.parts[at].rule.due_days_of(day) { placed[due] = day }
    }
  }
}

fn Version.rule_on(self, day: Day) -> read Rule { @series.schedule.rule_on(day) }

fn Version.count_before(self, day: Day) -> Size { @planned.partition_point(other => other < day) }

fn Version.is_planned(self, day: Day) -> Bool { @planned.get(@count_before(day)) == day }

// Returns the day that one day's rule puts this meeting on, unless it has ended or is on a break by
// then.
fn Version.wanted_by(self, ruling: Day, due: Day) -> Day? {
  day = try @placed[@series.schedule.index_on(ruling)].get(due)
  (part, count) = (@series.schedule.part_on(ruling), @count_before(day))
  if part.record.holds(count) or part.rule.ending.has_passed(day, count) { none } else { day }
}

// Lists every day that the schedule gives this meeting, in order, even if it becomes one with that
// day's own.
fn Version.planned_days(self, due: Day) -> List<Day> {
  @placed.filter_map((at, placed) => {
    day = try placed.get(due)
    if @series.schedule.index_on(day) == at and @is_planned(day) { day } else { none }
  })
}

// One time that a meeting is planned. It's `held` elsewhere if it was moved, and nowhere if it was
// cancelled.
data Sitting { planned: Day, held: Day? }

fn Sitting.is_untouched(self) -> Bool { @held == @planned }

// A meeting that becomes one with another day's own has no sitting there, since that day has a
// meeting either way.
fn Version.sittings(self, due: Day) -> List<Sitting> {
  @planned_days(due)
    .filter(day => not @rule_on(day).merges(due, day))
    .map(planned => Sitting { planned, held: @held_on(due, planned) })
}

fn Version.held_on(self, due: Day, day: Day) -> Day? {
  if not @series.vacated.has(day) or @series.kept_shifts.has(Shift { due, day }) { return day }
  @series.moved.keys().first_where(held => @series.moved[held] == day)
}

// If the meeting is planned nowhere, because this day's rule puts it on an empty day across an
// edit's date, returns that day.
fn Version.lost_to(self, due: Day, day: Day) -> Day? {
  other = try @wanted_by(day, due)
  is_merged = @is_planned(other) and not @series.is_emptied(other)
  is_skipped = other > day and @rule_on(other).is_closed(other)
  if is_merged or is_skipped or not @series.schedule.has_edit_between(day, other) { return none }
  if @planned_days(due).is_empty() { other } else { none }
}

// Compares the sittings of the meeting that's due on this day, before the change and after it.
fn crossing(was: Version, now: Version, due: Day, from: Day) -> Crossing? {
  (had, has) = (was.sittings(due), now.sittings(due))
  if has.any(it => is_opening(was.rule_on(it.planned), now.rule_on(it.planned), due)) {
    return none
  }

  // It's doubled by how often it's held, so a sitting that was moved counts, and one that was
  // cancelled doesn't.
  held = has.filter_map(it => it.held)
  if held.size > max(had.count(it => it.held is not none), 1) {
    return Crossing { due, fate: :doubled(held), is_avoidable: has[0].planned < from }
  }

  // Only an untouched sitting can be lost, since the user is asked about a move or a cancellation.
  for sitting in had {
    if sitting.is_untouched() and now.lost_to(due, sitting.planned) is some(day) {
      return Crossing { due, fate: :lost, is_avoidable: day < from }
    }
  }

  // Only an untouched one adds a date. It's either back from being lost, or newly brought across.
  added = try has.first_where(it => {
    it.is_untouched()
      and (was.lost_to(due, it.planned) is not none or is_brought_across(was, now, due, it.planned))
  })

  Crossing { due, fate: :added(added.planned) }
}

// A new pattern's nth working day isn't shifted by a holiday that was there before it started.
fn is_opening(before: Rule, after: Rule, due: Day) -> Bool {
  due < after.pattern.start
    and after.pattern != before.pattern
    and after.holidays == before.holidays
}

// Whether this day newly has a meeting from across an edit's date, which the rule there wouldn't
// put on it. One that joins a meeting which was planned already adds nothing.
fn is_brought_across(was: Version, now: Version, due: Day, day: Day) -> Bool {
  now.series.schedule.has_edit_between(day, due)
    and now.wanted_by(due, due) != day
    and now.rule_on(day).due_days_of(day).all(other => was.planned_days(other).is_empty())
}
