// A series of meetings: what its rules plan, and the exceptions and extra meetings that were made
// by hand.
import ./days { Day }
import ./schedule { Schedule, Shift, is_planned }

const days_in_first_search = 31
const search_growth = 8
pub const days_in_century = 36_525

// What's redrawn after each key looks no further ahead than this, since a walk to the year 9999
// would be felt.
pub fn horizon(from: Day) -> Day { min(from + days_in_century, days.last_day) }

// The exceptions are kept by date and apart from the schedule, so no edit to it can disturb them.
pub data Series {
  title: Text,
  schedule: Schedule,
  // Each day that a meeting was moved to, with the day that it was planned for.
  moved: Map<Day, Day> = Map(),
  // The days whose planned meeting was moved away or cancelled.
  vacated: Set<Day> = Set(),
  // The meetings that a holiday later shifted to a vacated day, and that the user chose to keep
  // there.
  kept_shifts: Set<Shift> = Set(),
  // The days of the one-off meetings, which are no part of the pattern.
  extras: Set<Day> = Set(),
}

// A meeting that was moved, or cancelled if `held` is none.
pub data Exception { planned: Day, held: Day? }

// What a day's meeting is. `planned` is the pattern's own, even if a holiday shifted it there.
pub type Kind = extra | moved(origin: Day) | kept_shift(due: Day) | planned

pub table Refusal    | message: Str {
  no_meeting         | "There's no meeting on that day."
  day_taken          | "There's already a meeting on that day."
  nothing_to_restore | "No meeting was moved or cancelled on that day."
  origin_taken       | "Its original day has another meeting now."
  origin_gone        | "Its original day is no longer in the pattern. Move or cancel it instead."
}

// What it means for a meeting to be held. The claims are stated in these terms.
pub spec fn is_held(series: Series, day: Day) -> Bool {
  series.extras.has(day) or is_regular(series, day)
}

// Whether one of the pattern's meetings is held on this day, wherever it was planned.
pub spec fn is_regular(series: Series, day: Day) -> Bool {
  series.moved.has(day) or is_held_as_planned(series, day) or has_kept_shift(series, day)
}

pub spec fn has_kept_shift(series: Series, day: Day) -> Bool {
  is_planned(series.schedule, day) and any shift in series.kept_shifts { shift.day == day }
}

pub spec fn is_held_as_planned(series: Series, day: Day) -> Bool {
  is_planned(series.schedule, day) and not series.vacated.has(day)
}

// An edit can put a regular meeting on an extra one's day. That's listed once, and still has the
// regular meeting after the extra one is moved or removed.
pub spec fn is_shared(series: Series, day: Day) -> Bool {
  series.extras.has(day) and is_regular(series, day)
}

// Whether `day` still has a meeting once one is taken off `taken`.
pub spec fn is_left(series: Series, taken: Day, day: Day) -> Bool {
  if day == taken { is_shared(series, day) } else { is_held(series, day) }
}

pub proof fn only_a_move_or_an_extra_meets_when_closed(series: Series, day: Day) {
  claim if is_held(series, day) and series.schedule.rule_on(day).is_closed(day) {
    series.moved.has(day) or series.extras.has(day)
  }
}

// Whether the series has this move or cancellation.
pub spec fn has_exception(series: Series, exception: Exception) -> Bool {
  if exception.held is some(held) { return series.moved.get(held) == exception.planned }
  series.vacated.has(exception.planned) and not is_origin(series, exception.planned)
}

// Whether the meeting that was planned for this day has been moved.
pub spec fn is_origin(series: Series, day: Day) -> Bool {
  any _, planned in series.moved { planned == day }
}

// Lists the days from `first` to `last` on which a meeting is held, in order.
pub fn Series.dates(self, first: Day, last: Day) -> List<Day> {
  claim every day: Day {
    result.has(day) == (first <= day <= last and is_held(self, day))
  }

  claim result.is_sorted() and result.all_distinct(day => day)

  by_hand = Set.of(@moved.keys()).union(@extras)
  var dates = @schedule.planned(first, last)
  dates.retain(day => not @is_emptied(day) and not by_hand.has(day))
  dates.append(by_hand.keys().filter(day => first <= day <= last))
  dates.sort()
  dates
}

pub fn Series.has_meeting_on(self, day: Day) -> Bool {
  claim result == is_held(self, day)

  @extras.has(day) or @moved.has(day) or (@schedule.has_meeting_on(day) and not @is_emptied(day))
}

// Says which meeting is listed on a day that has one. If several share the day, that's the one that
// a move or a cancellation takes.
pub fn Series.kind_on(self, day: Day) -> Kind {
  if @extras.has(day) { return :extra }
  if @moved.get(day) is some(origin) { return :moved(origin) }
  if @kept_shift_on(day) is some(due) { :kept_shift(due) } else { :planned }
}

// Whether a move or a cancellation takes away all that's planned for this day.
pub fn Series.is_emptied(self, day: Day) -> Bool {
  @vacated.has(day) and @kept_shift_on(day) is none
}

// Returns the day that a meeting was due on, if it was shifted to this vacated one and kept.
pub fn Series.kept_shift_on(self, day: Day) -> Day? {
  claim (result is not none) == any shift in @kept_shifts { shift.day == day }

  @kept_shifts.filter(shift => shift.day == day).keys().map(shift => shift.due).min()
}

// Lists the first `count` meetings from this day on, as far as its `horizon`.
pub fn Series.coming(self, from: Day, count: Size) -> List<Day> {
  claim are_first_meetings(result, self, from, horizon(from), count)

  @first_meetings(from, horizon(from), count)
}

// Returns the first meeting on or after this day, however far off it is.
pub fn Series.next_meeting(self, from: Day) -> Day? {
  claim if result is some(day) { day >= from and is_held(self, day) }
  claim every day: Day {
    if day >= from and is_held(self, day) { result is some(next) and next <= day }
  }

  @first_meetings(from, days.last_day, 1).first()
}

// Whether these are meetings from `from` to `limit`, in order, with none left out until there are
// `count` of them.
pub spec fn are_first_meetings(
  dates: [Day],
  series: Series,
  from: Day,
  limit: Day,
  count: Size,
) -> Bool {
  dates.size <= count
    and dates.is_sorted()
    and dates.all_distinct(day => day)
    and dates.all(day => from <= day <= limit and is_held(series, day))
    and every day: Day {
      if from <= day <= limit and is_held(series, day) {
        dates.has(day) or (dates.size == count and dates.all(listed => listed < day))
      }
    }
}

// A series may have no end, so this looks through ever longer stretches.
fn Series.first_meetings(self, from: Day, limit: Day, count: Size) -> List<Day> {
  claim are_first_meetings(result, self, from, limit, count)

  var span = days_in_first_search
  loop {
    last = Day(min(from + span, limit))
    dates = @dates(from, last)
    if dates.size >= count or last == limit { return dates.first_items(count) }
    span *= search_growth
  }
}

// Returns the last meeting on or before this day.
pub fn Series.previous_meeting(self, from: Day) -> Day? {
  claim if result is some(day) { day <= from and is_held(self, day) }
  claim every day: Day {
    if day <= from and is_held(self, day) { result is some(last) and day <= last }
  }

  var span = days_in_first_search
  loop {
    first = Day(max(from - span, days.first_day))
    if @dates(first, from).last() is some(day) { return day }
    if first == days.first_day { return none }
    span *= search_growth
  }
}

pub fn Series.meeting_after(self, day: Day) -> Day? { @next_meeting(try Day.of(day + 1)) }

pub fn Series.meeting_before(self, day: Day) -> Day? { @previous_meeting(try Day.of(day - 1)) }

pub fn Series.has_end(self) -> Bool { @schedule.last_rule().ending is not :never_ends }

// Lists them in the order that they were planned.
pub fn Series.exceptions(self) -> List<Exception> {
  claim every exception: Exception { result.has(exception) == has_exception(self, exception) }
  claim result.all_distinct(exception => exception)

  moves = @moved.map((held, planned) => Exception { planned, held })
  origins = Set.of(@moved.values())
  cancelled = @vacated.keys().filter(planned => not origins.has(planned))
  cancellations = cancelled.map(planned => Exception { planned, held: none })
  prove every exception in moves {
    exception.held is not none and has_exception(self, exception)
  }

  prove every exception in cancellations {
    exception.held is none and has_exception(self, exception)
  }

  prove every planned in @vacated {
    is_origin(self, planned) or cancellations.has(Exception { planned, held: none })
  }

  prove (moves + cancellations).all_distinct(exception => exception)
  prove every exception: Exception {
    (moves + cancellations).has(exception) == has_exception(self, exception)
  }

  (moves + cancellations).sorted_by(exception => exception.planned)
}

// Returns the meeting that was moved to this day, or else the one that was taken off it.
pub fn Series.exception_on(self, day: Day) -> Exception? {
  claim if result is some(exception) {
    has_exception(self, exception)
      and if @moved.has(day) { exception.held == day } else { exception.planned == day }
  }

  claim if @moved.has(day) or @vacated.has(day) { result is not none }

  if @moved.get(day) is some(planned) { return Exception { planned, held: day } }
  prove if @vacated.has(day) {
    is_origin(self, day) or has_exception(self, Exception { planned: day, held: none })
  }

  @exceptions().first_where(exception => exception.planned == day)
}

// Whether the pattern has a meeting of its own on the day that this one was moved to.
pub fn Series.has_clash(self, exception: Exception) -> Bool {
  claim result == (exception.held is some(day) and is_held_as_planned(self, day))

  held = exception.held else return false
  @schedule.has_meeting_on(held) and not @vacated.has(held)
}

pub fn Series.add_extra(edit self, day: Day) {
  claim succeeds == not is_held(old self, day)
  claim if fails { identical(self, old self) }
  claim every other: Day {
    is_held(self, other) == (other == day or is_held(old self, other))
  }

  claim identical(self, Series { ..old self, extras: @extras })
  claim if succeeds {
    every other: Day {
      @extras.has(other) == (other == day or (old @extras).has(other))
    }
  }

  if @has_meeting_on(day) { fail Refusal.day_taken }
  @extras.add(day)
}

pub fn Series.cancel(edit self, day: Day) {
  claim succeeds == is_held(old self, day)
  claim every other: Day { is_held(self, other) == is_left(old self, day, other) }

  claim identical(@schedule, old @schedule) and @title == old @title
  claim if fails { identical(self, old self) }

  // The other exceptions stay as they were.
  claim every other: Day {
    other == day
      or (@moved.get(other) == (old @moved).get(other)
        and @vacated.has(other) == (old @vacated).has(other))
  }

  // An extra meeting leaves no trace, and no other is lost.
  claim every other: Day {
    @extras.has(other) == (other != day and (old @extras).has(other))
  }

  claim if (old @extras).has(day) {
    identical(self, Series { ..old self, extras: @extras })
  } else {
    @vacated.has(day) == ((old @vacated).has(day) or is_planned(@schedule, day))
  }

  if not @has_meeting_on(day) { fail Refusal.no_meeting }
  if @extras.has(day) {
    _ = @extras.swap_remove(day)
    return
  }

  _ = @moved.swap_remove(day)
  if @schedule.has_meeting_on(day) { @vacate(day) }
}

pub fn Series.move(edit self, from: Day, to: Day) {
  claim succeeds == (is_held(old self, from) and not is_held(old self, to))
  claim if fails { identical(self, old self) }
  claim if succeeds {
    every day: Day {
      is_held(self, day) == (day == to or is_left(old self, from, day))
    }
  }

  claim identical(@schedule, old @schedule) and @title == old @title

  // An extra meeting is simply one on the new day, and no other is lost.
  spec was_extra = (old @extras).has(from)
  claim if was_extra { identical(self, Series { ..old self, extras: @extras }) }
  claim if succeeds {
    every day: Day {
      @extras.has(day) == if day == to { was_extra } else { day != from and (old @extras).has(day) }
    }
  }

  // However often any other is moved, it keeps its original day, until it's back there in the
  // pattern. A kept shift's is the day that it was due, since its own has an exception already.
  spec origin = (old @moved).get(from) else (old self).kept_shift_on(from) else from
  spec is_back = to == origin and is_planned(old @schedule, to)
  claim if succeeds and not was_extra {
    @moved.get(to) == if is_back { none } else { origin }
  }

  // The other exceptions stay as they were.
  claim every other: Day {
    other == from or other == to or @moved.get(other) == (old @moved).get(other)
  }

  claim if succeeds and not was_extra {
    every day: Day {
      @vacated.has(day)
        == (((old @vacated).has(day) and not (is_back and day == to))
          or (day == from and is_planned(@schedule, day))
          or (day == origin and not (old @moved).has(from) and not is_planned(@schedule, day)))
    }
  }

  if not @has_meeting_on(from) { fail Refusal.no_meeting }
  if @has_meeting_on(to) { fail Refusal.day_taken }
  kind = @kind_on(from)
  @cancel(from)
  match kind {
    :extra => @extras.add(to)
    :planned => @hold(from, to)
    :moved(first) => @hold(first, to)
    :kept_shift(due) => {
      @hold(due, to)

      // It stays moved if its holiday is removed.
      if not @schedule.has_meeting_on(due) { @vacated.add(due) }
    }
  }
}

// Holds the meeting of `origin` on this day. Back in its place in the pattern, it's no longer
// moved.
fn Series.hold(edit self, origin: Day, day: Day) {
  if day == origin and @schedule.has_meeting_on(day) {
    _ = @vacated.swap_remove(day)
  } else {
    @moved[day] = origin
  }
}

// Puts back the meeting that was moved to or from this day, or cancelled on it.
pub fn Series.restore(edit self, day: Day) {
  claim succeeds == ((old self).exception_on(day) is some(found) and can_restore(old self, found))
  claim if fails { identical(self, old self) }
  claim identical(@schedule, old @schedule) and @title == old @title
  claim identical(@extras, old @extras)
  claim if succeeds and (old self).exception_on(day) is some(restored) {
    is_without(self, old self, restored)
  }

  // A moved meeting isn't lost on the way back, and no other date changes.
  claim if succeeds and (old self).exception_on(day) is some(restored) {
    is_held(self, restored.planned)
        == (restored.held is not none or is_planned(@schedule, restored.planned))
      and every other: Day {
        other == restored.planned
          or other == restored.held
          or is_held(self, other) == is_held(old self, other)
      }
  }

  exception = @exception_on(day) else fail Refusal.nothing_to_restore
  if exception.held is not none and not @schedule.has_meeting_on(exception.planned) {
    fail Refusal.origin_gone
  }

  match @in_the_way_of(exception) {
    none => @remove_exception(exception)
    some(:extra | :kept_shift(_)) if day == exception.planned => fail Refusal.day_taken
    some(_) => fail Refusal.origin_taken
  }
}

// Returns the other meeting that's on this one's original day.
fn Series.in_the_way_of(self, exception: Exception) -> Kind? {
  origin = exception.planned
  if exception.held is some(held) {
    if not @vacated.has(origin) { return :planned }
    if held != origin and @moved.get(origin) is some(other) { return :moved(other) }
  }

  if @extras.has(origin) { return :extra }
  :kept_shift(try @kept_shift_on(origin))
}

// A moved meeting needs its original day to be in the pattern, and free. No meeting goes back to
// the day of an extra one or a kept shift.
pub spec fn can_restore(series: Series, exception: Exception) -> Bool {
  not series.extras.has(exception.planned)
    and not series.kept_shifts.any(shift => shift.day == exception.planned)
    and (exception.held is none
      or (is_planned(series.schedule, exception.planned)
        and series.vacated.has(exception.planned)
        and (exception.held == exception.planned or not series.moved.has(exception.planned))))
}

// Whether `after` has the exceptions of `before`, apart from this one.
pub spec fn is_without(after: Series, before: Series, exception: Exception) -> Bool {
  every day: Day {
    after.moved.get(day) == (if day == exception.held { none } else { before.moved.get(day) })
      and after.vacated.has(day) == (day != exception.planned and before.vacated.has(day))
  }
}

pub fn Series.remove_exception(edit self, exception: Exception) {
  claim is_without(self, old self, exception)
  claim every day: Day {
    has_kept_shift(self, day) == (day != exception.planned and has_kept_shift(old self, day))
  }

  if exception.held is some(held) { _ = @moved.swap_remove(held) }
  _ = @vacated.swap_remove(exception.planned)
  @kept_shifts.retain(shift => shift.day != exception.planned)
}

pub fn Series.add_exception(edit self, exception: Exception) {
  claim every day: Day {
    has_kept_shift(self, day) == (day != exception.planned and has_kept_shift(old self, day))
  }

  if exception.held is some(held) { @moved[held] = exception.planned }
  @vacate(exception.planned)
}

fn Series.vacate(edit self, day: Day) {
  @vacated.add(day)
  @kept_shifts.retain(shift => shift.day != day)
}
