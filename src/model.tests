// A slow and obvious account of the dates that a rule gives, and small rules to generate. It lists
// each period's meetings and then moves them, where the real code asks about one day at a time.
import time { Date }
import ./closures { Closure }
import ./days { Day, Weekday }
import ./holidays { EasterOffset, Holiday, Week }
import ./pattern { DaysOfMonth, Pattern, Position, Repeat }
import ./rule { OnHoliday, Revision, Rule }

// Generated days are close together, so that they often collide. They run from 20 December 2027
// over a new year and a leap day.
pub type Near = Int where 0 <= it < 100

pub fn near(offset: Near) -> Day { 21_172 + offset }

pub const first_near: Day = near(0)
pub const last_near: Day = near(99) + 60

pub type Few = Int where 1 <= it <= 4
pub type SampleEnding = never_ends | on(Near) | after(Few, Few)

pub type SampleHoliday =
  | by_weekday(Week, Weekday, month: Few)
  | easter(EasterOffset)
  | observed(Near)

pub data SampleRule {
  start: Near,
  interval: Few,
  repeat: Repeat,
  ending: SampleEnding,
  // Each is the first of a few holidays in a row.
  holiday_runs: List<(Near, Few)>,
  moving: List<SampleHoliday>,
  on_holiday: OnHoliday,
  closures: List<SampleClosure>,
}

pub data SampleClosure { first: Near, length: (Few, Few), is_yearly: Bool }

pub fn SampleClosure.closure(self) -> Closure {
  (first, last) = (near(@first), Day(near(@first) + @length.0 * @length.1 - 1))
  if @is_yearly {
    :yearly(days.day_of_year(first), days.day_of_year(last))
  } else {
    :once(first, last)
  }
}

pub fn SampleRule.rule(self) -> Rule {
  var holiday_list: List<Holiday> = [:yearly(12, 25), :yearly(1, 1)]
  for (first, length) in @holiday_runs.first_items(6) {
    for day in near(first)..near(first) + length { holiday_list.push_unique(:once(day)) }
  }

  for holiday in @moving.first_items(6) {
    holiday_list.push_unique(match holiday {
      :by_weekday(week, weekday, month) => :by_weekday(week, weekday, month)
      :easter(offset) => :easter(offset)
      :observed(offset) => :observed(days.date(near(offset)).month, days.date(near(offset)).day)
    })
  }

  Rule {
    pattern: Pattern { start: near(@start), interval: @interval, repeat: @repeat },
    ending: match @ending {
      :never_ends => :never_ends
      :on(last) => :on(near(last))
      :after(a, b) => :after(a * b)
    },
    holidays: holiday_list,
    on_holiday: @on_holiday,
    closures: Set.of(@closures.first_items(2).map(sample => sample.closure())).keys(),
  }
}

// Gives each day that a meeting is due on, with the day that the holidays put it on.
pub fn placements(given: Rule) -> Map<Day, Day> {
  rule = with_extra_days(given, 2027, 2028)
  start = Date.from_day_number(rule.pattern.start)
  closed = closed_days(rule.closures)
  var placed = Map<Day, Day>()
  for period in 0..200 by rule.pattern.interval {
    for due in due_in_period(rule, start, period) {
      if due >= start and held_on(rule, due) is some(held) {
        placed[due.day_number()] = held.day_number()
      }
    }
  }

  placed.retain((due, held) => not closed.has(due) and not closed.has(held))
  placed
}

// The same, but a meeting that's on a month's nth working day is due on its nth Monday to Friday.
pub fn placements_by_due_day(given: Rule) -> Map<Day, Day> {
  (:monthly(:working_days(positions)) | :yearly(_, :working_days(positions))) =
    given.pattern.repeat else return placements(given)
  rule = with_extra_days(given, 2027, 2028)
  var placed = Map<Day, Day>()
  for held in placements(given).values() {
    for position in positions {
      (date, chosen) = (days.date(held), DaysOfMonth.working_days([position]))
      if in_month(rule, date, 0, chosen) != [date] { continue }
      placed[in_month(Rule { ..rule, holidays: [] }, date, 0, chosen)[0].day_number()] = held
    }
  }

  placed
}

// Walks through each range, of those that come once or begin in 2027 or 2028.
pub fn closed_days(ranges: [Closure]) -> Set<Day> {
  spans = ranges.flat_map(closure => match closure {
    :once(first, last) => List.filled(1, (first, last))
    :yearly(first, last) => [2027, 2028].map(year => {
      last_year = if (last.month, last.day) < (first.month, first.day) { year + 1 } else { year }
      begin = Date.of(year, first.month, first.day) else Date { year, month: 3, day: 1 }
      end = Date.of(last_year, last.month, last.day)
        else Date { year: last_year, month: 2, day: 28 }
      (begin.day_number(), end.day_number())
    })
  })

  var closed = Set<Day>()
  for (first, last) in spans {
    for day in first..=last { closed.add(day) }
  }

  closed
}

// Lists the meetings up to `last_near`.
pub fn expected_dates(rule: Rule) -> List<Day> {
  var met = placements(rule).values().filter(held => held >= rule.pattern.start).sorted()
  met.dedup()
  match rule.ending {
    :never_ends => {}
    :on(last) => met.retain(day => day <= last)
    :after(count) => met.truncate(Size(count))
  }

  met.filter(day => day <= last_near)
}

fn plus(date: Date, count: Int) -> Date {
  date.plus_days(count) else panic("samples are mid-range")
}

fn due_in_period(rule: Rule, start: Date, period: Int) -> List<Date> {
  match rule.pattern.repeat {
    :daily => [plus(start, period)]
    :weekly(weekdays) => weekdays.map(weekday => plus(start.monday(), period * 7 + Int(weekday)))
    :monthly(chosen) if period < 8 => in_month(rule, start, period, chosen)
    :yearly(month, chosen) if period < 2 => {
      in_month(rule, start, period * 12 + month - start.month, chosen)
    }
    else => []
  }
}

fn in_month(rule: Rule, start: Date, months_later: Int, chosen: DaysOfMonth) -> List<Date> {
  month = start.year_month().plus_months(months_later) else panic("samples are mid-range")
  all = month.first_day().through(month.last_day())
  match chosen {
    :numbered(number) => [all.get(number - 1) else month.last_day()]
    :working_days(positions) => picked(all.filter(date => is_worked(rule, date)), positions)
    :weekdays(positions, weekdays) => weekdays.flat_map(weekday => {
      picked(all.filter(date => date.weekday() == Int(weekday) + 1), positions)
    })
  }
}

fn picked(dates: [Date], positions: [Position]) -> List<Date> {
  positions.filter_map(position => match position {
    :first => dates.get(0)
    :second => dates.get(1)
    :third => dates.get(2)
    :fourth => dates.get(3)
    :fifth => dates.get(4)
    :last => dates.last()
  })
}

fn held_on(rule: Rule, due: Date) -> Date? {
  if not is_holiday_of(rule, due) { return due }
  step = match rule.on_holiday {
    :meet => return due
    :skip => return none
    :earlier => -1
    :later => 1
  }

  var date = due
  while not is_worked(rule, date) { date = plus(date, step) }
  date
}

fn is_worked(rule: Rule, date: Date) -> Bool {
  date.weekday() <= 5 and not is_holiday_of(rule, date)
}

// This knows only the extra days that `with_extra_days` has listed.
pub fn is_holiday_of(rule: Rule, date: Date) -> Bool {
  rule.holidays.any(holiday => match holiday {
    :yearly(month, day) | :observed(month, day) => date.month == month and date.day == day
    :once(day) => date.day_number() == day
    :by_weekday(week, weekday, month) => date.month == month and {
      position = Position.from_name(week.name) else panic("each week is a position")
      in_month(rule, date, 0, :weekdays([position], [weekday])).has(date)
    }
    :easter(offset) => plus(easter(date.year), offset) == date
  })
}

// Hands out the extra days of these years' observed dates, earliest first, and lists them by date.
pub fn with_extra_days(rule: Rule, first_year: Int, last_year: Int) -> Rule {
  var listed = copy rule
  for day in days.month_start(first_year * 12)..=days.month_end(last_year * 12 + 11) {
    var date = Date.from_day_number(day)
    if date.weekday() <= 5 or not rule.holidays.has(:observed(date.month, date.day)) { continue }
    while not is_worked(listed, date) { date = plus(date, 1) }
    listed.holidays.push(:once(date.day_number()))
  }

  listed
}

// By Meeus's method, which isn't the one that the real code uses.
pub fn easter(year: Int) -> Date {
  (a, b, c) = (year % 19, year / 100, year % 100)
  h = (19 * a + b - b / 4 - (b - (b + 8) / 25 + 1) / 3 + 15) % 30
  l = (32 + 2 * (b % 4) + 2 * (c / 4) - h - c % 4) % 7
  n = h + l - 7 * ((a + 11 * h + 22 * l) / 451) + 114
  Date.of(year, n / 31, n % 31 + 1) else panic("it's in March or April")
}

// Takes some of a rule's settings.
pub data SampleRevision {
  to: SampleRule,
  has_pattern: Bool,
  has_ending: Bool,
  has_holidays: Bool,
  has_closures: Bool,
}

pub fn SampleRevision.revision(self) -> Revision {
  rule = @to.rule()
  Revision {
    pattern: if @has_pattern { rule.pattern } else { none },
    ending: if @has_ending { rule.ending } else { none },
    on_holiday: if @has_holidays { rule.on_holiday } else { none },
    added_holidays: if @has_holidays { rule.holidays[2..] } else { [] },
    removed_holidays: if @has_holidays { [:yearly(1, 1)] } else { [] },
    added_closures: if @has_closures { rule.closures } else { [] },
  }
}
