// Which days a repeating meeting is due on, before anything is done about holidays.
import time
import ./days { Day, Weekday }
import ./holidays { Holiday, is_working_day }

pub type Interval = Int where it >= 1

// Where a day comes among those like it in its month. The first five are in counting order.
pub type Position = first | second | third | fourth | fifth | last

pub type Positions = List<Position> where it.size > 0
pub type Weekdays = List<Weekday> where it.size > 0

pub type DaysOfMonth =
  // In a month that's too short, this is its last day.
  | numbered(time.Day)
  | weekdays(Positions, Weekdays)
  | working_days(Positions)

pub type Repeat = daily | weekly(Weekdays) | monthly(DaysOfMonth) | yearly(time.Month, DaysOfMonth)

// The meeting is due in the day, week, month or year that holds `start`, and in every `interval`th
// one after that.
pub data Pattern { start: Day, interval: Interval = 1, repeat: Repeat }

pub fn Pattern.is_due(self, holidays: [Holiday], day: Day) -> Bool {
  if day < @start or not @is_in_active_period(day) { return false }
  match @repeat {
    :daily => true
    :weekly(weekdays) => weekdays.has(days.weekday(day))
    :monthly(chosen) => chosen.includes(holidays, day)
    :yearly(month, chosen) => days.date(day).month == month and chosen.includes(holidays, day)
  }
}

// Returns false in the days, weeks, months or years that the interval leaves out.
pub fn Pattern.is_in_active_period(self, day: Day) -> Bool {
  (@repeat.period_number(day) - @repeat.period_number(@start)) % @interval == 0
}

pub fn Repeat.is_by_working_day(self) -> Bool {
  self is :monthly(:working_days(_)) | :yearly(_, :working_days(_))
}

// Lists the days that this due day's meetings would be due on if there were no holidays. That's
// just the day itself, unless the pattern counts working days.
pub fn Pattern.usual_days(self, holidays: [Holiday], day: Day) -> List<Day> {
  (:monthly(:working_days(positions)) | :yearly(_, :working_days(positions))) =
    @repeat else return [day]
  month = days.month_of(day)
  var usual = List<Day>()
  for position in positions {
    chosen = DaysOfMonth.working_days([position])
    if not chosen.includes(holidays, day) { continue }
    for other in days.month_start(month)..=days.month_end(month) {
      if chosen.includes([], other) { usual.push(other) }
    }
  }

  usual
}

fn Repeat.period_number(self, day: Day) -> Int {
  match self {
    :daily => day
    :weekly(_) => days.week_number(day)
    :monthly(_) => days.month_of(day)
    :yearly(_, _) => days.date(day).year
  }
}

fn DaysOfMonth.includes(self, holidays: [Holiday], day: Day) -> Bool {
  date = days.date(day)
  length = time.days_in_month(date.year, date.month)
  match self {
    :numbered(number) => date.day == min(number, length)
    :weekdays(positions, weekdays) => weekdays.has(days.weekday(day))
      and is_at(positions, (date.day - 1) / 7, (length - date.day) / 7)
    :working_days(positions) =>
      is_working_day(holidays, day) and is_working_day_at(positions, holidays, day)
  }
}

fn is_working_day_at(positions: [Position], holidays: [Holiday], day: Day) -> Bool {
  month = days.month_of(day)
  earlier = count_working_days(holidays, days.month_start(month), day - 1, Position.all.size)
  later = count_working_days(holidays, day + 1, days.month_end(month), 1)
  is_at(positions, earlier, later)
}

// Stops counting at `enough`, past which no position can tell the difference.
fn count_working_days(holidays: [Holiday], first: Int, last: Int, enough: Int) -> Int {
  var count = 0
  for day in first..=last {
    if is_working_day(holidays, Day(day)) { count += 1 }
    if count == enough { break }
  }

  count
}

// Whether a day is at one of these positions, given how many like it come earlier and later in its
// month.
fn is_at(positions: [Position], earlier: Int, later: Int) -> Bool {
  positions.any(position => if position is :last { later == 0 } else { earlier == Int(position) })
}
