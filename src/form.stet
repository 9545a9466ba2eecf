// What has been entered in the form, and the rule that it stands for.
import time
import ./closures
import ./days { Day, Weekday }
import ./holidays
import ./pattern { DaysOfMonth, Pattern, Position, Positions, Repeat, Weekdays }
import ./rule { Ending, OnHoliday, Rule }

pub table Field | label: Str {
  title         | "Name"
  start         | "Starts"
  frequency     | "Repeats"
  interval      | "Every"
  month         | "In"
  day_kind      | "On"
  day_number    | "Day"
  positions     | "Which"
  weekdays      | "Weekdays"
  ending_kind   | "Ends"
  last_date     | "Last date"
  count         | "Meetings"
  holidays      | "Holidays"
  on_holiday    | "On those"
  closures      | "Closed"
}

pub table Frequency | unit: Str {
  daily             | "day"
  weekly            | "week"
  monthly           | "month"
  yearly            | "year"
}

pub type DayKind = numbered | weekdays | working_days
pub type EndingKind = never_ends | on_date | after_count

// A field that's hidden keeps its value, in case the user comes back to it.
pub data Form {
  title: Text,
  start: Text,
  frequency: Frequency = :weekly,
  interval: Text = "1",
  month: time.Month,
  day_kind: DayKind = :weekdays,
  day_number: Text,
  positions: List<Position>,
  weekdays: List<Weekday>,
  ending_kind: EndingKind = :never_ends,
  last_date: Text = "",
  count: Text = "10",
  holidays: Text = "1 Jan, 25 Dec",
  on_holiday: OnHoliday = :skip,
  closures: Text = "",
}

pub data Mistake { field: Field, message: Text }

// A weekly meeting from this day. The other frequencies begin on it too.
pub fn Form.new(start: Day) -> Form {
  date = days.date(start)
  Form {
    title: "",
    start: days.text(start),
    month: date.month,
    day_number: "{date.day}",
    positions: [if date.day > 28 { :last } else { Position.all[(date.day - 1) / 7] }],
    weekdays: [days.weekday(start)],
  }
}

// A form that's filled in with this rule.
pub fn Form.of(title: Str, rule: Rule) -> Form {
  var form = Form {
    ..Form.new(rule.pattern.start),
    title,
    interval: "{rule.pattern.interval}",
    holidays: holidays.text(rule.holidays),
    on_holiday: rule.on_holiday,
    closures: closures.text(rule.closures),
  }

  match rule.pattern.repeat {
    :daily => form.frequency = :daily
    :weekly(weekdays) => (form.frequency, form.weekdays) = (:weekly, weekdays)
    :monthly(chosen) => {
      form.frequency = :monthly
      form.set_days_of_month(chosen)
    }
    :yearly(month, chosen) => {
      (form.frequency, form.month) = (:yearly, month)
      form.set_days_of_month(chosen)
    }
  }

  match rule.ending {
    :never_ends => form.ending_kind = :never_ends
    :on(last) => (form.ending_kind, form.last_date) = (:on_date, days.text(last))
    :after(count) => (form.ending_kind, form.count) = (:after_count, "{count}")
  }

  form
}

fn Form.set_days_of_month(edit self, chosen: DaysOfMonth) {
  match chosen {
    :numbered(number) => (@day_kind, @day_number) = (:numbered, "{number}")
    :weekdays(positions, weekdays) =>
      (@day_kind, @positions, @weekdays) = (:weekdays, positions, weekdays)
    :working_days(positions) => (@day_kind, @positions) = (:working_days, positions)
  }
}

// Whether the field matters, given the choices in the others.
pub fn Form.uses(self, field: Field) -> Bool {
  is_by_month = @frequency is :monthly | :yearly
  match field {
    :title | :start | :frequency | :interval | :ending_kind | :holidays | :closures => true
    :month => @frequency is :yearly
    :day_kind => is_by_month
    :day_number => is_by_month and @day_kind is :numbered
    :positions => is_by_month and @day_kind is not :numbered
    :weekdays => @frequency is :weekly or (is_by_month and @day_kind is :weekdays)
    :last_date => @ending_kind is :on_date
    :count => @ending_kind is :after_count
    :on_holiday => not (is_by_month and @day_kind is :working_days)
  }
}

// Fails with the first mistake from the top.
pub fn Form.rule(self) -> Rule {
  pattern = Pattern {
    start: read_date(:start, @start),
    interval: read_count(:interval, @interval),
    repeat: @repeat(),
  }

  ending: Ending = match @ending_kind {
    :never_ends => :never_ends
    :on_date => :on(read_date(:last_date, @last_date))
    :after_count => :after(read_count(:count, @count))
  }

  holiday_list = holidays.parse(@holidays) catch e {
    fail Mistake { field: :holidays, message: "\"{e.entry}\" isn't a holiday. {holiday_advice}" }
  }

  closed = closures.parse(@closures) catch e {
    fail Mistake { field: :closures, message: "\"{e.entry}\" {e.flaw.message}. {closure_advice}" }
  }

  Rule { pattern, ending, holidays: holiday_list, on_holiday: @on_holiday, closures: closed }
}

fn Form.repeat(self) -> Repeat {
  match @frequency {
    :daily => :daily
    :weekly => :weekly(@chosen_weekdays())
    :monthly => :monthly(@days_of_month())
    :yearly => :yearly(@month, @days_of_month())
  }
}

fn Form.days_of_month(self) -> DaysOfMonth {
  match @day_kind {
    :numbered => {
      number = days.parse_number(@day_number.trim())
      if number is some(day) and 1 <= day <= 31 { return :numbered(day) }
      fail Mistake { field: :day_number, message: "Type a day from 1 to 31." }
    }
    :weekdays => :weekdays(@chosen_positions(), @chosen_weekdays())
    :working_days => :working_days(@chosen_positions())
  }
}

// These two are put in order, so that the order of ticking makes no difference.
fn Form.chosen_weekdays(self) -> Weekdays {
  Weekdays.of(Weekday.all.filter(weekday => @weekdays.has(weekday)))
    else fail Mistake { field: :weekdays, message: "Tick at least one weekday." }
}

fn Form.chosen_positions(self) -> Positions {
  Positions.of(Position.all.filter(position => @positions.has(position)))
    else fail Mistake { field: :positions, message: "Tick at least one place in the month." }
}

pub const date_advice = "Type a date such as 9 Mar 2027 or 2027-03-09."

const holiday_advice = "Write holidays like this: 25 Dec, 26 Mar 2027, 25 Dec observed, "
  + "last Mon of May (or first to fourth), Easter, Easter-2 (up to 60 days either side)."

const closure_advice = "Write closures like this: 1 Jul to 31 Aug, 5 Apr 2027 to 16 Apr 2027."

fn read_date(field: Field, typed: Str) -> Day {
  days.parse(typed) else fail Mistake { field, message: date_advice }
}

fn read_count(field: Field, typed: Str) -> Int {
  claim if succeeds { result >= 1 }

  if days.parse_number(typed.trim()) is some(number) and number >= 1 { return number }
  fail Mistake { field, message: "Type a whole number, 1 or more." }
}
