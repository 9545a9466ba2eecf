// Holidays, and the working days that they leave.
import time { Date }
import ./days { Day, Weekday }

pub type Holiday =
  | yearly(month: time.Month, day: time.Day)
  | once(Day)
  | by_weekday(Week, Weekday, time.Month)
  | easter(EasterOffset)
  // At a weekend, this also gives the next Monday to Friday that isn't already a holiday.
  | observed(month: time.Month, day: time.Day)

pub type Week = first | second | third | fourth | last

// In days after Easter Sunday.
pub type EasterOffset = Int where -60 <= it <= 60

pub fn is_holiday(holidays: [Holiday], day: Day) -> Bool {
  date = days.date(day)
  var may_be_extra = false
  for holiday in holidays {
    if holiday.is_on(day, date) { return true }
    if holiday is :observed(month, number) and may_reach(month, number, date, holidays.size) {
      may_be_extra = true
    }
  }

  may_be_extra and is_extra_day(holidays, day)
}

// This leaves out the extra days.
fn is_listed(holidays: [Holiday], day: Day) -> Bool {
  date = days.date(day)
  holidays.any(holiday => holiday.is_on(day, date))
}

inline fn Holiday.is_on(self, day: Day, date: Date) -> Bool {
  match self {
    :yearly(month, number) | :observed(month, number) => date.month == month and date.day == number
    :once(only) => day == only
    :by_weekday(week, weekday, month) =>
      date.month == month and days.weekday(day) == weekday and week.holds(date)
    :easter(offset) => Day.of(day - offset) is some(sunday)
      and days.weekday(sunday) is :sunday
      and sunday == easter_sunday(date.year)
  }
}

// A quick test that saves most days the search for an extra day. Each entry puts one off by a
// weekday at most, and taking every month as 31 days adds a week at most.
fn may_reach(month: time.Month, number: time.Day, date: Date, entries: Size) -> Bool {
  (31 * (date.month - month) + date.day - number).floor_mod(12 * 31) <= 2 * entries + 7
}

// Observed dates at weekends queue for the weekdays that aren't listed. So one of those is taken
// if, since some earlier day, there have been more such dates than there were weekdays to take.
fn is_extra_day(holidays: [Holiday], day: Day) -> Bool {
  if days.weekday(day).is_weekend { return false }
  most = most_served(holidays)

  // This many dates have to be in the queue as `earlier` begins, for one of them to reach `day`.
  var needed = 1, earlier = day
  while 0 < needed <= most and earlier > days.first_day {
    earlier -= 1
    if days.weekday(earlier).is_weekend {
      date = days.date(earlier)
      if holidays.has(:observed(date.month, date.day)) { needed -= 1 }
    } else if not is_listed(holidays, earlier) {
      needed += 1
    }
  }

  needed == 0
}

// No entry comes twice within 50 weeks, not even Easter.
const weekdays_in_50_weeks = 250

// Returns the most that the queue can shrink by, which is how far it has to be traced back.
// An entry can be in it twice only if 50 weeks went by with no working day. It takes dated
// entries to fill the weekdays that the others spare.
fn most_served(holidays: [Holiday]) -> Int {
  dated = holidays.count(it => it is :once(_))
  spare = weekdays_in_50_weeks - (holidays.size - dated)

  // With none to spare, the queue may grow year on year, and never empty. But over any run of years
  // each date has its share of weekends to within three, so it can't shrink by more than this.
  if spare <= 0 { return 3 * 366 + holidays.size }
  holidays.count(it => it is :observed(_, _)) * (1 + dated / spare)
}

fn Week.holds(self, date: Date) -> Bool {
  if self is :last {
    return date.day + 7 > time.days_in_month(date.year, date.month)
  }

  (date.day - 1) / 7 == Int(self)
}

// Western Easter, by Lichtenberg's form of Gauss's rule. Its days are counted from 1 March.
fn easter_sunday(year: time.Year) -> Int {
  (century, golden) = (year / 100, year % 19)
  dropped_leap_days = (3 * century + 3) / 4
  moon = (19 * golden + 15 + dropped_leap_days - (8 * century + 13) / 25) % 30
  full_moon = 21 + moon - (moon + golden / 11) / 29
  first_sunday = 7 - (year + year / 4 + 2 - dropped_leap_days) % 7
  sunday = full_moon + 7 - (full_moon - first_sunday) % 7
  Date { year, month: 3, day: 1 }.day_number() + sunday - 1
}

pub fn is_working_day(holidays: [Holiday], day: Day) -> Bool {
  not days.weekday(day).is_weekend and not is_holiday(holidays, day)
}

// Writes the list as `parse` reads it.
pub fn text(holidays: [Holiday]) -> Text {
  holidays
    .map(holiday => match holiday {
      :yearly(month, day) => days.day_and_month_text(day, month)
      :once(day) => days.text(day)
      :by_weekday(week, weekday, month) => "{week.name} {weekday.title.first_bytes(3)} of "
        + time.month_names[month - 1].first_bytes(3)
      :observed(month, day) => "{days.day_and_month_text(day, month)} observed"
      :easter(0) => "Easter"
      :easter(offset) => if offset > 0 { "Easter+{offset}" } else { "Easter{offset}" }
    })
    .join(", ")
}

pub data Unreadable { entry: Text }

// Reads a list such as "25 Dec, 26 Mar 2027, last Mon of May, Easter+1", in which an entry with no
// year comes every year.
pub fn parse(typed: Str) -> List<Holiday> {
  var holidays = List<Holiday>()
  for entry in typed.split(',') {
    if entry.is_blank() { continue }
    holidays.push_unique(parse_one(entry) else fail Unreadable { entry: entry.trim() })
  }

  holidays
}

fn parse_one(entry: Str) -> Holiday? {
  lower = entry.trim().lower_ascii()
  if lower.strip_prefix("easter") is some(rest) { return :easter(try parse_offset(rest.trim())) }
  match lower.words().list() {
    [day, month] => {
      date = try days.parse_day_of_year(day, month)
      :yearly(date.month, date.day)
    }
    [day, month, "observed"] => {
      date = try days.parse_day_of_year(day, month)
      :observed(date.month, date.day)
    }
    [week, weekday, "of", month] => :by_weekday(
      try Week.from_name(week),
      try days.parse_weekday(weekday),
      try days.parse_month(month),
    )
    else => :once(try days.parse(entry))
  }
}

fn parse_offset(typed: Str) -> EasterOffset? {
  if typed.is_empty() { return 0 }
  digits = try (typed.strip_prefix("+") else typed.strip_prefix("-"))
  distance = try days.parse_number(digits.trim())
  EasterOffset.of(if typed.starts_with("-") { -distance } else { distance })
}
