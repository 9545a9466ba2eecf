// Holidays, and the working days that they leave.
import time
import ./days { Day }

pub type Holiday = yearly(month: time.Month, day: time.Day) | once(Day)

pub fn is_holiday(holidays: [Holiday], day: Day) -> Bool {
  date = days.date(day)
  holidays.has(:once(day)) or holidays.has(:yearly(date.month, date.day))
}

pub fn is_working_day(holidays: [Holiday], day: Day) -> Bool {
  not days.weekday(day).is_weekend and not is_holiday(holidays, day)
}

// Writes the list as `parse` reads it.
pub fn text(holidays: [Holiday]) -> Text {
  holidays
    .map(holiday => match holiday {
      :yearly(month, day) => days.day_and_month_text(day, month)
      :once(day) => days.text(day)
    })
    .join(", ")
}

pub data Unreadable { entry: Text }

// Reads a list such as "25 Dec, 26 Mar 2027", in which a date with no year comes every year.
pub fn parse(typed: Str) -> List<Holiday> {
  var holidays = List<Holiday>()
  for entry in typed.split(',') {
    if entry.is_blank() { continue }
    holidays.push_unique(parse_one(entry) else fail Unreadable { entry: entry.trim() })
  }

  holidays
}

const leap_year = 2000

fn parse_one(entry: Str) -> Holiday? {
  [day, month] = entry.words().list() else return :once(try days.parse(entry))
  date = try days.date_in_year(leap_year, month, day)
  :yearly(date.month, date.day)
}
