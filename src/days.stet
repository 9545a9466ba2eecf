// Calendar days and months as plain numbers, and dates as people read and write them.
import time { Date }

// A count of days from 1 January 1970. The range is the years 0 to 9999.
pub type Day = time.DayNumber

pub const first_day: Day = -719_528
pub const last_day: Day = 2_932_896

// A count of months from January of the year 0.
pub type Month = Int where 0 <= it < 120_000

// A date with no year. They're ordered from January to December.
pub data DayOfYear { month: time.Month, day: time.Day }

pub DayOfYear is Ordered

pub table Weekday | title: Str  | is_weekend: Bool {
  monday          | "Monday"    | false
  tuesday         | "Tuesday"   | false
  wednesday       | "Wednesday" | false
  thursday        | "Thursday"  | false
  friday          | "Friday"    | false
  saturday        | "Saturday"  | true
  sunday          | "Sunday"    | true
}

// Day 0 was a Thursday, and weeks begin on Monday.
pub fn weekday(day: Day) -> Weekday { Weekday.all[(day + 3).floor_mod(7)] }

pub fn week_number(day: Day) -> Int { (day + 3).floor_div(7) }

pub fn date(day: Day) -> Date { Date.from_day_number(day) }

pub fn day_of_year(day: Day) -> DayOfYear {
  parts = date(day)
  DayOfYear { month: parts.month, day: parts.day }
}

pub fn month_of(day: Day) -> Month {
  parts = date(day)
  parts.year * 12 + parts.month - 1
}

pub fn month_start(month: Month) -> Day {
  Date { year: month / 12, month: month % 12 + 1, day: 1 }.day_number()
}

pub fn month_end(month: Month) -> Day {
  time.YearMonth { year: month / 12, month: month % 12 + 1 }.last_day().day_number()
}

// Such as "March 2027".
pub fn month_text(month: Month) -> Text { "{time.month_names[month % 12]} {month / 12}" }

// Such as "9 Mar".
pub fn day_and_month_text(day: time.Day, month: time.Month) -> Text {
  "{day} {time.month_names[month - 1].first_bytes(3)}"
}

// Such as "9 Mar 2027".
pub fn text(day: Day) -> Text {
  parts = date(day)
  "{day_and_month_text(parts.day, parts.month)} {parts.year.zero_pad(4)}"
}

// Such as "Tue 9 Mar 2027".
pub fn full_text(day: Day) -> Text { "{weekday(day).title.first_bytes(3)} {text(day)}" }

// Reads "9 Mar 2027", "9 march 2027" or "2027-03-09". The year needs all four digits, so that 27
// isn't taken for the first century.
pub fn parse(typed: Str) -> Day? {
  match typed.words().list() {
    [iso] => (try Date.parse(iso)).day_number()
    [day, month, year] if year.size == 4 => {
      (try date_in_year(try parse_number(year), month, day)).day_number()
    }
    else => none
  }
}

const leap_year = 2000

pub fn parse_day_of_year(day: Str, month: Str) -> DayOfYear? {
  day_of_year((try date_in_year(leap_year, month, day)).day_number())
}

// Returns the date in this year that the words name, as "Mar" and "9" do.
fn date_in_year(year: Int, month: Str, day: Str) -> Date? {
  Date.of(year, try parse_month(month), try parse_number(day))
}

pub fn parse_month(word: Str) -> time.Month? {
  index = try time.month_names.find_where(name => is_short_for(word, name))
  index + 1
}

pub fn parse_weekday(word: Str) -> Weekday? {
  Weekday.all.first_where(weekday => is_short_for(word, weekday.title))
}

fn is_short_for(word: Str, name: Str) -> Bool {
  word.size >= 3 and name.lower_ascii().starts_with(word.lower_ascii())
}

// Reads digits, with no sign.
pub fn parse_number(digits: Str) -> Int? { Int.of(try digits.parse_digits(10)) }
