// Keys, dates and rules that several modules' tests use.
import ./days { Day, Weekday }
import ./pattern { Interval, Pattern }
import ./rule { Rule }
import ./schedule { Schedule }
import ./series { Series }

pub const up = "\x1b[A"
pub const down = "\x1b[B"
pub const right = "\x1b[C"
pub const left = "\x1b[D"

pub fn on(typed: Str) -> Day { days.parse(typed) else panic("{typed} isn't a date") }

// Such as "9 Mar, 16 Mar".
pub fn listed(dates: [Day]) -> Text {
  dates.map(day => days.day_and_month_text(days.date(day).day, days.date(day).month)).join(", ")
}

// Every Tuesday from Friday 1 January 2027, with no end and no holidays.
pub fn tuesdays() -> Rule {
  Rule { pattern: weekly(:tuesday), ending: :never_ends, holidays: [], on_holiday: :skip }
}

pub fn weekly(weekday: Weekday, interval: Interval = 1) -> Pattern {
  Pattern { start: on("1 Jan 2027"), interval, repeat: :weekly([weekday]) }
}

// Meets on 5, 12, 19 and 26 January 2027.
pub fn four_tuesdays() -> Series {
  Series { title: "Chess club", schedule: Schedule.new(Rule { ..tuesdays(), ending: :after(4) }) }
}

pub fn all_dates(series: Series) -> Text { listed(series.dates(days.first_day, days.last_day)) }

pub fn january(day: Int) -> Day { on("{day} Jan 2027") }
