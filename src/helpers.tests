// Keys, dates and rules that several modules' tests use.
import ./days { Day, Weekday }
import ./pattern { Interval, Pattern }
import ./rule { Ending, OnHoliday, Revision, Rule }
import ./schedule { Schedule }
import ./series { Series }

pub const up = "\x1b[A"
pub const down = "\x1b[B"
pub const right = "\x1b[C"
pub const left = "\x1b[D"

pub const bank_holidays = "1 Jan observed, Easter-2, Easter+1, first Mon of May, last Mon of May, "
  + "last Mon of Aug, 25 Dec observed, 26 Dec observed"

pub const summer = "1 Jul to 31 Aug"
pub const summer_and_winter = "{summer}, 20 Dec to 5 Jan"

pub fn on(typed: Str) -> Day { days.parse(typed) else panic("{typed} isn't a date") }

// Such as "9 Mar, 16 Mar".
pub fn listed(dates: [Day]) -> Text {
  dates.map(day => days.day_and_month_text(days.date(day).day, days.date(day).month)).join(", ")
}

// Every Tuesday from Friday 1 January 2027, with no end and no holidays.
pub fn tuesdays() -> Rule {
  Rule { pattern: weekly(:tuesday), ending: :never_ends, holidays: [], on_holiday: :skip }
}

pub fn weekly(weekday: Weekday, interval: Interval = 1) -> Pattern {
  Pattern { start: on("1 Jan 2027"), interval, repeat: :weekly([weekday]) }
}

// Meets on 5, 12, 19 and 26 January 2027.
pub fn four_tuesdays() -> Series {
  Series { title: "Chess club", schedule: Schedule.new(Rule { ..tuesdays(), ending: :after(4) }) }
}

// Every Wednesday from 6 January 2027, with the holidays that a new form has.
pub fn wednesdays(ending: Ending = :never_ends, on_holiday: OnHoliday = :skip) -> Series {
  pattern = Pattern { start: january(6), repeat: :weekly([:wednesday]) }
  rule = Rule { pattern, ending, holidays: [:yearly(1, 1), :yearly(12, 25)], on_holiday }
  Series { title: "Chess club", schedule: Schedule.new(rule) }
}

// Those Wednesdays until 30 June, and again from 1 September until 15 December.
pub fn with_summer_break() -> Series {
  resumption = Revision { ending: :on(on("15 Dec 2027")) }
  spring = wednesdays(:on(on("30 Jun 2027")))
  Series { ..spring, schedule: spring.schedule.revised_from(on("1 Sep 2027"), resumption) }
}

pub fn all_dates(series: Series) -> Text { listed(series.dates(days.first_day, days.last_day)) }

pub fn january(day: Int) -> Day { on("{day} Jan 2027") }
