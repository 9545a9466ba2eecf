// Keys, dates and rules that several modules' tests use.
import ./days { Day, Weekday }
import ./pattern { Interval, Pattern }
import ./rule { Ending, OnHoliday, Revision, Rule }
import ./schedule { Schedule }
import ./series { Series }

pub const up = "\x1b[A"
pub const down = "\x1b[B"
pub const right = "\x1b[C"
pub const left = "\x1b[D"

pub const bank_holidays = "1 Jan observed, Easter-2, Easter+1, first Mon of May, last Mon of May, "
  + "last Mon of Aug, 25 Dec observed, 26 Dec observed"

pub const summer = "1 Jul to 31 Aug"
pub const summer_and_winter = "{summer}, 20 Dec to 5 Jan"

pub fn on(typed: Str) -> Day { days.parse(typed) else panic("{typed} isn't a date") }

// Such as "9 Mar, 16 Mar".
pub fn listed(dates: [Day]) -> Text {
  dates.map(day => days.day_and_month_text(days.date(day).day, days.date(day).month)).join(", ")
}

// Every Tuesday from Friday 1 January 2027, with no end and no holidays.
pub fn tuesdays() -> Rule {
  Rule { pattern: weekly(:tuesday), ending: :never_ends, holidays: [], on_holiday: :skip }
}

pub fn weekly(weekday: Weekday, interval: Interval = 1) -> Pattern {
  Pattern { start: on("1 Jan 2027"), interval, repeat: :weekly([weekday]) }
}

pub fn series_of(rule: Rule, title: Str = "Club") -> Series {
  Series { title, schedule: Schedule.new(rule) }
}

// Revises just the rules. Unlike a Change, this puts no break on record and asks nothing.
pub fn revised(series: Series, from: Day, revision: Revision) -> Series {
  Series { ..series, schedule: series.schedule.revised_from(from, revision) }
}

// Meets on 5, 12, 19 and 26 January 2027.
pub fn four_tuesdays() -> Series {
  series_of(Rule { ..tuesdays(), ending: :after(4) }, "Chess club")
}

// Every Wednesday from 6 January 2027, with the holidays that a new form has.
pub fn wednesdays(ending: Ending = :never_ends, on_holiday: OnHoliday = :skip) -> Series {
  pattern = Pattern { start: january(6), repeat: :weekly([:wednesday]) }
  series_of(Rule { pattern, ending, holidays: [:yearly(1, 1), :yearly(12, 25)], on_holiday })
}

// The 1st of the month from November 2027. Saturday 1 January 2028 is a holiday, between the
// working days of 31 December and 3 January.
pub fn firsts_of_months(
  on_holiday: OnHoliday,
  ending: Ending = :never_ends,
  interval: Interval = 1,
) -> Series {
  pattern = Pattern { start: on("1 Nov 2027"), interval, repeat: :monthly(:numbered(1)) }
  series_of(Rule { pattern, ending, holidays: [:yearly(1, 1), :yearly(12, 25)], on_holiday })
}

pub fn all_dates(series: Series) -> Text { listed(series.dates(days.first_day, days.last_day)) }

pub fn january(day: Int) -> Day { on("{day} Jan 2027") }

// Joins the lines, so that a sentence is found wherever it wraps.
pub fn unwrapped(screen: Str) -> Text { screen.words().list().join(" ") }
