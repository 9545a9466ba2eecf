// Lets tests write dates as text.
import ./days { Day }

pub fn on(typed: Str) -> Day { days.parse(typed) else panic("{typed} isn't a date") }

// Such as "9 Mar, 16 Mar".
pub fn listed(dates: [Day]) -> Text {
  dates.map(day => days.day_and_month_text(days.date(day).day, days.date(day).month)).join(", ")
}
