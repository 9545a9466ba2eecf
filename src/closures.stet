// The ranges of days on which the club is closed.
import ./days { Day, DayOfYear }

// Both ends are included. A yearly range whose last day is before its first crosses New Year.
pub type Closure = yearly(first: DayOfYear, last: DayOfYear) | once(first: Day, last: Day)

pub fn is_closed(closures: [Closure], day: Day) -> Bool {
  closures.any(closure => closure.holds(day))
}

// Dates are compared and never built, so 29 February needs no care in a year without one.
pub fn Closure.holds(self, day: Day) -> Bool {
  match self {
    :once(first, last) => first <= day <= last
    :yearly(first, last) => {
      date = days.day_of_year(day)
      if first <= last { first <= date and date <= last } else { first <= date or date <= last }
    }
  }
}

// Such as "1 Jul to 31 Aug".
pub fn Closure.text(self) -> Text {
  match self {
    :once(first, last) => "{days.text(first)} to {days.text(last)}"
    :yearly(first, last) => "{days.day_and_month_text(first.day, first.month)} to "
      + days.day_and_month_text(last.day, last.month)
  }
}

// Writes the list as `parse` reads it.
pub fn text(closures: [Closure]) -> Text { closures.map(closure => closure.text()).join(", ") }

pub table Flaw | message: Str {
  not_a_range  | "isn't a range of dates"
  one_year     | "has a year on just one end"
  backwards    | "runs backwards"
}

pub data Unreadable { entry: Text, flaw: Flaw }

// Reads a list such as "1 Jul to 31 Aug, 5 Apr 2027 to 16 Apr 2027".
pub fn parse(typed: Str) -> List<Closure> {
  var closures = List<Closure>()
  for entry in typed.split(',') {
    if entry.is_blank() { continue }
    closure = parse_one(entry) catch flaw { fail Unreadable { entry: entry.trim(), flaw } }
    closures.push_unique(closure)
  }

  closures
}

type End = yearly(DayOfYear) | dated(Day)

fn parse_one(entry: Str) -> Closure {
  words = entry.words().list()
  at = words.find_where(word => word.equals_no_case_ascii("to")) else fail Flaw.not_a_range
  match (parse_end(words[..at]), parse_end(words[at + 1..])) {
    (:yearly(first), :yearly(last)) => :yearly(first, last)
    (:dated(first), :dated(last)) if first <= last => :once(first, last)
    (:dated(_), :dated(_)) => fail Flaw.backwards
    else => fail Flaw.one_year
  }
}

fn parse_end(words: [Str]) -> End {
  match words {
    [day, month] => :yearly(days.parse_day_of_year(day, month) else fail Flaw.not_a_range)
    else => :dated(days.parse(words.join(" ")) else fail Flaw.not_a_range)
  }
}
