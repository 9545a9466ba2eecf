// Restates rules and exceptions in plain English.
import time
import ./crossings { Crossing }
import ./days { Day }
import ./holidays { is_holiday }
import ./pattern { DaysOfMonth, Pattern, Positions, Weekdays }
import ./proposal { Proposal }
import ./rule { Ending, Rule }
import ./schedule { Part, Schedule }
import ./series { Exception, Series, horizon }

// Returns a paragraph for each part of the schedule, beginning with the one that governs `from`.
// A later break needs none, since the dates on either side of it show it.
pub fn describe(schedule: Schedule, from: Day) -> List<Text> {
  var paragraphs = List<Text>()
  for at in schedule.index_on(from)..schedule.parts.size {
    part = schedule.parts[at]
    if part.record.by_days and part.from > from { continue }
    first = max(part.from, part.rule.pattern.start)
    last = if schedule.parts.get(at + 1) is some(next) { Day(next.from - 1) } else { none }
    if part.record.by_days
        or part.rule.ending.has_passed(first, 0)
        or (last is some(day) and day < first) {
      paragraphs.push(no_meetings_text(part.from, last))
    } else {
      span = span_text(part.rule.pattern, first) + stop_text(part, at == 0, last)
      caveats = holiday_text(part.rule) + closures_text(part.rule)
      paragraphs.push("{pattern_text(part.rule.pattern)}, {span}. {caveats}")
    }
  }

  paragraphs
}

// `last` is the day before the next part begins.
fn no_meetings_text(from: Day, last: Day?) -> Text {
  match (from == days.first_day, last) {
    (true, none) => "No meetings."
    (true, some(day)) => "No meetings before {days.text(day + 1)}."
    (false, none) => "No meetings from {days.text(from)}."
    (false, some(day)) => "No meetings from {days.text(from)} until {days.text(day)}."
  }
}

fn pattern_text(pattern: Pattern) -> Text {
  interval = pattern.interval
  match pattern.repeat {
    :daily if interval == 1 => "Every day"
    :daily => "Every {interval} days"
    :weekly(weekdays) if interval == 1 => "Every {weekdays_text(weekdays)}"
    :weekly(weekdays) => "Every {interval} weeks on {weekdays_text(weekdays)}"
    :monthly(chosen) => {
      months = if interval == 1 { "each month" } else { "every {ordinal(interval)} month" }
      "The {days_text(chosen)} of {months}{short_month_text(chosen, 28)}"
    }
    :yearly(month, chosen) => {
      years = if interval == 1 { "each year" } else { "every {interval} years" }
      caveat = short_month_text(chosen, time.days_in_month(common_year, month))
      "The {days_text(chosen)} of {time.month_names[month - 1]} {years}{caveat}"
    }
  }
}

const common_year = 2027

fn days_text(chosen: DaysOfMonth) -> Text {
  match chosen {
    :numbered(31) => "last day"
    :numbered(number) => ordinal(number)
    :weekdays(positions, weekdays) => "{positions_text(positions)} {weekdays_text(weekdays)}"
    :working_days(positions) => "{positions_text(positions)} working day"
  }
}

fn short_month_text(chosen: DaysOfMonth, shortest_month: Int) -> Str {
  if chosen is :numbered(number) and shortest_month < number < 31 {
    " (or the last day of a shorter month)"
  } else {
    ""
  }
}

fn span_text(pattern: Pattern, first: Day) -> Text {
  if pattern.interval == 1 or first == pattern.start { return "from {days.text(first)}" }
  "from {days.text(first)} (counting from {days.text(pattern.start)})"
}

// A part stops at its ending, or where its break begins.
fn stop_text(part: Part, is_first_part: Bool, last: Day?) -> Text {
  count = part.record.by_count else return ending_text(part.rule.ending, is_first_part, last)
  match part.rule.ending {
    :never_ends => ending_text(:after(count), is_first_part, last)
    :on(end) => ending_text(:after(count), is_first_part, min(end, last else end))
    :after(total) => ending_text(:after(min(count, total)), is_first_part, last)
  }
}

// `last` is the day before the next part begins.
fn ending_text(ending: Ending, is_first_part: Bool, last: Day?) -> Text {
  match (ending, last) {
    (:never_ends, none) => ", with no end"
    (:never_ends, some(day)) | (:on(day), none) => " until {days.text(day)}"
    (:on(end), some(day)) => " until {days.text(min(end, day))}"
    (:after(count), none) if is_first_part =>
      ", for {count.with_noun("meeting", "meetings")} in all"
    (:after(count), none) => " until the {ordinal(count)} meeting of the series"
    (:after(count), some(day)) => " until {days.text(day)} or the {ordinal(count)} meeting"
  }
}

fn holiday_text(rule: Rule) -> Str {
  if rule.pattern.repeat.is_by_working_day() { return "Weekends and holidays aren't working days." }

  match rule.on_holiday {
    :meet => "Holidays make no difference."
    :skip => "A meeting on a holiday is skipped."
    :earlier => "A meeting on a holiday goes to the working day before."
    :later => "A meeting on a holiday goes to the working day after."
  }
}

fn closures_text(rule: Rule) -> Text {
  if rule.closures.is_empty() { return "" }
  " Closed {list_text(rule.closures.map(closure => closure.text()))}."
}

// It's a warning if there's no meeting to speak of.
pub data Outlook { text: Text, is_warning: Bool = false }

// Says how many meetings there are, or if the end is out of sight, when the next one is.
pub fn outlook(series: Series, today: Day) -> Outlook {
  if not series.schedule.has_ended_by(horizon(today)) {
    next = series.coming(today, 1).first()
      else return Outlook { text: "No meeting is in sight.", is_warning: true }
    return Outlook { text: "The next meeting is on {days.full_text(next)}." }
  }

  match series.dates(days.first_day, days.last_day) {
    [] => Outlook { text: "That gives no meetings.", is_warning: true }
    [only] => Outlook { text: "That's one meeting, on {days.full_text(only)}." }
    dates => Outlook {
      text: "That's {dates.size.with_commas()} meetings, from {days.full_text(dates[0])} "
        + "to {days.full_text(dates[dates.size - 1])}.",
    }
  }
}

// Says why a day's meeting isn't on its usual day, or nothing if it is.
pub fn meeting_note(series: Series, day: Day) -> Text {
  rule = series.schedule.rule_on(day)
  holiday = match series.kind_on(day) {
    :extra => return "Extra meeting"
    :moved(origin) => return "Moved from {days.full_text(origin)}"
    // A month's nth working day is its usual day, wherever the holidays put it.
    _ if rule.pattern.repeat.is_by_working_day() => return ""
    :kept_shift(due) => due
    :planned => rule.replaced_holiday(day) else return ""
  }

  "In place of the holiday on {days.full_text(holiday)}"
}

// Says what happens on this day, in words that fit on one line.
pub fn day_text(series: Series, day: Day) -> Text {
  events = events_text(series, day)
  if not series.schedule.rule_on(day).is_closed(day) { return events }
  if events == days.full_text(day) { "{events}: closed." } else { "A closed day. {events}" }
}

fn events_text(series: Series, day: Day) -> Text {
  date = days.full_text(day)
  if series.has_meeting_on(day) {
    note = meeting_note(series, day)
    return if note.is_empty() { "{date}: a meeting." } else { "{date}: a meeting. {note}." }
  }

  if series.exception_on(day) is some(exception) { return exception_text(exception) }
  if is_holiday(series.schedule.rule_on(day).holidays, day) { "{date}: a holiday." } else { date }
}

// Such as "The meeting of Tue 9 Mar 2027 was cancelled."
pub fn exception_text(exception: Exception) -> Text {
  fate = if exception.held is some(held) { "moved to {days.full_text(held)}" } else { "cancelled" }
  "The meeting of {days.full_text(exception.planned)} was {fate}."
}

// Lists what the user should know before saving this change.
pub fn cautions(proposal: Proposal) -> List<Text> {
  change = proposal.change
  var sentences = List<Text>()
  if change.first_replaced_pattern() is some(day) {
    sentences.push("This replaces the other pattern that begins on {days.text(day)}.")
  }

  extras = change.questions.count(question => question is :closed_extra(_))
  shifted = change.questions.count(question => question is :shifted(_))
  misfits = change.questions.size - extras - shifted
  asked = [(shifted, "shifted"), (misfits, "moved or cancelled"), (extras, "extra")]
    .filter(((count, _)) => count > 0)
    .map(((count, kind)) => count.with_noun("{kind} meeting", "{kind} meetings"))
  if not asked.is_empty() {
    sentences.push("You'll be asked about {list_text(asked)} that won't fit.")
  }

  sentences.append(crossings_text(proposal.page()))
  left = proposal.later_count()
  if left > 0 { sentences.push("Enter shows {left} more before it saves.") }
  sentences
}

// Such as "The meeting due on Sat 1 Jan 2028 would be lost." Neighbors that fare alike share a
// sentence.
pub fn crossings_text(found: [Crossing]) -> List<Text> {
  found.chunks_by(crossing => (crossing.fate, crossing.is_avoidable)).map(alike => {
    noun = if alike.size == 1 { "meeting" } else { "meetings" }
    fate = match alike[0].fate {
      :lost => "lost"
      :added(day) => "added, on {days.full_text(day)}"
      :doubled(held) if held.size == 2 => "held twice, on both {dates_text(held)}"
      :doubled(held) => "held {held.size} times, on {dates_text(held)}"
    }

    advice = if alike[0].is_avoidable { " To avoid that, edit from an earlier date." } else { "" }
    "The {noun} due on {dates_text(alike.map(crossing => crossing.due))} would be {fate}.{advice}"
  })
}

fn dates_text(dates: [Day]) -> Text { list_text(dates.map(day => days.full_text(day))) }

fn weekdays_text(weekdays: Weekdays) -> Text { list_text(weekdays.map(weekday => weekday.title)) }

fn positions_text(positions: Positions) -> Text {
  list_text(positions.map(position => position.name))
}

// Such as "a, b and c".
fn list_text(words: [Text]) -> Text {
  require words.size > 0

  last = words.size - 1
  if last == 0 { words[0] } else { "{words[..last].join(", ")} and {words[last]}" }
}

fn ordinal(number: Int) -> Text {
  suffix = match number % 10 {
    _ if 11 <= number % 100 <= 13 => "th"
    1 => "st"
    2 => "nd"
    3 => "rd"
    else => "th"
  }

  "{number}{suffix}"
}
