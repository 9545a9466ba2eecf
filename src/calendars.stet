// Small calendars of a month each, with a series' dates marked on them.
import extra/term_ui as ui
import extra/tui { Frame, Run, Style }
import ./days { Day, Month, Weekday }
import ./holidays { is_holiday }
import ./series { Series, is_held }

// Each mark has a symbol as well as a color, so that it shows on any terminal.
pub table Mark | symbol: Str | meaning: Str | style: Style {
  meeting      | "*"         | "meeting"    | Style { color: :green, bold: true }
  moved_here   | ">"         | "moved here" | Style { color: :cyan, bold: true }
  vacated      | "x"         | "off"        | Style { color: :red }
  holiday      | "~"         | "holiday"    | Style { color: :magenta }
  closed       | "#"         | "closed"     | Style { color: :blue }
  added        | "+"         | "new"        | Style { color: :yellow, bold: true }
  removed      | "-"         | "gone"       | Style { color: :red, strike: true }
}

// A month has a title, the weekdays and up to six weeks. A day is two digits and a mark.
const day_width = 3
const month_width = 7 * day_width
const month_height = 8
const month_gap = 2

pub data Page { months: List<Month>, marks: Map<Day, Mark> = Map() }

// Returns how many months fit in this space, or one if none does.
pub fn capacity(columns: Size, rows: Size) -> Size { across(columns) * max(rows / month_height, 1) }

fn across(columns: Size) -> Size { max((columns + month_gap) / (month_width + month_gap), 1) }

// Lists `count` months from `first`, or as many as the calendar has left.
pub fn months_from(first: Month, count: Size) -> List<Month> {
  List.filled_by(count, offset => first + offset).filter_map(month => Month.of(month))
}

// Lists `count` months. Until the meetings run out, it leaves out those that have none in either
// version of the series.
pub fn months_with_meetings(
  series: Series,
  before: Series,
  first: Month,
  count: Size,
) -> List<Month> {
  var months = (busy_months(series, first, count) + busy_months(before, first, count)).sorted()
  months.dedup()
  months.truncate(count)
  last = months.last() else return months_from(first, count)
  next = Month.of(last + 1) else return months
  months + months_from(next, Size(count - months.size))
}

// Lists the first `count` months that have a meeting, or as many as are in sight.
fn busy_months(series: Series, first: Month, count: Size) -> List<Month> {
  var months = List<Month>(), next = first
  while months.size < count and series.coming(days.month_start(next), 1) is [day] {
    months.push(days.month_of(day))
    next = Month.of(days.month_of(day) + 1) else break
  }

  months
}

// Whether a day's mark, or its lack of one, tells the truth about its meeting.
pub spec fn is_true_mark(mark: Mark?, day: Day, series: Series, before: Series?) -> Bool {
  (is_now, was) = (is_held(series, day), is_held(before else series, day))
  (mark is some(:meeting | :moved_here)) == (is_now and was)
    and (mark is some(:added)) == (is_now and not was)
    and (mark is some(:removed)) == (was and not is_now)
}

// Marks the series on these months, and how it differs from `before`.
pub fn marked(take months: List<Month>, series: Series, before: Series? = none) -> Page {
  claim result.months == months
  claim every day, mark in result.marks { is_true_mark(mark, day, series, before) }
  claim every month in months {
    every day in days.month_start(month)..=days.month_end(month) {
      is_true_mark(result.marks.get(day), day, series, before)
    }
  }

  first = months.map(month => days.month_start(month)).min() else return Page { months }
  last = months.map(month => days.month_end(month)).max() else first
  held = Set.of(series.dates(first, last))
  was_held = if before is some(earlier) { Set.of(earlier.dates(first, last)) } else { copy held }

  var marks = Map<Day, Mark>()
  for at, month in months {
    invariant every other, mark in marks { is_true_mark(mark, other, series, before) }
    invariant every done in months[..at] {
      every other in days.month_start(done)..=days.month_end(done) {
        marks.has(other) or is_true_mark(none, other, series, before)
      }
    }

    for day in days.month_start(month)..days.month_end(month) + 1 {
      invariant every other, mark in marks { is_true_mark(mark, other, series, before) }
      invariant every done in months[..at] {
        every other in days.month_start(done)..=days.month_end(done) {
          marks.has(other) or is_true_mark(none, other, series, before)
        }
      }

      invariant every other in days.month_start(month)..day {
        marks.has(other) or is_true_mark(none, other, series, before)
      }

      prove first <= day <= last
      if mark_on(series, day, held.has(day), was_held.has(day)) is some(mark) { marks[day] = mark }
    }
  }

  Page { months, marks }
}

fn mark_on(series: Series, day: Day, has_meeting: Bool, had_meeting: Bool) -> Mark? {
  if has_meeting != had_meeting {
    return if has_meeting { :added } else { :removed }
  }

  if has_meeting {
    return if series.moved.has(day) { :moved_here } else { :meeting }
  }

  if series.vacated.has(day) { return :vacated }
  rule = series.schedule.rule_on(day)
  if is_holiday(rule.holidays, day) { return :holiday }
  if rule.is_closed(day) { :closed } else { none }
}

// Draws the months in the room that there is. Today is underlined.
pub fn show(page: Page, today: Day, cursor: Day? = none) {
  ui.canvas((edit frame) => {
    per_row = across(frame.columns)
    for at, month in page.months {
      corner = (at % per_row * (month_width + month_gap), at / per_row * month_height)
      draw_month(edit frame, corner, month, page.marks, today, cursor)
    }
  })
}

fn draw_month(
  edit frame: Frame,
  corner: (Int, Int),
  month: Month,
  marks: Map<Day, Mark>,
  today: Day,
  cursor: Day?,
) {
  (left, top) = corner
  title = days.month_text(month)
  frame.put(left + (month_width - title.size) / 2, top, title, Style { bold: true })
  for column, weekday in Weekday.all {
    frame.put(left + column * day_width, top + 1, weekday.title.first_bytes(2), Style { dim: true })
  }

  first = days.month_start(month)
  for day in first..=days.month_end(month) {
    column = left + Int(days.weekday(day)) * day_width
    row = top + 2 + days.week_number(day) - days.week_number(first)
    mark = marks.get(day)
    style = Style { ..mark?.style else Style {}, underline: day == today, reverse: day == cursor }
    frame.put(column, row, "{day - first + 1}".pad_start(2) + (mark?.symbol else " "), style)
    if day == cursor { frame.cursor = (column + 1, row) }
  }
}

pub fn legend(marks: [Mark]) {
  ui.styled_text(marks.flat_map(mark => [
    Run { text: mark.symbol, style: mark.style },
    Run { text: "\u{a0}{mark.meaning}  ", style: Style { dim: true } },
  ]))
}
