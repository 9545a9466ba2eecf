import ./helpers { four_tuesdays, january, revised, series_of, tuesdays, weekly }
import ./pattern { Pattern }
import ./rule { Revision, Rule }

const january_2027: Month = 2027 * 12

fn drawn(page: Page, size: (Int, Int), cursor: Day? = none) -> Frame {
  var session = ui.Session.new(size)
  session.render((edit provider) => with ui.View = edit provider { show(page, january(1), cursor) })
}

test "meetings, exceptions and holidays are marked" {
  var series = four_tuesdays()
  series.schedule =
    series.schedule.revised_from(days.first_day, Revision { added_holidays: [:yearly(1, 1)] })
  series.move(january(12), january(14))
  frame = drawn(marked(months_from(january_2027, 2), series), (44, 8), january(14))
  expect ui.highlighted_text(frame).trim() == "14>"
  expect frame.text().trim_end().lines() == [
    "    January 2027           February 2027",
    "Mo Tu We Th Fr Sa Su   Mo Tu We Th Fr Sa Su",
    "             1~ 2  3    1  2  3  4  5  6  7",
    " 4  5* 6  7  8  9 10    8  9 10 11 12 13 14",
    "11 12x13 14>15 16 17   15 16 17 18 19 20 21",
    "18 19*20 21 22 23 24   22 23 24 25 26 27 28",
    "25 26*27 28 29 30 31",
  ]
}

test "closed days are marked, but any other mark comes first" {
  var before = four_tuesdays()
  before.move(january(12), january(14))
  revision = Revision {
    added_holidays: [:yearly(1, 15)],
    added_closures: [:once(january(11), january(20))],
  }

  series = revised(before, days.first_day, revision)
  expect drawn(marked([january_2027], series, before), (21, 8))
    .text()
    .contains("11#12x13#14>15~16#17#\n18#19-20#21 22")
}

test "a preview marks the dates that a change adds and removes" {
  var series = four_tuesdays()
  series.schedule = series.schedule.revised_from(january(20), Revision { pattern: weekly(:monday) })
  page = marked([january_2027], series, four_tuesdays())
  expect drawn(page, (21, 8)).text().contains("18 19*20 21 22 23 24\n25+26-27")
}

test "empty months are left out until the meetings run out" {
  pattern = Pattern { start: january(1), repeat: :yearly(3, :numbered(9)) }
  series = series_of(Rule { ..tuesdays(), pattern, ending: :after(2) })

  expect months_with_meetings(series, series, january_2027, 3).map(month => days.month_text(month))
    == ["March 2027", "March 2028", "April 2028"]
}

test "a month that a change empties isn't left out" {
  pattern = Pattern { start: january(1), interval: 3, repeat: :monthly(:numbered(9)) }
  quarterly = series_of(Rule { ..tuesdays(), pattern })
  revision = Revision { pattern: Pattern { ..pattern, interval: 5 } }
  changed = revised(quarterly, january(1), revision)
  expect months_with_meetings(changed, quarterly, january_2027, 4)
      .map(month => days.month_text(month))
    == ["January 2027", "April 2027", "June 2027", "July 2027"]
}

test "the months stop where the calendar does" {
  series = series_of(tuesdays())
  expect months_with_meetings(series, series, 119_999, 4) == [119_999]
  expect months_from(119_998, 4) == [119_998, 119_999]
}
