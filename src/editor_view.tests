// These tests type into a new form on Wednesday 6 January 2027.
import system { FakeDisk }
import ./helpers { bank_holidays, down, on, right, summer_and_winter, unwrapped, up }
import ./store
import ./user { User, enter, page_down, page_up, saved, saved_dates }

with Fs, Disk, FileInfo, FileControl = FakeDisk.new()

fn User.set_last_working_day(edit self) {
  @fill(:title, "Committee")
  @choose(:frequency, "monthly")
  @choose(:day_kind, "a working day")
  @tick_positions([:last])
}

test "the last working day of each month is restated and marked" {
  var user = User.new()
  user.set_last_working_day()
  screen = user.screen()
  expect screen.contains("The last working day of each month, from 6 Jan 2027, with no end.")
  expect screen.contains("1  2  3  4  5 [last]")
  expect screen.contains("The next meeting is on Fri 29 Jan 2027.")
  expect ["29*", "26*", "31*", "30*"].all(mark => screen.contains(mark))
}

test "Enter submits the series from any field" {
  var user = User.new()
  user.set_last_working_day()
  user.end_after(3)
  user.focus(each(:count, :ending_kind, :holidays))
  user.save()
  expect saved().title == "Committee" and saved_dates() == "29 Jan, 26 Feb, 31 Mar"
}

test "Down and Up go through the fields in order, and round at either end" {
  var user = User.new()
  fields: List<Field> = [
    :title,
    :start,
    :frequency,
    :interval,
    :weekdays,
    :ending_kind,
    :holidays,
    :on_holiday,
    :closures,
  ]
  for field in fields[1..] + [Field.title] { expect user.press(down).contains("›{field.label}") }
  for field in fields.reversed() { expect user.press(up).contains("›{field.label}") }
}

test "each choice about holidays is named, restated and applied alike" {
  (presses, label, sentence, dates) = each(
    (0, "skip the meeting", "is skipped.", "6 Jan, 20 Jan"),
    (1, "workday before", "goes to the working day before.", "6 Jan, 12 Jan"),
    (2, "workday after", "goes to the working day after.", "6 Jan, 14 Jan"),
    (3, "meet anyway", "Holidays make no difference.", "6 Jan, 13 Jan"),
  )
  var user = User.new()
  user.end_after(2)
  user.fill(:holidays, "13 Jan")
  user.focus(:on_holiday)
  screen = user.press(right.repeat(presses))
  expect screen.contains(label) and unwrapped(screen).contains(sentence)
  user.save()
  expect saved_dates() == dates
}

test "a yearly meeting is in the month that's chosen" {
  var user = User.new()
  user.choose(:frequency, "yearly")
  user.fill(:interval, "2")
  user.choose(:month, "February")
  user.choose(:day_kind, "a day by number")
  user.fill(:day_number, "29")
  screen = user.screen()
  expect screen.contains("‹ February ›") and screen.contains("The 29th of February every 2 years")
  expect screen.contains("The next meeting is on Sun 28 Feb 2027.")
    and screen.contains("February 2029")
}

test "a mistake is explained, and Enter goes to it" {
  var user = User.new()
  user.paste(:start, "x")
  user.focus(:interval)
  expect user.press(enter).contains("Starts: Type a date such as")
  expect user.session.focused_name() == "start" and store.load("club.json") is none
}

test "a series can't end before it starts" {
  var user = User.new()
  user.end_on("1 Jan 2027")
  expect user.screen().contains("is before the start")
}

test "the page keys show later and earlier months" {
  var user = User.new()
  expect user.press(page_down).contains("August 2027")
  expect user.press(page_up).contains("January 2027")
  expect user.press(page_up).contains("September 2026")
}

test "on a short screen, the fields scroll to the one with the focus" {
  var user = User.new((80, 15))
  expect not user.screen().contains("On those")
  user.focus(:on_holiday)
  expect user.screen().contains("›On those")
}

test "a mistake in a list names the field and the entry, shows how to write it and isn't saved" {
  (field, label, entry, example) = each(
    (
      Field.holidays,
      "Holidays",
      each("Easter+61", "fifth Mon of May", "25 Dec 2027 observed"),
      "25 Dec observed, last Mon of May",
    ),
    (
      Field.closures,
      "Closed",
      each("1 Jul", "1 Jul to 31 Aug 2027", "16 Apr 2027 to 5 Apr 2027", "1 Jun to 31 Jun"),
      "1 Jul to 31 Aug, 5 Apr 2027 to 16 Apr 2027",
    ),
  )
  var user = User.new()
  user.paste(field, ", {entry}")
  said = unwrapped(user.press(enter))
  expect said.contains("{label}: \"{entry}\"") and said.contains(example)
  expect store.load("club.json") is none
}

test "the lists take full names in any case, and dates in numbers" {
  var user = User.new()
  user.paste(:holidays, ", LAST monday OF august")
  user.fill(:closures, "2027-04-05 to 2027-04-16")
  user.save()
  expect saved().schedule.last_rule().holidays.has(:by_weekday(:last, :monday, 8))
  expect saved().meeting_after(on("31 Mar 2027")) == on("21 Apr 2027")
}

test "a daily series can be closed from 29 February, in a leap year or not" {
  var user = User.new()
  user.fill(:closures, "29 Feb to 2 Mar")
  user.choose(:frequency, "daily")
  user.save()
  year = each(2027, 2028)
  expect saved().coming(on("28 Feb {year}"), 2) == [on("28 Feb {year}"), on("3 Mar {year}")]
}

test "in the tallest form, Up reaches every field and every row of both lists" {
  var user = User.new(), seen = ""
  user.choose(:frequency, "yearly")
  user.choose(:ending_kind, "after so many")
  user.fill(:holidays, bank_holidays)
  user.fill(:closures, summer_and_winter)
  user.focus(:title)
  for _ in 0..21 {
    seen.add(user.press(up).lines().filter(line => line.starts_with("│")).join("\n"))
  }

  unused: List<Field> = [:day_number, :last_date]
  expect Field.all.all(field => unused.has(field) or seen.contains("›{field.label}"))
  rows = [
    "1 Jan observed,",
    "Easter-2, Easter+1,",
    "first Mon of May,",
    "  last Mon of May,",
    "last Mon of Aug, 25",
    "Dec observed, 26 Dec",
    "  observed",
    "1 Jul to 31 Aug, 20",
    "Dec to 5 Jan",
  ]
  for row in rows { expect seen.contains(row) }
}

test "a long list of closures doesn't hide that there are no meetings" {
  years = List.filled_by(20, at => "1 Jan {2027 + at} to 1 Feb {2027 + at}").join(", ")
  var user = User.new()
  user.paste(:closures, "{years}, 1 Jan to 31 Dec")
  screen = user.screen()
  expect screen.contains("No meeting is in sight.") and screen.contains("April 2027")
}

test "a long entry doesn't hide how to write it" {
  var user = User.new()
  user.paste(:holidays, bank_holidays.replace(",", ";").repeat(4))
  expect unwrapped(user.screen()).contains("(up to 60 days either side).")
}
