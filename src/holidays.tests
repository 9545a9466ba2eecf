import ./helpers { listed, on }
import ./model

test "a holiday comes every year unless it names one" {
  holidays = parse("25 Dec, 26 Mar 2027,, 29 feb,")
  expect holidays == [:yearly(12, 25), :once(on("26 Mar 2027")), :yearly(2, 29)]
  expect is_holiday(holidays, on(each("25 Dec 2031", "26 Mar 2027", "29 Feb 2028")))
  expect not is_holiday(holidays, on(each("26 Mar 2028", "28 Feb 2027", "1 Mar 2027")))
}

test "weekends and holidays aren't working days" {
  holidays = parse("26 Mar 2027")
  expect is_working_day(holidays, on(each("25 Mar 2027", "29 Mar 2027")))
  expect not is_working_day(holidays, on(each("26 Mar 2027", "27 Mar 2027", "28 Mar 2027")))
}

test "the entry that can't be read is named" {
  expect parse("1 Jan, 30 Feb , 25 Dec") fails Unreadable { entry: "30 Feb" }
}

test "a list reads back from its text" (day: Day, week: Week, offset: EasterOffset) {
  date = days.date(day)
  holidays: List<Holiday> = [
    :once(day),
    :yearly(date.month, date.day),
    :by_weekday(week, days.weekday(day), date.month),
    :easter(offset),
  ]
  expect parse(text(holidays)) == holidays
}

fn holidays_between(typed: Str, first: Str, last: Str) -> Text {
  holidays = parse(typed)
  var found = List<Day>()
  for day in on(first)..=on(last) {
    if is_holiday(holidays, day) { found.push(day) }
  }

  listed(found)
}

fn in_2027_and_2028(typed: Str) -> Text { holidays_between(typed, "1 Jan 2027", "31 Dec 2028") }

test in_2027_and_2028 {
  "first Mon of May"      => "3 May, 1 May"
  "fourth Mon of May"     => "24 May, 22 May"
  "last Mon of May"       => "31 May, 29 May"
  "last Tues of Feb"      => "23 Feb, 29 Feb"
  "LAST monday OF august" => "30 Aug, 28 Aug"
  "Easter"                => "28 Mar, 16 Apr"
  "easter-2, EASTER + 1"  => "26 Mar, 29 Mar, 14 Apr, 17 Apr"
  "Easter-60, Easter+60"  => "27 Jan, 27 May, 16 Feb, 15 Jun"
}

test "Easter and its furthest offsets are the model's in every year" {
  offset: EasterOffset = each(-60, 0, 60)
  for year in 0..=9999 {
    expect is_holiday([:easter(offset)], Day(model.easter(year).day_number() + offset))
  }
}

test "a moving holiday that isn't plainly written is refused" {
  entry = each(
    "Easter+61",
    "Easter-61",
    "Easter+",
    "Easter 1",
    "Easter+-1",
    "Easter+1 0",
    "Easter-9223372036854775808",
    "Easter Monday",
    "fifth Mon of May",
    "last Mo of May",
    "last Mon in May",
    "last Mon of May 2027",
  )
  expect parse("1 Jan, {entry}") fails Unreadable { entry }
}
