import ./helpers { on }

test "a holiday comes every year unless it names one" {
  holidays = parse("25 Dec, 26 Mar 2027,, 29 feb,")
  expect holidays == [:yearly(12, 25), :once(on("26 Mar 2027")), :yearly(2, 29)]
  expect is_holiday(holidays, on(each("25 Dec 2031", "26 Mar 2027", "29 Feb 2028")))
  expect not is_holiday(holidays, on(each("26 Mar 2028", "28 Feb 2027", "1 Mar 2027")))
}

test "weekends and holidays aren't working days" {
  holidays = parse("26 Mar 2027")
  expect is_working_day(holidays, on(each("25 Mar 2027", "29 Mar 2027")))
  expect not is_working_day(holidays, on(each("26 Mar 2027", "27 Mar 2027", "28 Mar 2027")))
}

test "the entry that can't be read is named" {
  expect parse("1 Jan, 30 Feb , 25 Dec") fails Unreadable { entry: "30 Feb" }
}

test "a list reads back from its text" (day: Day) {
  date = days.date(day)
  holidays: List<Holiday> = [:once(day), :yearly(date.month, date.day)]
  expect parse(text(holidays)) == holidays
}
