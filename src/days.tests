test "the range of days is the years 0 to 9999" {
  expect text(first_day) == "1 Jan 0000" and text(last_day) == "31 Dec 9999"
}

test "dates are read as people write them" {
  typed = each("9 Mar 2027", " 09  march 2027 ", "9 MARC 2027", "2027-03-09")
  expect parse(typed).map(day => full_text(day)) == "Tue 9 Mar 2027"
}

test "what isn't plainly a date is refused" {
  typed = each("", "9 Mar", "9 Mar 27", "29 Feb 2027", "9 Ma 2027", "-9 Mar 2027", "9/3/2027")
  expect parse(typed) is none
}

test "a date reads back from its text" (day: Day) { expect parse(text(day)) == day }

test "weekdays and weeks agree with the standard library's" (day: Day) {
  expect Int(weekday(day)) + 1 == date(day).weekday()
  if day > first_day {
    expect week_number(day) - week_number(day - 1) == if weekday(day) is :monday { 1 } else { 0 }
  }
}

test "a day lies within its month" (day: Day) {
  month = month_of(day)
  expect month_start(month) <= day <= month_end(month)
  expect date(month_start(month)).day == 1
  if month_end(month) < last_day { expect month_of(month_end(month) + 1) == month + 1 }
}
