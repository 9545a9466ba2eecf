import ./helpers { listed, on }

// Lists the days on which the pattern is due from 1 January 2027 to `last`.
fn due_until(last: Str, repeat: Repeat, interval: Interval = 1, start: Str = "1 Jan 2027") -> Text {
  pattern = Pattern { start: on(start), interval, repeat }
  holiday_list = holidays.parse("1 Jan, 31 May 2027")
  var due = List<Day>()
  for day in on("1 Jan 2027")..=on(last) {
    if pattern.is_due(holiday_list, day) { due.push(day) }
  }

  listed(due)
}

test "every few days, from the start" {
  expect due_until("15 Jan 2027", :daily, 4, "5 Jan 2027") == "5 Jan, 9 Jan, 13 Jan"
}

test "weeks are counted from the one that holds the start" {
  expect due_until("7 Feb 2027", :weekly([:tuesday, :sunday]), 2, "6 Jan 2027")
    == "10 Jan, 19 Jan, 24 Jan, 2 Feb, 7 Feb"
}

test "a month that's too short has the meeting on its last day" {
  expect due_until("30 Apr 2027", :monthly(:numbered(30))) == "30 Jan, 28 Feb, 30 Mar, 30 Apr"
  expect due_until("1 Mar 2029", :yearly(2, :numbered(29))) == "28 Feb, 29 Feb, 28 Feb"
}

test "weekdays by their position in the month" {
  expect due_until("28 Feb 2027", :monthly(:weekdays([:first, :third], [:tuesday])))
    == "5 Jan, 19 Jan, 2 Feb, 16 Feb"
  expect due_until("31 May 2027", :monthly(:weekdays([:fifth], [:friday]))) == "29 Jan, 30 Apr"
  expect due_until("31 Jul 2027", :monthly(:weekdays([:last], [:friday])), 3)
    == "29 Jan, 30 Apr, 30 Jul"
}

test "working days leave out weekends and holidays" {
  expect due_until("30 Jun 2027", :monthly(:working_days([:last])))
    == "29 Jan, 26 Feb, 31 Mar, 30 Apr, 28 May, 30 Jun"
  expect due_until("1 Mar 2027", :monthly(:working_days([:first]))) == "4 Jan, 1 Feb, 1 Mar"
}

test "every other year" {
  expect due_until("31 Dec 2030", :yearly(11, :weekdays([:fourth], [:thursday])), 2)
    == "25 Nov, 22 Nov"
}
