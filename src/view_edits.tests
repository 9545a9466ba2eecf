// Edits to a saved series that raise no question or warning, through the whole interface.
import system { FakeDisk }
import ./days
import ./helpers {
  bank_holidays, firsts_of_months, four_tuesdays, left, on, series_of, summer, tuesdays, wednesdays,
}
import ./user { User, enter, escape, saved, saved_between, saved_dates }

with Fs, Disk, FileInfo, FileControl = FakeDisk.new()

test "a change from a date onward is previewed, and leaves the earlier meetings" {
  var user = User.open(four_tuesdays())
  user.edit_from("19 Jan 2027")
  user.tick_weekdays([:thursday])
  screen = user.screen()
  expect screen.contains("From Tue 19 Jan 2027 onward") and screen.contains("Every Thursday")
  expect screen.contains("11 12*13 14 15") and screen.contains("18 19-20 21+22")
  user.save()
  expect saved_dates() == "5 Jan, 12 Jan, 21 Jan, 28 Jan"
}

test "the preview shows the meetings that go, even if their month has no others" {
  var user = User.open(series_of(tuesdays()))
  user.edit_from("2 Feb 2027")
  user.fill(:start, "1 Mar 2027")
  screen = user.screen()
  expect screen.contains("February 2027") and screen.contains("15 16-17")
}

test "f on a meeting that a holiday put off keeps it when only Every is changed" {
  var user = User.new()
  user.fill(:start, "1 Nov 2027")
  user.choose(:frequency, "monthly")
  user.choose(:day_kind, "a day by number")
  user.fill(:day_number, "1")
  user.end_after(4)
  user.choose(:on_holiday, "workday after")
  user.save()
  expect saved_dates() == "1 Nov, 1 Dec, 3 Jan, 1 Feb"
  expect saved().schedule == firsts_of_months(:later, :after(4)).schedule

  user.edit_from("3 Jan 2028")
  user.fill(:interval, "2")
  screen = user.screen()
  expect screen.contains("January 2028") and screen.contains(" 3* 4") and screen.contains(" 1- 2")
  user.save()
  expect saved_dates() == "1 Nov, 1 Dec, 3 Jan, 1 Mar"
}

test "f at the very start edits the whole series, unless a meeting was moved to before it" {
  var user = User.open(four_tuesdays())
  expect user.press_on("1 Jan 2027", "f").contains("The whole series")
  _ = user.press(escape)
  user.move("5 Jan 2027", "29 Dec 2026")
  expect user.press_on("1 Jan 2027", "f").contains("From Fri 1 Jan 2027 onward")
}

test "f and Enter split the series, with the same dates" {
  var user = User.open(four_tuesdays())
  user.edit_from("12 Jan 2027")
  user.save()
  expect user.app.series().schedule.parts.size == 2
  expect saved_dates() == "5 Jan, 12 Jan, 19 Jan, 26 Jan"
}

test "a change to the whole series warns that it replaces a later pattern" {
  var user = User.open(four_tuesdays())
  user.edit_from("19 Jan 2027")
  user.tick_weekdays([:thursday])
  user.save()

  user.edit_all()
  user.tick_weekdays([:monday, :tuesday])
  expect user.screen().contains("This replaces the other pattern that begins on 19 Jan 2027.")
  user.save()
  expect saved_dates() == "4 Jan, 5 Jan, 11 Jan, 12 Jan"
}

test "e shows the first part's pattern, even if that has no meetings" {
  var user = User.open(wednesdays())
  _ = user.press_on("4 Jan 2027", "a")
  user.edit_from("6 Jan 2027")
  user.tick_weekdays([:thursday])
  user.save()
  expect saved_between("1 Jan 2027", "14 Jan 2027") == "4 Jan, 7 Jan, 14 Jan"
  expect user.press("e").contains("M  T [W] T  F")
}

test "moving holidays are the same when the file is opened again" {
  var user = User.new()
  user.tick_weekdays([:monday])
  user.fill(:holidays, bank_holidays)
  user.save()
  expect saved_between("20 Dec 2027", "10 Jan 2028") == "20 Dec, 10 Jan"

  var later = User.new()
  expect later.app.saved == user.app.saved
  for day in ["26 Mar 2027", "31 May 2027", "25 Dec 2027", "28 Dec 2027", "27 Dec 2033"] {
    screen = later.press_on(day, "h")
    expect screen.contains("{day}: a holiday.") and screen.contains("comes every year")
  }

  expect saved() == user.app.saved
}

test "h removes a dated holiday, and says so if that day also comes every year" {
  var user = User.open(four_tuesdays())
  _ = user.press_on("26 Mar 2027", "h")
  user.edit_all()
  user.paste(:holidays, ", Easter-2")
  user.save()
  expect user.press("h").contains("Saved, but that holiday also comes every year.")
  expect user.app.series().schedule.last_rule().holidays == [:easter(-2)]
}

test "only the closures that are added or removed change, in each part from the edit's date on" {
  var user = User.open(wednesdays())
  edits: List<(Text?, Text, Text)> = [
    ("20 Jul 2027", summer, "15 Dec, 22 Dec, 29 Dec, 5 Jan, 12 Jan"),
    (none, "20 Dec to 5 Jan", "15 Dec, 12 Jan"),
    ("29 Dec 2027", summer, "15 Dec, 29 Dec, 5 Jan, 12 Jan"),
  ]
  for (from, closed, winter) in edits {
    if from is some(date) { user.edit_from(date) } else { user.edit_all() }
    user.fill(:closures, closed)
    user.save()
    expect saved_between("15 Dec 2027", "12 Jan 2028") == winter
    expect saved_between("1 Jul 2027", "1 Sep 2027") == "7 Jul, 14 Jul, 1 Sep"
    expect saved_between("1 Jul 2028", "31 Aug 2028") == ""
  }
}

test "a meeting can be moved onto a closed day by hand" {
  var user = User.open(wednesdays())
  user.edit_all()
  user.fill(:closures, summer)
  user.save()
  user.move("30 Jun 2027", "1 Jul 2027")
  expect saved_between("30 Jun 2027", "1 Sep 2027") == "1 Jul, 1 Sep"
}

test "a committee's holidays, closure, move and later pattern all reach the export" {
  var user = User.new()
  user.fill(:title, "Committee")
  user.fill(:start, "1 Mar 2027")
  user.choose(:frequency, "monthly")
  user.choose(:day_kind, "a working day")
  user.tick_positions([:last])
  user.fill(:holidays, bank_holidays)
  user.fill(:closures, "1 Aug to 31 Aug")
  user.save()
  user.move("30 Apr 2027", "28 Apr 2027")
  user.edit_from("1 Jul 2027")
  user.tick_positions([:first])
  user.save()
  expect user.export("31 Oct 2027") == [
    "2027-03-31,Wednesday,Committee,",
    "2027-04-28,Wednesday,Committee,Moved from Fri 30 Apr 2027",
    "2027-05-28,Friday,Committee,",
    "2027-06-30,Wednesday,Committee,",
    "2027-07-01,Thursday,Committee,",
    "2027-09-01,Wednesday,Committee,",
    "2027-10-01,Friday,Committee,",
  ]
}

// Today decides what a new form has ticked, and where the cursor starts. These days tick each place
// in a month, and are before, among and after the meetings.
test "README.md's example gives the dates that it shows, on any day" {
  today = each(
    days.first_day,
    on(each("7 Jan 2027", "9 Mar 2027", "15 May 2027", "22 Jul 2027", "29 Feb 2028")),
    days.last_day,
  )
  var user = User.new(today: today)
  user.fill(:title, "Committee")
  user.fill(:start, "1 Mar 2027")
  user.choose(:frequency, "monthly")
  user.choose(:day_kind, "a working day")
  user.tick_positions([:last])
  user.end_after(6)
  user.fill(:holidays, "last Mon of May")
  expect user.screen()
    .contains("The last working day of each month, from 1 Mar 2027, for 6 meetings in all.")
  user.save()
  _ = user.press_on("30 Apr 2027", "m{left}{left}{enter}")
  user.edit_from("1 Jul 2027")
  user.tick_positions([:first])
  user.save()
  _ = user.press("x{enter}q")
  expect user.session.has_quit()
    and Fs.files["dates.csv"].utf8_lossy().lines() == [
      "Date,Weekday,Event,Note",
      "2027-03-31,Wednesday,Committee,",
      "2027-04-28,Wednesday,Committee,Moved from Fri 30 Apr 2027",
      "2027-05-28,Friday,Committee,",
      "2027-06-30,Wednesday,Committee,",
      "2027-07-01,Thursday,Committee,",
      "2027-08-02,Monday,Committee,",
    ]
}
