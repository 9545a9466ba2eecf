// The questions about moves, cancellations and shifted meetings, through the whole interface.
import system { FakeDisk }
import ./helpers { down, four_tuesdays, january, right, summer, wednesdays }
import ./user { User, enter, escape, saved, saved_between, saved_dates, saved_january }

with Fs, Disk, FileInfo, FileControl = FakeDisk.new()

// Opens the form on the whole series or from a date, changes to Thursdays and submits it.
fn User.submit_thursdays(edit self, from: Str? = none) -> Text {
  if from is some(date) { @edit_from(date) } else { @edit_all() }
  @tick_weekdays([:thursday])
  @press(enter)
}

test "a moved meeting that no longer fits is put to the user before anything is saved" {
  var user = User.open(four_tuesdays())
  user.move("12 Jan 2027", "13 Jan 2027")
  user.edit_all()
  user.tick_weekdays([:thursday])
  expect user.screen().contains("asked about 1 moved or cancelled")
  screen = user.press(enter.repeat(3))
  expect screen.contains("The meeting of Tue 12 Jan 2027 was moved to Wed 13 Jan 2027.")
  expect screen.contains("in place of Thu 14 Jan 2027")
  expect user.press(escape).contains("Every Thursday")
  expect saved_dates() == "5 Jan, 13 Jan, 19 Jan, 26 Jan"

  (key, dates) = each(
    ("k", "7 Jan, 13 Jan, 14 Jan, 21 Jan, 28 Jan"),
    ("t", "7 Jan, 13 Jan, 21 Jan, 28 Jan"),
    ("d", "7 Jan, 14 Jan, 21 Jan, 28 Jan"),
  )
  _ = user.press("{enter}{key}")
  expect saved_dates() == dates
}

test "a move that's kept after an edit is still a move" {
  var user = User.open(four_tuesdays())
  user.move("12 Jan 2027", "13 Jan 2027")
  expect user.submit_thursdays().contains("Keep it, as a moved meeting")
  screen = user.press("k")
  expect screen.contains("12x13>14*") and screen.contains("Moved from Tue 12 Jan 2027")
}

test "a kept move whose day has left the pattern doesn't count towards the ending" {
  var user = User.open(wednesdays(:after(4)))
  user.move("13 Jan 2027", "15 Jan 2027")
  _ = user.press_on("13 Jan 2027", "hk")
  expect saved_dates() == "6 Jan, 15 Jan, 20 Jan, 27 Jan, 3 Feb"
}

test "a kept move that's moved back to its original day is still moved from there" {
  var user = User.open(wednesdays())
  user.move("13 Jan 2027", "15 Jan 2027")
  _ = user.submit_thursdays()
  _ = user.press("k")
  user.move("15 Jan 2027", "13 Jan 2027")
  user.edit_all()
  user.tick_weekdays([:wednesday])
  user.save()
  expect user.export("13 Jan 2027")[1] == "2027-01-13,Wednesday,Club,Moved from Wed 13 Jan 2027"
}

test "moving a kept move off a day that the pattern took leaves that day's own cancelled" {
  var user = User.open(wednesdays())
  user.move("13 Jan 2027", "14 Jan 2027")
  user.edit_all()
  user.tick_weekdays([:wednesday, :thursday])
  _ = user.press("{enter}k")
  user.move("14 Jan 2027", "15 Jan 2027")
  _ = user.press("r")
  expect saved_between("11 Jan 2027", "17 Jan 2027") == "13 Jan"
  expect user.press_on("14 Jan 2027", "").contains("The meeting of Thu 14 Jan 2027 was cancelled.")
  expect user.press("r").contains("Restored")
  expect saved_between("11 Jan 2027", "17 Jan 2027") == "13 Jan, 14 Jan"
}

test "a meeting that was put off past an edit's date isn't merged with another unasked" {
  var user = User.open(four_tuesdays())
  user.move("12 Jan 2027", "21 Jan 2027")
  screen = user.submit_thursdays("15 Jan 2027")
  expect screen.contains("The new pattern puts another meeting on the day that it moved")

  // Dropping the move would put a meeting back on the 12th.
  expect not user.press("dt").contains("Drop") and saved_dates() == "5 Jan, 19 Jan, 21 Jan, 26 Jan"
  _ = user.press("k")
  expect saved_dates() == "5 Jan, 21 Jan, 28 Jan"
}

test "a meeting that was brought forward past an edit's date isn't held twice unasked" {
  var user = User.open(four_tuesdays())
  user.move("19 Jan 2027", "13 Jan 2027")
  screen = user.submit_thursdays("15 Jan 2027")
  expect screen.contains("The new pattern has no meeting on Tue 19 Jan 2027.")
  expect not user.press("d").contains("Drop") and saved_dates() == "5 Jan, 12 Jan, 13 Jan, 26 Jan"

  (key, dates) =
    each(("k", "5 Jan, 12 Jan, 13 Jan, 21 Jan, 28 Jan"), ("t", "5 Jan, 12 Jan, 13 Jan, 28 Jan"))
  _ = user.press(key)
  expect saved_dates() == dates
}

test "r doesn't say that a meeting is restored if its day has left the pattern" {
  var user = User.open(four_tuesdays())
  _ = user.press_on("12 Jan 2027", "c")
  _ = user.submit_thursdays()
  screen = user.press("kr")
  expect saved_dates() == "7 Jan, 14 Jan, 21 Jan, 28 Jan" and user.app.series().vacated.is_empty()
  expect not screen.contains("Restored") and screen.contains("the pattern has no meeting that day")
}

test "going back at the second question takes back the first answer" {
  var user = User.open(four_tuesdays())
  user.move("12 Jan 2027", "13 Jan 2027")
  _ = user.press_on("19 Jan 2027", "c")
  expect user.submit_thursdays().contains("1 more after this")
  expect user.press("d{enter}").contains("was cancelled")
  _ = user.press("{escape}{enter}kt")
  expect saved_dates() == "7 Jan, 13 Jan, 14 Jan, 28 Jan"
}

test "while a question is open, no other key changes the series or the answer" {
  var user = User.open(four_tuesdays())
  user.move("12 Jan 2027", "13 Jan 2027")
  (is_from_form, dates) = each(
    (false, "5 Jan, 13 Jan, 19 Jan, 26 Jan, 2 Feb"),
    (true, "7 Jan, 13 Jan, 14 Jan, 21 Jan, 28 Jan"),
  )
  _ = if is_from_form { user.submit_thursdays() } else { user.press_on("12 Jan 2027", "h") }
  expect user.press("uacrhefx {down}{right}am{right}{enter}").contains("no longer fits")
  expect saved_dates() == "5 Jan, 13 Jan, 19 Jan, 26 Jan"
  _ = user.press("k")
  expect saved_dates() == dates
}

test "answers don't overwrite a change that someone else saved while they were being given" {
  var user = User.open(four_tuesdays())
  user.move("12 Jan 2027", "13 Jan 2027")
  expect user.submit_thursdays().contains("no longer fits")
  var other = User.new()
  _ = other.press_on("19 Jan 2027", "c")
  expect user.press("d").contains("the file has changed")
  expect saved_dates() == "5 Jan, 13 Jan, 26 Jan"

  _ = user.submit_thursdays()
  _ = user.press("dt")
  expect saved_dates() == "7 Jan, 14 Jan, 28 Jan"
}

// Whether this is the only question, about a meeting that's still in the pattern.
fn asks_only_that(screen: Str) -> Bool {
  ["more after this", "has no meeting", "Transfer"].all(text => not screen.contains(text))
}

test "a meeting that was moved to after a new last date is asked about, once" {
  var user = User.open(wednesdays())
  user.move("27 Jan 2027", "5 Feb 2027")
  user.edit_all()
  user.end_on("31 Jan 2027")
  screen = user.press(enter)
  expect screen.contains("Fri 5 Feb 2027 is after the last date.") and asks_only_that(screen)
  _ = user.press("td")
  expect saved_dates() == "6 Jan, 13 Jan, 20 Jan, 27 Jan"

  _ = user.press("u")
  user.edit_all()
  user.end_on("31 Jan 2027")
  _ = user.press("{enter}k")
  expect saved_dates() == "6 Jan, 13 Jan, 20 Jan, 5 Feb"

  user.edit_all()
  user.fill(:last_date, "30 Jan 2027")
  user.save()
  expect saved_dates() == "6 Jan, 13 Jan, 20 Jan, 5 Feb"
}

test "a meeting that was moved to after the last of a count isn't asked about" {
  var user = User.open(wednesdays())
  user.move("27 Jan 2027", "5 Feb 2027")
  user.edit_all()
  user.end_after(4)
  user.save()
  expect saved_dates() == "6 Jan, 13 Jan, 20 Jan, 5 Feb"
}

test "a meeting that was moved to before a new start isn't asked about" {
  var user = User.open(wednesdays())
  user.move("3 Feb 2027", "29 Jan 2027")
  user.edit_all()
  user.fill(:start, "1 Feb 2027")
  user.save()
  expect saved_between("1 Jan 2027", "10 Feb 2027") == "29 Jan, 10 Feb"
}

test "h makes a holiday, and asks about a meeting that was moved from it" {
  var user = User.open(four_tuesdays())
  _ = user.press_on("12 Jan 2027", "h")
  expect saved_dates() == "5 Jan, 19 Jan, 26 Jan, 2 Feb"
  _ = user.press("h")
  user.move("12 Jan 2027", "13 Jan 2027")
  expect user.press_on("12 Jan 2027", "h").contains("no longer fits")
  _ = user.press("k")
  expect saved_dates() == "5 Jan, 13 Jan, 19 Jan, 26 Jan, 2 Feb"
}

test "h asks about a meeting that was moved to that day" {
  var user = User.open(wednesdays())
  user.move("27 Jan 2027", "28 Jan 2027")
  screen = user.press("h")
  expect screen.contains("Thu 28 Jan 2027 is a holiday.") and asks_only_that(screen)

  (key, dates, is_holiday) =
    each(("d", "27 Jan", true), ("k", "28 Jan", true), (escape, "28 Jan", false))
  _ = user.press(key)
  expect user.app.dialog is none and saved_between("21 Jan 2027", "31 Jan 2027") == dates
  expect saved().schedule.last_rule().holidays.has(:once(january(28))) == is_holiday
}

test "a meeting that was moved to a holiday is asked about only once holidays are avoided" {
  var user = User.open(wednesdays(on_holiday: :meet))
  user.move("27 Jan 2027", "28 Jan 2027")
  expect user.press("h").contains("Saved.")
  user.edit_all()
  user.choose(:on_holiday, "skip the meeting")
  expect user.press(enter).contains("Thu 28 Jan 2027 is a holiday.")
  _ = user.press("k")

  user.edit_all()
  user.choose(:on_holiday, "workday before")
  user.save()
}

test "a closure asks once about each move to or from its days, and removing it asks nothing" {
  var user = User.open(wednesdays())
  user.move("30 Jun 2027", "2 Jul 2027")
  user.move("7 Jul 2027", "8 Jul 2027")
  user.edit_all()
  user.fill(:closures, summer)
  first = user.press(enter)
  expect first.contains("Fri 2 Jul 2027 is closed.") and first.contains("1 more after this")
  expect not first.contains("Transfer")
  second = user.press("d")
  expect second.contains("Wed 7 Jul 2027 is closed.")
    and second.contains("Thu 8 Jul 2027 is closed.")
  expect second.contains("in place of Wed 30 Jun 2027")
  _ = user.press("k")
  expect saved_between("23 Jun 2027", "1 Sep 2027") == "23 Jun, 30 Jun, 8 Jul, 1 Sep"

  for closed in ["1 Jul to 30 Aug", ""] {
    user.edit_all()
    user.fill(:closures, closed)
    user.save()
  }

  expect saved_between("30 Jun 2027", "14 Jul 2027") == "30 Jun, 8 Jul, 14 Jul"
}

// Moves Wednesday 13 January to the 15th, changes to Tuesdays and keeps the move.
fn User.keep_a_move(edit self) {
  @move("13 Jan 2027", "15 Jan 2027")
  @edit_all()
  @tick_weekdays([:tuesday])
  _ = @press("{enter}k")
  expect saved_january() == "12 Jan, 15 Jan, 19 Jan, 26 Jan"
}

const shift_question = "The meeting due on Tue 12 Jan 2027 would go to Wed 13 Jan 2027."

test "h asks, once, about a meeting that it shifts to the day of a move" {
  var user = User.open(wednesdays(on_holiday: :later))
  user.keep_a_move()
  before = saved()
  screen = user.press_on("12 Jan 2027", "h")
  expect screen.contains(shift_question) and screen.contains("was moved to Fri 15 Jan 2027.")
  expect user.press("t{enter}").contains(shift_question) and saved() == before

  (key, dates) = each(("k", "13 Jan, 15 Jan"), ("d", "15 Jan"))
  expect user.press(key).contains("Saved.") and saved_january() == "{dates}, 19 Jan, 26 Jan"
  var later = User.new()
  expect later.press_on("19 Jan 2027", "h").contains("Saved.")
  expect saved_january() == "{dates}, 20 Jan, 26 Jan"
}

test "Esc at that question changes nothing, and u undoes the holiday along with its answer" {
  var user = User.open(wednesdays(on_holiday: :later))
  user.keep_a_move()
  before = saved()
  expect not user.press_on("12 Jan 2027", each("h{escape}", "hku", "hdu")).contains(shift_question)
  expect saved() == before and user.app.saved == before
}

test "the form says that a shifted meeting will be asked about, and shows it" {
  var user = User.open(wednesdays(on_holiday: :later))
  user.keep_a_move()
  user.edit_all()
  user.paste(:holidays, ", 12 Jan 2027")
  screen = user.screen()
  expect screen.contains("asked about 1 shifted meeting") and screen.contains("12-13+14 15>")
  expect user.press(enter).contains(shift_question)
}

test "a meeting that's held on a cancelled day leaves the cancellation as it was" {
  var user = User.open(wednesdays(on_holiday: :later))
  user.edit_all()
  user.tick_weekdays([:tuesday, :wednesday])
  user.save()
  _ = user.press_on("13 Jan 2027", "c")
  screen = user.press_on("12 Jan 2027", "h")
  expect screen.contains(shift_question) and screen.contains("was cancelled.")
  _ = user.press("k")
  expect saved_between("11 Jan 2027", "17 Jan 2027") == "13 Jan"
  expect user.export("31 Jan 2027")[1]
    == "2027-01-13,Wednesday,Club,In place of the holiday on Tue 12 Jan 2027"

  expect user.press("h").contains("Saved.")
  expect saved_between("11 Jan 2027", "17 Jan 2027") == "12 Jan"
  expect user.press("h").contains(shift_question)
}

fn User.export_week_of_11_january(edit self) -> List<Text> {
  @export("17 Jan 2027").filter(row => row >= "2027-01-11")
}

test "a shifted meeting that's held on an extra one's day stays when that's removed" {
  var user = User.open(wednesdays(on_holiday: :later))
  user.edit_all()
  user.tick_weekdays([:tuesday, :wednesday])
  user.save()
  _ = user.press_on("13 Jan 2027", "ca")
  screen = user.press_on("12 Jan 2027", "h")
  expect screen.contains(shift_question)
  expect screen.contains("That day has another meeting, and the two would become one.")

  _ = user.press("k")
  expect user.export_week_of_11_january() == ["2027-01-13,Wednesday,Club,Extra meeting"]
  _ = user.press_on("13 Jan 2027", "c")
  expect user.export_week_of_11_january()
    == ["2027-01-13,Wednesday,Club,In place of the holiday on Tue 12 Jan 2027"]
}

test "of two meetings that are shifted to a cancelled day, the one that's kept is named" {
  var user = User.open(wednesdays(on_holiday: :later))
  user.edit_all()
  user.tick_weekdays([:monday, :tuesday, :wednesday])
  user.save()
  _ = user.press_on("13 Jan 2027", "c")
  user.edit_all()
  user.paste(:holidays, ", 11 Jan 2027, 12 Jan 2027")
  expect user.screen().contains("You'll be asked about 2 shifted meetings that won't fit.")
  expect user.press(enter).contains(shift_question)
  expect user.press("dk").contains("Saved.")
  expect user.export_week_of_11_january()
    == ["2027-01-13,Wednesday,Club,In place of the holiday on Mon 11 Jan 2027"]
}
