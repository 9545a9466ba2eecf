// Extra meetings, through the whole interface.
import system { FakeDisk }
import ./helpers { january, on, right, summer, unwrapped, wednesdays }
import ./series { Series }
import ./user { User, enter, escape, saved_between, saved_dates, saved_january }

with Fs, Disk, FileInfo, FileControl = FakeDisk.new()

test "a adds an extra meeting, which is the same when the file is opened again" {
  var user = User.open(wednesdays())
  expect user.press_on("16 Jan 2027", "a").contains("Added, and saved.")
  if each(false, true) { user = User.new() }

  screen = user.press_on("13 Jan 2027", "n")
  expect user.app.cursor == january(16) and screen.contains("13*14 15 16*17")
  expect screen.contains("Sat 16 Jan 2027: a meeting. Extra meeting.")
  expect screen.contains("Sat 16 Jan 2027  extra")
  expect user.press("np").contains("Extra meeting")
  expect user.export("31 Jan 2027") == [
    "2027-01-06,Wednesday,Club,",
    "2027-01-13,Wednesday,Club,",
    "2027-01-16,Saturday,Club,Extra meeting",
    "2027-01-20,Wednesday,Club,",
    "2027-01-27,Wednesday,Club,",
  ]
}

test "a on a day that has a meeting says so, and u undoes the one that was added" {
  var user = User.open(wednesdays())
  _ = user.press_on("16 Jan 2027", "a")
  before = copy Fs.files["club.json"]
  expect user.press_on("{each(13, 16)} Jan 2027", "a").contains("already a meeting on that day")
  expect Fs.files["club.json"] == before
  expect user.press("u").contains("Undone") and saved_january() == "6 Jan, 13 Jan, 20 Jan, 27 Jan"
}

test "extra meetings may be before the start or after the end, and aren't counted" {
  var user = User.open(wednesdays(:after(3)))
  for date in ["4 Jan 2027", "16 Jan 2027", "6 Feb 2027"] { _ = user.press_on(date, "a") }
  expect saved_dates() == "4 Jan, 6 Jan, 13 Jan, 16 Jan, 20 Jan, 6 Feb"
  expect user.press("x").contains("Up to  6 Feb 2027")
}

test "m moves an extra meeting and c removes it, and neither leaves a mark" {
  var user = User.open(wednesdays())
  screen = user.press_on("16 Jan 2027", "am{right}{right}{enter}")
  expect screen.contains("13*14 15 16 17") and screen.contains("18*19 20*")
  expect user.export("31 Jan 2027")[2] == "2027-01-18,Monday,Club,Extra meeting"

  removed = user.press("c")
  expect removed.contains("Removed, and saved.") and removed.contains("18 19 20*")
  expect saved_january() == "6 Jan, 13 Jan, 20 Jan, 27 Jan"
  expect user.press("u").contains("Mon 18 Jan 2027: a meeting. Extra meeting.")
  expect saved_january() == "6 Jan, 13 Jan, 18 Jan, 20 Jan, 27 Jan"
}

test "an extra meeting that can't be saved isn't added, and overwrites no other" {
  var user = User.open(wednesdays()), other = User.new()
  Fs.free_bytes = 0
  screen = user.press_on("16 Jan 2027", "a")
  expect screen.contains("Not saved") and screen.contains("13*14 15 16 17")

  Fs.free_bytes = 1 << 20
  _ = other.press_on("7 Jan 2027", "a")
  expect user.press("a").contains("the file has changed")
  _ = user.press("a")
  expect saved_january() == "6 Jan, 7 Jan, 13 Jan, 16 Jan, 20 Jan, 27 Jan"
}

test "a new pattern or last date keeps an extra meeting, and asks nothing" {
  var user = User.open(wednesdays())
  _ = user.press_on("16 Jan 2027", "a")
  user.edit_all()
  user.tick_weekdays([:thursday])
  user.save()
  expect saved_january() == "7 Jan, 14 Jan, 16 Jan, 21 Jan, 28 Jan"

  user.edit_all()
  user.end_on("10 Jan 2027")
  user.save()
  expect saved_dates() == "7 Jan, 16 Jan"
}

test "c says so if an extra meeting's day still has a regular one" {
  var user = User.open(wednesdays())
  _ = user.press_on("16 Jan 2027", "a")
  user.edit_all()
  user.tick_weekdays([:wednesday, :saturday])
  expect user.press(enter).contains("Extra meeting")
  screen = user.press("c")
  expect screen.contains("still has its regular one") and not screen.contains("Extra meeting")
  expect screen.contains("13*14 15 16*17")
}

test "a move that's dropped shares its original day with an extra meeting" {
  var user = User.open(wednesdays())
  user.move("13 Jan 2027", "14 Jan 2027")
  _ = user.press_on("13 Jan 2027", "a")
  expect user.press_on("14 Jan 2027", "hd").contains("Saved.")
  expect user.export("19 Jan 2027")[1..] == ["2027-01-13,Wednesday,Club,Extra meeting"]
  _ = user.press_on("13 Jan 2027", "c")
  expect user.export("19 Jan 2027")[1..] == ["2027-01-13,Wednesday,Club,"]
}

test "a on a closed day asks first, and only k adds the meeting" {
  var user = User.open(wednesdays())
  user.edit_all()
  user.fill(:closures, summer)
  user.save()
  expect user.press_on("10 Jul 2027", "aa{enter}{right}u").contains("Sat 10 Jul 2027 is closed.")
  expect saved_between("1 Jul 2027", "31 Aug 2027") == ""

  (key, dates) = each(("k", "10 Jul"), (escape, ""))
  expect not user.press(key).contains("is closed.")
  expect saved_between("1 Jul 2027", "31 Aug 2027") == dates
}

test "a closure asks about an extra meeting, and saves nothing until it has an answer" {
  var user = User.open(Series { ..wednesdays(), extras: Set.of([on("10 Jul 2027")]) })
  _ = user.press_on("7 Jul 2027", "c")
  user.edit_all()
  user.fill(:closures, summer)
  expect unwrapped(user.screen())
    .contains("1 moved or cancelled meeting and 1 extra meeting that won't fit.")
  expect user.press(enter).contains("1 more after this")
  screen = user.press("k{enter}t")
  expect screen.contains("There's an extra meeting on Sat 10 Jul 2027.")
  expect screen.contains("Sat 10 Jul 2027 is closed.") and not screen.contains("Transfer")

  (key, dates) = each(("k", "30 Jun, 10 Jul"), ("d", "30 Jun"), (escape, "30 Jun, 10 Jul, 14 Jul"))
  _ = user.press(key)
  expect user.app.dialog is none and saved_between("30 Jun 2027", "14 Jul 2027") == dates
}

test "f at the very start leaves an earlier extra meeting alone, even if it closes that day" {
  var user = User.open(wednesdays())
  expect user.press_on("4 Jan 2027", "anf").contains("From Wed 6 Jan 2027 onward")
  user.fill(:closures, "1 Jan to 20 Jan")
  user.save()
  expect saved_january() == "4 Jan, 27 Jan"
}
