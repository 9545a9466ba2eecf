// Opening, browsing, saving and exporting, through the whole interface.
import system { FakeDisk }
import ./calendars
import ./helpers { down, four_tuesdays, january, left, on, right, up, wednesdays }
import ./store
import ./user { User, clear, enter, escape, page_down, page_up, saved_dates }

with Fs, Disk, FileInfo, FileControl = FakeDisk.new()

test "with no file it opens the form, and Enter saves" {
  var user = User.new()
  expect user.press("").contains("New series")
  screen = user.press("Chess club{enter}")
  expect screen.contains("Saved.") and screen.contains("Every Wednesday")
  expect store.load("club.json")?.title == "Chess club"
}

test "leaving the first form quits without saving" {
  var user = User.new()
  _ = user.press("Chess club{escape}")
  expect user.session.has_quit() and store.load("club.json") is none
}

test "a form that can't be saved stays open, to try again" {
  var user = User.new()
  Fs.free_bytes = 0
  screen = user.press("Chess club{enter}")
  expect screen.contains("Not saved")
    and screen.contains("New series")
    and store.load("club.json") is none

  Fs.free_bytes = 1 << 20
  expect user.press(enter).contains("Saved.")
}

test "a series that someone else saved meanwhile is shown, and not overwritten" {
  var user = User.new()
  store.save("club.json", none, four_tuesdays())
  screen = user.press("Bridge club{enter}")
  expect screen.contains("the file has changed") and screen.contains("Chess club")
  expect store.load("club.json") == four_tuesdays()
}

test "a saved series opens at its next meeting" {
  var user = User.open(four_tuesdays())
  screen = user.press("")
  expect screen.contains("Tue 12 Jan 2027: a meeting.") and screen.contains("25 26*27")
  expect screen.contains("Tue 26 Jan 2027") and not screen.contains("Tue 5 Jan 2027")
}

test "the cursor goes by days, weeks, months and meetings" {
  var user = User.open(four_tuesdays())
  expect user.press("{right}{down}{down}{up}").contains("Wed 20 Jan 2027")
  expect user.press("nn").contains("no later meeting") and user.app.cursor == january(26)
  expect user.press("pppp").contains("no earlier meeting") and user.app.cursor == january(5)
  expect user.press(page_up).contains("December 2026")
  expect user.press("t{page_down}").contains("Sat 6 Feb 2027")
}

test "g goes to any date, and the cursor stops at the calendar's ends" {
  var user = User.open(four_tuesdays())
  expect user.press("gsoon{enter}").contains("Type a date such as")
  expect user.press("{clear}31 Dec 9999{enter}{right}{down}{page_down}n")
    .contains("Fri 31 Dec 9999")
  expect user.press("g0000-01-01{enter}{left}{up}{page_up}p").contains("Sat 1 Jan 0000")
}

test "a meeting is moved to the day that's chosen, and restored" {
  var user = User.open(four_tuesdays())
  expect user.press("m").contains("Choose a new day for the meeting of Tue 12 Jan 2027")
  expect user.press("{down}{enter}").contains("already a meeting on that day")
  screen = user.press("{right}{enter}")
  expect screen.contains("11 12x13") and screen.contains("18 19*20>21")
  expect saved_dates() == "5 Jan, 19 Jan, 20 Jan, 26 Jan"

  _ = user.press("r")
  expect store.load("club.json") == four_tuesdays()
}

test "Esc leaves a meeting where it is" {
  var user = User.open(four_tuesdays())
  expect user.press("m{right}{escape}{enter}").contains("Tue 12 Jan 2027: a meeting.")
  expect store.load("club.json") == four_tuesdays()
  expect user.press("{right}{each("m", "c")}").contains("no meeting on that day")
}

test "changes are undone one at a time" {
  var user = User.open(four_tuesdays())
  _ = user.press("cnc")
  expect saved_dates() == "5 Jan, 26 Jan"
  _ = user.press("u")
  expect saved_dates() == "5 Jan, 19 Jan, 26 Jan"
  expect user.press("uu").contains("nothing to undo") and store.load("club.json") == four_tuesdays()
}

test "a change that isn't saved isn't shown" {
  var user = User.open(four_tuesdays())
  Fs.free_bytes = 0
  screen = user.press("c")
  expect screen.contains("Not saved") and screen.contains("11 12*13")
}

test "an undo that can't be saved can be tried again" {
  var user = User.open(four_tuesdays())
  _ = user.press("c")
  Fs.free_bytes = 0
  expect user.press("u").contains("Not saved") and saved_dates() == "5 Jan, 19 Jan, 26 Jan"
  Fs.free_bytes = 1 << 20
  expect user.press("u").contains("Undone") and store.load("club.json") == four_tuesdays()
}

test "an undo doesn't take back someone else's change" {
  var user = User.open(four_tuesdays()), other = User.new()
  _ = user.press("c")
  expect other.press("nc").contains("the file has changed")
  _ = other.press("c")
  expect user.press("u").contains("the file has changed")
  expect user.press("u").contains("nothing to undo") and saved_dates() == "5 Jan, 26 Jan"
}

test "x exports the dates up to the one that's typed" {
  var user = User.open(four_tuesdays())
  expect user.press("x{enter}").contains("Exported 4 dates to dates.csv.")
  expect user.press("x{down}{clear}soon{enter}").contains("Type a date such as")
  expect user.press("{clear}19 Jan 2027{enter}").contains("Press Enter again to replace it")
  expect user.press(enter).contains("Exported 3 dates")
  expect Fs.files["dates.csv"].ends_with("2027-01-19,Tuesday,Chess club,\r\n")
}

test "the export is of the series on the screen, though someone else has changed the file" {
  var user = User.open(wednesdays()), other = User.new()
  expect other.press_on("13 Jan 2027", "c").contains("Cancelled, and saved.")
  expect user.export("20 Jan 2027").map(row => copy row[..10])
    == ["2027-01-06", "2027-01-13", "2027-01-20"]
  expect user.screen().contains("11 12 13*14")
}

test "each legend explains its marks, and leaves room for four months" {
  var user = User.open(four_tuesdays())
  overview = user.press("m{right}{enter}")
  user.edit_all()
  user.fill(:closures, "18 Jan to 20 Jan")
  form = user.screen()
  for mark in calendars.Mark.all {
    entry = "{mark.symbol}\u{a0}{mark.meaning}"
    expect form.contains(entry) and overview.contains(entry) == (mark is not :added | :removed)
  }

  expect [overview, form].all(screen => screen.contains("April 2027"))
}

test "the help gives every key, on the last two rows" {
  var user = User.open(wednesdays())
  expect user.press("").lines().last_items(2).map(line => copy line.trim()) == [
    "Arrows, PgUp/PgDn  n/p next/prev  t today  g go to  x export  u undo  q quit",
    "a extra  m move  c cancel  r restore  h holiday  e edit all  f edit from here",
  ]
}

// In a form that f has just opened, these go from Starts down to Weekdays, and then untick Tuesday
// and tick Thursday. A gesture can't name a field, since it may be typed on any screen.
const to_thursdays = "{down.repeat(3)}{right} {right}{right} "

// In a form that e has just opened, these go from Name down to Repeats, and choose the next.
const to_next_frequency = "{down.repeat(2)}{right}"

// Random keys rarely finish a form, so some of these are several keys that do.
const gestures: List<Text> = [
  up,
  down,
  left,
  right,
  escape,
  enter,
  " ",
  "\t",
  clear,
  "2",
  page_up,
  page_down,
  "n",
  "p",
  "a",
  "m",
  "c",
  "r",
  "h",
  "e",
  "f",
  "u",
  "g",
  "x",
  "k",
  "t",
  "d",
  "{right}a",
  "m{right}{enter}",
  "f{to_thursdays}{enter}",
  "e{to_next_frequency}{enter}",
]

test "whatever is typed, at any size, the series on the screen is the one in the file" (
  choices: List<u8>,
  columns: u8,
  rows: u8,
) {
  set_time_limit(120s)
  var user = User.open(four_tuesdays(), (Int(columns) % 130, Int(rows) % 45))
  for choice in choices.first_items(40) {
    _ = user.press(gestures[choice % gestures.size])
    expect store.load("club.json") == user.app.saved
  }
}
