// The warnings of lost, added and doubled meetings, through the whole interface.
import system { FakeDisk }
import ./days { Day }
import ./helpers {
  bank_holidays, firsts_of_months, on, revised, right, summer_and_winter, unwrapped, wednesdays,
  weekly,
}
import ./rule { Revision }
import ./user { User, enter, escape, saved, saved_between, saved_dates }

with Fs, Disk, FileInfo, FileControl = FakeDisk.new()

const advice = "To avoid that, edit from an earlier date."
const due_3_march = "The meeting due on Wed 3 Mar 2027 would be"

// Returns the words in the warning's dialog, if it's open.
fn warning(screen: Str) -> Text {
  rows = screen.lines().map(line => line.char_list())
  top = screen.lines().find_where(line => line.contains("╭ Before this is saved")) else return ""
  bottom = top + (rows[top..].find_where(row => row.get(6) == '╰') else panic("it doesn't fit"))
  unwrapped(rows[top + 1..bottom].map(row => row[7..73].map(it => "{it}").join("")).join(" "))
}

fn saved_early_march() -> Text { saved_between("24 Feb 2027", "6 Mar 2027") }

test "the form warns of a meeting that would be held on both sides of its date, and still saves" {
  var user = User.open(firsts_of_months(:earlier, :after(5)))
  expect saved_dates() == "1 Nov, 1 Dec, 31 Dec, 1 Feb, 1 Mar"
  user.edit_from("1 Jan 2028")
  expect not unwrapped(user.screen()).contains(advice)
  user.choose(:on_holiday, "workday after")
  expect unwrapped(user.screen()).contains(
    "The meeting due on Sat 1 Jan 2028 would be held twice, on both Fri 31 Dec 2027 and Mon 3 Jan 2028. {advice}"
  )
  user.save()
  expect saved_dates() == "1 Nov, 1 Dec, 31 Dec, 3 Jan, 1 Feb"

  _ = user.press("u")
  user.edit_from("31 Dec 2027")
  user.choose(:on_holiday, "workday after")
  expect not unwrapped(user.screen()).contains(advice)
  user.save()
  expect saved_dates() == "1 Nov, 1 Dec, 3 Jan, 1 Feb, 1 Mar"
}

test "the form warns of a meeting that would be lost to a day before its date, and still saves" {
  var user = User.open(wednesdays(on_holiday: :earlier))
  (from, is_lost, dates) = each((10, true, "3 Mar, 17 Mar"), (9, false, "3 Mar, 9 Mar, 17 Mar"))
  user.edit_from("{from} Mar 2027")
  user.paste(:holidays, ", 10 Mar 2027")
  screen = unwrapped(user.screen())
  expect screen.contains("The meeting due on Wed 10 Mar 2027 would be lost. {advice}") == is_lost
  expect screen.contains(advice) == is_lost
  user.save()
  expect saved_between("1 Mar 2027", "20 Mar 2027") == dates
}

test "that warning is shown along with the others" {
  var series = wednesdays(on_holiday: :earlier)
  series.cancel(on("17 Mar 2027"))
  var user = User.open(revised(series, on("1 Jun 2027"), Revision { pattern: weekly(:friday) }))
  user.edit_from("10 Mar 2027")
  user.fill(:interval, "2")
  user.paste(:holidays, ", 10 Mar 2027")
  if each(false, true) {
    user.paste(:holidays, ", {bank_holidays}")
    user.fill(:closures, summer_and_winter)
  }

  screen = unwrapped(user.screen())
  expect screen.contains("This replaces the other pattern that begins on 1 Jun 2027.")
  expect screen.contains("You'll be asked about 1 moved or cancelled meeting that won't fit.")
  expect screen.contains("The meeting due on Wed 10 Mar 2027 would be lost. {advice}")
}

fn User.add_saturdays_from_4_march(edit self) {
  @edit_from("4 Mar 2027")
  @tick_weekdays([:wednesday, :saturday])
  @save()
}

fn User.shift_later_from_3_march(edit self) {
  @edit_from("3 Mar 2027")
  @choose(:on_holiday, "workday after")
  @save()
}

test "h warns of a meeting that's lost at an earlier edit's date, and waits for Enter" {
  var user = User.open(wednesdays(on_holiday: :later))
  user.add_saturdays_from_4_march()
  before = copy Fs.files["club.json"]
  expect warning(user.press_on("3 Mar 2027", "h")).contains("{due_3_march} lost.")
  expect warning(user.press("hkducef{right}")).contains("{due_3_march} lost.")
  expect warning(user.press(escape)).is_empty() and Fs.files["club.json"] == before
  expect saved_early_march() == "24 Feb, 3 Mar, 6 Mar"

  expect user.press("h{enter}").contains("Saved.") and saved_early_march() == "24 Feb, 6 Mar"
  expect user.press("u").contains("Undone") and Fs.files["club.json"] == before
}

test "the form warns of a meeting that's lost at an earlier edit's date, and one Enter saves" {
  var user = User.open(wednesdays(on_holiday: :later))
  user.add_saturdays_from_4_march()
  if each(true, false) { user.edit_all() } else { user.edit_from("1 Feb 2027") }
  user.paste(:holidays, ", 3 Mar 2027")
  screen = unwrapped(user.screen())
  expect screen.contains("{due_3_march} lost.") and not screen.contains(advice)
  user.save()
  expect saved_early_march() == "24 Feb, 6 Mar"
}

test "h warns of a meeting that it adds before an edit's date, and then of losing it" {
  var user = User.open(wednesdays(on_holiday: :earlier))
  user.edit_from("3 Mar 2027")
  user.tick_weekdays([:friday])
  user.save()
  expect warning(user.press("h")).contains("{due_3_march} added, on Tue 2 Mar 2027.")
  user.save()
  expect saved_early_march() == "24 Feb, 2 Mar, 5 Mar"
  expect warning(user.press("h")).contains("{due_3_march} lost.")
}

test "h warns of a meeting that it doubles, and not again at the next holiday" {
  var user = User.open(wednesdays(on_holiday: :earlier))
  user.shift_later_from_3_march()
  expect warning(user.press("h"))
    .contains("{due_3_march} held twice, on both Tue 2 Mar 2027 and Thu 4 Mar 2027.")
  user.save()
  expect saved_early_march() == "24 Feb, 2 Mar, 4 Mar"
  expect user.press_on("17 Mar 2027", "h").contains("Saved.")
  expect saved_between("11 Mar 2027", "23 Mar 2027") == "18 Mar"
}

test "h warns of a meeting that would be held three times, and c puts that right" {
  var user = User.open(wednesdays(on_holiday: :earlier))
  for (from, choice) in [("3 Mar 2027", "meet anyway"), ("4 Mar 2027", "workday after")] {
    user.edit_from(from)
    user.choose(:on_holiday, choice)
    user.save()
  }

  expect warning(user.press_on("3 Mar 2027", "h"))
    .contains("{due_3_march} held 3 times, on Tue 2 Mar 2027, Wed 3 Mar 2027 and Thu 4 Mar 2027.")
  user.save()
  for date in ["2 Mar 2027", "3 Mar 2027"] { _ = user.press_on(date, "c") }
  expect saved_between("24 Feb 2027", "10 Mar 2027") == "24 Feb, 4 Mar, 10 Mar"
}

test "h saves at once if a meeting only crosses a split" {
  var user = User.open(wednesdays(on_holiday: :later))
  user.edit_from("4 Mar 2027")
  user.save()
  expect user.press_on("3 Mar 2027", "h").contains("Saved.")
  expect saved_between("24 Feb 2027", "10 Mar 2027") == "24 Feb, 4 Mar, 10 Mar"
}

test "h warns before it asks, and u undoes it all in one step" {
  var user = User.open(wednesdays(on_holiday: :earlier))
  user.shift_later_from_3_march()
  _ = user.press("c")
  before = saved()
  expect warning(user.press("h")).contains("held twice")
  expect user.press(enter.repeat(2)).contains("was cancelled") and saved() == before
  _ = user.press(each(escape, "ku"))
  expect saved() == before and user.app.dialog is none
}

test "however many meetings are doubled, each is named on the screen before any is saved" {
  var series = wednesdays(on_holiday: :earlier)
  due = List.filled_by(14, at => Day(on("3 Mar 2027") + 14 * at))
  for day in due {
    series.schedule = series.schedule
      .revised_from(day, Revision { on_holiday: :later })
      .revised_from(day + 5, Revision { on_holiday: :earlier })
  }

  var user = User.open(series)
  user.edit_all()
  user.paste(:holidays, due.map(day => ", {days.text(day)}").join(""))
  form = unwrapped(user.screen())
  expect form.contains("Enter shows 8 more") and form.contains("Esc cancel")
  pages = [form, warning(user.press(enter)), warning(user.press(enter))]
  expect pages[1].contains("Enter Show 2 more Esc")
    and pages[2].contains("Enter Save it anyway Esc")
  for at, day in due {
    expect pages[at / 6].contains(
      "{days.full_text(day)} would be held twice, on both {days.full_text(day - 1)} and {days.full_text(day + 1)}."
    )
  }

  expect saved() == series
  (key, text) = each((enter, "Saved."), (escape, "Enter shows"))
  expect user.press(key).contains(text) and user.app.dialog is none
  expect (saved() == series) == (key == escape)
}
