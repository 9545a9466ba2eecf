// These tests type into the whole interface, with a fake disk, on Wednesday 6 January 2027.
import system { FakeDisk }
import ./helpers { all_dates, four_tuesdays, january }
import ./store

with Fs, Disk, FileInfo, FileControl = FakeDisk.new()

const escape = "\x1b"

type User { app: App, session: ui.Session }

fn User.new(size: (Int, Int) = (80, 24)) -> User {
  User { app: App.open("club.json", january(6)), session: ui.Session.new(size) }
}

// Returns the screen after these keys.
fn User.press(edit self, keys: Str) -> Text {
  @session.send_keys(keys, uses_alt: false)
  @session.render((edit provider) => with ui.View = edit provider { show(edit @app) }).text()
}

fn saved_dates() -> Text? { store.load("club.json").map(series => all_dates(series)) }

test "with no file it opens the form, and Enter saves" {
  var user = User.new()
  expect user.press("").contains("New series")
  screen = user.press("Chess club\r")
  expect screen.contains("Saved.") and screen.contains("Every Wednesday")
  expect store.load("club.json")?.title == "Chess club"
}

test "leaving the first form quits without saving" {
  var user = User.new()
  _ = user.press("Chess club{escape}")
  expect user.session.has_quit() and saved_dates() is none
}

test "a form that can't be saved stays open, to try again" {
  var user = User.new()
  Fs.free_bytes = 0
  screen = user.press("Chess club\r")
  expect screen.contains("Not saved") and screen.contains("New series") and saved_dates() is none

  Fs.free_bytes = 1 << 20
  expect user.press("\r").contains("Saved.")
}

test "a series that someone else saved meanwhile is shown, and not overwritten" {
  var user = User.new()
  store.save("club.json", none, four_tuesdays())
  screen = user.press("Bridge club\r")
  expect screen.contains("the file has changed") and screen.contains("Chess club")
  expect store.load("club.json") == four_tuesdays()
}
