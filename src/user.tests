// Types into the whole interface, whose series is in club.json. A test that uses this needs a fake
// disk.
import io
import extra/term_ui as ui
import ./app { App }
import ./days { Day, Weekday }
import ./editor { Editor }
import ./form { Field }
import ./helpers { all_dates, down, january, listed, on, right }
import ./pattern { Position }
import ./series { Series }
import ./store
import ./view

pub const enter = "\r"
pub const escape = "\x1b"
pub const page_up = "\x1b[5~"
pub const page_down = "\x1b[6~"
pub const clear = "\x15"  // Ctrl-U

pub data User { app: App, session: ui.Session }

// Starts the program on whatever the file holds, if there is one.
pub fn User.new(size: (Int, Int) = (80, 24), today: Day = january(6)) -> User {
  User { app: App.open("club.json", today), session: ui.Session.new(size) }
}

// Starts it on this series, on Wednesday 6 January 2027. The cursor is on the next meeting.
pub fn User.open(series: Series, size: (Int, Int) = (80, 24)) -> User {
  store.save("club.json", none, series)
  User.new(size)
}

// Returns the screen after these keys.
pub fn User.press(edit self, keys: Str) -> Text {
  @session.send_keys(keys, uses_alt: false)
  @session.render((edit provider) => with ui.View = edit provider { view.show(edit @app) }).text()
}

pub fn User.screen(edit self) -> Text { @press("") }

// Presses these keys with the cursor on this date.
pub fn User.press_on(edit self, date: Str, keys: Str) -> Text { @press("g{date}{enter}{keys}") }

// Leaves the cursor on the new day.
pub fn User.move(edit self, from: Str, to: Str) {
  _ = @press_on(from, "m")
  expect @press_on(to, enter).contains("Moved, and saved.")
}

pub fn User.edit_all(edit self) { expect @press("e").contains("The whole series") }

pub fn User.edit_from(edit self, date: Str) {
  expect @press_on(date, "f").contains("{date} onward")
}

// Submits the form, which has to be saved with no question.
pub fn User.save(edit self) { expect @press(enter).contains("Saved.") }

fn User.editor(self) -> Editor {
  :editing(editor) = @app.mode else panic("the form isn't open")
  editor
}

// Goes down the form to this field.
pub fn User.focus(edit self, field: Field) {
  expect @editor().fields().has(field)
  _ = @screen()
  while @session.focused_name() != field.name { _ = @press(down) }
}

// Replaces the field's text.
pub fn User.fill(edit self, field: Field, text: Str) {
  @focus(field)
  _ = @press("{clear}{text}")
}

// Pastes this after the field's text.
pub fn User.paste(edit self, field: Field, text: Str) {
  @focus(field)
  _ = @press("\x05\x1b[200~{text}\x1b[201~")  // Ctrl-E goes to the end.
}

// Picks the option that has this title.
pub fn User.choose(edit self, field: Field, title: Str) {
  @focus(field)
  for _ in 0..12 {
    rows = @press(right).lines().map(line => copy line)
    if rows.any(row => row.contains("›{field.label}") and row.contains("‹ {title} ›")) { return }
  }

  panic("{field.label} has no option {title}")
}

// Leaves just these ticked.
pub fn User.tick_weekdays(edit self, wanted: [Weekday]) {
  @focus(:weekdays)
  for _ in Weekday.all {
    (ticked, at) = (@editor().form.weekdays, @editor().weekday_cursor)
    _ = @press(if ticked.has(at) == wanted.has(at) { right } else { " {right}" })
  }
}

pub fn User.tick_positions(edit self, wanted: [Position]) {
  @focus(:positions)
  for _ in Position.all {
    (ticked, at) = (@editor().form.positions, @editor().position_cursor)
    _ = @press(if ticked.has(at) == wanted.has(at) { right } else { " {right}" })
  }
}

pub fn User.end_on(edit self, last_date: Str) {
  @choose(:ending_kind, "on a date")
  @fill(:last_date, last_date)
}

pub fn User.end_after(edit self, count: Int) {
  @choose(:ending_kind, "after so many")
  @fill(:count, "{count}")
}

// Exports the dates up to this one, and returns their rows.
pub fn User.export(edit self, last_date: Str) -> List<Text> {
  io.remove("dates.csv")
  expect @press("x{down}{clear}{last_date}{enter}").contains("Exported")
  io.read_text("dates.csv").lines()[1..].map(row => copy row)
}

pub fn saved() -> Series { store.load("club.json") else panic("nothing has been saved") }

pub fn saved_dates() -> Text { all_dates(saved()) }

pub fn saved_between(first: Str, last: Str) -> Text { listed(saved().dates(on(first), on(last))) }

pub fn saved_january() -> Text { saved_between("1 Jan 2027", "31 Jan 2027") }
