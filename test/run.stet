// Types into the built program, PROGRAM, on a terminal of its own. It makes the longest series that
// the calendar allows, moves a meeting and exports every date. Then it does so with the English
// bank holidays and two closures, then with an extra meeting too, and last with the whole year
// closed.
import exec
import io
import net
import settings
import tasks
import extra/tui

// Plays the program's output on `screen`, which is a terminal emulator, until that shows `text`.
fn wait_for(terminal: net.Conn, edit screen: tui.Pane, text: Str) {
  while not screen.frame(0).text().contains(text) {
    output = tasks.limit_waits(60s, () => terminal.next()) catch _ { none }
    _ = screen.push(output else panic("it didn't show {text}, but {screen.frame(0).text()}"))
  }
}

fn press(terminal: net.Conn, edit screen: tui.Pane, keys: Str, expected: Str) {
  terminal.add(keys.bytes)
  wait_for(terminal, edit screen, expected)
}

// Presses the key once for each of these labels, and waits for the focus to reach that field.
fn go_through(terminal: net.Conn, edit screen: tui.Pane, key: Str, labels: [Str]) {
  for label in labels { press(terminal, edit screen, key, "›{label}") }
}

const up = "\x1b[A"
const right = "\x1b[C"
const left = "\x1b[D"
const clear = "\x15"  // Ctrl-U

fn check_export() {
  contents = io.read_text("dates.csv")
  next_row = "\r\n0000-01-03,Monday,Vigil,\r\n"
  if not contents.first_bytes(200).contains("Moved from Sun 2 Jan 0000{next_row}") {
    panic("the export begins {contents.first_bytes(200)}")
  }

  if not contents.ends_with("9999-12-31,Friday,Vigil,\r\n") { panic("the export ends too soon") }
}

const bank_holidays = "1 Jan observed, Easter-2, Easter+1, first Mon of May, last Mon of May, "
  + "last Mon of Aug, 25 Dec observed, 26 Dec observed"

fn main() {
  program = settings.program("PROGRAM") else panic("PROGRAM isn't set")
  options = exec.Start {
    input: :terminal,
    output: :terminal,
    rows: 24,
    columns: 80,
    input_permit: exec.any_input(),
  }

  :started(child) = exec.start("{program} vigil.json", options) else panic("it didn't start")
  terminal = Exec.stream(child, :input) else panic("it has no terminal")
  var screen = tui.Pane.new(80, 24, 0)
  wait_for(terminal, edit screen, "New series")

  press(terminal, edit screen, "Vigil\t", "›Starts")
  press(terminal, edit screen, "{clear}2 Jan 0000\t", "›Repeats")
  press(terminal, edit screen, left, "Every day, from 2 Jan 0000")
  go_through(terminal, edit screen, "\t", ["Every", "Ends"])
  press(terminal, edit screen, right, "on a date")
  go_through(terminal, edit screen, "\t", ["Last date"])
  press(terminal, edit screen, "31 Dec 9999\t", "›Holidays")
  press(terminal, edit screen, "{clear}\r", "Saved.")
  press(terminal, edit screen, "g2 Jan 0000\rm{left}\r", "Moved, and saved.")
  press(terminal, edit screen, "x\r", "Exported 3,652,424 dates")
  check_export()

  press(terminal, edit screen, "e", "The whole series")
  go_through(terminal, edit screen, up, ["Closed", "On those", "Holidays"])
  press(terminal, edit screen, "{bank_holidays}\t", "›On those")
  go_through(terminal, edit screen, "\t", ["Closed"])
  press(terminal, edit screen, "1 Jul to 31 Aug, 20 Dec to 5 Jan\r", "Sat 1 Jan 0000 is closed.")
  press(terminal, edit screen, "dx\r\r", "Exported 2,822,425 dates")
  press(terminal, edit screen, "a", "Add an extra meeting?")
  press(terminal, edit screen, "kx\r\r", "Exported 2,822,426 dates")
  press(terminal, edit screen, "e{up}", "›Closed")
  press(terminal, edit screen, ", 1 Jan to 31 Dec\rn", "There's no later meeting.")
  terminal.add("q".bytes)

  // Read to the end, since it can't end while the terminal's buffer is full.
  while tasks.limit_waits(60s, () => terminal.next()) is not none {}
  if not exec.wait_for_end(child) is :exited(0) { panic("it didn't end cleanly") }
}
