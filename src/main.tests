// These tests run the real main on a simulated machine, where it's Monday 1 March 2027.
import json
import sim
import sockets { FakeSignals }
import system { FakeDisk, FakeEnv, FakeLog, FakeStdin, FakeStdout }
import unix { FakeTerminal, SignalKind }
import extra/tui
import server/scenarios {
  HostProcess, becomes_true, power_loss, wait, read_file, run_command, set_disk_fault,
  start_command, write_file,
}
import ./form { Field, Form }
import ./helpers { left }
import ./user { clear }

fn on_machine(scene: fn()) { scenarios.run(main, autostart: false, scene) }

fn screen(program: HostProcess) -> Text {
  var pane = tui.Pane.new(80, 24, 0)
  _ = pane.push(program.terminal_output().bytes)
  pane.frame(0).text()
}

// Types the keys, and waits for the screen to show the text.
fn press(program: HostProcess, keys: Str, expected: Str) {
  program.type_text(keys)
  expect becomes_true(5s, () => screen(program).contains(expected))
}

test "a series is there the next time" with scenarios {
  on_machine(() => {
    first = start_command("", has_terminal: true)
    press(first, "Chess club\r", "Saved.")
    first.type_text("q")
    expect first.wait_for_exit(5s) == 0

    second = start_command("meetings.json", has_terminal: true)
    press(second, "", "Chess club")
    second.type_text("\x03")
    expect second.wait_for_exit(5s) == 130
  })
}

// The Tabs that lead from one field to another, in a weekly form that ends after a count. They're
// worked out and not waited for one by one, since a longer run leaves time for fewer faults.
fn tabs(from: Field, to: Field) -> Text {
  weekly = Form { ..Form.new(0), ending_kind: :after_count }
  "\t".repeat(Field.all[Int(from)..Int(to)].count(field => weekly.uses(field)))
}

// Saves a series of four Mondays.
fn create_series() {
  program = start_command("", has_terminal: true)
  after_four = "{tabs(:title, :ending_kind)}{left}{tabs(:ending_kind, :count)}{clear}4"
  press(program, "Chess club{after_four}\r", "Saved.")
  program.type_text("q")
  expect program.wait_for_exit(5s) == 0
}

fn vacated_count() -> Int {
  json.parse(read_file("meetings.json") else panic("it was saved")).at("vacated").items().count()
}

// Starts two copies of the program, each with its cursor on a different meeting.
fn start_two_copies() -> List<HostProcess> {
  create_series()
  copies: List<HostProcess> = [
    start_command("", has_terminal: true),
    start_command("", has_terminal: true),
  ]
  press(copies[0], "", "Chess club")
  press(copies[1], "n", "Mon 8 Mar 2027: a meeting")
  copies
}

test "of two changes at the same moment, one is saved and the other is told so" with scenarios {
  on_machine(() => {
    // Longer delays can add up to more than a save waits for its turn, which is the next test.
    sim.set_max_delay(10ms)
    copies = start_two_copies()
    simulate(only: [], () => {
      for program in copies { program.type_text("c") }
      wait(5s)
    })

    expect copies.count(program => screen(program).contains("Cancelled, and saved.")) == 1
    expect copies.count(program => screen(program).contains("the file has changed")) == 1
    expect vacated_count() == 1
  })
}

test "a change that waits too long for another copy's save isn't made, and says so" with scenarios {
  on_machine(() => {
    copies = start_two_copies()
    set_disk_fault(:slow(4s))
    copies[0].type_text("c")
    wait(500ms)
    copies[1].type_text("c")
    wait(20s)

    expect screen(copies[0]).contains("Cancelled, and saved.")
    expect screen(copies[1]).contains("Not saved: \"meetings.json\"")
    expect screen(copies[1]).contains("Mon 8 Mar 2027: a meeting")
    expect vacated_count() == 1
  })
}

test "whatever fails, the file is whole, and has any change that was shown as saved"
    with scenarios {
  set_time_limit(120s)
  on_machine(() => {
    create_series()
    program = start_command("", has_terminal: true)
    press(program, "", "Chess club")
    simulate(() => {
      program.type_text("c")
      wait(5s)
    })

    was_shown = program.terminal_output().contains("Cancelled, and saved.")
    power_loss()
    expect vacated_count() == 1 or (vacated_count() == 0 and not was_shown)
    press(start_command("", has_terminal: true), "", "Chess club")
  })
}

test "a file that isn't a series is left alone" with scenarios {
  on_machine(() => {
    write_file("notes", "shopping list")
    result = run_command("notes")
    expect result.exit_code == 1 and result.stderr.contains("doesn't hold a series")
    expect read_file("notes") == "shopping list"
  })
}

test "it says so if there's no terminal" with scenarios {
  on_machine(() => {
    result = run_command("")
    expect result.exit_code == 1 and result.stderr.contains("can't use the terminal")
  })
}

const enter_full_screen = "\x1b[?1049h"
const leave_full_screen = "\x1b[?1049l"

type Exit = by_key(Text, code: u8) | by_signal(SignalKind)

// A scenario doesn't show its terminal's mode, so this calls main on fakes.
test "however it's ended, the terminal is put back and what was saved stays"
    with Env = FakeEnv.new(),
      Fs, Disk, FileInfo, FileControl = FakeDisk.new(),
      Log = FakeLog.new(),
      Signals = FakeSignals.new(),
      Stdin = FakeStdin { input: [], stays_open: true },
      Stdout, Console = FakeStdout.new(),
      Terminal = FakeTerminal.new() {
  run_as_written()  // If a key or a signal were lost, the program would rightly keep running.
  Stdin.after(1s, "Chess club\r")
  exit: Exit = each(
    :by_key("q", 0),
    :by_key("\x03", 130),
    :by_signal(:term),
    :by_signal(:hup),
    :by_signal(:int),
  )
  match exit {
    :by_key(key, code) => {
      Stdin.after(2s, key)
      expect main() == code
    }
    :by_signal(signal) => {
      Stdin.after(2s, "e, half renamed")
      Signals.after(3s, signal)
      _ = main()
      expect Signals.exit_signal == signal
    }
  }

  expect Terminal.has_set_mode and Terminal.mode is :normal
  expect Stdout.out.cut_bytes(enter_full_screen).1 is some(rest)
    and rest.contains(leave_full_screen)
  expect store.load("meetings.json")?.title == "Chess club"
}
