// These tests run the real main on a simulated machine, where it's Monday 1 March 2027.
import extra/tui
import server/scenarios {
  HostProcess, becomes_true, read_file, run_command, start_command, write_file,
}

fn on_machine(scene: fn()) { scenarios.run(main, autostart: false, scene) }

fn screen(program: HostProcess) -> Text {
  var pane = tui.Pane.new(80, 24, 0)
  _ = pane.push(program.terminal_output().bytes)
  pane.frame(0).text()
}

// Types the keys, and waits for the screen to show the text.
fn press(program: HostProcess, keys: Str, expected: Str) {
  program.type_text(keys)
  expect becomes_true(5s, () => screen(program).contains(expected))
}

test "a series is there the next time" with scenarios {
  on_machine(() => {
    first = start_command("", has_terminal: true)
    press(first, "Chess club\r", "Saved.")
    first.type_text("q")
    expect first.wait_for_exit(5s) == 0

    second = start_command("meetings.json", has_terminal: true)
    press(second, "", "Chess club")
    second.type_text("\x03")
    expect second.wait_for_exit(5s) == 130
  })
}

test "a file that isn't a series is left alone" with scenarios {
  on_machine(() => {
    write_file("notes", "shopping list")
    result = run_command("notes")
    expect result.exit_code == 1 and result.stderr.contains("doesn't hold a series")
    expect read_file("notes") == "shopping list"
  })
}

test "it says so if there's no terminal" with scenarios {
  on_machine(() => {
    result = run_command("")
    expect result.exit_code == 1 and result.stderr.contains("can't use the terminal")
  })
}
