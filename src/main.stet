// meetings [FILE]
//
// Sets up and edits a repeating meeting on the terminal. The series is kept in FILE.
import cli
import io
import screen_io { ScreenIo }
import system
import terminal
import zone
import extra/term_ui as ui
import ./app { App }
import ./change
import ./dialogs
import ./export
import ./store
import ./view

// Sets up and edits a repeating meeting, which is kept in FILE, or else in meetings.json.
data Options { file: cli.File? }

Options is cli.Cli { file as "FILE" }

// The claims about what's saved are on these functions, so there mustn't be a way around them.
claim never uses files except [files.read, store.save, export.Request.save]
claim never uses store.save except [App.save]

claim never uses App.save except [
  App.submit,
  App.add_extra,
  App.move_to_cursor,
  App.cancel_meeting,
  App.restore_meeting,
  App.undo,
]

claim never uses App.submit except [App.propose, App.answer]
claim never uses App.propose except [view.form, App.toggle_holiday, App.accept_warning]
claim never uses change.Change.answer except [dialogs.ask]

// How long the program has to finish after a signal such as SIGTERM.
const time_to_stop = 5s

// Takes over the terminal, runs the view until it ends, and then puts the terminal back.
fn run_on_screen(edit app: App) -> ui.Ending {
  (ending, received) = terminal.full_screen(time_to_stop, screen => with ScreenIo = screen.io() {
    ui.run(
      edit app,
      ui.Options { uses_alt: false },
      (edit draft, edit provider) => with ui.View = edit provider { view.show(edit draft) },
    )
  })

  // If a signal stopped the program, it exits by that signal once main has returned.
  if received is some(signal) { Signals.exit_with_signal(signal) }
  ending
}

fn main() -> u8 {
  options = cli.read<Options>("meetings") catch e { return cli.report(e) }
  file: Path = if options.file is some(named) { named.path() } else { "meetings.json" }
  local_zone = zone.local(system.time_zone()) catch e { return io.report(1, "meetings: {e}") }
  today = local_zone.to_local(Clock.now()).date.day_number()

  var app = App.open(file, today) catch e {
    return match e {
      io.Error(error) => io.report(1, "meetings: {error}")
      store.Damaged(damage) =>
        io.report(1, "meetings: that file doesn't hold a series: {damage.reason}")
    }
  }

  ending = run_on_screen(edit app) catch e {
    return io.report(1, "meetings: can't use the terminal: {e}")
  }

  match ending {
    :quit => 0
    :interrupted => 130  // as a shell reports Ctrl-C
  }
}
