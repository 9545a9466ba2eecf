// Chooses the screen to show, and passes what the user decides there to the app.
import extra/term_ui as ui
import extra/tui { Style }
import ./app { App }
import ./crossings
import ./dialogs
import ./editor_view
import ./overview
import ./proposal

// This runs several times for each key, so it changes the state only inside a handler.
pub fn show(edit app: App) {
  ui.intercept_keys(_ => {
    app.notice = none
    false
  })

  dialogs.take_enter(edit app)
  match app.mode {
    :browsing | :moving(_) => overview.show(edit app)
    :editing(_) => form(edit app)
  }

  if app.dialog is some(dialog) { dialogs.show(edit app, dialog) }
  if app.notice is some(notice) {
    style = if notice.is_error { ui.theme().error } else { Style { color: :green } }
    ui.column(padding: (1, 0), () => ui.text(notice.text, style: style))
  }
}

fn form(edit app: App) {
  claim before App.propose(_, proposed) {
    old app.mode is :editing(opened)
      and identical(proposed.change, opened.change())
      and proposed.told == min(proposal.per_page, crossings.find(proposed.change).size)
  }

  today = app.today
  :editing(editor) = edit app.mode else return
  outcome = editor_view.show(edit editor, today) else return
  match outcome {
    // The form has shown the first page of warnings.
    :submitted(shown) => _ = app.propose(shown.turned())
    :abandoned => if app.saved is none { ui.quit() } else { app.mode = :browsing }
  }
}
