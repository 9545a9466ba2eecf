// Chooses the screen to show, and passes what the user decides there to the app.
import extra/term_ui as ui
import extra/tui { Style }
import ./app { App, Warning }
import ./change { Change }
import ./crossings
import ./days { Day }
import ./editor_view
import ./english
import ./misfits { Reason }
import ./overview
import ./schedule { Shift }
import ./series { Exception }

// This runs several times for each key, so it changes the state only inside a handler.
pub fn show(edit app: App) {
  ui.intercept_keys(_ => {
    app.notice = none
    false
  })

  // This comes first, since the form sees Enter even under a dialog.
  if app.warning is not none and editor_view.is_intercepted(:enter) { app.accept_warning() }
  match app.mode {
    :browsing | :moving(_) | :confirming_extra(_) | :exporting(_) => overview.show(edit app)
    :editing(_) => form(edit app)
  }

  if app.warning is some(warning) { warning_dialog(edit app, warning) }
  if app.review is some(change) { question_dialog(edit app, change) }
  if app.mode is :confirming_extra(day) { closed_day_dialog(edit app, day) }
  if app.notice is some(notice) {
    style = if notice.is_error { ui.theme().error } else { Style { color: :green } }
    ui.column(padding: (1, 0), () => ui.text(notice.text, style: style))
  }
}

fn form(edit app: App) {
  claim before App.propose(_, change, told) {
    old app.mode is :editing(opened)
      and identical(change, opened.change())
      and told == crossings.per_screen
  }

  today = app.today
  :editing(editor) = edit app.mode else return
  outcome = editor_view.show(edit editor, today) else return
  match outcome {
    // The form sees Enter even under a dialog.
    :submitted(change) => if app.review is none { app.propose(change, told: crossings.per_screen) }
    :abandoned => if app.saved is none { ui.quit() } else { app.mode = :browsing }
  }
}

fn warning_dialog(edit app: App, warning: Warning) {
  untold = warning.crossed[warning.told..]
  left = untold.size - crossings.per_screen
  ui.dialog("warning", "Before this is saved", width: :fixed(68), gap: 1, () => {
    ui.text(
      english.crossings_text(untold.first_items(crossings.per_screen)).join("\n"),
      style: Style { bold: true },
    )
    ui.text(
      "A holiday takes it across an edit's date, or no longer does.\nYou can put the dates right afterwards, with a or c."
    )
    ui.column(() => {
      ui.label(if left > 0 { "Enter  Show {left} more" } else { "Enter  Save it anyway" })
      ui.label("  {escape_option}")
    })

    if ui.is_pressed(:escape) { app.abandon_warning() }
  })
}

// Each answer has a letter of its own, so that an Enter meant for the form can't drop a meeting.
fn question_dialog(edit app: App, change: Change) {
  claim before App.answer(_, answer) {
    match answer {
      :keep => last option('k', _) returned true
      :transfer => last option('t', _) returned true
      :drop => last option('d', _) returned true
    }
  }

  left = if change.questions.size > 1 {
    " ({change.questions.size - 1} more after this)"
  } else {
    ""
  }

  ui.dialog("question", "This no longer fits{left}", width: :fixed(68), gap: 1, () => {
    match change.questions[0] {
      :misfit(exception) => ask_about_exception(edit app, change, exception)
      :closed_extra(day) => ask_about_extra(edit app, day)
      :shifted(shift) => ask_about_shift(edit app, change, shift)
    }

    if ui.is_pressed(:escape) { app.abandon_review() }
  })
}

const escape_option = "Esc  Go back, and change nothing"

fn ask_about_exception(edit app: App, change: Change, exception: Exception) {
  ui.text(english.exception_text(exception), style: Style { bold: true })
  ui.text(
    change.reasons(exception).map(reason => reason_text(reason, exception.planned)).join("\n")
  )

  (keep, drop) = if change.draft.has_clash(exception) {
    ("Keep the move, and hold one meeting that day", "Drop the move")
  } else if exception.held is none {
    ("Keep the cancellation, in case that day comes back", "Drop the cancellation")
  } else if change.draft.schedule.has_meeting_on(exception.planned) {
    ("Keep the move", "Drop the move, and meet on the original day")
  } else {
    ("Keep it, as a moved meeting", "Drop the meeting")
  }

  ui.column(() => {
    if option('k', keep) { app.answer(:keep) }
    if change.substitute(exception) is some(day) {
      action = if exception.held is none {
        "Transfer it: cancel"
      } else {
        "Transfer it: hold it in place of"
      }

      if option('t', "{action} {days.full_text(day)}") { app.answer(:transfer) }
    }

    if change.can_drop(exception) and option('d', drop) { app.answer(:drop) }
    ui.label(escape_option)
  })
}

fn ask_about_extra(edit app: App, day: Day) {
  ui.text("There's an extra meeting on {days.full_text(day)}.", style: Style { bold: true })
  ui.text(reason_text(:closed(day), day))
  ui.column(() => {
    if option('k', "Keep the meeting") { app.answer(:keep) }
    if option('d', "Drop the meeting") { app.answer(:drop) }
    ui.label(escape_option)
  })
}

fn ask_about_shift(edit app: App, change: Change, shift: Shift) {
  day = days.full_text(shift.day)
  ui.text("The meeting due on {days.full_text(shift.due)} would go to {day}.", style: Style {
    bold: true,
  })

  exception = change.original.exceptions().first_where(it => it.planned == shift.day)
    else panic("that day was vacated")
  ui.text("{english.exception_text(exception)} That stays, either way.")
  if change.draft.moved.has(shift.day) or change.draft.extras.has(shift.day) {
    ui.text("That day has another meeting, and the two would become one.")
  }

  ui.column(() => {
    if option('k', "Keep the meeting, and hold it on {day}") { app.answer(:keep) }
    if option('d', "Drop the meeting, and leave it out") { app.answer(:drop) }
    ui.label(escape_option)
  })
}

fn closed_day_dialog(edit app: App, day: Day) {
  claim before App.add_extra(_) { last option('k', _) returned true }

  ui.dialog("closed day", "Add an extra meeting?", gap: 1, () => {
    ui.text(reason_text(:closed(day), day), style: Style { bold: true })
    ui.column(() => {
      if option('k', "Keep the meeting, and add it anyway") { app.add_extra() }
      ui.label(escape_option)
    })

    if ui.is_pressed(:escape) { app.mode = :browsing }
  })
}

fn reason_text(reason: Reason, planned: Day) -> Text {
  match reason {
    :clash => "The new pattern puts another meeting on the day that it moved to."
    :left_pattern => "The new pattern has no meeting on {days.full_text(planned)}."
    :past_end(held) => "{days.full_text(held)} is after the last date."
    :holiday(held) => "{days.full_text(held)} is a holiday."
    :closed(day) => "{days.full_text(day)} is closed."
  }
}

fn option(letter: Char, meaning: Str) -> Bool {
  ui.label("  {letter}  {meaning}")
  ui.is_pressed(:char(letter))
}
