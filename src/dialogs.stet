// Draws the dialog that's open, and passes what the user decides there to the app.
import extra/term_ui as ui
import extra/tui { Style }
import ./app { App, Dialog }
import ./change { Change }
import ./controls { is_intercepted }
import ./days { Day }
import ./english
import ./misfits { Reason }
import ./proposal { Proposal }
import ./schedule { Shift }
import ./series { Exception }

const narrow = 50
const wide = 68
const escape_option = "Esc  Go back, and change nothing"

// The form intercepts Enter even under a dialog. So this is called before the form is shown, and
// takes it for the two that can be over the form.
pub fn take_enter(edit app: App) {
  match app.dialog {
    some(:warning(_)) => if is_intercepted(:enter) { app.accept_warning() }
    some(:question(_)) => _ = is_intercepted(:enter)
    some(:go_to(_) | :export(_) | :closed_day(_)) | none => {}
  }
}

pub fn show(edit app: App, dialog: Dialog) {
  frame = frame_of(dialog)
  ui.dialog(frame.name, frame.title, width: :fixed(frame.width), gap: frame.gap, () => {
    match dialog {
      :go_to(_) => go_to(edit app)
      :export(_) => export(edit app)
      :closed_day(day) => confirm_extra(edit app, day)
      :warning(proposal) => warn(proposal)
      :question(change) => ask(edit app, change)
    }

    if ui.is_pressed(:escape) { app.close_dialog() }
  })
}

data Frame { name: Text, title: Text, width: Size = narrow, gap: Size = 1 }

fn frame_of(dialog: Dialog) -> Frame {
  match dialog {
    :go_to(_) => Frame { name: "go to", title: "Go to a date", gap: 0 }
    :export(_) => Frame { name: "export", title: "Export the dates as CSV" }
    :closed_day(_) => Frame { name: "closed day", title: "Add an extra meeting?" }
    :warning(_) => Frame { name: "warning", title: "Before this is saved", width: wide }
    :question(change) => {
      left = change.questions.size - 1
      more = if left > 0 { " ({left} more after this)" } else { "" }
      Frame { name: "question", title: "This no longer fits{more}", width: wide }
    }
  }
}

fn go_to(edit app: App) {
  today = days.text(app.today)
  edit typed = app.sought_date() else return
  if ui.text_input("date", edit typed, placeholder: today) { app.go_to(copy typed) }
  ui.label("Enter go  Esc cancel", style: ui.theme().muted)
}

fn export(edit app: App) {
  edit request = app.export_request() else return
  is_name_entered = labeled_input("File", edit request.name)
  is_date_entered = labeled_input("Up to", edit request.last_date)
  ui.label("↑↓ field  Enter export  Esc cancel", style: ui.theme().muted)
  if is_name_entered or is_date_entered { app.export() }
}

// Returns true when Enter is pressed in it.
fn labeled_input(label: Str, edit value: Text) -> Bool {
  var is_entered = false
  ui.row(() => {
    ui.label(label, width: :fixed(7))
    is_entered = ui.text_input(label, edit value)
  })

  is_entered
}

fn confirm_extra(edit app: App, day: Day) {
  claim before App.add_extra(_) { last option('k', _) returned true }

  ui.text(reason_text(:closed(day), day), style: Style { bold: true })
  ui.column(() => {
    if option('k', "Keep the meeting, and add it anyway") { app.add_extra() }
    ui.label(escape_option)
  })
}

fn warn(proposal: Proposal) {
  left = proposal.later_count()
  ui.text(english.crossings_text(proposal.page()).join("\n"), style: Style { bold: true })
  ui.text(
    "A holiday takes it across an edit's date, or no longer does.\nYou can put the dates right afterwards, with a or c."
  )
  ui.column(() => {
    ui.label(if left > 0 { "Enter  Show {left} more" } else { "Enter  Save it anyway" })
    ui.label("  {escape_option}")
  })
}

// The words of a question. An answer that has none isn't offered.
data Prompt {
  heading: Text,
  paragraphs: List<Text>,
  keep: Text,
  transfer: Text? = none,
  drop: Text?,
}

// Each answer has a letter of its own, so that an Enter meant for the form can't drop a meeting.
fn ask(edit app: App, change: Change) {
  claim before App.answer(_, answer) {
    match answer {
      :keep => last option('k', _) returned true
      :transfer => last option('t', _) returned true
      :drop => last option('d', _) returned true
    }
  }

  prompt = match change.questions[0] {
    :misfit(exception) => misfit_prompt(change, exception)
    :closed_extra(day) => extra_prompt(day)
    :shifted(shift) => shift_prompt(change, shift)
  }

  ui.text(prompt.heading, style: Style { bold: true })
  for paragraph in prompt.paragraphs { ui.text(paragraph) }
  ui.column(() => {
    if option('k', prompt.keep) { app.answer(:keep) }
    if prompt.transfer is some(meaning) and option('t', meaning) { app.answer(:transfer) }
    if prompt.drop is some(meaning) and option('d', meaning) { app.answer(:drop) }
    ui.label(escape_option)
  })
}

fn misfit_prompt(change: Change, exception: Exception) -> Prompt {
  reasons = change.reasons(exception).map(reason => reason_text(reason, exception.planned))
  (keep, drop) = if change.draft.has_clash(exception) {
    ("Keep the move, and hold one meeting that day", "Drop the move")
  } else if exception.held is none {
    ("Keep the cancellation, in case that day comes back", "Drop the cancellation")
  } else if change.draft.schedule.has_meeting_on(exception.planned) {
    ("Keep the move", "Drop the move, and meet on the original day")
  } else {
    ("Keep it, as a moved meeting", "Drop the meeting")
  }

  action = if exception.held is none { "cancel" } else { "hold it in place of" }
  Prompt {
    heading: english.exception_text(exception),
    paragraphs: [reasons.join("\n")],
    keep,
    transfer: change.substitute(exception)
      .map(day => "Transfer it: {action} {days.full_text(day)}"),
    drop: if change.can_drop(exception) { drop } else { none },
  }
}

fn extra_prompt(day: Day) -> Prompt {
  Prompt {
    heading: "There's an extra meeting on {days.full_text(day)}.",
    paragraphs: [reason_text(:closed(day), day)],
    keep: "Keep the meeting",
    drop: "Drop the meeting",
  }
}

fn shift_prompt(change: Change, shift: Shift) -> Prompt {
  exception = change.original.exceptions().first_where(it => it.planned == shift.day)
    else panic("that day was vacated")
  var paragraphs: List<Text> = ["{english.exception_text(exception)} That stays, either way."]
  if change.draft.moved.has(shift.day) or change.draft.extras.has(shift.day) {
    paragraphs.push("That day has another meeting, and the two would become one.")
  }

  day = days.full_text(shift.day)
  Prompt {
    heading: "The meeting due on {days.full_text(shift.due)} would go to {day}.",
    paragraphs,
    keep: "Keep the meeting, and hold it on {day}",
    drop: "Drop the meeting, and leave it out",
  }
}

fn reason_text(reason: Reason, planned: Day) -> Text {
  match reason {
    :clash => "The new pattern puts another meeting on the day that it moved to."
    :left_pattern => "The new pattern has no meeting on {days.full_text(planned)}."
    :past_end(held) => "{days.full_text(held)} is after the last date."
    :holiday(held) => "{days.full_text(held)} is a holiday."
    :closed(day) => "{days.full_text(day)} is closed."
  }
}

fn option(letter: Char, meaning: Str) -> Bool {
  ui.label("  {letter}  {meaning}")
  ui.is_pressed(:char(letter))
}
