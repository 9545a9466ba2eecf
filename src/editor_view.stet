// The form's screen: its fields, the coming dates on calendars, and the pattern in plain English.
import time
import extra/term_ui as ui
import extra/tui { Style }
import ./calendars
import ./change { Change }
import ./controls { choice, is_intercepted, ticks }
import ./days { Day, Month, Weekday }
import ./editor { Editor }
import ./english
import ./form { DayKind, EndingKind, Field, Frequency, Mistake }
import ./pattern { Position }
import ./proposal { Proposal }
import ./rule { OnHoliday }

pub type Outcome = submitted(Proposal) | abandoned

type Preview = ready(Proposal) | mistaken(Mistake)

const form_width = 35
const label_width = 11
const summary_height = 6
const all_months: List<time.Month> = [1, 2, 3, 4, 5, 6, 7, 8, 9, 10, 11, 12]

// Returns an outcome when the user is done with the form.
pub fn show(edit editor: Editor, today: Day) -> Outcome? {
  // No key changes which series is being edited, or from when.
  claim identical(editor.subject, old editor.subject)
  claim if result is some(:submitted(proposal)) {
    identical(proposal.change, (old editor).change()) and proposal.told == 0
  }

  preview = Preview.ready(Proposal.new(editor.change())) catch mistake { Preview.mistaken(mistake) }
  ui.row(height: :fill, gap: 1, () => {
    ui.panel(heading(editor), width: :fixed(form_width), height: :fill, () => {
      fields(edit editor, if preview is :mistaken(mistake) { mistake.field } else { none })
    })

    coming_dates(editor, preview, today)
  })

  legend(editor)
  ui.row(height: :fit, () => {
    // This props the summary open. It's taller only if a mistake or the warnings need the room.
    ui.column(width: :fixed(0), height: :fixed(summary_height), () => {})
    ui.column(width: :fill, padding: (1, 0), () => summary(preview, today))
  })

  ui.label(
    " ↑↓ field  ←→ choose  Space tick  PgUp/PgDn months  Enter save  Esc cancel",
    style: ui.theme().muted,
  )

  // A text input would take Enter for itself, and the scrolling fields would take the page keys.
  if is_intercepted(:page_down) { editor.page += 1 }
  if is_intercepted(:page_up) { editor.page -= 1 }
  if ui.is_pressed(:escape) { return :abandoned }
  if not is_intercepted(:enter) { return none }
  match preview {
    :ready(proposal) => return :submitted(proposal)
    :mistaken(mistake) => ui.focus(mistake.field.name)
  }

  none
}

fn heading(editor: Editor) -> Text {
  if editor.onward_from() is some(from) { return "From {days.full_text(from)} onward" }
  if editor.subject is none { "New series" } else { "The whole series" }
}

fn fields(edit editor: Editor, mistaken: Field?) {
  shown = editor.fields()
  focused = shown.find_where(field => ui.has_focus(field.name)) else 0
  if ui.is_pressed(:down) { ui.focus(shown[(focused + 1) % shown.size].name) }
  if ui.is_pressed(:up) { ui.focus(shown[(focused - 1).floor_mod(shown.size)].name) }

  ui.scroll("fields", takes_focus: false, () => {
    for at, field in shown {
      labeled_control(edit editor, field, at == focused, field == mistaken)
    }
  })

  ui.text(hint(editor, shown[focused]), style: ui.theme().muted)
}

fn labeled_control(edit editor: Editor, field: Field, is_focused: Bool, is_mistaken: Bool) {
  style = if is_mistaken {
    ui.theme().error
  } else if is_focused {
    ui.theme().focus
  } else {
    Style {}
  }

  marker = if is_focused { "›" } else { " " }
  ui.row(() => {
    ui.label("{marker}{field.label}", style: style, width: :fixed(label_width))
    control(edit editor, field)
  })
}

fn control(edit editor: Editor, field: Field) {
  name = field.name
  edit form = editor.form
  match field {
    :title => _ = ui.text_input(name, edit form.title, placeholder: "Meeting")
    :start => _ = ui.text_input(name, edit form.start)
    :frequency => choice(name, Frequency.all, edit form.frequency, it => it.name)
    :interval => {
      _ = ui.text_input(name, edit form.interval, width: :fit)
      ui.label(
        if form.interval.trim() == "1" { form.frequency.unit } else { "{form.frequency.unit}s" }
      )
    }
    :month => choice(name, all_months, edit form.month, it => time.month_names[it - 1])
    :day_kind => choice(name, DayKind.all, edit form.day_kind, it => day_kind_title(it))
    :day_number => _ = ui.text_input(name, edit form.day_number)
    :positions => ticks(
      name,
      Position.all,
      edit form.positions,
      edit editor.position_cursor,
      it => {
        if it is :last { "last" } else { "{Int(it) + 1}" }
      },
    )
    :weekdays => ticks(name, Weekday.all, edit form.weekdays, edit editor.weekday_cursor, it => {
      it.title.first_bytes(1)
    })
    :ending_kind => choice(name, EndingKind.all, edit form.ending_kind, it => ending_title(it))
    :last_date => _ = ui.text_input(name, edit form.last_date, placeholder: "31 Dec 2030")
    :count => _ = ui.text_input(name, edit form.count)
    :holidays => _ = ui.text_input(name, edit form.holidays, placeholder: "none", max_rows: 3)
    :on_holiday => choice(name, OnHoliday.all, edit form.on_holiday, it => on_holiday_title(it))
    :closures => _ = ui.text_input(name, edit form.closures, placeholder: "none", max_rows: 3)
  }
}

table day_kind_title(kind: DayKind) -> Str {
  :numbered     => "a day by number"
  :weekdays     => "a weekday"
  :working_days => "a working day"
}

table ending_title(kind: EndingKind) -> Str {
  :never_ends  => "never"
  :on_date     => "on a date"
  :after_count => "after so many"
}

table on_holiday_title(on_holiday: OnHoliday) -> Str {
  :meet    => "meet anyway"
  :skip    => "skip the meeting"
  :earlier => "workday before"
  :later   => "workday after"
}

fn hint(editor: Editor, field: Field) -> Text {
  match field {
    :start | :last_date => form.date_advice
    :day_number => "31 is the last day of any month."
    :positions => "Space ticks the {editor.position_cursor.name} in the month."
    :weekdays => "Space ticks {editor.weekday_cursor.title}."
    :count => "In the whole series, counting any that you cancel."
    :holidays =>
      "Such as 1 Jan, 26 Mar 2027, Easter+1, last Mon of May, 25 Dec observed. ↑↓ scrolls."
    :on_holiday => "What happens to a meeting that falls on a holiday."
    :closures => "Such as 1 Jul to 31 Aug,\n5 Apr 2027 to 16 Apr 2027"
    :title | :frequency | :interval | :month | :day_kind | :ending_kind => ""
  }
}

fn coming_dates(editor: Editor, preview: Preview, today: Day) {
  first = editor.onward_from() else today
  ui.with_size((columns, rows) => {
    count = calendars.capacity(columns, rows)
    page = match preview {
      :ready(proposal) => preview_page(proposal.change, first, editor.page, count)
      :mistaken(_) => calendars.Page { months: calendars.months_from(days.month_of(first), count) }
    }

    calendars.show(page, today)
  })
}

// It has the whole width, since a second row would leave no room for two rows of months.
fn legend(editor: Editor) {
  ui.row(() => {
    ui.spacer()
    if editor.subject is none {
      calendars.legend([:meeting, :holiday, :closed])
    } else {
      calendars.legend(calendars.Mark.all)
    }
  })
}

fn preview_page(change: Change, first: Day, page: Int, count: Size) -> calendars.Page {
  month = days.month_of(first)
  months = if page < 0 {
    calendars.months_from(Month(max(month + page * count, 0)), count)
  } else {
    calendars.months_with_meetings(change.draft, change.original, month, (page + 1) * count)
  }

  calendars.marked(months.last_items(count), change.draft, change.original)
}

fn summary(preview: Preview, today: Day) {
  match preview {
    :mistaken(mistake) =>
      ui.text("{mistake.field.label}: {mistake.message}", style: ui.theme().error)
    :ready(proposal) => {
      change = proposal.change
      paragraphs = english.describe(change.draft.schedule, change.from)
      outlook = english.outlook(change.draft, max(today, change.from))
      in_leftover_room(() => {
        ui.text(paragraphs.join("\n"), style: Style { bold: true })
        if not outlook.is_warning { ui.text(outlook.text) }
      })

      if outlook.is_warning { ui.text(outlook.text) }
      sentences = english.cautions(proposal)
      if not sentences.is_empty() {
        ui.text(sentences.join(" "), style: Style { color: :yellow })
      }
    }
  }
}

// Cuts its children to the room that the warnings leave. A column would ask for room for all of
// them, and push the calendars off the screen, but the height of `with_size` doesn't depend on
// them.
fn in_leftover_room(children: fn()) { ui.with_size((_, _) => children()) }
