// The screen of a saved series, with a cursor on its calendars.
import extra/term_ui as ui
import extra/tui { Style }
import ./app { App }
import ./calendars
import ./days { Day, Month }
import ./english
import ./series { Series }

const side_width = 35

const moving_help = "Arrows, PgUp/PgDn  t today  g go to  Enter move it here  Esc leave it"
const browsing_help = """
  Arrows, PgUp/PgDn  n/p next/prev  t today  g go to  x export  u undo  q quit
  a extra  m move  c cancel  r restore  h holiday  e edit all  f edit from here
  """

pub fn show(edit app: App) {
  ui.row(height: :fill, gap: 1, () => {
    ui.column(width: :fixed(side_width), () => side_panels(app.series(), app.cursor))
    months(app)
  })

  ui.column(padding: (1, 0), () => {
    ui.label(english.day_text(app.series(), app.cursor), style: Style { bold: true })
    if app.mode is :moving(from) {
      ui.text(
        "Choose a new day for the meeting of {days.full_text(from)}.",
        style: ui.theme().focus,
      )
      ui.text(moving_help, style: ui.theme().muted)
    } else {
      ui.text(browsing_help, style: ui.theme().muted)
    }
  })

  cursor_keys(edit app)
  if app.mode is :moving(from) { moving_keys(edit app, from) } else { browsing_keys(edit app) }
}

fn is_typed(letter: Char) -> Bool { ui.is_pressed(:char(letter)) }

fn side_panels(series: Series, cursor: Day) {
  ui.panel(series.title, height: :at_most(13), () => {
    ui.text(english.describe(series.schedule, cursor).join("\n\n"))
  })

  ui.panel("Next meetings", height: :fill, () => ui.with_size((_, rows) => {
    coming = series.coming(cursor, rows)
    if coming.is_empty() { ui.label("None in sight.", style: ui.theme().muted) }
    for day in coming {
      remark = match series.kind_on(day) {
        :extra => "  extra"
        :moved(_) => "  moved"
        :kept_shift(_) | :planned => ""
      }

      ui.label("{days.full_text(day)}{remark}")
    }
  }))
}

fn months(app: App) {
  ui.column(width: :fill, () => {
    ui.with_size((columns, rows) => {
      // The months turn a page at a time, and one page begins with this month.
      count = calendars.capacity(columns, rows)
      month = days.month_of(app.cursor)
      first = Month(max(month - (month - days.month_of(app.today)).floor_mod(count), 0))
      page = calendars.marked(calendars.months_from(first, count), app.series())
      calendars.show(page, app.today, if app.dialog is none { app.cursor } else { none })
    })

    calendars.legend([:meeting, :moved_here, :vacated, :holiday, :closed])
  })
}

fn cursor_keys(edit app: App) {
  if ui.is_pressed(:left) { app.step_days(-1) }
  if ui.is_pressed(:right) { app.step_days(1) }
  if ui.is_pressed(:up) { app.step_days(-7) }
  if ui.is_pressed(:down) { app.step_days(7) }
  if ui.is_pressed(:page_up) { app.step_months(-1) }
  if ui.is_pressed(:page_down) { app.step_months(1) }
  if is_typed('n') { app.go_to_next_meeting() }
  if is_typed('p') { app.go_to_previous_meeting() }
  if is_typed('t') { app.cursor = app.today }
  if is_typed('g') { app.begin_go_to() }
}

fn browsing_keys(edit app: App) {
  if is_typed('a') { app.add_extra() }
  if is_typed('m') { app.begin_move() }
  if is_typed('c') { app.cancel_meeting() }
  if is_typed('r') { app.restore_meeting() }
  if is_typed('h') { app.toggle_holiday() }
  if is_typed('e') { app.edit_whole_series() }
  if is_typed('f') { app.edit_from_cursor() }
  if is_typed('x') { app.begin_export() }
  if is_typed('u') { app.undo() }
  if is_typed('q') { ui.quit() }
}

fn moving_keys(edit app: App, from: Day) {
  if ui.is_pressed(:enter) { app.move_to_cursor(from) }
  if ui.is_pressed(:escape) { (app.mode, app.cursor) = (:browsing, from) }
}
