// Controls of one row each, and keys that work in all of them, for the form.
import extra/term_ui as ui
import extra/tui { Key, Run, Style }

// Picks one of `options` with Left, Right or Space.
pub fn choice<T: Copy + Equal>(name: Str, options: [T], edit chosen: T, title: fn(T) -> Text) {
  from options

  ui.control(name, width: :fill, is_focused => {
    at = options.find(chosen) else panic("the choice is one of its options")
    if ui.is_pressed(:left) { chosen = options[(at - 1).floor_mod(options.size)] }
    if ui.is_pressed(:right) or ui.is_pressed(:char(' ')) {
      chosen = options[(at + 1) % options.size]
    }

    ui.label("‹ {title(chosen)} ›", style: Style { reverse: is_focused }, width: :fit)
  })
}

// Ticks any of `options`, which are then in brackets. Left and Right move `cursor`, and Space
// ticks.
pub fn ticks<T: Copy + Equal + Owned>(
  name: Str,
  options: [T],
  edit ticked: List<T>,
  edit cursor: T,
  title: fn(T) -> Text,
) {
  ui.control(name, width: :fill, is_focused => {
    at = options.find(cursor) else panic("the cursor is on one of the options")
    if ui.is_pressed(:left) { cursor = options[(at - 1).floor_mod(options.size)] }
    if ui.is_pressed(:right) { cursor = options[(at + 1) % options.size] }
    if ui.is_pressed(:char(' ')) {
      if ticked.find(cursor) is some(found) {
        _ = ticked.remove(found)
      } else {
        ticked.push(cursor)
      }
    }

    runs = options.map(option => {
      is_ticked = ticked.has(option)
      Run {
        text: if is_ticked { "[{title(option)}]" } else { " {title(option)} " },
        style: Style { bold: is_ticked, reverse: is_focused and option == cursor },
      }
    })

    ui.styled_text(runs, wraps: false)
  })
}

// Like `ui.is_pressed`, but it takes the key ahead of any widget, and even of a dialog. The first
// call for a key wins.
pub fn is_intercepted(key: Key) -> Bool {
  var is_pressed = false
  ui.intercept_keys(event => {
    is_pressed = event == :key(key, :plain)
    is_pressed
  })

  is_pressed
}
