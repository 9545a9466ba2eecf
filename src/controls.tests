import ./days { Weekday }
import ./helpers { left, right }

test "a choice goes round in both directions" {
  var chosen = Weekday.monday, session = ui.Session.new((20, 1))
  session.send_keys("{left}{left}{right}  ")
  frame = session.render((edit provider) => with ui.View = edit provider {
    choice("day", Weekday.all, edit chosen, day => day.title)
  })

  expect chosen == :tuesday and frame.text().trim() == "‹ Tuesday ›"
}

test "Space ticks and unticks the option under the cursor" {
  var ticked: List<Weekday> = [:monday], cursor = Weekday.monday, session = ui.Session.new((21, 1))
  session.send_keys(" {right} {left}{left} ")
  frame = session.render((edit provider) => with ui.View = edit provider {
    ticks("days", Weekday.all, edit ticked, edit cursor, day => day.title.first_bytes(1))
  })

  expect ticked == [:tuesday, :sunday] and frame.text().trim() == "M [T] W  T  F  S [S]"
  expect ui.highlighted_text(frame).trim() == "[S]"
}
