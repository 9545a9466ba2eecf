import ./change { Change }
import ./helpers { january }
import ./pattern { Pattern }
import ./rule { Revision }
import ./sample_changes { asked_about, dates_after, to_thursdays, with_extra, with_move }

test "of two meetings that are equally near, the later is the substitute" {
  pattern = Pattern { start: january(1), repeat: :weekly([:monday, :wednesday]) }
  change = Change.new(with_move(12, 15), days.first_day, Revision { pattern })
  expect dates_after(change, :transfer) == "4 Jan, 6 Jan, 11 Jan, 15 Jan"
}

test "a transfer never reaches an earlier meeting" {
  change = Change.new(with_move(19, 20), january(19), Revision { ending: :after(2) })
  expect change.substitute(asked_about(change)) is none
}

test "a transfer passes over an extra meeting's day" {
  change = to_thursdays(with_extra(14, with_move(12, 13)))
  expect dates_after(change, :transfer) == "13 Jan, 14 Jan, 21 Jan, 28 Jan"
}
