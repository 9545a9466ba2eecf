import ./closures
import ./helpers { on }
import ./pattern { Pattern }
import ./rule { Ending, OnHoliday, Revision, Rule }

// Saturday 1 January 2028 is a holiday, between the working days of 31 December and 3 January.
const new_year = on("1 Jan 2028")

fn firsts_of_months(on_holiday: OnHoliday) -> Series {
  pattern = Pattern { start: on("1 Nov 2027"), repeat: :monthly(:numbered(1)) }
  rule = Rule { pattern, ending: :never_ends, holidays: [:yearly(1, 1)], on_holiday }
  Series { title: "", schedule: Schedule.new(rule) }
}

// Says what an edit from this many days after New Year's Day does to that day's meeting.
fn fate(series: Series, offset: Int, revision: Revision) -> Text {
  found = find(Change.new(series, Day(new_year + offset), revision))
  if found == Crossings { doubled: [new_year] } { return "doubled" }
  if found == Crossings { lost: [new_year] } { return "lost" }
  expect found == Crossings {}
  ""
}

fn fate_of_choice(was: OnHoliday, offset: Int, chosen: OnHoliday) -> Text {
  fate(firsts_of_months(was), offset, Revision { on_holiday: chosen })
}

test fate_of_choice {
  :earlier, -1, :later => ""
  :earlier, 0, :later  => "doubled"
  :earlier, 2, :later  => "doubled"
  :earlier, 3, :later  => ""
  :earlier, 0, :meet   => "doubled"
  :earlier, 0, :skip   => ""
  :meet, 1, :later     => "doubled"
  :meet, 0, :earlier   => "lost"
  :later, -1, :earlier => ""
  :later, 0, :earlier  => "lost"
  :later, 2, :earlier  => "lost"
  :later, 0, :meet     => ""
  :later, 1, :meet     => "lost"
  :later, 0, :skip     => ""
  :skip, 0, :earlier   => ""
}

test "removing a holiday can double or lose its meeting" {
  revision = Revision { removed_holidays: [:yearly(1, 1)] }
  expect fate(firsts_of_months(:earlier), 0, revision) == "doubled"
  expect fate(firsts_of_months(:later), 1, revision) == "lost"
}

test "a meeting that was cancelled isn't doubled, but one that was moved is" {
  var cancelled = firsts_of_months(:earlier), moved = firsts_of_months(:earlier)
  cancelled.cancel(new_year - 1)
  moved.move(new_year - 1, new_year - 2)
  expect fate(cancelled, 0, Revision { on_holiday: :later }) == ""
  expect fate(moved, 0, Revision { on_holiday: :later }) == "doubled"
}

test "a meeting that was moved isn't lost, since it's asked about" {
  var series = firsts_of_months(:later)
  series.move(new_year + 2, new_year + 3)
  expect fate(series, 0, Revision { on_holiday: :earlier }) == ""
}

test "a meeting that the new ending rules out is neither doubled nor lost" {
  (was, chosen): (OnHoliday, OnHoliday) = each((:earlier, :later), (:later, :earlier))
  ending = each(
    Ending.after(if was is :earlier { 3 } else { 2 }),
    :on(if was is :earlier { new_year } else { new_year - 2 }),
  )
  expect fate(firsts_of_months(was), 0, Revision { on_holiday: chosen, ending }) == ""
}

test "an edit that undoes a doubling loses nothing, and a mere split isn't warned of" {
  doubled = Change.new(firsts_of_months(:meet), new_year + 1, Revision { on_holiday: :later }).draft
  expect fate(doubled, 1, each(Revision { on_holiday: :earlier }, Revision {})) == ""
}

test "a meeting that a closure skips is neither doubled nor lost" {
  (was, chosen, closure): (OnHoliday, OnHoliday, Text) = each(
    (:earlier, :later, each("1 Jan to 1 Jan", "3 Jan to 3 Jan")),
    (:later, :earlier, each("1 Jan to 1 Jan", "31 Dec to 31 Dec")),
  )
  revision = Revision { on_holiday: chosen, added_closures: closures.parse(closure) }
  expect fate(firsts_of_months(was), 0, revision) == ""
}
