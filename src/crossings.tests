import ./closures
import ./helpers { firsts_of_months, on, wednesdays }
import ./holidays
import ./pattern { Pattern, Position, Repeat }
import ./rule { Ending, OnHoliday, Revision }

const new_year = on("1 Jan 2028")

// Says what an edit from this many days after New Year's Day does to that day's meeting.
fn fate(series: Series, offset: Int, revision: Revision) -> Text {
  found = find(Change.new(series, Day(new_year + offset), revision))
  crossed = found.first() else return ""
  expect found.size == 1 and crossed.due == new_year
  expect crossed.is_avoidable == (crossed.fate is not :added(_))
  match crossed.fate {
    :doubled(_) => "doubled"
    :lost => "lost"
    :added(_) => "added"
  }
}

fn fate_of_choice(was: OnHoliday, offset: Int, chosen: OnHoliday) -> Text {
  fate(firsts_of_months(was), offset, Revision { on_holiday: chosen })
}

test fate_of_choice {
  :earlier, -1, :later => ""
  :earlier, 0, :later  => "doubled"
  :earlier, 2, :later  => "doubled"
  :earlier, 3, :later  => ""
  :earlier, 0, :meet   => "doubled"
  :earlier, 0, :skip   => ""
  :meet, 1, :later     => "doubled"
  :meet, 0, :earlier   => "lost"
  :later, -1, :earlier => ""
  :later, 0, :earlier  => "lost"
  :later, 2, :earlier  => "lost"
  :later, 0, :meet     => ""
  :later, 1, :meet     => "lost"
  :later, 0, :skip     => ""
  :skip, 0, :earlier   => ""
  :skip, -1, :earlier  => ""
  :skip, 1, :later     => "added"
}

test "removing a holiday can double or lose its meeting" {
  revision = Revision { removed_holidays: [:yearly(1, 1)] }
  expect fate(firsts_of_months(:earlier), 0, revision) == "doubled"
  expect fate(firsts_of_months(:later), 1, revision) == "lost"
}

test "a meeting that was cancelled isn't doubled, but one that was moved is" {
  var cancelled = firsts_of_months(:earlier), moved = firsts_of_months(:earlier)
  cancelled.cancel(new_year - 1)
  moved.move(new_year - 1, new_year - 2)
  expect fate(cancelled, 0, Revision { on_holiday: :later }) == ""
  expect fate(moved, 0, Revision { on_holiday: :later }) == "doubled"
}

test "a meeting that was moved isn't lost, since it's asked about" {
  var series = firsts_of_months(:later)
  series.move(new_year + 2, new_year + 3)
  expect fate(series, 0, Revision { on_holiday: :earlier }) == ""
}

test "a meeting that the new ending rules out is neither doubled nor lost" {
  (was, chosen): (OnHoliday, OnHoliday) = each((:earlier, :later), (:later, :earlier))
  ending = each(
    Ending.after(if was is :earlier { 3 } else { 2 }),
    :on(if was is :earlier { new_year } else { new_year - 2 }),
  )
  expect fate(firsts_of_months(was), 0, Revision { on_holiday: chosen, ending }) == ""
}

test "an edit that undoes a doubling loses nothing, and a mere split isn't warned of" {
  doubled = Change.new(firsts_of_months(:meet), new_year + 1, Revision { on_holiday: :later }).draft
  expect fate(doubled, 1, each(Revision { on_holiday: :earlier }, Revision {})) == ""
}

test "a meeting that a closure skips is neither doubled nor lost" {
  (was, chosen, closure): (OnHoliday, OnHoliday, Text) = each(
    (:earlier, :later, each("1 Jan to 1 Jan", "3 Jan to 3 Jan")),
    (:later, :earlier, each("1 Jan to 1 Jan", "31 Dec to 31 Dec")),
  )
  revision = Revision { on_holiday: chosen, added_closures: closures.parse(closure) }
  expect fate(firsts_of_months(was), 0, revision) == ""
}

fn edited(series: Series, from: Str, revision: Revision) -> Series {
  Change.new(series, on(from), revision).draft
}

fn repeating(start: Str, repeat: Repeat) -> Revision {
  Revision { pattern: Pattern { start: on(start), repeat } }
}

fn with_holidays(series: Series, typed: Str) -> List<Crossing> {
  find(Change.new(series, days.first_day, Revision { added_holidays: holidays.parse(typed) }))
}

fn on_working_day(position: Position) -> Repeat { :monthly(:working_days([position])) }

test "a new choice for the whole series can add a meeting before an earlier edit" {
  series =
    edited(firsts_of_months(:skip), "1 Jan 2028", repeating("1 Jan 2028", :monthly(:numbered(15))))
  expect find(Change.new(series, days.first_day, Revision { on_holiday: :earlier }))
    == [Crossing { due: new_year, fate: :added(new_year - 1) }]
}

test "a holiday can take a month's last working day across an edit" {
  last = edited(wednesdays(), "1 Jan 2027", repeating("6 Jan 2027", on_working_day(:last)))
  series = edited(last, "31 Mar 2027", repeating("31 Mar 2027", on_working_day(:first)))
  expect with_holidays(series, "31 Mar 2027")
    == [Crossing { due: on("31 Mar 2027"), fate: :added(on("30 Mar 2027")) }]
  expect with_holidays(series, "30 Mar 2027, 1 Apr 2027").is_empty()
}

test "a new pattern's first working day isn't a shifted meeting" {
  revision = repeating("4 Jan 2027", on_working_day(:first))
  expect find(Change.new(wednesdays(), on("4 Jan 2027"), revision)).is_empty()
}

test "at an earlier edit, a meeting isn't lost if it's moved, cancelled, merged or closed out" {
  var series = wednesdays(on_holiday: :later)
  var revision = repeating("4 Mar 2027", :weekly([:wednesday, :saturday]))
  match each(0..4) {
    0 => series.cancel(on("3 Mar 2027"))
    1 => series.move(on("3 Mar 2027"), on("1 Mar 2027"))
    2 => revision = repeating("4 Mar 2027", :weekly([:wednesday, :thursday]))
    else => revision.added_closures = closures.parse("4 Mar to 5 Mar")
  }

  expect with_holidays(edited(series, "4 Mar 2027", revision), "3 Mar 2027").is_empty()
}

test "a meeting is lost if the one that it would join was cancelled" {
  thursdays = repeating("4 Mar 2027", :weekly([:thursday]))
  var series = edited(wednesdays(on_holiday: :later), "4 Mar 2027", thursdays)
  series.cancel(on("4 Mar 2027"))
  expect with_holidays(series, "3 Mar 2027") == [Crossing { due: on("3 Mar 2027"), fate: :lost }]
}

test "a holiday can cross the day that a series resumed, but its break begins like an ending" {
  ended = wednesdays(:on(on("30 Jun 2027")), :later)
  series = edited(ended, "2 Sep 2027", Revision { ending: :never_ends })
  expect with_holidays(series, "30 Jun 2027, 1 Sep 2027")
    == [Crossing { due: on("1 Sep 2027"), fate: :added(on("2 Sep 2027")) }]
}
