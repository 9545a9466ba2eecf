import time
import ./closures
import ./days { Weekday }
import ./english
import ./helpers { firsts_of_months, on, revised, series_of, wednesdays }
import ./holidays
import ./model { Near, SampleRule, near }
import ./pattern { Pattern, Position, Repeat }
import ./proposal { Proposal }
import ./rule { Ending, OnHoliday, Revision }

const new_year = on("1 Jan 2028")

// Says what an edit from this many days after New Year's Day does to that day's meeting.
fn fate(series: Series, offset: Int, revision: Revision) -> Text {
  found = find(Change.new(series, Day(new_year + offset), revision))
  crossed = found.first() else return ""
  expect found.size == 1 and crossed.due == new_year
  expect crossed.is_avoidable == (crossed.fate is not :added(_))
  match crossed.fate {
    :doubled(_) => "doubled"
    :lost => "lost"
    :added(_) => "added"
  }
}

fn fate_of_choice(was: OnHoliday, offset: Int, chosen: OnHoliday) -> Text {
  fate(firsts_of_months(was), offset, Revision { on_holiday: chosen })
}

test fate_of_choice {
  :earlier, -1, :later => ""
  :earlier, 0, :later  => "doubled"
  :earlier, 2, :later  => "doubled"
  :earlier, 3, :later  => ""
  :earlier, 0, :meet   => "doubled"
  :earlier, 0, :skip   => ""
  :meet, 1, :later     => "doubled"
  :meet, 0, :earlier   => "lost"
  :later, -1, :earlier => ""
  :later, 0, :earlier  => "lost"
  :later, 2, :earlier  => "lost"
  :later, 0, :meet     => ""
  :later, 1, :meet     => "lost"
  :later, 0, :skip     => ""
  :skip, 0, :earlier   => ""
  :skip, -1, :earlier  => ""
  :skip, 1, :later     => "added"
}

test "removing a holiday can double or lose its meeting" {
  revision = Revision { removed_holidays: [:yearly(1, 1)] }
  expect fate(firsts_of_months(:earlier), 0, revision) == "doubled"
  expect fate(firsts_of_months(:later), 1, revision) == "lost"
}

test "a meeting that was cancelled isn't doubled, but one that was moved is" {
  var cancelled = firsts_of_months(:earlier), moved = firsts_of_months(:earlier)
  cancelled.cancel(new_year - 1)
  moved.move(new_year - 1, new_year - 2)
  expect fate(cancelled, 0, Revision { on_holiday: :later }) == ""
  expect fate(moved, 0, Revision { on_holiday: :later }) == "doubled"
}

test "a meeting that was moved isn't lost, since it's asked about" {
  var series = firsts_of_months(:later)
  series.move(new_year + 2, new_year + 3)
  expect fate(series, 0, Revision { on_holiday: :earlier }) == ""
}

test "a meeting that the new ending rules out is neither doubled nor lost" {
  (was, chosen): (OnHoliday, OnHoliday) = each((:earlier, :later), (:later, :earlier))
  ending = each(
    Ending.after(if was is :earlier { 3 } else { 2 }),
    :on(if was is :earlier { new_year } else { new_year - 2 }),
  )
  expect fate(firsts_of_months(was), 0, Revision { on_holiday: chosen, ending }) == ""
}

test "an edit that undoes a doubling loses nothing, and a mere split isn't warned of" {
  doubled = Change.new(firsts_of_months(:meet), new_year + 1, Revision { on_holiday: :later }).draft
  expect fate(doubled, 1, each(Revision { on_holiday: :earlier }, Revision {})) == ""
}

test "a meeting that a closure skips is neither doubled nor lost" {
  (was, chosen, closure): (OnHoliday, OnHoliday, Text) = each(
    (:earlier, :later, each("1 Jan to 1 Jan", "3 Jan to 3 Jan")),
    (:later, :earlier, each("1 Jan to 1 Jan", "31 Dec to 31 Dec")),
  )
  revision = Revision { on_holiday: chosen, added_closures: closures.parse(closure) }
  expect fate(firsts_of_months(was), 0, revision) == ""
}

fn edited(series: Series, from: Str, revision: Revision) -> Series {
  Change.new(series, on(from), revision).draft
}

fn repeating(start: Str, repeat: Repeat) -> Revision {
  Revision { pattern: Pattern { start: on(start), repeat } }
}

fn with_holidays(series: Series, typed: Str) -> List<Crossing> {
  find(Change.new(series, days.first_day, Revision { added_holidays: holidays.parse(typed) }))
}

fn on_working_day(position: Position) -> Repeat { :monthly(:working_days([position])) }

test "a new choice for the whole series can add a meeting before an earlier edit" {
  series =
    edited(firsts_of_months(:skip), "1 Jan 2028", repeating("1 Jan 2028", :monthly(:numbered(15))))
  expect find(Change.new(series, days.first_day, Revision { on_holiday: :earlier }))
    == [Crossing { due: new_year, fate: :added(new_year - 1) }]
}

test "a holiday can take a month's last working day across an edit" {
  last = edited(wednesdays(), "1 Jan 2027", repeating("6 Jan 2027", on_working_day(:last)))
  series = edited(last, "31 Mar 2027", repeating("31 Mar 2027", on_working_day(:first)))
  expect with_holidays(series, "31 Mar 2027")
    == [Crossing { due: on("31 Mar 2027"), fate: :added(on("30 Mar 2027")) }]
  expect with_holidays(series, "30 Mar 2027, 1 Apr 2027").is_empty()
}

test "a new pattern's first working day isn't a shifted meeting" {
  revision = repeating("4 Jan 2027", on_working_day(:first))
  expect find(Change.new(wednesdays(), on("4 Jan 2027"), revision)).is_empty()
}

test "at an earlier edit, a meeting isn't lost if it's moved, cancelled, merged or closed out" {
  var series = wednesdays(on_holiday: :later)
  var revision = repeating("4 Mar 2027", :weekly([:wednesday, :saturday]))
  match each(0..4) {
    0 => series.cancel(on("3 Mar 2027"))
    1 => series.move(on("3 Mar 2027"), on("1 Mar 2027"))
    2 => revision = repeating("4 Mar 2027", :weekly([:wednesday, :thursday]))
    else => revision.added_closures = closures.parse("4 Mar to 5 Mar")
  }

  expect with_holidays(edited(series, "4 Mar 2027", revision), "3 Mar 2027").is_empty()
}

test "a meeting is lost if the one that it would join was cancelled" {
  thursdays = repeating("4 Mar 2027", :weekly([:thursday]))
  var series = edited(wednesdays(on_holiday: :later), "4 Mar 2027", thursdays)
  series.cancel(on("4 Mar 2027"))
  expect with_holidays(series, "3 Mar 2027") == [Crossing { due: on("3 Mar 2027"), fate: :lost }]
}

test "a holiday can cross the day that a series resumed, but its break begins like an ending" {
  ended = wednesdays(:on(on("30 Jun 2027")), :later)
  series = edited(ended, "2 Sep 2027", Revision { ending: :never_ends })
  expect with_holidays(series, "30 Jun 2027, 1 Sep 2027")
    == [Crossing { due: on("1 Sep 2027"), fate: :added(on("2 Sep 2027")) }]
}

// Whether the meeting that's due on this day has become one with another day's own.
fn is_merged(rule: Rule, placed: Map<Day, Day>, due: Day) -> Bool {
  not rule.pattern.repeat.is_by_working_day()
    and placed[due] != due
    and placed.get(placed[due]) == placed[due]
}

// Lists the due days whose meetings a change of rule on this day doubles, and those that it loses.
fn expected_crossings(before: Rule, after: Rule, from: Day) -> (List<Day>, List<Day>) {
  (old_days, new_days) = (model.placements_by_due_day(before), model.placements_by_due_day(after))
  is_new_pattern =
    after.pattern != before.pattern and Set.of(after.holidays) == Set.of(before.holidays)
  var doubled = List<Day>(), lost = List<Day>()
  for due in old_days.keys().sorted() {
    (was, some(will_be)) = (old_days[due], new_days.get(due)) else continue
    if was < before.pattern.start or is_merged(before, old_days, due) { continue }
    is_own = will_be >= after.pattern.start and not is_merged(after, new_days, due)
    if was < from <= will_be and is_own and (due >= after.pattern.start or not is_new_pattern) {
      doubled.push(due)
    }

    if will_be < from <= was and not model.expected_dates(before).has(will_be) { lost.push(due) }
  }

  (doubled, lost)
}

// Lists the due days that are named in the warnings which say this.
fn days_warned_of(change: Change, fate: Str) -> List<Day> {
  warnings = english.crossings_text(find(change)).filter(sentence => sentence.contains(fate))
  if warnings.is_empty() { return [] }
  named = warnings.map(sentence => Text(sentence.cut_text(" would be").0)).join(" ")
  words = named.replace(",", "").words().map(word => Text(word))
  List
    .filled_by(Size(words.size - 2), at => days.parse(words[at..at + 3].join(" ")))
    .filter_map(day => day)
}

test "from any date, the form names just the meetings that new holiday settings double or lose" (
  sample: SampleRule,
  other: SampleRule,
  is_every_week: Bool,
  has_new_pattern: Bool,
  position: Position?,
) {
  set_time_limit(120s)
  var before = Rule { ..sample.rule(), ending: :never_ends }
  if is_every_week {
    (before.pattern.start, before.pattern.interval) = (near(0), 1)
  }

  if position is some(nth) { before.pattern.repeat = :monthly(:working_days([nth])) }
  series = series_of(before)
  pattern = if has_new_pattern { other.rule().pattern } else { before.pattern }
  after = Rule { ..other.rule(), pattern, ending: :never_ends }
  for from in near(0)..near(30) {
    change = Change.new(series, from, Revision.between(before, after))
    expect (days_warned_of(change, "twice"), days_warned_of(change, "lost"))
      == expected_crossings(before, after, from)
  }
}

// A pattern whose meetings are too far apart for one holiday to bring two together.
type Sparse = weekly(Weekday) | numbered(time.Day) | working_day(Position)

fn sparse_rule(sparse: Sparse, on_holiday: OnHoliday) -> Rule {
  repeat: Repeat = match sparse {
    :weekly(weekday) => :weekly([weekday])
    :numbered(number) => :monthly(:numbered(number))
    :working_day(position) => :monthly(:working_days([position]))
  }

  Rule {
    pattern: Pattern { start: near(0), repeat },
    ending: :never_ends,
    holidays: [],
    on_holiday,
  }
}

// Gives each due day's meetings under one rule until `from`, and another from then on.
fn held_by_due_day(earlier: Rule, later: Rule, from: Day, holiday: Day?) -> Map<Day, List<Day>> {
  var held = Map<Day, List<Day>>()
  for (rule, is_later) in [(earlier, false), (later, true)] {
    holidays: List<Holiday> = if holiday is some(day) { [:once(day)] } else { [] }
    for due, day in model.placements_by_due_day(Rule { ..rule, holidays }) {
      if (day >= from) == is_later and day < near(99) { held.get_or_insert(due, []).push(day) }
    }
  }

  held
}

test "no holiday changes how often a meeting is held around an earlier edit, unless the form says so" (
  patterns: (Sparse, Sparse?),
  choices: (OnHoliday, OnHoliday),
  offset: Near,
) {
  set_time_limit(120s)
  shifting =
    [choices.0, choices.1].map(choice => if choice is :skip { OnHoliday.later } else { choice })
  (earlier, later) =
    (sparse_rule(patterns.0, shifting[0]), sparse_rule(patterns.1 else patterns.0, shifting[1]))
  from = near(20 + offset % 50)
  series = revised(series_of(earlier), from, Revision.between(earlier, later))
  for holiday in Day(from - 4)..Day(from + 4) {
    adding = Change.new(series, days.first_day, Revision { added_holidays: [:once(holiday)] })
    removing =
      Change.new(adding.draft, days.first_day, Revision { removed_holidays: [:once(holiday)] })
    (plain, off) =
      (held_by_due_day(earlier, later, from, none), held_by_due_day(earlier, later, from, holiday))
    for (change, was, now) in [(adding, plain, off), (removing, off, plain)] {
      said = english.cautions(Proposal.new(change)).join(" ")
      for due in Set.of(was.keys() + now.keys()) {
        (had, has) = (was.get(due) else [], now.get(due) else [])
        warning = "due on {days.full_text(due)} would be"
        if has.size == 2 and had.size < 2 {
          expect said.contains(
            "{warning} held twice, on both {days.full_text(has[0])} and {days.full_text(has[1])}."
          )
        } else if had.is_empty() == has.is_empty() {
          expect not said.contains(warning)
        } else if has is [day] {
          expect said.contains("{warning} added, on {days.full_text(day)}.")
            or is_merging(change, due)
        } else {
          expect said.contains("{warning} lost.") or is_merging(change, due)
        }
      }
    }
  }
}

// Whether either rule puts this meeting on a day that has another, before or after the change.
fn is_merging(change: Change, due: Day) -> Bool {
  [change.original, change.draft].any(series => series.schedule.parts.any(part => {
    day = model.placements_by_due_day(part.rule).get(due) else return false
    series.has_meeting_on(day)
      and model.placements_by_due_day(series.schedule.rule_on(day))
        .any((other, held) => other != due and held == day)
  }))
}
