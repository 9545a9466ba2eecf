import ./helpers {
  all_dates, bank_holidays, down, january, left, on, revised, right, series_of, summer_and_winter,
  unwrapped, up,
}
import ./holidays { Holiday }
import ./model { Near, SampleRule, near }
import ./pattern { Pattern, Position, Repeat }
import ./rule { OnHoliday, Revision, Rule }

data Typed { screen: Text, focus: Text?, outcome: Outcome? }

// Types into a new form on Wednesday 6 January 2027.
fn after_typing(keys: Str, rows: Int = 24) -> Typed {
  var editor = Editor.new(january(6))
  var session = ui.Session.new((80, rows))
  var outcome: Outcome? = none
  session.send_keys(keys)
  frame = session.render((edit provider) => with ui.View = edit provider {
    if show(edit editor, january(6)) is some(done) { outcome = done }
  })

  Typed { screen: frame.text(), focus: session.focused_name(), outcome }
}

const last_working_day = "Committee{down}{down}{right}{down}{down}{right}{down} {left} "

test "the last working day of each month is restated and marked" {
  screen = after_typing(last_working_day).screen
  expect screen.contains("The last working day of each month, from 6 Jan 2027, with no end.")
  expect screen.contains("1  2  3  4  5 [last]")
  expect screen.contains("The next meeting is on Fri 29 Jan 2027.")
  expect ["29*", "26*", "31*", "30*"].all(mark => screen.contains(mark))
}

test "Enter submits the series from any field" {
  keys = "{last_working_day}{down}{left}{down}\x153{each("", up, down)}\r"
  expect after_typing(keys).outcome is some(:submitted(change))
    and change.draft.title == "Committee"
    and all_dates(change.draft) == "29 Jan, 26 Feb, 31 Mar"
}

test "each choice about holidays is named, restated and applied alike" {
  (presses, label, sentence, dates) = each(
    (0, "skip the meeting", "is skipped.", "6 Jan, 20 Jan"),
    (1, "workday before", "goes to the working day before.", "6 Jan, 12 Jan"),
    (2, "workday after", "goes to the working day after.", "6 Jan, 14 Jan"),
    (3, "meet anyway", "Holidays make no difference.", "6 Jan, 13 Jan"),
  )
  typed =
    after_typing("{up.repeat(4)}{left}{down}\x152{down}\x1513 Jan{down}{right.repeat(presses)}\r")
  expect typed.screen.contains(label) and unwrapped(typed.screen).contains(sentence)
  expect typed.outcome is some(:submitted(change)) and all_dates(change.draft) == dates
}

test "a yearly meeting is in the month that's chosen" {
  screen = after_typing(
    "{down}{down}{right}{right}{down}\x152{down}{right}{down}{left}{down}\x1529"
  ).screen
  expect screen.contains("‹ February ›") and screen.contains("The 29th of February every 2 years")
  expect screen.contains("The next meeting is on Sun 28 Feb 2027.")
    and screen.contains("February 2029")
}

test "a mistake is explained, and Enter goes to it" {
  typed = after_typing("{down}x{down}{down}\r")
  expect typed.screen.contains("Starts: Type a date such as")
  expect typed.focus == "start" and typed.outcome is none
}

test "a series can't end before it starts" {
  expect after_typing("{up.repeat(4)}{right}{down}1 Jan 2027").screen
    .contains("is before the start")
}

test "the page keys show later and earlier months" {
  expect after_typing("\x1b[6~").screen.contains("August 2027")
  expect after_typing("\x1b[6~\x1b[5~").screen.contains("January 2027")
  expect after_typing("\x1b[5~").screen.contains("September 2026")
}

test "on a short screen, the fields scroll to the one with the focus" {
  expect not after_typing("", rows: 15).screen.contains("On those")
  expect after_typing("{up}{up}", rows: 15).screen.contains("›On those")
}

// Whether the meeting that's due on this day has become one with another day's own.
fn is_merged(rule: Rule, placed: Map<Day, Day>, due: Day) -> Bool {
  not rule.pattern.repeat.is_by_working_day()
    and placed[due] != due
    and placed.get(placed[due]) == placed[due]
}

// Lists the due days whose meetings a change of rule on this day doubles, and those that it loses.
fn expected_crossings(before: Rule, after: Rule, from: Day) -> (List<Day>, List<Day>) {
  (old_days, new_days) = (model.placements_by_due_day(before), model.placements_by_due_day(after))
  is_new_pattern =
    after.pattern != before.pattern and Set.of(after.holidays) == Set.of(before.holidays)
  var doubled = List<Day>(), lost = List<Day>()
  for due in old_days.keys().sorted() {
    (was, some(will_be)) = (old_days[due], new_days.get(due)) else continue
    if was < before.pattern.start or is_merged(before, old_days, due) { continue }
    is_own = will_be >= after.pattern.start and not is_merged(after, new_days, due)
    if was < from <= will_be and is_own and (due >= after.pattern.start or not is_new_pattern) {
      doubled.push(due)
    }

    if will_be < from <= was and not model.expected_dates(before).has(will_be) { lost.push(due) }
  }

  (doubled, lost)
}

// Lists the due days that are named in the warnings which say this.
fn days_warned_of(change: Change, fate: Str) -> List<Day> {
  warnings =
    english.crossings_text(crossings.find(change)).filter(sentence => sentence.contains(fate))
  if warnings.is_empty() { return [] }
  named = warnings.map(sentence => Text(sentence.cut_text(" would be").0)).join(" ")
  words = named.replace(",", "").words().map(word => Text(word))
  List
    .filled_by(Size(words.size - 2), at => days.parse(words[at..at + 3].join(" ")))
    .filter_map(day => day)
}

test "from any date, the form names just the meetings that new holiday settings double or lose" (
  sample: SampleRule,
  other: SampleRule,
  is_every_week: Bool,
  has_new_pattern: Bool,
  position: Position?,
) {
  set_time_limit(120s)
  var before = Rule { ..sample.rule(), ending: :never_ends }
  if is_every_week {
    (before.pattern.start, before.pattern.interval) = (near(0), 1)
  }

  if position is some(nth) { before.pattern.repeat = :monthly(:working_days([nth])) }
  series = series_of(before)
  pattern = if has_new_pattern { other.rule().pattern } else { before.pattern }
  after = Rule { ..other.rule(), pattern, ending: :never_ends }
  for from in near(0)..near(30) {
    change = Change.new(series, from, Revision.between(before, after))
    expect (days_warned_of(change, "twice"), days_warned_of(change, "lost"))
      == expected_crossings(before, after, from)
  }
}

// A pattern whose meetings are too far apart for one holiday to bring two together.
type Sparse = weekly(Weekday) | numbered(time.Day) | working_day(Position)

fn sparse_rule(sparse: Sparse, on_holiday: OnHoliday) -> Rule {
  repeat: Repeat = match sparse {
    :weekly(weekday) => :weekly([weekday])
    :numbered(number) => :monthly(:numbered(number))
    :working_day(position) => :monthly(:working_days([position]))
  }

  Rule {
    pattern: Pattern { start: near(0), repeat },
    ending: :never_ends,
    holidays: [],
    on_holiday,
  }
}

// Gives each due day's meetings under one rule until `from`, and another from then on.
fn held_by_due_day(earlier: Rule, later: Rule, from: Day, holiday: Day?) -> Map<Day, List<Day>> {
  var held = Map<Day, List<Day>>()
  for (rule, is_later) in [(earlier, false), (later, true)] {
    holidays: List<Holiday> = if holiday is some(day) { [:once(day)] } else { [] }
    for due, day in model.placements_by_due_day(Rule { ..rule, holidays }) {
      if (day >= from) == is_later and day < near(99) { held.get_or_insert(due, []).push(day) }
    }
  }

  held
}

test "no holiday changes how often a meeting is held around an earlier edit, unless the form says so" (
  patterns: (Sparse, Sparse?),
  choices: (OnHoliday, OnHoliday),
  offset: Near,
) {
  set_time_limit(120s)
  shifting =
    [choices.0, choices.1].map(choice => if choice is :skip { OnHoliday.later } else { choice })
  (earlier, later) =
    (sparse_rule(patterns.0, shifting[0]), sparse_rule(patterns.1 else patterns.0, shifting[1]))
  from = near(20 + offset % 50)
  series = revised(series_of(earlier), from, Revision.between(earlier, later))
  for holiday in Day(from - 4)..Day(from + 4) {
    adding = Change.new(series, days.first_day, Revision { added_holidays: [:once(holiday)] })
    removing =
      Change.new(adding.draft, days.first_day, Revision { removed_holidays: [:once(holiday)] })
    (plain, off) =
      (held_by_due_day(earlier, later, from, none), held_by_due_day(earlier, later, from, holiday))
    for (change, was, now) in [(adding, plain, off), (removing, off, plain)] {
      said = cautions(change).join(" ")
      for due in Set.of(was.keys() + now.keys()) {
        (had, has) = (was.get(due) else [], now.get(due) else [])
        warning = "due on {days.full_text(due)} would be"
        if has.size == 2 and had.size < 2 {
          expect said.contains(
            "{warning} held twice, on both {days.full_text(has[0])} and {days.full_text(has[1])}."
          )
        } else if had.is_empty() == has.is_empty() {
          expect not said.contains(warning)
        } else if has is [day] {
          expect said.contains("{warning} added, on {days.full_text(day)}.")
            or is_merging(change, due)
        } else {
          expect said.contains("{warning} lost.") or is_merging(change, due)
        }
      }
    }
  }
}

// Whether either rule puts this meeting on a day that has another, before or after the change.
fn is_merging(change: Change, due: Day) -> Bool {
  [change.original, change.draft].any(series => series.schedule.parts.any(part => {
    day = model.placements_by_due_day(part.rule).get(due) else return false
    series.has_meeting_on(day)
      and model.placements_by_due_day(series.schedule.rule_on(day))
        .any((other, held) => other != due and held == day)
  }))
}

test "a mistake in a list names the field and the entry, shows how to write it and isn't saved" {
  (keys, label, entry, example) = each(
    (
      up.repeat(3),
      "Holidays",
      each("Easter+61", "fifth Mon of May", "25 Dec 2027 observed"),
      "25 Dec observed, last Mon of May",
    ),
    (
      up.repeat(1),
      "Closed",
      each("1 Jul", "1 Jul to 31 Aug 2027", "16 Apr 2027 to 5 Apr 2027", "1 Jun to 31 Jun"),
      "1 Jul to 31 Aug, 5 Apr 2027 to 16 Apr 2027",
    ),
  )
  typed = after_typing("{keys}, {entry}\r")
  said = unwrapped(typed.screen)
  expect said.contains("{label}: \"{entry}\"") and said.contains(example) and typed.outcome is none
}

test "the lists take full names in any case, and dates in numbers" {
  keys = "{up}{up}{up}, LAST monday OF august{down}{down}2027-04-05 to 2027-04-16\r"
  expect after_typing(keys).outcome is some(:submitted(change))
    and change.draft.schedule.last_rule().holidays.has(:by_weekday(:last, :monday, 8))
    and change.draft.meeting_after(on("31 Mar 2027")) == on("21 Apr 2027")
}

test "a daily series can be closed from 29 February, in a leap year or not" {
  year = each(2027, 2028)
  expect after_typing("{up}29 Feb to 2 Mar{down}{down}{down}{left}\r").outcome
      is some(:submitted(change))
    and change.draft.coming(on("28 Feb {year}"), 2) == [on("28 Feb {year}"), on("3 Mar {year}")]
}

test "in the tallest form, Up reaches every field and every row of both lists" {
  var editor = Editor.new(january(6)), session = ui.Session.new((80, 24)), seen = ""
  (editor.form.frequency, editor.form.ending_kind) = (:yearly, :after_count)
  (editor.form.holidays, editor.form.closures) = (bank_holidays, summer_and_winter)
  for _ in 0..21 {
    session.send_keys(up)
    frame = session.render((edit provider) => with ui.View = edit provider {
      _ = show(edit editor, january(6))
    })

    seen.add(frame.text().lines().filter(line => line.starts_with("│")).join("\n"))
  }

  unused: List<Field> = [:day_number, :last_date]
  expect Field.all.all(field => unused.has(field) or seen.contains("›{field.label}"))
  rows = [
    "1 Jan observed,",
    "Easter-2, Easter+1,",
    "first Mon of May,",
    "  last Mon of May,",
    "last Mon of Aug, 25",
    "Dec observed, 26 Dec",
    "  observed",
    "1 Jul to 31 Aug, 20",
    "Dec to 5 Jan",
  ]
  for row in rows { expect seen.contains(row) }
}

test "a long list of closures doesn't hide that there are no meetings" {
  years = List.filled_by(20, at => "1 Jan {2027 + at} to 1 Feb {2027 + at}").join(", ")
  screen = after_typing("{up}\x1b[200~{years}, 1 Jan to 31 Dec\x1b[201~").screen
  expect screen.contains("No meeting is in sight.") and screen.contains("April 2027")
}

test "a long entry doesn't hide how to write it" {
  entry = bank_holidays.replace(",", ";").repeat(4)
  screen = after_typing("{up}{up}{up}\x1b[200~{entry}\x1b[201~").screen
  expect unwrapped(screen).contains("(up to 60 days either side).")
}
