// Keeps a series in a JSON file.
import io
import json { Json }
import time { Date }
import ./closures
import ./days
import ./holidays
import ./pattern { Interval, Pattern, Repeat }
import ./rule { Count, OnHoliday, Rule }
import ./schedule { BreakRecord, Part, Schedule, Shift }
import ./series { Series }

// The file has dates where the program has day numbers, so that a person can read it.
data SavedSeries {
  title: Text,
  parts: List<SavedPart>,
  moved: Map<Date, Date>,
  vacated: List<Date>,
  extras: List<Date> = [],
  spared: List<SavedShift> = [],  // These are the series' `kept_shifts`.
}

SavedSeries is Json { is_saved = true }

data SavedPart {
  from: Date?,  // The first part has none.
  start: Date,
  interval: Interval,
  repeat: Repeat,
  ending: SavedEnding,
  holidays: Text,
  on_holiday: OnHoliday,
  is_paused: Bool = false,  // This and `break_after` are its BreakRecord.
  closures: Text = "",
  break_after: Count? = none,
}

data SavedShift { due: Date, day: Date }

type SavedEnding = never_ends | on(Date) | after(Count)

pub data Damaged { reason: LogLine }

// The file no longer holds the series that the change was made to, but `found`.
pub data Changed { found: Series }

// Returns none if there's no file yet.
pub fn load(path: Path) -> Series? {
  contents = io.read(path) catch io.Error { reason: :missing, .. } { return none }
  decode(contents)
}

// Replaces `before` with `after` in one step, unless another program has changed the file.
pub fn save(path: Path, before: Series?, after: Series) {
  claim succeeds == (io.update returned _)
  claim if succeeds { replacement returned _ }
  claim before replacement(_, was, now) { identical(was, before) and identical(now, after) }

  io.update(path, wait: 2s, contents => replacement(contents, before, after))
}

// Returns what to write over the file's contents, which are none if there's no file.
fn replacement(contents: [u8]?, before: Series?, after: Series) -> List<u8> {
  claim if contents is some(bytes) {
    succeeds == (decode(bytes) returns held and held == before)
  } else {
    succeeds
  }

  claim if succeeds { result == encode(after).bytes }

  if contents is some(bytes) {
    found = decode(bytes)
    if found != before { fail Changed { found } }
  }

  encode(after).into_bytes()
}

fn encode(series: Series) -> Text {
  saved = SavedSeries {
    title: series.title,
    parts: series.schedule.parts.map(part => saved_part(part)),
    moved: Map.of(
      series.moved.keys().sorted(),
      held => (days.date(held), days.date(series.moved[held])),
    ),
    vacated: series.vacated.keys().sorted().map(day => days.date(day)),
    extras: series.extras.keys().sorted().map(day => days.date(day)),
    spared: series.kept_shifts.keys()
      .sorted_by(shift => (shift.day, shift.due))
      .map(shift => SavedShift { due: days.date(shift.due), day: days.date(shift.day) }),
  }

  json.pretty(json.encode(saved)) + "\n"
}

fn saved_part(part: Part) -> SavedPart {
  rule = part.rule
  SavedPart {
    from: if part.from == days.first_day { none } else { days.date(part.from) },
    start: days.date(rule.pattern.start),
    interval: rule.pattern.interval,
    repeat: rule.pattern.repeat,
    ending: match rule.ending {
      :never_ends => :never_ends
      :on(last) => :on(days.date(last))
      :after(count) => :after(count)
    },
    holidays: holidays.text(rule.holidays),
    on_holiday: rule.on_holiday,
    is_paused: part.record.by_days,
    closures: closures.text(rule.closures),
    break_after: part.record.by_count,
  }
}

fn decode(contents: [u8]) -> Series {
  saved = json.decode_saved<SavedSeries>(contents) catch e { fail Damaged { reason: "{e}" } }
  schedule = Schedule.of(saved.parts.map(part => read_part(part)))
    else fail Damaged { reason: "its parts are missing or out of order" }
  if schedule.record_on(days.last_day) != BreakRecord {} {
    fail Damaged { reason: "its last part is paused" }
  }

  Series {
    title: saved.title,
    schedule,
    moved: Map.of_pairs(
      saved.moved.map((held, planned) => (held.day_number(), planned.day_number()))
    ),
    vacated: Set.of(saved.vacated.map(date => date.day_number())),
    extras: Set.of(saved.extras.map(date => date.day_number())),
    kept_shifts: Set.of(saved.spared.map(shift => Shift {
      due: shift.due.day_number(),
      day: shift.day.day_number(),
    })),
  }
}

fn read_part(saved: SavedPart) -> Part {
  rule = Rule {
    pattern: Pattern {
      start: saved.start.day_number(),
      interval: saved.interval,
      repeat: saved.repeat,
    },
    ending: match saved.ending {
      :never_ends => :never_ends
      :on(last) => :on(last.day_number())
      :after(count) => :after(count)
    },
    holidays: holidays.parse(saved.holidays) catch e {
      fail Damaged { reason: "the holiday {e.entry} isn't a date" }
    },
    on_holiday: saved.on_holiday,
    closures: closures.parse(saved.closures) catch e {
      fail Damaged { reason: "the closure {e.entry} isn't a range of dates" }
    },
  }

  Part {
    from: saved.from.map(date => date.day_number()) else days.first_day,
    rule,
    record: BreakRecord { by_days: saved.is_paused, by_count: saved.break_after },
  }
}
