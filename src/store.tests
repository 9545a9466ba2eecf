import sim
import system { FakeDisk }
import tasks
import ./helpers { all_dates, four_tuesdays, january }
import ./model { Near, SampleRevision, SampleRule, near }
import ./series { Exception }

with Fs, Disk, FileInfo, FileControl = FakeDisk.new()

const sample = `
  {"title":"Chess club","parts":[
  {"start":"2027-01-01","interval":1,"repeat":{"weekly":["tuesday"]},"ending":"never_ends",
    "holidays":"1 Jan, 26 Feb 2027","on_holiday":"skip"},
  {"from":"2027-01-20","start":"2027-01-20","interval":1,
    "repeat":{"monthly":{"working_days":["last"]}},"ending":{"after":5},
    "holidays":"1 Jan, 26 Feb 2027","on_holiday":"skip"}],
  "moved":{"2027-01-13":"2027-01-12"},"vacated":["2027-01-12","2027-01-19"]}
  `

fn load_text(contents: Str) -> Series? {
  Fs.files["club.json"] = copy contents.bytes
  load("club.json")
}

test "a saved file is read" {
  expect load_text(sample).map(series => all_dates(series)) == "5 Jan, 13 Jan, 29 Jan, 25 Feb"
}

test "a file from before extra meetings has none, and a move that left the pattern is a move" {
  // The second is what's saved if a kept move is then moved to its original day.
  held = each(13, 12)
  kept = sample.replace("tuesday", "thursday").replace(`"2027-01-13":`, "\"2027-01-{held}\":")
  series = load_text(kept) else panic("it was just written")
  expect series.extras.is_empty() and series.moved.get(january(held)) == january(12)
  expect all_dates(series) == "7 Jan, {held} Jan, 14 Jan, 29 Jan, 25 Feb, 31 Mar"
}

test "a missing file is a new series" { expect load("club.json") is none }

test "a series reads back as it was saved" (
  title: Text,
  rule: SampleRule,
  changes: List<(Near, SampleRevision)>,
  exceptions: List<(Near, Near?)>,
  extras: List<Near>,
  kept_shifts: List<(Near, Near)>,
) {
  var series = Series { title, schedule: Schedule.new(rule.rule()) }
  series.extras.extend(extras.map(offset => near(offset)))
  for (from, change) in changes.first_items(3) {
    series.schedule = series.schedule.revised_from(near(from), change.revision())
  }

  for (planned, held) in exceptions {
    series.add_exception(Exception {
      planned: near(planned),
      held: held.map(offset => near(offset)),
    })
  }

  series.kept_shifts.extend(kept_shifts.map(((due, day)) => Shift {
    due: near(due),
    day: near(day),
  }))

  expect decode(encode(series)) == series
}

test "a break reads back as it was saved" {
  schedule = four_tuesdays().schedule
    .with_records(january(6), january(19), (_, _) => BreakRecord { by_days: true })
    .with_records(days.first_day, january(6), (_, _) => BreakRecord { by_count: 2 })
  series = Series { ..four_tuesdays(), schedule }
  expect decode(encode(series)) == series
}

test "a damaged file is refused, and never overwritten" {
  damaged = each(
    "shopping list",
    sample.replace(`"interval":1`, `"interval":0`),
    sample.replace(`["tuesday"]`, "[]"),
    sample.replace(`"from":"2027-01-20",`, ""),
    sample.replace("26 Feb", "30 Feb"),
    sample.replace(`"interval":1`, `"interval":1,"is_paused":true`),
    sample.replace(`"interval":1`, `"interval":1,"break_after":3`),
    sample.replace(`"interval":1`, `"interval":1,"closures":"1 Jul"`),
    sample.replace(`"vacated"`, `"extras":["2027-02-30"],"vacated"`),
  )
  expect load_text(damaged) fails Damaged { .. }
  expect save("club.json", none, four_tuesdays()) fails Damaged { .. }
  expect Fs.files["club.json"] == damaged
}

test "a save doesn't overwrite someone else's change" {
  var theirs = four_tuesdays()
  theirs.cancel(january(5))
  save("club.json", none, theirs)
  expect save("club.json", four_tuesdays(), four_tuesdays()) fails Changed { found: theirs }
  expect save("club.json", none, four_tuesdays()) fails Changed { found: theirs }
  expect load("club.json") == theirs
}

test "of three saves at once, one is kept and the others are shown it" {
  sim.set_max_delay(10ms)  // Each gets its turn before it gives up waiting.
  save("club.json", none, four_tuesdays())
  titles: List<Text> = ["Bridge", "Go", "Whist"]
  seen = simulate(only: [], () => tasks.map(titles, title => {
    save("club.json", four_tuesdays(), Series { ..four_tuesdays(), title }) catch Changed(changed) {
      return changed.found.title
    }

    copy title
  }))

  kept = load("club.json")?.title
  expect titles.any(title => title == kept) and seen.all(title => title == kept)
}
