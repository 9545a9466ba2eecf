import ./helpers { listed, on }
import ./pattern { Repeat }

// Easter 2027 makes four days off in a row, from Friday 26 to Monday 29 March.
fn easter_rule(repeat: Repeat, on_holiday: OnHoliday, start: Str = "1 Jan 2027") -> Rule {
  Rule {
    pattern: Pattern { start: on(start), repeat },
    ending: :never_ends,
    holidays: holidays.parse("26 Mar 2027, 29 Mar 2027"),
    on_holiday,
  }
}

fn around_easter(repeat: Repeat, on_holiday: OnHoliday, start: Str = "1 Jan 2027") -> Text {
  rule = easter_rule(repeat, on_holiday, start)
  var met = List<Day>()
  for day in on("22 Mar 2027")..=on("2 Apr 2027") {
    if rule.meets_on(day, met.size) { met.push(day) }
  }

  listed(met)
}

test "a meeting on a holiday is kept, skipped or taken to a working day" {
  expect around_easter(:weekly([:friday]), :meet) == "26 Mar, 2 Apr"
  expect around_easter(:weekly([:friday]), :skip) == "2 Apr"
  expect around_easter(:weekly([:friday]), :earlier) == "25 Mar, 2 Apr"
  expect around_easter(:weekly([:friday]), :later) == "30 Mar, 2 Apr"
  expect around_easter(:weekly([:monday]), :earlier) == "22 Mar, 25 Mar"
}

test "a weekend isn't a holiday" {
  expect around_easter(:weekly([:saturday]), each(OnHoliday.all)) == "27 Mar"
}

test "meetings that land on one day become one" {
  expect around_easter(:weekly([:monday, :tuesday, :friday]), :later)
    == "22 Mar, 23 Mar, 30 Mar, 2 Apr"
}

test "a day's meeting is its own, or else the nearest holiday's, and all that become it are listed" {
  (monday, tuesday, friday) = (on("29 Mar 2027"), on("30 Mar 2027"), on("26 Mar 2027"))
  shifted = easter_rule(:weekly([:monday, :friday]), :later)
  expect shifted.meeting_on(monday) is none and shifted.meeting_on(tuesday) == :in_place_of(monday)
  expect shifted.due_days_of(tuesday) == [monday, friday] and not shifted.merges(monday, tuesday)

  merged = easter_rule(:weekly([:monday, :tuesday]), :later)
  expect merged.meeting_on(tuesday) == :own and merged.due_days_of(tuesday) == [tuesday, monday]
  expect merged.merges(monday, tuesday) and not merged.merges(tuesday, tuesday)
}

test "a holiday doesn't take a meeting across the start" {
  expect around_easter(:weekly([:friday]), :earlier, "26 Mar 2027") == "2 Apr"
  expect around_easter(:weekly([:friday]), :later, "27 Mar 2027") == "2 Apr"
}

test "an ending includes its last date or its last meeting" {
  expect not Ending.on(10).has_passed(10, 0) and Ending.on(10).has_passed(11, 0)
  expect not Ending.after(3).has_passed(0, 2) and Ending.after(3).has_passed(0, 3)
}

test "the calendar's ends are no trouble" (rule: Rule) {
  day: Day = each(days.first_day, days.last_day)
  expect not rule.meets_on(day, 0) or day >= rule.pattern.start
}

test "the revision between two rules turns one into the other" (before: Rule, after: Rule) {
  revised = before.revised(Revision.between(before, after))
  expect Rule { ..revised, holidays: after.holidays, closures: after.closures } == after
  expect Set.of(revised.holidays) == Set.of(after.holidays)
  expect Set.of(revised.closures) == Set.of(after.closures)
  expect Revision.between(before, before).is_empty()
}
