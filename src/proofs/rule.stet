// Lemmas about giving a rule a later start.
part of rule

proof fn later_start_keeps_meetings(rule: Rule, start: Day, from: Day) {
  require rule.pattern.start <= start <= from and rule.pattern.is_in_active_period(start)
  require rule.on_holiday is not :later or start <= (rule.due_holiday_beside(from, -1) else from)
  claim meet_alike_from(rule.starting_on(start), rule, from)

  restarted = rule.starting_on(start)
  prove every day: Day {
    day < from or (restarted.meeting_on(day) is none) == (rule.meeting_on(day) is none)
  } by {
    if day >= from { same_shifts(rule, restarted, from, day) }
  }
}

proof fn same_shifts(rule: Rule, restarted: Rule, from: Day, day: Day) {
  require restarted.holidays == rule.holidays and restarted.on_holiday == rule.on_holiday
  require restarted.closures == rule.closures
  require restarted.pattern.start <= from <= day
  require rule.on_holiday is not :later
    or restarted.pattern.start <= (rule.due_holiday_beside(from, -1) else from)
  require every due: Day {
    restarted.pattern.is_due(rule.holidays, due)
      == (due >= restarted.pattern.start and rule.pattern.is_due(rule.holidays, due))
  }

  claim (restarted.nearest_holiday_taken_to(day) is none)
    == (rule.nearest_holiday_taken_to(day) is none)

  // A holiday before `from` that reaches `day` is beside `from` too. The new start takes in the
  // nearest such holiday, whose meeting goes to the same day.
  if rule.nearest_holiday_taken_to(day) is some(holiday) and holiday < from {
    prove is_due_beside(rule, from, -1, holiday)
  }
}
