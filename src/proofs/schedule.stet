// Lemmas about a schedule, each by induction on the day.
part of schedule

proof fn counts_never_fall(schedule: Schedule, day: Day, later: Day) {
  claim later < day or count_before(schedule, day) <= count_before(schedule, later)
  decreases later - days.first_day

  if later > day { counts_never_fall(schedule, day, later - 1) }
}

proof fn none_once_over(schedule: Schedule, day: Day, later: Day) {
  require schedule.is_over(day, count_before(schedule, day))
  claim later < day or not is_planned(schedule, later)

  counts_never_fall(schedule, day, later)
}

proof fn same_rules_give_same_dates(a: Schedule, b: Schedule, last: Day) {
  require every day: Day { day > last or agree_on(a, b, day) }
  claim count_before(a, last) == count_before(b, last)
  claim every day: Day { day > last or is_planned(a, day) == is_planned(b, day) }
  decreases last - days.first_day

  if last > days.first_day { same_rules_give_same_dates(a, b, last - 1) }
}

pub proof fn same_meetings_give_same_dates(a: Schedule, b: Schedule, end: Day) {
  require every day: Day {
    day >= end or b.meets_on(day, count_before(a, day)) == is_planned(a, day)
  }

  claim count_before(a, end) == count_before(b, end)
  claim every day: Day { day >= end or is_planned(a, day) == is_planned(b, day) }
  decreases end - days.first_day

  if end > days.first_day { same_meetings_give_same_dates(a, b, end - 1) }
}

spec fn meets_no_more(a: Schedule, b: Schedule, day: Day) -> Bool {
  every count: Int { b.meets_on(day, count) or not a.meets_on(day, count) }
}

proof fn fewer_meetings_count_less(a: Schedule, b: Schedule, end: Day) {
  require every day: Day { meets_no_more(a, b, day) }
  claim count_before(a, end) <= count_before(b, end)
  decreases end - days.first_day

  if end > days.first_day { fewer_meetings_count_less(a, b, end - 1) }
}
