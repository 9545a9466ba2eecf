import ./helpers { january }
import ./model { SampleRule }

test "a new form meets on its first day, at any frequency" (day: Day, frequency: Frequency) {
  day_kind: DayKind = each(:numbered, :weekdays)
  rule = Form { ..Form.new(day), frequency, day_kind, holidays: "" }.rule()
  expect rule.meets_on(day, 0)
}

test "the last working day of each month, ten times" {
  form = Form {
    ..Form.new(january(6)),
    frequency: :monthly,
    day_kind: :working_days,
    positions: [:last],
    ending_kind: :after_count,
  }

  expect form.rule() == Rule {
    pattern: Pattern { start: january(6), repeat: :monthly(:working_days([:last])) },
    ending: :after(10),
    holidays: [:yearly(1, 1), :yearly(12, 25)],
    on_holiday: :skip,
  }
}

fn mistaken_field(form: Form) -> Field? {
  _ = form.rule() catch mistake { return mistake.field }
  none
}

test "a mistake names its field" {
  form = Form.new(january(6))
  monthly = Form { ..form, frequency: :monthly }
  expect mistaken_field(Form { ..form, start: "soon" }) == :start
  expect mistaken_field(Form { ..form, interval: each("", "0", "-1", "9223372036854775808") })
    == :interval
  expect mistaken_field(Form { ..form, weekdays: [] }) == :weekdays
  expect mistaken_field(Form { ..monthly, positions: [] }) == :positions
  expect mistaken_field(Form { ..monthly, day_kind: :numbered, day_number: "32" }) == :day_number
  expect mistaken_field(Form { ..form, ending_kind: :on_date }) == :last_date
  expect mistaken_field(Form { ..form, ending_kind: :after_count, count: "0" }) == :count
  expect mistaken_field(Form { ..form, holidays: "Whitsun" }) == :holidays
  expect mistaken_field(Form { ..form, closures: "1 Jul" }) == :closures
}

test "a hidden field is never the mistake" (generated: Form) {
  form = Form { ..generated, start: "6 Jan 2027", interval: "1", holidays: "" }
  if mistaken_field(form) is some(field) { expect form.uses(field) }
}

test "a form that's filled in from a rule gives that rule's dates" (sample: SampleRule) {
  expect model.expected_dates(Form.of("", sample.rule()).rule())
    == model.expected_dates(sample.rule())
}

test "any start, interval and ending read back from the form" (
  pattern: Pattern,
  ending: Ending,
  on_holiday: OnHoliday,
) {
  rule = Rule { pattern, ending, holidays: [:once(pattern.start), :yearly(2, 29)], on_holiday }
  var read_back = Form.of("", rule).rule()

  // The form puts ticks in order, so the test above compares those by their dates.
  read_back.pattern.repeat = pattern.repeat
  expect read_back == rule
}
