import ./helpers { bank_holidays, listed, on, tuesdays }
import ./model { Near, SampleRule, last_near, near }
import ./rule { Rule }

test "a holiday comes every year unless it names one" {
  holidays = parse("25 Dec, 26 Mar 2027,, 29 feb,")
  expect holidays == [:yearly(12, 25), :once(on("26 Mar 2027")), :yearly(2, 29)]
  expect is_holiday(holidays, on(each("25 Dec 2031", "26 Mar 2027", "29 Feb 2028")))
  expect not is_holiday(holidays, on(each("26 Mar 2028", "28 Feb 2027", "1 Mar 2027")))
}

test "weekends and holidays aren't working days" {
  holidays = parse("26 Mar 2027")
  expect is_working_day(holidays, on(each("25 Mar 2027", "29 Mar 2027")))
  expect not is_working_day(holidays, on(each("26 Mar 2027", "27 Mar 2027", "28 Mar 2027")))
}

test "the entry that can't be read is named" {
  expect parse("1 Jan, 30 Feb , 25 Dec") fails Unreadable { entry: "30 Feb" }
}

test "a list reads back from its text" (day: Day, week: Week, offset: EasterOffset) {
  date = days.date(day)
  holidays: List<Holiday> = [
    :once(day),
    :yearly(date.month, date.day),
    :by_weekday(week, days.weekday(day), date.month),
    :easter(offset),
    :observed(date.month, date.day),
  ]
  expect parse(text(holidays)) == holidays
}

fn holidays_between(typed: Str, first: Str, last: Str) -> Text {
  holidays = parse(typed)
  var found = List<Day>()
  for day in on(first)..=on(last) {
    if is_holiday(holidays, day) { found.push(day) }
  }

  listed(found)
}

fn in_2027_and_2028(typed: Str) -> Text { holidays_between(typed, "1 Jan 2027", "31 Dec 2028") }

test in_2027_and_2028 {
  "first Mon of May"      => "3 May, 1 May"
  "fourth Mon of May"     => "24 May, 22 May"
  "last Mon of May"       => "31 May, 29 May"
  "last Tues of Feb"      => "23 Feb, 29 Feb"
  "LAST monday OF august" => "30 Aug, 28 Aug"
  "Easter"                => "28 Mar, 16 Apr"
  "easter-2, EASTER + 1"  => "26 Mar, 29 Mar, 14 Apr, 17 Apr"
  "Easter-60, Easter+60"  => "27 Jan, 27 May, 16 Feb, 15 Jun"
}

test "Easter and its furthest offsets are the model's in every year" {
  offset: EasterOffset = each(-60, 0, 60)
  for year in 0..=9999 {
    expect is_holiday([:easter(offset)], Day(model.easter(year).day_number() + offset))
  }
}

test "a moving holiday that isn't plainly written is refused" {
  entry = each(
    "Easter+61",
    "Easter-61",
    "Easter+",
    "Easter 1",
    "Easter+-1",
    "Easter+1 0",
    "Easter-9223372036854775808",
    "Easter Monday",
    "fifth Mon of May",
    "last Mo of May",
    "last Mon in May",
    "last Mon of May 2027",
    "25 Dec 2027 observed",
    "2027-12-25 observed",
    "Easter observed",
  )
  expect parse("1 Jan, {entry}") fails Unreadable { entry }
}

test holidays_between {
  bank_holidays, "20 Dec 2027", "9 Jan 2028"                     => "25 Dec, 26 Dec, 27 Dec, 28 Dec, 1 Jan, 3 Jan"
  bank_holidays, "20 Dec 2028", "9 Jan 2029"                     => "25 Dec, 26 Dec, 1 Jan"
  bank_holidays, "20 Dec 2033", "31 Dec 2033"                    => "25 Dec, 26 Dec, 27 Dec"
  "1 Jan observed, 31 dec OBSERVED", "20 Dec 2033", "9 Jan 2034" => "31 Dec, 1 Jan, 2 Jan, 3 Jan"
  "25 Dec, 25 Dec observed", "20 Dec 2027", "9 Jan 2028"         => "25 Dec, 27 Dec"
  "27 Mar observed, Easter+1", "1 Mar 2027", "1 May 2027"        => "27 Mar, 29 Mar, 30 Mar"
  "29 Feb observed", "1 Jan 2031", "31 Dec 2032"                 => "29 Feb, 1 Mar"
  "1 Jan observed", "1 Jan 0000", "9 Jan 0000"                   => "1 Jan, 3 Jan"
}

fn expect_models_holidays(rule: Rule, first_year: Int, last: Day) {
  expected = model.with_extra_days(rule, first_year, days.date(last).year)
  for day in days.month_start(first_year * 12 + 11)..=last {
    expect is_holiday(rule.holidays, day) == model.is_holiday_of(expected, days.date(day))
  }
}

test "however they crowd together, the holidays are the model's" (
  sample: SampleRule,
  observed: List<Near>,
) {
  var rule = sample.rule()
  for date in observed.map(offset => days.date(near(offset))) {
    rule.holidays.push_unique(:observed(date.month, date.day))
  }

  expect_models_holidays(rule, 2027, last_near)
}

test "extra days are still owed after two years without a working day" {
  var holidays = parse("25 Dec observed, 26 Dec observed")
  for day in on("20 Dec 2026")..=on("31 Dec 2028") { holidays.push(:once(day)) }
  expect holidays_between(text(holidays), "1 Jan 2029", "1 Feb 2029") == "1 Jan, 2 Jan, 3 Jan"
}

test "extra days are carried over if a year has too few weekdays for them" {
  var rule = tuesdays()
  for date in days.date(on("1 Jan 2028")).through(days.date(on("18 Sep 2028"))) {
    rule.holidays.push(:observed(date.month, date.day))
  }

  expect_models_holidays(rule, 0, on("31 Dec 0002"))
}

test "a list of most of the year's dates doesn't slow down the days that it leaves" {
  var holidays = parse("30 Sep observed")
  for date in days.date(on("1 Jan 2028")).through(days.date(on("29 Sep 2028"))) {
    holidays.push(:yearly(date.month, date.day))
  }

  expect holidays_between(text(holidays), "1 Oct 9995", "9 Oct 9995") == "2 Oct"
}
