import ./helpers { listed, on }

fn closed_in(year: Int, typed: Str) -> Text {
  closures = parse(typed)
  var closed = List<Day>()
  for day in on("1 Jan {year}")..=on("31 Dec {year}") {
    if is_closed(closures, day) { closed.push(day) }
  }

  listed(closed)
}

test closed_in {
  2027, ""                               => ""
  2031, "30 june TO 2 JULY,"             => "30 Jun, 1 Jul, 2 Jul"
  2027, "31 Dec to 2 Jan"                => "1 Jan, 2 Jan, 31 Dec"
  2027, "1 Jul to 1 Jul"                 => "1 Jul"
  2027, "1 Jul to 2 Jul, 2 Jul to 3 Jul" => "1 Jul, 2 Jul, 3 Jul"
  2027, "2027-04-05 to 6 Apr 2027"       => "5 Apr, 6 Apr"
  2027, "5 Apr 2027 to 5 Apr 2027"       => "5 Apr"
  2028, "2027-04-05 to 2027-04-16"       => ""
  2027, "28 Feb to 29 Feb"               => "28 Feb"
  2027, "29 Feb to 2 Mar"                => "1 Mar, 2 Mar"
  2028, "29 Feb to 2 Mar"                => "29 Feb, 1 Mar, 2 Mar"
  2027, "29 Feb to 29 Feb"               => ""
}

test "the entry that can't be read is named, with its flaw" {
  (entry, flaw): (Text, Flaw) = each(
    (each("1 Jul", "1 Jul to", "to", "1 Jun to 31 Jun", "1 Jul to 2 Jul to 3 Jul"), :not_a_range),
    ("1 Feb 2027 to 29 Feb 2027", :not_a_range),
    (each("1 Jul to 31 Aug 2027", "2027-07-01 to 31 Aug"), :one_year),
    ("16 Apr 2027 to 5 Apr 2027", :backwards),
  )
  expect parse("1 Jul to 31 Aug, {entry} ") fails Unreadable { entry, flaw }
}

test "a list reads back from its text" (a: Day, b: Day) {
  closures: List<Closure> = [
    :once(min(a, b), max(a, b)),
    :yearly(days.day_of_year(a), days.day_of_year(b)),
  ]
  expect parse(text(closures)) == closures
}
