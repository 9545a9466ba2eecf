import system { FakeDisk }
import ./helpers { four_tuesdays, january, on, series_of, tuesdays }
import ./model { SampleRule, last_near }
import ./rule { Revision }

with Fs, Disk, FileInfo, FileControl = FakeDisk.new()

fn rows(series: Series) -> List<List<Text>> {
  text = csv_text(series, series.dates(days.first_day, days.last_day))
  csv.rows(text.trim_prefix(byte_order_mark), ',')
}

test "each meeting has a row, which says why it isn't on its usual day" {
  var series = Series { ..four_tuesdays(), title: `Chess, "blitz"` }
  revision = Revision { added_holidays: [:yearly(1, 26)], on_holiday: :earlier }
  series.schedule = series.schedule.revised_from(days.first_day, revision)
  series.move(january(5), january(14))
  series.cancel(january(19))
  series.add_extra(january(16))
  expect rows(series) == [
    ["Date", "Weekday", "Event", "Note"],
    ["2027-01-12", "Tuesday", series.title, ""],
    ["2027-01-14", "Thursday", series.title, "Moved from Tue 5 Jan 2027"],
    ["2027-01-16", "Saturday", series.title, "Extra meeting"],
    ["2027-01-25", "Monday", series.title, "In place of the holiday on Tue 26 Jan 2027"],
  ]
}

test "the rows have the model's dates" (sample: SampleRule) {
  series = series_of(sample.rule())
  var request = Request { last_date: "" }
  request.save(series, series.dates(days.first_day, last_near), "club.json")
  written = csv.rows(io.read_text("dates.csv").trim_prefix(byte_order_mark), ',')
  expect written[1..].map(row => on(row[0])) == model.expected_dates(sample.rule())
}

test "a name can't run as a formula" {
  expect rows(Series { ..four_tuesdays(), title: "=1+1" })[1][2] == "'=1+1"
}

test "the suggested last date covers the series, or a year of an endless one" {
  endless = series_of(tuesdays())
  expect Request.new(four_tuesdays(), january(6)).last_date == "26 Jan 2027"
  expect Request.new(endless, january(6)).last_date == "12 Jan 2028"
}

test "a file is replaced only after a warning about that file" {
  for name in ["a.csv", "b.csv"] { Fs.files[name] = copy "mine".bytes }
  var request = Request { name: "a.csv", last_date: "" }
  expect request.save(four_tuesdays(), [], "club.json") fails Problem.exists
  request.name = "b.csv"
  expect request.save(four_tuesdays(), [], "club.json") fails Problem.exists
  expect Fs.files["b.csv"] == "mine"

  request.save(four_tuesdays(), [], "club.json")
  expect Fs.files["a.csv"] == "mine" and Fs.files["b.csv"].contains("Date,")
}

test "an export never replaces the series, or leaves the working folder" {
  Fs.files["club.json"] = copy "series".bytes
  var request = Request { name: "club.json", last_date: "", warned_about: "club.json" }
  expect request.save(four_tuesdays(), [], "club.json") fails Problem.is_series_file
  request.name = each("", "..", "../dates.csv")
  expect request.save(four_tuesdays(), [], "club.json") fails Problem.bad_name
}
