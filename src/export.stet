// Writes a series' dates to a CSV file.
import csv
import io
import ./days { Day }
import ./english
import ./series { Series }

// Excel shows letters beyond ASCII wrongly without this.
const byte_order_mark = "\u{feff}"

const months_in_endless_export = 12

// What has been entered in the export dialog.
pub data Request {
  name: Text = "dates.csv",
  last_date: Text,
  // A file that's already there, which the user has been told about.
  warned_about: Text? = none,
}

pub table Problem | message: Str {
  bad_name        | "Type a file name, with no folder."
  is_series_file  | "That's the file that holds the series. Choose another name."
  exists          | "That file is already there. Press Enter again to replace it."
}

// Suggests the last meeting, or for a series with no end, a year after its next one.
pub fn Request.new(series: Series, today: Day) -> Request {
  if series.has_end() {
    return Request { last_date: days.text(series.previous_meeting(days.last_day) else today) }
  }

  next = series.next_meeting(today) else today
  last = days.date(next).plus_months(months_in_endless_export).map(date => date.day_number())
  Request { last_date: days.text(last else days.last_day) }
}

// Saves these dates in the working folder. The first try at a file that's already there fails.
pub fn Request.save(edit self, series: Series, dates: [Day], series_file: Path) {
  claim never uses files except [files.read, io.save, io.save_new]

  // A file is replaced only after a warning about its name, and never if it holds the series.
  claim before io.save(replaced, _, _) {
    old @warned_about is some(warned)
      and replaced == path_of(warned)
      and last io.is_same_file(replaced, series_file) returned false
  }

  claim @warned_about == old @warned_about
    or (fails Problem.exists and @warned_about == (old @name).trim())
  claim if succeeds { io.save returned _ or io.save_new returned _ }

  name = @name.trim()
  if name is "" | "." | ".." or name.has('/') { fail Problem.bad_name }
  path = path_of(name)
  if io.is_same_file(path, series_file) { fail Problem.is_series_file }

  contents = csv_text(series, dates)
  if @warned_about == name { return io.save(path, contents) }
  io.save_new(path, contents, wait: 2s) catch io.Error { reason: :exists, .. } {
    @warned_about = name
    fail Problem.exists
  }
}

fn path_of(name: Str) -> Path { "./{name}" }

fn csv_text(series: Series, dates: [Day]) -> Text {
  var writer = csv.Writer.for_people(',', [:general, :words, :words, :words])
  writer.write_row(["Date", "Weekday", "Event", "Note"])
  for day in dates {
    writer.write_row([
      "{days.date(day)}",
      days.weekday(day).title,
      series.title,
      english.meeting_note(series, day),
    ])
  }

  byte_order_mark + writer.take_text()
}
