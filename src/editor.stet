// The form while it's open, and the change that saving it would make.
import ./change { Change }
import ./days { Day, Weekday }
import ./form { Field, Form, Mistake }
import ./pattern { Position }
import ./rule { Revision, Rule }
import ./schedule { Schedule }
import ./series { Series }

pub data Editor {
  form: Form,
  weekday_cursor: Weekday = :monday,
  position_cursor: Position = :first,
  // How many screens of calendars have been turned past.
  page: Size = 0,
}

pub fn Editor.new(today: Day) -> Editor { Editor { form: Form.new(today) } }

pub fn Editor.fields(self) -> List<Field> { Field.all.filter(field => @form.uses(field)) }

pub fn Editor.change(self) -> Change fails Mistake {
  rule = @form.rule()
  if rule.ending.has_passed(rule.pattern.start, 0) {
    fail Mistake { field: :last_date, message: "The last date is before the start." }
  }

  series = Series { title: @title(), schedule: Schedule.new(rule) }
  Change.new(series, days.first_day, Revision {})
}

fn Editor.title(self) -> Text {
  if @form.title.is_blank() { "Meeting" } else { @form.title.trim() }
}
