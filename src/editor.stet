// The form while it's open, and the change that saving it would make.
import ./change { Change }
import ./closures { Closure }
import ./days { Day, Weekday }
import ./form { Field, Form, Mistake }
import ./holidays { Holiday }
import ./pattern { Position }
import ./rule { Ending, Revision, Rule }
import ./schedule { BreakRecord, Schedule }
import ./series { Series, is_held }

// A saved series that's being changed from a day onward. `shown` is what the form said at first.
pub data Subject { series: Series, from: Day, shown: Rule }

pub data Editor {
  form: Form,
  // There's none for a new series.
  subject: Subject? = none,
  weekday_cursor: Weekday = :monday,
  position_cursor: Position = :first,
  // How many screens of calendars have been turned past. It's negative for past months.
  page: Int = 0,
}

pub fn Editor.new(today: Day) -> Editor { Editor { form: Form.new(today) } }

// Opens the form on the series from this day onward, or on all of it for `days.first_day`.
pub fn Editor.of(series: Series, from: Day) -> Editor {
  claim result.subject is some(subject)
    and identical(subject.series, series)
    and subject.from == from
  claim result.subject is some(subject) and result.form.rule() == subject.shown  // It's untouched.
  claim result.form.start == days.text(series.schedule.rule_on(from).restart(from))

  // The pattern is the one in force on that day, but the ending is the series' own.
  rule = series.schedule.rule_on(from)
  ending = series.schedule.last_rule().ending
  form = Form.of(series.title, Rule { ..rule.starting_on(rule.restart(from)), ending })
  shown = form.rule() catch _ { panic("a form that's filled in from a rule has no mistake") }
  Editor { form, subject: Subject { series, from, shown } }
}

// Returns the day from which the form applies, unless it applies to the whole series.
pub fn Editor.onward_from(self) -> Day? {
  if @subject is some(subject) and subject.from > days.first_day { subject.from } else { none }
}

// The name belongs to the earlier meetings too, so it can't be changed from a day onward.
pub fn Editor.fields(self) -> List<Field> {
  Field.all.filter(field => @form.uses(field) and (field is not :title or @onward_from() is none))
}

pub fn Editor.change(self) -> Change fails Mistake {
  // It's a change to the series that the form was opened on, from the day that was chosen.
  claim if succeeds and @subject is some(opened) {
    result.from == opened.from
      and identical(result.original, Series { ..opened.series, title: result.draft.title })
      and (opened.from == days.first_day or result.draft.title == opened.series.title)
  }

  // Nothing has been answered yet.
  claim if succeeds and @subject is some(opened) {
    identical(
      result,
      Change.new(result.original, opened.from, Revision.between(opened.shown, @form.rule())),
    )
  }

  // An untouched form asks nothing and changes no date.
  claim if @form.rule() returns typed and @subject is some(opened) and typed == opened.shown {
    succeeds
      and result.questions.is_empty()
      and every day: Day { is_held(result.draft, day) == is_held(opened.series, day) }
  }

  // A form with no mistake is refused only for a new ending, or a new start that's after the end.
  claim if @form.rule() returns typed
      and @subject is some(opened)
      and typed.ending == opened.shown.ending
      and (typed.pattern.start == opened.shown.pattern.start
        or not (typed.ending is :on(last) and last < typed.pattern.start)) {
    succeeds
  }

  // A start that was typed is never saved after the last date.
  claim if succeeds and @form.rule().ending is :on(last) and last < @form.rule().pattern.start {
    @subject is some(opened)
      and opened.shown.pattern.start == @form.rule().pattern.start
      and (opened.from > days.first_day or opened.shown.ending == @form.rule().ending)
  }

  // What was edited applies from that day on, and what wasn't stays as it was.
  claim if succeeds and @subject is some(opened) {
    every day: Day {
      day < opened.from
        or has_edits(
          result.draft.schedule.rule_on(day),
          opened.series.schedule.rule_on(day),
          opened.shown,
          @form.rule(),
          opened.series.schedule.last_rule().ending,
        )
    }
  }

  // A new series has the form's rule, and nothing else.
  claim if succeeds and @subject is none {
    result.questions.is_empty()
      and result.draft.moved.is_empty()
      and result.draft.vacated.is_empty()
      and result.draft.extras.is_empty()
      and every day: Day {
        result.draft.schedule.rule_on(day) == @form.rule()
          and result.draft.schedule.record_on(day) == BreakRecord {}
      }
  }

  rule = @form.rule()
  subject = @subject else {
    check_ending_follows_start(rule)
    return Change.new(
      Series { title: @title(), schedule: Schedule.new(rule) },
      days.first_day,
      Revision {},
    )
  }

  revision = Revision.between(subject.shown, rule)
  if rule.pattern.start != subject.shown.pattern.start { check_ending_follows_start(rule) }
  if revision.ending is some(ending) {
    if subject.from == days.first_day {
      check_ending_follows_start(rule)
    } else {
      check_ending_allows_earlier(subject, ending)
    }
  }

  title = if @onward_from() is none { @title() } else { subject.series.title }
  change = Change.new(Series { ..subject.series, title }, subject.from, revision)
  spec schedule = subject.series.schedule
  spec own = schedule.last_rule().ending
  prove every day: Day {
    day < subject.from
      or has_edits(
        change.draft.schedule.rule_on(day),
        schedule.rule_on(day),
        subject.shown,
        rule,
        own,
      )
  } by {
    if day >= subject.from {
      revising_makes_edits(
        change.draft.schedule.rule_on(day),
        schedule.rule_on(day),
        subject.shown,
        rule,
        own,
      )
    }
  }

  change
}

proof fn revising_makes_edits(after: Rule, before: Rule, shown: Rule, typed: Rule, own: Ending) {
  spec revision = Revision.between(shown, typed)
  spec revised = before.revised(revision)

  require if revision.is_empty() {
    after == before
  } else {
    after == revised or (revision.ending is none and after == Rule { ..revised, ending: own })
  }

  claim has_edits(after, before, shown, typed, own)
}

// Whether `after` has each setting that was changed from `shown` to `typed`, and the rest of
// `before`. An ending that was left alone may give way to the series' own.
pub spec fn has_edits(after: Rule, before: Rule, shown: Rule, typed: Rule, own: Ending) -> Bool {
  after.pattern == (if typed.pattern == shown.pattern { before } else { typed }).pattern
    and (after.ending == (if typed.ending == shown.ending { before } else { typed }).ending
      or (typed.ending == shown.ending and after.ending == own))
    and after.on_holiday
      == (if typed.on_holiday == shown.on_holiday { before } else { typed }).on_holiday
    and every holiday: Holiday {
      is_untouched = typed.holidays.has(holiday) == shown.holidays.has(holiday)
      after.holidays.has(holiday)
        == (if is_untouched { before } else { typed }).holidays.has(holiday)
    }
    and every closure: Closure {
      is_untouched = typed.closures.has(closure) == shown.closures.has(closure)
      after.closures.has(closure)
        == (if is_untouched { before } else { typed }).closures.has(closure)
    }
}

fn check_ending_follows_start(rule: Rule) {
  if rule.ending.has_passed(rule.pattern.start, 0) {
    fail Mistake { field: :last_date, message: "The last date is before the start." }
  }
}

// The earlier meetings would stay regardless, so the series wouldn't end where the form said.
fn check_ending_allows_earlier(subject: Subject, ending: Ending) {
  earlier = subject.series.schedule.planned(days.first_day, Day(subject.from - 1))
  last = earlier.last() else return
  if not ending.has_passed(last, earlier.size - 1) { return }
  fail Mistake {
    field: if ending is :after(_) { :count } else { :last_date },
    message: "That's too soon for the {earlier.size.with_noun("meeting", "meetings")} up to "
      + "{days.text(last)}, which this change leaves alone.",
  }
}

fn Editor.title(self) -> Text {
  if @form.title.is_blank() { "Meeting" } else { @form.title.trim() }
}
