// The state of the interface, and what the user can do to it.
import io
import ./change { Answer, Change }
import ./closures { is_closed }
import ./crossings
import ./days { Day }
import ./editor { Editor }
import ./export
import ./form
import ./holidays { Holiday, is_holiday }
import ./proposal { Proposal }
import ./rule { Revision }
import ./series { Refusal, Series, is_held, is_left, is_without }
import ./store

pub type Mode = browsing | moving(from: Day) | editing(Editor)

// A box over the mode's screen, which takes the keys until it's closed.
pub type Dialog =
  | go_to(typed: Text)
  | export(export.Request)
  // Asks whether to add an extra meeting on this day.
  | closed_day(Day)
  // A change is waiting for the user to accept what it does. That comes before any question.
  | warning(Proposal)
  // A change is waiting for the user's answers. It has at least one question.
  | question(Change)

pub data Notice { text: Text, is_error: Bool = false }

pub type App {
  file: Path,
  pub readonly today: Day,
  // What the file holds. There's none until the first form is saved.
  pub readonly saved: Series?,
  // What it held before each of this session's changes.
  history: List<Frozen<Series>> = [],
  pub mode: Mode,
  pub cursor: Day,
  pub readonly dialog: Dialog? = none,
  pub notice: Notice? = none,
}

pub fn App.open(take file: Path, today: Day) -> App {
  saved = store.load(file)
  series = saved
    else return App { file, today, saved, mode: :editing(Editor.new(today)), cursor: today }
  App { file, today, saved, mode: :browsing, cursor: nearest_meeting(series, today) }
}

// Prefers a coming meeting to a past one.
fn nearest_meeting(series: Series, day: Day) -> Day {
  series.next_meeting(day) else series.previous_meeting(day) else day
}

// Only the first form is shown without a series.
pub fn App.series(self) -> read Series { @saved else panic("a series has been saved") }

// Whatever was waiting in it is left undone.
pub fn App.close_dialog(edit self) { @dialog = none }

// These two are what can be typed into, while their dialogs are open.
pub fn App.sought_date(self) -> edit Text? {
  if edit @dialog is some(:go_to(typed)) { typed } else { none }
}

pub fn App.export_request(self) -> edit export.Request? {
  if edit @dialog is some(:export(request)) { request } else { none }
}

// The cursor stays where it is at either end of the calendar.
pub fn App.step_days(edit self, count: Int) { @cursor = Day.of(@cursor + count) else @cursor }

pub fn App.step_months(edit self, count: Int) {
  if days.date(@cursor).plus_months(count) is some(date) { @cursor = date.day_number() }
}

pub fn App.go_to_next_meeting(edit self) {
  @cursor = @series().meeting_after(@cursor) else return @warn("There's no later meeting.")
}

pub fn App.go_to_previous_meeting(edit self) {
  @cursor = @series().meeting_before(@cursor) else return @warn("There's no earlier meeting.")
}

pub fn App.begin_go_to(edit self) { @dialog = :go_to("") }

pub fn App.go_to(edit self, typed: Str) {
  @cursor = days.parse(typed) else return @warn(form.date_advice)
  @dialog = none
}

// On a closed day this asks first, and it's called again if the user says to keep the meeting.
pub fn App.add_extra(edit self) {
  spec was = old @series()
  spec day = old @cursor
  spec may_add = not is_closed(was.schedule.rule_on(day).closures, day)
    or (old @dialog is some(:closed_day(asked)) and asked == day)
  claim (store.save called) == (not is_held(was, day) and may_add)
  claim before store.save(_, _, after) {
    identical(after, Series { ..was, extras: after.extras }) and every other: Day {
      after.extras.has(other) == (other == day or was.extras.has(other))
        and is_held(after, other) == (other == day or is_held(was, other))
    }
  }

  var series = copy @series()
  series.add_extra(@cursor) catch refusal { return @warn(refusal.message) }
  is_confirmed = @dialog is some(:closed_day(closed)) and closed == @cursor
  if series.schedule.rule_on(@cursor).is_closed(@cursor) and not is_confirmed {
    @dialog = :closed_day(@cursor)
    return
  }

  _ = @apply(series, "Added, and saved.")
}

pub fn App.begin_move(edit self) {
  if not @series().has_meeting_on(@cursor) { return @warn(Refusal.no_meeting.message) }
  @mode = :moving(@cursor)
}

pub fn App.move_to_cursor(edit self, from: Day) {
  claim before store.save(_, before, after) {
    before is some(was) and every day: Day {
      is_held(after, day) == (day == old @cursor or is_left(was, from, day))
    }
  }

  // No extra meeting is lost on the way.
  claim before store.save(_, before, after) {
    before is some(was) and every day in was.extras {
      after.extras.has(if day == from { old @cursor } else { day })
    }
  }

  var series = copy @series()
  series.move(from, @cursor) catch refusal { return @warn(refusal.message) }
  _ = @apply(series, "Moved, and saved.")
}

pub fn App.cancel_meeting(edit self) {
  claim before store.save(_, before, after) {
    before is some(was) and every day: Day { is_held(after, day) == is_left(was, old @cursor, day) }
  }

  // No other day's extra meeting is lost.
  claim before store.save(_, before, after) {
    before is some(was) and every day in was.extras { day == old @cursor or after.extras.has(day) }
  }

  var series = copy @series()
  series.cancel(@cursor) catch refusal { return @warn(refusal.message) }
  message = if not @series().extras.has(@cursor) {
    "Cancelled, and saved."
  } else if series.has_meeting_on(@cursor) {
    "The extra meeting is removed, but that day still has its regular one."
  } else {
    "Removed, and saved."
  }

  _ = @apply(series, message)
}

const restored_message = "Restored, and saved."

pub fn App.restore_meeting(edit self) {
  // It saves the series without the cursor's exception, and says truly whether a meeting is back.
  claim before App.apply(_, after, message) {
    old @saved is some(was)
      and was.exception_on(old @cursor) is some(restored)
      and is_without(after, was, restored)
      and identical(after.schedule, was.schedule)
      and identical(after.extras, was.extras)
      and (message == restored_message) == is_held(after, restored.planned)
  }

  var series = copy @series()
  series.restore(@cursor) catch refusal { return @warn(refusal.message) }
  exception = @series().exception_on(@cursor) else panic("it was just restored")
  message = if series.has_meeting_on(exception.planned) {
    restored_message
  } else {
    "The cancellation is removed, but the pattern has no meeting that day."
  }

  _ = @apply(series, message)
}

pub fn App.undo(edit self) {
  earlier: Series = copy @history.last() else return @warn("There's nothing to undo.")
  if @save(earlier, "Undone, and saved.") { _ = @history.pop() }
}

pub fn App.edit_whole_series(edit self) {
  claim @mode is :editing(editor) and identical(editor, Editor.of(@series(), days.first_day))

  @mode = :editing(Editor.of(@series(), days.first_day))
}

pub fn App.edit_from_cursor(edit self) {
  // The form opens from the cursor's day, or on the whole series if that has no earlier meeting.
  claim @mode is :editing(editor)
    and (identical(editor, Editor.of(@series(), old @cursor))
      or (identical(editor, Editor.of(@series(), days.first_day))
        and old @cursor <= @series().schedule.earliest_start()
        and every day: Day { day >= old @cursor or not is_held(@series(), day) }))

  // A split here would leave an empty part behind.
  if @cursor <= @series().schedule.earliest_start() and @series().meeting_before(@cursor) is none {
    return @edit_whole_series()
  }

  @mode = :editing(Editor.of(@series(), @cursor))
}

// Makes the cursor's day a holiday for the whole series, or an ordinary day again.
pub fn App.toggle_holiday(edit self) {
  claim before App.propose(_, proposal) { proposal.told == 0 }

  holidays = @series().schedule.rule_on(@cursor).holidays
  holiday = Holiday.once(@cursor)
  revision = if holidays.has(holiday) {
    Revision { removed_holidays: [holiday] }
  } else if is_holiday(holidays, @cursor) {
    return @warn("That holiday comes every year. Press e or f to edit the list.")
  } else {
    Revision { added_holidays: [holiday] }
  }

  is_saved = @propose(Proposal.new(Change.new(@series(), days.first_day, revision)))
  left = @series().schedule.rule_on(@cursor).holidays
  if is_saved and is_holiday(left, @cursor) and not left.has(holiday) {
    @notice = Notice { text: "Saved, but that holiday also comes every year." }
  }
}

// Submits the change once the user has been told of each meeting that it loses, adds or doubles.
// Returns whether it's saved yet.
pub fn App.propose(edit self, take proposal: Proposal) -> Bool {
  claim before App.submit(_, submitted) { identical(submitted, proposal.change) }
  claim (App.submit called) == (crossings.find(proposal.change).size <= proposal.told)

  if proposal.is_all_told() { return @submit(proposal.change) }
  @dialog = :warning(proposal)
  false
}

pub fn App.accept_warning(edit self) {
  claim before App.propose(_, proposal) {
    old @dialog is some(:warning(shown)) and identical(proposal, shown.turned())
  }

  some(:warning(shown)) = @dialog.take() else panic("a warning is being shown")
  _ = @propose(shown.turned())
}

// Saves the change, or asks the first of the questions that it has left. Returns whether it's
// saved.
pub fn App.submit(edit self, take change: Change) -> Bool {
  // A change to an older version of the series would undo what was done since.
  require if @saved is some(current) {
    change.original == Series { ..current, title: change.original.title }
  }

  claim before store.save(_, _, after) {
    change.questions.is_empty() and identical(after, change.draft)
  }

  claim if change.questions.is_empty() {
    store.save called
  } else {
    @dialog is some(:question(held)) and identical(held, change) and identical(@saved, old @saved)
  }

  // The meetings before the change's date are saved just as they were.
  claim before store.save(_, before, after) {
    if before is some(was) {
      every day: Day {
        day >= change.from or is_held(after, day) == is_held(was, day)
      }
    }
  }

  series = change.finished() else {
    @dialog = :question(change)
    return false
  }

  is_new = @saved is none
  is_saved = @apply(series, "Saved.")
  if is_saved and is_new { @cursor = nearest_meeting(series, @today) }
  is_saved
}

pub fn App.answer(edit self, answer: Answer) {
  claim before App.submit(_, change) {
    old @dialog is some(:question(asked)) and identical(change, answered(asked, answer))
  }

  claim App.submit.calls.size == 1

  some(:question(change)) = @dialog.take() else panic("a question is being asked")
  _ = @submit(answered(change, answer))
}

fn answered(take change: Change, answer: Answer) -> Change {
  change.answer(answer)
  change
}

pub fn App.begin_export(edit self) { @dialog = :export(export.Request.new(@series(), @today)) }

pub fn App.export(edit self) {
  // It exports every meeting up to the date that was typed, in order and once each.
  claim before export.Request.save(asked, _, listed, series_file) {
    series_file == old @file
      and listed.is_sorted()
      and listed.all_distinct(day => day)
      and old @saved is some(current)
      and days.parse(asked.last_date) is some(until)
      and every day: Day { listed.has(day) == (day <= until and is_held(current, day)) }
  }

  series = @saved else panic("a series has been saved")
  some(:export(request)) = edit @dialog else return
  last = days.parse(request.last_date) else return @warn(form.date_advice)
  dates = series.dates(days.first_day, last)
  request.save(series, dates, @file) catch e {
    return match e {
      export.Problem(problem) => @warn(problem.message)
      io.Error(error) => @warn("Not exported: {error}")
    }
  }

  @notice = Notice {
    text: "Exported {dates.size.with_noun("date", "dates")} to {request.name.trim()}.",
  }

  @dialog = none
}

pub fn App.warn(edit self, message: Str) { @notice = Notice { text: message, is_error: true } }

// Saves a change that can be undone.
fn App.apply(edit self, series: Series, message: Str) -> Bool {
  before = @saved
  if not @save(series, message) { return false }
  if before is some(earlier) and earlier != series { @history.push(Frozen.of(earlier)) }
  true
}

// Every change goes through here, and takes effect only once it's in the file. If the disk fails,
// the screen is left as it is, so that the user can try again.
fn App.save(edit self, series: Series, message: Str) -> Bool {
  claim before store.save(path, before, after) {
    path == old @file and identical(before, old @saved) and identical(after, series)
  }

  claim result == (store.save returned _)
  claim @notice is some(notice) and notice.is_error == not result
  claim if result {
    @saved is some(shown) and identical(shown, series)
  } else {
    identical(@saved, old @saved) or (store.save failed store.Changed and @history.is_empty())
  }

  store.save(@file, @saved, series) catch e {
    match e {
      io.Error(error) => @warn("Not saved: {error}")
      store.Damaged(damage) => @warn("Not saved, since the file is damaged: {damage.reason}")
      store.Changed(changed) => {
        // An undo would take the other program's change with it.
        (@saved, @mode, @dialog, @history) = (changed.found, :browsing, none, [])
        @warn("Not saved: the file has changed. This is what it holds now, so check and try again.")
      }
    }

    return false
  }

  (@saved, @mode, @dialog, @notice) = (series, :browsing, none, Notice { text: message })
  true
}
