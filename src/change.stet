// A change to a series' rules, which isn't finished until each of its questions has an answer.
// breaks.stet edits the schedule, questions.stet finds what to ask, and this applies the answers.
import ./breaks
import ./closures { is_closed }
import ./days { Day }
import ./misfits { Reason, is_misfit, is_newly_closed, is_stranded }
import ./questions { Question, is_newly_shifted, needs_asking, new_shifts }
import ./rule { Revision }
import ./schedule { Schedule, Shift, is_planned, is_shifted }
import ./series {
  Exception, Series, has_exception, is_held, is_held_as_planned, has_kept_shift, is_without,
}
import ./substitutes

pub type Change {
  pub readonly original: Series,
  pub readonly from: Day,
  // The series as it will be if everything that's still in question is kept.
  pub readonly draft: Series,
  pub readonly questions: List<Question>,
}
  // Whatever is answered, the meetings before `from` stay as they were.
  claim every day: Day {
    day >= @from or is_held(@draft, day) == is_held(@original, day)
  }
  // From then on, the pattern has no meeting of its own on a day that was stranded.
  claim every day: Day {
    day < @from
      or not (is_stranded(day, @original.schedule, @draft.schedule)
        and is_planned(@draft.schedule, day))
  }
  // Each question is about something in the draft, and no answer makes another one stale.
  claim every question in @questions {
    match question {
      :misfit(exception) =>
        has_exception(@draft, exception) and is_misfit(exception, @original, @draft)
      :closed_extra(day) => day >= @from
        and @draft.extras.has(day)
        and is_newly_closed(day, @original.schedule, @draft.schedule)
      :shifted(shift) => shift.day >= @from and is_newly_shifted(shift, @original, @draft)
    }
  }
  claim @questions.all_distinct(question => question)

// `transfer` applies the exception to the meeting that `Change.substitute` names.
pub type Answer = keep | drop | transfer

pub fn Change.new(take original: Series, from: Day, revision: Revision) -> Change {
  claim identical(result.original, original) and result.from == from
  claim identical(result.draft.moved, original.moved)
    and identical(result.draft.vacated, original.vacated)
    and identical(result.draft.extras, original.extras)

  claim result.draft.title == original.title
  claim identical(result.draft.schedule, breaks.apply(original.schedule, from, revision))

  // A split leaves exactly the same dates, with nothing to ask.
  claim if revision.is_empty() {
    result.questions.is_empty()
      and every day: Day { is_held(result.draft, day) == is_held(original, day) }
  }

  // No move or cancellation takes away a meeting that's newly shifted to its day. That's put to
  // the user.
  claim every shift: Shift {
    if shift.day >= from
        and is_shifted(result.draft.schedule, shift)
        and not is_shifted(original.schedule, shift) {
      is_held(result.draft, shift.day)
        and (result.questions.has(:shifted(shift)) or not original.vacated.has(shift.day))
    }
  }

  // A moved meeting whose place has left the pattern is put to the user.
  claim every held, planned in original.moved {
    if is_planned(original.schedule, planned) and not is_planned(result.draft.schedule, planned) {
      result.questions.has(:misfit(Exception { planned, held }))
    }
  }

  // So is a cancellation whose day has left the pattern.
  claim every planned: Day {
    if has_exception(original, Exception { planned, held: none })
        and is_planned(original.schedule, planned)
        and not is_planned(result.draft.schedule, planned) {
      result.questions.has(:misfit(Exception { planned, held: none }))
    }
  }

  // So is a meeting that was moved to a day that the pattern now takes.
  claim every held, planned in original.moved {
    if not is_held_as_planned(original, held) and is_held_as_planned(result.draft, held) {
      result.questions.has(:misfit(Exception { planned, held }))
    }
  }

  // So is one that's newly left after the last date, on a holiday that the series avoids or on a
  // closed day.
  claim every held, planned in original.moved {
    if is_stranded(held, original.schedule, result.draft.schedule) {
      result.questions.has(:misfit(Exception { planned, held }))
    }
  }

  // So is any exception whose original day is newly closed.
  claim every exception: Exception {
    if has_exception(original, exception)
        and is_newly_closed(exception.planned, original.schedule, result.draft.schedule) {
      result.questions.has(:misfit(exception))
    }
  }

  // So is an extra meeting whose day is newly closed.
  claim every day in original.extras {
    if is_newly_closed(day, original.schedule, result.draft.schedule) {
      result.questions.has(:closed_extra(day))
    }
  }

  // A meeting is on a closed day only if it's extra or was moved there, and then it's asked about
  // unless that day was closed already.
  claim every day: Day {
    if is_held(result.draft, day) and is_closed(result.draft.schedule.rule_on(day).closures, day) {
      was_closed = is_closed(original.schedule.rule_on(day).closures, day)
      (original.extras.has(day) and (was_closed or result.questions.has(:closed_extra(day))))
        or (original.moved.get(day) is some(planned)
          and (was_closed or result.questions.has(:misfit(Exception { planned, held: day }))))
    }
  }

  // Nothing else is asked about, so what was kept doesn't come up again.
  claim every question in result.questions { needs_asking(question, original, result.draft, from) }

  schedule = breaks.apply(original.schedule, from, revision)
  draft = rescheduled(original, schedule, from)
  prove every shift: Shift {
    if shift.day < from or revision.is_empty() {
      draft.kept_shifts.has(shift) == original.kept_shifts.has(shift)
    }
  }

  prove every day: Day {
    if day < from or revision.is_empty() {
      has_kept_shift(draft, day) == has_kept_shift(original, day)
    }
  }

  asked = questions.find(original, draft, from)
  prove if asked.first() is some(question) { needs_asking(question, original, draft, from) }
  Change { original, from, draft, questions: asked }
}

// A meeting that's newly shifted to a vacated day is kept, until it's dropped or no longer
// shifted there.
fn rescheduled(series: Series, take schedule: Schedule, from: Day) -> Series {
  claim identical(result, Series {
    ..series,
    schedule: old schedule,
    kept_shifts: result.kept_shifts,
  })

  claim every shift: Shift {
    is_now = is_shifted(result.schedule, shift)
    has_changed = shift.day >= from
      and series.vacated.has(shift.day)
      and is_now != is_shifted(series.schedule, shift)
    result.kept_shifts.has(shift)
      == if has_changed { is_now } else { series.kept_shifts.has(shift) }
  }

  var after = Series { ..series, schedule }
  (gone, arrived) = (new_shifts(after, series, from), new_shifts(series, after, from))
  after.kept_shifts = series.kept_shifts.difference(gone).union(arrived)
  after
}

// Dropping a move that has a day before the change's date would alter the earlier meetings.
pub fn Change.can_drop(self, exception: Exception) -> Bool {
  claim result == not (exception.planned < @from or (exception.held is some(held) and held < @from))

  exception.planned >= @from and (exception.held else @from) >= @from
}

// Returns the first later day on which the series had gone over to a different pattern, if this
// change does away with that one too.
pub fn Change.first_replaced_pattern(self) -> Day? {
  shown = @original.schedule.rule_on(@from).pattern
  @original.schedule.parts.first_where(part => {
    part.from > @from
      and part.rule.pattern != shown
      and part.rule.pattern != @draft.schedule.rule_on(part.from).pattern
  })?.from
}

pub fn Change.reasons(self, exception: Exception) -> List<Reason> {
  claim result == misfits.reasons(exception, @original, @draft)

  misfits.reasons(exception, @original, @draft)
}

pub fn Change.substitute(self, exception: Exception) -> Day? {
  claim result == substitutes.find(@draft, @from, exception)

  substitutes.find(@draft, @from, exception)
}

// Whether `after` has the exceptions of `before`, with this one applied to `substitute` instead.
pub spec fn is_transferred(
  after: Series,
  before: Series,
  exception: Exception,
  substitute: Day,
) -> Bool {
  every day: Day {
    after.moved.get(day) == (if day == exception.held { substitute } else { before.moved.get(day) })
      and after.vacated.has(day)
        == (day == substitute or (day != exception.planned and before.vacated.has(day)))
  }
}

// Answers the first question. A transfer with no substitute leaves it open, and so does a drop that
// `can_drop` rules out.
pub fn Change.answer(edit self, answer: Answer) {
  require not @questions.is_empty()
  claim identical(@original, old @original) and @from == old @from

  spec question = (old @questions)[0]
  claim @questions == (old @questions)[1..]
    or (answer is not :keep and identical(self, old self))
    or (answer is :drop
      and question is :misfit(asked)
      and @questions.last() is some(:misfit(added))
      and added.held == asked.planned
      and @questions == (old @questions)[1..] + [Question.misfit(added)])

  claim identical(@draft.schedule, old @draft.schedule) and @draft.title == old @draft.title
  claim if answer is :keep { identical(@draft, old @draft) }
  claim if answer is :drop and question is :misfit(asked) {
    if (old self).can_drop(asked) {
      is_without(@draft, old @draft, asked) and not @questions.has(question)
    } else {
      identical(self, old self)
    }
  }

  claim if answer is :transfer {
    if question is :misfit(asked) and (old self).substitute(asked) is some(substitute) {
      @questions == (old @questions)[1..] and is_transferred(@draft, old @draft, asked, substitute)
    } else {
      identical(self, old self)
    }
  }

  // In dates, a drop leaves the day that was moved to empty, unless the pattern has a meeting
  // there or there's an extra one or a kept shift.
  claim if answer is :drop
      and question is :misfit(asked)
      and (old self).can_drop(asked)
      and asked.held is some(held) {
    is_held(@draft, held)
      == (is_held_as_planned(old @draft, held)
        or has_kept_shift(old @draft, held)
        or @draft.extras.has(held))
  }

  // A transfer takes away the substitute, and changes no other date.
  claim if answer is :transfer and question is :misfit(asked) {
    every day: Day {
      is_held(@draft, day) == (is_held(old @draft, day) and day != (old self).substitute(asked))
    }
  }

  // No answer brings a moved meeting and another together on one day without a question.
  claim every held, planned in @draft.moved {
    if is_held_as_planned(@draft, held) and not is_held_as_planned(old @draft, held) {
      @questions.has(:misfit(Exception { planned, held }))
    }
  }

  // The only way to lose a moved or an extra meeting is to be asked about it and to say so.
  claim every held, _ in old @draft.moved {
    @draft.moved.has(held)
      or (answer is :drop and question is :misfit(asked) and asked.held == held)
  }

  claim every day: Day {
    @draft.extras.has(day)
      == ((old @draft).extras.has(day) and not (answer is :drop and question == :closed_extra(day)))
  }

  // So it is with a meeting that was shifted to a vacated day.
  claim every day in old @draft.vacated {
    if has_kept_shift(old @draft, day) {
      is_held(@draft, day) or (answer is :drop and question is :shifted(asked) and asked.day == day)
    }
  }

  claim if question is :shifted(asked) {
    identical(@draft, Series { ..old @draft, kept_shifts: @draft.kept_shifts })
      and every shift: Shift {
        @draft.kept_shifts.has(shift)
          == ((old @draft).kept_shifts.has(shift) and not (answer is :drop and shift == asked))
      }
  }

  // An answer leaves the other exceptions alone.
  claim every day in old @draft.vacated {
    @draft.vacated.has(day)
      or (answer is not :keep and question is :misfit(asked) and asked.planned == day)
  }

  claim if question is :closed_extra(_) {
    identical(@draft, Series { ..old @draft, extras: @draft.extras })
  }

  match (answer, @questions[0]) {
    (:keep, _) => {}
    (:drop, :closed_extra(day)) => _ = @draft.extras.swap_remove(day)
    (:drop, :shifted(shift)) => _ = @draft.kept_shifts.swap_remove(shift)
    (:drop, :misfit(exception)) => {
      if not @can_drop(exception) { return }
      @draft.remove_exception(exception)

      // A meeting that goes back to its own day may find that another was moved there.
      if @draft.moved.get(exception.planned) is some(planned)
          and @draft.schedule.has_meeting_on(exception.planned) {
        @questions.push_unique(:misfit(Exception { planned, held: exception.planned }))
      }
    }
    (:transfer, :closed_extra(_) | :shifted(_)) => return
    (:transfer, :misfit(exception)) => {
      planned = @substitute(exception) else return
      @draft.remove_exception(exception)
      @draft.add_exception(Exception { planned, held: exception.held })
    }
  }

  _ = @questions.remove(0)
}

// Returns the changed series, once every question has been answered.
pub fn Change.finished(self) -> Series? {
  claim (result is not none) == @questions.is_empty()
  claim if result is some(series) { identical(series, @draft) }

  if @questions.is_empty() { @draft } else { none }
}
