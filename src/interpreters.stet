// Works out what each interpreter was doing, once the day's visits are known.
import ./logs { InterpreterEvent, Problem, Row }
import ./office { Office, unknown_ticket }
import ./roster { Duty, Roster }
import ./timeline { clock }
import ./visit { VisitId }

pub fn replay(
  rows: [Row<InterpreterEvent>],
  office: Office,
  edit warnings: List<Problem>,
) -> Roster {
  // Every row is applied once, and no warning is lost.
  claim apply.calls.size == rows.size
  claim every position, row in rows { apply(_, row, rows[position + 1..], _) called }
  claim (old warnings).is_prefix_of(warnings)
  claim every apply(_, row, _, _) returned messages {
    every message in messages {
      warnings.has(Problem { source: :interpreters, line: row.line, message })
    }
  }

  var roster = Roster.new(), last_lines = Map<Text, Int>()
  for position, row in rows {
    for message in take apply(edit roster, row, rows[position + 1..], office) {
      warnings.push(Problem { source: :interpreters, line: row.line, message })
    }

    last_lines[row.subject] = row.line
  }

  for name, line in last_lines {
    id = roster.duty(name).visitor else continue
    message = never_released(name, office.visits[id].name(), "for the rest of the day")
    warnings.push(Problem { source: :interpreters, line, message })
  }

  roster
}

fn never_released(interpreter: Str, visit: Str, period: Str) -> Text {
  "{interpreter} was never released from {visit}, and is counted as busy {period}"
}

// Says whether a row is a release from the visitor whom this duty is with.
spec fn releases(row: Row<InterpreterEvent>, duty: Duty, office: Office) -> Bool {
  row.event is :released(cell)
    and duty.visitor is some(id)
    and if cell is some(ticket) { office.has_held(id, ticket, row.minute()) } else { true }
}

// Says whether a row is a release that names a visitor from whom its interpreter went straight to
// another in that minute.
spec fn ends_handover(roster: Roster, row: Row<InterpreterEvent>, office: Office) -> Bool {
  row.event is :released(some(_))
    and roster.workers.get(row.subject) is some(duties)
    and any i in 1..duties.changes.size {
      duties.changes[i].at == row.minute()
        and releases(row, duties.changes[i - 1].value, office)
        and duties.changes[i].value.visitor is some(next)
        and duties.changes[i - 1].value.visitor != next
    }
}

// Says whether a row fits what the interpreter was doing, and is taken at its word.
spec fn follows(roster: Roster, after: Duty, row: Row<InterpreterEvent>, office: Office) -> Bool {
  before = roster.duty(row.subject)
  match row.event {
    :on(languages) => after.skills == :listed(languages) and after.visitor == before.visitor
    :off => (before.skills is not :off_duty or before.visitor is not none)
      and after.skills is :off_duty
      and after.visitor is none
    :released(_) => if releases(row, before, office) {
      after.visitor is none and after.skills == before.skills
    } else {
      ends_handover(roster, row, office)
    }
    :assigned(ticket) => office.holder(ticket, row.minute()) is some(id)
      and after.visitor == id
      and after.skills == before.skills
      and office.visits.get(id) is some(visit)
      and row.minute() <= visit.steps.last_changed()
      and visit.language is some(language)
      and not (after.skills is :listed(languages) and not languages.has(language))
  }
}

// Says whether the later row at `position` is a release of the same interpreter, in the same
// minute, by a number that this visitor has held.
spec fn is_named_release(
  row: Row<InterpreterEvent>,
  id: VisitId,
  later: [Row<InterpreterEvent>],
  position: Int,
  office: Office,
) -> Bool {
  later.get(position) is some(release)
    and release.subject == row.subject
    and release.event is :released(some(ticket))
    and office.has_held(id, ticket, row.minute())
    and every i in 0..=position { later[i].minute() == row.minute() }
}

// Says whether that release's number has also been held by someone to whom the interpreter is
// assigned, by this row or one between the two.
spec fn may_mean_new_visitor(
  row: Row<InterpreterEvent>,
  later: [Row<InterpreterEvent>],
  position: Int,
  office: Office,
) -> Bool {
  release = later.get(position) else return false
  :released(some(ticket)) = release.event else return false
  assigns_holder(row, ticket, office) or any i in 0..position {
    later[i].subject == row.subject and assigns_holder(later[i], ticket, office)
  }
}

spec fn assigns_holder(row: Row<InterpreterEvent>, ticket: Text, office: Office) -> Bool {
  assignee(row, office) is some(id) and office.has_held(id, ticket, row.minute())
}

spec fn assignee(row: Row<InterpreterEvent>, office: Office) -> VisitId? {
  if row.event is :assigned(ticket) { office.holder(ticket, row.minute()) } else { none }
}

// Returns any warnings about the row. `later` has the rest of the day's rows.
fn apply(
  edit roster: Roster,
  row: Row<InterpreterEvent>,
  later: [Row<InterpreterEvent>],
  office: Office,
) -> List<Text> {
  claim follows(old roster, roster.duty(row.subject), row, office) or not result.is_empty()

  // Releasing an interpreter from one visitor never frees them from another. A release from their
  // own visitor always does, and neither it nor the end of a handover gets a warning.
  claim if releases(row, (old roster).duty(row.subject), office) {
    roster.duty(row.subject).visitor is none and result.is_empty()
  } else if row.event is :released(_) {
    identical(roster, old roster) and result.is_empty() == ends_handover(roster, row, office)
  }

  // An `assigned` that fits gets no warning if the interpreter had been released, or if a release
  // follows in that minute that can't mean a new visitor.
  claim if row.event is :assigned(_)
      and follows(old roster, roster.duty(row.subject), row, office) {
    if (old roster).duty(row.subject).visitor is some(id) {
      every i in 0..later.size {
        if is_named_release(row, id, later, i, office)
            and not may_mean_new_visitor(row, later, i, office) {
          result.is_empty()
        }
      }
    } else {
      result.is_empty()
    }
  }

  // Moving on from a visit that was over gets its warning if no such release follows, and so does
  // going off duty.
  claim if (old roster).duty(row.subject).visitor is some(id)
      and office.visits.get(id) is some(visit)
      and visit.steps.last_changed() < row.minute()
      and not (visit.presence is :missed_call(_) and office.desks.has_had_since(id, row.minute())) {
    if row.event is :off
        or (row.event is :assigned(ticket)
          and office.holder(ticket, row.minute()) is not none
          and every i in 0..later.size { not is_named_release(row, id, later, i, office) }) {
      result.has(never_released(row.subject, visit.name(), "until now"))
    }
  }

  at = row.minute()
  name = row.subject
  duty = roster.duty(name)
  var warnings = List<Text>()
  match row.event {
    :on(languages) => {
      roster.set_skills(at, name, :listed(languages))
      return []
    }
    :released(cell) => {
      if cell is some(ticket)
          and not (duty.visitor is some(id) and office.has_held(id, ticket, at)) {
        if roster.was_moved_from(name, at, last => office.has_held(last, ticket, at)) { return [] }
        if duty.visitor is not none {
          return ["{name} isn't assigned to {ticket}, so the row is skipped"]
        }
      }

      if duty.visitor is none { return ["{name} isn't assigned, so the row is skipped"] }
      roster.set_visitor(at, name, none)
      return []
    }
    :off => {
      if duty == Duty {} { return ["{name} isn't on duty, so the row is skipped"] }
      roster.set_visitor(at, name, none)
      roster.set_skills(at, name, :off_duty)
    }
    :assigned(ticket) => {
      id = office.holder(ticket, at) else return [unknown_ticket(ticket)]
      roster.set_visitor(at, name, id)
      ended = office.visits[id].steps.last_changed()
      if ended < at {
        warnings.push(
          "{ticket} had ended at {clock(ended)}, but {name} is counted as busy all the same"
        )
      }

      if office.visits[id].language is some(language) {
        if not duty.skills.allow(language) {
          warnings.push(
            "{name} doesn't speak {language}, so isn't counted as {ticket}'s interpreter"
          )
        }
      } else {
        warnings.push("{ticket} is counted as needing no interpreter, as its ticket says")
      }
    }
  }

  // Going off duty or to another visitor ends an assignment too. That's only in doubt if the last
  // visitor had already gone, the desks had given up calling a no-show, and no release follows.
  if duty.visitor is some(id)
      and office.visits[id].steps.last_changed() < at
      and not (office.visits[id].presence is :missed_call(_) and office.desks.has_had_since(id, at))
      and not begins_full_handover(row, id, later, office) {
    warnings.push(never_released(name, office.visits[id].name(), "until now"))
  }

  warnings
}

// Says whether a row moves its interpreter from this visitor to another, and a `released` later in
// its minute ends that handover.
fn begins_full_handover(
  row: Row<InterpreterEvent>,
  from: VisitId,
  later: [Row<InterpreterEvent>],
  office: Office,
) -> Bool {
  claim if result {
    row.event is :assigned(_)
      and any i in 0..later.size { is_named_release(row, from, later, i, office) }
  }

  claim every i in 0..later.size {
    if row.event is :assigned(_) and is_named_release(row, from, later, i, office) {
      result or may_mean_new_visitor(row, later, i, office)
    }
  }

  at = row.minute()
  :assigned(first) = row.event else return false
  var visitor = office.holder(first, at)
  if visitor == from { return false }
  for position, next in later {
    invariant visitor is none or visitor == assignee(row, office) or any i in 0..position {
      later[i].subject == row.subject and visitor == assignee(later[i], office)
    }

    if next.minute() != at { break }
    if next.subject != row.subject { continue }
    match next.event {
      :on(_) => {}
      :assigned(ticket) => visitor = office.holder(ticket, at) else visitor
      :off | :released(none) => visitor = none

      // A number that both visitors have held means the current one.
      :released(some(ticket)) => if visitor is some(id) and office.has_held(id, ticket, at) {
        visitor = none
      } else if office.has_held(from, ticket, at) {
        return true
      }
    }
  }

  false
}
