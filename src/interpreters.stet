// Works out what each interpreter was doing, once the day's visits are known. The rows are all
// applied before any is judged, since a handover's two rows each depend on the other.
part interpreters_spec

import ./logs { InterpreterEvent, Problem, Row }
import ./office { Office, unknown_ticket }
import ./roster { Duty, Roster }
import ./timeline { clock }
import ./visit { VisitId }

// A row, with what its interpreter was doing before it and after it.
data Entry { row: read Row<InterpreterEvent>, before: Duty, after: Duty }

pub fn replay(
  rows: [Row<InterpreterEvent>],
  office: Office,
  edit warnings: List<Problem>,
) -> Roster {
  // Every row is applied once and judged, and no warning is lost.
  claim apply.calls.size == rows.size
  claim every row in rows { apply(_, row, _) called }
  claim every position in 0..rows.size { judge(_, position, _) called }
  claim before judge(judged, _, _) {
    judged.size == rows.size and every i, entry in judged { entry.row == rows[i] }
  }

  claim (old warnings).is_prefix_of(warnings)
  claim every judge(_, position, _) returned messages {
    rows.get(position) is some(row) and every message in messages {
      warnings.has(Problem { source: :interpreters, line: row.line, message })
    }
  }

  var roster = Roster.new(), entries = List<Entry>(), last_lines = Map<Text, Int>()
  for position, row in rows {
    invariant entries.size == position and every i, entry in entries { entry.row == rows[i] }
    invariant is_history(entries, office)
    invariant every name: Text { roster.duty(name) == duty_after(entries, name) }

    entries.push(apply(edit roster, row, office))
    last_lines[row.subject] = row.line
  }

  for position, row in rows {
    for message in take judge(entries, position, office) {
      warnings.push(Problem { source: :interpreters, line: row.line, message })
    }
  }

  for name, line in last_lines {
    id = roster.duty(name).visitor else continue
    message = never_released(name, office.visits[id].name(), "for the rest of the day")
    warnings.push(Problem { source: :interpreters, line, message })
  }

  roster
}

fn apply(edit roster: Roster, row: Row<InterpreterEvent>, office: Office) -> Entry {
  claim result.row == row and obeys_row(result, office)
  claim result.before == (old roster).duty(row.subject)
  claim every other: Text {
    roster.duty(other) == if other == row.subject { result.after } else { (old roster).duty(other) }
  }

  // Releasing an interpreter from one visitor never frees them from another.
  claim if row.event is :released(_) and not releases(row, result.before, office) {
    identical(roster, old roster)
  }

  at = row.minute()
  name = row.subject
  before = roster.duty(name)
  match row.event {
    :on(languages) => roster.set_skills(at, name, :listed(languages))
    :off => if before != Duty {} {
      roster.set_visitor(at, name, none)
      roster.set_skills(at, name, :off_duty)
    }
    :assigned(ticket) => if office.holder(ticket, at) is some(id) {
      roster.set_visitor(at, name, id)
    }
    :released(cell) => if before.visitor is some(id) and (cell is none or names(row, id, office)) {
      roster.set_visitor(at, name, none)
    }
  }

  Entry { row, before, after: roster.duty(name) }
}

// Says whether a row is a release by a number that this visitor has held.
fn names(row: Row<InterpreterEvent>, id: VisitId, office: Office) -> Bool {
  row.event is :released(some(ticket)) and office.has_held(id, ticket, row.minute())
}

// Returns any warnings about the row at `position`.
fn judge(entries: [Entry], position: Size, office: Office) -> List<Text> {
  require position < entries.size
  proved require is_history(entries, office)
  spec this = entries[position]
  claim fits(entries, position, office) or not result.is_empty()

  // A release from the interpreter's own visitor gets no warning, nor does one that ends a
  // handover.
  claim if this.row.event is :released(_) and fits(entries, position, office) { result.is_empty() }

  // An `assigned` that fits gets no warning if the interpreter had been released, or if a release
  // ends its handover.
  claim if this.row.event is :assigned(_) and fits(entries, position, office) {
    if this.before.visitor is none or is_handed_over(entries, position, office) {
      result.is_empty()
    }
  }

  // Any release of the last visitor in that minute ends it, if it can't mean a new visitor.
  claim every later in position + 1..entries.size {
    if assignee(this.row, office) is not none
        and is_named_release(entries, position, later, office)
        and not may_mean_new_visitor(entries, position, later, office) {
      ends_handover(entries, position, later, office)
    }
  } by {
    visitor_was_assigned(entries, position, later, office)
  }

  // Moving on from a visit that was over gets its warning unless a release ends the handover. Going
  // off duty always does.
  claim if this.before.visitor is some(id)
      and office.visits.get(id) is some(visit)
      and visit.steps.last_changed() < this.row.minute()
      and not (visit.presence is :missed_call(_)
        and office.desks.has_had_since(id, this.row.minute())) {
    if this.row.event is :off
        or (assignee(this.row, office) is not none
          and not is_handed_over(entries, position, office)) {
      result.has(never_released(this.row.subject, visit.name(), "until now"))
    }
  }

  entry = entries[position]
  match entry.row.event {
    :on(_) => []
    :off if entry.before == Duty {} => ["{entry.row.subject} isn't on duty, so the row is skipped"]
    :off => missing_release(entries, position, office)
    :assigned(ticket) => {
      id = office.holder(ticket, entry.row.minute()) else return [unknown_ticket(ticket)]
      doubtful_assignment(entry, ticket, id, office) + missing_release(entries, position, office)
    }
    :released(cell) => stray_release(entries, position, cell, office)
  }
}

fn doubtful_assignment(entry: Entry, ticket: Str, id: VisitId, office: Office) -> List<Text> {
  name = entry.row.subject
  var warnings = List<Text>()
  ended = office.visits[id].steps.last_changed()
  if ended < entry.row.minute() {
    warnings.push(
      "{ticket} had ended at {clock(ended)}, but {name} is counted as busy all the same"
    )
  }

  if office.visits[id].language is some(language) {
    if not entry.before.skills.allow(language) {
      warnings.push("{name} doesn't speak {language}, so isn't counted as {ticket}'s interpreter")
    }
  } else {
    warnings.push("{ticket} is counted as needing no interpreter, as its ticket says")
  }

  warnings
}

// Going off duty or to another visitor ends an assignment too. That's only in doubt if the last
// visit was already over, the desks had given up calling a no-show, and no release follows.
fn missing_release(entries: [Entry], position: Size, office: Office) -> List<Text> {
  row = entries[position].row
  id = entries[position].before.visitor else return []
  visit = office.visits[id]
  if row.minute() <= visit.steps.last_changed()
      or (visit.presence is :missed_call(_) and office.desks.has_had_since(id, row.minute())) {
    return []
  }

  for later in position + 1..entries.size {
    if entries[later].row.minute() != row.minute() { break }
    if form_handover(entries[position], entries[later], office) { return [] }
  }

  [never_released(row.subject, visit.name(), "until now")]
}

// A release has to free its interpreter, or else end a handover.
fn stray_release(entries: [Entry], position: Size, cell: Text?, office: Office) -> List<Text> {
  entry = entries[position]
  if entry.after.visitor != entry.before.visitor { return [] }
  for earlier in reverse 0..position {
    if entries[earlier].row.minute() != entry.row.minute() { break }
    if form_handover(entries[earlier], entry, office) { return [] }
  }

  if cell is some(ticket) and entry.before.visitor is not none {
    ["{entry.row.subject} isn't assigned to {ticket}, so the row is skipped"]
  } else {
    ["{entry.row.subject} isn't assigned, so the row is skipped"]
  }
}

// Says whether two rows of one minute form a handover: the first takes an interpreter straight from
// one visitor to another, and the second releases them from the one whom they left. A number that
// both visitors have held frees them from the current one instead.
fn form_handover(first: Entry, second: Entry, office: Office) -> Bool {
  second.after.visitor == second.before.visitor
    and first.before.visitor is some(last)
    and first.after.visitor is some(next)
    and last != next
    and first.row.subject == second.row.subject
    and names(second.row, last, office)
}

fn never_released(interpreter: Str, visit: Str, period: Str) -> Text {
  "{interpreter} was never released from {visit}, and is counted as busy {period}"
}
