// The terms of the claims in office.stet. They state each rule afresh, so don't share them with the
// code that they check.
part of office

spec fn can_be_called(place: Place) -> Bool {
  place is :queued | :called(_) | :ended(:no_show | :left)
}

spec fn changes_only(before: Office, after: Office, id: VisitId) -> Bool {
  id < before.visits.size
    and after.visits.size == before.visits.size
    and every other in 0..before.visits.size {
      other == id or identical(after.visits[other], before.visits[other])
    }
}

// Says whether a ticket row fitted the office, and was taken at its word.
spec fn follows_ticket_row(before: Office, after: Office, row: Row<TicketEvent>) -> Bool {
  at = row.minute()
  if row.event is :issued(service, _, _) {
    return after.visits.last() is some(visit)
      and identical(after.visits, before.visits + [visit])
      and visit.arrived == arrival(row)
      and visit.service == service
      and visit.place() is :queued
  }

  ticket = if row.event is :reissued(replaces, _, _, _) { replaces } else { row.subject }
  id = before.holder(ticket, at) else return false
  if not changes_only(before, after, id) { return false }
  from = before.visits[id].place()
  to = after.visits[id].place()
  match row.event {
    :issued(_, _, _) => false
    :reissued(_, _, _, _) => after.visits[id].tickets.has(row.subject) and to is not :ended(_)
    :called(desk) => if from == :served(desk) {
      to == from
    } else {
      can_be_called(from) and to == :called(desk)
    }
    :left => if from is :ended(:finished) {
      to == from
    } else {
      (from is not :ended(:left) or before.visits[id].presence is :missed_call(_))
        and to is :ended(:left)
        and after.visits[id].steps.last_changed() == at
    }
  }
}

// Says whether a desk row fitted the office, and was taken at its word.
spec fn follows_desk_row(before: Office, after: Office, row: Row<DeskEvent>) -> Bool {
  skills = after.desks.duty(row.subject).skills
  match row.event {
    :opened(services) => identical(after.visits, before.visits)
      and if services.is_empty() { skills is :everything } else { skills == :listed(services) }
    :closed => identical(after.visits, before.visits)
      and before.desks.duty(row.subject).skills is not :off_duty
      and skills is :off_duty
    :handled(ticket, action) => before.holder(ticket, row.minute()) is some(id)
      and changes_only(before, after, id)
      and after.visits[id].steps.last_changed() == row.minute()
      and follows_action(before.visits[id], after.visits[id], row.subject, action)
  }
}

spec fn follows_action(before: Visit, after: Visit, desk: Text, action: Action) -> Bool {
  from = before.place()
  to = after.place()
  match action {
    :started => can_be_called(from) and to == :served(desk)
    :finished => from == :served(desk)
      and if before.service == before.steps.latest().service {
        to is :ended(:finished)
      } else {
        to is :queued
      }
    :referred(service) => from == :served(desk) and to is :queued and after.service == service
    :returned => (from == :called(desk) or from == :served(desk)) and to is :queued
    :no_show => from == :called(desk)
      and to is :ended(:no_show)
      and after.missed_at() == (before.missed_at() else after.steps.last_changed())
  }
}

// Says whether there's a new warning, and the last one names this line.
spec fn warns_of(before: Office, after: Office, source: Source, line: Int) -> Bool {
  after.warnings.size > before.warnings.size
    and after.warnings.last() is some(warning)
    and warning.source == source
    and warning.line == line
}

// Says whether all who had left, finished or missed a call still have, with the same steps before.
spec fn keeps_departures(before: Office, after: Office) -> Bool {
  every id, visit in before.visits {
    if visit.until_departure() is some(steps) {
      after.visits.get(id) is some(now) and now.until_departure() == steps
    }
  }
}

spec fn arrived_cell(row: Row<TicketEvent>) -> Arrived {
  if row.event is :issued(_, _, cell) | :reissued(_, _, _, cell) { cell } else { :blank }
}

// When the visitor arrived, if this row begins their visit.
spec fn arrival(row: Row<TicketEvent>) -> Minute {
  if arrived_cell(row) is :at(minute) { min(minute, row.minute()) } else { row.minute() }
}

// Says whether a row's `arrived` cell is blank, or agrees with the row and any visit that it
// continues.
spec fn arrived_fits(before: Office, row: Row<TicketEvent>) -> Bool {
  :at(minute) = arrived_cell(row) else return arrived_cell(row) is :blank
  minute <= row.minute()
    and if row.event is :reissued(replaces, _, _, _)
        and before.holder(replaces, row.minute()) is some(id) {
          before.visits.get(id) is some(visit) and visit.arrived == minute
        } else {
          true
        }
}

// Counts a warning for each of the first visits that's still open, and one for each call since its
// visitor left or finished.
spec fn closing_warnings(office: Office, end: Int) -> Int {
  range_list(0, end).sum(position => {
    if VisitId.of(position) is some(id)
        and office.visits.get(id) is some(visit)
        and visit.place() is not :ended(_) {
      if visit.presence is :left_or_finished(_, calls) { 1 + calls.size } else { 1 }
    } else {
      0
    }
  })
}
