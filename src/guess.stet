// Guesses how the ticket and desk logs interleave, where their times don't say. In one minute a
// desk may finish with one visitor, call the next and start on them.
import ./logs { DeskEvent, Row, TicketEvent }
import ./office { Office }
import ./timeline { Minute }
import ./visit { Visit, VisitId }

// The rows of the ticket and desk logs for some part of a day.
pub data Rows { tickets: [Row<TicketEvent>], desks: [Row<DeskEvent>] }

// Says whether each of these rows was applied once, and no other row was.
pub spec fn applies(before: Office, after: Office, rows: Rows) -> Bool {
  after.ticket_rows == before.ticket_rows + rows.tickets
    and is_permutation(after.desk_rows, before.desk_rows + rows.desks)
}

// The next row is one that fits the state of the office. The ticket log keeps its own order, and so
// do the rows of each desk. `onward` has the rows of `now`, and the rest of the day's.
pub fn apply(edit office: Office, now: Rows, onward: Rows) {
  claim applies(old office, office, now)

  tickets = now.tickets
  var tickets_done = 0, pending = copy now.desks
  while tickets_done < tickets.size or not pending.is_empty() {
    invariant office.ticket_rows == (old office).ticket_rows + tickets[..tickets_done]
    invariant is_permutation(office.desk_rows + pending, (old office).desk_rows + now.desks)

    // What follows the next ticket row, and the desk rows of later minutes.
    later = Rows {
      tickets: onward.tickets[min(tickets_done + 1, tickets.size)..],
      desks: onward.desks[now.desks.size..],
    }

    if next_desk_row(office, tickets[tickets_done..], pending, later) is some(position) {
      office.apply_desk_row(pending.remove(position))
    } else {
      office.apply_ticket_row(tickets[tickets_done])
      tickets_done += 1
    }
  }
}

spec fn is_first_of_desk(rows: [Row<DeskEvent>], position: Int) -> Bool {
  row = rows.get(position) else return true
  every earlier in 0..position { rows[earlier].subject != row.subject }
}

// Returns the position of the desk row to apply next, or none if a ticket row comes first.
fn next_desk_row(
  office: Office,
  tickets: [Row<TicketEvent>],
  pending: [Row<DeskEvent>],
  later: Rows,
) -> Int? {
  // No row is applied before an earlier one of its own desk.
  claim if result is some(position) { is_first_of_desk(pending, position) }

  var seen = Set<Text>(), fitting = List<Int>()
  for position, row in pending {
    invariant every earlier in 0..position { seen.has(pending[earlier].subject) }
    invariant every found in fitting { is_first_of_desk(pending, found) }

    is_desks_first = seen.add(row.subject)
    if not is_desks_first { continue }
    if not desk_row_fits(office, row) and not can_walk_up(office, position, tickets, pending) {
      continue
    }

    if row.event is :closed and has_last_call(row.subject, tickets, pending) { continue }
    if row.event is :opened(_) | :closed { return position }
    fitting.push(position)
  }

  // Where nothing fits, a row is missing or wrong, and the office will warn of it.
  row = tickets.first() else return (fitting.first() else 0)
  if fitting.is_empty() { return none }

  // Any other desk waits, since the ticket log may have a row that comes before its next.
  in_the_way = desks_in_the_way(office, row, pending, later)
  if fitting.first_where(position => in_the_way.has(pending[position].subject)) is some(position) {
    return position
  }

  // A start with no call has no place in the ticket log, so it may have to be brought forward. The
  // desk rows before it then come first too, in order, except for a finish that should wait.
  walk_up = try walk_up_before(office, tickets, pending)
  ahead = fitting.filter(position => position <= walk_up)
  try ahead.min_by(position => ends_visit_before_call(office, pending[position], tickets))
}

// Says whether a finish would end a visit while a call of its visitor to that desk is still to
// come. Brought forward, it would make that a call to someone who had gone, before `is_repeat` was
// asked.
fn ends_visit_before_call(
  office: Office,
  row: Row<DeskEvent>,
  tickets: [Row<TicketEvent>],
) -> Bool {
  :handled(ticket, :finished) = row.event else return false
  id = office.holder(ticket, row.minute()) else return false

  // This finish only sends them to another queue. Putting it off would hold up its desk's next row.
  if office.visits[id].has_next_service() { return false }
  tickets.any(call => {
    call.event == :called(row.subject) and office.holder(call.subject, row.minute()) == id
  })
}

// Returns the visitor whom a row starts on, if they aren't at that desk yet.
fn newcomer(office: Office, row: Row<DeskEvent>) -> VisitId? {
  :handled(ticket, :started) = row.event else return none
  id = try office.holder(ticket, row.minute())
  if office.visits[id].place().desk() == row.subject { none } else { id }
}

// Says whether a start has to wait for one of the minute's remaining ticket rows, which calls its
// visitor to that desk or hands out the number that it names.
fn awaits_ticket_row(
  office: Office,
  start: Row<DeskEvent>,
  id: VisitId,
  tickets: [Row<TicketEvent>],
) -> Bool {
  var held = office.tickets_held(id, start.minute())
  for row in tickets {
    match row.event {
      :issued(_, _, _) | :reissued(_, _, _, _) if start.event == :handled(row.subject, :started) =>
        return true
      :reissued(replaces, _, _, _) if held.has(replaces) => held.push(row.subject)
      :issued(_, _, _) | :reissued(_, _, _, _) => held.retain(ticket => ticket != row.subject)
      :called(desk) if desk == start.subject and held.has(row.subject) => return true
      :called(_) | :left => {}
    }
  }

  false
}

// Says whether a desk can start on someone now, with no call.
fn can_walk_up(
  office: Office,
  position: Int,
  tickets: [Row<TicketEvent>],
  pending: [Row<DeskEvent>],
) -> Bool {
  row = pending[position]
  newcomer(office, row) is some(id)
    and office.visits[id].place() is :queued | :ended(:no_show | :left)
    and office.desks.duty(row.subject).visitor is none
    and not awaits_ticket_row(office, row, id, tickets)
    and not pending[..position].any(earlier => is_about(office, earlier, id))
}

// Returns the position of a start with no call that the next ticket row only makes sense after.
fn walk_up_before(office: Office, tickets: [Row<TicketEvent>], pending: [Row<DeskEvent>]) -> Int? {
  row = tickets[0]
  if row.event is :issued(_, _, _) { return none }
  ticket = if row.event is :reissued(replaces, _, _, _) { replaces } else { row.subject }
  visitor = try office.holder(ticket, row.minute())
  for position, start in pending {
    id = newcomer(office, start) else continue
    if id != visitor and row.event != :called(start.subject) { continue }

    // A reissue can come during the service, but a call or a leaving has to follow its end.
    next = pending[position + 1..].first_where(later => later.subject == start.subject)
    is_brief = next is some(parting) and is_about(office, parting, id)
    if not is_brief and row.event is not :reissued(_, _, _, _) { continue }

    // A call comes first if it's a repeat, or if its desk deals with the visitor before the start.
    if row.event is :called(desk)
        and (office.visits[visitor].place().desk() == desk
          or pending[..position].any(
            earlier => earlier.subject == desk and is_about(office, earlier, visitor)
          )) {
      continue
    }

    if not awaits_ticket_row(office, start, id, tickets) { return position }
  }

  none
}

fn is_about(office: Office, row: Row<DeskEvent>, id: VisitId) -> Bool {
  row.event is :handled(ticket, _) and office.holder(ticket, row.minute()) == id
}

fn desk_row_fits(office: Office, row: Row<DeskEvent>) -> Bool {
  match row.event {
    :opened(_) => true
    :closed => office.desks.duty(row.subject).visitor is none
    :handled(ticket, _) => desk_of(office, ticket, row.minute()) == row.subject
  }
}

// Says whether a desk that's closing for the rest of the minute has yet to call someone in it. They
// may leave or get another ticket, so the desk needn't have a row about them.
fn has_last_call(desk: Str, tickets: [Row<TicketEvent>], pending: [Row<DeskEvent>]) -> Bool {
  not pending.any(row => row.subject == desk and row.event is :opened(_))
    and tickets.any(row => row.event is :called(to) and to == desk)
}

// Returns the desks that have to let a visitor go before a ticket row fits.
fn desks_in_the_way(
  office: Office,
  row: Row<TicketEvent>,
  pending: [Row<DeskEvent>],
  later: Rows,
) -> List<Text> {
  at = row.minute()
  desks: List<Text?> = match row.event {
    :left => [desk_of(office, row.subject, at)]
    :issued(_, _, _) => [desk_using(office, row.subject, at, pending)]
    :reissued(replaces, _, _, _) => [
      desk_of(office, replaces, at),
      desk_using(office, row.subject, at, pending),
    ]
    :called(desk) => {
      id = office.holder(row.subject, at) else return []
      if is_repeat(office, id, at, desk, pending, later) { return [] }
      is_busy = office.desks.duty(desk).visitor is not none
      [desk_of(office, row.subject, at), if is_busy { desk } else { none }]
    }
  }

  desks.filter_map(desk => desk)
}

// Returns the desk where a number's last holder is, unless they go by a newer ticket there.
fn desk_using(office: Office, ticket: Str, at: Minute, pending: [Row<DeskEvent>]) -> Text? {
  id = try office.holder(ticket, at)
  desk = try office.visits[id].place().desk()
  next = try pending.first_where(row => row.subject == desk)
  is_named = next.event is :handled(handled, _) and handled == ticket
  if is_named or office.visits[id].needs(ticket) { desk } else { none }
}

// Says whether a call repeats the one that brought its visitor to the desk. If not, it's a new one,
// and has to follow any row that lets them go.
fn is_repeat(
  office: Office,
  id: VisitId,
  at: Minute,
  desk: Str,
  pending: [Row<DeskEvent>],
  later: Rows,
) -> Bool {
  visit = office.visits[id]
  if visit.place().desk() != desk { return false }
  parting = pending.find_where(
    row => row.subject == desk and row.event is not :handled(_, :started)
  ) else return true
  event = pending[parting].event
  if event is :handled(_, :finished) and not has_new_ticket_to_call(visit, at) { return true }

  // A call in the minute that a service is referred on, or finished with a new ticket to call, is
  // for the next service. Before a start, or with a return, only the desk's next row can tell.
  if visit.place() is :served(_) and event is not :handled(_, :returned) { return false }
  not comes_back(office, id, parting, pending, later)
}

// Says whether a desk that finishes with a visitor in this minute has a reason to call them back.
fn has_new_ticket_to_call(visit: Visit, at: Minute) -> Bool {
  // During a food service, A1 is reissued for housing at 09:08. It's finished and called at 09:20.
  if visit.has_next_service() { return true }

  // A1 is reissued as B1 for the same service, and B1 is finished and called, all at 09:20.
  visit.last_reissued == at
}

// Says whether a desk that lets its visitor go, by the row at `parting`, has them again in its next
// row. Before that row, they may get another ticket, or their number may go to someone else.
fn comes_back(
  office: Office,
  id: VisitId,
  parting: Int,
  pending: [Row<DeskEvent>],
  later: Rows,
) -> Bool {
  (desk, at) = (pending[parting].subject, pending[parting].minute())
  next = pending[parting + 1..].first_where(row => row.subject == desk)
    else later.desks.first_where(row => row.subject == desk)
    else return false
  if pending[parting].event is :handled(_, :no_show) {
    is_back_after_no_show(office.tickets_held(id, at), next, later.tickets)
  } else {
    is_back_after_turn(office.tickets_held(id, at), next, later.tickets)
  }
}

// Says whether `next` is about a visitor who has just been at its desk, and holds these numbers.
// They're known to be in the office, so a doubt is settled in their favor.
fn is_back_after_turn(
  take held: List<Text>,
  next: Row<DeskEvent>,
  later: [Row<TicketEvent>],
) -> Bool {
  :handled(named, _) = next.event else return false
  for row in later {
    if row.minute() > next.minute() { break }
    match row.event {
      :reissued(replaces, _, _, _) if held.has(replaces) => held.push(row.subject)

      // A1 is started and finished at 09:05, and its number goes to someone else in that minute.
      :issued(_, _, _) | :reissued(_, _, _, _) if row.minute() == next.minute() => {}
      :issued(_, _, _) | :reissued(_, _, _, _) => held.retain(ticket => ticket != row.subject)

      // The desk calls that number while it's someone else's, so its next row is about them.
      :called(desk) if desk == next.subject and row.subject == named and not held.has(named) =>
        return false
      :called(_) | :left => {}
    }
  }

  held.has(named)
}

// The same for a visitor who has just missed a call. A last try often comes just before a no-show,
// so here a doubt is settled against them.
fn is_back_after_no_show(
  take held: List<Text>,
  next: Row<DeskEvent>,
  later: [Row<TicketEvent>],
) -> Bool {
  :handled(named, _) = next.event else return false
  for row in later {
    if row.minute() > next.minute() { break }
    match row.event {
      :reissued(replaces, _, _, _) if held.has(replaces) => held.push(row.subject)

      // Someone else gets A3, and the desk's row names it. It means them, even if the no-show is
      // given A3 later in that minute.
      :issued(_, _, _) | :reissued(_, _, _, _) if row.subject == named => return false

      // Someone else gets the no-show's A1, has it reissued as A2 and starts, all at 09:05. So a
      // number is lost even in the minute of `next`, or A2 would be taken for the no-show's.
      :issued(_, _, _) | :reissued(_, _, _, _) => held.retain(ticket => ticket != row.subject)

      // A1 is a no-show at 09:04, is called at 09:19 and starts at 09:20. It's that call which they
      // answered. And if the desk calls the number while it's someone else's, the row means them.
      :called(desk) if desk == next.subject and (held.has(row.subject) or row.subject == named) =>
        return false
      :called(_) | :left => {}
    }
  }

  held.has(named)
}

fn desk_of(office: Office, ticket: Str, at: Minute) -> Text? {
  try office.visits[try office.holder(ticket, at)].place().desk()
}
