// Decides the order of ticket and desk rows that fall in the same minute. They go by their seconds,
// if they all have seconds and make sense in that order. Otherwise, and within one second, the
// order is guessed.
import ./guess { Rows, applies }
import ./logs { DeskEvent, Row, TicketEvent }
import ./office { Office }

// Applies the rows of one minute. `onward` has those, and the rest of the day's.
pub fn apply_minute(edit office: Office, now: Rows, onward: Rows) {
  claim applies(old office, office, now)

  if have_seconds(now) and make_sense_by_seconds(office, now, onward) {
    apply_by_seconds(edit office, now, onward)
  } else {
    guess.apply(edit office, now, onward)
  }
}

fn have_seconds(rows: Rows) -> Bool {
  rows.tickets.all(row => row.has_seconds) and rows.desks.all(row => row.has_seconds)
}

// A minute's rows make sense in an order if none of them gets a warning in it.
fn make_sense_by_seconds(office: Office, now: Rows, onward: Rows) -> Bool {
  at = now.tickets.first()?.minute() else now.desks.first()?.minute() else return true
  var tickets = Set<Text>(), desks = Set<Text>()
  for row in now.tickets {
    tickets.add(row.subject)
    match row.event {
      :called(desk) => desks.add(desk)
      :reissued(replaces, _, _, _) => tickets.add(replaces)
      :issued(_, _, _) | :left => {}
    }
  }

  for row in now.desks {
    desks.add(row.subject)
    if row.event is :handled(ticket, _) { tickets.add(ticket) }
  }

  var trial = office.excerpt(at, tickets, desks)
  apply_by_seconds(edit trial, now, onward)
  trial.warnings.is_empty()
}

fn apply_by_seconds(edit office: Office, now: Rows, onward: Rows) {
  claim applies(old office, office, now)

  var tickets_done = 0, desks_done = 0
  while tickets_done < now.tickets.size or desks_done < now.desks.size {
    invariant office.ticket_rows == (old office).ticket_rows + now.tickets[..tickets_done]
    invariant is_permutation(office.desk_rows, (old office).desk_rows + now.desks[..desks_done])

    tied = first_second(now.tickets[tickets_done..], now.desks[desks_done..])
    rest = Rows { tickets: onward.tickets[tickets_done..], desks: onward.desks[desks_done..] }
    guess.apply(edit office, tied, rest)
    tickets_done += tied.tickets.size
    desks_done += tied.desks.size
  }
}

fn first_second(tickets: [Row<TicketEvent>], desks: [Row<DeskEvent>]) -> Rows {
  var second = 59
  if tickets.first() is some(row) { second = min(second, row.time.second) }
  if desks.first() is some(row) { second = min(second, row.time.second) }
  Rows {
    tickets: tickets[..tickets.partition_point(row => row.time.second <= second)],
    desks: desks[..desks.partition_point(row => row.time.second <= second)],
  }
}
