// Joins one day's logs into whole visits.
import time
import ./guess { Rows }
import ./interpreters
import ./logs { DayLog, Problem, Row }
import ./office { Office }
import ./ordering
import ./roster { Roster }
import ./timeline { Minute, minutes_per_day }
import ./visit { Visit }

pub data Day {
  date: time.Date,
  last_minute: Minute,  // The time of the day's last row in any log.
  visits: List<Visit>,
  desks: Roster,
  interpreters: Roster,
  warnings: List<Problem>,
}

pub fn rebuild(log: DayLog, office_language: Str) -> Day {
  // Every row is applied once, and every visit ends.
  claim any Office.close(closed, _) returned _ {
    closed.ticket_rows == log.tickets
      and is_permutation(closed.desk_rows, log.desks)
      and identical(result.visits, closed.visits)
  }

  claim interpreters.replay(log.interpreters, _, _) called
  claim every visit in result.visits { visit.place() is :ended(_) }

  var office = Office.new(office_language)
  for minute in 0..minutes_per_day {
    invariant office.ticket_rows == log.tickets[..count_before(log.tickets, minute)]
    invariant is_permutation(office.desk_rows, log.desks[..count_before(log.desks, minute)])

    tickets_start = count_before(log.tickets, minute)
    desks_start = count_before(log.desks, minute)
    now = Rows {
      tickets: log.tickets[tickets_start..count_before(log.tickets, minute + 1)],
      desks: log.desks[desks_start..count_before(log.desks, minute + 1)],
    }

    onward = Rows { tickets: log.tickets[tickets_start..], desks: log.desks[desks_start..] }
    ordering.apply_minute(edit office, now, onward)
  }

  office.close(last_minute(log))
  var warnings = office.warnings + office.arrival_warnings + office.unlisted.warnings()
  roster = interpreters.replay(log.interpreters, office, edit warnings)
  if log.interpreters.is_empty() and office.visits.any(visit => visit.language is not none) {
    message = "{log.date} has no rows, so no interpreter is counted as available"
    warnings.push(Problem { source: :interpreters, line: none, message })
  }

  Day {
    date: log.date,
    last_minute: last_minute(log),
    visits: office.visits,
    desks: office.desks,
    interpreters: roster,
    warnings,
  }
}

fn count_before<Event>(rows: [Row<Event>], minute: Int) -> Int {
  claim 0 <= result <= rows.size
  claim if minute == 0 { result == 0 }
  claim if minute == minutes_per_day { result == rows.size }

  rows.partition_point(row => row.minute() < minute)
}

fn last_minute(log: DayLog) -> Minute {
  var last: Minute = 0
  if log.tickets.last() is some(row) { last = max(last, row.minute()) }
  if log.desks.last() is some(row) { last = max(last, row.minute()) }
  if log.interpreters.last() is some(row) { last = max(last, row.minute()) }
  last
}
