// Joins one day's logs into whole visits.
import time
import ./logs { DayLog, Problem }
import ./office { Office }
import ./roster { Roster }
import ./timeline { Minute }
import ./visit { Visit }

pub data Day { date: time.Date, visits: List<Visit>, desks: Roster, warnings: List<Problem> }

pub fn rebuild(log: DayLog, office_language: Str) -> Day {
  var office = Office.new(office_language), done = 0
  for ticket_row in log.tickets {
    while log.desks.get(done) is some(desk_row) and desk_row.minute() < ticket_row.minute() {
      office.apply_desk_row(desk_row)
      done += 1
    }

    office.apply_ticket_row(ticket_row)
  }

  for desk_row in log.desks[done..] { office.apply_desk_row(desk_row) }
  office.close(last_minute(log))
  Day { date: log.date, visits: office.visits, desks: office.desks, warnings: office.warnings }
}

fn last_minute(log: DayLog) -> Minute {
  var last: Minute = 0
  if log.tickets.last() is some(row) { last = max(last, row.minute()) }
  if log.desks.last() is some(row) { last = max(last, row.minute()) }
  if log.interpreters.last() is some(row) { last = max(last, row.minute()) }
  last
}
