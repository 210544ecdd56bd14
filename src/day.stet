// Joins one day's logs into whole visits.
import time
import ./interpreters
import ./logs { DayLog, Problem, Row }
import ./office { Office }
import ./ordering
import ./roster { Roster }
import ./timeline { Minute, minutes_per_day }
import ./visit { Visit }

pub data Day {
  date: time.Date,
  visits: List<Visit>,
  desks: Roster,
  interpreters: Roster,
  warnings: List<Problem>,
}

pub fn rebuild(log: DayLog, office_language: Str) -> Day {
  var office = Office.new(office_language)
  for minute in 0..minutes_per_day {
    ordering.apply_minute(edit office, rows_at(log.tickets, minute), rows_at(log.desks, minute))
  }

  office.close(last_minute(log))
  var warnings = copy office.warnings
  roster = interpreters.replay(log.interpreters, office, edit warnings)
  Day { date: log.date, visits: office.visits, desks: office.desks, interpreters: roster, warnings }
}

fn rows_at<Event>(rows: [Row<Event>], minute: Minute) -> [Row<Event>] {
  start = rows.partition_point(row => row.minute() < minute)
  end = rows.partition_point(row => row.minute() <= minute)
  rows[start..end]
}

fn last_minute(log: DayLog) -> Minute {
  var last: Minute = 0
  if log.tickets.last() is some(row) { last = max(last, row.minute()) }
  if log.desks.last() is some(row) { last = max(last, row.minute()) }
  if log.interpreters.last() is some(row) { last = max(last, row.minute()) }
  last
}
