// Decides what to make of the `arrived` cell of a row that hands out a ticket.
import ./logs { Arrived, Problem, Row, TicketEvent }
import ./timeline { Minute, clock }

// Returns when a new visitor arrived, given the minute of their first ticket.
pub fn minute(cell: Arrived, issued: Minute) -> Minute {
  if cell is :at(arrived) and arrived <= issued { arrived } else { issued }
}

// Warns of a cell that's taken as blank. `original` is the arrival of any visit that the row
// continues.
pub fn warnings(row: Row<TicketEvent>, cell: Arrived, original: Minute?) -> List<Problem> {
  problem: Text = match cell {
    :other_date => "the arrived time is on another date"
    :at(arrived) if arrived > row.minute() => "the arrived time is later than the row's own"
    :at(arrived) if original is some(kept) and arrived != kept =>
      "a reissue keeps its visit's arrival at {clock(kept)}"
    :at(_) | :blank => return []
  }

  message = "{problem}, so the cell is taken as blank"
  [Problem { source: :tickets, line: row.line, message }]
}
