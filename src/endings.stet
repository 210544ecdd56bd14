// The ways in which a visit can end with no service finished, and the warnings that each gets.
import ./logs { Problem }
import ./timeline { Minute, clock }
import ./visit { Outcome, Visit }

pub type Ending =
  | left
  | no_show
  | desk_moved_on                // The desk that had called the visitor closed, or called another.
  | number_reused(ticket: Text)  // Their newest number went to someone else.
  | day_over

pub fn Ending.outcome(self) -> Outcome {
  match self {
    :left => :left
    :no_show | :desk_moved_on => :no_show
    :number_reused(_) | :day_over => :unknown
  }
}

// Returns the warning for a visit that's about to end in this way, if it needs one.
pub fn Ending.warning(self, visit: Visit, at: Minute) -> Text? {
  match self {
    :left | :no_show if visit.presence is :left_or_finished(_, _) =>
      "{visit.name()} had already gone, so the row is skipped"
    :left | :no_show => none
    :number_reused(ticket) if visit.presence is :present =>
      "ticket {ticket} is still in use, so its earlier visit is counted until now"
    :number_reused(_) | :desk_moved_on => still_called(visit)
    :day_over if visit.presence is :present =>
      "{visit.name()} has no ending, so it's counted until {clock(at)}"
    :day_over =>
      "{visit.name()}'s last call has no ending, so its desk is counted as busy until {clock(at)}"
  }
}

fn still_called(visit: Visit) -> Text {
  desk = visit.place().desk() else panic("a desk is calling the visitor")
  if visit.presence is :left_or_finished(_, _) {
    "desk {desk} still has {visit.name()}, which had already gone"
  } else {
    "desk {desk} still has {visit.name()}, which is taken as a no-show"
  }
}

// Warns of the calls that any ending leaves out: those since the visitor left or finished.
pub fn unanswered_calls(visit: Visit) -> List<Problem> {
  :left_or_finished(_, call_lines) = visit.presence else return []
  message = "{visit.name()} had gone and didn't answer, so the call is left out of its visit"
  call_lines.map(line => Problem { source: :tickets, line, message })
}
