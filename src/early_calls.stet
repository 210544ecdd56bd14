// Finds the visitors who were called to a desk before an interpreter was available for them.
import ./day { Day }
import ./timeline { Minute, minutes_per_day }
import ./visit { VisitId }
import ./waiting { has_interpreter, lacks_interpreter }

spec fn is_early(day: Day, id: VisitId, position: Int) -> Bool {
  changes = day.visits[id].steps.changes
  0 <= position < changes.size
    and changes[position].value.place is :called(_)
    and lacks_interpreter(day, id, changes[position].at)
    and not is_given_interpreter(day, id, changes[position].at)
}

spec fn is_given_interpreter(day: Day, id: VisitId, minute: Minute) -> Bool {
  language = day.visits[id].language else return false
  any _, duties in day.interpreters.workers {
    any change in duties.changes {
      change.at == minute
        and change.value.visitor == id
        and not (change.value.skills is :listed(skills) and not skills.has(language))
    }
  }
}

// Returns the early calls, as positions in the visit's steps.
pub fn find(day: Day, id: VisitId) -> List<Int> {
  require id < day.visits.size
  claim every position in result { is_early(day, id, position) }
  claim every position in 0..day.visits[id].steps.changes.size {
    if is_early(day, id, position) { result.has(position) }
  }

  language = day.visits[id].language else return []
  var positions = List<Int>()
  for position, change in day.visits[id].steps.changes {
    if change.value.place is not :called(_) or has_interpreter(day, id, change.at) { continue }

    // An interpreter who came and went within the minute doesn't hold it, but was there.
    if not day.interpreters.joined(id, language, change.at, change.at) { positions.push(position) }
  }

  positions
}

pub data EarlyCall {
  visitor: VisitId,
  at: Minute,
  desk: Text,
  service: Text,
  available: Minute?,  // When an interpreter was next available, if one was that day.
  sequel: Text,
  sequel_at: Minute,
}

// Describes a day's early calls, in order of time.
pub fn all_of(day: Day) -> List<EarlyCall> {
  var calls = List<EarlyCall>()
  for id in 0..day.visits.size {
    for position in find(day, id) { calls.push(describe(day, id, position)) }
  }

  calls.sort_by_int(call => call.at)
  calls
}

fn describe(day: Day, id: VisitId, position: Int) -> EarlyCall {
  // A visit's last step is its ending, so a call and a service each have a step after them.
  changes = day.visits[id].steps.changes
  call = changes[position]
  next = changes[position + 1]
  sequel = match next.value.place {
    :served(_) if is_interpreted(day, id, next.at, changes[position + 2].at) =>
      "served with an interpreter"
    :served(_) => "served without an interpreter"
    :called(_) => "called to another desk"
    :queued => "sent back to the queue"
    :gone(outcome) => outcome.text
  }

  EarlyCall {
    visitor: id,
    at: call.at,
    desk: call.value.place.desk() else panic("a call is to a desk"),
    service: call.value.service,
    available: next_available(day, id, call.at),
    sequel,
    sequel_at: next.at,
  }
}

// Says whether an interpreter was there for any of a service. One who came as it ended was too
// late.
fn is_interpreted(day: Day, id: VisitId, start: Minute, end: Minute) -> Bool {
  language = day.visits[id].language else panic("only a visitor with a language is called early")
  day.interpreters.is_with(id, language, start)
    or day.interpreters.joined(id, language, start, max(start, end - 1))
}

fn next_available(day: Day, id: VisitId, after: Minute) -> Minute? {
  for minute in after..minutes_per_day {
    if has_interpreter(day, id, minute) { return minute }
  }

  none
}
