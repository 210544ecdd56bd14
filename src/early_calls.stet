// Finds the visitors who were called to a desk before an interpreter was available for them.
import ./day { Day }
import ./timeline { Minute, minutes_per_day }
import ./visit { Outcome, VisitId }
import ./waiting { has_interpreter, lacks_interpreter }

spec fn is_early(day: Day, id: VisitId, position: Int) -> Bool {
  changes = day.visits[id].steps.changes
  0 <= position < changes.size
    and changes[position].value.place is :called(_)
    and lacks_interpreter(day, id, changes[position].at)
    and not is_given_interpreter(day, id, changes[position].at)
    and not is_seen_out(day, id, position)
}

spec fn is_given_interpreter(day: Day, id: VisitId, minute: Minute) -> Bool {
  language = day.visits[id].language else return false
  any _, duties in day.interpreters.workers {
    any change in duties.changes {
      change.at == minute
        and change.value.visitor == id
        and not (change.value.skills is :listed(skills) and not skills.has(language))
    }
  }
}

// Says whether a visitor was waiting with their interpreter as the minute of this step began, and
// was away from the desk again before it ended.
spec fn is_seen_out(day: Day, id: VisitId, position: Int) -> Bool {
  language = day.visits[id].language else return false
  changes = day.visits[id].steps.changes
  change = changes.get(position) else return false
  before = Minute.of(change.at - 1) else return false
  is_served = changes.get(position + 1) is some(next) and next.value.place is :served(_)
  waiting.is_assigned(day.interpreters, id, language, before)
    and day.visits[id].steps.at(before) is some(step)
    and step.place is :queued | :called(_)
    and changes.get(position + if is_served { 2 } else { 1 }) is some(end)
    and end.at == change.at
}

pub spec fn count_early(day: Day, id: VisitId) -> Int {
  range_list(0, day.visits[id].steps.changes.size).count(position => is_early(day, id, position))
}

// Returns the early calls, as positions in the visit's steps.
pub fn find(day: Day, id: VisitId) -> List<Int> {
  require id < day.visits.size
  claim every position: Int {
    result.count_of(position) == if is_early(day, id, position) { 1 } else { 0 }
  }

  claim result.size == count_early(day, id)

  language = day.visits[id].language else return []
  var positions = List<Int>()
  for position, change in day.visits[id].steps.changes {
    invariant every earlier: Int {
      positions.count_of(earlier)
        == if earlier < position and is_early(day, id, earlier) { 1 } else { 0 }
    }

    if change.value.place is not :called(_) or has_interpreter(day, id, change.at) { continue }

    // An interpreter who came and went within the minute doesn't hold it, but was there.
    if day.interpreters.joined(id, language, change.at, change.at) { continue }
    if not is_brief_and_accompanied(day, id, position) { positions.push(position) }
  }

  positions
}

// Says whether the turn at a desk that this call or start belongs to ends in the same minute, with
// an interpreter whom the visitor was waiting with. That one is taken to have stayed to its end.
fn is_brief_and_accompanied(day: Day, id: VisitId, position: Int) -> Bool {
  visit = day.visits[id]
  language = visit.language else return false
  changes = visit.steps.changes
  at = changes[position].at
  end = if changes[position + 1].value.place is :served(_) { position + 2 } else { position + 1 }
  changes[end].at == at
    and at > 0
    and visit.is_waiting(at - 1)
    and day.interpreters.is_with(id, language, at - 1)
}

// What came of a call.
pub type Sequel =
  | served_with_interpreter
  | served_without_interpreter
  | called_elsewhere
  | sent_back
  | visit_ended(Outcome)

pub data EarlyCall {
  visitor: VisitId,
  position: Int,  // In the visit's steps. Two calls can share a minute and a desk.
  at: Minute,
  desk: Text,
  service: Text,
  available: Minute?,  // When an interpreter was next available, if one was that day.
  sequel: Sequel,
  sequel_at: Minute,
}

// Says whether a call has the time, desk and service of its step, and when an interpreter was next
// available.
spec fn is_faithful(day: Day, call: EarlyCall) -> Bool {
  call.visitor < day.visits.size
    and day.visits[call.visitor].steps.changes.get(call.position) is some(change)
    and change.at == call.at
    and change.value.place == :called(call.desk)
    and change.value.service == call.service
    and is_next_available(day, call.visitor, call.at, call.available)
}

spec fn is_available(day: Day, id: VisitId, minute: Minute) -> Bool {
  not lacks_interpreter(day, id, minute) or is_given_interpreter(day, id, minute)
}

spec fn is_next_available(day: Day, id: VisitId, after: Minute, available: Minute?) -> Bool {
  (every minute in after..(available else minutes_per_day) { not is_available(day, id, minute) })
    and if available is some(minute) {
      minute >= after and is_available(day, id, minute)
    } else {
      true
    }
}

spec fn times_listed(calls: [EarlyCall], id: Int, position: Int) -> Int {
  calls.count(call => call.visitor == id and call.position == position)
}

// Describes a day's early calls, in order of time.
pub fn all_of(day: Day) -> List<EarlyCall> {
  // Every early call is listed once, and no other call is.
  claim every id in 0..day.visits.size {
    every position: Int {
      times_listed(result, id, position) == if is_early(day, id, position) { 1 } else { 0 }
    }
  }

  claim every call in result { is_faithful(day, call) }
  claim every i in 1..result.size { result[i - 1].at <= result[i].at }

  // Nobody is said to have been called early who needed no interpreter.
  claim every call in result { day.visits[call.visitor].language is not none }

  var calls = List<EarlyCall>()
  for id in 0..day.visits.size {
    invariant every call in calls {
      call.visitor < id and is_faithful(day, call) and is_early(day, call.visitor, call.position)
    }

    positions = find(day, id)
    spec before = calls
    for done, found in positions {
      invariant every call in calls {
        call.visitor <= id and is_faithful(day, call) and is_early(day, call.visitor, call.position)
      }

      invariant every visitor in 0..=id {
        every position: Int {
          times_listed(calls, visitor, position)
            == if visitor == id {
              positions[..done].count_of(position)
            } else {
              times_listed(before, visitor, position)
            }
        }
      }

      calls.push(describe(day, id, found))
    }
  }

  calls.sort_by_int(call => call.at)
  calls
}

fn describe(day: Day, id: VisitId, position: Int) -> EarlyCall {
  require id < day.visits.size
  claim result.visitor == id and result.position == position
  claim if is_early(day, id, position) { is_faithful(day, result) }

  // Nobody is said to have been served with an interpreter who was never available.
  claim if is_early(day, id, position) and result.sequel is :served_with_interpreter {
    result.available is not none
  }

  // A visit's last step is its ending, so a call and a service each have a step after them.
  changes = day.visits[id].steps.changes
  call = changes[position]
  next = changes[position + 1]
  sequel: Sequel = match next.value.place {
    :served(_) if is_interpreted(day, id, position + 1) => :served_with_interpreter
    :served(_) => :served_without_interpreter
    :called(_) => :called_elsewhere
    :queued => :sent_back
    :ended(outcome) => :visit_ended(outcome)
  }

  EarlyCall {
    visitor: id,
    position,
    at: call.at,
    desk: call.value.place.desk() else panic("a call is to a desk"),
    service: call.value.service,
    available: next_available(day, id, call.at),
    sequel,
    sequel_at: next.at,
  }
}

// Says whether an interpreter was there for any of a service. One who came as it ended was too
// late.
fn is_interpreted(day: Day, id: VisitId, position: Int) -> Bool {
  claim if result and is_early(day, id, position - 1) {
    not is_next_available(day, id, day.visits[id].steps.changes[position - 1].at, none)
  }

  changes = day.visits[id].steps.changes
  (start, end) = (changes[position].at, changes[position + 1].at)
  language = day.visits[id].language else panic("only a visitor with a language is called early")
  prove every _, duties in day.interpreters.workers {
    every change in duties.changes {
      if change.value.visitor == id and change.value.skills.allow(language) {
        is_available(day, id, change.at)
      }
    }
  }

  day.interpreters.is_with(id, language, start)
    or day.interpreters.joined(id, language, start, max(start, end - 1))
    or is_brief_and_accompanied(day, id, position)
}

fn next_available(day: Day, id: VisitId, after: Minute) -> Minute? {
  require id < day.visits.size
  claim is_next_available(day, id, after, result)

  language = day.visits[id].language else return after
  joined = day.interpreters.next_joined(id, language, after)
  for minute in after..(joined else minutes_per_day) {
    if has_interpreter(day, id, minute) { return minute }
  }

  joined
}
