// Finds who was served out of turn.
import ./day { Day }
import ./timeline { Minute }
import ./visit { Visit, VisitId }
import ./waiting { Stretch }

// A desk's starting to serve someone.
pub data Start { at: Minute, visitor: VisitId, arrived: Minute, service: Text }

spec fn is_real(start: Start, visits: [Visit]) -> Bool {
  start.visitor < visits.size
    and visits[start.visitor].arrived == start.arrived
    and any change in visits[start.visitor].steps.changes {
      change.at == start.at
        and change.value.place is :served(_)
        and change.value.service == start.service
    }
}

pub spec fn are_starts_of(visits: [Visit], found: [Start]) -> Bool {
  (every start in found { is_real(start, visits) }) and every visitor, visit in visits {
    every change in visit.steps.changes {
      if change.value.place is :served(_) {
        found.has(Start {
          at: change.at,
          visitor,
          arrived: visit.arrived,
          service: change.value.service,
        })
      }
    }
  }
}

// Lists a day's starts in order of time.
pub fn starts(visits: [Visit]) -> List<Start> {
  claim are_starts_of(visits, result)

  var found = List<Start>()
  for visitor, visit in visits {
    for change in visit.steps.changes {
      if change.value.place is :served(_) {
        found.push(Start {
          at: change.at,
          visitor,
          arrived: visit.arrived,
          service: change.value.service,
        })
      }
    }
  }

  found.sort_by_int(start => start.at)
  found
}

// Returns the starts that overtook a visitor during one of their stretches of waiting.
pub fn overtakers(visit: Visit, stretch: Stretch, starts: [Start]) -> List<Start> {
  // Only a later arrival who needed the same service overtakes, and only while the visitor waits.
  claim every start in result {
    starts.has(start)
      and start.arrived > visit.arrived
      and start.service == stretch.wait.service
      and stretch.start <= start.at < stretch.end
  }

  // None of them is missed while the visitor is in the queue, or is waiting for an interpreter.
  claim if stretch.wait.desk is none or stretch.wait.missing is :interpreter {
    every start in starts {
      if start.arrived > visit.arrived
          and start.service == stretch.wait.service
          and stretch.start <= start.at < stretch.end {
        result.has(start)
      }
    }
  }

  claim if stretch.wait.desk is not none and stretch.wait.missing is :neither { result.is_empty() }

  // Someone who has been called, with nothing missing, has their turn and is walking to the desk.
  if stretch.wait.desk is not none and stretch.wait.missing is :neither { return [] }

  starts.filter(start => {
    stretch.covers(start.at)
      and start.arrived > visit.arrived
      and start.service == stretch.wait.service
  })
}

// Says whether someone who arrived later started a service while this visitor was in its queue, or
// had been called for it and lacked an interpreter.
pub spec fn overtakes(day: Day, other: Int, id: VisitId) -> Bool {
  day.visits.get(other) is some(overtaker)
    and day.visits.get(id) is some(visit)
    and overtaker.arrived > visit.arrived
    and any change in overtaker.steps.changes {
      change.value.place is :served(_)
        and visit.steps.at(change.at) is some(step)
        and step.service == change.value.service
        and (step.place is :queued
          or (step.place is :called(_) and waiting.lacks_interpreter(day, id, change.at)))
    }
}

// Counts the different people who overtook a visitor in any of their stretches.
pub fn count_overtakers(day: Day, id: VisitId, stretches: [Stretch], starts: [Start]) -> Int {
  require id < day.visits.size
  proved require waiting.are_stretches_of(day, id, stretches), are_starts_of(day.visits, starts)
  claim result == range_list(0, day.visits.size).count(other => overtakes(day, other, id))

  people = all_overtakers(day.visits[id], stretches, starts)
  prove every other: VisitId { people.has(other) == overtakes(day, other, id) }
  proof size_is_count(people.keys(), day.visits.size)
  people.size
}

proof fn size_is_count(ids: [VisitId], limit: Int) {
  require ids.all_distinct(id => id), every id in ids { id < limit }
  claim ids.size == range_list(0, limit).count(other => ids.any(id => id == other))

  last = ids.last() else return
  rest = ids[..ids.size - 1]
  size_is_count(rest, limit)
  count_differs_at(
    range_list(0, limit),
    last,
    other => ids.any(id => id == other),
    other => rest.any(id => id == other),
  )
}

spec fn passes(start: Start, visit: Visit, stretch: Stretch) -> Bool {
  start.arrived > visit.arrived
    and start.service == stretch.wait.service
    and stretch.start <= start.at < stretch.end
    and (stretch.wait.desk is none or stretch.wait.missing is not :neither)
}

fn all_overtakers(visit: Visit, stretches: [Stretch], starts: [Start]) -> Set<VisitId> {
  claim every other: VisitId {
    result.has(other) == any stretch in stretches {
      any start in starts { start.visitor == other and passes(start, visit, stretch) }
    }
  }

  var people = Set<VisitId>()
  for stretch in stretches {
    for start in overtakers(visit, stretch, starts) { _ = people.add(start.visitor) }
  }

  people
}
