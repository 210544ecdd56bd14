// Finds who was served out of turn.
import ./timeline { Minute }
import ./visit { Visit, VisitId }
import ./waiting { Stretch }

// A desk's starting to serve someone.
pub data Start { at: Minute, visitor: VisitId, arrived: Minute, service: Text }

spec fn is_real(start: Start, visits: [Visit]) -> Bool {
  start.visitor < visits.size
    and visits[start.visitor].arrived == start.arrived
    and any change in visits[start.visitor].steps.changes {
      change.at == start.at
        and change.value.place is :served(_)
        and change.value.service == start.service
    }
}

// Lists a day's starts in order of time.
pub fn starts(visits: [Visit]) -> List<Start> {
  claim every start in result { is_real(start, visits) }
  claim every visitor, visit in visits {
    every change in visit.steps.changes {
      if change.value.place is :served(_) {
        result.has(Start {
          at: change.at,
          visitor,
          arrived: visit.arrived,
          service: change.value.service,
        })
      }
    }
  }

  var found = List<Start>()
  for visitor, visit in visits {
    for change in visit.steps.changes {
      if change.value.place is :served(_) {
        found.push(Start {
          at: change.at,
          visitor,
          arrived: visit.arrived,
          service: change.value.service,
        })
      }
    }
  }

  found.sort_by_int(start => start.at)
  found
}

// Returns the starts that overtook a visitor during one of their stretches of waiting.
pub fn overtakers(visit: Visit, stretch: Stretch, starts: [Start]) -> List<Start> {
  // Only a later arrival who needed the same service overtakes, and only while the visitor waits.
  claim every start in result {
    starts.has(start)
      and start.arrived > visit.arrived
      and start.service == stretch.wait.service
      and stretch.start <= start.at < stretch.end
  }

  // None of them is missed while the visitor is in the queue, or is waiting for an interpreter.
  claim if stretch.wait.desk is none or stretch.wait.missing is :interpreter {
    every start in starts {
      if start.arrived > visit.arrived
          and start.service == stretch.wait.service
          and stretch.start <= start.at < stretch.end {
        result.has(start)
      }
    }
  }

  // Someone who has been called, with nothing missing, has their turn and is walking to the desk.
  if stretch.wait.desk is not none and stretch.wait.missing is :neither { return [] }

  starts.filter(start => {
    stretch.covers(start.at)
      and start.arrived > visit.arrived
      and start.service == stretch.wait.service
  })
}

// Counts the different people who overtook a visitor in any of their stretches.
pub fn count_overtakers(visit: Visit, stretches: [Stretch], starts: [Start]) -> Int {
  var people = Set<VisitId>()
  for stretch in stretches {
    for start in overtakers(visit, stretch, starts) { _ = people.add(start.visitor) }
  }

  people.size
}
