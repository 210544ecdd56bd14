// Finds the minutes in which visitors were short of an interpreter, and the reason for each.
import ./day { Day }
import ./timeline { Minute }
import ./visit { VisitId }
import ./waiting

pub type Reason = uncovered | held | busy

// One visitor's waiting minute that's labeled interpreter or both.
pub data Short { visitor: VisitId, at: Minute, reason: Reason, is_clerk_ready: Bool }

// Says why none of a language's interpreters was free, for a minute in which none was.
fn reason_at(day: Day, language: Str, minute: Minute) -> Reason {
  var reason = Reason.uncovered
  for _, duties in day.interpreters.workers {
    duty = duties.at(minute) else continue
    if not duty.skills.cover(language) { continue }
    if duty.visitor is some(id) and not day.visits[id].is_at_desk(minute) { return :held }
    reason = :busy
  }

  reason
}

// Lists the short minutes of a language's visitors.
pub fn minutes_of(day: Day, language: Text) -> List<Short> {
  var shorts = List<Short>()
  for visitor, visit in day.visits {
    if visit.language != language { continue }
    for at in visit.arrived..visit.steps.last_changed() {
      wait = waiting.wait_at(day, visitor, at) else continue
      if wait.missing is :interpreter | :both {
        reason = reason_at(day, language, at)
        shorts.push(Short { visitor, at, reason, is_clerk_ready: wait.missing is :interpreter })
      }
    }
  }

  shorts
}
