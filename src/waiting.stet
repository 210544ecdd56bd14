// Labels each waiting minute with what was missing, and groups the minutes into stretches.
import ./day { Day }
import ./timeline { Minute, minutes_per_day }
import ./visit { VisitId }

pub type Missing = clerk | interpreter | both | neither

table label(has_clerk: Bool, has_interpreter: Bool) -> Missing {
  true  | true  => :neither
  true  | false => :interpreter
  false | true  => :clerk
  false | false => :both
}

// Says whether the visitor had the interpreter that they needed, or could have had one.
pub fn has_interpreter(day: Day, id: VisitId, minute: Minute) -> Bool {
  language = day.visits[id].language else return true
  day.interpreters.has_free(language, minute) or day.interpreters.is_with(id, language, minute)
}

// What a visitor was waiting for, and where. `desk` is the one that had called them.
pub data Wait { service: Text, desk: Text?, missing: Missing }

// Returns none if the visitor wasn't waiting in that minute.
pub fn wait_at(day: Day, id: VisitId, minute: Minute) -> Wait? {
  step = try day.visits[id].steps.at(minute)
  if not step.place.is_waiting() { return none }
  has_clerk = step.place is :called(_) or day.desks.has_free(step.service, minute)
  missing = label(has_clerk, has_interpreter(day, id, minute))
  Wait { service: step.service, desk: step.place.desk(), missing }
}

// Minutes in a row with the same Wait, from `start` up to but not including `end`.
pub data Stretch { start: Minute, end: Int, wait: Wait } where start < end <= minutes_per_day

pub fn Stretch.minutes(self) -> Int { @end - @start }

pub fn Stretch.covers(self, minute: Int) -> Bool { @start <= minute < @end }

pub fn stretches(day: Day, id: VisitId) -> List<Stretch> {
  var found = List<Stretch>()
  for minute in day.visits[id].arrived..day.visits[id].steps.last_changed() {
    wait = wait_at(day, id, minute) else continue
    if edit found.last() is some(last) and last.end == minute and last.wait == wait {
      last.end = minute + 1
    } else {
      found.push(Stretch { start: minute, end: minute + 1, wait })
    }
  }

  found
}
