// Labels each waiting minute with what was missing, and groups the minutes into stretches.
import ./day { Day }
import ./roster { Roster }
import ./timeline { Minute, minutes_per_day }
import ./visit { VisitId }

pub type Missing = clerk | interpreter | both | neither

table label(has_clerk: Bool, has_interpreter: Bool) -> Missing {
  true  | true  => :neither
  true  | false => :interpreter
  false | true  => :clerk
  false | false => :both
}

// The next three state the rules for the claims, and share no code with what they check beyond
// looking up a minute in a timeline.
spec fn is_free(roster: Roster, skill: Text, minute: Minute) -> Bool {
  any _, duties in roster.workers {
    duties.at(minute) is some(duty)
      and duty.visitor is none
      and (duty.skills is :everything or (duty.skills is :listed(skills) and skills.has(skill)))
  }
}

pub spec fn is_assigned(roster: Roster, id: VisitId, skill: Text, minute: Minute) -> Bool {
  any _, duties in roster.workers {
    duties.at(minute) is some(duty)
      and duty.visitor == id
      and not (duty.skills is :listed(skills) and not skills.has(skill))
  }
}

pub spec fn lacks_interpreter(day: Day, id: VisitId, minute: Minute) -> Bool {
  day.visits[id].language is some(language)
    and not is_free(day.interpreters, language, minute)
    and not is_assigned(day.interpreters, id, language, minute)
}

// Says whether the visitor had the interpreter that they needed, or could have had one.
pub fn has_interpreter(day: Day, id: VisitId, minute: Minute) -> Bool {
  require id < day.visits.size
  claim result == not lacks_interpreter(day, id, minute)

  language = day.visits[id].language else return true
  day.interpreters.has_free(language, minute) or day.interpreters.is_with(id, language, minute)
}

// What a visitor was waiting for, and where. `desk` is the one that had called them.
pub data Wait { service: Text, desk: Text?, missing: Missing }

// Returns none if the visitor wasn't waiting in that minute.
pub fn wait_at(day: Day, id: VisitId, minute: Minute) -> Wait? {
  require id < day.visits.size
  claim (result is not none)
    == (day.visits[id].steps.at(minute) is some(step) and step.place is :queued | :called(_))
  claim if result is some(wait) and day.visits[id].steps.at(minute) is some(step) {
    wait.service == step.service
      and (if step.place is :called(desk) { wait.desk == desk } else { wait.desk is none })
      and (wait.missing is :clerk | :both)
        == (step.place is :queued and not is_free(day.desks, step.service, minute))
      and (wait.missing is :interpreter | :both) == lacks_interpreter(day, id, minute)
  }

  // Nobody is said to wait for an interpreter that they don't need.
  claim if result is some(wait) and day.visits[id].language is none {
    wait.missing is :clerk | :neither
  }

  step = try day.visits[id].steps.at(minute)
  if not step.place.is_waiting() { return none }
  has_clerk = step.place is :called(_) or day.desks.has_free(step.service, minute)
  missing = label(has_clerk, has_interpreter(day, id, minute))
  Wait { service: step.service, desk: step.place.desk(), missing }
}

// Minutes in a row with the same Wait, from `start` up to but not including `end`.
pub data Stretch { start: Minute, end: Int, wait: Wait } where start < end <= minutes_per_day

pub fn Stretch.minutes(self) -> Int { @end - @start }

pub fn Stretch.covers(self, minute: Int) -> Bool { @start <= minute < @end }

// Says whether a stretch's service, place and label are true of a minute.
pub spec fn is_true_of(day: Day, id: VisitId, minute: Minute, wait: Wait) -> Bool {
  id < day.visits.size
    and day.visits[id].steps.at(minute) is some(step)
    and step.place is :queued | :called(_)
    and wait.service == step.service
    and (wait.desk is none) == (step.place is :queued)
    and wait.missing == label_at(day, id, minute)
}

// What a visitor was missing in a minute, or none if they weren't waiting.
pub spec fn label_at(day: Day, id: VisitId, minute: Minute) -> Missing? {
  step = try (try day.visits.get(id)).steps.at(minute)
  if step.place is not :queued | :called(_) { return none }
  lacks_clerk = step.place is :queued and not is_free(day.desks, step.service, minute)
  if lacks_interpreter(day, id, minute) {
    if lacks_clerk { :both } else { :interpreter }
  } else {
    if lacks_clerk { :clerk } else { :neither }
  }
}

// Says whether these stretches hold all of a visitor's waiting, and nothing else.
pub spec fn are_stretches_of(day: Day, id: VisitId, found: [Stretch]) -> Bool {
  (every stretch in found {
    every minute in stretch.start..stretch.end { is_true_of(day, id, minute, stretch.wait) }
  })
    and every minute in 0..minutes_per_day {
      if label_at(day, id, minute) is not none {
        any stretch in found { stretch.start <= minute < stretch.end }
      }
    }
}

// Counts the minutes before `end` in which a visitor was missing this.
pub spec fn minutes_missing(day: Day, id: VisitId, missing: Missing, end: Int) -> Int {
  range_list(0, end)
    .count(minute => Minute.of(minute) is some(at) and label_at(day, id, at) == missing)
}

pub spec fn minutes_labeled(found: [Stretch], missing: Missing) -> Int {
  found.sum(stretch => if stretch.wait.missing == missing {
    stretch.end - stretch.start
  } else {
    0
  })
}

pub fn stretches(day: Day, id: VisitId) -> List<Stretch> {
  require id < day.visits.size, day.visits[id].place() is :ended(_)

  // Every waiting minute is in exactly one stretch, which has its label. No other minute is in any.
  claim every minute in 0..minutes_per_day {
    result.count(stretch => stretch.covers(minute))
      == if wait_at(day, id, minute) is none { 0 } else { 1 }
  }

  claim every stretch in result {
    every minute in stretch.start..stretch.end { wait_at(day, id, minute) == stretch.wait }
  }

  claim are_stretches_of(day, id, result)
  claim every missing: Missing {
    minutes_labeled(result, missing) == minutes_missing(day, id, missing, minutes_per_day)
  }

  var found = List<Stretch>()
  for minute in day.visits[id].arrived..day.visits[id].steps.last_changed() {
    invariant every stretch in found { stretch.end <= minute }
    invariant every earlier in 0..minute {
      found.count(stretch => stretch.covers(earlier))
        == if wait_at(day, id, earlier) is none { 0 } else { 1 }
    }

    invariant every missing: Missing {
      minutes_labeled(found, missing) == minutes_missing(day, id, missing, minute)
    }

    wait = wait_at(day, id, minute) else continue
    if edit found.last() is some(last) and last.end == minute and last.wait == wait {
      last.end = minute + 1
    } else {
      found.push(Stretch { start: minute, end: minute + 1, wait })
    }
  }

  found
}
