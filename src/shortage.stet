// Finds the minutes in which visitors were short of an interpreter, and the reason for each.
import ./day { Day }
import ./languages
import ./roster { Duty }
import ./timeline { Minute, minutes_per_day }
import ./visit { VisitId }
import ./waiting

pub type Reason = uncovered | held | busy

// One visitor's waiting minute that's labeled interpreter or both.
pub data Short { visitor: VisitId, at: Minute, reason: Reason, is_clerk_ready: Bool }

// The next five state the rules for the claims.
spec fn lists(duty: Duty, language: Text) -> Bool {
  duty.skills is :everything or (duty.skills is :listed(skills) and skills.has(language))
}

spec fn is_with_someone_at_a_desk(day: Day, duty: Duty, minute: Minute) -> Bool {
  duty.visitor is some(id)
    and day.visits.get(id) is some(visit)
    and visit.steps.at(minute) is some(step)
    and step.place is :called(_) | :served(_)
}

spec fn has_reason(day: Day, language: Text, minute: Minute, reason: Reason) -> Bool {
  is_covered = any _, duties in day.interpreters.workers {
    duties.at(minute) is some(duty) and lists(duty, language)
  }

  is_held = any _, duties in day.interpreters.workers {
    duties.at(minute) is some(duty)
      and lists(duty, language)
      and duty.visitor is not none
      and not is_with_someone_at_a_desk(day, duty, minute)
  }

  match reason {
    :uncovered => not is_covered
    :held => is_held
    :busy => is_covered and not is_held
  }
}

// Counts a visit's short minutes before `end` that are in this hour and have this reason.
spec fn count_in_visit(
  day: Day,
  id: VisitId,
  end: Int,
  language: Text,
  hour: Int,
  reason: Reason,
) -> Int {
  range_list(0, end).count(minute => {
    Minute.of(minute) is some(at)
      and at / 60 == hour
      and waiting.label_at(day, id, at) is some(:interpreter | :both)
      and has_reason(day, language, at, reason)
  })
}

// Adds those up over a day's first visits.
pub spec fn count_in_day(day: Day, end: Int, language: Text, hour: Int, reason: Reason) -> Int {
  range_list(0, end).sum(position => {
    if VisitId.of(position) is some(id)
        and day.visits.get(id) is some(visit)
        and visit.language == language {
      count_in_visit(day, id, minutes_per_day, language, hour, reason)
    } else {
      0
    }
  })
}

pub spec fn count_in(shorts: [Short], hour: Int, reason: Reason) -> Int {
  shorts.count(short => short.at / 60 == hour and short.reason == reason)
}

// Says why none of a language's interpreters was free, for a minute in which none was.
fn reason_at(day: Day, language: Text, minute: Minute) -> Reason {
  claim has_reason(day, language, minute, result)

  var reason = Reason.uncovered
  for _, duties in day.interpreters.workers {
    duty = duties.at(minute) else continue
    if not duty.skills.cover(language) { continue }
    if duty.visitor is some(id) and not day.visits[id].is_at_desk(minute) { return :held }
    reason = :busy
  }

  reason
}

// Lists the short minutes of a language's visitors.
pub fn minutes_of(day: Day, language: Text) -> List<Short> {
  claim result.size
    == languages.shares(day, day.visits.size, language, :labeled(:interpreter))
      + languages.shares(day, day.visits.size, language, :labeled(:both))
  claim result.count(short => short.is_clerk_ready)
    == languages.shares(day, day.visits.size, language, :labeled(:interpreter))
  claim every hour: Int {
    every reason: Reason {
      count_in(result, hour, reason) == count_in_day(day, day.visits.size, language, hour, reason)
    }
  }

  var shorts = List<Short>()
  for id, visit in day.visits {
    invariant shorts.size
      == languages.shares(day, id, language, :labeled(:interpreter))
        + languages.shares(day, id, language, :labeled(:both))
    invariant shorts.count(short => short.is_clerk_ready)
      == languages.shares(day, id, language, :labeled(:interpreter))
    invariant every hour: Int {
      every reason: Reason {
        count_in(shorts, hour, reason) == count_in_day(day, id, language, hour, reason)
      }
    }

    if visit.language == language { shorts.append(minutes_of_visit(day, id, language)) }
  }

  shorts
}

fn minutes_of_visit(day: Day, id: VisitId, language: Text) -> List<Short> {
  require id < day.visits.size, day.visits[id].place() is :ended(_)
  require day.visits[id].language == language
  claim result.size
    == waiting.minutes_missing(day, id, :interpreter, minutes_per_day)
      + waiting.minutes_missing(day, id, :both, minutes_per_day)
  claim result.count(short => short.is_clerk_ready)
    == waiting.minutes_missing(day, id, :interpreter, minutes_per_day)
  claim every hour: Int {
    every reason: Reason {
      count_in(result, hour, reason)
        == count_in_visit(day, id, minutes_per_day, language, hour, reason)
    }
  }

  var shorts = List<Short>()
  for at in day.visits[id].arrived..day.visits[id].steps.last_changed() {
    invariant shorts.size
      == waiting.minutes_missing(day, id, :interpreter, at)
        + waiting.minutes_missing(day, id, :both, at)
    invariant shorts.count(short => short.is_clerk_ready)
      == waiting.minutes_missing(day, id, :interpreter, at)
    invariant every hour: Int {
      every reason: Reason {
        count_in(shorts, hour, reason) == count_in_visit(day, id, at, language, hour, reason)
      }
    }

    wait = waiting.wait_at(day, id, at) else continue
    if wait.missing is :interpreter | :both {
      reason = reason_at(day, language, at)
      shorts.push(Short { visitor: id, at, reason, is_clerk_ready: wait.missing is :interpreter })
    }
  }

  spec ended = day.visits[id].steps.last_changed()
  prove every hour: Int {
    every reason: Reason {
      count_in_visit(day, id, minutes_per_day, language, hour, reason)
        == count_in_visit(day, id, ended, language, hour, reason)
    }
  } by {
    none_after_the_end(day, id, minutes_per_day, language, hour, reason)
  }

  shorts
}

proof fn none_after_the_end(
  day: Day,
  id: VisitId,
  end: Int,
  language: Text,
  hour: Int,
  reason: Reason,
) {
  require id < day.visits.size, day.visits[id].place() is :ended(_)
  require end >= day.visits[id].steps.last_changed()
  claim count_in_visit(day, id, end, language, hour, reason)
    == count_in_visit(day, id, day.visits[id].steps.last_changed(), language, hour, reason)

  if end > day.visits[id].steps.last_changed() {
    none_after_the_end(day, id, end - 1, language, hour, reason)
  }
}
