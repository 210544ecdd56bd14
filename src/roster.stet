// What each of a day's desks, or each of its interpreters, was doing at every minute.
import ./timeline { Minute, Timeline, minutes_per_day }
import ./visit { VisitId }

// The services that a desk offers, or the languages that an interpreter speaks.
pub type Skills = off_duty | everything | listed(List<Text>)

pub fn Skills.cover(self, skill: Str) -> Bool {
  match self {
    :off_duty => false
    :everything => true
    :listed(skills) => skills.any(listed => listed == skill)
  }
}

// An interpreter who's assigned while off duty, such as one on the phone, has no listed languages,
// and is taken to speak the visitor's.
pub fn Skills.allow(self, skill: Str) -> Bool { self is :off_duty or @cover(skill) }

pub data Duty { skills: Skills = :off_duty, visitor: VisitId? = none }

pub type Roster { pub readonly workers: Map<Text, Timeline<Duty>> = Map() }

pub fn Roster.new() -> Roster { Roster {} }

// Returns what a worker is doing after the last change so far.
pub fn Roster.duty(self, worker: Str) -> Duty {
  if @workers.get(worker) is some(duties) { duties.latest() } else { Duty {} }
}

pub fn Roster.set_skills(edit self, at: Minute, worker: Str, take skills: Skills) {
  @set(at, worker, Duty { ..@duty(worker), skills })
}

pub fn Roster.set_visitor(edit self, at: Minute, worker: Str, visitor: VisitId?) {
  @set(at, worker, Duty { ..@duty(worker), visitor })
}

fn Roster.set(edit self, at: Minute, worker: Str, take duty: Duty) {
  @workers.get_or_insert_by(worker, () => Timeline.new(0, Duty {})).set(at, duty)
}

// Says whether anyone with this skill was on duty and had no visitor.
pub fn Roster.has_free(self, skill: Str, minute: Minute) -> Bool {
  @workers.any((_, duties) => {
    duties.at(minute) is some(duty) and duty.visitor is none and duty.skills.cover(skill)
  })
}

// Says whether anyone with this skill was assigned to this visitor.
pub fn Roster.is_with(self, visitor: VisitId, skill: Str, minute: Minute) -> Bool {
  @workers.any((_, duties) => {
    duties.at(minute) is some(duty) and duty.visitor == visitor and duty.skills.allow(skill)
  })
}

// Says whether anyone with this skill was given this visitor from one minute through another, even
// for less than a minute.
pub fn Roster.joined(self, visitor: VisitId, skill: Str, first: Int, last: Int) -> Bool {
  @workers.any((_, duties) => {
    duties.changes.any(change => {
      first <= change.at <= last
        and change.value.visitor == visitor
        and change.value.skills.allow(skill)
    })
  })
}

// Returns the first minute, from this one on, in which anyone with this skill was given this
// visitor.
pub fn Roster.next_joined(self, visitor: VisitId, skill: Str, first: Minute) -> Minute? {
  claim if result is some(minute) { first <= minute and @joined(visitor, skill, minute, minute) }
  claim every _, duties in @workers {
    every change in duties.changes {
      if first <= change.at
          and change.value.visitor == visitor
          and change.value.skills.allow(skill) {
        result is some(minute) and minute <= change.at
      }
    }
  }

  var next = minutes_per_day
  for _, duties in @workers {
    invariant every worker, done in @workers {
      _rest.has(worker) or every earlier in done.changes {
        not (first <= earlier.at < next
          and earlier.value.visitor == visitor
          and earlier.value.skills.allow(skill))
      }
    }

    change = duties.changes.first_where(change => {
      first <= change.at and change.value.visitor == visitor and change.value.skills.allow(skill)
    }) else continue

    next = min(next, change.at)
  }

  Minute.of(next)
}

// Says whether anyone still had this visitor in some part of this minute, or of a later one.
pub fn Roster.has_had_since(self, visitor: VisitId, minute: Minute) -> Bool {
  for _, duties in @workers {
    last = duties.changes.find_last_where(change => change.value.visitor == visitor) else continue
    release = duties.changes.get(last + 1) else return true
    if release.at >= minute { return true }
  }

  false
}

// Returns every skill that anyone listed.
pub fn Roster.listed_skills(self) -> Set<Text> {
  var found = Set<Text>()
  for _, duties in @workers {
    for change in duties.changes {
      if change.value.skills is :listed(skills) { found.extend(skills) }
    }
  }

  found
}

// Part of one worker's time on duty, from `start` up to but not including `end`.
pub data Spell { start: Minute, end: Minute, is_idle: Bool }

pub fn Spell.minutes_within(self, start: Int, end: Int) -> Int {
  max(min(@end, end) - max(@start, start), 0)
}

// Lists the time on duty of everyone with this skill, in a day whose last row is at `last_minute`.
pub fn Roster.spells(self, skill: Str, last_minute: Minute) -> List<Spell> {
  var found = List<Spell>()
  for _, duties in @workers {
    for position, change in duties.changes {
      if not change.value.skills.cover(skill) { continue }
      end = duties.changes.get(position + 1)?.at else last_minute
      found.push(Spell { start: change.at, end, is_idle: change.value.visitor is none })
    }
  }

  found
}

test "a worker is free while on duty with no visitor, and only for their own skills" {
  var roster = Roster.new()
  roster.set_skills(10, "Amal", :listed(["Somali", "Arabic"]))
  roster.set_visitor(12, "Amal", 0)
  roster.set_visitor(14, "Amal", none)
  roster.set_skills(16, "Amal", :off_duty)
  minute = each(8..18)
  expect roster.has_free("Arabic", minute) == (minute is 10 | 11 | 14 | 15)
  expect not roster.has_free("Spanish", minute)
}

test "one free worker is enough" {
  var roster = Roster.new()
  for desk in ["1", "2"] { roster.set_skills(10, desk, :everything) }
  roster.set_visitor(10, "1", 0)
  roster.set_visitor(11, "2", 1)
  expect roster.has_free("housing", 10) and not roster.has_free("housing", 11)
}
