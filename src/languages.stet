// Sums up the waiting of each language group, and how much of it is extra.
import ./day { Day }
import ./early_calls
import ./overtaking
import ./waiting { Missing }

// The visits of one language. The visitors who needed no interpreter have none.
pub data Group {
  language: Text?,
  waits: List<Int> = [],  // Each visit's minutes of waiting, shortest first.
  labeled: Map<Missing, Int> = Map(),  // The same minutes, by what was missing.
  extras: List<F64> = [],  // The extra minutes of each visit that has something to compare with.
  overtaken: Int = 0,
  early_calls: Int = 0,
  unfinished: Int = 0,
}

pub fn Group.mean(self) -> F64 { F64(@waits.sum()) / F64(@waits.size) }

pub fn Group.median(self) -> F64 {
  F64(@waits[(@waits.size - 1) / 2] + @waits[@waits.size / 2]) / 2.0
}

pub fn Group.longest(self) -> Int { @waits[@waits.size - 1] }

pub fn Group.mean_extra(self) -> F64? {
  if @extras.is_empty() { none } else { @extras.sum() / F64(@extras.size) }
}

// Returns the group that needed no interpreter, and then the others, longest mean wait first.
pub fn groups(days: [Day]) -> List<Group> {
  usual = usual_waits(days)
  var by_language = Map<Text?, Group>()
  for day in days {
    starts = overtaking.starts(day.visits)
    for id, visit in day.visits {
      edit group = by_language.get_or_insert(visit.language, Group { language: visit.language })
      stretches = waiting.stretches(day, id)
      group.waits.push(stretches.sum(stretch => stretch.minutes()))
      for stretch in stretches {
        group.labeled.get_or_insert(stretch.wait.missing, 0) += stretch.minutes()
      }

      if extra_minutes(visit.waits_by_service(), usual) is some(extra) { group.extras.push(extra) }
      if overtaking.count_overtakers(day, id, stretches, starts) > 0 { group.overtaken += 1 }
      group.early_calls += early_calls.find(day, id).size
      if visit.place() is not :gone(:finished) { group.unfinished += 1 }
    }
  }

  var found = by_language.values()
  for edit group in found { group.waits.sort() }
  found.sort_by(group => (group.language is not none, -group.mean()))
  found
}

// Returns the mean wait for each service among the visitors who needed no interpreter.
fn usual_waits(days: [Day]) -> Map<Text, F64> {
  var waits = Map<Text, List<Int>>()
  for day in days {
    for visit in day.visits {
      if visit.language is not none { continue }
      for service, minutes in visit.waits_by_service() {
        waits.get_or_insert(service, []).push(minutes)
      }
    }
  }

  Map.of_pairs(
    waits.map((service, minutes) => (copy service, F64(minutes.sum()) / F64(minutes.size)))
  )
}

// Comparing service by service keeps a slow service from looking like a language's disadvantage.
// Returns none if one of the visit's services has no usual wait.
fn extra_minutes(waits: Map<Text, Int>, usual: Map<Text, F64>) -> F64? {
  var extra = 0.0
  for service, minutes in waits { extra += F64(minutes) - try usual.get(service) }
  extra
}
