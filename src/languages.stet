// Sums up the waiting of each language group, and how much of it is extra.
import ./day { Day }
import ./early_calls
import ./overtaking
import ./timeline { minutes_per_day }
import ./visit { VisitId }
import ./waiting { Missing, Stretch }

// The visits of one language. The visitors who needed no interpreter have none.
pub data Group {
  language: Text?,
  waits: List<Int> = [],  // Each visit's minutes of waiting, shortest first.
  labeled: Map<Missing, Int> = Map(),  // The same minutes, by what was missing.
  extras: List<F64> = [],  // The extra minutes of each visit that has something to compare with.
  overtaken: Int = 0,
  early_calls: Int = 0,
  unfinished: Int = 0,
}

pub fn Group.mean(self) -> F64 { F64(@waits.sum()) / F64(@waits.size) }

pub fn Group.median(self) -> F64 {
  F64(@waits[(@waits.size - 1) / 2] + @waits[@waits.size / 2]) / 2.0
}

pub fn Group.longest(self) -> Int { @waits[@waits.size - 1] }

pub fn Group.mean_extra(self) -> F64? {
  if @extras.is_empty() { none } else { @extras.sum() / F64(@extras.size) }
}

// The columns that add up over a group's visits.
pub type Total = visits | minutes | labeled(Missing) | overtaken | early_calls | unfinished

spec fn Group.total(self, total: Total) -> Int {
  match total {
    :visits => @waits.size
    :minutes => @waits.sum()
    :labeled(missing) => @labeled.get(missing) else 0
    :overtaken => @overtaken
    :early_calls => @early_calls
    :unfinished => @unfinished
  }
}

// What one visit should add to a total.
spec fn share(day: Day, id: VisitId, total: Total) -> Int {
  visit = day.visits.get(id) else return 0
  match total {
    :visits => 1
    :minutes => waiting.minutes_missing(day, id, :clerk, minutes_per_day)
      + waiting.minutes_missing(day, id, :interpreter, minutes_per_day)
      + waiting.minutes_missing(day, id, :both, minutes_per_day)
      + waiting.minutes_missing(day, id, :neither, minutes_per_day)
    :labeled(missing) => waiting.minutes_missing(day, id, missing, minutes_per_day)
    :overtaken => Int(any other in 0..day.visits.size { overtaking.overtakes(day, other, id) })
    :early_calls => early_calls.count_early(day, id)
    :unfinished => Int(visit.place() is :ended(:left | :no_show | :unknown))
  }
}

// Adds up the shares of one language, among a day's first visits.
pub spec fn shares(day: Day, end: Int, language: Text?, total: Total) -> Int {
  range_list(0, end).sum(position => {
    if VisitId.of(position) is some(id)
        and day.visits.get(id) is some(visit)
        and visit.language == language {
      share(day, id, total)
    } else {
      0
    }
  })
}

pub spec fn all_shares(days: [Day], language: Text?, total: Total) -> Int {
  days.sum(day => shares(day, day.visits.size, language, total))
}

spec fn total_in(by_language: Map<Text?, Group>, language: Text?, total: Total) -> Int {
  if by_language.get(language) is some(group) { group.total(total) } else { 0 }
}

fn Group.add_wait(edit self, stretches: [Stretch]) {
  claim identical(self, Group { ..old self, waits: @waits, labeled: @labeled })
  claim @waits.size == old @waits.size + 1
  claim @waits.sum()
    == (old @waits).sum()
      + waiting.minutes_labeled(stretches, :clerk)
      + waiting.minutes_labeled(stretches, :interpreter)
      + waiting.minutes_labeled(stretches, :both)
      + waiting.minutes_labeled(stretches, :neither)
  claim every missing: Missing {
    (@labeled.get(missing) else 0)
      == ((old @labeled).get(missing) else 0) + waiting.minutes_labeled(stretches, missing)
  }

  @waits.push(stretches.sum(stretch => stretch.minutes()))
  for stretch in stretches {
    @labeled.get_or_insert(stretch.wait.missing, 0) += stretch.minutes()
  }
}

fn Group.add_visit(
  edit self,
  day: Day,
  id: VisitId,
  starts: [overtaking.Start],
  usual: Map<Text, F64>,
) {
  require id < day.visits.size
  proved require overtaking.are_starts_of(day.visits, starts)
  claim @language == old @language
  claim every total: Total {
    @total(total) == (old self).total(total) + share(day, id, total)
  }

  visit = day.visits[id]
  stretches = waiting.stretches(day, id)
  @add_wait(stretches)
  if extra_minutes(visit.waits_by_service(), usual) is some(extra) { @extras.push(extra) }
  if overtaking.count_overtakers(day, id, stretches, starts) > 0 { @overtaken += 1 }
  @early_calls += early_calls.find(day, id).size
  if visit.place() is not :ended(:finished) { @unfinished += 1 }
  prove @overtaken == old @overtaken + share(day, id, :overtaken) by {
    count_range(range_list(0, day.visits.size), other => overtaking.overtakes(day, other, id))
  }
}

fn tally(days: [Day]) -> Map<Text?, Group> {
  claim every language, group in result { group.language == language and group.waits.size > 0 }
  claim every day in days {
    every visit in day.visits { result.has(visit.language) }
  }

  claim every language: Text? {
    every total: Total {
      total_in(result, language, total) == all_shares(days, language, total)
    }
  }

  usual = usual_waits(days)
  var by_language = Map<Text?, Group>()
  for done, day in days {
    invariant every language, group in by_language {
      group.language == language and group.waits.size > 0
    }

    invariant every earlier in days[..done] {
      every visit in earlier.visits { by_language.has(visit.language) }
    }

    invariant every language: Text? {
      every total: Total {
        total_in(by_language, language, total) == all_shares(days[..done], language, total)
      }
    }

    starts = overtaking.starts(day.visits)
    spec before = by_language
    for id, visit in day.visits {
      invariant every language, group in by_language {
        group.language == language and group.waits.size > 0
      }

      invariant every language, _ in before { by_language.has(language) }
      invariant every earlier in day.visits[..id] { by_language.has(earlier.language) }
      invariant every language: Text? {
        every total: Total {
          total_in(by_language, language, total)
            == total_in(before, language, total) + shares(day, id, language, total)
        }
      }

      edit group = by_language.get_or_insert(visit.language, Group { language: visit.language })
      group.add_visit(day, id, starts, usual)
    }
  }

  by_language
}

// Returns the group that needed no interpreter, and then the others, longest mean wait first.
pub fn groups(days: [Day]) -> List<Group> {
  // Every visit has exactly one group, whose totals are those of its language's visits alone.
  claim every day in days {
    every visit in day.visits { result.count(group => group.language == visit.language) == 1 }
  }

  claim every group in result {
    every total: Total {
      group.total(total) == all_shares(days, group.language, total)
    }
  }

  // The median and the longest wait rely on this.
  claim every group in result { group.waits.size > 0 and group.waits.is_sorted() }

  by_language = tally(days)
  var found = by_language.values()
  for edit group in found { group.waits.sort() }
  found.sort_by(group => (group.language is not none, -group.mean()))
  found
}

// Returns the mean wait for each service among the visitors who needed no interpreter.
fn usual_waits(days: [Day]) -> Map<Text, F64> {
  var waits = Map<Text, List<Int>>()
  for day in days {
    for visit in day.visits {
      if visit.language is not none { continue }
      for service, minutes in visit.waits_by_service() {
        waits.get_or_insert(service, []).push(minutes)
      }
    }
  }

  Map.of_pairs(
    waits.map((service, minutes) => (copy service, F64(minutes.sum()) / F64(minutes.size)))
  )
}

// Comparing service by service keeps a slow service from looking like a language's disadvantage.
// Returns none if one of the visit's services has no usual wait.
fn extra_minutes(waits: Map<Text, Int>, usual: Map<Text, F64>) -> F64? {
  var extra = 0.0
  for service, minutes in waits { extra += F64(minutes) - try usual.get(service) }
  extra
}
