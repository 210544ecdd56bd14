// Sums up when and why each language's interpreters were missing, and when they were idle.
import unicode
import ./day { Day }
import ./early_calls
import ./roster { Spell }
import ./shortage { Short }
import ./timeline { Minute }
import ./when { Split, When }

pub data Counts {
  days: Int = 0,
  visits: Int = 0,
  uncovered: Int = 0,
  held: Int = 0,
  busy: Int = 0,
  clerk_ready: Int = 0,
  peak: Int = 0,
  early_calls: Int = 0,
  on_duty: Int = 0,
  idle: Int = 0,
}

// The counts have to be of different days, so that no day or visit is in both.
fn Counts.plus(self, other: Counts) -> Counts {
  Counts {
    days: @days + other.days,
    visits: @visits + other.visits,
    uncovered: @uncovered + other.uncovered,
    held: @held + other.held,
    busy: @busy + other.busy,
    clerk_ready: @clerk_ready + other.clerk_ready,
    peak: max(@peak, other.peak),
    early_calls: @early_calls + other.early_calls,
    on_duty: @on_duty + other.on_duty,
    idle: @idle + other.idle,
  }
}

fn Counts.short_minutes(self) -> Int { @uncovered + @held + @busy }

pub data Row { language: Text, when: When, counts: Counts = Counts {} }

// Returns the rows of the language with the most short minutes first, and each language's in order
// of time.
pub fn rows(days: [Day], office_language: Str, split: Split) -> List<Row> {
  var tally = Map<(Text, When), Row>()
  for day in days {
    for language in languages_of(day, office_language) { add_day(edit tally, day, language, split) }
  }

  var found = tally.values(), totals = Map<Text, Int>()
  for row in found {
    totals.get_or_insert(row.language, 0) += row.counts.short_minutes()
  }

  found.sort_by(row => (-totals[row.language], unicode.name_key(row.language), row.when.rank()))
  found
}

// Returns the languages that a day's visitors needed or its interpreters listed, but the office's.
fn languages_of(day: Day, office_language: Str) -> Set<Text> {
  office_key = unicode.name_key(office_language)
  var languages = day.interpreters.listed_skills()
  languages.retain(language => unicode.name_key(language) != office_key)
  for visit in day.visits {
    if visit.language is some(language) { _ = languages.add(language) }
  }

  languages
}

fn add_day(edit tally: Map<(Text, When), Row>, day: Day, language: Text, split: Split) {
  shorts = shortage.minutes_of(day, language)
  calls = early_call_times(day, language)
  spells = day.interpreters.spells(language, day.last_minute)
  for hour in 0..24 {
    counts = count_hour(hour, shorts, calls, spells)
    if counts == Counts {} { continue }
    when = When { period: split.period(day.date), hour }
    edit row = tally.get_or_insert((language, when), Row { language, when })
    row.counts = row.counts.plus(counts)
  }
}

fn early_call_times(day: Day, language: Text) -> List<Minute> {
  var times = List<Minute>()
  for id, visit in day.visits {
    if visit.language != language { continue }
    for position in early_calls.find(day, id) { times.push(visit.steps.changes[position].at) }
  }

  times
}

// Counts one hour of one language's day.
fn count_hour(hour: Int, shorts: [Short], calls: [Minute], spells: [Spell]) -> Counts {
  (start, end) = (hour * 60, (hour + 1) * 60)
  within = shorts.filter(short => start <= short.at < end)
  var crowds = [0; 60]
  for short in within { crowds[short.at - start] += 1 }
  Counts {
    days: Int(not within.is_empty()),
    visits: Set.of(within.map(short => short.visitor)).size,
    uncovered: within.count(short => short.reason is :uncovered),
    held: within.count(short => short.reason is :held),
    busy: within.count(short => short.reason is :busy),
    clerk_ready: within.count(short => short.is_clerk_ready),
    peak: crowds.max() else panic("an hour has minutes"),
    early_calls: calls.count(at => start <= at < end),
    on_duty: spells.sum(spell => spell.minutes_within(start, end)),
    idle: spells.sum(spell => if spell.is_idle { spell.minutes_within(start, end) } else { 0 }),
  }
}
