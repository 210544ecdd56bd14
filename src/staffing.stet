// Sums up when and why each language's interpreters were missing, and when they were idle.
import unicode
import ./day { Day }
import ./early_calls
import ./languages
import ./roster { Spell }
import ./shortage { Reason, Short }
import ./timeline { Minute }
import ./when { Period, Split, When }

pub data Counts {
  days: Int = 0,
  visits: Int = 0,
  uncovered: Int = 0,
  held: Int = 0,
  busy: Int = 0,
  clerk_ready: Int = 0,
  peak: Int = 0,
  early_calls: Int = 0,
  on_duty: Int = 0,
  idle: Int = 0,
}

// The counts have to be of different days, so that no day or visit is in both.
fn Counts.plus(self, other: Counts) -> Counts {
  Counts {
    days: @days + other.days,
    visits: @visits + other.visits,
    uncovered: @uncovered + other.uncovered,
    held: @held + other.held,
    busy: @busy + other.busy,
    clerk_ready: @clerk_ready + other.clerk_ready,
    peak: max(@peak, other.peak),
    early_calls: @early_calls + other.early_calls,
    on_duty: @on_duty + other.on_duty,
    idle: @idle + other.idle,
  }
}

fn Counts.short_minutes(self) -> Int { @uncovered + @held + @busy }

pub data Row { language: Text, when: When, counts: Counts = Counts {} }

type Tally = Map<(Text, When), Row>

// What the claims add up for a language: the three numbers that `languages` has too, and the short
// minutes of one reason in one row.
type Total = short_minutes | clerk_ready | early_calls | cell(When, Reason)

spec fn Counts.total(self, when: When, total: Total) -> Int {
  match total {
    :short_minutes => @uncovered + @held + @busy
    :clerk_ready => @clerk_ready
    :early_calls => @early_calls
    :cell(other, _) if other != when => 0
    :cell(_, :uncovered) => @uncovered
    :cell(_, :held) => @held
    :cell(_, :busy) => @busy
  }
}

spec fn total_in(rows: [Row], language: Text, total: Total) -> Int {
  rows.sum(row => if row.language == language { row.counts.total(row.when, total) } else { 0 })
}

// What a language's visits of one day should add to a total.
spec fn share(day: Day, period: Period, language: Text, total: Total) -> Int {
  end = day.visits.size
  match total {
    :short_minutes => languages.shares(day, end, language, :labeled(:interpreter))
      + languages.shares(day, end, language, :labeled(:both))
    :clerk_ready => languages.shares(day, end, language, :labeled(:interpreter))
    :early_calls => languages.shares(day, end, language, :early_calls)
    :cell(when, _) if when.period != period => 0
    :cell(when, reason) => shortage.count_in_day(day, end, language, when.hour, reason)
  }
}

// The same, from lists of the short minutes and early calls, and for the hours before this one.
spec fn share_before(
  hour: Int,
  period: Period,
  shorts: [Short],
  calls: [Minute],
  total: Total,
) -> Int {
  match total {
    :short_minutes => shorts.count(short => short.at < hour * 60)
    :clerk_ready => shorts.count(short => short.at < hour * 60 and short.is_clerk_ready)
    :early_calls => calls.count(at => at < hour * 60)
    :cell(when, _) if when.period != period or when.hour >= hour => 0
    :cell(when, reason) => shortage.count_in(shorts, when.hour, reason)
  }
}

spec fn is_filed(tally: Tally) -> Bool {
  every key, row in tally { key == (row.language, row.when) }
}

// Returns the rows of the language with the most short minutes first, and each language's in order
// of time.
pub fn rows(days: [Day], office_language: Str, split: Split) -> List<Row> {
  // Every short minute is in the one row for its language and time, under its reason.
  claim every row in result {
    result.count(other => other.language == row.language and other.when == row.when) == 1
  }

  claim every language: Text {
    every total: Total {
      total_in(result, language, total)
        == days.sum(day => share(day, split.period(day.date), language, total))
    }
  }

  // A language's rows add up to what `languages.groups` claims for it.
  claim every language: Text {
    total_in(result, language, :short_minutes)
        == languages.all_shares(days, language, :labeled(:interpreter))
          + languages.all_shares(days, language, :labeled(:both))
      and total_in(result, language, :clerk_ready)
        == languages.all_shares(days, language, :labeled(:interpreter))
      and total_in(result, language, :early_calls)
        == languages.all_shares(days, language, :early_calls)
  } by {
    shares_are_as_in_languages(days, split, language)
  }

  var tally: Tally = Map()
  for done, day in days {
    invariant is_filed(tally)
    invariant every language: Text {
      every total: Total {
        total_in(tally.values(), language, total) == days[..done].sum(
          earlier => share(earlier, split.period(earlier.date), language, total)
        )
      }
    }

    add_day(edit tally, day, split.period(day.date), office_language)
  }

  var found = tally.values(), totals = Map<Text, Int>()
  for row in found {
    totals.get_or_insert(row.language, 0) += row.counts.short_minutes()
  }

  found.sort_by(row => (-totals[row.language], unicode.name_key(row.language), row.when.rank()))
  found
}

// Returns the languages that a day's visitors needed or its interpreters listed, but the office's.
fn languages_of(day: Day, office_language: Str) -> List<Text> {
  claim result.all_distinct(language => language)
  claim every visit in day.visits {
    if visit.language is some(language) { result.has(language) }
  }

  office_key = unicode.name_key(office_language)
  var found = day.interpreters.listed_skills()
  found.retain(language => unicode.name_key(language) != office_key)
  for done, visit in day.visits {
    invariant every earlier in day.visits[..done] {
      if earlier.language is some(language) { found.has(language) }
    }

    if visit.language is some(language) { _ = found.add(language) }
  }

  found.keys()
}

fn add_day(edit tally: Tally, day: Day, period: Period, office_language: Str) {
  proved require is_filed(tally)
  claim is_filed(tally)
  claim every language: Text {
    every total: Total {
      total_in(tally.values(), language, total)
        == total_in((old tally).values(), language, total) + share(day, period, language, total)
    }
  }

  present = languages_of(day, office_language)
  for done, language in present {
    invariant is_filed(tally)
    invariant every other: Text {
      every total: Total {
        total_in(tally.values(), other, total)
          == total_in((old tally).values(), other, total)
            + if present[..done].has(other) { share(day, period, other, total) } else { 0 }
      }
    }

    add_language(edit tally, day, period, language)
  }
}

fn add_language(edit tally: Tally, day: Day, period: Period, language: Text) {
  proved require is_filed(tally)
  claim is_filed(tally)
  claim every other: Text {
    every total: Total {
      total_in(tally.values(), other, total)
        == total_in((old tally).values(), other, total)
          + if other == language { share(day, period, language, total) } else { 0 }
    }
  }

  shorts = shortage.minutes_of(day, language)
  calls = early_call_times(day, language)
  prove every hour: Int {
    every reason: Reason { hour < 24 or shortage.count_in(shorts, hour, reason) == 0 }
  }

  spells = day.interpreters.spells(language, day.last_minute)
  for hour in 0..24 {
    invariant is_filed(tally)
    invariant every other: Text {
      every total: Total {
        total_in(tally.values(), other, total)
          == total_in((old tally).values(), other, total)
            + if other == language { share_before(hour, period, shorts, calls, total) } else { 0 }
      }
    }

    counts = count_hour(hour, shorts, calls, spells)
    if counts == Counts {} { continue }
    when = When { period, hour }
    edit row = tally.get_or_insert((language, when), Row { language, when })
    row.counts = row.counts.plus(counts)
  }

  prove every total: Total {
    share_before(24, period, shorts, calls, total) == share(day, period, language, total)
  } by {
    cases total
  }
}

fn early_call_times(day: Day, language: Text) -> List<Minute> {
  claim result.size == languages.shares(day, day.visits.size, language, :early_calls)

  var times = List<Minute>()
  for id, visit in day.visits {
    if visit.language != language { continue }
    for position in early_calls.find(day, id) { times.push(visit.steps.changes[position].at) }
  }

  times
}

// Counts one hour of one language's day.
fn count_hour(hour: Int, shorts: [Short], calls: [Minute], spells: [Spell]) -> Counts {
  require 0 <= hour < 24
  claim result.uncovered == shortage.count_in(shorts, hour, :uncovered)
  claim result.held == shortage.count_in(shorts, hour, :held)
  claim result.busy == shortage.count_in(shorts, hour, :busy)
  claim shorts.count(short => short.at < (hour + 1) * 60)
    == shorts.count(short => short.at < hour * 60) + result.uncovered + result.held + result.busy
  claim shorts.count(short => short.at < (hour + 1) * 60 and short.is_clerk_ready)
    == shorts.count(short => short.at < hour * 60 and short.is_clerk_ready) + result.clerk_ready
  claim calls.count(at => at < (hour + 1) * 60)
    == calls.count(at => at < hour * 60) + result.early_calls

  (start, end) = (hour * 60, (hour + 1) * 60)
  within = shorts.filter(short => start <= short.at < end)
  Counts {
    days: Int(not within.is_empty()),
    visits: Set.of(within.map(short => short.visitor)).size,
    uncovered: within.count(short => short.reason is :uncovered),
    held: within.count(short => short.reason is :held),
    busy: within.count(short => short.reason is :busy),
    clerk_ready: within.count(short => short.is_clerk_ready),
    peak: peak(within),
    early_calls: calls.count(at => start <= at < end),
    on_duty: spells.sum(spell => spell.minutes_within(start, end)),
    idle: spells.sum(spell => if spell.is_idle { spell.minutes_within(start, end) } else { 0 }),
  }
}

// Returns the most visitors who were short at once, given the short minutes of one hour.
fn peak(shorts: [Short]) -> Int {
  var crowds = [0; 60]
  for short in shorts { crowds[short.at % 60] += 1 }
  crowds.max() else panic("an hour has minutes")
}

proof fn shares_are_as_in_languages(days: [Day], split: Split, language: Text) {
  claim days.sum(day => share(day, split.period(day.date), language, :short_minutes))
    == languages.all_shares(days, language, :labeled(:interpreter))
      + languages.all_shares(days, language, :labeled(:both))
  claim days.sum(day => share(day, split.period(day.date), language, :clerk_ready))
    == languages.all_shares(days, language, :labeled(:interpreter))
  claim days.sum(day => share(day, split.period(day.date), language, :early_calls))
    == languages.all_shares(days, language, :early_calls)

  if not days.is_empty() {
    shares_are_as_in_languages(days[..days.size - 1], split, language)
  }
}
