import ./stories { AnyRow, day_of, story_of }

fn Table.total(self, heading: Str) -> Int {
  column = @columns.find_where(((name, _)) => name == heading) else panic("no such column")
  @rows.sum(row => row[column].to_int() else panic("not a number"))
}

test "however the logs contradict themselves, the five tables agree" (
  rows: List<AnyRow>,
  split: Split,
) {
  days: List<Day> = [day_of(story_of(rows))]
  by_language = languages(days, "English")
  by_visit = visits(days, "English")
  waited = by_visit.total("Waited")
  expect stretches(days, "English").total("Minutes") == waited
  expect ["Clerk", "Interpreter", "Both", "Neither"].sum(label => by_language.total(label))
    == waited
  expect by_language.total("Visits") == by_visit.rows.size
  expect by_language.total("Early calls") == early_calls(days).rows.size

  by_hour = staffing(days, "English", split)
  expect ["Uncovered", "Held", "Busy"].sum(reason => by_hour.total(reason))
    == by_language.total("Interpreter") + by_language.total("Both")
  expect by_hour.total("Clerk ready") == by_language.total("Interpreter")
  expect by_hour.total("Early calls") == by_language.total("Early calls")
}

expect tenths(-0.04) == "0.0" and tenths(-0.06) == "-0.1" and tenths(7.25) == "7.3"
