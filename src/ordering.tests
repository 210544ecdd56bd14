import random
import ./day
import ./logs { DayLog }
import ./model { Pace, random_story }
import ./stories { log_of, with_rough_seconds }

// The rule in its plainest form: try each minute by its seconds on a copy of the whole office, and
// guess its order if that gives a warning.
fn rebuild_plainly(story: Str, log: DayLog) -> Office {
  untimed = story.lines().filter(line => {
    line[5] != ':' and stories.source_of(line.words().list()[1]) != :interpreters
  })

  var office = Office.new("English")
  minutes = log.tickets.map(row => row.minute()) + log.desks.map(row => row.minute())
  for minute in Set.of(minutes).keys().sorted() {
    onward = Rows {
      tickets: log.tickets[log.tickets.count(row => row.minute() < minute)..],
      desks: log.desks[log.desks.count(row => row.minute() < minute)..],
    }

    tickets = onward.tickets.filter(row => row.minute() == minute)
    desks = onward.desks.filter(row => row.minute() == minute)
    var trial = copy office
    for second in 0..60 {
      if tickets.first_where(row => row.time.second == second) is some(row) {
        trial.apply_ticket_row(row)
      }

      if desks.first_where(row => row.time.second == second) is some(row) {
        trial.apply_desk_row(row)
      }
    }

    has_seconds = not untimed.any(line => line.starts_with(timeline.clock(minute)))
    if has_seconds and trial.warnings == office.warnings {
      office = trial
    } else {
      (tied_tickets, tied_desks) = (in_one_second(tickets), in_one_second(desks))
      apply_minute(edit office, Rows { tickets: tied_tickets, desks: tied_desks }, onward)
    }
  }

  office.close((minutes + log.interpreters.map(row => row.minute())).max() else panic("no rows"))
  office
}

fn in_one_second<Event: Copy + Owned>(rows: [Row<Event>]) -> List<Row<Event>> {
  var tied = copy rows
  for edit row in tied { row.time.second = 0 }
  tied
}

test "a minute is read by its seconds just when it makes sense that way" (seed: u32, pace: Pace) {
  set_time_limit(120s)
  var rng = random.new(seed)
  story = with_rough_seconds(random_story(edit rng, pace), edit rng)
  log = log_of(story)
  (rebuilt, plain) = (day.rebuild(log, "English"), rebuild_plainly(story, log))
  expect rebuilt.visits == plain.visits
  expect rebuilt.desks == plain.desks
  expect rebuilt.warnings.filter(warning => warning.source != :interpreters)
    == plain.warnings + plain.unlisted_services()
}

// Returns the times of A1's calls, when a call and a return share a minute with these other rows.
fn calls_around(called: Str, returned: Str, others: Str = "") -> List<Text> {
  story = """
    09:00 opened 1
    09:00 issued A1 service=food
    09:05 called A1 desk=1
    {called} called A1 desk=1
    {returned} returned 1 ticket=A1
    09:20 called A1 desk=1
    09:21 no_show 1 ticket=A1
    {others}
    """
  changes = stories.day_of(story).visits[0].steps.changes
  changes.filter(change => change.value.place is :called(_)).map(call => timeline.clock(call.at))
}

test "seconds count only if all of the minute's ticket and desk rows have them" {
  by_seconds: List<Text> = ["09:05", "09:20"]
  guessed: List<Text> = ["09:05", "09:10"]
  expect calls_around("09:10:00", "09:10:01") == by_seconds
  expect calls_around("09:10:00", "09:10:01", "09:10 on Amal language=Somali") == by_seconds
  expect calls_around("09:10", "09:10:01") == guessed
  expect calls_around("09:10:00", "09:10:01", "09:10 opened 2") == guessed
}

test "the order within a second is guessed, whatever its fractions say" {
  expect calls_around("09:10:05.100", "09:10:05.900") == ["09:05", "09:10"]
}

test "an unlisted service doesn't stop a minute from making sense, but a stray row does" {
  unlisted =
    "09:00 opened 2 service=snap\n09:00 issued A2 service=food\n09:10:30 started 2 ticket=A2"
  expect calls_around("09:10:05", "09:10:40", unlisted) == ["09:05", "09:20"]
  expect calls_around("09:10:05", "09:10:40", "09:10:30 left X1") == ["09:05", "09:10"]
}

test "nor does a warning about someone else's arrived cell" {
  row = each(
    "issued A3 service=food arrived=2027-01-07T09:11",
    "issued A3 service=food arrived=2027-01-06T09:00",
    "reissued A3 replaces=A2 arrived=2027-01-07T08:45",
  )
  others = "09:00 issued A2 service=food\n09:10:30 {row}"
  expect calls_around("09:10:05", "09:10:40", others) == ["09:05", "09:20"]
}
