import random
import server/scenarios
import ./commands { expect_table }
import ./day
import ./logs { DayLog }
import ./model { Pace, random_story }
import ./stories { log_of, outline, with_rough_seconds }
import ./timeline

// The rule in its plainest form: try each minute by its seconds on a copy of the whole office, and
// guess its order if that gives a warning.
fn rebuild_plainly(story: Str, log: DayLog) -> Office {
  untimed = story.lines().filter(line => {
    line[5] != ':' and stories.source_of(line.words().list()[1]) != :interpreters
  })

  var office = Office.new("English")
  minutes = log.tickets.map(row => row.minute()) + log.desks.map(row => row.minute())
  for minute in Set.of(minutes).keys().sorted() {
    onward = Rows {
      tickets: log.tickets[log.tickets.count(row => row.minute() < minute)..],
      desks: log.desks[log.desks.count(row => row.minute() < minute)..],
    }

    tickets = onward.tickets.filter(row => row.minute() == minute)
    desks = onward.desks.filter(row => row.minute() == minute)
    var trial = copy office
    for second in 0..60 {
      if tickets.first_where(row => row.time.second == second) is some(row) {
        trial.apply_ticket_row(row)
      }

      if desks.first_where(row => row.time.second == second) is some(row) {
        trial.apply_desk_row(row)
      }
    }

    has_seconds = not untimed.any(line => line.starts_with(timeline.clock(minute)))
    if has_seconds and trial.warnings == office.warnings {
      office = trial
    } else {
      (tied_tickets, tied_desks) = (in_one_second(tickets), in_one_second(desks))
      apply_minute(edit office, Rows { tickets: tied_tickets, desks: tied_desks }, onward)
    }
  }

  office.close((minutes + log.interpreters.map(row => row.minute())).max() else panic("no rows"))
  office
}

fn in_one_second<Event: Copy + Owned>(rows: [Row<Event>]) -> List<Row<Event>> {
  var tied = copy rows
  for edit row in tied { row.time.second = 0 }
  tied
}

test "a minute is read by its seconds just when it makes sense that way" (seed: u32, pace: Pace) {
  set_time_limit(120s)
  var rng = random.new(seed)
  story = with_rough_seconds(random_story(edit rng, pace), edit rng)
  log = log_of(story)
  (rebuilt, plain) = (day.rebuild(log, "English"), rebuild_plainly(story, log))
  expect rebuilt.visits == plain.visits
  expect rebuilt.desks == plain.desks
  expect rebuilt.warnings.filter(warning => warning.source != :interpreters)
    == plain.warnings + plain.unlisted.warnings()
}

// Returns the times of A1's calls, when a call and a return share a minute with these other rows.
fn calls_around(called: Str, returned: Str, others: Str = "") -> List<Text> {
  story = """
    09:00 opened 1
    09:00 issued A1 service=food
    09:05 called A1 desk=1
    {called} called A1 desk=1
    {returned} returned 1 ticket=A1
    09:20 called A1 desk=1
    09:21 no_show 1 ticket=A1
    {others}
    """
  changes = stories.day_of(story).visits[0].steps.changes
  changes.filter(change => change.value.place is :called(_)).map(call => timeline.clock(call.at))
}

test "seconds count only if all of the minute's ticket and desk rows have them" {
  by_seconds: List<Text> = ["09:05", "09:20"]
  guessed: List<Text> = ["09:05", "09:10"]
  expect calls_around("09:10:00", "09:10:01") == by_seconds
  expect calls_around("09:10:00", "09:10:01", "09:10 on Amal language=Somali") == by_seconds
  expect calls_around("09:10", "09:10:01") == guessed
  expect calls_around("09:10:00", "09:10:01", "09:10 opened 2") == guessed
}

test "the order within a second is guessed, whatever its fractions say" {
  expect calls_around("09:10:05.100", "09:10:05.900") == ["09:05", "09:10"]
}

test "an unlisted service doesn't stop a minute from making sense, but a stray row does" {
  unlisted =
    "09:00 opened 2 service=snap\n09:00 issued A2 service=food\n09:10:30 started 2 ticket=A2"
  expect calls_around("09:10:05", "09:10:40", unlisted) == ["09:05", "09:20"]
  expect calls_around("09:10:05", "09:10:40", "09:10:30 left X1") == ["09:05", "09:10"]
}

test "a warning about someone else's arrived cell doesn't stop a minute from making sense" {
  row = each(
    "issued A3 service=food arrived=2027-01-07T09:11",
    "issued A3 service=food arrived=2027-01-06T09:00",
    "reissued A3 replaces=A2 arrived=2027-01-07T08:45",
  )
  others = "09:00 issued A2 service=food\n09:10:30 {row}"
  expect calls_around("09:10:05", "09:10:40", others) == ["09:05", "09:20"]
}

test "seconds tell a repeated call from a new one" with scenarios {
  story = """
    09:00:00 opened 1 service=housing
    09:00:30 issued A1 service=housing language=Somali
    09:05:10 called A1 desk=1
    09:10:05 called A1 desk=1
    09:10:40 returned 1 ticket=A1
    09:20:15 called A1 desk=1
    09:21:20 started 1 ticket=A1
    09:25:10 issued A2 service=housing
    09:30:08 called A2 desk=1
    09:30:10 finished 1 ticket=A1
    09:31:10 started 1 ticket=A2
    09:50:10 finished 1 ticket=A2
    10:00:00 on Amal language=Somali
    """
  lines = """
    Date        Called  Visit  Language  Service  Desk  Available  Then
    2027-01-07  09:05   A1     Somali    housing  1     10:00      sent back to the queue at 09:10
    2027-01-07  09:20   A1     Somali    housing  1     10:00      served without an interpreter at 09:21
    """
  expect_table("early-calls", story, lines)
}

test "seconds put two starts with no call in their places among calls and a reissue" {
  story = """
    09:00 issued A1 service=food
    09:00 issued A2 service=food
    09:00 issued A3 service=food
    09:01 called A1 desk=1
    09:05:01 called A2 desk=2
    09:05:02 called A1 desk=1
    09:05:03 no_show 1 ticket=A1
    09:05:04 started 1 ticket=A3
    09:05:05 reissued B2 replaces=A2
    09:05:06 returned 2 ticket=B2
    09:05:07 started 2 ticket=A1
    09:05:08 finished 2 ticket=A1
    09:10 finished 1 ticket=A3
    09:10 left B2
    """
  expect outline(story) == ["A1 09:00 5", "A2/B2 09:00 10", "A3 09:00 5"]
}

test "a call or a finish with no seconds follows the row above it" with scenarios {
  story = """
    08:00 opened 1
    09:00:20 issued A1 service=food
    09:00 called A1 desk=1
    09:02 no_show 1 ticket=A1
    09:10 issued A2 service=food
    09:14 called A2 desk=1
    09:15:30 started 1 ticket=A2
    09:15 finished 1 ticket=A2
    17:00 closed 1
    """
  lines = """
    Date        Visit  Language  Services  Arrived  Ended  Outcome   Waited  Overtakers
    2027-01-07  A1     English   food      09:00    09:02  no show        2           0
    2027-01-07  A2     English   food      09:10    09:15  finished       5           0
    """
  expect_table("visits", story, lines)
}

test "an interpreter who comes back on with no seconds is on duty" with scenarios {
  story = """
    08:00 opened 1
    08:00 on Amal language=Somali
    08:00 issued E1 service=food
    08:01 left E1
    12:00:10 off Amal
    12:00 on Amal language=Somali;Arabic
    13:00 issued A1 service=food language=Somali
    13:30 called A1 desk=1
    13:31 assigned Amal ticket=A1
    13:31 started 1 ticket=A1
    13:40 finished 1 ticket=A1
    13:40 released Amal
    """
  lines = """
    Language  Visits  Mean  Median  Longest  Extra  Compared  Clerk  Interpreter  Both  Neither  Overtaken  Early calls  Unfinished
    English        1   1.0     1.0        1    0.0         1      0            0     0        1          0            0           1
    Somali         1  31.0    31.0       31   30.0         1      0            0     0       31          0            0           0
    """
  expect_table("languages", story, lines)
}
