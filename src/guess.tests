import server/scenarios
import ./commands { expect_table }
import ./stories { day_of, outline }
import ./timeline { clock }

// Which desk rows come before a ticket row.

test "calls and desk rows of one minute interleave, whichever desk logged first" {
  story = """
    09:00 issued A1 service=housing
    09:00 issued A2 service=housing
    09:00 issued A3 service=housing
    09:01 called A1 desk=2
    09:02 started 2 ticket=A1
    09:10 called A2 desk=2
    09:10 called A2 desk=2
    09:10 called A3 desk=2
    09:10 called A1 desk=1
    09:10 started 1 ticket=A1
    09:10 referred 2 ticket=A1 service=food
    09:10 no_show 2 ticket=A2
    09:10 started 2 ticket=A3
    09:15 finished 1 ticket=A1
    09:15 finished 2 ticket=A3
    """
  expect outline(story) == ["A1 09:00 2", "A2 09:00 10", "A3 09:00 10"]
}

test "a ticket row waits only for the desk that's in its way" {
  story = """
    09:00 issued A1 service=food
    09:00 issued A2 service=food
    09:00 issued A3 service=food
    09:01 started 1 ticket=A1
    09:01 called A2 desk=2
    09:05 {each("reissued A4 replaces=A1", "called A3 desk=1")}
    09:05 called A2 desk=2
    09:05 no_show 2 ticket=A2
    09:05 returned 1 ticket=A1
    09:20 left A1
    09:20 left A3
    """
  lines = outline(story)
  expect lines.size == 3 and lines[1] == "A2 09:00 5"
}

test "a desk can call someone who leaves, and close, within a minute" {
  story = "09:00 issued A1 service=food\n09:07 called A1 desk=2\n09:07 left A1\n09:07 closed 2"
  expect outline(story) == ["A1 09:00 7"]
}

test "a number can go to a reissue in the minute that its last holder finishes" {
  story = """
    09:00 issued A1 service=food
    09:00 issued A2 service=food
    09:01 started 1 ticket=A1
    09:05 finished 1 ticket=A1
    09:05 reissued A1 replaces=A2
    09:20 left A1
    """
  expect outline(story) == ["A1 09:00 1", "A2/A1 09:00 20"]
}

test "a number that's used again waits for its last holder's desk only if that goes by it" {
  story = """
    09:00 issued A1 service=food
    09:01 reissued A2 replaces=A1
    09:02 called A2 desk=2
    09:05 issued A1 service=food
    {each("09:05 called A2 desk=2\n09:05 no_show 2 ticket=A2", "09:05 no_show 2 ticket=A1")}
    09:20 left A1
    """
  expect outline(story) == ["A1/A2 09:00 5", "A1 09:05 15"]
}

// A call in the minute of a finish.

const called_once = "09:00 issued A1 service=food\n09:01 called A1 desk=1"

test "a call in the minute of a finish is a repeat, and leaves the desk free" with scenarios {
  story = """
    08:00 opened 1
    09:00 issued A1 service=food
    09:05 called A1 desk=1
    09:05 started 1 ticket=A1
    09:06 called A1 desk=1
    09:06 finished 1 ticket=A1
    09:10 issued A2 service=food
    09:40 called A2 desk=1
    09:41 started 1 ticket=A2
    09:50 finished 1 ticket=A2
    """
  lines = """
    Date        Visit  Language  Service  From   To     Minutes  Where   Missing  Overtaken by
    2027-01-07  A1     English   food     09:00  09:05        5  queue   neither
    2027-01-07  A2     English   food     09:10  09:40       30  queue   neither
    2027-01-07  A2     English   food     09:40  09:41        1  desk 1  neither
    """
  expect_table("stretches", story, lines)
}

test "a repeated call changes nothing in the minute of a return or a finish" {
  started = each("09:02", "09:05")
  rest = each(
    "09:05 returned 1 ticket=A1\n09:05 closed 1\n09:10 opened 1\n09:20 started 1 ticket=A1",
    "09:05 finished 1 ticket=A1\n09:10 reissued B1 replaces=A1\n09:20 started 1 ticket=B1",
    "09:05 finished 1 ticket=A1\n09:05 reissued B1 replaces=A1\n09:20 started 1 ticket=B1",
  )
  before = "08:00 opened 1\n{called_once}\n{started} started 1 ticket=A1"
  repeated = day_of("{before}\n09:05 called A1 desk=1\n{rest}\n09:30 left A1")
  expect repeated.visits == day_of("{before}\n{rest}\n09:30 left A1").visits
  expect repeated.warnings.is_empty()
}

test "a call in the minute of a finish is a repeat after a reissue for the same service"
    with scenarios {
  story = """
    08:00 opened 1
    09:00 issued A1 service=food
    09:04 called A1 desk=1
    09:05 started 1 ticket=A1
    09:08 reissued B1 replaces=A1 service=food
    09:20 called B1 desk=1
    09:20 finished 1 ticket=B1
    09:25 issued A2 service=food
    09:40 left A2
    """
  lines = """
    Date        Visit  Language  Service  From   To     Minutes  Where   Missing  Overtaken by
    2027-01-07  A1/B1  English   food     09:00  09:04        4  queue   neither
    2027-01-07  A1/B1  English   food     09:04  09:05        1  desk 1  neither
    2027-01-07  A2     English   food     09:25  09:40       15  queue   neither
    """
  expect_table("stretches", story, lines)
}

test "a call for a second service, in the minute that the first finishes, is a new one"
    with scenarios {
  story = """
    08:00 opened 1
    09:00 issued A1 service=food
    09:04 called A1 desk=1
    09:05 started 1 ticket=A1
    09:08 reissued B1 replaces=A1 service=housing
    09:20 finished 1 ticket=A1
    09:20 called B1 desk=1
    09:22 no_show 1 ticket=B1
    17:00 closed 1
    """
  lines = """
    Date        Visit  Language  Services       Arrived  Ended  Outcome  Waited  Overtakers
    2027-01-07  A1/B1  English   food, housing  09:00    09:22  no show       7           0
    """
  expect_table("visits", story, lines)
}

test "a call for a second service, in the minute that the first finishes, can be early"
    with scenarios {
  story = """
    08:00 opened 1
    08:00 issued E1 service=food
    08:01 left E1
    09:00 issued A1 service=food language=Somali
    09:04 called A1 desk=1
    09:04 assigned Phone ticket=A1
    09:05 started 1 ticket=A1
    09:08 reissued B1 replaces=A1 service=housing
    09:20 finished 1 ticket=B1
    09:20 released Phone
    09:20 called B1 desk=1
    09:50 assigned Phone ticket=B1
    09:50 started 1 ticket=B1
    09:55 finished 1 ticket=B1
    09:55 released Phone
    """
  lines = """
    Date        Called  Visit  Language  Service  Desk  Available  Then
    2027-01-07  09:20   A1/B1  Somali    housing  1     09:50      served with an interpreter at 09:50
    """
  expect_table("early-calls", story, lines)
}

test "a call that follows a reissue in the minute of a finish is a new one" {
  (reissued, called) = each(("09:05", "09:05"), ("09:05:10", "09:05:30"))
  story = """
    09:02 started 1 ticket=A1
    {reissued} reissued B1 replaces=A1 service=housing
    {called} finished 1 ticket={each("A1", "B1")}
    {called} called B1 desk=1
    09:08 no_show 1 ticket=B1
    """
  expect outline("{called_once}\n{story}") == ["A1/B1 09:00 5"]
}

test "a call that follows a reissue in the minute of a finish is new even for the same service" {
  story = """
    09:02 started 1 ticket=A1
    09:05 reissued B1 replaces=A1
    09:05 finished 1 ticket=B1
    09:05 called B1 desk=1
    09:08 started 1 ticket=B1
    09:10 finished 1 ticket=B1
    """
  expect outline("{called_once}\n{story}")
    == ["A1/B1 09:00 5", "tickets.csv:5: A1/B1 had ended, so its wait for this call isn't counted"]
}

test "a call in the minute of a finish is new just if earlier reissues leave another service" {
  (first, last) = (each("", "food", "housing"), each("", "food", "housing", "snap"))
  is_new = (if last == "" { first } else { last }) is "housing" | "snap"
  before = """
    08:00 opened 1
    {called_once}
    09:02 started 1 ticket=A1
    {each("09:02", "09:03")} reissued B1 replaces=A1 service={first}
    09:04 reissued C1 replaces=B1 service={last}
    """
  (call, finish) = ("called {each("A1", "C1")} desk=1", "finished 1 ticket={each("A1", "C1")}")
  var minute: List<Text> = if is_new { [finish, call] } else { [call, finish] }
  if is_new {
    sequel = each("", "no_show", "returned", "started", "started finished")
    minute.append(sequel.words().map(event => "{event} 1 ticket=C1"))
  }

  var guessed = copy before, timed = copy before
  for second, row in minute {
    guessed += "\n09:05 {row}"
    timed += "\n09:05:0{second} {row}"
  }

  (day, truth) = (day_of("{guessed}\n09:30 left C1"), day_of("{timed}\n09:30 left C1"))
  expect day.visits == truth.visits and day.desks == truth.desks
  expect day.warnings.is_empty()
}

// A call in the minute of a return.

test "a call in the minute of a return is a repeat if the desk then closes" with scenarios {
  story = """
    08:00 opened 1
    08:00 issued E1 service=food
    08:01 left E1
    09:00 issued A1 service=food language=Somali
    09:05 called A1 desk=1
    09:10 called A1 desk=1
    09:10 returned 1 ticket=A1
    09:20 closed 1
    10:00 opened 1
    11:00 on Amal language=Somali
    11:00 called A1 desk=1
    11:02 no_show 1 ticket=A1
    """
  lines = """
    Date        Visit  Language  Services  Arrived  Ended  Outcome  Waited  Overtakers
    2027-01-07  E1     English   food      08:00    08:01  left          1           0
    2027-01-07  A1     Somali    food      09:00    11:02  no show     122           0
    """
  expect_table("visits", story, lines)
}

test "a visitor can be sent back and called again to the same desk within a minute" {
  story = """
    09:00 issued A1 service=housing
    09:02 called A1 desk=2
    09:02 returned 2 ticket=A1
    09:02 called A1 desk=2
    {each("09:02", "09:04")} no_show 2 ticket=A1
    """
  day = day_of("08:00 opened 2\n{story}")
  expect day.warnings.is_empty()
  expect day.visits[0].steps.changes.map(change => change.value.place)
    == [:queued, :called("2"), :queued, :called("2"), :ended(:no_show)]
}

test "a second call within a minute is recognized when the visitor has another ticket too" {
  (reissued_at, ticket) = each(("09:01", "A1"), ("09:02", "A2"), ("09:03", "A2"))
  called = if reissued_at == "09:01" { "A2" } else { "A1" }
  story = """
    09:00 opened 2
    09:00 issued A1 service=housing
    09:01 called A1 desk=2
    09:02 returned 2 ticket=A1
    09:02 called {called} desk=2
    {reissued_at} reissued A2 replaces=A1
    09:04 no_show 2 ticket={ticket}
    """
  day = day_of(story)
  expect day.warnings.is_empty()
  expect day.visits[0].steps.changes.map(change => change.value.place)
    == [:queued, :called("2"), :queued, :called("2"), :ended(:no_show)]
}

test "a second call is recognized when its number goes to someone else right after the service" {
  story = """
    09:00 issued A1 service=food
    09:00 issued A2 service=food
    09:01 called A1 desk=2
    09:02 returned 2 ticket=A1
    09:02 called A1 desk=2
    09:05 started 2 ticket=A1
    09:05 finished 2 ticket=A1
    09:05 called A2 desk=2
    09:05 returned 2 ticket=A2
    09:05 reissued A1 replaces=A2
    09:20 left A1
    """
  expect outline(story) == ["A1 09:00 5", "A2/A1 09:00 20"]
}

test "a repeated call stays one when the visitor's old number goes to the desk's next" {
  story = """
    09:00 issued A1 service=food
    09:01 called A1 desk=2
    09:05 called A1 desk=2
    09:05 returned 2 ticket=A1
    09:06 reissued A2 replaces=A1
    09:07 issued A1 service=food
    09:08 called A1 desk=2
    09:09 no_show 2 ticket=A1
    09:20 left A2
    """
  expect outline(story) == ["A1/A2 09:00 20", "A1 09:07 2"]
}

test "a repeat is misread if its number changes hands in the minute of the desk's next row" {
  story = """
    09:00 issued A1 service=food
    09:01 called A1 desk=1
    09:05:10 called A1 desk=1
    09:05:40 returned 1 ticket=A1
    09:06 reissued A2 replaces=A1
    09:07 issued A1 service=food
    09:07 started 1 ticket=A1
    09:07 finished 1 ticket=A1
    09:20 left A2
    09:20 left A1
    """
  expect outline(story) == ["A1/A2 09:00 20", "A1 09:07 0"]

  // This is a limit of the guess, which takes the desk's rows to mean the old holder.
  expect outline(story.replace("09:05:10", "09:05")) == ["A1/A2 09:00 7", "A1 09:07 13"]
}

// A call in the minute of a no-show.

test "a call in the minute of a no-show was a last try, if a later call brings the visitor" {
  (answer, called_at) = each(
    ("", "09:04"),
    ("09:19 called A1 desk=2\n", "09:19"),
    ("09:20 called A1 desk=2\n", "09:20"),
  )
  story = """
    09:00 opened 2
    09:00 issued A1 service=housing
    09:02 called A1 desk=2
    09:04 called A1 desk=2
    09:04 no_show 2 ticket=A1
    {answer}09:20 started 2 ticket=A1
    09:25 returned 2 ticket=A1
    09:30 called A1 desk=2
    09:31 left A1
    """
  day = day_of(story)
  calls = day.visits[0].steps.changes.filter(change => change.value.place is :called(_))
  expect calls.map(call => clock(call.at)) == ["09:02", called_at, "09:30"]
  expect day.warnings.is_empty()
}

test "a last try stays one when its visitor then gets the number of the desk's next" {
  story = """
    09:00 issued A1 service=food
    09:00 issued A2 service=food
    09:01 called A1 desk=2
    09:05 called A1 desk=2
    09:05 no_show 2 ticket=A1
    09:05 called A2 desk=2
    09:05 no_show 2 ticket=A2
    09:05 reissued A2 replaces=A1
    09:20 left A2
    """
  expect outline(story) == ["A1/A2 09:00 20", "A2 09:00 5"]
}

test "a last try stays one when its number is issued and called again in that minute" {
  story = """
    09:00 issued A1 service=food
    09:01 called A1 desk=2
    09:05 called A1 desk=2
    09:05 no_show 2 ticket=A1
    09:05 issued A1 service=food
    09:05 called A1 desk=2
    09:07 started 2 ticket=A1
    09:20 finished 2 ticket=A1
    """
  expect outline(story) == ["A1 09:00 5", "A1 09:05 2"]
}

test "a last try stays one when its number goes to the desk's next visitor" {
  story = """
    09:00 issued A1 service=food
    09:00 issued A2 service=food
    09:01 called A1 desk=2
    09:05 called A1 desk=2
    09:05 no_show 2 ticket=A1
    09:06 called A2 desk=2
    09:07 reissued A1 replaces=A2
    09:07 no_show 2 ticket=A1
    """
  expect outline(story) == ["A1 09:00 5", "A2/A1 09:00 7"]
  passed_on = story
    .replace("A1 replaces=A2", "A3 replaces=A2")
    .replace("07 no_show 2 ticket=A1", "07 no_show 2 ticket=A3")
  expect outline("{passed_on}\n09:07 reissued A3 replaces=A1\n09:08 left A3")
    == ["A1/A3 09:00 8", "A2/A3 09:00 7"]
}

test "a last try stays one when its number is issued, and then replaced, before a start" {
  story = """
    09:00 issued A1 service=food
    09:01 called A1 desk=2
    09:04 called A1 desk=2
    09:04 no_show 2 ticket=A1
    09:05 issued A1 service=food
    09:05 reissued A2 replaces=A1
    09:05 started 2 ticket=A2
    09:20 finished 2 ticket=A2
    """
  expect outline(story) == ["A1 09:00 4", "A1/A2 09:05 0"]
}

// A start with no call.

test "a start with no call keeps its place among the rows of its minute" {
  // The same day with the call logged has to come out the same.
  rest = each(
    "09:05 referred 1 ticket=A1 service=food\n09:05 called A1 desk=2\n09:09 no_show 2 ticket=A1",
    "09:05 referred 1 ticket=A1 service=food\n09:05 left A1",
    "09:05 finished 1 ticket=A1\n09:05 reissued F1 replaces=A1 service=food\n09:45 left F1",
    "09:05 reissued F1 replaces=A1 service=food\n09:06 finished 1 ticket=A1\n09:45 left F1",
    "09:05 finished 1 ticket=A1\n09:05 called A2 desk=1\n09:09 returned 1 ticket=A2",
  )
  opening = """
    08:00 opened 1
    08:00 opened 2
    09:00 issued A1 service=housing
    09:00 issued A2 service=housing
    09:50 left A2
    """
  uncalled = day_of("{opening}\n09:05 started 1 ticket=A1\n{rest}")
  called = day_of("{opening}\n09:05 called A1 desk=1\n09:05 started 1 ticket=A1\n{rest}")
  expect uncalled.visits.map(visit => visit.steps.changes)
    == called.visits.map(visit => visit.steps.changes)
  expect uncalled.warnings.is_empty()
}

test "someone who leaves can walk up to a desk in the same minute" {
  story = """
    09:00 issued A1 service=food
    09:05 left A1
    09:05 started 1 ticket=A1
    09:20 finished 1 ticket=A1
    """
  expect outline(story) == ["A1 09:00 5"]
}

test "a repeat before a finish stays one if someone else starts with no call, and gets a reissue" {
  story = """
    09:00 issued A2 service=food
    09:02 started 1 ticket=A1
    09:05 reissued B2 replaces=A2
    09:05 called A1 desk=1
    09:05 finished 1 ticket=A1
    09:05 started 2 ticket=A2
    09:20 finished 2 ticket=B2
    """
  expect outline("{called_once}\n{story}") == ["A1 09:00 2", "A2/B2 09:00 5"]
}

test "a finish that leaves another service isn't put off for a start with no call at another desk" {
  story = """
    09:00 issued A2 service=food
    09:00 issued A3 service=food
    09:02 started 1 ticket=A1
    09:03 reissued B1 replaces=A1 service=housing
    09:05 finished 1 ticket=B1
    09:05 started 1 ticket=A3
    09:05 started 2 ticket=A2
    09:05 reissued B2 replaces=A2
    09:05 left A3
    09:05 called B1 desk=1
    09:08 no_show 1 ticket=B1
    09:20 finished 2 ticket=B2
    """
  expect outline("{called_once}\n{story}") == ["A1/B1 09:00 5", "A2/B2 09:00 5", "A3 09:00 5"]
}
