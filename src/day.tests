import ./stories { day_of, outline }
import ./timeline { clock }

test "referrals and a chain of reissues make one visit" {
  story = """
    09:00 issued A1 service=housing
    09:10 called A1 desk=1
    09:11 called A1 desk=1
    09:12 no_show 1 ticket=A1
    09:20 reissued A7 replaces=A1
    09:25 reissued A8 replaces=A7
    09:30 called A8 desk=1
    09:31 started 1 ticket=A8
    09:40 referred 1 ticket=A1 service=food
    09:45 started 2 ticket=A8
    09:50 finished 2 ticket=A8
    09:55 left A8
    """
  expect outline(story) == ["A1/A7/A8 09:00 36"]
  expect day_of(story).visits[0].place() == :gone(:finished)
}

test "a reissue can correct the language, and the office's own needs no interpreter" {
  story = """
    09:00 issued A1 service=housing language=ENGLISH
    09:00 issued A2 service=housing
    09:00 issued A3 service=housing language=Somali
    09:00 issued A4 service=housing language=Somali
    09:05 reissued B2 replaces=A2 language=Arabic
    09:05 reissued B3 replaces=A3
    09:05 reissued B4 replaces=A4 language=English
    """
  expect day_of(story).visits.map(visit => "{visit.language else "-"}")
    == ["-", "Arabic", "Somali", "-"]
}

test "a ticket's number can be used again" {
  story = """
    09:00 issued A1 service=housing
    09:00 issued A1 service=housing
    09:05 left A1
    10:00 issued A1 service=housing
    10:07 issued A1 service=housing
    10:09 left A1
    """
  expect outline(story) == [
    "A1 09:00 5",
    "A1 10:00 7",
    "A1 10:07 2",
    "tickets.csv:3: ticket A1 was just issued, so the row is skipped",
    "tickets.csv:6: ticket A1 is still in use, so its earlier visit is counted until now",
  ]
}

test "a visitor who gets their first number back no longer needs their second" {
  story = """
    09:00 issued A1 service=housing
    09:01 reissued A2 replaces=A1
    09:02 reissued A1 replaces=A2
    09:10 issued A2 service=housing
    09:15 left A2
    09:30 issued A1 service=housing
    09:31 left A1
    """
  expect outline(story) == [
    "A1/A2 09:00 30",
    "A2 09:10 5",
    "A1 09:30 1",
    "tickets.csv:7: ticket A1 is still in use, so its earlier visit is counted until now",
  ]
}

test "someone whose visit was cut off hasn't gone, so a call has them waiting again" {
  story = """
    09:00 issued A1 service=housing
    09:01 reissued A2 replaces=A1
    09:10 issued A2 service=housing
    09:20 called A1 desk=1
    09:25 no_show 1 ticket=A1
    09:30 left A2
    """
  expect outline(story) == [
    "A1/A2 09:00 15",
    "A2 09:10 20",
    "tickets.csv:4: ticket A2 is still in use, so its earlier visit is counted until now",
    "tickets.csv:5: A1/A2 had ended, so its wait for this call isn't counted",
  ]
}

test "rows about unknown tickets get warnings, and so does a visit with no ending" {
  story = """
    09:00 called X1 desk=1
    09:01 started 1 ticket=X1
    09:02 left X1
    09:03 reissued A1 replaces=X1
    09:04 reissued A2 replaces=X1 service=food
    09:30 closed 1
    """
  expect outline(story) == [
    "A2 09:04 26",
    "tickets.csv:2: ticket X1 hasn't been issued that day, so the row is skipped",
    "desks.csv:4: ticket X1 hasn't been issued that day, so the row is skipped",
    "tickets.csv:3: ticket X1 hasn't been issued that day, so the row is skipped",
    "tickets.csv:4: ticket X1 hasn't been issued that day, so the row is skipped",
    "tickets.csv:5: ticket X1 hasn't been issued that day, so A2 is a new visit",
    "tickets.csv:5: A2 has no ending, so it's counted until 09:30",
  ]
}

test "a reissue that's skipped isn't also called a new visit" {
  story = "09:00 issued A1 service=food\n09:00 reissued A1 replaces=X1 service=food\n09:05 left A1"
  expect outline(story)
    == ["A1 09:00 5", "tickets.csv:3: ticket X1 hasn't been issued that day, so the row is skipped"]
}

test "gaps in the desk log are filled, each with a warning" {
  story = """
    09:00 issued A1 service=housing
    09:00 issued A2 service=housing
    09:05 started 1 ticket=A1
    09:10 called A2 desk=1
    09:11 referred 1 ticket=A1 service=food
    09:12 finished 2 ticket=A2
    09:15 finished 1 ticket=A2
    09:20 called A1 desk=3
    09:22 closed 3
    09:30 called A2 desk=2
    09:31 left A2
    """
  expect outline(story) == [
    "A1 09:00 16",
    "A2 09:00 10",
    "tickets.csv:4: desk 1 still has A1, which is taken to have finished now",
    "desks.csv:5: A1 isn't at desk 1, but is referred all the same",
    "desks.csv:6: A2 isn't waiting at desk 2, so the row is skipped",
    "desks.csv:7: A2 was never started, so it's taken to have started when it was called",
    "tickets.csv:5: desk 3 isn't open, so it's never counted as free",
    "desks.csv:8: desk 3 still has A1, which is taken as a no-show",
    "tickets.csv:6: A2 had ended, so its wait for this call isn't counted",
    "tickets.csv:6: A2 had gone and didn't answer, so the call is left out of its visit",
    "tickets.csv:7: A2 had already gone, so the row is skipped",
  ]
}

test "a second start, a second leaving and the closing of a closed desk get warnings" {
  story = """
    09:00 issued A1 service=housing
    09:05 started 1 ticket=A1
    09:20 started 1 ticket=A1
    09:25 left A1
    09:40 left A1
    09:45 closed 3
    """
  expect outline(story) == [
    "A1 09:00 5",
    "desks.csv:5: A1 has already started at desk 1, so the row is skipped",
    "tickets.csv:4: A1 has already left, so the row is skipped",
    "desks.csv:6: desk 3 isn't open, so the row is skipped",
  ]
}

test "calls and desk rows of one minute interleave, whichever desk logged first" {
  story = """
    09:00 issued A1 service=housing
    09:00 issued A2 service=housing
    09:00 issued A3 service=housing
    09:01 called A1 desk=2
    09:02 started 2 ticket=A1
    09:10 called A2 desk=2
    09:10 called A2 desk=2
    09:10 called A3 desk=2
    09:10 called A1 desk=1
    09:10 started 1 ticket=A1
    09:10 referred 2 ticket=A1 service=food
    09:10 no_show 2 ticket=A2
    09:10 started 2 ticket=A3
    09:15 finished 1 ticket=A1
    09:15 finished 2 ticket=A3
    """
  expect outline(story) == ["A1 09:00 2", "A2 09:00 10", "A3 09:00 10"]
}

test "a visitor can be sent back and called again to the same desk within a minute" {
  story = """
    09:00 issued A1 service=housing
    09:02 called A1 desk=2
    09:02 returned 2 ticket=A1
    09:02 called A1 desk=2
    {each("09:02", "09:04")} no_show 2 ticket=A1
    """
  day = day_of("08:00 opened 2\n{story}")
  expect day.warnings.is_empty()
  expect day.visits[0].steps.changes.map(change => change.value.place)
    == [:queued, :called("2"), :queued, :called("2"), :gone(:no_show)]
}

const missed_call = """
  09:00 issued A1 service=housing
  09:10 called A1 desk=1
  09:12 no_show 1 ticket=A1
  """

test "a no-show has waited past their missed call only if they turn up" {
  in_vain = each(
    "09:12 left A1",
    "09:20 left A1\n09:30 left A1",
    "09:20 called A1 desk=1\n09:21 called A1 desk=2\n09:22 no_show 2 ticket=A1",
    "09:20 left A1\n09:25 called A1 desk=1\n09:27 no_show 1 ticket=A1",
    "09:20 left A1\n09:25 called A1 desk=1\n09:27 left A1\n09:30 left A1",
  )
  story = "{missed_call}\n{in_vain}"
  expect outline(story) == ["A1 09:00 12"]
  expect day_of(story).visits[0].steps.changes == day_of(missed_call).visits[0].steps.changes

  turns_up = each(
    "09:35 reissued A1 replaces=A1\n09:40 left A1",
    "09:40 started 1 ticket=A1\n09:45 finished 1 ticket=A1",
    "09:35 called A1 desk=1\n09:36 returned 1 ticket=A1\n09:40 left A1",
  )
  expect outline("{story}\n{turns_up}") == ["A1 09:00 40"]
}

test "a reissue shows that a no-show has turned up, even while they're called" {
  ending = each("left A2", "no_show 1 ticket=A2")
  story = "{missed_call}\n09:30 called A1 desk=1\n09:32 reissued A2 replaces=A1\n09:40 {ending}"
  expect outline(story) == ["A1/A2 09:00 40"]
}

test "a no-show whom a desk deals with has turned up, even if a row is missing" {
  (rest, warning) = each(
    (
      "09:30 returned 1 ticket=A1\n09:40 left A1",
      "A1 isn't at desk 1, but is sent back to the queue all the same",
    ),
    (
      "09:30 referred 1 ticket=A1 service=food\n09:40 left A1",
      "A1 isn't at desk 1, but is referred all the same",
    ),
    (
      "09:40 called A1 desk=1\n09:50 finished 1 ticket=A1",
      "A1 was never started, so it's taken to have started when it was called",
    ),
  )
  expect outline("{missed_call}\n{rest}") == ["A1 09:00 40", "desks.csv:5: {warning}"]
}

test "a call to a no-show that has no ending gets a warning, and adds nothing to their wait" {
  let_go = "desk 1 still has A1, which is taken as a no-show"
  (rest, warning) = each(
    ("09:30 closed 1", "desks.csv:5: {let_go}"),
    ("09:30 issued A1 service=food\n09:31 left A1", "tickets.csv:5: {let_go}"),
    (
      "09:30 closed 2",
      "tickets.csv:2: A1's last call has no ending, so its desk is counted as busy until 09:30",
    ),
  )
  lines = outline("{missed_call}\n09:20 called A1 desk=1\n{rest}")
  expect lines[0] == "A1 09:00 12"
  expect lines.filter(line => line.contains(".csv")) == [warning]
}

test "a visit with no ending is counted until the last row of any of the three logs" {
  story = """
    09:00 issued A1 service=housing
    09:00 issued A2 service=housing
    09:10 left A2
    09:15 opened 3
    09:20 on Amal language=Somali
    09:45 {each("issued A3 service=food\n09:45 left A3", "closed 3", "off Amal")}
    """
  expect outline(story).first() == "A1 09:00 45"
  expect outline(story).last() == "tickets.csv:2: A1 has no ending, so it's counted until 09:45"
}

test "a call in the minute of a no-show was a last try, if a later call brings the visitor" {
  (answer, called_at) = each(
    ("", "09:04"),
    ("09:19 called A1 desk=2\n", "09:19"),
    ("09:20 called A1 desk=2\n", "09:20"),
  )
  story = """
    09:00 opened 2
    09:00 issued A1 service=housing
    09:02 called A1 desk=2
    09:04 called A1 desk=2
    09:04 no_show 2 ticket=A1
    {answer}09:20 started 2 ticket=A1
    09:25 returned 2 ticket=A1
    09:30 called A1 desk=2
    09:31 left A1
    """
  day = day_of(story)
  calls = day.visits[0].steps.changes.filter(change => change.value.place is :called(_))
  expect calls.map(call => clock(call.at)) == ["09:02", called_at, "09:30"]
  expect day.warnings.is_empty()
}

test "a second call within a minute is recognized when the visitor has another ticket too" {
  (reissued_at, ticket) = each(("09:01", "A1"), ("09:02", "A2"), ("09:03", "A2"))
  called = if reissued_at == "09:01" { "A2" } else { "A1" }
  story = """
    09:00 opened 2
    09:00 issued A1 service=housing
    09:01 called A1 desk=2
    09:02 returned 2 ticket=A1
    09:02 called {called} desk=2
    {reissued_at} reissued A2 replaces=A1
    09:04 no_show 2 ticket={ticket}
    """
  day = day_of(story)
  expect day.warnings.is_empty()
  expect day.visits[0].steps.changes.map(change => change.value.place)
    == [:queued, :called("2"), :queued, :called("2"), :gone(:no_show)]
}

test "a desk can call someone who leaves, and close, within a minute" {
  story = "09:00 issued A1 service=food\n09:07 called A1 desk=2\n09:07 left A1\n09:07 closed 2"
  expect outline(story) == ["A1 09:00 7"]
}

test "a ticket row waits only for the desk that's in its way" {
  story = """
    09:00 issued A1 service=food
    09:00 issued A2 service=food
    09:00 issued A3 service=food
    09:01 started 1 ticket=A1
    09:01 called A2 desk=2
    09:05 {each("reissued A4 replaces=A1", "called A3 desk=1")}
    09:05 called A2 desk=2
    09:05 no_show 2 ticket=A2
    09:05 returned 1 ticket=A1
    09:20 left A1
    09:20 left A3
    """
  lines = outline(story)
  expect lines.size == 3 and lines[1] == "A2 09:00 5"
}

test "a number can go to a reissue in the minute that its last holder finishes" {
  story = """
    09:00 issued A1 service=food
    09:00 issued A2 service=food
    09:01 started 1 ticket=A1
    09:05 finished 1 ticket=A1
    09:05 reissued A1 replaces=A2
    09:20 left A1
    """
  expect outline(story) == ["A1 09:00 1", "A2/A1 09:00 20"]
}

test "a number that's used again waits for its last holder's desk only if that goes by it" {
  story = """
    09:00 issued A1 service=food
    09:01 reissued A2 replaces=A1
    09:02 called A2 desk=2
    09:05 issued A1 service=food
    {each("09:05 called A2 desk=2\n09:05 no_show 2 ticket=A2", "09:05 no_show 2 ticket=A1")}
    09:20 left A1
    """
  expect outline(story) == ["A1/A2 09:00 5", "A1 09:05 15"]
}

test "a second call is recognized when its number goes to someone else right after the service" {
  story = """
    09:00 issued A1 service=food
    09:00 issued A2 service=food
    09:01 called A1 desk=2
    09:02 returned 2 ticket=A1
    09:02 called A1 desk=2
    09:05 started 2 ticket=A1
    09:05 finished 2 ticket=A1
    09:05 called A2 desk=2
    09:05 returned 2 ticket=A2
    09:05 reissued A1 replaces=A2
    09:20 left A1
    """
  expect outline(story) == ["A1 09:00 5", "A2/A1 09:00 20"]
}

test "a last try stays one when its visitor then gets the number of the desk's next" {
  story = """
    09:00 issued A1 service=food
    09:00 issued A2 service=food
    09:01 called A1 desk=2
    09:05 called A1 desk=2
    09:05 no_show 2 ticket=A1
    09:05 called A2 desk=2
    09:05 no_show 2 ticket=A2
    09:05 reissued A2 replaces=A1
    09:20 left A2
    """
  expect outline(story) == ["A1/A2 09:00 20", "A2 09:00 5"]
}

test "a last try stays one when its number is issued and called again in that minute" {
  story = """
    09:00 issued A1 service=food
    09:01 called A1 desk=2
    09:05 called A1 desk=2
    09:05 no_show 2 ticket=A1
    09:05 issued A1 service=food
    09:05 called A1 desk=2
    09:07 started 2 ticket=A1
    09:20 finished 2 ticket=A1
    """
  expect outline(story) == ["A1 09:00 5", "A1 09:05 2"]
}

test "a last try stays one when its number goes to the desk's next visitor" {
  story = """
    09:00 issued A1 service=food
    09:00 issued A2 service=food
    09:01 called A1 desk=2
    09:05 called A1 desk=2
    09:05 no_show 2 ticket=A1
    09:06 called A2 desk=2
    09:07 reissued A1 replaces=A2
    09:07 no_show 2 ticket=A1
    """
  expect outline(story) == ["A1 09:00 5", "A2/A1 09:00 7"]
  passed_on = story
    .replace("A1 replaces=A2", "A3 replaces=A2")
    .replace("07 no_show 2 ticket=A1", "07 no_show 2 ticket=A3")
  expect outline("{passed_on}\n09:07 reissued A3 replaces=A1\n09:08 left A3")
    == ["A1/A3 09:00 8", "A2/A3 09:00 7"]
}

test "a repeated call stays one when the visitor's old number goes to the desk's next" {
  story = """
    09:00 issued A1 service=food
    09:01 called A1 desk=2
    09:05 called A1 desk=2
    09:05 returned 2 ticket=A1
    09:06 reissued A2 replaces=A1
    09:07 issued A1 service=food
    09:08 called A1 desk=2
    09:09 no_show 2 ticket=A1
    09:20 left A2
    """
  expect outline(story) == ["A1/A2 09:00 20", "A1 09:07 2"]
}

test "if the number changes hands in the minute of that next row, only seconds can tell" {
  story = """
    09:00 issued A1 service=food
    09:01 called A1 desk=1
    09:05:10 called A1 desk=1
    09:05:40 returned 1 ticket=A1
    09:06 reissued A2 replaces=A1
    09:07 issued A1 service=food
    09:07 started 1 ticket=A1
    09:07 finished 1 ticket=A1
    09:20 left A2
    09:20 left A1
    """
  expect outline(story) == ["A1/A2 09:00 20", "A1 09:07 0"]

  // This is a limit of the guess, which takes the desk's rows to mean the old holder.
  expect outline(story.replace("09:05:10", "09:05")) == ["A1/A2 09:00 7", "A1 09:07 13"]
}

const called_once = "09:00 issued A1 service=food\n09:01 called A1 desk=1"

test "a repeated call changes nothing in the minute of a return or a finish" {
  started = each("09:02", "09:05")
  rest = each(
    "09:05 returned 1 ticket=A1\n09:05 closed 1\n09:10 opened 1\n09:20 started 1 ticket=A1",
    "09:05 finished 1 ticket=A1\n09:10 reissued B1 replaces=A1\n09:20 started 1 ticket=B1",
    "09:05 finished 1 ticket=A1\n09:05 reissued B1 replaces=A1\n09:20 started 1 ticket=B1",
  )
  before = "08:00 opened 1\n{called_once}\n{started} started 1 ticket=A1"
  repeated = day_of("{before}\n09:05 called A1 desk=1\n{rest}\n09:30 left A1")
  expect repeated.visits == day_of("{before}\n{rest}\n09:30 left A1").visits
  expect repeated.warnings.is_empty()
}

test "it's still a repeat if someone else starts with no call, and gets a reissue" {
  story = """
    09:00 issued A2 service=food
    09:02 started 1 ticket=A1
    09:05 reissued B2 replaces=A2
    09:05 called A1 desk=1
    09:05 finished 1 ticket=A1
    09:05 started 2 ticket=A2
    09:20 finished 2 ticket=B2
    """
  expect outline("{called_once}\n{story}") == ["A1 09:00 2", "A2/B2 09:00 5"]
}

test "seconds put two starts with no call in their places among calls and a reissue" {
  story = """
    09:00 issued A2 service=food
    09:00 issued A3 service=food
    09:05:01 called A2 desk=2
    09:05:02 called A1 desk=1
    09:05:03 no_show 1 ticket=A1
    09:05:04 started 1 ticket=A3
    09:05:05 reissued B2 replaces=A2
    09:05:06 returned 2 ticket=B2
    09:05:07 started 2 ticket=A1
    09:05:08 finished 2 ticket=A1
    09:10 finished 1 ticket=A3
    09:10 left B2
    """
  expect outline("{called_once}\n{story}") == ["A1 09:00 5", "A2/B2 09:00 10", "A3 09:00 5"]
}

test "a call that follows a reissue in the minute of a finish is a new one" {
  (reissued, called) = each(("09:05", "09:05"), ("09:05:10", "09:05:30"))
  story = """
    09:02 started 1 ticket=A1
    {reissued} reissued B1 replaces=A1 service=housing
    {called} finished 1 ticket={each("A1", "B1")}
    {called} called B1 desk=1
    09:08 no_show 1 ticket=B1
    """
  expect outline("{called_once}\n{story}") == ["A1/B1 09:00 5"]
}

test "after earlier reissues, it's a new one just if they leave another service to wait for" {
  (first, last) = (each("", "food", "housing"), each("", "food", "housing", "snap"))
  is_new = (if last == "" { first } else { last }) is "housing" | "snap"
  before = """
    08:00 opened 1
    {called_once}
    09:02 started 1 ticket=A1
    {each("09:02", "09:03")} reissued B1 replaces=A1 service={first}
    09:04 reissued C1 replaces=B1 service={last}
    """
  (call, finish) = ("called {each("A1", "C1")} desk=1", "finished 1 ticket={each("A1", "C1")}")
  var minute: List<Text> = if is_new { [finish, call] } else { [call, finish] }
  if is_new {
    sequel = each("", "no_show", "returned", "started", "started finished")
    minute.append(sequel.words().map(event => "{event} 1 ticket=C1"))
  }

  var guessed = copy before, timed = copy before
  for second, row in minute {
    guessed += "\n09:05 {row}"
    timed += "\n09:05:0{second} {row}"
  }

  (day, truth) = (day_of("{guessed}\n09:30 left C1"), day_of("{timed}\n09:30 left C1"))
  expect day.visits == truth.visits and day.desks == truth.desks
  expect day.warnings.is_empty()
}

test "a call that isn't answered doesn't bring back someone who had left or finished" {
  (ending, outcome) = each(
    ("09:10 left A1", "left"),
    ("09:10 started 2 ticket=A1\n09:10 finished 2 ticket=A1", "finished"),
  )
  unanswered = each(
    "11:02 no_show 1 ticket=A1",
    "11:01 called A1 desk=2\n11:02 no_show 2 ticket=A1",
    "11:02 closed 1",
    "11:02 left A1",
    "17:00 closed 2",
    "11:01 called A1 desk=1\n11:02 called A1 desk=2\n17:00 closed 1",
    "11:01 called A1 desk=2\n11:02 issued A1 service=food",
    "11:01 issued A2 service=food\n11:02 reissued A1 replaces=A2",
  )
  story = "09:00 issued A1 service=food\n{ending}\n11:00 called A1 desk=1\n{unanswered}"
  expect outline(story).first() == "A1 09:00 10"
  visit = day_of(story).visits[0]
  expect visit.place() is :gone(ended) and ended.text == outcome
  expect clock(visit.steps.last_changed()) == "09:10"
  expect outline(story).count(line => line.contains("the call is left out"))
    == story.count(" called ")
}

test "such a call keeps its desk busy until the day ends or the number is issued again" {
  last = each("11:30 closed 2", "11:30 issued A1 service=food")
  day = day_of("""
    08:00 opened 1
    08:00 opened 2 service=housing
    09:00 issued A1 service=food
    09:10 left A1
    11:00 called A1 desk=1
    {last}
    """)
  expect day.desks.has_free("food", 10 * 60 + 59) and day.desks.has_free("food", 11 * 60 + 30)
  expect not day.desks.has_free("food", 11 * 60 + each(0, 29))
}

test "only the calls since a visitor last went are left out, and each gets a warning" {
  story = """
    09:00 issued A1 service=food
    09:05 left A1
    09:10 called A1 desk=1
    09:11 started 1 ticket=A1
    09:20 called A1 desk=2
    09:21 called A1 desk=2
    09:22 closed 2
    """
  expect outline(story) == [
    "A1 09:00 11",
    "tickets.csv:5: desk 1 still has A1, which is taken to have finished now",
    "tickets.csv:5: A1 had gone and didn't answer, so the call is left out of its visit",
    "tickets.csv:6: A1 had gone and didn't answer, so the call is left out of its visit",
    "desks.csv:5: desk 2 still has A1, which had already gone",
  ]
}

test "a start with no call keeps its place among the rows of its minute" {
  // The same day with the call logged has to come out the same.
  rest = each(
    "09:05 referred 1 ticket=A1 service=food\n09:05 called A1 desk=2\n09:09 no_show 2 ticket=A1",
    "09:05 referred 1 ticket=A1 service=food\n09:05 left A1",
    "09:05 finished 1 ticket=A1\n09:05 reissued F1 replaces=A1 service=food\n09:45 left F1",
    "09:05 reissued F1 replaces=A1 service=food\n09:06 finished 1 ticket=A1\n09:45 left F1",
    "09:05 finished 1 ticket=A1\n09:05 called A2 desk=1\n09:09 returned 1 ticket=A2",
  )
  opening = """
    08:00 opened 1
    08:00 opened 2
    09:00 issued A1 service=housing
    09:00 issued A2 service=housing
    09:50 left A2
    """
  uncalled = day_of("{opening}\n09:05 started 1 ticket=A1\n{rest}")
  called = day_of("{opening}\n09:05 called A1 desk=1\n09:05 started 1 ticket=A1\n{rest}")
  expect uncalled.visits.map(visit => visit.steps.changes)
    == called.visits.map(visit => visit.steps.changes)
  expect uncalled.warnings.is_empty()
}

test "someone who leaves can walk up to a desk in the same minute" {
  story = """
    09:00 issued A1 service=food
    09:05 left A1
    09:05 started 1 ticket=A1
    09:20 finished 1 ticket=A1
    """
  expect outline(story) == ["A1 09:00 5"]
}

test "a last try stays one when its number is issued, and then replaced, before a start" {
  story = """
    09:00 issued A1 service=food
    09:01 called A1 desk=2
    09:04 called A1 desk=2
    09:04 no_show 2 ticket=A1
    09:05 issued A1 service=food
    09:05 reissued A2 replaces=A1
    09:05 started 2 ticket=A2
    09:20 finished 2 ticket=A2
    """
  expect outline(story) == ["A1 09:00 4", "A1/A2 09:05 0"]
}
