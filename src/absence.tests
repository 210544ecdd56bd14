// Visitors who missed a call, left or finished, and may or may not turn up again.
import server/scenarios
import ./commands { expect_table }
import ./stories { day_of, outline }
import ./timeline { clock }

const missed_call = """
  09:00 issued A1 service=housing
  09:10 called A1 desk=1
  09:12 no_show 1 ticket=A1
  """

test "a no-show has waited past their missed call only if they turn up" {
  in_vain = each(
    "09:12 left A1",
    "09:20 left A1\n09:30 left A1",
    "09:20 called A1 desk=1\n09:21 called A1 desk=2\n09:22 no_show 2 ticket=A1",
    "09:20 left A1\n09:25 called A1 desk=1\n09:27 no_show 1 ticket=A1",
    "09:20 left A1\n09:25 called A1 desk=1\n09:27 left A1\n09:30 left A1",
  )
  story = "{missed_call}\n{in_vain}"
  expect outline(story) == ["A1 09:00 12"]
  expect day_of(story).visits[0].steps.changes == day_of(missed_call).visits[0].steps.changes

  turns_up = each(
    "09:35 reissued A1 replaces=A1\n09:40 left A1",
    "09:40 started 1 ticket=A1\n09:45 finished 1 ticket=A1",
    "09:35 called A1 desk=1\n09:36 returned 1 ticket=A1\n09:40 left A1",
  )
  expect outline("{story}\n{turns_up}") == ["A1 09:00 40"]
}

test "a no-show who turns up has waited through the gap" with scenarios {
  story = """
    09:00 opened 1 service=food
    09:00 issued A1 service=food
    09:01 issued A2 service=food
    09:02 issued A3 service=food
    09:03 called A1 desk=1
    09:04 no_show 1 ticket=A1
    09:05 called A2 desk=1
    09:06 no_show 1 ticket=A2
    09:07 called A3 desk=1
    09:08 no_show 1 ticket=A3
    09:10 called A1 desk=1
    09:11 no_show 1 ticket=A1
    09:20 called A1 desk=1
    09:21 started 1 ticket=A1
    09:25 reissued A4 replaces=A3
    09:30 finished 1 ticket=A1
    09:31 called A2 desk=1
    09:33 returned 1 ticket=A2
    09:40 left A4
    09:50 called A2 desk=1
    09:52 no_show 1 ticket=A2
    17:00 left A2
    """
  lines = """
    Date        Visit  Language  Services  Arrived  Ended  Outcome   Waited  Overtakers
    2027-01-07  A1     English   food      09:00    09:30  finished      21           0
    2027-01-07  A2     English   food      09:01    09:52  no show       51           0
    2027-01-07  A3/A4  English   food      09:02    09:40  left          38           0
    """
  expect_table("visits", story, lines)
}

test "clearing a no-show's ticket adds nothing to their wait" with scenarios {
  story = """
    09:00 opened 1 service=housing
    09:00 on Amal language=Somali
    09:00 issued A1 service=housing
    09:05 issued A2 service=housing
    09:06 issued A3 service=housing language=Somali
    09:10 called A1 desk=1
    09:12 no_show 1 ticket=A1
    09:12 called A2 desk=1
    09:13 started 1 ticket=A2
    09:45 finished 1 ticket=A2
    09:45 called A3 desk=1
    09:45 assigned Amal ticket=A3
    09:46 started 1 ticket=A3
    10:00 finished 1 ticket=A3
    10:00 released Amal
    17:00 left A1
    """
  lines = """
    Language  Visits  Mean  Median  Longest  Extra  Compared  Clerk  Interpreter  Both  Neither  Overtaken  Early calls  Unfinished
    English        2  10.0    10.0       12    0.0         2      2            0     0       18          0            0           1
    Somali         1  40.0    40.0       40   30.0         1     35            0     0        5          0            0           0
    """
  expect_table("languages", story, lines)
}

test "calling a no-show again only keeps the desk busy" with scenarios {
  story = """
    09:00 opened 1 service=food
    09:00 issued A1 service=food
    09:01 called A1 desk=1
    09:03 no_show 1 ticket=A1
    09:10 issued A2 service=food
    09:12 called A1 desk=1
    09:15 no_show 1 ticket=A1
    09:16 called A1 desk=1
    09:18 left A1
    09:20 called A2 desk=1
    09:21 started 1 ticket=A2
    09:30 finished 1 ticket=A2
    """
  lines = """
    Date        Visit  Language  Service  From   To     Minutes  Where   Missing  Overtaken by
    2027-01-07  A1     English   food     09:00  09:01        1  queue   neither
    2027-01-07  A1     English   food     09:01  09:03        2  desk 1  neither
    2027-01-07  A2     English   food     09:10  09:12        2  queue   neither
    2027-01-07  A2     English   food     09:12  09:15        3  queue   clerk
    2027-01-07  A2     English   food     09:15  09:16        1  queue   neither
    2027-01-07  A2     English   food     09:16  09:18        2  queue   clerk
    2027-01-07  A2     English   food     09:18  09:20        2  queue   neither
    2027-01-07  A2     English   food     09:20  09:21        1  desk 1  neither
    """
  expect_table("stretches", story, lines)
}

test "a reissue shows that a no-show has turned up, even while they're called" {
  ending = each("left A2", "no_show 1 ticket=A2")
  story = "{missed_call}\n09:30 called A1 desk=1\n09:32 reissued A2 replaces=A1\n09:40 {ending}"
  expect outline(story) == ["A1/A2 09:00 40"]
}

test "a no-show whom a desk deals with has turned up, even if a row is missing" {
  (rest, warning) = each(
    (
      "09:30 returned 1 ticket=A1\n09:40 left A1",
      "A1 isn't at desk 1, but is sent back to the queue all the same",
    ),
    (
      "09:30 referred 1 ticket=A1 service=food\n09:40 left A1",
      "A1 isn't at desk 1, but is referred all the same",
    ),
    (
      "09:40 called A1 desk=1\n09:50 finished 1 ticket=A1",
      "A1 was never started, so it's taken to have started when it was called",
    ),
  )
  expect outline("{missed_call}\n{rest}") == ["A1 09:00 40", "desks.csv:5: {warning}"]
}

test "a call to a no-show that has no ending gets a warning, and adds nothing to their wait" {
  let_go = "desk 1 still has A1, which is taken as a no-show"
  (rest, warning) = each(
    ("09:30 closed 1", "desks.csv:5: {let_go}"),
    ("09:30 issued A1 service=food\n09:31 left A1", "tickets.csv:5: {let_go}"),
    (
      "09:30 closed 2",
      "tickets.csv:2: A1's last call has no ending, so its desk is counted as busy until 09:30",
    ),
  )
  lines = outline("{missed_call}\n09:20 called A1 desk=1\n{rest}")
  expect lines[0] == "A1 09:00 12"
  expect lines.filter(line => line.contains(".csv")) == [warning]
}

test "a call that isn't answered doesn't bring back someone who had left or finished" {
  (ending, outcome) = each(
    ("09:10 left A1", "left"),
    ("09:10 started 2 ticket=A1\n09:10 finished 2 ticket=A1", "finished"),
  )
  unanswered = each(
    "11:02 no_show 1 ticket=A1",
    "11:01 called A1 desk=2\n11:02 no_show 2 ticket=A1",
    "11:02 closed 1",
    "11:02 left A1",
    "17:00 closed 2",
    "11:01 called A1 desk=1\n11:02 called A1 desk=2\n17:00 closed 1",
    "11:01 called A1 desk=2\n11:02 issued A1 service=food",
    "11:01 issued A2 service=food\n11:02 reissued A1 replaces=A2",
  )
  story = "09:00 issued A1 service=food\n{ending}\n11:00 called A1 desk=1\n{unanswered}"
  expect outline(story).first() == "A1 09:00 10"
  visit = day_of(story).visits[0]
  expect visit.place() is :ended(ended) and ended.text == outcome
  expect clock(visit.steps.last_changed()) == "09:10"
  expect outline(story).count(line => line.contains("the call is left out"))
    == story.count(" called ")
}

test "a call with no ending doesn't bring back someone who had gone" with scenarios {
  story = """
    08:00 opened 1
    08:00 opened 2
    08:00 opened 3
    09:00 issued A1 service=food
    09:00 issued A2 service=food
    09:05 called A2 desk=2
    09:06 started 2 ticket=A2
    09:10 left A1
    09:20 finished 2 ticket=A2
    09:30 called A1 desk=1
    09:40 called A2 desk=2
    17:00 closed 3
    """
  lines = """
    Date        Visit  Language  Services  Arrived  Ended  Outcome   Waited  Overtakers
    2027-01-07  A1     English   food      09:00    09:10  left          10           0
    2027-01-07  A2     English   food      09:00    09:20  finished       6           0
    """
  warnings = """
    tickets.csv:7: A2 had ended, so its wait for this call isn't counted
    tickets.csv:2: A1's last call has no ending, so its desk is counted as busy until 17:00
    tickets.csv:6: A1 had gone and didn't answer, so the call is left out of its visit
    tickets.csv:3: A2's last call has no ending, so its desk is counted as busy until 17:00
    tickets.csv:7: A2 had gone and didn't answer, so the call is left out of its visit
    """
  expect_table("visits", story, lines, warnings)
}

test "a call to someone who left keeps its desk busy until the day ends or the number is reused" {
  last = each("11:30 closed 2", "11:30 issued A1 service=food")
  day = day_of("""
    08:00 opened 1
    08:00 opened 2 service=housing
    09:00 issued A1 service=food
    09:10 left A1
    11:00 called A1 desk=1
    {last}
    """)
  expect day.desks.has_free("food", 10 * 60 + 59) and day.desks.has_free("food", 11 * 60 + 30)
  expect not day.desks.has_free("food", 11 * 60 + each(0, 29))
}

test "only the calls since a visitor last went are left out, and each gets a warning" {
  story = """
    09:00 issued A1 service=food
    09:05 left A1
    09:10 called A1 desk=1
    09:11 started 1 ticket=A1
    09:20 called A1 desk=2
    09:21 called A1 desk=2
    09:22 closed 2
    """
  expect outline(story) == [
    "A1 09:00 11",
    "tickets.csv:5: desk 1 still has A1, which is taken to have finished now",
    "tickets.csv:5: A1 had gone and didn't answer, so the call is left out of its visit",
    "tickets.csv:6: A1 had gone and didn't answer, so the call is left out of its visit",
    "desks.csv:5: desk 2 still has A1, which had already gone",
  ]
}

test "a reissue shows that someone who had left is back, even while they're called" with scenarios {
  story = """
    09:00 opened 1 service=food
    09:00 issued A1 service=food
    09:10 left A1
    09:30 called A1 desk=1
    09:32 reissued A2 replaces=A1
    09:40 left A2
    """
  lines = """
    Date        Visit  Language  Services  Arrived  Ended  Outcome  Waited  Overtakers
    2027-01-07  A1/A2  English   food      09:00    09:40  left         40           0
    """
  expect_table("visits", story, lines)
}

test "someone whose visit was cut off hasn't gone, so a call has them waiting again" {
  story = """
    09:00 issued A1 service=housing
    09:01 reissued A2 replaces=A1
    09:10 issued A2 service=housing
    09:20 called A1 desk=1
    09:25 no_show 1 ticket=A1
    09:30 left A2
    """
  expect outline(story) == [
    "A1/A2 09:00 15",
    "A2 09:10 20",
    "tickets.csv:4: ticket A2 is still in use, so its earlier visit is counted until now",
    "tickets.csv:5: A1/A2 had ended, so its wait for this call isn't counted",
  ]
}

test "the gap before someone comes back is waiting if they had left, but not if they had finished"
    with scenarios {
  story = """
    09:00 opened 1
    09:00 issued A1 service=food
    09:10 left A1
    09:20 called A1 desk=1
    09:22 started 1 ticket=A1
    09:30 finished 1 ticket=A1
    09:40 reissued B1 replaces=A1 service=housing
    09:45 started 1 ticket=B1
    09:50 finished 1 ticket=B1
    """
  lines = """
    Date        Visit  Language  Service  From   To     Minutes  Where   Missing  Overtaken by
    2027-01-07  A1/B1  English   food     09:00  09:20       20  queue   neither
    2027-01-07  A1/B1  English   food     09:20  09:22        2  desk 1  neither
    2027-01-07  A1/B1  English   housing  09:40  09:45        5  queue   neither
    """
  expect_table("stretches", story, lines)
}
