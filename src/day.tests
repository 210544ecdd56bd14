import ./stories { day_of, outline }
import ./timeline { clock }

test "referrals and a chain of reissues make one visit" {
  story = """
    09:00 issued A1 service=housing
    09:10 called A1 desk=1
    09:11 called A1 desk=1
    09:12 no_show 1 ticket=A1
    09:20 reissued A7 replaces=A1
    09:25 reissued A8 replaces=A7
    09:30 called A8 desk=1
    09:31 started 1 ticket=A8
    09:40 referred 1 ticket=A1 service=food
    09:45 started 2 ticket=A8
    09:50 finished 2 ticket=A8
    09:55 left A8
    """
  expect outline(story) == ["A1/A7/A8 09:00 36"]
  expect day_of(story).visits[0].place() == :gone(:finished)
}

test "a reissue can correct the language, and the office's own needs no interpreter" {
  story = """
    09:00 issued A1 service=housing language=ENGLISH
    09:00 issued A2 service=housing
    09:00 issued A3 service=housing language=Somali
    09:00 issued A4 service=housing language=Somali
    09:05 reissued B2 replaces=A2 language=Arabic
    09:05 reissued B3 replaces=A3
    09:05 reissued B4 replaces=A4 language=English
    """
  expect day_of(story).visits.map(visit => "{visit.language else "-"}")
    == ["-", "Arabic", "Somali", "-"]
}

test "a ticket's number can be used again" {
  story = """
    09:00 issued A1 service=housing
    09:00 issued A1 service=housing
    09:05 left A1
    10:00 issued A1 service=housing
    10:07 issued A1 service=housing
    10:09 left A1
    """
  expect outline(story) == [
    "A1 09:00 5",
    "A1 10:00 7",
    "A1 10:07 2",
    "tickets.csv:3: ticket A1 was just issued, so the row is skipped",
    "tickets.csv:6: ticket A1 is still in use, so its earlier visit is counted until now",
  ]
}

test "a visitor who gets their first number back no longer needs their second" {
  story = """
    09:00 issued A1 service=housing
    09:01 reissued A2 replaces=A1
    09:02 reissued A1 replaces=A2
    09:10 issued A2 service=housing
    09:15 left A2
    09:30 issued A1 service=housing
    09:31 left A1
    """
  expect outline(story) == [
    "A1/A2 09:00 30",
    "A2 09:10 5",
    "A1 09:30 1",
    "tickets.csv:7: ticket A1 is still in use, so its earlier visit is counted until now",
  ]
}

test "someone whose visit was cut off hasn't gone, so a call has them waiting again" {
  story = """
    09:00 issued A1 service=housing
    09:01 reissued A2 replaces=A1
    09:10 issued A2 service=housing
    09:20 called A1 desk=1
    09:25 no_show 1 ticket=A1
    09:30 left A2
    """
  expect outline(story) == [
    "A1/A2 09:00 15",
    "A2 09:10 20",
    "tickets.csv:4: ticket A2 is still in use, so its earlier visit is counted until now",
    "tickets.csv:5: A1/A2 had ended, so its wait for this call isn't counted",
  ]
}

test "rows about unknown tickets get warnings, and so does a visit with no ending" {
  story = """
    09:00 called X1 desk=1
    09:01 started 1 ticket=X1
    09:02 left X1
    09:03 reissued A1 replaces=X1
    09:04 reissued A2 replaces=X1 service=food
    09:30 closed 1
    """
  expect outline(story) == [
    "A2 09:04 26",
    "tickets.csv:2: ticket X1 hasn't been issued that day, so the row is skipped",
    "desks.csv:4: ticket X1 hasn't been issued that day, so the row is skipped",
    "tickets.csv:3: ticket X1 hasn't been issued that day, so the row is skipped",
    "tickets.csv:4: ticket X1 hasn't been issued that day, so the row is skipped",
    "tickets.csv:5: ticket X1 hasn't been issued that day, so A2 is a new visit",
    "tickets.csv:5: A2 has no ending, so it's counted until 09:30",
  ]
}

test "a reissue that's skipped isn't also called a new visit" {
  story = "09:00 issued A1 service=food\n09:00 reissued A1 replaces=X1 service=food\n09:05 left A1"
  expect outline(story)
    == ["A1 09:00 5", "tickets.csv:3: ticket X1 hasn't been issued that day, so the row is skipped"]
}

test "gaps in the desk log are filled, each with a warning" {
  story = """
    09:00 issued A1 service=housing
    09:00 issued A2 service=housing
    09:05 started 1 ticket=A1
    09:10 called A2 desk=1
    09:11 referred 1 ticket=A1 service=food
    09:12 finished 2 ticket=A2
    09:15 finished 1 ticket=A2
    09:20 called A1 desk=3
    09:22 closed 3
    09:30 called A2 desk=2
    09:31 left A2
    """
  expect outline(story) == [
    "A1 09:00 16",
    "A2 09:00 10",
    "tickets.csv:4: desk 1 still has A1, which is taken to have finished now",
    "desks.csv:5: A1 isn't at desk 1, but is referred all the same",
    "desks.csv:6: A2 isn't waiting at desk 2, so the row is skipped",
    "desks.csv:7: A2 was never started, so it's taken to have started when it was called",
    "tickets.csv:5: desk 3 isn't open, so it's never counted as free",
    "desks.csv:8: desk 3 still has A1, which is taken as a no-show",
    "tickets.csv:6: A2 had ended, so its wait for this call isn't counted",
    "tickets.csv:6: A2 had gone and didn't answer, so the call is left out of its visit",
    "tickets.csv:7: A2 had already gone, so the row is skipped",
  ]
}

test "a second start, a second leaving and the closing of a closed desk get warnings" {
  story = """
    09:00 issued A1 service=housing
    09:05 started 1 ticket=A1
    09:20 started 1 ticket=A1
    09:25 left A1
    09:40 left A1
    09:45 closed 3
    """
  expect outline(story) == [
    "A1 09:00 5",
    "desks.csv:5: A1 has already started at desk 1, so the row is skipped",
    "tickets.csv:4: A1 has already left, so the row is skipped",
    "desks.csv:6: desk 3 isn't open, so the row is skipped",
  ]
}

const missed_call = """
  09:00 issued A1 service=housing
  09:10 called A1 desk=1
  09:12 no_show 1 ticket=A1
  """

test "a no-show has waited past their missed call only if they turn up" {
  in_vain = each(
    "09:12 left A1",
    "09:20 left A1\n09:30 left A1",
    "09:20 called A1 desk=1\n09:21 called A1 desk=2\n09:22 no_show 2 ticket=A1",
    "09:20 left A1\n09:25 called A1 desk=1\n09:27 no_show 1 ticket=A1",
    "09:20 left A1\n09:25 called A1 desk=1\n09:27 left A1\n09:30 left A1",
  )
  story = "{missed_call}\n{in_vain}"
  expect outline(story) == ["A1 09:00 12"]
  expect day_of(story).visits[0].steps.changes == day_of(missed_call).visits[0].steps.changes

  turns_up = each(
    "09:35 reissued A1 replaces=A1\n09:40 left A1",
    "09:40 started 1 ticket=A1\n09:45 finished 1 ticket=A1",
    "09:35 called A1 desk=1\n09:36 returned 1 ticket=A1\n09:40 left A1",
  )
  expect outline("{story}\n{turns_up}") == ["A1 09:00 40"]
}

test "a reissue shows that a no-show has turned up, even while they're called" {
  ending = each("left A2", "no_show 1 ticket=A2")
  story = "{missed_call}\n09:30 called A1 desk=1\n09:32 reissued A2 replaces=A1\n09:40 {ending}"
  expect outline(story) == ["A1/A2 09:00 40"]
}

test "a no-show whom a desk deals with has turned up, even if a row is missing" {
  (rest, warning) = each(
    (
      "09:30 returned 1 ticket=A1\n09:40 left A1",
      "A1 isn't at desk 1, but is sent back to the queue all the same",
    ),
    (
      "09:30 referred 1 ticket=A1 service=food\n09:40 left A1",
      "A1 isn't at desk 1, but is referred all the same",
    ),
    (
      "09:40 called A1 desk=1\n09:50 finished 1 ticket=A1",
      "A1 was never started, so it's taken to have started when it was called",
    ),
  )
  expect outline("{missed_call}\n{rest}") == ["A1 09:00 40", "desks.csv:5: {warning}"]
}

test "a call to a no-show that has no ending gets a warning, and adds nothing to their wait" {
  let_go = "desk 1 still has A1, which is taken as a no-show"
  (rest, warning) = each(
    ("09:30 closed 1", "desks.csv:5: {let_go}"),
    ("09:30 issued A1 service=food\n09:31 left A1", "tickets.csv:5: {let_go}"),
    (
      "09:30 closed 2",
      "tickets.csv:2: A1's last call has no ending, so its desk is counted as busy until 09:30",
    ),
  )
  lines = outline("{missed_call}\n09:20 called A1 desk=1\n{rest}")
  expect lines[0] == "A1 09:00 12"
  expect lines.filter(line => line.contains(".csv")) == [warning]
}

test "a visit with no ending is counted until the last row of any of the three logs" {
  story = """
    09:00 issued A1 service=housing
    09:00 issued A2 service=housing
    09:10 left A2
    09:15 opened 3
    09:20 on Amal language=Somali
    09:45 {each("issued A3 service=food\n09:45 left A3", "closed 3", "off Amal")}
    """
  expect outline(story).first() == "A1 09:00 45"
  expect outline(story).last() == "tickets.csv:2: A1 has no ending, so it's counted until 09:45"
}

test "a call that isn't answered doesn't bring back someone who had left or finished" {
  (ending, outcome) = each(
    ("09:10 left A1", "left"),
    ("09:10 started 2 ticket=A1\n09:10 finished 2 ticket=A1", "finished"),
  )
  unanswered = each(
    "11:02 no_show 1 ticket=A1",
    "11:01 called A1 desk=2\n11:02 no_show 2 ticket=A1",
    "11:02 closed 1",
    "11:02 left A1",
    "17:00 closed 2",
    "11:01 called A1 desk=1\n11:02 called A1 desk=2\n17:00 closed 1",
    "11:01 called A1 desk=2\n11:02 issued A1 service=food",
    "11:01 issued A2 service=food\n11:02 reissued A1 replaces=A2",
  )
  story = "09:00 issued A1 service=food\n{ending}\n11:00 called A1 desk=1\n{unanswered}"
  expect outline(story).first() == "A1 09:00 10"
  visit = day_of(story).visits[0]
  expect visit.place() is :gone(ended) and ended.text == outcome
  expect clock(visit.steps.last_changed()) == "09:10"
  expect outline(story).count(line => line.contains("the call is left out"))
    == story.count(" called ")
}

test "such a call keeps its desk busy until the day ends or the number is issued again" {
  last = each("11:30 closed 2", "11:30 issued A1 service=food")
  day = day_of("""
    08:00 opened 1
    08:00 opened 2 service=housing
    09:00 issued A1 service=food
    09:10 left A1
    11:00 called A1 desk=1
    {last}
    """)
  expect day.desks.has_free("food", 10 * 60 + 59) and day.desks.has_free("food", 11 * 60 + 30)
  expect not day.desks.has_free("food", 11 * 60 + each(0, 29))
}

test "only the calls since a visitor last went are left out, and each gets a warning" {
  story = """
    09:00 issued A1 service=food
    09:05 left A1
    09:10 called A1 desk=1
    09:11 started 1 ticket=A1
    09:20 called A1 desk=2
    09:21 called A1 desk=2
    09:22 closed 2
    """
  expect outline(story) == [
    "A1 09:00 11",
    "tickets.csv:5: desk 1 still has A1, which is taken to have finished now",
    "tickets.csv:5: A1 had gone and didn't answer, so the call is left out of its visit",
    "tickets.csv:6: A1 had gone and didn't answer, so the call is left out of its visit",
    "desks.csv:5: desk 2 still has A1, which had already gone",
  ]
}
