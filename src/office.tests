import server/scenarios
import ./commands { expect_table }
import ./stories { day_of, outline }

test "referrals and a chain of reissues make one visit" {
  story = """
    09:00 issued A1 service=housing
    09:10 called A1 desk=1
    09:11 called A1 desk=1
    09:12 no_show 1 ticket=A1
    09:20 reissued A7 replaces=A1
    09:25 reissued A8 replaces=A7
    09:30 called A8 desk=1
    09:31 started 1 ticket=A8
    09:40 referred 1 ticket=A1 service=food
    09:45 started 2 ticket=A8
    09:50 finished 2 ticket=A8
    09:55 left A8
    """
  expect outline(story) == ["A1/A7/A8 09:00 36"]
  expect day_of(story).visits[0].place() == :ended(:finished)
}

test "a reissue can correct the language, and the office's own needs no interpreter" {
  story = """
    09:00 issued A1 service=housing language=ENGLISH
    09:00 issued A2 service=housing
    09:00 issued A3 service=housing language=Somali
    09:00 issued A4 service=housing language=Somali
    09:05 reissued B2 replaces=A2 language=Arabic
    09:05 reissued B3 replaces=A3
    09:05 reissued B4 replaces=A4 language=English
    """
  expect day_of(story).visits.map(visit => "{visit.language else "-"}")
    == ["-", "Arabic", "Somali", "-"]
}

test "a ticket's number can be used again" {
  story = """
    09:00 issued A1 service=housing
    09:00 issued A1 service=housing
    09:05 left A1
    10:00 issued A1 service=housing
    10:07 issued A1 service=housing
    10:09 left A1
    """
  expect outline(story) == [
    "A1 09:00 5",
    "A1 10:00 7",
    "A1 10:07 2",
    "tickets.csv:3: ticket A1 was just issued, so the row is skipped",
    "tickets.csv:6: ticket A1 is still in use, so its earlier visit is counted until now",
  ]
}

test "a visitor who gets their first number back no longer needs their second" {
  story = """
    09:00 issued A1 service=housing
    09:01 reissued A2 replaces=A1
    09:02 reissued A1 replaces=A2
    09:10 issued A2 service=housing
    09:15 left A2
    09:30 issued A1 service=housing
    09:31 left A1
    """
  expect outline(story) == [
    "A1/A2 09:00 30",
    "A2 09:10 5",
    "A1 09:30 1",
    "tickets.csv:7: ticket A1 is still in use, so its earlier visit is counted until now",
  ]
}

test "rows about unknown tickets get warnings, and so does a visit with no ending" {
  story = """
    09:00 called X1 desk=1
    09:01 started 1 ticket=X1
    09:02 left X1
    09:03 reissued A1 replaces=X1
    09:04 reissued A2 replaces=X1 service=food
    09:30 closed 1
    """
  expect outline(story) == [
    "A2 09:04 26",
    "tickets.csv:2: ticket X1 hasn't been issued that day, so the row is skipped",
    "desks.csv:4: ticket X1 hasn't been issued that day, so the row is skipped",
    "tickets.csv:3: ticket X1 hasn't been issued that day, so the row is skipped",
    "tickets.csv:4: ticket X1 hasn't been issued that day, so the row is skipped",
    "tickets.csv:5: ticket X1 hasn't been issued that day, so A2 is a new visit",
    "tickets.csv:5: A2 has no ending, so it's counted until 09:30",
  ]
}

test "a reissue that's skipped isn't also called a new visit" {
  story = "09:00 issued A1 service=food\n09:00 reissued A1 replaces=X1 service=food\n09:05 left A1"
  expect outline(story)
    == ["A1 09:00 5", "tickets.csv:3: ticket X1 hasn't been issued that day, so the row is skipped"]
}

test "gaps in the desk log are filled, each with a warning" {
  story = """
    09:00 issued A1 service=housing
    09:00 issued A2 service=housing
    09:05 started 1 ticket=A1
    09:10 called A2 desk=1
    09:11 referred 1 ticket=A1 service=food
    09:12 finished 2 ticket=A2
    09:15 finished 1 ticket=A2
    09:20 called A1 desk=3
    09:22 closed 3
    09:30 called A2 desk=2
    09:31 left A2
    """
  expect outline(story) == [
    "A1 09:00 16",
    "A2 09:00 10",
    "tickets.csv:4: desk 1 still has A1, which is taken to have finished now",
    "desks.csv:5: A1 isn't at desk 1, but is referred all the same",
    "desks.csv:6: A2 isn't waiting at desk 2, so the row is skipped",
    "desks.csv:7: A2 was never started, so it's taken to have started when it was called",
    "tickets.csv:5: desk 3 isn't open, so it's never counted as free",
    "desks.csv:8: desk 3 still has A1, which is taken as a no-show",
    "tickets.csv:6: A2 had ended, so its wait for this call isn't counted",
    "tickets.csv:6: A2 had gone and didn't answer, so the call is left out of its visit",
    "tickets.csv:7: A2 had already gone, so the row is skipped",
  ]
}

test "a second start, a second leaving and the closing of a closed desk get warnings" {
  story = """
    09:00 issued A1 service=housing
    09:05 started 1 ticket=A1
    09:20 started 1 ticket=A1
    09:25 left A1
    09:40 left A1
    09:45 closed 3
    """
  expect outline(story) == [
    "A1 09:00 5",
    "desks.csv:5: A1 has already started at desk 1, so the row is skipped",
    "tickets.csv:4: A1 has already left, so the row is skipped",
    "desks.csv:6: desk 3 isn't open, so the row is skipped",
  ]
}

test "a visit with no ending is counted until the last row of any of the three logs" {
  story = """
    09:00 issued A1 service=housing
    09:00 issued A2 service=housing
    09:10 left A2
    09:15 opened 3
    09:20 on Amal language=Somali
    09:45 {each("issued A3 service=food\n09:45 left A3", "closed 3", "off Amal")}
    """
  expect outline(story).first() == "A1 09:00 45"
  expect outline(story).last() == "tickets.csv:2: A1 has no ending, so it's counted until 09:45"
}

test "a desk that moves on has finished a visitor who had started, and missed one who hadn't"
    with scenarios {
  story = """
    09:00 opened 1
    09:00 issued A1 service=food
    09:01 issued A2 service=food
    09:02 issued A3 service=food
    09:03 called A1 desk=1
    09:04 started 1 ticket=A1
    09:10 called A2 desk=1
    09:20 finished 1 ticket=A2
    09:21 called A3 desk=1
    09:25 closed 1
    """
  lines = """
    Date        Visit  Language  Services  Arrived  Ended  Outcome   Waited  Overtakers
    2027-01-07  A1     English   food      09:00    09:10  finished       4           0
    2027-01-07  A2     English   food      09:01    09:20  finished       9           0
    2027-01-07  A3     English   food      09:02    09:25  no show       23           0
    """
  warnings = """
    tickets.csv:6: desk 1 still has A1, which is taken to have finished now
    desks.csv:4: A2 was never started, so it's taken to have started when it was called
    desks.csv:5: desk 1 still has A3, which is taken as a no-show
    """
  expect_table("visits", story, lines, warnings)
}

test "a visit with no ending is counted until its number is issued again, or the day ends"
    with scenarios {
  story = """
    09:00 opened 1
    09:00 issued A1 service=food
    09:20 issued A1 service=housing
    10:00 closed 1
    """
  lines = """
    Date        Visit  Language  Services  Arrived  Ended  Outcome  Waited  Overtakers
    2027-01-07  A1     English   food      09:00    09:20  unknown      20           0
    2027-01-07  A1     English   housing   09:20    10:00  unknown      40           0
    """
  warnings = """
    tickets.csv:3: ticket A1 is still in use, so its earlier visit is counted until now
    tickets.csv:3: A1 has no ending, so it's counted until 10:00
    """
  expect_table("visits", story, lines, warnings)
}
