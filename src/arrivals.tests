import random
import server/scenarios { CommandResult, run_command, write_file }
import ./commands { expect_table, ticket_log, with_example, with_story }
import ./model { Pace, random_story }
import ./stories { AnyRow, outline, with_rough_seconds }
import ./waiting

// Two visitors, with these `arrived` cells.
fn two_arrivals(first: Str, second: Str) -> Text {
  """
    09:00 opened 1 service=housing
    09:00 on Amal language=Somali
    09:02 issued A1 service=housing arrived={first}
    09:03 called A1 desk=1
    09:04 started 1 ticket=A1
    09:10 issued A2 service=housing language=Somali arrived={second}
    09:14 finished 1 ticket=A1
    09:15 called A2 desk=1
    09:15 assigned Amal ticket=A2
    09:16 started 1 ticket=A2
    09:30 finished 1 ticket=A2
    09:30 released Amal
    09:31 closed 1
    09:31 off Amal
    """
}

test "visits shows the arrived time, and turns go by it" with scenarios {
  lines = """
    Date        Visit  Language  Services  Arrived  Ended  Outcome   Waited  Overtakers
    2027-01-07  A1     English   housing   09:02    09:14  finished       2           0
    2027-01-07  A2     Somali    housing   08:45    09:30  finished      31           1
    """
  expect_table("visits", two_arrivals("", "2027-01-07T08:45"), lines)
}

test "the minutes before a ticket are labeled, even before the day's first row" with scenarios {
  lines = """
    Date        Visit  Language  Service  From   To     Minutes  Where   Missing  Overtaken by
    2027-01-07  A1     English   housing  09:02  09:03        1  queue   neither
    2027-01-07  A1     English   housing  09:03  09:04        1  desk 1  neither
    2027-01-07  A2     Somali    housing  08:45  09:00       15  queue   both
    2027-01-07  A2     Somali    housing  09:00  09:03        3  queue   neither
    2027-01-07  A2     Somali    housing  09:03  09:14       11  queue   clerk    A1 at 09:04
    2027-01-07  A2     Somali    housing  09:14  09:15        1  queue   neither
    2027-01-07  A2     Somali    housing  09:15  09:16        1  desk 1  neither
    """
  expect_table("stretches", two_arrivals("", "2027-01-07T08:45"), lines)
}

test "languages counts the minutes before a ticket" with scenarios {
  lines = """
    Language  Visits  Mean  Median  Longest  Extra  Compared  Clerk  Interpreter  Both  Neither  Overtaken  Early calls  Unfinished
    English        1  24.0    24.0       24    0.0         1     20            0     0        4          0            0           0
    Somali         1  31.0    31.0       31    7.0         1     11            0    15        5          0            0           0
    """
  expect_table("languages", two_arrivals("2027-01-07T08:40", "2027-01-07T08:45"), lines)
}

test "staffing counts the minutes before a ticket" with scenarios {
  lines = """
    Language  When   Days  Visits  Uncovered  Held  Busy  Clerk ready  Peak  Early calls  On duty  Idle
    Somali    08:00     1       1         15     0     0            0     1            0        0     0
    Somali    09:00     0       0          0     0     0            0     0            0       31    16
    """
  expect_table("staffing", two_arrivals("", "2027-01-07T08:45"), lines)
}

test "an arrived column that's all blank changes no answer" with scenarios {
  command = each("languages", "early-calls", "visits", "stretches", "staffing")
  with_example(() => {
    without = run_command("{command} logs")
    write_file(
      "logs/tickets.csv",
      ticket_log.replace("\n", ",\n").replace("replaces,", "replaces,arrived"),
    )
    expect run_command("{command} logs") == without
  })
}

test "an arrival after its row or on another date is taken as blank" with scenarios {
  (cell, problem) =
    each(("2027-01-07T09:11", "later than the row's own"), ("2027-01-06T08:45", "on another date"))
  lines = """
    Date        Visit  Language  Services  Arrived  Ended  Outcome   Waited  Overtakers
    2027-01-07  A1     English   housing   09:02    09:14  finished       2           0
    2027-01-07  A2     Somali    housing   09:10    09:30  finished       6           0
    """
  warning = "tickets.csv:4: the arrived time is {problem}, so the cell is taken as blank"
  expect_table("visits", two_arrivals("", cell), lines, warning)
}

test "an arrival that can't be read gives exit code 2, on any date" with scenarios {
  problem = "the arrived time is \"08:45\", but should be like 2027-01-07 09:05"
  with_story(two_arrivals("", "08:45"), () => {
    expect run_command("visits logs {each("", "--from 2027-01-08")}")
      == CommandResult { exit_code: 2, stderr: "waits: tickets.csv:4: {problem}\n" }
  })
}

test "the warning about an arrival goes with the date of its row" with scenarios {
  story = """
    2027-01-04
    09:00 issued A1 service=food
    09:05 left A1
    2027-01-05
    09:00 issued A1 service=food arrived=2027-01-04T08:45
    09:05 left A1
    """
  with_story(story, () => {
    expect run_command("visits logs --to 2027-01-04").exit_code == 0
    expect run_command("visits logs --from 2027-01-05").exit_code == 1
  })
}

test "a reissue keeps the visit's arrival, with a warning if its own cell differs" {
  first =
    each("08:45 issued A1 service=food", "09:00 issued A1 service=food arrived=2027-01-07T08:45")
  kept = "a reissue keeps its visit's arrival at 08:45"
  (cell, problem) = each(
    ("", ""),
    ("2027-01-07T08:45:30", ""),
    ("2027-01-07T08:30", kept),
    ("2027-01-07T09:10", kept),
    ("2027-01-07T09:11", "the arrived time is later than the row's own"),
    ("2027-01-06T08:45", "the arrived time is on another date"),
  )
  var lines: List<Text> = ["A1/A2 08:45 35"]
  if problem != "" {
    lines.push("tickets.csv:3: {problem}, so the cell is taken as blank")
  }

  expect outline("{first}\n09:10 reissued A2 replaces=A1 arrived={cell}\n09:20 left A2") == lines
}

test "a reissue's earlier arrived cell doesn't lengthen the wait" with scenarios {
  story = """
    09:00 issued A1 service=food arrived=2027-01-07T08:50
    09:10 reissued B1 replaces=A1 arrived=2027-01-07T08:30
    09:20 left B1
    """
  lines = """
    Date        Visit  Language  Services  Arrived  Ended  Outcome  Waited  Overtakers
    2027-01-07  A1/B1  English   food      08:50    09:20  left         30           0
    """
  warnings = """
    tickets.csv:3: a reissue keeps its visit's arrival at 08:50, so the cell is taken as blank
    """
  expect_table("visits", story, lines, warnings)
}

test "a reissue that becomes a new visit has its own arrival" {
  story = "09:00 reissued A1 replaces=X1 service=food arrived=2027-01-07T08:45\n09:05 left A1"
  expect outline(story)
    == ["A1 08:45 20", "tickets.csv:2: ticket X1 hasn't been issued that day, so A1 is a new visit"]
}

test "a number is a visitor's only from its row's own time" with scenarios {
  story = """
    09:00:01 opened 1 service=food
    09:01:10 issued F1 service=food arrived=2027-01-07T09:01:50
    09:05:10 called F1 desk=1 arrived=2027-01-07T08:00
    09:06:10 started 1 ticket=F1
    09:12:10 finished 1 ticket=F1
    09:20:10 issued F1 service=food arrived=2027-01-07T09:01:05
    09:25:10 left F1 arrived=soon
    09:30:10 closed 1
    """
  lines = """
    Date        Visit  Language  Services  Arrived  Ended  Outcome   Waited  Overtakers
    2027-01-07  F1     English   food      09:01    09:12  finished       5           0
    2027-01-07  F1     English   food      09:01    09:25  left          24           0
    """
  expect_table("visits", story, lines)
}

test "a row from before a ticket was handed out isn't about its visitor" {
  story = """
    08:50 called A1 desk=1
    08:50 assigned Amal ticket=A1
    09:00 issued A1 service=food language=Somali arrived=2027-01-07T00:00
    09:05 left A1
    """
  expect outline(story) == [
    "A1 00:00 545",
    "tickets.csv:2: ticket A1 hasn't been issued that day, so the row is skipped",
    "interpreters.csv:2: ticket A1 hasn't been issued that day, so the row is skipped",
  ]
}

test "a number that's issued twice in a minute is a repeat, whenever its visitor arrived" {
  story = """
    09:00 issued A1 service=food arrived=2027-01-07T08:45
    09:00 issued A1 service=food arrived={each("", "2027-01-07T08:45", "2027-01-07T08:30")}
    09:05 left A1
    """
  expect outline(story)
    == ["A1 08:45 20", "tickets.csv:3: ticket A1 was just issued, so the row is skipped"]
}

// Fills in the `arrived` cells of some tickets, rightly or wrongly, and compares everyone else.
fn expect_others_unchanged(story: Str, edit rng: random.Rng) {
  var is_filled = Map<Text, Bool>(), lines = List<Text>()
  for line in story.lines() {
    subject = line.words().list()[2]
    if not is_filled.get_or_insert(subject, rng.below(2) == 0) {
      lines.push(line)
      continue
    }

    date = if rng.below(8) == 0 { "2027-01-06" } else { "2027-01-07" }
    lines.push("{line.cut_text(" arrived=").0} arrived={date}T{clock(500 + rng.below(100))}")
  }

  (before, after) = (stories.day_of(story), stories.day_of(lines.join("\n")))
  expect after.visits.map(visit => visit.name()) == before.visits.map(visit => visit.name())
  expect after.desks == before.desks and after.interpreters == before.interpreters
  for id, visit in before.visits {
    // Even the visitor's own cell changes only where their first step begins.
    expect after.visits[id].steps.changes[1..] == visit.steps.changes[1..]
    if not is_filled[visit.tickets[0]] {
      expect waiting.stretches(after, id) == waiting.stretches(before, id)
    }
  }
}

test "an arrived cell changes nobody else's waiting" (seed: u32, pace: Pace) {
  set_time_limit(120s)
  var rng = random.new(seed)
  story = with_rough_seconds(random_story(edit rng, pace), edit rng)
  expect_others_unchanged(story, edit rng)
}

test "an arrived cell changes nobody else's waiting in logs that contradict themselves" (
  seed: u32,
  rows: List<AnyRow>,
) {
  var rng = random.new(seed)
  expect_others_unchanged(stories.story_of(rows), edit rng)
}
