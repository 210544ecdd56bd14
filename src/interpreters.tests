import random
import server/scenarios
import ./commands { expect_table }
import ./stories { day_of }

const visitors = """
  09:00 issued A1 service=housing language=Somali
  09:00 issued A2 service=housing language=Arabic
  09:00 issued A3 service=housing
  09:30 left A1
  09:30 left A2
  09:30 left A3
  """

const nine = 9 * 60

test "an assignment lasts until a release, another assignment or the end of the shift" {
  story = """
    09:00 on Amal language=Somali;Arabic
    09:02 assigned Amal ticket=A1
    09:04 assigned Amal ticket=A2
    09:06 released Amal
    09:08 assigned Amal ticket=A1
    09:10 off Amal
    """
  day = day_of("{visitors}\n{story}")
  minute = each(0..12)
  expect day.interpreters.has_free("Somali", nine + minute) == (minute is 0 | 1 | 6 | 7)
  expect day.interpreters.is_with(0, "Somali", nine + minute) == (minute is 2 | 3 | 8 | 9)
  expect day.interpreters.is_with(1, "Arabic", nine + minute) == (minute is 4 | 5)
  expect day.warnings.is_empty()
}

test "an interpreter who's called in for one visitor is never free for others" {
  day = day_of("{visitors}\n09:05 assigned Phone ticket=A1\n09:10 released Phone")
  expect day.interpreters.is_with(0, "Somali", nine + 5)
  expect not day.interpreters.has_free("Somali", nine + each(0..12))
  expect day.warnings.is_empty()
}

test "doubtful assignments get warnings" {
  story = """
    09:00 on Lucia language=Spanish
    09:01 released Lucia
    09:02 assigned Lucia ticket=X1
    09:03 assigned Lucia ticket=A3
    09:04 assigned Lucia ticket=A1
    09:05 assigned Phone ticket=A2
    11:00 off Lucia
    """
  day = day_of("{visitors}\n{story}")
  expect not day.interpreters.is_with(0, "Somali", nine + 4)
  expect day.warnings.map(warning => warning.describe()) == [
    "interpreters.csv:3: Lucia isn't assigned, so the row is skipped",
    "interpreters.csv:4: ticket X1 hasn't been issued that day, so the row is skipped",
    "interpreters.csv:5: A3 is counted as needing no interpreter, as its ticket says",
    "interpreters.csv:6: Lucia doesn't speak Somali, so isn't counted as A1's interpreter",
    "interpreters.csv:8: Lucia was never released from A1, and is counted as busy until now",
    "interpreters.csv:7: Phone was never released from A2, and is counted as busy for the rest of the day",
  ]
}

test "going off duty without having come on gets a warning, unless it ends an assignment" {
  story = """
    09:05 assigned Amal ticket=A1
    09:05 assigned Phone ticket=A2
    09:10 released Amal
    09:10 off Phone
    09:20 off Amal
    """
  expect day_of("{visitors}\n{story}").warnings.map(warning => warning.describe())
    == ["interpreters.csv:6: Amal isn't on duty, so the row is skipped"]
}

test "an assignment to a visit that's over gets a warning" {
  (at, is_over) = each(("09:30", false), ("09:31", true))
  day = day_of("{visitors}\n{at} assigned Phone ticket=A1\n09:50 released Phone")
  warning = "interpreters.csv:2: A1 had ended at 09:30, but Phone is counted as busy all the same"
  expect day.warnings.map(problem => problem.describe()) == if is_over { [warning] } else { [] }
}

const called_twice = """
  09:00 opened 1
  09:00 on Amal language=Somali
  09:00 issued A1 service=housing language=Somali
  09:10 called A1 desk=1
  09:12 no_show 1 ticket=A1
  09:14 called A1 desk=1
  09:16 no_show 1 ticket=A1
  17:00 left A1
  """

fn messages(story: Str) -> List<Text> { day_of(story).warnings.map(warning => warning.message) }

test "an assignment to a no-show who never turns up gets a warning" {
  expect messages("{called_twice}\n09:14 assigned Amal ticket=A1\n09:16 released Amal")
    == ["A1 had ended at 09:12, but Amal is counted as busy all the same"]
}

test "an interpreter can stay for as long as a no-show is being called" {
  held = "{called_twice}\n09:10 assigned Amal ticket=A1"
  expect messages("{held}\n{each("09:13", "09:16")} off Amal").is_empty()
  expect messages("{held}\n09:17 off Amal")
    == ["Amal was never released from A1, and is counted as busy until now"]
}

const with_first = """
  09:00 on Amal language=Somali;Arabic
  09:00 issued A4 service=housing language=Somali
  09:01 reissued B1 replaces=A1
  09:02 assigned Amal ticket=A1
  09:30 left A4
  09:30 off Amal
  """

test "a release that ends a handover changes nothing, whatever else its minute holds" {
  (between, is_free) =
    each(("", false), ("09:05 assigned Amal ticket=A4\n", false), ("09:05 released Amal\n", true))
  release = "09:05 released Amal ticket={each("A1", "b1")}"
  day = day_of("{visitors}\n{with_first}\n09:05 assigned Amal ticket=A2\n{between}{release}")
  expect day.interpreters.has_free("Somali", nine + 5) == is_free
  expect day.warnings.is_empty()
}

test "a release from someone else that ends no handover is skipped with a warning" {
  (before, ticket) = each(
    ("09:04 assigned Amal ticket=A2", "A1"),
    ("09:05 assigned Amal ticket=A2", "X1"),
    ("09:05 released Amal\n09:05 assigned Amal ticket=A2", "A1"),
    ("09:04 assigned Phone ticket=A2\n09:05 assigned Phone ticket=A4\n09:06 off Phone", "A2"),
    ("09:06 reissued C1 replaces=B1", "C1"),
  )
  day = day_of("{visitors}\n{with_first}\n{before}\n09:05 released Amal ticket={ticket}")
  expect not day.interpreters.has_free("Somali", nine + 5)
  expect day.warnings.map(warning => warning.message)
    == ["Amal isn't assigned to {ticket}, so the row is skipped"]
}

test "a release can name a number that has since gone to someone else" {
  story = "09:04 issued A1 service=food\n09:05 released Amal ticket=A1\n09:06 left A1"
  day = day_of("{visitors.replace("left A1", "left B1")}\n{with_first}\n{story}")
  expect day.interpreters.has_free("Somali", nine + 5)
  expect day.warnings.is_empty()
}

test "a release has to name its own visitor, by any of their numbers" with scenarios {
  story = """
    08:00 opened 1
    08:00 opened 2
    08:00 on Amal language=Somali
    08:00 issued E1 service=food
    08:01 left E1
    09:00 issued A1 service=food
    09:01 reissued B1 replaces=A1 language=Somali
    09:02 called B1 desk=1
    09:02 assigned Amal ticket=B1
    09:03 started 1 ticket=B1
    09:05 issued A2 service=food language=Somali
    09:10 released Amal ticket=A2
    09:20 finished 1 ticket=B1
    09:20 released Amal ticket=A1
    09:30 left A2
    """
  lines = """
    Date        Visit  Language  Service  From   To     Minutes  Where   Missing      Overtaken by
    2027-01-07  E1     English   food     08:00  08:01        1  queue   neither
    2027-01-07  A1/B1  Somali    food     09:00  09:02        2  queue   neither
    2027-01-07  A1/B1  Somali    food     09:02  09:03        1  desk 1  neither
    2027-01-07  A2     Somali    food     09:05  09:20       15  queue   interpreter
    2027-01-07  A2     Somali    food     09:20  09:30       10  queue   neither
    """
  warning = "interpreters.csv:4: Amal isn't assigned to A2, so the row is skipped"
  expect_table("stretches", story, lines, warning)
}

test "an interpreter who's released from their last visitor stays with the next" with scenarios {
  story = """
    08:00 opened 1
    08:00 opened 2
    08:00 on Amal language=Somali
    08:00 issued E1 service=food
    08:01 left E1
    09:00 issued A1 service=food language=Somali
    09:01 called A1 desk=1
    09:01 assigned Amal ticket=A1
    09:02 started 1 ticket=A1
    09:10 issued A2 service=food language=Somali
    09:15 issued A3 service=food language=Somali
    09:20 finished 1 ticket=A1
    09:20 called A2 desk=1
    09:20 assigned Amal ticket=A2
    09:20 released Amal ticket=A1
    09:21 started 1 ticket=A2
    09:25 called A3 desk=2
    09:50 finished 1 ticket=A2
    09:50 released Amal ticket=A2
    09:50 assigned Amal ticket=A3
    09:50 started 2 ticket=A3
    10:00 finished 2 ticket=A3
    10:00 released Amal
    """
  lines = """
    Date        Called  Visit  Language  Service  Desk  Available  Then
    2027-01-07  09:25   A3     Somali    food     2     09:50      served with an interpreter at 09:50
    """
  expect_table("early-calls", story, lines)
}

test "a late handover gets no warning if its release is in the same minute" with scenarios {
  released = each("09:20", "09:21")
  story = """
    08:00 opened 1
    08:00 issued E1 service=food
    08:01 left E1
    09:00 on Amal language=Somali
    09:00 issued A1 service=food language=Somali
    09:01 called A1 desk=1
    09:01 assigned Amal ticket=A1
    09:02 started 1 ticket=A1
    09:10 issued A2 service=food language=Somali
    09:19 finished 1 ticket=A1
    09:20 called A2 desk=1
    09:20 assigned Amal ticket=A2
    {released} released Amal ticket=A1
    09:21 started 1 ticket=A2
    09:30 finished 1 ticket=A2
    09:30 released Amal ticket=A2
    09:40 off Amal
    """
  lines = """
    Language  When   Days  Visits  Uncovered  Held  Busy  Clerk ready  Peak  Early calls  On duty  Idle
    Somali    09:00     1       1          0     1     9            1     1            0       40    11
    """
  warnings = """
    interpreters.csv:4: Amal was never released from A1, and is counted as busy until now
    interpreters.csv:5: Amal isn't assigned to A1, so the row is skipped
    """
  expect_table("staffing", story, lines, if released == "09:20" { "" } else { warnings })
}

test "a late handover's release can name an old number, and follow other rows" with scenarios {
  story = """
    08:00:01 opened 1
    08:00:05 issued E1 service=food
    08:01:05 left E1
    09:00:01 on Amal language=Somali
    09:00:10 issued A1 service=food
    09:01:10 reissued B1 replaces=A1 language=Somali
    09:02:10 assigned Amal ticket=B1
    09:03:10 issued A2 service=food language=Somali
    09:04:10 issued A3 service=food language=Somali
    09:05:10 left B1
    09:15:05 assigned Amal ticket=A3
    09:15:20 assigned Amal ticket=A2
    09:15:30 called A2 desk=1
    09:15:40 released Amal ticket=A1
    09:16:10 started 1 ticket=A2
    09:20:10 left A3
    09:30:10 finished 1 ticket=A2
    09:30:20 released Amal
    """
  lines = """
    Date        Visit  Language  Service  From   To     Minutes  Where   Missing      Overtaken by
    2027-01-07  E1     English   food     08:00  08:01        1  queue   neither
    2027-01-07  A1/B1  Somali    food     09:00  09:05        5  queue   neither
    2027-01-07  A2     Somali    food     09:03  09:15       12  queue   interpreter
    2027-01-07  A2     Somali    food     09:15  09:16        1  desk 1  neither
    2027-01-07  A3     Somali    food     09:04  09:15       11  queue   interpreter
    2027-01-07  A3     Somali    food     09:15  09:20        5  queue   both
    """
  expect_table("stretches", story, lines)
}

test "one release can end two handovers, if both earlier visitors have held its number"
    with scenarios {
  story = """
    08:00 issued E1 service=food
    08:01 left E1
    09:00 opened 1
    09:00 on Amal language=Somali
    09:00 issued A1 service=food language=Somali
    09:01 assigned Amal ticket=A1
    09:10 left A1
    09:15 issued A1 service=food language=Somali
    09:15 issued A2 service=food language=Somali
    09:20 left A1
    09:20 assigned Amal ticket=A1
    09:20 assigned Amal ticket=A2
    09:20 released Amal ticket=A1
    09:21 started 1 ticket=A2
    09:30 finished 1 ticket=A2
    09:30 released Amal ticket=A2
    09:40 off Amal
    """
  lines = """
    Language  When   Days  Visits  Uncovered  Held  Busy  Clerk ready  Peak  Early calls  On duty  Idle
    Somali    09:00     1       2          0    10     0           10     2            0       40    11
    """
  expect_table("staffing", story, lines)
}

test "an interpreter who's never released is held until they go off duty" with scenarios {
  story = """
    08:00 issued E1 service=food
    08:01 left E1
    09:00 opened 1
    09:00 on Amal language=Somali
    09:00 issued A1 service=food language=Somali
    09:00 assigned Amal ticket=A1
    09:02 started 1 ticket=A1
    09:10 finished 1 ticket=A1
    09:15 issued A2 service=food language=Somali
    09:30 off Amal
    09:40 left A2
    """
  lines = """
    Language  When   Days  Visits  Uncovered  Held  Busy  Clerk ready  Peak  Early calls  On duty  Idle
    Somali    09:00     1       1         10    15     0           25     1            0       30     0
    """
  warnings = """
    interpreters.csv:4: Amal was never released from A1, and is counted as busy until now
    """
  expect_table("staffing", story, lines, warnings)
}

// Two of these visitors have held A1.
const leaving_in_turn = """
  09:00 issued A1 service=food language=Somali
  09:00 issued A2 service=food language=Somali
  09:00 issued A3 service=food language=Somali
  09:01 reissued B1 replaces=A1
  09:02 issued A1 service=food language=Somali
  09:19 left B1
  09:19 left A2
  09:20 left A1
  09:30 left A3
  """

data Guest { tickets: List<Text>, left: Text }

const guests: List<Guest> = [
  Guest { tickets: ["A1", "B1"], left: "09:19" },
  Guest { tickets: ["A2"], left: "09:19" },
  Guest { tickets: ["A1"], left: "09:20" },
  Guest { tickets: ["A3"], left: "09:30" },
]

// A row that took an interpreter from a visit that was over.
data Unreleased { line: Int, at: Text, name: Text, guest: Guest, is_handover: Bool }

test "leaving a visit that's over gets a warning unless a release ends the handover" (seed: u32) {
  var rng = random.new(seed), story = copy leaving_in_turn
  var assigned = Map<Text, Guest>(), unreleased = List<Unreleased>()
  for line in 2..60 {
    at = "09:{20 + line / 20}"
    name = "I{rng.below(2)}"
    ticket = "{["A1", "B1", "A2", "A3", "X1"][rng.below(5)]}"
    last = copy assigned.get(name)
    match rng.below(10) {
      0..=3 => {
        story += "\n{at} assigned {name} ticket={ticket}"
        next = guests.last_where(guest => guest.tickets.has(ticket)) else continue
        assigned[name] = next
        if last is some(guest) and guest.left < at {
          unreleased.push(Unreleased { line, at, name, guest, is_handover: guest != next })
        }
      }
      4..=6 => {
        story += "\n{at} released {name} ticket={ticket}"
        if last is some(guest) and guest.tickets.has(ticket) {
          _ = assigned.swap_remove(name)
        } else {
          unreleased.retain(row => {
            not (row.is_handover
              and row.at == at
              and row.name == name
              and row.guest.tickets.has(ticket))
          })
        }
      }
      7 => {
        story += "\n{at} released {name}"
        _ = assigned.swap_remove(name)
      }
      8 => {
        story += "\n{at} off {name}"
        if assigned.swap_remove(name) is some(guest) and guest.left < at {
          unreleased.push(Unreleased { line, at, name, guest, is_handover: false })
        }
      }
      else => story += "\n{at} on {name} language=Somali"
    }
  }

  warnings = day_of(story).warnings.map(warning => warning.describe())
  expect warnings.filter(warning => warning.ends_with("until now")) == unreleased.map(row => {
    problem = "{row.name} was never released from {row.guest.tickets.join("/")}"
    "interpreters.csv:{row.line}: {problem}, and is counted as busy until now"
  })
}
