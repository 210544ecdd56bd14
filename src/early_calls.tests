import server/scenarios
import ./commands { expect_table }
import ./stories { day_of }
import ./tables

const opening = """
  09:00 opened 1
  09:00 opened 2
  09:00 issued A1 service=housing language=Somali
  09:00 issued A2 service=housing language=Somali
  09:00 issued A3 service=housing
  """

// Lists the Called, Available and Then cells of each early call.
fn calls_in(story: Str) -> List<Text> {
  tables.early_calls([day_of("{opening}\n{story}")]).rows.map(row => {
    [_, called, .., available, sequel] = row else panic("the table has more columns than that")
    "{called} {available}: {sequel}"
  })
}

test "a call isn't early if an interpreter is free, is assigned or isn't needed" {
  expect calls_in("09:05 called A3 desk=1").is_empty()
  expect calls_in("09:05 on Amal language=Somali\n09:05 called A1 desk=1").is_empty()
  expect calls_in("09:04 assigned Phone ticket=A1\n09:05 called A1 desk=1").is_empty()
  expect calls_in("09:05 assigned Phone ticket=A1\n09:05 called A1 desk=1\n09:05 released Phone")
    .is_empty()
}

test "a call is early if the interpreter is with someone else, and a repeat isn't listed again" {
  story = """
    09:00 on Amal language=Somali
    09:01 assigned Amal ticket=A2
    09:05 called A1 desk=1
    09:06 called A1 desk=1
    09:10 assigned Amal ticket=A1
    09:11 started 1 ticket=A1
    """
  expect calls_in(story) == ["09:05 09:10: served with an interpreter at 09:11"]
}

test "each early call says what came of it, even one that lasted under a minute" {
  story = """
    09:05 called A2 desk=1
    09:05 returned 1 ticket=A2
    09:06 called A1 desk=1
    09:07 called A1 desk=2
    09:08 no_show 2 ticket=A1
    09:09 started 1 ticket=A2
    09:15 finished 1 ticket=A2
    """
  expect calls_in(story) == [
    "09:05 never: sent back to the queue at 09:05",
    "09:06 never: called to another desk at 09:07",
    "09:07 never: no show at 09:08",
    "09:09 never: served without an interpreter at 09:09",
  ]
}

test "an interpreter who joins partway counts, and one who comes at the end doesn't" {
  (joins, word) = each(("09:14", "with"), ("09:15", "without"))
  story = "09:05 started 1 ticket=A1\n09:15 finished 1 ticket=A1\n{joins} assigned Phone ticket=A1"
  expect calls_in(story) == ["09:05 {joins}: served {word} an interpreter at 09:05"]
}

test "an interpreter who was held for the visitor counts, however short their turn is" {
  held = "09:04 assigned Phone ticket=A1\n09:05 released Phone"
  brief = "09:05 started 1 ticket=A1\n09:05 finished 1 ticket=A1"
  turn = each(brief, "09:05 no_show 1 ticket=A1")
  expect calls_in("{held}\n09:05 called A1 desk=1\n{turn}").is_empty()
  expect calls_in("{held}\n09:01 called A1 desk=1\n{brief}")
    == ["09:01 09:04: served with an interpreter at 09:05"]
}

test "an interpreter who goes as the visitor's last service ends isn't there for the next" {
  story = """
    09:01 assigned Phone ticket=A1
    09:01 started 1 ticket=A1
    09:05 referred 1 ticket=A1 service=food
    09:05 released Phone
    09:05 called A1 desk=2
    09:05 returned 2 ticket=A1
    """
  expect calls_in(story) == ["09:05 never: sent back to the queue at 09:05"]
}

test "an interpreter who goes as a longer service starts isn't there for it" {
  story = """
    09:04 assigned Phone ticket=A1
    09:05 released Phone
    09:05 started 1 ticket=A1
    09:20 finished 1 ticket=A1
    """
  expect calls_in(story) == ["09:05 never: served without an interpreter at 09:05"]
}

test "a brief assignment counts for Available, if it's to this visitor and can help them" {
  (before, ticket, available) = each(
    ("", "A1", "09:10"),
    ("", "A2", "09:30"),
    ("09:00 on Lucia language=Spanish\n", "A1", "09:30"),
  )
  story = """
    {before}09:05 called A1 desk=1
    09:10 assigned Lucia ticket={ticket}
    09:10 released Lucia
    09:20 left A1
    09:30 on Amal language=Somali
    """
  expect calls_in(story) == ["09:05 {available}: left at 09:20"]
}

test "an interpreter who came and went within a minute was available in it" with scenarios {
  story = """
    08:00 opened 1
    08:00 issued E1 service=food
    08:01 left E1
    09:00 issued A1 service=food language=Somali
    09:05 called A1 desk=1
    09:20 assigned Phone ticket=A1
    09:20 started 1 ticket=A1
    09:20 finished 1 ticket=A1
    09:20 released Phone
    """
  lines = """
    Date        Called  Visit  Language  Service  Desk  Available  Then
    2027-01-07  09:05   A1     Somali    food     1     09:20      served with an interpreter at 09:20
    """
  expect_table("early-calls", story, lines)
}

test "a visitor who's called early to two desks is listed for each" with scenarios {
  story = """
    08:00 issued E1 service=food
    08:01 left E1
    09:00 opened 1
    09:00 opened 2
    09:00 issued A1 service=food language=Somali
    09:05 called A1 desk=1
    09:08 called A1 desk=2
    09:12 left A1
    09:30 on Amal language=Somali
    10:00 off Amal
    """
  lines = """
    Date        Called  Visit  Language  Service  Desk  Available  Then
    2027-01-07  09:05   A1     Somali    food     1     09:30      called to another desk at 09:08
    2027-01-07  09:08   A1     Somali    food     2     09:30      left at 09:12
    """
  expect_table("early-calls", story, lines)
}
