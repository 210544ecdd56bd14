import ./stories { day_of }
import ./timeline { clock }

// Describes the short minutes of B1, who waits for Somali from 09:10 to 09:14.
fn reasons(story: Str) -> List<Text> {
  day = day_of(
    "09:00 opened 1\n09:00 opened 2\n{story}\n09:10 issued B1 service=food language=Somali\n09:14 left B1"
  )
  minutes_of(day, "Somali")
    .filter(short => day.visits[short.visitor].name() == "B1")
    .map(short => "{clock(short.at)} {short.reason.name}")
}

const assigned = """
  09:00 on Amal language=Somali;Arabic
  09:00 issued A1 service=food language=Arabic
  09:00 assigned Amal ticket=A1
  """

test "a minute is uncovered if nobody on duty lists the language" {
  story = """
    09:00 on Lucia language=Spanish
    09:00 issued A1 service=food language=Somali
    09:00 assigned Phone ticket=A1
    09:12 on Amal language=Somali
    09:13 on Amal language=Arabic
    """
  expect reasons(story) == ["09:10 uncovered", "09:11 uncovered", "09:13 uncovered"]
}

test "an interpreter is busy while their visitor is called or served, and otherwise held" {
  story = "09:11 called A1 desk=1\n09:12 started 1 ticket=A1\n09:13 finished 1 ticket=A1"
  expect reasons("{assigned}\n{story}") == ["09:10 held", "09:11 busy", "09:12 busy", "09:13 held"]
}

test "one held interpreter makes a minute held, whichever came on duty first" {
  (first, second) = each(("Amal", "Bashir"), ("Bashir", "Amal"))
  story = """
    09:00 on {first} language=Somali
    09:00 on {second} language=Somali
    09:00 issued A1 service=food language=Somali
    09:00 issued A2 service=food language=Somali
    09:00 assigned Amal ticket=A1
    09:00 assigned Bashir ticket=A2
    09:00 called A1 desk=1
    09:12 off Bashir
    09:13 off Amal
    """
  expect reasons(story) == ["09:10 held", "09:11 held", "09:12 busy", "09:13 uncovered"]
}

test "a no-show who's called again is only at a desk if they turn up" {
  story = "09:10 called A1 desk=1\n09:11 no_show 1 ticket=A1\n09:12 called A1 desk=1"
  expect reasons("{assigned}\n{story}\n09:13 no_show 1 ticket=A1")
    == ["09:10 busy", "09:11 held", "09:12 held", "09:13 held"]
  expect reasons("{assigned}\n{story}\n09:13 started 1 ticket=A1")
    == ["09:10 busy", "09:11 held", "09:12 busy", "09:13 busy"]
}

test "the clerk is ready in the minutes that are labeled interpreter" {
  story = """
    09:00 issued A1 service=food language=Somali
    09:01 opened 1
    09:02 started 1 ticket=A1
    09:05 finished 1 ticket=A1
    """
  expect minutes_of(day_of(story), "Somali").map(short => short.is_clerk_ready) == [false, true]
  expect minutes_of(day_of(story), "Arabic").is_empty()
}
