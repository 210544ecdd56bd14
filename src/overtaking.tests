import ./stories { day_of }

// Names the people who overtook the first visitor.
fn overtaken_by(story: Str) -> List<Text> {
  day = day_of("08:00 opened 1\n08:00 opened 2\n{story}")
  waiting.stretches(day, 0)
    .flat_map(stretch => overtakers(day.visits[0], stretch, starts(day.visits)))
    .map(start => day.visits[start.visitor].name())
}

test "only a later arrival for the same service overtakes" {
  story = """
    09:00 issued A1 service=housing
    09:00 issued TIE service=housing
    09:01 issued OTHER service=food
    09:01 issued LATER service=housing
    09:01 issued TOGETHER service=housing
    09:02 started 1 ticket=TIE
    09:03 started 1 ticket=OTHER
    09:04 started 1 ticket=LATER
    09:05 started 1 ticket=TOGETHER
    09:05 started 2 ticket=A1
    """
  expect overtaken_by(story) == ["LATER"]
}

test "a reissued ticket keeps its turn, on either side" {
  story = """
    09:00 issued A1 service=housing
    09:01 issued A2 service=housing
    09:02 issued A3 service=housing
    09:03 reissued A4 replaces=A1
    09:04 started 1 ticket=A2
    09:05 started 1 ticket=A4
    09:06 started 1 ticket=A3
    """
  expect overtaken_by(story) == ["A2"]
  day = day_of(story)
  expect count_overtakers(day, 2, waiting.stretches(day, 2), starts(day.visits)) == 0
}

test "a called visitor is overtaken only while their interpreter is missing" {
  language = each("English", "Somali")
  story = """
    09:00 issued A1 service=housing language={language}
    09:01 issued A2 service=housing
    09:02 called A1 desk=1
    09:03 started 2 ticket=A2
    09:04 started 1 ticket=A1
    """
  expect overtaken_by(story).size == if language == "Somali" { 1 } else { 0 }
}

test "a referred visitor keeps their turn, and counts each overtaker once" {
  story = """
    09:00 issued A1 service=housing
    09:00 started 1 ticket=A1
    09:01 issued A2 service=food
    09:02 referred 1 ticket=A1 service=food
    09:03 started 2 ticket=A2
    09:04 returned 2 ticket=A2
    09:05 started 2 ticket=A2
    09:09 left A1
    """
  expect overtaken_by(story) == ["A2", "A2"]
  day = day_of(story)
  expect count_overtakers(day, 0, waiting.stretches(day, 0), starts(day.visits)) == 1
}

test "someone who missed a call isn't overtaken in a queue that they only joined afterward" {
  story = """
    09:00 issued A1 service=housing
    09:10 called A1 desk=1
    09:12 {each("no_show 1 ticket=A1", "left A1")}
    09:13 issued F2 service=food
    09:13 issued H2 service=housing
    09:15 started 2 ticket=F2
    09:15 started 1 ticket=H2
    09:30 {each("referred 1 ticket=A1 service=food", "reissued F1 replaces=A1 service=food")}
    09:35 left A1
    """
  expect overtaken_by(story) == ["H2"]
}
