import ./stories { day_of }
import ./timeline { clock }

fn labels(story: Str, id: VisitId) -> List<Text> {
  stretches(day_of(story), id).map(stretch => {
    "{clock(stretch.start)} {stretch.minutes()} {stretch.wait.missing.name}"
  })
}

test "a clerk and an interpreter have to be free at the same moment" {
  story = """
    09:00 issued A1 service=housing language=Somali
    09:00 issued A2 service=housing
    09:02 opened 1
    09:05 started 1 ticket=A2
    09:06 on Amal language=Somali
    09:10 finished 1 ticket=A2
    09:15 started 1 ticket=A1
    09:20 finished 1 ticket=A1
    """
  expect labels(story, 0)
    == ["09:00 2 both", "09:02 3 interpreter", "09:05 1 both", "09:06 4 clerk", "09:10 5 neither"]
  expect labels(story, 1) == ["09:00 2 clerk", "09:02 3 neither"]
}

test "a desk for another service and an interpreter of another language are no help" {
  story = """
    09:00 opened 1 service=food
    09:00 on Lucia language=Spanish
    09:00 issued A1 service=housing language=Somali
    09:10 left A1
    """
  expect labels(story, 0) == ["09:00 10 both"]
}

test "whoever is held for one visitor is there for them, and missing for the others" {
  story = """
    09:00 opened 1
    09:00 on Amal language=Somali
    09:00 issued A1 service=housing language=Somali
    09:00 issued A2 service=housing language=Somali
    09:00 called A1 desk=1
    09:02 assigned Amal ticket=A1
    09:05 started 1 ticket=A1
    09:05 left A2
    """
  expect labels(story, 0) == ["09:00 5 neither"]
  expect labels(story, 1) == ["09:00 2 clerk", "09:02 3 both"]
}

test "time at a desk splits the waiting, and a visit with no wait has no stretches" {
  story = """
    23:50 opened 1
    23:50 issued A1 service=housing
    23:52 started 1 ticket=A1
    23:55 returned 1 ticket=A1
    23:59 issued A2 service=housing
    """
  expect labels(story, 0) == ["23:50 2 neither", "23:55 4 neither"]
  expect labels(story, 1).is_empty()
}
