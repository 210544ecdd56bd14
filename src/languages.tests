import ./stories { day_of }

const english = """
  09:00 issued A1 service=housing
  09:00 issued A2 service=housing
  09:00 issued A3 service=food
  09:02 left A3
  09:20 left A1
  09:41 left A2
  """

test "a group that needs the slow service isn't said to wait extra for that alone" {
  story = "09:00 issued B1 service=housing language=Somali\n09:30 left B1"
  [usual, somali] = groups([day_of("{english}\n{story}")]) else panic("there are two groups")
  expect usual.language is none and usual.mean_extra() == 0.0
  expect (usual.mean(), usual.median(), usual.longest()) == (21.0, 20.0, 41)
  expect somali.mean() == 30.0 and somali.mean_extra() == -0.5
}

test "time in the wrong queue is extra" {
  story = """
    09:00 issued B1 service=housing language=Somali
    09:10 reissued B2 replaces=B1 service=food
    09:12 left B2
    """
  expect groups([day_of("{english}\n{story}")])[1].extras == [10.0]
}

test "a visit with nothing to compare with is left out of the extra wait, and of nothing else" {
  story = """
    09:00 issued B1 service=food language=Somali
    09:00 issued B2 service=burial language=Somali
    09:00 issued B3 service=burial language=Arabic
    09:05 left B1
    09:10 left B2
    09:50 left B3
    """
  [_, arabic, somali] = groups([day_of("{english}\n{story}")]) else panic("there are three groups")
  expect arabic.waits == [50] and arabic.mean_extra() is none
  expect somali.median() == 7.5 and somali.extras == [3.0]
}

test "a visit is unfinished if it ends by leaving, by a missed call or with no record" {
  (ending, unfinished) = each(
    ("09:06 started 1 ticket=A1\n09:09 finished 1 ticket=A1", 0),
    ("09:06 started 1 ticket=A1\n09:09 finished 1 ticket=A1\n09:10 left A1", 0),
    ("09:06 no_show 1 ticket=A1\n09:08 started 1 ticket=A1\n09:09 finished 1 ticket=A1", 0),
    ("09:06 left A1", 1),
    ("09:06 no_show 1 ticket=A1", 1),
    ("09:06 no_show 1 ticket=A1\n09:09 left A1", 1),
    ("09:06 returned 1 ticket=A1", 1),
    ("09:06 started 1 ticket=A1", 1),
  )
  story = "09:00 opened 1\n09:00 issued A1 service=food\n09:05 called A1 desk=1\n{ending}"
  expect groups([day_of(story)]).map(group => group.unfinished) == [unfinished]
}

expect groups([]).is_empty()
