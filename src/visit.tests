fn arrival() -> Visit { Visit.new(100, "A1", "housing", "Somali") }

test "a visitor waits until service starts, and again after a referral" {
  var visit = arrival()
  visit.move(110, :called("1"))
  visit.move(112, :served("1"))
  visit.refer(120, "food")
  visit.move(125, :served("2"))
  visit.finish(130)
  expect visit.minutes_waited() == 12 + 5
  expect visit.services() == ["housing", "food"]
  expect visit.place() == :ended(:finished)
}

test "a reissue after a missed call keeps the arrival, and the gap counts as waiting" {
  var visit = arrival()
  visit.move(110, :called("1"))
  visit.move(112, :ended(each(Outcome.no_show, Outcome.left)))
  visit.reissue(130, "A9", none)
  visit.move(140, :served("1"))
  expect visit.arrived == 100 and visit.name() == "A1/A9"
  expect visit.minutes_waited() == 40
}

test "the gap between a finished service and a reissue isn't waiting" {
  var visit = arrival()
  visit.move(110, :served("1"))
  visit.finish(115)
  visit.reissue(130, "B2", "food")
  visit.move(134, :served("2"))
  expect visit.arrived == 100 and visit.minutes_waited() == 10 + 4
}

test "a ticket for another service, given at a desk, takes effect when that desk finishes" {
  var visit = arrival()
  visit.move(100, :served("1"))
  visit.reissue(105, "B2", "food")
  expect visit.place() == :served("1")
  visit.finish(107)
  expect visit.steps.latest() == Step { place: :queued, service: "food" }
}
