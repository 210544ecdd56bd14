const ticket_header = "time,event,ticket,service,language,desk,replaces\n"
const desk_header = "time,event,desk,ticket,service\n"
const interpreter_header = "time,event,interpreter,ticket,language\n"

fn problem_in(tickets: Str = "", desks: Str = "", interpreters: Str = "") -> Text {
  _ = read(
    ticket_header + tickets,
    desk_header + desks,
    interpreter_header + interpreters,
  ) catch problem {
    return problem.describe()
  }

  "no problem"
}

test "rows are sorted into days, and by time within a day" {
  tickets = """
    2027-01-08 09:00,left,A1,,,,
    2027-01-07T09:05:40,called,A1,,,2,
    ,,,,,,
    2027-01-07 09:05:10,issued,A1,housing,,,
    """
  days = read(ticket_header + tickets, desk_header, interpreter_header)
  expect days.map(day => "{day.date}") == ["2027-01-07", "2027-01-08"]
  expect days[0].tickets.map(row => (row.line, Int(row.minute()))) == [(5, 545), (3, 545)]
  expect days[0].tickets.map(row => row.event) == [:issued("housing", none, :blank), :called("2")]
}

table Seconds | text: Str {
  unwritten   | ""
  zero        | ":00"
  ten         | ":10"
  just_after  | ":10.500"
  last        | ":59.999"
}

data Stamp { is_next_day: Bool, is_next_minute: Bool, seconds: Seconds }

fn Stamp.minute(self) -> Text {
  "2027-01-0{if @is_next_day { 8 } else { 7 }} 09:0{if @is_next_minute { 1 } else { 0 }}"
}

fn Stamp.time(self) -> Text { "{@minute()}{@seconds.text}" }

// Sorts the rows that have seconds, and then puts each other row in its place.
fn plain_order(stamps: [Stamp]) -> List<Int> {
  var order = List
    .filled_by(stamps.size, i => Int(i))
    .filter(i => stamps[i].seconds is not :unwritten)
    .sorted_by(i => stamps[i].time())
  for i, stamp in stamps {
    if stamp.seconds is not :unwritten { continue }
    if stamps[..i].find_last_where(other => other.minute() == stamp.minute()) is some(above) {
      order.insert((order.find(above) else panic("it has been placed")) + 1, i)
    } else {
      order.insert(order.count(other => stamps[other].minute() < stamp.minute()), i)
    }
  }

  order
}

test "a row with no seconds follows the nearest one above it in its minute" (stamps: List<Stamp>) {
  days = read(
    ticket_header + stamps.map(stamp => "{stamp.time()},left,A1,,,,").join("\n"),
    desk_header + stamps.map(stamp => "{stamp.time()},closed,1,,").join("\n"),
    interpreter_header + stamps.map(stamp => "{stamp.time()},off,Amal,,").join("\n"),
  )
  lines = plain_order(stamps).map(i => i + 2)
  expect days.flat_map(day => day.tickets.map(row => row.line)) == lines
  expect days.flat_map(day => day.desks.map(row => row.line)) == lines
  expect days.flat_map(day => day.interpreters.map(row => row.line)) == lines
}

test "case, spaces, the order of columns and extra columns don't matter" {
  days = read(
    ticket_header + "2027-01-07 09:00,Issued,A1,Housing,Somali,,",
    "\u{feff}Desk, Time ,clerk,event,service,ticket\r\n1,2027-01-07 09:00,Jo,opened,HOUSING; food;,",
    interpreter_header + "2027-01-07 09:00,on,Amal,,somali\n2027-01-07 09:01,assigned,amal, a1 ,",
  )
  expect days[0].desks[0].event == :opened(["Housing", "food"])
  expect days[0].interpreters.map(row => row.subject) == ["Amal", "Amal"]
  expect days[0].interpreters.map(row => row.event) == [:on(["Somali"]), :assigned("A1")]
}

test "a time has to be a real one, on the office's clock" {
  time = each("", "09:00", "2027-02-30 09:00", "2027-01-07 24:00", "2027-01-07T09:00:00Z")
  expect problem_in(tickets: "{time},left,A1,,,,")
    == "tickets.csv:2: the time is \"{time}\", but should be like 2027-01-07 09:05"
}

test "a line that can't be read is named" {
  at = "2027-01-07 09:00"
  expect problem_in(tickets: "{at},issued,A1,,,,") == "tickets.csv:2: the service column is empty"
  expect problem_in(tickets: "{at},called,A1,,,,") == "tickets.csv:2: the desk column is empty"
  expect problem_in(tickets: "{at},reissued,A1,,,,")
    == "tickets.csv:2: the replaces column is empty"
  expect problem_in(tickets: "{at},lost,A1,,,,")
    == "tickets.csv:2: the event is \"lost\", but should be issued, called, reissued or left"
  expect problem_in(desks: "{at},opened,,,") == "desks.csv:2: the desk column is empty"
  expect problem_in(desks: "{at},started,1,,") == "desks.csv:2: the ticket column is empty"
  expect problem_in(desks: "{at},referred,1,A1,") == "desks.csv:2: the service column is empty"
  expect problem_in(desks: "\n\"{at}") == "desks.csv:3: a quote isn't closed"
  expect problem_in(interpreters: "{at},on,Amal,,;")
    == "interpreters.csv:2: the language column is empty"
}

test "an unknown event or a short row isn't passed over" {
  at = "2027-01-07 09:00"
  expect problem_in(desks: "{at},paused,1,,").starts_with("desks.csv:2: the event is \"paused\"")
  expect problem_in(interpreters: "{at},away,Amal,,")
    .starts_with("interpreters.csv:2: the event is \"away\"")
  expect problem_in(tickets: "{at},left,A1")
    == "tickets.csv:2: a row has a different number of cells than the header"
  expect problem_in(tickets: ",left,A1,,,,").starts_with("tickets.csv:2: the time is")
}

test "a missing column isn't taken for an empty one" {
  expect read(
    "time,event,ticket,service,lang,desk,replaces",
    desk_header,
    interpreter_header,
  ) fails Problem { source: :tickets, line: 1, message: "the header has no language column" }
  expect read(ticket_header, "", interpreter_header) fails Problem {
    source: :desks,
    line: 1,
    message: "the header has no time column",
  }
}

fn event_with_arrived(event: Str, cell: Str) -> TicketEvent {
  tickets = " Arrived ,{ticket_header}{cell},2027-01-07 09:00,{event},A2,food,,1,A1"
  read(tickets, desk_header, interpreter_header)[0].tickets[0].event
}

test "a row that hands out a ticket has its arrived cell read like a time" {
  (cell, arrived) = each(
    ("", Arrived.blank),
    (" \u{a0}", Arrived.blank),
    ("2027-01-07 00:00", Arrived.at(0)),
    (" 2027-01-07T08:45:59 ", Arrived.at(525)),
    ("2027-01-07 23:59", Arrived.at(1439)),
    ("2027-01-06 23:59", Arrived.other_date),
    ("9999-01-07 08:45", Arrived.other_date),
  )
  expect event_with_arrived("issued", cell) == :issued("food", none, arrived)
  expect event_with_arrived("reissued", cell) == :reissued("A1", "food", none, arrived)
}

test "an arrived cell has to be a time, except on a called or left row" {
  cell = each("soon", "08:45", "2027-01-07", "2027-02-30 08:45", "2027-01-07T08:45:00Z")
  message = "the arrived time is \"{cell}\", but should be like 2027-01-07 09:05"
  for event in ["issued", "reissued"] {
    expect event_with_arrived(event, cell) fails Problem { source: :tickets, line: 2, message }
  }

  expect event_with_arrived("called", cell) == :called("1")
  expect event_with_arrived("left", cell) == :left
}
