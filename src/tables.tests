import ./stories { day_of }

// A few of everything, so that rows often contradict each other.
type Two = Int where 0 <= it <= 1
type Ticket = Int where 0 <= it <= 2

table Time   | text: Str {
  midnight   | "00:00"
  nine       | "09:00"
  soon_after | "09:01"
  later      | "09:20"
  last       | "23:59"
}

type EventName =
  | issued
  | called
  | reissued
  | left
  | opened
  | closed
  | started
  | finished
  | referred
  | returned
  | no_show
  | on
  | off
  | assigned
  | released

data AnyRow { time: Time, event: EventName, ticket: Ticket, other: Ticket, worker: Two, skill: Two }

fn AnyRow.line(self) -> Text {
  subject = if @event is :issued | :called | :reissued | :left { "T{@ticket}" } else { "{@worker}" }
  cells = "ticket=T{@ticket} replaces=T{@other} desk={@worker} service=S{@skill} language=L{@skill}"
  "{@time.text} {@event.name} {subject} {cells}"
}

fn Table.total(self, heading: Str) -> Int {
  column = @columns.find_where(((name, _)) => name == heading) else panic("no such column")
  @rows.sum(row => row[column].to_int() else panic("not a number"))
}

test "however the logs contradict themselves, the four tables agree" (rows: List<AnyRow>) {
  opening = "00:00 issued T0 service=S0\n00:00 issued T1 service=S0 language=L0\n"
  days: List<Day> = [day_of(opening + rows.map(row => row.line()).join("\n"))]
  by_language = summary(days, "English")
  by_visit = visits(days, "English")
  waited = by_visit.total("Waited")
  expect stretches(days, "English").total("Minutes") == waited
  expect ["Clerk", "Interpreter", "Both", "Neither"].sum(label => by_language.total(label))
    == waited
  expect by_language.total("Visits") == by_visit.rows.size
  expect by_language.total("Early calls") == calls(days).rows.size
}

expect tenths(-0.04) == "0.0" and tenths(-0.06) == "-0.1" and tenths(7.25) == "7.3"
