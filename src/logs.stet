// Reads the three CSV logs into typed rows, sorted into days.
import csv
import time
import unicode
import ./timeline { Minute }

pub table Source | file: Str          | subject: Str  | other_columns: List<Text> {
  tickets        | "tickets.csv"      | "ticket"      | ["service", "language", "desk", "replaces"]
  desks          | "desks.csv"        | "desk"        | ["ticket", "service"]
  interpreters   | "interpreters.csv" | "interpreter" | ["ticket", "language"]
}

// Something wrong with a log, usually with one of its lines.
pub data Problem { source: Source, line: Int?, message: Text }

pub fn Problem.describe(self) -> Text {
  at_line = if @line is some(line) { ":{line}" } else { "" }
  "{@source.file}{at_line}: {@message}"
}

pub type TicketEvent =
  | issued(service: Text, language: Text?, Arrived)
  | called(desk: Text)
  | reissued(replaces: Text, service: Text?, language: Text?, Arrived)
  | left

// What a row's `arrived` cell says. A minute is one of the row's own date.
pub type Arrived = blank | at(Minute) | other_date

pub type DeskEvent =
  | opened(services: List<Text>)  // With none listed, the desk offers every service.
  | closed
  | handled(ticket: Text, Action)

pub type Action = started | finished | referred(service: Text) | returned | no_show

pub type InterpreterEvent =
  | on(languages: List<Text>)
  | off
  | assigned(ticket: Text)
  | released(ticket: Text?)

// The subject is the ticket, the desk or the interpreter that the row is about.
pub data Row<Event> {
  line: Int,
  // A row with no seconds takes those of the last one above it in its minute.
  time: time.TimeOfDay,
  has_seconds: Bool,
  subject: Text,
  event: Event,
}

pub fn Row.minute(self) -> Minute { minute_of(@time) }

fn minute_of(time_of_day: time.TimeOfDay) -> Minute { time_of_day.hour * 60 + time_of_day.minute }

// Each list is in order of time, and then in the order of its log.
pub data DayLog {
  date: time.Date,
  tickets: List<Row<TicketEvent>> = [],
  desks: List<Row<DeskEvent>> = [],
  interpreters: List<Row<InterpreterEvent>> = [],
}

// Fails with a Problem at the first line that can't be read.
pub fn read(tickets: Str, desks: Str, interpreters: Str) -> List<DayLog> {
  var days = Map<time.Date, DayLog>(), spellings = Spellings {}
  for (date, row) in take read_rows(:tickets, tickets, edit spellings, ticket_event) {
    days.get_or_insert(date, DayLog { date }).tickets.push(row)
  }

  for (date, row) in take read_rows(:desks, desks, edit spellings, desk_event) {
    days.get_or_insert(date, DayLog { date }).desks.push(row)
  }

  for (date, row) in take read_rows(
    :interpreters,
    interpreters,
    edit spellings,
    interpreter_event,
  ) {
    days.get_or_insert(date, DayLog { date }).interpreters.push(row)
  }

  days.values().sorted_by(day => day.date)
}

// Gives each name the spelling that it first had, so that later code can compare names with `==`.
type Spellings { by_key: Map<Text, Text> = Map() }

fn Spellings.of(edit self, name: Str) -> Text {
  @by_key.get_or_insert(unicode.name_key(name), name)
}

// One line of a log, with its cells by column name.
type Cells { source: Source, reader: read csv.Reader }

fn Cells.problem(self, take message: Text) -> Problem {
  Problem { source: @source, line: @reader.line, message }
}

fn Cells.text(self, column: Str) -> Str {
  unicode.trim(@reader.get(column) else panic("the header has every column"))
}

fn Cells.optional(self, column: Str, edit spellings: Spellings) -> Text? {
  text = @text(column)
  if text.is_empty() { none } else { spellings.of(text) }
}

fn Cells.required(self, column: Str, edit spellings: Spellings) -> Text {
  @optional(column, edit spellings) else fail @problem("the {column} column is empty")
}

fn Cells.list(self, column: Str, edit spellings: Spellings) -> List<Text> {
  var names = List<Text>()
  for part in @text(column).split(';') {
    name = unicode.trim(part)
    if not name.is_empty() { names.push(spellings.of(name)) }
  }

  names
}

fn Cells.date_and_time(self, column: Str) -> (time.Date, time.TimeOfDay) {
  text = @text(column)
  if parse_time(text) is some(parsed) { return parsed }
  name = if column == "time" { "time" } else { "{column} time" }
  fail @problem("the {name} is \"{text}\", but should be like 2027-01-07 09:05")
}

fn Cells.arrived(self) -> Arrived {
  if @reader.get("arrived") is none or @text("arrived").is_empty() { return :blank }
  (date, time_of_day) = @date_and_time("arrived")
  if date == @date_and_time("time").0 { :at(minute_of(time_of_day)) } else { :other_date }
}

fn Cells.unknown_event(self, expected: Str) -> Problem {
  @problem("the event is \"{@text("event")}\", but should be {expected}")
}

fn ticket_event(cells: Cells, edit spellings: Spellings) -> TicketEvent {
  match cells.text("event").lower_ascii() {
    "issued" => :issued(
      cells.required("service", edit spellings),
      cells.optional("language", edit spellings),
      cells.arrived(),
    )
    "called" => :called(cells.required("desk", edit spellings))
    "reissued" => :reissued(
      cells.required("replaces", edit spellings),
      cells.optional("service", edit spellings),
      cells.optional("language", edit spellings),
      cells.arrived(),
    )
    "left" => :left
    else => fail cells.unknown_event("issued, called, reissued or left")
  }
}

fn desk_event(cells: Cells, edit spellings: Spellings) -> DeskEvent {
  action: Action = match cells.text("event").lower_ascii() {
    "opened" => return :opened(cells.list("service", edit spellings))
    "closed" => return :closed
    "started" => :started
    "finished" => :finished
    "referred" => :referred(cells.required("service", edit spellings))
    "returned" => :returned
    "no_show" => :no_show
    else =>
      fail cells.unknown_event("opened, closed, started, finished, referred, returned or no_show")
  }

  :handled(cells.required("ticket", edit spellings), action)
}

fn interpreter_event(cells: Cells, edit spellings: Spellings) -> InterpreterEvent {
  match cells.text("event").lower_ascii() {
    "on" => {
      languages = cells.list("language", edit spellings)
      if languages.is_empty() { fail cells.problem("the language column is empty") }
      :on(languages)
    }
    "off" => :off
    "assigned" => :assigned(cells.required("ticket", edit spellings))
    "released" => :released(cells.optional("ticket", edit spellings))
    else => fail cells.unknown_event("on, off, assigned or released")
  }
}

fn parse_time(text: [u8]) -> (time.Date, time.TimeOfDay)? {
  separator = try text.find_where(byte => byte is ' ' | 'T')
  (try time.Date.parse(text[..separator]), try time.TimeOfDay.parse(text[separator + 1..]))
}

fn read_rows<Event: Owned>(
  source: Source,
  text: Str,
  edit spellings: Spellings,
  read_event: fn(Cells, edit Spellings) -> Event fails Problem,
) -> List<(time.Date, Row<Event>)> {
  var rows = List<(time.Date, Row<Event>)>()
  var last_times = Map<(time.Date, Minute), time.TimeOfDay>()
  for_each_line(source, text, cells => {
    (date, written) = cells.date_and_time("time")
    has_seconds = cells.text("time").count(":") == 2
    edit time_of_day = last_times.get_or_insert((date, minute_of(written)), written)
    if has_seconds { time_of_day = written }
    subject = cells.required(source.subject, edit spellings)
    event = read_event(cells, edit spellings)
    line = cells.reader.line
    rows.push((date, Row { line, time: time_of_day, has_seconds, subject, event }))
  })

  rows.sort_by_int(((_, row)) => row.time.ms_since_midnight())
  rows
}

fn for_each_line(source: Source, text: Str, handle: fn(Cells) fails Problem) {
  {
    var reader = csv.named_reader(text, ',')
    reader.rename_columns(name => name.trim().lower_ascii())
    columns: List<Text> = ["time", "event", source.subject]
    for column in columns + source.other_columns {
      if not reader.names.has(column) {
        fail Problem { source, line: 1, message: "the header has no {column} column" }
      }
    }

    while reader.next() {
      // A spreadsheet saves an empty row as a line of commas.
      if reader.row.any(cell => not cell.is_blank()) { handle(Cells { source, reader }) }
    }
  } catch csv.ParseError(e) {
    fail Problem { source, line: e.line, message: "{e.kind.message()}" }
  }
}
