// Lets a test tell a day as one list of lines, such as "09:05 called A1 desk=1".
import random
import ./day { Day }
import ./logs { DayLog }
import ./timeline { clock }

pub fn day_of(story: Str) -> Day { day.rebuild(log_of(story), "English") }

pub fn source_of(event: Str) -> logs.Source {
  match event {
    "issued" | "called" | "reissued" | "left" => :tickets
    "on" | "off" | "assigned" | "released" => :interpreters
    else => :desks
  }
}

// Returns the text of each log, in the order of `Source.all`. After the time, the event and its
// subject, a line names its other cells. An arrival has its date, as in arrived=2027-01-07T08:45,
// and a story that gives none has no such column. A line that's just a date begins that day.
pub fn files_of(story: Str) -> List<Text> {
  var columns = logs.Source.all.map(source => copy source.other_columns)
  if story.contains("arrived=") { columns[Int(logs.Source.tickets)].push("arrived") }
  var texts = logs.Source.all.map(source => {
    "time,event,{source.subject},{columns[Int(source)].join(",")}\n"
  })

  var date = "2027-01-07"
  for line in story.lines() {
    words = line.words().list()
    if words is [next_date] {
      date = next_date
      continue
    }

    log = Int(source_of(words[1]))
    cells = columns[log].map(column => {
      "{words.filter_map(word => word.strip_prefix("{column}=")).first() else ""}"
    })

    texts[log].add("{date} {words[0]},{words[1]},{words[2]},{cells.join(",")}\n")
  }

  texts
}

pub fn log_of(story: Str) -> DayLog {
  texts = files_of(story)
  days = logs.read(texts[0], texts[1], texts[2]) catch problem { panic("{problem.describe()}") }
  days[0]
}

// A1 speaks English, and is served from `served` until 09:20. B1 speaks Somali, gets a ticket at
// `issued`, and is served from 09:30, when Amal comes on.
pub fn short_day(date: Str, served: Str, issued: Str) -> Text {
  """
    {date}
    09:00 opened 1
    09:00 issued A1 service=food
    {served} called A1 desk=1
    {served} started 1 ticket=A1
    {issued} issued B1 service=food language=Somali
    09:20 finished 1 ticket=A1
    09:30 on Amal language=Somali
    09:30 assigned Amal ticket=B1
    09:30 called B1 desk=1
    09:30 started 1 ticket=B1
    09:40 finished 1 ticket=B1
    09:40 released Amal
    09:55 off Amal
    09:55 closed 1
    """
}

// Lists each visit's name, arrival and minutes of waiting, and then each warning, for a day on
// which desks 1 and 2 open at 08:00.
pub fn outline(story: Str) -> List<Text> {
  day = day_of("08:00 opened 1\n08:00 opened 2\n{story}")
  day.visits.map(visit => "{visit.name()} {clock(visit.arrived)} {visit.minutes_waited()}")
    + day.warnings.map(warning => warning.describe())
}

// Gives each row a second that no other has, and which is now and then a little out of order. A few
// rows get none.
pub fn with_rough_seconds(story: [Text], edit rng: random.Rng) -> Text {
  var lines = List<Text>(), clocks = Map<Text, Int>(), taken = Set<Text>()
  for line in story {
    edit clock = clocks.get_or_insert(line[..5], 0)
    second = clock + if rng.below(8) == 0 { rng.below(6) } else { 0 }
    clock += 2
    time = "{line[..5]}:{second.zero_pad(2)}"
    has_seconds = second < 60 and taken.add(time) and rng.below(100) > 0
    lines.push(if has_seconds { "{time}{line[5..]}" } else { line })
  }

  lines.join("\n")
}

// A few of everything, so that rows often contradict each other.
pub type Two = Int where 0 <= it <= 1
pub type Ticket = Int where 0 <= it <= 2

pub table Time | text: Str {
  midnight     | "00:00"
  nine         | "09:00"
  soon_after   | "09:01"
  later        | "09:20"
  timed        | "09:40:10"
  timed_later  | "09:40:20"
  last         | "23:59"
}

pub type EventName =
  | issued
  | called
  | reissued
  | left
  | opened
  | closed
  | started
  | finished
  | referred
  | returned
  | no_show
  | on
  | off
  | assigned
  | released

pub data AnyRow {
  time: Time,
  event: EventName,
  ticket: Ticket,
  other: Ticket,
  worker: Two,
  skill: Two,
  arrived: Time? = none,
}

fn AnyRow.line(self) -> Text {
  subject = if @event is :issued | :called | :reissued | :left { "T{@ticket}" } else { "{@worker}" }
  ticket = if @event is :released and @skill == 0 { "" } else { "T{@ticket}" }
  cells = "ticket={ticket} replaces=T{@other} desk={@worker} service=S{@skill} language=L{@skill}"
  arrived = if @arrived is some(time) { "2027-01-07T{time.text}" } else { "" }
  "{@time.text} {@event.name} {subject} {cells} arrived={arrived}"
}

pub fn story_of(rows: [AnyRow]) -> Text {
  opening = "00:00 issued T0 service=S0\n00:00 issued T1 service=S0 language=L0\n"
  opening + rows.map(row => row.line()).join("\n")
}
