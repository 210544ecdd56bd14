// The table that each command prints.
import unicode { Align }
import ./day { Day }
import ./early_calls
import ./languages
import ./overtaking
import ./timeline { clock }
import ./waiting { Missing }

pub data Table { columns: List<(Text, Align)>, rows: List<List<Text>> }

fn Table.headings(self) -> List<Text> { @columns.map(((heading, _)) => copy heading) }

pub fn Table.aligned(self) -> Text {
  var rows: List<List<Text>> = [@headings()]
  rows.extend(@rows)
  unicode.format_table(rows, @columns.map(((_, alignment)) => alignment))
}

// Rounding comes first, so that a tiny negative number doesn't print as -0.0.
fn tenths(minutes: F64) -> Text {
  rounded = (minutes * 10.0).round()
  if rounded == 0.0 { "0.0" } else { (rounded / 10.0).to_fixed(1) }
}

pub fn summary(days: [Day], office_language: Str) -> Table {
  var rows = List<List<Text>>()
  for group in languages.groups(days) {
    var row: List<Text> = [
      "{group.language else office_language}",
      "{group.waits.size}",
      tenths(group.mean()),
      tenths(group.median()),
      "{group.longest()}",
      group.mean_extra().map(extra => tenths(extra)) else "",
      "{group.extras.size}",
    ]

    for missing in Missing.all { row.push("{group.labeled.get(missing) else 0}") }
    row.append(["{group.overtaken}", "{group.early_calls}", "{group.unfinished}"])
    rows.push(row)
  }

  columns: List<(Text, Align)> = [
    ("Language", :left),
    ("Visits", :right),
    ("Mean", :right),
    ("Median", :right),
    ("Longest", :right),
    ("Extra", :right),
    ("Compared", :right),
    ("Clerk", :right),
    ("Interpreter", :right),
    ("Both", :right),
    ("Neither", :right),
    ("Overtaken", :right),
    ("Early calls", :right),
    ("Unfinished", :right),
  ]

  Table { columns, rows }
}

pub fn visits(days: [Day], office_language: Str) -> Table {
  var rows = List<List<Text>>()
  for day in days {
    starts = overtaking.starts(day.visits)
    for id, visit in day.visits {
      :gone(outcome) = visit.place() else panic("every visit has ended by the end of its day")
      rows.push([
        "{day.date}",
        visit.name(),
        "{visit.language else office_language}",
        visit.services().join(", "),
        clock(visit.arrived),
        clock(visit.steps.last_changed()),
        outcome.text,
        "{visit.minutes_waited()}",
        "{overtaking.count_overtakers(visit, waiting.stretches(day, id), starts)}",
      ])
    }
  }

  columns: List<(Text, Align)> = [
    ("Date", :left),
    ("Visit", :left),
    ("Language", :left),
    ("Services", :left),
    ("Arrived", :left),
    ("Ended", :left),
    ("Outcome", :left),
    ("Waited", :right),
    ("Overtakers", :right),
  ]

  Table { columns, rows }
}

pub fn stretches(days: [Day], office_language: Str) -> Table {
  var rows = List<List<Text>>()
  for day in days {
    starts = overtaking.starts(day.visits)
    for id, visit in day.visits {
      for stretch in waiting.stretches(day, id) {
        overtakers = overtaking.overtakers(visit, stretch, starts)
        rows.push([
          "{day.date}",
          visit.name(),
          "{visit.language else office_language}",
          stretch.wait.service,
          clock(stretch.start),
          clock(stretch.end),
          "{stretch.minutes()}",
          if stretch.wait.desk is some(desk) { "desk {desk}" } else { "queue" },
          stretch.wait.missing.name,
          overtakers
            .map(start => "{day.visits[start.visitor].name()} at {clock(start.at)}")
            .join(", "),
        ])
      }
    }
  }

  columns: List<(Text, Align)> = [
    ("Date", :left),
    ("Visit", :left),
    ("Language", :left),
    ("Service", :left),
    ("From", :left),
    ("To", :left),
    ("Minutes", :right),
    ("Where", :left),
    ("Missing", :left),
    ("Overtaken by", :left),
  ]

  Table { columns, rows }
}

pub fn calls(days: [Day]) -> Table {
  var rows = List<List<Text>>()
  for day in days {
    for call in early_calls.all_of(day) {
      visit = day.visits[call.visitor]
      rows.push([
        "{day.date}",
        clock(call.at),
        visit.name(),
        visit.language else panic("only a visitor with a language is called early"),
        call.service,
        call.desk,
        call.available.map(minute => clock(minute)) else "never",
        "{call.sequel} at {clock(call.sequel_at)}",
      ])
    }
  }

  columns: List<(Text, Align)> = [
    ("Date", :left),
    ("Called", :left),
    ("Visit", :left),
    ("Language", :left),
    ("Service", :left),
    ("Desk", :left),
    ("Available", :left),
    ("Then", :left),
  ]

  Table { columns, rows }
}
