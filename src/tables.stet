// The table that each command prints.
import csv
import printf
import unicode { Align }
import ./day { Day }
import ./early_calls
import ./languages
import ./overtaking
import ./staffing
import ./timeline { clock }
import ./waiting { Missing }
import ./when { Split }

// In a spreadsheet, a column of words keeps a visit such as 12/31 from turning into a date.
pub table Kind | alignment: Align | format: csv.ColumnFormat {
  words        | :left            | :words
  time         | :left            | :general
  number       | :right           | :general
}

pub data Table { columns: List<(Text, Kind)>, rows: List<List<Text>> }

fn Table.headings(self) -> List<Text> { @columns.map(((heading, _)) => copy heading) }

pub fn Table.aligned(self) -> Text {
  var rows: List<List<Text>> = [@headings()]
  rows.extend(@rows)
  unicode.format_table(rows, @columns.map(((_, kind)) => kind.alignment))
}

// Excel needs the byte-order mark to show letters outside ASCII.
pub fn Table.spreadsheet(self) -> Text {
  var writer = csv.Writer.for_people(',', @columns.map(((_, kind)) => kind.format))
  writer.write_row(@headings())
  for row in @rows {
    writer.write_row(row.map(cell => printf.replace_control_chars(cell)))
  }

  "\u{feff}{writer.take_text()}"
}

// Rounding comes first, so that a tiny negative number doesn't print as -0.0.
fn tenths(minutes: F64) -> Text {
  rounded = (minutes * 10.0).round()
  if rounded == 0.0 { "0.0" } else { (rounded / 10.0).to_fixed(1) }
}

pub fn languages(days: [Day], office_language: Str) -> Table {
  var rows = List<List<Text>>()
  for group in languages.groups(days) {
    var row: List<Text> = [
      "{group.language else office_language}",
      "{group.waits.size}",
      tenths(group.mean()),
      tenths(group.median()),
      "{group.longest()}",
      group.mean_extra().map(extra => tenths(extra)) else "",
      "{group.extras.size}",
    ]

    for missing in Missing.all { row.push("{group.labeled.get(missing) else 0}") }
    row.append(["{group.overtaken}", "{group.early_calls}", "{group.unfinished}"])
    rows.push(row)
  }

  columns: List<(Text, Kind)> = [
    ("Language", :words),
    ("Visits", :number),
    ("Mean", :number),
    ("Median", :number),
    ("Longest", :number),
    ("Extra", :number),
    ("Compared", :number),
    ("Clerk", :number),
    ("Interpreter", :number),
    ("Both", :number),
    ("Neither", :number),
    ("Overtaken", :number),
    ("Early calls", :number),
    ("Unfinished", :number),
  ]

  Table { columns, rows }
}

pub fn visits(days: [Day], office_language: Str) -> Table {
  var rows = List<List<Text>>()
  for day in days {
    starts = overtaking.starts(day.visits)
    for id, visit in day.visits {
      :ended(outcome) = visit.place() else panic("every visit has ended by the end of its day")
      rows.push([
        "{day.date}",
        visit.name(),
        "{visit.language else office_language}",
        visit.services().join(", "),
        clock(visit.arrived),
        clock(visit.steps.last_changed()),
        outcome.text,
        "{visit.minutes_waited()}",
        "{overtaking.count_overtakers(day, id, waiting.stretches(day, id), starts)}",
      ])
    }
  }

  columns: List<(Text, Kind)> = [
    ("Date", :time),
    ("Visit", :words),
    ("Language", :words),
    ("Services", :words),
    ("Arrived", :time),
    ("Ended", :time),
    ("Outcome", :words),
    ("Waited", :number),
    ("Overtakers", :number),
  ]

  Table { columns, rows }
}

pub fn stretches(days: [Day], office_language: Str) -> Table {
  var rows = List<List<Text>>()
  for day in days {
    starts = overtaking.starts(day.visits)
    for id, visit in day.visits {
      for stretch in waiting.stretches(day, id) {
        overtakers = overtaking.overtakers(visit, stretch, starts)
        rows.push([
          "{day.date}",
          visit.name(),
          "{visit.language else office_language}",
          stretch.wait.service,
          clock(stretch.start),
          clock(stretch.end),
          "{stretch.minutes()}",
          if stretch.wait.desk is some(desk) { "desk {desk}" } else { "queue" },
          stretch.wait.missing.name,
          overtakers
            .map(start => "{day.visits[start.visitor].name()} at {clock(start.at)}")
            .join(", "),
        ])
      }
    }
  }

  columns: List<(Text, Kind)> = [
    ("Date", :time),
    ("Visit", :words),
    ("Language", :words),
    ("Service", :words),
    ("From", :time),
    ("To", :time),
    ("Minutes", :number),
    ("Where", :words),
    ("Missing", :words),
    ("Overtaken by", :words),
  ]

  Table { columns, rows }
}

fn wording(sequel: early_calls.Sequel) -> Text {
  match sequel {
    :served_with_interpreter => "served with an interpreter"
    :served_without_interpreter => "served without an interpreter"
    :called_elsewhere => "called to another desk"
    :sent_back => "sent back to the queue"
    :visit_ended(outcome) => outcome.text
  }
}

pub fn early_calls(days: [Day]) -> Table {
  var rows = List<List<Text>>()
  for day in days {
    for call in early_calls.all_of(day) {
      visit = day.visits[call.visitor]
      rows.push([
        "{day.date}",
        clock(call.at),
        visit.name(),
        visit.language else panic("only a visitor with a language is called early"),
        call.service,
        call.desk,
        call.available.map(minute => clock(minute)) else "never",
        "{wording(call.sequel)} at {clock(call.sequel_at)}",
      ])
    }
  }

  columns: List<(Text, Kind)> = [
    ("Date", :time),
    ("Called", :time),
    ("Visit", :words),
    ("Language", :words),
    ("Service", :words),
    ("Desk", :words),
    ("Available", :time),
    ("Then", :words),
  ]

  Table { columns, rows }
}

pub fn staffing(days: [Day], office_language: Str, split: Split) -> Table {
  var rows = List<List<Text>>()
  for row in staffing.rows(days, office_language, split) {
    counts = row.counts
    rows.push([
      row.language,
      row.when.label(),
      "{counts.days}",
      "{counts.visits}",
      "{counts.uncovered}",
      "{counts.held}",
      "{counts.busy}",
      "{counts.clerk_ready}",
      "{counts.peak}",
      "{counts.early_calls}",
      "{counts.on_duty}",
      "{counts.idle}",
    ])
  }

  columns: List<(Text, Kind)> = [
    ("Language", :words),
    ("When", :time),
    ("Days", :number),
    ("Visits", :number),
    ("Uncovered", :number),
    ("Held", :number),
    ("Busy", :number),
    ("Clerk ready", :number),
    ("Peak", :number),
    ("Early calls", :number),
    ("On duty", :number),
    ("Idle", :number),
  ]

  Table { columns, rows }
}
