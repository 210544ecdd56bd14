// The command line. This module reads the logs and prints, and no other uses a port.
import cli
import io
import system
import time
import unicode
import ./dates { Dates }
import ./day
import ./logs
import ./tables
import ./when { Split }

// Rebuilds visits to a benefits office, and measures the waiting of each language group. LOGS is a
// folder with tickets.csv, desks.csv and interpreters.csv. Waits are in minutes.
data Options {
  office_language: Language = "English",  // the language that needs no interpreter
  csv: Bool,                              // print CSV for a spreadsheet
  from: time.Date?,                       // leave out the days before this one, as in 2027-01-04
  to: time.Date?,                         // leave out the days after this one
  split: Split?,                          // how staffing splits its rows, by hour if it's left out
  command: Command,
}
  where not (from is some(first) and to is some(last) and first > last), "--from is after --to",
    split is none or command is :staffing(_), "--by is only for staffing"

type Language = Text where not unicode.trim(it).is_empty(), "can't be blank"

type Command =
  | languages(logs: cli.File)    // sum up the waits of each language group
  | early_calls(logs: cli.File)  // list calls made before an interpreter was available
  | visits(logs: cli.File)       // list every visit
  // list every stretch of waiting, with what was missing and who overtook
  | stretches(logs: cli.File)
  | staffing(logs: cli.File)  // show when and why each language's interpreters were missing

Options is cli.Cli {
  office_language as "--office-language NAME",
  from as "--from DATE",
  to as "--to DATE",
  split as "--by",
  command as "COMMAND"
}

fn read_logs(folder: Path) -> List<logs.DayLog> {
  logs.read(
    io.read_text("{folder}/{logs.Source.tickets.file}"),
    io.read_text("{folder}/{logs.Source.desks.file}"),
    io.read_text("{folder}/{logs.Source.interpreters.file}"),
  )
}

fn complain(exit_code: u8, message: Str) -> u8 {
  io.report(exit_code, "waits: {system.unquoted_line(message)}")
}

// Says whether there are visits, and none of them is in the office's language.
fn all_need_interpreters(days: [day.Day]) -> Bool {
  days.any(day => not day.visits.is_empty())
    and days.all(day => day.visits.all(visit => visit.language is not none))
}

pub fn main() -> u8 {
  options = cli.read<Options>("waits") catch e { return cli.report(e) }
  :languages(folder)
    | :early_calls(folder)
    | :visits(folder)
    | :stretches(folder)
    | :staffing(folder) = options.command
  var day_logs = read_logs(folder.path()) catch e {
    return match e {
      logs.Problem(problem) => complain(2, problem.describe())
      io.Error(reason) => complain(2, "{reason}")
    }
  }

  dates = Dates { from: options.from, to: options.to }
  dates.choose(edit day_logs)
  office_language = unicode.trim(options.office_language)
  days = day_logs.map(log => day.rebuild(log, office_language))
  table = match options.command {
    :languages(_) => tables.languages(days, office_language)
    :early_calls(_) => tables.early_calls(days)
    :visits(_) => tables.visits(days, office_language)
    :stretches(_) => tables.stretches(days, office_language)
    :staffing(_) => tables.staffing(days, office_language, options.split else :hour)
  }

  io.with_stdout(
    add => add(if options.csv { table.spreadsheet() } else { table.aligned() })
  ) catch e {
    return complain(3, "the output is incomplete: {e}")
  }

  var exit_code: u8 = 0
  for day in days {
    for warning in day.warnings { exit_code = complain(1, "warning: {warning.describe()}") }
  }

  if all_need_interpreters(days) {
    problem = "no visit is in {office_language}, the --office-language"
    exit_code = complain(1, "warning: {problem}, so all are taken to need an interpreter")
  }

  if days.is_empty() and dates != Dates {} {
    given = dates.options().join(" ")
    exit_code = complain(1, "warning: no log has a row on the dates chosen by {given}")
  }

  exit_code
}
