// These tests run the real main on a simulated machine, with the logs in example/.
import server/scenarios { CommandResult, run_command, start_command, write_file }
import ./stories { Two }

const ticket_log: Str = embed "../example/tickets.csv"
const desk_log: Str = embed "../example/desks.csv"
const interpreter_log: Str = embed "../example/interpreters.csv"

fn with_example(scene: fn()) {
  scenarios.run(
    main,
    autostart: false,
    files: [
      ("logs/tickets.csv", ticket_log),
      ("logs/desks.csv", desk_log),
      ("logs/interpreters.csv", interpreter_log),
    ],
    scene,
  )
}

// Keeps the example's headers, and puts these rows below them.
fn with_rows(tickets: Str, desks: Str, interpreters: Str, scene: fn()) {
  with_example(() => {
    write_file("logs/tickets.csv", "{ticket_log.lines()[0]}\n{tickets}")
    write_file("logs/desks.csv", "{desk_log.lines()[0]}\n{desks}")
    write_file("logs/interpreters.csv", "{interpreter_log.lines()[0]}\n{interpreters}")
    scene()
  })
}

fn with_warning(lines: Str, warning: Str) -> CommandResult {
  CommandResult { exit_code: 1, stdout: "{lines}\n", stderr: "waits: warning: {warning}\n" }
}

fn expect_output(arguments: Str, lines: Str) {
  with_example(() => {
    expect run_command(arguments) == CommandResult { stdout: "{lines}\n" }
  })
}

test "languages" with scenarios {
  lines = """
    Language    Visits  Mean  Median  Longest  Extra  Compared  Clerk  Interpreter  Both  Neither  Overtaken  Early calls  Unfinished
    English          5   8.4     7.0       17    0.0         5     36            0     0        6          0            0           0
    Somali           1  53.0    53.0       53   35.0         1      3            5    38        7          1            1           0
    Vietnamese       1  42.0    42.0       42   36.0         1      0           20    22        0          1            0           1
    Spanish          2   6.5     6.5       10   -2.5         2      2            6     3        2          0            1           0
    """
  expect_output("languages logs", lines)
}

test "the office's language can be another" with scenarios {
  with_example(() => {
    output = run_command("languages logs --office-language spanish").stdout
    expect output.lines().map(line => "{line.cut(' ').0}")
      == ["Language", "spanish", "Somali", "Vietnamese", "English"]
  })
}

test "early-calls" with scenarios {
  lines = """
    Date        Called  Visit  Language  Service  Desk  Available  Then
    2027-01-04  09:14   F2     Spanish   food     2     09:19      served with an interpreter at 09:20
    2027-01-04  09:20   H2/H4  Somali    housing  1     09:45      sent back to the queue at 09:22
    """
  expect_output("early-calls logs", lines)
}

test "visits" with scenarios {
  lines = """
    Date        Visit  Language    Services       Arrived  Ended  Outcome   Waited  Overtakers
    2027-01-04  H1     Spanish     housing        09:00    09:19  finished       3           0
    2027-01-04  H2/H4  Somali      housing, food  09:02    10:22  finished      53           2
    2027-01-04  F1     English     food           09:04    09:13  finished       1           0
    2027-01-04  H3     English     housing        09:06    09:34  finished      17           0
    2027-01-04  F2     Spanish     food           09:10    09:31  finished      10           0
    2027-01-04  F3     English     food           09:16    09:40  finished      16           0
    2027-01-04  H5     English     housing        09:28    09:48  finished       7           0
    2027-01-04  F4     Vietnamese  food           09:33    10:15  left          42           1
    2027-01-04  F5     English     food           09:41    09:52  finished       1           0
    """
  expect_output("visits logs", lines)
}

test "stretches" with scenarios {
  with_example(() => {
    lines = run_command("stretches logs").stdout.lines().map(line => "{line}")
    expect lines.filter(line => line.contains("Visit") or line.contains("Somali")) == [
      "Date        Visit  Language    Service  From   To     Minutes  Where   Missing      Overtaken by",
      "2027-01-04  H2/H4  Somali      housing  09:02  09:19       17  queue   both",
      "2027-01-04  H2/H4  Somali      housing  09:19  09:20        1  queue   interpreter",
      "2027-01-04  H2/H4  Somali      housing  09:20  09:22        2  desk 1  interpreter",
      "2027-01-04  H2/H4  Somali      housing  09:22  09:23        1  queue   interpreter",
      "2027-01-04  H2/H4  Somali      housing  09:23  09:34       11  queue   both         H3 at 09:23",
      "2027-01-04  H2/H4  Somali      housing  09:34  09:35        1  queue   interpreter",
      "2027-01-04  H2/H4  Somali      housing  09:35  09:45       10  queue   both         H5 at 09:35",
      "2027-01-04  H2/H4  Somali      housing  09:45  09:48        3  queue   clerk",
      "2027-01-04  H2/H4  Somali      housing  09:48  09:50        2  queue   neither",
      "2027-01-04  H2/H4  Somali      housing  09:50  09:51        1  desk 1  neither",
      "2027-01-04  H2/H4  Somali      food     10:06  10:10        4  queue   neither",
    ]
  })
}

test "--csv prints the same table for a spreadsheet" with scenarios {
  lines = [
    "\u{feff}Date,Called,Visit,Language,Service,Desk,Available,Then\r",
    "2027-01-04,09:14,F2,Spanish,food,2,09:19,served with an interpreter at 09:20\r",
    "2027-01-04,09:20,H2/H4,Somali,housing,1,09:45,sent back to the queue at 09:22\r",
  ]

  expect_output("early-calls logs --csv", lines.join("\n"))
}

test "a name in a log can't run as a formula or control the terminal" with scenarios {
  with_example(() => {
    write_file("logs/tickets.csv", ticket_log.replace("Vietnamese", "=1+1\u{1b}[2J"))
    expect run_command("languages logs --csv").stdout.contains("'=1+1")
    expect not run_command("languages logs {each("", "--csv")}").stdout.contains("\u{1b}")
  })
}

test "each day has its own tickets, and the usual wait is taken from all days" with scenarios {
  with_example(() => {
    next_day = "2027-01-05 09:00,issued,F1,food,Arabic,,\n2027-01-05 09:10,left,F1,,,,\n"
    write_file("logs/tickets.csv", ticket_log + next_day)
    write_file("logs/interpreters.csv", "{interpreter_log}2027-01-05 09:00,on,Lucia,,Spanish\n")
    result = run_command("languages logs --csv")
    expect result.exit_code == 0
    expect result.stdout.contains("\nArabic,1,10.0,10.0,10,4.0,1,0,0,10,0,0,0,1\r\n")
  })
}

test "a row that doesn't fit gives a warning and exit code 1, with the table" with scenarios {
  with_example(() => {
    table = run_command("visits logs").stdout
    write_file("logs/tickets.csv", "{ticket_log}2027-01-04 10:20,left,X1,,,,\n")
    expect run_command("visits logs") == CommandResult {
      exit_code: 1,
      stdout: table,
      stderr: "waits: warning: tickets.csv:23: ticket X1 hasn't been issued that day, so the row is skipped\n",
    }
  })
}

test "every command prints the warnings of every log and every day" with scenarios {
  with_example(() => {
    write_file("logs/tickets.csv", "{ticket_log}2027-01-05 09:00,issued,A1,food,,,\n")
    write_file("logs/desks.csv", "{desk_log}2027-01-03 09:00,closed,1,,\n")
    write_file("logs/interpreters.csv", "{interpreter_log}2027-01-05 09:30,released,Amal,,\n")
    result =
      run_command("{each("languages", "early-calls", "visits", "stretches", "staffing")} logs")
    expect result.exit_code == 1
    expect result.stderr.lines() == [
      "waits: warning: desks.csv:25: desk 1 isn't open, so the row is skipped",
      "waits: warning: tickets.csv:23: A1 has no ending, so it's counted until 09:30",
      "waits: warning: interpreters.csv:11: Amal isn't assigned, so the row is skipped",
    ]
  })
}

test "a log that can't be read gives exit code 2, and no table" with scenarios {
  with_example(() => {
    expect run_command("visits x") == CommandResult {
      exit_code: 2,
      stderr: "waits: \"x/tickets.csv\": no such file or folder\n",
    }

    write_file("logs/desks.csv", "time,event,desk\n")
    expect run_command("visits logs") == CommandResult {
      exit_code: 2,
      stderr: "waits: desks.csv:1: the header has no ticket column\n",
    }
  })
}

test "a reader that goes away ends the tool with 141" with scenarios {
  with_example(() => {
    process = start_command("visits logs")
    process.close_output()
    expect process.wait_for_exit(1m) == 141
  })
}

test "clearing a no-show's ticket adds nothing to their wait" with scenarios {
  tickets = """
    2027-01-04 09:00,issued,A1,housing,,,
    2027-01-04 09:05,issued,A2,housing,,,
    2027-01-04 09:06,issued,A3,housing,Somali,,
    2027-01-04 09:10,called,A1,,,1,
    2027-01-04 09:12,called,A2,,,1,
    2027-01-04 09:45,called,A3,,,1,
    2027-01-04 17:00,left,A1,,,,
    """
  desks = """
    2027-01-04 09:00,opened,1,,housing
    2027-01-04 09:12,no_show,1,A1,
    2027-01-04 09:13,started,1,A2,
    2027-01-04 09:45,finished,1,A2,
    2027-01-04 09:46,started,1,A3,
    2027-01-04 10:00,finished,1,A3,
    """
  interpreters = """
    2027-01-04 09:00,on,Amal,,Somali
    2027-01-04 09:45,assigned,Amal,A3,
    2027-01-04 10:00,released,Amal,,
    """
  lines = """
    Language  Visits  Mean  Median  Longest  Extra  Compared  Clerk  Interpreter  Both  Neither  Overtaken  Early calls  Unfinished
    English        2  10.0    10.0       12    0.0         2      2            0     0       18          0            0           1
    Somali         1  40.0    40.0       40   30.0         1     35            0     0        5          0            0           0
    """
  with_rows(tickets, desks, interpreters, () => {
    expect run_command("languages logs") == CommandResult { stdout: "{lines}\n" }
  })
}

test "calling a no-show again only keeps the desk busy" with scenarios {
  tickets = """
    2027-01-04 09:00,issued,A1,food,,,
    2027-01-04 09:01,called,A1,,,1,
    2027-01-04 09:10,issued,A2,food,,,
    2027-01-04 09:12,called,A1,,,1,
    2027-01-04 09:16,called,A1,,,1,
    2027-01-04 09:18,left,A1,,,,
    2027-01-04 09:20,called,A2,,,1,
    """
  desks = """
    2027-01-04 09:00,opened,1,,food
    2027-01-04 09:03,no_show,1,A1,
    2027-01-04 09:15,no_show,1,A1,
    2027-01-04 09:21,started,1,A2,
    2027-01-04 09:30,finished,1,A2,
    """
  lines = """
    Date        Visit  Language  Service  From   To     Minutes  Where   Missing  Overtaken by
    2027-01-04  A1     English   food     09:00  09:01        1  queue   neither
    2027-01-04  A1     English   food     09:01  09:03        2  desk 1  neither
    2027-01-04  A2     English   food     09:10  09:12        2  queue   neither
    2027-01-04  A2     English   food     09:12  09:15        3  queue   clerk
    2027-01-04  A2     English   food     09:15  09:16        1  queue   neither
    2027-01-04  A2     English   food     09:16  09:18        2  queue   clerk
    2027-01-04  A2     English   food     09:18  09:20        2  queue   neither
    2027-01-04  A2     English   food     09:20  09:21        1  desk 1  neither
    """
  with_rows(tickets, desks, "", () => {
    expect run_command("stretches logs") == CommandResult { stdout: "{lines}\n" }
  })
}

test "a no-show who turns up has waited through the gap" with scenarios {
  tickets = """
    2027-01-04 09:00,issued,A1,food,,,
    2027-01-04 09:01,issued,A2,food,,,
    2027-01-04 09:02,issued,A3,food,,,
    2027-01-04 09:03,called,A1,,,1,
    2027-01-04 09:05,called,A2,,,1,
    2027-01-04 09:07,called,A3,,,1,
    2027-01-04 09:10,called,A1,,,1,
    2027-01-04 09:20,called,A1,,,1,
    2027-01-04 09:25,reissued,A4,,,,A3
    2027-01-04 09:31,called,A2,,,1,
    2027-01-04 09:40,left,A4,,,,
    2027-01-04 09:50,called,A2,,,1,
    2027-01-04 17:00,left,A2,,,,
    """
  desks = """
    2027-01-04 09:00,opened,1,,food
    2027-01-04 09:04,no_show,1,A1,
    2027-01-04 09:06,no_show,1,A2,
    2027-01-04 09:08,no_show,1,A3,
    2027-01-04 09:11,no_show,1,A1,
    2027-01-04 09:21,started,1,A1,
    2027-01-04 09:30,finished,1,A1,
    2027-01-04 09:33,returned,1,A2,
    2027-01-04 09:52,no_show,1,A2,
    """
  lines = """
    Date        Visit  Language  Services  Arrived  Ended  Outcome   Waited  Overtakers
    2027-01-04  A1     English   food      09:00    09:30  finished      21           0
    2027-01-04  A2     English   food      09:01    09:52  no show       51           0
    2027-01-04  A3/A4  English   food      09:02    09:40  left          38           0
    """
  with_rows(tickets, desks, "", () => {
    expect run_command("visits logs") == CommandResult { stdout: "{lines}\n" }
  })
}

test "a reissue shows that someone who had left is back, even while they're called" with scenarios {
  tickets = """
    2027-01-04 09:00,issued,A1,food,,,
    2027-01-04 09:10,left,A1,,,,
    2027-01-04 09:30,called,A1,,,1,
    2027-01-04 09:32,reissued,A2,,,,A1
    2027-01-04 09:40,left,A2,,,,
    """
  desks = "2027-01-04 09:00,opened,1,,food"
  lines = """
    Date        Visit  Language  Services  Arrived  Ended  Outcome  Waited  Overtakers
    2027-01-04  A1/A2  English   food      09:00    09:40  left         40           0
    """
  with_rows(tickets, desks, "", () => {
    expect run_command("visits logs") == CommandResult { stdout: "{lines}\n" }
  })
}

test "seconds tell a repeated call from a new one" with scenarios {
  tickets = """
    2027-01-04 09:00:30,issued,A1,housing,Somali,,
    2027-01-04 09:05:10,called,A1,,,1,
    2027-01-04 09:10:05,called,A1,,,1,
    2027-01-04 09:20:15,called,A1,,,1,
    2027-01-04 09:25:10,issued,A2,housing,,,
    2027-01-04 09:30:08,called,A2,,,1,
    """
  desks = """
    2027-01-04 09:00:00,opened,1,,housing
    2027-01-04 09:10:40,returned,1,A1,
    2027-01-04 09:21:20,started,1,A1,
    2027-01-04 09:30:10,finished,1,A1,
    2027-01-04 09:31:10,started,1,A2,
    2027-01-04 09:50:10,finished,1,A2,
    """
  interpreters = "2027-01-04 10:00:00,on,Amal,,Somali"
  lines = """
    Date        Called  Visit  Language  Service  Desk  Available  Then
    2027-01-04  09:05   A1     Somali    housing  1     10:00      sent back to the queue at 09:10
    2027-01-04  09:20   A1     Somali    housing  1     10:00      served without an interpreter at 09:21
    """
  with_rows(tickets, desks, interpreters, () => {
    expect run_command("early-calls logs") == CommandResult { stdout: "{lines}\n" }
  })
}

test "a day that needs an interpreter and has no rows for any gets a warning" with scenarios {
  tickets = """
    2027-01-04 09:00,issued,A1,food,,,
    2027-01-04 09:02,called,A1,,,1,
    2027-01-05 09:00,issued,A1,food,Somali,,
    2027-01-05 09:04,called,A1,,,1,
    """
  desks = """
    2027-01-04 09:00,opened,1,,food
    2027-01-04 09:03,started,1,A1,
    2027-01-04 09:10,finished,1,A1,
    2027-01-05 09:00,opened,1,,food
    2027-01-05 09:05,started,1,A1,
    2027-01-05 09:20,finished,1,A1,
    """
  interpreters = "2027-01-04 09:00,on,Amal,,Somali"
  lines = """
    Date        Called  Visit  Language  Service  Desk  Available  Then
    2027-01-05  09:04   A1     Somali    food     1     never      served without an interpreter at 09:05
    """
  warning = "interpreters.csv: 2027-01-05 has no rows, so no interpreter is counted as available"
  with_rows(tickets, desks, interpreters, () => {
    expect run_command("early-calls logs") == with_warning(lines, warning)
  })
}

test "a desk that starts a service it doesn't list gets a warning" with scenarios {
  tickets = """
    2027-01-04 09:00,issued,A1,food,,,
    2027-01-04 09:05,called,A1,,,1,
    """
  desks = """
    2027-01-04 09:00,opened,1,,snap
    2027-01-04 09:06,started,1,A1,
    2027-01-04 09:15,finished,1,A1,
    """
  lines = """
    Date        Visit  Language  Service  From   To     Minutes  Where   Missing  Overtaken by
    2027-01-04  A1     English   food     09:00  09:05        5  queue   clerk
    2027-01-04  A1     English   food     09:05  09:06        1  desk 1  neither
    """
  warning = "desks.csv:3: desk 1 doesn't list food, so it isn't counted as free for it"
  with_rows(tickets, desks, "", () => {
    expect run_command("stretches logs") == with_warning(lines, warning)
  })
}

test "logs with no visit in the office's language get a warning" with scenarios {
  tickets = """
    2027-01-04 09:00,issued,A1,food,en,,
    2027-01-04 09:05,called,A1,,,1,
    """
  desks = """
    2027-01-04 09:00,opened,1,,food
    2027-01-04 09:06,started,1,A1,
    2027-01-04 09:15,finished,1,A1,
    """
  interpreters = "2027-01-04 09:00,on,Amal,,so"
  lines = """
    Language  Visits  Mean  Median  Longest  Extra  Compared  Clerk  Interpreter  Both  Neither  Overtaken  Early calls  Unfinished
    en             1   6.0     6.0        6                0      0            6     0        0          0            1           0
    """
  warning = "no visit is in English, the --office-language, so all are taken to need an interpreter"
  with_rows(tickets, desks, interpreters, () => {
    expect run_command("languages logs") == with_warning(lines, warning)
  })
}

test "the office's language can't be blank, and loses the spaces around it" with scenarios {
  with_example(() => {
    refusal = run_command("languages logs --office-language '{each("", " ", "\t\u{a0}")}'")
    expect refusal.exit_code == 2 and refusal.stdout == ""
    expect refusal.stderr.contains("--office-language") and refusal.stderr.contains("blank")
    expect run_command("languages logs --office-language ' English\u{a0}'")
      == run_command("languages logs")
  })
}

type Service = food | housing
type Offer = everything | both | only(Service)
type Tongue = blank | english | somali

data Visitor { tongue: Tongue, service: Service, desk: Two }

data Workday { has_interpreter: Bool, offers: [Offer; 2], visitors: List<Visitor> }
  where visitors.size <= 5

type Workdays = List<Workday> where it.size <= 3

// Logs whose rows agree with each other, and the warnings that they should get all the same.
data Draft {
  tickets: List<Text> = [],
  desks: List<Text> = [],
  interpreters: List<Text> = [],
  warnings: List<Text> = [],
}

fn Draft.add(edit self, date: Str, workday: Workday) {
  for desk, offer in workday.offers {
    services = match offer {
      :everything => ""
      :both => "food;housing"
      :only(service) => service.name
    }

    @desks.push("{date} 09:00,opened,{desk},,{services}")
  }

  // The last visit comes first in the files, so that a first line isn't also the earliest.
  var served = Set<(Int, Service)>()
  for i, visitor in workday.visitors {
    (hour, desk, service) = ("{date} {15 - i}", visitor.desk, visitor.service)
    language = if visitor.tongue is :blank { "" } else { visitor.tongue.name }
    @tickets.push("{hour}:00,issued,A{i},{service.name},{language},,")
    @desks.append(["{hour}:05,started,{desk},A{i},", "{hour}:10,finished,{desk},A{i},"])
    if served.add((desk, service)) and workday.offers[desk] is :only(listed) and listed != service {
      problem = "desk {desk} doesn't list {service.name}, so it isn't counted as free for it"
      @warnings.push("desks.csv:{@desks.size}: {problem}")
    }
  }

  if workday.has_interpreter {
    @interpreters.push("{date} 09:00,on,Lucia,,Spanish")
  } else if workday.visitors.any(visitor => visitor.tongue is :somali) {
    problem = "{date} has no rows, so no interpreter is counted as available"
    @warnings.push("interpreters.csv: {problem}")
  }
}

test "logs that agree get a warning for each likely mistake, and no other" (workdays: Workdays)
    with scenarios {
  var draft = Draft {}
  for i, workday in workdays { draft.add("2027-01-0{i + 1}", workday) }
  visitors = workdays.flat_map(workday => workday.visitors)
  if not visitors.is_empty() and visitors.all(visitor => visitor.tongue is :somali) {
    draft.warnings.push(
      "no visit is in English, the --office-language, so all are taken to need an interpreter"
    )
  }

  with_rows(draft.tickets.join("\n"), draft.desks.join("\n"), draft.interpreters.join("\n"), () => {
    result = run_command("visits logs")
    expect result.stderr == draft.warnings.map(warning => "waits: warning: {warning}\n").join("")
    expect result.exit_code == if draft.warnings.is_empty() { 0 } else { 1 }
  })
}

// Two Somali visitors arrive before their interpreter's shift begins.
fn with_late_interpreter(scene: fn()) {
  tickets = """
    2027-01-04 09:30,issued,A1,housing,,,
    2027-01-04 09:30,called,A1,,,1,
    2027-01-04 09:40,issued,A2,housing,Somali,,
    2027-01-04 09:45,issued,A3,housing,Somali,,
    2027-01-04 09:52,called,A2,,,1,
    2027-01-04 10:22,called,A3,,,1,
    """
  desks = """
    2027-01-04 09:30,opened,1,,housing
    2027-01-04 09:31,started,1,A1,
    2027-01-04 09:50,finished,1,A1,
    2027-01-04 10:06,started,1,A2,
    2027-01-04 10:20,finished,1,A2,
    2027-01-04 10:23,started,1,A3,
    2027-01-04 10:35,finished,1,A3,
    2027-01-04 11:10,closed,1,,
    """
  interpreters = """
    2027-01-04 10:05,on,Amal,,Somali;Arabic
    2027-01-04 10:05,assigned,Amal,A2,
    2027-01-04 10:20,released,Amal,,
    2027-01-04 10:22,assigned,Amal,A3,
    2027-01-04 10:35,released,Amal,,
    2027-01-04 11:10,off,Amal,,
    """
  with_rows(tickets, desks, interpreters, scene)
}

// The first of these days has no rows for interpreters.
fn with_four_days(scene: fn()) {
  tickets = """
    2027-01-04 09:00,issued,A1,food,,,
    2027-01-04 09:02,called,A1,,,1,
    2027-01-04 09:10,issued,B1,food,Somali,,
    2027-01-04 09:30,called,B1,,,1,
    2027-01-05 09:00,issued,A1,food,,,
    2027-01-05 09:04,called,A1,,,1,
    2027-01-05 09:22,issued,B1,food,Somali,,
    2027-01-05 09:30,called,B1,,,1,
    2027-01-06 09:00,issued,A1,food,,,
    2027-01-06 09:10,called,A1,,,1,
    2027-01-06 09:18,issued,B1,food,Somali,,
    2027-01-06 09:30,called,B1,,,1,
    2027-01-07 09:00,issued,A1,food,,,
    2027-01-07 09:01,called,A1,,,1,
    2027-01-07 09:25,issued,B1,food,Somali,,
    2027-01-07 09:30,called,B1,,,1,
    """
  desks = """
    2027-01-04 09:00,opened,1,,
    2027-01-04 09:02,started,1,A1,
    2027-01-04 09:20,finished,1,A1,
    2027-01-04 09:30,started,1,B1,
    2027-01-04 09:40,finished,1,B1,
    2027-01-04 09:55,closed,1,,
    2027-01-05 09:00,opened,1,,
    2027-01-05 09:04,started,1,A1,
    2027-01-05 09:20,finished,1,A1,
    2027-01-05 09:30,started,1,B1,
    2027-01-05 09:40,finished,1,B1,
    2027-01-05 09:55,closed,1,,
    2027-01-06 09:00,opened,1,,
    2027-01-06 09:10,started,1,A1,
    2027-01-06 09:20,finished,1,A1,
    2027-01-06 09:30,started,1,B1,
    2027-01-06 09:40,finished,1,B1,
    2027-01-06 09:55,closed,1,,
    2027-01-07 09:00,opened,1,,
    2027-01-07 09:01,started,1,A1,
    2027-01-07 09:20,finished,1,A1,
    2027-01-07 09:30,started,1,B1,
    2027-01-07 09:40,finished,1,B1,
    2027-01-07 09:55,closed,1,,
    """
  interpreters = """
    2027-01-05 09:30,on,Amal,,Somali
    2027-01-05 09:30,assigned,Amal,B1,
    2027-01-05 09:40,released,Amal,,
    2027-01-05 09:55,off,Amal,,
    2027-01-06 09:30,on,Amal,,Somali
    2027-01-06 09:30,assigned,Amal,B1,
    2027-01-06 09:40,released,Amal,,
    2027-01-06 09:55,off,Amal,,
    2027-01-07 09:30,on,Amal,,Somali
    2027-01-07 09:30,assigned,Amal,B1,
    2027-01-07 09:40,released,Amal,,
    2027-01-07 09:55,off,Amal,,
    """
  with_rows(tickets, desks, interpreters, scene)
}

test "Extra and the warnings go by the chosen dates alone" with scenarios {
  lines = """
    Language  Visits  Mean  Median  Longest  Extra  Compared  Clerk  Interpreter  Both  Neither  Overtaken  Early calls  Unfinished
    English        2   7.0     7.0       10    0.0         2      0            0     0       14          0            0           0
    Somali         2  10.0    10.0       12    3.0         2      0           18     2        0          0            0           0
    """
  with_four_days(() => {
    expect run_command("languages logs --from 2027-01-05 --to 2027-01-06")
      == CommandResult { stdout: "{lines}\n" }
    expect run_command("languages logs --to 2027-01-06").stderr.contains("2027-01-04 has no rows")
  })
}

test "dates on which no log has a row give the headings and a warning" with scenarios {
  options = each("--to 2026-12-31", "--from 2027-01-05", "--from 2027-01-03 --to 2027-01-03")
  headings = "Date  Visit  Language  Services  Arrived  Ended  Outcome  Waited  Overtakers"
  with_late_interpreter(() => {
    expect run_command("visits logs {options}")
      == with_warning(headings, "no log has a row on the dates chosen by {options}")
  })
}

test "a bad date, or --from after --to, gives exit code 2" with scenarios {
  (options, named) = each(
    ("--from 2027-01-05 --to 2027-01-04", "--from"),
    ("--from 2027-02-30", "--from"),
    ("--from 2027-1-4", "--from"),
    ("--from ''", "--from"),
    ("--to 20270104", "--to"),
    ("--to '2027-01-04 09:00'", "--to"),
  )
  with_late_interpreter(() => {
    refusal = run_command("{each("visits", "staffing")} logs {options}")
    expect refusal.exit_code == 2 and refusal.stdout == "" and refusal.stderr.contains(named)
  })
}

test "lines, spellings and rows that can't be read come from the whole files" with scenarios {
  tickets = """
    2027-01-04 09:00,issued,a1,FOOD,,,
    2027-01-05 09:00,issued,A1,food,,,
    """
  lines = """
    Date        Visit  Language  Services  Arrived  Ended  Outcome  Waited  Overtakers
    2027-01-05  a1     English   FOOD      09:00    09:00  unknown       0           0
    """
  with_rows(tickets, "", "", () => {
    expect run_command("visits logs --from 2027-01-05")
      == with_warning(lines, "tickets.csv:3: a1 has no ending, so it's counted until 09:00")
  })

  with_rows(tickets, "2027-01-04 09:00,opened,,,", "", () => {
    expect run_command("visits logs --from 2027-01-05")
      == CommandResult { exit_code: 2, stderr: "waits: desks.csv:2: the desk column is empty\n" }
  })
}

test "a visit in the office's language on another date prevents no warning" with scenarios {
  with_example(() => {
    next_day = "2027-01-05 09:00,issued,F1,food,Arabic,,\n2027-01-05 09:10,left,F1,,,,\n"
    write_file("logs/tickets.csv", ticket_log + next_day)
    warning = "no visit is in English"
    expect not run_command("visits logs").stderr.contains(warning)
    expect run_command("visits logs --from 2027-01-05").stderr.contains(warning)
  })
}

// Repeats the example's rows on each of these days of January 2027.
fn write_example_on(days: [Int]) {
  for (name, log) in [
    ("tickets", ticket_log),
    ("desks", desk_log),
    ("interpreters", interpreter_log),
  ] {
    (header, some(rows)) = log.cut('\n') else panic("the example has rows")
    copies = days.map(day => rows.replace("2027-01-04", "2027-01-0{day}"))
    write_file("logs/{name}.csv", "{header}\n{copies.join("")}")
  }
}

test "choosing dates is the same as having only those days in the logs" with scenarios {
  command = each("languages", "early-calls", "visits", "stretches", "staffing")
  (options, first, last) = each(
    ("--from 2027-01-04", 4, 9),
    ("--to 2027-01-04", 1, 4),
    ("--from 2027-01-03 --to 2027-01-05", 3, 5),
    ("--from 2027-01-06 --to 2027-01-06", 6, 6),
  )
  days: List<Int> = [6, 2, 4, 5]
  with_example(() => {
    write_example_on(days)
    chosen = run_command("{command} logs {options}")
    write_example_on(days.filter(day => first <= day <= last))
    expect chosen.exit_code == 0 and chosen == run_command("{command} logs")
  })
}

test "staffing shows the hours before and after a shift begins" with scenarios {
  lines = """
    Language  When   Days  Visits  Uncovered  Held  Busy  Clerk ready  Peak  Early calls  On duty  Idle
    Somali    09:00     1       2         35     0     0           12     2            1        0     0
    Somali    10:00     1       2         10     0    15            5     2            0       55    27
    Somali    11:00     0       0          0     0     0            0     0            0       10    10
    Arabic    10:00     0       0          0     0     0            0     0            0       55    27
    Arabic    11:00     0       0          0     0     0            0     0            0       10    10
    """
  with_late_interpreter(() => {
    expect run_command("staffing logs") == CommandResult { stdout: "{lines}\n" }
  })
}

test "staffing tells a held interpreter from a busy one" with scenarios {
  tickets = """
    2027-01-04 09:00,issued,A1,housing,Spanish,,
    2027-01-04 09:00,issued,A2,food,Spanish,,
    2027-01-04 09:01,called,A1,,,1,
    2027-01-04 09:01,called,A2,,,2,
    2027-01-04 09:05,issued,A3,housing,Spanish,,
    2027-01-04 09:21,called,A1,,,2,
    2027-01-04 09:28,called,A3,,,1,
    2027-01-04 09:35,issued,A4,food,,,
    2027-01-04 09:36,called,A4,,,2,
    """
  desks = """
    2027-01-04 09:00,opened,1,,housing
    2027-01-04 09:00,opened,2,,food
    2027-01-04 09:02,started,1,A1,
    2027-01-04 09:02,started,2,A2,
    2027-01-04 09:10,referred,1,A1,food
    2027-01-04 09:20,finished,2,A2,
    2027-01-04 09:22,started,2,A1,
    2027-01-04 09:29,started,1,A3,
    2027-01-04 09:30,finished,2,A1,
    2027-01-04 09:36,started,2,A4,
    2027-01-04 09:40,finished,1,A3,
    2027-01-04 09:45,finished,2,A4,
    """
  interpreters = """
    2027-01-04 09:00,on,Lucia,,Spanish
    2027-01-04 09:00,on,Mateo,,Spanish
    2027-01-04 09:01,assigned,Lucia,A1,
    2027-01-04 09:01,assigned,Mateo,A2,
    2027-01-04 09:26,released,Mateo,,
    2027-01-04 09:28,assigned,Mateo,A3,
    2027-01-04 09:30,released,Lucia,,
    2027-01-04 09:40,released,Mateo,,
    2027-01-04 09:50,off,Lucia,,
    2027-01-04 09:50,off,Mateo,,
    """
  lines = """
    Language  When   Days  Visits  Uncovered  Held  Busy  Clerk ready  Peak  Early calls  On duty  Idle
    Spanish   09:00     1       1          0    16     5           16     1            0      100    34
    """
  with_rows(tickets, desks, interpreters, () => {
    expect run_command("staffing logs") == CommandResult { stdout: "{lines}\n" }
  })
}

test "staffing with the phone, a corrected language and a missing off" with scenarios {
  tickets = """
    2027-01-04 09:00,issued,A1,food,Arabic,,
    2027-01-04 09:01,called,A1,,,1,
    2027-01-04 09:04,issued,A2,food,Somali,,
    2027-01-04 09:05,issued,A3,food,Hmong,,
    2027-01-04 09:06,issued,A4,food,,,
    2027-01-04 09:08,called,A3,,,2,
    2027-01-04 09:10,reissued,A5,,Hmong,,A4
    2027-01-04 09:14,left,A2,,,,
    2027-01-04 09:18,left,A5,,,,
    2027-01-04 10:00,issued,A6,food,Dari,,
    2027-01-04 10:00,called,A6,,,1,
    2027-01-04 10:15,issued,A7,food,,,
    2027-01-04 10:16,called,A7,,,1,
    """
  desks = """
    2027-01-04 09:00,opened,1,,
    2027-01-04 09:00,opened,2,,
    2027-01-04 09:02,started,1,A1,
    2027-01-04 09:09,started,2,A3,
    2027-01-04 09:15,finished,1,A1,
    2027-01-04 09:20,finished,2,A3,
    2027-01-04 10:00,started,1,A6,
    2027-01-04 10:10,finished,1,A6,
    2027-01-04 10:17,started,1,A7,
    2027-01-04 10:30,finished,1,A7,
    """
  interpreters = """
    2027-01-04 09:00,on,Amal,,Somali;English;Arabic
    2027-01-04 09:01,assigned,Amal,A1,
    2027-01-04 09:08,assigned,Phone,A3,
    2027-01-04 09:15,released,Amal,,
    2027-01-04 09:20,released,Phone,,
    """
  lines = """
    Language  When   Days  Visits  Uncovered  Held  Busy  Clerk ready  Peak  Early calls  On duty  Idle
    Hmong     09:00     1       2         15     0     0            8     2            0        0     0
    Somali    09:00     1       1          0     0    10            4     1            0       60    46
    Somali    10:00     0       0          0     0     0            0     0            0       30    30
    Arabic    09:00     0       0          0     0     0            0     0            0       60    46
    Arabic    10:00     0       0          0     0     0            0     0            0       30    30
    Dari      10:00     0       0          0     0     0            0     0            1        0     0
    """
  with_rows(tickets, desks, interpreters, () => {
    expect run_command("staffing logs") == CommandResult { stdout: "{lines}\n" }
  })
}

test "staffing takes --csv and --office-language" with scenarios {
  lines = [
    "\u{feff}Language,When,Days,Visits,Uncovered,Held,Busy,Clerk ready,Peak,Early calls,On duty,Idle\r",
    "Arabic,10:00,0,0,0,0,0,0,0,0,55,27\r",
    "Arabic,11:00,0,0,0,0,0,0,0,0,10,10\r",
  ]

  with_late_interpreter(() => {
    expect run_command("staffing logs --csv --office-language somali").stdout
      == "{lines.join("\n")}\n"
  })
}

// The days are a Sunday, a Monday, a Friday and another Monday.
fn with_two_weeks(scene: fn()) {
  tickets = """
    2027-01-03 09:00,issued,A1,food,,,
    2027-01-03 09:01,called,A1,,,1,
    2027-01-03 09:25,issued,B1,food,Somali,,
    2027-01-03 09:30,called,B1,,,1,
    2027-01-04 09:00,issued,A1,food,,,
    2027-01-04 09:02,called,A1,,,1,
    2027-01-04 09:10,issued,B1,food,Somali,,
    2027-01-04 09:15,issued,B2,food,Somali,,
    2027-01-04 09:30,called,B1,,,1,
    2027-01-04 09:40,called,B2,,,1,
    2027-01-08 09:00,issued,A1,food,,,
    2027-01-08 09:04,called,A1,,,1,
    2027-01-08 09:22,issued,B1,food,Somali,,
    2027-01-08 09:30,called,B1,,,1,
    2027-01-11 09:00,issued,A1,food,,,
    2027-01-11 09:10,called,A1,,,1,
    2027-01-11 09:18,issued,B1,food,Somali,,
    2027-01-11 09:30,called,B1,,,1,
    """
  desks = """
    2027-01-03 09:00,opened,1,,
    2027-01-03 09:01,started,1,A1,
    2027-01-03 09:20,finished,1,A1,
    2027-01-03 09:30,started,1,B1,
    2027-01-03 09:40,finished,1,B1,
    2027-01-03 09:55,closed,1,,
    2027-01-04 09:00,opened,1,,
    2027-01-04 09:02,started,1,A1,
    2027-01-04 09:20,finished,1,A1,
    2027-01-04 09:30,started,1,B1,
    2027-01-04 09:40,finished,1,B1,
    2027-01-04 09:40,started,1,B2,
    2027-01-04 09:50,finished,1,B2,
    2027-01-04 09:55,closed,1,,
    2027-01-08 09:00,opened,1,,
    2027-01-08 09:04,started,1,A1,
    2027-01-08 09:20,finished,1,A1,
    2027-01-08 09:30,started,1,B1,
    2027-01-08 09:40,finished,1,B1,
    2027-01-08 09:55,closed,1,,
    2027-01-11 09:00,opened,1,,
    2027-01-11 09:10,started,1,A1,
    2027-01-11 09:20,finished,1,A1,
    2027-01-11 09:30,started,1,B1,
    2027-01-11 09:40,finished,1,B1,
    2027-01-11 09:55,closed,1,,
    """
  interpreters = """
    2027-01-03 09:30,on,Amal,,Somali
    2027-01-03 09:30,assigned,Amal,B1,
    2027-01-03 09:40,released,Amal,,
    2027-01-03 09:55,off,Amal,,
    2027-01-04 09:30,on,Amal,,Somali
    2027-01-04 09:30,assigned,Amal,B1,
    2027-01-04 09:40,released,Amal,,
    2027-01-04 09:40,assigned,Amal,B2,
    2027-01-04 09:50,released,Amal,,
    2027-01-04 09:55,off,Amal,,
    2027-01-08 09:30,on,Amal,,Somali
    2027-01-08 09:30,assigned,Amal,B1,
    2027-01-08 09:40,released,Amal,,
    2027-01-08 09:55,off,Amal,,
    2027-01-11 09:30,on,Amal,,Somali
    2027-01-11 09:30,assigned,Amal,B1,
    2027-01-11 09:40,released,Amal,,
    2027-01-11 09:55,off,Amal,,
    """
  with_rows(tickets, desks, interpreters, scene)
}

test "staffing by weekday" with scenarios {
  lines = """
    Language  When       Days  Visits  Uncovered  Held  Busy  Clerk ready  Peak  Early calls  On duty  Idle
    Somali    Mon 09:00     2       3         47     0    10           30     2            0       50    20
    Somali    Fri 09:00     1       1          8     0     0            8     1            0       25    15
    Somali    Sun 09:00     1       1          5     0     0            5     1            0       25    15
    """
  with_two_weeks(() => {
    expect run_command("staffing logs --by weekday") == CommandResult { stdout: "{lines}\n" }
  })
}

test "staffing by date, from a date on" with scenarios {
  lines = """
    Language  When              Days  Visits  Uncovered  Held  Busy  Clerk ready  Peak  Early calls  On duty  Idle
    Somali    2027-01-08 09:00     1       1          8     0     0            8     1            0       25    15
    Somali    2027-01-11 09:00     1       1         12     0     0           10     1            0       25    15
    """
  with_two_weeks(() => {
    expect run_command("staffing logs --by date --from 2027-01-08")
      == CommandResult { stdout: "{lines}\n" }
  })
}

test "choosing dates changes no visit, stretch or early call on them" with scenarios {
  command = each("early-calls", "visits", "stretches")
  with_example(() => {
    // The first day leaves a visitor at a desk, and an interpreter with them.
    write_file("logs/tickets.csv", "{ticket_log}2027-01-03 09:00,issued,H1,food,Somali,,\n")
    write_file("logs/desks.csv", "{desk_log}2027-01-03 09:05,started,1,H1,\n")
    write_file("logs/interpreters.csv", "{interpreter_log}2027-01-03 09:09,assigned,Amal,H1,\n")
    whole = run_command("{command} logs --csv").stdout
    date = each("2027-01-03", "2027-01-04")
    chosen = run_command("{command} logs --csv --from {date} --to {date}").stdout
    expect chosen.lines().size > 1
    expect chosen.lines()[1..] == whole.lines().filter(line => line.starts_with(date))
  })
}

test "staffing is by hour unless --by says otherwise, before or after the command" with scenarios {
  with_two_weeks(() => {
    expect run_command("staffing logs --by hour") == run_command("staffing logs")
    expect run_command("--by date staffing logs") == run_command("staffing logs --by date")
  })
}

test "another value of --by, or --by with another command, gives exit code 2" with scenarios {
  arguments = each(
    "staffing logs --by month",
    "staffing logs --by ''",
    "staffing logs --by",
    "languages logs --by hour",
    "early-calls logs --by weekday",
    "visits logs --by date",
    "--by hour stretches logs",
  )
  with_example(() => {
    refusal = run_command(arguments)
    expect refusal.exit_code == 2 and refusal.stdout == "" and refusal.stderr.contains("--by")
  })
}

fn with_arrived_rows(tickets: Str, desks: Str, interpreters: Str, scene: fn()) {
  with_rows("", desks, interpreters, () => {
    write_file("logs/tickets.csv", "{ticket_log.lines()[0]},arrived\n{tickets}")
    scene()
  })
}

// Two visitors, with these `arrived` cells.
fn with_arrivals(first: Str, second: Str, scene: fn()) {
  tickets = """
    2027-01-04 09:02,issued,A1,housing,,,,{first}
    2027-01-04 09:03,called,A1,,,1,,
    2027-01-04 09:10,issued,A2,housing,Somali,,,{second}
    2027-01-04 09:15,called,A2,,,1,,
    """
  desks = """
    2027-01-04 09:00,opened,1,,housing
    2027-01-04 09:04,started,1,A1,
    2027-01-04 09:14,finished,1,A1,
    2027-01-04 09:16,started,1,A2,
    2027-01-04 09:30,finished,1,A2,
    2027-01-04 09:31,closed,1,,
    """
  interpreters = """
    2027-01-04 09:00,on,Amal,,Somali
    2027-01-04 09:15,assigned,Amal,A2,
    2027-01-04 09:30,released,Amal,,
    2027-01-04 09:31,off,Amal,,
    """
  with_arrived_rows(tickets, desks, interpreters, scene)
}

test "visits shows the arrived time, and turns go by it" with scenarios {
  lines = """
    Date        Visit  Language  Services  Arrived  Ended  Outcome   Waited  Overtakers
    2027-01-04  A1     English   housing   09:02    09:14  finished       2           0
    2027-01-04  A2     Somali    housing   08:45    09:30  finished      31           1
    """
  with_arrivals("", "2027-01-04 08:45", () => {
    expect run_command("visits logs") == CommandResult { stdout: "{lines}\n" }
  })
}

test "the minutes before a ticket are labeled, even before the day's first row" with scenarios {
  lines = """
    Date        Visit  Language  Service  From   To     Minutes  Where   Missing  Overtaken by
    2027-01-04  A1     English   housing  09:02  09:03        1  queue   neither
    2027-01-04  A1     English   housing  09:03  09:04        1  desk 1  neither
    2027-01-04  A2     Somali    housing  08:45  09:00       15  queue   both
    2027-01-04  A2     Somali    housing  09:00  09:03        3  queue   neither
    2027-01-04  A2     Somali    housing  09:03  09:14       11  queue   clerk    A1 at 09:04
    2027-01-04  A2     Somali    housing  09:14  09:15        1  queue   neither
    2027-01-04  A2     Somali    housing  09:15  09:16        1  desk 1  neither
    """
  with_arrivals("", "2027-01-04 08:45", () => {
    expect run_command("stretches logs") == CommandResult { stdout: "{lines}\n" }
  })
}

test "languages counts the minutes before a ticket" with scenarios {
  lines = """
    Language  Visits  Mean  Median  Longest  Extra  Compared  Clerk  Interpreter  Both  Neither  Overtaken  Early calls  Unfinished
    English        1  24.0    24.0       24    0.0         1     20            0     0        4          0            0           0
    Somali         1  31.0    31.0       31    7.0         1     11            0    15        5          0            0           0
    """
  with_arrivals("2027-01-04 08:40", "2027-01-04 08:45", () => {
    expect run_command("languages logs") == CommandResult { stdout: "{lines}\n" }
  })
}

test "staffing counts the minutes before a ticket" with scenarios {
  lines = """
    Language  When   Days  Visits  Uncovered  Held  Busy  Clerk ready  Peak  Early calls  On duty  Idle
    Somali    08:00     1       1         15     0     0            0     1            0        0     0
    Somali    09:00     0       0          0     0     0            0     0            0       31    16
    """
  with_arrivals("", "2027-01-04 08:45", () => {
    expect run_command("staffing logs") == CommandResult { stdout: "{lines}\n" }
  })
}

test "a number is a visitor's only from its row's own time" with scenarios {
  tickets = """
    2027-01-04 09:01:10,issued,F1,food,,,,2027-01-04 09:01:50
    2027-01-04 09:05:10,called,F1,,,1,,2027-01-04 08:00
    2027-01-04 09:20:10,issued,F1,food,,,,2027-01-04 09:01:05
    2027-01-04 09:25:10,left,F1,,,,,soon
    """
  desks = """
    2027-01-04 09:00:01,opened,1,,food
    2027-01-04 09:06:10,started,1,F1,
    2027-01-04 09:12:10,finished,1,F1,
    2027-01-04 09:30:10,closed,1,,
    """
  lines = """
    Date        Visit  Language  Services  Arrived  Ended  Outcome   Waited  Overtakers
    2027-01-04  F1     English   food      09:01    09:12  finished       5           0
    2027-01-04  F1     English   food      09:01    09:25  left          24           0
    """
  with_arrived_rows(tickets, desks, "", () => {
    expect run_command("visits logs") == CommandResult { stdout: "{lines}\n" }
  })
}

test "an arrival after its row or on another date is taken as blank" with scenarios {
  (cell, problem) =
    each(("2027-01-04 09:11", "later than the row's own"), ("2027-01-03 08:45", "on another date"))
  lines = """
    Date        Visit  Language  Services  Arrived  Ended  Outcome   Waited  Overtakers
    2027-01-04  A1     English   housing   09:02    09:14  finished       2           0
    2027-01-04  A2     Somali    housing   09:10    09:30  finished       6           0
    """
  warning = "tickets.csv:4: the arrived time is {problem}, so the cell is taken as blank"
  with_arrivals("", cell, () => {
    expect run_command("visits logs") == with_warning(lines, warning)
  })
}

test "an arrival that can't be read gives exit code 2, on any date" with scenarios {
  problem = "the arrived time is \"08:45\", but should be like 2027-01-07 09:05"
  with_arrivals("", "08:45", () => {
    expect run_command("visits logs {each("", "--from 2027-01-05")}")
      == CommandResult { exit_code: 2, stderr: "waits: tickets.csv:4: {problem}\n" }
  })
}

test "the warning about an arrival goes with the date of its row" with scenarios {
  tickets = """
    2027-01-04 09:00,issued,A1,food,,,,
    2027-01-04 09:05,left,A1,,,,,
    2027-01-05 09:00,issued,A1,food,,,,2027-01-04 08:45
    2027-01-05 09:05,left,A1,,,,,
    """
  with_arrived_rows(tickets, "", "", () => {
    expect run_command("visits logs --to 2027-01-04").exit_code == 0
    expect run_command("visits logs --from 2027-01-05").exit_code == 1
  })
}

test "an arrived column that's all blank changes no answer" with scenarios {
  command = each("languages", "early-calls", "visits", "stretches", "staffing")
  with_example(() => {
    without = run_command("{command} logs")
    write_file(
      "logs/tickets.csv",
      ticket_log.replace("\n", ",\n").replace("replaces,", "replaces,arrived"),
    )
    expect run_command("{command} logs") == without
  })
}

test "an interpreter who's released from their last visitor stays with the next" with scenarios {
  tickets = """
    2027-01-04 08:00,issued,E1,food,,,
    2027-01-04 08:01,left,E1,,,,
    2027-01-04 09:00,issued,A1,food,Somali,,
    2027-01-04 09:01,called,A1,,,1,
    2027-01-04 09:10,issued,A2,food,Somali,,
    2027-01-04 09:15,issued,A3,food,Somali,,
    2027-01-04 09:20,called,A2,,,1,
    2027-01-04 09:25,called,A3,,,2,
    """
  desks = """
    2027-01-04 08:00,opened,1,,
    2027-01-04 08:00,opened,2,,
    2027-01-04 09:02,started,1,A1,
    2027-01-04 09:20,finished,1,A1,
    2027-01-04 09:21,started,1,A2,
    2027-01-04 09:50,finished,1,A2,
    2027-01-04 09:50,started,2,A3,
    2027-01-04 10:00,finished,2,A3,
    """
  interpreters = """
    2027-01-04 08:00,on,Amal,,Somali
    2027-01-04 09:01,assigned,Amal,A1,
    2027-01-04 09:20,assigned,Amal,A2,
    2027-01-04 09:20,released,Amal,A1,
    2027-01-04 09:50,released,Amal,A2,
    2027-01-04 09:50,assigned,Amal,A3,
    2027-01-04 10:00,released,Amal,,
    """
  lines = """
    Date        Called  Visit  Language  Service  Desk  Available  Then
    2027-01-04  09:25   A3     Somali    food     2     09:50      served with an interpreter at 09:50
    """
  with_rows(tickets, desks, interpreters, () => {
    expect run_command("early-calls logs") == CommandResult { stdout: "{lines}\n" }
  })
}

test "a release has to name its own visitor, by any of their numbers" with scenarios {
  tickets = """
    2027-01-04 08:00,issued,E1,food,,,
    2027-01-04 08:01,left,E1,,,,
    2027-01-04 09:00,issued,A1,food,,,
    2027-01-04 09:01,reissued,B1,,Somali,,A1
    2027-01-04 09:02,called,B1,,,1,
    2027-01-04 09:05,issued,A2,food,Somali,,
    2027-01-04 09:30,left,A2,,,,
    """
  desks = """
    2027-01-04 08:00,opened,1,,
    2027-01-04 08:00,opened,2,,
    2027-01-04 09:03,started,1,B1,
    2027-01-04 09:20,finished,1,B1,
    """
  interpreters = """
    2027-01-04 08:00,on,Amal,,Somali
    2027-01-04 09:02,assigned,Amal,B1,
    2027-01-04 09:10,released,Amal,A2,
    2027-01-04 09:20,released,Amal,A1,
    """
  lines = """
    Date        Visit  Language  Service  From   To     Minutes  Where   Missing      Overtaken by
    2027-01-04  E1     English   food     08:00  08:01        1  queue   neither
    2027-01-04  A1/B1  Somali    food     09:00  09:02        2  queue   neither
    2027-01-04  A1/B1  Somali    food     09:02  09:03        1  desk 1  neither
    2027-01-04  A2     Somali    food     09:05  09:20       15  queue   interpreter
    2027-01-04  A2     Somali    food     09:20  09:30       10  queue   neither
    """
  warning = "interpreters.csv:4: Amal isn't assigned to A2, so the row is skipped"
  with_rows(tickets, desks, interpreters, () => {
    expect run_command("stretches logs") == with_warning(lines, warning)
  })
}

test "an interpreter who comes back on with no seconds is on duty" with scenarios {
  tickets = """
    2027-01-04 08:00,issued,E1,food,,,
    2027-01-04 08:01,left,E1,,,,
    2027-01-04 13:00,issued,A1,food,Somali,,
    2027-01-04 13:30,called,A1,,,1,
    """
  desks = """
    2027-01-04 08:00,opened,1,,
    2027-01-04 13:31,started,1,A1,
    2027-01-04 13:40,finished,1,A1,
    """
  interpreters = """
    2027-01-04 08:00,on,Amal,,Somali
    2027-01-04 12:00:10,off,Amal,,
    2027-01-04 12:00,on,Amal,,Somali;Arabic
    2027-01-04 13:31,assigned,Amal,A1,
    2027-01-04 13:40,released,Amal,,
    """
  lines = """
    Language  Visits  Mean  Median  Longest  Extra  Compared  Clerk  Interpreter  Both  Neither  Overtaken  Early calls  Unfinished
    English        1   1.0     1.0        1    0.0         1      0            0     0        1          0            0           1
    Somali         1  31.0    31.0       31   30.0         1      0            0     0       31          0            0           0
    """
  with_rows(tickets, desks, interpreters, () => {
    expect run_command("languages logs") == CommandResult { stdout: "{lines}\n" }
  })
}

test "a call or a finish with no seconds follows the row above it" with scenarios {
  tickets = """
    2027-01-04 09:00:20,issued,A1,food,,,
    2027-01-04 09:00,called,A1,,,1,
    2027-01-04 09:10,issued,A2,food,,,
    2027-01-04 09:14,called,A2,,,1,
    """
  desks = """
    2027-01-04 08:00,opened,1,,
    2027-01-04 09:02,no_show,1,A1,
    2027-01-04 09:15:30,started,1,A2,
    2027-01-04 09:15,finished,1,A2,
    2027-01-04 17:00,closed,1,,
    """
  lines = """
    Date        Visit  Language  Services  Arrived  Ended  Outcome   Waited  Overtakers
    2027-01-04  A1     English   food      09:00    09:02  no show        2           0
    2027-01-04  A2     English   food      09:10    09:15  finished       5           0
    """
  with_rows(tickets, desks, "", () => {
    expect run_command("visits logs") == CommandResult { stdout: "{lines}\n" }
  })
}

test "a call with no ending doesn't bring back someone who had gone" with scenarios {
  tickets = """
    2027-01-04 09:00,issued,A1,food,,,
    2027-01-04 09:00,issued,A2,food,,,
    2027-01-04 09:05,called,A2,,,2,
    2027-01-04 09:10,left,A1,,,,
    2027-01-04 09:30,called,A1,,,1,
    2027-01-04 09:40,called,A2,,,2,
    """
  desks = """
    2027-01-04 08:00,opened,1,,
    2027-01-04 08:00,opened,2,,
    2027-01-04 08:00,opened,3,,
    2027-01-04 09:06,started,2,A2,
    2027-01-04 09:20,finished,2,A2,
    2027-01-04 17:00,closed,3,,
    """
  lines = """
    Date        Visit  Language  Services  Arrived  Ended  Outcome   Waited  Overtakers
    2027-01-04  A1     English   food      09:00    09:10  left          10           0
    2027-01-04  A2     English   food      09:00    09:20  finished       6           0
    """
  warnings = """
    waits: warning: tickets.csv:7: A2 had ended, so its wait for this call isn't counted
    waits: warning: tickets.csv:2: A1's last call has no ending, so its desk is counted as busy until 17:00
    waits: warning: tickets.csv:6: A1 had gone and didn't answer, so the call is left out of its visit
    waits: warning: tickets.csv:3: A2's last call has no ending, so its desk is counted as busy until 17:00
    waits: warning: tickets.csv:7: A2 had gone and didn't answer, so the call is left out of its visit
    """
  with_rows(tickets, desks, "", () => {
    expect run_command("visits logs")
      == CommandResult { exit_code: 1, stdout: "{lines}\n", stderr: "{warnings}\n" }
  })
}

test "a call in the minute of a return is a repeat if the desk then closes" with scenarios {
  tickets = """
    2027-01-04 08:00,issued,E1,food,,,
    2027-01-04 08:01,left,E1,,,,
    2027-01-04 09:00,issued,A1,food,Somali,,
    2027-01-04 09:05,called,A1,,,1,
    2027-01-04 09:10,called,A1,,,1,
    2027-01-04 11:00,called,A1,,,1,
    """
  desks = """
    2027-01-04 08:00,opened,1,,
    2027-01-04 09:10,returned,1,A1,
    2027-01-04 09:20,closed,1,,
    2027-01-04 10:00,opened,1,,
    2027-01-04 11:02,no_show,1,A1,
    """
  interpreters = """
    2027-01-04 11:00,on,Amal,,Somali
    """
  lines = """
    Date        Visit  Language  Services  Arrived  Ended  Outcome  Waited  Overtakers
    2027-01-04  E1     English   food      08:00    08:01  left          1           0
    2027-01-04  A1     Somali    food      09:00    11:02  no show     122           0
    """
  with_rows(tickets, desks, interpreters, () => {
    expect run_command("visits logs") == CommandResult { stdout: "{lines}\n" }
  })
}

test "a call in the minute of a finish is a repeat, and leaves the desk free" with scenarios {
  tickets = """
    2027-01-04 09:00,issued,A1,food,,,
    2027-01-04 09:05,called,A1,,,1,
    2027-01-04 09:06,called,A1,,,1,
    2027-01-04 09:10,issued,A2,food,,,
    2027-01-04 09:40,called,A2,,,1,
    """
  desks = """
    2027-01-04 08:00,opened,1,,
    2027-01-04 09:05,started,1,A1,
    2027-01-04 09:06,finished,1,A1,
    2027-01-04 09:41,started,1,A2,
    2027-01-04 09:50,finished,1,A2,
    """
  lines = """
    Date        Visit  Language  Service  From   To     Minutes  Where   Missing  Overtaken by
    2027-01-04  A1     English   food     09:00  09:05        5  queue   neither
    2027-01-04  A2     English   food     09:10  09:40       30  queue   neither
    2027-01-04  A2     English   food     09:40  09:41        1  desk 1  neither
    """
  with_rows(tickets, desks, "", () => {
    expect run_command("stretches logs") == CommandResult { stdout: "{lines}\n" }
  })
}

test "an interpreter who came and went within a minute was available in it" with scenarios {
  tickets = """
    2027-01-04 08:00,issued,E1,food,,,
    2027-01-04 08:01,left,E1,,,,
    2027-01-04 09:00,issued,A1,food,Somali,,
    2027-01-04 09:05,called,A1,,,1,
    """
  desks = """
    2027-01-04 08:00,opened,1,,
    2027-01-04 09:20,started,1,A1,
    2027-01-04 09:20,finished,1,A1,
    """
  interpreters = """
    2027-01-04 09:20,assigned,Phone,A1,
    2027-01-04 09:20,released,Phone,,
    """
  lines = """
    Date        Called  Visit  Language  Service  Desk  Available  Then
    2027-01-04  09:05   A1     Somali    food     1     09:20      served with an interpreter at 09:20
    """
  with_rows(tickets, desks, interpreters, () => {
    expect run_command("early-calls logs") == CommandResult { stdout: "{lines}\n" }
  })
}

test "a late handover gets no warning if its release is in the same minute" with scenarios {
  released = each("09:20", "09:21")
  tickets = """
    2027-01-04 08:00,issued,E1,food,,,
    2027-01-04 08:01,left,E1,,,,
    2027-01-04 09:00,issued,A1,food,Somali,,
    2027-01-04 09:01,called,A1,,,1,
    2027-01-04 09:10,issued,A2,food,Somali,,
    2027-01-04 09:20,called,A2,,,1,
    """
  desks = """
    2027-01-04 08:00,opened,1,,
    2027-01-04 09:02,started,1,A1,
    2027-01-04 09:19,finished,1,A1,
    2027-01-04 09:21,started,1,A2,
    2027-01-04 09:30,finished,1,A2,
    """
  interpreters = """
    2027-01-04 09:00,on,Amal,,Somali
    2027-01-04 09:01,assigned,Amal,A1,
    2027-01-04 09:20,assigned,Amal,A2,
    2027-01-04 {released},released,Amal,A1,
    2027-01-04 09:30,released,Amal,A2,
    2027-01-04 09:40,off,Amal,,
    """
  lines = """
    Language  When   Days  Visits  Uncovered  Held  Busy  Clerk ready  Peak  Early calls  On duty  Idle
    Somali    09:00     1       1          0     1     9            1     1            0       40    11
    """
  warnings = """
    waits: warning: interpreters.csv:4: Amal was never released from A1, and is counted as busy until now
    waits: warning: interpreters.csv:5: Amal isn't assigned to A1, so the row is skipped
    """
  with_rows(tickets, desks, interpreters, () => {
    expect run_command("staffing logs")
      == if released == "09:20" {
        CommandResult { stdout: "{lines}\n" }
      } else {
        CommandResult { exit_code: 1, stdout: "{lines}\n", stderr: "{warnings}\n" }
      }
  })
}

test "that release can name an old number, and follow other rows" with scenarios {
  tickets = """
    2027-01-04 08:00:05,issued,E1,food,,,
    2027-01-04 08:01:05,left,E1,,,,
    2027-01-04 09:00:10,issued,A1,food,,,
    2027-01-04 09:01:10,reissued,B1,,Somali,,A1
    2027-01-04 09:03:10,issued,A2,food,Somali,,
    2027-01-04 09:04:10,issued,A3,food,Somali,,
    2027-01-04 09:05:10,left,B1,,,,
    2027-01-04 09:15:30,called,A2,,,1,
    2027-01-04 09:20:10,left,A3,,,,
    """
  desks = """
    2027-01-04 08:00:01,opened,1,,
    2027-01-04 09:16:10,started,1,A2,
    2027-01-04 09:30:10,finished,1,A2,
    """
  interpreters = """
    2027-01-04 09:00:01,on,Amal,,Somali
    2027-01-04 09:02:10,assigned,Amal,B1,
    2027-01-04 09:15:05,assigned,Amal,A3,
    2027-01-04 09:15:20,assigned,Amal,A2,
    2027-01-04 09:15:40,released,Amal,A1,
    2027-01-04 09:30:20,released,Amal,,
    """
  lines = """
    Date        Visit  Language  Service  From   To     Minutes  Where   Missing      Overtaken by
    2027-01-04  E1     English   food     08:00  08:01        1  queue   neither
    2027-01-04  A1/B1  Somali    food     09:00  09:05        5  queue   neither
    2027-01-04  A2     Somali    food     09:03  09:15       12  queue   interpreter
    2027-01-04  A2     Somali    food     09:15  09:16        1  desk 1  neither
    2027-01-04  A3     Somali    food     09:04  09:15       11  queue   interpreter
    2027-01-04  A3     Somali    food     09:15  09:20        5  queue   both
    """
  with_rows(tickets, desks, interpreters, () => {
    expect run_command("stretches logs") == CommandResult { stdout: "{lines}\n" }
  })
}

test "a call for a second service, in the minute that the first finishes, is a new one"
    with scenarios {
  tickets = """
    2027-01-04 09:00,issued,A1,food,,,
    2027-01-04 09:04,called,A1,,,1,
    2027-01-04 09:08,reissued,B1,housing,,,A1
    2027-01-04 09:20,called,B1,,,1,
    """
  desks = """
    2027-01-04 08:00,opened,1,,
    2027-01-04 09:05,started,1,A1,
    2027-01-04 09:20,finished,1,A1,
    2027-01-04 09:22,no_show,1,B1,
    2027-01-04 17:00,closed,1,,
    """
  lines = """
    Date        Visit  Language  Services       Arrived  Ended  Outcome  Waited  Overtakers
    2027-01-04  A1/B1  English   food, housing  09:00    09:22  no show       7           0
    """
  with_rows(tickets, desks, "", () => {
    expect run_command("visits logs") == CommandResult { stdout: "{lines}\n" }
  })
}

test "that call can be early" with scenarios {
  tickets = """
    2027-01-04 08:00,issued,E1,food,,,
    2027-01-04 08:01,left,E1,,,,
    2027-01-04 09:00,issued,A1,food,Somali,,
    2027-01-04 09:04,called,A1,,,1,
    2027-01-04 09:08,reissued,B1,housing,,,A1
    2027-01-04 09:20,called,B1,,,1,
    """
  desks = """
    2027-01-04 08:00,opened,1,,
    2027-01-04 09:05,started,1,A1,
    2027-01-04 09:20,finished,1,B1,
    2027-01-04 09:50,started,1,B1,
    2027-01-04 09:55,finished,1,B1,
    """
  interpreters = """
    2027-01-04 09:04,assigned,Phone,A1,
    2027-01-04 09:20,released,Phone,,
    2027-01-04 09:50,assigned,Phone,B1,
    2027-01-04 09:55,released,Phone,,
    """
  lines = """
    Date        Called  Visit  Language  Service  Desk  Available  Then
    2027-01-04  09:20   A1/B1  Somali    housing  1     09:50      served with an interpreter at 09:50
    """
  with_rows(tickets, desks, interpreters, () => {
    expect run_command("early-calls logs") == CommandResult { stdout: "{lines}\n" }
  })
}

test "after an earlier reissue for the same service, it's still a repeat" with scenarios {
  tickets = """
    2027-01-04 09:00,issued,A1,food,,,
    2027-01-04 09:04,called,A1,,,1,
    2027-01-04 09:08,reissued,B1,food,,,A1
    2027-01-04 09:20,called,B1,,,1,
    2027-01-04 09:25,issued,A2,food,,,
    2027-01-04 09:40,left,A2,,,,
    """
  desks = """
    2027-01-04 08:00,opened,1,,
    2027-01-04 09:05,started,1,A1,
    2027-01-04 09:20,finished,1,B1,
    """
  lines = """
    Date        Visit  Language  Service  From   To     Minutes  Where   Missing  Overtaken by
    2027-01-04  A1/B1  English   food     09:00  09:04        4  queue   neither
    2027-01-04  A1/B1  English   food     09:04  09:05        1  desk 1  neither
    2027-01-04  A2     English   food     09:25  09:40       15  queue   neither
    """
  with_rows(tickets, desks, "", () => {
    expect run_command("stretches logs") == CommandResult { stdout: "{lines}\n" }
  })
}
