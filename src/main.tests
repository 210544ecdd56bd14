import server/scenarios { CommandResult, run_command, start_command, write_file }
import ./commands { desk_log, expect_table, interpreter_log, ticket_log, with_example }

fn expect_output(arguments: Str, lines: Str) {
  with_example(() => {
    expect run_command(arguments) == CommandResult { stdout: "{lines}\n" }
  })
}

test "languages sums up the example's waits" with scenarios {
  lines = """
    Language    Visits  Mean  Median  Longest  Extra  Compared  Clerk  Interpreter  Both  Neither  Overtaken  Early calls  Unfinished
    English          5   8.4     7.0       17    0.0         5     36            0     0        6          0            0           0
    Somali           1  53.0    53.0       53   35.0         1      3            5    38        7          1            1           0
    Vietnamese       1  42.0    42.0       42   36.0         1      0           20    22        0          1            0           1
    Spanish          2   6.5     6.5       10   -2.5         2      2            6     3        2          0            1           0
    """
  expect_output("languages logs", lines)
}

test "early-calls lists the example's early calls" with scenarios {
  lines = """
    Date        Called  Visit  Language  Service  Desk  Available  Then
    2027-01-04  09:14   F2     Spanish   food     2     09:19      served with an interpreter at 09:20
    2027-01-04  09:20   H2/H4  Somali    housing  1     09:45      sent back to the queue at 09:22
    """
  expect_output("early-calls logs", lines)
}

test "visits lists the example's visits" with scenarios {
  lines = """
    Date        Visit  Language    Services       Arrived  Ended  Outcome   Waited  Overtakers
    2027-01-04  H1     Spanish     housing        09:00    09:19  finished       3           0
    2027-01-04  H2/H4  Somali      housing, food  09:02    10:22  finished      53           2
    2027-01-04  F1     English     food           09:04    09:13  finished       1           0
    2027-01-04  H3     English     housing        09:06    09:34  finished      17           0
    2027-01-04  F2     Spanish     food           09:10    09:31  finished      10           0
    2027-01-04  F3     English     food           09:16    09:40  finished      16           0
    2027-01-04  H5     English     housing        09:28    09:48  finished       7           0
    2027-01-04  F4     Vietnamese  food           09:33    10:15  left          42           1
    2027-01-04  F5     English     food           09:41    09:52  finished       1           0
    """
  expect_output("visits logs", lines)
}

test "stretches labels the wait of the example's Somali visitor" with scenarios {
  with_example(() => {
    lines = run_command("stretches logs").stdout.lines().map(line => "{line}")
    expect lines.filter(line => line.contains("Visit") or line.contains("Somali")) == [
      "Date        Visit  Language    Service  From   To     Minutes  Where   Missing      Overtaken by",
      "2027-01-04  H2/H4  Somali      housing  09:02  09:19       17  queue   both",
      "2027-01-04  H2/H4  Somali      housing  09:19  09:20        1  queue   interpreter",
      "2027-01-04  H2/H4  Somali      housing  09:20  09:22        2  desk 1  interpreter",
      "2027-01-04  H2/H4  Somali      housing  09:22  09:23        1  queue   interpreter",
      "2027-01-04  H2/H4  Somali      housing  09:23  09:34       11  queue   both         H3 at 09:23",
      "2027-01-04  H2/H4  Somali      housing  09:34  09:35        1  queue   interpreter",
      "2027-01-04  H2/H4  Somali      housing  09:35  09:45       10  queue   both         H5 at 09:35",
      "2027-01-04  H2/H4  Somali      housing  09:45  09:48        3  queue   clerk",
      "2027-01-04  H2/H4  Somali      housing  09:48  09:50        2  queue   neither",
      "2027-01-04  H2/H4  Somali      housing  09:50  09:51        1  desk 1  neither",
      "2027-01-04  H2/H4  Somali      food     10:06  10:10        4  queue   neither",
    ]
  })
}

test "--csv prints the same table for a spreadsheet" with scenarios {
  lines = [
    "\u{feff}Date,Called,Visit,Language,Service,Desk,Available,Then\r",
    "2027-01-04,09:14,F2,Spanish,food,2,09:19,served with an interpreter at 09:20\r",
    "2027-01-04,09:20,H2/H4,Somali,housing,1,09:45,sent back to the queue at 09:22\r",
  ]

  expect_output("early-calls logs --csv", lines.join("\n"))
}

test "a name in a log can't run as a formula or control the terminal" with scenarios {
  with_example(() => {
    write_file("logs/tickets.csv", ticket_log.replace("Vietnamese", "=1+1\u{1b}[2J"))
    expect run_command("languages logs --csv").stdout.contains("'=1+1")
    expect not run_command("languages logs {each("", "--csv")}").stdout.contains("\u{1b}")
  })
}

test "each day has its own tickets, and the usual wait is taken from all days" with scenarios {
  with_example(() => {
    next_day = "2027-01-05 09:00,issued,F1,food,Arabic,,\n2027-01-05 09:10,left,F1,,,,\n"
    write_file("logs/tickets.csv", ticket_log + next_day)
    write_file("logs/interpreters.csv", "{interpreter_log}2027-01-05 09:00,on,Lucia,,Spanish\n")
    result = run_command("languages logs --csv")
    expect result.exit_code == 0
    expect result.stdout.contains("\nArabic,1,10.0,10.0,10,4.0,1,0,0,10,0,0,0,1\r\n")
  })
}

test "a row that doesn't fit gives a warning and exit code 1, with the table" with scenarios {
  with_example(() => {
    table = run_command("visits logs").stdout
    write_file("logs/tickets.csv", "{ticket_log}2027-01-04 10:20,left,X1,,,,\n")
    expect run_command("visits logs") == CommandResult {
      exit_code: 1,
      stdout: table,
      stderr: "waits: warning: tickets.csv:23: ticket X1 hasn't been issued that day, so the row is skipped\n",
    }
  })
}

test "every command prints the warnings of every log and every day" with scenarios {
  with_example(() => {
    write_file("logs/tickets.csv", "{ticket_log}2027-01-05 09:00,issued,A1,food,,,\n")
    write_file("logs/desks.csv", "{desk_log}2027-01-03 09:00,closed,1,,\n")
    write_file("logs/interpreters.csv", "{interpreter_log}2027-01-05 09:30,released,Amal,,\n")
    result =
      run_command("{each("languages", "early-calls", "visits", "stretches", "staffing")} logs")
    expect result.exit_code == 1
    expect result.stderr.lines() == [
      "waits: warning: desks.csv:25: desk 1 isn't open, so the row is skipped",
      "waits: warning: tickets.csv:23: A1 has no ending, so it's counted until 09:30",
      "waits: warning: interpreters.csv:11: Amal isn't assigned, so the row is skipped",
    ]
  })
}

test "a log that can't be read gives exit code 2, and no table" with scenarios {
  with_example(() => {
    expect run_command("visits x") == CommandResult {
      exit_code: 2,
      stderr: "waits: \"x/tickets.csv\": no such file or folder\n",
    }

    write_file("logs/desks.csv", "time,event,desk\n")
    expect run_command("visits logs") == CommandResult {
      exit_code: 2,
      stderr: "waits: desks.csv:1: the header has no ticket column\n",
    }
  })
}

test "a reader that goes away ends the tool with 141" with scenarios {
  with_example(() => {
    process = start_command("visits logs")
    process.close_output()
    expect process.wait_for_exit(1m) == 141
  })
}

test "the office's language can be another" with scenarios {
  with_example(() => {
    output = run_command("languages logs --office-language spanish").stdout
    expect output.lines().map(line => "{line.cut(' ').0}")
      == ["Language", "spanish", "Somali", "Vietnamese", "English"]
  })
}

test "a blank language is the office's, and English can need an interpreter" with scenarios {
  story = """
    09:00 opened 1
    09:00 issued A1 service=food language=English
    09:01 issued A2 service=food
    09:02 called A2 desk=1
    09:03 started 1 ticket=A2
    09:10 finished 1 ticket=A2
    09:20 on Amal language=English
    09:21 called A1 desk=1
    09:21 assigned Amal ticket=A1
    09:22 started 1 ticket=A1
    09:30 finished 1 ticket=A1
    09:30 released Amal
    """
  lines = """
    Language  Visits  Mean  Median  Longest  Extra  Compared  Clerk  Interpreter  Both  Neither  Overtaken  Early calls  Unfinished
    Spanish        1   2.0     2.0        2    0.0         1      0            0     0        2          0            0           0
    English        1  22.0    22.0       22   20.0         1      0           12     8        2          1            0           0
    """
  expect_table("languages --office-language Spanish", story, lines)
}

test "the office's language can't be blank, and loses the spaces around it" with scenarios {
  with_example(() => {
    refusal = run_command("languages logs --office-language '{each("", " ", "\t\u{a0}")}'")
    expect refusal.exit_code == 2 and refusal.stdout == ""
    expect refusal.stderr.contains("--office-language") and refusal.stderr.contains("blank")
    expect run_command("languages logs --office-language ' English\u{a0}'")
      == run_command("languages logs")
  })
}
