import server/scenarios { CommandResult, run_command, start_command, write_file }
import ./commands { desk_log, expect_table, interpreter_log, ticket_log, with_example }

fn expect_output(arguments: Str, lines: Str) {
  with_example(() => {
    expect run_command(arguments) == CommandResult { stdout: "{lines}\n" }
  })
}

test "languages sums up the example's waits" with scenarios {
  lines = """
    Language    Visits  Mean  Median  Longest  Extra  Compared  Clerk  Interpreter  Both  Neither  Overtaken  Early calls  Unfinished
    English          5   8.4     7.0       17    0.0         5     36            0     0        6          0            0           0
    Somali           1  53.0    53.0       53   35.0         1      3            5    38        7          1            1           0
    Vietnamese       1  42.0    42.0       42   36.0         1      0           20    22        0          1            0           1
    Spanish          2   6.5     6.5       10   -2.5         2      2            6     3        2          0            1           0
    """
  expect_output("languages logs", lines)
}

test "the office's language can be another" with scenarios {
  with_example(() => {
    output = run_command("languages logs --office-language spanish").stdout
    expect output.lines().map(line => "{line.cut(' ').0}")
      == ["Language", "spanish", "Somali", "Vietnamese", "English"]
  })
}

test "early-calls lists the example's early calls" with scenarios {
  lines = """
    Date        Called  Visit  Language  Service  Desk  Available  Then
    2027-01-04  09:14   F2     Spanish   food     2     09:19      served with an interpreter at 09:20
    2027-01-04  09:20   H2/H4  Somali    housing  1     09:45      sent back to the queue at 09:22
    """
  expect_output("early-calls logs", lines)
}

test "visits lists the example's visits" with scenarios {
  lines = """
    Date        Visit  Language    Services       Arrived  Ended  Outcome   Waited  Overtakers
    2027-01-04  H1     Spanish     housing        09:00    09:19  finished       3           0
    2027-01-04  H2/H4  Somali      housing, food  09:02    10:22  finished      53           2
    2027-01-04  F1     English     food           09:04    09:13  finished       1           0
    2027-01-04  H3     English     housing        09:06    09:34  finished      17           0
    2027-01-04  F2     Spanish     food           09:10    09:31  finished      10           0
    2027-01-04  F3     English     food           09:16    09:40  finished      16           0
    2027-01-04  H5     English     housing        09:28    09:48  finished       7           0
    2027-01-04  F4     Vietnamese  food           09:33    10:15  left          42           1
    2027-01-04  F5     English     food           09:41    09:52  finished       1           0
    """
  expect_output("visits logs", lines)
}

test "stretches labels the wait of the example's Somali visitor" with scenarios {
  with_example(() => {
    lines = run_command("stretches logs").stdout.lines().map(line => "{line}")
    expect lines.filter(line => line.contains("Visit") or line.contains("Somali")) == [
      "Date        Visit  Language    Service  From   To     Minutes  Where   Missing      Overtaken by",
      "2027-01-04  H2/H4  Somali      housing  09:02  09:19       17  queue   both",
      "2027-01-04  H2/H4  Somali      housing  09:19  09:20        1  queue   interpreter",
      "2027-01-04  H2/H4  Somali      housing  09:20  09:22        2  desk 1  interpreter",
      "2027-01-04  H2/H4  Somali      housing  09:22  09:23        1  queue   interpreter",
      "2027-01-04  H2/H4  Somali      housing  09:23  09:34       11  queue   both         H3 at 09:23",
      "2027-01-04  H2/H4  Somali      housing  09:34  09:35        1  queue   interpreter",
      "2027-01-04  H2/H4  Somali      housing  09:35  09:45       10  queue   both         H5 at 09:35",
      "2027-01-04  H2/H4  Somali      housing  09:45  09:48        3  queue   clerk",
      "2027-01-04  H2/H4  Somali      housing  09:48  09:50        2  queue   neither",
      "2027-01-04  H2/H4  Somali      housing  09:50  09:51        1  desk 1  neither",
      "2027-01-04  H2/H4  Somali      food     10:06  10:10        4  queue   neither",
    ]
  })
}

test "--csv prints the same table for a spreadsheet" with scenarios {
  lines = [
    "\u{feff}Date,Called,Visit,Language,Service,Desk,Available,Then\r",
    "2027-01-04,09:14,F2,Spanish,food,2,09:19,served with an interpreter at 09:20\r",
    "2027-01-04,09:20,H2/H4,Somali,housing,1,09:45,sent back to the queue at 09:22\r",
  ]

  expect_output("early-calls logs --csv", lines.join("\n"))
}

test "a name in a log can't run as a formula or control the terminal" with scenarios {
  with_example(() => {
    write_file("logs/tickets.csv", ticket_log.replace("Vietnamese", "=1+1\u{1b}[2J"))
    expect run_command("languages logs --csv").stdout.contains("'=1+1")
    expect not run_command("languages logs {each("", "--csv")}").stdout.contains("\u{1b}")
  })
}

test "each day has its own tickets, and the usual wait is taken from all days" with scenarios {
  with_example(() => {
    next_day = "2027-01-05 09:00,issued,F1,food,Arabic,,\n2027-01-05 09:10,left,F1,,,,\n"
    write_file("logs/tickets.csv", ticket_log + next_day)
    write_file("logs/interpreters.csv", "{interpreter_log}2027-01-05 09:00,on,Lucia,,Spanish\n")
    result = run_command("languages logs --csv")
    expect result.exit_code == 0
    expect result.stdout.contains("\nArabic,1,10.0,10.0,10,4.0,1,0,0,10,0,0,0,1\r\n")
  })
}

test "a row that doesn't fit gives a warning and exit code 1, with the table" with scenarios {
  with_example(() => {
    table = run_command("visits logs").stdout
    write_file("logs/tickets.csv", "{ticket_log}2027-01-04 10:20,left,X1,,,,\n")
    expect run_command("visits logs") == CommandResult {
      exit_code: 1,
      stdout: table,
      stderr: "waits: warning: tickets.csv:23: ticket X1 hasn't been issued that day, so the row is skipped\n",
    }
  })
}

test "every command prints the warnings of every log and every day" with scenarios {
  with_example(() => {
    write_file("logs/tickets.csv", "{ticket_log}2027-01-05 09:00,issued,A1,food,,,\n")
    write_file("logs/desks.csv", "{desk_log}2027-01-03 09:00,closed,1,,\n")
    write_file("logs/interpreters.csv", "{interpreter_log}2027-01-05 09:30,released,Amal,,\n")
    result =
      run_command("{each("languages", "early-calls", "visits", "stretches", "staffing")} logs")
    expect result.exit_code == 1
    expect result.stderr.lines() == [
      "waits: warning: desks.csv:25: desk 1 isn't open, so the row is skipped",
      "waits: warning: tickets.csv:23: A1 has no ending, so it's counted until 09:30",
      "waits: warning: interpreters.csv:11: Amal isn't assigned, so the row is skipped",
    ]
  })
}

test "a log that can't be read gives exit code 2, and no table" with scenarios {
  with_example(() => {
    expect run_command("visits x") == CommandResult {
      exit_code: 2,
      stderr: "waits: \"x/tickets.csv\": no such file or folder\n",
    }

    write_file("logs/desks.csv", "time,event,desk\n")
    expect run_command("visits logs") == CommandResult {
      exit_code: 2,
      stderr: "waits: desks.csv:1: the header has no ticket column\n",
    }
  })
}

test "a reader that goes away ends the tool with 141" with scenarios {
  with_example(() => {
    process = start_command("visits logs")
    process.close_output()
    expect process.wait_for_exit(1m) == 141
  })
}

test "clearing a no-show's ticket adds nothing to their wait" with scenarios {
  story = """
    09:00 opened 1 service=housing
    09:00 on Amal language=Somali
    09:00 issued A1 service=housing
    09:05 issued A2 service=housing
    09:06 issued A3 service=housing language=Somali
    09:10 called A1 desk=1
    09:12 no_show 1 ticket=A1
    09:12 called A2 desk=1
    09:13 started 1 ticket=A2
    09:45 finished 1 ticket=A2
    09:45 called A3 desk=1
    09:45 assigned Amal ticket=A3
    09:46 started 1 ticket=A3
    10:00 finished 1 ticket=A3
    10:00 released Amal
    17:00 left A1
    """
  lines = """
    Language  Visits  Mean  Median  Longest  Extra  Compared  Clerk  Interpreter  Both  Neither  Overtaken  Early calls  Unfinished
    English        2  10.0    10.0       12    0.0         2      2            0     0       18          0            0           1
    Somali         1  40.0    40.0       40   30.0         1     35            0     0        5          0            0           0
    """
  expect_table("languages", story, lines)
}

test "calling a no-show again only keeps the desk busy" with scenarios {
  story = """
    09:00 opened 1 service=food
    09:00 issued A1 service=food
    09:01 called A1 desk=1
    09:03 no_show 1 ticket=A1
    09:10 issued A2 service=food
    09:12 called A1 desk=1
    09:15 no_show 1 ticket=A1
    09:16 called A1 desk=1
    09:18 left A1
    09:20 called A2 desk=1
    09:21 started 1 ticket=A2
    09:30 finished 1 ticket=A2
    """
  lines = """
    Date        Visit  Language  Service  From   To     Minutes  Where   Missing  Overtaken by
    2027-01-07  A1     English   food     09:00  09:01        1  queue   neither
    2027-01-07  A1     English   food     09:01  09:03        2  desk 1  neither
    2027-01-07  A2     English   food     09:10  09:12        2  queue   neither
    2027-01-07  A2     English   food     09:12  09:15        3  queue   clerk
    2027-01-07  A2     English   food     09:15  09:16        1  queue   neither
    2027-01-07  A2     English   food     09:16  09:18        2  queue   clerk
    2027-01-07  A2     English   food     09:18  09:20        2  queue   neither
    2027-01-07  A2     English   food     09:20  09:21        1  desk 1  neither
    """
  expect_table("stretches", story, lines)
}

test "a no-show who turns up has waited through the gap" with scenarios {
  story = """
    09:00 opened 1 service=food
    09:00 issued A1 service=food
    09:01 issued A2 service=food
    09:02 issued A3 service=food
    09:03 called A1 desk=1
    09:04 no_show 1 ticket=A1
    09:05 called A2 desk=1
    09:06 no_show 1 ticket=A2
    09:07 called A3 desk=1
    09:08 no_show 1 ticket=A3
    09:10 called A1 desk=1
    09:11 no_show 1 ticket=A1
    09:20 called A1 desk=1
    09:21 started 1 ticket=A1
    09:25 reissued A4 replaces=A3
    09:30 finished 1 ticket=A1
    09:31 called A2 desk=1
    09:33 returned 1 ticket=A2
    09:40 left A4
    09:50 called A2 desk=1
    09:52 no_show 1 ticket=A2
    17:00 left A2
    """
  lines = """
    Date        Visit  Language  Services  Arrived  Ended  Outcome   Waited  Overtakers
    2027-01-07  A1     English   food      09:00    09:30  finished      21           0
    2027-01-07  A2     English   food      09:01    09:52  no show       51           0
    2027-01-07  A3/A4  English   food      09:02    09:40  left          38           0
    """
  expect_table("visits", story, lines)
}

test "a reissue shows that someone who had left is back, even while they're called" with scenarios {
  story = """
    09:00 opened 1 service=food
    09:00 issued A1 service=food
    09:10 left A1
    09:30 called A1 desk=1
    09:32 reissued A2 replaces=A1
    09:40 left A2
    """
  lines = """
    Date        Visit  Language  Services  Arrived  Ended  Outcome  Waited  Overtakers
    2027-01-07  A1/A2  English   food      09:00    09:40  left         40           0
    """
  expect_table("visits", story, lines)
}

test "the office's language can't be blank, and loses the spaces around it" with scenarios {
  with_example(() => {
    refusal = run_command("languages logs --office-language '{each("", " ", "\t\u{a0}")}'")
    expect refusal.exit_code == 2 and refusal.stdout == ""
    expect refusal.stderr.contains("--office-language") and refusal.stderr.contains("blank")
    expect run_command("languages logs --office-language ' English\u{a0}'")
      == run_command("languages logs")
  })
}

test "an interpreter who's released from their last visitor stays with the next" with scenarios {
  story = """
    08:00 opened 1
    08:00 opened 2
    08:00 on Amal language=Somali
    08:00 issued E1 service=food
    08:01 left E1
    09:00 issued A1 service=food language=Somali
    09:01 called A1 desk=1
    09:01 assigned Amal ticket=A1
    09:02 started 1 ticket=A1
    09:10 issued A2 service=food language=Somali
    09:15 issued A3 service=food language=Somali
    09:20 finished 1 ticket=A1
    09:20 called A2 desk=1
    09:20 assigned Amal ticket=A2
    09:20 released Amal ticket=A1
    09:21 started 1 ticket=A2
    09:25 called A3 desk=2
    09:50 finished 1 ticket=A2
    09:50 released Amal ticket=A2
    09:50 assigned Amal ticket=A3
    09:50 started 2 ticket=A3
    10:00 finished 2 ticket=A3
    10:00 released Amal
    """
  lines = """
    Date        Called  Visit  Language  Service  Desk  Available  Then
    2027-01-07  09:25   A3     Somali    food     2     09:50      served with an interpreter at 09:50
    """
  expect_table("early-calls", story, lines)
}

test "a release has to name its own visitor, by any of their numbers" with scenarios {
  story = """
    08:00 opened 1
    08:00 opened 2
    08:00 on Amal language=Somali
    08:00 issued E1 service=food
    08:01 left E1
    09:00 issued A1 service=food
    09:01 reissued B1 replaces=A1 language=Somali
    09:02 called B1 desk=1
    09:02 assigned Amal ticket=B1
    09:03 started 1 ticket=B1
    09:05 issued A2 service=food language=Somali
    09:10 released Amal ticket=A2
    09:20 finished 1 ticket=B1
    09:20 released Amal ticket=A1
    09:30 left A2
    """
  lines = """
    Date        Visit  Language  Service  From   To     Minutes  Where   Missing      Overtaken by
    2027-01-07  E1     English   food     08:00  08:01        1  queue   neither
    2027-01-07  A1/B1  Somali    food     09:00  09:02        2  queue   neither
    2027-01-07  A1/B1  Somali    food     09:02  09:03        1  desk 1  neither
    2027-01-07  A2     Somali    food     09:05  09:20       15  queue   interpreter
    2027-01-07  A2     Somali    food     09:20  09:30       10  queue   neither
    """
  warning = "interpreters.csv:4: Amal isn't assigned to A2, so the row is skipped"
  expect_table("stretches", story, lines, warning)
}

test "a call with no ending doesn't bring back someone who had gone" with scenarios {
  story = """
    08:00 opened 1
    08:00 opened 2
    08:00 opened 3
    09:00 issued A1 service=food
    09:00 issued A2 service=food
    09:05 called A2 desk=2
    09:06 started 2 ticket=A2
    09:10 left A1
    09:20 finished 2 ticket=A2
    09:30 called A1 desk=1
    09:40 called A2 desk=2
    17:00 closed 3
    """
  lines = """
    Date        Visit  Language  Services  Arrived  Ended  Outcome   Waited  Overtakers
    2027-01-07  A1     English   food      09:00    09:10  left          10           0
    2027-01-07  A2     English   food      09:00    09:20  finished       6           0
    """
  warnings = """
    tickets.csv:7: A2 had ended, so its wait for this call isn't counted
    tickets.csv:2: A1's last call has no ending, so its desk is counted as busy until 17:00
    tickets.csv:6: A1 had gone and didn't answer, so the call is left out of its visit
    tickets.csv:3: A2's last call has no ending, so its desk is counted as busy until 17:00
    tickets.csv:7: A2 had gone and didn't answer, so the call is left out of its visit
    """
  expect_table("visits", story, lines, warnings)
}

test "an interpreter who came and went within a minute was available in it" with scenarios {
  story = """
    08:00 opened 1
    08:00 issued E1 service=food
    08:01 left E1
    09:00 issued A1 service=food language=Somali
    09:05 called A1 desk=1
    09:20 assigned Phone ticket=A1
    09:20 started 1 ticket=A1
    09:20 finished 1 ticket=A1
    09:20 released Phone
    """
  lines = """
    Date        Called  Visit  Language  Service  Desk  Available  Then
    2027-01-07  09:05   A1     Somali    food     1     09:20      served with an interpreter at 09:20
    """
  expect_table("early-calls", story, lines)
}

test "a late handover gets no warning if its release is in the same minute" with scenarios {
  released = each("09:20", "09:21")
  story = """
    08:00 opened 1
    08:00 issued E1 service=food
    08:01 left E1
    09:00 on Amal language=Somali
    09:00 issued A1 service=food language=Somali
    09:01 called A1 desk=1
    09:01 assigned Amal ticket=A1
    09:02 started 1 ticket=A1
    09:10 issued A2 service=food language=Somali
    09:19 finished 1 ticket=A1
    09:20 called A2 desk=1
    09:20 assigned Amal ticket=A2
    {released} released Amal ticket=A1
    09:21 started 1 ticket=A2
    09:30 finished 1 ticket=A2
    09:30 released Amal ticket=A2
    09:40 off Amal
    """
  lines = """
    Language  When   Days  Visits  Uncovered  Held  Busy  Clerk ready  Peak  Early calls  On duty  Idle
    Somali    09:00     1       1          0     1     9            1     1            0       40    11
    """
  warnings = """
    interpreters.csv:4: Amal was never released from A1, and is counted as busy until now
    interpreters.csv:5: Amal isn't assigned to A1, so the row is skipped
    """
  expect_table("staffing", story, lines, if released == "09:20" { "" } else { warnings })
}

test "that release can name an old number, and follow other rows" with scenarios {
  story = """
    08:00:01 opened 1
    08:00:05 issued E1 service=food
    08:01:05 left E1
    09:00:01 on Amal language=Somali
    09:00:10 issued A1 service=food
    09:01:10 reissued B1 replaces=A1 language=Somali
    09:02:10 assigned Amal ticket=B1
    09:03:10 issued A2 service=food language=Somali
    09:04:10 issued A3 service=food language=Somali
    09:05:10 left B1
    09:15:05 assigned Amal ticket=A3
    09:15:20 assigned Amal ticket=A2
    09:15:30 called A2 desk=1
    09:15:40 released Amal ticket=A1
    09:16:10 started 1 ticket=A2
    09:20:10 left A3
    09:30:10 finished 1 ticket=A2
    09:30:20 released Amal
    """
  lines = """
    Date        Visit  Language  Service  From   To     Minutes  Where   Missing      Overtaken by
    2027-01-07  E1     English   food     08:00  08:01        1  queue   neither
    2027-01-07  A1/B1  Somali    food     09:00  09:05        5  queue   neither
    2027-01-07  A2     Somali    food     09:03  09:15       12  queue   interpreter
    2027-01-07  A2     Somali    food     09:15  09:16        1  desk 1  neither
    2027-01-07  A3     Somali    food     09:04  09:15       11  queue   interpreter
    2027-01-07  A3     Somali    food     09:15  09:20        5  queue   both
    """
  expect_table("stretches", story, lines)
}
