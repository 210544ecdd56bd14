import server/scenarios { CommandResult, run_command, write_file }
import ./commands { desk_log, expect_table, interpreter_log, ticket_log, with_example, with_story }
import ./stories { short_day }

// Repeats the example's rows on each of these days of January 2027.
fn write_example_on(days: [Int]) {
  for (name, log) in [
    ("tickets", ticket_log),
    ("desks", desk_log),
    ("interpreters", interpreter_log),
  ] {
    (header, some(rows)) = log.cut('\n') else panic("the example has rows")
    copies = days.map(day => rows.replace("2027-01-04", "2027-01-0{day}"))
    write_file("logs/{name}.csv", "{header}\n{copies.join("")}")
  }
}

test "choosing dates is the same as having only those days in the logs" with scenarios {
  command = each("languages", "early-calls", "visits", "stretches", "staffing")
  (options, first, last) = each(
    ("--from 2027-01-04", 4, 9),
    ("--to 2027-01-04", 1, 4),
    ("--from 2027-01-03 --to 2027-01-05", 3, 5),
    ("--from 2027-01-06 --to 2027-01-06", 6, 6),
  )
  days: List<Int> = [6, 2, 4, 5]
  with_example(() => {
    write_example_on(days)
    chosen = run_command("{command} logs {options}")
    write_example_on(days.filter(day => first <= day <= last))
    expect chosen.exit_code == 0 and chosen == run_command("{command} logs")
  })
}

test "choosing dates changes no visit, stretch or early call on them" with scenarios {
  command = each("early-calls", "visits", "stretches")
  with_example(() => {
    // The first day leaves a visitor at a desk, and an interpreter with them.
    write_file("logs/tickets.csv", "{ticket_log}2027-01-03 09:00,issued,H1,food,Somali,,\n")
    write_file("logs/desks.csv", "{desk_log}2027-01-03 09:05,started,1,H1,\n")
    write_file("logs/interpreters.csv", "{interpreter_log}2027-01-03 09:09,assigned,Amal,H1,\n")
    whole = run_command("{command} logs --csv").stdout
    date = each("2027-01-03", "2027-01-04")
    chosen = run_command("{command} logs --csv --from {date} --to {date}").stdout
    expect chosen.lines().size > 1
    expect chosen.lines()[1..] == whole.lines().filter(line => line.starts_with(date))
  })
}

test "Extra and the warnings go by the chosen dates alone" with scenarios {
  first_day = short_day("2027-01-04", served: "09:02", issued: "09:10")
  without_interpreter = first_day.lines().filter(line => not line.contains("Amal")).join("\n")
  story = """
    {without_interpreter}
    {short_day("2027-01-05", served: "09:04", issued: "09:22")}
    {short_day("2027-01-06", served: "09:10", issued: "09:18")}
    {short_day("2027-01-07", served: "09:01", issued: "09:25")}
    """
  lines = """
    Language  Visits  Mean  Median  Longest  Extra  Compared  Clerk  Interpreter  Both  Neither  Overtaken  Early calls  Unfinished
    English        2   7.0     7.0       10    0.0         2      0            0     0       14          0            0           0
    Somali         2  10.0    10.0       12    3.0         2      0           18     2        0          0            0           0
    """
  expect_table("languages --from 2027-01-05 --to 2027-01-06", story, lines)
  with_story(story, () => {
    expect run_command("languages logs --to 2027-01-06").stderr.contains("2027-01-04 has no rows")
  })
}

test "a visit in the office's language on another date prevents no warning" with scenarios {
  with_example(() => {
    next_day = "2027-01-05 09:00,issued,F1,food,Arabic,,\n2027-01-05 09:10,left,F1,,,,\n"
    write_file("logs/tickets.csv", ticket_log + next_day)
    warning = "no visit is in English"
    expect not run_command("visits logs").stderr.contains(warning)
    expect run_command("visits logs --from 2027-01-05").stderr.contains(warning)
  })
}

test "with dates chosen, lines, spellings and errors come from the whole files" with scenarios {
  story = """
    2027-01-04
    09:00 issued a1 service=FOOD
    2027-01-05
    09:00 issued A1 service=food
    """
  lines = """
    Date        Visit  Language  Services  Arrived  Ended  Outcome  Waited  Overtakers
    2027-01-05  a1     English   FOOD      09:00    09:00  unknown       0           0
    """
  expect_table(
    "visits --from 2027-01-05",
    story,
    lines,
    "tickets.csv:3: a1 has no ending, so it's counted until 09:00",
  )

  with_story(story, () => {
    write_file("logs/desks.csv", "time,event,desk,ticket,service\n2027-01-04 09:00,opened,,,")
    expect run_command("visits logs --from 2027-01-05")
      == CommandResult { exit_code: 2, stderr: "waits: desks.csv:2: the desk column is empty\n" }
  })
}

test "dates on which no log has a row give the headings and a warning" with scenarios {
  options = each("--to 2026-12-31", "--from 2027-01-05", "--from 2027-01-03 --to 2027-01-03")
  headings = "Date  Visit  Language  Services  Arrived  Ended  Outcome  Waited  Overtakers"
  warning = "no log has a row on the dates chosen by {options}"
  expect_table(
    "visits {options}",
    short_day("2027-01-04", served: "09:02", issued: "09:10"),
    headings,
    warning,
  )
}

test "a bad date, or --from after --to, gives exit code 2" with scenarios {
  (options, named) = each(
    ("--from 2027-01-05 --to 2027-01-04", "--from"),
    ("--from 2027-02-30", "--from"),
    ("--from 2027-1-4", "--from"),
    ("--from ''", "--from"),
    ("--to 20270104", "--to"),
    ("--to '2027-01-04 09:00'", "--to"),
  )
  with_example(() => {
    refusal = run_command("{each("visits", "staffing")} logs {options}")
    expect refusal.exit_code == 2 and refusal.stdout == "" and refusal.stderr.contains(named)
  })
}
