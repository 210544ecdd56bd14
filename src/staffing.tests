import server/scenarios { run_command }
import ./commands { expect_table, with_example, with_story }
import ./stories { day_of, short_day }

fn rows_of(stories: [Str]) -> List<Row> {
  rows(stories.map(story => day_of(story)), "English", :hour)
}

test "duty is split at the hour, and stops at the day's last row" {
  story = """
    09:40 on Amal language=Somali;somali
    09:50 issued A1 service=food language=Somali
    09:55 assigned Amal ticket=A1
    10:05 released Amal
    10:05 left A1
    10:10 on Bashir language=Somali
    11:00 opened 1
    """
  expect rows_of([story]) == [
    Row { language: "Somali", when: When { hour: 9 }, counts: Counts { on_duty: 20, idle: 15 } },
    Row { language: "Somali", when: When { hour: 10 }, counts: Counts { on_duty: 110, idle: 105 } },
  ]
}

test "the office's language, and a shift with no minutes, get no row" {
  story = """
    09:00 on Amal language=ENGLISH
    09:10 on Lucia language=Spanish
    09:10 off Lucia
    09:30 on Bashir language=Somali
    """
  expect rows_of([story]).is_empty()
}

test "a visit counts once in each of its hours, and the peak is of one minute of one day" {
  story = """
    22:58 issued A1 service=food language=Somali
    23:10 issued A2 service=food language=Somali
    23:20 left A1
    23:20 issued A3 service=food language=Somali
    23:59 left A2
    """
  counts = rows_of([story, story]).map(row => row.counts)
  expect counts == [
    Counts { days: 2, visits: 2, uncovered: 4, peak: 1 },
    Counts { days: 2, visits: 6, uncovered: 2 * (20 + 49 + 39), peak: 2 },
  ]
}

test "languages go by their short minutes in all, and then by name in any case" {
  story = """
    08:00 on Amal language=Éwé;Zulu;dari;Arabic
    08:30 off Amal
    09:00 issued A1 service=food language=Hmong
    09:03 left A1
    09:58 issued A2 service=food language=Somali
    10:02 left A2
    """
  expect rows_of([story]).map(row => "{row.language} {row.when.hour}")
    == ["Somali 9", "Somali 10", "Hmong 9", "Arabic 8", "dari 8", "Zulu 8", "Éwé 8"]
}

// Two Somali visitors arrive before their interpreter's shift begins.
const late_interpreter = """
  09:30 opened 1 service=housing
  09:30 issued A1 service=housing
  09:30 called A1 desk=1
  09:31 started 1 ticket=A1
  09:40 issued A2 service=housing language=Somali
  09:45 issued A3 service=housing language=Somali
  09:50 finished 1 ticket=A1
  09:52 called A2 desk=1
  10:05 on Amal language=Somali;Arabic
  10:05 assigned Amal ticket=A2
  10:06 started 1 ticket=A2
  10:20 finished 1 ticket=A2
  10:20 released Amal
  10:22 called A3 desk=1
  10:22 assigned Amal ticket=A3
  10:23 started 1 ticket=A3
  10:35 finished 1 ticket=A3
  10:35 released Amal
  11:10 closed 1
  11:10 off Amal
  """

test "staffing shows the hours before and after a shift begins" with scenarios {
  lines = """
    Language  When   Days  Visits  Uncovered  Held  Busy  Clerk ready  Peak  Early calls  On duty  Idle
    Somali    09:00     1       2         35     0     0           12     2            1        0     0
    Somali    10:00     1       2         10     0    15            5     2            0       55    27
    Somali    11:00     0       0          0     0     0            0     0            0       10    10
    Arabic    10:00     0       0          0     0     0            0     0            0       55    27
    Arabic    11:00     0       0          0     0     0            0     0            0       10    10
    """
  expect_table("staffing", late_interpreter, lines)
}

test "staffing takes --csv and --office-language" with scenarios {
  lines = [
    "\u{feff}Language,When,Days,Visits,Uncovered,Held,Busy,Clerk ready,Peak,Early calls,On duty,Idle\r",
    "Arabic,10:00,0,0,0,0,0,0,0,0,55,27\r",
    "Arabic,11:00,0,0,0,0,0,0,0,0,10,10\r",
  ]

  with_story(late_interpreter, () => {
    expect run_command("staffing logs --csv --office-language somali").stdout
      == "{lines.join("\n")}\n"
  })
}

test "staffing tells a held interpreter from a busy one" with scenarios {
  story = """
    09:00 opened 1 service=housing
    09:00 opened 2 service=food
    09:00 on Lucia language=Spanish
    09:00 on Mateo language=Spanish
    09:00 issued A1 service=housing language=Spanish
    09:00 issued A2 service=food language=Spanish
    09:01 called A1 desk=1
    09:01 called A2 desk=2
    09:01 assigned Lucia ticket=A1
    09:01 assigned Mateo ticket=A2
    09:02 started 1 ticket=A1
    09:02 started 2 ticket=A2
    09:05 issued A3 service=housing language=Spanish
    09:10 referred 1 ticket=A1 service=food
    09:20 finished 2 ticket=A2
    09:21 called A1 desk=2
    09:22 started 2 ticket=A1
    09:26 released Mateo
    09:28 called A3 desk=1
    09:28 assigned Mateo ticket=A3
    09:29 started 1 ticket=A3
    09:30 finished 2 ticket=A1
    09:30 released Lucia
    09:35 issued A4 service=food
    09:36 called A4 desk=2
    09:36 started 2 ticket=A4
    09:40 finished 1 ticket=A3
    09:40 released Mateo
    09:45 finished 2 ticket=A4
    09:50 off Lucia
    09:50 off Mateo
    """
  lines = """
    Language  When   Days  Visits  Uncovered  Held  Busy  Clerk ready  Peak  Early calls  On duty  Idle
    Spanish   09:00     1       1          0    16     5           16     1            0      100    34
    """
  expect_table("staffing", story, lines)
}

test "staffing allows for the phone, a corrected language and a missing off" with scenarios {
  story = """
    09:00 opened 1
    09:00 opened 2
    09:00 on Amal language=Somali;English;Arabic
    09:00 issued A1 service=food language=Arabic
    09:01 called A1 desk=1
    09:01 assigned Amal ticket=A1
    09:02 started 1 ticket=A1
    09:04 issued A2 service=food language=Somali
    09:05 issued A3 service=food language=Hmong
    09:06 issued A4 service=food
    09:08 called A3 desk=2
    09:08 assigned Phone ticket=A3
    09:09 started 2 ticket=A3
    09:10 reissued A5 replaces=A4 language=Hmong
    09:14 left A2
    09:15 finished 1 ticket=A1
    09:15 released Amal
    09:18 left A5
    09:20 finished 2 ticket=A3
    09:20 released Phone
    10:00 issued A6 service=food language=Dari
    10:00 called A6 desk=1
    10:00 started 1 ticket=A6
    10:10 finished 1 ticket=A6
    10:15 issued A7 service=food
    10:16 called A7 desk=1
    10:17 started 1 ticket=A7
    10:30 finished 1 ticket=A7
    """
  lines = """
    Language  When   Days  Visits  Uncovered  Held  Busy  Clerk ready  Peak  Early calls  On duty  Idle
    Hmong     09:00     1       2         15     0     0            8     2            0        0     0
    Somali    09:00     1       1          0     0    10            4     1            0       60    46
    Somali    10:00     0       0          0     0     0            0     0            0       30    30
    Arabic    09:00     0       0          0     0     0            0     0            0       60    46
    Arabic    10:00     0       0          0     0     0            0     0            0       30    30
    Dari      10:00     0       0          0     0     0            0     0            1        0     0
    """
  expect_table("staffing", story, lines)
}

// The days are a Sunday, a Monday, a Friday and another Monday.
fn two_weeks() -> Text {
  """
    {short_day("2027-01-03", served: "09:01", issued: "09:25")}
    {short_day("2027-01-04", served: "09:02", issued: "09:10")}
    09:15 issued B2 service=food language=Somali
    09:40 assigned Amal ticket=B2
    09:40 called B2 desk=1
    09:40 started 1 ticket=B2
    09:50 finished 1 ticket=B2
    09:50 released Amal
    {short_day("2027-01-08", served: "09:04", issued: "09:22")}
    {short_day("2027-01-11", served: "09:10", issued: "09:18")}
    """
}

test "staffing by weekday adds up each weekday's days, from Monday on" with scenarios {
  lines = """
    Language  When       Days  Visits  Uncovered  Held  Busy  Clerk ready  Peak  Early calls  On duty  Idle
    Somali    Mon 09:00     2       3         47     0    10           30     2            0       50    20
    Somali    Fri 09:00     1       1          8     0     0            8     1            0       25    15
    Somali    Sun 09:00     1       1          5     0     0            5     1            0       25    15
    """
  expect_table("staffing --by weekday", two_weeks(), lines)
}

test "staffing by date has rows for just the chosen dates" with scenarios {
  lines = """
    Language  When              Days  Visits  Uncovered  Held  Busy  Clerk ready  Peak  Early calls  On duty  Idle
    Somali    2027-01-08 09:00     1       1          8     0     0            8     1            0       25    15
    Somali    2027-01-11 09:00     1       1         12     0     0           10     1            0       25    15
    """
  expect_table("staffing --by date --from 2027-01-08", two_weeks(), lines)
}

test "staffing is by hour unless --by says otherwise, before or after the command" with scenarios {
  with_story(two_weeks(), () => {
    expect run_command("staffing logs --by hour") == run_command("staffing logs")
    expect run_command("--by date staffing logs") == run_command("staffing logs --by date")
  })
}

test "another value of --by, or --by with another command, gives exit code 2" with scenarios {
  arguments = each(
    "staffing logs --by month",
    "staffing logs --by ''",
    "staffing logs --by",
    "languages logs --by hour",
    "early-calls logs --by weekday",
    "visits logs --by date",
    "--by hour stretches logs",
  )
  with_example(() => {
    refusal = run_command(arguments)
    expect refusal.exit_code == 2 and refusal.stdout == "" and refusal.stderr.contains("--by")
  })
}
