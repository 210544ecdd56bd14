// The likely mistakes that get a warning even when the rows agree. The one about --from and --to is
// in dates.tests.
import server/scenarios { run_command }
import ./commands { expect_table, with_story }
import ./stories { Two }

test "a day that needs an interpreter and has no rows for any gets a warning" with scenarios {
  story = """
    2027-01-04
    09:00 opened 1 service=food
    09:00 on Amal language=Somali
    09:00 issued A1 service=food
    09:02 called A1 desk=1
    09:03 started 1 ticket=A1
    09:10 finished 1 ticket=A1
    2027-01-05
    09:00 opened 1 service=food
    09:00 issued A1 service=food language=Somali
    09:04 called A1 desk=1
    09:05 started 1 ticket=A1
    09:20 finished 1 ticket=A1
    """
  lines = """
    Date        Called  Visit  Language  Service  Desk  Available  Then
    2027-01-05  09:04   A1     Somali    food     1     never      served without an interpreter at 09:05
    """
  warning = "interpreters.csv: 2027-01-05 has no rows, so no interpreter is counted as available"
  expect_table("early-calls", story, lines, warning)
}

test "a desk that starts a service it doesn't list gets a warning" with scenarios {
  story = """
    09:00 opened 1 service=snap
    09:00 issued A1 service=food
    09:05 called A1 desk=1
    09:06 started 1 ticket=A1
    09:15 finished 1 ticket=A1
    """
  lines = """
    Date        Visit  Language  Service  From   To     Minutes  Where   Missing  Overtaken by
    2027-01-07  A1     English   food     09:00  09:05        5  queue   clerk
    2027-01-07  A1     English   food     09:05  09:06        1  desk 1  neither
    """
  warning = "desks.csv:3: desk 1 doesn't list food, so it isn't counted as free for it"
  expect_table("stretches", story, lines, warning)
}

test "logs with no visit in the office's language get a warning" with scenarios {
  story = """
    09:00 opened 1 service=food
    09:00 on Amal language=so
    09:00 issued A1 service=food language=en
    09:05 called A1 desk=1
    09:06 started 1 ticket=A1
    09:15 finished 1 ticket=A1
    """
  lines = """
    Language  Visits  Mean  Median  Longest  Extra  Compared  Clerk  Interpreter  Both  Neither  Overtaken  Early calls  Unfinished
    en             1   6.0     6.0        6                0      0            6     0        0          0            1           0
    """
  warning = "no visit is in English, the --office-language, so all are taken to need an interpreter"
  expect_table("languages", story, lines, warning)
}

type Service = food | housing
type Offer = everything | both | only(Service)
type Tongue = blank | english | somali

data Visitor { tongue: Tongue, service: Service, desk: Two }

data Workday { has_interpreter: Bool, offers: [Offer; 2], visitors: List<Visitor> }
  where visitors.size <= 5

type Workdays = List<Workday> where it.size <= 3

// A story whose rows agree with each other, and the warnings that it should get all the same.
data Draft { story: List<Text> = [], warnings: List<Text> = [] }

// The line of desks.csv that has the latest row.
fn Draft.desk_line(self) -> Int {
  1 + @story.count(
    line => line.words().get(1) is some(event) and stories.source_of(event) is :desks
  )
}

fn Draft.add(edit self, date: Str, workday: Workday) {
  @story.push(date)
  for desk, offer in workday.offers {
    services = match offer {
      :everything => ""
      :both => "food;housing"
      :only(service) => service.name
    }

    @story.push("09:00 opened {desk} service={services}")
  }

  // The last visit comes first in the files, so that a first line isn't also the earliest.
  var served = Set<(Int, Service)>()
  for i, visitor in workday.visitors {
    (hour, desk, service) = (15 - i, visitor.desk, visitor.service)
    language = if visitor.tongue is :blank { "" } else { visitor.tongue.name }
    @story.push("{hour}:00 issued A{i} service={service.name} language={language}")
    @story.push("{hour}:05 started {desk} ticket=A{i}")
    if served.add((desk, service)) and workday.offers[desk] is :only(listed) and listed != service {
      problem = "desk {desk} doesn't list {service.name}, so it isn't counted as free for it"
      @warnings.push("desks.csv:{@desk_line()}: {problem}")
    }

    @story.push("{hour}:10 finished {desk} ticket=A{i}")
  }

  if workday.has_interpreter {
    @story.push("09:00 on Lucia language=Spanish")
  } else if workday.visitors.any(visitor => visitor.tongue is :somali) {
    problem = "{date} has no rows, so no interpreter is counted as available"
    @warnings.push("interpreters.csv: {problem}")
  }
}

test "logs that agree get a warning for each likely mistake, and no other" (workdays: Workdays)
    with scenarios {
  var draft = Draft {}
  for i, workday in workdays { draft.add("2027-01-0{i + 1}", workday) }
  visitors = workdays.flat_map(workday => workday.visitors)
  if not visitors.is_empty() and visitors.all(visitor => visitor.tongue is :somali) {
    draft.warnings.push(
      "no visit is in English, the --office-language, so all are taken to need an interpreter"
    )
  }

  with_story(draft.story.join("\n"), () => {
    result = run_command("visits logs")
    expect result.stderr == draft.warnings.map(warning => "waits: warning: {warning}\n").join("")
    expect result.exit_code == if draft.warnings.is_empty() { 0 } else { 1 }
  })
}
