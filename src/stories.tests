// Lets a test tell a day as one list of lines, such as "09:05 called A1 desk=1".
import ./day { Day }
import ./logs

// After the time, the event and its subject, a line names its other cells.
pub fn day_of(story: Str) -> Day {
  var texts = logs.Source.all.map(source => {
    "time,event,{source.subject},{source.other_columns.join(",")}\n"
  })

  for line in story.lines() {
    words = line.words().list()
    source: logs.Source = match words[1] {
      "issued" | "called" | "reissued" | "left" => :tickets
      "on" | "off" | "assigned" | "released" => :interpreters
      else => :desks
    }

    cells = source.other_columns.map(column => {
      "{words.filter_map(word => word.strip_prefix("{column}=")).first() else ""}"
    })

    texts[Int(source)].add("2027-01-07 {words[0]},{words[1]},{words[2]},{cells.join(",")}\n")
  }

  days = logs.read(texts[0], texts[1], texts[2]) catch problem { panic("{problem.describe()}") }
  day.rebuild(days[0], "English")
}
