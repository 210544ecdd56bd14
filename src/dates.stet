// The days that the command is asked about.
import time
import ./logs { DayLog }

// Both ends are included, and an end that's missing leaves no day out.
pub data Dates { from: time.Date? = none, to: time.Date? = none }

fn Dates.has(self, date: time.Date) -> Bool { (@from else date) <= date <= (@to else date) }

// Drops the other days. Each day is rebuilt from its own log alone, so that changes none of these.
pub fn Dates.choose(self, edit day_logs: List<DayLog>) {
  claim day_logs == (old day_logs).filter(log => {
    not (@from is some(first) and log.date < first) and not (@to is some(last) and log.date > last)
  })

  day_logs.retain(log => @has(log.date))
}

// Lists the options that were given, as they're written on the command line.
pub fn Dates.options(self) -> List<Text> {
  var options = List<Text>()
  if @from is some(date) { options.push("--from {date}") }
  if @to is some(date) { options.push("--to {date}") }
  options
}
