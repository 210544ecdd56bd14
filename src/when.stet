// The hours that `staffing` has rows for.
import time
import ./timeline { clock }

pub type Split = hour | weekday | date

const weekday_names: List<Text> = ["Mon", "Tue", "Wed", "Thu", "Fri", "Sat", "Sun"]

// The days that one row adds up. Monday is 1.
pub type Period = all | weekday(Int) | date(time.Date)

pub data When { period: Period = :all, hour: Int }

pub fn Split.period(self, date: time.Date) -> Period {
  match self {
    :hour => :all
    :weekday => :weekday(date.weekday())
    :date => :date(date)
  }
}

// Puts the rows of one split in order of time.
pub fn When.rank(self) -> Int {
  match @period {
    :all => @hour
    :weekday(weekday) => weekday * 24 + @hour
    :date(date) => Int(date.day_number()) * 24 + @hour
  }
}

pub fn When.label(self) -> Text {
  start = clock(@hour * 60)
  match @period {
    :all => start
    :weekday(weekday) => "{weekday_names[weekday - 1]} {start}"
    :date(date) => "{date} {start}"
  }
}

test "weekdays run from Mon to Sun, and a day's hours come before the next day's" {
  monday = time.Date.of(2026, 12, 28) else panic("that's a date")
  week = monday.through(monday.plus_days(6) else panic("that's a date"))
  expect week.map(date => When { period: Split.weekday.period(date), hour: 0 }.label())
    == ["Mon 00:00", "Tue 00:00", "Wed 00:00", "Thu 00:00", "Fri 00:00", "Sat 00:00", "Sun 00:00"]

  split = each(Split.weekday, Split.date)
  for i in 1..week.size {
    late = When { period: split.period(week[i - 1]), hour: 23 }
    expect late.rank() < When { period: split.period(week[i]), hour: 0 }.rank()
  }
}
