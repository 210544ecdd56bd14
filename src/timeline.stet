// A value that changes in the course of a day, such as where a visitor is or what a clerk is doing.

pub const minutes_per_day = 24 * 60

// Counted from midnight, on the office's own clock.
pub type Minute = Int where 0 <= it < minutes_per_day

// Formats a number of minutes since midnight, as in 09:05.
pub fn clock(minutes: Int) -> Text { "{(minutes / 60).zero_pad(2)}:{(minutes % 60).zero_pad(2)}" }

pub data Change<T> { at: Minute, value: T }

pub type Timeline<T> { pub readonly changes: List<Change<T>> }
  claim @changes.size > 0
  claim every j in 0..@changes.size {
    every i in 0..j { @changes[i].at <= @changes[j].at }
  }

pub fn Timeline.new(at: Minute, take value: T) -> Timeline<T> {
  Timeline { changes: [Change { at, value }] }
}

pub fn Timeline.latest(self) -> read T { @changes[@changes.size - 1].value }

pub fn Timeline.last_changed(self) -> Minute { @changes[@changes.size - 1].at }

pub fn Timeline.set(edit self, at: Minute, take value: T) {
  require at >= @last_changed()

  @changes.push(Change { at, value })
}

// Takes back all but the first changes.
pub fn Timeline.truncate(edit self, size: Size) {
  require size > 0

  @changes.truncate(size)
}

// Returns the position of the change that holds for a minute, or none before the first change. If
// several changes fall in one minute, the last of them holds for the whole of it.
pub fn Timeline.position_at(self, minute: Minute) -> Size? {
  claim (result is none) == (minute < @changes[0].at)
  claim if result is some(found) {
    found < @changes.size
      and @changes[found].at <= minute
      and every later in found + 1..@changes.size { @changes[later].at > minute }
  }

  Size.of(@changes.partition_point(change => change.at <= minute) - 1)
}

pub fn Timeline.at(self, minute: Minute) -> read T? {
  claim (result is none) == (minute < @changes[0].at)
  claim if result is some(value) and @position_at(minute) is some(position) {
    identical(value, @changes[position].value)
  }

  @changes[try @position_at(minute)].value
}

test "a minute has the last value that was set in it or before it" {
  var timeline = Timeline.new(10, 'a')
  timeline.set(12, 'b')
  timeline.set(12, 'c')
  expect timeline.at(9) is none
  expect timeline.at(10) == 'a' and timeline.at(11) == 'a'
  expect timeline.at(12) == 'c' and timeline.at(1439) == 'c'
}

expect clock(545) == "09:05"
