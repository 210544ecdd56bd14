// Rule 7, on logs that contradict themselves: the rebuilt day and its warnings together have to
// account for every row, and the rows and the warnings for every ending. And a row has to account
// for each visit that goes on after its visitor had gone.
import random
import ./day { Day }
import ./logs { DayLog, DeskEvent, InterpreterEvent, Row, Source, TicketEvent }
import ./roster { Duty, Roster }
import ./stories { AnyRow, EventName, Ticket, Time, Two, log_of, story_of }
import ./timeline { Minute, Timeline, clock }
import ./visit { Place, Visit }

fn Day.warns<Event>(self, source: Source, row: Row<Event>, words: Str) -> Bool {
  @warnings.any(
    warning => warning.source == source
      and warning.line == row.line
      and warning.message.contains(words)
  )
}

fn Day.skips<Event>(self, source: Source, row: Row<Event>) -> Bool {
  @warns(source, row, "the row is skipped")
}

// Says whether a timeline has a change in this minute, from one value to the next, that fits.
fn has_change<T>(timeline: Timeline<T>, at: Minute, fits: fn(T, T) -> Bool) -> Bool {
  changes = timeline.changes
  for i in 1..changes.size {
    if changes[i].at == at and fits(changes[i - 1].value, changes[i].value) { return true }
  }

  false
}

fn Day.moves(self, ticket: Text, at: Minute, fits: fn(Place, Place) -> Bool) -> Bool {
  @visits.any(visit => {
    visit.tickets.has(ticket)
      and has_change(visit.steps, at, (from, to) => fits(from.place, to.place))
  })
}

// Says whether a holder of the ticket was in such a place for any part of the minute.
fn Day.was(self, ticket: Text, at: Minute, fits: fn(Place) -> Bool) -> Bool {
  @moves(ticket, at, (from, _) => fits(from))
    or @visits.any(
      visit => visit.tickets.has(ticket) and visit.steps.at(at) is some(step) and fits(step.place)
    )
}

// Returns the visits that had ended as no-shows by the end of a minute.
fn Day.no_shows(self, at: Minute) -> List<Visit> {
  @visits.filter(visit => visit.place() is :ended(:no_show) and visit.steps.last_changed() <= at)
}

// Calling such a ticket again, or clearing it, leaves no trace in its visit.
fn Day.is_dropped(self, ticket: Text, at: Minute) -> Bool {
  @no_shows(at).any(visit => visit.tickets.has(ticket))
}

fn Day.shows_ticket_row(self, row: Row<TicketEvent>) -> Bool {
  (ticket, at) = (row.subject, row.minute())
  match row.event {
    :issued(_, _, cell) => {
      arrived = if cell is :at(minute) and not @warns(:tickets, row, "taken as blank") {
        minute
      } else {
        at
      }

      @visits.any(visit => visit.arrived == arrived and visit.tickets[0] == ticket)
    }
    :called(desk) => @was(ticket, at, place => place.desk() == desk)
      or @warns(:tickets, row, "the call is left out")
      or @is_dropped(ticket, at)
    :reissued(replaces, _, _, _) => @warns(:tickets, row, "is a new visit")
      or @visits.any(visit => visit.tickets.has(ticket) and visit.tickets.has(replaces))
    :left => @moves(ticket, at, (_, to) => to is :ended(:left))
      or @was(ticket, at, place => place is :ended(:finished))
      or @is_dropped(ticket, at)
  }
}

fn changes_duty<Event>(roster: Roster, row: Row<Event>, fits: fn(Duty, Duty) -> Bool) -> Bool {
  roster.workers.get(row.subject) is some(duties) and has_change(duties, row.minute(), fits)
}

fn ends_shift(from: Duty, to: Duty) -> Bool { from != Duty {} and to == Duty {} }

fn Day.shows_desk_row(self, row: Row<DeskEvent>) -> Bool {
  desk = row.subject
  match row.event {
    :opened(services) => changes_duty(@desks, row, (_, to) => to.skills == :listed(services))
    :closed => changes_duty(@desks, row, ends_shift)
    :handled(ticket, :no_show) if @is_dropped(ticket, row.minute()) => true
    :handled(ticket, action) => @moves(ticket, row.minute(), (from, to) => match action {
      :started => from == :called(desk) and to == :served(desk)
      :finished => from == :served(desk) and to is :ended(:finished) | :queued
      :referred(_) =>
        to is :queued and (from == :served(desk) or @warns(:desks, row, "all the same"))
      :returned => to is :queued and (from.desk() == desk or @warns(:desks, row, "all the same"))
      :no_show => from == :called(desk) and to is :ended(:no_show)
    })
  }
}

fn Day.shows_interpreter_row(self, row: Row<InterpreterEvent>) -> Bool {
  changes_duty(@interpreters, row, (from, to) => match row.event {
    :on(languages) => to.skills == :listed(languages)
    :off => ends_shift(from, to)
    :assigned(ticket) => to.visitor is some(id) and @visits[id].tickets.has(ticket)
    :released(none) => from.visitor is not none and to.visitor is none
    :released(some(ticket)) =>
      from.visitor is some(id) and @visits[id].tickets.has(ticket) and to.visitor != id
  })
}

fn expect_every_row_counted(day: Day, log: DayLog) {
  for row in log.tickets { expect day.shows_ticket_row(row) or day.skips(:tickets, row) }
  for row in log.desks { expect day.shows_desk_row(row) or day.skips(:desks, row) }
  for row in log.interpreters {
    expect day.shows_interpreter_row(row) or day.skips(:interpreters, row)
  }

  arrivals = log.tickets.count(row => {
    (row.event is :issued(_, _, _) and not day.skips(:tickets, row))
      or day.warns(:tickets, row, "is a new visit")
  })

  expect day.visits.size == arrivals
}

fn expect_every_ending_backed(day: Day, log: DayLog, at: Minute) {
  places = day.visits.flat_map(
    visit => visit.steps.changes.filter(change => change.at == at).map(change => change.value.place)
  )

  tickets = log.tickets.filter(row => row.minute() == at and not day.skips(:tickets, row))
  desks = log.desks.filter(row => row.minute() == at and not day.skips(:desks, row))
  messages = day.warnings
    .filter(warning => match warning.source {
      :tickets => tickets.any(row => row.line == warning.line)
      :desks => desks.any(row => row.line == warning.line)
      :interpreters => false
    })
    .map(warning => warning.message)

  // Each missed call shows, except those that follow the one at which a visit ended.
  let_go = messages.filter(message => message.ends_with("taken as a no-show"))
  no_shows = day.no_shows(at)
  fewest = no_shows.count(visit => visit.steps.last_changed() == at)
    + desks.count(row => row.event is :handled(ticket, :no_show) and not day.is_dropped(ticket, at))
    + let_go.count(message => not no_shows.any(visit => message.contains(" {visit.name()},")))
  most = desks.count(row => row.event is :handled(_, :no_show)) + let_go.size
  expect fewest <= places.count(place => place is :ended(:no_show)) <= most
  expect places.count(place => place is :ended(:unknown))
    == messages.count(message => message.ends_with("counted until now"))
      + day.warnings.count(warning => warning.message.ends_with("counted until {clock(at)}"))

  // These rows needn't end a visit: a visitor may leave after finishing, or have another ticket.
  expect places.count(place => place is :ended(:left)) <= tickets.count(row => row.event is :left)
  expect places.count(place => place is :ended(:finished))
    <= desks.count(row => row.event is :handled(_, :finished))
      + messages.count(message => message.ends_with("taken to have finished now"))
}

// A `finished` counts too, since it stands in for a missing `started`.
fn turns_up(visit: Visit, log: DayLog, since: Minute) -> Bool {
  log.tickets.any(row => {
    row.minute() >= since
      and row.event is :reissued(replaces, _, _, _)
      and visit.tickets.has(replaces)
  })
    or log.desks.any(row => {
      row.minute() >= since
        and row.event is :handled(ticket, action)
        and action is not :no_show
        and visit.tickets.has(ticket)
    })
}

fn expect_no_wait_after_going(day: Day, log: DayLog) {
  for visit in day.visits {
    for position, change in visit.steps.changes {
      if change.value.place is :ended(:no_show | :left | :finished) {
        expect position == visit.steps.changes.size - 1 or turns_up(visit, log, change.at)
      }
    }
  }
}

fn expect_accounted_for(rows: [AnyRow]) {
  log = log_of(story_of(rows))
  rebuilt = day.rebuild(log, "English")
  expect_every_row_counted(rebuilt, log)
  expect_no_wait_after_going(rebuilt, log)
  for minute in [0, 9 * 60, 9 * 60 + 1, 9 * 60 + 20, 9 * 60 + 40, 23 * 60 + 59] {
    expect_every_ending_backed(rebuilt, log, minute)
  }
}

test "no row is skipped, and no ending is guessed, without a warning" (rows: List<AnyRow>) {
  expect_accounted_for(rows)
}

// A generated list is mostly short, and some contradictions take five or six rows to set up.
test "in a long log, no row is skipped, and no ending is guessed, without a warning" (seed: u32) {
  var rng = random.new(seed)
  expect_accounted_for(List.filled_by(150, _ => AnyRow {
    time: Time.all[rng.below(Time.all.size)],
    event: EventName.all[rng.below(EventName.all.size)],
    ticket: rng.below(3),
    other: rng.below(3),
    worker: rng.below(2),
    skill: rng.below(2),
    arrived: Time.all.get(rng.below(2 * Time.all.size)),
  }))
}
