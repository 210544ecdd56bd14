// One visitor's stay, from their arrival to their departure.
import ./timeline { Change, Minute, Timeline }

// A visit's position in its day's list of visits.
pub type VisitId = Size

pub table Outcome | text: Str {
  finished        | "finished"
  left            | "left"
  no_show         | "no show"
  unknown         | "unknown"
}

// A visitor who has been called to a desk is still waiting, until their service starts.
pub type Place = queued | called(desk: Text) | served(desk: Text) | ended(Outcome)

pub fn Place.is_waiting(self) -> Bool { self is :queued | :called(_) }

pub fn Place.desk(self) -> Str? {
  match self {
    :called(desk) | :served(desk) => desk
    :queued | :ended(_) => none
  }
}

pub data Step { place: Place, service: Text }

// Whether a visitor has gone. Their place can't say, since a desk may call someone who has gone,
// and a visit that's cut off ends with its visitor still there. `step` is the one at which they
// went. The visit ends there, unless they turn up and so are present again.
pub type Presence =
  | present
  // Calling them again is ordinary. Their later steps are kept all day, in case they turn up.
  | missed_call(step: Size)
  // Calling them is a slip, unless they answer. The calls since are at these lines of the ticket
  // log.
  | left_or_finished(step: Size, call_lines: List<Int>)

// Returns the step at which the visitor went, if they have gone.
fn Presence.departure(self) -> Size? {
  if self is :missed_call(step) | :left_or_finished(step, _) { step } else { none }
}

pub type Visit {
  pub readonly arrived: Minute,
  pub readonly tickets: List<Text>,
  pub readonly language: Text?,  // What they need an interpreter for, if they need one.
  pub readonly service: Text,    // What they need now or, while they're being served, next.
  pub readonly steps: Timeline<Step>,
  pub readonly presence: Presence = :present,
  pub readonly last_reissued: Minute? = none,
  newest_ticket: Text,  // This needn't be the last of `tickets`, since they may get a number back.
}
  // The visit's history starts at the arrival, and nothing that happens later moves the arrival.
  claim @steps.changes[0].at == @arrived
  claim every method { @arrived == old @arrived }

  // Someone who missed a call or left spends the gap in the queue that they went from.
  claim every i in 1..@steps.changes.size {
    if @steps.changes[i - 1].value.place is :ended(:no_show | :left) {
      @steps.changes[i].value.service == @steps.changes[i - 1].value.service
    }
  }

  // Nobody is queuing or being served who hasn't turned up.
  claim if @presence.departure() is some(step) {
    step < @steps.changes.size
      and @steps.changes[step].value.place is :ended(:left | :finished | :no_show)
      and @steps.latest().place is :called(_) | :ended(_)
  }

  // That step tells a no-show from the others, and only a no-show can go again without turning up.
  claim if @presence is :missed_call(step) { @steps.changes[step].value.place is :ended(:no_show) }
  claim if @presence is :left_or_finished(step, _) {
    @steps.changes[step].value.place is :ended(:left | :finished)
      and (step == @steps.changes.size - 1 or @steps.latest().place is :called(_))
  }

pub fn Visit.new(at: Minute, ticket: Str, service: Str, language: Str?) -> Visit {
  claim result.arrived == at

  steps = Timeline.new(at, Step { place: :queued, service })
  Visit { arrived: at, tickets: [ticket], language, service, steps, newest_ticket: ticket }
}

// A visit goes by all of its tickets, as in A3/A9.
pub fn Visit.name(self) -> Text { @tickets.join("/") }

pub fn Visit.place(self) -> read Place { @steps.latest().place }

// Says whether the visit is still going on, with this as its newest ticket.
pub fn Visit.needs(self, ticket: Str) -> Bool {
  @place() is not :ended(_) and @newest_ticket == ticket
}

// The visit's steps as far as the visitor's departure, if they haven't turned up since.
pub spec fn Visit.until_departure(self) -> [Change<Step>]? {
  @steps.changes[..(try @presence.departure()) + 1]
}

// The time of the first call that the visitor has missed since they last turned up.
pub spec fn Visit.missed_at(self) -> Minute? {
  if @presence is :missed_call(step) { @steps.changes[step].at } else { none }
}

pub fn Visit.move(edit self, at: Minute, take place: Place) {
  claim if place is :called(_) or (place is :ended(_) and (old @presence) is :missed_call(_)) {
    @until_departure() == (old self).until_departure()
  }

  // Someone who missed a call or gave up, and then turns up again, has been waiting all along.
  if @place() is :ended(:no_show | :left) {
    @steps.set(@steps.last_changed(), Step { ..@steps.latest(), place: :queued })
  }

  match place {
    :called(_) => {}
    :ended(_) if @presence is :missed_call(_) => {}
    :ended(:no_show) => @presence = :missed_call(@steps.changes.size)
    :ended(:left | :finished) => @presence = :left_or_finished(@steps.changes.size, [])
    :queued | :served(_) | :ended(:unknown) => @presence = :present
  }

  @steps.set(at, Step { place, service: @service })
}

// Keeps the line of a `called` row, if it will need a warning unless the visitor turns up.
pub fn Visit.note_call(edit self, line: Int) {
  if edit @presence is :left_or_finished(_, call_lines) { call_lines.push(line) }
}

// Ends the visit with no service finished. Someone who has gone can only fail to answer again.
pub fn Visit.end(edit self, at: Minute, outcome: Outcome) {
  match @presence {
    :present => @move(at, :ended(outcome))
    :missed_call(_) => @move(at, :ended(if outcome is :left { :left } else { :no_show }))
    :left_or_finished(_, _) => @end_at_departure()
  }
}

// If the visitor has gone, takes back all that followed, so that the visit ends as it did then.
pub fn Visit.end_at_departure(edit self) {
  step = @presence.departure() else return
  @steps.truncate(step + 1)
  if edit @presence is :left_or_finished(_, call_lines) { call_lines.clear() }
}

pub fn Visit.refer(edit self, at: Minute, service: Str) {
  @service = service
  @move(at, :queued)
}

// Says whether a ticket that was given during this service leaves the visitor needing another.
pub fn Visit.has_next_service(self) -> Bool { @service != @steps.latest().service }

// Ends the service at a desk. That ends the visit too, unless there's a next service to wait for.
pub fn Visit.finish(edit self, at: Minute) {
  @move(at, if @has_next_service() { :queued } else { :ended(:finished) })
}

// Gives the visitor another ticket, which may be for another service.
pub fn Visit.reissue(edit self, at: Minute, ticket: Str, service: Str?) {
  // Wherever they are, that shows them to be in the office.
  claim @presence is :present

  @tickets.push_unique(ticket)
  @newest_ticket = ticket
  @last_reissued = at
  @presence = :present
  if @place() is :ended(_) { @move(at, :queued) }
  if service is some(needed) and needed != @service {
    if @place() is :served(_) { @service = needed } else { @refer(at, needed) }
  }
}

// The correction holds for the whole visit, since the visitor's language was the same all along.
pub fn Visit.correct_language(edit self, language: Str?) { @language = language }

pub fn Visit.is_waiting(self, minute: Minute) -> Bool {
  @steps.at(minute) is some(step) and step.place.is_waiting()
}

pub fn Visit.is_at_desk(self, minute: Minute) -> Bool {
  @steps.at(minute) is some(step) and step.place.desk() is not none
}

pub fn Visit.minutes_waited(self) -> Int {
  var minutes = 0
  for minute in @arrived..@steps.last_changed() {
    if @is_waiting(minute) { minutes += 1 }
  }

  minutes
}

// Returns the minutes waited for each service that the visitor got, or was waiting for at the end.
// Time in a wrong queue counts toward the service that they turned out to need.
pub fn Visit.waits_by_service(self) -> Map<Text, Int> {
  changes = @steps.changes
  var waits = Map<Text, Int>(), minutes = 0
  for i in 1..changes.size {
    if changes[i - 1].value.place.is_waiting() { minutes += changes[i].at - changes[i - 1].at }
    if changes[i].value.place is :served(_) or i == changes.size - 1 {
      waits.get_or_insert(changes[i].value.service, 0) += minutes
      minutes = 0
    }
  }

  waits
}

// Lists the services that the visitor queued for, in order and once each.
pub fn Visit.services(self) -> List<Text> {
  var services = List<Text>()
  for change in @steps.changes { services.push_unique(change.value.service) }
  services
}
