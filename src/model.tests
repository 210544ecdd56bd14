// Plays out random days in a small office, writing its three logs and noting what's true at the end
// of each minute. The program then has to print the same things from the logs alone.
// coincidences.tests lists what these days leave out.
import random
import time
import ./coincidences { Coincidence }
import ./day { Day }
import ./stories { day_of }
import ./tables
import ./when { Split }

const services: List<Text> = ["housing", "food"]
const tongues: List<Text> = ["English", "Somali", "Arabic"]
const offered: List<Text> = ["housing", "food", "housing;food"]  // By each desk.
const spoken: List<Text> = ["Somali", "Somali;Arabic"]           // By each interpreter.
const longest_line = 10                                          // In minutes, for a ticket.

// One minute of waiting. The overtakers are those who started out of turn in it.
pub data Waited { at: Int, service: Text, desk: Int?, missing: Text, overtakers: List<Int> }

// One minute in which a visitor lacked an interpreter, and one of an interpreter's duty.
pub data Lacked { person: Int, at: Int, reason: Text, has_clerk: Bool }
pub data Worked { interpreter: Int, at: Int, is_idle: Bool }

// What a minute held for anyone who had no ticket yet. `reasons` has the languages that lacked an
// interpreter.
pub data Past { has_clerk: List<Text>, reasons: Map<Text, Text>, events: List<Event> }

pub data Ending { at: Int, outcome: Text }

pub data Person {
  arrived: Int,
  first_ticket_at: Int,
  language: Text,
  service: Text,
  ticket: Text,
  tickets: List<Text>,
  services: List<Text>,
  desk: Int? = none,
  is_misfiled: Bool,  // Their ticket has the wrong language.
  is_served: Bool = false,
  next_service: Text? = none,  // From a ticket that they were given while being served.
  has_left: Bool = false,      // That's the log's last word on them, but they'll be back.
  has_missed: Bool = false,    // They missed a call, and will turn up but haven't yet.
  is_answering: Bool = false,  // They had left, and their latest call brought them back.
  ending: Ending? = none,
  last_sought: Int = 0,  // When a desk last gave up calling them as a no-show.
  minutes: List<Waited> = [],
  by_service: Map<Text, Int> = Map(),
}

pub fn Person.needs(self) -> Text { @next_service else @service }

pub fn Person.is_no_show(self) -> Bool { @ending?.outcome == "no show" }

fn Person.has_finished(self) -> Bool { @ending?.outcome == "finished" }

// Counts the waiting since the last service toward the one that's needed now.
fn Person.settle(edit self) {
  unsettled = @minutes.size - @by_service.values().sum()
  @by_service.get_or_insert(@service, 0) += unsettled
}

pub data Call {
  person: Int,
  at: Int,
  desk: Int,
  service: Text,
  is_early: Bool = false,
  available: Int? = none,
  sequel: Text = "",
  sequel_at: Int? = none,
  ended_at: Int? = none,
  is_serving: Bool = false,
  is_interpreted: Bool = false,
}

pub data Interpreter { is_on: Bool = false, person: Int? = none }

// An interpreter's going straight from one person to another.
pub data Handover { interpreter: Int, from: Int, at: Int, is_released: Bool = false }

pub data Turn { person: Int, desk: Int }

// Something that happened, and that matters until the end of its minute.
pub type Event =
  | began_with_interpreter(person: Int)  // They were waiting together as the minute began.
  | assigned(person: Int)
  | reissued(person: Int)
  | started(person: Int, service: Text)
  | walked_up(person: Int, desk: Int)  // They started with no call.
  | finished(person: Int, desk: Int)   // That was their last service.
  | missed(person: Int, desk: Int)
  | closed(desk: Int)
  | vacated(desk: Int)          // Its call was ended by a row of the ticket log.
  | freed_nobody(ticket: Text)  // A release named this number.

pub data World {
  // Each row will have a second of its own, so no order within a minute is guessed.
  is_exact: Bool,
  now: Int = 9 * 60 - longest_line,
  people: List<Person> = [],
  holders: Map<Text, Int> = Map(),
  calls: List<Call> = [],
  open: List<Bool> = [false, false, false],
  interpreters: List<Interpreter> = [Interpreter {}, Interpreter {}],
  lacked: List<Lacked> = [],
  worked: List<Worked> = [],
  past: Map<Int, Past> = Map(),
  story: List<Text> = [],
  unended: List<Int> = [],
  warnings: List<Text> = [],  // What the calls in vain and stray releases should be reported as.
  handovers: List<Handover> = [],
  tried: List<Turn> = [],  // The calls that were missed since their desk last served anyone.
  // Those repeated before a return, until the desk starts, opens or closes.
  repeated: List<Turn> = [],
  this_minute: List<Event> = [],
}

fn World.note(edit self, take event: Event) { @this_minute.push(event) }

pub fn World.has_just(self, event: Event) -> Bool { @this_minute.has(event) }

fn World.avoids(self, coincidence: Coincidence) -> Bool { coincidence.is_left_out(self) }

fn hh_mm(minute: Int) -> Text { "{(minute / 60).zero_pad(2)}:{(minute % 60).zero_pad(2)}" }

fn World.log(edit self, line: Str) { @story.push("{hh_mm(@now)} {line}") }

fn World.occupant(self, desk: Int) -> Int? { @people.find_where(person => person.desk == desk) }

fn World.pick(self, edit rng: random.Rng, fits: fn(Person) -> Bool) -> Int? {
  var ids = List<Int>()
  for id, person in @people {
    if person.ending is none and fits(person) { ids.push(id) }
  }

  try rng.choice(ids)
}

// Notes what came of a person's latest call, if nothing has yet.
fn World.answer_call(edit self, id: Int, sequel: Str) {
  edit call = @calls.last_where(call => call.person == id) else return
  if call.is_serving or call.sequel_at is none { call.ended_at = @now }
  call.is_serving = sequel == "served"
  if call.sequel_at is none {
    call.sequel = sequel
    call.sequel_at = @now
  }
}

fn World.send_to_queue(edit self, id: Int, service: Str) {
  @answer_call(id, "sent back to the queue")
  @people[id] = Person { ..@people[id], desk: none, is_served: false, next_service: none, service }
  @people[id].has_missed = false
  @people[id].services.push_unique(service)
}

fn World.end_visit(edit self, id: Int, outcome: Str) {
  @answer_call(id, outcome)
  @send_to_queue(id, @people[id].needs())
  @people[id].ending = Ending { at: @now, outcome }

  // Now and then, an interpreter isn't released until later.
  if outcome != "unknown" and @story.size % 3 == 0 { return }
  for i in 0..@interpreters.size {
    if @interpreters[i].person == id { @release(i) }
  }
}

// Now and then a number is used again: one that was replaced, or whose visit is over.
fn World.new_ticket(edit self, edit rng: random.Rng, id: Int) -> Text {
  var ticket = "T{@story.size}"
  if rng.below(3) == 0 and rng.choice(@holders.keys()) is some(used) and @is_spare(used, id) {
    ticket = used
  }

  @holders[ticket] = id
  ticket
}

fn World.is_spare(self, ticket: Str, taker: Int) -> Bool {
  id = @holders[ticket]
  is_in_use = @people[id].ticket == ticket and @people[id].ending is none
  not is_in_use
    and not @avoids(:number_reused_as_row_names_it(ticket))
    and not @avoids(:number_given_back_at_desk(ticket, taker))
    and not @avoids(:old_number_reused_during_call(ticket))
}

fn World.arrive(edit self, edit rng: random.Rng) {
  ticket = @new_ticket(edit rng, @people.size)
  service = services[rng.below(2)]
  language = tongues[rng.below(3)]
  filed = if rng.below(5) == 0 { tongues[rng.below(3)] } else { language }
  is_noted = rng.below(2) == 0
  arrived = if is_noted { @now - rng.below(longest_line + 1) } else { @now }
  cell = if is_noted { "{date}T{hh_mm(arrived)}:{rng.below(60).zero_pad(2)}" } else { "" }
  @log("issued {ticket} service={service} language={filed} arrived={cell}")
  @people.push(Person {
    arrived,
    first_ticket_at: @now,
    language,
    service,
    ticket,
    tickets: [ticket],
    services: [service],
    is_misfiled: filed != language,
  })

  for at in arrived..@now { @note_wait_for_ticket(@people.size - 1, at) }
}

// A reissue corrects a wrong language, and otherwise leaves it blank.
fn World.reissue(edit self, edit rng: random.Rng, id: Int, service: Str) {
  ticket = @new_ticket(edit rng, id)
  person = @people[id]
  language = if person.is_misfiled { person.language } else { "" }
  @log("reissued {ticket} replaces={person.ticket} service={service} language={language}")
  @people[id] = Person {
    ..person,
    ticket,
    is_misfiled: false,
    has_left: false,
    has_missed: false,
    is_answering: false,
    ending: none,
  }

  @people[id].tickets.push_unique(ticket)
  @note(:reissued(id))
  if @people[id].is_served {
    @people[id].next_service = service
  } else if service != @people[id].service {
    if @people[id].desk is some(desk) { @note(:vacated(desk)) }
    @send_to_queue(id, service)
  }
}

fn World.act_at_door(edit self, edit rng: random.Rng) {
  service = services[rng.below(2)]
  match rng.below(11) {
    0..=4 => @arrive(edit rng)
    5..=7 => {
      id = @pick(edit rng, _ => true) else return
      keeps_service = @avoids(:recall_ended_by_reissue(id))
      @reissue(edit rng, id, if keeps_service { @people[id].service } else { service })
    }
    8 => {
      id = @pick(edit rng, person => person.desk is none and not person.has_left) else return
      if rng.below(2) == 0 { return @leave(edit rng, id) }
      @log("left {@people[id].ticket}")
      @people[id].has_left = true
    }
    9 => {
      // A no-show's ticket is cleared.
      id = @pick_absent(edit rng) else return
      if @people[id].is_no_show() { @log("left {@people[id].ticket}") }
    }
    else => {
      // Someone whose service is over asks for another ticket.
      id = @people.find_last_where(person => person.has_finished()) else return
      if @holders[@people[id].ticket] == id { @reissue(edit rng, id, service) }
    }
  }
}

fn World.leave(edit self, edit rng: random.Rng, id: Int) {
  person = @people[id]
  if person.is_misfiled or person.has_left or person.has_missed {
    @reissue(edit rng, id, person.service)
  }

  @log("left {@people[id].ticket}")
  @end_visit(id, "left")
}

// Half of those who miss a call are still there, and go on waiting until they turn up.
fn World.miss_call(edit self, edit rng: random.Rng, id: Int, desk: Int) {
  ticket = copy @people[id].ticket
  if rng.below(2) == 0 { @log("called {ticket} desk={desk}") }  // One more try.
  @log("no_show {desk} ticket={ticket}")
  @note(:missed(id, desk))
  @tried.push(Turn { person: id, desk })
  if rng.below(2) == 0 and not @people[id].has_missed { return @end_visit(id, "no show") }
  @answer_call(id, "no show")
  @send_to_queue(id, @people[id].service)
  @people[id].has_missed = true
}

// Calls someone who isn't in the office. That keeps the desk busy, and does nothing to their visit.
// It's ordinary if they're a no-show, and otherwise gets warnings.
fn World.call_in_vain(edit self, edit rng: random.Rng, id: Int, desk: Int) {
  ticket = copy @people[id].ticket
  is_no_show = @people[id].is_no_show()
  var warnings = List<Text>()
  if @people[id].has_finished() {
    warnings.push("{@name(id)} had ended, so its wait for this call isn't counted")
  }

  @open[desk] = false
  for _ in 0..=rng.below(2) {
    @log("called {ticket} desk={desk}")
    warnings.push("{@name(id)} had gone and didn't answer, so the call is left out of its visit")
    for _ in 0..rng.below(3) { @end_minute() }
  }

  if is_no_show and rng.below(2) == 0 {
    @log("left {ticket}")
    @note(:vacated(desk))
  } else {
    @log("no_show {desk} ticket={ticket}")
  }

  warnings.push("{@name(id)} had already gone, so the row is skipped")
  if is_no_show { @people[id].last_sought = @now } else { @warnings.append(warnings) }
  @open[desk] = true
  @note(:missed(id, desk))
  @tried.push(Turn { person: id, desk })
}

fn World.pick_absent(self, edit rng: random.Rng) -> Int? {
  var ids = List<Int>()
  for id, person in @people {
    is_absent = (person.has_left and not person.has_missed) or person.ending is not none
    if @avoids(:call_that_gets_warning(id)) { continue }
    if is_absent and @holders[person.ticket] == id { ids.push(id) }
  }

  try rng.choice(ids)
}

fn World.start(edit self, id: Int, desk: Int) {
  @log("started {desk} ticket={@people[id].ticket}")
  @answer_call(id, "served")
  @tried.retain(turn => turn.desk != desk)
  @repeated.retain(turn => turn.desk != desk)
  @people[id] = Person { ..@people[id], is_served: true, has_missed: false }
  @people[id].settle()
  @note(:started(id, @people[id].service))
}

fn World.act_at_desk(edit self, edit rng: random.Rng, desk: Int) {
  id = @occupant(desk) else return @act_at_empty_desk(edit rng, desk)
  ticket = copy @people[id].ticket
  if not @avoids(:repeat_at_any_time) and rng.below(4) == 0 { @log("called {ticket} desk={desk}") }

  // Days that can't have that repeat have one just before a return or a finish instead.
  repeats =
    @avoids(:repeat_at_any_time) and not @avoids(:repeat_after_reissue(id)) and rng.below(3) == 0
  roll = rng.below(6)
  if roll == 0 or (roll < 4 and @people[id].is_misfiled) {
    if repeats {
      @log("called {ticket} desk={desk}")
      @repeated.push(Turn { person: id, desk })
    }

    @log("returned {desk} ticket={ticket}")
    @send_to_queue(id, @people[id].needs())
  } else if not @people[id].is_served {
    if roll == 1 and not @people[id].is_answering { return @miss_call(edit rng, id, desk) }
    @start(id, desk)
  } else if roll == 1 {
    service = services[rng.below(2)]
    @log("referred {desk} ticket={ticket} service={service}")
    @send_to_queue(id, service)
  } else if roll < 4 {
    person = copy @people[id]
    is_done = person.needs() == person.service
    if repeats and not @avoids(:repeat_before_next_service(id)) {
      @log("called {ticket} desk={desk}")
    }

    @log("finished {desk} ticket={ticket}")
    if is_done {
      @note(:finished(id, desk))
      @end_visit(id, "finished")
    } else {
      @send_to_queue(id, person.needs())
    }
  }
}

fn World.open_or_close(edit self, desk: Int) {
  @open[desk] = not @open[desk]
  @log(if @open[desk] { "opened {desk} service={offered[desk]}" } else { "closed {desk}" })
  if not @open[desk] { @note(:closed(desk)) }
  @repeated.retain(turn => turn.desk != desk)
}

fn World.act_at_empty_desk(edit self, edit rng: random.Rng, desk: Int) {
  if not @open[desk] or rng.below(8) == 0 { return @open_or_close(desk) }

  absent = if rng.below(8) == 0 { @pick_absent(edit rng) } else { none }
  id = absent
    else @pick(edit rng, person => person.desk is none and offered[desk].contains(person.service))
    else return
  turn = Turn { person: id, desk }
  if @avoids(:recall_after_repeat(turn)) { return @open_or_close(desk) }
  if @avoids(:reused_number_after_repeat(turn))
      or @avoids(:recall_in_minute_of_no_show(turn))
      or @avoids(:recall_in_minute_of_finish(turn))
      or @avoids(:recall_after_other_desk_rows(turn)) {
    @end_minute()
  }

  if absent is not none { return @call_in_vain(edit rng, id, desk) }
  is_answering = @people[id].has_left and not @people[id].has_missed
  walks_up =
    rng.below(3) == 0 and not @people[id].is_misfiled and not @avoids(:walk_up_after_no_show(turn))
  if walks_up and (@avoids(:walk_up_beside_ticket_row(turn)) or @avoids(:second_walk_up(turn))) {
    @end_minute()
  }

  @people[id] = Person { ..@people[id], desk, is_answering, has_left: false }
  @calls.push(Call { person: id, at: @now, desk, service: @people[id].service })
  if not walks_up { return @log("called {@people[id].ticket} desk={desk}") }
  @note(:walked_up(id, desk))
  @start(id, desk)
}

// The row names any number that the visitor has had, or none.
fn World.release(edit self, i: Int) {
  tickets = @people[@interpreters[i].person else panic("they're assigned")].tickets
  @interpreters[i].person = none
  @log("released I{i} ticket={tickets.get(@story.size % (tickets.size + 1)) else ""}")
}

// Logs a release from someone other than the interpreter's visitor, which changes nothing.
fn World.release_from_other(edit self, edit rng: random.Rng, i: Int, other: Int) {
  id = @interpreters[i].person else return
  tickets = @people[other].tickets.filter(ticket => not @people[id].tickets.has(ticket))
  ticket = rng.choice(tickets) else return
  @log("released I{i} ticket={ticket}")
  @note(:freed_nobody(ticket))
  var ends_handover = false
  for edit handover in @handovers {
    if handover.interpreter == i
        and handover.at == @now
        and @people[handover.from].tickets.has(ticket) {
      handover.is_released = true
      ends_handover = true
    }
  }

  if not ends_handover {
    @warnings.push("I{i} isn't assigned to {ticket}, so the row is skipped")
  }
}

fn World.is_left_behind(self, i: Int) -> Bool {
  @interpreters[i].person is some(id) and @people[id].ending is not none
}

fn World.change_shift(edit self, i: Int) {
  if not @interpreters[i].is_on and @interpreters[i].person is not none { @release(i) }
  @interpreters[i] = Interpreter { is_on: not @interpreters[i].is_on }
  @log(if @interpreters[i].is_on { "on I{i} language={spoken[i]}" } else { "off I{i}" })
}

fn World.act_as_interpreter(edit self, edit rng: random.Rng, i: Int) {
  if rng.below(8) == 0 and @pick(edit rng, _ => true) is some(other) {
    @release_from_other(edit rng, i, other)
  }

  // A handover's release may follow other rows, or come too late.
  unreleased =
    @handovers.last_where(handover => handover.interpreter == i and not handover.is_released)
  if rng.below(3) == 0 and unreleased is some(handover) {
    @release_from_other(edit rng, i, handover.from)
  }

  if @is_left_behind(i) {
    return if rng.below(2) == 0 { @release(i) } else { @assign(edit rng, i) }
  }

  // Now and then, going off duty or to the next visitor is all that ends an assignment.
  if @interpreters[i].person is not none and rng.below(4) > 0 { return @release(i) }
  if rng.below(4) < if @interpreters[i].is_on { 1 } else { 3 } { return @change_shift(i) }
  @assign(edit rng, i)
}

fn World.assign(edit self, edit rng: random.Rng, i: Int) {
  // One who's off duty helps on the phone, in any language.
  is_on = @interpreters[i].is_on
  id = @pick(
    edit rng,
    person => person.language != "English" and (not is_on or spoken[i].contains(person.language)),
  ) else return
  last = replace(edit @interpreters[i].person, id)
  @note(:assigned(id))
  @log("assigned I{i} ticket={@people[id].ticket}")
  if last is some(other) and other != id {
    @handovers.push(Handover { interpreter: i, from: other, at: @now })
    if rng.below(2) == 0 { @release_from_other(edit rng, i, other) }
  }
}

fn World.has_free_desk(self, service: Str) -> Bool {
  [0, 1, 2].any(desk => @open[desk] and @occupant(desk) is none and offered[desk].contains(service))
}

fn World.has_clerk(self, person: Person) -> Bool {
  person.desk is not none or @has_free_desk(person.service)
}

fn World.is_accompanied(self, id: Int) -> Bool {
  @interpreters.any(interpreter => interpreter.person == id)
}

fn World.has_interpreter(self, id: Int) -> Bool {
  @can_interpret(@people[id].language) or @is_accompanied(id)
}

fn World.can_interpret(self, language: Str) -> Bool {
  for i, interpreter in @interpreters {
    if interpreter.is_on and interpreter.person is none and spoken[i].contains(language) {
      return true
    }
  }

  language == "English"
}

fn World.note_calls(edit self) {
  for i in 0..@calls.size {
    id = @calls[i].person
    has_interpreter = @has_interpreter(id)
    is_joined = @is_accompanied(id) or @has_just(:assigned(id))
    began_together = @has_just(:began_with_interpreter(id))
    edit call = @calls[i]
    is_seen_out = began_together and call.ended_at == @now and not call.is_serving
    if call.at == @now {
      call.is_early = not has_interpreter and not is_joined and not is_seen_out
    }

    if has_interpreter or is_joined { call.available = call.available else @now }
    if is_joined and (call.is_serving or call.sequel_at == @now) { call.is_interpreted = true }
    if is_seen_out and call.sequel_at == @now { call.is_interpreted = true }
  }
}

fn World.why_lacking(self, language: Str) -> Text {
  on_duty = [0, 1].filter(i => @interpreters[i].is_on and spoken[i].contains(language))
  at_desks =
    on_duty.count(i => @interpreters[i].person is some(id) and @people[id].desk is not none)
  if on_duty.is_empty() { "uncovered" } else if at_desks == on_duty.size { "busy" } else { "held" }
}

fn World.note_wait_for_ticket(edit self, id: Int, at: Int) {
  (person, past) = (@people[id], @past[at])
  reason = past.reasons.get(person.language)
  @note_wait(id, at, past.has_clerk.has(person.service), reason, past.events)
}

// `reason` is why they lacked an interpreter, if they did.
fn World.note_wait(edit self, id: Int, at: Int, has_clerk: Bool, reason: Text?, events: [Event]) {
  person = @people[id]
  has_interpreter = reason is none
  missing = match (has_clerk, has_interpreter) {
    (true, true) => "neither"
    (true, false) => "interpreter"
    (false, true) => "clerk"
    (false, false) => "both"
  }

  var overtakers = List<Int>()
  for event in events {
    if event is :started(other, service)
        and @people[other].arrived > person.arrived
        and service == person.service
        and (person.desk is none or not has_interpreter) {
      overtakers.push(other)
    }
  }

  overtakers.sort()
  waited = Waited { at, service: person.service, desk: person.desk, missing, overtakers }
  @people[id].minutes.push(waited)
  if reason is some(why) {
    @lacked.push(Lacked { person: id, at, reason: why, has_clerk })
  }
}

fn World.end_minute(edit self) {
  @note_calls()
  var next_minute = List<Event>()
  for id in 0..@people.size {
    if @people[id].ending is not none or @people[id].is_served { continue }
    reason: Text? = if @has_interpreter(id) { none } else { @why_lacking(@people[id].language) }
    @note_wait(id, @now, @has_clerk(@people[id]), reason, @this_minute)
    if @is_accompanied(id) { next_minute.push(:began_with_interpreter(id)) }
  }

  for i, interpreter in @interpreters {
    if interpreter.is_on {
      @worked.push(Worked { interpreter: i, at: @now, is_idle: interpreter.person is none })
    }
  }

  lacking = tongues.filter(language => not @can_interpret(language))
  @past[@now] = Past {
    has_clerk: services.filter(service => @has_free_desk(service)),
    reasons: Map.of(lacking, language => (copy language, @why_lacking(language))),
    events: @this_minute,
  }

  @this_minute = next_minute
  @now += 1
}

// Ends the minute if it's about to have more rows than seconds.
fn World.make_room(edit self) {
  if @is_exact and @story.get(@story.size - 50) is some(line) and line.starts_with(hh_mm(@now)) {
    @end_minute()
  }
}

// Most people leave. On some days a few have no ending, and are counted until the last row.
fn World.close(edit self, edit rng: random.Rng) {
  @end_minute()
  is_tidy = rng.below(2) == 0
  for id, person in copy @people {
    @make_room()
    may_stay = not (is_tidy or person.is_misfiled or person.has_left or person.has_missed)
      and not @avoids(:call_with_no_ending(id))
    if person.ending is not none or (may_stay and rng.below(4) == 0) { continue }
    if person.desk is some(desk) {
      @log("returned {desk} ticket={person.ticket}")
      @send_to_queue(id, person.needs())
    }

    @leave(edit rng, id)
  }

  for _ in 0..rng.below(3) { @end_minute() }
  for i in 0..@interpreters.size {
    if @is_left_behind(i) { @release(i) }
  }

  @change_shift(0)
  for id in 0..@people.size {
    if @people[id].ending is none {
      @unended.push(id)
      @end_visit(id, "unknown")
    }

    @people[id].settle()
  }

  @end_minute()
}

// `pace` is about how many things happen in a minute.
fn play(edit rng: random.Rng, pace: Int) -> World {
  var world = World { is_exact: rng.below(3) == 0 }
  for _ in 0..longest_line { world.end_minute() }  // People may come before the day's first row.
  for _ in 0..200 {
    if rng.below(pace) == 0 { world.end_minute() }
    world.make_room()
    match rng.below(8) {
      0 | 1 => world.act_at_door(edit rng)
      2 | 3 => world.act_as_interpreter(edit rng, rng.below(2))
      else => world.act_at_desk(edit rng, rng.below(3))
    }
  }

  world.close(edit rng)
  world
}

// Gives each row seconds, and shuffles the rows. Only those that share a second keep their order.
fn World.story_with_seconds(self, edit rng: random.Rng) -> List<Text> {
  var seconds = Map<Text, Int>(), by_time = Map<Text, List<Text>>()
  for line in @story {
    words = line.words().list()
    edit second = seconds.get_or_insert(words[0], if @is_exact { 0 } else { rng.below(50) })
    time = "{words[0]}:{second.zero_pad(2)}"
    by_time.get_or_insert(time, []).push("{time} {words[1..].join(" ")}")
    second = if @is_exact { second + 1 } else { min(second + rng.below(4), 59) }
  }

  var groups = by_time.values()
  rng.shuffle(edit groups)
  groups.flat_map(group => group)
}

// Gives about half of the rows seconds, and leaves them all in order.
fn World.story_with_some_seconds(self, edit rng: random.Rng) -> List<Text> {
  var seconds = Map<Text, Int>(), lines = List<Text>()
  for line in @story {
    edit second = seconds.get_or_insert(line[..5], 0)
    second = min(second + rng.below(4), 59)
    lines.push(if rng.below(2) == 0 { "{line[..5]}:{second.zero_pad(2)}{line[5..]}" } else { line })
  }

  lines
}

// The rest turns what happened into the tables that should be printed.
const date = "2027-01-07"

fn World.name(self, id: Int) -> Text { @people[id].tickets.join("/") }

// A handover needs its release if the visit was over for good in an earlier minute.
fn World.missing_releases(self) -> List<Text> {
  var warnings = List<Text>()
  for handover in @handovers {
    person = @people[handover.from]
    ending = person.ending else panic("the office has closed")
    if not handover.is_released and max(ending.at, person.last_sought) < handover.at {
      problem = "I{handover.interpreter} was never released from {@name(handover.from)}"
      warnings.push("{problem}, and is counted as busy until now")
    }
  }

  warnings
}

fn Person.overtakers(self) -> Int { Set.of(@minutes.flat_map(minute => minute.overtakers)).size }

fn World.visit_rows(self) -> List<List<Text>> {
  var rows = List<List<Text>>()
  for id, person in @people {
    ending = person.ending else panic("the office has closed")
    rows.push([
      date,
      @name(id),
      person.language,
      person.services.join(", "),
      hh_mm(person.arrived),
      hh_mm(ending.at),
      ending.outcome,
      "{person.minutes.size}",
      "{person.overtakers()}",
    ])
  }

  rows
}

fn World.stretch_rows(self) -> List<List<Text>> {
  var rows = List<List<Text>>()
  for id, person in @people {
    var length = 0, overtakers = List<Text>()
    for i, minute in person.minutes {
      length += 1
      for other in minute.overtakers { overtakers.push("{@name(other)} at {hh_mm(minute.at)}") }
      if person.minutes.get(i + 1) is some(next)
          and next == Waited { ..minute, at: minute.at + 1, overtakers: next.overtakers } {
        continue
      }

      place = if minute.desk is some(desk) { "desk {desk}" } else { "queue" }
      rows.push([
        date,
        @name(id),
        person.language,
        minute.service,
        hh_mm(minute.at + 1 - length),
        hh_mm(minute.at + 1),
        "{length}",
        place,
        minute.missing,
        overtakers.join(", "),
      ])
      length = 0
      overtakers.clear()
    }
  }

  rows
}

fn World.call_rows(self) -> List<List<Text>> {
  var rows = List<List<Text>>()
  for call in @calls.filter(call => call.is_early).sorted_by(call => (call.at, call.person)) {
    company = if call.is_interpreted { " with an interpreter" } else { " without an interpreter" }
    sequel_at = call.sequel_at else panic("the office has closed")
    rows.push([
      date,
      hh_mm(call.at),
      @name(call.person),
      @people[call.person].language,
      call.service,
      "{call.desk}",
      call.available.map(minute => hh_mm(minute)) else "never",
      "{call.sequel}{if call.sequel == "served" { company } else { "" }} at {hh_mm(sequel_at)}",
    ])
  }

  rows
}

// A cell has one decimal place, and a value that's halfway between two may be rounded either way.
fn expect_rounded(cell: Str, exact: F64) {
  expect cell.cut('.').1?.size == 1
  expect ((cell.to_float() else panic("not a number")) - exact).abs() < 0.05 + 1e-9
}

fn extra_of(person: Person, everyone: [Person]) -> F64? {
  var extra = F64(person.minutes.size)
  for service, _ in person.by_service {
    peers = everyone.filter(peer => peer.language == "English" and peer.by_service.has(service))
    if peers.is_empty() { return none }
    extra -= F64(peers.sum(peer => peer.by_service[service])) / F64(peers.size)
  }

  extra
}

// Returns the group's mean wait.
fn expect_language_row(row: [Text], worlds: [World]) -> F64 {
  everyone = worlds.flat_map(world => world.people)
  members = everyone.filter(person => person.language == row[0])
  var waits = members.map(person => Int(person.minutes.size)).sorted()
  mean = F64(waits.sum()) / F64(waits.size)
  expect row[1] == "{members.size}" and row[4] == "{waits.max() else 0}"
  expect_rounded(row[2], mean)
  while waits.size > 2 { waits = copy waits[1..waits.size - 1] }
  expect_rounded(row[3], F64(waits.sum()) / F64(waits.size))

  extras = members.filter_map(person => extra_of(person, everyone))
  if extras.is_empty() {
    expect row[5] == ""
  } else {
    expect_rounded(row[5], extras.sum() / F64(extras.size))
  }

  minutes = members.flat_map(person => person.minutes)
  counts: List<Int> = [
    extras.size,
    minutes.count(minute => minute.missing == "clerk"),
    minutes.count(minute => minute.missing == "interpreter"),
    minutes.count(minute => minute.missing == "both"),
    minutes.count(minute => minute.missing == "neither"),
    members.count(person => person.overtakers() > 0),
    worlds.sum(world => world.call_rows().count(call => call[3] == row[0])),
    members.count(person => not person.has_finished()),
  ]

  expect row[6..] == counts.map(count => "{count}")
  mean
}

fn expect_languages(rows: [List<Text>], worlds: [World]) {
  heard = tongues.filter(
    language => worlds.any(world => world.people.any(person => person.language == language))
  )

  expect rows.map(row => row[0]).sorted() == heard.sorted()
  order = rows.map(row => (row[0] != "English", -expect_language_row(row, worlds)))
  for i in 1..order.size { expect order[i - 1] <= order[i] }
}

// Returns a row's numbers, from the days that it covers.
fn staffing_numbers(worlds: [World], language: Text, hour: Int) -> List<Int> {
  lacked = worlds.map(world => {
    world.lacked.filter(
      minute => minute.at / 60 == hour and world.people[minute.person].language == language
    )
  })

  // The last row is in the minute before `now`.
  worked = worlds.flat_map(world => {
    world.worked.filter(minute => {
      minute.at / 60 == hour
        and minute.at < world.now - 1
        and spoken[minute.interpreter].contains(language)
    })
  })

  all_lacked = lacked.flat_map(day => day)
  crowds = lacked.flat_map(day => day.map(minute => day.count(other => other.at == minute.at)))
  [
    lacked.count(day => not day.is_empty()),
    lacked.sum(day => Set.of(day.map(minute => minute.person)).size),
    all_lacked.count(minute => minute.reason == "uncovered"),
    all_lacked.count(minute => minute.reason == "held"),
    all_lacked.count(minute => minute.reason == "busy"),
    all_lacked.count(minute => minute.has_clerk),
    crowds.max() else 0,
    worlds.sum(world => world.calls.count(call => {
      call.is_early and call.at / 60 == hour and world.people[call.person].language == language
    })),
    worked.size,
    worked.count(minute => minute.is_idle),
  ]
}

// `periods` has what comes before the hour in When, with its days.
fn staffing_rows(worlds: [World], periods: [(Text, List<World>)]) -> List<List<Text>> {
  short_minutes = ["Arabic", "Somali"].map(language => {
    worlds.sum(
      world => world.lacked.count(minute => world.people[minute.person].language == language)
    )
  })

  languages = if short_minutes[1] > short_minutes[0] {
    ["Somali", "Arabic"]
  } else {
    ["Arabic", "Somali"]
  }

  var rows = List<List<Text>>()
  for language in languages {
    for (prefix, days) in periods {
      for hour in 0..24 {
        numbers = staffing_numbers(days, language, hour)
        if numbers.all(number => number == 0) { continue }
        names: List<Text> = [language, "{prefix}{hh_mm(hour * 60)}"]
        rows.push(names + numbers.map(number => "{number}"))
      }
    }
  }

  rows
}

// The first day is a Thursday. Any second one is the next Monday, or the next Thursday.
fn expect_staffing(take days: List<Day>, worlds: [World], is_same_weekday: Bool) {
  later = if is_same_weekday { "2027-01-14" } else { "2027-01-11" }
  if edit days.get(1) is some(second) { second.date = time.Date.parse(later) else panic("a date") }
  (first, rest) = (copy worlds[..1], copy worlds[1..])
  for split in Split.all {
    periods: List<(Text, List<World>)> = match split {
      :hour => [("", first + rest)]
      :weekday if is_same_weekday => [("Thu ", first + rest)]
      :weekday => [("Mon ", rest), ("Thu ", first)]
      :date => [("{date} ", first), ("{later} ", rest)]
    }

    expect_rows(tables.staffing(days, "English", split).rows, staffing_rows(worlds, periods))
  }
}

// Row by row, so that a failure shows the first that differs.
fn expect_rows(printed: [List<Text>], expected: [List<Text>]) {
  for i, row in expected { expect printed.get(i) == row }
  expect printed.size == expected.size
}

pub type Pace = Int where 1 <= it <= 12

pub fn random_story(edit rng: random.Rng, pace: Pace) -> List<Text> { play(edit rng, pace).story }

test "what's worked out from the logs is what happened" (seed: u32, pace: Pace) {
  set_time_limit(120s)
  var rng = random.new(seed)
  worlds = List.filled_by(1 + rng.below(2), _ => play(edit rng, pace))
  days = worlds.map(world => {
    story = match rng.below(3) {
      0 if not world.is_exact => world.story
      1 if not world.is_exact => world.story_with_some_seconds(edit rng)
      else => world.story_with_seconds(edit rng)
    }

    day_of(story.join("\n"))
  })

  expect_rows(tables.visits(days, "English").rows, worlds.flat_map(world => world.visit_rows()))
  expect_rows(
    tables.stretches(days, "English").rows,
    worlds.flat_map(world => world.stretch_rows()),
  )
  expect_rows(tables.early_calls(days).rows, worlds.flat_map(world => world.call_rows()))
  expect_languages(tables.languages(days, "English").rows, worlds)
  expect_staffing(days, worlds, rng.below(2) == 0)
  for i, world in worlds {
    unended = world.unended.map(
      id => "{world.name(id)} has no ending, so it's counted until {hh_mm(world.now - 1)}"
    )

    expect days[i].warnings.map(warning => warning.message).sorted()
      == (world.warnings + unended + world.missing_releases()).sorted()
  }
}
