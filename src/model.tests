// Plays out random days in a small office, writing its three logs and noting what's true at the end
// of each minute. The program then has to work out the same things from the logs alone.
import random
import ./day { Day }
import ./early_calls
import ./languages
import ./overtaking
import ./stories { day_of }
import ./waiting

const services: List<Text> = ["housing", "food"]
const tongues: List<Text> = ["English", "Somali", "Arabic"]
const offered: List<Text> = ["housing", "food", "housing;food"]  // By each desk.
const spoken: List<Text> = ["Somali", "Somali;Arabic"]           // By each interpreter.

data Person {
  arrived: Int,
  language: Text,
  service: Text,
  ticket: Text,
  desk: Int? = none,
  is_served: Bool = false,
  is_gone: Bool = false,
  labels: List<Text> = [],
  overtaken_by: List<Text> = [],
  early_calls: List<Int> = [],
}

data Interpreter { is_on: Bool = false, person: Int? = none }

type World {
  now: Int = 9 * 60,
  people: List<Person> = [],
  open: List<Bool> = [false, false, false],
  interpreters: List<Interpreter> = [Interpreter {}, Interpreter {}],
  story: List<Text> = [],

  // What has happened in the current minute.
  called: List<Int> = [],
  started: List<(Int, Text)> = [],
  assigned: List<Int> = [],
}

fn World.log(edit self, line: Str) {
  @story.push("{(@now / 60).zero_pad(2)}:{(@now % 60).zero_pad(2)} {line}")
}

fn World.occupant(self, desk: Int) -> Int? { @people.find_where(person => person.desk == desk) }

fn World.pick(self, edit rng: random.Rng, fits: fn(Person) -> Bool) -> Int? {
  var ids = List<Int>()
  for id, person in @people {
    if not person.is_gone and fits(person) { ids.push(id) }
  }

  try rng.choice(ids)
}

fn World.act_at_door(edit self, edit rng: random.Rng) {
  ticket = "T{@story.size}"
  roll = rng.below(6)
  if roll < 4 {
    service = services[rng.below(2)]
    language = tongues[rng.below(3)]
    @people.push(Person { arrived: @now, language, service, ticket })
    return @log("issued {ticket} service={service} language={language}")
  }

  id = @pick(edit rng, person => person.desk is none) else return
  if roll == 4 { return @leave(id) }
  @people[id].service = services[rng.below(2)]
  @log("reissued {ticket} replaces={@people[id].ticket} service={@people[id].service}")
  @people[id].ticket = ticket
}

fn World.leave(edit self, id: Int) {
  @log("left {@people[id].ticket}")
  @send_off(id, is_gone: true)
}

fn World.send_off(edit self, id: Int, is_gone: Bool) {
  @people[id] = Person { ..@people[id], desk: none, is_served: false, is_gone }
  for i in 0..2 {
    if is_gone and @interpreters[i].person == id { @release(i) }
  }
}

fn World.act_at_desk(edit self, edit rng: random.Rng, desk: Int) {
  id = @occupant(desk) else return @act_at_empty_desk(edit rng, desk)
  ticket = copy @people[id].ticket
  roll = rng.below(6)
  if roll == 0 {
    @log("returned {desk} ticket={ticket}")
    @send_off(id, is_gone: false)
  } else if not @people[id].is_served {
    if roll == 1 {
      if rng.below(2) == 0 { @log("called {ticket} desk={desk}") }  // One more try.
      @log("no_show {desk} ticket={ticket}")
      return @send_off(id, is_gone: true)
    }

    @log("started {desk} ticket={ticket}")
    @people[id].is_served = true
    @started.push((id, @people[id].service))
  } else if roll == 1 {
    @people[id].service = services[rng.below(2)]
    @log("referred {desk} ticket={ticket} service={@people[id].service}")
    @send_off(id, is_gone: false)
  } else if roll < 4 {
    @log("finished {desk} ticket={ticket}")
    @send_off(id, is_gone: true)
  }
}

fn World.act_at_empty_desk(edit self, edit rng: random.Rng, desk: Int) {
  if not @open[desk] or rng.below(8) == 0 {
    @open[desk] = not @open[desk]
    return @log(if @open[desk] { "opened {desk} service={offered[desk]}" } else { "closed {desk}" })
  }

  id = @pick(edit rng, person => person.desk is none and offered[desk].contains(person.service))
    else return
  @people[id].desk = desk
  @called.push(id)
  @log("called {@people[id].ticket} desk={desk}")
}

fn World.release(edit self, i: Int) {
  @interpreters[i].person = none
  @log("released I{i}")
}

fn World.act_as_interpreter(edit self, edit rng: random.Rng, i: Int) {
  if @interpreters[i].person is not none { return @release(i) }
  if not @interpreters[i].is_on or rng.below(4) == 0 {
    @interpreters[i].is_on = not @interpreters[i].is_on
    return @log(if @interpreters[i].is_on { "on I{i} language={spoken[i]}" } else { "off I{i}" })
  }

  id = @pick(edit rng, person => spoken[i].contains(person.language)) else return
  @interpreters[i].person = id
  @assigned.push(id)
  @log("assigned I{i} ticket={@people[id].ticket}")
}

fn World.end_minute(edit self) {
  for id in 0..@people.size {
    person = copy @people[id]
    var has_clerk = person.desk is not none, has_interpreter = person.language == "English"
    for desk in 0..3 {
      if @open[desk] and @occupant(desk) is none and offered[desk].contains(person.service) {
        has_clerk = true
      }
    }

    for i, interpreter in @interpreters {
      if interpreter.is_on
          and spoken[i].contains(person.language)
          and (interpreter.person else id) == id {
        has_interpreter = true
      }
    }

    for called in @called {
      if called == id and not has_interpreter and not @assigned.has(id) {
        @people[id].early_calls.push(@now)
      }
    }

    if person.is_gone or person.is_served { continue }
    missing = if has_clerk and has_interpreter {
      "neither"
    } else if has_clerk {
      "interpreter"
    } else if has_interpreter {
      "clerk"
    } else {
      "both"
    }

    @people[id].labels.push("{@now} {person.service} {missing}")
    if person.desk is not none and has_interpreter { continue }
    for (other, service) in @started {
      if @people[other].arrived > person.arrived and service == person.service {
        @people[id].overtaken_by.push("{@now} {other}")
      }
    }
  }

  @called.clear()
  @started.clear()
  @assigned.clear()
  @now += 1
}

// `pace` is about how many things happen in a minute.
fn play(seed: u32, pace: Int) -> World {
  var rng = random.new(seed), world = World {}
  world.act_as_interpreter(edit rng, 0)  // So that the logs are never empty.
  for _ in 0..200 {
    if rng.below(pace) == 0 { world.end_minute() }
    match rng.below(8) {
      0 | 1 => world.act_at_door(edit rng)
      2 | 3 => world.act_as_interpreter(edit rng, rng.below(2))
      else => world.act_at_desk(edit rng, rng.below(3))
    }
  }

  world.end_minute()
  for id, person in copy world.people {
    if person.desk is some(desk) { world.log("returned {desk} ticket={person.ticket}") }
    if not person.is_gone { world.leave(id) }
  }

  world
}

fn expect_same_visit(day: Day, id: Size, person: Person) {
  visit = day.visits[id]
  var labels = List<Text>(), overtaken_by = List<Text>()
  for stretch in waiting.stretches(day, id) {
    for minute in stretch.start..stretch.end {
      labels.push("{minute} {stretch.wait.service} {stretch.wait.missing.name}")
    }

    for start in overtaking.overtakers(visit, stretch, overtaking.starts(day.visits)) {
      overtaken_by.push("{start.at} {start.visitor}")
    }
  }

  expect visit.arrived == person.arrived
  expect labels == person.labels
  expect visit.minutes_waited() == person.labels.size
  expect visit.waits_by_service().values().sum() == person.labels.size
  expect overtaken_by.sorted() == person.overtaken_by.sorted()
  expect early_calls.all_of(day).filter(call => call.visitor == id).map(call => Int(call.at))
    == person.early_calls
}

fn expect_same_groups(day: Day, people: [Person]) {
  groups = languages.groups([day])
  expect groups.sum(group => group.waits.size) == people.size
  for group in groups {
    members = people.filter(person => person.language == (group.language else "English"))
    expect group.waits == members.map(person => Int(person.labels.size)).sorted()
    expect group.overtaken == members.count(person => not person.overtaken_by.is_empty())
    expect group.early_calls == members.sum(person => person.early_calls.size)
    for missing in waiting.Missing.all {
      expect (group.labeled.get(missing) else 0)
        == members.sum(person => person.labels.count(label => label.ends_with(missing.name)))
    }
  }
}

type Pace = Int where 1 <= it <= 12

test "what's worked out from the logs is what happened" (seed: u32, pace: Pace) {
  set_time_limit(120s)
  world = play(seed, pace)
  day = day_of(world.story.join("\n"))
  expect day.warnings.map(warning => warning.describe()) == []
  expect day.visits.size == world.people.size
  for id, person in world.people { expect_same_visit(day, id, person) }
  expect_same_groups(day, world.people)
}
