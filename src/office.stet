// Rebuilds a day's visits, and what its desks were doing, from the ticket and desk logs.
part office_spec

import unicode
import ./arrivals
import ./endings { Ending }
import ./logs { Action, Arrived, DeskEvent, Problem, Row, Source, TicketEvent }
import ./roster { Duty, Roster }
import ./timeline { Minute, Timeline }
import ./unlisted { UnlistedServices }
import ./visit { Place, Visit, VisitId }

pub type Office {
  pub readonly visits: List<Visit> = [],  // In the order of their first tickets.
  pub readonly desks: Roster = Roster.new(),
  pub readonly warnings: List<Problem> = [],
  first_rows: List<Cause> = [],  // The row of the ticket log that began each visit.
  holders: Map<Text, Timeline<VisitId>> = Map(),  // A ticket's number can be used again.
  language_key: Text,

  // `warnings` decides the order of a minute's rows. These two are kept apart from it, since their
  // rows still make sense where they are, and one visitor's `arrived` mustn't change another's
  // wait.
  pub readonly arrival_warnings: List<Problem> = [],
  pub readonly unlisted: UnlistedServices = UnlistedServices.new(),

  // The rows that have been applied to this office, and not just tried on an excerpt of it.
  pub readonly ticket_rows: ProofOnly<List<Row<TicketEvent>>> = proof_only([]),
  pub readonly desk_rows: ProofOnly<List<Row<DeskEvent>>> = proof_only([]),
}
  // No row removes a visit, or changes when it arrived.
  claim every method except [change] {
    @visits.size >= old @visits.size
      and every id in 0..old @visits.size { @visits[id].arrived == (old @visits)[id].arrived }
  }

  // No warning is taken back.
  claim every method except [change] { (old @warnings).is_prefix_of(@warnings) }

pub fn Office.new(language: Str) -> Office { Office { language_key: unicode.name_key(language) } }

// The row that's being applied.
data Cause { source: Source, line: Int, at: Minute }

fn Office.warn(edit self, cause: Cause, take message: Text) {
  @warnings.push(Problem { source: cause.source, line: cause.line, message })
}

// Returns the visit that most recently got this ticket.
pub fn Office.holder(self, ticket: Str, at: Minute) -> VisitId? {
  try (try @holders.get(ticket)).at(at)
}

// Says whether a visit had got this ticket by the end of a minute, whoever has had it since.
pub fn Office.has_held(self, id: VisitId, ticket: Str, at: Minute) -> Bool {
  @holders.get(ticket) is some(holders)
    and holders.changes.any(change => change.at <= at and change.value == id)
}

// Returns those of a visit's tickets that haven't gone to someone else.
pub fn Office.tickets_held(self, id: VisitId, at: Minute) -> List<Text> {
  @visits[id].tickets.filter(ticket => @holder(ticket, at) == id)
}

// Copies all that rows about these tickets and desks depend on, so that they can be tried without
// the cost of copying the whole day. The visits get new ids.
pub fn Office.excerpt(self, at: Minute, tickets: Set<Text>, desks: Set<Text>) -> Office {
  var ids = Set<VisitId>()
  ids.extend(tickets.filter_map(ticket => @holder(ticket, at)))
  ids.extend(desks.filter_map(desk => @desks.duty(desk).visitor))

  var excerpt = Office { language_key: @language_key }
  for desk in desks { excerpt.desks.set_skills(at, desk, @desks.duty(desk).skills) }
  for new_id, id in ids.keys() {
    excerpt.visits.push(@visits[id])
    excerpt.first_rows.push(@first_rows[id])
    for ticket in @tickets_held(id, at) { excerpt.holders[ticket] = Timeline.new(at, new_id) }
    if @visits[id].place().desk() is some(desk) { excerpt.desks.set_visitor(at, desk, new_id) }
  }

  excerpt
}

pub fn unknown_ticket(ticket: Str) -> Text {
  "ticket {ticket} hasn't been issued that day, so the row is skipped"
}

pub fn Office.apply_ticket_row(edit self, row: Row<TicketEvent>) {
  claim follows_ticket_row(old self, self, row) or warns_of(old self, self, :tickets, row.line)

  // Of these rows, only a reissue shows that someone who had gone has turned up.
  claim row.event is :reissued(_, _, _, _) or keeps_departures(old self, self)

  // A reissue makes no new visit, and the new ticket belongs to the visit that had the old one.
  claim if row.event is :reissued(replaces, _, _, _)
      and (old self).holder(replaces, row.minute()) is some(id) {
    @visits.size == old @visits.size and @holder(row.subject, row.minute()) == id
  }

  // A new visitor is in the queue for their service from their arrival until the row's own time.
  claim if @visits.get(old @visits.size) is some(visit) {
    visit.arrived == arrival(row) and every minute in arrival(row)..=row.minute() {
      visit.steps.at(minute) is some(step)
        and step.place is :queued
        and step.service == visit.service
    }
  }

  // A cell that doesn't fit gets a warning that names its line, and no other does.
  claim if arrived_fits(old self, row) {
    @arrival_warnings == old @arrival_warnings
  } else {
    @arrival_warnings.last() is some(warning)
      and @arrival_warnings == old @arrival_warnings + [warning]
      and warning.source == :tickets
      and warning.line == row.line
  }

  // However early someone arrived, they don't take the number from whoever had it before the row.
  claim every minute in 0..row.minute() {
    @holder(row.subject, minute) == (old self).holder(row.subject, minute)
  }

  claim @ticket_rows == old @ticket_rows + [row]

  @ticket_rows = proof_only(@ticket_rows + [row])
  cause = Cause { source: :tickets, line: row.line, at: row.minute() }
  ticket = row.subject
  match row.event {
    :issued(service, language, cell) => {
      @arrival_warnings.append(arrivals.warnings(row, cell, original: none))
      @issue(cause, ticket, service, language, cell)
    }
    :reissued(replaces, service, language, cell) => {
      holder = @holder(replaces, cause.at)
      original = holder.map(id => @visits[id].arrived)
      @arrival_warnings.append(arrivals.warnings(row, cell, original))
      if holder is some(id) {
        @reissue(cause, id, ticket, service, language)
      } else if service is some(needed) and not @was_just_issued(ticket, cause.at) {
        @warn(cause, "ticket {replaces} hasn't been issued that day, so {ticket} is a new visit")
        @issue(cause, ticket, needed, language, cell)
      } else {
        @warn(cause, unknown_ticket(replaces))
      }
    }
    :called(desk) => {
      id = @holder(ticket, cause.at) else return @warn(cause, unknown_ticket(ticket))
      @call(cause, id, desk)
      @visits[id].note_call(row.line)
    }
    :left => {
      id = @holder(ticket, cause.at) else return @warn(cause, unknown_ticket(ticket))
      match @visits[id].place() {
        :ended(:finished) => {}
        :ended(:left) if @visits[id].presence is not :missed_call(_) => {
          @warn(cause, "{@visits[id].name()} has already left, so the row is skipped")
        }
        else => @end_visit(cause, id, :left)
      }
    }
  }
}

pub fn Office.apply_desk_row(edit self, row: Row<DeskEvent>) {
  claim follows_desk_row(old self, self, row) or warns_of(old self, self, :desks, row.line)

  // Nor does a desk show that they have turned up, unless it deals with a visitor.
  claim row.event is :handled(_, :started | :finished | :returned | :referred(_))
    or keeps_departures(old self, self)

  claim @desk_rows == old @desk_rows + [row]

  @desk_rows = proof_only(@desk_rows + [row])
  cause = Cause { source: :desks, line: row.line, at: row.minute() }
  desk = row.subject
  match row.event {
    :opened(services) => {
      @desks.set_skills(
        cause.at,
        desk,
        if services.is_empty() { :everything } else { :listed(services) },
      )
    }
    :closed => {
      if @desks.duty(desk) == Duty {} {
        return @warn(cause, "desk {desk} isn't open, so the row is skipped")
      }

      @clear_desk(cause, desk)
      @desks.set_skills(cause.at, desk, :off_duty)
    }
    :handled(ticket, action) => {
      id = @holder(ticket, cause.at) else return @warn(cause, unknown_ticket(ticket))
      @handle(cause, id, desk, action)
    }
  }
}

// Ends the visits that the logs leave open, at the time of the day's last row. Someone who had gone
// can no longer turn up, so their visit ends as it did then.
pub fn Office.close(edit self, at: Minute) {
  // Each ending that's guessed gets a warning, and is marked as unknown. The others stay.
  claim @warnings.size == old @warnings.size + closing_warnings(old self, @visits.size)
  claim @visits.size == old @visits.size
  claim every id, visit in old @visits {
    if visit.until_departure() is some(steps) {
      @visits[id].place() is :ended(_) and @visits[id].steps.changes == steps
    } else if visit.place() is :ended(_) {
      identical(@visits[id], visit)
    } else {
      @visits[id].place() is :ended(:unknown) and @visits[id].steps.last_changed() == at
    }
  }

  for id in 0..@visits.size {
    if @visits[id].place() is not :ended(_) {
      @end_visit(Cause { ..@first_rows[id], at }, id, :day_over)
    }

    @visits[id].end_at_departure()
  }
}

fn Office.was_just_issued(self, ticket: Str, at: Minute) -> Bool {
  @holder(ticket, at) is some(id) and @first_rows[id].at == at
}

fn Office.issue(edit self, cause: Cause, ticket: Str, service: Str, language: Str?, cell: Arrived) {
  if @was_just_issued(ticket, cause.at) {
    return @warn(cause, "ticket {ticket} was just issued, so the row is skipped")
  }

  @hand_out(cause, ticket, @visits.size)
  @visits.push(Visit.new(arrivals.minute(cell, cause.at), ticket, service, @foreign(language)))
  @first_rows.push(cause)
}

fn Office.reissue(
  edit self,
  cause: Cause,
  id: VisitId,
  ticket: Str,
  service: Str?,
  language: Str?,
) {
  @hand_out(cause, ticket, id)
  @change(cause.at, id, (edit visit) => visit.reissue(cause.at, ticket, service))
  if language is not none { @visits[id].correct_language(@foreign(language)) }
}

// Returns the language, unless it's the office's own.
fn Office.foreign(self, language: Str?) -> Text? {
  name = try language
  if unicode.name_key(name) == @language_key { none } else { name }
}

// Makes later rows about this ticket refer to this visit.
fn Office.hand_out(edit self, cause: Cause, ticket: Str, id: VisitId) {
  if @holder(ticket, cause.at) is some(earlier)
      and earlier != id
      and @visits[earlier].needs(ticket) {
    @end_visit(cause, earlier, :number_reused(ticket))
  }

  @holders.get_or_insert_by(ticket, () => Timeline.new(cause.at, id)).set(cause.at, id)
}

fn Office.call(edit self, cause: Cause, id: VisitId, desk: Str) {
  claim keeps_departures(old self, self)

  if @visits[id].place().desk() == desk { return }  // It's the same call, repeated.

  if @visits[id].place() is :served(other_desk) {
    @let_go(cause, id, other_desk)
  } else if @visits[id].place() is :ended(:finished | :unknown) {
    @warn(cause, "{@visits[id].name()} had ended, so its wait for this call isn't counted")
  }

  if @desks.duty(desk).skills is :off_duty {
    @warn(cause, "desk {desk} isn't open, so it's never counted as free")
  }

  @clear_desk(cause, desk)
  @change(cause.at, id, (edit visit) => visit.move(cause.at, :called(desk)))
}

fn Office.handle(edit self, cause: Cause, id: VisitId, desk: Str, action: Action) {
  claim if action is :no_show { keeps_departures(old self, self) }

  at = cause.at
  name = @visits[id].name()
  if action is :finished | :referred(_) and @visits[id].place() == :called(desk) {
    @warn(cause, "{name} was never started, so it's taken to have started when it was called")
    @visits[id].move(@visits[id].steps.last_changed(), :served(desk))
    @unlisted.note_start(@desks, desk, @visits[id].service, cause.line)
  }

  is_here = @visits[id].place().desk() == desk
  match action {
    :started if @visits[id].place() == :served(desk) => {
      @warn(cause, "{name} has already started at desk {desk}, so the row is skipped")
    }
    :started => {
      @call(cause, id, desk)
      @visits[id].move(at, :served(desk))
      @unlisted.note_start(@desks, desk, @visits[id].service, cause.line)
    }
    :finished if is_here => @change(at, id, (edit visit) => visit.finish(at))
    :returned if is_here => @change(at, id, (edit visit) => visit.move(at, :queued))
    :returned if @visits[id].presence is :missed_call(_) and @visits[id].place().desk() is none => {
      @warn(cause, "{name} isn't at desk {desk}, but is sent back to the queue all the same")
      @visits[id].move(at, :queued)
    }
    :no_show if @visits[id].place() == :called(desk) => @end_visit(cause, id, :no_show)
    :referred(service) if is_here or @visits[id].place().desk() is none => {
      if not is_here {
        @warn(cause, "{name} isn't at desk {desk}, but is referred all the same")
      }

      @change(at, id, (edit visit) => visit.refer(at, service))
    }
    else => @warn(cause, "{name} isn't waiting at desk {desk}, so the row is skipped")
  }
}

fn Office.clear_desk(edit self, cause: Cause, desk: Str) {
  if @desks.duty(desk).visitor is some(id) { @let_go(cause, id, desk) }
}

// Lets go of a visitor whom a desk has moved on from without logging it.
fn Office.let_go(edit self, cause: Cause, id: VisitId, desk: Str) {
  claim keeps_departures(old self, self)

  if @visits[id].place() is not :served(_) { return @end_visit(cause, id, :desk_moved_on) }
  @warn(cause, "desk {desk} still has {@visits[id].name()}, which is taken to have finished now")
  @change(cause.at, id, (edit visit) => visit.finish(cause.at))
}

fn Office.end_visit(edit self, cause: Cause, id: VisitId, ending: Ending) {
  claim keeps_departures(old self, self)

  var warnings = endings.unanswered_calls(@visits[id])
  if ending.warning(@visits[id], cause.at) is some(message) {
    // The warnings go by the time of their rows. At the day's end, the cause is the visit's first.
    position = if ending is :day_over { 0 } else { warnings.size }
    warnings.insert(position, Problem { source: cause.source, line: cause.line, message })
  }

  @warnings.append(warnings)
  @change(cause.at, id, (edit visit) => visit.end(cause.at, ending.outcome()))
}

// Changes a visit, and keeps the desks' roster in step with where the visitor is.
fn Office.change(edit self, at: Minute, id: VisitId, change: fn(edit Visit)) {
  if @visits[id].place().desk() is some(desk) { @desks.set_visitor(at, desk, none) }
  change(edit @visits[id])
  if @visits[id].place().desk() is some(desk) { @desks.set_visitor(at, desk, id) }
}
