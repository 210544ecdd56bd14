// All that the simulated days in model.tests leave out because the logs could be misread. A walk-up
// is a start with no call, and a recall is a new call to the desk that last had the visitor.
import ./model { Turn, World }

pub type Coincidence =
  // These are left out of every day.
  | number_reused_as_row_names_it(ticket: Text)
  | call_with_no_ending(person: Int)
  // This is left out of the days whose rows each have a second of their own.
  | call_that_gets_warning(person: Int)
  // The rest are left out of the days whose order is guessed.
  | number_given_back_at_desk(ticket: Text, taker: Int)
  | old_number_reused_during_call(ticket: Text)
  | reused_number_after_repeat(Turn)
  | repeat_at_any_time
  | repeat_after_reissue(person: Int)
  | repeat_before_next_service(person: Int)
  | recall_ended_by_reissue(person: Int)
  | recall_after_repeat(Turn)
  | recall_in_minute_of_no_show(Turn)
  | recall_in_minute_of_finish(Turn)
  | recall_after_other_desk_rows(Turn)
  | walk_up_after_no_show(Turn)
  | walk_up_beside_ticket_row(Turn)
  | second_walk_up(Turn)

// Says whether what the world is about to do would be this coincidence, on a day that leaves it
// out.
pub fn Coincidence.is_left_out(self, world: World) -> Bool {
  match self {
    // In the minute of its holder's first ticket, assignment or walk-up, or of a release that names
    // it and frees nobody, the logs couldn't tell who is meant.
    :number_reused_as_row_names_it(ticket) => {
      holder = world.holders[ticket]
      world.people[holder].first_ticket_at == world.now
        or world.has_just(:assigned(holder))
        or walk_ups(world).any(turn => turn.person == holder)
        or world.has_just(:freed_nobody(ticket))
    }

    // A call needs a desk row after it, or nothing could tell a recall from a repeat.
    :call_with_no_ending(id) => world.people[id].desk is not none and not world.people[id].is_served

    // Calling someone who left or finished gets a warning, so its minute isn't read by its seconds.
    :call_that_gets_warning(id) => world.is_exact and not world.people[id].is_no_show()

    // Seconds settle all the rest.
    _ if world.is_exact => false

    // The desk's row could come before or after its visitor got the number back.
    :number_given_back_at_desk(ticket, taker) =>
      world.holders[ticket] == taker and world.people[taker].desk is not none

    // An old ticket stays valid, so a desk that's calling its holder could mean either visitor.
    :old_number_reused_during_call(ticket) => {
      holder = world.holders[ticket]
      world.people[holder].ticket != ticket and world.calls.any(call => {
        call.person == holder
          and (call.sequel_at else world.now) == world.now
          and call.sequel != "served"
      })
    }

    // A repeat before a return would read as a recall, if the desk's next row named one of that
    // visitor's numbers in the minute that it changed hands.
    :reused_number_after_repeat(turn) => {
      person = world.people[turn.person]
      (person.first_ticket_at == world.now or world.has_just(:reissued(turn.person)))
        and world.repeated.any(earlier => {
          earlier.desk == turn.desk and world.people[earlier.person].tickets.has(person.ticket)
        })
    }

    // The guess can only be sure of a repeat just before a no-show, a return or a finish.
    :repeat_at_any_time => true

    // It would read as the call for the new ticket, or for the next service.
    :repeat_after_reissue(id) => world.has_just(:reissued(id))
    :repeat_before_next_service(id) => world.people[id].needs() != world.people[id].service

    // A recall in the minute that the desk sent the visitor off would read as a repeat, if a ticket
    // for another service left the desk with no more rows about them.
    :recall_ended_by_reissue(id) => {
      calls = world.calls.filter(call => call.person == id)
      calls.last_items(2) is [first, second]
        and first.desk == second.desk
        and second.sequel_at is none
        and first.ended_at == second.at
    }

    // A repeat before a return would read as the recall, if the desk's next row were about them.
    :recall_after_repeat(turn) => world.repeated.has(turn)

    // It would read as a last try.
    :recall_in_minute_of_no_show(turn) => world.has_just(:missed(turn.person, turn.desk))

    // It would read as a repeat, unless it followed a reissue.
    :recall_in_minute_of_finish(turn) => world.has_just(:finished(turn.person, turn.desk))
      and not world.has_just(:reissued(turn.person))

    // It would read as a repeat, if in one minute the desk sent the visitor off, and also closed or
    // took a walk-up.
    :recall_after_other_desk_rows(Turn { person, desk }) => (world.has_just(:closed(desk))
        or walk_ups(world).any(other => other.desk == desk))
      and world.calls.any(call => {
        call.person == person and call.desk == desk and call.ended_at == world.now
      })

    // A last try before that no-show would read as a recall.
    :walk_up_after_no_show(turn) => world.tried.has(turn)

    // It could come before or after the visitor's own leaving, or a call of which the desk has no
    // row.
    :walk_up_beside_ticket_row(turn) =>
      world.people[turn.person].has_left or world.has_just(:vacated(turn.desk))

    // It could come on either side of this desk's last call, if that visitor then got another
    // ticket. A wrong guess there would bring another desk's walk-up forward.
    :second_walk_up(turn) => walk_ups(world).any(other => other.desk != turn.desk)
      and world.calls.any(call => {
        call.desk == turn.desk and call.at == world.now and world.has_just(:reissued(call.person))
      })
  }
}

// Lists this minute's walk-ups.
fn walk_ups(world: World) -> List<Turn> {
  world.this_minute.filter_map(event => {
    if event is :walked_up(person, desk) { Turn { person, desk } } else { none }
  })
}
