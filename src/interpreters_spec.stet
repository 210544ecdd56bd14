// The terms of the claims in interpreters.stet. They state each rule afresh, so don't share them
// with the code that they check.
part of interpreters

// Says whether a row is a release from the visitor whom this duty is with.
spec fn releases(row: Row<InterpreterEvent>, duty: Duty, office: Office) -> Bool {
  row.event is :released(cell)
    and duty.visitor is some(id)
    and if cell is some(ticket) { office.has_held(id, ticket, row.minute()) } else { true }
}

spec fn assignee(row: Row<InterpreterEvent>, office: Office) -> VisitId? {
  if row.event is :assigned(ticket) { office.holder(ticket, row.minute()) } else { none }
}

// Says whether a row leaves its interpreter as it says, or as they were if it can't be followed.
spec fn obeys_row(entry: Entry, office: Office) -> Bool {
  Entry { row, before, after } = entry
  match row.event {
    :on(languages) => after.skills == :listed(languages) and after.visitor == before.visitor
    :off => after.skills is :off_duty and after.visitor is none
    :assigned(_) =>
      after.skills == before.skills and after.visitor == (assignee(row, office) else before.visitor)
    :released(_) => after.skills == before.skills
      and if releases(row, before, office) {
        after.visitor is none
      } else {
        after.visitor == before.visitor
      }
  }
}

spec fn duty_after(entries: [Entry], name: Text) -> Duty {
  last = entries.last() else return Duty {}
  if last.row.subject == name { last.after } else { duty_after(entries[..entries.size - 1], name) }
}

// Says whether each entry obeys its row, and begins where its interpreter's last one ended.
spec fn is_history(entries: [Entry], office: Office) -> Bool {
  every i, entry in entries {
    obeys_row(entry, office) and entry.before == duty_after(entries[..i], entry.row.subject)
  }
}

// Says whether the row at `second` is a later release of the same interpreter, in the same minute,
// by a number of the visitor whom they had before the row at `first`.
spec fn is_named_release(entries: [Entry], first: Int, second: Int, office: Office) -> Bool {
  0 <= first < second < entries.size
    and entries[second].row.subject == entries[first].row.subject
    and entries[second].row.event is :released(some(_))
    and releases(entries[second].row, entries[first].before, office)
    and every i in first..=second { entries[i].row.minute() == entries[first].row.minute() }
}

// Says whether such a release ends a handover, and doesn't mean the interpreter's current visitor.
spec fn ends_handover(entries: [Entry], first: Int, second: Int, office: Office) -> Bool {
  is_named_release(entries, first, second, office)
    and assignee(entries[first].row, office) is some(next)
    and entries[first].before.visitor != next
    and not releases(entries[second].row, entries[second].before, office)
}

spec fn is_handed_over(entries: [Entry], first: Int, office: Office) -> Bool {
  any second in 0..entries.size { ends_handover(entries, first, second, office) }
}

// Says whether a row fits what its interpreter was doing.
spec fn fits(entries: [Entry], position: Int, office: Office) -> Bool {
  Entry { row, before, .. } = entries.get(position) else return false
  match row.event {
    :on(_) => true
    :off => before.skills is not :off_duty or before.visitor is not none
    :released(_) => releases(row, before, office)
      or any first in 0..position { ends_handover(entries, first, position, office) }
    :assigned(_) => assignee(row, office) is some(id)
      and office.visits.get(id) is some(visit)
      and row.minute() <= visit.steps.last_changed()
      and visit.language is some(language)
      and not (before.skills is :listed(languages) and not languages.has(language))
  }
}

// Says whether the number that's released at `second` has also been held by someone whom the
// interpreter was given from `first` on.
spec fn may_mean_new_visitor(entries: [Entry], first: Int, second: Int, office: Office) -> Bool {
  0 <= first < second < entries.size
    and entries[second].row.event is :released(some(ticket))
    and any i in first..second {
      entries[i].row.subject == entries[first].row.subject
        and assignee(entries[i].row, office) is some(id)
        and office.has_held(id, ticket, entries[i].row.minute())
    }
}

// After an `assigned` of a known ticket, an interpreter can only be with a visitor whom they were
// given by that row or a later one.
proof fn visitor_was_assigned(entries: [Entry], first: Int, end: Int, office: Office) {
  require 0 <= first < end <= entries.size, is_history(entries, office)
  require assignee(entries[first].row, office) is not none
  claim if duty_after(entries[..end], entries[first].row.subject).visitor is some(id) {
    any i in first..end {
      entries[i].row.subject == entries[first].row.subject
        and assignee(entries[i].row, office) == id
    }
  }

  if end > first + 1 { visitor_was_assigned(entries, first, end - 1, office) }
}
