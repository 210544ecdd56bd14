# Notes

## Rules that must always hold
With `--from` or `--to`, these rules are about the days that were chosen.

1. A reissued ticket keeps the visit's original arrival time.
2. Every waiting minute has exactly one label: clerk, interpreter, both or neither. No other minute
   has one.
3. A clerk or an interpreter is missing only when none was with the visitor or free for them. A
   visitor who needs no interpreter never waits for one.
4. A visitor counts as overtaken only by a later arrival who needed the same service.
5. Every call that's part of a visit, and was made before an interpreter was available, is listed. No
   other call is.
6. Every visit and every waiting minute counts toward exactly one language.
7. No row that contradicts the others is skipped, and no visit's ending is guessed, without a warning.
8. Nobody is counted as waiting after they've left, finished or missed a call, however often they're
   called, unless they turn up later.
9. Ticket rows, interpreters' rows and each desk's rows keep their order, if written in order, with or
   without seconds. Ticket and desk rows that make sense in the order of their seconds are never read in
   another order.
10. Logs that are complete and agree with each other get no warning, except for the four likely
    mistakes that README.md lists, or where the order within a minute is guessed wrongly.
11. Every short minute has exactly one row and one reason in `staffing`. For any dates and any `--by`,
    a language's Uncovered, Held and Busy add up to its Interpreter plus Both in `languages`, its Clerk
    ready to Interpreter, and its Early calls to Early calls.
12. Choosing dates never changes a visit, stretch or early call on those dates.
13. One visitor's `arrived` never changes how long anyone else waited, or what was missing for them.
14. Releasing an interpreter from one visitor never frees them from another. One who really was never
    released from a visit that was over gets a "never released" warning. A handover that's logged in
    full within one minute never does, whichever of its two rows comes first.

## Other rules
**Minutes and their order**
- A minute counts as whatever was true at its end, for labels, early calls, and the reasons, On duty and
  Idle in `staffing`. So a call is early if the free interpreter goes to someone else later in its minute.
- A minute's rows make sense in the order of their seconds if none of them then gets a warning. The
  warnings of an unlisted service and of an `arrived` cell don't count.
- Rows of different minutes are never reordered, even if they're two seconds apart.

**Where a minute's order is guessed**
- The guess looks for an order that makes sense, such as finish, call, start.
- If a call and a return could go either way, the call is a new one when that desk's next row is about
  the same visit, and a repeat otherwise, as when it's `closed` or `opened`. The same goes for a call
  and a no-show, except that it's also a repeat if a later call comes in time for that next row.
- A call to the desk where a visitor is, in the minute of their `finished` there, is a repeat unless it
  follows a reissue of theirs in that minute, or a ticket given during the service leaves them waiting
  for another. It's then a new one, whichever of their tickets it names. If a later ticket changed the
  service back, they aren't waiting for another.
- A `started` with no call comes before a reissue of the ticket that it names. If the service also
  ends in that minute, it comes before the visitor's `left`, their call to another desk and that
  desk's next call. A call of theirs to the same desk in that minute is taken as the start's own.
- A reissue that shares a minute with the end of a service comes after it, unless the desk's row
  names a ticket that the visitor didn't have before.
- As a number changes hands, a desk's row means its old holder if they're at that desk.

**Visits**
- A visit lasts one day at most. A reissue can only replace a ticket of the same day.
- A row about a ticket means the visit that most recently got that number.
- A number that's issued twice in one minute is a repeated row, whatever the two `arrived` cells say.
- A ticket for another service that's given during a service takes effect when that service ends.
- A reissue's language replaces the earlier one for the whole visit, and for the warnings about languages.
- A `started` with no call counts as a call too. Calling again to the same desk changes nothing.
- A visitor who's finished or referred after a call, with no `started`, started when they were called.
- A second `started` or `left` is skipped with a warning.
- If a desk closes or calls someone else without ending its last visitor, that visitor has finished if
  they had started, and is a no-show if they hadn't.
- A visit with no ending is counted until its day's last row in any log, or until its newest number
  is issued again. A visitor who's cut off like that doesn't count as having gone, so a call to an older
  ticket of theirs has them waiting again, with a warning.

**Visitors who have gone**
- Someone who left or missed a call, and then turns up, has waited through the gap in the queue that
  they went from.
- A reissue after a finished service continues the visit, but the gap isn't waiting. A `left` after one
  changes nothing: the visit is still finished.
- A call to someone who has gone gets a warning if it has no ending. Its desk is then busy until the
  day's last row, or until their newest number is issued again.
- A no-show's other calls and `left` rows get no warning, however many there are. If they turn up, the
  calls are part of their visit.
- A no-show who's returned or referred with no call has turned up, with a warning. So has one who's
  finished after a call, since a `started` is then assumed.
- A row that's skipped shows nothing. It doesn't make anyone turn up or give them an arrival, and a
  skipped `no_show`, as for someone who had left, makes nobody a no-show.

**The `arrived` column**
- A reissue's cell can't supply an arrival that the first ticket left out, and time in line for another
  ticket after a finished service isn't counted.
- A reissue of an unknown ticket that becomes a new visit takes its `arrived`, as an `issued` row does.
- The warning about a cell belongs to the date of its row's `time`, for `--from` and `--to`.

**Desks and interpreters**
- They start each day off duty, and stay on until a row says otherwise. A second `opened` replaces a
  desk's services.
- A `closed` or an `off` for someone who is already off duty and has no visitor is skipped with a
  warning, since their `opened` or `on` may be missing.
- Clerks speak only the office's language, so every visitor with another needs an interpreter.
- One free clerk counts as available to everyone who could have used them, as an interpreter does.
- An interpreter who's assigned while on duty without the visitor's language is busy, and is no help.
- An interpreter who's assigned to a visit that has ended for good is busy, and the row gets a warning.
- In the minute that a number changes hands, an `assigned` means its new holder.

**Releases and handovers**
- An assignment ends with a `released`, an `off` or another `assigned`, and not with the visit. The last
  two get the "never released" warning if the visit had ended in an earlier minute, unless the desks
  hadn't given up calling a no-show, or a `released` ends the handover.
- A `released` means the interpreter's own visitor if they'd had its number by the end of that minute,
  even if it has since gone to someone else. So if both visitors in a handover have held the number, the
  row frees the interpreter from the current one, and doesn't end the handover.
- Any other `released` ends each of the interpreter's earlier handovers in that minute from anyone who
  has held its number, so one row can end two. It then gets no warning, even if they're free again.

**Stretches, turns and totals**
- A stretch ends when the label, the service or the place of waiting changes.
- An early call is followed by a service "with an interpreter" if one was with the visitor as its first
  minute ended, or was assigned in that minute or later, but not just as it ended.
- If a visitor is waiting with their interpreter as a minute begins, and a whole call or service falls
  within that minute, the interpreter is taken to have stayed for it.
- Turns go by arrival at the office. A referred visitor is overtaken by a later arrival even if that
  person joined the second queue first. Visitors who arrive in the same minute can't overtake each other.
- Extra has unfinished visits on both sides of its comparison. Time in a wrong queue counts toward the
  service that the visitor turned out to need.
- `languages` lists the office's language first, and then the longest mean wait first.

**Staffing**
- Someone who has gone and never turns up is past the end of their visit, even while a desk calls them
  again. So is someone between a finished service and a reissue. Their interpreter is held.
- Reasons, On duty and Idle leave out the minute of the day's last row, which may be a row that was skipped.
- An interpreter who lists a language twice counts once for it.
- Names that tie are in the order of their letters' Unicode numbers, in lower case. So an accented
  letter comes after z.
