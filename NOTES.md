# Notes

## Open questions
- Can one `released` end two handovers? In one minute Amal goes from A1's old holder to its new one, and
  on to A2, and is then released from A1. For now that ends both, so neither gets a "never released"
  warning. If only one was meant, the other goes against rule 19.

## Rules that must always hold
1. A reissued ticket keeps the visit's original arrival time.
2. Every waiting minute has exactly one label: clerk, interpreter, both or neither. No other minute
   has one.
3. A clerk or an interpreter is missing only when none was with the visitor or free for them. A
   visitor who needs no interpreter never waits for one.
4. A visitor counts as overtaken only by a later arrival who needed the same service.
5. Every call that's part of a visit, and was made before an interpreter was available, is listed. No
   other call is.
6. Every visit and every waiting minute counts toward exactly one language.
7. No row that contradicts the others is skipped, and no visit's ending is guessed, without a warning.
8. Nobody is counted as waiting after a no-show unless they turn up later.
9. Ticket and desk rows that make sense in the order of their seconds are never read in another order.
10. Logs that are complete and agree with each other get no warning, except for the four likely
    mistakes that README.md lists, or where the order within a minute is guessed wrongly.
11. Every short minute has exactly one row and one reason in `staffing`. For any dates and any `--by`,
    a language's Uncovered, Held and Busy add up to its Interpreter plus Both in `languages`, its Clerk
    ready to Interpreter, and its Early calls to Early calls.
12. Choosing dates never changes a visit, stretch or early call on those dates.
13. Logs whose `arrived` column is all blank get the same answers as logs without it, in which a visitor
    arrives with their first ticket.
14. One visitor's `arrived` never changes how long anyone else waited, or what was missing for them.
15. Releasing an interpreter from one visitor never frees them from another.
16. Ticket rows, interpreters' rows and each desk's rows keep their order, if written in order, with or
    without seconds.
17. A call never adds waiting for someone who had gone, unless they turn up.
18. A handover that's logged in full within one minute never gets a "never released" warning, whichever
    of its two rows comes first.
19. An interpreter who really was never released from a visit that was over still gets that warning.

With `--from` or `--to`, these rules are about the days that were chosen.

## Other rules
**Logs and time**
- The logs are the three CSV files that README.md describes, and they share the office's clock.
- A minute counts as whatever was true at its end. So a call is listed as early if the free
  interpreter goes to someone else later in its minute.
- A minute's rows make sense in the order of their seconds if none of them then gets a warning. The
  warnings of an unlisted service and of an `arrived` cell don't count.
- Rows of different minutes are never reordered, even if they're two seconds apart.
- Where the order is guessed, it's one that makes sense, such as finish, call, start, unless the guess
  is wrong. If a call and a return could go either way, the call is a new one when that desk's next row
  is about the same visit, and a repeat otherwise, as when it's `closed` or `opened`. The same goes for a
  call and a no-show, except that it's also a repeat if a later call comes in time for that next row.
  - A call to the desk where a visitor is, in the minute of their `finished` there, is a repeat unless it
    follows a reissue of theirs in that minute, or a ticket given during the service leaves them waiting
    for another. It's then a new one, whichever of their tickets it names. If a later ticket changed the
    service back, they aren't waiting for another.
  - A `started` with no call comes before a reissue of the ticket that it names. If the service also
    ends in that minute, it comes before the visitor's `left`, their call to another desk and that
    desk's next call. A call of theirs to the same desk in that minute is taken as the start's own.
  - A reissue that shares a minute with the end of a service comes after it, unless the desk's row
    names a ticket that the visitor didn't have before.
  - As a number changes hands, a desk's row means its old holder if they're at that desk.
- In the minute that a number changes hands, an `assigned` means its new holder.
- A `released` means the interpreter's own visitor if they'd had its number by the end of that minute,
  even if it has since gone to someone else. So if both visitors in a handover have held the number, the
  row frees the interpreter from the current one, and doesn't end the handover.
- Desks and interpreters start each day off duty, and stay on until a row says otherwise. A second
  `opened` or `on` replaces their services or languages.

**Visits**
- A visit lasts one day at most. A reissue can only replace a ticket of the same day.
- A row about a ticket means the visit that most recently got that number. Old tickets stay valid.
- Someone who left and then gets a reissue or a call, or a no-show who turns up, has waited through
  the gap, in the queue that they went from.
- But a call to someone who had left or finished is left out of their visit, with a warning, unless they
  turn up before it ends. It only keeps the desk busy. If it has no ending, that's until the day's last
  row, or until their newest number is issued again.
- A no-show's later calls and `left` rows get no warning, however many there are. If they turn up,
  those calls are part of their visit. A call that has no ending gets a warning, and isn't turning up.
- A no-show who's returned or referred with no call has turned up, with a warning. So has one who's
  finished after a call, since a `started` is then assumed. A row that's skipped shows nothing.
- A `no_show` that's skipped with a warning, as it is for someone who had left, makes nobody a no-show.
- A `left` after a finished service changes nothing: the visit is still finished.
- A reissue after a finished service continues the visit, but the gap isn't waiting.
- A ticket for another service that's given during a service takes effect when that service ends.
- A reissue's language replaces the earlier one for the whole visit.
- A `started` with no call counts as a call too. Calling again to the same desk changes nothing.
- A second `started` or `left` is skipped with a warning. So is a `closed` or an `off` for someone who
  is already off duty and has no visitor, since their `opened` or `on` may be missing.
- A visit with no ending is counted until its day's last row in any log, or until its newest number
  is issued again. A visitor who's cut off like that doesn't count as having gone, so a call to an older
  ticket of theirs has them waiting again, with a warning.
- If a desk closes or calls someone else without ending its last visitor, that visitor has finished if
  they had started, and is a no-show if they hadn't.
- A visitor who's finished or referred after a call, with no `started`, started when they were called.

**The `arrived` column**
- A reissue's cell never changes its visit's arrival. So it can't supply one that the first ticket left
  out, and time in line for another ticket after a finished service isn't counted.
- A reissue of an unknown ticket that becomes a new visit takes its `arrived`, as an `issued` row does.
- A number that's issued twice in one minute is a repeated row, whatever the two `arrived` cells say. A
  row that's skipped gives nobody an arrival.
- The warning about a cell belongs to the date of its row's `time`, for `--from` and `--to`.

**Labels**
- Clerks speak only the office's language, so every visitor with another needs an interpreter.
- One free clerk or interpreter counts as available to everyone who could have used them.
- An interpreter who's assigned while off duty, as on the phone, is taken to speak the visitor's
  language. One who's on duty without that language is busy, and is no help.
- `off` and another `assigned` also end an assignment. The end of the visit doesn't. They get a warning
  if the visit had ended in an earlier minute, unless the desks hadn't given up calling a no-show.
- The `released` that ends a handover gets no warning, even if the interpreter is free again by then. It
  ends each of their earlier handovers in that minute from anyone who has held its number.
- An interpreter who's assigned to a visit that has ended for good is busy, and the row gets a warning.
- A stretch ends when the label, the service or the place of waiting changes.

**Likely mistakes**
- An unlisted service's warning names the lowest such line, even if the file isn't in order of time. A
  row for which a `started` is assumed counts too.
- The warnings about languages go by each visit's language after any correction by a reissue.

**Turns and totals**
- An early call is followed by a service "with an interpreter" if one was with the visitor as its first
  minute ended, or was assigned in that minute or later, but not just as it ended.
- If a visitor is waiting with their interpreter as a minute begins, and a whole call or service falls
  within that minute, the interpreter is taken to have stayed for it.
- Turns go by arrival at the office. A referred visitor is overtaken by a later arrival even if that
  person joined the second queue first.
- Visitors who arrive in the same minute can't overtake each other.
- A visitor who has been called, and lacks nothing, isn't overtaken while they walk to the desk.
- Extra compares the same services over all the chosen days, with unfinished visits on both sides.
- For Extra, time in a wrong queue counts toward the service that the visitor turned out to need.
- `languages` lists the office's language first, and then the longest mean wait first.

**Staffing**
- A no-show who never turns up is past the end of their visit, even while a desk calls them again. So
  is someone whose call is left out of their visit. An interpreter who's assigned to either is held.
- So is one whose visitor is between a finished service and a reissue.
- Reasons, On duty and Idle go by what was true at a minute's end, as labels do. They leave out the
  minute of the day's last row, which may be a row that was skipped.
- An interpreter who lists a language twice counts once for it.
- Names that tie are in the order of their letters' Unicode numbers, in lower case. So an accented
  letter comes after z.
