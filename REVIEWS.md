# Reviews

## 2027-01-07, at c1d1e4a
**Tried,** on the built program:
- About 40 days written by hand, on reissues, no-shows, reused numbers, `arrived`, seconds and Extra.
- 85,000 short random days, each read with seconds and without, and the answers compared.
- 30,000 contradictory days, some at either end of the day. None crashed, and the tables' totals agreed.
- Files that were doubled, cut short, empty, linked, nested, in capitals, in Latin-1 or saved by a
  spreadsheet, and formulas in names, bad options and a full disk. Each was read rightly or reported.
- The year of logs, also with many rows missing, which took the three commands tried up to about 3 s.

### Bugs, worst first
Each file has the header that README.md gives.

**1. A row with no seconds is moved ahead of earlier rows of its minute that have them.** That can
happen where a row is typed into a log that a machine wrote.

    tickets.csv
    2027-01-04 08:00,issued,E1,food,,,
    2027-01-04 08:01,left,E1,,,,
    2027-01-04 13:00,issued,A1,food,Somali,,
    2027-01-04 13:30,called,A1,,,1,
    desks.csv
    2027-01-04 08:00,opened,1,,
    2027-01-04 13:31,started,1,A1,
    2027-01-04 13:40,finished,1,A1,
    interpreters.csv
    2027-01-04 08:00,on,Amal,,Somali
    2027-01-04 12:00:10,off,Amal,,
    2027-01-04 12:00,on,Amal,,Somali;Arabic
    2027-01-04 13:31,assigned,Amal,A1,
    2027-01-04 13:40,released,Amal,,

- **Right:** Amal is on duty after noon, so A1's 31 minutes are Neither, and no call is early. README.md
  says that interpreters' rows "go by whole minutes, with or without seconds", and that's the answer
  without the `:10`.
- **Seen:** `languages` puts all 31 under Interpreter, and `early-calls` lists the call at 13:30. There's
  no warning, and the exit code is 0.
- tickets.csv does the same. Take `09:00:20 issued` and then `09:00 called`, with a `no_show` at 09:02
  and the desk closed at 17:00. The visit should be a no-show after 2 minutes. It's `unknown` after 480,
  with a warning that the ticket "hasn't been issued that day".

**2. Without seconds, a visitor who's called to a second desk and back in one minute can wait all day.**

    tickets.csv
    2027-01-04 09:00,issued,A1,food,,,
    2027-01-04 09:05,called,A1,,,1,
    2027-01-04 09:06,called,A1,,,2,
    2027-01-04 09:06,called,A1,,,1,
    desks.csv
    2027-01-04 08:00,opened,1,,
    2027-01-04 08:00,opened,2,,
    2027-01-04 09:06,started,1,A1,
    2027-01-04 09:06,finished,1,A1,
    2027-01-04 17:00,closed,2,,
    interpreters.csv has no rows

- **Right:** `finished` at 09:06 after 6 minutes, with no warning, as it is with seconds. The minute makes
  sense as call, call, start, finish. NOTES.md says that a guessed order is "one that makes sense", and
  rule 10 that complete logs which agree get no warning.
- **Seen:** `visits` has `unknown` at 17:00 after 480 minutes, with two warnings and exit code 1. With the
  `finished` at 09:20 the wait is right, but there are still two false warnings.

**3. `early-calls` says that an interpreter was never available for a visitor who was served with one.**

    tickets.csv
    2027-01-04 08:00,issued,E1,food,,,
    2027-01-04 08:01,left,E1,,,,
    2027-01-04 09:00,issued,A1,food,Somali,,
    2027-01-04 09:05,called,A1,,,1,
    desks.csv
    2027-01-04 08:00,opened,1,,
    2027-01-04 09:20,started,1,A1,
    2027-01-04 09:20,finished,1,A1,
    interpreters.csv
    2027-01-04 09:20,assigned,Phone,A1,
    2027-01-04 09:20,released,Phone,,

- **Right:** Available is 09:20, "when one next was that day". An interpreter who comes and goes within a
  minute already counts for Then, and for whether a call is early.
- **Seen:** one row has both `never` and `served with an interpreter at 09:20`. The claim about Available
  permits that.

### For the owner to decide
Each of these was seen, and could mislead a manager. All but the first three follow from README.md or
NOTES.md.

With no warning:
- **Does a ticket for another service end a call?** A visitor is called at 09:05, gets such a ticket at
  09:06, and starts at the same desk at 09:10. That's listed as two early calls, the first "sent back to
  the queue", and the desk counts as free in between. If the desk does log `returned` at 09:07, that row
  is skipped with a warning.
- **Should a language that no interpreter lists get a warning?** With a Somali and Arabic interpreter
  idle, tickets for `Somalli` and `Somali;Arabic` each had all 30 minutes put under Interpreter.
- **Should a day with visits and no row in desks.csv get one?** Where nobody is called, every minute goes
  under Clerk.
- **Should Extra count a queue that someone never stood in?** An English and a Somali visitor each wait
  60 minutes for housing. Another English visitor gets a housing ticket during a food service, and leaves
  before it ends. That counts as a housing wait of 0, so Somali's Extra is 30.0.
- **Is one free interpreter enough for two calls?** Two desks call Somali speakers at 09:05, and the only
  interpreter joins one at 09:06. The other waits 34 minutes at the desk, and no early call is listed.
- **Can someone who has been called be overtaken?** One who sat at a desk for 59 minutes, while a later
  arrival was served, wasn't. Nor was one who was called at 09:10:50, just after that desk had served a
  later arrival within the minute.
- **Should a guess that changes the answer get a warning?** Without seconds, a return and a new call to
  the same desk in one minute, and later a `left`, lose the second early call.

With a warning, but with hours of waiting added to a language's totals:
- **Is a reissue at the desk a correction?** A ticket's service is changed at 09:08, during a service
  that's `finished` under the new ticket at 09:20. The visitor then waits until closing: 466 minutes in
  all, where 6 were before the service. Without seconds, a language that's corrected in the minute of
  the `finished` does the same.
- **Does a call with no ending bring back someone who left?** They left at 09:10, and a call at 16:55
  made their wait 480 minutes.
- **Is time away from the office waiting?** Someone who left at 09:10, and got a reissue at 15:00 with
  `arrived` at 14:55, waited 365 minutes. Only the cell gets a warning. See NOTES.md's open question.

With a warning, and a false early call:
- **Can an interpreter join someone who's in line for a ticket?** With `arrived` at 08:45, `assigned` at
  08:50 and the ticket at 09:00, the assignment is skipped, and they're "served without an interpreter".
