# Reviews

## 2027-01-07, at c1d1e4a
**Tried,** on the built program:
- About 40 days written by hand, on reissues, no-shows, reused numbers, `arrived`, seconds and Extra.
- 85,000 short random days, each read with seconds and without, and the answers compared.
- 30,000 contradictory days, some at either end of the day. None crashed, and the tables' totals agreed.
- Files that were doubled, cut short, empty, linked, nested, in capitals, in Latin-1 or saved by a
  spreadsheet, and formulas in names, bad options and a full disk. Each was read rightly or reported.
- The year of logs, also with many rows missing, which took the three commands tried up to about 3 s.

### Bugs, worst first
Each file has the header that README.md gives.

**1. A row with no seconds is moved ahead of earlier rows of its minute that have them.** That can
happen where a row is typed into a log that a machine wrote.

    tickets.csv
    2027-01-04 08:00,issued,E1,food,,,
    2027-01-04 08:01,left,E1,,,,
    2027-01-04 13:00,issued,A1,food,Somali,,
    2027-01-04 13:30,called,A1,,,1,
    desks.csv
    2027-01-04 08:00,opened,1,,
    2027-01-04 13:31,started,1,A1,
    2027-01-04 13:40,finished,1,A1,
    interpreters.csv
    2027-01-04 08:00,on,Amal,,Somali
    2027-01-04 12:00:10,off,Amal,,
    2027-01-04 12:00,on,Amal,,Somali;Arabic
    2027-01-04 13:31,assigned,Amal,A1,
    2027-01-04 13:40,released,Amal,,

- **Right:** Amal is on duty after noon, so A1's 31 minutes are Neither, and no call is early. README.md
  says that interpreters' rows "go by whole minutes, with or without seconds", and that's the answer
  without the `:10`.
- **Seen:** `languages` puts all 31 under Interpreter, and `early-calls` lists the call at 13:30. There's
  no warning, and the exit code is 0.
- tickets.csv does the same. Take `09:00:20 issued` and then `09:00 called`, with a `no_show` at 09:02
  and the desk closed at 17:00. The visit should be a no-show after 2 minutes. It's `unknown` after 480,
  with a warning that the ticket "hasn't been issued that day".

**2. Without seconds, a visitor who's called to a second desk and back in one minute can wait all day.**

    tickets.csv
    2027-01-04 09:00,issued,A1,food,,,
    2027-01-04 09:05,called,A1,,,1,
    2027-01-04 09:06,called,A1,,,2,
    2027-01-04 09:06,called,A1,,,1,
    desks.csv
    2027-01-04 08:00,opened,1,,
    2027-01-04 08:00,opened,2,,
    2027-01-04 09:06,started,1,A1,
    2027-01-04 09:06,finished,1,A1,
    2027-01-04 17:00,closed,2,,
    interpreters.csv has no rows

- **Right:** `finished` at 09:06 after 6 minutes, with no warning, as it is with seconds. The minute makes
  sense as call, call, start, finish. NOTES.md says that a guessed order is "one that makes sense", and
  rule 10 that complete logs which agree get no warning.
- **Seen:** `visits` has `unknown` at 17:00 after 480 minutes, with two warnings and exit code 1. With the
  `finished` at 09:20 the wait is right, but there are still two false warnings.

**3. `early-calls` says that an interpreter was never available for a visitor who was served with one.**

    tickets.csv
    2027-01-04 08:00,issued,E1,food,,,
    2027-01-04 08:01,left,E1,,,,
    2027-01-04 09:00,issued,A1,food,Somali,,
    2027-01-04 09:05,called,A1,,,1,
    desks.csv
    2027-01-04 08:00,opened,1,,
    2027-01-04 09:20,started,1,A1,
    2027-01-04 09:20,finished,1,A1,
    interpreters.csv
    2027-01-04 09:20,assigned,Phone,A1,
    2027-01-04 09:20,released,Phone,,

- **Right:** Available is 09:20, "when one next was that day". An interpreter who comes and goes within a
  minute already counts for Then, and for whether a call is early.
- **Seen:** one row has both `never` and `served with an interpreter at 09:20`. The claim about Available
  permits that.

### For the owner to decide
Each of these was seen, and could mislead a manager. All but the first three follow from README.md or
NOTES.md.

With no warning:
- **Does a ticket for another service end a call?** A visitor is called at 09:05, gets such a ticket at
  09:06, and starts at the same desk at 09:10. That's listed as two early calls, the first "sent back to
  the queue", and the desk counts as free in between. If the desk does log `returned` at 09:07, that row
  is skipped with a warning.
- **Should a language that no interpreter lists get a warning?** With a Somali and Arabic interpreter
  idle, tickets for `Somalli` and `Somali;Arabic` each had all 30 minutes put under Interpreter.
- **Should a day with visits and no row in desks.csv get one?** Where nobody is called, every minute goes
  under Clerk.
- **Should Extra count a queue that someone never stood in?** An English and a Somali visitor each wait
  60 minutes for housing. Another English visitor gets a housing ticket during a food service, and leaves
  before it ends. That counts as a housing wait of 0, so Somali's Extra is 30.0.
- **Is one free interpreter enough for two calls?** Two desks call Somali speakers at 09:05, and the only
  interpreter joins one at 09:06. The other waits 34 minutes at the desk, and no early call is listed.
- **Can someone who has been called be overtaken?** One who sat at a desk for 59 minutes, while a later
  arrival was served, wasn't. Nor was one who was called at 09:10:50, just after that desk had served a
  later arrival within the minute.
- **Should a guess that changes the answer get a warning?** Without seconds, a return and a new call to
  the same desk in one minute, and later a `left`, lose the second early call.

With a warning, but with hours of waiting added to a language's totals:
- **Is a reissue at the desk a correction?** A ticket's service is changed at 09:08, during a service
  that's `finished` under the new ticket at 09:20. The visitor then waits until closing: 466 minutes in
  all, where 6 were before the service. Without seconds, a language that's corrected in the minute of
  the `finished` does the same.
- **Does a call with no ending bring back someone who left?** They left at 09:10, and a call at 16:55
  made their wait 480 minutes.
- **Is time away from the office waiting?** Someone who left at 09:10, and got a reissue at 15:00 with
  `arrived` at 14:55, waited 365 minutes. Only the cell gets a warning. See NOTES.md's open question.

With a warning, and a false early call:
- **Can an interpreter join someone who's in line for a ticket?** With `arrived` at 08:45, `assigned` at
  08:50 and the ticket at 09:00, the assignment is skipped, and they're "served without an interpreter".

## 2027-01-07, a second review, at 279a846
The code is as the first review left it, so its bugs and questions still stand. **Tried,** on the built
program:
- About 45 days written by hand, on interpreters' rows, replaced tickets, repeated calls, clocks that are
  two seconds out, midnight and `staffing`.
- 107,000 random days with complete logs, read with seconds and without, looking for false warnings.
- 15,000 pairs of unrelated offices, each read alone and then mixed into one day's logs. No visit,
  stretch, early call or warning changed.
- Other scripts, invisible characters, odd headers, time zones, and dates from year 1 to 9999.
- All five commands on five years (1,152,000 visits), which took up to 25 s and 3.2 GB. A year with 100
  languages, and one day of 19,200 visits, took up to 7 s.

### Bugs, worst first
All three are in minutes with no seconds, and give exit code 1. README.md allows a wrong guess between a
new call and a repeat. But in these logs only one of the two makes sense, and the program takes the other.
NOTES.md says that a guessed order is "one that makes sense", and rule 10 that complete logs which agree
get no warning. Each right answer is what the program gives once seconds are added.

The ticket in 26947a4 said "Don't sharpen the guess", so the owner may prefer to narrow those two rules.

**1. A repeated call, and then a clerk's break, cut a wait short and add an early call.**

    tickets.csv
    2027-01-04 08:00,issued,E1,food,,,
    2027-01-04 08:01,left,E1,,,,
    2027-01-04 09:00,issued,A1,food,Somali,,
    2027-01-04 09:05,called,A1,,,1,
    2027-01-04 09:10,called,A1,,,1,
    2027-01-04 11:00,called,A1,,,1,
    desks.csv
    2027-01-04 08:00,opened,1,,
    2027-01-04 09:10,returned,1,A1,
    2027-01-04 09:20,closed,1,,
    2027-01-04 10:00,opened,1,,
    2027-01-04 11:02,no_show,1,A1,
    interpreters.csv
    2027-01-04 11:00,on,Amal,,Somali

- **Right:** the call at 09:10 is a repeat, since the desk's next row is `closed`. A1 is a no-show at 11:02
  after 122 minutes, with one early call and no warning.
- **Seen:** a no-show at 09:20 after 20 minutes, a second early call at 09:10, and a warning that "desk 1
  still has A1".

**2. A visitor who's called straight back, twice, waits all day.**

    tickets.csv
    2027-01-04 09:00,issued,A1,food,,,
    2027-01-04 09:05,called,A1,,,1,
    2027-01-04 09:07,called,A1,,,1,
    2027-01-04 09:10,called,A1,,,1,
    desks.csv
    2027-01-04 08:00,opened,1,,
    2027-01-04 09:07,no_show,1,A1,
    2027-01-04 09:10,returned,1,A1,
    2027-01-04 09:13,no_show,1,A1,
    2027-01-04 17:00,closed,1,,
    interpreters.csv has no rows

- **Right:** each of the three calls has its own ending. A1 is a no-show at 09:13 after 13 minutes, with
  no warning.
- **Seen:** `unknown` at 17:00 after 480 minutes, with two warnings. The `no_show` at 09:13 is skipped.

**3. A repeated call in the minute of a `finished` keeps an empty desk busy.**

    tickets.csv
    2027-01-04 09:00,issued,A1,food,,,
    2027-01-04 09:05,called,A1,,,1,
    2027-01-04 09:06,called,A1,,,1,
    2027-01-04 09:10,issued,A2,food,,,
    2027-01-04 09:40,called,A2,,,1,
    desks.csv
    2027-01-04 08:00,opened,1,,
    2027-01-04 09:05,started,1,A1,
    2027-01-04 09:06,finished,1,A1,
    2027-01-04 09:41,started,1,A2,
    2027-01-04 09:50,finished,1,A2,
    interpreters.csv has no rows

- **Right:** "Calling again to the same desk changes nothing." The desk is free from 09:06, so A2's 30
  minutes in the queue are Neither, with no warning.
- **Seen:** `stretches` labels them `clerk`, with three warnings.
- It can add waiting too. Drop A2, and move A1's start to 09:06. Give A1 a housing reissue at 10:00, which
  desk 1 calls at 10:05, starts at 10:06 and finishes at 10:20. The wait should be 12 minutes. It's 66,
  beside a warning that "its wait for this call isn't counted".

### For the owner to decide
Each of these was seen, and could mislead a manager. README.md and NOTES.md rule out none of them.

With no warning, and exit code 0:
- **Should `released` heed its `ticket` cell?** At 09:20 Amal is `assigned` to A2, and then `released` with
  A1 in that cell. Amal counts as free during A2's whole service. So another Somali visitor's 30 minutes
  are Neither, and their early call isn't listed.
- **Can a call to a replaced ticket make a no-show?** A1 for food becomes B1 for housing at 09:02. A desk
  that offers only food still calls A1, and logs `no_show` at 09:07. B1 leaves at 11:00, and has waited
  7 minutes instead of 120.
- **Should a reissue that changes a finished visit's language get a warning?** A Somali speaker brings
  back yesterday's A1 at 14:00. Today's A1 spoke English, and finished at 09:45. They become one Somali
  visit, with the English speaker's 40 minutes.
- **Do two `on` rows in one minute add up?** With one for Somali and one for Arabic, Amal speaks only
  Arabic. A Somali visitor's 30 minutes are Uncovered while Amal is idle.
- **Should a missing `off` get a warning?** Without one, Amal is free all day, so no call is early. Where a
  no-show's ticket is cleared at 23:59, `staffing` shows Amal idle until then.
- **Does an interpreter who has gone off duty speak every language?** One who listed only Vietnamese that
  morning counts as a Somali visitor's interpreter.
- **Is it waiting when a service starts with no interpreter?** It starts at 09:01, and one joins at 09:50.
  The wait is 1 minute, and Then says "served with an interpreter at 09:01".
- **Should one desk's slip discard the seconds of every desk?** Desk 2 calls two seconds before its
  `finished`. A repeat at desk 1 at 09:10:05, before a return at 09:10:40, is then listed as an early call,
  and the real one at 09:50 isn't.
- **Should invisible characters count?** `Arabic` with a right-to-left mark after it is a second row named
  Arabic, with no interpreter. An `arrived` heading with a no-break space after it is passed over, which
  turned a wait of 75 minutes into 30.
- **Should a cell that spans lines get a warning?** Two ditto marks (`"`) in a notes column are one quoted
  cell in CSV. That hid Amal's `on` row, and 30 minutes went from Neither to Interpreter.
- **How early can `arrived` be?** `00:00` on a ticket of 09:30 gives a wait of 571 minutes, 480 of them
  under Clerk.

With a warning:
- **May a call be two seconds early across the turn of a minute?** The next visitor is called at 09:09:59,
  and the last is `returned` at 09:10:01. The return is skipped, and 57 minutes of waiting become 7. A second
  later, both rows are read rightly. A `finished` there gets two warnings, though the ticket in 26947a4
  said that a call two seconds before one gets none.
- **Is a call always a start's own, if they share a minute and a desk?** Without seconds, someone starts
  with no call, is referred and is called back, all at 09:05. Their `no_show` at 09:08 is skipped, and
  8 minutes become 480. With a reissue before the call, they start the wrong service, and falsely
  overtake someone in its queue.
