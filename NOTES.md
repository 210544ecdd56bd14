# Notes

## Open questions
- **What do the office's real logs look like?** SPEC.md gives no format, so the program reads three
  CSV files of its own design, which README.md describes.
- **Does a referred visitor keep their place?** SPEC.md speaks only of a "later arrival", so turns go
  by arrival at the office. A referred visitor is overtaken by a later arrival even if that person
  joined the second queue first.
- **What is "extra" waiting measured against?** The program compares each wait with the average wait
  for the same service among visitors who needed no interpreter, over all the days in the logs.
- **Can a visit last more than a day?** The program assumes not, since ticket numbers start again
  each morning. A reissue can only replace a ticket of the same day.
- **Do any clerks speak other languages?** The program assumes not. Every visitor whose language
  isn't the office's needs an interpreter.

## Rules that must always hold
1. A reissued ticket keeps the visit's original arrival time.
2. Every waiting minute has exactly one label: clerk, interpreter, both or neither. No other minute
   has one.
3. A clerk or an interpreter is missing only when none was with the visitor or free for them. A
   visitor who needs no interpreter never waits for one.
4. A visitor counts as overtaken only by a later arrival who needed the same service.
5. Every call made before an interpreter was available is listed, and no other call is.
6. Every visit and every waiting minute counts toward exactly one language.
7. No row of a log is skipped, and no ending is guessed, without a warning.
