# Notes

## Open questions about the spec
None.

## Rules that must always hold
1. No schedule delivers a message before it is sent.
2. No schedule reorders one user's own steps, leaves a step out or has one twice.
3. Two schedules share a number exactly when swaps of independent neighbors connect them.
4. Every number from 1 to the count names a class, and the schedule printed for it is in that class.
5. The machines' shares cover every number once.
6. A log that couldn't have happened is never given a number.
7. A log that could have happened is always given one. With `--partial`, so is every beginning of one.
8. The counts of schedules, of classes and of the classes that fit a partial log are exact, and
   the same in whatever order a session's lines come.
9. A session has every step and message in its file, and only the independence that the file states.
10. A session is refused as a deadlock exactly when it has no legal schedule.
11. Every combination is in a class that `cover` prints or in a done run, and each printed class has
    one that no done run or earlier line has. No run is credited with a step that it didn't take.
12. Each line of a cover is a class's representative, and its number is the one that `identify`
    gives it.
13. The machines' shares of a cover have each of its lines once.
14. With `--partial`, a done line is accepted exactly when some legal schedule begins that way.
15. A file that has only whole runs gives the same lines with `--partial` as without it.
16. Several done files give the same cover as one file with all their runs, in any order.
17. Every number that's printed is printed in full.

## Other rules
- The session's author chooses whether receiving a message is one of a user's own steps. An arrival
  on a `user` line keeps its place there. One on an `arrivals` line may come at any time after it's sent.
- If two steps are called independent but one has to come first, the order wins: they're never swapped.
- `identify` refuses a log that stops early unless it's given `--partial`, so that a log which was
  cut short can't pass for a whole one.
- No session is refused for being too wide, and no strength for being too high. One that needs too
  much runs until memory is gone.
- A name may end in `#`. So `user ann: a1# her edit` has three steps and no comment, with no warning.
- A session is refused if it has no steps, if it deadlocks, or if no message arrives at a step on an
  `arrivals` line. A deadlock's message names the steps that wait for each other.
- Users and steps can't share a name, and a user has one line, which may have no steps.
- A name can't have a control character or a Unicode space in it, begin with a byte-order mark, or
  be only zero-width characters.
- In a session or a log, a line and its comment end at LF, CR LF, CR, U+0085, U+2028 or U+2029.
- A step at which several messages arrive waits for all of them.
- Classes are numbered in the order of their representatives, compared step by step. Steps are
  ranked as the `user` and `arrivals` lines list them, and a representative is its class's first
  schedule in that order.
- A share is a run of consecutive numbers. With more machines than classes, some get `none`, and
  `list` prints nothing for them and exits with 0.
- `show` prints nothing if any of its numbers doesn't exist.
- A label such as `7:` at the start of a log is ignored, so a line from `show` or `list` is a log.
- Outcomes rank by the step that happens first, then by the other. Combinations rank by their
  outcomes, sorted and compared one by one.
- For each pick, `cover` goes in rank order through the combinations that no done run or earlier pick
  has, and keeps each that one legal schedule can have along with all those kept so far. The pick is
  the lowest-numbered class that has all that were kept. Lines come in the order picked.
- A machine's share of a cover is a run of its lines, divided as `shares` divides numbers. With more
  machines than lines, some print nothing and exit with 0.
- In a `--done` file, a line with only a label is a run of no steps, so it needs `--partial`. A run
  may be given twice. A file that isn't UTF-8 is refused as a whole, with no line, as a log is.
- Each `--done` file is read as if it were the only one, with its own line numbers, byte-order mark
  and last line. Giving `-` twice is a wrong command line.
- A session with no races has one empty combination, which any done run has, however short it is.
