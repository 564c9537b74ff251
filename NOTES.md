# Notes

## Rules that must always hold
1. A schedule has every step once, keeps each user's steps in order, and delivers no message before
   it is sent.
2. Two schedules share a number exactly when swaps of independent neighbors connect them.
3. Every number from 1 to the count names a class. Each schedule that's printed is its class's
   representative, and a number beside it is the one that `identify` gives it.
4. The machines' shares have every number once, and every line of a cover once.
5. A log or a done run is accepted exactly when it's a legal schedule, or with `--partial`, when some
   legal schedule begins that way.
6. The counts of schedules, of classes and of the classes that fit a partial log are exact, and
   the same in whatever order a session's lines come. Every number is printed in full.
7. A session has every step and message in its file, and only the independence that the file states.
8. A session is refused as a deadlock exactly when it has no legal schedule.
9. Every combination is in a class that `cover` prints or in a done run, and each printed class has
   one that no done run or earlier line has. No run is credited with a step that it didn't take.
10. The same done runs give the same cover, however they're divided among files and in any order. If
    they're all whole, that's so with or without `--partial`.

## Other rules

**Sessions**
- A session is refused if it has no steps, or if no message arrives at a step on an `arrivals` line.
  A deadlock's message names the steps that wait for each other.
- A step at which several messages arrive waits for all of them.
- Users and steps can't share a name, and a user has one line, which may have no steps.
- A name can't have a control character or a Unicode space in it, begin with a byte-order mark, or
  be only zero-width characters. It may end in `#`, so `user ann: a1# her edit` has three steps and
  no comment, with no warning.

**Files**
- A line and its comment end at LF, CR LF, CR, U+0085, U+2028 or U+2029. A file that isn't UTF-8 is
  refused as a whole, with no line number.
- A label such as `7:` at the start of a log is ignored, so a line from `show` or `list` is a log.
- Each `--done` file is read as if it were the only one, with its own line numbers, byte-order mark
  and last line. A run may be given twice. A line with only a label is a run of no steps, so it needs
  `--partial`.

**Numbers and shares**
- Steps rank as the `user` and `arrivals` lines list them, and schedules are compared step by step.
  A representative is its class's first schedule, and classes are numbered in that order.
- A share is a run of consecutive numbers, or of a cover's lines, which are divided in the same way.
  If there are too few to go round, `shares` says `none` for some machines, and `list` and `cover`
  print nothing for those and exit with 0.

**Picking a cover**
- Outcomes rank by the step that happens first, then by the other. Combinations rank by their
  outcomes, sorted and compared one by one.
- For each pick, `cover` goes in rank order through the combinations that no done run or earlier pick
  has, and keeps each that one legal schedule can have along with all those kept so far. The pick is
  the lowest-numbered class that has all that were kept. Lines come in the order picked.
- A session with no races has one empty combination, which any done run has, however short it is.
