# Notes

## Open questions about the spec
- **Is receiving a message one of a user's own steps?** The session's author chooses. An arrival on
  a `user` line keeps its place there. One on an `arrivals` line may come at any time after it's sent.
- **What if two steps are called independent, but one has to come first?** The order wins. They're
  never swapped, since the result wouldn't be a legal schedule.
- **What's the class of a log that stops at the failure?** It may fit several. `identify` refuses
  it unless it's given `--partial`, so that a log which was cut short can't pass for a whole one.
- **Should a session that's too wide be refused?** The spec only says "short", so there's no cap, and
  one that's too wide runs until memory is gone (README.md has sizes). A cap would give a clear
  error, but would refuse some sessions that a large machine could finish.
- **Should a name be allowed to end in `#`?** It is, since `edit#1` is a name. So `user ann: a1# her edit`
  has three steps and no comment, with no warning. Refusing it would catch that slip, and rule out `C#`.

## Rules that must always hold
1. No schedule delivers a message before it is sent.
2. No schedule reorders one user's own steps, leaves a step out or has one twice.
3. Two schedules share a number exactly when swaps of independent neighbors connect them.
4. Every number from 1 to the count names a class, and the schedule printed for it is in that class.
5. The machines' shares cover every number once.
6. A log that couldn't have happened is never given a number.
7. A log that could have happened is always given one. With `--partial`, so is every beginning of one.
8. The counts of schedules, of classes and of the classes that fit a partial log are exact.
9. A session has every step and message in its file, and only the independence that the file states.
10. A session is refused as a deadlock exactly when it has no legal schedule.

## Other rules
- A session is refused if it has no steps, if it deadlocks, or if no message arrives at a step on an
  `arrivals` line. A deadlock's message names the steps that wait for each other.
- Users and steps can't share a name, and a user has one line, which may have no steps.
- A name can't have a control character or a Unicode space in it, begin with a byte-order mark, or
  be only zero-width characters.
- In a session or a log, a line and its comment end at LF, CR LF, CR, U+0085, U+2028 or U+2029.
- A step at which several messages arrive waits for all of them.
- Classes are numbered in the order of their representatives, compared step by step. Steps are
  ranked as the `user` and `arrivals` lines list them, and a representative is its class's first
  schedule in that order.
- A share is a run of consecutive numbers. With more machines than classes, some get `none`, and
  `list` prints nothing for them and exits with 0.
- `show` prints nothing if any of its numbers doesn't exist.
- A label such as `7:` at the start of a log is ignored, so a line from `show` or `list` is a log.
