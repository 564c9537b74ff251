# Notes

## Open questions about the spec
- **Is receiving a message one of a user's own steps?** The session's author chooses. An arrival on
  a `user` line keeps its place there. One on an `arrivals` line may come at any time after it's sent.
- **What if two steps are called independent, but one has to come first?** The order wins. They're
  never swapped, since the result wouldn't be a legal schedule.

## Rules that must always hold
1. No schedule delivers a message before it is sent.
2. No schedule reorders one user's own steps, leaves a step out or has one twice.
3. Two schedules share a number exactly when swaps of independent neighbors connect them.
4. Every number from 1 to the count names a class, and the schedule printed for it is in that class.
5. The machines' shares cover every number once.
6. A log that couldn't have happened is never given a number.
