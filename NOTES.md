# Notes

## Open questions
- **How should a frame be brought back from a hazard that won't clear by itself?** The spec gives no
  exception to the stop, so nothing moves while a chain is slack, a hoist is overloaded or the frame
  is out of level, not even in the direction that would help. A rigger has to mend the cause, or
  make a new group with wider limits or with one hoist.
- **How much torque proves that a motor can hold its load?** The spec gives no margin. It's 110% of
  the load that the hoist's sensor shows on that tick.

## Rules that must always hold
1. No brake is released before its motor proves that it can hold the load.
2. A slack chain, an overload or too great a height difference stops every hoist on the same tick.
3. So does a load that shifts, or a brake that lags.
4. After a stop, nothing moves until someone gives a fresh command.
5. No motor lets go until every brake is closed.
6. The frame stays level: the shared position waits for the weakest hoist, and never passes the target.
7. The report tells the truth about why the group stopped.
