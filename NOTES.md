# Notes
[README.md](README.md) defines the terms that are used here.

## Open questions
None.

## Rules that must always hold
1. No brake is released before its motor proves that it can hold both its shown load and any known
   load.
2. A hazard stops every hoist on the same tick, also in relief and in a set-down. So does a brake that
   lags, a load that shifts and, once the brakes are released, a motor that lets go.
3. After a stop, nothing moves until someone gives a fresh command.
4. No motor is turned off until every brake is closed.
5. The frame stays level: the shared position waits for the weakest hoist. No hoist is sent past the
   target.
6. The report tells the truth about why the group stopped. So a group never parks as `arrived` with a
   hoist beyond the margin from the target.
7. After a stall or a slip, no brake is released until the lock is cleared and a command quotes a
   ticket given after that. A stall's lock is only lifted while the report shows that stall.
8. A hoist at rest never passes the margin without every motor being told to hold on that tick, even
   while a brake is late. But raising a slack chain is never a slip.
9. However often Go is pressed, the shared position never rises while a hoist is heavy. Only in a
   set-down does it fall while one is light.
10. Once a move has been eased, its shared position never gains speed, and the move always ends, however
    often Ease is pressed.
11. While the hoists keep up, creeping never slows the shared position by more than a step in a tick.

## Other rules
**Commands and tickets**
- A move's target can't be changed. Stop, and give a new command.
- A frame that hangs outside the range of targets may be moved back into it.
- A stop beats a move that's given in the same tick.
- A command that meets a hazard is accepted if its ticket is good, stopped on its first tick, and used
  up. That goes even for a move that would help, so a rigger has to mend the cause, or make a new group
  with wider limits or with one hoist.
- A hazard comes or goes when a parked tick shows one and the tick before showed none, or the other way
  round. A new group counts as having shown none.
- A locked group that's parked still gives out tickets. It refuses a move as `locked`, whatever its
  ticket or target, and as `not_parked` in any other phase.

**Moving**
- The load that a motor has to prove is taken afresh on each tick. It's asked for 120% of that until the
  phase is `moving`, and the load that it has proved is the one on the tick of the release.
- A frame that starts a little out of level is leveled as it moves. A hoist that's ahead of the shared
  position slows or waits, and doesn't turn back unless it's past the target.
- On a rig with long ticks, a move may run slower than was asked, with no hoist named in `slowed_by`.
- A move is a lift or a descent if its target is above or below where the shared position starts.
- On its way down to the creep speed, a move slows for a trailing hoist no more than it would if it
  weren't creeping.
- Progress is measured midway between the lowest hoist and the highest.

**Which cause is reported**
- If one tick of a move shows several faults, a slip comes first, and then a hazard. Next is a brake
  that has opened or dropped unasked, or a motor that has faded before its brake opened. After those
  comes the lowest-numbered hoist with a load shift, a motor that has let go or a stall, in that order.
  Last are a hoist that's off course, and then a wait that runs out.
- Of several hoists, a slip and a set-down name the first, and `off_course` names the furthest.
- Stop or a fault comes before the end of a set-down on the same tick, even a wait that runs out then.
  An arrival doesn't. A set-down can end on any of its ticks, even before the release.
- After an arrival, `off_course` is only the cause if its tick shows no other fault.
- Before a release, a hoist that's in relief never has a load shift.

**Stalls and slips**
- The travel that makes a stall is counted from where the counter last gained two counts. It adds up
  from one move to the next, and starts again from nothing once a stall has been reported. So a jam that
  an operator stopped for can still be reported on the next move.
- A group that parks after holding for a late brake keeps the resting heights that it took when it began
  holding.
- A slack hoist that sinks beyond the margin has still slipped.
- Once the motors have caught a slip, the frame is no longer at rest. The cause stays the same until
  a clear acts, whatever the counters show, and that clear doesn't have to wait for `brake_close_ms`.
