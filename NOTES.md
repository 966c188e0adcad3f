# Notes

## Open questions
None.

## Rules that must always hold
1. No brake is released before its motor proves that it can hold both its shown load and any known
   load.
2. A slack chain, an overload or too great a height difference stops every hoist on the same tick,
   also in relief and in a set-down.
3. So does a brake that lags, a load that shifts and, once the brakes are released, a motor that lets
   go.
4. After a stop, nothing moves until someone gives a fresh command.
5. No motor is told to let go until every brake is closed.
6. The frame stays level: the shared position waits for the weakest hoist. No hoist is sent past the
   target.
7. The report tells the truth about why the group stopped.
8. After a stall or a slip, no brake is released until the lock is cleared and a command quotes a
   ticket given after that. A stall's lock is only lifted while the report shows that stall.
9. A hoist at rest never passes the margin without every motor being told to hold on that tick, even
   while a brake is late. But raising a slack chain is never a slip. The margin is half the allowed
   height difference, and exactly the margin is within it.
10. A group never parks as `arrived` with a hoist beyond the margin from the target.
11. However often Go is pressed, the shared position never rises while a hoist is heavy. Only in a
    set-down does it fall while one is light.
12. Once a move has been eased, its shared position never gains speed.
13. An eased move always ends, however often Ease is pressed.
14. A move that's never eased runs exactly as it would if there were no Ease.
15. While the hoists keep up, creeping never slows the shared position by more than a step in a tick.

## Other rules
- A move runs at no more than the slowest hoist's top speed, even if more was asked for. A hoist that's
  catching up may add a quarter of the move's speed.
- On a rig with long ticks, a move may run slower than was asked, with no hoist named in `slowed_by`.
  The shared position never steps further ahead of a hoist than half the allowed height difference.
- A frame that starts a little out of level is leveled as it moves. The shared position starts midway
  between the lowest hoist and the highest. A hoist that's ahead of it slows or waits, and doesn't
  turn back unless it's past the target.
- Progress is measured midway between the lowest hoist and the highest.
- A move's target can't be changed. Stop, and give a new command.
- Stop and every fault end a move at once, even while it eases. However a move ends, the motors then
  hold for all of `brake_close_ms`, even if the brakes read closed sooner. After a slip they hold until
  a clear acts, however soon that is.
- A step is the speed that a move gains in one tick at the rig's acceleration. From the tick after Ease,
  the shared position's speed is a step less than on the tick before, or less still if it has to wait
  for a hoist or land on the target. The phase stays `moving`, and the hoists follow as usual.
- If an eased move's speed on the tick before was a step or less, it ends on this tick as it does for
  Stop. It never ends as `arrived`, even at the target.
- An eased move doesn't wait for a hoist that's still catching up, so a brake can close on one that's
  running.
- Easing again changes nothing, and the next move isn't eased. In a set-down, and in any phase but
  `moving`, Ease is exactly the same as Stop.
- During a stop, a motor holds with the load that its sensor shows or the one that it last proved,
  whichever is more, since the sensor may have failed. That's kept between `min_load` and `max_load`.
- Known loads that are accepted replace the loads that the motors last proved, until the next release.
  That goes for a hold, and for judging whether a motor has let go.
- Before it builds torque, a motor has to show less than half of its load while it's off. Until the
  move begins, it's then asked for 120% of the greater of that tick's load and any known load. Showing
  110% of that proves it, and that's the load that it has proved. While its brake opens, it only has to
  keep up the load that its sensor shows.
- A command that meets a hazard is accepted if its ticket is good, stopped on its first tick, and used
  up. That goes even for a move that would help, so a rigger has to mend the cause, or make a new group
  with wider limits or with one hoist.
- A stop beats a move that's given in the same tick. While parked, it cancels the current ticket.
- If a brake opens while the group is parked, every motor holds the frame.
- A hazard while parked is reported. A parked tick cancels the ticket if it shows a hazard and the tick
  before showed none, or the other way round. A new group counts as having shown none.
- Each hoist's resting height is taken on a new group's first tick, and when a clear acts. After a
  release, it's taken when the group first parks or begins `holding`, whichever is sooner, and parking
  later doesn't take it again. Until the next release, a hoist that's beyond the margin from it, either
  way, has slipped.
- On a tick that shows a hoist slack and above its resting height, that height becomes its resting
  height, before any slip is judged. A slack hoist that sinks beyond the margin has still slipped.
- A slip names the first hoist that has slipped and replaces any cause, even a hazard on the same tick.
  It also beats a clear on that tick, which is forgotten, since the rigger can't have seen it.
- Once the motors have caught a slip, the frame is no longer at rest. The cause stays the same until
  a clear acts, whatever the counters show, and the clear takes the frame as it then hangs.
- A hoist has stalled if it's told to travel over half the allowed height difference, and its counter
  doesn't gain two counts that way from where it last made headway. That travel adds up from one move
  to the next, and starts again from nothing once a stall has been reported. So a jam that
  an operator stopped for can still be reported on the next move.
- A stall only locks the group once it's reported, so not on a tick that reports another fault.
- If any other fault has replaced a stall as the cause, a clear still parks the group, gives a new
  ticket and takes the resting heights. But the group stays locked, and the stall is the cause again. A
  second clear lifts it.
- A locked group that's parked still gives out tickets. It refuses a move as `locked`, whatever its
  ticket or target, and as `not_parked` in any other phase.
- A motor has let go if its brake isn't closed, and it shows under half of its load and under half of
  the load that it proved.
- A hoist is off course if it's further from the shared position than the allowed height difference.
  From an arrival until the group parks, it's off course if it's beyond the margin from the target.
  That replaces `arrived`, unless the tick shows another fault. The furthest hoist is named.
- Sinking is only judged after an arrival, since a stop from speed coasts.
- The first fault stays the cause of a stop. A hazard, a motor that lets go or a late brake during an
  ordinary stop replaces `arrived`, `requested` or `set_down`.
- A frame that hangs outside the range of targets may be moved back into it.
- Without known loads, a load has shifted if it's more than its shift limit from what it showed at the
  release.
- A hoist is heavy if it shows more than its shift limit above its known load, and light if more than
  that below. Either is a load shift on any tick of a move, even before a release, but for the relief
  and set-down rules below. Neither is a hazard, so neither cancels a ticket.
- A move is a lift or a descent if its target is above or below where the shared position starts. A
  hoist is in relief while every tick of the move has shown it more than half its shift limit above its
  known load in a descent, or below it in a lift. Its load has then shifted only if it's more than the
  shift limit further out than it showed at the release, so never before the release. Repeated
  presses in relief aren't limited.
- A move creeps while any hoist is heavy or light, and a set-down always does. A tick's speed is then at
  most the rig's `creep_speed` or a step less than on the tick before, whichever is more, so a set-down
  never passes `creep_speed`. It's only less for the usual reasons, such as waiting for a hoist. A hoist
  that's catching up adds at most a quarter of that limit. Afterwards the move gains speed as usual,
  unless it has been eased.
- On its way down to the creep speed, a move slows for a trailing hoist no more than it would if it
  weren't creeping.
- A light hoist is no fault in a set-down, but a heavy one is, unless it's in relief. On any of a
  set-down's ticks, the first light hoist that shows at most twice its `min_load` ends it as `set_down`.
  Stop or a fault on that tick comes first, even a wait that runs out then. An arrival on that tick
  doesn't.
