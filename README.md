# hoists
A driver that lifts one lighting frame on several unequal chain hoists. It has every motor prove its
torque before it releases a brake, makes every hoist follow one virtual position that slows for the
weakest, and stops them all on the same tick when something is wrong. It comes with simulated hoists
to rehearse on, and has never driven real ones.

Add it to a program with `stet add DIR stage/hoists`, where DIR is this folder. To watch a troubled
lift, build the demo: `stet build demo/main.stet -o tmp/demo && tmp/demo`.

## Rehearse a move
Lengths are in micrometers, speeds in micrometers per second, and loads in newtons. A torque is
given as the newtons of pull that it puts on the chain.

```stet
import stage/hoists { Hoist, Rig, meter, mm }
import stage/hoists/rehearsal { Rehearsal }

fn main() {
  fast = Hoist {
    top_speed: 260 * mm,
    nanometers_per_count: 50_000,
    min_load: 200,
    max_load: 5000,
    max_load_shift: 400,
  }

  strong = Hoist { ..fast, top_speed: 130 * mm, max_load: 10_000 }
  rig = Rig { hoists: [fast, strong], lowest_target: 0, highest_target: 12 * meter }
  var stage = Rehearsal(rig, [2800, 6500])

  stage.go(3 * meter, 200 * mm)
  for _ in 0..1000 { _ = stage.tick() }
  stage.machines[1].weight = 0
  report = stage.finish()

  // Prints "Stopped at 40%: hoist 1's chain is slack".
  if report.cause is some(cause) { Console.print("Stopped at {report.percent}%: {cause}") }
}
```

Each of `stage.machines` has fields for its weight, strength, speed, brake and counter, which you can
change at any tick ([rehearsal.stet](rehearsal.stet)). For example, `brake_slip_speed` makes a closed
brake slip unless its motor takes over half of the load. A `floor` or a `snag` is an Obstacle, with a
height and a stiffness in newtons per millimeter. [driver/rig.stet](driver/rig.stet) has the rig's
other settings. By default a tick is 10 ms, and the frame may be 20 mm out of level.

## Ease or Stop
**Use `ease()` for everyday stops,** as when the frame is high enough. The move runs down a ramp with
its brakes open, so that they close on a frame that's at rest and the lamps don't shake.

**Use `stop()` in an emergency,** or whenever the frame mustn't go any further. It tells every brake to
close on the next tick, at any speed, and the jerk can be enough to show as a slack chain. Stop and
every fault act at once during a ramp too.

```stet
import stage/hoists { Hoist, Rig, meter, mm }
import stage/hoists/rehearsal { Rehearsal }

fn main() {
  fast = Hoist {
    top_speed: 260 * mm,
    nanometers_per_count: 50_000,
    min_load: 200,
    max_load: 5000,
    max_load_shift: 400,
  }

  strong = Hoist { ..fast, top_speed: 130 * mm, max_load: 10_000 }
  rig = Rig { hoists: [fast, strong], lowest_target: 0, highest_target: 12 * meter }
  var stage = Rehearsal(rig, [2800, 6500])

  stage.go(6 * meter, 100 * mm)
  for _ in 0..500 { _ = stage.tick() }
  eased_at = stage.machines[0].height
  stage.group.ease()
  _ = stage.finish()
  travel = (stage.machines[0].height - eased_at) / F64(mm)

  // Prints "The frame rose another 24.5 mm".
  Console.print("The frame rose another {travel.to_fixed(1)} mm")
}
```

**A frame keeps moving while it eases, so leave it room.** It travels about speed² / (2 × `acceleration`),
so twice the speed takes four times as far. With the default 200 mm/s² and 10 ms ticks:

| Speed | Travel | Time until the brakes are told to close |
|-|-|-|
| 10 mm/s | 0.2 mm | 0.05 s |
| 100 mm/s | 24.5 mm | 0.5 s |
| 200 mm/s | 99 mm | 1 s |
| 500 mm/s | 622.5 mm | 2.5 s |

The ramp is shorter if the move has to wait for a hoist or land on its target. A hoist that was
trailing may also make up its gap. An eased move ends as `requested`, even at the target, unless there's
a fault. In a set-down, and in any phase but `moving`, Ease is the same as Stop.

## Back off a snag, land and lift again
Give the group each hoist's load from the rigging plot. Without that, each Go takes the load that it
finds as normal, so repeated presses pull harder and harder on a snag.

**Give known loads whenever the frame's weight changes,** as when lamps come off. Otherwise a motor that
has to hold the frame, as after a slip, pulls with the old weight if that's more than its sensor shows.

```stet
import stage/hoists { Hoist, Rig, meter, mm }
import stage/hoists/rehearsal { Obstacle, Rehearsal }

fn main() {
  fast = Hoist {
    top_speed: 260 * mm,
    nanometers_per_count: 50_000,
    min_load: 200,
    max_load: 5000,
    max_load_shift: 400,
  }

  strong = Hoist { ..fast, top_speed: 130 * mm, max_load: 10_000 }
  rig = Rig { hoists: [fast, strong], lowest_target: 0, highest_target: 12 * meter }
  var stage = Rehearsal(rig, [2800, 6500], height: 150 * mm)
  stage.machines[0].floor = Obstacle { height: 100 * mm, stiffness: 280 }
  stage.machines[1].floor = Obstacle { height: 100 * mm, stiffness: 650 }
  stage.group.set_known_loads([2800, 6500])

  // Prints "At 91 mm, hoist 0 has set its load down".
  stage.go(0, 100 * mm, is_set_down: true)
  landed = stage.finish()
  if landed.cause is some(cause) { Console.print("At {landed.lowest / mm} mm, {cause}") }

  // Prints "Then the frame has arrived".
  stage.go(1200 * mm, 100 * mm)
  if stage.finish().cause is some(cause) { Console.print("Then {cause}") }
}
```

A hoist is *heavy* if it shows more than `max_load_shift` above its known load, and *light* if more
than that below. Either stops a move as a load shift, with two exceptions, whose exact rules are in
[NOTES.md](NOTES.md). Both run at no more than the rig's `creep_speed`, which is 10 mm/s by default.
If a hoist in relief turns heavy or light when the move is already faster, the move ramps down to that,
over about the distance that an ease takes.
- **Relief.** A hoist that begins heavy may descend, and one that begins light may lift. The move
  gains speed once no hoist is heavy or light. If one is heavy and another light, neither a lift nor
  an ordinary descent will run.
- **A set-down** goes on while hoists turn light, and ends as `set_down` when a light one shows at most
  twice its `min_load`. **On an uneven floor, some hoists may still carry weight after a set-down.**

A slack chain still stops every move, so **the crew must take up any slack before a lift.** Raising a
hoist while it shows slack is never a slip, so the motors stay off. Once its chain is taut, raising it
more than another 10 mm (the margin, below) is one, and they come on.

## Drive your own hoists
The driver does no input or output. Make a `Group(rig)`, and call it from your own control loop, as
[bench/main.stet](bench/main.stet) does.

| Call | What it does |
|-|-|
| `tick(readings, edit orders)` | Takes a [Reading](driver/signals.stet) from each hoist and writes an Order for each. Its [Report](driver/group.stet) has the phase, the progress, the [cause](driver/cause.stet) of any stop, the first heavy or light hoist and whether the group is locked. |
| `ticket()` | Returns the ticket for the next move, if the group is parked. Take it when the operator presses Go, and never to retry. It goes stale if the group is stopped, a clear acts, known loads are given or a hazard comes or goes. |
| `set_known_loads(loads)` | Replaces the known loads, and the loads that the motors last proved until the next release. It cancels the ticket, but leaves a lock. It fails, changing nothing, unless the group is parked and there's one load for each hoist, from its `min_load` to its `max_load`. |
| `start(Move { ticket, target, speed })` | Begins a move, which is a set-down if it has `is_set_down: true`. It fails if the group isn't parked, it's locked, the ticket is stale, the target is out of range or a set-down has no known loads. |
| `stop()` | Stops the group on the next tick. |
| `ease()` | Slows a move by at least a *step* on each tick, which is the speed that it gains in a tick, or 2 mm/s by default. The move stops on the tick after one at a step or less. Easing again changes nothing. In a set-down, or in any phase but `moving`, it's the same as `stop()`. |
| `clear_lock()` | Clears a lock on the next tick, if the group is parked or holding and every brake reads closed. The group is then parked, with a new ticket and the same cause. But if another fault had replaced a stall, the group stays locked and the stall is the cause again. At any other time, or if that tick shows a new slip, it does nothing and isn't remembered. |

A move goes through `starting`, `proving`, `releasing`, `moving` and `stopping`, and back to `parked`.
If a brake won't close or a hoist has slipped, the phase is `holding`: the motors are carrying the
frame, so don't cut their power.

Two faults lock the group, which then refuses every move. After a stall, it stops and parks as usual.
A slip is a hoist at rest that moves by more than the *margin*, which is half the allowed height
difference. Every motor then comes on, with no command, and holds until a clear.

A stall's lock is only lifted while the report shows that stall. If another fault has replaced it, the
first clear deals with that fault and brings the stall back, so check `is_locked` after each clear.

Only clear a lock once a rigger has looked at the hoist. **Clearing it without looking can still tilt
the frame:** a dead counter looks like a jam, and each new try runs its hoist further unseen. A clear
also turns the motors off, so a brake that still slips gets another margin to slip by.

A new group's tickets start at 0. If an old command could still arrive, as after a restart, make it
with `Group(rig, first_ticket: n)`, where n is above every ticket that the old group gave out.

Call `tick` every `rig.tick_ms`, even while parked. The driver tells time by its ticks, so it can't
see one that's late, and each hoist needs its own watchdog to close the brake if orders stop coming.
A tick took about 0.2 µs for 4 hoists and 2 µs for 64 in the benchmark. Known loads add about a third.

## What's proved
These hold for any rig and any readings. They're about what the sensors show and what the hoists
are told, and not what the hoists then do. The *shared position* is the virtual height that every hoist
is told to follow, so a rule about its speed isn't one about the frame's. Time is counted in ticks of
`rig.tick_ms`, and a hoist is only heavy or light once the group has known loads.

**Starting**
- A command is accepted exactly when the group is parked and unlocked, the ticket is current, the
  target is in range and, for a set-down, the loads are known. Unless it's stopped or eased, a move
  enters each phase as soon as the readings allow, and skips none.
- Known loads are accepted exactly when the table above says, and nothing else changes them.
- A move only starts proving its motors once each has shown under half of its load while off. Each is
  then asked for 120% of the greater of its shown load and any known one.
- Brakes are first released only on a tick when every brake is closed and every motor shows 110% of
  both of those loads. A release is taken back if a motor shows less than its sensor's load while its
  brake is closed.
- No motor is told to run unless every brake is open.
- A move waits `torque_ms` for a slow motor and `brake_open_ms` for a lagging brake. It gives up then,
  and no sooner.

**Moving**
- The shared position starts midway between the lowest hoist and the highest. It never goes backward,
  past the target or faster than was asked.
- It never advances to more than half the allowed height difference ahead of any hoist. While `moving`,
  it only stands still at the target, or for a hoist that trails by over a quarter of that difference.
- However often Go is pressed, the shared position never rises while a hoist is heavy. Only in a
  set-down does it fall while one is light.
- In a set-down, the shared position moves at no more than the creep speed. While a hoist is heavy or
  light, its limit is that or a step less than on the tick before, whichever is more. No hoist is sent
  more than a quarter faster than that limit.
- While `moving`, the shared position never loses more than a step in a tick, even to creep, unless it
  reaches the target or has to wait. It only has to wait for a hoist that trails by over a quarter of the
  allowed height difference, or that the tick would leave over half of it behind.
- A hoist is only sent toward the target, and never past it, so no order takes it out of the rig's
  range. Within that and its own top speed, it gets the shared position's velocity, and up to a quarter
  of the move's speed to narrow its gap.
- While a hoist trails the shared position by half the allowed height difference, no hoist that has
  reached that position is sent further on.

**Stopping**
- On any tick with a slack chain, an overload or too great a height difference, every brake is told
  to close and no motor is told to run. That includes relief and set-downs.
- The same goes for Stop, a shifted load and the end of a set-down. Once the brakes are released, it
  also goes for a motor that lets go, a stall or a hoist that's off course. [NOTES.md](NOTES.md) defines
  each of these.
- A hoist whose counter is dead isn't told to run again without a stall being reported, once it has
  been sent over half the allowed height difference from where it stood. Short moves add up to that.
- No motor is off unless every brake reads closed. After a release, none is off until the brakes have
  been told to close for all of `brake_close_ms`.
- A motor that holds is never asked for less than `min_load`, or than the load that its sensor shows.
  During a stop or a hold, it's asked for exactly the greater of that and the load that it last proved,
  or its known load if that was given since. A load above `max_load` counts as `max_load`.
- Once a move has ended, or a parked group has been told to stop, has been given known loads or has
  seen a hazard come or go, no brake is released and no motor runs until a command quotes a later ticket.
- From the tick that a hoist at rest is beyond the margin from its resting height, as NOTES.md defines
  that, every motor is told to hold and every brake to close, until a clear acts. That includes while
  the group holds for a late brake.
- Raising a slack chain is never a slip. If nothing else moves and the brakes read closed, a parked
  group stays parked with its motors off.
- Once a stall or a slip is reported, no brake is released until the lock is cleared and a command
  quotes a ticket given after that. Nothing else locks the group, not even a stall on a tick that reports
  another fault. A clear acts exactly when the table above says.
- A stall's lock is only lifted while the report shows that stall, whatever faults came in between.

**Easing**
- Once a move has been eased, the shared position is at least a step (2 mm/s by default) slower on each
  tick than on the one before, so it never gains speed. A hoist that's catching up still can.
- An eased move ends on the tick after one at a step or less, and only Stop or a fault ends it sooner.
  So it always ends, however often Ease is pressed. It never ends as `arrived`. That the frame is at
  rest by then isn't proved, and isn't always so (see [What isn't caught](#what-isnt-caught)).
- Easing again changes nothing, and a new move isn't eased until Ease is pressed. In a set-down, or in
  any phase but `moving`, Ease is exactly Stop. The rules above hold during a ramp too.

**Reporting**
- The tick that ends a move reports a cause, and the readings bear it out. For example, `arrived`
  means that every hoist is within `tolerance` of the target. A fault that has to stop the group at
  once isn't reported as `arrived`, `requested` or `set_down`. A load shift is only reported as
  NOTES.md defines it, so not for a hoist that's just heavy or light in relief, or light in a set-down.
- The cause then stays until the next move. Only a real fault replaces it: a hazard, a motor that lets
  go or a late brake during an ordinary stop, a hoist that's off course after an arrival, a brake that
  opens while parked, or a slip. A clear brings back a stall that one of those replaced.
- A group never parks as `arrived` with a hoist beyond the margin from the target.
- The report's hazard, heavy or light hoist, lock and heights are true. Its velocity is the shared
  position's, so it's 0 while a stopped frame coasts. While that position is moving to the target,
  `slowed_by` names the trailing hoist if it's behind by over a quarter of the allowed height difference.
- The percent is 100 exactly when the cause is `arrived`, and otherwise lies between the trailing hoist's
  progress and the leading one's.
- Given one reading and one order for each hoist, a tick always ends, never allocates, and never
  panics, short of running out of 63-bit tickets.

The rules for one tick are in the four `_rules.stet` files in [driver/](driver), and those for a
series of calls are in [proved.stet](proved.stet).

## What's only tested
- On simulated hoists: that moves arrive, and that the frame really stays level and doesn't drop. Also
  that a frame backs off a snag, lands on an uneven floor with no chain slack, and lifts again, and that
  an eased frame is at rest as its brakes close, if its hoists have kept up.
- That a jam, a dead counter or a dead motor at up to 130 mm/s, or a brake that slips at up to 30 mm/s,
  is stopped before a simulated frame tilts past its limit. With faster moves, or slower brakes
  and motors, it may not be.
- On hand-written and generated inputs: the speed ramps, including that a creep settles at the creep
  speed and gains speed again afterwards. Also how the shared position slows before it has to wait, the
  exact percent, and the words of each cause and refusal.
- How far an eased move travels.
- That a move that's never eased keeps the speeds that it had before there was an Ease.
- The simulator itself, of which nothing is proved.

## What's checked at run time
A rig's settings are checked when it's made, and ones that contradict each other cause a panic there.
So does a `tick` without one reading and one order for each hoist.

## What isn't caught
The driver believes its sensors, and a stop takes as long as the brakes do.
- A counter that loses only some of its counts looks like a slow hoist, so the frame can tilt unseen.
- Each time that a lock is cleared and Go is pressed, a hoist with a dead counter runs another half of
  the allowed height difference. A new group starts unlocked, so making one does the same.
- The other hoists coast after a jam. On the default rig and simulated hoists, a jam at 340 mm/s or more
  tilts the frame past its limit. So can a Stop from 500 mm/s, if one brake is much slower than another.
- A hoist whose motor dies falls until its brake grips, so a slow brake lets it pass the height limit.
  So can a motor that weakens but still shows half of its load.
- A slip goes on while the motors build torque, and one on a hoist with a dead counter isn't seen.
- A load sensor that has died shows a slack chain, so its hoist can rise at rest without a slip.
- Slack that's taken up and then let out again by more than the margin is a slip, so the motors come on.
- An eased move ends by the shared position's speed alone. A hoist that's still catching up then, as
  after the group has slowed for it, is braked while it's running.
- A fast move takes its whole ramp to reach the creep speed, which is about 400 mm from 400 mm/s by
  default. On the way, a heavy hoist can get heavier until that's a load shift or an overload.
- After a stop that wasn't an arrival, a level frame can sink unreported for the `brake_close_ms` until
  the group parks or begins `holding`.
- `arrived` allows a coast of up to the margin, and the frame then rests where it parked. So it can be
  two margins from the target before a slip is reported.
- Relief is measured from each release. If a descent makes a heavy hoist heavier, each Go may add
  another shift limit, until it's overloaded. The same goes for a lift that makes a light one lighter.
- It's the shared position that never rises while a hoist is heavy. On a tilted frame, a heavy hoist
  that hangs below a descent's target is still raised to it.
- A set-down can end in a slack chain if the floor is too stiff for the creep speed, or if a hoist's
  known load is so small that it goes slack before it's light.
- A new group has no known loads, so give them again after a restart.
- A `gain` or an `acceleration` that's too much for the drives can overshoot the target, or be
  reported as a stall. Rehearse a rig's settings before you use them.
