# hoists
A driver that lifts one lighting frame on several unequal chain hoists. It has every motor prove its
torque before it releases a brake, makes every hoist follow one virtual position that slows for the
weakest, and stops them all on the same tick when something is wrong. It comes with simulated hoists
to rehearse on, and has never driven real ones.

Add it to a program with `stet add DIR stage/hoists`, where DIR is this folder. To watch a troubled
lift, build the demo: `stet build demo/main.stet -o tmp/demo && tmp/demo`.

## Rehearse a move
Lengths are in micrometers, speeds in micrometers per second, and loads in newtons. A torque is
given as the newtons of pull that it puts on the chain.

```stet
import stage/hoists { Hoist, Rig, meter, mm }
import stage/hoists/rehearsal { Rehearsal }

fn main() {
  fast = Hoist {
    top_speed: 260 * mm,
    nanometers_per_count: 50_000,
    min_load: 200,
    max_load: 5000,
    max_load_shift: 400,
  }

  strong = Hoist { ..fast, top_speed: 130 * mm, max_load: 10_000 }
  rig = Rig { hoists: [fast, strong], lowest_target: 0, highest_target: 12 * meter }
  var stage = Rehearsal(rig, [2800, 6500])

  stage.go(3 * meter, 200 * mm)
  for _ in 0..1000 { _ = stage.tick() }
  stage.machines[1].weight = 0
  report = stage.finish()

  // Prints "Stopped at 40%: hoist 1's chain is slack".
  if report.cause is some(cause) { Console.print("Stopped at {report.percent}%: {cause}") }
}
```

Each of `stage.machines` has fields for its weight, strength, speed, brake and counter, which you can
change at any tick ([rehearsal.stet](rehearsal.stet)). For example, `brake_slip_speed` makes a closed
brake slip unless its motor takes over half of the load. [driver/rig.stet](driver/rig.stet) has the
rig's other settings. By default a tick is 10 ms, and the frame may be 20 mm out of level.

## Drive your own hoists
The driver does no input or output. Make a `Group(rig)`, and call it from your own control loop, as
[bench/main.stet](bench/main.stet) does.

| Call | What it does |
|-|-|
| `tick(readings, edit orders)` | Takes a [Reading](driver/signals.stet) from each hoist and writes an Order for each. Its [Report](driver/group.stet) has the phase, the progress, the [cause](driver/cause.stet) of any stop and whether the group is locked. |
| `ticket()` | Returns the ticket for the next move, if the group is parked. Take it when the operator presses Go, and never to retry. It goes stale if the group is stopped, a lock is cleared or a hazard comes or goes. |
| `start(Move { ticket, target, speed })` | Begins a move. It fails if the group isn't parked, it's locked, the ticket is stale or the target is out of range. |
| `stop()` | Stops the group on the next tick. |
| `clear_lock()` | Clears a lock on the next tick, if the group is parked or holding and every brake reads closed. The group is then parked, with a new ticket and the same cause. At any other time, or if that tick shows a new slip, it does nothing and isn't remembered. |

A move goes through `starting`, `proving`, `releasing`, `moving` and `stopping`, and back to `parked`.
If a brake won't close or a hoist has slipped, the phase is `holding`: the motors are carrying the
frame, so don't cut their power.

Two faults lock the group, which then refuses every move. After a stall, it stops and parks as usual.
A slip is a hoist at rest that moves by more than the *margin*, which is half the allowed height
difference. Every motor then comes on, with no command, and holds until the lock is cleared.

Only clear a lock once a rigger has looked at the hoist. **Clearing it without looking can still tilt
the frame:** a dead counter looks like a jam, and each new try runs its hoist further unseen. A clear
also turns the motors off, so a brake that still slips gets another margin to slip by.

A new group's tickets start at 0. If an old command could still arrive, as after a restart, make it
with `Group(rig, first_ticket: n)`, where n is above every ticket that the old group gave out.

Call `tick` every `rig.tick_ms`, even while parked. The driver tells time by its ticks, so it can't
see one that's late, and each hoist needs its own watchdog to close the brake if orders stop coming.
A tick took about 0.2 µs for 4 hoists and 2 µs for 64 in the benchmark.

## What's proved
These hold for any rig and any readings. They're about what the sensors show and what the hoists
are told, and not what the hoists then do. Time is counted in ticks of `rig.tick_ms`.

**Starting**
- A command is accepted exactly when the group is parked and unlocked, the ticket is current and the
  target is in range. Unless it's stopped, a move takes each step as soon as the readings allow, and
  skips none.
- Torque is only built once every motor has shown under half of its load while off. Each is then
  asked for 120% of its load.
- Brakes are first released only on a tick when every brake is closed and every motor shows 110% of
  its load. A release is taken back if a motor shows less than its load while its brake is closed.
- No motor is told to run unless every brake is open. The waits for a motor and for a lagging brake
  end when the rig's `torque_ms` or `brake_open_ms` has passed, and neither is called late sooner.

**Moving**
- The shared position starts midway between the hoists. A step of it never goes backward, past the
  target or faster than was asked, and never puts it more than half the allowed height difference
  ahead of any hoist. During a move it only stands still at the target, or for a hoist that trails
  by over a quarter of that difference.
- A hoist is only sent toward the target, and never past it, so no order takes it out of the rig's
  range. Within that and its own top speed, it gets the shared position's velocity, and up to a quarter
  of the move's speed to narrow its gap.
- While a hoist trails the shared position by half the allowed height difference, no hoist that has
  reached that position is sent further on.

**Stopping**
- On any tick with a slack chain, an overload or too great a height difference, every brake is told
  to close and no motor is told to run. The same goes for a requested stop and, once the brakes are
  released, for a shifted load, a motor that lets go, a stall or a hoist that's off course, as
  [NOTES.md](NOTES.md) defines them.
- A hoist whose counter is dead isn't told to run again without a stall being reported, once it has
  been sent over half the allowed height difference from where it stood. Short moves add up to that.
- No motor is off unless every brake reads closed. After a release, none is off until the brakes have
  been told to close for all of `brake_close_ms`.
- A motor that holds is never asked for less than `min_load`, or than the load that its sensor shows.
  During a stop it's never asked for less than the load that it last proved. A load above `max_load`
  counts as `max_load`.
- Once a move has ended, or a parked group has been told to stop or has seen a hazard come or go, no
  brake is released and no motor runs until a command quotes a later ticket.
- From the tick that a hoist at rest is beyond the margin from its resting height, as NOTES.md defines
  that, every motor is told to hold and every brake to close, until the lock is cleared.
- After a stall or a slip, no brake is released until the lock is cleared and a command quotes a ticket
  given after that. Nothing else locks the group, and a clear acts exactly when the table above says.

**Reporting**
- The tick that ends a move reports a cause, and the readings bear it out. For example, `arrived`
  means that every hoist is within the tolerance of the target. A fault that has to stop the group at
  once isn't reported as `arrived` or `requested`.
- The cause then stays until the next move. Only a real fault replaces it: a hazard, a motor that lets
  go or a late brake during an ordinary stop, a hoist that's off course after an arrival, a brake that
  opens while parked, or a slip.
- A group never parks as `arrived` with a hoist beyond the margin from the target.
- The report's hazard, lock, heights, velocity and `slowed_by` are true. Its percent is 100 exactly
  when the cause is `arrived`, and otherwise lies between the trailing hoist's progress and the leading
  one's.
- Given one reading and one order for each hoist, a tick always ends, never allocates, and never
  panics, short of running out of 63-bit tickets.

The rules for one tick are in the three `_rules.stet` files in [driver/](driver), and those for a
series of calls are in [proved.stet](proved.stet).

## What's only tested
- On simulated hoists: that moves arrive, that the frame really stays level and doesn't drop, and
  that a jam, a dead counter, a dead motor or a brake that slips at up to 30 mm/s is stopped before the
  frame tilts past its limit.
- On hand-written and generated inputs: the speed ramps, how the shared position slows before it has
  to wait, the exact percent, and the words of each cause and refusal.
- The simulator itself, of which nothing is proved.

## What's checked at run time
A rig's settings are checked when it's made, and ones that contradict each other cause a panic there.
So does a `tick` without one reading and one order for each hoist.

## What isn't caught
The driver believes its sensors, and a stop takes as long as the brakes do.
- A counter that loses only some of its counts looks like a slow hoist, so the frame can tilt unseen.
- Each time that a lock is cleared and Go is pressed, a hoist with a dead counter runs another half of
  the allowed height difference. A new group starts unlocked, so making one does the same.
- A hoist whose motor dies falls until its brake grips, so a slow brake lets it pass the height limit.
  So can a motor that weakens but still shows half of its load.
- A slip goes on while the motors build torque, and one on a hoist with a dead counter isn't seen.
- After a stop that wasn't an arrival, a level frame can sink unreported until the group parks.
- `arrived` allows a coast of up to the margin, and the frame then rests where it parked. So it can be
  two margins from the target before a slip is reported.
- A `gain` or an `acceleration` that's too much for the drives can overshoot the target, or be
  reported as a stall. Rehearse a rig's settings before you use them.
