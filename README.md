# hoists
A driver that lifts one lighting frame on several unequal chain hoists. It has every motor prove its
torque before it releases a brake, makes every hoist follow one virtual position that slows for the
weakest, and stops them all on the same tick when something is wrong. It comes with simulated hoists
to rehearse on, and has never driven real ones.

Add it to a program with `stet add DIR stage/hoists`, where DIR is this folder. To watch a troubled
lift, build the demo: `stet build demo/main.stet -o tmp/demo && tmp/demo`.

## Rehearse a move
Lengths are in micrometers, speeds in micrometers per second, and loads in newtons. A torque is
given as the newtons of pull that it puts on the chain.

```stet
import stage/hoists { Hoist, Rig, meter, mm }
import stage/hoists/rehearsal { Rehearsal }

fn main() {
  fast = Hoist {
    top_speed: 260 * mm,
    nanometers_per_count: 50_000,
    min_load: 200,
    max_load: 5000,
    max_load_shift: 400,
  }

  strong = Hoist { ..fast, top_speed: 130 * mm, max_load: 10_000 }
  rig = Rig { hoists: [fast, strong], lowest_target: 0, highest_target: 12 * meter }
  var stage = Rehearsal(rig, [2800, 6500])

  stage.go(3 * meter, 200 * mm)
  for _ in 0..1000 { _ = stage.tick() }
  stage.machines[1].weight = 0
  report = stage.finish()

  // Prints "Stopped at 40%: hoist 1's chain is slack".
  if report.cause is some(cause) { Console.print("Stopped at {report.percent}%: {cause}") }
}
```

Each of `stage.machines` has fields for its weight, strength, speed, brake and counter, which you can
change at any tick ([rehearsal.stet](rehearsal.stet)). [driver/rig.stet](driver/rig.stet) has the
rig's other settings. By default a tick is 10 ms, and the frame may be 20 mm out of level.

## Drive your own hoists
The driver does no input or output. Make a `Group(rig)`, and call it from your own control loop, as
[bench/main.stet](bench/main.stet) does.

| Call | What it does |
|-|-|
| `tick(readings, edit orders)` | Takes a [Reading](driver/signals.stet) from each hoist and writes an Order for each. Its [Report](driver/group.stet) has the phase, the progress and the [cause](driver/cause.stet) of any stop. |
| `ticket()` | Returns the ticket for the next move, if the group is parked. Take it when the operator presses Go, and never to retry. |
| `start(Move { ticket, target, speed })` | Begins a move. It fails if the group isn't parked, the ticket is stale or the target is out of range. |
| `stop()` | Stops the group on the next tick. |

A move goes through `starting`, `proving`, `releasing`, `moving` and `stopping`, and back to `parked`.
If a brake won't close, the phase is `holding`: the motors are carrying the frame, so don't cut their
power.

Call `tick` every `rig.tick_ms`, even while parked. The driver tells time by its ticks, so it can't
see one that's late, and each hoist needs its own watchdog to close the brake if orders stop coming.
A tick took about 0.1 µs for 4 hoists and 1 µs for 64 in the benchmark.

## What's proved
These hold for any rig and any readings. They're about what the sensors show and what the hoists
are told, and not what the hoists then do.

- Brakes are first released only on a tick when every brake is closed and every motor shows 110% of
  its load. A release is taken back if a motor shows less than its load while its brake is closed.
- On any tick with a slack chain, an overload or too great a height difference, every brake is told
  to close and no motor is told to run. The same goes for a requested stop, and for a load that has
  shifted too far since the release.
- No motor is told to run unless every brake is open, and the wait for a lagging brake ends once
  `brake_open_ms` has passed. No hoist is told to go above its top speed.
- No motor is off unless every brake is closed.
- Once a move has ended, no brake is released and no motor runs until a command quotes a later ticket.
- A step of the shared position never goes backward or past the target, and never puts it more than
  half the allowed height difference ahead of the trailing hoist. Choosing that hoist is only tested.
- The tick that ends a move reports a cause, and the cause is true. For example, `arrived` means that
  every hoist is within the tolerance of the target. That a `stalled` hoist had stalled is only tested.
- Given one reading and one order for each hoist, a tick always ends, never allocates, and never
  panics, short of running out of 63-bit tickets.

## What's only tested
On simulated hoists and hand-written readings: that moves arrive and stay level, the speed ramps, the
torque that's asked for, finding a jam, a dead counter, a stuck torque reading or a frame that sinks
as a whole, the wait for the brakes after a stop, the progress figures, and keeping a stop's cause on
later ticks.

A rig's settings are checked when it's made, and ones that contradict each other cause a panic there.
