# hoists
This package is a driver that lifts one lighting frame on several unequal chain hoists. It has every
motor prove that it can hold its load before it releases a brake, keeps the frame level by slowing for
the weakest hoist, and stops them all together when something is wrong. It comes with simulated hoists,
so that you can rehearse a move before you hang anything. **It has never driven real hoists.**

Add it to a program with `stet add DIR stage/hoists`, where DIR is this folder. To watch a troubled
lift, build the demo with `stet build demo/main.stet -o tmp/demo && tmp/demo`.

## Rehearse a move
A *rig* describes your hoists and their limits, and a *group* is the driver for one rig. The group
works in *ticks*, which are 10 ms apart by default. On each one it reads every hoist's sensors, gives
each hoist an order and returns a report. A Rehearsal runs a group on simulated hoists.

Lengths are in micrometers, speeds are in micrometers per second, and loads are in newtons. A torque is
given as the newtons of pull that it puts on the chain. Each example here is a whole program.

```stet
import stage/hoists { Hoist, Rig, meter, mm }
import stage/hoists/rehearsal { Rehearsal }

fn main() {
  fast = Hoist {
    top_speed: 260 * mm,
    nanometers_per_count: 50_000,
    min_load: 200,
    max_load: 5000,
    max_load_shift: 400,
  }

  strong = Hoist { ..fast, top_speed: 130 * mm, max_load: 10_000 }
  rig = Rig { hoists: [fast, strong], lowest_target: 0, highest_target: 12 * meter }
  var stage = Rehearsal(rig, [2800, 6500])

  stage.go(3 * meter, 200 * mm)
  for _ in 0..1000 { _ = stage.tick() }
  stage.machines[1].weight = 0
  report = stage.finish()

  // Prints "Stopped at 40%: hoist 1's chain is slack".
  if report.cause is some(cause) { Console.print("Stopped at {report.percent}%: {cause}") }
}
```

`go` is the operator pressing Go, and `finish` ticks until the move is over. Each of `stage.machines` has
fields for its weight, strength, speed, brake and counter, which you can change at any tick
([rehearsal.stet](rehearsal.stet)). For example, `brake_slip_speed` makes a closed brake slip unless its
motor takes over half of the load. A `floor` or a `snag` is an Obstacle, with a height and a stiffness in
newtons per millimeter. [driver/rig.stet](driver/rig.stet) has the rig's other settings.

## How a move runs
Every hoist follows one virtual height, the *shared position*. It starts midway between the lowest hoist
and the highest, and slows when a hoist trails it. Its *speed limit* is the speed that you asked for, or
the slowest hoist's top speed if that's less. A *step* is the speed that it gains in a tick at the rig's
`acceleration`, and is 2 mm/s by default.

A group is always in one of these phases. A move goes from `starting` to `stopping`, and takes each
phase as soon as the readings allow.

| Phase | What happens |
|-|-|
| `parked` | The brakes are closed and the motors are off. |
| `starting` | Each motor has to show under half of its load while it's off, since a reading that's stuck high proves nothing. |
| `proving` | Each motor is asked to pull 120% of its load against its closed brake, and has *proved* that load once it shows 110%. |
| `releasing` | The brakes are told to open, which is the *release*, and the motors hold the frame. |
| `moving` | The hoists follow the shared position. The move has `arrived` once that's at the target, and every hoist is within the rig's `tolerance` of it. |
| `stopping` | The brakes are told to close. The motors hold the frame for all of `brake_close_ms`, even if the brakes read closed sooner. |
| `holding` | A brake won't close, or a hoist has moved while it should be at rest. **The motors are carrying the frame, so don't cut their power.** |

Each move has to quote a *ticket*, which a parked group gives out and which is good for one move. That's
why a command that's held down, repeated or delayed can't restart anything. A rehearsal's `go` takes one
for you.

## Why a group stops
The report gives the *cause* of each stop. A move that arrives, is asked to stop or lands the frame as
planned has an *ordinary* stop, and every other cause is a *fault*. The *height limit* is the rig's
`max_height_difference`, which is 20 mm by default, and the *margin* is half of that. A hoist's *shift
limit* is its `max_load_shift`. The first three faults here are the *hazards*, which the report shows in
any phase.

| Fault | What it means |
|-|-|
| `slack_chain` | A hoist shows less than its `min_load`. |
| `overload` | A hoist shows more than its `max_load`. |
| `out_of_level` | One hoist is more than the height limit above another. |
| `load_shifted` | A load is more than its shift limit from what it showed at the release. You can also have it measured from the rigging plot, as [described below](#back-off-a-snag-land-and-lift-again). |
| `torque_while_off` | A motor didn't get through `starting` within `torque_ms`. |
| `torque_not_proved` | A motor didn't get through `proving` within `torque_ms`, or it showed less than its sensor's load after the release, while its brake was still closed. |
| `torque_lost` | A motor has *let go*. Its brake isn't closed, and it shows under half of its sensor's load and under half of the load that it proved. |
| `brake_not_open` | A brake didn't open within `brake_open_ms`, or didn't stay open. |
| `brake_not_closed` | A brake didn't close within `brake_close_ms`, or opened unasked. Every motor then holds the frame, even if the group was parked. |
| `off_course` | After the release, a hoist is more than the height limit from the shared position. From an arrival until the group parks, more than the margin from the target is enough. |
| `stalled` | After the release, a hoist's counter hasn't gained two counts in the direction that it was sent, though it has been sent more than the margin. This is a *stall*, and means a jam or a dead counter. |
| `slipped` | A hoist is more than the margin above or below its *resting height*. This is a *slip*. That height is taken on a new group's first tick, and when the group first parks or begins `holding` after a release. It applies until the next release. |

A slack chain stops every move, so **the crew must take up any slack before a lift.** Raising a hoist
while it shows slack raises its resting height too, so that's never a slip, and the motors stay off. Once
its chain is taut, raising it by more than the margin is one, and they come on.

### Locks
A stall or a slip *locks* the group, which then refuses every move until you *clear* the lock with
`clear_lock()`. After a stall, the group stops and parks as usual. After a slip, every motor comes on,
with no command, and holds until a clear. A clear takes the resting heights again.

A stall's lock is only lifted while the report shows that stall. If another fault has replaced it, the
first clear deals with that fault and brings the stall back, so check `is_locked` after each clear.

Only clear a lock once a rigger has looked at the hoist. **Clearing it without looking can still tilt
the frame:** a dead counter looks like a jam, and each new try runs its hoist further unseen. A clear
also turns the motors off, so a brake that still slips gets another margin to slip by.

## Ease or Stop
**Use `ease()` for everyday stops,** as when the frame is high enough. The move runs down a ramp with
its brakes open, so that they close on a frame that's at rest and the lamps don't shake.

**Use `stop()` in an emergency,** or whenever the frame mustn't go any further. It tells every brake to
close on the next tick, at any speed, and the jerk can be enough to show as a slack chain. Stop and
every fault act at once during a ramp too.

```stet
import stage/hoists { Hoist, Rig, meter, mm }
import stage/hoists/rehearsal { Rehearsal }

fn main() {
  fast = Hoist {
    top_speed: 260 * mm,
    nanometers_per_count: 50_000,
    min_load: 200,
    max_load: 5000,
    max_load_shift: 400,
  }

  strong = Hoist { ..fast, top_speed: 130 * mm, max_load: 10_000 }
  rig = Rig { hoists: [fast, strong], lowest_target: 0, highest_target: 12 * meter }
  var stage = Rehearsal(rig, [2800, 6500])

  stage.go(6 * meter, 100 * mm)
  for _ in 0..500 { _ = stage.tick() }
  eased_at = stage.machines[0].height
  stage.group.ease()
  _ = stage.finish()
  travel = (stage.machines[0].height - eased_at) / F64(mm)

  // Prints "The frame rose another 24.5 mm".
  Console.print("The frame rose another {travel.to_fixed(1)} mm")
}
```

**A frame keeps moving while it eases, so leave it room.** It travels about speed² / (2 ×
`acceleration`), so twice the speed takes four times as far. These figures are for the default 200 mm/s²
and 10 ms ticks.

| Speed | Travel | Time until the brakes are told to close |
|-|-|-|
| 10 mm/s | 0.2 mm | 0.05 s |
| 100 mm/s | 24.5 mm | 0.5 s |
| 200 mm/s | 99 mm | 1 s |
| 500 mm/s | 622.5 mm | 2.5 s |

On the ramp, the phase stays `moving` and the hoists follow as usual. The shared position loses a step
on each tick, or more if it has to wait for a hoist or land on its target. A hoist that was trailing may
also make up its gap. The move ends on the tick after one at a step or less, and its cause is
`requested`, even at the target, unless there's a fault. Easing again changes nothing, and the next move
isn't eased.

## Back off a snag, land and lift again
Give the group each hoist's load from the rigging plot, as its *known load*. Without that, each Go takes
the load that it finds as normal, so repeated presses pull harder and harder on a snag. With it, a motor
has to prove the greater of its known load and the one that its sensor shows.

**Give known loads whenever the frame's weight changes,** as when lamps come off. Otherwise a motor that
has to hold the frame, as after a slip, pulls with the old weight if that's more than its sensor shows.
Until the next release, new known loads stand in for the loads that the motors last proved, both in a
hold and in judging whether a motor has let go.

A hoist is *heavy* if it shows more than its shift limit above its known load, and *light* if it shows
more than that below. Once there are known loads, that's what a load shift is, on any tick of a move,
with two exceptions.
- **Relief** lets a heavy hoist descend and a light one lift. A hoist is *in relief* while every tick of
  a descent has shown it more than half its shift limit above its known load, or every tick of a lift
  that far below. Its load has then only shifted if it's more than the shift limit further out than it
  was at the release. If one hoist is heavy and another light, neither a lift nor an ordinary descent
  will run.
- **A set-down** is a move that lands the frame. It goes on while hoists turn light, and ends as
  `set_down` when a light one shows at most twice its `min_load`. **On an uneven floor, some hoists may
  still carry weight after a set-down.**

A move *creeps* throughout a set-down, and while any hoist is heavy or light. Its speed limit is then at
most the rig's `creep_speed`, which is 10 mm/s by default. If it's already faster, it ramps down to that,
over about the distance that an ease takes. It gains speed again once no hoist is heavy or light, unless
it's a set-down or has been eased.

```stet
import stage/hoists { Hoist, Rig, meter, mm }
import stage/hoists/rehearsal { Obstacle, Rehearsal }

fn main() {
  fast = Hoist {
    top_speed: 260 * mm,
    nanometers_per_count: 50_000,
    min_load: 200,
    max_load: 5000,
    max_load_shift: 400,
  }

  strong = Hoist { ..fast, top_speed: 130 * mm, max_load: 10_000 }
  rig = Rig { hoists: [fast, strong], lowest_target: 0, highest_target: 12 * meter }
  var stage = Rehearsal(rig, [2800, 6500], height: 150 * mm)
  stage.machines[0].floor = Obstacle { height: 100 * mm, stiffness: 280 }
  stage.machines[1].floor = Obstacle { height: 100 * mm, stiffness: 650 }
  stage.group.set_known_loads([2800, 6500])

  // Prints "At 91 mm, hoist 0 has set its load down".
  stage.go(0, 100 * mm, is_set_down: true)
  landed = stage.finish()
  if landed.cause is some(cause) { Console.print("At {landed.lowest / mm} mm, {cause}") }

  // Prints "Then the frame has arrived".
  stage.go(1200 * mm, 100 * mm)
  if stage.finish().cause is some(cause) { Console.print("Then {cause}") }
}
```

## Drive your own hoists
The driver does no input or output. Make a `Group(rig)`, and call it from your own control loop, as
[bench/main.stet](bench/main.stet) does.

| Call | What it does |
|-|-|
| `tick(readings, edit orders)` | Takes a [Reading](driver/signals.stet) from each hoist and writes an Order for each. Its [Report](driver/group/report.stet) has the phase, the progress, the [cause](driver/cause.stet) of any stop, any hazard, the first heavy or light hoist and whether the group is locked. |
| `ticket()` | Returns the ticket for the next move, if the group is parked. Take it when the operator presses Go, and never to retry. It goes stale if the group is stopped, a clear acts, known loads are given or a hazard comes or goes. |
| `set_known_loads(loads)` | Replaces the known loads. It cancels the ticket, but leaves a lock. It fails, changing nothing, unless the group is parked and there's one load for each hoist, from its `min_load` to its `max_load`. |
| `start(Move { ticket, target, speed })` | Begins a move, which is a set-down if it has `is_set_down: true`. It fails if the group isn't parked, it's locked, the ticket is stale, the target is out of range or a set-down has no known loads. |
| `stop()` | Stops the group on the next tick. |
| `ease()` | Ramps a move down, and then stops it. In a set-down, or in any phase but `moving`, it's the same as `stop()`. |
| `clear_lock()` | Clears a lock on the next tick, if the group is parked or holding and every brake reads closed. The group is then parked, with a new ticket and the same cause, unless that cause had replaced a stall. At any other time, or if that tick shows a new slip, it does nothing and isn't remembered. |

A new group's tickets start at 0. If an old command could still arrive, as after a restart, make it
with `Group(rig, first_ticket: n)`, where n is above every ticket that the old group gave out.

Call `tick` every `rig.tick_ms`, even while parked. The driver tells time by its ticks, so it can't
see one that's late, and each hoist needs its own watchdog to close the brake if orders stop coming.
A tick took about 0.2 µs for 4 hoists and 2 µs for 64 in the benchmark. Known loads add about a third.

## What's proved
The three rules of [SPEC.md](SPEC.md) are proved for any rig and any readings.
1. **No brake is released before its motor proves that it can hold the load.** On the tick of a release,
   every brake reads closed, and every motor shows 110% of both its sensor's load and any known load.
2. **A slack chain, an overload or too great a height difference stops every hoist on the same tick.**
   On any tick with a hazard, every brake is told to close and no motor is told to run. That includes
   relief, set-downs and ramps.
3. **Restarting always takes a fresh command.** Once a move has ended, or a parked group has been told
   to stop, has been given known loads or has seen a hazard come or go, no brake is released and no motor
   runs until a command quotes a later ticket.

These and the rules below are about what the sensors show and what the hoists are told, and not what the
hoists then do. So a rule about the shared position's speed isn't one about the frame's.

**Commands and phases**
- A move, known loads and a clear are each accepted exactly when the table of calls says.
- A move that isn't stopped takes each phase as soon as the readings allow, and skips none. It gives a
  slow motor or brake all of the rig's time, and no more.
- No motor is told to run unless every brake reads open, and none is off unless every brake reads closed.
  After a release, none is off until the brakes have been told to close for all of `brake_close_ms`.
- During a stop or a hold, a motor is asked for the greater of its sensor's load and the load that it
  last proved, or its known load if that was given since. That's kept between `min_load` and `max_load`.

**Moving**
- The shared position never goes backward, past the target or faster than its speed limit. It never
  advances to more than the margin ahead of any hoist.
- While `moving`, it only stands still at the target, or for a hoist that trails by over half the margin.
  It only loses more than a step in a tick for those reasons, or for a hoist that would otherwise end
  the tick more than the margin behind.
- A hoist is only sent toward the target, and never past it. Within that and its own top speed, it gets
  the shared position's velocity, and up to a quarter of the speed limit to narrow its gap. While
  one hoist trails by the margin, none that has reached the shared position is sent further on.
- However often Go is pressed, the shared position never rises while a hoist is heavy. Only in a
  set-down does it fall while one is light.
- In a set-down, its speed limit is at most the creep speed. While a hoist is heavy or light, the limit
  is at most that or a step less than its speed on the tick before, whichever is more.
- Once a move has been eased, the shared position is at least a step slower on each tick, though a hoist
  that's catching up can still gain speed. The move ends on the tick after one at a step or less, and
  only Stop or a fault ends it sooner. So it always ends, however often Ease is pressed, and never as
  `arrived`.

**Faults and locks**
- Stop, the end of a set-down and every fault in the table of faults end a move on the tick that shows
  them.
- A hoist whose counter is dead isn't told to run again without a stall being reported, once it has
  been sent more than the margin from where it stood. Short moves add up to that.
- From the tick of a slip, every motor is told to hold and every brake to close until a clear acts, even
  if the group was already holding for a late brake. Raising a slack chain is never a slip.
- Once a stall or a slip is reported, no brake is released until the lock is cleared and a command
  quotes a ticket given after that. Nothing else locks the group, not even a stall on a tick that reports
  another fault. A stall's lock is only lifted while the report shows that stall.

**Reporting**
- The tick that ends a move reports a cause that the readings bear out, and a fault is never passed off
  as an ordinary stop. A group never parks as `arrived` with a hoist beyond the margin from the target.
- The cause then stays until the next move, unless a real fault replaces it. A hazard, a motor that lets
  go or a late brake replaces an ordinary stop before the group parks, and so does a hoist that's off
  course after an arrival. A slip, or a brake that opens while parked, replaces any cause, and a clear
  brings back a stall that was replaced.
- The report's hazard, heavy or light hoist, lock and heights are true. Its velocity is the shared
  position's, so it's 0 while a stopped frame coasts. While that position is moving to the target,
  `slowed_by` names the trailing hoist if it's behind by over half the margin.
- The percent is 100 exactly when the cause is `arrived`, and otherwise lies between the trailing hoist's
  progress and the leading one's.
- Given one reading and one order for each hoist, a tick always ends, never allocates, and never
  panics, short of running out of 63-bit tickets.

The exact rules for one tick are in [driver/group/rules/](driver/group/rules), and those for a series
of calls are in [proved.stet](proved.stet).

## What's only tested
- Moves arrive on simulated hoists, and the frame really stays level and doesn't drop. A simulated frame
  also backs off a snag, lands on an uneven floor with no chain slack, and lifts again.
- An eased frame is at rest as its brakes close, if its hoists have kept up, and it travels as far as the
  table above says.
- A jam, a dead counter or a dead motor at up to 130 mm/s, or a brake that slips at up to 30 mm/s, is
  stopped before a simulated frame tilts past the height limit. With faster moves, or slower brakes and
  motors, it may not be.
- The speed ramps are tested on hand-written and generated inputs, including that a creep settles at the
  creep speed and gains speed again afterwards. So is how the shared position slows before it has to
  wait.
- The exact percent is only tested, and so are the words of each cause and refusal. Apart from a slip or
  a hazard coming first, so is which of two faults on one tick is the cause.
- Nothing is proved of the simulator itself.

## What's checked at run time
A rig's settings are checked when it's made, and ones that contradict each other cause a panic there.
So does a `tick` without one reading and one order for each hoist.

## What isn't caught
The driver believes its sensors, and a stop takes as long as the brakes do.
- A counter that loses only some of its counts looks like a slow hoist, so the frame can tilt unseen.
- A hoist that barely moves keeps a move going, with its brakes open, for as long as it takes.
- Each time that a lock is cleared and Go is pressed, a hoist with a dead counter runs another margin.
  A new group starts unlocked, so making one does the same.
- The other hoists coast after a jam. On the default rig and simulated hoists, a jam at 340 mm/s or more
  tilts the frame past the height limit. So can a Stop from 500 mm/s, if one brake is much slower than
  another.
- A hoist whose motor dies falls until its brake grips, so a slow brake lets it pass the height limit.
  So can a motor that weakens but still shows half of its load.
- A slip goes on while the motors build torque, and one on a hoist with a dead counter isn't seen.
- A load sensor that has died shows a slack chain, so its hoist can rise at rest without a slip.
- Slack that's taken up and then let out again by more than the margin is a slip, so the motors come on.
- An eased move ends by the shared position's speed alone. A hoist that's still catching up then, as
  after the group has slowed for it, is braked while it's running.
- A fast move takes its whole ramp to reach the creep speed, which is about 400 mm from 400 mm/s by
  default. On the way, a heavy hoist can get heavier until that's a load shift or an overload.
- After a stop that wasn't an arrival, a level frame can sink unreported for the `brake_close_ms` until
  the group parks or begins `holding`.
- `arrived` allows a coast of up to the margin, and the frame then rests where it parked. So it can be
  two margins from the target before a slip is reported.
- Relief is measured from each release. If a descent makes a heavy hoist heavier, each Go may add
  another shift limit, until it's overloaded. The same goes for a lift that makes a light one lighter.
- It's the shared position that never rises while a hoist is heavy. On a tilted frame, a heavy hoist
  that hangs below a descent's target is still raised to it.
- On a stiff frame, a weak hoist can leave one hoist heavy and another light, so that neither a lift nor
  an ordinary descent will run. A set-down may level it.
- A set-down can end in a slack chain if the floor is too stiff for the creep speed, or if a hoist's
  known load is so small that it goes slack before it's light.
- A new group has no known loads, so give them again after a restart.
- A `gain` or an `acceleration` that's too much for the drives can overshoot the target, or be
  reported as a stall. Rehearse a rig's settings before you use them.

A rehearsal has limits of its own.
- It can't show a drive that lags behind its orders, and one that does can overshoot the target.
- A simulated brake grips halfway through closing, so it passes with up to twice the rig's
  `brake_close_ms`.

## Working on the package
[hoists.stet](hoists.stet) names the public parts of driver/. [driver/group.stet](driver/group.stet) has
the group's calls and its decision for each tick. Each subject has a file in
[driver/group/](driver/group), with its tests beside it, and whole rehearsals are in [tests/](tests).
[NOTES.md](NOTES.md) has the rules that must always hold, and the finer ones that this page leaves out.
To check a change, run `stet prove --thorough`, and then `stet test --thorough --scripts`, which also
runs this page's examples.
