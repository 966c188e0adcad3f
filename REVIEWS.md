# Reviews

## 2027-01-08, after Ease was added
**I found no bug in the code.** README.md promised too much about jams (question 2), and is corrected
in the next commit.

### What I tried
All of it ran in a separate program that added this package with `stet add`.
- The demo, README.md's examples and its table of ease distances. They give what README.md says.
- 6,000 generated rigs, with up to six moves each that arrived, or were stopped or eased at a random
  tick. They had 1 to 5 hoists, sound or weak, with ticks of 1 to 100 ms. None hung, panicked, tilted
  past its limit or gained speed after Ease. Five stalled a weak hoist that had a very coarse counter,
  and 17 with ticks of 50 ms or more coasted past twice their tolerance. NOTES.md allows both.
- 4,000 set-downs over uneven floors of 50 to 1000 N/mm, each followed by a lift and an Ease. None
  showed a fault, and no hoist was above 3.4 mm/s when an ease ended.
- Jams, dead counters and dead or weak motors, up and down, at 130 to 500 mm/s. Also a restart during
  a move, a stall and a load shift on one tick, the largest settings, and rehearsals of 100 to 10,000
  hoists, whose time grows in proportion.

### For the owner to decide
These follow the rules as written, but could hurt a user. Each was seen on README.md's two hoists, with
weights of 2800 and 6500 N and a height limit of 20 mm. For speeds above 130 mm/s, I raised both top
speeds.

The first three weren't named in README.md or NOTES.md.
1. **Should a fast move ramp down to the creep speed, and an ease wait for the hoists?** With known
   loads of 2800 and 6500 N, descend at 260 mm/s while hoist 0 weighs 3150 N, which is in relief but not
   heavy. Press Ease, and raise that weight to 3210 N. The shared position drops to 10 mm/s at once and
   the ease ends five ticks later. So the brakes are told to close on a frame that was still doing
   132 mm/s, as a requested stop. From 400 mm/s it was doing 272 mm/s. Without Ease, the same 60 N at
   400 mm/s ends the move with a sound hoist `off_course`.
2. **Should a rig's speed be limited by how far it coasts?** Jam hoist 0 during a lift. The frame ends
   19.8 mm out of level from 330 mm/s, 20.4 mm from 340 mm/s and 28.9 mm from 500 mm/s. Past the limit,
   the cause is the tilt and not a stall, and every later move is stopped, even once the jam is freed.
   A plain Stop from 500 mm/s does that too (20.6 mm), if one brake closes in 400 ms and the other in 100.
3. **Should a stall lock the group when another fault is reported on its tick?** It doesn't. With hoist
   1's counter dead and a load shift on hoist 0 on the stall's tick, the group parked unlocked. The next
   Go told the brakes to release for one tick, and only then reported the stall. I drove this one by
   hand, with 1000 N on each hoist.

The rest are gaps that README.md or NOTES.md names, worst first.

| Gap | What I saw |
|-|-|
| A counter loses counts | With 1% lost, a 3 m lift `arrived` 30 mm out of level. With 5%, it was 79 mm out when a load shift stopped it. |
| A slip with a dead counter | At 10 mm/s, the hoist was 100 mm down after 10 s, with nothing reported. |
| A restart with the default `first_ticket` | A repeat of a command that had been stopped was accepted, and ran to its target. |
| A motor dies or weakens | One that died in a descent at 100 mm/s, with a 500 ms brake, left a tilt of 91 mm. One that fell to 60% of its load left 25 to 34 mm. |
| Clear and Go, with a dead counter | The third try left a tilt of 20.4 mm and the fifth 40 mm, with no hazard shown. |
| Sinking after a stop that isn't an arrival | After an ease, motors at 60% and 500 ms brakes let the frame sink 23 mm, reported as `requested`. After an arrival that's `off_course`. An eased frame shouldn't coast, so it could be judged too. |
| A slip while torque builds | At 30 mm/s, on a motor that takes 1 s to build 3500 N, the tilt reached 21.7 mm. |
| An ease while a hoist trails | A hoist that recovered from 10 mm/s as a 500 mm/s lift was eased sped up to 52 mm/s, and was braked at 46. |
| A set-down goes slack | It did at the default creep speed on floors of 2000 and 3000 N/mm, and for a known load of 550 N. On those floors the frame then couldn't lift. |
| A heavy hoist on a tilted frame | A descent raised a snagged, heavy hoist by 2.8 mm, which added 280 N. |
| One hoist heavy and one light | With 500 N moved from one to the other, neither a lift nor an ordinary descent ran. |
| Too much `acceleration` | At 5 m/s², a sound move overshot by 7 mm and locked the group for a stall. At 10 m/s² it overshot by 22 mm. |

## 2027-01-08, a second look
**I found no bug.** The code is the same as in the review above, so I tried what that one doesn't list.

### What I tried
All of it ran in a separate program that added this package with `stet add`.
- About 15,000 moves on 3,000 generated rigs of sound hoists. They had unequal counters that roll over,
  heights below zero, tolerances down to 2 µm, waits of 0 ms and moves of no distance. All but two
  arrived. Those two, with gains of 396 and 489, were reported as stalls, as README.md warns.
- 10 million ticks of random Go, Stop, clears, known loads, faults and repairs, with the latest command
  sent again and again. Nothing panicked, and no repeat restarted a move. The driver from before Ease ran
  beside it, and gave the same phase, cause, lock, progress, heights and velocity on every tick.
- Hoists of my own, with faults that the simulator lacks. Moves arrived with readings up to 100 ms late,
  and on drives that ignore orders under 20 mm/s. A motor wired backward was stopped within 11 mm. A
  jam that stops a chain dead left a tilt of 9 mm from 130 mm/s, and 19.5 mm from 300 mm/s.
- Swinging loads, very light ones, stiff frames, one fault on top of another, and the simulator's
  largest weights, strengths, speeds, stiffnesses and noise.

### For the owner to decide
These follow the rules as written, but could hurt a user. They're worst first. Each was seen on
README.md's two hoists, with weights of 2800 and 6500 N. I drove the first two by hand.

4. **Should motors come on while the crew takes up slack?** README.md tells the crew to do that before a
   lift. With the group parked and hoist 1 slack, raise its count by 10.5 mm. That's a slip, so with no
   command its motor is told to pull 6500 N against the brake, while hands may be on the chain.
5. **Should new known loads replace the load that a motor last proved?** After a move, take lamps off
   until each hoist shows 600 N, and give known loads of 600 N. When hoist 1 then slips, it's told to pull
   6500 N against a brake that has just failed to hold 600. A real hoist might rise through that brake.
   A simulated one never does, so a rehearsal can't show it.
6. **Should a slip lock the group while it holds for a late brake?** Stick hoist 1's brake open and press
   Stop. Then let hoist 0's brake slip at 5 mm/s, with its motor down to 1000 N. After 3 s it was 15 mm
   lower, with no slip, hazard or lock. Once both were mended, the group parked and took Go with no
   clear. Without the stuck brake, the same slip locks it. Left for 10 s, it showed as a tilt of 50 mm.
7. **Should the report keep a stall that a slip follows?** Hoist 1's dead counter locks the group, and
   then hoist 0's brake slips. The report now names only hoist 0, so a rigger mends that brake, and one
   clear lifts the lock for both. The next Go ran the dead counter's hoist unseen again, until it stalled.
8. **Should a rehearsal be able to show a drive that lags?** On the default rig, a 1 m lift at 130 mm/s
   overshot by 4 mm on drives with a time constant of 100 ms. With 200 ms it overshot by 10 mm and locked
   the group for a stall, and with 500 ms by 23 mm. README.md says to rehearse a rig's settings against
   this, but a Machine has no field for how quickly its drive responds.
9. **Should a simulated brake be late once it takes longer than the rig allows?** A Machine with a
   `brake_close_ms` of 1000 passes on a rig that allows 500, since it grips halfway. It's only late from
   1010. One with a `brake_open_ms` of 900 is late on that rig, so a user may expect the same of closing.
10. **Should the group slow for a weak hoist before a stiff frame shifts its load?** With known loads and
    a `frame_stiffness` of 120 N/mm, let hoist 0 drop to 60 mm/s in a lift at 130. The group parked for a
    load shift, 7.7 mm out of level, with one hoist heavy and one light. Once the hoist had recovered,
    no lift or ordinary descent ran. A set-down to a lower target leveled it, though no page suggests
    that. At 100 N/mm the lift arrived.
11. **Should a hoist that barely moves end the move?** With 1 µm counts, one that dropped to 0.02 mm/s
    kept a 1 m lift `moving`, with its brakes open, for 9.6 hours, and then `arrived`. With 50 µm counts,
    0.6 mm/s was a stall and 1 mm/s wasn't.
