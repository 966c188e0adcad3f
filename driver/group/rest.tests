// Resting heights, and the hoists that slip from them.

import ../cause { Tilt }
import ../units { meter, mm }

// Slips

test "a parked frame that sinks past the margin is held, even if its counters come back" {
  var bench = Bench.parked_at_one_meter()
  bench.set_heights(990 * mm)
  bench.expect_parked(:arrived)
  bench.set_heights(989_999)
  bench.expect_slip(0)
  bench.set_heights(each(989_999, meter))
  for _ in 0..1000 { bench.expect_slip(0) }
  expect bench.start(meter) fails :not_parked
}

test "a hoist that rises has slipped too, and stays the cause when another follows" {
  var bench = Bench.parked_at_one_meter()
  bench.readings[2].count = 1_010_000
  bench.expect_parked(:arrived)
  bench.readings[2].count = 1_010_001
  bench.expect_slip(2)
  bench.set_heights(900 * mm)
  bench.expect_slip(2)
}

test "each hoist rests where a new group first finds it, within half the rig's own limit" {
  var bench = Bench(:parked, Rig { ..three_hoists, max_height_difference: 4001 })
  bench.readings[1].count = 3000
  if each(false, true) { bench.start(meter) }
  _ = bench.tick()
  bench.readings[1].count = 1000
  expect bench.tick().cause is none
  bench.readings[1].count = 999
  bench.expect_slip(1)
}

test "a slip names the first hoist, and comes before any other fault, old or new" {
  var bench = Bench(:parked)
  _ = bench.tick()
  phase: Phase = each(:parked, :starting, :proving, :stopping, :holding(0))
  if phase is :starting | :proving { bench.start(meter) } else { bench.set_brakes(:open) }
  bench.go_on_to(phase)
  bench.readings[1].count = 10_001
  bench.readings[2].count = 30_000
  bench.expect_slip(1)
  expect bench.tick().hazard == :out_of_level(Tilt { low: 0, high: 2 })
}

test "a slip on the tick that the motors prove their torque releases no brake" {
  var bench = Bench(:proving)
  bench.set_torques(1100)
  bench.set_heights(-10_001)
  bench.expect_slip(0)
}

test "neither Stop nor Go gives a sinking frame a new resting height" {
  var bench = Bench.parked_at_one_meter()
  (presses_stop, presses_go) = each((true, false), (false, true), (true, true))
  for height in reverse 990..1000 {
    if presses_stop { bench.group.stop() }
    if presses_go and height == 994 { bench.start(meter) }
    bench.set_heights(height * mm)
    expect not bench.tick().is_locked
  }

  if presses_stop {
    _ = bench.park()
    bench.group.stop()
  }

  bench.set_heights(989 * mm)
  bench.expect_slip(0)
}

test "known loads don't give a sinking frame a new resting height" {
  var bench = Bench.weighed()
  bench.set_heights(990 * mm)
  bench.group.set_known_loads([1000, 1000, 1000])
  _ = bench.tick()
  bench.set_heights(989_999)
  bench.expect_slip(0)
}

// While a brake is late

// Stops a lift, and ends on the tick that the group begins holding for hoist 1's open brake.
fn Bench.holding_for_a_brake() -> Bench {
  var bench = Bench.cruising_to(3 * meter)
  bench.group.stop()
  bench.expect_stop(:requested)
  bench.readings[0].brake = :closed
  bench.readings[2].brake = :closed
  for edit reading in bench.readings { reading.count += 15_000 }  // A stop from speed coasts.
  bench.go_on_to(:holding(1))
  bench
}

fn Bench.expect_late_brake(edit self) {
  report = @tick()
  expect report.phase == :holding(1) and report.cause == :brake_not_closed(1)
  expect not report.is_locked and @orders == [Order { motor: :hold(1000) }; 3]
}

test "a hoist that sinks while the group holds for a late brake has slipped" {
  var bench = Bench.holding_for_a_brake()
  for edit reading in bench.readings { reading.count -= 10_000 }
  bench.expect_late_brake()
  bench.readings[2].count -= 1
  bench.expect_slip(2)
  bench.group.clear_lock()
  bench.expect_slip(2)
  bench.set_brakes(:closed)
  for _ in 0..100 { bench.expect_slip(2) }
  bench.group.clear_lock()
  bench.expect_parked(:slipped(2))
}

test "parking after a late brake doesn't give a sinking hoist a new resting height" {
  var bench = Bench.holding_for_a_brake()
  bench.readings[0].count -= 6000
  bench.expect_late_brake()
  bench.set_brakes(:closed)
  bench.expect_parked(:brake_not_closed(1))
  bench.readings[0].count -= 4000
  bench.expect_parked(:brake_not_closed(1))
  bench.readings[0].count -= 1
  bench.expect_slip(0)
}

test "a slip on the tick that a late brake closes keeps the group holding" {
  var bench = Bench.holding_for_a_brake()
  bench.set_brakes(:closed)
  bench.readings[0].count -= 10_001
  bench.expect_slip(0)
}

test "slack may be taken up while the group holds for a late brake" {
  var bench = Bench.holding_for_a_brake()
  bench.readings[0].load = 99
  bench.readings[0].count += 10_001
  bench.expect_late_brake()
}

// Taking up slack

test "the motors stay off while the crew takes up slack, and the hoist then rests where it's left" {
  var bench = Bench.parked_at_one_meter()
  bench.readings[1].load = 99
  for height in 1001..=1015 {
    bench.readings[1].count = u32(height * mm)
    bench.expect_parked(:arrived)
    expect bench.tick().hazard == :slack_chain(1)
  }

  bench.readings[1].load = 1000
  bench.expect_parked(:arrived)
  var sinking = copy bench
  sinking.readings[1].count = 1_005_000
  sinking.expect_parked(:arrived)
  sinking.readings[1].count = 1_004_999
  sinking.expect_slip(1)

  bench.start(2 * meter)
  bench.go_on_to(:moving)
  while bench.obey_and_tick().phase is :moving {}
  expect bench.park().cause == :arrived
}

test "the margin is measured from as high as a slack chain was raised, taut or let out again" {
  var bench = Bench.parked_at_one_meter()
  bench.readings[1].load = 99
  bench.readings[1].count = 1_005_000
  bench.expect_parked(:arrived)
  (load, furthest, too_far): (i32, u32, u32) =
    each((1000, 1_015_000, 1_015_001), (99, 995_000, 994_999))
  bench.readings[1].load = load
  bench.readings[1].count = furthest
  bench.expect_parked(:arrived)
  bench.readings[1].count = too_far
  bench.expect_slip(1)
}

test "a hoist may only rise past the margin on a tick that shows its own chain slack" {
  var bench = Bench.parked_at_one_meter()
  (raised, load, has_slipped) = each((1, i32(99), false), (1, i32(100), true), (0, i32(99), true))
  bench.readings[1].load = load
  bench.readings[raised].count = 1_010_001
  if has_slipped { bench.expect_slip(raised) } else { bench.expect_parked(:arrived) }
  expect bench.tick().hazard == if load == 99 { :slack_chain(1) } else { none }
}

test "a slack chain may be raised while the report names another hazard" {
  var bench = Bench.parked_at_one_meter()
  bench.readings[0].load = each(99, 2001)
  bench.readings[1].load = 99
  bench.readings[1].count = 1_010_001
  bench.expect_parked(:arrived)
}

test "a slack hoist that sinks past the margin has still slipped" {
  var bench = Bench.parked_at_one_meter()
  bench.readings[1].load = 99
  for height in reverse 990..1000 {
    bench.readings[1].count = u32(height * mm)
    bench.expect_parked(:arrived)
  }

  bench.readings[1].count = 989_000
  bench.expect_slip(1)
}
