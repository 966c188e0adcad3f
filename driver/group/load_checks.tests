// Known loads, and what a move makes of the loads that the sensors show.

import ../cause { Tilt }
import ../units { meter, mm }

// Giving known loads

test "known loads that don't fit the rig are refused, and change nothing" {
  var bench = if each(true, false) { Bench.weighed() } else { Bench.parked_at_one_meter() }
  before = bench.group
  move = bench.move_to(0)
  expect bench.group.set_known_loads([]) fails :wrong_count
  expect bench.group.set_known_loads([500, 500]) fails :wrong_count
  expect bench.group.set_known_loads([500, 500, 500, 500]) fails :wrong_count
  expect bench.group.set_known_loads([500, 99, 500]) fails :outside_limits(1)
  expect bench.group.set_known_loads([500, 500, 2001]) fails :outside_limits(2)
  expect bench.group.set_known_loads([Int.min_value(), 500, 0]) fails :outside_limits(0)
  expect bench.group == before
  expect bench.group.start(move) succeeds
}

test "known loads are refused unless the group is parked" {
  var bench = Bench(each(:starting, :proving, :releasing, :moving, :stopping, :holding(0)))
  before = bench.group
  expect bench.group.set_known_loads([1000, 1000, 1000]) fails :not_parked
  expect bench.group == before
}

test "known loads replace any earlier ones, and cancel the ticket" {
  var bench = if each(true, false) { Bench.weighed() } else { Bench.parked_at_one_meter() }
  expect bench.tick().unusual_load is none
  move = bench.move_to(0)
  bench.group.set_known_loads([100, 1000, 2000])
  expect bench.group.start(move) fails :stale_ticket
  report = bench.tick()
  expect report.unusual_load == :heavy(0) and report.hazard is none
}

test "a hoist that turns heavy doesn't cancel the ticket" {
  var bench = Bench.weighed()
  move = bench.move_to(0)
  bench.readings[1].load = 1500
  bench.expect_orders(5, Order {})
  expect bench.group.start(move) succeeds
}

// Load shifts

test "a load that shifts stops every hoist on the same tick, however slowly it got there" {
  var bench = Bench(each(:releasing, :moving))
  direction = i32(each(1, -1))
  for _ in 0..30 {
    bench.obey()
    bench.readings[1].load += direction * 10
    bench.readings[1].torque += direction * 10
    expect bench.tick().cause is none
  }

  bench.readings[1].load += direction
  bench.expect_stop(:load_shifted(1))
}

test "without known loads, a load may change as it likes before the release" {
  var bench = Bench(:proving)
  bench.readings[1].load = each(200, 1800)
  bench.go_on_to(:moving)
  _ = bench.run_on()
}

test "a load shift is measured from the known load, and not from the release" {
  var bench = Bench.weighed()
  bench.readings[1].load = 1200
  bench.start(2 * meter)
  bench.go_on_to(:moving)
  for load in [i32(1300), 700] {
    bench.readings[1].load = load
    _ = bench.run_on()
  }

  bench.readings[1].load = each(1301, 699)
  bench.expect_stop(:load_shifted(1))
}

test "a heavy hoist stops every lift on its first tick, and a move to where the frame hangs" {
  var bench = Bench.weighed()
  bench.readings[1].load = 1301
  for target in [2 * meter, 2 * meter, meter + 1, meter] {
    bench.start(target)
    bench.expect_stop(:load_shifted(1))
    expect not bench.park().is_locked
  }
}

test "a hoist that turns heavy or light stops a move at once, unless a hazard comes first" {
  var bench = Bench.weighed()
  bench.start(each(0, 2 * meter))
  bench.go_on_to(each(:proving, :releasing, :moving))
  if each(false, true) { bench.group.stop() }
  bench.set_torques(2200)  // A motor that showed less than its new load would have faded.
  bench.readings[1].load = each(1301, 699)
  (load, cause): (i32, Cause) =
    each((1301, :load_shifted(1)), (99, :slack_chain(2)), (2001, :overload(2)))
  bench.readings[2].load = load
  bench.expect_stop(cause)
}

// Relief

test "a hoist that's out the wrong way stops a move on its first tick, beside one in relief" {
  var bench = Bench.weighed()
  bench.readings[0].load = 699
  bench.readings[1].load = 1301
  (target, hoist) = each((2 * meter, 1), (0, 0), (meter, 0))
  bench.start(target)
  bench.expect_stop(:load_shifted(hoist))
}

test "a heavy hoist may descend until it gains more than its shift limit on the release" {
  var bench = Bench.in_relief(:moving, is_lifting: false)
  bench.readings[1].load = 1800
  _ = bench.run_on()
  bench.readings[1].load = 1801
  bench.expect_stop(:load_shifted(1))
}

test "a light hoist may lift until it loses more than its shift limit on the release" {
  var bench = Bench.in_relief(:moving, is_lifting: true)
  bench.readings[2].load = 200
  _ = bench.run_on()
  (load, cause): (i32, Cause) =
    each((199, :load_shifted(2)), (99, :slack_chain(2)), (1301, :load_shifted(2)))
  bench.readings[2].load = load
  bench.expect_stop(cause)
}

test "relief ends for good once a load is within half its shift limit of the known one" {
  is_lifting = each(false, true)
  var bench = Bench.in_relief(:moving, is_lifting)
  outward: i32 = if is_lifting { -1 } else { 1 }
  for excess in [i32(151), 400, 150, 300] {
    bench.readings[1].load = 1000 + outward * excess
    _ = bench.run_on()
  }

  bench.readings[1].load = 1000 + outward * 301
  bench.expect_stop(:load_shifted(1))

  // The next move begins afresh.
  _ = bench.park()
  bench.start(if is_lifting { 2 * meter } else { 0 })
  bench.go_on_to(:moving)
}

test "relief is measured from the release, whatever the load showed before it" {
  var bench = Bench.in_relief(:proving, is_lifting: false)
  bench.readings[1].load = 1900
  bench.go_on_to(:moving)
  bench.readings[1].load = 2000
  _ = bench.run_on()
  bench.readings[1].load = 2001
  bench.expect_stop(:overload(1))
}

test "a tilt stops a move that's in relief" {
  var bench = Bench.in_relief(:moving, each(false, true))
  bench.readings[2].count = 1_020_001
  bench.expect_stop(:out_of_level(Tilt { low: 0, high: 2 }))
}

test "a move that changes direction as it starts is judged by its new one, on all of its ticks" {
  var bench = Bench.weighed()
  (first_load, cause): (i32, Cause?) = each((849, none), (1400, :load_shifted(1)))
  bench.set_torques(1000)  // The motors aren't idle yet.
  bench.readings[1].load = first_load
  bench.start(meter - 1)
  expect bench.tick().phase == :starting
  bench.set_heights(meter - 2)
  bench.readings[1].load = 600
  expect bench.tick().cause == cause
}

// Set-downs

test "a set-down is refused without known loads, if nothing else is wrong with it" {
  var bench = Bench.parked_at_one_meter(), locked = Bench.stalled(0)
  move = Move { ..bench.move_to(0), is_set_down: true }
  expect bench.group.start(move) fails :no_known_loads
  expect bench.group.start(Move { ..move, ticket: move.ticket - 1 }) fails :stale_ticket
  expect bench.set_down(-1) fails :target_out_of_range
  expect locked.set_down(0) fails :not_parked
  _ = locked.park()
  expect locked.set_down(0) fails :locked
  expect bench.group.start(Move { ..move, is_set_down: false }) succeeds
}

test "a set-down ends when a light hoist shows twice its slack limit, and can't go on from there" {
  var bench = Bench.setting_down(:moving)
  for load in reverse 201..=1000 {
    bench.set_loads(i32(load))
    expect -10 * mm <= bench.run_on().velocity < 0
  }

  bench.readings[1].load = 200
  bench.readings[2].load = 200
  bench.expect_stop(:set_down(1))
  report = bench.park()
  expect report.cause == :set_down(1) and not report.is_locked and report.percent == 79

  bench.set_down(900 * mm)
  bench.expect_stop(:set_down(1))
  _ = bench.park()
  bench.start(900 * mm)
  bench.expect_stop(:load_shifted(0))
}

test "a set-down ends in any phase, unless there's a fault or Stop was pressed" {
  var bench = Bench.setting_down(each(under_way))
  if bench.group.phase is :proving { bench.set_torques(1100) }
  bench.readings[1].load = 200
  cause: Cause = each(:set_down(1), :requested, :slack_chain(2), :overload(2))
  if cause is :requested { bench.group.stop() }
  if cause is :slack_chain(_) { bench.readings[2].load = 99 }
  if cause is :overload(_) { bench.readings[2].load = 2001 }
  bench.expect_stop(cause)
}

test "a heavy hoist, a tilt or a motor that lets go is still a fault in a set-down" {
  var bench = Bench.setting_down(:moving)
  bench.readings[1].load = each(1000, 200)
  cause: Cause = each(:load_shifted(2), :out_of_level(Tilt { low: 0, high: 2 }), :torque_lost(2))
  if cause is :load_shifted(_) { bench.readings[2].load = 1301 }
  if cause is :out_of_level(_) { bench.readings[2].count = 1_020_001 }
  if cause is :torque_lost(_) { bench.readings[2].torque = 0 }
  bench.expect_stop(cause)
}

test "a brake that's late on the tick that would end a set-down is the cause" {
  var bench = Bench.setting_down(:releasing)
  bench.expect_orders(49, Order { motor: :hold(1200), release_brake: true })
  bench.readings[1].load = 200
  bench.expect_stop(:brake_not_open(0))
}

test "a fault while the brakes close replaces a set-down" {
  var bench = Bench.setting_down(:moving)
  bench.readings[1].load = 200
  bench.expect_stop(:set_down(1))
  cause: Cause = each(:slack_chain(2), :torque_lost(2), :brake_not_closed(0))
  if cause is :slack_chain(_) { bench.readings[2].load = 99 }
  if cause is :torque_lost(_) { bench.readings[2].torque = 0 }
  bench.go_on_to(:holding(0))
  expect bench.park().cause == cause
}

test "a set-down that meets no floor creeps to its target, and the next move runs as usual" {
  var bench = Bench.setting_down(:moving)
  expect bench.run_to_the_end() == 10 * mm
  report = bench.park()
  expect report.cause == :arrived and report.percent == 100 and report.lowest == 900 * mm
  bench.start(0)
  bench.go_on_to(:moving)
  expect bench.run_to_the_end() == 100 * mm
}

test "a set-down that lands on the tick that it would arrive has set down" {
  var bench = Bench.weighed()
  bench.set_down(meter)
  bench.go_on_to(:moving)
  bench.readings[0].load = 200
  bench.expect_stop(:set_down(0))
}

test "a hoist that carries little doesn't end a set-down unless it's light" {
  var bench = Bench.weighed()
  bench.group.set_known_loads([450, 1000, 1000])
  bench.readings[0].load = 150
  bench.set_down(900 * mm)
  bench.go_on_to(:moving)
  _ = bench.run_on()
  bench.readings[0].load = 149
  bench.expect_stop(:set_down(0))
}

test "a set-down takes a heavy hoist down in relief, but never up" {
  var down = Bench.weighed()
  down.readings[1].load = 1500
  var up = copy down
  down.set_down(900 * mm)
  down.go_on_to(:moving)
  _ = down.run_on()
  up.set_down(1100 * mm)
  up.expect_stop(:load_shifted(1))
}
