// How a move ends, whether it arrives, is stopped or is eased.

import ../units { meter, mm }

// Returns the velocity on each moving tick that's left, and expects a requested stop after them.
fn Bench.run_down(edit self, keeps_easing: Bool = false) -> List<Int> {
  var velocities = List<Int>()
  loop {
    if keeps_easing { @group.ease() }
    report = @obey_and_tick()
    if report.phase is not :moving {
      expect report.phase == :stopping and report.cause == :requested
      expect @orders == [Order { motor: :hold(1000) }; 3]
      return velocities
    }

    expect report.cause is none and @orders.all(order => order.release_brake)
    velocities.push(report.velocity)
  }
}

// Waiting for the brakes

test "after a stop the motors hold for the brakes' whole time, even if they read closed" {
  var bench = Bench(each(under_way))
  bench.group.stop()
  bench.expect_stop(:requested)
  bench.set_brakes(:closed)
  bench.expect_orders(49, Order { motor: :hold(1000) })
  bench.expect_orders(1, Order {})
}

test "the motors wait for brakes that close more slowly than they open" {
  var bench = Bench(:stopping, odd_timing)
  bench.set_brakes(:closed)
  bench.expect_orders(42, Order { motor: :hold(1000) })
  bench.expect_orders(1, Order {})
}

test "the motors hold for as long as a brake stays open" {
  var bench = Bench(:stopping)
  bench.readings[0].brake = :closed
  bench.expect_orders(1000, Order { motor: :hold(1000) })
  expect bench.tick().phase == :holding(1)
  expect bench.park().cause == :brake_not_closed(1)
}

// The cause of a stop

test "the first fault stays the cause of a stop" {
  var bench = Bench(each(:moving, :stopping))
  bench.readings[2].load = 0
  bench.expect_stop(:slack_chain(2))
  bench.readings[0].load = 3000
  bench.group.stop()
  expect bench.park().cause == :slack_chain(2)
}

test "a fault isn't passed off as a stop that was requested on the same tick" {
  var bench = Bench(:moving)
  bench.group.stop()
  bench.readings[1].load = 1301
  bench.expect_stop(:load_shifted(1))
}

test "a hazard while the brakes close replaces an arrival" {
  var bench = Bench(:parked)
  bench.start(0)
  bench.go_on_to(:moving)
  bench.expect_stop(:arrived)
  bench.readings[1].load = 2001
  report = bench.park()
  expect report.cause == :overload(1) and report.percent < 100
}

test "a frame that passes the margin while its brakes close is off course, and isn't locked" {
  var bench = Bench.arrived()
  bench.set_brakes(:closed)
  bench.set_heights(989_999)
  bench.expect_stop(:off_course(0))
  report = bench.park()
  expect report.cause == :off_course(0) and report.percent == 97 and not report.is_locked
}

test "a frame that coasts no further than the margin has still arrived" {
  var bench = Bench.arrived()
  bench.set_heights(each(990 * mm, 1010 * mm))
  report = bench.park()
  expect report.cause == :arrived and report.percent == 100
}

test "a hoist is off course even on the tick that parks, unless that tick shows another fault" {
  var bench = Bench.arrived()
  bench.set_brakes(:closed)
  bench.expect_orders(49, Order { motor: :hold(1000) })
  bench.readings[1].count = 1_010_001
  cause: Cause = each(:off_course(1), :overload(2), :torque_lost(2), :brake_not_closed(2))
  if cause is :overload(_) { bench.readings[2].load = 2001 }
  if cause is :torque_lost(_) | :brake_not_closed(_) { bench.readings[2].brake = :open }
  if cause is :torque_lost(_) { bench.readings[2].torque = 0 }
  expect bench.tick().cause == cause
}

test "a requested stop isn't off course for being far from the target" {
  var bench = Bench(:stopping)
  expect bench.park().cause == :requested
}

// Ease

test "a move that's eased at 100 mm/s ramps down for 24.5 mm, however often Ease is pressed" {
  (target, direction) = each((3 * meter, 1), (0, -1))
  var bench = Bench.cruising_to(target)
  eased_at = bench.group.pacer.position()
  bench.group.ease()
  expect bench.run_down(keeps_easing: each(false, true))
    == List.filled_by(49, tick => direction * (98 - 2 * tick) * mm)
  expect bench.readings.all(reading => Int(reading.count) == eased_at + direction * 24_500)

  bench.set_brakes(:closed)
  bench.expect_orders(49, Order { motor: :hold(1000) })
  report = bench.tick()
  expect report.phase == :parked and report.cause == :requested and not report.is_locked
}

test "a move after an eased one needs a fresh ticket, and isn't eased" {
  var bench = Bench.cruising_to(3 * meter)
  earlier = bench.move_to(3 * meter)
  bench.group.ease()
  while bench.obey_and_tick().phase is :moving {
    expect bench.group.start(earlier) fails :not_parked
  }

  _ = bench.park()
  expect bench.group.start(earlier) fails :stale_ticket

  // An ease that has ended doesn't go on canceling tickets.
  fresh = bench.move_to(3 * meter)
  bench.expect_orders(5, Order {})
  bench.group.start(fresh)
  bench.go_on_to(:moving)
  expect bench.run_to_the_end() == 100 * mm and bench.park().cause == :arrived
}

test "a move that's eased while it gains speed ramps down from the speed that it has" {
  var bench = Bench.moving_to(3 * meter)
  for tick in 2..=5 { expect bench.obey_and_tick().velocity == tick * 2 * mm }
  bench.group.ease()
  expect bench.run_down() == [8 * mm, 6 * mm, 4 * mm, 2 * mm]
}

test "an eased move ends on the tick after one at a step or less" {
  ramps: List<(Speed, List<Int>)> = [(5 * mm, [3 * mm, mm]), (2 * mm + 1, [1]), (2 * mm, [])]
  (speed, expected) = each(ramps)
  var bench = Bench.cruising_to(3 * meter, speed)
  bench.group.ease()
  expect bench.run_down() == expected
}

test "an eased move slows at the rig's own acceleration" {
  var bench = Bench.cruising_to(3 * meter, rig: Rig { ..tall, acceleration: meter })
  bench.group.ease()
  expect bench.run_down() == List.filled_by(9, tick => (90 - 10 * tick) * mm)
}

test "Stop is immediate during the ramp" {
  var bench = Bench.cruising_to(3 * meter)
  bench.group.ease()
  while bench.obey_and_tick().velocity != 80 * mm {}
  bench.group.stop()
  expect bench.run_down().is_empty()
}

test "Stop beats Ease in the same tick, in either order" {
  var bench = Bench.cruising_to(3 * meter)
  is_stop_first = each(false, true)
  if is_stop_first { bench.group.stop() }
  bench.group.ease()
  if not is_stop_first { bench.group.stop() }
  expect bench.run_down().is_empty()
}

test "a fault is immediate during the ramp, and is the cause even on the tick that would end it" {
  var bench = Bench.cruising_to(3 * meter)
  bench.group.ease()
  for _ in 0..each(0, 10, 49) { _ = bench.obey_and_tick() }
  (load, cause) = each((i32(99), Cause.slack_chain(1)), (i32(1301), Cause.load_shifted(1)))
  bench.readings[1].load = load
  bench.expect_stop(cause)
}

test "a move that's eased before it's moving ends on the next tick, with no brake released" {
  var bench = Bench(each(:starting, :proving, :releasing))
  if bench.group.phase is :proving { bench.set_torques(1100) }
  bench.group.ease()
  bench.expect_stop(:requested)
}

test "Ease cancels a parked group's ticket" {
  var bench = Bench(:parked)
  earlier = bench.move_to(meter)
  bench.group.ease()
  _ = bench.tick()
  expect bench.group.ticket() == earlier.ticket + 1
  expect bench.group.start(earlier) fails :stale_ticket
}

test "a set-down that's eased ends on the next tick" {
  var bench = Bench.setting_down(:moving)
  while bench.obey_and_tick().velocity != -10 * mm {}
  bench.group.ease()
  expect bench.run_down().is_empty()
}

test "an eased move doesn't gain speed when the hoist that it slowed for recovers" {
  var bench = Bench.cruising_to(3 * meter)
  weak = [100 * mm, 40 * mm, 100 * mm]
  for _ in 0..300 { _ = bench.obey_and_tick(weak) }
  slow = bench.obey_and_tick(weak)
  expect slow.slowed_by == 1 and slow.velocity == 40 * mm
  bench.group.ease()
  expect bench.run_down() == List.filled_by(19, tick => (38 - 2 * tick) * mm)
}

test "an eased move doesn't wait for a hoist that's still catching up" {
  var bench = Bench.cruising_to(3 * meter)
  bench.group.ease()
  while bench.obey_and_tick().velocity != 4 * mm {}
  bench.readings[1].count -= 4000
  expect bench.obey_and_tick().velocity == 2 * mm
  expect bench.orders.map(order => order.motor) == [:run(2 * mm), :run(22 * mm), :run(2 * mm)]
  bench.obey()
  expect bench.readings[1].count < bench.readings[0].count
  bench.expect_stop(:requested)
}

test "a move that's eased on any tick ends as requested, even at the target" {
  direction = each(1, -1)
  var bench = Bench.moving_to(meter + direction * 10_007)
  while bench.group.phase is :moving {
    var eased = copy bench
    eased.group.ease()
    _ = eased.run_down()
    expect (eased.group.pacer.position() - meter) * direction <= 10_007
    _ = bench.obey_and_tick()
  }

  expect bench.group.cause == :arrived
}

// Rounding lets a rig with the shortest tick land on its target at just over a step.
test "an eased move that lands at more than a step stands there for a tick, and hasn't arrived" {
  var bench = Bench.moving_to(meter + 1, 143, Rig { ..tall, tick_ms: 1, acceleration: 142 * mm })
  while not bench.group.pacer.has_arrived() { _ = bench.obey_and_tick() }
  expect bench.group.pacer.velocity == 143
  bench.group.ease()
  expect bench.run_down() == [0]
}
