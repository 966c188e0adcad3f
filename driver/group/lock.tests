// The lock, and what a clear does.

import ../units { meter, mm }

fn Bench.expect_clear_to_show_the_stall(edit self) {
  earlier = @move_to(0)
  @group.clear_lock()
  report = @tick()
  expect report.phase == :parked and report.is_locked and report.cause == :stalled(1)
  expect @orders == [Order {}; 3] and @group.ticket() == earlier.ticket + 1
  expect @start(0) fails :locked
  for _ in 0..5 { expect @tick() == report }
}

fn Bench.expect_clear_to_lift_the_stall(edit self) {
  earlier = @move_to(0)
  @group.clear_lock()
  @expect_parked(:stalled(1))
  expect @group.start(earlier) fails :stale_ticket
  expect (copy self).start(0) succeeds
}

// A stall's lock

test "counters that never move lock the group on the tick of the stall, and no sooner" {
  var bench = Bench(:moving)
  while bench.group.phase is :moving {
    expect bench.tick().is_locked == (bench.group.phase is :stopping)
  }

  expect bench.group.cause == :stalled(0)
}

test "a locked group refuses a move before it looks at the ticket or the target" {
  var bench = Bench.stalled(0)
  expect bench.start(meter) fails :not_parked
  expect bench.park().is_locked
  move = Move { ticket: each(0, 1), target: each(3 * meter, 3 * meter + 1), speed: 100 * mm }
  expect bench.group.start(move) fails :locked
  bench.expect_orders(5, Order {})
}

test "a clear parks the group on the next tick, with a new ticket and the same cause" {
  var bench = Bench.stalled(0)
  if each(true, false) { _ = bench.park() } else { bench.go_on_to(:holding(0)) }
  bench.set_brakes(:closed)
  earlier = bench.move_to(meter)
  bench.group.clear_lock()
  expect bench.start(meter) fails :locked | :not_parked
  report = bench.tick()
  expect report.phase == :parked and not report.is_locked and report.cause == :stalled(0)
  expect bench.group.start(earlier) fails :stale_ticket
  expect bench.start(meter) succeeds
}

test "a clear that's given while the group is stopping is forgotten, even on its last tick" {
  var bench = Bench.stalled(0)
  bench.set_brakes(:closed)
  while bench.group.phase is :stopping {
    bench.group.clear_lock()
    _ = bench.tick()
  }

  expect bench.tick().is_locked
}

test "a clear that meets a brake that isn't closed is forgotten" {
  var bench = Bench.stalled(0)
  _ = bench.park()
  bench.group.clear_lock()
  bench.readings[1].brake = each(:open, :between)
  bench.expect_stop(:brake_not_closed(1))
  expect bench.park().is_locked and bench.tick().is_locked
}

test "a clear with no lock doesn't cancel the ticket" {
  var bench = Bench(:parked)
  move = bench.move_to(meter)
  bench.group.clear_lock()
  bench.expect_orders(1, Order {})
  expect bench.group.start(move) succeeds
}

test "known loads leave a lock and its cause" {
  var bench = Bench.stalled(0)
  _ = bench.park()
  bench.group.set_known_loads([1000, 1000, 1000])
  expect bench.start(meter) fails :locked
  report = bench.tick()
  expect report.is_locked and report.cause == :stalled(0)
}

// A slip's lock

test "a slip is still held after a clear that met an open brake" {
  var bench = Bench.parked_at_one_meter()
  bench.set_heights(989_999)
  bench.expect_slip(0)
  bench.group.clear_lock()
  bench.readings[1].brake = :open
  bench.expect_slip(0)
  bench.set_brakes(:closed)
  for _ in 0..100 { bench.expect_slip(0) }
}

test "clearing a slip parks the group, which then rests at its new height" {
  var bench = Bench.parked_at_one_meter()
  earlier = bench.move_to(meter)
  bench.set_heights(989_999)
  bench.expect_slip(0)
  bench.group.clear_lock()
  bench.expect_parked(:slipped(0))
  expect bench.group.start(earlier) fails :stale_ticket
  bench.set_heights(979_999)
  bench.expect_parked(:slipped(0))
  bench.set_heights(979_998)
  bench.expect_slip(0)
}

test "a clear doesn't cover a slip that first shows on its tick" {
  var bench = if each(true, false) { Bench.stalled(0) } else { Bench.arrived() }
  height = bench.park().lowest
  bench.group.clear_lock()
  bench.set_heights(height - 10_001)
  bench.expect_slip(0)
  bench.expect_slip(0)
}

// A stall that another fault has replaced

test "a stall takes a clear of its own, each time that a slip has replaced it" {
  var bench = Bench.stalled(1)
  _ = bench.park()
  for _ in 0..each(0, 1, 2) {
    bench.readings[0].count -= 10_001
    bench.expect_slip(0)
    if each(false, true) { bench.group.clear_lock() }  // Two presses in one tick are one clear.
    bench.expect_clear_to_show_the_stall()
  }

  bench.expect_clear_to_lift_the_stall()
}

test "a stall takes a clear of its own after a brake that opened has replaced it" {
  var bench = Bench.stalled(1)
  _ = bench.park()
  bench.readings[2].brake = :open
  bench.expect_stop(:brake_not_closed(2))
  if each(true, false) { _ = bench.park() } else { bench.go_on_to(:holding(2)) }
  bench.set_brakes(:closed)
  bench.expect_clear_to_show_the_stall()
  bench.expect_clear_to_lift_the_stall()
}

test "a stall takes a clear of its own after a slip while its brakes were late" {
  var bench = Bench.stalled(1)
  bench.go_on_to(:holding(0))
  bench.readings[2].count -= 10_001
  bench.expect_slip(2)
  bench.set_brakes(:closed)
  bench.expect_clear_to_show_the_stall()
  bench.expect_clear_to_lift_the_stall()
}

test "a stall that has been cleared doesn't come back after a later slip" {
  var bench = Bench.stalled(1)
  _ = bench.park()
  bench.expect_clear_to_lift_the_stall()
  bench.readings[0].count -= 10_001
  bench.expect_slip(0)
  bench.group.clear_lock()
  bench.expect_parked(:slipped(0))
}
