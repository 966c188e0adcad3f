// What each hoist is told: how hard to hold, and how fast to run.

import ../units { meter, mm }

// After a move with 1000 N on each hoist, lamps come off and a lift begins to prove its motors.
fn Bench.lightened() -> Bench {
  var bench = Bench.parked_at_one_meter()
  bench.group.set_known_loads([400, 400, 400])
  bench.set_loads(400)
  bench.start(2 * meter)
  bench.go_on_to(:proving)
  bench
}

// Takes a descent or a lift to 100 mm/s, with hoist 1 in relief. Its next tick shows that hoist
// heavy in the descent, or light in the lift.
fn Bench.about_to_creep(direction: Int) -> Bench {
  var bench = Bench(:parked, tall)
  bench.set_heights(meter)
  bench.group.set_known_loads([1000, 1000, 1000])
  bench.readings[1].load = i32(1000 - direction * 250)
  bench.start(if direction > 0 { 3 * meter } else { 0 })
  bench.go_on_to(:moving)
  while bench.obey_and_tick().velocity != direction * 100 * mm {}
  bench.readings[1].load = i32(1000 - direction * 301)
  bench
}

// Holding

test "a wild load reading isn't passed on to the motor" {
  var bench = Bench(:moving)
  bench.readings[0].load = i32.max_value()
  bench.readings[1].load = i32.min_value()
  bench.expect_stop(:overload(0))
  expect bench.orders.map(order => order.motor) == [:hold(2000), :hold(1000), :hold(1000)]
}

// A brake that has been told to release may yet open, and its motor has to be ready.
test "a load sensor that fails doesn't make its motor let go" {
  var bench = Bench(each(:releasing, :moving))
  bench.readings[1].load = each(0, 99, 699)
  bench.expect_orders(50, Order { motor: :hold(1000) })
}

test "a motor that has proved nothing yet holds with at least its min_load" {
  var bench = Bench(:parked)
  bench.readings[1].load = 0
  bench.readings[1].brake = :open
  bench.expect_stop(:brake_not_closed(1))
  expect bench.orders.map(order => order.motor) == [:hold(1000), :hold(100), :hold(1000)]
}

test "a slip is held with the known loads that were accepted since the last release" {
  var bench = Bench.parked_at_one_meter()
  are_accepted = each(true, false)
  if are_accepted {
    bench.group.set_known_loads([400, 400, 400])
  } else {
    expect bench.group.set_known_loads([400, 400]) fails :wrong_count
  }

  for index, load in [i32(400), 150, 450] { bench.readings[index].load = load }
  bench.readings[1].count = 989_999
  expect bench.tick().cause == :slipped(1)
  expect bench.orders.map(order => order.motor)
    == if are_accepted { [:hold(400), :hold(400), :hold(450)] } else { [:hold(1000); 3] }
}

test "a move that's stopped before its release holds with the new known loads" {
  var bench = Bench.lightened()
  bench.group.stop()
  bench.expect_orders(50, Order { motor: :hold(400) })
}

test "the next release replaces the known loads with those that the motors prove" {
  var bench = Bench.lightened()
  bench.readings[1].load = 600
  bench.go_on_to(:releasing)
  bench.readings[1].load = 0
  bench.expect_stop(:slack_chain(1))
  expect bench.orders.map(order => order.motor) == [:hold(400), :hold(600), :hold(400)]
}

test "a motor whose sensor has failed holds with a known load that it has never proved" {
  var bench = if each(true, false) { Bench.weighed() } else { Bench.parked_at_one_meter() }
  bench.group.set_known_loads([1500, 1500, 1500])
  bench.set_loads(0)
  bench.readings[1].brake = :open
  bench.expect_orders(5, Order { motor: :hold(1500) })
}

// Following the shared position

test "the shared position starts midway, and a hoist adds a quarter of the speed to reach it" {
  var bench = Bench(:parked)
  bench.readings[1].count = 6000
  bench.readings[2].count = 8000
  bench.group.start(Move { ..bench.move_to(4 * mm), speed: 60 * mm })
  bench.go_on_to(:moving)
  expect bench.orders.map(order => order.motor) == [:run(15 * mm), :run(-10 * mm), :run(-15 * mm)]
}

test "a hoist isn't sent out of the range to meet a shared position that's outside it" {
  var bench = Bench(:parked)
  for edit reading in bench.readings { reading.count = u32(meter + 16 * mm) }
  bench.readings[0].count = u32(meter)
  bench.start(meter)
  bench.go_on_to(:moving)
  expect bench.orders[0].motor == :run(0)
}

test "a hoist that barely moves keeps the move going, with no cause and no lock" {
  var bench = Bench.cruising_to(3 * meter)
  weak = [100 * mm, 200, 100 * mm]
  for _ in 1..6000 { _ = bench.obey_and_tick(weak) }
  report = bench.obey_and_tick(weak)
  expect report.phase == :moving and report.velocity == 200 and report.slowed_by == 1
  expect report.cause is none and not report.is_locked
}

// Creeping

test "a move creeps all the way if a hoist stays heavy or light, and arrives" {
  var bench = Bench.in_relief(:moving, each(false, true))
  expect bench.run_to_the_end() == 10 * mm and bench.park().cause == :arrived
}

test "a move creeps at the rig's own creep speed, or at its own if that's less" {
  (creep_speed, expected) = each((30 * mm, 30 * mm), (meter, 100 * mm))
  var bench = Bench.weighed(Rig { ..three_hoists, creep_speed })
  bench.readings[1].load = 1500
  bench.start(900 * mm)
  bench.go_on_to(:moving)
  expect bench.run_to_the_end() == expected
}

test "a move gains speed as usual once no hoist is light, and slows again if one is" {
  var bench = Bench.in_relief(:moving, is_lifting: true)
  bench.set_loads(700)
  bench.readings[2].load = 699
  for _ in 0..20 { _ = bench.run_on() }
  expect bench.run_on().velocity == 10 * mm
  bench.set_loads(700)
  for step in 1..=45 { expect bench.run_on().velocity == 10 * mm + step * 2 * mm }
  bench.readings[0].load = 699
  for step in 1..=45 { expect bench.run_on().velocity == 100 * mm - step * 2 * mm }
  expect bench.run_on().velocity == 10 * mm
}

test "a hoist that's catching up with a creeping move adds a quarter of the creep speed" {
  var bench = Bench.in_relief(:moving, is_lifting: false)
  for _ in 0..20 { _ = bench.run_on() }
  bench.obey()
  bench.readings[0].count += 4000
  _ = bench.tick()
  expect bench.orders.map(order => order.motor) == [:run(-12_500), :run(-10_000), :run(-10_000)]
}

test "a fast move ramps down to the creep speed, and up again once no hoist is heavy or light" {
  direction = each(1, -1)
  var bench = Bench.about_to_creep(direction)
  for tick in 1..=60 {
    expect bench.obey_and_tick().velocity == direction * max(100 - 2 * tick, 10) * mm
  }

  bench.readings[1].load = i32(1000 - direction * 250)
  for tick in 1..=45 {
    expect bench.obey_and_tick().velocity == direction * (10 + 2 * tick) * mm
  }
}

test "a move that's eased as it has to creep runs down its whole ramp" {
  direction = each(1, -1)
  var bench = Bench.about_to_creep(direction)
  bench.group.ease()
  for tick in 1..=49 {
    expect bench.obey_and_tick().velocity == direction * (100 - 2 * tick) * mm
  }

  bench.expect_stop(:requested)
}

test "a load shift is immediate during the ramp down to the creep speed" {
  direction = each(1, -1)
  var bench = Bench.about_to_creep(direction)
  bench.readings[1].load = i32(1000 - direction * 550)
  for tick in 1..=10 {
    expect bench.obey_and_tick().velocity == direction * (100 - 2 * tick) * mm
  }

  bench.readings[1].load = i32(1000 - direction * 551)
  bench.expect_stop(:load_shifted(1))
}

test "a hoist that's catching up during that ramp adds a quarter of the tick's own limit" {
  var bench = Bench.about_to_creep(-1)
  for _ in 0..19 { _ = bench.obey_and_tick() }
  bench.readings[0].count += 4000
  expect bench.obey_and_tick().velocity == -60 * mm
  expect bench.orders.map(order => order.motor) == [:run(-75_000), :run(-60_000), :run(-60_000)]
}

test "a move that has slowed for a weak hoist still only loses a step as it begins to creep" {
  var bench = Bench.about_to_creep(-1)
  weak = [100 * mm, 100 * mm, 40 * mm]
  bench.readings[1].load = 1250
  for _ in 0..300 { _ = bench.obey_and_tick(weak) }
  bench.readings[1].load = 1301
  for tick in 1..=14 {
    report = bench.obey_and_tick(weak)
    expect report.slowed_by == 2 and report.velocity == (2 * tick - 40) * mm
  }
}
