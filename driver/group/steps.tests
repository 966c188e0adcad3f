// The steps of a move, from proving the motors to arriving.

import ../units { meter, mm }

// Showing that the motors are off

test "a torque reading that's stuck high proves nothing" {
  var bench = Bench(:starting)
  bench.readings[2].torque = 1200
  bench.expect_orders(99, Order {})
  bench.expect_stop(:torque_while_off(2))
}

test "an idle motor has to show less than half of its load" {
  var bench = Bench(:starting)
  bench.set_torques(499)
  bench.readings[each(0..3)].torque = 500
  bench.expect_orders(5, Order {})
  bench.set_torques(499)
  bench.expect_orders(1, Order { motor: :hold(1200) })
}

test "a swinging load doesn't turn a stuck torque reading into a proof" {
  var bench = Bench(:starting)
  bench.set_torques(999)
  bench.expect_orders(1, Order {})
  for edit reading in bench.readings { reading.load = 900 }
  bench.expect_orders(1, Order {})
}

// Proving torque

test "no brake is released until every motor shows 110% of its load" {
  var bench = Bench(:proving)
  bench.set_torques(1100)
  bench.readings[each(0..3)].torque = 1099
  bench.expect_orders(5, Order { motor: :hold(1200) })
  bench.set_torques(1100)
  bench.expect_orders(1, Order { motor: :hold(1200), release_brake: true })
}

test "a motor has a second to prove its torque" {
  var bench = Bench(:proving)
  bench.readings[0].torque = 1200
  bench.expect_orders(99, Order { motor: :hold(1200) })
  bench.expect_stop(:torque_not_proved(1))
}

test "a motor has the rig's torque_ms to go idle, and then to prove its torque" {
  var starting = Bench(:starting, odd_timing), proving = Bench(:proving, odd_timing)
  starting.set_torques(1200)
  starting.expect_orders(15, Order {})
  starting.expect_stop(:torque_while_off(0))
  proving.expect_orders(15, Order { motor: :hold(1200) })
  proving.expect_stop(:torque_not_proved(0))
}

test "a motor proves its known load if it shows less, and holds with that after a stop" {
  var bench = Bench.weighed()
  bench.set_loads(800)
  bench.start(2 * meter)
  bench.go_on_to(:proving)
  bench.set_torques(1100)
  bench.readings[each(0..3)].torque = 1099
  bench.expect_orders(5, Order { motor: :hold(1200) })
  bench.set_torques(1100)
  bench.expect_orders(5, Order { motor: :hold(1200), release_brake: true })
  bench.group.stop()
  bench.expect_orders(5, Order { motor: :hold(1000) })
}

test "each motor proves the greater of its own two loads" {
  var bench = Bench.weighed()
  bench.group.set_known_loads([800, 1000, 1200])
  bench.start(2 * meter)
  bench.go_on_to(:proving)
  expect bench.orders.map(order => order.motor) == [:hold(1200), :hold(1200), :hold(1440)]
  bench.set_torques(1100)
  bench.readings[2].torque = 1320
  weak = each(0..3)
  bench.readings[weak].torque -= 1
  for _ in 0..99 { expect bench.tick().phase == :proving }
  bench.expect_stop(:torque_not_proved(weak))
}

test "a heavy hoist proves its shown load before a descent" {
  var bench = Bench.in_relief(:proving, is_lifting: false)
  expect bench.orders.map(order => order.motor) == [:hold(1200), :hold(1800), :hold(1200)]
  bench.set_torques(1649)
  expect bench.tick().phase == :proving
  bench.set_torques(1650)
  expect bench.tick().phase == :releasing
}

test "light hoists prove their known loads before a lift, and hold with them after Stop" {
  var bench = Bench.in_relief(:proving, is_lifting: true)
  bench.set_torques(1099)
  bench.expect_orders(5, Order { motor: :hold(1200) })
  bench.set_torques(1100)
  bench.expect_orders(1, Order { motor: :hold(1200), release_brake: true })
  bench.go_on_to(:moving)
  bench.group.stop()
  bench.expect_orders(5, Order { motor: :hold(1000) })
}

// Opening the brakes

test "nothing moves while a brake lags, and after half a second the group stops" {
  var bench = Bench(:releasing)
  bench.set_brakes(:open)
  bench.readings[2].brake = each(:closed, :between)
  bench.expect_orders(49, Order { motor: :hold(1200), release_brake: true })
  bench.expect_stop(:brake_not_open(2))
}

test "a brake has the rig's brake_open_ms to open" {
  var bench = Bench(:releasing, odd_timing)
  bench.expect_orders(6, Order { motor: :hold(1200), release_brake: true })
  bench.expect_stop(:brake_not_open(0))
}

// Arriving

test "a move ends only when every hoist is within the tolerance" {
  var bench = Bench(:moving)
  bench.group.pacer = Pacer(0, 0, 100 * mm)
  bench.readings[1].count = 1001
  expect bench.tick().phase == :moving
  expect bench.orders.map(order => order.motor) == [:run(0), :run(-5005), :run(0)]
  bench.readings[1].count = 1000
  bench.expect_stop(:arrived)
}
