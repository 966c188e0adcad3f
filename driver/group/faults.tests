// The faults that end a move at once. Load shifts are in load_checks.tests.

import ../cause { Tilt }
import ../units { meter, mm }

// Hazards

test "a slack chain or an overload stops every hoist on the same tick" {
  var bench = Bench(each(under_way))
  hoist = each(0..3)
  (load, cause) = each((i32(99), Cause.slack_chain(hoist)), (i32(2001), Cause.overload(hoist)))
  bench.readings[hoist].load = load
  bench.expect_stop(cause)
}

test "a tilt stops every hoist on the same tick" {
  var bench = Bench(:parked)
  bench.readings[1].count = 12_000  // From a level rest, so great a tilt would be a slip.
  bench.start(meter)
  bench.go_on_to(each(under_way))
  bench.readings[1].count = 20_001
  bench.expect_stop(:out_of_level(Tilt { low: 0, high: 1 }))
}

// Brakes

test "a brake that drops during a move stops the group" {
  var bench = Bench(:moving)
  bench.readings[0].brake = each(:closed, :between)
  bench.expect_stop(:brake_not_open(0))
}

test "the motors catch the frame if a brake opens unasked" {
  var bench = Bench(each(:parked, :starting, :proving))
  bench.readings[1].brake = each(:open, :between)
  bench.expect_stop(:brake_not_closed(1))
}

// Motors

test "a motor that fades before its brake opens cancels the release" {
  var bench = Bench(:releasing)
  bench.readings[1].torque = 1000
  expect bench.tick().phase == :releasing
  bench.readings[1].torque = 999
  bench.expect_stop(:torque_not_proved(1))
}

test "a motor that shows under half of its load has let go, once its brake isn't closed" {
  var bench = Bench(each(:releasing, :moving, :stopping))
  bench.readings[1].brake = :open
  bench.readings[1].torque = 500
  expect bench.tick().cause is none | some(:requested)
  bench.readings[1].torque = 499
  bench.expect_stop(:torque_lost(1))
}

test "a motor isn't blamed for a load that has only just risen, or for one that has fallen" {
  var bench = Bench(:moving)
  (load, torque) = each((i32(1300), i32(500)), (i32(700), i32(350)))
  bench.readings[1].load = load
  bench.readings[1].torque = torque
  expect bench.tick().cause is none
}

test "until the next release, a motor has only let go below half of its new known load" {
  var bench = Bench.parked_at_one_meter()
  bench.group.set_known_loads([400, 400, 400])
  bench.set_loads(600)
  bench.start(2 * meter)
  bench.go_on_to(:proving)
  bench.group.stop()
  bench.expect_stop(:requested)
  (torque, cause): (i32, Cause) = each((200, :requested), (199, :torque_lost(1)))
  bench.readings[1].brake = :open
  bench.readings[1].torque = torque
  bench.expect_stop(cause)
}

// Hoists that are off course

test "a frame that sinks while it stays level is stopped" {
  var bench = Bench(each(:releasing, :moving))
  for edit reading in bench.readings { reading.count = u32.wrap(-20_001) }
  bench.expect_stop(:off_course(0))
}

test "a hoist is off course once it's past the rig's own limit, above or below" {
  var bench = Bench(:releasing, Rig { ..three_hoists, max_height_difference: 4 * mm })
  direction = each(1, -1)
  for edit reading in bench.readings { reading.count = u32.wrap(direction * 4000) }
  expect bench.tick().cause is none
  bench.readings[2].count = u32.wrap(direction * 4001)
  bench.expect_stop(:off_course(2))
}

// Stalls

test "a hoist stalls on the tick that it has been sent over half the rig's own limit" {
  limit = each(4 * mm, 20 * mm, 90 * mm)
  var bench = Bench(:moving, Rig { ..three_hoists, max_height_difference: limit })
  var told_nm = 0
  while bench.orders[0].motor is :run(velocity) {
    told_nm += velocity * three_hoists.tick_ms
    expect bench.tick().cause == if told_nm > limit * 500 { :stalled(0) } else { none }
  }
}

test "a counter that flickers doesn't hide a stall" {
  var bench = Bench(:moving)
  for tick in 0..50 {
    for edit reading in bench.readings { reading.count = u32(tick % 2) }
    _ = bench.tick()
  }

  bench.expect_stop(:stalled(0))
}

test "nor does a jammed hoist that shakes" {
  var bench = Bench(:moving)
  counts = each(2, 200, -200)
  for tick in 0..60 {
    for edit reading in bench.readings { reading.count = u32.wrap(tick % 2 * counts) }
    _ = bench.tick()
  }

  expect bench.tick().cause == :stalled(0)
}

// Two faults on one tick

test "a brake that drops comes before a load shift, and a slack chain before both" {
  var bench = Bench.cruising_to(3 * meter)
  bench.obey()
  bench.readings[0].load = 1301
  bench.readings[2].brake = :between
  (load, cause): (i32, Cause) = each((1000, :brake_not_open(2)), (99, :slack_chain(1)))
  bench.readings[1].load = load
  bench.expect_stop(cause)
}

test "a load shift comes before a motor that lets go, unless that's on an earlier hoist" {
  var bench = Bench.cruising_to(3 * meter)
  bench.obey()
  shifted = each(0..3)
  weak = each(0..3)
  bench.readings[shifted].load = 1301
  bench.readings[weak].torque = 499
  bench.expect_stop(if shifted <= weak { :load_shifted(shifted) } else { :torque_lost(weak) })
}

test "a stall comes before a later hoist's load shift on its tick, and locks the group" {
  var bench = Bench.about_to_stall(0)
  bench.readings[1].load = 1301
  bench.expect_stop(:stalled(0))
  expect bench.group.is_locked
}

test "a stall that an earlier hoist's load shift hid locks the group after the next release" {
  var bench = Bench.about_to_stall(1)
  bench.readings[0].load = 1301
  bench.expect_stop(:load_shifted(0))
  report = bench.park()
  expect report.cause == :load_shifted(0) and not report.is_locked

  bench.readings[0].load = 1000
  bench.start(3 * meter)
  bench.go_on_to(:releasing)
  expect bench.orders.all(order => order.release_brake)
  bench.expect_stop(:stalled(1))
  expect bench.group.is_locked
}
