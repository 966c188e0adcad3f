// Faults that a rigger has to look at before the frame may move again.

import hoists { Move, meter, mm }
import ./stage { hung_at_one_meter, is_at, pair_at_one_meter }

test "pressing Go again after a stall doesn't tilt the frame any further" {
  var stage = pair_at_one_meter()
  stage.machines[0].is_counter_stuck = true
  stage.go(3 * meter, 100 * mm)
  while stage.tick().phase is not :stopping {}
  if each(false, true) { stage.group.clear_lock() }  // This comes too soon to count.
  report = stage.finish()
  expect report.cause == :stalled(0) and report.phase == :parked and report.is_locked

  heights = stage.machines.map(machine => machine.height)
  for _ in 0..7 {
    expect stage.go(3 * meter, 100 * mm) fails :locked
    _ = stage.finish()
  }

  expect stage.height_difference() <= 20 * mm
  expect stage.machines.map(machine => machine.height) == heights
}

test "once a jam is freed and the lock is cleared, only a later ticket moves the frame" {
  var stage = pair_at_one_meter()
  stage.machines[0].top_speed = 0
  stage.go(3 * meter, 100 * mm)
  expect stage.finish().cause == :stalled(0)

  stage.machines[0].top_speed = 260 * mm
  ticket = stage.group.ticket() else panic("it's parked")
  stage.group.clear_lock()
  _ = stage.tick()
  expect stage.group.start(Move { ticket, target: 3 * meter, speed: 100 * mm }) fails :stale_ticket

  stage.go(3 * meter, 100 * mm)
  expect stage.finish().cause == :arrived and is_at(stage, 3 * meter, mm)
}

test "the motors catch a frame that slips through its closed brakes" {
  var stage = pair_at_one_meter()
  for edit machine in stage.machines { machine.brake_slip_speed = 10 * mm }
  while stage.tick().phase is :parked and stage.elapsed < 2s {}
  expect stage.group.phase is :holding(_) and stage.group.is_locked
  expect 1s <= stage.elapsed <= 1100ms

  while stage.elapsed < 62s { expect stage.tick().phase is :holding(_) }
  expect stage.machines.all(machine => machine.height > F64(980 * mm))
}

type SlipSpeed = Int where mm <= it <= 30 * mm

test "any one brake that starts to slip after a move is caught within the height limit" (
  speed: SlipSpeed,
  is_lifting: Bool,
) {
  var stage = hung_at_one_meter()
  target = meter + if is_lifting { 30 * mm } else { -30 * mm }
  stage.go(target, 100 * mm)
  expect stage.finish().cause == :arrived

  hoist = each(0..3)
  stage.machines[hoist].brake_slip_speed = speed
  while stage.tick().phase is :parked { expect is_at(stage, target, 12 * mm) }
  for _ in 0..100 { expect stage.tick().cause == :slipped(hoist) }
  expect is_at(stage, target, 20 * mm) and stage.height_difference() <= 20 * mm
}
