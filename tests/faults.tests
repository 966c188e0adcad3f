// Things that go wrong with the simulated hoists, and what becomes of the frame.

import hoists { Cause, Rig, meter, mm, Phase }
import hoists/rehearsal { Machine, Rehearsal }
import ./stage { hung_at_one_meter, in_mid_move, is_at, truss, pair_at_one_meter }

type Mishap = lands | snags | gains_a_lamp | jams | loses_its_counter

// Returns the cause that the driver should give.
fn suffer(edit machine: Machine, hoist: Size, mishap: Mishap) -> Cause {
  match mishap {
    :lands => {
      machine.weight = 0
      :slack_chain(hoist)
    }
    :snags => {
      machine.weight = truss.hoists[hoist].max_load + 100
      :overload(hoist)
    }
    :gains_a_lamp => {
      machine.weight += 500
      :load_shifted(hoist)
    }
    :jams => {
      machine.top_speed = 0
      :stalled(hoist)
    }
    :loses_its_counter => {
      machine.is_counter_stuck = true
      :stalled(hoist)
    }
  }
}

test "a mishap on any hoist leaves the frame parked and level, and is named" {
  var stage = in_mid_move(each(1, -1))
  hoist = each(0..3)
  height = stage.tick().lowest
  cause = suffer(edit stage.machines[hoist], hoist, each(Mishap.all))
  report = stage.finish()
  expect report.phase == :parked and report.cause == cause
  expect stage.height_difference() <= 20 * mm and is_at(stage, height, 20 * mm)
}

test "a dead counter can't tilt the frame during a slow move" {
  var stage = hung_at_one_meter()
  stage.machines[each(0..3)].is_counter_stuck = true
  stage.go(2 * meter, each(mm, 10 * mm))
  expect stage.finish().cause is some(:stalled(_)) and is_at(stage, meter, 11 * mm)
}

type Limit = Int where 4 * mm <= it <= 60 * mm
type OneOfThree = Int where 0 <= it < 3
type BriskSpeed = Int where 10 * mm <= it <= 130 * mm

test "a counter that dies at any time can't tilt a rig past its own limit" (
  max_height_difference: Limit,
  speed: BriskSpeed,
  is_lifting: Bool,
  hoist: OneOfThree,
  ticks: u8,
) {
  var stage = Rehearsal(Rig { ..truss, max_height_difference }, [3000, 7000, 1500], meter)
  stage.go(if is_lifting { 2 * meter } else { 0 }, speed)
  for _ in 0..ticks { _ = stage.tick() }
  stage.machines[hoist].is_counter_stuck = true
  while stage.tick().phase is not :parked {
    expect stage.height_difference() <= max_height_difference
  }

  expect stage.tick().cause == :stalled(hoist)
}

test "a motor that's too weak for its load never has a brake released" {
  var stage = hung_at_one_meter()
  stage.machines[1].max_pull = each(0, 6900, 7600)
  stage.go(2 * meter, 100 * mm)
  while stage.tick().phase is not :parked {
    expect stage.machines.all(machine => machine.brake() is :closed)
  }

  expect stage.tick().cause == :torque_not_proved(1) and is_at(stage, meter, 0)
}

test "a brake that lags leaves the frame where it was" {
  var stage = hung_at_one_meter()
  stage.machines[2].brake_open_ms = each(520, 5000)
  stage.go(2 * meter, 100 * mm)
  expect stage.finish().cause == :brake_not_open(2) and is_at(stage, meter, 0)
}

test "the brakes catch a hoist whose motor dies, before the frame tilts past its limit" {
  var stage = in_mid_move(each(1, -1))
  hoist = each(0..3)
  stage.machines[hoist].max_pull = 0
  _ = stage.tick()  // The motor dies after this tick's readings.
  expect stage.tick().cause == :torque_lost(hoist)
  expect stage.finish().phase == :parked and stage.height_difference() <= 20 * mm
}

test "a motor that dies as its brake opens takes back the release" {
  var stage = hung_at_one_meter()
  stage.go(2 * meter, 100 * mm)
  while stage.machines[0].brake() is :closed { _ = stage.tick() }
  stage.machines[0].max_pull = 0
  expect stage.finish().phase == :parked and is_at(stage, meter, 5 * mm)
}

test "a frame that drops while its brakes close isn't said to have arrived" {
  var stage = in_mid_move(1)
  for edit machine in stage.machines { machine.brake_close_ms = 400 }
  while stage.tick().cause is none {}
  for edit machine in stage.machines { machine.max_pull = 0 }
  report = stage.finish()
  expect report.highest < 2 * meter - 20 * mm and report.cause != :arrived
}

test "the frame stays up when a brake sticks open" {
  var stage = in_mid_move(1)
  stage.machines[1].is_brake_stuck = true
  expect stage.finish().phase == :holding(1)
  for _ in 0..500 { _ = stage.tick() }
  expect stage.go(0, 100 * mm) fails :not_parked

  stage.machines[1].is_brake_stuck = false
  for _ in 0..500 { _ = stage.tick() }
  report = stage.tick()
  expect report.phase == :parked and report.cause == :brake_not_closed(1)
  expect is_at(stage, 2 * meter, mm)
}

test "a simulated brake grips halfway, so it's only late past twice the rig's brake_close_ms" {
  var stage = pair_at_one_meter()
  (close_ms, phase, cause): (Int, Phase, Cause) =
    each((1000, :parked, :arrived), (1010, :holding(1), :brake_not_closed(1)))
  stage.machines[1].brake_close_ms = close_ms
  stage.go(1200 * mm, 100 * mm)
  report = stage.finish()
  expect report.phase == phase and report.cause == cause and not report.is_locked
}

test "a fresh command levels the frame and finishes the move, once a jam is cleared" {
  var stage = in_mid_move(1)
  jammed = each(1, 3)
  for hoist in 0..jammed { stage.machines[hoist].top_speed = 0 }
  stopped = stage.finish()
  for hoist in 0..jammed {
    stage.machines[hoist].top_speed = truss.hoists[hoist].top_speed
  }

  for _ in 0..300 { expect stage.tick() == stopped }

  stage.group.clear_lock()
  _ = stage.tick()
  stage.go(2 * meter, 200 * mm)
  expect stage.finish().cause == :arrived and is_at(stage, 2 * meter, mm)
}

test "a stop on any tick of a lift never drops the frame, and a new move can follow at once" {
  var stage = hung_at_one_meter()
  stage.go(meter + 20 * mm, 100 * mm)
  for _ in 0..each(0..200) { _ = stage.tick() }
  heights = stage.machines.map(machine => machine.height)
  stage.group.stop()
  expect stage.finish().cause is some(:requested | :arrived)
  for index, machine in stage.machines { expect machine.height > heights[index] - 100.0 }

  stage.go(meter, 100 * mm)
  expect stage.finish().cause == :arrived and is_at(stage, meter, mm)
}

// An operator inches the frame with a hold-to-run button, a quarter of the height limit at a time.
test "short moves can't hide a dead counter" {
  var stage = hung_at_one_meter()
  hoist = each(0..3)
  stage.machines[hoist].is_counter_stuck = true
  target = each(0, 2 * meter)
  while stage.tick().cause != :stalled(hoist) {
    stage.go(target, 20 * mm)
    while stage.tick().phase is not :moving {}
    for _ in 0..25 { _ = stage.tick() }
    stage.group.stop()
    _ = stage.finish()
    expect stage.height_difference() <= truss.max_height_difference
  }
}

test "a frame that never moved shows no progress" {
  var stage = hung_at_one_meter()
  for edit machine in stage.machines { machine.top_speed = 0 }
  stage.go(meter + each(6 * mm, -6 * mm, 30 * mm), 20 * mm)
  report = stage.finish()
  expect report.cause is some(:stalled(_)) and is_at(stage, meter, 0)
  expect report.percent == 0
}
