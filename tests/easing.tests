// Moves that an operator eases to a halt, judged by where the simulated hoists really are.

import hoists { Hoist, Rig, meter, mm }
import hoists/rehearsal { Rehearsal }
import ./stage { hung_at_one_meter, in_mid_move, is_at, pair_at_one_meter, truss }

test "a frame that's eased at 100 mm/s parks 24.5 mm further on" {
  var stage = pair_at_one_meter()
  stage.go(6 * meter, 100 * mm)
  for _ in 0..500 { _ = stage.tick() }
  eased_at = stage.machines.map(machine => machine.height)
  stage.group.ease()
  expect stage.finish().cause == :requested
  for index, machine in stage.machines {
    expect (machine.height - eased_at[index] - 24_500.0).abs() <= F64(mm)
  }
}

test "the brakes close on a frame that's at rest, even after a move at 500 mm/s" {
  hoist = Hoist { ..truss.hoists[0], top_speed: 500 * mm }
  var stage = Rehearsal(Rig { ..truss, hoists: [hoist, hoist] }, [3000, 3000], 6 * meter)
  stage.go(each(0, 12 * meter), 500 * mm)
  for _ in 0..500 { _ = stage.tick() }
  stage.group.ease()
  for _ in 0..249 {
    expect stage.tick().phase == :moving and stage.machines.all(machine => machine.brake() == :open)
  }

  ramp_ends = stage.machines.map(machine => machine.height)
  expect stage.finish().cause == :requested
  for index, machine in stage.machines { expect (machine.height - ramp_ends[index]).abs() < 10.0 }
}

test "a hoist that jams during the ramp doesn't keep the move from ending, or tilt the frame" {
  var stage = in_mid_move(each(1, -1))
  stage.group.ease()
  stage.machines[each(0..3)].top_speed = 0
  for _ in 0..65 { _ = stage.tick() }
  expect stage.group.phase != :moving and stage.height_difference() <= truss.max_height_difference
}

data Trip {
  distance: Int where -200 * mm <= it <= 200 * mm,
  speed: Int where mm <= it <= 130 * mm,
  weak: Int where 0 <= it < 3,
  weak_speed: Int where 20 * mm <= it <= 130 * mm,
  recovers: Bool,
  moving_ticks: u8,
}

test "eased at any point, a move only slows, ends as requested and leaves the frame ready" (
  trip: Trip,
) {
  var stage = hung_at_one_meter()
  stage.machines[trip.weak].top_speed = trip.weak_speed
  stage.go(meter + trip.distance, trip.speed)
  var report = stage.tick()
  while report.phase is not :moving { report = stage.tick() }
  for _ in 0..trip.moving_ticks {
    report = stage.tick()
    if report.cause == :arrived { return }
  }

  if trip.recovers {
    stage.machines[trip.weak].top_speed = truss.hoists[trip.weak].top_speed
  }

  while report.phase is :moving {
    speed = report.velocity.abs()
    stage.group.ease()
    report = stage.tick()
    expect (report.phase is :moving) == (speed > 2 * mm) and stage.height_difference() < 12 * mm
    expect report.velocity.abs() <= max(speed - 2 * mm, 0)
  }

  expect stage.finish().cause == :requested
  stage.go(meter, 100 * mm)
  expect stage.finish().cause == :arrived and is_at(stage, meter, 1250)
}
