// Whole moves, judged by where the simulated hoists really are.

import hoists { Hoist, Rig, TickMilliseconds, meter, mm }
import hoists/rehearsal { Rehearsal }
import ./stage { hung_at_one_meter, in_mid_move, is_at, truss }

test "unequal hoists go up and down together, at the slowest one's speed" {
  var stage = hung_at_one_meter()
  for target in [3 * meter, 0, 0] {
    stage.go(target, meter)
    while stage.group.phase is not :parked {
      expect stage.tick().velocity.abs() <= 130 * mm and stage.height_difference() < mm
    }

    expect stage.tick().cause == :arrived and is_at(stage, target, mm)
  }
}

test "the frame doesn't sag or jump as it passes from the brakes to the motors" {
  var stage = hung_at_one_meter()
  stage.go(2 * meter, 100 * mm)
  while stage.tick().phase is not :moving { expect is_at(stage, meter, 0) }
}

test "the group slows for a hoist that weakens, and speeds up when it recovers" {
  direction = each(1, -1)
  weak = each(0..3)
  var stage = in_mid_move(direction)
  stage.machines[weak].top_speed = 40 * mm
  for _ in 0..300 {
    expect stage.tick().cause is none and stage.height_difference() < 12 * mm
  }

  slow = stage.tick()
  expect slow.slowed_by == weak and (slow.velocity - direction * 40 * mm).abs() < 5 * mm

  stage.machines[weak].top_speed = truss.hoists[weak].top_speed
  for _ in 0..200 { _ = stage.tick() }
  recovered = stage.tick()
  expect recovered.slowed_by is none and recovered.velocity == direction * 130 * mm
  expect stage.finish().cause == :arrived and is_at(stage, meter + direction * meter, mm)
}

data Build {
  top_speed_mm: Int where 30 <= it <= 500,
  true_speed_percent: Int where 30 <= it <= 100,
  nanometers_per_count: Int where 100 <= it <= 500_000,
  count_at_zero: u32,
  weight: Int where 500 <= it <= 9000,
  brake_open_ms: Int where 0 <= it <= 480,
  brake_close_ms: Int where 0 <= it <= 480,
}

type Builds = List<Build> where 1 <= it.size <= 8
type NearTarget = Int where -300 * mm <= it <= 300 * mm

test "any sound hoists arrive, and stay level on the way" (
  builds: Builds,
  target: NearTarget,
  tick_ms: TickMilliseconds,
) {
  rig = Rig {
    hoists: builds.map(build => Hoist {
      top_speed: build.top_speed_mm * mm,
      nanometers_per_count: build.nanometers_per_count,
      count_at_zero: build.count_at_zero,
      min_load: 100,
      max_load: 10_000,
      max_load_shift: 400,
    }),
    lowest_target: -meter,
    highest_target: meter,
    tick_ms,
  }

  var stage = Rehearsal(rig, builds.map(build => Size(build.weight)))
  for index, build in builds {
    edit machine = stage.machines[index]
    machine.top_speed = machine.top_speed * build.true_speed_percent / 100
    machine.brake_open_ms = build.brake_open_ms
    machine.brake_close_ms = build.brake_close_ms
  }

  stage.go(target, meter)
  while stage.tick().phase is not :parked {
    expect stage.height_difference() <= 12 * mm and stage.elapsed < 60s
  }

  // The coarsest counter here hides half a millimeter.
  expect stage.tick().cause == :arrived and is_at(stage, target, 1500)
}

data Settings {
  tick_ms: Int where 1 <= it <= 25,
  max_height_difference: Int where 8 * mm <= it <= 100 * mm,
  acceleration: Int where 20 * mm <= it <= meter,
  tolerance: Int where 500 <= it <= 2 * mm,
  gain: Int where 1 <= it <= 20,
  torque_ms: Int where 0 <= it <= 2000,
  brake_open_ms: Int where 0 <= it <= 1000,
  brake_close_ms: Int where 0 <= it <= 1000,
}

test "a rig with other settings arrives level, even on hoists that take all the time it allows" (
  settings: Settings,
  takes_all_the_time: Bool,
  target: NearTarget,
) {
  rig = Rig {
    ..truss,
    tick_ms: settings.tick_ms,
    max_height_difference: settings.max_height_difference,
    acceleration: settings.acceleration,
    tolerance: settings.tolerance,
    gain: settings.gain,
    torque_ms: settings.torque_ms,
    brake_open_ms: settings.brake_open_ms,
    brake_close_ms: settings.brake_close_ms,
  }

  var stage = Rehearsal(rig, [3000, 7000, 1500], meter)
  if takes_all_the_time {
    for edit machine in stage.machines {
      machine.torque_ms = rig.torque_ms
      machine.brake_open_ms = rig.brake_open_ms
      machine.brake_close_ms = rig.brake_close_ms
    }
  }

  stage.go(meter + target, meter)
  while stage.tick().phase is not :parked {
    expect stage.height_difference() <= rig.max_height_difference / 2 and stage.elapsed < 60s
  }

  expect stage.tick().cause == :arrived and is_at(stage, meter + target, rig.tolerance + 250)
}

test "many short moves on sound hoists aren't taken for a stall" {
  var stage = hung_at_one_meter()
  target = each(0, 2 * meter)
  for _ in 0..100 {
    stage.go(target, 2 * mm)
    while stage.tick().phase is not :moving {}
    for _ in 0..10 { _ = stage.tick() }
    stage.group.stop()
    expect stage.finish().cause == :requested
  }

  expect not is_at(stage, meter, 15 * mm)
}
