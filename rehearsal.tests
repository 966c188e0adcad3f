// The rehearsals in tests/ are judged by these simulated hoists, so a simulator that was too kind
// would let them pass unearned.

import ./hoists { Motor, meter }

const hoist = Hoist {
  top_speed: 100 * mm,
  nanometers_per_count: 1000,
  min_load: 100,
  max_load: 2000,
  max_load_shift: 300,
}

// Each motor can pull 3000 N.
fn three_hoists() -> Rehearsal {
  rig = Rig { hoists: [hoist, hoist, hoist], lowest_target: 0, highest_target: meter }
  Rehearsal(rig, [1000, 1000, 1000])
}

fn Machine.run_for(edit self, ms: Int, order: Order) {
  for _ in 0..ms { @run_for_1ms(order, 1000.0) }
}

test "a motor takes its torque_ms to build its full pull, and can't pull more" {
  var machine = three_hoists().machines[0]
  machine.torque_ms = 300
  machine.run_for(100, Order { motor: :hold(9000) })
  expect machine.pull == 1000.0
  machine.run_for(900, Order { motor: :hold(9000) })
  expect machine.pull == 3000.0 and machine.height == 0.0
}

test "a brake takes its own time each way, and grips for the first half of its travel" {
  var machine = three_hoists().machines[0]
  machine.brake_open_ms = 128
  machine.brake_close_ms = 32
  steps: List<(Int, Bool, BrakePosition)> = [
    (64, true, :closed),
    (1, true, :between),
    (62, true, :between),
    (1, true, :open),
    (15, false, :between),
    (1, false, :closed),
  ]

  for (ms, release_brake, brake) in steps {
    machine.run_for(ms, Order { motor: :hold(1000), release_brake })
    expect machine.brake() == brake
  }
}

test "a brake opens on the very millisecond, whatever its time" {
  var machine = three_hoists().machines[0]
  machine.brake_open_ms = each(1..=500)
  release = Order { motor: :hold(1000), release_brake: true }
  machine.run_for(machine.brake_open_ms - 1, release)
  expect machine.brake() is not :open
  machine.run_for(1, release)
  expect machine.brake() is :open
}

test "a worn brake slips at its set speed, unless its motor takes most of the load" {
  var machine = three_hoists().machines[0]
  machine.torque_ms = 0
  machine.brake_slip_speed = 10 * mm
  (motor, height) = each((Motor.off, -5000.0), (Motor.hold(500), -5000.0), (Motor.hold(501), 0.0))
  machine.run_for(500, Order { motor })
  expect machine.height == height and machine.counted_height == height
  expect machine.brake() == :closed
}

test "a load falls if its brake is released before its motor can hold it" {
  var ready = three_hoists().machines[0], unready = copy ready
  ready.run_for(400, Order { motor: :hold(1200) })
  ready.run_for(400, Order { motor: :hold(1200), release_brake: true })
  unready.run_for(400, Order { motor: :hold(0), release_brake: true })
  expect ready.height == 0.0 and unready.height < -F64(10 * mm)
}

test "a tilt is measured truly, and moves load to the higher hoists" {
  var stage = three_hoists()
  stage.machines[1].height = F64(6 * mm)
  stage.machines[2].height = F64(-3 * mm)
  expect stage.height_difference() == 9 * mm
  expect stage.loads() == [990.0, 1050.0, 960.0]
}

test "a floor takes the load at its own rate, down to nothing, and a snag adds to it" {
  var stage = three_hoists()
  stage.machines[1].floor = Obstacle { height: 100 * mm, stiffness: 200 }
  stage.machines[1].snag = Obstacle { height: 300 * mm, stiffness: 20 }
  loads = [
    (0, 0.0),
    (95_000, 0.0),
    (98_500, 700.0),
    (100_000, 1000.0),
    (300_000, 1000.0),
    (310_500, 1210.0),
  ]
  for (height, load) in loads {
    for edit machine in stage.machines { machine.height = F64(height) }
    expect stage.loads() == [1000.0, load, 1000.0]
  }
}

test "sensor noise covers its whole range, and no more" {
  var stage = three_hoists()
  loads = List.filled_by(200, _ => Int(stage.read_sensors()[0].load))
  expect loads.min() == 995 and loads.max() == 1005
}
