// The frames that the rehearsals in this folder share.

import hoists { Height, Hoist, Rig, meter, mm }
import hoists/rehearsal { Rehearsal }

// The second hoist's counter rolls over just above 1.2 m.
pub const truss = Rig {
  hoists: [
    Hoist {
      top_speed: 260 * mm,
      nanometers_per_count: 50_000,
      min_load: 200,
      max_load: 5000,
      max_load_shift: 400,
    },
    Hoist {
      top_speed: 130 * mm,
      nanometers_per_count: 12_345,
      count_at_zero: 4_294_867_296,
      min_load: 200,
      max_load: 10_000,
      max_load_shift: 400,
    },
    Hoist {
      top_speed: 400 * mm,
      nanometers_per_count: 250_000,
      min_load: 100,
      max_load: 2500,
      max_load_shift: 400,
    },
  ],
  lowest_target: 0,
  highest_target: 12 * meter,
}

pub fn hung_at_one_meter() -> Rehearsal {
  var stage = Rehearsal(truss, [3000, 7000, 1500], meter)
  stage.machines[0].brake_open_ms = 60
  stage.machines[1].brake_open_ms = 320
  stage.machines[1].torque_ms = 900
  stage
}

pub fn pair_at_one_meter() -> Rehearsal { pair_at(meter) }

// The two hoists of README.md's example.
pub fn pair_at(height: Height) -> Rehearsal {
  fast = truss.hoists[0]
  strong = Hoist { ..fast, top_speed: 130 * mm, max_load: 10_000 }
  Rehearsal(Rig { ..truss, hoists: [fast, strong] }, [2800, 6500], height)
}

// Two seconds into a move of a meter, up or down.
pub fn in_mid_move(direction: Int) -> Rehearsal {
  var stage = hung_at_one_meter()
  stage.go(meter + direction * meter, 200 * mm)
  for _ in 0..200 { _ = stage.tick() }
  expect stage.group.phase == :moving
  stage
}

pub fn is_at(stage: Rehearsal, height: Int, margin: Int) -> Bool {
  stage.machines.all(machine => (machine.height - F64(height)).abs() <= F64(margin))
}
