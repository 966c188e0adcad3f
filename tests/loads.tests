// Frames whose weight is known, against snags and floors.

import hoists { meter, mm }
import hoists/rehearsal { Obstacle }
import ./stage { is_at, pair_at }

test "pressing Go against a snag doesn't pull any harder, and one descent backs off it" {
  var stage = pair_at(3 * meter)
  stage.group.set_known_loads([2800, 6500])
  stage.machines[0].snag = Obstacle { height: 3100 * mm, stiffness: 20 }
  for _ in 0..each(6, 100) {
    stage.go(6 * meter, 50 * mm)
    expect stage.finish().cause == :load_shifted(0)
  }

  expect F64(3119 * mm) < stage.machines[0].height < F64(3125 * mm)
  stage.go(3 * meter, 50 * mm)
  expect stage.finish().cause == :arrived and is_at(stage, 3 * meter, mm)
}
