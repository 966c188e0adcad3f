// Frames whose weight is known, against snags and floors.

import hoists { meter, mm }
import hoists/rehearsal { Obstacle }
import ./stage { is_at, pair_at }

test "pressing Go against a snag doesn't pull any harder, and one descent backs off it" {
  var stage = pair_at(3 * meter)
  stage.group.set_known_loads([2800, 6500])
  stage.machines[0].snag = Obstacle { height: 3100 * mm, stiffness: 20 }
  for _ in 0..each(6, 100) {
    stage.go(6 * meter, 50 * mm)
    expect stage.finish().cause == :load_shifted(0)
  }

  expect F64(3119 * mm) < stage.machines[0].height < F64(3125 * mm)
  stage.go(3 * meter, 50 * mm)
  expect stage.finish().cause == :arrived and is_at(stage, 3 * meter, mm)
}

test "one set-down lands a truss with its chains taut, and one Go lifts it again" {
  var stage = pair_at(150 * mm)
  stage.group.set_known_loads([2800, 6500])
  stage.machines[0].floor = Obstacle { height: 100 * mm, stiffness: 280 }
  stage.machines[1].floor = Obstacle { height: 100 * mm, stiffness: 650 }
  stage.go(0, 100 * mm, is_set_down: true)
  landed = stage.finish()
  expect landed.cause == :set_down(0) and landed.hazard is none and is_at(stage, 91_500, 500)

  began = stage.elapsed
  stage.go(1200 * mm, 100 * mm)
  expect stage.finish().cause == :arrived and is_at(stage, 1200 * mm, mm)
  expect stage.elapsed - began < 20s
}
