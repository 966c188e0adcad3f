// Frames whose weight is known, against snags and floors.

import hoists { Hoist, Rig, meter, mm }
import hoists/rehearsal { Obstacle, Rehearsal }
import ./stage { hung_at_one_meter, is_at, pair_at }

test "pressing Go against a snag doesn't pull any harder, and one descent backs off it" {
  var stage = pair_at(3 * meter)
  stage.group.set_known_loads([2800, 6500])
  stage.machines[0].snag = Obstacle { height: 3100 * mm, stiffness: 20 }
  for _ in 0..each(6, 100) {
    stage.go(6 * meter, 50 * mm)
    expect stage.finish().cause == :load_shifted(0)
  }

  expect F64(3119 * mm) < stage.machines[0].height < F64(3125 * mm)
  stage.go(3 * meter, 50 * mm)
  expect stage.finish().cause == :arrived and is_at(stage, 3 * meter, mm)
}

test "one set-down lands a truss with its chains taut, and one Go lifts it again" {
  var stage = pair_at(150 * mm)
  stage.group.set_known_loads([2800, 6500])
  stage.machines[0].floor = Obstacle { height: 100 * mm, stiffness: 280 }
  stage.machines[1].floor = Obstacle { height: 100 * mm, stiffness: 650 }
  stage.go(0, 100 * mm, is_set_down: true)
  landed = stage.finish()
  expect landed.cause == :set_down(0) and landed.hazard is none and is_at(stage, 91_500, 500)

  began = stage.elapsed
  stage.go(1200 * mm, 100 * mm)
  expect stage.finish().cause == :arrived and is_at(stage, 1200 * mm, mm)
  expect stage.elapsed - began < 20s
}

test "a set-down levels a stiff frame that a weak hoist has left both heavy and light" {
  var stage = pair_at(meter)
  stage.group.set_known_loads([2800, 6500])
  stage.frame_stiffness = 120
  stage.machines[0].top_speed = 60 * mm
  stage.go(3 * meter, 130 * mm)
  expect stage.finish().cause == :load_shifted(0) and 7 * mm <= stage.height_difference() <= 8 * mm

  stage.machines[0].top_speed = 260 * mm
  heights = stage.machines.map(machine => machine.height)
  for (target, hoist) in [(3 * meter, 1), (meter, 0)] {
    stage.go(target, 130 * mm)
    expect stage.finish().cause == :load_shifted(hoist)
    expect stage.machines.map(machine => machine.height) == heights
  }

  stage.go(meter, 130 * mm, is_set_down: true)
  expect stage.finish().cause == :arrived and stage.height_difference() < mm
  stage.go(3 * meter, 130 * mm)
  expect stage.finish().cause == :arrived
}

data Press { is_lifting: Bool, is_set_down: Bool, speed: Int where 20 * mm <= it <= 130 * mm }

type Presses = List<Press> where it.size <= 6
type OneOfThree = Int where 0 <= it < 3
type SnagStiffness = Int where 15 <= it <= 100

test "whatever is pressed under a snag, the frame never rises while heavy, and can back off" (
  presses: Presses,
  snagged: OneOfThree,
  stiffness: SnagStiffness,
) {
  var stage = hung_at_one_meter()
  stage.group.set_known_loads([3000, 7000, 1500])
  stage.machines[snagged].snag = Obstacle { height: 1005 * mm, stiffness }
  for press in presses {
    stage.go(if press.is_lifting { 2 * meter } else { meter }, press.speed, press.is_set_down)
    while stage.group.phase is not :parked {
      report = stage.tick()
      expect report.hazard is none and (report.velocity <= 0 or report.unusual_load is none)
    }

    expect stage.tick().cause == if press.is_lifting { :load_shifted(snagged) } else { :arrived }
  }

  stage.go(meter, 100 * mm)
  expect stage.finish().cause == :arrived and is_at(stage, meter, 1250)
}

data Floor { depth: Int where mm <= it <= 15 * mm, stiffness: Int where 100 <= it <= 500 }

test "a frame lands on an uneven floor with no chain slack, and lifts off it" (floors: [Floor; 3]) {
  var stage = hung_at_one_meter()
  stage.group.set_known_loads([3000, 7000, 1500])
  for index, floor in floors {
    stage.machines[index].floor = Obstacle {
      height: meter - floor.depth,
      stiffness: floor.stiffness,
    }
  }

  for _ in 0..3 {
    stage.go(0, 100 * mm, is_set_down: true)
    report = stage.finish()
    expect report.cause is some(:set_down(_)) and report.hazard is none
  }

  stage.go(meter, 100 * mm)
  expect stage.finish().cause == :arrived and is_at(stage, meter, 1250)
}

// README.md's hoists, but faster, begin a descent with hoist 0 in relief and not yet heavy.
fn descending_in_relief(speed: Int) -> Rehearsal {
  rig = pair_at(0).group.rig
  hoists = rig.hoists.map(hoist => Hoist { ..hoist, top_speed: 500 * mm })
  var stage = Rehearsal(Rig { ..rig, hoists }, [3150, 6500], 6 * meter)
  stage.group.set_known_loads([2800, 6500])
  stage.go(3 * meter, speed)
  stage
}

// Returns how fast the faster hoist really went, over the last tick before the brakes were told to
// close.
fn braking_speed(edit stage: Rehearsal) -> F64 {
  var speed = 0.0
  loop {
    heights = stage.machines.map(machine => machine.height)
    if stage.tick().phase is not :moving { return speed }
    travel = max(heights[0] - stage.machines[0].height, heights[1] - stage.machines[1].height)
    speed = travel * 1000.0 / F64(stage.group.rig.tick_ms)
  }
}

test "a fast descent arrives, though a hoist turns heavy on the way" {
  var stage = descending_in_relief(400 * mm)
  for _ in 0..400 { _ = stage.tick() }
  stage.machines[0].weight = 3210
  expect stage.finish().cause == :arrived and is_at(stage, 3 * meter, mm)
}

test "a fast descent that's eased as a hoist turns heavy is nearly at rest when it's braked" {
  var stage = descending_in_relief(each(260 * mm, 400 * mm))
  for _ in 0..400 { _ = stage.tick() }
  stage.machines[0].weight = 3210
  stage.group.ease()
  expect braking_speed(edit stage) < F64(5 * mm)
  expect stage.finish().cause == :requested
}
