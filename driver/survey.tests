import ./rig { Hoist }
import ./units { meter, mm }

// One count is a micrometer.
const hoist = Hoist {
  top_speed: mm,
  nanometers_per_count: 1000,
  min_load: 10,
  max_load: 240,
  max_load_shift: 1,
}

const three_hoists = Rig { hoists: [hoist, hoist, hoist], lowest_target: 0, highest_target: meter }

fn hazard(heights: [u16; 3], loads: [i32; 3]) -> Cause? {
  readings =
    List.filled_by(3, i => Reading { count: heights[i], load: loads[i], torque: 0, brake: :closed })
  Survey(three_hoists, readings).hazard
}

test "a reading that's exactly at a limit is safe, and the next one isn't" {
  expect hazard([0, 20_000, 5], [10, 240, 100]) is none
  expect hazard([0, 0, 0], [100, 9, 100]) == :slack_chain(1)
  expect hazard([0, 0, 0], [100, 100, 241]) == :overload(2)
  expect hazard([10_000, 20_001, 0], [100, 100, 100]) == :out_of_level(Tilt { low: 2, high: 1 })
}

test "a sensor that shows nonsense is a hazard" {
  expect hazard([0, 0, 0], [i32.min_value(), 100, 100]) == :slack_chain(0)
  expect hazard([0, 0, 0], [i32.max_value(), 100, 100]) == :overload(0)
}

test "of several hazards, the first hoist's load is named" {
  expect hazard([0, 30_000, 0], [100, 999, 0]) == :overload(1)
}

test "one pass agrees with comparing every pair" (heights: [u16; 3], loads: [u8; 3]) {
  is_tilted = heights.any(a => heights.any(b => Int(a) - Int(b) > 20 * mm))
  has_bad_load = loads.any(load => load < 10 or load > 240)
  found = hazard(heights, [loads[0], loads[1], loads[2]])
  expect (found is not none) == (is_tilted or has_bad_load)
}
