// Faults that a rigger has to look at before the frame may move again.

import hoists { meter, mm }
import ./stage { pair_at_one_meter }

test "pressing Go again after a stall doesn't tilt the frame any further" {
  var stage = pair_at_one_meter()
  stage.machines[0].is_counter_stuck = true
  stage.go(3 * meter, 100 * mm)
  expect stage.finish().cause == :stalled(0)

  heights = stage.machines.map(machine => machine.height)
  for _ in 0..7 {
    stage.go(3 * meter, 100 * mm) catch _ {}
    _ = stage.finish()
  }

  expect stage.height_difference() <= 20 * mm
  expect stage.machines.map(machine => machine.height) == heights
}
