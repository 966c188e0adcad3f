// Moves at the edges of what a rig allows.

import hoists { Hoist, Rig, meter, mm }
import sim
import tasks
import hoists/rehearsal { Rehearsal }
import ./stage { hung_at_one_meter, is_at, truss }

test "a group of one hoist works" {
  var stage = Rehearsal(Rig { ..truss, hoists: [truss.hoists[0]] }, [3000])
  stage.go(meter, meter)
  expect stage.finish().cause == :arrived and is_at(stage, meter, mm)
}

test "the slowest speed still arrives" {
  var stage = hung_at_one_meter()
  stage.go(meter + each(-30, 30), 1)
  expect stage.finish().cause == :arrived and 20s < stage.elapsed < 40s
}

test "a frame that's outside the range of targets can come back into it" {
  var stage = Rehearsal(truss, [3000, 7000, 1500], -100 * mm)
  stage.go(0, meter)
  expect stage.finish().cause == :arrived and is_at(stage, 0, mm)
}

test "the longest move arrives at the highest speed" {
  hoist = Hoist { ..truss.hoists[0], top_speed: 10 * meter }
  rig = Rig {
    hoists: [hoist, hoist],
    lowest_target: -1000 * meter,
    highest_target: 1000 * meter,
    max_height_difference: 400 * mm,
  }

  var stage = Rehearsal(rig, [3000, 3000], rig.lowest_target)
  stage.go(rig.highest_target, 10 * meter)
  expect stage.finish().cause == :arrived
    and is_at(stage, 1000 * meter, mm)
    and stage.elapsed < 255s
}

test "fast hoists stay level when one can't reach its rated speed" {
  hoist = Hoist { ..truss.hoists[0], top_speed: 800 * mm }
  var stage =
    Rehearsal(Rig { ..truss, hoists: [hoist, hoist], tick_ms: each(1, 10, 20) }, [3000, 3000])
  stage.machines[1].top_speed = each(200 * mm, 450 * mm)
  stage.go(6 * meter, meter)
  while stage.tick().phase is not :parked { expect stage.height_difference() <= 12 * mm }
  expect stage.tick().cause == :arrived
}

type Mistake =
  | no_hoists
  | no_range
  | coarse_counter
  | no_room_to_level
  | unstable
  | short_counter
  | too_deep
  | no_safe_load

fn rig_with(mistake: Mistake?) -> Rig {
  fine_hoist = Hoist {
    ..truss.hoists[0],
    nanometers_per_count: if mistake == :short_counter { 5 } else { 6 },
    min_load: if mistake == :no_safe_load { 5001 } else { 5000 },
  }

  // The fine counter reaches 12_884_901 from zero, and has to cover a tilt at the lowest target.
  lowest_target = match mistake {
    some(:no_range) => 12 * meter + 1
    some(:too_deep) => -12_882_901
    some(:short_counter) => 0
    else => -12_882_900
  }

  Rig {
    hoists: if mistake == :no_hoists { [] } else { truss.hoists + [fine_hoist] },
    lowest_target,
    highest_target: 12 * meter,
    tolerance: if mistake == :coarse_counter { 499 } else { 500 },
    max_height_difference: if mistake == :no_room_to_level { 1999 } else { 2000 },
    gain: if mistake == :unstable { 51 } else { 50 },
  }
}

test "a rig that couldn't work can't be made" {
  expect rig_with(none).hoists.size == 4
  sim.allow_panics(1)
  mistake = each(Mistake.all)
  expect tasks.isolated(() => rig_with(mistake)) fails tasks.StopReport { .. }
}

test "a frame that a jam has tilted isn't driven past the end of its range" {
  (start, target) = each((12 * meter - 30 * mm, 12 * meter), (30 * mm, 0))
  var stage = Rehearsal(truss, [3000, 7000, 1500], start)
  stage.go(target, 20 * mm)
  while (stage.tick().lowest - target).abs() > 11 * mm {}
  stage.machines[0].top_speed = 0
  expect stage.finish().cause == :stalled(0)

  stage.machines[0].top_speed = truss.hoists[0].top_speed
  stage.group.clear_lock()
  _ = stage.tick()
  stage.go(target, each(5 * mm, 20 * mm))
  while stage.group.phase is not :parked {
    report = stage.tick()
    expect report.lowest >= -truss.tolerance and report.highest <= 12 * meter + truss.tolerance
  }

  expect stage.tick().cause == :arrived
}

test "the hoists that a rehearsal starts with work on a rig with short waits" {
  rig = each(
    Rig { ..truss, torque_ms: 150 },
    Rig { ..truss, brake_open_ms: 120 },
    Rig { ..truss, brake_close_ms: 40 },
  )

  var stage = Rehearsal(rig, [3000, 7000, 1500])
  stage.go(50 * mm, 100 * mm)
  expect stage.finish().cause == :arrived
}

test "a brake that takes exactly the time that the rig allows isn't late" {
  var stage = Rehearsal(Rig { ..truss, brake_open_ms: 300 }, [3000, 7000, 1500])
  stage.machines[0].brake_open_ms = 300
  stage.go(50 * mm, 100 * mm)
  expect stage.finish().cause == :arrived
}
