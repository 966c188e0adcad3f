// What each tick tells the caller.

import ../units { meter, mm }

// Progress

test "progress climbs through every percent, and reaches 100 on arrival" {
  var idle = Bench(:parked)
  expect idle.tick().percent == 0

  var bench = Bench(:moving), percents = List<Int>()
  while bench.group.phase is :moving {
    report = bench.obey_and_tick()
    expect (report.percent == 100) == (report.cause == :arrived) and report.slowed_by is none
    percents.push(report.percent)
  }

  percents.dedup()
  expect percents == List.filled_by(101, percent => percent)
}

test "progress is measured from where the move began, up or down" {
  var bench = Bench(:parked)
  (start, target) = each((300 * mm, 700 * mm), (900 * mm, 500 * mm))
  for edit reading in bench.readings { reading.count = u32(start) }
  bench.start(target)
  bench.go_on_to(:moving)
  while (bench.group.pacer.position() - start).abs() < 100 * mm { _ = bench.obey_and_tick() }

  bench.obey()
  bench.group.stop()
  expect bench.park().percent == 25
}

test "progress is measured midway between the lowest hoist and the highest" {
  var bench = Bench(:parked)
  bench.start(10 * mm)
  bench.go_on_to(:moving)
  bench.readings[0].count = 8000
  bench.readings[1].count = 7000
  expect bench.tick().percent == 40
}

// The hoist that the group slows for

test "the report names the hoist that the others are waiting for" {
  var bench = Bench(:moving)
  bench.group.pacer = Pacer(10 * mm, meter, 100 * mm)
  bench.readings[0].count = 10_000
  bench.readings[1].count = 9000
  report = bench.tick()
  expect report.slowed_by == 2 and report.velocity == 0
  expect report.lowest == 0 and report.highest == 10 * mm
}

test "no hoist is blamed when it's a long tick that limits the speed" {
  var bench = Bench(:moving)
  bench.group.rig = Rig { ..three_hoists, tick_ms: 100, max_height_difference: 10 * mm }
  expect bench.tick().slowed_by is none
}

// Hazards and loads

test "a parked group reports a hazard for as long as it lasts" {
  var bench = Bench(:parked)
  bench.readings[1].load = 0
  expect bench.tick().hazard == :slack_chain(1)
  bench.readings[1].load = 1000
  expect bench.tick().hazard is none
}

test "the report names the first heavy or light hoist, in every phase" {
  var bench = Bench.weighed()
  phase: Phase = each(:parked, :starting, :proving, :releasing, :moving, :stopping, :holding(0))
  if phase is not :parked { bench.start(0) }
  bench.go_on_to(phase)
  (second, third, named): (i32, i32, UnusualLoad?) =
    each((1300, 700, none), (1301, 699, :heavy(1)), (699, 1301, :light(1)), (1300, 0, :light(2)))

  bench.readings[1].load = second
  bench.readings[2].load = third
  expect bench.tick().unusual_load == named
}
