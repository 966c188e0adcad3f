// The bench that the tests in group/ share. They write each reading by hand, to show exactly which
// tick a decision falls on. A helper that only one of those files needs is at the top of it.

import ./signals { BrakePosition }
import ./units { meter, mm }

// One count is a micrometer.
const usual_hoist = Hoist {
  top_speed: 100 * mm,
  nanometers_per_count: 1000,
  min_load: 100,
  max_load: 2000,
  max_load_shift: 300,
}

const three_hoists = Rig {
  hoists: [usual_hoist, usual_hoist, usual_hoist],
  lowest_target: 0,
  highest_target: meter,
}

const tall = Rig { ..three_hoists, highest_target: 3 * meter }

// No two of its times are alike, and none is the default or a whole number of ticks.
const odd_timing = Rig {
  ..three_hoists,
  tick_ms: 20,
  torque_ms: 310,
  brake_open_ms: 130,
  brake_close_ms: 850,
}

const under_way: [Phase; 4] = [:starting, :proving, :releasing, :moving]

type Bench { group: Group, readings: [Reading; 3], orders: [Order; 3] = [Order {}; 3] }

// Writing readings

fn Bench.set_torques(edit self, torque: i32) {
  for edit reading in @readings { reading.torque = torque }
}

fn Bench.set_loads(edit self, load: i32) {
  for edit reading in @readings { reading.load = load }
}

fn Bench.set_brakes(edit self, brake: BrakePosition) {
  for edit reading in @readings { reading.brake = brake }
}

fn Bench.set_heights(edit self, height: Height) {
  for edit reading in @readings { reading.count = u32.wrap(height) }
}

// Giving commands

fn Bench.move_to(self, target: Height) -> Move {
  Move { ticket: @group.latest_ticket, target, speed: 100 * mm }
}

fn Bench.start(edit self, target: Height) { @group.start(@move_to(target)) }

fn Bench.set_down(edit self, target: Height) {
  @group.start(Move { ..@move_to(target), is_set_down: true })
}

// Running ticks

// A tick only reads what the test has written, so no hoist moves unless it's made to `obey`.
fn Bench.tick(edit self) -> Report { @group.tick(@readings, edit @orders) }

// Each hoist runs for a tick as it was last told to, as far as its own speed allows.
fn Bench.obey(edit self, top_speeds: [Int; 3] = [100 * mm; 3]) {
  for index, order in @orders {
    if order.motor is :run(velocity) {
      travel = Int(velocity).clamp(-top_speeds[index], top_speeds[index]) * @group.rig.tick_ms
      @readings[index].count +%= u32.wrap(travel / 1000)
    }
  }
}

fn Bench.obey_and_tick(edit self, top_speeds: [Int; 3] = [100 * mm; 3]) -> Report {
  @obey(top_speeds)
  @tick()
}

// Obeys the orders for a tick, on which the move has to go on.
fn Bench.run_on(edit self) -> Report {
  report = @obey_and_tick()
  expect report.phase == :moving
  report
}

// Obeys the orders until the move ends, and returns its highest speed on the way.
fn Bench.run_to_the_end(edit self) -> Int {
  var fastest = 0
  while @group.phase is :moving { fastest = max(fastest, @obey_and_tick().velocity.abs()) }

  fastest
}

fn Bench.go_on_to(edit self, phase: Phase) {
  while @group.phase != phase {
    if @group.phase is :proving {
      for edit reading in @readings { reading.torque = (max(reading.load, 1000) * 11).ceil_div(10) }
    }

    if @group.phase is :releasing { @set_brakes(:open) }
    if @group.phase is :moving { @group.stop() }
    _ = @tick()
  }
}

fn Bench.park(edit self) -> Report {
  @set_brakes(:closed)
  @set_torques(0)
  loop {
    report = @tick()
    if report.phase is :parked { return report }
  }
}

// Checking the next tick

fn Bench.expect_orders(edit self, ticks: Int, order: Order) {
  for _ in 0..ticks {
    _ = @tick()
    expect @orders == [order; 3]
  }
}

fn Bench.expect_stop(edit self, cause: Cause) {
  report = @tick()
  expect report.phase == :stopping and report.cause == cause
  expect @orders.all(order => order.motor is :hold(_) and not order.release_brake)
}

fn Bench.expect_slip(edit self, hoist: Size) {
  report = @tick()
  expect report.phase == :holding(hoist) and report.cause == :slipped(hoist) and report.is_locked
  expect @orders == [Order { motor: :hold(1000) }; 3]
}

fn Bench.expect_parked(edit self, cause: Cause) {
  report = @tick()
  expect report.phase == :parked and report.cause == cause and not report.is_locked
  expect @orders == [Order {}; 3]
}

// Places to start from

// Takes a group with 1000 N on each hoist as far as the first tick of a phase.
fn Bench.new(phase: Phase, rig: Rig = three_hoists) -> Bench {
  at_rest = Reading { count: 0, load: 1000, torque: 0, brake: :closed }
  var bench = Bench { group: Group(rig), readings: [at_rest; 3] }
  if phase is not :parked { bench.start(meter) }
  bench.go_on_to(phase)
  bench
}

// Takes a move from 1000 mm as far as its first moving tick.
fn Bench.moving_to(target: Height, speed: Speed = 100 * mm, rig: Rig = tall) -> Bench {
  var bench = Bench(:parked, rig)
  bench.set_heights(meter)
  bench.group.start(Move { ..bench.move_to(target), speed })
  bench.go_on_to(:moving)
  bench
}

fn Bench.cruising_to(target: Height, speed: Speed = 100 * mm, rig: Rig = tall) -> Bench {
  var bench = Bench.moving_to(target, speed, rig)
  for _ in 0..60 { _ = bench.obey_and_tick() }
  expect bench.obey_and_tick().velocity.abs() == speed
  bench
}

// Takes a group from 500 mm to the tick on which it arrives at 1000 mm.
fn Bench.arrived() -> Bench {
  var bench = Bench(:parked, tall)
  bench.set_heights(500 * mm)
  bench.start(meter)
  bench.go_on_to(:moving)
  while bench.group.phase is :moving { _ = bench.obey_and_tick() }

  expect bench.group.cause == :arrived
  bench
}

fn Bench.parked_at_one_meter() -> Bench {
  var bench = Bench.arrived()
  _ = bench.park()
  bench
}

// Jams a hoist in a lift at 100 mm/s. The next tick is the one that shows its stall.
fn Bench.about_to_stall(hoist: Size) -> Bench {
  var bench = Bench.cruising_to(3 * meter), top_speeds = [100 * mm; 3]
  top_speeds[hoist] = 0
  loop {
    bench.obey(top_speeds)
    if (copy bench).tick().phase is not :moving { return bench }
    expect not bench.tick().is_locked
  }
}

// Ends on the tick that reports the hoist's stall.
fn Bench.stalled(hoist: Size) -> Bench {
  var bench = Bench.about_to_stall(hoist)
  bench.expect_stop(:stalled(hoist))
  expect bench.group.is_locked
  bench
}

// Parks a group at 1000 mm, where each hoist shows its known load of 1000 N.
fn Bench.weighed(rig: Rig = three_hoists) -> Bench {
  var bench = Bench(:parked, Rig { ..rig, highest_target: 2 * meter })
  bench.set_heights(meter)
  bench.group.set_known_loads([1000, 1000, 1000])
  _ = bench.tick()
  bench
}

// Begins a descent with hoist 1 at 1500 N, or a lift with every hoist at 500 N.
fn Bench.in_relief(phase: Phase, is_lifting: Bool) -> Bench {
  var bench = Bench.weighed()
  if is_lifting { bench.set_loads(500) } else { bench.readings[1].load = 1500 }
  bench.start(if is_lifting { 1100 * mm } else { 900 * mm })
  bench.go_on_to(phase)
  bench
}

// Takes a set-down from 1000 mm to 900 mm as far as the first tick of a phase.
fn Bench.setting_down(phase: Phase) -> Bench {
  var bench = Bench.weighed()
  bench.set_down(900 * mm)
  bench.go_on_to(phase)
  bench
}
