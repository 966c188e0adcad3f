// Runs the real driver on simulated hoists, so that a move can be tried before anything is hung.

pub module

import random
import ./hoists {
  BrakePosition, Force, Group, Height, Hoist, Milliseconds, Move, Order, Reading, Refusal, Report,
  Rig, Speed, mm,
}

// How quickly a drive changes speed, and how quickly an unheld load runs away through the gearbox.
// Both are in micrometers per second, for each millisecond.
const drive_acceleration = 3000.0
const fall_acceleration = 2000.0

// Something that the frame presses on past a height, with `stiffness` newtons for each millimeter.
pub data Obstacle { height: Height, stiffness: Size }

// The hoist itself, which may not be what the driver was told. Change a field to rehearse a fault.
pub type Machine {
  // This hoist's share of a level frame, and the most that its motor can pull, in newtons.
  pub weight: Size,
  pub max_pull: Size,
  pub top_speed: Size,
  // The time to build max_pull from nothing.
  pub torque_ms: Milliseconds,
  pub brake_open_ms: Milliseconds,
  pub brake_close_ms: Milliseconds,
  // How fast the chain slips down through the closed brake, unless the motor takes most of the
  // load.
  pub brake_slip_speed: Size = 0,
  pub is_brake_stuck: Bool = false,
  pub is_counter_stuck: Bool = false,
  // The load falls below the floor, and rises above the snag.
  pub floor: Obstacle? = none,
  pub snag: Obstacle? = none,
  // The true height, in micrometers.
  pub readonly height: F64,
  counted_height: F64,
  velocity: F64 = 0.0,
  pull: F64 = 0.0,
  // This goes from 0 when the brake is shut to 1 when it's open. It grips for the first half.
  brake_travel: F64 = 0.0,
}

pub type Rehearsal {
  pub group: Group,
  // One for each of the rig's hoists.
  pub machines: List<Machine>,
  // The newtons that a hoist takes on for each millimeter that it's above the frame's mean height.
  pub frame_stiffness: Size = 10,
  // Each load and torque reading is off by up to this many newtons.
  pub sensor_noise: u16 = 5,
  pub readonly elapsed: Duration = 0s,
  rng: random.Rng = random.new(0),
}

// Hangs a level frame, with a weight in newtons for each hoist, on hoists that work as they should.
pub fn Rehearsal.new(take rig: Rig, weights: [Size], height: Height = 0) -> Rehearsal {
  require weights.size == rig.hoists.size

  machines = List.filled_by(weights.size, index => Machine {
    weight: weights[index],
    max_pull: rig.hoists[index].max_load * 3 / 2,
    top_speed: rig.hoists[index].top_speed,
    torque_ms: min(400, rig.torque_ms),
    brake_open_ms: min(150, rig.brake_open_ms),
    brake_close_ms: min(100, rig.brake_close_ms),
    height: F64(height),
    counted_height: F64(height),
  })

  Rehearsal { group: Group(rig), machines }
}

// Gives a fresh command, as an operator does by pressing Go.
pub fn Rehearsal.go(edit self, target: Height, speed: Speed, is_set_down: Bool = false)
    fails Refusal {
  ticket = @group.ticket() else fail :not_parked
  @group.start(Move { ticket, target, speed, is_set_down })
}

// Runs one control tick, and then the hoists until the next is due.
pub fn Rehearsal.tick(edit self) -> Report {
  var orders = List.filled(@machines.size, Order {})
  report = @group.tick(@read_sensors(), edit orders)
  for _ in 0..@group.rig.tick_ms {
    for index, load in @loads() { @machines[index].run_for_1ms(orders[index], load) }
    @elapsed += 1ms
  }

  report
}

// Ticks until the group is parked, or is left holding the frame for a brake that won't close or a
// hoist that has slipped.
pub fn Rehearsal.finish(edit self) -> Report {
  loop {
    report = @tick()
    if report.phase is :parked | :holding(_) { return report }
  }
}

// How far the highest hoist really is above the lowest, whatever their counters say.
pub fn Rehearsal.height_difference(self) -> Int {
  var lowest = @machines[0].height, highest = lowest
  for machine in @machines {
    lowest = min(lowest, machine.height)
    highest = max(highest, machine.height)
  }

  whole(highest - lowest)
}

fn Rehearsal.loads(self) -> List<F64> {
  mean = @machines.sum(machine => machine.height) / F64(@machines.size)
  @machines.map(machine => {
    share = F64(machine.weight) + F64(@frame_stiffness) * (machine.height - mean) / F64(mm)

    // A chain can't push.
    max(share + machine.load_from_obstacles(), 0.0)
  })
}

fn Machine.load_from_obstacles(self) -> F64 {
  var load = 0.0
  if @floor is some(floor) { load += min(floor.load_at(@height), 0.0) }
  if @snag is some(snag) { load += max(snag.load_at(@height), 0.0) }
  load
}

fn Obstacle.load_at(self, height: F64) -> F64 {
  F64(@stiffness) * (height - F64(@height)) / F64(mm)
}

fn Rehearsal.read_sensors(edit self) -> List<Reading> {
  var readings = List<Reading>()
  for index, load in @loads() {
    machine = @machines[index]
    readings.push(Reading {
      count: machine.count(@group.rig.hoists[index]),
      load: @sense(load),
      torque: @sense(machine.pull),
      brake: machine.brake(),
    })
  }

  readings
}

// A sensor saturates at the ends of its range.
fn Rehearsal.sense(edit self, force: F64) -> Force {
  noise = @rng.between(-Int(@sensor_noise), @sensor_noise)
  i32((force + F64(noise)).to_int_clamped(i32.min_value(), i32.max_value()))
}

fn Machine.count(self, hoist: Hoist) -> u32 {
  hoist.count_at_zero +% u32.wrap(whole(@counted_height * 1000.0 / F64(hoist.nanometers_per_count)))
}

pub fn Machine.brake(self) -> BrakePosition {
  if @brake_travel <= 0.5 { :closed } else if @brake_travel < 1.0 { :between } else { :open }
}

fn Machine.run_for_1ms(edit self, order: Order, load: F64) {
  if not @is_brake_stuck {
    (goal, time_ms) = if order.release_brake {
      (1.0, @brake_open_ms)
    } else {
      (0.0, @brake_close_ms)
    }

    @brake_travel = toward(@brake_travel, goal, 1.0 / F64(max(time_ms, 1)))
  }

  (wanted_pull, wanted_velocity) = match order.motor {
    :off => (0.0, 0)
    :hold(force) => (if @brake() is :closed { F64(force) } else { load }, 0)
    :run(velocity) => (load, if @brake() is :open { Int(velocity) } else { 0 })
  }

  // A motor that loses its strength loses it at once.
  max_pull = F64(@max_pull)
  @pull = min(toward(@pull, wanted_pull, max_pull / F64(max(@torque_ms, 1))), max_pull)
  @velocity = if @brake() is :closed {
    if load > 0.0 and @pull <= load / 2.0 { -F64(@brake_slip_speed) } else { 0.0 }
  } else if @pull < load {
    @velocity - fall_acceleration * (load - @pull) / load
  } else {
    toward(@velocity, F64(wanted_velocity.clamp(-@top_speed, @top_speed)), drive_acceleration)
  }

  @height += @velocity / 1000.0
  if not @is_counter_stuck { @counted_height += @velocity / 1000.0 }
}

// Steps that fall just short through rounding still reach the goal, and don't need one more.
fn toward(value: F64, goal: F64, step: F64) -> F64 {
  if (goal - value).abs() <= step * 1.001 { goal } else { goal.clamp(value - step, value + step) }
}

fn whole(value: F64) -> Int {
  value.floor().to_int() else panic("a simulated height is finite")
}
