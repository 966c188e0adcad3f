// Times the driver over whole moves, on ideal hoists that do at once what they're told.

import hoists { Group, Hoist, Move, Order, Reading, Rig, meter, mm }

const hoist = Hoist {
  top_speed: 200 * mm,
  nanometers_per_count: 1000,
  min_load: 200,
  max_load: 5000,
  max_load_shift: 400,
}

fn main() {
  for are_loads_known in [false, true] {
    Console.print(if are_loads_known { "With known loads" } else { "Without known loads" })
    for size in [4, 16, 64] { time_move(size, 1000 * meter, are_loads_known) }
    time_move(100_000, meter, are_loads_known)
  }
}

fn time_move(size: Size, target: hoists.Height, are_loads_known: Bool) {
  var group =
    Group(Rig { hoists: List.filled(size, hoist), lowest_target: 0, highest_target: target })
  var readings = List.filled(size, Reading { count: 0, load: 3000, torque: 0, brake: :closed })
  var orders = List.filled(size, Order {}), ticks = 0
  if are_loads_known { group.set_known_loads(List.filled(size, 3000)) }
  group.start(Move {
    ticket: group.ticket() else panic("a new group is parked"),
    target,
    speed: hoist.top_speed,
  })

  start = Clock.monotonic()
  loop {
    report = group.tick(readings, edit orders)
    for index, order in orders { obey(edit readings[index], order, group.rig.tick_ms) }
    ticks += 1
    if report.cause is some(cause) {
      nanoseconds = (Clock.monotonic() - start).micros() * 1000 / ticks
      Console.print("{size} hoists: {nanoseconds} ns a tick, over {ticks} ticks, and {cause}")
      return
    }
  }
}

fn obey(edit reading: Reading, order: Order, tick_ms: Int) {
  reading.brake = if order.release_brake { :open } else { :closed }
  match order.motor {
    :off => reading.torque = 0
    :hold(force) => reading.torque = i32(force)
    :run(velocity) => reading.count = reading.count +% u32.wrap(velocity * tick_ms / 1000)
  }
}
