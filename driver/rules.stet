// The terms that the claims are written in. They follow the specification's words, and are never
// compiled. Keep them apart from the code that they check.

import ./cause { Cause }
import ./rig { Rig }
import ./signals { Order, Reading }

pub spec fn height_of(rig: Rig, readings: [Reading], hoist: Int) -> Int {
  require 0 <= hoist < readings.size, readings.size == rig.hoists.size

  rig.hoists[hoist].height_at(readings[hoist].count)
}

// These are the heights of the lowest hoist and the highest.
pub spec fn spans(rig: Rig, readings: [Reading], lowest: Int, highest: Int) -> Bool {
  require readings.size == rig.hoists.size

  (every i in 0..readings.size { lowest <= height_of(rig, readings, i) <= highest })
    and (any i in 0..readings.size { height_of(rig, readings, i) == lowest })
    and any i in 0..readings.size { height_of(rig, readings, i) == highest }
}

// No chain is slack, no hoist is overloaded, and no hoist is too far above another.
pub spec fn is_safe(rig: Rig, readings: [Reading]) -> Bool {
  require readings.size == rig.hoists.size

  (every i, hoist in rig.hoists { hoist.min_load <= readings[i].load <= hoist.max_load })
    and every i in 0..readings.size {
      every j in 0..readings.size {
        height_of(rig, readings, i) - height_of(rig, readings, j) <= rig.max_height_difference
      }
    }
}

pub spec fn shows_hazard(rig: Rig, readings: [Reading], hazard: Cause) -> Bool {
  require readings.size == rig.hoists.size

  match hazard {
    :slack_chain(i) => i < readings.size and readings[i].load < rig.hoists[i].min_load
    :overload(i) => i < readings.size and readings[i].load > rig.hoists[i].max_load
    :out_of_level(tilt) => tilt.low < readings.size
      and tilt.high < readings.size
      and height_of(rig, readings, tilt.high) - height_of(rig, readings, tilt.low)
        > rig.max_height_difference
    else => false
  }
}

// The margin is half the allowed height difference, and exactly the margin is within it.
pub spec fn is_beyond_margin(rig: Rig, height: Int, from: Int) -> Bool {
  2 * (height - from).abs() > rig.max_height_difference
}

pub spec fn is_stop(order: Order) -> Bool { not order.release_brake and order.motor is not :run(_) }

pub spec fn shows_idle(reading: Reading) -> Bool { 2 * Int(reading.torque) < reading.load }

// The brake is still closed, and the motor couldn't take over the load from it.
pub spec fn has_faded(reading: Reading) -> Bool {
  reading.brake is :closed and reading.torque < reading.load
}

// The brake isn't holding the load, and the motor shows under half of it. Whatever is above the
// trusted load isn't counted, since the motor needs a moment to take that up.
pub spec fn has_let_go(reading: Reading, trusted_load: Int) -> Bool {
  reading.brake is not :closed and 2 * Int(reading.torque) < min(Int(reading.load), trusted_load)
}

pub spec fn are_all_closed(readings: [Reading]) -> Bool {
  every reading in readings { reading.brake is :closed }
}

pub spec fn are_all_open(readings: [Reading]) -> Bool {
  every reading in readings { reading.brake is :open }
}

// The motor pulls against its closed brake with a tenth more than the load.
pub spec fn proves_torque(reading: Reading) -> Bool {
  reading.brake is :closed
    and reading.load > 0
    and Int(reading.torque) * 10 >= Int(reading.load) * 11
}
