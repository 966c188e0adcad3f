// What's remembered about one hoist during a move, for the faults that no single reading shows.

import ./rig { Hoist, Rig }
import ./signals { Reading }
import ./units { Force, Velocity, meter }

pub type Watch {
  // The load that the motor proved itself against.
  pub readonly proved_load: Force = 0,
  // What the hoist was told to do on the last tick.
  pub ordered: Velocity = 0,
  // The count when the hoist last made headway, and how far it has been told to go since.
  count: u32 = 0,
  unseen_nm: Int where -1_000_000 * meter <= it <= 1_000_000 * meter = 0,
}

pub fn Watch.unused() -> Watch { Watch {} }

pub fn Watch.new(reading: Reading) -> Watch {
  Watch { proved_load: reading.load, count: reading.count }
}

pub fn Watch.has_load_shifted(self, hoist: Hoist, reading: Reading) -> Bool {
  (Int(reading.load) - Int(@proved_load)).abs() > hoist.max_load_shift
}

// Takes in a tick's count, and returns false if the hoist has stalled.
//
// A jammed chain and a dead counter look alike, but with a dead counter the hoist runs on unseen.
// So the limit is a distance and not a time, which keeps the frame level at any speed.
pub fn Watch.follow(edit self, rig: Rig, count: u32) -> Bool {
  unseen_nm = @unseen_nm + @ordered * rig.tick_ms

  // Only new ground in the ordered direction counts, since a jammed hoist can shake. A counter that
  // rests on an edge can flicker by one.
  if Int(i32.wrap(count -% @count)) * unseen_nm.sign() > 1 {
    @count = count
    @unseen_nm = 0
    return true
  }

  if unseen_nm.abs() > rig.max_height_difference * 1000 / 2 { return false }
  @unseen_nm = unseen_nm
  true
}
