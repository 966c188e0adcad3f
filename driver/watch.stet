// What's remembered about one hoist, for the faults that no single reading shows.

import ./rig { Rig }
import ./signals { Reading }
import ./units { Force, Velocity, meter }

pub type Watch {
  // The load that the motor is taken to carry, even if its sensor fails. It's the one that it
  // proved at the latest release, or its known load if that was given since.
  pub readonly trusted_load: Force = 0,
  // What its sensor showed at the release, which is less if the hoist was under its known load.
  pub readonly load_at_release: Force = 0,
  // The hoist's latest order, until its travel has been added to unseen_nm.
  pub ordered: Velocity = 0,
  // The count when the hoist last made headway, and how far it has been told to go since.
  pub readonly count: u32 = 0,
  pub readonly unseen_nm: Int where -1_000_000 * meter <= it <= 1_000_000 * meter = 0,
}

pub fn Watch.unused() -> Watch { Watch {} }

// Call this as the brakes are released. Travel that the counter still hasn't shown is carried over
// from earlier moves, or a series of short ones could hide a dead counter.
pub fn Watch.begin_move(edit self, reading: Reading, trusted_load: Force) {
  claim @begins_from(old self, reading) and @trusted_load == trusted_load

  if Int(i32.wrap(reading.count -% @count)).abs() > 1 { self = Watch { count: reading.count } }
  @trusted_load = trusted_load
  @load_at_release = reading.load
}

pub fn Watch.replace_trusted_load(edit self, known_load: Force) { @trusted_load = known_load }

pub fn Watch.forget_travel(edit self) {
  @ordered = 0
  @unseen_nm = 0
}

// Whether the motor shows under half of a load that only it can be carrying. Whatever is above the
// trusted load isn't counted, since the motor needs a moment to take that up.
pub fn Watch.has_lost_torque(self, reading: Reading) -> Bool {
  reading.brake is not :closed and Int(reading.torque) * 2 < min(reading.load, @trusted_load)
}

// Takes in a tick's count, and returns false if the hoist has stalled.
//
// A jammed chain and a dead counter look alike, but with a dead counter the hoist runs on unseen.
// So the limit is a distance and not a time, which keeps the frame level at any speed.
pub fn Watch.follow(edit self, rig: Rig, count: u32) -> Bool {
  claim result != (old self).shows_stall(rig, count)
  claim not result or @follows_from(old self, rig, count)
  claim @has_loads_of(old self)

  unseen_nm = @unseen_nm + replace(edit @ordered, 0) * rig.tick_ms

  // Only new ground in the ordered direction counts, since a jammed hoist can shake. A counter that
  // rests on an edge can flicker by one.
  if Int(i32.wrap(count -% @count)) * unseen_nm.sign() > 1 {
    @count = count
    @unseen_nm = 0
    return true
  }

  if unseen_nm.abs() > rig.max_height_difference * 1000 / 2 { return false }
  @unseen_nm = unseen_nm
  true
}

// How far the hoist will have been told to go by the next tick, since it last made headway.
pub spec fn Watch.told_nm(self, rig: Rig) -> Int { @unseen_nm + @ordered * rig.tick_ms }

pub spec fn Watch.shows_stall(self, rig: Rig, count: u32) -> Bool {
  not @shows_headway(rig, count) and 2 * @told_nm(rig).abs() > rig.max_height_difference * 1000
}

pub spec fn Watch.has_loads_of(self, other: Watch) -> Bool {
  @trusted_load == other.trusted_load and @load_at_release == other.load_at_release
}

pub spec fn Watch.is_reloaded_copy_of(self, before: Watch, known_load: Force) -> Bool {
  self == Watch { ..before, trusted_load: known_load }
}

pub spec fn Watch.begins_from(self, before: Watch, reading: Reading) -> Bool {
  @load_at_release == reading.load
    and if before.is_still_at(reading.count) {
      @count == before.count and @unseen_nm == before.unseen_nm and @ordered == before.ordered
    } else {
      @count == reading.count and @unseen_nm == 0 and @ordered == 0
    }
}

pub spec fn Watch.follows_from(self, before: Watch, rig: Rig, count: u32) -> Bool {
  if before.shows_headway(rig, count) {
    @count == count and @unseen_nm == 0
  } else {
    @count == before.count and @unseen_nm == before.told_nm(rig)
  }
}

// The counter has gained two counts in the direction that the hoist was told to go.
spec fn Watch.shows_headway(self, rig: Rig, count: u32) -> Bool {
  (@told_nm(rig) > 0 and @gained(count) >= 2) or (@told_nm(rig) < 0 and @gained(count) <= -2)
}

pub spec fn Watch.is_still_at(self, count: u32) -> Bool { @gained(count).abs() < 2 }

spec fn Watch.gained(self, count: u32) -> Int {
  (Int(count) - Int(@count) + (1 << 31)).floor_mod(1 << 32) - (1 << 31)
}
