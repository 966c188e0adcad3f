// What the driver is told about a frame and its hoists, before anything moves.

import ./units {
  Acceleration, Distance, Height, MeasuredHeight, Milliseconds, Speed, TickMilliseconds, mm,
}

pub data Hoist {
  top_speed: Speed,
  // The length of chain that one count stands for.
  nanometers_per_count: Int where 1 <= it <= 10_000_000,
  // What the counter shows when the frame hangs level at height 0.
  count_at_zero: u32 = 0,
  // The chain is slack below min_load, and the hoist is overloaded above max_load.
  min_load: LoadLimit,
  max_load: LoadLimit,
  // The most that the load may differ from its known load during a move, either way. If there's
  // none, it's measured from the load at the release.
  max_load_shift: LoadLimit,
} where min_load <= max_load, "min_load can't be above max_load"

// A limit is at least 1, so that a dead sensor shows a slack chain, and not a load that any motor
// could prove it holds.
pub type LoadLimit = Int where 1 <= it <= 1_000_000_000

pub data Rig {
  hoists: List<Hoist>,
  // The range that a move's target has to be in.
  lowest_target: Height,
  highest_target: Height,
  // The time from one control tick to the next.
  tick_ms: TickMilliseconds = 10,
  // The most that the highest hoist may be above the lowest.
  max_height_difference: Distance = 20 * mm,
  // How quickly a move gains speed, and loses it again before the target.
  acceleration: Acceleration = 200 * mm,
  // The most speed that a set-down may have. Any move slows to it while a hoist is heavy or light.
  creep_speed: Speed = 10 * mm,
  // A move ends when every hoist is this close to the target.
  tolerance: Distance = mm,
  // The speed that a hoist adds to catch up, in mm/s for each mm that it's behind.
  gain: Int where 1 <= it <= 500 = 5,
  // How long the slowest motor may take to build torque, and the slowest brake to open or close.
  torque_ms: Milliseconds = 1000,
  brake_open_ms: Milliseconds = 500,
  brake_close_ms: Milliseconds = 500,
}
  where hoists.size >= 1, "a rig needs a hoist",
    lowest_target <= highest_target, "lowest_target can't be above highest_target",
    hoists.all(hoist => 2 * hoist.nanometers_per_count <= tolerance * 1000),
    "tolerance has to be at least two counts of every hoist, or a move might never end",
    hoists.all(
      hoist => max(-lowest_target, highest_target) + max_height_difference < hoist.reach()
    ), "a counter is too fine to cover the range of targets in 2^31 counts",
    4 * tolerance <= max_height_difference,
    "max_height_difference has to be at least four times tolerance",
    gain * tick_ms <= 500, "gain times tick_ms can't be above 500, or the hoists would oscillate"

// A counter counts up as its hoist lifts, and rolls over. So a count stands for the nearest height
// to zero that would show it.
pub fn Hoist.height_at(self, count: u32) -> MeasuredHeight {
  spec counts = (Int(count) - Int(@count_at_zero) + (1 << 31)).floor_mod(1 << 32) - (1 << 31)
  claim result * 1000 <= counts * @nanometers_per_count < (result + 1) * 1000

  (Int(i32.wrap(count -% @count_at_zero)) * @nanometers_per_count).floor_div(1000)
}

// How far from zero the counter can tell heights apart.
fn Hoist.reach(self) -> Int { Int(i32.max_value()) * @nanometers_per_count / 1000 }
