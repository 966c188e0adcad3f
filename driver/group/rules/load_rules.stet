// What one tick may make of the loads. This is only used by claims, and is never compiled.

part of group

pub spec fn Group.is_heavy(self, readings: [Reading], i: Int) -> Bool {
  require 0 <= i < readings.size, readings.size == @rig.hoists.size

  i < @known_loads.size and readings[i].load > @known_loads[i] + @rig.hoists[i].max_load_shift
}

pub spec fn Group.is_light(self, readings: [Reading], i: Int) -> Bool {
  require 0 <= i < readings.size, readings.size == @rig.hoists.size

  i < @known_loads.size and readings[i].load < @known_loads[i] - @rig.hoists[i].max_load_shift
}

spec fn Group.is_unusual(self, readings: [Reading], i: Int) -> Bool {
  require 0 <= i < readings.size, readings.size == @rig.hoists.size

  @is_heavy(readings, i) or @is_light(readings, i)
}

spec fn Group.names_unusual_load(self, named: UnusualLoad?, readings: [Reading]) -> Bool {
  require readings.size == @rig.hoists.size

  match named {
    some(:heavy(i)) => i < readings.size
      and @is_heavy(readings, i)
      and every j in 0..i { not @is_unusual(readings, j) }
    some(:light(i)) => i < readings.size
      and @is_light(readings, i)
      and every j in 0..i { not @is_unusual(readings, j) }
    none => every i in 0..readings.size { not @is_unusual(readings, i) }
  }
}

// The greater of a hoist's shown load and any known one.
spec fn Group.greater_load(self, readings: [Reading], i: Int) -> Int {
  require 0 <= i < readings.size

  shown = Int(readings[i].load)
  if i < @known_loads.size and @known_loads[i] > shown { @known_loads[i] } else { shown }
}

spec fn Group.is_proved(self, readings: [Reading], i: Int) -> Bool {
  require 0 <= i < readings.size

  proves_torque(readings[i]) and @pulls_both_loads(readings, i)
}

spec fn Group.pulls_both_loads(self, readings: [Reading], i: Int) -> Bool {
  require 0 <= i < readings.size

  Int(readings[i].torque) * 10 >= @greater_load(readings, i) * 11
}

// Whether this tick and the move's earlier ones all show a hoist more than half its shift limit
// above its known load, or below it.
spec fn Group.stays_above(self, readings: [Reading], i: Int) -> Bool {
  require 0 <= i < @known_loads.size, readings.size == @rig.hoists.size

  @streaks[i].is_above
    and 2 * Int(readings[i].load) > 2 * @known_loads[i] + @rig.hoists[i].max_load_shift
}

spec fn Group.stays_below(self, readings: [Reading], i: Int) -> Bool {
  require 0 <= i < @known_loads.size, readings.size == @rig.hoists.size

  @streaks[i].is_below
    and 2 * Int(readings[i].load) < 2 * @known_loads[i] - @rig.hoists[i].max_load_shift
}

spec fn Group.extends_streaks(self, before: Group, readings: [Reading]) -> Bool {
  require readings.size == before.rig.hoists.size == @streaks.size

  every i in 0..before.known_loads.size {
    @streaks[i].is_above == before.stays_above(readings, i)
      and @streaks[i].is_below == before.stays_below(readings, i)
  }
}

spec fn Group.keeps_its_loads(self, before: Group, readings: [Reading]) -> Bool {
  require readings.size == before.rig.hoists.size == @streaks.size

  identical(@known_loads, before.known_loads)
    and @is_set_down == before.is_set_down
    and (not @is_under_way() or @extends_streaks(before, readings))
}

// `rise` is how far the move's target is above where the shared position starts. It's passed in,
// since this very tick may be the one that finds the start.
pub spec fn Group.shows_shift(self, readings: [Reading], i: Int, rise: Int) -> Bool {
  require 0 <= i < readings.size, readings.size == @rig.hoists.size

  limit = @rig.hoists[i].max_load_shift
  at_release = Int(@watches[i].load_at_release)
  has_risen = @is_released() and readings[i].load > at_release + limit
  has_fallen = @is_released() and readings[i].load < at_release - limit
  if @known_loads.size == 0 {
    has_risen or has_fallen
  } else if @is_set_down and @is_light(readings, i) {
    false
  } else if rise < 0 and @stays_above(readings, i) {
    has_risen
  } else if rise > 0 and @stays_below(readings, i) {
    has_fallen
  } else {
    @is_unusual(readings, i)
  }
}

spec fn Group.shows_landing(self, readings: [Reading], i: Int) -> Bool {
  require 0 <= i < readings.size, readings.size == @rig.hoists.size

  @is_set_down and @is_light(readings, i) and readings[i].load <= 2 * @rig.hoists[i].min_load
}

spec fn Group.shows_any_landing(self, readings: [Reading]) -> Bool {
  require readings.size == @rig.hoists.size

  any i in 0..readings.size { @shows_landing(readings, i) }
}

spec fn Group.must_creep(self, readings: [Reading]) -> Bool {
  require readings.size == @rig.hoists.size

  @is_set_down or any i in 0..readings.size { @is_unusual(readings, i) }
}
