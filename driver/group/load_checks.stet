// What a move makes of the loads: a shift, relief, and the landing that ends a set-down.

part of group

fn Group.note_loads(edit self, readings: [Reading]) {
  require readings.size == @rig.hoists.size

  claim identical(self, Group { ..old self, streaks: @streaks })
  claim @extends_streaks(old self, readings)

  for index, known in @known_loads {
    @streaks[index].note(@rig.hoists[index], known, readings[index])
  }
}

fn Group.shift_before_release(self, readings: [Reading]) -> Size? {
  require readings.size == @rig.hoists.size

  for index, reading in readings {
    if @has_load_shifted(index, reading, change: 0) { return index }
  }

  none
}

// `change` is how much the load has risen since the release.
fn Group.has_load_shifted(self, index: Size, reading: Reading, change: Int) -> Bool {
  require index < @rig.hoists.size

  limit = @rig.hoists[index].max_load_shift
  known = @known_loads.get(index) else return change.abs() > limit
  excess = Int(reading.load) - known
  if @is_set_down and -excess > limit { return false }

  // A hoist that's in relief may stay heavy or light, as long as it doesn't get much worse.
  if @pacer.target < @pacer.start and @streaks[index].is_above { return change > limit }
  if @pacer.target > @pacer.start and @streaks[index].is_below { return -change > limit }
  excess.abs() > limit
}

// Returns the first hoist that ends a set-down. Its chain is still taut, so the frame can lift
// again.
fn Group.landed_hoist(self, readings: [Reading]) -> Size? {
  require readings.size == @rig.hoists.size

  claim match result {
    some(hoist) => @bears_out(:set_down(hoist), readings, @pacer.rise())
    none => not @shows_any_landing(readings)
  }

  if not @is_set_down { return none }
  for index, known in @known_loads {
    hoist = @rig.hoists[index]
    load = Int(readings[index].load)
    if known - load > hoist.max_load_shift and load <= 2 * hoist.min_load { return index }
  }

  none
}
