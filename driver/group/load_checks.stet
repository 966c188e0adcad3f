// What a move makes of the loads: a shift, relief, and the landing that ends a set-down.

part of group

fn Group.note_loads(edit self, readings: [Reading]) {
  require readings.size == @rig.hoists.size

  claim identical(self, Group { ..old self, streaks: @streaks })
  claim @extends_streaks(old self, readings)

  for index, known in @known_loads {
    @streaks[index].note(@rig.hoists[index], known, readings[index])
  }
}

// Returns the first hoist whose load has shifted from its known one.
fn Group.shift_from_known_loads(self, readings: [Reading]) -> Cause? {
  require readings.size == @rig.hoists.size
  proved require not @is_released()
  proved require @extends_streaks(self, readings)  // This tick's loads have been noted.

  claim match result {
    some(fault) =>
      fault is :load_shifted(i) and i < readings.size and @shows_shift(readings, i, @pacer.rise())
    none => every i in 0..readings.size { not @shows_shift(readings, i, @pacer.rise()) }
  }

  for index in 0..@known_loads.size {
    if @has_shifted_from_known(index, readings[index]) { return :load_shifted(index) }
  }

  none
}

// A hoist may only be heavy in relief, and light in relief or in a set-down.
fn Group.has_shifted_from_known(self, index: Size, reading: Reading) -> Bool {
  require index < @rig.hoists.size

  match @weight_of(index, reading) {
    :usual => false
    :heavy => not @is_in_heavy_relief(index)
    :light => not (@is_in_light_relief(index) or @is_set_down)
  }
}

// A hoist with no known load is held to what it showed at the release. So is one in relief, which
// may stay heavy or light as long as it doesn't get much worse.
fn Group.has_shifted_since_release(self, index: Size, reading: Reading) -> Bool {
  require index < @rig.hoists.size

  match weigh(@rig.hoists[index], reading, against: @watches[index].load_at_release) {
    :usual => false
    _ if @known_loads.is_empty() => true
    :heavy => @is_in_heavy_relief(index)
    :light => @is_in_light_relief(index) and not @is_landing(index, reading)
  }
}

fn Group.weight_of(self, index: Size, reading: Reading) -> Weight {
  require index < @rig.hoists.size

  known = @known_loads.get(index) else return :usual
  weigh(@rig.hoists[index], reading, against: i32(known))
}

fn Group.is_in_heavy_relief(self, index: Size) -> Bool {
  require index < @rig.hoists.size

  @pacer.target < @pacer.start and @streaks[index].is_above
}

fn Group.is_in_light_relief(self, index: Size) -> Bool {
  require index < @rig.hoists.size

  @pacer.target > @pacer.start and @streaks[index].is_below
}

// Whether the floor is taking this hoist's load in a set-down.
fn Group.is_landing(self, index: Size, reading: Reading) -> Bool {
  require index < @rig.hoists.size

  @is_set_down and @weight_of(index, reading) is :light
}

// Returns the first hoist that ends a set-down. Its chain is still taut, so the frame can lift
// again.
fn Group.landed_hoist(self, readings: [Reading]) -> Size? {
  require readings.size == @rig.hoists.size

  claim match result {
    some(hoist) => @bears_out(:set_down(hoist), readings, @pacer.rise())
    none => not @shows_any_landing(readings)
  }

  if not @is_set_down { return none }
  for index, reading in readings {
    is_nearly_slack = reading.load <= 2 * @rig.hoists[index].min_load
    if is_nearly_slack and @is_landing(index, reading) { return index }
  }

  none
}
