// Where each hoist rests between moves, and whether one has slipped from there.

part of group

// Whether the resting heights apply. They don't until they've been measured, or from a release
// until the group next parks or begins holding.
type Rest = unmeasured | resting | released

fn Group.come_to_rest(edit self, readings: [Reading]) {
  require readings.size == @rig.hoists.size
  proved require not @is_released()

  claim identical(self, Group { ..old self, rest: :resting, resting_heights: @resting_heights })
  claim @rests_at(readings)

  @rest = :resting
  for index, hoist in @rig.hoists {
    @resting_heights[index] = hoist.height_at(readings[index].count)
  }
}

// The crew raises a slack chain by hand, so its hoist rests wherever they bring it up to.
fn Group.take_up_slack(edit self, readings: [Reading]) {
  require readings.size == @rig.hoists.size
  proved require @rest is :resting

  claim identical(self, Group { ..old self, resting_heights: @resting_heights })
  claim every i, height in @resting_heights { height == (old self).resting_height(readings, i) }

  for index, hoist in @rig.hoists {
    if readings[index].load < hoist.min_load {
      @resting_heights[index] = max(@resting_heights[index], hoist.height_at(readings[index].count))
    }
  }
}

// Returns the first hoist that's beyond the margin from its resting height, unless the motors have
// already caught the frame.
fn Group.slipped_hoist(self, readings: [Reading]) -> Size? {
  require readings.size == @rig.hoists.size

  // This tick's slack has been taken up.
  proved require every i, height in @resting_heights { height == @resting_height(readings, i) }

  claim match result {
    some(hoist) => @shows_first_slip(readings, hoist)
    none => not @shows_any_slip(readings)
  }

  if @rest is not :resting or @lock.is_for_a_slip() { return none }
  for index, hoist in @rig.hoists {
    distance = hoist.height_at(readings[index].count) - @resting_heights[index]
    if distance.abs() > margin(@rig) { return index }
  }

  none
}

// How far a hoist that has stopped may be from where it belongs.
fn margin(rig: Rig) -> Distance { rig.max_height_difference / 2 }
