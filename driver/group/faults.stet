// The faults that end a move at once, with no wait.

part of group

// Of several faults on one tick, this order decides which is the cause.
fn Group.find_fault(edit self, readings: [Reading], survey: Survey) -> Cause? {
  require readings.size == @rig.hoists.size
  proved require survey.describes(@rig, readings)
  proved require @extends_streaks(self, readings)  // This tick's loads have been noted.

  if (survey.hazard else @sequence_fault(readings)) is some(fault) { return fault }
  if @phase is :releasing | :moving {
    @watch_hoists(readings, survey)
  } else {
    @shift_from_known_loads(readings)
  }
}

// Returns the first brake or motor that has undone a step that it had finished.
fn Group.sequence_fault(self, readings: [Reading]) -> Cause? {
  match @phase {
    :starting | :proving => :brake_not_closed(try unclosed_brake(readings))
    :releasing => :torque_not_proved(try readings.find_where(reading => {
      reading.brake is :closed and not pulls(reading, kept_percent, reading.load)
    }))
    :moving => :brake_not_open(try unopened_brake(readings))
    :parked | :stopping | :holding(_) => none
  }
}

// Returns the first hoist's fault, of those that are watched for while the motors carry the frame.
fn Group.watch_hoists(edit self, readings: [Reading], survey: Survey) -> Cause? {
  require readings.size == @rig.hoists.size
  proved require @is_released() and survey.describes(@rig, readings)
  proved require @extends_streaks(self, readings)  // This tick's loads have been noted.

  claim have_same_loads(@watches, old @watches)
  claim result is none | some(:load_shifted(_) | :torque_lost(_) | :stalled(_) | :off_course(_))
  claim match result {
    some(fault) => (old self).bears_out(fault, readings, @pacer.rise())
    none => every i in 0..readings.size {
      not (old self).shows_fault_in_motion(readings, i, @pacer.rise())
    }
  }

  claim every i, watch in @watches {
    is_followed =
      watch.follows_from((old @watches)[i], @rig, readings[i].count) and watch.ordered == 0
    match result {
      some(:stalled(_)) => watch.told_nm(@rig) == 0
      some(_) => is_followed or watch == (old @watches)[i]
      none => is_followed
    }
  }

  for index, reading in readings {
    if @has_shifted_since_release(index, reading) or @has_shifted_from_known(index, reading) {
      return :load_shifted(index)
    }

    if @watches[index].has_lost_torque(reading) { return :torque_lost(index) }
    if not @watches[index].follow(@rig, reading.count) {
      // Once a jam is cleared, the hoists need some travel to show it.
      for edit watch in @watches { watch.forget_travel() }
      return :stalled(index)
    }
  }

  // A frame that sinks or runs away as a whole is still level, so the hazards wouldn't show it.
  :off_course(try survey.hoist_beyond(@rig.max_height_difference, @pacer.position()))
}

fn Group.lost_torque(self, readings: [Reading]) -> Cause? {
  require readings.size == @rig.hoists.size

  claim match result {
    some(fault) =>
      fault is :torque_lost(i) and i < readings.size and @shows_lost_torque(readings, i)
    none => every i in 0..readings.size { not @shows_lost_torque(readings, i) }
  }

  for index, reading in readings {
    if @watches[index].has_lost_torque(reading) { return :torque_lost(index) }
  }

  none
}
