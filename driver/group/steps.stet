// The steps of a move, from proving the motors to arriving.

part of group

// Shares of a hoist's load. A motor is asked for more than it has to show, and has to show more
// than it then has to keep, so that a noisy sensor doesn't sit on a threshold.
const asked_percent = 120
const proof_percent = 110
const kept_percent = 100

// A motor that's off has to show less than this. It's far below the proof, so that a swinging load
// can't make one stuck reading pass for both.
const off_percent = 50

fn Group.continue_move(edit self, readings: [Reading], survey: Survey) {
  require readings.size == @rig.hoists.size
  proved require @is_under_way()

  unfinished = @unfinished_step(readings)
  if unfinished is some(fault) and @time_left_ms == 0 {
    @stop_for(fault)
  } else if @landed_hoist(readings) is some(hoist) {
    @stop_for(:set_down(hoist))
  } else if unfinished is none {
    @take_next_step(readings, survey)
  }
}

// Returns the motor or brake that this phase is waiting for, as the fault that it is if it's late.
fn Group.unfinished_step(self, readings: [Reading]) -> Cause? {
  match @phase {
    :starting => :torque_while_off(try readings.find_where(reading => {
      pulls(reading, off_percent, reading.load)
    }))
    :proving => :torque_not_proved(try @unproved_motor(readings))
    :releasing => :brake_not_open(try unopened_brake(readings))
    :parked | :moving | :stopping | :holding(_) => none
  }
}

fn Group.take_next_step(edit self, readings: [Reading], survey: Survey) {
  require readings.size == @rig.hoists.size

  match @phase {
    :starting => @enter(:proving)
    :proving => {
      @begin_watches(readings)
      @rest = :released
      @enter(:releasing)
    }
    :releasing => @enter(:moving)
    :moving => if @pacer.has_arrived()
        and not @pacer.is_eased
        and survey.hoist_beyond(@rig.tolerance, @pacer.target) is none {
      @stop_for(:arrived)
    }
    :parked | :stopping | :holding(_) => {}
  }
}

fn Group.begin_watches(edit self, readings: [Reading]) {
  require readings.size == @rig.hoists.size

  claim identical(self, Group { ..old self, watches: @watches })
  claim every i, watch in @watches {
    watch.begins_from((old @watches)[i], readings[i])
      and watch.trusted_load == @greater_load(readings, i)
  }

  for index, reading in readings {
    @watches[index].begin_move(reading, @load_to_prove(index, reading))
  }
}

fn Group.unproved_motor(self, readings: [Reading]) -> Size? {
  claim match result {
    some(i) => i < readings.size and not @pulls_both_loads(readings, i)
    none => every i in 0..readings.size { @pulls_both_loads(readings, i) }
  }

  for index, reading in readings {
    if not pulls(reading, proof_percent, @load_to_prove(index, reading)) { return index }
  }

  none
}

// A frame that stands on the floor shows less than its motors are about to carry.
fn Group.load_to_prove(self, index: Size, reading: Reading) -> Force {
  if @known_loads.get(index) is some(known) { max(reading.load, i32(known)) } else { reading.load }
}

fn Group.enter(edit self, phase: Phase) {
  proved require not @lock.is_for_a_slip()
  proved require not @is_locked or phase is :parked | :stopping | :holding(_)
  proved require @rest is :released or phase is not :releasing | :moving
  proved require not (@pacer.is_eased and phase is :starting | :proving | :releasing)

  @phase = phase
  @time_left_ms = match phase {
    :starting | :proving => @rig.torque_ms
    :releasing => @rig.brake_open_ms
    :stopping => @rig.brake_close_ms
    :parked | :moving | :holding(_) => 0
  }
}

fn pulls(reading: Reading, percent: u8, load: Force) -> Bool {
  Int(reading.torque) * 100 >= Int(load) * percent
}

fn unclosed_brake(readings: [Reading]) -> Size? {
  readings.find_where(reading => reading.brake is not :closed)
}

fn unopened_brake(readings: [Reading]) -> Size? {
  readings.find_where(reading => reading.brake is not :open)
}
