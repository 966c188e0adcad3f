// What one tick may do to a group. This is only used by claims, and is never compiled.

part of group

pub spec fn Group.is_under_way(self) -> Bool {
  @phase is :starting | :proving | :releasing | :moving
}

pub spec fn Group.is_released(self) -> Bool { @phase is :releasing | :moving }

pub spec fn Group.follows_from(self, before: Group, readings: [Reading]) -> Bool {
  require readings.size == before.rig.hoists.size

  identical(@rig, before.rig)
    and @pacer.target == before.pacer.target
    and @pacer.cruise_speed == before.pacer.cruise_speed
    and @pacer.is_eased == before.pacer.is_eased
    and @releases_on_proof(before, readings)
    and @minds_the_brakes(readings)
    and @takes_each_step(before, readings)
    and @keeps_time(before)
    and @tracks_headway(before, readings)
    and @stops_when_it_must(before, readings)
    and @stops_for_a_reason(before, readings)
    and @keeps_the_cause(before, readings)
    and @keeps_the_lock(before, readings)
    and @keeps_its_rest(before, readings)
    and @keeps_its_loads(before, readings)
    and @minds_the_ticket(before, readings)
}

spec fn Group.releases_on_proof(self, before: Group, readings: [Reading]) -> Bool {
  require readings.size == @watches.size == before.watches.size

  every i, reading in readings {
    if @is_released() and not before.is_released() {
      @watches[i].trusted_load == before.greater_load(readings, i)
        and @watches[i].load_at_release == reading.load
        and before.is_proved(readings, i)
    } else {
      @watches[i].has_loads_of(before.watches[i]) and not (@is_released() and has_faded(reading))
    }
  }
}

spec fn have_same_loads(a: [Watch], b: [Watch]) -> Bool {
  a.size == b.size and every i, watch in a { watch.has_loads_of(b[i]) }
}

spec fn Group.minds_the_brakes(self, readings: [Reading]) -> Bool {
  match @phase {
    :parked | :starting | :proving => are_all_closed(readings)
    :moving => are_all_open(readings)
    :holding(i) => @has_caught_a_slip() or (i < readings.size and readings[i].brake is not :closed)
    :releasing | :stopping => true
  }
}

// No step is skipped, and each is taken on the first tick whose readings allow it. A move's only
// other ways out are a slip and a stop, which needs a reason.
spec fn Group.takes_each_step(self, before: Group, readings: [Reading]) -> Bool {
  require readings.size == before.rig.hoists.size

  if before.shows_any_slip(readings) { return @phase is :holding(i) and @cause == :slipped(i) }
  if before.has_caught_a_slip() and not before.is_cleared(readings) {
    return @phase == before.phase
  }

  if before.is_under_way() and @phase is :stopping { return true }
  are_idle = every reading in readings { shows_idle(reading) }
  are_proved = every i in 0..readings.size { before.is_proved(readings, i) }
  match before.phase {
    :parked => @phase == if are_all_closed(readings) { :parked } else { :stopping }
    :starting => @phase == if are_idle { :proving } else { :starting }
    :proving => @phase == if are_proved { :releasing } else { :proving }
    :releasing => @phase == if are_all_open(readings) { :moving } else { :releasing }
    :moving => @phase is :moving and not before.has_arrived(readings)
    :stopping if not before.is_late() => @phase is :stopping
    :stopping | :holding(_) => if are_all_closed(readings) {
      @phase is :parked
    } else {
      @phase is :holding(_)
    }
  }
}

spec fn Group.has_arrived(self, readings: [Reading]) -> Bool {
  require readings.size == @rig.hoists.size

  @phase is :moving
    and not @pacer.is_eased
    and @pacer.direction() == 0
    and every i in 0..readings.size {
      (height_of(@rig, readings, i) - @pacer.target).abs() <= @rig.tolerance
    }
}

// Each phase gets the rig's own time, and doesn't outlast it.
spec fn Group.keeps_time(self, before: Group) -> Bool {
  if @phase != before.phase { return @time_left_ms == time_allowed(@rig, @phase) }
  @phase is :parked | :moving | :holding(_)
    or 0 < @time_left_ms == before.time_left_ms - @rig.tick_ms
}

spec fn time_allowed(rig: Rig, phase: Phase) -> Int {
  match phase {
    :starting | :proving => rig.torque_ms
    :releasing => rig.brake_open_ms
    :stopping => rig.brake_close_ms
    :parked | :moving | :holding(_) => 0
  }
}

// Whether the phase's time runs out on the next tick.
spec fn Group.is_late(self) -> Bool { @time_left_ms <= @rig.tick_ms }

// Travel that a counter hasn't shown is remembered from move to move, until a stall is reported.
spec fn Group.tracks_headway(self, before: Group, readings: [Reading]) -> Bool {
  require readings.size == @watches.size == before.watches.size

  every i, watch in @watches {
    earlier = before.watches[i]
    is_followed = watch.follows_from(earlier, @rig, readings[i].count)
      and (@phase is :moving or watch.ordered == 0)
    if not before.is_released() {
      if @is_released() { watch.begins_from(earlier, readings[i]) } else { watch == earlier }
    } else if @is_released() {
      is_followed
    } else if @cause is some(:stalled(_)) {
      watch.told_nm(@rig) == 0
    } else {
      is_followed or watch == earlier
    }
  }
}

spec fn Group.stops_when_it_must(self, before: Group, readings: [Reading]) -> Bool {
  require readings.size == before.rig.hoists.size

  must_stop = before.is_stop_requested
    or before.has_eased_out()
    or before.shows_fault(readings, @pacer.rise())
    or before.shows_any_landing(readings)
  not @is_stop_requested and not (@is_under_way() and must_stop)
}

spec fn Group.has_eased_out(self) -> Bool { @phase is :moving and @pacer.is_eased_out(@rig) }

// Whether these readings show a fault that ends a move at once, with no wait.
spec fn Group.shows_fault(self, readings: [Reading], rise: Int) -> Bool {
  require readings.size == @rig.hoists.size

  not is_safe(@rig, readings)
    or (any i in 0..readings.size { @shows_fault_in_motion(readings, i, rise) })
    or match @phase {
      :starting | :proving => not are_all_closed(readings)
      :releasing => any reading in readings { has_faded(reading) }
      :moving => not are_all_open(readings)
      :parked | :stopping | :holding(_) => false
    }
}

spec fn Group.shows_fault_in_motion(self, readings: [Reading], i: Int, rise: Int) -> Bool {
  require 0 <= i < readings.size, readings.size == @rig.hoists.size

  @shows_shift(readings, i, rise)
    or (@is_released() and @shows_lost_torque(readings, i))
    or @shows_stall(readings, i)
    or @is_off_course(readings, i)
}

spec fn Group.shows_lost_torque(self, readings: [Reading], i: Int) -> Bool {
  require 0 <= i < readings.size, readings.size == @rig.hoists.size

  has_let_go(readings[i], @watches[i].trusted_load)
}

spec fn Group.shows_stall(self, readings: [Reading], i: Int) -> Bool {
  require 0 <= i < readings.size, readings.size == @rig.hoists.size

  @is_released() and @watches[i].shows_stall(@rig, readings[i].count)
}

spec fn Group.is_off_course(self, readings: [Reading], i: Int) -> Bool {
  require 0 <= i < readings.size, readings.size == @rig.hoists.size

  @is_released()
    and (height_of(@rig, readings, i) - @pacer.position()).abs() > @rig.max_height_difference
}

// A stall or a slip locks the group, and only a clear unlocks it, unless another fault has replaced
// a stall. A clear that can't act isn't remembered.
spec fn Group.keeps_the_lock(self, before: Group, readings: [Reading]) -> Bool {
  require readings.size == before.rig.hoists.size

  is_lifted = before.is_cleared(readings) and not before.hides_a_stall()
  has_stalled = before.is_under_way() and @phase is :stopping and @cause is some(:stalled(_))
  not @is_clear_requested
    and @is_locked
      == (has_stalled or before.shows_any_slip(readings) or (before.is_locked and not is_lifted))
    and @locking_stall()
      == if has_stalled { @cause } else if is_lifted { none } else { before.locking_stall() }
}

// Whether a clear acts on the tick of these readings.
spec fn Group.is_cleared(self, readings: [Reading]) -> Bool {
  require readings.size == @rig.hoists.size

  @is_clear_requested
    and @is_locked
    and @phase is :parked | :holding(_)
    and are_all_closed(readings)
    and not @shows_any_slip(readings)
}

pub spec fn Group.locking_stall(self) -> Cause? {
  if @lock is :stall(i) | :slip_after_stall(i) { :stalled(i) } else { none }
}

spec fn Group.hides_a_stall(self) -> Bool {
  @locking_stall() is not none and @cause != @locking_stall()
}

// The resting heights are taken on a new group's first tick, when it first parks or holds after a
// release, and when a lock is cleared. They apply until the next release, and until then only a
// slack hoist's can change.
spec fn Group.keeps_its_rest(self, before: Group, readings: [Reading]) -> Bool {
  require readings.size == @rig.hoists.size == before.rig.hoists.size

  if @is_released() { return true }
  if before.rest is :unmeasured
      or (before.rest is :released and @phase is :parked | :holding(_))
      or before.is_cleared(readings) {
    @rests_at(readings)
  } else {
    @rest == before.rest
      and every i, height in @resting_heights { height == before.resting_height(readings, i) }
  }
}

// A hoist's resting height on the tick of these readings, which raise it if they show the hoist
// slack and above it.
spec fn Group.resting_height(self, readings: [Reading], i: Int) -> Int {
  require 0 <= i < readings.size, readings.size == @rig.hoists.size

  height = height_of(@rig, readings, i)
  is_raised = readings[i].load < @rig.hoists[i].min_load and height > @resting_heights[i]
  if @rest is :resting and is_raised { height } else { @resting_heights[i] }
}

pub spec fn Group.rests_at(self, readings: [Reading]) -> Bool {
  @rest is :resting
    and readings.size == @rig.hoists.size
    and every i in 0..readings.size { @resting_heights[i] == height_of(@rig, readings, i) }
}

pub spec fn Group.is_locked_by_a_slip(self) -> Bool { @is_locked and @cause is some(:slipped(_)) }
spec fn Group.has_caught_a_slip(self) -> Bool { @is_locked_by_a_slip() and @phase is :holding(_) }

pub spec fn Group.shows_any_slip(self, readings: [Reading]) -> Bool {
  require readings.size == @rig.hoists.size

  any i in 0..readings.size { @shows_slip(readings, i) }
}

spec fn Group.shows_first_slip(self, readings: [Reading], i: Size) -> Bool {
  require readings.size == @rig.hoists.size

  i < readings.size
    and @shows_slip(readings, i)
    and every j in 0..i { not @shows_slip(readings, j) }
}

spec fn Group.shows_slip(self, readings: [Reading], i: Int) -> Bool {
  require 0 <= i < readings.size, readings.size == @rig.hoists.size

  @rest is :resting
    and not @has_caught_a_slip()
    and is_beyond_margin(@rig, height_of(@rig, readings, i), @resting_height(readings, i))
}

// A tick never starts a move, and never gives out a ticket that has been spent. A parked group's
// ticket stays good until something stops it, its lock is cleared or a hazard comes or goes.
spec fn Group.minds_the_ticket(self, before: Group, readings: [Reading]) -> Bool {
  require readings.size == @rig.hoists.size == before.rig.hoists.size

  is_canceled = before.phase is :parked
    and (before.is_stop_requested
      or @phase is not :parked
      or before.is_cleared(readings)
      or @had_hazard != before.had_hazard)
  @had_hazard != is_safe(@rig, readings)
    and (before.is_under_way() or not @is_under_way())
    and @first_unspent() == before.first_unspent() + if is_canceled { 1 } else { 0 }
}

// No ticket below this one can start a move.
pub spec fn Group.first_unspent(self) -> Int {
  if @phase is :parked { @latest_ticket } else { @latest_ticket + 1 }
}
