// What one tick may report. This is only used by claims, and is never compiled.

part of group

// A move only ends for a true cause, and a fault is never passed off as an ordinary stop.
spec fn Group.stops_for_a_reason(self, before: Group, readings: [Reading]) -> Bool {
  require readings.size == before.rig.hoists.size

  if @is_under_way() or not before.is_under_way() { return true }
  cause = @cause else return false
  before.bears_out(cause, readings, @pacer.rise())
    and (is_safe(before.rig, readings)
      or shows_hazard(before.rig, readings, cause)
      or cause is :slipped(_))
    and not (is_ordinary(cause) and before.shows_fault(readings, @pacer.rise()))
    and not (cause is :set_down(_) and (before.is_stop_requested or before.is_overdue(readings)))
    and not (cause is :arrived and (before.is_stop_requested or before.shows_any_landing(readings)))
}

spec fn is_ordinary(cause: Cause) -> Bool { cause is :arrived | :requested | :set_down(_) }

// Whether the wait for a motor or a brake runs out on this tick.
spec fn Group.is_overdue(self, readings: [Reading]) -> Bool {
  @is_late() and match @phase {
    :starting => any reading in readings { not shows_idle(reading) }
    :proving => any i in 0..readings.size { not @is_proved(readings, i) }
    :releasing => not are_all_open(readings)
    :parked | :moving | :stopping | :holding(_) => false
  }
}

// On every other tick the cause stays, unless there's a new fault and no earlier one to explain it.
// A slip replaces any cause, and a clear brings back a stall that another fault replaced.
spec fn Group.keeps_the_cause(self, before: Group, readings: [Reading]) -> Bool {
  require readings.size == before.rig.hoists.size

  if before.shows_any_slip(readings) {
    return @cause is some(:slipped(i)) and before.shows_first_slip(readings, i)
  }

  if before.is_cleared(readings) and before.hides_a_stall() {
    return @cause == before.locking_stall()
  }

  is_kept = @cause == before.cause
  blames_a_brake =
    @cause is some(:brake_not_closed(i)) and i < readings.size and readings[i].brake is not :closed
  match before.phase {
    :parked => if @phase is :parked { is_kept } else { blames_a_brake }
    :starting | :proving | :releasing | :moving => is_kept or not @is_under_way()
    :stopping | :holding(_) => if before.cause is some(cause) and not is_ordinary(cause) {
      is_kept
    } else if not is_safe(before.rig, readings) {
      @cause is some(hazard) and shows_hazard(before.rig, readings, hazard)
    } else if any i in 0..readings.size { before.shows_lost_torque(readings, i) } {
      @cause is some(:torque_lost(i))
        and i < readings.size
        and before.shows_lost_torque(readings, i)
    } else if @phase is :holding(_) {
      blames_a_brake
    } else if before.cause == :arrived
        and any i in 0..readings.size { before.misses_target(readings, i) } {
      @cause is some(:off_course(i)) and i < readings.size and before.misses_target(readings, i)
    } else {
      is_kept
    }
  }
}

spec fn Group.misses_target(self, readings: [Reading], i: Int) -> Bool {
  require 0 <= i < readings.size, readings.size == @rig.hoists.size

  is_beyond_margin(@rig, height_of(@rig, readings, i), @pacer.target)
}

// Whether these readings bear out a cause for ending the move.
pub spec fn Group.bears_out(self, cause: Cause, readings: [Reading], rise: Int) -> Bool {
  require readings.size == @rig.hoists.size

  size = readings.size
  is_late = @is_late()
  match cause {
    :arrived => @has_arrived(readings)
    :requested => @is_stop_requested or @has_eased_out()
    :slack_chain(_) | :overload(_) | :out_of_level(_) => shows_hazard(@rig, readings, cause)
    :load_shifted(i) => i < size and @shows_shift(readings, i, rise)
    :stalled(i) => i < size and @shows_stall(readings, i)
    :off_course(i) => i < size and @is_off_course(readings, i)
    :torque_while_off(i) =>
      i < size and @phase is :starting and is_late and not shows_idle(readings[i])
    :torque_not_proved(i) if @phase is :releasing => i < size and has_faded(readings[i])
    :torque_not_proved(i) =>
      i < size and @phase is :proving and is_late and not @is_proved(readings, i)
    :torque_lost(i) => i < size and @shows_lost_torque(readings, i)
    :brake_not_open(i) => i < size
      and readings[i].brake is not :open
      and @is_released()
      and (is_late or @phase is :moving)
    :brake_not_closed(i) => i < size and readings[i].brake is not :closed and not @is_released()
    :slipped(i) => @shows_first_slip(readings, i)
    :set_down(i) => i < size
      and @shows_landing(readings, i)
      and every j in 0..i { not @shows_landing(readings, j) }
  }
}

spec fn Group.reports(self, report: Report, before: Pacer, readings: [Reading]) -> Bool {
  require readings.size == @rig.hoists.size

  report.phase == @phase
    and report.cause == @cause
    and report.is_locked == @is_locked
    and @names_unusual_load(report.unusual_load, readings)
    and spans(@rig, readings, report.lowest, report.highest)
    and 0 <= report.percent <= 100
    and (report.percent == 100) == (@cause == :arrived)
    and (report.percent == 100 or @pacer.is_progress(report.percent, report.lowest, report.highest))
    and (match report.hazard {
      some(hazard) => shows_hazard(@rig, readings, hazard)
      none => is_safe(@rig, readings)
    })
    and match report.slowed_by {
      some(i) => @phase is :moving
        and i < readings.size
        and not before.may_go_on(height_of(@rig, readings, i), @rig)
        and height_of(@rig, readings, i)
          == if before.direction() > 0 { report.lowest } else { report.highest }
      none => @phase is not :moving or before.direction() == 0 or every i in 0..readings.size {
        before.lead_over(height_of(@rig, readings, i)) <= @rig.max_height_difference / 4 + 1
      }
    }
}
