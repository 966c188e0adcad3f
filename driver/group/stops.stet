// How a move ends: the motors hold the frame until the brakes have closed, and the group parks.

part of group

fn Group.stop_for(edit self, cause: Cause) {
  proved require @is_under_way() or (@phase is :parked and cause is :brake_not_closed(_))

  @enter(:stopping)
  @cause = cause
  if cause is :stalled(hoist) { @lock_for_stall(hoist) }
}

fn Group.continue_stop(edit self, readings: [Reading], survey: Survey) {
  require readings.size == @rig.hoists.size
  proved require not @lock.is_for_a_slip()

  if (survey.hazard else @lost_torque(readings)) is some(fault) { @note_fault(fault) }

  // The brakes get all of their time even if they read closed, since one that was only just told to
  // release may yet open before it closes again.
  if @time_left_ms == 0 {
    if unclosed_brake(readings) is some(hoist) {
      @note_fault(:brake_not_closed(hoist))
      @enter(:holding(hoist))
    } else {
      @park()
    }
  }

  // This comes last, since any other fault on this tick may be the reason for it.
  if @cause == :arrived and survey.hoist_beyond(margin(@rig), @pacer.target) is some(hoist) {
    @cause = :off_course(hoist)
  }
}

// A fault during an ordinary stop becomes its cause. After another fault, it's likely an effect.
fn Group.note_fault(edit self, fault: Cause) {
  if @cause is some(cause) and cause.is_fault() { return }
  @cause = fault
}

fn Group.park(edit self) {
  proved require not @lock.is_for_a_slip()

  @cancel_ticket()
  @enter(:parked)
}
