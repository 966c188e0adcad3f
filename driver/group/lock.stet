// The lock that a stall or a slip sets, and the clear that lifts it.

part of group

fn Group.is_holding_a_slip(self) -> Bool {
  @phase is :holding(_) and @cause is some(:slipped(_)) and @is_locked
}

fn Group.can_be_cleared(self, readings: [Reading]) -> Bool {
  @is_locked and @phase is :parked | :holding(_) and unclosed_brake(readings) is none
}

// Parks the group, which then rests as it hangs. The rigger has only looked at what the report
// shows, so a stall that it doesn't show keeps the group locked, and is shown next.
fn Group.clear_shown_fault(edit self, readings: [Reading]) {
  require readings.size == @rig.hoists.size

  if @stalled_hoist is some(hoist) and @cause != :stalled(hoist) {
    @cause = :stalled(hoist)
  } else {
    @stalled_hoist = none
    @is_locked = false
  }

  @park()
  @come_to_rest(readings)
}
