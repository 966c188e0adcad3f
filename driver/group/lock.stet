// The lock that a stall or a slip sets, and the clear that lifts it.

part of group

type Lock =
  | unlocked
  // This hoist has stalled. The group stops and parks as usual, so a brake that opens later can
  // replace the stall as the cause.
  | stall(Size)
  // The group is holding for a hoist that has slipped, and stays as it is until a clear.
  | slip
  // The same, but this hoist had stalled before that, which takes a clear of its own.
  | slip_after_stall(Size)

fn Lock.is_for_a_slip(self) -> Bool { self is :slip | :slip_after_stall(_) }

// A dead counter looks like a jam, and each new try would run its hoist further unseen.
fn Group.lock_for_stall(edit self, hoist: Size) {
  proved require @phase is :stopping and @cause == :stalled(hoist)

  @lock = :stall(hoist)
  @is_locked = true
}

fn Group.lock_for_slip(edit self, hoist: Size) {
  proved require not @lock.is_for_a_slip()

  @enter(:holding(hoist))
  @cause = :slipped(hoist)
  @lock = if @lock is :stall(stalled) { :slip_after_stall(stalled) } else { :slip }
  @is_locked = true
}

fn Group.can_be_cleared(self, readings: [Reading]) -> Bool {
  @is_locked and @phase is :parked | :holding(_) and unclosed_brake(readings) is none
}

// Parks the group, which then rests as it hangs. The rigger has only looked at what the report
// shows, so a stall that it doesn't show keeps the group locked, and is shown next.
fn Group.clear_shown_fault(edit self, readings: [Reading]) {
  require readings.size == @rig.hoists.size

  if @lock is :stall(hoist) | :slip_after_stall(hoist) and @cause != :stalled(hoist) {
    @lock = :stall(hoist)
    @cause = :stalled(hoist)
  } else {
    @lock = :unlocked
    @is_locked = false
  }

  @park()
  @come_to_rest(readings)
}
