// Laws about several calls. This file is only here for its proofs, and users can't import it.

import ./hoists { Group, Move, Order, Reading }

pub type Event = tick(List<Reading>) | start(Move) | stop

// Once a move has ended, no brake is released and no motor runs, whatever happens next, unless a
// command quotes a later ticket than that move did.
pub fn stays_stopped(
  edit group: Group,
  first: Move,
  events: [Event],
  edit orders: [Order],
) -> Bool {
  claim result

  group.start(first) catch _ { return true }
  var has_ended = false
  for event in events {
    invariant group.first_unspent() > first.ticket
    invariant not has_ended or not group.is_under_way()

    match event {
      :start(move) if move.ticket > first.ticket => return true
      :start(move) => group.start(move) catch _ {}
      :stop => group.stop()
      :tick(readings) => {
        report = group.tick(readings, edit orders)
        if report.phase is :stopping | :holding(_) | :parked { has_ended = true }
        if has_ended and orders.any(order => order.release_brake or order.motor is :run(_)) {
          return false
        }
      }
    }
  }

  true
}

// Once the brakes have been told to release, no motor is off until they've been told to close for
// all of brake_close_ms, whatever their switches say.
pub fn outlasts_the_brakes(edit group: Group, events: [Event], edit orders: [Order]) -> Bool {
  claim result

  var may_be_open_ms = 0
  for event in events {
    invariant may_be_open_ms <= group.powered_for_ms()

    match event {
      :start(move) => group.start(move) catch _ {}
      :stop => group.stop()
      :tick(readings) => {
        _ = group.tick(readings, edit orders)

        // An order stands until the next tick.
        may_be_open_ms = if orders.any(order => order.release_brake) {
          group.rig.tick_ms + group.rig.brake_close_ms
        } else {
          max(may_be_open_ms - group.rig.tick_ms, 0)
        }

        if may_be_open_ms > 0 and orders.any(order => order.motor is :off) { return false }
      }
    }
  }

  true
}
