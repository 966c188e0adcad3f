// Laws about several calls. This file is only here for its proofs, and users can't import it.

import ./hoists { Group, Move, Order, Reading }

pub type Event = tick(List<Reading>) | start(Move) | stop

// Once a move has ended, no brake is released and no motor runs, whatever happens next, unless a
// command quotes a later ticket than that move did.
pub fn stays_stopped(
  edit group: Group,
  first: Move,
  events: [Event],
  edit orders: [Order],
) -> Bool {
  claim result

  group.start(first) catch _ { return true }
  var has_ended = false
  for event in events {
    invariant group.first_unspent() > first.ticket
    invariant not has_ended or not group.is_under_way()

    match event {
      :start(move) if move.ticket > first.ticket => return true
      :start(move) => group.start(move) catch _ {}
      :stop => group.stop()
      :tick(readings) => {
        report = group.tick(readings, edit orders)
        if report.phase is :stopping | :holding(_) | :parked { has_ended = true }
        if has_ended and orders.any(order => order.release_brake or order.motor is :run(_)) {
          return false
        }
      }
    }
  }

  true
}
