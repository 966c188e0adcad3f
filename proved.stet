// Laws about several calls. This file is only here for its proofs, and users can't import it.

import ./driver/rules { height_of, is_beyond_margin }
import ./hoists { Cause, Group, Move, Order, Reading, Rig, Ticket }

// Anything that a caller can do to a group.
pub type Event = tick(List<Reading>) | command(Command)
pub type Command = start(Move) | stop | ease | set_known_loads(List<Int>) | clear_lock

// A command that's refused is dropped, and the events go on.
fn give(edit group: Group, command: Command) {
  match command {
    :start(move) => group.start(move) catch _ {}
    :stop => group.stop()
    :ease => group.ease()
    :set_known_loads(loads) => group.set_known_loads(loads) catch _ {}
    :clear_lock => group.clear_lock()
  }
}

// Once a move has ended, no brake is released and no motor runs, whatever happens next, unless a
// command quotes a later ticket than that move did.
pub fn stays_stopped(
  edit group: Group,
  first: Move,
  events: [Event],
  edit orders: [Order],
) -> Bool {
  claim result

  group.start(first) catch _ { return true }
  var has_ended = false
  for event in events {
    invariant group.first_unspent() > first.ticket
    invariant not has_ended or not group.is_under_way()

    match event {
      :command(:start(move)) if move.ticket > first.ticket => return true
      :command(command) => give(edit group, command)
      :tick(readings) => {
        report = group.tick(readings, edit orders)
        if report.phase is :stopping | :holding(_) | :parked { has_ended = true }
        if has_ended and orders.any(order => order.release_brake or order.motor is :run(_)) {
          return false
        }
      }
    }
  }

  true
}

// A command whose ticket was taken before a stop can't release a brake or run a motor, whether it
// arrives before the stop's tick or at any time after it.
pub fn a_stop_cancels_the_ticket(edit group: Group, events: [Event], edit orders: [Order]) -> Bool {
  claim result

  ticket = group.ticket() else return true
  group.stop()
  moves_nothing(edit group, ticket, events, edit orders)
}

// Nor can a command whose ticket was taken before a hazard came or went.
pub fn a_hazard_cancels_the_ticket(
  edit group: Group,
  earlier: [Reading],
  later: [Reading],
  events: [Event],
  edit orders: [Order],
) -> Bool {
  claim result

  was_safe = group.tick(earlier, edit orders).hazard is none
  ticket = group.ticket() else return true
  is_safe = group.tick(later, edit orders).hazard is none
  is_safe == was_safe or moves_nothing(edit group, ticket, events, edit orders)
}

// Nor can a command whose ticket was taken before the group was given known loads.
pub fn known_loads_cancel_the_ticket(
  edit group: Group,
  loads: [Int],
  events: [Event],
  edit orders: [Order],
) -> Bool {
  claim result

  ticket = group.ticket() else return true
  group.set_known_loads(loads) catch _ { return true }
  moves_nothing(edit group, ticket, events, edit orders)
}

fn moves_nothing(edit group: Group, ticket: Ticket, events: [Event], edit orders: [Order]) -> Bool {
  proved require group.has_canceled(ticket)

  claim result

  for event in events {
    invariant group.has_canceled(ticket)

    match event {
      :command(:start(move)) if move.ticket > ticket => return true
      :command(command) => give(edit group, command)
      :tick(readings) => {
        _ = group.tick(readings, edit orders)
        if orders.any(order => order.release_brake or order.motor is :run(_)) { return false }
      }
    }
  }

  true
}

// Once the brakes have been told to release, no motor is off until they've been told to close for
// all of brake_close_ms, whatever their switches say.
pub fn outlasts_the_brakes(edit group: Group, events: [Event], edit orders: [Order]) -> Bool {
  claim result

  var may_be_open_ms = 0
  for event in events {
    invariant may_be_open_ms <= group.powered_for_ms()

    match event {
      :command(command) => give(edit group, command)
      :tick(readings) => {
        _ = group.tick(readings, edit orders)

        // An order stands until the next tick.
        may_be_open_ms = if orders.any(order => order.release_brake) {
          group.rig.tick_ms + group.rig.brake_close_ms
        } else {
          max(may_be_open_ms - group.rig.tick_ms, 0)
        }

        if may_be_open_ms > 0 and orders.any(order => order.motor is :off) { return false }
      }
    }
  }

  true
}

// A hoist whose counter shows one count isn't told to run any more, once it has been told to travel
// over half the allowed height difference, unless a stall is reported first. That holds however the
// travel is split into moves. `earlier_nm` is how far it had already been told to go at that count,
// which is 0 in a new group.
pub fn catches_a_dead_counter(
  edit group: Group,
  hoist: Size,
  count: u32,
  earlier_nm: Int,
  events: [Event],
  edit orders: [Order],
) -> Bool {
  spec is_counted = (old group).awaits_headway(hoist, count, earlier_nm)
  claim result or not is_counted

  var travel_nm = earlier_nm
  for event in events {
    invariant not is_counted or group.awaits_headway(hoist, count, travel_nm)

    match event {
      :command(command) => give(edit group, command)
      :tick(readings) => {
        if readings[hoist].count != count { return true }
        if group.tick(readings, edit orders).cause is some(:stalled(_)) { return true }
        if orders[hoist].motor is :run(velocity) {
          if travel_nm.abs() > group.rig.max_height_difference * 500 { return false }
          travel_nm += velocity * group.rig.tick_ms
        }
      }
    }
  }

  true
}

// Once a stall or a lock has been reported, no brake is released until the lock has been cleared
// and a command quotes a later ticket than any that was given before that.
pub fn stays_locked(edit group: Group, events: [Event], edit orders: [Order]) -> Bool {
  claim result

  var old_ticket = group.ticket() else return true
  var awaits_clear = false, is_clear_given = false, awaits_command = false
  for event in events {
    invariant not awaits_clear or (group.is_locked and (is_clear_given or not group.is_clearing()))
    invariant not (awaits_command and group.is_under_way())
    invariant group.first_unspent() > old_ticket
      or (group.ticket() == old_ticket and (awaits_clear or not awaits_command))

    is_newly_cleared = awaits_command and not awaits_clear
    if not is_newly_cleared and group.ticket() is some(ticket) { old_ticket = ticket }
    match event {
      :command(command) => {
        is_fresh = command is :start(move) and move.ticket > old_ticket
        if is_fresh and not awaits_clear { awaits_command = false }
        if command is :clear_lock { is_clear_given = true }
        give(edit group, command)
      }
      :tick(readings) => {
        was_moving = group.phase is :releasing | :moving
        report = group.tick(readings, edit orders)
        if replace(edit is_clear_given, false) and not report.is_locked { awaits_clear = false }
        has_stalled = was_moving and report.phase is :stopping and report.cause is some(:stalled(_))
        if has_stalled or report.is_locked {
          awaits_clear = true
          awaits_command = true
        }

        if awaits_command and orders.any(order => order.release_brake) { return false }
      }
    }
  }

  true
}

// Whatever faults follow a stall, its lock is only lifted while the report shows that stall, both
// when the clear is given and on the tick that it acts.
pub fn shows_the_stall_that_it_unlocks(
  edit group: Group,
  events: [Event],
  edit orders: [Order],
) -> Bool {
  claim result

  var stall: Cause? = none, shown: Cause? = none
  for event in events {
    invariant stall is none or (stall == group.locking_stall() and shown == group.latest_cause())

    match event {
      :command(command) => give(edit group, command)
      :tick(readings) => {
        was_moving = group.phase is :releasing | :moving
        report = group.tick(readings, edit orders)
        if stall is not none and not report.is_locked {
          if shown != stall or report.cause != stall { return false }
          stall = none
        }

        has_stalled = was_moving and report.phase is :stopping and report.cause is some(:stalled(_))
        if has_stalled { stall = report.cause }
        shown = report.cause
      }
    }
  }

  true
}

// From the tick that a hoist at rest is over half the allowed height difference from where it
// rested, every motor holds and the group is locked, until a clear acts. A frame comes to
// rest on its group's first tick, as soon as the brakes have had their time to close after a
// release, whether or not they did, and when a clear acts. A slack hoist rests as high as it
// has been raised.
pub fn catches_a_slip(take rig: Rig, events: [Event], edit orders: [Order]) -> Bool {
  claim result

  var group = Group(rig), at_rest = List<Reading>()
  var is_new = true, is_resting = false, has_slipped = false, is_clear_given = false
  for event in events {
    invariant is_clear_given == group.is_clearing()
    invariant is_new == group.is_new() and is_resting == group.is_resting()
    invariant not is_resting or group.rests_at(at_rest)
    invariant has_slipped == group.is_locked_by_a_slip()
    invariant not has_slipped or (is_resting and group.phase is :holding(_))

    match event {
      :command(command) => {
        if command is :clear_lock { is_clear_given = true }
        give(edit group, command)
      }
      :tick(readings) => {
        is_clearing = replace(edit is_clear_given, false)
          and group.is_locked
          and group.phase is :parked | :holding(_)
          and readings.all(reading => reading.brake is :closed)
        report = group.tick(readings, edit orders)
        if is_resting { raise_slack_hoists(group.rig, edit at_rest, readings) }
        has_slipped = if has_slipped {
          not is_clearing
        } else {
          is_resting and has_strayed(group.rig, at_rest, readings)
        }

        is_cleared = is_clearing and not has_slipped
        are_holding = orders.all(order => order.motor is :hold(_) and not order.release_brake)
        if has_slipped and not (are_holding and report.is_locked) { return false }
        if orders.any(order => order.release_brake) {
          is_resting = false
        } else if is_new
            or is_cleared
            or (report.phase is :parked | :holding(_) and not is_resting) {
          at_rest = copy readings
          is_resting = true
        }

        is_new = false
      }
    }
  }

  true
}

fn raise_slack_hoists(rig: Rig, edit at_rest: [Reading], readings: [Reading]) {
  require readings.size == rig.hoists.size, at_rest.size == rig.hoists.size

  claim every i, hoist in rig.hoists {
    is_raised = readings[i].load < hoist.min_load
      and height_of(rig, readings, i) > height_of(rig, old at_rest, i)
    at_rest[i] == if is_raised { readings[i] } else { (old at_rest)[i] }
  }

  for index, hoist in rig.hoists {
    is_higher = hoist.height_at(readings[index].count) > hoist.height_at(at_rest[index].count)
    if readings[index].load < hoist.min_load and is_higher { at_rest[index] = readings[index] }
  }
}

fn has_strayed(rig: Rig, at_rest: [Reading], readings: [Reading]) -> Bool {
  require readings.size == rig.hoists.size, at_rest.size == rig.hoists.size

  claim result == any i in 0..readings.size {
    is_beyond_margin(rig, height_of(rig, readings, i), height_of(rig, at_rest, i))
  }

  for index, hoist in rig.hoists {
    distance = hoist.height_at(readings[index].count) - hoist.height_at(at_rest[index].count)
    if 2 * distance.abs() > rig.max_height_difference { return true }
  }

  false
}

// If all that moves between two ticks is slack chain that's taken up, by any amount, then no slip
// is reported. A parked group whose brakes are closed stays parked, with its motors off.
pub fn lets_the_crew_take_up_slack(
  edit group: Group,
  earlier: [Reading],
  later: [Reading],
  edit orders: [Order],
) -> Bool {
  require earlier.size == group.rig.hoists.size, later.size == group.rig.hoists.size

  spec rig = old group.rig
  spec is_only_slack_raised = every i, hoist in rig.hoists {
    rise = height_of(rig, later, i) - height_of(rig, earlier, i)
    rise == 0 or (rise > 0 and later[i].load < hoist.min_load)
  }

  claim result or not is_only_slack_raised

  before = group.tick(earlier, edit orders)
  prove not group.shows_any_slip(earlier)
  prove not (is_only_slack_raised and group.shows_any_slip(later))
  after = group.tick(later, edit orders)
  if before.phase is :parked and later.all(reading => reading.brake is :closed) {
    return after.phase is :parked
      and after.cause == before.cause
      and orders.all(order => order.motor is :off)
  }

  after.cause is not some(:slipped(_))
    or (after.cause == before.cause and (before.is_locked or not after.is_locked))
}

// However often Go is pressed, the shared position never rises while a hoist shows more than its
// shift limit above the latest load that it was given. Only in a set-down does it fall while one
// shows more than that below.
pub fn minds_the_known_loads(take rig: Rig, events: [Event], edit orders: [Order]) -> Bool {
  claim result

  var group = Group(rig), given = List<Int>(), is_set_down = false
  for event in events {
    invariant is_set_down == group.is_setting_down()
    invariant given.size == group.known_loads.size
    invariant every i, load in given { load == group.known_loads[i] }

    match event {
      // These two are spelled out, since they only count if they're accepted.
      :command(:start(move)) => {
        group.start(move) catch _ { continue }
        is_set_down = move.is_set_down
      }
      :command(:set_known_loads(loads)) => {
        group.set_known_loads(loads) catch _ { continue }
        given = loads
      }
      :command(command) => give(edit group, command)
      :tick(readings) => {
        velocity = group.tick(readings, edit orders).velocity
        for index, load in given {
          limit = group.rig.hoists[index].max_load_shift
          if velocity > 0 and readings[index].load > load + limit { return false }
          if velocity < 0 and readings[index].load < load - limit and not is_set_down {
            return false
          }
        }
      }
    }
  }

  true
}

// From when known loads are accepted until the next release, a motor that holds the frame pulls its
// known load or the one that it shows, whichever is more, up to its max_load. What the frame
// weighed before makes no difference.
pub fn holds_with_the_known_loads(
  edit group: Group,
  first_loads: [Int],
  events: [Event],
  edit orders: [Order],
) -> Bool {
  claim result

  group.set_known_loads(first_loads) catch _ { return true }
  for event in events {
    invariant group.relies_on_known_loads()

    match event {
      :command(command) => give(edit group, command)
      :tick(readings) => {
        report = group.tick(readings, edit orders)
        if orders.any(order => order.release_brake) { return true }
        if report.phase is not :stopping | :holding(_) { continue }
        for index, hoist in group.rig.hoists {
          load = max(Int(readings[index].load), group.known_loads[index])
          if orders[index].motor != :hold(min(load, hoist.max_load)) { return false }
        }
      }
    }
  }

  true
}

// From the first press of Ease in the `moving` phase, each tick is at least a step slower than the
// one before. Whatever else is pressed, the move ends within a tick for each step of the speed that
// it had, and not as an arrival.
pub fn an_eased_move_slows_and_ends(
  edit group: Group,
  events: [Event],
  edit orders: [Order],
) -> Bool {
  claim result

  if group.phase is not :parked { return true }
  step = group.rig.acceleration * group.rig.tick_ms / 1000
  var speed = 0, is_eased = false, speed_when_eased = 0, ticks_since = 0
  for event in events {
    invariant group.phase is not :moving or speed == group.latest_speed()
    invariant if is_eased {
      group.is_winding_down() and speed + ticks_since * step <= speed_when_eased
    } else {
      ticks_since == 0
    }

    match event {
      :command(command) => {
        if command is :ease and group.phase is :moving and not is_eased {
          is_eased = true
          speed_when_eased = speed
        }

        give(edit group, command)
      }
      :tick(readings) => {
        report = group.tick(readings, edit orders)
        if is_eased {
          if report.phase is not :moving {
            return report.phase is :stopping and report.velocity == 0 and report.cause != :arrived
          }

          ticks_since += 1
          if report.velocity.abs() > speed - step { return false }
          if ticks_since * step >= speed_when_eased { return false }
        }

        speed = report.velocity.abs()
      }
    }
  }

  true
}
