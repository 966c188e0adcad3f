// The driver. Each tick takes every hoist's reading, makes one decision for the whole group, and
// only then writes the orders, so no hoist can act on news that another hasn't had.

part group/tickets
part group/steps
part group/faults
part group/load_checks
part group/stops
part group/rest
part group/lock
part group/orders
part group/report

// These hold the terms of the claims, and are kept apart from the code that they check.
part group/rules/tick_rules
part group/rules/load_rules
part group/rules/order_rules
part group/rules/report_rules
part group/rules/harms
part group/rules/law_terms

import ./cause { Cause }
import ./loads { LoadRefusal, Streak, UnusualLoad, Weight, first_unusual_load, weigh }
import ./pacer { Pacer }
import ./rig { Hoist, LoadLimit, Rig }
import ./rules {
  are_all_closed, are_all_open, has_faded, has_let_go, height_of, is_beyond_margin, is_safe,
  is_stop, proves_torque, shows_hazard, shows_idle, spans,
}
import ./signals { Order, Reading }
import ./survey { Survey }
import ./units { Distance, Force, Height, MeasuredHeight, Milliseconds, Speed, Velocity }
import ./watch { Watch }

pub type Phase =
  // The brakes are closed and the motors are off.
  | parked
  // The motors are still off, and have to show it. A torque reading that's stuck proves nothing.
  | starting
  // The motors build torque against the closed brakes.
  | proving
  // The motors hold the frame while the brakes open.
  | releasing
  | moving
  // The motors hold the frame while the brakes close.
  | stopping
  // The motors hold the frame for this hoist: until its brake closes, if that's late, or until the
  // lock is cleared, if it has slipped.
  | holding(Size)

// A set-down creeps, and ends early once the floor has taken nearly all of one hoist's load.
pub data Move { ticket: Ticket, target: Height, speed: Speed, is_set_down: Bool = false }

pub type Refusal = not_parked | stale_ticket | target_out_of_range | locked | no_known_loads

pub Refusal is Shown {
  fn text(self) -> Text {
    match self {
      :not_parked => "the group isn't parked"
      :stale_ticket => "the command wasn't made since the group last parked"
      :target_out_of_range => "the target is outside the rig's range"
      :locked => "the group is locked until a rigger clears it"
      :no_known_loads => "a set-down needs known loads"
    }
  }
}

pub type Group {
  pub readonly rig: Rig,
  pub readonly phase: Phase = :parked,
  latest_ticket: Ticket,
  cause: Cause? = none,
  pacer: Pacer = Pacer.idle(),
  // Whether the latest move is a set-down.
  is_set_down: Bool = false,
  time_left_ms: Milliseconds = 0,
  is_stop_requested: Bool = false,
  lock: Lock = :unlocked,
  // All that callers see of the lock. Only group/lock.stet sets these two.
  pub readonly is_locked: Bool = false,
  is_clear_requested: Bool = false,
  // Whether the latest tick showed a hazard.
  had_hazard: Bool = false,
  watches: List<Watch>,
  rest: Rest = :unmeasured,
  resting_heights: List<MeasuredHeight>,
  // This is empty until they're given.
  pub readonly known_loads: List<LoadLimit> = [],
  streaks: List<Streak>,
}
  where watches.size == rig.hoists.size,
    resting_heights.size == rig.hoists.size,
    known_loads.size == 0 or known_loads.size == rig.hoists.size,
    streaks.size == rig.hoists.size
  claim @time_left_ms <= time_allowed(@rig, @phase)
  claim every hoist in @rig.hoists { @pacer.cruise_speed <= hoist.top_speed }
  claim not @is_set_down or @pacer.velocity.abs() <= @rig.creep_speed
  claim @is_locked == (@lock is not :unlocked)
  claim not (@is_locked and @is_under_way())
  claim match @lock {
    :unlocked => true
    :stall(i) => @cause == :stalled(i) or @cause is some(:brake_not_closed(_))
    :slip | :slip_after_stall(_) => @phase is :holding(i) and @cause == :slipped(i)
  }
  claim @rest is :released or not @is_released()
  claim not (@pacer.is_eased and @phase is :starting | :proving | :releasing)

// If commands can outlive a group, as when a controller restarts, give the new one a first ticket
// that's higher than any of the old one's.
pub fn Group.new(take rig: Rig, first_ticket: Size = 0) -> Group {
  claim result.ticket() == first_ticket and result.cause is none and not result.is_stop_requested
  claim not result.is_locked and result.rest is :unmeasured and not result.had_hazard
  claim result.known_loads.is_empty() and not result.is_set_down
  claim every i in 0..result.rig.hoists.size {
    every count: u32 { result.awaits_headway(i, count, 0) }
  }

  watches = List.filled(rig.hoists.size, Watch.unused())
  resting_heights = List.filled(rig.hoists.size, MeasuredHeight(0))
  streaks = List.filled(rig.hoists.size, Streak {})
  Group { rig, latest_ticket: first_ticket, watches, resting_heights, streaks }
}

// Returns the ticket for the next move, if the group is parked. Take it when the operator asks for
// a move, and never to retry one.
pub fn Group.ticket(self) -> Ticket? {
  claim match result {
    some(ticket) => @phase is :parked and ticket == @first_unspent()
    none => @phase is not :parked
  }

  if @phase is :parked { @latest_ticket } else { none }
}

// Gives each hoist the load that the rigging plot shows for it, in newtons, in place of any earlier
// one and of the load that its motor last proved. Call it whenever the frame's weight changes. This
// cancels the ticket. Never pass what the sensors show, since that may include a snag.
pub fn Group.set_known_loads(edit self, loads: [Int]) fails LoadRefusal {
  claim succeeds
    == (old @phase is :parked
      and loads.size == @rig.hoists.size
      and every i, hoist in @rig.hoists { hoist.min_load <= loads[i] <= hoist.max_load })
  claim if succeeds {
    identical(self, Group {
      ..old self,
      known_loads: @known_loads,
      watches: @watches,
      latest_ticket: @latest_ticket,
    })
      and @latest_ticket == old @latest_ticket + 1
      and @known_loads.size == loads.size
      and every i, load in loads {
        @known_loads[i] == load and @watches[i].is_reloaded_copy_of((old @watches)[i], i32(load))
      }
  } else {
    identical(self, old self)
  }

  if @phase is not :parked { fail :not_parked }
  if loads.size != @rig.hoists.size { fail :wrong_count }
  var known_loads = List<LoadLimit>()
  for index, hoist in @rig.hoists {
    if not (hoist.min_load <= loads[index] <= hoist.max_load) { fail :outside_limits(index) }
    known_loads.push(loads[index])
  }

  for index, known in known_loads { @watches[index].replace_trusted_load(i32(known)) }
  @known_loads = known_loads
  @cancel_ticket()
}

// Begins a move on the next tick, at no more than the slowest hoist's top speed.
pub fn Group.start(edit self, move: Move) fails Refusal {
  claim succeeds
    == ((old self).ticket() == move.ticket
      and not old @is_locked
      and @rig.lowest_target <= move.target <= @rig.highest_target
      and not (move.is_set_down and @known_loads.is_empty()))
  claim if succeeds {
    @phase is :starting and @time_left_ms == @rig.torque_ms and @pacer.target == move.target
  } else {
    identical(self, old self)
  }

  claim if succeeds {
    @pacer.cruise_speed == move.speed
      or (@pacer.cruise_speed < move.speed
        and any hoist in @rig.hoists { @pacer.cruise_speed == hoist.top_speed })
  }

  claim fails :locked == (old @phase is :parked and old @is_locked)
  claim if fails :no_known_loads {
    (old self).ticket() == move.ticket and @rig.lowest_target <= move.target <= @rig.highest_target
  }

  claim fails or (@is_set_down == move.is_set_down and not @pacer.is_eased)
  claim fails or every streak in @streaks { streak.is_above and streak.is_below }
  claim fails or (@cause is none and not @is_locked)
  claim @is_clear_requested == old @is_clear_requested and @had_hazard == old @had_hazard
  claim @is_stop_requested == old @is_stop_requested and identical(@rig, old @rig)
  claim identical(@watches, old @watches) and identical(@known_loads, old @known_loads)
  claim @rest == old @rest and identical(@resting_heights, old @resting_heights)

  if @phase is not :parked { fail :not_parked }
  if @is_locked { fail :locked }
  if move.ticket != @latest_ticket { fail :stale_ticket }
  if not (@rig.lowest_target <= move.target <= @rig.highest_target) { fail :target_out_of_range }
  if move.is_set_down and @known_loads.is_empty() { fail :no_known_loads }

  var speed = move.speed
  for hoist in @rig.hoists { speed = min(speed, hoist.top_speed) }

  // The next tick's readings will say where the move starts from.
  @pacer = Pacer(move.target, move.target, speed)
  @is_set_down = move.is_set_down
  for edit streak in @streaks { streak = Streak {} }
  @cause = none
  @enter(:starting)
}

// Stops the group on the next tick, as a fault would. If it's parked, its ticket is replaced, which
// cancels any move that's still on its way.
pub fn Group.stop(edit self) {
  claim identical(self, Group { ..old self, is_stop_requested: true })

  @is_stop_requested = true
}

// Slows a move to a halt at the rig's acceleration, and then stops it. It's for everyday stops, and
// never for an emergency. In a set-down, or in any phase but `moving`, it's the same as `stop`.
pub fn Group.ease(edit self) {
  claim if old @phase is :moving and not old @is_set_down {
    identical(self, Group { ..old self, pacer: @pacer }) and @pacer.is_eased_copy_of(old @pacer)
  } else {
    identical(self, Group { ..old self, is_stop_requested: true })
  }

  if @phase is :moving and not @is_set_down { @pacer.ease() } else { @stop() }
}

// Clears the lock on the next tick, if the group is parked or holding and every brake then reads
// closed. Otherwise it does nothing. If another fault has replaced a stall, the group stays locked
// and reports the stall again, which takes a second clear. It's for a rigger who has looked at the
// hoist, so never call it to retry a move.
pub fn Group.clear_lock(edit self) {
  claim identical(self, Group { ..old self, is_clear_requested: true })

  @is_clear_requested = true
}

// Call this every `rig.tick_ms`, with a new reading from each hoist, and send each its order.
pub fn Group.tick(edit self, readings: [Reading], edit orders: [Order]) -> Report {
  require readings.size == @rig.hoists.size, orders.size == @rig.hoists.size

  claim never panics except [tickets_ran_out]
  claim never allocates
  claim terminates

  // The tick follows the rules.
  spec before = old self

  claim @follows_from(before, readings)
  claim @sets_the_pace(before, readings, result)
  claim every i, order in orders { @calls_for(order, readings, i) }
  claim @has_hoists_follow(before, readings, orders, result)
  claim @reports(result, before.pacer, readings)
  claim (result.hazard is none) == is_safe(@rig, readings)

  // It never drops the frame.
  claim @proves_before_releasing(before, readings, orders)
  claim takes_back_a_faded_release(readings, orders)
  claim runs_or_rests_with_the_brakes(readings, orders)
  claim @holds_hard_enough(readings, orders)

  // It stops for danger, and doesn't hide it.
  claim is_safe(@rig, readings) or every order in orders { is_stop(order) }
  claim @stops_if_a_motor_lets_go(readings, orders, result)
  claim @only_arrives_at_the_target(before, readings, result)

  // The shared position minds the loads and the hoists.
  claim @spares_unusual_loads(before, readings)
  claim @creeps_when_it_must(before, readings)
  claim @sets_down_slowly(before, readings)
  claim @slows_gently(before, readings)

  // No hoist is sent too far or too fast.
  spec allowed = before.allowed_speed(readings)

  claim @sends_toward_the_target(readings, orders)
  claim @sends_none_ahead(before, readings, orders)
  claim every i, order in orders {
    if order.motor is :run(speed) {
      is_gentle(speed, allowed, result.velocity, @rig, before.pacer, height_of(@rig, readings, i))
    }
  } by {
    following_is_gentle(@rig, before.pacer, allowed, result.velocity, readings, i)
  }

  survey = Survey(@rig, readings)
  unusual_load = first_unusual_load(@rig, @known_loads, readings)
  @decide(readings, survey)
  if @phase is not :moving {
    @give_standing_orders(readings, edit orders)
    return @report(survey, unusual_load, slowed_by: none)
  }

  earlier = @pacer
  trailing = survey.trailing(@pacer.is_lifting())
  is_slowed = @pacer.is_held_back(@rig, trailing.height)
  is_creeping = @is_set_down or unusual_load is not none
  _ = @pacer.advance(@rig, trailing.height, is_creeping)
  @give_running_orders(readings, earlier, is_creeping, edit orders)
  @report(survey, unusual_load, slowed_by: if is_slowed { trailing.hoist } else { none })
}

fn Group.decide(edit self, readings: [Reading], survey: Survey) {
  require readings.size == @rig.hoists.size
  proved require survey.describes(@rig, readings)

  // These are the parts of follows_from, which are much quicker to prove one at a time.
  spec before = old self

  claim identical(@rig, before.rig)
  claim @pacer
    == if before.phase is :starting {
      Pacer(survey.middle(), before.pacer.target, before.pacer.cruise_speed)
    } else {
      before.pacer
    }

  claim @releases_on_proof(before, readings)
  claim @minds_the_brakes(readings)
  claim @takes_each_step(before, readings)
  claim @keeps_time(before)
  claim @tracks_headway(before, readings) by { cases before.is_released() }  // This is quicker.
  claim @stops_when_it_must(before, readings)
  claim @stops_for_a_reason(before, readings)
  claim @keeps_the_cause(before, readings)
  claim @keeps_the_lock(before, readings)
  claim @keeps_its_rest(before, readings)
  claim @keeps_its_loads(before, readings)
  claim @minds_the_ticket(before, readings)

  @time_left_ms = max(@time_left_ms - @rig.tick_ms, 0)
  is_stop_requested = replace(edit @is_stop_requested, false)
  is_clear_requested = replace(edit @is_clear_requested, false)
  has_hazard = survey.hazard is not none
  has_hazard_changed = replace(edit @had_hazard, has_hazard) != has_hazard
  if @phase is :starting {
    @pacer = Pacer(survey.middle(), @pacer.target, @pacer.cruise_speed)
  }

  if @rest is :resting { @take_up_slack(readings) }

  // A slip comes before a clear, since the rigger can't have seen it yet.
  if @slipped_hoist(readings) is some(hoist) {
    @lock_for_slip(hoist)
    return
  }

  if is_clear_requested and @can_be_cleared(readings) {
    @clear_shown_fault(readings)
    return
  }

  match @phase {
    :parked => {
      if unclosed_brake(readings) is some(hoist) {
        @stop_for(:brake_not_closed(hoist))
      } else if is_stop_requested or has_hazard_changed {
        @cancel_ticket()
      }
    }
    :starting | :proving | :releasing | :moving => {
      @note_loads(readings)
      fault = @find_fault(readings, survey)
      prove match fault {
        some(cause) => before.bears_out(cause, readings, @pacer.rise())
        none => not before.shows_fault(readings, @pacer.rise())
      }

      if fault is some(cause) {
        @stop_for(cause)
      } else if is_stop_requested or @pacer.has_run_down(@rig) {
        @stop_for(:requested)
      } else {
        @continue_move(readings, survey)
      }
    }
    :stopping | :holding(_) => if not @lock.is_for_a_slip() { @continue_stop(readings, survey) }
  }

  // A stop with no release before it keeps the old heights, or repeated stops could hide a slip.
  if @rest is :unmeasured or (@rest is :released and @phase is :parked | :holding(_)) {
    @come_to_rest(readings)
  }
}
