// The shared virtual position, which every hoist follows from the start of a move to its target.

import ./rig { Rig }
import ./units { Height, MeasuredHeight, Speed, Velocity, meter }

// Nanometers, so that a speed in micrometers per second times a tick in milliseconds is exact.
type Nanometers = Int where -(1000 << 45) <= it <= 1000 << 45
type Pace = Int where 0 <= it <= 10 * meter

pub type Pacer {
  pub readonly target: Height,
  pub readonly start: MeasuredHeight,
  pub readonly position_nm: Nanometers,
  // The move's own speed.
  pub readonly cruise_speed: Speed,
  // Over the latest tick.
  pub readonly velocity: Velocity = 0,
  pub readonly is_eased: Bool = false,
}
  // It never passes the target.
  claim min(@start, @target) * 1000 <= @position_nm <= max(@start, @target) * 1000
  claim @velocity.abs() <= @cruise_speed

pub fn Pacer.new(start: MeasuredHeight, target: Height, cruise_speed: Speed) -> Pacer {
  Pacer { target, start, position_nm: start * 1000, cruise_speed }
}

// Stands in until a group's first move. It has nowhere to go, so it shows no progress, and it has
// the least speed that there is, so it isn't too fast for any hoist.
pub fn Pacer.idle() -> Pacer { Pacer(start: 0, target: 0, cruise_speed: 1) }

pub fn Pacer.position(self) -> MeasuredHeight {
  claim (result * 1000 - @position_nm).abs() < 1000

  @position_nm / 1000
}

pub fn Pacer.is_lifting(self) -> Bool { @position_nm < @target * 1000 }
pub fn Pacer.has_arrived(self) -> Bool { @remaining_nm() == 0 }

fn Pacer.speed(self) -> Pace { @velocity.abs() }
fn Pacer.remaining_nm(self) -> Int { (@target * 1000 - @position_nm).abs() }

// How much of the way a frame at this height has covered, rounded down.
pub fn Pacer.percent_at(self, height: MeasuredHeight) -> Int {
  claim 0 <= result and @is_progress(min(result, 99), height, height)

  if @target == @start { 0 } else { ((height - @start) * 100 / (@target - @start)).clamp(0, 100) }
}

// The most speed that the next tick may have. A move that has to creep gets there a step at a time.
pub fn Pacer.speed_limit(self, rig: Rig, is_creeping: Bool) -> Speed {
  if not is_creeping { return @cruise_speed }
  min(@cruise_speed, max(rig.creep_speed, @speed() - step(rig)))
}

// From now on, each tick is at least a step slower than the one before.
pub fn Pacer.ease(edit self) { @is_eased = true }

// Whether an eased move has no step left to lose, and so has to end.
pub fn Pacer.has_run_down(self, rig: Rig) -> Bool { @is_eased and @speed() <= step(rig) }

// Moves on by one tick, and returns the velocity over that tick. `trailing` is the height of the
// hoist that has furthest to go.
pub fn Pacer.advance(
  edit self,
  rig: Rig,
  trailing: MeasuredHeight,
  is_creeping: Bool = false,
) -> Velocity {
  require not @has_run_down(rig)

  claim @advances_from(old self, result, rig, is_creeping)
  claim @eases_from(old self, result, rig)
  claim @slows_gently_from(old self, rig) or not (old self).is_kept_up_with(trailing, rig)
  claim @waits_for(trailing, old self, rig)
  claim @position_nm != old @position_nm or not (old self).may_go_on(trailing, rig)

  travel_nm = min(@next_speed(rig, trailing, is_creeping) * rig.tick_ms, @remaining_nm())
  if @is_lifting() {
    @position_nm += travel_nm
    @velocity = travel_nm / rig.tick_ms
  } else {
    @position_nm -= travel_nm
    @velocity = -(travel_nm / rig.tick_ms)
  }

  @velocity
}

// The speed for the next tick, unless the target cuts that tick short.
fn Pacer.next_speed(self, rig: Rig, trailing: MeasuredHeight, is_creeping: Bool) -> Pace {
  proved require not @has_run_down(rig)

  limit = @speed_limit(rig, is_creeping)

  // Until it's down to the creep speed, it waits as it would at the move's own speed. Taking a
  // share of each tick's lower limit would compound, and the ramp would collapse.
  slowing_from = if limit > rig.creep_speed { @cruise_speed } else { limit }
  min(min(@ramped_speed(rig), limit), @waiting_speed(rig, trailing, slowing_from))
}

pub fn Pacer.is_held_back(self, rig: Rig, trailing: MeasuredHeight) -> Bool {
  not @has_arrived() and @room(rig, trailing) < slowing_zone(rig)
}

// How much further the position may get ahead of the trailing hoist. It may lead by half of the
// height difference that would stop the group.
fn Pacer.room(self, rig: Rig, trailing: MeasuredHeight) -> Int {
  lead = if @is_lifting() { @position() - trailing } else { trailing - @position() }
  rig.max_height_difference / 2 - lead
}

fn slowing_zone(rig: Rig) -> Int { rig.max_height_difference / 4 }

// The speed falls evenly to zero as the last of the room is used up. This ignores the rig's
// acceleration, since a level frame matters more than a smooth ride.
fn Pacer.waiting_speed(self, rig: Rig, trailing: MeasuredHeight, slowing_from: Speed) -> Pace {
  room = @room(rig, trailing)
  if room <= 0 { return 0 }
  zone = slowing_zone(rig)
  slowed = if room < zone { slowing_from * room / zone } else { slowing_from }

  // A long tick could otherwise jump over the whole zone.
  min(slowed, room * 1000 / rig.tick_ms)
}

// A step is the speed that a move gains or loses in one tick.
fn step(rig: Rig) -> Int { rig.acceleration * rig.tick_ms / 1000 }

// Speeds up if there would still be room to stop at the target, and slows down once it has to.
// Unless it's eased, it never slows to zero, so that it can't come to rest just short.
fn Pacer.ramped_speed(self, rig: Rig) -> Int {
  if @is_eased { return @speed() - step(rig) }
  if @can_stop_from(@speed() + step(rig), rig) { return @speed() + step(rig) }
  max(if @can_stop_from(@speed(), rig) { @speed() } else { @speed() - step(rig) }, step(rig))
}

// Whether a tick at `speed`, and then ticks that are each a step slower, fit in what's left.
fn Pacer.can_stop_from(self, speed: Int, rig: Rig) -> Bool {
  require 0 <= speed <= 11 * meter

  speed * (speed + step(rig)) * rig.tick_ms / (2 * step(rig)) <= @remaining_nm()
}

// This is positive for a lift and negative for a descent, for the whole of the move.
pub spec fn Pacer.rise(self) -> Int { @target - @start }

pub spec fn Pacer.allowed_speed(self, rig: Rig, is_creeping: Bool) -> Int {
  limit = if @a_step_slower(rig) > rig.creep_speed { @a_step_slower(rig) } else { rig.creep_speed }
  if is_creeping and limit < @cruise_speed { limit } else { @cruise_speed }
}

// 1 for a lift, -1 for a descent, and 0 at the target.
pub spec fn Pacer.direction(self) -> Int { (@target * 1000 - @position_nm).sign() }

// How far the position is ahead of a hoist, on its way to the target.
pub spec fn Pacer.lead_over(self, height: Int) -> Int {
  if @direction() > 0 { @position() - height } else { height - @position() }
}

// A tick's travel is toward the target and not past it, within the speed that's allowed. The
// velocity is that travel's, rounded toward zero.
pub spec fn Pacer.advances_from(
  self,
  before: Pacer,
  velocity: Int,
  rig: Rig,
  is_creeping: Bool,
) -> Bool {
  target_nm = before.target * 1000
  travel_nm = (@position_nm - before.position_nm).abs()
  @start == before.start
    and @target == before.target
    and @cruise_speed == before.cruise_speed
    and min(before.position_nm, target_nm) <= @position_nm <= max(before.position_nm, target_nm)
    and travel_nm <= before.allowed_speed(rig, is_creeping) * rig.tick_ms
    and velocity.abs() == travel_nm / rig.tick_ms
    and (velocity == 0 or velocity.sign() == before.direction())
}

pub spec fn Pacer.is_eased_copy_of(self, before: Pacer) -> Bool {
  self == Pacer { ..before, is_eased: true }
}

// Once eased, it stays eased, and each tick is slower than the one before by at least what a tick
// gains at the rig's acceleration.
pub spec fn Pacer.eases_from(self, before: Pacer, velocity: Int, rig: Rig) -> Bool {
  @velocity == velocity
    and @is_eased == before.is_eased
    and (not @is_eased
      or (before.velocity.abs() - velocity.abs() + 1) * 1000 > rig.acceleration * rig.tick_ms)
}

// A step less than the latest speed, where a step is what a tick gains at the rig's acceleration.
pub spec fn Pacer.a_step_slower(self, rig: Rig) -> Int {
  @velocity.abs() - rig.acceleration * rig.tick_ms / 1000
}

// It has lost no more than a step of speed, unless it's at the target.
pub spec fn Pacer.slows_gently_from(self, before: Pacer, rig: Rig) -> Bool {
  @direction() == 0 or @velocity.abs() >= before.a_step_slower(rig)
}

// This hoist is too close behind to be waited for, and another tick at a step slower wouldn't leave
// it more than half the allowed height difference behind.
pub spec fn Pacer.is_kept_up_with(self, height: Int, rig: Rig) -> Bool {
  @may_go_on(height, rig)
    and @a_step_slower(rig) * rig.tick_ms
      <= (rig.max_height_difference / 2 - @lead_over(height)) * 1000
}

// It's eased, and its latest speed was no more than a tick gains at the rig's acceleration.
pub spec fn Pacer.is_eased_out(self, rig: Rig) -> Bool {
  @is_eased and @velocity.abs() * 1000 <= rig.acceleration * rig.tick_ms
}

// The position never advances to more than half the allowed height difference ahead of this hoist,
// and stands still once it's that far ahead.
pub spec fn Pacer.waits_for(self, height: Int, before: Pacer, rig: Rig) -> Bool {
  limit = rig.max_height_difference / 2
  lead = if before.direction() > 0 { @position() - height } else { height - @position() }
  @position_nm == before.position_nm or (before.lead_over(height) < limit and lead <= limit)
}

// There's further to go, and this hoist is too close behind to be waited for.
pub spec fn Pacer.may_go_on(self, height: Int, rig: Rig) -> Bool {
  @direction() != 0 and @lead_over(height) <= rig.max_height_difference / 4
}

// The percent is no more than the leading hoist has covered, and no less than the trailing one has,
// rounded down and kept from 0 to 99.
pub spec fn Pacer.is_progress(self, percent: Int, lowest: Int, highest: Int) -> Bool {
  whole = (@target - @start).abs()
  least = if @target > @start { lowest - @start } else { @start - highest }
  most = least + highest - lowest
  (percent == 0 or percent * whole <= 100 * most)
    and (percent == 99 or whole == 0 or (percent + 1) * whole > 100 * least)
}
