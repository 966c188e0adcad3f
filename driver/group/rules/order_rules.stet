// What one tick may tell the hoists. This is only used by claims, and is never compiled.

part of group

// Every hoist gets the same kind of order, so whatever ends a move stops them all on that tick.
pub spec fn Group.calls_for(self, order: Order, readings: [Reading], i: Int) -> Bool {
  require 0 <= i < readings.size, readings.size == @rig.hoists.size

  hoist = @rig.hoists[i]
  load = max(Int(readings[i].load), hoist.min_load)
  order.release_brake == @is_released() and match order.motor {
    :off => @phase is :parked | :starting
    :hold(force) if @phase is :proving | :releasing =>
      force == (min(max(load, @greater_load(readings, i)), hoist.max_load) * 6).ceil_div(5)
    :hold(force) => @phase is :stopping | :holding(_)
      and force == min(max(load, Int(@watches[i].trusted_load)), hoist.max_load)
    :run(velocity) =>
      @phase is :moving and velocity.abs() <= hoist.top_speed and @watches[i].ordered == velocity
  }
}

// While the group moves, the shared position waits for every hoist as it advances, and doesn't
// stand still unless one is trailing.
spec fn Group.paces(self, before: Pacer, readings: [Reading], velocity: Int) -> Bool {
  require readings.size == @rig.hoists.size

  @pacer.advances_from(before, velocity, @rig, @must_creep(readings))
    and @pacer.eases_from(before, velocity, @rig)
    and (every i in 0..readings.size {
      @pacer.waits_for(height_of(@rig, readings, i), before, @rig)
    })
    and (@pacer.position_nm != before.position_nm
      or any i in 0..readings.size { not before.may_go_on(height_of(@rig, readings, i), @rig) })
}

// How far a tick raised the shared position. Finding where it starts doesn't count.
spec fn Group.travel_nm(self, before: Group) -> Int {
  if before.phase is :starting { 0 } else { @pacer.position_nm - before.pacer.position_nm }
}

// A hoist runs at the shared velocity, and may add a quarter of the allowed speed to catch up.
// It only runs toward the target, and no faster than would land it there.
spec fn following_speed(
  rig: Rig,
  pacer: Pacer,
  allowed: Int,
  velocity: Int,
  readings: [Reading],
  i: Int,
) -> Int {
  require 0 <= i < readings.size, readings.size == rig.hoists.size

  behind = pacer.position() - height_of(rig, readings, i)
  quarter = (allowed + 3) / 4
  top_speed = rig.hoists[i].top_speed
  speed = max(-top_speed, min(velocity + max(-quarter, min(behind * rig.gain, quarter)), top_speed))
  landing = landing_speed(rig, pacer, height_of(rig, readings, i))
  if landing >= 0 { max(0, min(speed, landing)) } else { min(0, max(speed, landing)) }
}

spec fn landing_speed(rig: Rig, pacer: Pacer, height: Int) -> Int {
  (pacer.target - height) * 1000 / rig.tick_ms
}

// A hoist is only sent in the move's direction or toward the shared position, and never much faster
// than is allowed. Unless it's waiting or landing on the target, what it adds to the shared
// velocity narrows its gap, by no more than half.
spec fn is_gentle(
  speed: Int,
  allowed: Int,
  velocity: Int,
  rig: Rig,
  pacer: Pacer,
  height: Int,
) -> Bool {
  behind = pacer.position() - height
  extra = speed - velocity
  narrows_gently = (extra == 0 or extra.sign() == behind.sign())
    and extra.abs() * rig.tick_ms <= behind.abs() * 500
  (speed == 0 or speed.sign() == pacer.direction() or speed.sign() == behind.sign())
    and 4 * speed.abs() <= 5 * allowed + 3
    and (speed == 0 or speed == landing_speed(rig, pacer, height) or narrows_gently)
}

proof fn following_is_gentle(
  rig: Rig,
  pacer: Pacer,
  allowed: Int,
  velocity: Int,
  readings: [Reading],
  i: Int,
) {
  require 0 <= i < readings.size, readings.size == rig.hoists.size
  require velocity.abs() <= allowed <= rig.hoists[i].top_speed
  require velocity == 0 or velocity.sign() == pacer.direction()

  spec speed = following_speed(rig, pacer, allowed, velocity, readings, i)
  claim is_gentle(speed, allowed, velocity, rig, pacer, height_of(rig, readings, i))

  gap = (pacer.position() - height_of(rig, readings, i)).abs()

  // The rig keeps gain times tick_ms within 500, so a tick closes at most half of the gap.
  prove speed == 0
    or speed == landing_speed(rig, pacer, height_of(rig, readings, i))
    or (speed - velocity).abs() * rig.tick_ms <= gap * (rig.gain * rig.tick_ms)
}
