// What one tick may tell the hoists. This is only used by claims, and is never compiled.

part of group

// Every hoist gets the same kind of order, so whatever ends a move stops them all on that tick.
pub spec fn Group.calls_for(self, order: Order, readings: [Reading], i: Int) -> Bool {
  require 0 <= i < readings.size, readings.size == @rig.hoists.size

  hoist = @rig.hoists[i]
  load = max(Int(readings[i].load), hoist.min_load)
  order.release_brake == @is_released() and match order.motor {
    :off => @phase is :parked | :starting
    :hold(force) if @phase is :proving | :releasing =>
      force == (min(max(load, @greater_load(readings, i)), hoist.max_load) * 6).ceil_div(5)
    :hold(force) => @phase is :stopping | :holding(_)
      and force == min(max(load, Int(@watches[i].trusted_load)), hoist.max_load)
    :run(velocity) =>
      @phase is :moving and velocity.abs() <= hoist.top_speed and @watches[i].ordered == velocity
  }
}

// The shared position starts midway between the hoists, and only moves while they may.
spec fn Group.sets_the_pace(self, before: Group, readings: [Reading], report: Report) -> Bool {
  require readings.size == @rig.hoists.size

  if @phase is :moving {
    @paces(before.pacer, readings, report.velocity)
  } else if before.phase is :starting {
    report.velocity == 0
      and @pacer.start == (report.lowest + report.highest) / 2
      and @pacer.position_nm == @pacer.start * 1000
  } else {
    report.velocity == 0 and @pacer == before.pacer
  }
}

// While the group moves, the shared position waits for every hoist as it advances, and doesn't
// stand still unless one is trailing.
spec fn Group.paces(self, before: Pacer, readings: [Reading], velocity: Int) -> Bool {
  require readings.size == @rig.hoists.size

  @pacer.advances_from(before, velocity, @rig, @must_creep(readings))
    and @pacer.eases_from(before, velocity, @rig)
    and (every i in 0..readings.size {
      @pacer.waits_for(height_of(@rig, readings, i), before, @rig)
    })
    and (@pacer.position_nm != before.position_nm
      or any i in 0..readings.size { not before.may_go_on(height_of(@rig, readings, i), @rig) })
}

// The most speed that the shared position may have on the tick of these readings.
spec fn Group.allowed_speed(self, readings: [Reading]) -> Int {
  require readings.size == @rig.hoists.size

  @pacer.allowed_speed(@rig, @must_creep(readings))
}

spec fn Group.has_hoists_follow(
  self,
  before: Group,
  readings: [Reading],
  orders: [Order],
  report: Report,
) -> Bool {
  require readings.size == orders.size == @rig.hoists.size == before.rig.hoists.size

  allowed = before.allowed_speed(readings)
  every i, order in orders {
    if order.motor is :run(speed) {
      speed == following_speed(@rig, before.pacer, allowed, report.velocity, readings, i)
    }
  }
}

// A hoist runs at the shared velocity, and may add a quarter of the allowed speed to catch up.
// It only runs toward the target, and no faster than would land it there.
spec fn following_speed(
  rig: Rig,
  pacer: Pacer,
  allowed: Int,
  velocity: Int,
  readings: [Reading],
  i: Int,
) -> Int {
  require 0 <= i < readings.size, readings.size == rig.hoists.size

  behind = pacer.position() - height_of(rig, readings, i)
  quarter = (allowed + 3) / 4
  top_speed = rig.hoists[i].top_speed
  speed = max(-top_speed, min(velocity + max(-quarter, min(behind * rig.gain, quarter)), top_speed))
  landing = landing_speed(rig, pacer, height_of(rig, readings, i))
  if landing >= 0 { max(0, min(speed, landing)) } else { min(0, max(speed, landing)) }
}

spec fn landing_speed(rig: Rig, pacer: Pacer, height: Int) -> Int {
  (pacer.target - height) * 1000 / rig.tick_ms
}
