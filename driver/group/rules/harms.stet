// The harms that no tick may do, worded without looking at the rules. This is only used by claims,
// and is never compiled.

part of group

// Dropping the frame

spec fn Group.proves_before_releasing(
  self,
  before: Group,
  readings: [Reading],
  orders: [Order],
) -> Bool {
  require readings.size == @rig.hoists.size

  every order in orders {
    if order.release_brake and not before.is_released() {
      (every reading in readings { proves_torque(reading) })
        and every i, known in @known_loads { Int(readings[i].torque) * 10 >= known * 11 }
    }
  }
}

spec fn takes_back_a_faded_release(readings: [Reading], orders: [Order]) -> Bool {
  require readings.size == orders.size

  every i, order in orders {
    if order.release_brake and readings[i].brake is :closed {
      readings[i].torque >= readings[i].load > 0
    }
  }
}

spec fn runs_or_rests_with_the_brakes(readings: [Reading], orders: [Order]) -> Bool {
  every order in orders {
    match order.motor {
      :run(_) => every reading in readings { reading.brake is :open }
      :off => not order.release_brake and every reading in readings { reading.brake is :closed }
      :hold(_) => true
    }
  }
}

// A motor doesn't let go by holding with too little, even if its load sensor has failed.
spec fn Group.holds_hard_enough(self, readings: [Reading], orders: [Order]) -> Bool {
  require readings.size == orders.size == @rig.hoists.size

  every i, hoist in @rig.hoists {
    if orders[i].motor is :hold(force) {
      force > 0 and force >= min(readings[i].load, hoist.max_load)
    }
  }
}

// Hiding a danger

// No brake is kept open, and no stop passes for an ordinary one, while a motor has let go.
spec fn Group.stops_if_a_motor_lets_go(
  self,
  readings: [Reading],
  orders: [Order],
  report: Report,
) -> Bool {
  require readings.size == @rig.hoists.size

  every i, reading in readings {
    if has_let_go(reading, @watches[i].trusted_load) {
      (every order in orders { is_stop(order) })
        and report.cause is not some(:arrived | :requested | :set_down(_))
    }
  }
}

// From an arrival until the group has parked, the frame is only said to have arrived while it's
// there.
spec fn Group.only_arrives_at_the_target(
  self,
  before: Group,
  readings: [Reading],
  report: Report,
) -> Bool {
  require readings.size == @rig.hoists.size

  if report.cause != :arrived or before.phase is :parked or @is_under_way() { return true }
  every i in 0..readings.size {
    not is_beyond_margin(@rig, height_of(@rig, readings, i), @pacer.target)
  }
}

// Moving the shared position carelessly

// How far a tick raised the shared position. Finding where it starts doesn't count.
spec fn Group.travel_nm(self, before: Group) -> Int {
  if before.phase is :starting { 0 } else { @pacer.position_nm - before.pacer.position_nm }
}

// It doesn't pull on a snag, or lower a frame that has landed, unasked.
spec fn Group.spares_unusual_loads(self, before: Group, readings: [Reading]) -> Bool {
  require readings.size == @rig.hoists.size

  every i in 0..readings.size {
    not (@travel_nm(before) > 0 and @is_heavy(readings, i))
      and not (@travel_nm(before) < 0 and @is_light(readings, i) and not @is_set_down)
  }
}

spec fn Group.creeps_when_it_must(self, before: Group, readings: [Reading]) -> Bool {
  require readings.size == @rig.hoists.size

  limit = max(@rig.creep_speed, before.pacer.a_step_slower(@rig))
  not @must_creep(readings) or @travel_nm(before).abs() <= limit * @rig.tick_ms
}

spec fn Group.sets_down_slowly(self, before: Group, readings: [Reading]) -> Bool {
  require readings.size == before.rig.hoists.size

  if not @is_set_down { return true }
  @travel_nm(before).abs() <= @rig.creep_speed * @rig.tick_ms
    and before.allowed_speed(readings) <= @rig.creep_speed
}

// While the hoists keep up, it's never asked to slow down more sharply than they can follow.
spec fn Group.slows_gently(self, before: Group, readings: [Reading]) -> Bool {
  require readings.size == @rig.hoists.size

  if @phase is not :moving { return true }
  @pacer.slows_gently_from(before.pacer, @rig) or any i in 0..readings.size {
    not before.pacer.is_kept_up_with(height_of(@rig, readings, i), @rig)
  }
}

// Sending a hoist too far or too fast

// No order takes a hoist away from the target or past it, so none takes it out of the rig's range.
spec fn Group.sends_toward_the_target(self, readings: [Reading], orders: [Order]) -> Bool {
  require readings.size == orders.size == @rig.hoists.size

  every i, order in orders {
    if order.motor is :run(speed) {
      to_go_nm = (@pacer.target - height_of(@rig, readings, i)) * 1000
      min(to_go_nm, 0) <= speed * @rig.tick_ms <= max(to_go_nm, 0)
    }
  }
}

// While a hoist trails by half the allowed height difference, none is sent on past the position.
spec fn Group.sends_none_ahead(self, before: Group, readings: [Reading], orders: [Order]) -> Bool {
  require readings.size == orders.size == @rig.hoists.size

  every i, order in orders {
    if order.motor is :run(speed) and speed != 0 and speed.sign() == before.pacer.direction() {
      before.pacer.lead_over(height_of(@rig, readings, i)) > 0 or every j in 0..readings.size {
        before.pacer.lead_over(height_of(@rig, readings, j)) < @rig.max_height_difference / 2
      }
    }
  }
}

// A hoist is only sent in the move's direction or toward the shared position, and never much faster
// than is allowed. Unless it's waiting or landing on the target, what it adds to the shared
// velocity narrows its gap, by no more than half.
spec fn is_gentle(
  speed: Int,
  allowed: Int,
  velocity: Int,
  rig: Rig,
  pacer: Pacer,
  height: Int,
) -> Bool {
  behind = pacer.position() - height
  extra = speed - velocity
  narrows_gently = (extra == 0 or extra.sign() == behind.sign())
    and extra.abs() * rig.tick_ms <= behind.abs() * 500
  (speed == 0 or speed.sign() == pacer.direction() or speed.sign() == behind.sign())
    and 4 * speed.abs() <= 5 * allowed + 3
    and (speed == 0 or speed == landing_speed(rig, pacer, height) or narrows_gently)
}

proof fn following_is_gentle(
  rig: Rig,
  pacer: Pacer,
  allowed: Int,
  velocity: Int,
  readings: [Reading],
  i: Int,
) {
  require 0 <= i < readings.size, readings.size == rig.hoists.size
  require velocity.abs() <= allowed <= rig.hoists[i].top_speed
  require velocity == 0 or velocity.sign() == pacer.direction()

  spec speed = following_speed(rig, pacer, allowed, velocity, readings, i)
  claim is_gentle(speed, allowed, velocity, rig, pacer, height_of(rig, readings, i))

  gap = (pacer.position() - height_of(rig, readings, i)).abs()

  // The rig keeps gain times tick_ms within 500, so a tick closes at most half of the gap.
  prove speed == 0
    or speed == landing_speed(rig, pacer, height_of(rig, readings, i))
    or (speed - velocity).abs() * rig.tick_ms <= gap * (rig.gain * rig.tick_ms)
}
