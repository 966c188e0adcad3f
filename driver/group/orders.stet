// What each hoist is told, once the tick's decision has been made.

part of group

// Writes each hoist's order, and returns the shared position's velocity.
fn Group.give_orders(
  edit self,
  readings: [Reading],
  trailing: MeasuredHeight,
  is_creeping: Bool,
  edit orders: [Order],
) -> Velocity {
  require readings.size == @rig.hoists.size, orders.size == @rig.hoists.size
  proved require not @has_eased_out()
  proved require is_creeping or not @is_set_down

  spec allowed = (old @pacer).allowed_speed(old @rig, is_creeping)

  claim every i, order in orders { @calls_for(order, readings, i) }
  claim every i, watch in old @watches {
    @watches[i].has_loads_of(watch)
      and @watches[i].count == watch.count
      and @watches[i].unseen_nm == watch.unseen_nm
      and (@phase is :moving or @watches[i].ordered == watch.ordered)
  }

  claim if @phase is :moving {
    @pacer.advances_from(old @pacer, result, @rig, is_creeping)
      and @pacer.eases_from(old @pacer, result, @rig)
      and (@pacer.slows_gently_from(old @pacer, @rig)
        or not (old @pacer).is_kept_up_with(trailing, @rig))
      and @pacer.waits_for(trailing, old @pacer, @rig)
      and (@pacer.position_nm != old @pacer.position_nm
        or not (old @pacer).may_go_on(trailing, @rig))
  } else {
    result == 0 and @pacer == old @pacer
  }

  claim every i, order in orders {
    if order.motor is :run(speed) {
      speed == following_speed(@rig, old @pacer, allowed, result, readings, i)
    }
  }

  if @phase is not :moving {
    for index, reading in readings { orders[index] = @standing_order(index, reading) }

    return 0
  }

  // Catching up is kept gentle, so that a slow move is slow for every hoist.
  max_correction = @pacer.speed_limit(@rig, is_creeping).ceil_div(4)
  position = @pacer.position()
  velocity = @pacer.advance(@rig, trailing, is_creeping)
  for index, hoist in @rig.hoists {
    height = hoist.height_at(readings[index].count)
    correction = ((position - height) * @rig.gain).clamp(-max_correction, max_correction)
    following = (velocity + correction).clamp(-hoist.top_speed, hoist.top_speed)

    // A hoist that's ahead waits for the others, since it may have no room beyond the target.
    landing = (@pacer.target - height) * 1000 / @rig.tick_ms
    ordered = following.clamp(min(landing, 0), max(landing, 0))
    @watches[index].ordered = ordered
    orders[index] = Order { motor: :run(ordered), release_brake: true }
  }

  velocity
}

fn Group.standing_order(self, index: Size, reading: Reading) -> Order {
  require @phase is not :moving, index < @rig.hoists.size

  hoist = @rig.hoists[index]

  // A faulty sensor mustn't make a motor pull far harder than its hoist is meant to, or let go.
  load = Int(reading.load).clamp(hoist.min_load, hoist.max_load)
  to_prove = Int(@load_to_prove(index, reading)).clamp(load, hoist.max_load)
  asked = (to_prove * asked_percent).ceil_div(100)
  match @phase {
    :parked | :starting => Order {}
    :proving => Order { motor: :hold(asked) }
    :releasing => Order { motor: :hold(asked), release_brake: true }
    // The stop may be for a load sensor that has failed, so a reading that has fallen isn't
    // trusted.
    :stopping | :holding(_) => Order {
      motor: :hold(Int(@watches[index].trusted_load).clamp(load, hoist.max_load)),
    }
    :moving => never
  }
}
