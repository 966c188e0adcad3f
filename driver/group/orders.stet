// What each hoist is told, once the tick's decision has been made.

part of group

// Has every hoist follow the shared position, which has just advanced from where `earlier` had it.
fn Group.give_running_orders(
  edit self,
  readings: [Reading],
  earlier: Pacer,
  is_creeping: Bool,
  edit orders: [Order],
) {
  require readings.size == @rig.hoists.size, orders.size == @rig.hoists.size
  proved require @phase is :moving and earlier.target == @pacer.target

  spec allowed = earlier.allowed_speed(old @rig, is_creeping)

  claim identical(self, Group { ..old self, watches: @watches })
  claim every i, order in orders { @calls_for(order, readings, i) }
  claim every i, watch in old @watches {
    @watches[i].has_loads_of(watch)
      and @watches[i].count == watch.count
      and @watches[i].unseen_nm == watch.unseen_nm
  }

  claim every i, order in orders {
    order.motor is :run(speed)
      and speed == following_speed(@rig, earlier, allowed, @pacer.velocity, readings, i)
  }

  // Catching up is kept gentle, so that a slow move is slow for every hoist.
  max_correction = earlier.speed_limit(@rig, is_creeping).ceil_div(4)
  position = earlier.position()
  velocity = @pacer.velocity
  for index, hoist in @rig.hoists {
    height = hoist.height_at(readings[index].count)
    correction = ((position - height) * @rig.gain).clamp(-max_correction, max_correction)
    following = (velocity + correction).clamp(-hoist.top_speed, hoist.top_speed)

    // A hoist that's ahead waits for the others, since it may have no room beyond the target.
    landing = (@pacer.target - height) * 1000 / @rig.tick_ms
    ordered = following.clamp(min(landing, 0), max(landing, 0))
    @watches[index].ordered = ordered
    orders[index] = Order { motor: :run(ordered), release_brake: true }
  }
}

fn Group.give_standing_orders(self, readings: [Reading], edit orders: [Order]) {
  require readings.size == @rig.hoists.size, orders.size == @rig.hoists.size
  proved require @phase is not :moving

  claim every i, order in orders { @calls_for(order, readings, i) }

  for index, reading in readings { orders[index] = @standing_order(index, reading) }
}

fn Group.standing_order(self, index: Size, reading: Reading) -> Order {
  require index < @rig.hoists.size
  proved require @phase is not :moving

  hoist = @rig.hoists[index]
  match @phase {
    :parked | :starting => Order {}
    :proving | :releasing => {
      load = load_to_hold(hoist, reading, at_least: @load_to_prove(index, reading))
      Order {
        motor: :hold((load * asked_percent).ceil_div(100)),
        release_brake: @phase is :releasing,
      }
    }
    // The stop may be for a load sensor that has failed, so a reading that has fallen isn't
    // trusted.
    :stopping | :holding(_) => Order {
      motor: :hold(load_to_hold(hoist, reading, at_least: @watches[index].trusted_load)),
    }
    :moving => never
  }
}

// A faulty sensor mustn't make a motor pull far harder than its hoist is meant to, or let go.
fn load_to_hold(hoist: Hoist, reading: Reading, at_least: Force) -> LoadLimit {
  Int(max(reading.load, at_least)).clamp(hoist.min_load, hoist.max_load)
}
