// What the laws in proved.stet see of a group's private state. This is only used by claims, and is
// never compiled.

part of group

pub spec fn Group.is_new(self) -> Bool { @rest is :unmeasured }
pub spec fn Group.is_resting(self) -> Bool { @rest is :resting }
pub spec fn Group.is_clearing(self) -> Bool { @is_clear_requested }
pub spec fn Group.is_setting_down(self) -> Bool { @is_set_down }
pub spec fn Group.latest_cause(self) -> Cause? { @cause }
pub spec fn Group.latest_speed(self) -> Int { @pacer.velocity.abs() }

// This ticket is spent and nothing is moving, or a stop will see to both on the next tick.
pub spec fn Group.has_canceled(self, ticket: Ticket) -> Bool {
  (@first_unspent() > ticket and (@is_stop_requested or not @is_under_way()))
    or (@is_stop_requested and @ticket() == ticket)
}

// How long after the latest tick the motors are sure to stay on, following a release.
pub spec fn Group.powered_for_ms(self) -> Int {
  match @phase {
    :releasing | :moving => @rig.tick_ms + @rig.brake_close_ms
    :stopping => if @rest is :released { @time_left_ms } else { 0 }
    :parked | :starting | :proving | :holding(_) => 0
  }
}

// Whether a hoist has been told to go this far, all while its counter showed about this count.
pub spec fn Group.awaits_headway(self, i: Int, count: u32, travel_nm: Int) -> Bool {
  0 <= i < @watches.size
    and if @watches[i].is_still_at(count) {
      travel_nm == @watches[i].told_nm(@rig)
    } else {
      travel_nm == 0 and not @is_released()
    }
}

// Whether a move is either ramping down, or will be stopped on the next tick.
pub spec fn Group.is_winding_down(self) -> Bool {
  @phase is :moving and (@pacer.is_eased or @is_stop_requested)
}

// The known loads are within their limits, and stand in for the ones that the motors last proved.
pub spec fn Group.relies_on_known_loads(self) -> Bool {
  @known_loads.size == @rig.hoists.size and every i, hoist in @rig.hoists {
    hoist.min_load <= @known_loads[i] <= hoist.max_load
      and @watches[i].trusted_load == @known_loads[i]
  }
}
