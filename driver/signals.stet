// What passes between the driver and one hoist on each tick.

import ./units { Force, Velocity }

// Where a brake's switches say that it is. Only a closed brake holds the load, and only an open one
// lets the motor turn.
pub type BrakePosition = closed | between | open

pub data Reading { count: u32, load: Force, torque: Force, brake: BrakePosition }

pub type Motor =
  | off
  // Keep the chain still. While the brake is closed, pull against it with this many newtons, and
  // once it isn't, with whatever it takes.
  | hold(Int)
  | run(Velocity)

// The default is a hoist at rest.
pub data Order { motor: Motor = :off, release_brake: Bool = false }
