// What passes between the driver and one hoist on each tick.

import ./units { Force }

// Where a brake's switches say that it is. Only a closed brake holds the load, and only an open one
// lets the motor turn.
pub type BrakePosition = closed | between | open

pub data Reading { count: u32, load: Force, torque: Force, brake: BrakePosition }
