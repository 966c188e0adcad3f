// Lifts one frame on several unequal chain hoists, keeps it level, and stops them all together.

pub module

import ./driver/cause
import ./driver/rig
import ./driver/signals
import ./driver/units

pub type Rig = rig.Rig
pub type Hoist = rig.Hoist
pub type LoadLimit = rig.LoadLimit

pub type Reading = signals.Reading
pub type BrakePosition = signals.BrakePosition

pub type Cause = cause.Cause
pub type Tilt = cause.Tilt

pub const mm = units.mm
pub const meter = units.meter

pub type Height = units.Height
pub type MeasuredHeight = units.MeasuredHeight
pub type Distance = units.Distance
pub type Speed = units.Speed
pub type Acceleration = units.Acceleration
pub type TickMilliseconds = units.TickMilliseconds
