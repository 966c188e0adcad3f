// Lifts one frame on several unequal chain hoists, keeps it level, and stops them all together.

pub module

import ./driver/cause
import ./driver/group
import ./driver/loads
import ./driver/rig
import ./driver/signals
import ./driver/units

pub type Group = group.Group
pub type Move = group.Move
pub type Ticket = group.Ticket
pub type Refusal = group.Refusal
pub type LoadRefusal = loads.LoadRefusal

pub type Rig = rig.Rig
pub type Hoist = rig.Hoist
pub type LoadLimit = rig.LoadLimit

pub type Reading = signals.Reading
pub type BrakePosition = signals.BrakePosition
pub type Order = signals.Order
pub type Motor = signals.Motor

pub type Report = group.Report
pub type Phase = group.Phase
pub type Cause = cause.Cause
pub type Tilt = cause.Tilt
pub type UnusualLoad = loads.UnusualLoad

pub const mm = units.mm
pub const meter = units.meter

pub type Height = units.Height
pub type MeasuredHeight = units.MeasuredHeight
pub type Distance = units.Distance
pub type Speed = units.Speed
pub type Velocity = units.Velocity
pub type Acceleration = units.Acceleration
pub type Force = units.Force
pub type Milliseconds = units.Milliseconds
pub type TickMilliseconds = units.TickMilliseconds
