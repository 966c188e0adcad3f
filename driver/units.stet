// The driver works in whole numbers, so a rehearsal gives the same answers on every machine. The
// ranges are far beyond any stage, and are there to show that no sum can overflow.

// Lengths are in micrometers, so write them as `20 * mm` or `6 * meter`.
pub const mm = 1000
pub const meter = 1000 * mm

pub type Height = Int where -1000 * meter <= it <= 1000 * meter
pub type Distance = Int where 1 <= it <= 1000 * meter

// Any height that a chain counter can show, even a broken one.
pub type MeasuredHeight = Int where -(1 << 45) <= it <= 1 << 45

// Micrometers per second. A positive velocity lifts the frame.
pub type Speed = Int where 1 <= it <= 10 * meter
pub type Velocity = Int where -10 * meter <= it <= 10 * meter

// Micrometers per second squared.
pub type Acceleration = Int where mm <= it <= 10 * meter

// Newtons. A torque is given as the pull that it puts on the chain, so that it compares with a
// load. Every value is allowed, since a sensor may show anything.
pub type Force = i32

pub type Milliseconds = Int where 0 <= it <= 3_600_000
pub type TickMilliseconds = Int where 1 <= it <= 100
