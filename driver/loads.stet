// How the loads that the sensors show compare with the known ones, from the rigging plot.

import ./rig { Hoist, LoadLimit, Rig }
import ./signals { Reading }
import ./units { Force }

pub type Weight = usual | heavy | light

// Whether a hoist shows more than its shift limit above a load, or below it.
pub fn weigh(hoist: Hoist, reading: Reading, against: Force) -> Weight {
  excess = Int(reading.load) - Int(against)
  if excess.abs() <= hoist.max_load_shift { :usual } else if excess > 0 { :heavy } else { :light }
}

// A hoist that shows more than its shift limit above its known load, or below it.
pub type UnusualLoad = heavy(Size) | light(Size)

pub UnusualLoad is Shown {
  fn text(self) -> Text {
    match self {
      :heavy(hoist) => "hoist {hoist} is heavy"
      :light(hoist) => "hoist {hoist} is light"
    }
  }
}

// Why a group refused a list of known loads.
pub type LoadRefusal = not_parked | wrong_count | outside_limits(Size)

pub LoadRefusal is Shown {
  fn text(self) -> Text {
    match self {
      :not_parked => "the group isn't parked"
      :wrong_count => "there isn't one load for each hoist"
      :outside_limits(hoist) => "hoist {hoist}'s known load is outside its limits"
    }
  }
}

// Whether every tick of a move has shown a hoist more than half its shift limit above its known
// load, or below it. Both are kept, since the move's direction can change while it's starting.
pub data Streak { is_above: Bool = true, is_below: Bool = true }

pub fn Streak.note(edit self, hoist: Hoist, known: LoadLimit, reading: Reading) {
  excess = Int(reading.load) - known
  if 2 * excess <= hoist.max_load_shift { @is_above = false }
  if -2 * excess <= hoist.max_load_shift { @is_below = false }
}

pub fn first_unusual_load(rig: Rig, known_loads: [LoadLimit], readings: [Reading]) -> UnusualLoad? {
  require known_loads.size <= readings.size, readings.size == rig.hoists.size

  for index, known in known_loads {
    match weigh(rig.hoists[index], readings[index], against: i32(known)) {
      :heavy => return :heavy(index)
      :light => return :light(index)
      :usual => {}
    }
  }

  none
}
