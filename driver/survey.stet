// What one tick's readings say about the whole frame, whatever the group is doing.

import ./cause { Cause, Tilt }
import ./rig { Rig }
import ./signals { Reading }
import ./units { Distance, MeasuredHeight }

pub data Point { hoist: Size, height: MeasuredHeight }

// The hazard is the first slack chain or overload, or else too great a height difference.
pub data Survey { lowest: Point, highest: Point, hazard: Cause? }

pub fn Survey.new(rig: Rig, readings: [Reading]) -> Survey {
  require readings.size == rig.hoists.size

  first = Point { hoist: 0, height: rig.hoists[0].height_at(readings[0].count) }
  var lowest = first, highest = first
  var hazard: Cause? = none
  for index, hoist in rig.hoists {
    reading = readings[index]
    height = hoist.height_at(reading.count)
    if height < lowest.height { lowest = Point { hoist: index, height } }
    if height > highest.height { highest = Point { hoist: index, height } }
    if reading.load < hoist.min_load and hazard is none { hazard = :slack_chain(index) }
    if reading.load > hoist.max_load and hazard is none { hazard = :overload(index) }
  }

  if highest.height - lowest.height > rig.max_height_difference and hazard is none {
    hazard = :out_of_level(Tilt { low: lowest.hoist, high: highest.hoist })
  }

  Survey { lowest, highest, hazard }
}

pub fn Survey.middle(self) -> MeasuredHeight { (@lowest.height + @highest.height) / 2 }

// The hoist that has furthest to go.
pub fn Survey.trailing(self, is_lifting: Bool) -> Point {
  if is_lifting { @lowest } else { @highest }
}

// Returns the hoist that's furthest from a height, if it's more than `limit` away.
pub fn Survey.hoist_beyond(self, limit: Distance, height: MeasuredHeight) -> Size? {
  below = height - @lowest.height
  above = @highest.height - height
  if max(below, above) <= limit { return none }
  if below >= above { @lowest.hoist } else { @highest.hoist }
}
