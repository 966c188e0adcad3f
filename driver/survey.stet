// What one tick's readings say about the whole frame, whatever the group is doing.

import ./cause { Cause, Tilt }
import ./rig { Rig }
import ./rules { height_of, is_safe, shows_hazard }
import ./signals { Reading }
import ./units { Distance, MeasuredHeight }

pub data Point { hoist: Size, height: MeasuredHeight }

// The hazard is the first slack chain or overload, or else too great a height difference.
pub data Survey { lowest: Point, highest: Point, hazard: Cause? }

pub fn Survey.new(rig: Rig, readings: [Reading]) -> Survey {
  require readings.size == rig.hoists.size

  claim result.describes(rig, readings)

  first = Point { hoist: 0, height: rig.hoists[0].height_at(readings[0].count) }
  var lowest = first, highest = first
  var hazard: Cause? = none
  for index, hoist in rig.hoists {
    // This is why comparing the two extremes covers every pair of hoists.
    invariant every i in 0..index {
      lowest.height <= height_of(rig, readings, i) <= highest.height
    }

    invariant match hazard {
      some(found) => shows_hazard(rig, readings, found)
      none => every i in 0..index {
        rig.hoists[i].min_load <= readings[i].load <= rig.hoists[i].max_load
      }
    }

    reading = readings[index]
    height = hoist.height_at(reading.count)
    if height < lowest.height { lowest = Point { hoist: index, height } }
    if height > highest.height { highest = Point { hoist: index, height } }
    if reading.load < hoist.min_load and hazard is none { hazard = :slack_chain(index) }
    if reading.load > hoist.max_load and hazard is none { hazard = :overload(index) }
  }

  if highest.height - lowest.height > rig.max_height_difference and hazard is none {
    hazard = :out_of_level(Tilt { low: lowest.hoist, high: highest.hoist })
  }

  Survey { lowest, highest, hazard }
}

pub fn Survey.middle(self) -> MeasuredHeight { (@lowest.height + @highest.height) / 2 }

// The hoist that has furthest to go.
pub fn Survey.trailing(self, is_lifting: Bool) -> Point {
  if is_lifting { @lowest } else { @highest }
}

// Returns the hoist that's furthest from a height, if it's more than `limit` away.
pub fn Survey.hoist_beyond(self, limit: Distance, height: MeasuredHeight) -> Size? {
  below = height - @lowest.height
  above = @highest.height - height
  if max(below, above) <= limit { return none }
  if below >= above { @lowest.hoist } else { @highest.hoist }
}

pub spec fn Survey.describes(self, rig: Rig, readings: [Reading]) -> Bool {
  require readings.size == rig.hoists.size

  @lowest.is_measured(rig, readings)
    and @highest.is_measured(rig, readings)
    and (every i in 0..readings.size {
      @lowest.height <= height_of(rig, readings, i) <= @highest.height
    })
    and match @hazard {
      some(hazard) => shows_hazard(rig, readings, hazard)
      none => is_safe(rig, readings)
    }
}

spec fn Point.is_measured(self, rig: Rig, readings: [Reading]) -> Bool {
  require readings.size == rig.hoists.size

  @hoist < readings.size and @height == height_of(rig, readings, @hoist)
}
