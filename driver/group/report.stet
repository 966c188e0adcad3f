// What each tick tells the caller.

part of group

pub data Report {
  phase: Phase,
  // Why the group stopped, from the tick of the stop until the next move starts.
  cause: Cause?,
  // A slack chain, an overload or a tilt that this tick's readings show, in any phase.
  hazard: Cause?,
  // The first hoist that this tick's readings show to be heavy or light, in any phase.
  unusual_load: UnusualLoad?,
  // Every move is refused until the lock is cleared.
  is_locked: Bool,
  // How much of the latest move the frame has covered. It's 100 only once the frame has arrived.
  percent: Int,
  // The heights of the lowest hoist and the highest.
  lowest: MeasuredHeight,
  highest: MeasuredHeight,
  // The shared position's velocity, and the hoist that it's slowing for.
  velocity: Velocity,
  slowed_by: Size?,
}

fn Group.report(self, survey: Survey, unusual_load: UnusualLoad?, slowed_by: Size?) -> Report {
  proved require survey.lowest.height <= survey.highest.height

  claim 0 <= result.percent <= 100 and (result.percent == 100) == (@cause == :arrived)
  claim result.percent == 100 or @pacer.is_progress(result.percent, result.lowest, result.highest)

  Report {
    phase: @phase,
    cause: @cause,
    hazard: survey.hazard,
    unusual_load,
    is_locked: @is_locked,
    percent: if @cause == :arrived { 100 } else { min(@pacer.percent_at(survey.middle()), 99) },
    lowest: survey.lowest.height,
    highest: survey.highest.height,
    velocity: if @phase is :moving { @pacer.velocity } else { 0 },
    slowed_by,
  }
}
