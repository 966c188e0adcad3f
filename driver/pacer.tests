import ./rig { Hoist }
import ./units { Acceleration, TickMilliseconds, mm }

const hoist = Hoist {
  top_speed: mm,
  nanometers_per_count: 1000,
  min_load: 1,
  max_load: 1,
  max_load_shift: 1,
}

const usual = Rig { hoists: [hoist], lowest_target: 0, highest_target: meter }

test "a meter at 100 mm/s takes ten seconds, and half a second more for the ramps" {
  var pacer = Pacer(0, each(meter, -meter), 100 * mm), ticks = 0
  while not pacer.has_arrived() {
    _ = pacer.advance(usual, pacer.position())
    ticks += 1
    if ticks == 525 { expect pacer.percent_at(pacer.position()) == 50 }
  }

  expect ticks == 1049 and pacer.percent_at(pacer.position()) == 100
}

type BriskSpeed = Int where 10 * mm <= it <= 10 * meter

test "it ramps within its limits, and lands gently on the target" (
  start: i16,
  target: i16,
  speed: BriskSpeed,
  acceleration: Acceleration,
  tick_ms: TickMilliseconds,
) {
  rig = Rig { ..usual, acceleration, tick_ms, max_height_difference: 10 * meter }
  step = acceleration * tick_ms / 1000
  var pacer = Pacer(start, target, speed), planned = 0
  while not pacer.has_arrived() {
    before = pacer
    planned = pacer.next_speed(rig, pacer.position(), is_creeping: false)
    velocity = pacer.advance(rig, pacer.position())
    expect velocity.abs() <= planned <= speed and (planned - before.speed()).abs() <= step
    expect velocity.abs() == planned or pacer.has_arrived()
    expect pacer.remaining_nm() < before.remaining_nm()
    expect min(start, target) <= pacer.position() <= max(start, target)
  }

  expect pacer.position() == target and planned <= 2 * step
}

test "it waits 10 mm ahead of a hoist that doesn't move" {
  direction = each(1, -1)
  rig = Rig { ..usual, tick_ms: each(1, 10, 100) }
  var pacer = Pacer(0, direction * meter, 500 * mm)
  for _ in 0..2000 { _ = pacer.advance(rig, 0) }
  expect pacer.position() == direction * 10 * mm and pacer.is_held_back(rig, 0)
  expect pacer.advance(rig, 0) == 0
}

test "it settles at the speed of a slow hoist" {
  var pacer = Pacer(0, meter, 100 * mm), height = 0
  for _ in 0..500 {
    _ = pacer.advance(usual, height)
    height = min(height + 400, pacer.position())
  }

  expect pacer.advance(usual, height) == 40 * mm
}

test "it slows evenly from the creep speed too" {
  var pacer = Pacer(0, meter, 100 * mm)
  for _ in 0..100 {
    _ = pacer.advance(usual, pacer.position(), is_creeping: true)
  }

  expect pacer.advance(usual, pacer.position() - 6 * mm, is_creeping: true) == 8 * mm
}

test "it waits for a hoist as usual on its way down to the creep speed" {
  (lead, speed) = each((5 * mm, 98 * mm), (6 * mm, 80 * mm), (9 * mm, 20 * mm), (10 * mm, 0))
  var pacer = Pacer(0, meter, 100 * mm)
  for _ in 0..100 { _ = pacer.advance(usual, pacer.position()) }
  expect pacer.advance(usual, pacer.position() - lead, is_creeping: true) == speed
}

test "it gains or loses a step on each tick, toward its own speed or the creep speed" (
  speed: BriskSpeed,
  creep_speed: Speed,
  acceleration: Acceleration,
  tick_ms: TickMilliseconds,
  spells: [u8; 4],
) {
  rig = Rig { ..usual, creep_speed, acceleration, tick_ms, max_height_difference: 10 * meter }
  step = acceleration * tick_ms / 1000
  var pacer = Pacer(-1000 * meter, 1000 * meter, speed), latest = 0
  for spell, ticks in spells {
    is_creeping = spell % 2 == 1
    goal = if is_creeping { min(speed, creep_speed) } else { speed }
    for _ in 0..ticks {
      latest = goal.clamp(latest - step, latest + step)
      expect pacer.advance(rig, pacer.position(), is_creeping) == latest
    }
  }
}

test "it slows evenly as its lead grows from 5 mm to 10 mm" {
  direction = each(1, -1)
  (lead, speed) = each((5 * mm, 100 * mm), (6 * mm, 80 * mm), (9 * mm, 20 * mm), (10 * mm, 0))
  var pacer = Pacer(0, direction * meter, 100 * mm)
  for _ in 0..100 { _ = pacer.advance(usual, pacer.position()) }
  expect pacer.advance(usual, pacer.position() - direction * lead) == direction * speed
}

test "eased on any tick, it loses a step on each one after, unless the target cuts that short" (
  target: i16,
  speed: BriskSpeed,
  acceleration: Acceleration,
  tick_ms: TickMilliseconds,
  ticks: u8,
) {
  rig = Rig { ..usual, acceleration, tick_ms, max_height_difference: 10 * meter }
  step = acceleration * tick_ms / 1000
  var pacer = Pacer(0, target, speed), latest = 0
  for _ in 0..ticks { latest = pacer.advance(rig, pacer.position()).abs() }
  pacer.ease()
  while latest > step {
    expect not pacer.has_run_down(rig)
    latest = min(latest - step, pacer.remaining_nm() / tick_ms)
    expect pacer.advance(rig, pacer.position()) == Int(target).sign() * latest
  }

  expect pacer.has_run_down(rig)
}

test "once eased, it doesn't win back the speed that it lost by creeping or waiting" {
  (lead, is_creeping, speed) =
    each((0, true, 98 * mm), (9 * mm, true, 20 * mm), (9 * mm, false, 20 * mm))
  var pacer = Pacer(0, meter, 100 * mm)
  for _ in 0..100 { _ = pacer.advance(usual, pacer.position()) }
  pacer.ease()
  expect pacer.advance(usual, pacer.position() - lead, is_creeping) == speed
  expect pacer.advance(usual, pacer.position()) == speed - 2 * mm
}

test "an ease takes the distances and times that README.md gives" {
  (speed, travel, time_ms) = each(
    (10 * mm, 200, 50),
    (100 * mm, 24_500, 500),
    (200 * mm, 99 * mm, 1000),
    (500 * mm, 622_500, 2500),
  )

  var pacer = Pacer(0, 10 * meter, speed), ticks = 1
  while pacer.advance(usual, pacer.position()) < speed {}
  eased_at = pacer.position()
  pacer.ease()
  while not pacer.has_run_down(usual) {
    _ = pacer.advance(usual, pacer.position())
    ticks += 1
  }

  expect pacer.position() - eased_at == travel and ticks * usual.tick_ms == time_ms
}
