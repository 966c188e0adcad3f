// Which commands are accepted, and what cancels a ticket.

import ../units { meter }

// Refusals

test "a move is refused if the group is busy, or the target is out of range" {
  var busy = Bench(each(:starting, :moving, :stopping)), parked = Bench(:parked)
  expect busy.start(0) fails :not_parked
  expect parked.start(each(-1, meter + 1)) fails :target_out_of_range
  parked.expect_orders(5, Order {})
}

test "each refusal says what's wrong" {
  expect Refusal.all.map(refusal => "{refusal}") == [
    "the group isn't parked",
    "the command wasn't made since the group last parked",
    "the target is outside the rig's range",
    "the group is locked until a rigger clears it",
    "a set-down needs known loads",
  ]
}

// Stops and restarts

test "a command that's held down doesn't restart the group when a fault clears" {
  var bench = Bench(each(under_way))
  held = bench.move_to(meter)
  bench.readings[0].load = 0
  bench.expect_stop(:slack_chain(0))
  expect bench.group.ticket() is none
  bench.readings[0].load = 1000
  _ = bench.park()
  expect bench.group.start(held) fails :stale_ticket
  bench.expect_orders(200, Order {})

  bench.group.start(Move { ..held, ticket: bench.group.ticket() else panic("it's parked") })
  report = bench.tick()
  expect report.phase == :proving and report.cause is none
}

test "a command that meets a hazard is used up, and doesn't wait for it to clear" {
  var bench = Bench(:parked)
  bench.readings[1].load = 2001
  move = bench.move_to(meter)
  bench.group.start(move)
  bench.expect_stop(:overload(1))
  bench.readings[1].load = 1000
  _ = bench.park()
  expect bench.group.start(move) fails :stale_ticket
}

test "a stop cancels a move that it overtook" {
  var bench = Bench(:parked)
  delayed = bench.move_to(meter)
  bench.group.stop()
  bench.expect_orders(1, Order {})
  expect bench.group.start(delayed) fails :stale_ticket
}

test "a ticket stays good while the group is left parked" {
  var bench = Bench(:parked)
  delayed = bench.move_to(meter)
  bench.expect_orders(200, Order {})
  expect bench.group.start(delayed) succeeds
}

test "a stop beats a move in the same tick, even a later one" {
  var bench = Bench(:parked)
  bench.group.stop()
  bench.start(meter)
  bench.expect_stop(:requested)
}

test "a new group can refuse the old one's commands" {
  var group = Group(three_hoists, first_ticket: 1000)
  expect group.ticket() == 1000
  expect group.start(Bench(:parked).move_to(meter)) fails :stale_ticket
}

// Hazards that come and go

test "a command doesn't outlive a hazard that came and went" {
  var bench = Bench.parked_at_one_meter()
  move = bench.move_to(0)
  bench.readings[1].load = 2001
  _ = bench.tick()
  bench.readings[1].load = 1000
  _ = bench.tick()
  expect bench.group.start(move) fails :stale_ticket
}

test "a ticket that's taken during a hazard is good for as long as any hazard stands" {
  var bench = Bench.parked_at_one_meter()
  bench.readings[1].load = 2001
  _ = bench.tick()
  move = bench.move_to(0)
  bench.readings[1].load = each(2001, 99)
  bench.expect_orders(9, Order {})
  if each(true, false) {
    bench.group.start(move)
    bench.readings[1].load = 2001
    bench.expect_stop(:overload(1))
  } else {
    bench.readings[1].load = 1000
    _ = bench.tick()
    expect bench.group.start(move) fails :stale_ticket
  }
}

test "a hazard on a new group's first tick cancels its first ticket" {
  var bench = Bench(:parked)
  move = bench.move_to(meter)
  bench.readings[1].count = 20_001
  bench.expect_orders(1, Order {})
  expect bench.group.start(move) fails :stale_ticket
}

test "a hazard that began before the group parked isn't new once it has" {
  var bench = Bench(:moving)
  bench.readings[1].load = 2001
  _ = bench.park()
  move = bench.move_to(meter)
  bench.expect_orders(1, Order {})
  expect bench.group.start(move) succeeds
}
