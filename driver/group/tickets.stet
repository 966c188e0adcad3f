// Tickets, which make every move take a fresh command.

part of group

fn Group.park(edit self) {
  @latest_ticket = @latest_ticket.checked_add(1) else tickets_ran_out()
  @enter(:parked)
}

// At a stop every millisecond, this takes 290 million years.
fn tickets_ran_out() -> never { panic("the group has run out of tickets") }
