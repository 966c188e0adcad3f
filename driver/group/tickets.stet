// Tickets, which make every move take a fresh command.

part of group

// A move has to quote the parked group's latest ticket. So a command that's held down, sent twice
// or delayed past a stop or a hazard can't restart anything.
pub type Ticket = Int

// Makes every command that's already on its way stale.
fn Group.cancel_ticket(edit self) {
  @latest_ticket = @latest_ticket.checked_add(1) else tickets_ran_out()
}

// At a stop every millisecond, this takes 290 million years.
fn tickets_ran_out() -> never { panic("the group has run out of tickets") }
