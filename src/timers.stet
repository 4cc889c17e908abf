// What happens because time has passed: offers run out, shifts end and tickets become late.
import ./desk { Desk }
import ./entries { Cause, Fact, Release, Verdict }
import ./minutes { Minute, end_of_time }
import ./ticket { Hold, Ticket }

// Brings the desk up to this time in one step. It makes no offers.
pub fn advance(edit desk: Desk, now: Minute) {
  desk.move_to(now)

  var facts = List<Fact>(), misjudged = List<Text>()
  for id, ticket in desk.tickets {
    if ticket.is_counted_late != ticket.clock.is_late(desk.now) { misjudged.push(id) }
    hold = ticket.hold else continue
    cause = cause_to_release(desk, ticket, hold) else continue
    release = Release { ticket: id, staff: hold.staff, cause }
    facts.push(if hold.is_accepted { :handover(release) } else { :taken_back(release) })
  }

  for id in misjudged { judge(edit desk, id) }
  for fact in take facts { desk.decide(fact) }
}

// Announces that a ticket is late, or no longer is, if that's news.
pub fn judge(edit desk: Desk, id: Str) {
  ticket = desk.tickets[id]
  is_late = ticket.clock.is_late(desk.now)
  if is_late == ticket.is_counted_late { return }

  misses_left = desk.misses_left_if(ticket, is_late)
  verdict = Verdict { ticket: id, client: ticket.client, misses_left }
  desk.decide(if is_late { :late(verdict) } else { :on_time(verdict) })
}

fn cause_to_release(desk: Desk, ticket: Ticket, hold: Hold) -> Cause? {
  // A restart may have brought a new list of staff.
  person = desk.config.staff.get(hold.staff) else return :not_qualified
  if not person.skills.has(ticket.skill) { return :not_qualified }
  if desk.away.has(hold.staff) { return :away }
  if not desk.config.shift_of(person).is_working(desk.now) { return :shift_ended }

  has_run_out = not hold.is_accepted and desk.now >= hold.since + desk.config.accept_minutes
  if has_run_out { :not_accepted } else { none }
}

// The next minute at which something may happen without an event, if there is one.
pub fn next_due(desk: Desk) -> Minute? {
  var next: Int = end_of_time, is_any_running = false
  for _, ticket in desk.tickets {
    if ticket.clock.is_running { is_any_running = true }
    if ticket.clock.due(desk.now) is some(due) { next = min(next, due + 1) }
    if ticket.hold is some(hold) and not hold.is_accepted {
      next = min(next, hold.since + desk.config.accept_minutes)
    }
  }

  if is_any_running {
    for _, shift in desk.config.shifts { next = min(next, shift.steady_until(desk.now)) }
  }

  if next < end_of_time { next } else { none }
}
