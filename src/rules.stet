// The rules of NOTES.md, said of a desk in the plainest way. Only claims use them.
import ./allowance { Period }
import ./desk { Desk }
import ./entries { Fact }
import ./minutes { Minute }
import ./ticket { Ticket }

// What a ticket's clock reads, by its own client's calendar.
pub spec fn reading(desk: Desk, ticket: Ticket, at: Minute) -> Int {
  contract = desk.config.contracts.get(ticket.client) else return 0
  ticket.clock.shows(contract.calendar, at)
}

// Rule 1. A clock starts at 0, with the promise that was made then.
pub spec fn was_opened(desk: Desk, id: Str, client: Str, promised: Int, at: Minute) -> Bool {
  desk.tickets.get(id) is some(ticket)
    and ticket.client == client
    and ticket.clock.promised == promised
    and ticket.questions.is_empty()
    and ticket.last_exchange_at == at
    and counts_on(desk, ticket, at, 0)
}

// A question or an answer takes effect at `at`, even if the desk only hears of it later.
pub spec fn was_asked(before: Desk, after: Desk, id: Str, question: Text?, at: Minute) -> Bool {
  before.tickets.get(id) is some(was)
    and after.tickets.get(id) is some(ticket)
    and ticket.questions == was.questions + [question]
    and carries_on(after, was, ticket, at)
}

pub spec fn was_answered(before: Desk, after: Desk, id: Str, question: Text?, at: Minute) -> Bool {
  before.tickets.get(id) is some(was)
    and after.tickets.get(id) is some(ticket)
    and ticket.questions == was.questions.filter(other => other != question)
    and carries_on(after, was, ticket, at)
}

spec fn carries_on(desk: Desk, was: Ticket, ticket: Ticket, at: Minute) -> Bool {
  was.last_exchange_at <= at
    and was.grade.changed_at <= at
    and ticket.last_exchange_at == at
    and ticket.client == was.client
    and ticket.clock.promised == was.clock.promised
    and counts_on(desk, ticket, at, reading(desk, was, at))
}

// From `at` on, the clock adds the client's working minutes to `start`, unless a question is
// outstanding.
spec fn counts_on(desk: Desk, ticket: Ticket, at: Minute, start: Int) -> Bool {
  contract = desk.config.contracts.get(ticket.client) else return false
  every later: Minute {
    reading(desk, ticket, later)
      == start + if ticket.questions.is_empty() { contract.calendar.counted(at, later) } else { 0 }
  }
}

pub spec fn is_late(desk: Desk, ticket: Ticket, at: Minute) -> Bool {
  reading(desk, ticket, at) > ticket.clock.promised
}

// The minutes that the client's promise for this severity gives, if it has one.
pub spec fn hours(desk: Desk, client: Str, severity: Str) -> Int? {
  (try (try desk.config.contracts.get(client)).promises.get(severity)).within
}

// A new ticket's minutes all count at the severity that it was opened with.
pub spec fn was_graded(ticket: Ticket, severity: Str) -> Bool {
  ticket.grade.severity == severity and every other: Text {
    every used: Int {
      ticket.grade.spent(other, used) == if other == severity { used } else { 0 }
    }
  }
}

// Rule 9. The clock counts just as it would have, but from `at` on, at the new severity.
pub spec fn was_regraded(before: Desk, after: Desk, id: Str, severity: Str, at: Minute) -> Bool {
  was = before.tickets.get(id) else return false
  ticket = after.tickets.get(id) else return false
  then = reading(before, was, at)
  (ticket.grade.severity == severity and ticket.grade.changed_at == at)
    and ticket.client == was.client
    and ticket.questions == was.questions
    and ticket.last_exchange_at == was.last_exchange_at
    and (every time: Minute { reading(after, ticket, time) == reading(before, was, time) })
    and every other: Text {
      every used: Int {
        ticket.grade.spent(other, used)
          == was.grade.spent(other, then) + if other == severity { used - then } else { 0 }
      }
    }
}

pub spec fn may_regrade(desk: Desk, ticket: Ticket, severity: Str, at: Minute) -> Bool {
  hours(desk, ticket.client, severity) is not none
    and severity != ticket.grade.severity
    and ticket.last_exchange_at <= at
    and ticket.grade.changed_at <= at
    and not is_late(desk, ticket, at)
}

// What a ticket is promised if it's regraded at this time.
pub spec fn new_promise(desk: Desk, ticket: Ticket, severity: Str, at: Minute) -> Int {
  within = hours(desk, ticket.client, severity) else return ticket.clock.promised
  if within >= ticket.clock.promised { return within }

  used = reading(desk, ticket, at)
  left = within - ticket.grade.spent(severity, used)
  if left <= 0 { used } else { min(used + left, ticket.clock.promised) }
}

// Rule 10. By its last minute on time, no ticket has spent more than a severity's hours at it.
pub spec fn keeps_hours(desk: Desk) -> Bool {
  every _, ticket in desk.tickets {
    every severity: Text {
      if hours(desk, ticket.client, severity) is some(within) {
        ticket.grade.spent(severity, ticket.clock.promised) <= within
      }
    }
  }
}

pub proof fn overstaying_is_late(desk: Desk, id: Str, severity: Str, at: Minute) {
  require keeps_hours(desk)
  claim if desk.tickets.get(id) is some(ticket)
      and hours(desk, ticket.client, severity) is some(within) {
    ticket.grade.spent(severity, reading(desk, ticket, at)) <= within or is_late(desk, ticket, at)
  }
}

// Rule 11. No clock, deadline, verdict or count has changed, and nor has how far back an event may
// be dated.
pub spec fn keeps_clocks_and_promises(before: Desk, after: Desk) -> Bool {
  identical(after.standings, before.standings) and every id, was in before.tickets {
    after.tickets.get(id) is some(ticket)
      and ticket.clock == was.clock
      and ticket.client == was.client
      and identical(ticket.grade, was.grade)
      and ticket.month == was.month
      and ticket.is_counted_late == was.is_counted_late
      and ticket.questions == was.questions
      and ticket.last_exchange_at == was.last_exchange_at
  }
}

// The work done and the wait are as they were. So is the hold, unless rule 4 forbids it.
pub spec fn was_reskilled(before: Desk, after: Desk, id: Str, skill: Str, effort: Int) -> Bool {
  was = before.tickets.get(id) else return false
  ticket = after.tickets.get(id) else return false
  keeps_hold = was.hold is some(hold) and is_available(before, hold.staff, skill, before.now)
  (ticket.skill == skill and ticket.effort == effort)
    and ticket.minutes_worked(after.now) == was.minutes_worked(before.now)
    and ticket.hold == (if keeps_hold { was.hold } else { none })
    and identical(ticket.lapses, was.lapses)
    and ticket.last_lapse_at == was.last_lapse_at
    and identical(after.unresponsive, before.unresponsive)
}

// Whether someone has this skill, is on their shift and isn't away.
pub spec fn is_available(desk: Desk, staff: Str, skill: Str, at: Minute) -> Bool {
  desk.config.staff.get(staff) is some(person)
    and person.skills.has(skill)
    and not desk.away.has(staff)
    and desk.config.shifts.get(person.shift) is some(shift)
    and shift.is_working(at)
}

// Rule 4. Whoever has the ticket is available, and has accepted it or still has time to.
pub spec fn may_stay(desk: Desk, ticket: Ticket, at: Minute) -> Bool {
  hold = ticket.hold else return true
  is_available(desk, hold.staff, ticket.skill, at)
    and (hold.is_accepted or at < hold.since + desk.config.accept_minutes)
}

// Just the late tickets are counted as misses, and none is with someone who shouldn't have it.
pub spec fn is_up_to_date(desk: Desk, at: Minute) -> Bool {
  every _, ticket in desk.tickets {
    ticket.is_counted_late == is_late(desk, ticket, at) and may_stay(desk, ticket, at)
  }
}

// Each offer that has run out adds `accept_minutes` to the wait, which begins with the latest.
pub spec fn is_wait_up(ticket: Ticket, accept_minutes: Int, at: Int) -> Bool {
  at - ticket.last_lapse_at >= accept_minutes * ticket.lapses.values().sum()
}

// Rule 4. Someone may take a waiting ticket if they're available and idle. Until its wait is up,
// someone unresponsive also has to have missed it no more often than any available colleague.
pub spec fn may_take(desk: Desk, staff: Str, ticket: Ticket) -> Bool {
  is_available(desk, staff, ticket.skill, desk.now)
    and not desk.in_hand.has(staff)
    and (is_wait_up(ticket, desk.config.accept_minutes, desk.now)
      or every other, _ in desk.config.staff {
        if desk.unresponsive.has(staff) and is_available(desk, other, ticket.skill, desk.now) {
          lapses(ticket, staff) <= lapses(ticket, other)
        }
      })
}

pub spec fn has_taker(desk: Desk, ticket: Ticket) -> Bool {
  any staff, _ in desk.config.staff { may_take(desk, staff, ticket) }
}

pub spec fn lapses(ticket: Ticket, staff: Str) -> Int { ticket.lapses.get(staff) else 0 }

pub spec fn on_duty(desk: Desk, skill: Str) -> Int {
  desk.config.staff.keys().count(staff => is_available(desk, staff, skill, desk.now))
}

// How many people count toward the share of a late ticket with this skill and place in the queue.
pub spec fn on_late_tickets(desk: Desk, skill: Str, queue_time: Minute) -> Int {
  desk.config.staff.keys().count(staff => {
    is_available(desk, staff, skill, desk.now) and fills_share(desk, staff, skill, queue_time)
  })
}

// An offer to someone who may not be at their desk doesn't count. Nor does a newer ticket of
// another skill, or those could take turns to fill the share forever.
pub spec fn fills_share(desk: Desk, staff: Str, skill: Str, queue_time: Minute) -> Bool {
  desk.in_hand.get(staff) is some(id)
    and desk.tickets.get(id) is some(ticket)
    and ticket.is_counted_late
    and not desk.unresponsive.has(staff)
    and (ticket.skill == skill or ticket.clock.queue_time() <= queue_time)
}

// The ticket is waiting, and there's someone to give it to.
pub spec fn can_start(desk: Desk, ticket: Ticket) -> Bool {
  ticket.questions.is_empty() and ticket.hold is none and has_taker(desk, ticket)
}

// Rule 3. Late tickets have less than their share of the staff who could do this one.
pub spec fn is_owed(desk: Desk, ticket: Ticket) -> Bool {
  ticket.is_counted_late
    and on_late_tickets(desk, ticket.skill, ticket.clock.queue_time()) * 100
      < on_duty(desk, ticket.skill) * desk.config.late_share
}

pub spec fn can_afford_a_miss(desk: Desk, ticket: Ticket) -> Bool {
  period = Period { client: ticket.client, severity: ticket.grade.severity, month: ticket.month }
  desk.standings.get(period) is some(standing) and standing.keeps_promise(standing.missed + 1)
}

pub spec fn are_otherwise_equal(desk: Desk, a: Ticket, b: Ticket) -> Bool {
  a.skill == b.skill
    and a.is_counted_late == b.is_counted_late
    and a.clock.queue_time() == b.clock.queue_time()
    and a.effort_left(desk.now) == b.effort_left(desk.now)
}

// Whether one ticket may be offered while another, which could start too, waits.
pub spec fn may_go_before(desk: Desk, first: Ticket, other: Ticket) -> Bool {
  // Rule 2.
  if are_otherwise_equal(desk, first, other)
      and can_afford_a_miss(desk, first)
      and not can_afford_a_miss(desk, other) {
    return false
  }

  // Rule 3.
  if is_owed(desk, first) != is_owed(desk, other) { return is_owed(desk, first) }

  // Late tickets go in turn, and beyond their share they wait for the others.
  not first.is_counted_late
    or (other.is_counted_late and first.clock.queue_time() <= other.clock.queue_time())
}

pub spec fn is_fair_offer(desk: Desk, id: Str, staff: Str) -> Bool {
  desk.tickets.get(id) is some(ticket)
    and can_start(desk, ticket)
    and may_take(desk, staff, ticket)
    and every _, other in desk.tickets {
      if can_start(desk, other) { may_go_before(desk, ticket, other) }
    }
}

// Rule 4. No ticket waits while someone who may take it is idle.
pub spec fn is_fully_assigned(desk: Desk) -> Bool {
  every _, ticket in desk.tickets { not can_start(desk, ticket) }
}

// Rule 4. Once its wait is up, no ticket waits beside someone who is qualified, on duty and idle.
pub spec fn neglects_nothing(desk: Desk, at: Minute) -> Bool {
  every _, ticket in desk.tickets {
    if ticket.is_waiting() and is_wait_up(ticket, desk.config.accept_minutes, at) {
      every staff, _ in desk.config.staff {
        desk.in_hand.has(staff) or not is_available(desk, staff, ticket.skill, at)
      }
    }
  }
}

// What may be recorded. Every change to a desk has to prove this, apart from a restart's.
pub spec fn allows(desk: Desk, fact: Fact) -> Bool {
  if fact is :opened(opened) {
    return hours(desk, opened.client, opened.severity else "standard") == opened.promised_minutes
  }

  id = fact.ticket() else return true
  ticket = desk.tickets.get(id) else return true
  match fact {
    :offered(offered) => is_up_to_date(desk, desk.now) and is_fair_offer(desk, id, offered.staff)
    :taken_back(release) | :handover(release) =>
      ticket.hold is none or not may_stay(desk, ticket, release.as_of?.minute else desk.now)
    :late(_) => is_late(desk, ticket, desk.now)
    :on_time(_) => not is_late(desk, ticket, desk.now)
    :regraded(regraded) => {
      at = regraded.as_of?.minute else desk.now
      may_regrade(desk, ticket, regraded.severity, at)
        and regraded.promised_minutes == new_promise(desk, ticket, regraded.severity, at)
    }
    :finished(finished) =>
      finished.is_late == is_late(desk, ticket, finished.as_of?.minute else desk.now)
    :opened(_)
      | :asked(_)
      | :answered(_)
      | :reskilled(_)
      | :accepted(_)
      | :deferred(_)
      | :away(_)
      | :back(_)
      | :refused(_) => true
  }
}
