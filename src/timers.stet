// What happens because time has passed: offers run out, shifts end and tickets become late.
import ./config { unless_standard }
import ./desk { Desk }
import ./entries { Cause, Fact, Release, Verdict }
import ./minutes { Minute, Stamp, end_of_time }
import ./rules
import ./ticket { Hold, Ticket }
import ./ticket_clock { late_means_overrun }

// Brings the desk up to this time in one step. It makes no offers.
pub fn advance(edit desk: Desk, now: Minute) {
  claim desk.now == max(now, old desk.now) and rules.is_up_to_date(desk, desk.now)

  // Nobody is interrupted: a ticket is only taken from someone who may not keep it.
  claim every id, was in old desk.tickets {
    desk.tickets.get(id) is some(ticket)
      and ticket.clock == was.clock
      and (ticket.hold == was.hold
        or any at in old desk.now..=desk.now { not rules.may_stay(old desk, was, at) })
  }

  // Nobody keeps a ticket through a time when they were off duty, however long the step is.
  claim every id, was in old desk.tickets {
    if desk.tickets[id].hold is some(hold) {
      every at in old desk.now..desk.now { rules.is_available(old desk, hold.staff, was.skill, at) }
    }
  }

  since = desk.now
  desk.move_to(now)

  var facts = List<Fact>(), misjudged = List<Text>()
  spec before = desk
  for id, ticket in desk.tickets {
    invariant every done, one in desk.tickets {
      _rest.has(done) or one.is_counted_late == one.clock.is_late(desk.now) or misjudged.has(done)
    }

    invariant every done, one in desk.tickets {
      _rest.has(done) or may_keep(desk, one, since) or any fact in facts { releases(fact, done) }
    }

    invariant every fact in facts {
      fact is :handover(release) | :taken_back(release)
        and desk.tickets.get(release.ticket) is some(one)
        and is_due(desk, one, release, since)
    }

    if ticket.is_counted_late != ticket.clock.is_late(desk.now) { misjudged.push(id) }
    hold = ticket.hold else continue
    release = release_due(desk, ticket, hold, since) else continue
    facts.push(release_fact(hold, release))
  }

  for index, id in misjudged {
    invariant has_same_tickets(before, desk)
    invariant every key, ticket in desk.tickets {
      ticket.hold == before.tickets[key].hold
        and (ticket.is_counted_late == ticket.clock.is_late(desk.now)
          or misjudged[index..].has(key))
    }

    judge(edit desk, id)
  }

  for index, fact in facts {
    invariant has_same_tickets(before, desk)
    invariant every key, ticket in desk.tickets {
      was = before.tickets[key]
      ticket.is_counted_late == ticket.clock.is_late(desk.now)
        and ticket.hold
          == if any done in facts[..index] { releases(done, key) } { none } else { was.hold }
    }

    desk.decide(fact)
  }

  proof deadlines_are_true(desk, desk.now)
}

fn release_fact(hold: Hold, release: Release) -> Fact {
  if hold.is_accepted { :handover(release) } else { :taken_back(release) }
}

spec fn releases(fact: Fact, id: Str) -> Bool {
  fact is :handover(release) | :taken_back(release) and release.ticket == id
}

// Only the tickets' holders and verdicts may differ.
spec fn has_same_tickets(before: Desk, after: Desk) -> Bool {
  identical(after.config, before.config)
    and identical(after.away, before.away)
    and after.now == before.now
    and (every id, _ in after.tickets { before.tickets.has(id) })
    and every id, was in before.tickets {
      after.tickets.get(id) is some(ticket)
        and ticket.clock == was.clock
        and ticket.client == was.client
        and ticket.skill == was.skill
    }
}

// Announces that a ticket is late, or no longer is, if that's news.
pub fn judge(edit desk: Desk, id: Str) {
  claim has_same_tickets(old desk, desk)
  claim desk.tickets.get(id) is some(ticket)
    and ticket.is_counted_late == rules.is_late(desk, ticket, desk.now)
  claim every key, ticket in desk.tickets {
    was = (old desk.tickets)[key]
    ticket.hold == was.hold
      and ticket.is_counted_late
        == if key == id { ticket.clock.is_late(desk.now) } else { was.is_counted_late }
  }

  proof deadlines_are_true(desk, desk.now)
  ticket = desk.tickets[id]
  is_late = ticket.clock.is_late(desk.now)
  if is_late == ticket.is_counted_late { return }

  misses_left = desk.misses_left_if(ticket, is_late)
  severity = unless_standard(ticket.grade.severity)
  verdict = Verdict { ticket: id, client: ticket.client, severity, misses_left }
  desk.decide(if is_late { :late(verdict) } else { :on_time(verdict) })
}

// Takes one ticket from its holder, if they may no longer keep it.
pub fn check_holder(edit desk: Desk, id: Str) {
  ticket = desk.tickets[id]
  hold = ticket.hold else return
  cause = cause_to_release(desk, ticket, hold) else return
  desk.decide(release_fact(hold, Release { ticket: id, staff: hold.staff, cause }))
}

// The deadlines, which the code goes by, agree with the clocks.
proof fn deadlines_are_true(desk: Desk, at: Minute) {
  require desk.now <= at
  claim every _, ticket in desk.tickets {
    ticket.clock.is_late(at) == rules.is_late(desk, ticket, at)
  } by {
    late_means_overrun(ticket.clock, desk.config.contracts[ticket.client].calendar, at)
  }
}

// The ticket may stay where it is, and whoever has it has been on duty all the time from `since`.
spec fn may_keep(desk: Desk, ticket: Ticket, since: Minute) -> Bool {
  hold = ticket.hold else return true
  rules.may_stay(desk, ticket, desk.now)
    and every at in since..desk.now { rules.is_available(desk, hold.staff, ticket.skill, at) }
}

spec fn is_due(desk: Desk, ticket: Ticket, release: Release, since: Minute) -> Bool {
  at = release.as_of?.minute else desk.now
  since <= at <= desk.now and not rules.may_stay(desk, ticket, at)
}

// `since` is when the worker last looked. If it has been down, a shift may have ended meanwhile.
fn release_due(desk: Desk, ticket: Ticket, hold: Hold, since: Minute) -> Release? {
  proved require ticket.hold == hold and since <= desk.now
  claim if result is some(release) {
    release.ticket == ticket.id and is_due(desk, ticket, release, since)
  } else {
    may_keep(desk, ticket, since)
  }

  if desk.config.staff.get(hold.staff) is some(person)
      and desk.config.shift_of(person).first_break(since, desk.now) is some(minute) {
    return Release {
      ticket: ticket.id,
      as_of: Stamp { minute },
      staff: hold.staff,
      cause: :shift_ended,
    }
  }

  Release { ticket: ticket.id, staff: hold.staff, cause: try cause_to_release(desk, ticket, hold) }
}

fn cause_to_release(desk: Desk, ticket: Ticket, hold: Hold) -> Cause? {
  claim if ticket.hold == hold { (result is none) == rules.may_stay(desk, ticket, desk.now) }

  // A restart may have brought a new list of staff, or a reskill a new skill.
  person = desk.config.staff.get(hold.staff) else return :not_qualified
  if not person.skills.has(ticket.skill) { return :not_qualified }
  if desk.away.has(hold.staff) { return :away }
  if not desk.config.shift_of(person).is_working(desk.now) { return :shift_ended }

  has_run_out = not hold.is_accepted and desk.now >= hold.since + desk.config.accept_minutes
  if has_run_out { :not_accepted } else { none }
}

// The next minute at which something may happen without an event, if there is one.
pub fn next_due(desk: Desk) -> Minute? {
  // The worker sleeps until then, so nothing may fall due any sooner.
  claim if rules.is_up_to_date(desk, desk.now) {
    every at in desk.now..(result else end_of_time) { rules.is_up_to_date(desk, at) }
  }

  // Once the offers have been made, no ticket is neglected, now or while the worker sleeps.
  claim if rules.is_fully_assigned(desk) {
    every at in desk.now..(result else end_of_time) { rules.neglects_nothing(desk, at) }
  }

  var next: Int = end_of_time, is_any_running = false
  for _, ticket in desk.tickets {
    invariant every done, one in desk.tickets {
      _rest.has(done)
        or (is_quiet(desk, one, next) and (is_any_running or not one.clock.is_running))
    }

    if ticket.clock.is_running { is_any_running = true }
    if ticket.clock.due(desk.now) is some(due) { next = min(next, due + 1) }
    if ticket.hold is some(hold) and not hold.is_accepted {
      next = min(next, hold.since + desk.config.accept_minutes)
    }

    kept_until = ticket.kept_until(desk.config.accept_minutes)
    if ticket.is_waiting() and desk.now < kept_until { next = min(next, kept_until) }
  }

  if is_any_running {
    for _, shift in desk.config.shifts {
      invariant next <= end_of_time and every _, one in desk.tickets { is_quiet(desk, one, next) }
      invariant every name, done in desk.config.shifts {
        _rest.has(name)
          or every at in desk.now..next { done.is_working(at) == done.is_working(desk.now) }
      }

      next = min(next, shift.steady_until(desk.now))
    }
  }

  prove if rules.is_up_to_date(desk, desk.now) {
    every at in desk.now..next { rules.is_up_to_date(desk, at) }
  } by {
    prove every at in desk.now..next { rules.is_up_to_date(desk, at) } by {
      deadlines_are_true(desk, desk.now)
      deadlines_are_true(desk, at)
    }
  }

  prove if rules.is_fully_assigned(desk) {
    every at in desk.now..next { rules.neglects_nothing(desk, at) }
  } by {
    prove every at in desk.now..next { rules.neglects_nothing(desk, at) } by {
      stays_assigned(desk, at)
    }
  }

  if next < end_of_time { next } else { none }
}

// If no wait ends and no shift begins, there's still nothing to offer.
proof fn stays_assigned(desk: Desk, at: Minute) {
  require rules.is_fully_assigned(desk) and desk.now <= at
  require every _, ticket in desk.tickets {
    is_quiet(desk, ticket, at + 1)
      and if ticket.clock.is_running {
        every _, shift in desk.config.shifts { shift.is_working(at) == shift.is_working(desk.now) }
      }
  }

  claim rules.neglects_nothing(desk, at)
}

// The ticket doesn't become late before `until`, its offer doesn't run out and its wait doesn't
// end.
spec fn is_quiet(desk: Desk, ticket: Ticket, until: Int) -> Bool {
  (if ticket.clock.due(desk.now) is some(due) { until <= due + 1 })
    and (if ticket.is_waiting()
        and not rules.is_wait_up(ticket, desk.config.accept_minutes, desk.now) {
          not rules.is_wait_up(ticket, desk.config.accept_minutes, until - 1)
        })
    and if ticket.hold is some(hold) and not hold.is_accepted {
      until <= hold.since + desk.config.accept_minutes
    }
}
