// Turns each event into an entry on the desk, or else refuses it.
import ./config { standard, unless_standard }
import ./desk { Desk }
import ./entries { Finished, Opened, Refused, Regraded, Reskilled }
import ./events { Message, Open, Presence, Refusal, Regrade, Reskill }
import ./minutes { Length, Minute, Stamp }
import ./rules
import ./timers

// How far a sender's clock may be ahead of the worker's.
const skew_minutes = 1

// Takes in an event at the desk's present time.
pub fn handle(edit desk: Desk, message: Message) {
  claim if succeeds { ticket_follows_event(old desk, desk, message) }
  claim if rules.is_up_to_date(old desk, old desk.now) { rules.is_up_to_date(desk, desk.now) }

  // A refused line changes nothing.
  claim if fails { identical(desk, old desk) }

  if message.at is some(at) and at.minute > desk.now + skew_minutes {
    fail Refusal { reason: "{at} is in the future" }
  }

  at = min(message.at?.minute else desk.now, desk.now)
  match message.event.value {
    :open(open) => {
      desk.record(:opened(opened(desk, open, at)))
      timers.judge(edit desk, open.ticket)
    }
    :accept(accept) => desk.record(:accepted(accept))
    :ask(ask) => {
      desk.record(:asked(question(desk, ask, at)))
      timers.judge(edit desk, ask.ticket)
    }
    :answer(answer) => {
      answered = question(desk, answer, at)
      spec name = answered.question
      desk.record(:answered(answered))
      prove rules.was_answered(old desk, desk, answer.ticket, name, at)
      prove rules.was_answered(old desk, desk, answer.ticket, answer.question, at)
      timers.judge(edit desk, answer.ticket)
      prove rules.was_answered(old desk, desk, answer.ticket, answer.question, at)
    }
    :regrade(regrade) => {
      desk.record(:regraded(regraded(desk, regrade, at)))
      timers.judge(edit desk, regrade.ticket)
    }
    :reskill(reskill) => correct_skill(edit desk, reskill)
    :finish(finish) => desk.record(:finished(finished(desk, finish.ticket, at)))
    :away(presence) => {
      check_staff(desk, presence)
      desk.record(:away(presence))
      timers.advance(edit desk, desk.now)
    }
    :back(presence) => {
      check_staff(desk, presence)
      desk.record(:back(presence))
    }
  }
}

// A clock goes by the time in the event, and a new ticket gets its severity's hours, and its
// client's month.
spec fn ticket_follows_event(before: Desk, after: Desk, message: Message) -> Bool {
  at = if message.at is some(at) and at.minute < before.now { at.minute } else { before.now }
  match message.event.value {
    :open(open) => before.config.contracts.get(open.client) is some(contract)
      and contract.promises.get(open.severity else "standard") is some(promise)
      and rules.was_opened(after, open.ticket, open.client, promise.within, at)
      and rules.was_graded(after.tickets[open.ticket], open.severity else "standard")
      and after.tickets[open.ticket].month == contract.calendar.month_of(at)
    :ask(ask) => rules.was_asked(before, after, ask.ticket, ask.question, at)
    :answer(answer) => rules.was_answered(before, after, answer.ticket, answer.question, at)
    :regrade(regrade) => rules.was_regraded(before, after, regrade.ticket, regrade.severity, at)
      and before.tickets.get(regrade.ticket) is some(was)
      and after.tickets.get(regrade.ticket) is some(ticket)
      and ticket.clock.promised == rules.new_promise(before, was, regrade.severity, at)
      // Rule 9.
      and rules.is_late(after, ticket, at) == rules.is_late(before, was, at)
    :finish(finish) => before.tickets.get(finish.ticket) is some(ticket)
      and after.outcomes.last() is some(outcome)
      and outcome.is_late == rules.is_late(before, ticket, at)
    :reskill(_) => rules.keeps_clocks_and_promises(before, after)
    :accept(_) | :away(_) | :back(_) => true
  }
}

// A ticket is only ever with someone who is qualified (rule 4), so a holder who lacks the new skill
// loses it at once.
fn correct_skill(edit desk: Desk, reskill: Reskill) {
  claim rules.keeps_clocks_and_promises(old desk, desk)
  claim if fails { identical(desk, old desk) }
  claim if rules.is_up_to_date(old desk, old desk.now) { rules.is_up_to_date(desk, desk.now) }
  claim if succeeds and rules.is_up_to_date(old desk, old desk.now) {
    desk.config.skills.get(reskill.skill) is some(usual)
      and rules.was_reskilled(
        old desk,
        desk,
        reskill.ticket,
        reskill.skill,
        reskill.effort_minutes else usual,
      )
  }

  desk.record(:reskilled(reskilled(desk, reskill)))
  timers.check_holder(edit desk, reskill.ticket)
}

pub fn refuse(edit desk: Desk, line_number: Int, refusal: Refusal) {
  claim if rules.is_up_to_date(old desk, old desk.now) { rules.is_up_to_date(desk, desk.now) }

  desk.decide(:refused(Refused { line: line_number, reason: refusal.reason }))
}

fn check_staff(desk: Desk, presence: Presence) {
  if not desk.config.staff.has(presence.staff) {
    fail Refusal { reason: "there's nobody called {presence.staff}" }
  }
}

fn backdated(desk: Desk, at: Minute) -> Stamp? {
  if at < desk.now { Stamp { minute: at } } else { none }
}

fn estimate(desk: Desk, skill: Str, given: Length?) -> Length {
  usual = desk.config.skills.get(skill) else fail Refusal { reason: "there's no skill {skill}" }
  given else usual
}

fn opened(desk: Desk, open: Open, at: Minute) -> Opened {
  severity = open.severity else standard
  promise = desk.promise(open.client, severity)
  effort_minutes = estimate(desk, open.skill, open.effort_minutes)
  Opened {
    ticket: open.ticket,
    as_of: backdated(desk, at),
    client: open.client,
    severity: unless_standard(severity),
    skill: open.skill,
    month: desk.config.contract(open.client).calendar.month_of(at),
    promised_minutes: promise.within,
    effort_minutes,
  }
}

fn question(desk: Desk, event: events.Question, at: Minute) -> entries.Question {
  claim if succeeds {
    result.ticket == event.ticket
      and result.question == event.question
      and (result.as_of?.minute else desk.now) == min(at, desk.now)
  }

  ticket = desk.ticket(event.ticket)
  entries.Question {
    ticket: ticket.id,
    as_of: backdated(desk, at),
    question: event.question,
    used_minutes: desk.used(ticket, at),
    freed: ticket.hold?.staff,
  }
}

fn regraded(desk: Desk, regrade: Regrade, at: Minute) -> Regraded {
  Regrade { ticket: id, severity } = regrade
  ticket = desk.ticket(id)
  within = desk.promise(ticket.client, severity).within
  as_of = backdated(desk, at)
  used = desk.used(ticket, desk.time_of(id, as_of))
  if severity == ticket.grade.severity {
    fail Refusal { reason: "{id} already has severity {severity}" }
  }

  if used > ticket.clock.promised { fail Refusal { reason: "{id} was already late then" } }

  Regraded {
    ticket: id,
    as_of,
    was: ticket.grade.severity,
    severity,
    used_minutes: used,
    promised_minutes: ticket.grade.promise_at(severity, within, ticket.clock.promised, used),
  }
}

fn reskilled(desk: Desk, reskill: Reskill) -> Reskilled {
  Reskill { ticket: id, skill, .. } = reskill
  was = desk.ticket(id).skill
  effort_minutes = estimate(desk, skill, reskill.effort_minutes)
  if skill == was { fail Refusal { reason: "{id} already has skill {skill}" } }

  Reskilled { ticket: id, was, skill, effort_minutes }
}

fn finished(desk: Desk, id: Str, at: Minute) -> Finished {
  ticket = desk.ticket(id)
  used_minutes = desk.used(ticket, at)
  is_late = used_minutes > ticket.clock.promised
  Finished {
    ticket: id,
    as_of: backdated(desk, at),
    used_minutes,
    is_late,
    misses_left: desk.misses_left_if(ticket, is_late),
    freed: ticket.hold?.staff,
  }
}
