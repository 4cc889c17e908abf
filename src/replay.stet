// Runs the worker's rules over dated events, with no real clock.
import ./desk { Desk }
import ./dispatch
import ./events { Accept, Message, Refusal }
import ./intake
import ./minutes { Minute }
import ./rules
import ./timers

// Lets time pass until the event, and takes it in. Events of one minute are weighed together, so
// call `dispatch.assign` after the last one. A long gap can make any number of entries, so
// `between_steps` gets the chance to take them.
pub fn feed(edit desk: Desk, line: [u8], between_steps: fn(edit Desk)) {
  proved require rules.is_up_to_date(desk, desk.now)
  claim rules.is_up_to_date(desk, desk.now)

  message = events.parse(line)
  at = message.at else fail Refusal { reason: "in a replay, every event needs its time in `at`" }
  run_until(edit desk, at.minute, between_steps)
  take_in(edit desk, message)
}

fn take_in(edit desk: Desk, message: Message) {
  proved require rules.is_up_to_date(desk, desk.now)
  claim rules.is_up_to_date(desk, desk.now)

  // Rule 8. Its time has passed, and a refused line changes nothing else.
  claim if fails { identical(desk, old desk) }

  if not (message.event.value is :accept(accept) and may_be_offered(desk, accept)) {
    return intake.handle(edit desk, message)
  }

  // The offer that's being accepted may be among this minute's, which only stand if it is.
  var trial = copy desk
  dispatch.assign(edit trial)
  intake.handle(edit trial, message)
  desk = trial
}

// Working out the offers can be slow, so this rules out what it can without them.
fn may_be_offered(desk: Desk, accept: Accept) -> Bool {
  claim if desk.tickets.get(accept.ticket) is some(ticket) {
    if ticket.is_waiting() and rules.may_take(desk, accept.staff, ticket) { result }
  }

  ticket = desk.tickets.get(accept.ticket) else return false
  person = desk.config.staff.get(accept.staff) else return false
  ticket.is_waiting()
    and person.skills.has(ticket.skill)
    and not desk.in_hand.has(accept.staff)
    and not desk.away.has(accept.staff)
    and desk.config.shift_of(person).is_working(desk.now)
}

// Makes the offers of every minute before `end`.
pub fn run_until(edit desk: Desk, end: Minute, between_steps: fn(edit Desk)) {
  proved require rules.is_up_to_date(desk, desk.now)
  claim rules.is_up_to_date(desk, desk.now)

  while desk.now < end {
    dispatch.assign(edit desk)
    timers.advance(edit desk, min(timers.next_due(desk) else end, end))
    between_steps(edit desk)
  }
}
