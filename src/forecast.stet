// Puts the desk to the planner, and explains its answer.
part staging

import ./allowance { Period }
import ./calendar { Span }
import ./choice
import ./crew { Crew }
import ./desk { Desk }
import ./minutes { Minute }
import ./plan { Fate, Job, Lane }
import ./ration
import ./rehearsal { Scene, Start }
import ./revision
import ./ticket { Ticket }
import ./timeline { Timeline }

// A fate for each waiting ticket that isn't late. A lane is an index of the crew's members.
pub data Forecast {
  tickets: List<read Ticket>,
  fates: List<Fate>,
  // The lane of each ticket that the plan starts now. A revised plan has late ones too.
  takers: Map<Str, Size>,
}

pub fn Forecast.of(desk: Desk, crew: Crew) -> Forecast {
  // It has just the waiting tickets that aren't late.
  claim are_all_to_plan(result.tickets, desk)

  // Rule 12. No ticket is given up for one that's given up too.
  claim every fate in result.fates {
    if fate is :gave_way(_, to, _) { result.fates.get(to) is some(:on_time(_, _)) }
  }

  var late_work = Map<Text, Size>()
  for _, ticket in desk.tickets {
    if ticket.is_waiting_late() {
      late_work.get_or_insert(ticket.skill, 0) += ticket.effort_left(desk.now)
    }
  }

  tickets = tickets_to_plan(desk)
  shifts = shifts_ahead(desk, tickets)
  var lanes = crew.members.map(member => Lane {
    timeline: Timeline.of(shifts[member.person.shift]),
    busy: if member.ticket is some(ticket) { ticket.effort_left(desk.now) } else { 0 },
  })

  reserve_late_share(edit lanes, desk, crew, late_work)

  doomed = overrunning(desk, crew)
  (contracts, misses_left) = allowances(desk, doomed, tickets)
  jobs = jobs_of(desk, crew, tickets, contracts, shifts)
  draft = Forecast.draft(tickets, plan.make(lanes, jobs, misses_left), desk.now)
  (fates, takers) = draft.revised(
    desk,
    crew,
    doomed,
    job => room_before(jobs[job], draft.fates[job], lanes),
  ) else return draft
  Forecast { ..draft, fates: plan.with_final_reasons(jobs, fates), takers }
}

// The forecast that these fates give, before any rehearsal.
pub fn Forecast.draft(
  take tickets: List<read Ticket>,
  take fates: List<Fate>,
  now: Minute,
) -> Forecast {
  takers = takers_on_time(tickets, fates, now)
  Forecast { tickets, fates, takers }
}

// The lane of each ticket that starts now, and is to be on time.
fn takers_on_time(tickets: [read Ticket], fates: [Fate], now: Minute) -> Map<Str, Size> {
  var takers = Map<Str, Size>()
  for index, fate in fates {
    if fate is :on_time(lane, start) and start == now { takers[tickets[index].id] = lane }
  }

  takers
}

fn jobs_of(
  desk: Desk,
  crew: Crew,
  tickets: [read Ticket],
  contracts: [Size],
  shifts: Map<Text, List<Span>>,
) -> List<Job> {
  cover = cover_of(crew, tickets, shifts)
  var jobs = List<Job>()
  for index, ticket in tickets {
    contract = contracts[index]
    staffed = cover[ticket.skill]
    (effort, due) = (ticket.effort_left(desk.now), ticket.clock.queue_time())
    start_by = staffed.latest_start(effort, due)
    margin = desk.config.accept_minutes + effort / 2
    safe_start_by = staffed.latest_start(effort + margin, due)
    jobs.push(Job { effort, due, start_by, safe_start_by, lanes: crew.eligible(ticket), contract })
  }

  jobs
}

// The waiting tickets that aren't late, in order of arrival.
pub fn tickets_to_plan(desk: Desk) -> List<read Ticket> {
  claim are_all_to_plan(result, desk)

  var tickets = List<read Ticket>()
  for _, ticket in desk.tickets {
    if ticket.is_waiting() and not ticket.is_counted_late { tickets.push(ticket) }
  }

  tickets.sort_by_int(ticket => ticket.number)
  tickets
}

pub spec fn are_all_to_plan(tickets: [read Ticket], desk: Desk) -> Bool {
  (every ticket in tickets {
    identical(desk.tickets.get(ticket.id), ticket) and is_planned(ticket)
  })
    and every id, ticket in desk.tickets {
      if is_planned(ticket) { tickets.any(other => other.id == id) }
    }
}

spec fn is_planned(ticket: Ticket) -> Bool { ticket.is_waiting() and not ticket.is_counted_late }

// Returns for each ticket the index of the misses that it would spend, and then those that are
// left. `doomed` has the period of each other ticket that's going to be late.
fn allowances(desk: Desk, doomed: [Period], tickets: [read Ticket]) -> (List<Size>, List<Int>) {
  // Tickets share an allowance just when they have the same client, severity and month.
  claim result.0.size == tickets.size
  claim every i in 0..tickets.size {
    every j in 0..tickets.size {
      (result.0[i] == result.0[j])
        == (tickets[i].client == tickets[j].client
          and tickets[i].grade.severity == tickets[j].grade.severity
          and tickets[i].month == tickets[j].month)
    }
  }

  // The plan is never told that a contract can afford more than it can.
  claim every index, ticket in tickets {
    period = Period { client: ticket.client, severity: ticket.grade.severity, month: ticket.month }
    result.1.get(result.0[index]) is some(left)
      and desk.standings.get(period) is some(standing)
      and standing.keeps_promise(standing.missed + left)
  }

  var periods = Map<Period, Size>(), contracts = List<Size>(), misses_left = List<Int>()
  for index, ticket in tickets {
    invariant contracts.size == index
    invariant every done in 0..index { periods.get(tickets[done].period()) == contracts[done] }
    invariant every period, contract in periods {
      misses_left.get(contract) is some(left)
        and desk.standings.get(period) is some(standing)
        and standing.keeps_promise(standing.missed + left)
        and every other, its in periods { its != contract or other == period }
    }

    contract = periods.get_or_insert(ticket.period(), misses_left.size)
    if contract == misses_left.size { misses_left.push(misses_left_ahead(desk, doomed, ticket)) }
    contracts.push(contract)
  }

  (contracts, misses_left)
}

// Each shift's working time, until the last of these tickets is due.
fn shifts_ahead(desk: Desk, tickets: [read Ticket]) -> Map<Text, List<Span>> {
  horizon = tickets.map(ticket => ticket.clock.queue_time()).max() else desk.now
  var shifts = Map<Text, List<Span>>()
  for name, shift in desk.config.shifts { shifts[name] = shift.spans(desk.now, horizon) }
  shifts
}

// For each of these tickets' skills, when work can be done. A ticket can be handed over, so that's
// for as long as anyone qualified is at work.
fn cover_of(
  crew: Crew,
  tickets: [read Ticket],
  shifts: Map<Text, List<Span>>,
) -> Map<Text, Timeline> {
  var cover = Map<Text, Timeline>()
  for ticket in tickets {
    if cover.has(ticket.skill) { continue }
    names = Set.of(crew.team(ticket.skill).members.map(index => crew.members[index].person.shift))
    cover[ticket.skill] = Timeline.of(names.keys().flat_map(name => shifts[name]))
  }

  cover
}

// The share of the staff that late tickets keep can't be promised to others too.
fn reserve_late_share(edit lanes: [Lane], desk: Desk, crew: Crew, late_work: Map<Text, Size>) {
  var is_reserved = crew.members.map(member => member.has_late_ticket())
  for skill, work in late_work {
    var on_duty = crew.team(skill).members.filter(index => crew.members[index].is_on_duty)
    on_duty.sort_by(index => (not is_reserved[index], lanes[index].busy))
    count = choice.share_of(on_duty.size, desk.config.late_share)
    for index in on_duty[..count] {
      is_reserved[index] = true
      lanes[index].busy += work.ceil_div(count)
    }
  }
}

// The period of each ticket in hand that's on time so far, but won't be by its estimate.
fn overrunning(desk: Desk, crew: Crew) -> List<Period> {
  var held = List<read Ticket>()
  for member in crew.members {
    if member.ticket is some(ticket) and not ticket.is_counted_late { held.push(ticket) }
  }

  cover = cover_of(crew, held, shifts_ahead(desk, held))
  held.retain(ticket => {
    (effort, due) = (ticket.effort_left(desk.now), ticket.clock.queue_time())
    cover[ticket.skill].latest_start(effort, due) is none
  })

  held.map(ticket => ticket.period())
}

// What the ticket's contract has left, less its other tickets that are going to be late.
fn misses_left_ahead(desk: Desk, doomed: [Period], ticket: Ticket) -> Int {
  period = ticket.period()
  desk.misses_left(ticket) - doomed.count(other => other == period)
}

pub fn Forecast.gives_way_to(self, index: Size) -> Text? {
  if @fates[index] is :gave_way(_, to, _) { @tickets[to].id } else { none }
}

// Why a ticket is expected to be late, or none if it isn't.
pub fn Forecast.reason_to_miss(self, index: Size) -> Text? {
  promise = @tickets[index].promise_name()
  match @fates[index] {
    :on_time(_, _) => none
    :out_of_reach => "nobody qualified is free soon enough to finish it in time"
    :crowded_out(spare) => "not all can be on time, and {affords(promise, spare)}"
    :gave_way(spare, to, their_spare) => {
      other = @tickets[to]
      if spare > their_spare {
        theirs = affords(other.promise_name(), their_spare)
        "gives way to {other.id}: {affords(promise, spare)}, and {theirs}"
      } else {
        "gives way to {other.id}, which is shorter: {affords(promise, spare)}"
      }
    }
  }
}

fn affords(promise: Str, spare: Int) -> Text {
  if spare == 0 {
    "{promise} has no misses to spare"
  } else {
    "{promise} can afford {spare.with_noun("miss", "misses")}"
  }
}
