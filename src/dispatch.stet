// Offers waiting tickets to the people who are free, and says why.
import ./choice { Candidate, Tier }
import ./crew { Crew, follows_rules }
import ./desk { Desk }
import ./entries { Deferred, Offered }
import ./forecast { Forecast }
import ./minutes { Minute, Stamp }
import ./rules
import ./ticket { Ticket }

// With more tickets than this to plan, or more people free, one plan serves for a round of offers.
const large_backlog = 1000
const large_round = 10

// How long one plan is followed, so long as nothing happens but its own offers.
type Term =
  | one_offer
  | until_late_share  // It only guesses who the late share will take, so it ends once that's known.
  | whole_round

// What a plan says about the next offers. It's only a heuristic, so no rule depends on it.
pub type Advice {
  takers: Map<Text, Text> = Map(),  // Who is to have each ticket that starts now.
  misses: Set<Text> = Set(),
  term: Term = :one_offer,
  left_at: (Minute, Size)? = none,  // The desk's time and count of entries, after the last offers.
}

pub fn Advice.new() -> Advice { Advice {} }

fn Advice.of(forecast: Forecast, crew: Crew, desk: Desk) -> Advice {
  var advice = Advice { term: term_of(forecast, crew, desk) }
  for id, lane in forecast.takers { advice.takers[id] = crew.members[lane].name }
  for index, ticket in forecast.tickets {
    if forecast.fates[index] is not :on_time(_, _) { advice.misses.add(ticket.id) }
  }

  advice
}

fn term_of(forecast: Forecast, crew: Crew, desk: Desk) -> Term {
  is_large = forecast.tickets.size > large_backlog
    or min(forecast.tickets.size, crew.free_count()) > large_round
  if not is_large { return :one_offer }

  if is_any_owed(desk, crew) { :until_late_share } else { :whole_round }
}

fn Advice.still_holds(self, desk: Desk, crew: Crew) -> Bool {
  match @term {
    :one_offer => false
    :until_late_share => is_any_owed(desk, crew)
    :whole_round => true
  }
}

fn is_any_owed(desk: Desk, crew: Crew) -> Bool {
  desk.tickets.any((_, ticket) => {
    ticket.is_waiting_late() and crew.first_free(ticket) is not none and is_owed(desk, crew, ticket)
  })
}

// Whether late tickets have less than their share of the staff who could do this late one.
fn is_owed(desk: Desk, crew: Crew, ticket: Ticket) -> Bool {
  on_duty = crew.team(ticket.skill).on_duty
  choice.is_share_short(crew.on_late_tickets(ticket), on_duty, desk.config.late_share)
}

// The member who is to have this ticket now, if they may.
fn Advice.taker(self, crew: Crew, ticket: Ticket) -> Size? {
  claim if result is some(member) { crew.is_open_to(member, ticket) }

  name = try @takers.get(ticket.id)
  taker = try crew.members.find_where(member => member.name == name)
  if crew.may_take(taker, ticket) { taker } else { none }
}

// Makes offers until nobody who is free may take a waiting ticket.
pub fn assign(edit desk: Desk) {
  proved require rules.is_up_to_date(desk, desk.now)
  claim rules.is_up_to_date(desk, desk.now) and rules.is_fully_assigned(desk)

  var advice = Advice.new()
  if not assign_until(edit desk, edit advice, () => false) { panic("nothing stops it") }
}

// Planning can be slow, so this may be stopped after any offer. Returns whether it finished. To go
// on, pass the same advice again. It's only followed if nothing has happened in between.
pub fn assign_until(edit desk: Desk, edit advice: Advice, should_stop: fn() -> Bool) -> Bool {
  proved require rules.is_up_to_date(desk, desk.now)
  claim rules.is_up_to_date(desk, desk.now)
  claim if result { rules.is_fully_assigned(desk) }

  if advice.left_at != (desk.now, desk.recorded) { advice = Advice.new() }

  var deferrals = Map<Text, Deferral>(), is_stopped = false
  while not is_stopped and next_offer(desk, edit advice, edit deferrals) is some(offered) {
    invariant rules.is_up_to_date(desk, desk.now)

    desk.decide(:offered(offered))
    is_stopped = should_stop()
  }

  for id, deferral in deferrals {
    invariant is_stopped or rules.is_fully_assigned(desk)
    invariant rules.is_up_to_date(desk, desk.now)

    if desk.tickets[id].is_waiting() {
      desk.decide(:deferred(Deferred { ticket: id, reason: deferral.reason }))
    }
  }

  advice.left_at = (desk.now, desk.recorded)
  not is_stopped
}

// The candidates, and for each the member who would get it.
type Options { candidates: List<Candidate> = [], takers: List<Size> = [] }

spec fn Options.has(self, id: Str) -> Bool {
  any candidate in @candidates { candidate.id == id }
}

spec fn Options.are_sound(self, desk: Desk, crew: Crew) -> Bool {
  @takers.size == @candidates.size and every index, candidate in @candidates {
    desk.tickets.get(candidate.id) is some(ticket)
      and rules.can_start(desk, ticket)
      and crew.is_open_to(@takers[index], ticket)
      and stands_for(candidate, desk, ticket)
  }
}

spec fn stands_for(candidate: Candidate, desk: Desk, ticket: Ticket) -> Bool {
  candidate.tier.is_late == ticket.is_counted_late
    and (candidate.tier is :owed_share) == rules.is_owed(desk, ticket)
    and (candidate.misses_left > 0) == rules.can_afford_a_miss(desk, ticket)
    and candidate.skill == ticket.skill
    and candidate.due == ticket.clock.queue_time()
    and candidate.effort == ticket.effort_left(desk.now)
}

fn next_offer(desk: Desk, edit advice: Advice, edit deferrals: Map<Text, Deferral>) -> Offered? {
  claim if result is some(offered) {
    rules.is_fair_offer(desk, offered.ticket, offered.staff)
  } else {
    rules.is_fully_assigned(desk)
  }

  crew = Crew.of(desk)
  prove every _, ticket in desk.tickets { crew.agrees_on(desk, ticket) } by {
    follows_rules(crew, desk, ticket)
  }

  if not crew.members.any(member => member.is_free()) { return none }
  if not desk.tickets.any(
    (_, ticket) => ticket.is_waiting() and crew.first_free(ticket) is not none
  ) {
    return none
  }

  if not advice.still_holds(desk, crew) {
    forecast = Forecast.of(desk, crew)
    advice = Advice.of(forecast, crew, desk)
    update_deferrals(edit deferrals, forecast, advice.misses)
  }

  Options { candidates, takers } = options(desk, crew, advice)

  // So the panic below never happens.
  prove not candidates.is_empty()
  chosen = choice.choose(candidates) else panic("someone who is free may take a ticket")
  ticket = desk.tickets[candidates[chosen].id]
  staff = crew.members[takers[chosen]].name
  Offered {
    ticket: ticket.id,
    staff,
    from: if ticket.last_worker is some(name) and name != staff { name } else { none },
    used_minutes: desk.used(ticket, desk.now),
    due: if ticket.clock.due(desk.now) is some(due) { Stamp.of(due) } else { none },
    misses_left: desk.misses_left(ticket),
    reason: reason_to_choose(desk, crew, candidates, candidates[chosen]),
  }
}

data Deferral { reason: Text, gives_way_to: Text? }

// The first reason is kept, because once others have the staff, a ticket is merely out of reach.
// But it no longer holds if a later plan keeps the ticket, or gives up the one that it names.
fn update_deferrals(edit deferrals: Map<Text, Deferral>, forecast: Forecast, misses: Set<Text>) {
  deferrals.retain((id, deferral) => {
    misses.has(id) and not (deferral.gives_way_to is some(other) and misses.has(other))
  })

  for index, ticket in forecast.tickets {
    if ticket.is_deferred or deferrals.has(ticket.id) { continue }
    reason = forecast.reason_to_miss(index) else continue
    deferrals[ticket.id] = Deferral { reason, gives_way_to: forecast.gives_way_to(index) }
  }
}

fn options(desk: Desk, crew: Crew, advice: Advice) -> Options {
  proved require every _, ticket in desk.tickets { crew.agrees_on(desk, ticket) }
  claim result.are_sound(desk, crew)
  claim every id, ticket in desk.tickets {
    if rules.can_start(desk, ticket) { result.has(id) }
  }

  planned = forecast.tickets_to_plan(desk)
  var options = Options {}
  for index, ticket in planned {
    invariant options.are_sound(desk, crew)
    invariant every done in planned[..index] {
      if rules.can_start(desk, done) { options.has(done.id) }
    }

    first_free = crew.first_free(ticket) else continue
    taker = advice.taker(crew, ticket)
    tier: Tier = if advice.misses.has(ticket.id) {
      :expected_miss
    } else if taker is none {
      :on_track
    } else {
      :up_next
    }

    options.candidates.push(candidate(desk, ticket, tier))
    options.takers.push(taker else first_free)
  }

  for _, ticket in desk.tickets {
    invariant options.are_sound(desk, crew)
    invariant every id, one in desk.tickets {
      if rules.can_start(desk, one) and not (one.is_counted_late and _rest.has(id)) {
        options.has(id)
      }
    }

    if not ticket.is_waiting_late() { continue }
    first_free = crew.first_free(ticket) else continue
    tier: Tier = if is_owed(desk, crew, ticket) { :owed_share } else { :late }
    options.candidates.push(candidate(desk, ticket, tier))
    options.takers.push(advice.taker(crew, ticket) else first_free)
  }

  options
}

fn candidate(desk: Desk, ticket: Ticket, tier: Tier) -> Candidate {
  Candidate {
    id: ticket.id,
    tier,
    due: ticket.clock.queue_time(),
    skill: ticket.skill,
    effort: ticket.effort_left(desk.now),
    misses_left: desk.misses_left(ticket),
    number: ticket.number,
  }
}

fn reason_to_choose(desk: Desk, crew: Crew, candidates: [Candidate], chosen: Candidate) -> Text {
  reason = match chosen.tier {
    :owed_share => {
      had = crew.on_late_tickets(desk.tickets[chosen.id])
      "late tickets keep {desk.config.late_share}% of the {chosen.skill} staff, "
        + "and had {had} of {crew.team(chosen.skill).on_duty}"
    }
    :up_next => "it's next in the plan, and can be on time"
    :on_track => "it can be on time, and someone is free to start early"
    :expected_miss => "it's expected to be late, but there's nothing more pressing to do"
    :late => "it's late, and there's nothing more pressing to do"
  }

  other = choice.richer_equal(candidates, chosen) else return reason
  "its contract has no misses left, so it goes before {other.id}, which is otherwise equal"
}
