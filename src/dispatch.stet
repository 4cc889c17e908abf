// Offers waiting tickets to the people who are free, and says why.
import ./choice { Candidate, Tier }
import ./crew { Crew, follows_rules }
import ./desk { Desk }
import ./entries { Deferred, Offered }
import ./forecast { Forecast }
import ./minutes { Stamp }
import ./rules
import ./ticket { Ticket }

// Makes offers until nobody who is free may take a waiting ticket.
pub fn assign(edit desk: Desk) {
  proved require rules.is_up_to_date(desk, desk.now)
  claim rules.is_up_to_date(desk, desk.now) and rules.is_fully_assigned(desk)

  if not assign_until(edit desk, () => false) { panic("nothing stops it") }
}

// The plan is made afresh for each offer, which can be slow, so this may be stopped after any of
// them. Returns whether it finished.
pub fn assign_until(edit desk: Desk, should_stop: fn() -> Bool) -> Bool {
  proved require rules.is_up_to_date(desk, desk.now)
  claim rules.is_up_to_date(desk, desk.now)
  claim if result { rules.is_fully_assigned(desk) }

  // The first reason is kept, because once others have the staff, a ticket is merely out of reach.
  var reasons_to_miss = Map<Text, Text>(), is_stopped = false
  while not is_stopped and next_offer(desk, edit reasons_to_miss) is some(offered) {
    invariant rules.is_up_to_date(desk, desk.now)

    desk.decide(:offered(offered))
    is_stopped = should_stop()
  }

  for id, reason in reasons_to_miss {
    invariant is_stopped or rules.is_fully_assigned(desk)
    invariant rules.is_up_to_date(desk, desk.now)

    if desk.tickets[id].is_waiting() { desk.decide(:deferred(Deferred { ticket: id, reason })) }
  }

  not is_stopped
}

// The candidates, and for each the member who would get it.
type Options { candidates: List<Candidate> = [], takers: List<Size> = [] }

spec fn Options.has(self, id: Str) -> Bool {
  any candidate in @candidates { candidate.id == id }
}

spec fn Options.are_sound(self, desk: Desk, crew: Crew) -> Bool {
  @takers.size == @candidates.size and every index, candidate in @candidates {
    desk.tickets.get(candidate.id) is some(ticket)
      and rules.can_start(desk, ticket)
      and crew.is_open_to(@takers[index], ticket)
      and stands_for(candidate, desk, ticket)
  }
}

spec fn stands_for(candidate: Candidate, desk: Desk, ticket: Ticket) -> Bool {
  candidate.tier.is_late == ticket.is_counted_late
    and (candidate.tier is :owed_share) == rules.is_owed(desk, ticket)
    and (candidate.misses_left > 0) == rules.can_afford_a_miss(desk, ticket)
    and candidate.skill == ticket.skill
    and candidate.due == ticket.clock.queue_time()
    and candidate.effort == ticket.effort_left(desk.now)
}

fn next_offer(desk: Desk, edit reasons_to_miss: Map<Text, Text>) -> Offered? {
  claim if result is some(offered) {
    rules.is_fair_offer(desk, offered.ticket, offered.staff)
  } else {
    rules.is_fully_assigned(desk)
  }

  crew = Crew.of(desk)
  prove every _, ticket in desk.tickets { crew.agrees_on(desk, ticket) } by {
    follows_rules(crew, desk, ticket)
  }

  if not crew.members.any(member => member.is_free()) { return none }
  if not desk.tickets.any(
    (_, ticket) => ticket.is_waiting() and crew.first_free(ticket) is not none
  ) {
    return none
  }

  forecast = Forecast.of(desk, crew)
  for index, ticket in forecast.tickets {
    if ticket.is_deferred or reasons_to_miss.has(ticket.id) { continue }
    if forecast.reason_to_miss(index) is some(reason) { reasons_to_miss[ticket.id] = reason }
  }

  Options { candidates, takers } = options(desk, crew, forecast)

  // So the panic below never happens.
  prove not candidates.is_empty()
  chosen = choice.choose(candidates) else panic("someone who is free may take a ticket")
  ticket = desk.tickets[candidates[chosen].id]
  staff = crew.members[takers[chosen]].name
  Offered {
    ticket: ticket.id,
    staff,
    from: if ticket.last_worker is some(name) and name != staff { name } else { none },
    used_minutes: desk.used(ticket, desk.now),
    due: if ticket.clock.due(desk.now) is some(due) { Stamp.of(due) } else { none },
    misses_left: desk.misses_left(ticket),
    reason: reason_to_choose(desk, crew, candidates, candidates[chosen]),
  }
}

fn options(desk: Desk, crew: Crew, forecast: Forecast) -> Options {
  proved require every _, ticket in desk.tickets { crew.agrees_on(desk, ticket) }
  proved require forecast.covers(desk)
  claim result.are_sound(desk, crew)
  claim every id, ticket in desk.tickets {
    if rules.can_start(desk, ticket) { result.has(id) }
  }

  var options = Options {}
  for index, ticket in forecast.tickets {
    invariant options.are_sound(desk, crew)
    invariant every done in forecast.tickets[..index] {
      if rules.can_start(desk, done) { options.has(done.id) }
    }

    first_free = crew.first_free(ticket) else continue

    // The plan is only a heuristic, so the person that it proposes is checked.
    (tier, taker): (Tier, Size) = match forecast.fates[index] {
      :on_time(lane, start) if start == desk.now and crew.may_take(lane, ticket) => (:up_next, lane)
      :on_time(_, _) => (:on_track, first_free)
      :out_of_reach | :crowded_out(_) | :gave_way(_, _, _) => (:expected_miss, first_free)
    }

    options.candidates.push(candidate(desk, ticket, tier))
    options.takers.push(taker)
  }

  for _, ticket in desk.tickets {
    invariant options.are_sound(desk, crew)
    invariant every id, one in desk.tickets {
      if rules.can_start(desk, one) and not (one.is_counted_late and _rest.has(id)) {
        options.has(id)
      }
    }

    if not (ticket.is_counted_late and ticket.is_waiting()) { continue }
    taker = crew.first_free(ticket) else continue
    on_duty = crew.team(ticket.skill).on_duty
    is_owed = choice.is_share_short(crew.on_late_tickets(ticket), on_duty, desk.config.late_share)
    options.candidates.push(candidate(desk, ticket, if is_owed { :owed_share } else { :late }))
    options.takers.push(taker)
  }

  options
}

fn candidate(desk: Desk, ticket: Ticket, tier: Tier) -> Candidate {
  Candidate {
    id: ticket.id,
    tier,
    due: ticket.clock.queue_time(),
    skill: ticket.skill,
    effort: ticket.effort_left(desk.now),
    misses_left: desk.misses_left(ticket),
    number: ticket.number,
  }
}

fn reason_to_choose(desk: Desk, crew: Crew, candidates: [Candidate], chosen: Candidate) -> Text {
  reason = match chosen.tier {
    :owed_share => {
      had = crew.on_late_tickets(desk.tickets[chosen.id])
      "late tickets keep {desk.config.late_share}% of the {chosen.skill} staff, "
        + "and had {had} of {crew.team(chosen.skill).on_duty}"
    }
    :up_next => "it's next in the plan, and can be on time"
    :on_track => "it can be on time, and someone is free to start early"
    :expected_miss => "it's expected to be late, but there's nothing more pressing to do"
    :late => "it's late, and there's nothing more pressing to do"
  }

  other = choice.richer_equal(candidates, chosen) else return reason
  "its contract has no misses left, so it goes before {other.id}, which is otherwise equal"
}
