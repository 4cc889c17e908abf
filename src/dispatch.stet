// Offers waiting tickets to the people who are free, and says why.
import ./choice { Candidate, Tier }
import ./crew { Crew }
import ./desk { Desk }
import ./entries { Deferred, Offered }
import ./forecast { Forecast }
import ./minutes { Stamp }
import ./ticket { Ticket }

// Makes offers until nobody who is free may take a waiting ticket. The plan is made afresh for
// each.
pub fn assign(edit desk: Desk) {
  // The first reason is kept, because once others have the staff, a ticket is merely out of reach.
  var reasons_to_miss = Map<Text, Text>()
  while next_offer(desk, edit reasons_to_miss) is some(offered) { desk.decide(:offered(offered)) }

  for id, reason in reasons_to_miss {
    if desk.tickets[id].is_waiting() { desk.decide(:deferred(Deferred { ticket: id, reason })) }
  }
}

// The candidates, and for each the member who would get it.
type Options { candidates: List<Candidate> = [], takers: List<Size> = [] }

fn next_offer(desk: Desk, edit reasons_to_miss: Map<Text, Text>) -> Offered? {
  crew = Crew.of(desk)
  if not crew.members.any(member => member.is_free()) { return none }
  if not desk.tickets.any(
    (_, ticket) => ticket.is_waiting() and crew.first_free(ticket) is not none
  ) {
    return none
  }

  forecast = Forecast.of(desk, crew)
  for index, ticket in forecast.tickets {
    if ticket.is_deferred or reasons_to_miss.has(ticket.id) { continue }
    if forecast.reason_to_miss(index) is some(reason) { reasons_to_miss[ticket.id] = reason }
  }

  Options { candidates, takers } = options(desk, crew, forecast)
  chosen = choice.choose(candidates) else panic("someone who is free may take a ticket")
  ticket = desk.tickets[candidates[chosen].id]
  staff = crew.members[takers[chosen]].name
  Offered {
    ticket: ticket.id,
    staff,
    from: if ticket.last_worker is some(name) and name != staff { name } else { none },
    used_minutes: desk.used(ticket, desk.now),
    due: if ticket.clock.due(desk.now) is some(due) { Stamp.of(due) } else { none },
    misses_left: desk.misses_left(ticket),
    reason: reason_to_choose(desk, crew, candidates, candidates[chosen]),
  }
}

fn options(desk: Desk, crew: Crew, forecast: Forecast) -> Options {
  var options = Options {}
  for index, ticket in forecast.tickets {
    first_free = crew.first_free(ticket) else continue
    (tier, taker): (Tier, Size) = match forecast.fates[index] {
      :on_time(lane, start) if start == desk.now => (:up_next, lane)
      :on_time(_, _) => (:on_track, first_free)
      :out_of_reach | :crowded_out(_) | :gave_way(_, _, _) => (:expected_miss, first_free)
    }

    options.candidates.push(candidate(desk, ticket, tier))
    options.takers.push(taker)
  }

  for _, ticket in desk.tickets {
    if not (ticket.is_counted_late and ticket.is_waiting()) { continue }
    taker = crew.first_free(ticket) else continue
    is_owed = crew.team(ticket.skill).is_short(desk.config.late_share)
    options.candidates.push(candidate(desk, ticket, if is_owed { :owed_share } else { :late }))
    options.takers.push(taker)
  }

  options
}

fn candidate(desk: Desk, ticket: Ticket, tier: Tier) -> Candidate {
  Candidate {
    id: ticket.id,
    tier,
    due: ticket.clock.queue_time(),
    skill: ticket.skill,
    effort: ticket.effort_left(desk.now),
    misses_left: desk.misses_left(ticket),
    number: ticket.number,
  }
}

fn reason_to_choose(desk: Desk, crew: Crew, candidates: [Candidate], chosen: Candidate) -> Text {
  reason = match chosen.tier {
    :owed_share => {
      team = crew.team(chosen.skill)
      "late tickets keep {desk.config.late_share}% of the {chosen.skill} staff, "
        + "and had {team.on_late_tickets} of {team.on_duty}"
    }
    :up_next => "it's next in the plan, and can be on time"
    :on_track => "it can be on time, and someone is free to start early"
    :expected_miss => "it's expected to be late, but there's nothing more pressing to do"
    :late => "it's late, and there's nothing more pressing to do"
  }

  other = choice.richer_equal(candidates, chosen) else return reason
  "its contract has no misses left, so it goes before {other.id}, which is otherwise equal"
}
