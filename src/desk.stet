// All that the worker knows. It only changes by entries, so replaying them brings it back.
import format
import ./allowance { Period, Standing }
import ./config { Config, Promise, standard }
import ./entries { Entry, Fact, Opened, Question, Regraded, Release, Reskilled }
import ./events { Refusal }
import ./minutes { Minute, Stamp }
import ./rules
import ./ticket { Hold, Ticket }

// How a ticket ended.
pub data Outcome { period: Period, is_late: Bool }

// A replay copies the desk to try out offers, so the large parts that those leave alone are shared.
pub type Desk {
  pub readonly config: Frozen<Config>,
  pub readonly now: Minute = 0,
  pub readonly tickets: Map<Text, Ticket> = Map(),
  pub readonly standings: Map<Period, Standing> = Map(),
  pub readonly away: Set<Text> = Set(),
  // Those who have let an offer run out, and haven't accepted one or said `back` since.
  pub readonly unresponsive: Set<Text> = Set(),
  pub readonly in_hand: Map<Text, Text> = Map(),         // The ticket that each busy person has.
  pub readonly last_offered: Map<Text, Minute> = Map(),  // For each person.
  pub readonly recorded: Size = 0,                       // How many entries this run has made.
  finished: Frozen<Set<Text>> = Frozen.of(Set<Text>()),
  unannounced: List<Entry> = [],
  pub readonly outcomes: ProofOnly<List<Outcome>> = proof_only([]),
}
  // Rule 5. Every ticket is counted once, in its own promise's month, and so is every miss.
  claim every _, ticket in @tickets { @standings.has(ticket.period()) }
  claim every outcome in @outcomes { @standings.has(outcome.period) }
  claim every period, standing in @standings {
    @config.contracts.get(period.client) is some(contract)
      and contract.promises.get(period.severity) is some(promise)
      and standing.share == promise.share
      and standing.opened
        == @outcomes.count(outcome => outcome.period == period)
          + @tickets.values().count(ticket => ticket.period() == period)
      and standing.met
        == @outcomes.count(outcome => outcome.period == period and not outcome.is_late)
      and standing.missed
        == @outcomes.count(outcome => outcome.period == period and outcome.is_late)
          + @tickets.values().count(ticket => ticket.period() == period and ticket.is_counted_late)
  }

  // Rule 4. `in_hand` lists just the tickets that are held, so nobody ever has two.
  claim every id, ticket in @tickets {
    if ticket.hold is some(hold) { @in_hand.get(hold.staff) == id }
  }
  claim every staff, id in @in_hand {
    @tickets.get(id) is some(ticket) and ticket.hold is some(hold) and hold.staff == staff
  }

  // Each ticket's deadline is the true one by its own client's calendar.
  claim every id, ticket in @tickets {
    ticket.id == id
      and ticket.last_exchange_at <= @now
      and @config.contracts.get(ticket.client) is some(contract)
      and ticket.clock.has_true_deadline(contract.calendar)
  }

pub fn Desk.new(take config: Config) -> Desk { Desk { config: Frozen.of(config) } }

// The desk's time never goes back, even if the machine's does.
pub fn Desk.move_to(edit self, now: Minute) { @now = max(@now, now) }

// Takes in something that has just happened or been decided.
pub fn Desk.record(edit self, take fact: Fact) {
  proved require rules.allows(self, fact)
  claim if succeeds { takes_effect(old self, self, fact) }
  claim if succeeds { clock_follows_fact(old self, self, fact) }

  // Rule 10 holds of a new desk, and only a restart changes a ticket without coming through here.
  claim if rules.keeps_hours(old self) { rules.keeps_hours(self) }

  @apply(fact)
  @recorded += 1
  @unannounced.push(Entry { at: Stamp { minute: @now }, fact: format.Flat(fact) })
}

// Records a fact that was worked out from the desk as it stands.
pub fn Desk.decide(edit self, take fact: Fact) {
  proved require rules.allows(self, fact)
  claim takes_effect(old self, self, fact)

  @record(fact) catch e { panic("a decision was refused: {e.reason}") }
}

// Takes in an entry of an earlier run.
pub fn Desk.restore(edit self, entry: Entry) {
  @move_to(entry.at.minute)
  @apply(entry.fact.value)
}

pub fn Desk.take_entries(edit self) -> List<Entry> { replace(edit @unannounced, []) }

pub fn Desk.ticket(self, id: Str) -> read Ticket {
  if @finished.has(id) { fail Refusal { reason: "{id} is already finished" } }

  @tickets.get(id) else fail Refusal { reason: "there's no ticket {id}" }
}

pub fn Desk.promise(self, client: Str, severity: Str) -> Promise {
  contract = @config.contracts.get(client)
    else fail Refusal { reason: "there's no client {client}" }
  contract.promises.get(severity)
    else fail Refusal { reason: "{client} has no severity {severity}" }
}

pub fn Desk.ticket_of(self, staff: Str) -> read Ticket? { @tickets.get(try @in_hand.get(staff)) }

pub fn Desk.misses_left(self, ticket: Ticket) -> Int { @standings[ticket.period()].misses_left() }

// The misses that a ticket's contract will have left, once the ticket is counted as late or not.
pub fn Desk.misses_left_if(self, ticket: Ticket, is_late: Bool) -> Int {
  @misses_left(ticket) + Int(ticket.is_counted_late) - Int(is_late)
}

// What a ticket's clock reads at this time.
pub fn Desk.used(self, ticket: Ticket, at: Minute) -> Size {
  ticket.clock.used(@config.contract(ticket.client).calendar, at)
}

// Either makes the whole change, or refuses it.
fn Desk.apply(edit self, fact: Fact) {
  // Only a ticket's own questions, regrades and end touch its clock. So reassignment never does.
  claim every id, before in old @tickets {
    concerns_clock(fact, id) or (@tickets.get(id) is some(after) and after.clock == before.clock)
  }

  claim if succeeds { clock_follows_fact(old self, self, fact) }
  claim if succeeds { takes_effect(old self, self, fact) }
  claim if fails { identical(self, old self) }

  // A restart applies the same entries, so it neither begins a wait again nor cuts it short.
  claim if succeeds {
    every id, ticket in @tickets {
      if (old @tickets).get(id) is some(was) { keeps_wait(fact, was, ticket, @now) }
    }
  }

  // Only a ticket's own regrade changes its promise, and nothing moves it to another month.
  claim if succeeds {
    every id, ticket in @tickets {
      if (old @tickets).get(id) is some(was) { keeps_promise(fact, was, ticket) }
    }
  }

  // A ticket only leaves when it's finished, and then it's among the outcomes for good.
  claim if succeeds and fact is :finished(finished) {
    period = (old @tickets)[finished.ticket].period()
    @outcomes == old @outcomes + [Outcome { period, is_late: finished.is_late }]
      and not @tickets.has(finished.ticket)
  } else {
    @outcomes == old @outcomes
  }

  match fact {
    :opened(opened) => @open(opened)
    :asked(asked) => @ask(asked.ticket, asked.question, asked.as_of)
    :answered(answered) => @answer(answered.ticket, answered.question, answered.as_of)
    :regraded(regraded) => @regrade(regraded)
    :reskilled(reskilled) => @reskill(reskilled)
    :finished(finished) => @finish(finished.ticket, finished.is_late, finished.as_of)
    :late(verdict) => @count_late(verdict.ticket, true)
    :on_time(verdict) => @count_late(verdict.ticket, false)
    :offered(offered) => @offer(offered.ticket, offered.staff)
    :accepted(accepted) => @accept(accepted.ticket, accepted.staff)
    :taken_back(release) | :handover(release) => @release(release)
    :deferred(deferred) => {
      _ = @ticket(deferred.ticket)
      @tickets[deferred.ticket].defer()
    }
    :away(presence) => { @away.add(presence.staff) }
    :back(presence) => {
      @away.swap_remove(presence.staff)
      @unresponsive.swap_remove(presence.staff)
    }
    :refused(_) => {}
  }
}

spec fn concerns_clock(fact: Fact, id: Str) -> Bool {
  match fact {
    :asked(question) | :answered(question) => question.ticket == id
    :regraded(regraded) => regraded.ticket == id
    :finished(finished) => finished.ticket == id
    else => false
  }
}

// What a fact does to its own ticket's holder, verdict and skill. It leaves the others alone.
pub spec fn takes_effect(before: Desk, after: Desk, fact: Fact) -> Bool {
  identical(after.config, before.config)
    and after.now == before.now
    and (fact is :away(_) | :back(_) or identical(after.away, before.away))
    and (fact is :accepted(_) | :taken_back(_) | :handover(_) | :back(_)
      or identical(after.unresponsive, before.unresponsive))
    and (fact is :away(_) or every staff in after.away { before.away.has(staff) })
    and (every id: Text {
      fact.ticket() == id or identical(after.tickets.get(id), before.tickets.get(id))
    })
    and if fact.ticket() is some(id) {
      match fact {
        :opened(_) => after.tickets.get(id) is some(ticket) and ticket.hold is none
        :finished(_) => not after.tickets.has(id)
        else => before.tickets.get(id) is some(was)
          and after.tickets.get(id) is some(ticket)
          and changes_ticket(fact, was, ticket, after.now)
      }
    }
}

spec fn changes_ticket(fact: Fact, was: Ticket, ticket: Ticket, now: Minute) -> Bool {
  is_counted_late = match fact {
    :late(_) => true
    :on_time(_) => false
    else => was.is_counted_late
  }

  hold: Hold? = match fact {
    :offered(offered) => Hold { staff: offered.staff, since: now, is_accepted: false }
    :accepted(accepted) => Hold { staff: accepted.staff, since: now, is_accepted: true }
    :asked(_) | :taken_back(_) | :handover(_) => none
    else => was.hold
  }

  (ticket.is_counted_late, ticket.hold) == (is_counted_late, hold)
    and ticket.client == was.client
    and keeps_skill(fact, was, ticket)
    and (concerns_clock(fact, was.id) or ticket.clock == was.clock)
    and match fact {
      // Whoever it names as the holder is the one who had the ticket.
      :accepted(accepted) => was.hold?.staff == accepted.staff
      :taken_back(release) | :handover(release) => was.hold?.staff == release.staff
      else => true
    }
}

// Rule 6. A restart applies the same entries, and only a reskill changes the skill or the
// estimate.
spec fn keeps_skill(fact: Fact, was: Ticket, ticket: Ticket) -> Bool {
  if fact is :reskilled(reskilled) {
    ticket.skill == reskilled.skill and ticket.effort == reskilled.effort_minutes
  } else {
    ticket.skill == was.skill and ticket.effort == was.effort
  }
}

// A ticket's wait only grows, and begins again, when an offer of it runs out. Accepting it ends
// that.
spec fn keeps_wait(fact: Fact, was: Ticket, ticket: Ticket, now: Minute) -> Bool {
  (before, after) = (was.lapses.values().sum(), ticket.lapses.values().sum())
  match fact {
    :accepted(accepted) if accepted.ticket == was.id => after == 0
    :taken_back(release) | :handover(release)
      if release.ticket == was.id and release.cause is :not_accepted =>
        after == before + 1 and ticket.last_lapse_at == now
    else => after == before and ticket.last_lapse_at == was.last_lapse_at
  }
}

spec fn keeps_promise(fact: Fact, was: Ticket, ticket: Ticket) -> Bool {
  ticket.month == was.month and match fact {
    :regraded(regraded) if regraded.ticket == was.id =>
      ticket.clock.promised == regraded.promised_minutes
    else => ticket.clock.promised == was.clock.promised and identical(ticket.grade, was.grade)
  }
}

// A fact changes its ticket's clock as of the time that it gives. A restart applies the same
// entries, so this also holds under a new config.
spec fn clock_follows_fact(before: Desk, after: Desk, fact: Fact) -> Bool {
  match fact {
    :opened(Opened { ticket, as_of, client, severity, promised_minutes, .. }) => rules.was_opened(
      after,
      ticket,
      client,
      promised_minutes,
      as_of?.minute else before.now,
    ) and rules.was_graded(after.tickets[ticket], severity else "standard")
    :asked(Question { ticket, as_of, question, .. }) =>
      rules.was_asked(before, after, ticket, question, as_of?.minute else before.now)
    :answered(Question { ticket, as_of, question, .. }) =>
      rules.was_answered(before, after, ticket, question, as_of?.minute else before.now)
    :regraded(Regraded { ticket, as_of, severity, .. }) =>
      rules.was_regraded(before, after, ticket, severity, as_of?.minute else before.now)
    else => true
  }
}

fn Desk.open(edit self, opened: Opened) {
  id = opened.ticket
  if @tickets.has(id) or @finished.has(id) {
    fail Refusal { reason: "{id} has been opened before" }
  }

  share = @promise(opened.client, opened.severity else standard).share
  calendar = @config.contract(opened.client).calendar
  at = @past_time(opened.as_of)
  ticket = Ticket.open(opened, @tickets.size + @finished.size, calendar, at)
  @standings.get_or_insert(ticket.period(), Standing { share }).opened += 1
  @tickets[id] = ticket
}

fn Desk.past_time(self, as_of: Stamp?) -> Minute {
  stamp = as_of else return @now
  if stamp.minute > @now { fail Refusal { reason: "{stamp} is in the future" } }

  stamp.minute
}

// When an event of this ticket's clock happened. Those can be backdated, but not reordered.
pub fn Desk.time_of(self, id: Str, as_of: Stamp?) -> Minute {
  at = @past_time(as_of)
  ticket = @ticket(id)
  if at < ticket.last_exchange_at {
    fail Refusal { reason: "that's before {id}'s opening, or its last question or answer" }
  }

  if at < ticket.grade.changed_at { fail Refusal { reason: "that's before {id}'s last regrade" } }

  at
}

fn Desk.ask(edit self, id: Str, question: Text?, as_of: Stamp?) {
  at = @time_of(id, as_of)
  edit ticket = @tickets[id]
  if ticket.questions.has(question) {
    fail Refusal { reason: "that question about {id} is already outstanding" }
  }

  free_holder(edit @in_hand, ticket)
  ticket.ask(question, @config.contract(ticket.client).calendar, at, @now)
}

fn Desk.answer(edit self, id: Str, question: Text?, as_of: Stamp?) {
  at = @time_of(id, as_of)
  edit ticket = @tickets[id]
  if not ticket.questions.has(question) {
    fail Refusal { reason: "no such question about {id} is outstanding" }
  }

  ticket.answer(question, @config.contract(ticket.client).calendar, at)
}

// A saved regrade stands, even if the ticket was late then by a new calendar.
fn Desk.regrade(edit self, regraded: Regraded) {
  id = regraded.ticket
  at = @time_of(id, regraded.as_of)
  share = @promise(@tickets[id].client, regraded.severity).share
  edit ticket = @tickets[id]
  if ticket.grade.severity != regraded.was {
    fail Refusal { reason: "{id} doesn't have severity {regraded.was}" }
  }

  misses = Int(ticket.is_counted_late)
  edit left = @standings[ticket.period()]
  left.opened -= 1
  left.missed -= misses

  ticket.regrade(regraded, @config.contract(ticket.client).calendar, at)
  edit joined = @standings.get_or_insert(ticket.period(), Standing { share })
  joined.opened += 1
  joined.missed += misses
}

fn Desk.reskill(edit self, reskilled: Reskilled) {
  id = reskilled.ticket
  if @ticket(id).skill != reskilled.was {
    fail Refusal { reason: "{id} doesn't have skill {reskilled.was}" }
  }

  @tickets[id].reskill(reskilled.skill, reskilled.effort_minutes)
}

fn Desk.finish(edit self, id: Str, is_late: Bool, as_of: Stamp?) {
  _ = @time_of(id, as_of)
  @count_late(id, is_late)
  ticket = @tickets.swap_remove(id) else panic("it was just found")
  free_holder(edit @in_hand, ticket)
  if not is_late { @standings[ticket.period()].met += 1 }
  _ = @finished.edit_value(finished => finished.add(id))
  @outcomes = proof_only(@outcomes + [Outcome { period: ticket.period(), is_late }])
}

fn Desk.count_late(edit self, id: Str, is_late: Bool) {
  if @ticket(id).is_counted_late == is_late { return }

  edit ticket = @tickets[id]
  ticket.is_counted_late = is_late
  @standings[ticket.period()].missed += if is_late { 1 } else { -1 }
}

fn Desk.offer(edit self, id: Str, staff: Str) {
  if not @ticket(id).is_waiting() { fail Refusal { reason: "{id} isn't waiting" } }
  if @in_hand.get(staff) is some(other) { fail Refusal { reason: "{staff} already has {other}" } }

  @in_hand[staff] = id
  @tickets[id].offer(staff, @now)
  @last_offered[staff] = @now
}

fn Desk.accept(edit self, id: Str, staff: Str) {
  if not (@ticket(id).hold is some(hold) and hold.staff == staff and not hold.is_accepted) {
    fail Refusal { reason: "{id} isn't on offer to {staff}" }
  }

  @tickets[id].accept(staff, @now)
  @unresponsive.swap_remove(staff)
}

fn Desk.release(edit self, release: Release) {
  at = @past_time(release.as_of)
  if not (@ticket(release.ticket).hold is some(hold)
      and hold.staff == release.staff
      and hold.since <= at) {
    fail Refusal { reason: "{release.staff} doesn't have {release.ticket}" }
  }

  edit ticket = @tickets[release.ticket]
  free_holder(edit @in_hand, ticket)
  ticket.release(at)
  if release.cause is :not_accepted {
    ticket.note_lapse(release.staff, @now)
    @unresponsive.add(release.staff)
  }
}

fn free_holder(edit in_hand: Map<Text, Text>, ticket: Ticket) {
  if ticket.hold is some(hold) { in_hand.swap_remove(hold.staff) }
}
