// Plays small afternoons in which offers are accepted at once and estimates are true. A search of
// all the offers that the rules allow says whether every promise could have been kept. It calls
// none of the code that it judges.
import random
import ./centers { Center }
import ./desk { Desk }
import ./dispatch
import ./event_lines as event
import ./helpers { tell, utc }
import ./timers

// Times are in minutes after noon. Every ticket is due before midnight.
const noon = utc("2027-01-11 12:00")
const midnight = 12 * 60

data Person { from: Int = 0, to: Int = midnight, skills: Text = "x" }

// Gold may miss nothing, and bulk half of its tickets.
data Case { is_gold: Bool, skill: Text, effort: Int, due: Int }

// `finished` is how many of bulk's tickets were on time before noon.
data Afternoon { staff: List<Person>, cases: List<Case>, finished: Int = 0 }

type Kind =
  | overlapping  // One person is leaving, and the other is there already.
  | following    // One person comes when the other leaves.
  | one_expert   // Only one person can do y, and a ticket that both can do is late.

fn draw(edit rng: random.Rng, kind: Kind) -> Afternoon {
  change = 5 + 5 * rng.below(18)
  var staff: List<Person> = match kind {
    :overlapping => [Person { to: change }, Person {}]
    :following => [Person { to: change }, Person { from: change }]
    :one_expert => [Person { skills: "x y" }, Person { skills: "x z" }]
  }

  rng.shuffle(edit staff)
  cases = List.filled_by(2 + rng.below(5), number => {
    effort = 10 + 10 * rng.below(if rng.below(4) == 0 { 24 } else { 8 })
    slack = 10 * rng.below(if rng.below(4) == 0 { 45 } else { 15 })
    if kind is :one_expert and number == 0 {
      return Case { is_gold: false, skill: "x", effort, due: -1 - slack }
    }

    skill = if kind is :one_expert { ["x", "y", "y", "z"][rng.below(4)] } else { "x" }
    Case { is_gold: rng.below(2) == 0, skill, effort, due: effort + slack + number }
  })

  Afternoon { staff, cases, finished: rng.below(8) }
}

fn time_of_day(time: Int) -> Text { "{12 + time / 60}:{(time % 60).zero_pad(2)}" }

fn Afternoon.center(self) -> Center {
  var center = Center([("x", 1), ("y", 1), ("z", 1)])
  center.add_client("gold", share: 100, within_hours: 24)
  center.add_client("bulk", share: 50, within_hours: 24)
  for number, person in @staff {
    center.hire(
      "{number}",
      person.skills,
      "mon {time_of_day(person.from)}-{time_of_day(person.to)}",
    )
  }

  center
}

fn Afternoon.desk_at_noon(self) -> Desk {
  var desk = @center().desk_at(noon)
  for number in 0..@finished {
    tell(edit desk, event.open("F{number}", "bulk", "x"))
    tell(edit desk, event.finish("F{number}"))
  }

  for number, one in @cases {
    client = if one.is_gold { "gold" } else { "bulk" }
    opened = noon + one.due - 24 * 60
    tell(edit desk, event.open("{number}", client, one.skill, effort: one.effort, at: opened))
  }

  desk
}

data Outcome { misses: Int, is_promise_broken: Bool, offers: Set<Text> }

// What the worker makes of the afternoon.
fn Afternoon.play(self) -> Outcome {
  var desk = @desk_at_noon(), offers = Set<Text>()
  while not desk.tickets.is_empty() and desk.now < noon + midnight {
    dispatch.assign(edit desk)
    var next: Int = noon + midnight
    for staff, id in copy desk.in_hand {
      next = min(next, desk.now + desk.tickets[id].effort_left(desk.now))
      if desk.tickets[id].hold?.is_accepted == true { continue }
      offers.add("{id} to {staff} at {desk.now - noon}")
      tell(edit desk, event.accept(id, staff))
    }

    timers.advance(edit desk, min(timers.next_due(desk) else next, next))
    for id, ticket in copy desk.tickets {
      if ticket.minutes_worked(desk.now) == ticket.effort { tell(edit desk, event.finish(id)) }
    }
  }

  standings = desk.standings.values()
  is_promise_broken = standings.any(standing => standing.misses_left() < 0)
  Outcome { misses: standings.sum(standing => standing.missed), is_promise_broken, offers }
}

// A point in the search: each case's work left, and the case that each person has.
data State { time: Int, left: List<Int>, hands: List<Int?> }

fn Afternoon.start(self) -> State {
  State { time: 0, left: @cases.map(one => one.effort), hands: List.filled(@staff.size, none) }
}

fn Person.serves(self, one: Case, time: Int) -> Bool {
  @from <= time < @to and @skills.contains(one.skill)
}

// In so small a team, a skill's late share is one person.
fn Afternoon.is_owed(self, state: State, one: Case) -> Bool {
  for number, person in @staff {
    held = @cases[state.hands[number] else continue]
    counts = held.due < state.time and (held.skill == one.skill or held.due <= one.due)
    if counts and person.serves(one, state.time) { return false }
  }

  one.due < state.time
}

// Each case and person that the next offer may have.
fn Afternoon.allowed_offers(self, state: State) -> List<(Int, Int)> {
  var offers = List<(Int, Int)>()
  for index, one in @cases {
    if state.left[index] == 0 or state.hands.has(index) { continue }
    for number, person in @staff {
      if state.hands[number] is none and person.serves(one, state.time) {
        offers.push((index, number))
      }
    }
  }

  owed = offers.filter(((index, _)) => @is_owed(state, @cases[index]))
  in_time = offers.filter(((index, _)) => @cases[index].due >= state.time)
  if owed.is_empty() and not in_time.is_empty() { return in_time }

  late = if owed.is_empty() { offers } else { owed }
  late.filter(((index, _)) => late.all(((other, _)) => @cases[index].due <= @cases[other].due))
}

// Works until someone finishes, comes or goes.
fn Afternoon.work(self, take state: State) -> State {
  var next = midnight
  for number, person in @staff {
    for edge in [person.from, person.to] {
      if edge > state.time { next = min(next, edge) }
    }

    if state.hands[number] is some(held) { next = min(next, state.time + state.left[held]) }
  }

  for number, person in @staff {
    held = state.hands[number] else continue
    state.left[held] -= next - state.time
    if state.left[held] == 0 or next == person.to { state.hands[number] = none }
  }

  State { ..state, time: next }
}

// Whether some offers from here on keep both promises, if the cases in `missed` are late.
fn Afternoon.can_keep_promises(self, state: State, take missed: Set<Int> = Set()) -> Bool {
  for index, one in @cases {
    if state.left[index] == 0 or state.time + state.left[index] <= one.due { continue }
    if one.is_gold { return false }
    missed.add(index)
  }

  if missed.size > (@finished + @cases.count(one => not one.is_gold)) / 2 { return false }
  if state.left.sum() == 0 or state.time == midnight { return true }

  offers = @allowed_offers(state)
  if offers.is_empty() { return @can_keep_promises(@work(state), missed) }

  offers.any(((index, person)) => {
    var after = copy state
    after.hands[person] = index
    @can_keep_promises(after, missed)
  })
}

// In how many of 1,000 afternoons a promise is broken, though both could have been kept.
fn needless_breaches(kind: Kind) -> Int {
  var rng = random.new(1)
  List.filled_by(1000, _ => draw(edit rng, kind)).count(afternoon => {
    afternoon.play().is_promise_broken and afternoon.can_keep_promises(afternoon.start())
  })
}

test "where shifts overlap, a promise is hardly ever broken needlessly" {
  expect needless_breaches(:overlapping) <= 1
}

test "where one shift follows another, a promise is hardly ever broken needlessly" {
  expect needless_breaches(:following) <= 1
}

test "where a late ticket could take the only expert, a promise is hardly ever broken needlessly" {
  expect needless_breaches(:one_expert) <= 1
}

// The offers at noon, if each ticket in order of deadline goes to the first person who is free.
// It's none if a ticket would be late by going on like that.
fn Afternoon.usual_offers(self) -> List<Text>? {
  var state = @start(), offers = List<Text>()
  while state.left.sum() > 0 {
    for index, one in @cases {
      if state.left[index] > 0 and state.time + state.left[index] > one.due { return none }
    }

    if @allowed_offers(state).min_by(((index, _)) => @cases[index].due) is some((index, person)) {
      state.hands[person] = index
      if state.time == 0 { offers.push("{index} to {person} at 0") }
    } else {
      state = @work(state)
    }
  }

  offers
}

test "where no miss is at stake, someone who is leaving keeps their turn" {
  var rng = random.new(2)
  for _ in 0..1000 {
    var afternoon = draw(edit rng, :overlapping)
    for edit one in afternoon.cases { one.is_gold = true }  // So that no margin is at stake either.
    usual = afternoon.usual_offers() else continue
    outcome = afternoon.play()
    expect outcome.misses == 0 and outcome.offers.keys()[..2] == usual
  }
}

fn gold(effort: Int, due: Int, skill: Str = "x") -> Case {
  Case { is_gold: true, skill, effort, due }
}

fn bulk(effort: Int, due: Int) -> Case { Case { is_gold: false, skill: "x", effort, due } }

// The simplest afternoon of each kind, and how many of bulk's tickets have to be late in it.
fn simplest(kind: Kind) -> (Afternoon, Int) {
  (staff, cases, misses): (List<Person>, List<Case>, Int) = match kind {
    :overlapping => ([Person { to: 10 }, Person {}], [gold(60, 120), bulk(240, 700)], 0)
    :following =>
      ([Person { to: 60 }, Person { from: 60 }], [gold(50, 120), gold(50, 120), bulk(30, 90)], 1)
    :one_expert =>
      ([Person { skills: "x y" }, Person { skills: "x z" }], [gold(60, 90, "y"), bulk(60, -60)], 1)
  }

  (Afternoon { staff, cases, finished: 1 }, misses)
}

test "a large team misses no more than its pairs would" {
  (pair, misses) = simplest(each(Kind.all))
  count = each(2, 5, 40)
  var team = Afternoon { staff: [], cases: [], finished: count }
  for person in pair.staff { team.staff.grow_by(count, person) }
  for one in pair.cases { team.cases.grow_by(count, one) }
  outcome = team.play()
  expect outcome.misses <= count * misses and not outcome.is_promise_broken
}

test "many tickets that can wait don't hide a miss that's at stake" {
  (pair, misses) = simplest(each(Kind.all))
  outcome = Afternoon { ..pair, cases: pair.cases + List.filled(200, bulk(1, 710)) }.play()
  expect outcome.misses == misses and not outcome.is_promise_broken
}

test "a large team is offered tickets in its usual order, after a late one" {
  cases = [bulk(30, -1)] + List.filled(12, gold(30, 600))
  offers = Afternoon { staff: List.filled(20, Person {}), cases }.play().offers.keys()
  expect offers == List.filled_by(13, number => "{number} to {number} at 0")
}
