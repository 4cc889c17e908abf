// Chooses the tickets that a draft plan is rehearsed with, and has it revised.
part of forecast

// How many tickets are rehearsed for each person, at least, of those kept, given up and late.
const rehearsal_depth = 6

// Why a ticket is in a rehearsal. The draft only plans the first two kinds, and `index` is their
// place in it.
type Role =
  | kept(index: Size, start: Start)  // The draft has it on time.
  | given_up(index: Size)            // The draft expects it to be late.
  | late                             // It's waiting, and is late already.
  | in_hand(lane: Size)              // Someone has it, or its offer.

// A rehearsal's tickets are its cast, and each is the job at the same position of its scene.
data Actor { ticket: read Ticket, role: Role }

fn Role.index(self) -> Size? {
  match self {
    :kept(index, _) | :given_up(index) => index
    :late | :in_hand(_) => none
  }
}

// Who is to work on the ticket and from when, if the draft has made time for it.
fn Role.start(self, now: Minute) -> Start? {
  match self {
    :kept(_, start) => start
    :in_hand(lane) => Start { lane, at: now }
    :given_up(_) | :late => none
  }
}

// Whether the draft has made time for the ticket, with no handover.
fn Actor.is_certain(self, desk: Desk, crew: Crew) -> Bool {
  Start { lane, at } = @role.start(desk.now) else return false
  end = Minute.of(at + @ticket.effort_left(desk.now)) else return false
  desk.config.shift_of(crew.members[lane].person).first_break(at, end) is none
}

// The fates and the takers after a rehearsal, or none if the draft stands. `room` gives how much
// more work a kept ticket could wait for.
fn Forecast.revised(
  self,
  desk: Desk,
  crew: Crew,
  doomed: [Period],
  room: fn(Size) -> Int,
) -> (List<Fate>, Map<Str, Size>)? {
  from self, desk, crew

  cast = @cast(desk, crew, room)
  if cast.all(actor => actor.is_certain(desk, crew)) { return none }
  if cast.all(actor => actor.ticket.is_counted_late) { return none }
  if not ration.is_affordable(cast.size + crew.members.size, crew.free_count()) { return none }

  scene = scene_of(desk, crew, cast, doomed + @misses_beyond(cast))
  draft = cast.map(actor => actor.role.start(desk.now))
  revised = try revision.revise(scene, draft, crew.free_count())

  // The rehearsal also says who takes the tickets that are or will be late.
  fates = @fates_with(cast, revised.fates)
  var takers = takers_on_time(@tickets, fates, desk.now)
  for job, start in revised.starts {
    if start is some(Start { lane, at }) and at == desk.now and cast[job].role is not :in_hand(_) {
      takers[cast[job].ticket.id] = lane
    }
  }

  (fates, takers)
}

// The draft's fates, with those that a revision has changed. It names tickets by their places in
// the cast, and a fate of the forecast can only name one that's in the forecast.
fn Forecast.fates_with(self, cast: [Actor], changed: [Fate?]) -> List<Fate> {
  var fates = copy @fates
  for job, new_fate in changed {
    fate = new_fate else continue
    index = cast[job].role.index() else continue
    fates[index] = fate
    if fate is :gave_way(spare, to, theirs) {
      fates[index] = if cast[to].role.index() is some(other) {
        :gave_way(spare, other, theirs)
      } else {
        :crowded_out(spare)
      }
    }
  }

  fates
}

// The tickets in hand and those that come next, in order of deadline.
fn Forecast.cast(self, desk: Desk, crew: Crew, room: fn(Size) -> Int) -> List<Actor> {
  var cast = @first_given_up(desk, crew)
  lost_work = cast.sum(actor => actor.ticket.effort_left(desk.now))
  cast.append(@first_kept(crew, index => room(index) < lost_work))
  cast.append(first_late(desk, crew, until: @last_miss_due() else desk.now))
  for lane, member in crew.members {
    if member.ticket is some(ticket) { cast.push(Actor { ticket, role: :in_hand(lane) }) }
  }

  keys = cast.map(
    actor => (actor.ticket.clock.queue_time(), desk.misses_left(actor.ticket), actor.ticket.number)
  )
  List.filled_by(cast.size, at => at).sorted_by(at => keys[at]).map(at => cast[at])
}

// The first few of each skill, starting with the misses that can't be afforded.
fn Forecast.first_given_up(self, desk: Desk, crew: Crew) -> List<Actor> {
  var by_skill = Map<Text, List<Size>>(), chosen = List<Actor>()
  for index, ticket in @tickets {
    if @fates[index] is not :on_time(_, _) { by_skill.get_or_insert(ticket.skill, []).push(index) }
  }

  for skill, edit queue in by_skill {
    queue.sort_by(index => {
      (desk.misses_left(@tickets[index]) > 0, @tickets[index].clock.queue_time())
    })

    for index in queue.first_items(rehearsal_depth * crew.team(skill).members.size) {
      chosen.push(Actor { ticket: @tickets[index], role: :given_up(index) })
    }
  }

  chosen
}

// The front of each person's queue. It reaches the last ticket that `is_tight`, which couldn't wait
// for all of the given-up work that a revision might keep.
fn Forecast.first_kept(self, crew: Crew, is_tight: fn(Size) -> Bool) -> List<Actor> {
  var queues = List.filled(crew.members.size, List<(Minute, Size)>()), chosen = List<Actor>()
  for index, fate in @fates {
    if fate is :on_time(lane, at) { queues[lane].push((at, index)) }
  }

  for lane, edit queue in queues {
    queue.sort()
    last_tight = queue.find_last_where(((_, index)) => is_tight(index)) else 0
    for (at, index) in queue.first_items(max(last_tight + 1, rehearsal_depth)) {
      chosen.push(Actor { ticket: @tickets[index], role: :kept(index, Start { lane, at }) })
    }
  }

  chosen
}

// The first few of each skill, and enough to fill the late share until this time. Otherwise a
// revision might give the share's time away.
fn first_late(desk: Desk, crew: Crew, until: Minute) -> List<Actor> {
  var by_skill = Map<Text, List<read Ticket>>(), chosen = List<Actor>()
  for _, ticket in desk.tickets {
    if ticket.is_waiting_late() { by_skill.get_or_insert(ticket.skill, []).push(ticket) }
  }

  for skill, tickets in by_skill {
    staff = crew.team(skill).members.size
    var time_to_fill = choice.share_of(staff, desk.config.late_share) * (until - desk.now)
    for count, ticket in tickets.sorted_by(ticket => ticket.clock.queue_time()) {
      if count >= rehearsal_depth * staff and time_to_fill <= 0 { break }
      chosen.push(Actor { ticket, role: :late })
      time_to_fill -= ticket.effort_left(desk.now)
    }
  }

  chosen
}

// The latest deadline of the tickets that the draft gives up.
fn Forecast.last_miss_due(self) -> Minute? {
  var last: Minute? = none
  for index, ticket in @tickets {
    if @fates[index] is not :on_time(_, _) { last = max(last else 0, ticket.clock.queue_time()) }
  }

  last
}

// The minutes of other work that could come before a kept job, and leave it its margin.
fn room_before(job: Job, fate: Fate, lanes: [Lane]) -> Int {
  (:on_time(lane, start), some(by)) = (fate, job.safe_start_by) else return 0
  lanes[lane].timeline.greatest_load(by) - lanes[lane].timeline.greatest_load(start)
}

// The period of each ticket that the draft gives up, and that isn't in the cast.
fn Forecast.misses_beyond(self, cast: [Actor]) -> List<Period> {
  var is_rehearsed = List.filled(@tickets.size, false), beyond = List<Period>()
  for actor in cast {
    if actor.role is :given_up(index) { is_rehearsed[index] = true }
  }

  for index, ticket in @tickets {
    if @fates[index] is not :on_time(_, _) and not is_rehearsed[index] {
      beyond.push(ticket.period())
    }
  }

  beyond
}

// A miss is taken as spent already for each of the `doomed` periods.
fn scene_of(desk: Desk, crew: Crew, cast: [Actor], doomed: [Period]) -> Scene {
  var numbers = Map<Text, Size>(), skills = List<Size>()
  var hands: List<Size?> = List.filled(crew.members.size, none)
  for job, actor in cast {
    skills.push(numbers.get_or_insert(actor.ticket.skill, numbers.size))
    if actor.role is :in_hand(lane) { hands[lane] = job }
  }

  tickets = cast.map(actor => actor.ticket)
  shifts = shifts_ahead(desk, tickets)
  (contracts, misses_left) = allowances(desk, doomed, tickets)
  Scene {
    now: desk.now,
    late_share: desk.config.late_share,
    timelines: crew.members.map(member => Timeline.of(shifts[member.person.shift])),
    hands,
    teams: numbers.keys().map(skill => copy crew.team(skill).members),
    jobs: jobs_of(desk, crew, tickets, contracts, shifts),
    skills,
    misses_left,
  }
}
