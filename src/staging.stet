// Chooses the tickets that a draft plan is rehearsed with, and has it revised.
part of forecast

// How many tickets are rehearsed for each person, at least, of those kept, given up and late.
const rehearsal_depth = 6

// A ticket in a rehearsal. `index` is its place in the forecast, unless it's late or in hand.
data Role { ticket: read Ticket, fate: Fate, index: Size? = none }

// Whether the ticket is to be on time, with no handover.
fn Role.is_certain(self, desk: Desk, crew: Crew) -> Bool {
  :on_time(lane, start) = @fate else return false
  end = Minute.of(start + @ticket.effort_left(desk.now)) else return false
  desk.config.shift_of(crew.members[lane].person).first_break(start, end) is none
}

// The fates and the takers after a rehearsal, or none if the draft stands.
fn Forecast.revised(
  self,
  desk: Desk,
  crew: Crew,
  doomed: [read Ticket],
  room: fn(Size) -> Int,
) -> (List<Fate>, Map<Text, Size>)? {
  roles = @roles(desk, crew, room)
  if roles.all(role => role.is_certain(desk, crew)) { return none }

  cast = roles.map(role => role.ticket)
  if cast.all(ticket => ticket.is_counted_late) { return none }

  if not revision.is_affordable(roles.size + crew.members.size, crew.free_count()) { return none }

  shifts = shifts_ahead(desk, cast)
  timelines = crew.members.map(member => Timeline.of(shifts[member.person.shift]))
  (contracts, misses_left) = allowances(desk, doomed + @misses_beyond(roles), cast)
  jobs = jobs_of(desk, crew, cast, contracts, shifts)
  scene = scene_of(desk, crew, roles, timelines, jobs)
  draft = roles.map(role => role.fate)
  revised = try revision.revise(scene, draft, misses_left, crew.free_count())

  var fates = copy @fates
  for job, new_fate in revised.fates {
    fate = new_fate else continue
    index = roles[job].index else continue
    fates[index] = fate
    if fate is :gave_way(spare, to, theirs) {
      fates[index] = if roles[to].index is some(other) {
        :gave_way(spare, other, theirs)
      } else {
        :crowded_out(spare)
      }
    }
  }

  var takers = Map<Text, Size>()
  for job, start in revised.starts {
    if start is some(rehearsal.Start { lane, at }) and at == desk.now {
      takers[cast[job].id] = lane
    }
  }

  (fates, takers)
}

// The tickets in hand and those that come next, in order of deadline. `room` gives how much more
// work a kept ticket could wait for.
fn Forecast.roles(self, desk: Desk, crew: Crew, room: fn(Size) -> Int) -> List<Role> {
  var roles = List<Role>(), queues = List.filled(crew.members.size, List<(Minute, Size)>())
  var lost = Map<(Text, Bool), List<Role>>(), last_miss_due = desk.now
  for index, ticket in @tickets {
    if @fates[index] is :on_time(lane, start) {
      queues[lane].push((start, index))
    } else {
      last_miss_due = max(last_miss_due, ticket.clock.queue_time())
      lost.get_or_insert((ticket.skill, false), [])
        .push(Role { ticket, fate: @fates[index], index })
    }
  }

  for _, ticket in desk.tickets {
    if not (ticket.is_waiting() and ticket.is_counted_late) { continue }
    lost.get_or_insert((ticket.skill, true), []).push(Role { ticket, fate: :out_of_reach })
  }

  for (skill, is_late), group in lost {
    staff = crew.team(skill).members.size
    first = group.sorted_by(role => {
      (not is_late and desk.misses_left(role.ticket) > 0, role.ticket.clock.queue_time())
    })

    // Late tickets have to fill their share for as long as a revision might use that time.
    share = if is_late { choice.share_of(staff, desk.config.late_share) } else { 0 }
    var time_to_fill = share * (last_miss_due - desk.now)
    for count, role in first {
      if count >= rehearsal_depth * staff and time_to_fill <= 0 { break }
      roles.push(role)
      time_to_fill -= role.ticket.effort_left(desk.now)
    }
  }

  // The back of a queue is only left out if it could wait for all that a revision might keep.
  lost_work =
    roles.sum(role => if role.index is none { 0 } else { role.ticket.effort_left(desk.now) })
  for lane, member in crew.members {
    if member.ticket is some(ticket) { roles.push(Role { ticket, fate: :on_time(lane, desk.now) }) }
    queue = queues[lane].sorted()
    last_tight = queue.find_last_where(((_, index)) => room(index) < lost_work) else 0
    for (_, index) in queue.first_items(max(last_tight + 1, rehearsal_depth)) {
      roles.push(Role { ticket: @tickets[index], fate: @fates[index], index })
    }
  }

  keys = roles.map(
    role => (role.ticket.clock.queue_time(), desk.misses_left(role.ticket), role.ticket.number)
  )
  List.filled_by(roles.size, at => at).sorted_by(at => keys[at]).map(at => roles[at])
}

// The minutes of other work that could come before a kept job, and leave it its margin.
fn room_before(job: Job, fate: Fate, lanes: [Lane]) -> Int {
  (:on_time(lane, start), some(by)) = (fate, job.safe_start_by) else return 0
  lanes[lane].timeline.greatest_load(by) - lanes[lane].timeline.greatest_load(start)
}

// The tickets that the draft gives up, and that have no role.
fn Forecast.misses_beyond(self, roles: [Role]) -> List<read Ticket> {
  rehearsed = Set.of(roles.filter_map(role => role.index))
  var beyond = List<read Ticket>()
  for index, ticket in @tickets {
    if @fates[index] is not :on_time(_, _) and not rehearsed.has(index) { beyond.push(ticket) }
  }

  beyond
}

fn scene_of(
  desk: Desk,
  crew: Crew,
  roles: [Role],
  take timelines: List<Timeline>,
  take jobs: List<Job>,
) -> Scene {
  var numbers = Map<Text, Size>(), skills = List<Size>()
  var hands: List<Size?> = List.filled(crew.members.size, none)
  for job, role in roles {
    skills.push(numbers.get_or_insert(role.ticket.skill, numbers.size))
    if role.index is none and role.fate is :on_time(lane, _) { hands[lane] = job }
  }

  teams = numbers.keys().map(skill => copy crew.team(skill).members)
  Scene { now: desk.now, late_share: desk.config.late_share, timelines, hands, teams, jobs, skills }
}
