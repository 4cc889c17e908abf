// Chooses the tickets that a draft plan is rehearsed with, and has it revised.
part of forecast

// How many tickets are rehearsed for each person, of those that are kept, given up and late.
const rehearsal_depth = 6

// A ticket in a rehearsal. `index` is its place in the forecast, unless it's late or in hand.
data Role { ticket: read Ticket, fate: Fate, index: Size? = none }

// Whether the ticket is to be on time, with no handover.
fn Role.is_certain(self, desk: Desk, crew: Crew) -> Bool {
  :on_time(lane, start) = @fate else return false
  end = Minute.of(start + @ticket.effort_left(desk.now)) else return false
  desk.config.shift_of(crew.members[lane].person).first_break(start, end) is none
}

// The fates and the takers after a rehearsal, or none if the draft stands.
fn Forecast.revised(
  self,
  desk: Desk,
  crew: Crew,
  doomed: [read Ticket],
) -> (List<Fate>, Map<Text, Size>)? {
  roles = @roles(desk, crew)
  if roles.all(role => role.is_certain(desk, crew)) { return none }

  cast = roles.map(role => role.ticket)
  if cast.all(ticket => ticket.is_counted_late) { return none }

  if not revision.is_affordable(roles.size + crew.members.size, crew.free_count()) { return none }

  shifts = shifts_ahead(desk, cast)
  timelines = crew.members.map(member => Timeline.of(shifts[member.person.shift]))
  (contracts, misses_left) = allowances(desk, doomed + @misses_beyond(roles), cast)
  jobs = jobs_of(desk, crew, cast, contracts, shifts)
  scene = scene_of(desk, crew, roles, timelines, jobs)
  draft = roles.map(role => role.fate)
  revised = try revision.revise(scene, draft, misses_left, crew.free_count())

  var fates = copy @fates
  for job, new_fate in revised.fates {
    fate = new_fate else continue
    index = roles[job].index else continue
    fates[index] = fate
    if fate is :gave_way(spare, to, theirs) {
      fates[index] = if roles[to].index is some(other) {
        :gave_way(spare, other, theirs)
      } else {
        :crowded_out(spare)
      }
    }
  }

  var takers = Map<Text, Size>()
  for job, start in revised.starts {
    if start is some(rehearsal.Start { lane, at }) and at == desk.now {
      takers[cast[job].id] = lane
    }
  }

  (fates, takers)
}

// The tickets in hand and those that come next, in order of deadline.
fn Forecast.roles(self, desk: Desk, crew: Crew) -> List<Role> {
  var roles = List<Role>(), queues = List.filled(crew.members.size, List<(Minute, Size)>())
  var lost = Map<(Text, Bool), List<Role>>()
  for index, ticket in @tickets {
    if @fates[index] is :on_time(lane, start) {
      queues[lane].push((start, index))
    } else {
      lost.get_or_insert((ticket.skill, false), [])
        .push(Role { ticket, fate: @fates[index], index })
    }
  }

  for _, ticket in desk.tickets {
    if not (ticket.is_waiting() and ticket.is_counted_late) { continue }
    lost.get_or_insert((ticket.skill, true), []).push(Role { ticket, fate: :out_of_reach })
  }

  for lane, member in crew.members {
    if member.ticket is some(ticket) { roles.push(Role { ticket, fate: :on_time(lane, desk.now) }) }
    for (_, index) in queues[lane].sorted().first_items(rehearsal_depth) {
      roles.push(Role { ticket: @tickets[index], fate: @fates[index], index })
    }
  }

  for (skill, is_late), group in lost {
    first = group.sorted_by(role => {
      (not is_late and desk.misses_left(role.ticket) > 0, role.ticket.clock.queue_time())
    })

    roles.extend(first.first_items(rehearsal_depth * crew.team(skill).members.size))
  }

  keys = roles.map(
    role => (role.ticket.clock.queue_time(), desk.misses_left(role.ticket), role.ticket.number)
  )
  List.filled_by(roles.size, at => at).sorted_by(at => keys[at]).map(at => roles[at])
}

// The tickets that the draft gives up, and that have no role.
fn Forecast.misses_beyond(self, roles: [Role]) -> List<read Ticket> {
  rehearsed = Set.of(roles.filter_map(role => role.index))
  var beyond = List<read Ticket>()
  for index, ticket in @tickets {
    if @fates[index] is not :on_time(_, _) and not rehearsed.has(index) { beyond.push(ticket) }
  }

  beyond
}

fn scene_of(
  desk: Desk,
  crew: Crew,
  roles: [Role],
  take timelines: List<Timeline>,
  take jobs: List<Job>,
) -> Scene {
  var numbers = Map<Text, Size>(), skills = List<Size>()
  var hands: List<Size?> = List.filled(crew.members.size, none)
  for job, role in roles {
    skills.push(numbers.get_or_insert(role.ticket.skill, numbers.size))
    if role.index is none and role.fate is :on_time(lane, _) { hands[lane] = job }
  }

  teams = numbers.keys().map(skill => copy crew.team(skill).members)
  Scene { now: desk.now, late_share: desk.config.late_share, timelines, hands, teams, jobs, skills }
}
