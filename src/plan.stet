// Decides which tickets can be on time, and which to give up when they can't all be.
//
// This is Moore and Hodgson's method, for several people and with allowances. Jobs are queued in
// order of deadline. When one doesn't fit, the miss goes to the contract with the most to spare.
import ./allowance { to_spare }
import ./minutes { Length, Minute }
import ./timeline { Timeline }

// One person's time. `busy` is the work that comes before any of the jobs.
pub data Lane { timeline: Timeline, busy: Size }

pub data Job {
  effort: Length,
  due: Minute,
  start_by: Minute?,       // It's none if even starting now is too late.
  safe_start_by: Minute?,  // The same, with a margin for overrunning.
  lanes: List<Size>,       // Who may do it, with the best choice first.
  contract: Size,          // An index of the misses that are left.
}

// `spare` is what the job's contract could afford, after the misses that were planned before it.
pub type Fate =
  | on_time(lane: Size, start: Minute)
  | out_of_reach  // It would be late even if it came first.
  | crowded_out(spare: Int)
  | gave_way(spare: Int, to: Size, their_spare: Int)

type Planner {
  lanes: [Lane],
  jobs: [Job],
  misses_left: List<Int>,
  queues: List<List<Size>>,
  loads: List<Size>,
  fates: List<Fate>,
  // Jobs that no other lane had room for. Lanes mostly fill, so it isn't worth looking again.
  is_stuck: List<Bool>,
}

// Returns each job's fate.
pub fn make(lanes: [Lane], jobs: [Job], misses_left: [Int]) -> List<Fate> {
  // No job is given up for one that's given up too.
  claim every fate in result {
    if fate is :gave_way(_, to, _) { result.get(to) is some(:on_time(_, _)) }
  }

  var planner = Planner {
    lanes,
    jobs,
    misses_left: copy misses_left,
    queues: List.filled(lanes.size, List<Size>()),
    loads: lanes.map(lane => lane.busy),
    fates: List.filled(jobs.size, Fate.out_of_reach),
    is_stuck: List.filled(jobs.size, false),
  }

  // Misses that can't be helped come out of the allowance before any is spent by choice.
  var reachable = List<Size>()
  for index, job in jobs {
    if planner.earliest_lane(index) is none {
      planner.misses_left[job.contract] -= 1
    } else {
      reachable.push(index)
    }
  }

  reachable.sort_by(index => (jobs[index].due, planner.misses_left[jobs[index].contract]))
  for job in reachable { planner.add(job) }
  planner.reinstate(reachable)
  with_final_reasons(jobs, planner.into_fates())
}

fn Planner.add(edit self, job: Size) {
  if @room_for_safety(job) is some(sacrifice) { return @displace(job, sacrifice) }
  if @earliest_lane(job) is some(lane) { return @enqueue(job, lane) }

  for lane in @jobs[job].lanes {
    if @move_others(job, lane) { return @enqueue(job, lane) }
  }

  sacrifice = cheapest(@jobs[job].lanes.filter_map(lane => @sacrifice(job, lane)))
    else return @give_up(job, :crowded_out(@spare(job)))
  @displace(job, sacrifice)
}

// Estimates are often wrong, so a job that's planned to the last minute is as likely late as not.
// A contract with more than twice as much to spare takes that risk in its place.
const margin_factor = 2

pub fn is_owed_margin(spare: Int, their_spare: Int) -> Bool { their_spare > margin_factor * spare }

fn Planner.room_for_safety(self, job: Size) -> Sacrifice? {
  Job { lanes, safe_start_by, .. } = @jobs[job]
  soonest = try lanes.filter_map(lane => @start(job, lane, @lanes[lane].busy)).min()
  by = max(safe_start_by else soonest, soonest)
  if lanes.any(lane => @starts_by(by, lane, @loads[lane])) { return none }

  cheapest(lanes.filter_map(lane => @sacrifice_richer(lane, by, margin_factor * @spare(job))))
}

fn cheapest(options: [Sacrifice]) -> Sacrifice? {
  options.max_by(option => (option.least_spare, -option.jobs.size, option.minutes))
}

// Those that make way are only given up if they fit nowhere afterward.
fn Planner.displace(edit self, job: Size, sacrifice: Sacrifice) {
  their_spare = @spare(job)
  for other in sacrifice.jobs { @dequeue(other, sacrifice.lane) }
  @enqueue(job, sacrifice.lane)
  for other in sacrifice.jobs {
    if @earliest_lane(other) is some(lane) {
      @enqueue(other, lane)
    } else {
      @give_up(other, :gave_way(@spare(other), job, their_spare))
    }
  }
}

fn Planner.spare(self, job: Size) -> Int { to_spare(@misses_left[@jobs[job].contract]) }

// When the job would start after this load, if that's soon enough.
fn Planner.start(self, job: Size, lane: Size, load: Size) -> Minute? {
  start = try @lanes[lane].timeline.start_after(load)
  if start <= (try @jobs[job].start_by) { start } else { none }
}

fn Planner.fits(self, job: Size, lane: Size, load: Size) -> Bool {
  @start(job, lane, load) is not none
}

fn Planner.starts_by(self, by: Minute, lane: Size, load: Size) -> Bool {
  @lanes[lane].timeline.start_after(load) is some(start) and start <= by
}

fn Planner.earliest_lane(self, job: Size) -> Size? {
  var best: (Minute, Size)? = none
  for lane in @jobs[job].lanes {
    start = @start(job, lane, @loads[lane]) else continue
    if not (best is some((earliest, _)) and earliest <= start) { best = (start, lane) }
  }

  (try best).1
}

fn Planner.enqueue(edit self, job: Size, lane: Size) {
  @queues[lane].push(job)
  @loads[lane] += @jobs[job].effort
}

fn Planner.dequeue(edit self, job: Size, lane: Size) {
  @queues[lane].retain(other => other != job)
  @loads[lane] -= @jobs[job].effort
}

fn Planner.give_up(edit self, job: Size, fate: Fate) {
  @fates[job] = fate
  @misses_left[@jobs[job].contract] -= 1
}

// Makes room in a lane by passing some of its jobs to other people, or else changes nothing.
fn Planner.move_others(edit self, job: Size, lane: Size) -> Bool {
  if @queues[lane].all(other => @is_stuck[other]) { return false }

  queue = copy @queues[lane]
  var moves = List<(Size, Size)>()
  for other in reverse queue {
    if @is_stuck[other] { continue }
    target = @jobs[other].lanes.find_where(to => to != lane and @fits(other, to, @loads[to])) else {
      if moves.is_empty() { @is_stuck[other] = true }
      continue
    }

    to = @jobs[other].lanes[target]
    @dequeue(other, lane)
    @enqueue(other, to)
    moves.push((other, to))
    if @fits(job, lane, @loads[lane]) { return true }
  }

  for (other, to) in moves {
    @dequeue(other, to)
    @loads[lane] += @jobs[other].effort
  }

  @queues[lane] = queue
  false
}

// Jobs to give up in one lane. `least_spare` is what the worst placed of them could afford.
data Sacrifice { lane: Size, jobs: List<Size>, least_spare: Int, minutes: Int }

fn Planner.sacrifice(self, job: Size, lane: Size) -> Sacrifice? {
  @sacrifice_richer(lane, try @jobs[job].start_by, @spare(job)) else @sacrifice_longer(job, lane)
}

// Frees a lane by this time, of jobs whose contracts have more to spare than `floor`. The richest
// go first.
fn Planner.sacrifice_richer(self, lane: Size, by: Minute, floor: Int) -> Sacrifice? {
  var chosen = List<Size>(), load = @loads[lane], least_spare = 0
  while not @starts_by(by, lane, load) {
    var richest: (Int, Length, Size)? = none
    for other in @queues[lane] {
      contract = @jobs[other].contract
      spare = @spare(other) - chosen.count(earlier => @jobs[earlier].contract == contract)
      if spare <= floor or chosen.has(other) { continue }
      option = (spare, @jobs[other].effort, other)
      if not (richest is some(best) and best > option) { richest = option }
    }

    (spare, effort, other) = try richest
    chosen.push(other)
    load -= effort
    least_spare = spare
  }

  // A long job that was chosen late may have made an earlier choice needless.
  var needed = List<Size>()
  for other in reverse chosen {
    with_other = load + @jobs[other].effort
    if @starts_by(by, lane, with_other) { load = with_other } else { needed.push(other) }
  }

  Sacrifice { lane, jobs: needed, least_spare, minutes: @loads[lane] - load }
}

// Between contracts with as much to spare, giving up the longer job leaves room for more.
fn Planner.sacrifice_longer(self, job: Size, lane: Size) -> Sacrifice? {
  var longest: Size? = none, minutes = @jobs[job].effort
  for other in @queues[lane] {
    if @jobs[other].effort > minutes and @spare(other) >= @spare(job) {
      (longest, minutes) = (other, @jobs[other].effort)
    }
  }

  other = try longest
  if not @fits(job, lane, @loads[lane] - minutes) { return none }

  Sacrifice { lane, jobs: [other], least_spare: @spare(other), minutes }
}

// A job may have been given up for one that has since been given up too, or moved. So each gets
// another chance, and those whose contracts have the least to spare get theirs first.
fn Planner.reinstate(edit self, reachable: [Size]) {
  var lost = reachable.filter(job => @fates[job] is :crowded_out(_) | :gave_way(_, _, _))
  if lost.is_empty() { return }

  lost.sort_by(job => (@spare_if_kept(job), @jobs[job].effort))
  var places = List.filled_by(@lanes.size, lane => @places(lane))
  for job in lost {
    for lane in @jobs[job].lanes {
      position = @free_place(job, lane, places[lane]) else continue
      @queues[lane].insert(position, job)
      @loads[lane] += @jobs[job].effort
      @misses_left[@jobs[job].contract] += 1
      places[lane] = @places(lane)
      break
    }
  }
}

fn Planner.spare_if_kept(self, lost: Size) -> Int {
  to_spare(@misses_left[@jobs[lost].contract] + 1)
}

// A place in a queue has `load` before it, and the jobs after it can wait for `room` more minutes.
data Place { load: Size, room: Int }

// The place before each job in a lane's queue, and the one at its end.
fn Planner.places(self, lane: Size) -> List<Place> {
  var load = @loads[lane], room = Int.max_value()
  var places: List<Place> = [Place { load, room }]
  for job in reverse @queues[lane] {
    start_by = @jobs[job].start_by else panic("a queued job can be on time")
    load -= @jobs[job].effort
    room = min(room, @lanes[lane].timeline.greatest_load(start_by) - load)
    places.push(Place { load, room })
  }

  places.reverse()
  places
}

// Where a lost job can go without making another late, or taking a margin that it has to leave.
fn Planner.free_place(self, job: Size, lane: Size, places: [Place]) -> Size? {
  Job { effort, due, .. } = @jobs[job]
  var position = places.partition_point(place => place.room < effort)
  if not @fits(job, lane, places[position].load) { return none }

  for at in position..@queues[lane].size {
    other = @queues[lane][at]
    needs_margin = is_owed_margin(@spare(other), @spare_if_kept(job))
      and not (@jobs[other].safe_start_by is some(by)
        and @starts_by(by, lane, places[at].load + effort))
    if not needs_margin and @jobs[other].due > due { continue }
    if @fits(job, lane, places[at + 1].load) {
      position = at + 1
    } else if needs_margin {
      return none
    }
  }

  position
}

// A job that gave way to one that gave way in turn has really made room for the last in that chain.
pub fn with_final_reasons(jobs: [Job], fates: [Fate]) -> List<Fate> {
  claim every fate in result {
    if fate is :gave_way(_, to, _) { result.get(to) is some(:on_time(_, _)) }
  }

  List.filled_by(fates.size, job => final_reason(jobs, fates, job))
}

fn final_reason(jobs: [Job], fates: [Fate], job: Size) -> Fate {
  claim (result is :on_time(_, _)) == (fates[job] is :on_time(_, _))
  claim if result is :gave_way(_, to, _) { fates.get(to) is some(:on_time(_, _)) }

  :gave_way(spare, _, _) = fates[job] else return fates[job]

  // In a revised plan, the chain may run in a circle.
  var link = job
  for _ in fates {
    :gave_way(_, to, their_spare) = fates[link] else break
    is_preferred = (their_spare, jobs[to].effort) < (spare, jobs[job].effort)
    if fates[to] is :on_time(_, _) and is_preferred { return :gave_way(spare, to, their_spare) }
    link = to
  }

  :crowded_out(spare)
}

fn Planner.into_fates(take self) -> List<Fate> {
  var fates = copy @fates
  for lane, queue in @queues {
    var load = @lanes[lane].busy
    for job in queue {
      start = @start(job, lane, load) else panic("a queued job only ever moves earlier")
      fates[job] = :on_time(lane, start)
      load += @jobs[job].effort
    }
  }

  fates
}
