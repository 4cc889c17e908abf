// Plays a plan forward by the worker's own rules, to see what would really be on time.
//
// The plan leaves three of those out. Work that's handed over needs someone else's time, nobody
// stays idle to be ready for it, and late tickets take their share as soon as people come free.
import ./allowance { to_spare }
import ./choice
import ./config { LateShare }
import ./minutes { Minute, end_of_time }
import ./plan { Job }
import ./timeline { Timeline }

// The staff and the tickets as they stand. Each person is a lane, as in the plan.
pub data Scene {
  now: Minute,
  late_share: LateShare,
  timelines: List<Timeline>,  // For each lane.
  hands: List<Size?>,         // The job that each lane has now.
  teams: List<List<Size>>,    // The lanes that have each skill.
  jobs: List<Job>,            // In order of deadline, with those that are late or in hand.
  skills: List<Size>,         // For each job.
  misses_left: List<Int>,     // For each contract.
}

pub fn Scene.job_indexes(self) -> List<Size> { List.filled_by(@jobs.size, job => Size(job)) }

// How many misses the job's contract can afford.
pub fn Scene.spare(self, job: Size) -> Int { to_spare(@misses_left[@jobs[job].contract]) }

// A script is a list of these, and each lane does its own in order. A job that isn't kept waits for
// the others, like any that's expected to be late.
pub data Booking { job: Size, lane: Size, is_kept: Bool = true }

pub data Start { lane: Size, at: Minute }

// For each job, when it's first given to someone, and whether it's done on time.
pub data Outcome { starts: List<Start?>, is_on_time: List<Bool> }

type Rehearsal {
  scene: read Scene,
  now: Minute,
  outcome: Outcome,

  // For each job.
  work_left: List<Int>,
  is_kept: List<Bool>,
  booked_lane: List<Size?>,
  is_waiting: List<Bool>,

  // For each lane.
  hands: List<Size?>,
  is_on_duty: List<Bool>,
  next_change: List<Minute>,
  queues: List<List<Size>>,  // The next job is last.

  waiting: List<List<Size>>,  // For each skill. The job that's due first is last.
  handed_over: List<Size> = [],
}

// Takes it that offers are accepted at once, that estimates are true, and that nothing arrives.
pub fn play(scene: Scene, script: [Booking]) -> Outcome {
  var rehearsal = Rehearsal.new(scene, script)
  rehearsal.assign()
  for index, job in scene.jobs {
    while job.start_by is not none
        and rehearsal.now < job.due
        and not rehearsal.outcome.is_on_time[index] {
      rehearsal.advance()
      rehearsal.assign()
    }
  }

  rehearsal.outcome
}

fn Rehearsal.new(scene: Scene, script: [Booking]) -> Rehearsal {
  (jobs, lanes) = (scene.jobs.size, scene.hands.size)
  var rehearsal = Rehearsal {
    scene,
    now: scene.now,
    outcome: Outcome { starts: List.filled(jobs, none), is_on_time: List.filled(jobs, false) },
    work_left: scene.jobs.map(job => Int(job.effort)),
    is_kept: List.filled(jobs, true),
    booked_lane: List.filled(jobs, none),
    is_waiting: List.filled(jobs, true),
    hands: List.filled(lanes, none),
    is_on_duty: List.filled(lanes, false),
    next_change: List.filled(lanes, scene.now),
    queues: List.filled(lanes, List<Size>()),
    waiting: List.filled(scene.teams.size, List<Size>()),
  }

  for job in reverse 0..jobs { rehearsal.waiting[scene.skills[job]].push(job) }
  for booking in reverse script {
    rehearsal.is_kept[booking.job] = booking.is_kept
    if scene.jobs[booking.job].lanes.has(booking.lane) {
      rehearsal.booked_lane[booking.job] = booking.lane
      rehearsal.queues[booking.lane].push(booking.job)
    }
  }

  for lane, held in scene.hands {
    rehearsal.release(lane)
    if held is some(job) { rehearsal.start(job, lane) }
  }

  rehearsal
}

// Gives out jobs in the order of the tiers.
fn Rehearsal.assign(edit self) {
  while @first_due(skill => @owed_job(skill)) is some((job, lane)) { @start(job, lane) }
  for lane in 0..@hands.size {
    if @is_free(lane) and @next_in_lane(lane) is some(job) { @start(job, lane) }
  }

  while @first_due(skill => @first_job(skill, job => @is_on_track(job))) is some((job, lane)) {
    @start(job, lane)
  }

  while @first_due(skill => @first_job(skill, job => not @is_late(job))) is some((job, lane)) {
    @start(job, lane)
  }

  while @first_due(skill => @first_job(skill, _ => true)) is some((job, lane)) { @start(job, lane) }
}

fn Rehearsal.is_free(self, lane: Size) -> Bool { @is_on_duty[lane] and @hands[lane] is none }
fn Rehearsal.is_late(self, job: Size) -> Bool { @scene.jobs[job].due < @now }

fn Rehearsal.is_on_track(self, job: Size) -> Bool {
  if not (@is_waiting[job] and @is_kept[job]) { return false }

  Job { due, start_by, .. } = @scene.jobs[job]
  by = start_by else return false
  if @outcome.starts[job] is none { @now <= by } else { @now + @work_left[job] <= due }
}

// Each skill may propose a job and a lane for it.
fn Rehearsal.first_due(self, propose: fn(Size) -> (Size, Size)?) -> (Size, Size)? {
  var first: (Size, Size)? = none
  for skill, team in @scene.teams {
    if @waiting[skill].is_empty() or not team.any(lane => @is_free(lane)) { continue }
    proposed = propose(skill) else continue
    if not (first is some(earlier) and earlier < proposed) { first = proposed }
  }

  first
}

fn Rehearsal.first_job(self, skill: Size, is_wanted: fn(Size) -> Bool) -> (Size, Size)? {
  for job in reverse @waiting[skill] {
    if is_wanted(job) and @taker(job) is some(lane) { return (job, lane) }
  }

  none
}

fn Rehearsal.taker(self, job: Size) -> Size? {
  if @booked_lane[job] is some(booked) and @is_free(booked) { return booked }

  try @scene.jobs[job].lanes.first_where(lane => @is_free(lane))
}

// The skill's first late job, if those have less than their share of its staff.
fn Rehearsal.owed_job(self, skill: Size) -> (Size, Size)? {
  (job, taker) = try @first_job(skill, _ => true)
  if not @is_late(job) { return none }

  team = @scene.teams[skill]
  on_late_jobs = team.count(lane => {
    @hands[lane] is some(held)
      and @is_late(held)
      and (@scene.skills[held] == skill or @scene.jobs[held].due <= @scene.jobs[job].due)
  })

  on_duty = team.count(lane => @is_on_duty[lane])
  if choice.is_share_short(on_late_jobs, on_duty, @scene.late_share) { (job, taker) } else { none }
}

// The lane's own next job, unless one that has been handed over is due sooner.
fn Rehearsal.next_in_lane(self, lane: Size) -> Size? {
  own = @queues[lane].last_where(job => @is_on_track(job) and @outcome.starts[job] is none)
  var next: Size? = if own is some(job) { job } else { none }
  for job in @handed_over {
    if next is some(sooner) and sooner < job { continue }
    if @is_on_track(job) and @scene.jobs[job].lanes.has(lane) { next = job }
  }

  next
}

fn Rehearsal.start(edit self, job: Size, lane: Size) {
  edit waiting = @waiting[@scene.skills[job]]
  waiting.remove(waiting.partition_point(other => other > job))
  @is_waiting[job] = false
  if @outcome.starts[job] is none {
    @outcome.starts[job] = Start { lane, at: @now }
  } else {
    @handed_over.retain(other => other != job)
  }

  // A free lane's next change is the end of its shift.
  minutes = min(@work_left[job], @next_change[lane] - @now)
  @work_left[job] -= minutes
  (@hands[lane], @next_change[lane]) = (job, @now + minutes)
}

// Moves on to when someone next finishes, comes or goes.
fn Rehearsal.advance(edit self) {
  @now = @next_change.min() else end_of_time
  for lane in 0..@hands.size {
    if @next_change[lane] == @now { @release(lane) }
  }
}

// Finishes or hands over the lane's job, and looks at its shift.
fn Rehearsal.release(edit self, lane: Size) {
  (@is_on_duty[lane], @next_change[lane]) = @scene.timelines[lane].state_at(@now)
  job = @hands[lane].take() else return
  if @work_left[job] == 0 {
    @outcome.is_on_time[job] = not @is_late(job)
    return
  }

  edit waiting = @waiting[@scene.skills[job]]
  waiting.insert(waiting.partition_point(other => other > job), job)
  @is_waiting[job] = true
  @handed_over.push(job)
}
