// Mends a plan that goes wrong in rehearsal. For each miss it tries small changes, and keeps one
// only if the misses then cost less. So where no miss is at stake, the plan stands.
//
// This is the search. change.stet says what to try, and ration.stet how much.
import ./change
import ./minutes { Minute }
import ./plan { Fate, Job }
import ./ration { Portion, Ration }
import ./rehearsal { Booking, Scene, Start }
import ./trial { Miss, Trial, misses_in, position_of }

// For each job, its new fate if it needs one, and when it starts.
pub data Revision { fates: List<Fate?>, starts: List<Start?> }

type Reviser {
  scene: read Scene,
  ration: Ration,
  best: Trial,
  made_way_for: List<Size?>,  // For each job that a change has made late.
}

// Returns none if the draft stands. `draft` has a start for each job that's kept or in hand, and
// `offers` is how many people are free.
pub fn revise(scene: Scene, draft: [Start?], offers: Size) -> Revision? {
  first = Trial.of(scene, script_of(scene, draft))
  is_as_drafted = scene.job_indexes().all(job => {
    first.outcome.is_on_time[job] == (draft[job] is not none) or scene.hands.has(job)
  })

  if is_as_drafted and is_plain(scene) { return none }

  var reviser = Reviser.new(scene, first, offers)
  has_tried_all = reviser.try_changes()
  reviser.try_fresh_starts()

  // With nothing gained, a revision only serves to correct what the draft expects. That has to wait
  // if the search was cut short, since a later one may still avoid those misses.
  if reviser.best.cost >= first.cost and (is_as_drafted or not has_tried_all) { return none }

  reviser.restore_order()
  Revision { fates: reviser.fates(draft, has_tried_all), starts: reviser.best.outcome.starts }
}

// With no late job, and no shift that ends, the draft has left nothing out.
fn is_plain(scene: Scene) -> Bool {
  first_end = scene.timelines.filter_map(timeline => timeline.first_end()).min() else return true
  scene.jobs.all(job => scene.now <= job.due <= first_end)
}

// Books the jobs that have starts in that order, and then the others, which aren't kept.
fn script_of(scene: Scene, draft: [Start?]) -> List<Booking> {
  var planned = List<(Minute, Booking)>(), others = List<Booking>()
  for job, start in draft {
    if start is some(Start { lane, at }) {
      planned.push((at, Booking { job, lane }))
    } else if scene.jobs[job].lanes.first() is some(lane) {
      others.push(Booking { job, lane, is_kept: false })
    }
  }

  planned.sort_by_int(((start, _)) => start)
  planned.map(((_, booking)) => booking) + others
}

// The search begins from the draft's trial, as the worker would follow it.
fn Reviser.new(scene: Scene, first: Trial, offers: Size) -> Reviser {
  from scene

  var reviser = Reviser {
    scene,
    ration: Ration(scene.jobs.size + scene.hands.size, offers),
    best: first,
    made_way_for: List.filled(scene.jobs.size, none),
  }

  if reviser.try_out(first.script) is some(settled) { reviser.best = settled }
  reviser
}

// Rehearses a script, and corrects it until it's one that the worker would follow. Returns none if
// it won't settle.
fn Reviser.try_out(edit self, take script: List<Booking>) -> Trial? {
  for _ in 0..ration.trials_to_settle {
    @ration.spend_trial()
    trial = Trial.of(@scene, script)
    script = trial.corrected_script(@scene)
    if script == trial.script { return trial }
  }

  none
}

// Goes over the misses for as long as that gains anything. Returns false if the trials ran out.
fn Reviser.try_changes(edit self) -> Bool {
  while @improve() {}
  not @ration.is_spent()
}

// Tries to avoid each miss in turn, and returns whether anything was gained.
fn Reviser.improve(edit self) -> Bool {
  cost = copy @best.cost
  targets = @targets()
  for done, target in targets {
    if @ration.is_spent() { return false }
    if @best.outcome.is_on_time[target.job] { continue }
    @rescue(target, @ration.portion(targets.size - done))
  }

  @best.cost < cost
}

// The misses that are worth trying to save, with the least affordable first.
fn Reviser.targets(self) -> List<Miss> {
  misses_in(@scene, @best.outcome).filter(miss => @is_in_reach(miss.job))
}

// Whether someone has the job, or will be done with what they have in time to start it.
fn Reviser.is_in_reach(self, job: Size) -> Bool {
  start_by = @scene.jobs[job].start_by else return false
  @scene.jobs[job].lanes.any(lane => {
    busy = if @scene.hands[lane] is some(held) and held != job {
      @scene.jobs[held].effort
    } else {
      0
    }

    busy <= @scene.timelines[lane].greatest_load(start_by)
  })
}

// Makes the best change that this miss's portion of the trials finds.
fn Reviser.rescue(edit self, target: Miss, portion: Portion) {
  var found: Trial? = none
  for tried, proposal in change.proposals(@scene, @best, target.job, portion.most) {
    if tried >= portion.fair and found is not none { break }
    trial = @try_out(proposal.applied_to(@best.script, target.job)) else continue
    if not @is_gain(trial, target) { continue }
    if not (found is some(other) and @rank(other) <= @rank(trial)) { found = trial }
  }

  @adopt(found else return, target)
  @ration.earn()
}

fn Reviser.adopt(edit self, take better: Trial, target: Miss) {
  for job, is_on_time in better.outcome.is_on_time {
    if @best.outcome.is_on_time[job] and not is_on_time { @made_way_for[job] = target.job }
  }

  @best = better
}

// Between equal costs, it's best to leave the next offers alone, and then to go by deadline.
fn Reviser.rank(self, trial: Trial) -> (List<Int>, Bool, List<Size>) {
  offered = @scene.job_indexes().filter(job => trial.outcome.starts[job]?.at == @scene.now)
  is_changed = offered.any(job => trial.outcome.starts[job] != @best.outcome.starts[job])
  (trial.cost, is_changed, offered)
}

// A miss that can be afforded isn't saved at the cost of a margin that its contract owes.
fn Reviser.is_gain(self, trial: Trial, target: Miss) -> Bool {
  trial.cost < @best.cost
    and (trial.cost.count(spare => spare == 0) < @best.cost.count(spare => spare == 0)
      or @lacking_margins(trial, target) <= @lacking_margins(@best, target))
}

fn Reviser.lacking_margins(self, trial: Trial, target: Miss) -> Int {
  @scene.job_indexes().count(job => {
    trial.outcome.is_on_time[job]
      and plan.is_owed_margin(@scene.spare(job), max(target.spare, 1))
      and trial.outcome.starts[job] is some(start)
      and start.at > (@scene.jobs[job].safe_start_by else @scene.now)
  })
}

// Where no single change has saved a miss that can't be afforded, this begins again.
fn Reviser.try_fresh_starts(edit self) {
  @ration.top_up_for_fresh_starts()
  for miss in @targets() {
    if miss.spare == 0 { @start_afresh(miss) }
  }
}

// One of the job's lanes gets just that job, or else all that can't afford a miss, and then the
// others are fitted in.
fn Reviser.start_afresh(edit self, target: Miss) {
  for lane in @scene.jobs[target.job].lanes {
    for is_alone in [false, true] {
      if @ration.is_spent() or @best.outcome.is_on_time[target.job] { return }
      fresh = @try_out(@fresh_script(target.job, lane, is_alone)) else continue

      // It mustn't give up more jobs than there are trials to fit in again.
      if not @ration.covers(fresh.cost.size - @best.cost.size) { continue }
      var other = copy self
      other.adopt(fresh, target)
      _ = other.try_changes()
      @ration.go_on_after(other.ration)
      if @is_gain(other.best, target) { @adopt(other.best, target) }
    }
  }
}

fn Reviser.fresh_script(self, target: Size, lane: Size, is_alone: Bool) -> List<Booking> {
  @best.script.sorted_by(booking => booking.job).map(booking => {
    job = booking.job
    Job { lanes, start_by, .. } = @scene.jobs[job]
    if not lanes.has(lane) { return booking }
    if job == target or (not is_alone and @scene.spare(job) == 0 and start_by is not none) {
      return Booking { job, lane }
    }

    Booking { job, lane: lanes.first_where(other => other != lane) else lane, is_kept: false }
  })
}

// A change may have passed over someone who then has nothing to do. They get the job after all,
// unless that costs a miss.
fn Reviser.restore_order(edit self) {
  var is_idle = @best.idle_lanes(@scene)
  for job in @scene.job_indexes() {
    if not @best.is_offered_now(@scene, job) { continue }
    at = position_of(@best.script, job)
    taker = @best.script[at].lane
    preferred =
      @scene.jobs[job].lanes.first_where(lane => is_idle[lane] or lane == taker) else continue
    if preferred == taker { continue }

    var script = copy @best.script
    script[at].lane = preferred
    if @try_out(script) is some(trial) and trial.outcome.is_on_time == @best.outcome.is_on_time {
      @best = trial
      is_idle = @best.idle_lanes(@scene)
    }
  }
}

// The fates that the best trial gives, where they aren't the draft's.
fn Reviser.fates(self, draft: [Start?], has_tried_all: Bool) -> List<Fate?> {
  var fates: List<Fate?> = List.filled(draft.size, none)
  for job, start in @best.outcome.starts {
    if draft[job] is none and not @best.outcome.is_on_time[job] { continue }
    if start is some(Start { lane, at }) { fates[job] = :on_time(lane, at) }
  }

  // If the trials ran out, a later plan may still avoid a miss that the draft didn't expect.
  for Miss { job, spare } in misses_in(@scene, @best.outcome) {
    if @made_way_for[job] is some(other) {
      fates[job] = :gave_way(spare, other, @scene.spare(other))
    } else if draft[job] is not none and has_tried_all {
      fates[job] = :crowded_out(spare)
    }
  }

  fates
}
