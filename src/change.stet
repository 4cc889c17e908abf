// The small changes to a script that may put a late job on time, and which to try first.
import ./minutes { Minute }
import ./rehearsal { Booking, Scene, Start }
import ./trial { Trial, position_of }

// Each names positions in the script.
pub type Change =
  | swap(Size, Size)          // The jobs trade their turns and their lanes.
  | replace(Size, by: Size)   // The same, and the first is given up.
  | move(Size, before: Size)  // The first goes just before the other, in that one's lane.
  | give_up(Size)
  | pass(Size, to_lane: Size)

// Any change also keeps the job that it's for.
pub fn Change.applied_to(self, original: [Booking], target: Size) -> List<Booking> {
  var script = original.map(one => Booking { ..one, is_kept: one.is_kept or one.job == target })
  if self is :replace(at, _) | :give_up(at) { script[at].is_kept = false }
  match self {
    :swap(a, b) | :replace(a, b) => {
      script.swap(a, b)
      (script[a].lane, script[b].lane) = (original[a].lane, original[b].lane)
    }
    :move(from, to) => {
      moved = Booking { ..script.remove(from), lane: original[to].lane }
      script.insert(if from < to { to - 1 } else { to }, moved)
    }
    :pass(at, lane) => {
      script[at].lane = lane
      bring_forward(edit script, target)
    }
    :give_up(_) => bring_forward(edit script, target)
  }

  script
}

// Puts a job before all that are due later, so that it's the one to get the room that was made.
fn bring_forward(edit script: List<Booking>, job: Size) {
  booking = script.remove(position_of(script, job))
  script.insert(script.find_where(other => other.job > job) else script.size, booking)
}

// Up to `limit` changes that may put this job on time, with the likeliest first.
pub fn proposals(scene: Scene, trial: Trial, job: Size, limit: Int) -> List<Change> {
  script = trial.script
  own = position_of(script, job)
  rivals = rivals_of(scene, trial, job)
  var changes = List<Change>()
  if pass_to_idle_lane(scene, trial, rivals) is some(change) { changes.push(change) }
  for rival in rivals {
    if changes.size >= limit { break }
    changes.extend([:swap(rival, own), :replace(rival, own), :move(own, rival), :give_up(rival)])
  }

  // Rearranging the others may make room too.
  for rival in rivals + [own] {
    if changes.size >= limit { break }
    for lane in scene.jobs[script[rival].job].lanes {
      if lane != script[rival].lane { changes.push(:pass(rival, lane)) }
    }

    for other in rivals {
      if rival == own or other <= rival { continue }
      changes.extend([:swap(rival, other), :move(other, rival)])
    }
  }

  changes.truncate(limit)
  changes
}

// The first rival that starts now, and that someone who would be left idle could do instead.
fn pass_to_idle_lane(scene: Scene, trial: Trial, rivals: [Size]) -> Change? {
  is_idle = trial.idle_lanes(scene)
  for rival in rivals {
    job = trial.script[rival].job
    if not trial.is_offered_now(scene, job) { continue }
    if scene.jobs[job].lanes.first_where(to => is_idle[to]) is some(to) { return :pass(rival, to) }
  }

  none
}

// The positions of the other jobs that start before this one is due. Those with a place that would
// suit it better come first, and then those that can best afford to lose theirs.
fn rivals_of(scene: Scene, trial: Trial, job: Size) -> List<Size> {
  var ranked = List<(Bool, Int, Int, Size)>()
  for position, booking in trial.script {
    start = trial.outcome.starts[booking.job] else continue
    if booking.job == job or start.at >= scene.jobs[job].due { continue }
    is_better = scene.hands[start.lane] != booking.job and is_better_place(scene, trial, job, start)
    ranked.push((not is_better, -scene.spare(booking.job), -booking.job, position))
  }

  ranked.sorted().map(((_, _, _, position)) => position)
}

// Whether the job could start there, and sooner than it does, or with someone who stays longer.
fn is_better_place(scene: Scene, trial: Trial, job: Size, place: Start) -> Bool {
  if not (scene.jobs[job].start_by is some(by) and place.at <= by) { return false }
  if not scene.jobs[job].lanes.has(place.lane) { return false }

  own = trial.outcome.starts[job] else return true
  place.at < own.at or shift_end(scene, place) > shift_end(scene, own)
}

fn shift_end(scene: Scene, start: Start) -> Minute {
  scene.timelines[start.lane].state_at(start.at).1
}
