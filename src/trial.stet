// A script that has been rehearsed, and what its misses cost.
import ./allowance { to_spare }
import ./minutes { end_of_time }
import ./rehearsal { Booking, Outcome, Scene, Start }

// The script is in the order and the lanes that its jobs really had. The cost has a number for each
// miss, with the one that can least be afforded first, so the lesser list is the better.
pub data Trial { script: List<Booking>, outcome: Outcome, cost: List<Int> }

pub fn Trial.of(scene: Scene, take script: List<Booking>) -> Trial {
  outcome = rehearsal.play(scene, script)
  for edit booking in script {
    booking.lane = outcome.starts[booking.job]?.lane else booking.lane
  }

  script.sort_by_int(booking => outcome.starts[booking.job]?.at else end_of_time)
  Trial { script, outcome, cost: misses_in(scene, outcome).map(miss => -miss.spare) }
}

// `spare` is what the job's contract could afford, after its misses that are due sooner.
pub data Miss { job: Size, spare: Int }

// Those that could have been on time, with the least affordable first.
pub fn misses_in(scene: Scene, outcome: Outcome) -> List<Miss> {
  var left = copy scene.misses_left, found = List<Miss>()
  for index, job in scene.jobs {
    if outcome.is_on_time[index] or job.start_by is none { continue }
    found.push(Miss { job: index, spare: to_spare(left[job.contract]) })
    left[job.contract] -= 1
  }

  found.sort_by_int(miss => miss.spare)
  found
}

// The worker offers a ticket that can be on time before one that can't, so it would only follow a
// script that keeps just those. This corrects the script by what happened.
pub fn Trial.corrected_script(self, scene: Scene) -> List<Booking> {
  @script.map(booking => {
    is_kept = @outcome.is_on_time[booking.job]
      or (booking.is_kept and not @is_false_start(scene, booking.job))
    Booking { ..booking, is_kept }
  })
}

// Whether a job that ended late had been started while it still seemed to have time. Being kept let
// it go before others, which the worker doesn't do for a ticket that it expects to be late. Other
// late jobs gain nothing by being kept: they're in hand, or lose their turn once it's too late.
fn Trial.is_false_start(self, scene: Scene, job: Size) -> Bool {
  @outcome.starts[job] is some(start)
    and scene.jobs[job].start_by is some(by)
    and start.at <= by
    and scene.hands[start.lane] != job
}

pub fn Trial.is_offered_now(self, scene: Scene, job: Size) -> Bool {
  @outcome.starts[job] is some(start) and start.at == scene.now and scene.hands[start.lane] != job
}

// For each lane, whether it's on duty and gets nothing now.
pub fn Trial.idle_lanes(self, scene: Scene) -> List<Bool> {
  var is_idle = scene.timelines.map(timeline => timeline.state_at(scene.now).0)
  for start in @outcome.starts {
    if start is some(Start { lane, at }) and at == scene.now { is_idle[lane] = false }
  }

  is_idle
}

pub fn position_of(script: [Booking], job: Size) -> Size {
  script.find_where(booking => booking.job == job) else panic("a job in reach is booked")
}
