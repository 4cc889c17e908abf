import ./calendar { Span }
import ./minutes { Length }

// Everyone has the one skill. Each shift has its start and end, and each job its effort and
// deadline.
fn scene(shifts: [(Minute, Minute)], jobs: [(Length, Minute)]) -> Scene {
  lanes = List.filled_by(shifts.size, lane => Size(lane))
  Scene {
    now: 0,
    late_share: 25,
    timelines: shifts.map(((from, to)) => Timeline.of([Span { from, to }])),
    hands: List.filled(shifts.size, none),
    teams: [lanes],
    jobs: jobs.map(((effort, due)) => {
      start_by = Minute.of(due - effort)
      Job { effort, due, start_by, safe_start_by: start_by, lanes, contract: 0 }
    }),
    skills: List.filled(jobs.size, 0),
    misses_left: [0],
  }
}

// Books each job in turn, in these lanes.
fn script(lanes: [Size]) -> List<Booking> {
  List.filled_by(lanes.size, job => Booking { job, lane: lanes[job] })
}

fn start_times(outcome: Outcome) -> List<Minute?> { outcome.starts.map(start => start?.at) }

test "work that's handed over takes the next person's time" {
  outcome = play(scene([(0, 30), (30, 500)], [(50, 90), (50, 99)]), script([0, 1]))
  expect start_times(outcome) == [0, 50] and outcome.is_on_time == [true, false]
}

test "nobody stays idle for a handover, or is interrupted for one" {
  (effort, is_on_time) = each((70, true), (71, false))
  outcome = play(scene([(0, 10), (0, 500)], [(60, 120), (effort, 500)]), script([0, 0]))
  expect outcome.starts[1] == Start { lane: 1, at: 0 } and outcome.is_on_time == [is_on_time, true]
}

test "a job that's given up waits for the others, until it's late and owed its share" {
  var bookings = script([0, 0, 0])
  bookings[0].is_kept = false
  (due, starts) = each((30, [60, 0, 30]), (29, [30, 0, 50]))
  outcome = play(scene([(0, 500)], [(20, due), (30, 400), (30, 400)]), bookings)
  expect start_times(outcome) == starts.map(start => Minute.of(start))
}

test "a job in hand is finished first" {
  busy = Scene { ..scene([(0, 500)], [(20, 30), (30, 400)]), hands: [1] }
  expect play(busy, script([0, 0])).is_on_time == [false, true]
}
