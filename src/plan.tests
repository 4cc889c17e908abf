import random
import ./calendar { Span }

fn lanes(count: Size) -> List<Lane> {
  List.filled(count, Lane { timeline: Timeline.of([Span { from: 0, to: 1000 }]), busy: 0 })
}

fn job(contract: Size, effort: Length, due: Minute, take lanes: List<Size> = [0]) -> Job {
  start_by = Minute.of(due - effort)
  Job { effort, due, start_by, safe_start_by: start_by, lanes, contract }
}

fn kept(fates: [Fate]) -> List<Bool> { fates.map(fate => fate is :on_time(_, _)) }

test "the miss goes to the contract that can afford it, even if its ticket is due first" {
  expect make(lanes(1), [job(0, 60, 60), job(1, 60, 90)], [2, 0])
    == [:gave_way(2, 1, 0), :on_time(0, 0)]
  expect make(lanes(1), [job(0, 60, 60), job(1, 60, 90)], [0, 2])
    == [:on_time(0, 0), :crowded_out(2)]
}

test "several short tickets give way to a long one that mustn't be missed" {
  jobs = [job(0, 30, 60), job(0, 30, 60), job(1, 100, 100)]
  expect kept(make(lanes(1), jobs, [2, 0])) == [false, false, true]

  // With one miss to spare, that would break a promise, and cost more misses too.
  expect kept(make(lanes(1), jobs, [1, 0])) == [true, true, false]
}

test "a short ticket isn't given up if a long one has to go anyway" {
  jobs = [job(0, 10, 10), job(1, 80, 90), job(2, 90, 100)]
  expect kept(make(lanes(1), jobs, [5, 1, 0])) == [true, false, true]
}

test "a miss that can't be helped is spent first" {
  jobs = [job(0, 60, 30), job(0, 60, 30), job(0, 60, 60), job(1, 60, 60)]
  expect make(lanes(1), jobs, [2, 1])
    == [:out_of_reach, :out_of_reach, :on_time(0, 0), :crowded_out(1)]
}

test "work is passed to a colleague before anything is given up" {
  jobs = [job(0, 60, 60, [0, 1]), job(1, 60, 70, [0])]
  expect make(lanes(2), jobs, [0, 5]) == [:on_time(1, 0), :on_time(0, 0)]
}

test "a tight contract isn't left to the last minute behind a much richer one" {
  tight = Job { ..job(1, 60, 120), safe_start_by: 30 }
  expect make(lanes(1), [job(0, 60, 120), tight], [5, 2]) == [:on_time(0, 60), :on_time(0, 0)]
  expect make(lanes(1), [job(0, 60, 100), tight], [5, 2]) == [:gave_way(5, 1, 2), :on_time(0, 0)]
  expect make(lanes(1), [job(0, 60, 100), tight], [4, 2]) == [:on_time(0, 0), :on_time(0, 60)]
}

type Small = Int where 0 <= it <= 7
type Smalls = List<(Small, Small, Small)> where it.size <= 8

// Every set of these jobs that one person can do on time, as flags.
fn feasible_sets(jobs: [Job]) -> List<List<Bool>> {
  var sets = List<List<Bool>>()
  for bits in 0..1 << jobs.size {
    flags = List.filled_by(jobs.size, index => ((bits >> index) & 1) == 1)
    var chosen = List<Job>()
    for index, one in jobs {
      if flags[index] { chosen.push(one) }
    }

    if chosen.all(a => chosen.sum(b => if b.due <= a.due { b.effort } else { 0 }) <= a.due) {
      sets.push(flags)
    }
  }

  sets
}

test "for one person and one contract, as few are late as can be" (drawn: Smalls, spare: Small) {
  jobs = drawn.map(((a, b, c)) => job(0, a + 1, b * 2 + c))
  most = feasible_sets(jobs).map(flags => flags.count(flag => flag)).max()
  expect kept(make(lanes(1), jobs, [spare])).count(flag => flag) == most
}

fn is_affordable(jobs: [Job], flags: [Bool], allowances: [Int]) -> Bool {
  var left = copy allowances
  for index, one in jobs {
    if not flags[index] { left[one.contract] -= 1 }
  }

  left.all(misses => misses >= 0)
}

test "for one person and equal efforts, no promise is broken needlessly" (
  drawn: Smalls,
  spare: [Small; 3],
) {
  jobs = drawn.map(((a, b, _)) => job(a % 3, 2, b + 1))
  allowances = spare.map(misses => misses % 3)
  expect is_affordable(jobs, kept(make(lanes(1), jobs, allowances)), allowances)
    == feasible_sets(jobs).any(flags => is_affordable(jobs, flags, allowances))
}

test "what's planned can really be done" (drawn: List<(Small, Small, Small)>, spare: [Small; 3]) {
  jobs = drawn.map(((a, b, c)) => {
    plain = job((a + c) % 3, a + 1, b * 3, [Size(0), 1, 2].filter(lane => ((c >> lane) & 1) == 1))
    Job { ..plain, safe_start_by: Minute.of(plain.due - 2 * plain.effort) }
  })

  var taken = Set<(Size, Int)>()
  for index, fate in make(lanes(3), jobs, spare.map(misses => misses - 2)) {
    :on_time(lane, start) = fate else continue
    expect jobs[index].lanes.has(lane) and start + jobs[index].effort <= jobs[index].due
    for minute in start..start + jobs[index].effort { expect taken.add((lane, minute)) }
  }
}

test "a longer ticket isn't given up unless that makes room" {
  // The shift ends soon, so the last job has to start long before it's due.
  urgent = Job { ..job(0, 10, 100), start_by: 5, safe_start_by: 5 }
  expect kept(make(lanes(1), [job(0, 20, 40), job(0, 20, 40), urgent], [0])) == [true, true, false]
}

// Up to ten jobs of three contracts, which are too many for this team.
fn backlog(edit rng: random.Rng, team: Size) -> List<Job> {
  List.filled_by(3 + rng.below(8), _ => {
    qualified = List.filled_by(team, lane => Size(lane)).filter(_ => rng.below(4) > 0)
    job(rng.below(3), 1 + rng.below(12), 4 + rng.below(12), qualified)
  })
}

test "a job only gives way to one that's kept, and only if no queue has room for it" {
  var rng = random.new(each(0..10))
  for _ in 0..300 {
    team = 1 + rng.below(3)
    jobs = backlog(edit rng, team)
    fates = make(lanes(team), jobs, [0, rng.below(3), rng.below(5)])
    var queues = List.filled(team, List<(Int, Job)>())
    for index, fate in fates {
      if fate is :gave_way(_, to, _) { expect fates[to] is :on_time(_, _) }
      if fate is :on_time(lane, start) { queues[lane].push((start, jobs[index])) }
    }

    for index, lost in jobs {
      if fates[index] is :on_time(_, _) { continue }
      expect not lost.lanes.any(lane => has_room(queues[lane], lost))
    }
  }
}

// Whether a job can go before, between or after these, which have their starts, with none late.
fn has_room(queue: [(Int, Job)], added: Job) -> Bool {
  places = queue.map(((start, _)) => start) + [queue.sum(((_, one)) => one.effort)]
  places.any(at => {
    at + added.effort <= added.due
      and queue.all(((start, one)) => start < at or start + added.effort + one.effort <= one.due)
  })
}
