// Keeps every skill overloaded, and sees that no late ticket is left waiting for good. It judges
// only by when work starts, and knows nothing of how the share is counted.
import random
import ./centers { Center }
import ./desk { Desk }
import ./dispatch
import ./event_lines as event
import ./helpers { tell, utc }
import ./timers

type Habit =
  | prompt
  | absent     // Never accepts, and hasn't said `away`.
  | forgetful  // Lets every third offer run out.
  | occupied   // Has one ticket all day, which needs the skill z and isn't due for weeks.

data Worker { skills: Str, habit: Habit, offers: Int = 0 }

// Less than the estimate, so that a ticket that starts in time ends in time.
const work_minutes = 25

const start = utc("2027-01-04 00:00")

fn center(team: [Worker], late_share: Int) -> Center {
  var center = Center { ..Center([("x", 30), ("y", 30), ("z", 1000)]), late_share }
  center.add_client("c", share: 90, within_hours: 1)
  center.add_client("patient", share: 90, within_hours: 1000)
  for number, worker in team { center.hire("{number}", worker.skills) }
  center
}

// Each person accepts or finishes what they have, as their habit is.
fn work(edit desk: Desk, edit team: [Worker]) {
  for number, edit worker in team {
    ticket = desk.ticket_of("{number}") else continue
    hold = ticket.hold else panic("it's in hand")
    minutes = desk.now - hold.since
    if hold.is_accepted {
      // Some are quicker, so that people come free one at a time.
      is_done = minutes == work_minutes - ticket.number % 10 and ticket.skill != "z"
      if is_done { tell(edit desk, event.finish(ticket.id)) }
    } else if minutes == 1 {
      worker.offers += 1
      if worker.habit is :absent or (worker.habit is :forgetful and worker.offers % 3 == 0) {
        continue
      }

      tell(edit desk, event.accept(ticket.id, "{number}"))
    }
  }
}

// The late ticket that's first in line has to be started in the time that four tickets take. An
// offer of it that a forgetful person misses may cost that offer's time, and one more ticket's.
fn expect_no_starvation(edit rng: random.Rng, edit team: [Worker]) {
  var desk = center(team, 10 + rng.below(20)).desk_at(start)
  var start_by = Map<Text, Int>()
  for minute in 0..10 * 60 {
    timers.advance(edit desk, start + minute)
    work(edit desk, edit team)
    if minute < team.count(worker => worker.habit is :occupied) {
      tell(edit desk, event.open("Z{minute}", "patient", "z"))
    }

    // They come half as fast again as the skill's staff could finish them.
    skill = if minute % 2 == 0 { "x" } else { "y" }
    staff = team.count(worker => worker.skills.contains(skill))
    if staff > 0 and minute >= 10 and rng.below(work_minutes) < 3 * staff {
      tell(edit desk, event.open("T{minute}", "c", skill))
    }

    // Nothing is offered for hours, as if the worker were down, so many are late by then.
    if 10 <= minute < 3 * 60 { continue }

    dispatch.assign(edit desk)
    late = desk.tickets.values().filter(one => one.is_counted_late and one.last_worker is none)
    first = late.min_by(ticket => ticket.number) else continue
    missed = first.lapses.filter(
      (name, _) => team[name.to_int() else panic("a number")].habit is :forgetful
    )
    delay = missed.values().sum() * (desk.config.accept_minutes + work_minutes)
    expect minute <= start_by.get_or_insert(first.id, minute + 4 * work_minutes) + delay
  }
}

test "no late ticket waits for good while some of the team aren't at their desks" {
  var rng = random.new(each(0..20))
  var team = List.filled(1 + rng.below(6), Worker { skills: "x", habit: :prompt })
  team.grow_by(1 + rng.below(2), Worker { skills: "x", habit: :absent })
  rng.shuffle(edit team)
  expect_no_starvation(edit rng, edit team)
}

test "no late ticket waits for good while some miss offers, and others are never free" {
  var rng = random.new(each(0..80))
  var team = List.filled(1 + rng.below(3), Worker { skills: "x", habit: :forgetful })
  team.grow_by(1 + rng.below(2), Worker { skills: "x z", habit: :occupied })
  rng.shuffle(edit team)
  expect_no_starvation(edit rng, edit team)
}

test "no late ticket waits for good while its staff are shared with a larger skill" {
  var rng = random.new(each(0..20))
  var team = List.filled(2 + rng.below(3), Worker { skills: "x y", habit: :prompt })
  team.grow_by(2 + rng.below(6), Worker { skills: "x z", habit: :prompt })
  rng.shuffle(edit team)
  expect_no_starvation(edit rng, edit team)
}

// Returns how many minutes pass before a ticket is accepted, up to a day. The first of the team can
// also do z, and has one such job after another. The others are gone from their desks at first.
fn minutes_until_started(job_minutes: Int, others: Size, gone_minutes: Int, opened_at: Int) -> Int {
  var team: List<Worker> = [Worker { skills: "x z", habit: :prompt }]
  team.grow_by(others, Worker { skills: "x", habit: :absent })
  var desk = center(team, 25).desk_at(start - opened_at)
  for minute in -opened_at..24 * 60 {
    timers.advance(edit desk, start + minute)
    if (minute + opened_at) % job_minutes == 0 {
      if desk.in_hand.get("0") is some(job) { tell(edit desk, event.finish(job)) }
      tell(edit desk, event.open("Z{minute}", "patient", "z"))
    }

    if minute == 0 { tell(edit desk, event.open("T", "c", "x")) }
    dispatch.assign(edit desk)
    if desk.tickets.get("T")?.hold is some(hold) and (hold.staff == "0" or minute >= gone_minutes) {
      return minute
    }

    if desk.ticket_of("0") is some(job) and job.last_worker is none {
      tell(edit desk, event.accept(job.id, "0"))
    }
  }

  24 * 60
}

test "a ticket doesn't wait beside someone who is back, for longer than they were gone" {
  gone = 1 + 7 * each(0..40)
  expect minutes_until_started(2000, each(1..=3), gone, opened_at: 1) < 2 * gone + 10
}

test "offers to people who have gone for good don't keep a ticket from a busy colleague" {
  // Whatever the rhythm of the jobs, the ticket can't be on offer each time that one ends.
  job = 5 * each(1..=12)
  expect minutes_until_started(job, each(1..=3), 2000, opened_at: each(1, 4, 13)) < 8 * 60
}
