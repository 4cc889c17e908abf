// Works through a week with a daily rush, where estimates are off and people are slow to accept.
import random
import ./allowance { Standing }
import ./centers { Center }
import ./dispatch
import ./event_lines as event
import ./helpers { tell, utc }
import ./minutes
import ./timers

table Client | share: Int {
  strict     | 98
  usual      | 90
  loose      | 50
}

fn center(staff: Int) -> Center {
  var center = Center { ..Center([("x", 60)]), accept_minutes: 5, late_share: 10 }
  for client in Client.all {
    center.add_client(client.name, client.share, within_hours: 3)
  }

  for number in 0..staff { center.hire("p{number}", "x") }
  center
}

const start = utc("2027-01-04 00:00")

// `rush` is the tickets that arrive in each of four hours a day. Ten people finish ten an hour.
fn week(seed: Int, rush: Int) -> List<Standing> {
  var rng = random.new(seed), desk = center(10).desk_at(start)
  var done_at = Map<Text, Int>()
  for minute in 0..7 * minutes.per_day {
    timers.advance(edit desk, start + minute)
    for id in desk.tickets.keys() {
      hold = desk.tickets[id].hold else continue
      if not hold.is_accepted and rng.below(2) == 0 {
        tell(edit desk, event.accept(id, hold.staff))
        done_at[id] = minute + 40 + rng.below(41)
      } else if hold.is_accepted and done_at[id] == minute {
        tell(edit desk, event.finish(id))
      }
    }

    is_rush = minute > minutes.per_day and minute / 60 % 24 < 4
    if rng.below(60) < if is_rush { rush } else { 5 } {
      client = Client.all[rng.below(3)].name
      tell(edit desk, event.open("T{minute}", client, "x"))
    }

    dispatch.assign(edit desk)
    _ = desk.take_entries()
  }

  Client.all.map(
    client => desk.standings.filter((period, _) => period.client == client.name).values()[0]
  )
}

test "a rush is paid for by the contracts that can afford it, and every promise is kept" {
  set_time_limit(120s)
  standings = week(each(0..4), 18)
  expect standings.all(standing => standing.misses_left() >= 0)

  // The rush is real: shared evenly, these misses would be far beyond the strict promise.
  expect standings.sum(standing => standing.missed) / 3 > 3 * standings[0].allowance()
}
