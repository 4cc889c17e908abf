import ./centers { Center, Person, example_center, example_desk }
import ./dispatch
import ./event_lines as event
import ./helpers { monday, tell, utc }
import ./timers

fn Desk.arrive(edit self, id: Str, client: Str, skill: Str, effort: Int, severity: Str? = none) {
  tell(edit self, event.open(id, client, skill, severity, effort))
}

// Tickets that are opened and finished at once, to earn their client an allowance.
fn Desk.serve_at_once(edit self, ids: [Str], client: Str) {
  for id in ids {
    @arrive(id, client, "network", 1)
    tell(edit self, event.finish(id))
  }
}

fn Desk.fates(self) -> List<Fate> { Forecast.of(self, Crew.of(self)).fates }

// What the plan is told that this ticket's contract can afford.
fn Desk.spare(self, id: Str) -> Int {
  misses_left_ahead(self, overrunning(self, Crew.of(self)), @ticket(id))
}

// Each ticket is a client, its minutes of billing work and when it was opened.
fn reasons(now: Str, tickets: [(Str, Int, Str)]) -> List<Text?> {
  var desk = example_desk(monday(now))
  for index, (client, effort, opened) in tickets {
    tell(edit desk, event.open("T{index}", client, "billing", effort: effort, at: monday(opened)))
  }

  forecast = Forecast.of(desk, Crew.of(desk))
  List.filled_by(forecast.fates.size, index => forecast.reason_to_miss(index))
}

test "work can run on into the next shift" {
  // The day shift ends at 12:30 UTC, and neither shift has 100 minutes for it alone.
  expect reasons("11:30", [("thames", 100, "11:30")]) == [none]
  expect reasons("11:30", [("thames", 121, "11:30")])
    == ["nobody qualified is free soon enough to finish it in time"]
}

test "a reason names the contracts and what they can afford" {
  tickets = [
    ("rhein", 50, "08:50"),
    ("rhein", 50, "08:50"),
    ("rhein", 5, "08:50"),
    ("thames", 60, "09:00"),
  ]
  expect reasons("09:00", tickets) == [
    none,
    "gives way to T3: rhein can afford 1 miss, and thames has no misses to spare",
    none,
    none,
  ]
}

test "the time that late tickets are owed isn't planned for others" {
  expect reasons("09:30", [("rhein", 60, "07:00"), ("thames", 60, "09:30")]) == [none]
  expect reasons("09:30", [("rhein", 61, "07:00"), ("thames", 60, "09:30")]) != [none]
}

test "only the shifts of those who are qualified can carry a ticket on" {
  var desk = example_desk(monday("11:30"))
  tell(edit desk, event.away("chitra"))
  desk.arrive("A", "thames", "billing", 61)
  expect desk.fates() == [:out_of_reach]
}

test "a reason says so when the longer ticket gives way" {
  expect reasons("09:00", [("thames", 100, "09:00"), ("thames", 30, "09:00")])
    == ["gives way to T1, which is shorter: thames has no misses to spare", none]
}

// Rhein's January has a miss to spare, and its February has none. Both tickets are due at 09:00.
fn desk_with_two_months(effort: Int) -> Desk {
  var desk = example_desk(utc("2027-01-29 13:00"))
  desk.serve_at_once(["X", "Y"], "rhein")
  desk.arrive("Jan", "rhein", "billing", effort)
  desk.move_to(utc("2027-02-01 07:00"))
  desk.arrive("Feb", "rhein", "billing", effort)
  desk
}

test "each month has its own allowance" {
  desk = desk_with_two_months(100)
  expect desk.fates() == [:crowded_out(1), :on_time(0, desk.now)]
}

test "a ticket in hand that's going to be late has already spent a miss, of its own month" {
  (effort, february) = each((120, 0), (121, -1))
  var desk = desk_with_two_months(effort)
  dispatch.assign(edit desk)
  expect desk.in_hand.get("asha") == "Feb"
  expect desk.spare("Feb") == february
  expect desk.spare("Jan") == 1
}

test "waiting late work is divided within the late share, starting with whoever is on it" {
  var center = Center { ..example_center(), late_share: 50 }
  for name in ["bala", "dev"] {
    center.staff[name] = Person { shift: "day", skills: ["billing"] }
  }

  var desk = center.desk_at(monday("07:00"))
  desk.arrive("A", "rhein", "billing", 10)
  timers.advance(edit desk, monday("09:30"))
  dispatch.assign(edit desk)

  crew = Crew.of(desk)
  expect crew.members.map(member => member.name) == ["bala", "dev", "asha", "chitra"]
  var lanes = [0, 0, 10, 0].map(busy => Lane { timeline: Timeline.of([]), busy })
  reserve_late_share(edit lanes, desk, crew, Map.of_pairs([("billing", 61)]))
  expect lanes.map(lane => lane.busy) == [31, 0, 41, 0]
}

test "a ticket in hand that nobody can carry on after the shift has spent its contract's miss" {
  var center = example_center()
  center.clients["thames"].share = 60
  var desk = center.desk_at(monday("12:00"))
  desk.serve_at_once(["X", "Y"], "thames")
  desk.serve_at_once(["Z"], "rhein")

  // The day shift has half an hour left, and each contract may miss one of its three tickets.
  tell(edit desk, event.away("chitra"))
  desk.arrive("Held", "rhein", "network", 60)
  dispatch.assign(edit desk)
  desk.arrive("R", "rhein", "billing", 30)
  desk.arrive("T", "thames", "billing", 20)
  expect desk.fates() == [:on_time(0, desk.now), :crowded_out(1)]
}

test "a ticket in hand spends a miss just when too few staffed minutes are left for it" (
  hour: u8,
  effort: u8,
  is_evening_staffed: Bool,
) {
  var desk = example_desk(monday("05:00"))
  desk.move_to(desk.now + Int(hour) % 120 * 60)
  if not is_evening_staffed { tell(edit desk, event.away("chitra")) }
  desk.arrive("A", "thames", "network", 1 + 3 * Int(effort))
  dispatch.assign(edit desk)

  ticket = desk.ticket("A")
  var staffed = 0
  for minute in desk.now..ticket.clock.queue_time() {
    staffed += Int(desk.config.shifts.any((name, shift) => {
      shift.is_working(minute) and (name == "day" or is_evening_staffed)
    }))
  }

  is_doomed = ticket.hold is not none and staffed < ticket.effort_left(desk.now)
  expect desk.spare("A") == -Int(is_doomed)
}

test "the margin is half the work left, plus the time to accept" {
  (accept_minutes, left, worked) = (each(1, 10, 17), each(2, 9, 40, 41), each(0, 6))
  var desk = Center { ..example_center(), accept_minutes }.desk_at(monday("09:00"))
  desk.serve_at_once(["X", "Y"], "rhein")

  // Thames can't afford a miss. Its ticket is due at 11:00, and may have been begun.
  desk.arrive("T", "thames", "billing", left + worked)
  dispatch.assign(edit desk)
  tell(edit desk, event.accept("T", "asha"))
  desk.move_to(desk.now + worked)
  tell(edit desk, event.away("asha"))
  tell(edit desk, event.back("asha"))

  // Rhein can, and its ticket is due first. Both would fit, with this much time to spare.
  short_by = each(0, 1)
  spare = accept_minutes + left / 2 - short_by
  effort = 120 - worked - left - spare
  tell(edit desk, event.open("R", "rhein", "billing", effort: effort, at: monday("08:59")))

  start = if short_by == 0 { desk.now + effort } else { desk.now }
  expect desk.fates()[0] is :on_time(_, planned) and planned == start
}

test "each severity has its own allowance in the plan, and its own name in a reason" {
  var desk = example_desk(monday("09:00"))
  desk.serve_at_once(["X", "Y"], "rhein")
  desk.arrive("S", "rhein", "billing", 40)
  desk.move_to(desk.now + 61)
  desk.arrive("U", "rhein", "billing", 40, severity: "urgent")
  expect Forecast.of(desk, Crew.of(desk)).reason_to_miss(0)
    == "gives way to U: rhein can afford 1 miss, and rhein/urgent has no misses to spare"
}

test "a ticket in hand that's going to be late spends a miss of its own severity" {
  var desk = example_desk(monday("09:00"))
  desk.arrive("U", "rhein", "billing", 61, severity: "urgent")
  dispatch.assign(edit desk)
  desk.arrive("S", "rhein", "billing", 10)
  expect desk.spare("U") == -1 and desk.spare("S") == 0
}

test "a rehearsal doesn't give away the time of tickets at the back of a long queue" {
  count = each(13, 20, 40)
  tickets = List.filled(count, ("thames"[..], 10, "09:00"[..]))
  expect reasons("09:00", tickets).count(reason => reason is none) == 12
}

test "a rehearsal doesn't give away the time of a long queue of late tickets" {
  (count, fits) = each((22, true), (23, false), (40, false))
  late = List.filled(count, ("rhein"[..], 5, "07:00"[..]))
  expect (reasons("09:30", late + [("thames", 10, "09:30")]) == [none]) == fits
}
