import ./dispatch
import ./events
import ./helpers { example_config, utc }
import ./intake

// Each ticket is a client, its minutes of billing work and when it was opened.
fn reasons(now: Str, tickets: [(Str, Int, Str)]) -> List<Text?> {
  var desk = Desk.new(example_config())
  desk.move_to(utc("2027-01-11 {now}"))
  for index, (client, effort, opened) in tickets {
    line = `{"type":"open","skill":"billing",`
      + "\"ticket\":\"T{index}\",\"client\":\"{client}\",\"effort_minutes\":{effort},"
      + "\"at\":\"2027-01-11T{opened}:00Z\"}"
    intake.handle(edit desk, events.parse(line))
  }

  forecast = Forecast.of(desk, Crew.of(desk))
  List.filled_by(forecast.fates.size, index => forecast.reason_to_miss(index))
}

test "work can run on into the next shift" {
  // The day shift ends at 12:30 UTC, and neither shift has 100 minutes for it alone.
  expect reasons("11:30", [("thames", 100, "11:30")]) == [none]
  expect reasons("11:30", [("thames", 121, "11:30")])
    == ["nobody qualified is free soon enough to finish it in time"]
}

test "a reason names the contracts and what they can afford" {
  tickets = [
    ("rhein", 50, "08:50"),
    ("rhein", 50, "08:50"),
    ("rhein", 5, "08:50"),
    ("thames", 60, "09:00"),
  ]
  expect reasons("09:00", tickets) == [
    none,
    "gives way to T3: rhein can afford 1 miss, and thames has no misses to spare",
    none,
    none,
  ]
}

test "the time that late tickets are owed isn't planned for others" {
  expect reasons("09:30", [("rhein", 60, "07:00"), ("thames", 60, "09:30")]) == [none]
  expect reasons("09:30", [("rhein", 61, "07:00"), ("thames", 60, "09:30")]) != [none]
}

test "each month has its own allowance" {
  // January has a miss to spare and February has none. There's time for only one of the two.
  var desk = Desk.new(example_config())
  desk.move_to(utc("2027-02-01 07:00"))
  january = `"at":"2027-01-29T13:00:00Z"`
  var lines = ["X", "Y"].flat_map(id => [
    "\{\"type\":\"open\",\"ticket\":\"{id}\",\"client\":\"rhein\",\"skill\":\"network\",{january}}",
    "\{\"type\":\"finish\",\"ticket\":\"{id}\",{january}}",
  ])

  long = `"type":"open","client":"rhein","skill":"billing","effort_minutes":100`
  lines.push("\{{long},\"ticket\":\"Jan\",{january}}")
  lines.push("\{{long},\"ticket\":\"Feb\"}")
  for line in lines { intake.handle(edit desk, events.parse(line)) }

  forecast = Forecast.of(desk, Crew.of(desk))
  expect forecast.fates == [:crowded_out(1), :on_time(0, desk.now)]
}

test "a ticket in hand that's going to be late has already spent its contract's miss" {
  var desk = Desk.new(example_config())
  desk.move_to(utc("2027-01-11 09:00"))
  open = `{"type":"open","client":"rhein","skill":"network","ticket":"ID","effort_minutes":EFFORT}`
  (effort, misses_left) = each(("120", 1), ("121", 0))
  for id in ["A", "B", "C"] {
    intake.handle(edit desk, events.parse(open.replace("ID", id).replace("EFFORT", effort)))
  }

  dispatch.assign(edit desk)
  expect misses_left_ahead(desk, Crew.of(desk), desk.ticket("C")) == misses_left
}
