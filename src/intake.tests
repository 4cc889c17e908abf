import ./centers { example_desk }
import ./dispatch
import ./event_lines as event
import ./helpers { monday, tell, utc }

// Handles one line at a time on Monday, and returns what's announced.
fn reply(edit desk: Desk, time: Str, line: Str) -> Text {
  timers.advance(edit desk, monday(time))
  tell(edit desk, line)
  desk.take_entries().map(entry => entry.line()).join("")
}

fn desk_with_ticket() -> Desk {
  var desk = example_desk(monday("09:00"))
  _ = reply(edit desk, "09:00", event.open("T1", "thames", "billing"))
  desk
}

test "a ticket that's finished in its last minute is on time" {
  var desk = desk_with_ticket()
  expect reply(edit desk, "11:00", event.finish("T1"))
    == `{"type":"finished","at":"2027-01-11T11:00:00Z","ticket":"T1","used_minutes":120,`
      + `"is_late":false,"misses_left":0}`
      + "\n"
}

test "a minute later, it's one miss" {
  var desk = desk_with_ticket()
  expect timers.next_due(desk) == monday("11:01")
  said = reply(edit desk, "11:01", event.finish("T1")).lines().map(line => "{line}")
  expect said[0]
    == `{"type":"late","at":"2027-01-11T11:01:00Z","ticket":"T1","client":"thames","misses_left":-1}`
  expect said[1].ends_with(`"used_minutes":121,"is_late":true,"misses_left":-1}`)
}

test "an event that's reported after the deadline gives the miss back" {
  var desk = desk_with_ticket()
  at = monday("10:00")
  line = each(event.ask("T1", at: at), event.finish("T1", at: at))
  said = reply(edit desk, "12:00", line)
  expect said.contains(`"type":"late"`) and said.contains(`"used_minutes":60`)
  expect desk.standings.values()[0].missed == 0
}

test "a backdated answer restarts the clock when it was given, and can make a ticket late" {
  var desk = desk_with_ticket()
  _ = reply(edit desk, "09:30", event.ask("T1"))
  said = reply(edit desk, "12:00", event.answer("T1", at: monday("10:00")))
  expect said.contains(`"used_minutes":30`) and said.contains(`"type":"late"`)
  expect desk.used(desk.ticket("T1"), desk.now) == 150
}

test "a backdated ticket can be late on arrival, and belongs to its own month" {
  var desk = example_desk(monday("09:00"))
  line = event.open("T", "thames", "billing", at: utc("2026-12-31 16:00"))
  said = reply(edit desk, "09:00", line)
  expect said.contains(`"month":"2026-12"`) and said.contains(`"type":"late"`)
}

test "a sender's clock may be a minute fast" {
  var desk = desk_with_ticket()
  said = reply(edit desk, "09:30", event.finish("T1", at: monday("09:31")))
  expect said.contains(`"used_minutes":30`)
}

test "an event that doesn't fit is refused, and changes nothing" {
  (line, reason) = each(
    (event.open("T1", "rhein", "billing"), "T1 has been opened before"),
    (event.open("T2", "x", "billing"), "there's no client x"),
    (event.open("T2", "rhein", "x"), "there's no skill x"),
    (event.open("T2", "thames", "billing", severity: "urgent"), "thames has no severity urgent"),
    (event.accept("T1", "asha"), "T1 isn't on offer to asha"),
    (event.answer("T1"), "no such question about T1 is outstanding"),
    (event.finish("T2"), "there's no ticket T2"),
    (event.away("x"), "there's nobody called x"),
    (event.back("x"), "there's nobody called x"),
    (event.finish("T1", at: monday("09:02")), "2027-01-11T09:02:00Z is in the future"),
    (
      event.finish("T1", at: monday("08:59")),
      "that's before T1's opening, or its last question or answer",
    ),
  )

  var desk = desk_with_ticket()
  expect reply(edit desk, "09:00", line) fails Refusal { reason }
  expect desk.take_entries().is_empty() and desk.tickets.keys() == ["T1"]
  expect desk.standings == desk_with_ticket().standings
}

test "an event that's sent twice is refused the second time" {
  (line, reason) = each(
    (event.finish("T1"), "T1 is already finished"),
    (event.ask("T1"), "that question about T1 is already outstanding"),
  )

  var desk = desk_with_ticket()
  _ = reply(edit desk, "09:10", line)
  expect reply(edit desk, "09:20", line) fails Refusal { reason }
  expect reply(edit desk, "09:20", event.open("T1", "thames", "billing")) fails Refusal {
    reason: "T1 has been opened before",
  }
}

// R1 has two hours from 09:00, and one if it's urgent.
fn desk_with_rhein() -> Desk {
  var desk = example_desk(monday("09:00"))
  _ = reply(edit desk, "09:00", event.open("R1", "rhein", "billing"))
  desk
}

test "a backdated regrade can make a ticket late, at its new severity" {
  var desk = desk_with_rhein()
  said = reply(edit desk, "10:30", event.regrade("R1", "urgent", at: monday("09:10")))
    .lines()
    .map(line => "{line}")
  expect said[0].ends_with(`"used_minutes":10,"promised_minutes":70}`)
  expect said[1..] == [
    `{"type":"late","at":"2027-01-11T10:30:00Z","ticket":"R1","client":"rhein",`
      + `"severity":"urgent","misses_left":-1}`,
  ]
  expect desk.ticket("R1").clock.queue_time() == monday("10:10")
}

test "a ticket that's late either way takes its miss along, and isn't called late again" {
  var desk = desk_with_rhein()
  said = reply(edit desk, "12:00", event.regrade("R1", "urgent", at: monday("09:10")))
  expect said.count(`"type":"late"`) == 1 and said.ends_with(`"promised_minutes":70}` + "\n")
  expect desk.standings.values().map(one => (one.opened, one.missed)) == [(0, 0), (1, 1)]
}

test "a regrade can't go before a question, even of a ticket that was late by the question" {
  var desk = desk_with_rhein()
  _ = reply(edit desk, each("10:00", "12:00"), event.ask("R1"))
  expect reply(
    edit desk,
    "12:30",
    event.regrade("R1", "urgent", at: monday("09:59")),
  ) fails Refusal { reason: "that's before R1's opening, or its last question or answer" }
}

test "nothing can be backdated to before a regrade of a paused ticket" {
  var desk = desk_with_rhein()
  _ = reply(edit desk, "09:10", event.ask("R1"))
  _ = reply(edit desk, "09:30", event.regrade("R1", "urgent", at: monday("09:30")))
  at = monday("09:29")
  line = each(
    event.answer("R1", at: at),
    event.finish("R1", at: at),
    event.regrade("R1", "standard", at: at),
  )

  expect reply(edit desk, "09:40", line) fails Refusal { reason: "that's before R1's last regrade" }
}

test "a regrade leaves the holder, the estimate and the work done" {
  var desk = desk_with_rhein()
  dispatch.assign(edit desk)
  _ = reply(edit desk, "09:05", event.accept("R1", "asha"))
  _ = reply(edit desk, "09:30", event.regrade("R1", "urgent", at: monday(each("09:02", "09:30"))))
  expect desk.in_hand.get("asha") == "R1" and desk.ticket("R1").effort_left(desk.now) == 35
}
