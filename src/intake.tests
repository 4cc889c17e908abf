import ./dispatch
import ./helpers { example_config, utc }

// Handles one line at a time on Monday, and returns what's announced.
fn tell(edit desk: Desk, time: Str, line: Str) -> Text {
  timers.advance(edit desk, utc("2027-01-11 {time}"))
  handle(edit desk, events.parse(line))
  desk.take_entries().map(entry => entry.line()).join("")
}

fn desk_with_ticket() -> Desk {
  var desk = Desk.new(example_config())
  _ = tell(edit desk, "09:00", `{"type":"open","ticket":"T1","client":"thames","skill":"billing"}`)
  desk
}

test "a ticket that's finished in its last minute is on time" {
  var desk = desk_with_ticket()
  expect tell(edit desk, "11:00", `{"type":"finish","ticket":"T1"}`)
    == `{"type":"finished","at":"2027-01-11T11:00:00Z","ticket":"T1","used_minutes":120,`
      + `"is_late":false,"misses_left":0}`
      + "\n"
}

test "a minute later, it's one miss" {
  var desk = desk_with_ticket()
  expect timers.next_due(desk) == utc("2027-01-11 11:01")
  said = tell(edit desk, "11:01", `{"type":"finish","ticket":"T1"}`).lines().map(line => "{line}")
  expect said[0]
    == `{"type":"late","at":"2027-01-11T11:01:00Z","ticket":"T1","client":"thames","misses_left":-1}`
  expect said[1].ends_with(`"used_minutes":121,"is_late":true,"misses_left":-1}`)
}

test "an event that's reported after the deadline gives the miss back" {
  var desk = desk_with_ticket()
  kind = each("ask", "finish")
  line = `{"at":"2027-01-11T10:00:00Z","ticket":"T1","type":"KIND"}`.replace("KIND", kind)
  said = tell(edit desk, "12:00", line)
  expect said.contains(`"type":"late"`) and said.contains(`"used_minutes":60`)
  expect desk.standings.values()[0].missed == 0
}

test "a backdated answer restarts the clock when it was given, and can make a ticket late" {
  var desk = desk_with_ticket()
  _ = tell(edit desk, "09:30", `{"type":"ask","ticket":"T1"}`)
  said = tell(edit desk, "12:00", `{"at":"2027-01-11T10:00:00Z","type":"answer","ticket":"T1"}`)
  expect said.contains(`"used_minutes":30`) and said.contains(`"type":"late"`)
  expect desk.used(desk.ticket("T1"), desk.now) == 150
}

test "a backdated ticket can be late on arrival, and belongs to its own month" {
  var desk = Desk.new(example_config())
  line =
    `{"at":"2026-12-31T16:00:00Z","type":"open","ticket":"T","client":"thames","skill":"billing"}`
  said = tell(edit desk, "09:00", line)
  expect said.contains(`"month":"2026-12"`) and said.contains(`"type":"late"`)
}

test "a sender's clock may be a minute fast" {
  var desk = desk_with_ticket()
  said = tell(edit desk, "09:30", `{"at":"2027-01-11T09:31:00Z","type":"finish","ticket":"T1"}`)
  expect said.contains(`"used_minutes":30`)
}

test "an event that doesn't fit is refused, and changes nothing" {
  (line, reason) = each(
    (
      `{"type":"open","ticket":"T1","client":"rhein","skill":"billing"}`,
      "T1 has been opened before",
    ),
    (`{"type":"open","ticket":"T2","client":"x","skill":"billing"}`, "there's no client x"),
    (`{"type":"open","ticket":"T2","client":"rhein","skill":"x"}`, "there's no skill x"),
    (
      `{"type":"open","ticket":"T2","client":"thames","severity":"urgent","skill":"billing"}`,
      "thames has no severity urgent",
    ),
    (`{"type":"accept","ticket":"T1","staff":"asha"}`, "T1 isn't on offer to asha"),
    (`{"type":"answer","ticket":"T1"}`, "no such question about T1 is outstanding"),
    (`{"type":"finish","ticket":"T2"}`, "there's no ticket T2"),
    (`{"type":"away","staff":"x"}`, "there's nobody called x"),
    (`{"type":"back","staff":"x"}`, "there's nobody called x"),
    (
      `{"at":"2027-01-11T09:02:00Z","type":"finish","ticket":"T1"}`,
      "2027-01-11T09:02:00Z is in the future",
    ),
    (
      `{"at":"2027-01-11T08:59:00Z","type":"finish","ticket":"T1"}`,
      "that's before T1's opening, or its last question or answer",
    ),
  )

  var desk = desk_with_ticket()
  expect tell(edit desk, "09:00", line) fails Refusal { reason }
  expect desk.take_entries().is_empty() and desk.tickets.keys() == ["T1"]
  expect desk.standings == desk_with_ticket().standings
}

test "an event that's sent twice is refused the second time" {
  (line, reason) = each(
    (`{"type":"finish","ticket":"T1"}`, "T1 is already finished"),
    (`{"type":"ask","ticket":"T1"}`, "that question about T1 is already outstanding"),
  )

  var desk = desk_with_ticket()
  _ = tell(edit desk, "09:10", line)
  expect tell(edit desk, "09:20", line) fails Refusal { reason }
  expect tell(
    edit desk,
    "09:20",
    `{"type":"open","ticket":"T1","client":"thames","skill":"billing"}`,
  ) fails Refusal { reason: "T1 has been opened before" }
}

fn regrade(severity: Str, at: Str) -> Text {
  fields = "\"severity\":\"{severity}\",\"at\":\"2027-01-11T{at}:00Z\""
  "\{\"type\":\"regrade\",\"ticket\":\"R1\",{fields}}"
}

// R1 has two hours from 09:00, and one if it's urgent.
fn desk_with_rhein() -> Desk {
  var desk = Desk.new(example_config())
  _ = tell(edit desk, "09:00", `{"type":"open","ticket":"R1","client":"rhein","skill":"billing"}`)
  desk
}

test "a backdated regrade can make a ticket late, at its new severity" {
  var desk = desk_with_rhein()
  said = tell(edit desk, "10:30", regrade("urgent", at: "09:10")).lines().map(line => "{line}")
  expect said[0].ends_with(`"used_minutes":10,"promised_minutes":70}`)
  expect said[1..] == [
    `{"type":"late","at":"2027-01-11T10:30:00Z","ticket":"R1","client":"rhein",`
      + `"severity":"urgent","misses_left":-1}`,
  ]
  expect desk.ticket("R1").clock.queue_time() == utc("2027-01-11 10:10")
}

test "a ticket that's late either way takes its miss along, and isn't called late again" {
  var desk = desk_with_rhein()
  said = tell(edit desk, "12:00", regrade("urgent", at: "09:10"))
  expect said.count(`"type":"late"`) == 1 and said.ends_with(`"promised_minutes":70}` + "\n")
  expect desk.standings.values().map(one => (one.opened, one.missed)) == [(0, 0), (1, 1)]
}

test "a regrade can't go before a question, even of a ticket that was late by the question" {
  var desk = desk_with_rhein()
  _ = tell(edit desk, each("10:00", "12:00"), `{"type":"ask","ticket":"R1"}`)
  expect tell(edit desk, "12:30", regrade("urgent", at: "09:59")) fails Refusal {
    reason: "that's before R1's opening, or its last question or answer",
  }
}

test "nothing can be backdated to before a regrade of a paused ticket" {
  var desk = desk_with_rhein()
  _ = tell(edit desk, "09:10", `{"type":"ask","ticket":"R1"}`)
  _ = tell(edit desk, "09:30", regrade("urgent", at: "09:30"))
  other = `{"at":"2027-01-11T09:29:00Z","ticket":"R1","type":"KIND"}`
  line = each(
    other.replace("KIND", "answer"),
    other.replace("KIND", "finish"),
    regrade("standard", at: "09:29"),
  )

  expect tell(edit desk, "09:40", line) fails Refusal { reason: "that's before R1's last regrade" }
}

test "a regrade leaves the holder, the estimate and the work done" {
  var desk = desk_with_rhein()
  dispatch.assign(edit desk)
  _ = tell(edit desk, "09:05", `{"type":"accept","ticket":"R1","staff":"asha"}`)
  _ = tell(edit desk, "09:30", regrade("urgent", at: each("09:02", "09:30")))
  expect desk.in_hand.get("asha") == "R1" and desk.ticket("R1").effort_left(desk.now) == 35
}
