import random
import ./centers { Center, Person, example_center, example_desk }
import ./event_lines as event
import ./events
import ./helpers { monday, tell, utc }
import ./replay
import ./timers

// Tells a story about Monday, in lines such as "09:00 open T1 thames billing" and "09:30 wait".
// Returns the worker's decisions, in the example's center unless there's another.
fn decisions(story: [Str], center: Center? = none) -> List<Text> {
  var desk = (center else example_center()).desk_at(monday("00:00"))
  for step in story {
    words = step.words().list()
    at = monday(words[0])
    line = match words[1..] {
      ["open", id, client, skill] => event.open(id, client, skill, at: at)
      ["accept", id, staff] => event.accept(id, staff, at: at)
      ["ask", id] => event.ask(id, at: at)
      ["answer", id] => event.answer(id, at: at)
      ["regrade", id, severity] => event.regrade(id, severity, at: at)
      ["reskill", id, skill] => event.reskill(id, skill, at: at)
      ["finish", id] => event.finish(id, at: at)
      ["away", staff] => event.away(staff, at: at)
      ["back", staff] => event.back(staff, at: at)
      ["wait"] => {
        replay.run_until(edit desk, at, _ => {})
        continue
      }
      else => panic("a step of a story")
    }

    replay.feed(edit desk, line, _ => {})
  }

  assign(edit desk)
  desk.take_entries().filter_map(entry => {
    what = match entry.fact.value {
      :offered(offered) => {
        from = if offered.from is some(name) { " from {name}" } else { "" }
        "{offered.ticket} to {offered.staff}{from} at {offered.used_minutes}"
      }
      :taken_back(release) => "{release.ticket} taken back, {release.cause}"
      :handover(release) => "{release.ticket} handed over, {release.cause}"
      :deferred(deferred) => "{deferred.ticket} deferred"
      :late(verdict) => "{verdict.ticket} late"
      else => return none
    }

    "{"{entry.at}"[11..16]} {what}"
  })
}

// Bala does billing beside Asha.
fn two_on_billing() -> Center {
  var center = example_center()
  center.staff["bala"].skills = ["billing", "network"]
  center
}

test "a ticket goes to someone qualified, and to a specialist first" {
  story = ["09:00 open A thames network", "09:00 open B thames billing"]
  expect decisions(story) == ["09:00 A to bala at 0", "09:00 B to asha at 0"]
  expect decisions(story[1..], two_on_billing()) == ["09:00 B to asha at 0"]
}

test "an offer that isn't accepted goes round the team, and the clock runs on" {
  expect decisions(["09:00 open A thames billing", "09:20 wait"], two_on_billing()) == [
    "09:00 A to asha at 0",
    "09:10 A taken back, not_accepted",
    "09:10 A to bala at 10",
    "09:20 A taken back, not_accepted",
    "09:20 A to asha at 20",
  ]
}

test "an offer can't be accepted once it has gone to someone else" {
  expect decisions(
    ["09:00 open A thames billing", "09:10 accept A asha"],
    two_on_billing(),
  ) fails events.Refusal { reason: "A isn't on offer to asha" }
}

test "work is handed to the next shift" {
  expect decisions(["12:00 open A thames billing", "12:01 accept A asha", "12:30 wait"]) == [
    "12:00 A to asha at 0",
    "12:30 A handed over, shift_ended",
    "12:30 A to chitra from asha at 30",
  ]
}

test "work is handed over when someone is called away" {
  story = [
    "09:00 open A thames billing",
    "09:00 accept A asha",
    "09:20 away asha",
    "09:25 back asha",
  ]
  expect decisions(story)
    == ["09:00 A to asha at 0", "09:20 A handed over, away", "09:25 A to asha at 25"]
}

test "a question frees its asker, who gets the ticket again if they're still free" {
  story = [
    "09:00 open A thames billing",
    "09:00 open B thames billing",
    "09:00 accept B bala",
    "09:05 finish A",
    "09:10 ask B",
    "11:30 answer B",
  ]

  expect decisions(story, two_on_billing()).last() == "11:30 B to bala at 10"
}

test "under overload, the contract with a miss to spare gives way" {
  story = [
    "08:00 open X rhein network",
    "08:00 finish X",
    "09:00 open A rhein billing",
    "09:00 open B rhein billing",
    "09:00 open C thames billing",
    "09:00 accept C asha",
    "10:00 finish C",
  ]

  expect decisions(story) == ["09:00 C to asha at 0", "09:00 B deferred", "10:00 A to asha at 60"]
}

test "a late ticket takes its share of the staff and no more" {
  story = [
    "06:00 away asha",
    "06:00 away bala",
    "07:00 open A rhein billing",
    "07:00 open B rhein billing",
    "09:30 open C thames billing",
    "09:30 back asha",
    "09:30 back bala",
  ]

  expect decisions(story, two_on_billing())
    == ["09:01 A late", "09:01 B late", "09:30 A to asha at 150", "09:30 C to bala at 0"]
}

test "between equal late tickets, the contract with no misses left goes first" {
  // Rhein may miss two of its five tickets, so it has one left after A.
  var story: List<Str> = ["09:00 away asha"]
  story.extend(["09:00 open W rhein network", "09:00 open X rhein network"])
  story.extend(["09:00 open Y rhein network", "09:00 open Z rhein network"])
  story.extend(["09:00 finish W", "09:00 finish X", "09:00 finish Y", "09:00 finish Z"])
  story.extend(["09:00 open A rhein billing", "09:00 open B thames billing", "11:30 back asha"])
  expect decisions(story) == ["11:01 A late", "11:01 B late", "11:30 B to asha at 150"]
}

test "a ticket that was paused while late goes by when it was answered" {
  // A is late from 09:01, and B from 10:01.
  (answer, first) =
    each(("09:50 answer A", "A to asha at 200"), ("10:10 answer A", "B to asha at 150"))
  story = [
    "06:00 away asha",
    "07:00 open A rhein billing",
    "08:00 open B rhein billing",
    "09:40 ask A",
    answer,
    "10:30 back asha",
  ]

  expect decisions(story).last() == "10:30 {first}"
}

test "a ticket that's deferred is announced again in the wait after an answer" {
  story = [
    "09:00 open A thames billing",
    "09:00 open B thames billing",
    "09:00 open C thames billing",
    "09:00 accept A asha",
    "09:01 open D thames network",
    "09:01 finish D",
    "09:02 ask C",
    "09:03 answer C",
    "09:04 open E thames network",
  ]

  expect decisions(story).filter(line => line.ends_with("deferred"))
    == ["09:00 C deferred", "09:04 C deferred"]
}

test "tickets that are alike go in order of arrival, whatever was finished between them" {
  story = [
    "09:00 open X thames network",
    "09:00 open Y thames network",
    "09:00 open A thames billing",
    "09:00 finish X",
    "09:00 open B thames billing",
    "09:00 finish Y",
    "09:00 open C thames billing",
    "09:00 accept A asha",
    "09:00 finish A",
  ]

  expect decisions(story) == ["09:00 A to asha at 0", "09:00 C deferred", "09:00 B to asha at 0"]
}

test "the plan decides a ticket's tier, but can't give it to someone unqualified" {
  var desk = example_desk(monday("09:00"))
  for id in ["A", "B"] { tell(edit desk, event.open(id, "thames", "billing")) }

  crew = Crew.of(desk)
  tickets = Forecast.of(desk, crew).tickets
  forecast = Forecast.draft(tickets, [:out_of_reach, :on_time(0, desk.now + 5)], desk.now)
  expect options(desk, crew, Advice.of(forecast, crew, desk)).candidates.map(one => one.tier)
    == [:expected_miss, :on_track]

  wrong = Forecast.draft(tickets, [:on_time(0, desk.now), :on_time(1, desk.now)], desk.now)
  expect options(desk, crew, Advice.of(wrong, crew, desk)).takers
      .map(index => crew.members[index].name)
    == ["asha", "asha"]
}

test "months of offers that nobody accepts don't bog the worker down" {
  set_time_limit(120s)
  var desk = Center { ..example_center(), accept_minutes: 1 }.desk_at(monday("09:00"))
  replay.feed(edit desk, event.open("A", "thames", "billing", at: monday("09:00")), _ => {})

  replay.run_until(edit desk, utc("2027-08-02 09:00"), (edit later) => { _ = later.take_entries() })
  assign(edit desk)
  expect desk.in_hand.get("asha") == "A"
}

test "someone who isn't at their desk doesn't use up the late share" {
  story = [
    "06:00 away asha",
    "06:00 away bala",
    "07:00 open A rhein billing",
    "07:00 open B rhein billing",
    "09:30 open C thames billing",
    "09:30 back asha",
    "09:30 back bala",
    "09:30 accept C bala",
    "09:45 open D thames billing",
    "09:45 finish C",
  ]

  expect decisions(story, two_on_billing())[4..]
    == ["09:40 A taken back, not_accepted", "09:40 B to asha at 160", "09:45 A to bala at 165"]
}

test "one missed offer doesn't keep a ticket from someone who is at their desk again" {
  story = [
    "06:00 away asha",
    "06:00 away bala",
    "07:00 open A rhein billing",
    "09:30 open B thames network",
    "09:30 back asha",
    "09:30 back bala",
    "09:30 accept B bala",
    "09:45 open C thames billing",
    "09:45 accept C asha",
    "09:50 open D thames billing",
    "09:50 finish C",
  ]

  expect decisions(story, two_on_billing())[3..]
    == ["09:40 A taken back, not_accepted", "09:45 C to asha at 0", "09:50 A to asha at 170"]
}

test "someone who missed an offer gets it again by saying that they're back" {
  story = [
    "09:00 open A thames billing",
    "09:00 open B thames network",
    "09:00 accept B bala",
    "09:15 back asha",
  ]

  expect decisions(story, two_on_billing())[2..]
    == ["09:10 A taken back, not_accepted", "09:15 A to asha at 15"]
}

test "one skill's late tickets can't keep taking another skill's share" {
  // Billing's share is two of its four people. Network's is one of Asha and Bala.
  var center = Center { ..two_on_billing(), late_share: 50 }
  center.staff["asha"].skills = ["billing", "network"]
  for name in ["dev", "esha"] {
    center.staff[name] = Person { shift: "day", skills: ["billing"] }
  }

  var story: List<Str> = ["06:00 away asha", "06:00 away bala", "06:00 away dev", "06:00 away esha"]
  story.extend(["07:00 open A rhein billing", "07:01 open B rhein billing"])
  story.extend(["07:02 open N rhein network"])
  story.extend(["07:03 open C rhein billing", "07:04 open D rhein billing"])
  story.extend(["09:30 back asha", "09:30 back bala"])
  story.extend(["09:31 open E thames billing", "09:31 open F thames billing"])
  story.extend(["09:31 back dev", "09:31 back esha", "09:35 finish A", "09:36 finish B"])
  expect decisions(story, center).last_items(2)
    == ["09:35 C to asha at 152", "09:36 N to bala at 154"]
}

test "time after the shift isn't work done, even if the worker was down when it ended" {
  var desk = example_desk(monday("12:25"))
  for line in [
    event.open("A", "thames", "billing", at: monday("12:25")),
    event.accept("A", "asha", at: monday("12:25")),
  ] {
    replay.feed(edit desk, line, _ => {})
  }

  // Asha went home at 12:30, and is back at 04:30.
  timers.advance(edit desk, utc(each("2027-01-11 13:00", "2027-01-12 04:30")))
  expect desk.ticket("A").effort_left(desk.now) == 55
}

test "the work left is the same, whether the worker was down or running" (start: u8, gap: u8) {
  opened = utc("2027-01-15 04:30") + 3 * Int(start)
  var running = example_desk(opened)
  tell(edit running, event.open("A", "thames", "billing", effort: 9000))
  assign(edit running)
  tell(edit running, event.accept("A", running.in_hand.keys()[0]))

  var stopped = copy running, restored = example_desk(0)
  end = opened + 20 * Int(gap)
  replay.run_until(edit running, end, _ => {})
  timers.advance(edit stopped, end)
  for entry in stopped.take_entries() { restored.restore(entry) }
  left = running.ticket("A").effort_left(end)
  expect stopped.ticket("A").effort_left(end) == left
    and restored.ticket("A").effort_left(end) == left
}

test "stopping between offers changes none of them" {
  var whole = example_desk(monday("09:00"))
  for id in ["A", "B", "C"] {
    tell(edit whole, event.open(id, "thames", each("billing", "network")))
  }

  var stopped = copy whole, stops = 0, advice = Advice.new()
  assign(edit whole)
  while not assign_until(edit stopped, edit advice, () => true) { stops += 1 }
  expect stopped.in_hand == whole.in_hand and stops == whole.in_hand.size
}

test "a round's advice is followed after a stop, unless there was an event or a new minute" {
  var desk = example_desk(monday("09:00")), advice = Advice.new()
  for (id, skill) in [("A", "billing"), ("B", "network")] {
    tell(edit desk, event.open(id, "thames", skill))
  }

  // A new plan would see that B can be on time.
  _ = assign_until(edit desk, edit advice, () => true)
  advice.term = :whole_round
  advice.misses.add("B")
  (has_event, minutes_passed) = each((false, 0), (true, 0), (false, 1))
  if has_event { tell(edit desk, event.back("asha")) }

  timers.advance(edit desk, desk.now + minutes_passed)
  _ = assign_until(edit desk, edit advice, () => true)
  expect desk.take_entries().last()?.fact.value is some(:offered(offered))
    and offered.reason.contains("expected to be late") == (not has_event and minutes_passed == 0)
}

test "a deferral gives the reason for the choice, and not what followed from it" {
  var desk = example_desk(monday("09:00"))
  for (id, skill) in [("A", "billing"), ("B", "billing"), ("C", "network")] {
    tell(edit desk, event.open(id, "thames", skill, effort: 100))
  }

  // By the plan that's made for C, Asha has A, so B is merely out of reach.
  assign(edit desk)
  reason = "not all can be on time, and thames has no misses to spare"
  expect desk.take_entries().last()?.fact.value == :deferred(Deferred { ticket: "B", reason })
}

test "a regraded ticket may be deferred afresh" {
  story = ["09:00 open A rhein billing", "09:00 open B rhein billing", "09:00 open C rhein billing"]
  others = ["09:01 open N thames network", "09:02 finish N", "09:03 open O thames network"]
  expect decisions(story[..] + others).filter(line => line.contains("C ")) == ["09:00 C deferred"]
  expect decisions(story[..] + others + ["09:03 regrade C urgent"])
      .filter(line => line.contains("C "))
    == ["09:00 C deferred", "09:03 C deferred"]
}

test "someone who lacks a ticket's new skill hands it over at once, and is free for another" {
  story = [
    "09:00 open A thames billing",
    "09:01 accept A asha",
    "09:10 open B thames billing",
    "09:20 reskill A network",
  ]

  expect decisions(story)[1..] == [
    "09:20 A handed over, not_qualified",
    "09:20 A to bala from asha at 20",
    "09:20 B to asha at 10",
  ]
}

test "an offer to someone who lacks the new skill is taken back at once, and isn't a missed one" {
  story = ["09:00 open A thames billing", "09:05 reskill A network", "09:06 reskill A billing"]
  expect decisions(story)[1..] == [
    "09:05 A taken back, not_qualified",
    "09:05 A to bala at 5",
    "09:06 A taken back, not_qualified",
    "09:06 A to asha at 6",
  ]

  // Had Asha missed it, Bala would go first.
  expect decisions(story[..2] + ["09:05 reskill A billing"], two_on_billing())[1..]
    == ["09:05 A taken back, not_qualified", "09:05 A to asha at 5"]
}

test "a reskilled ticket may be deferred afresh" {
  story = ["09:00 open A rhein billing", "09:00 open B rhein billing", "09:00 open C rhein billing"]
  there_and_back = ["09:03 reskill C network", "09:03 reskill C billing"]
  expect decisions(story[..] + there_and_back + ["09:03 open N thames network"])
      .filter(line => line.contains("C "))
    == ["09:00 C deferred", "09:03 C deferred"]
}

test "in one round of offers, no ticket gives way to one that's deferred too" {
  var rng = random.new(each(0..10))
  empty = two_on_billing().desk_at(monday("10:00"))
  for _ in 0..300 {
    var desk = copy empty
    for number in 0..4 + rng.below(8) {
      (client, skill) =
        (["thames", "rhein"][rng.below(2)], ["billing", "network"][rng.below(4) / 3])
      (effort, at) = (10 + rng.below(90), desk.now - rng.below(60))
      tell(edit desk, event.open("{number}.", client, skill, effort: effort, at: at))
    }

    assign(edit desk)
    deferrals = desk.take_entries().filter_map(entry => {
      if entry.fact.value is :deferred(deferred) { deferred } else { none }
    })

    for lost in deferrals {
      expect not deferrals.any(other => other.reason.starts_with("gives way to {lost.ticket}"))
    }
  }
}
