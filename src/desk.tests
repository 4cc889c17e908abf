import time
import ./centers { example_desk }
import ./entries { Finished, Offered, Regraded, Verdict }
import ./events { Accept }
import ./helpers { monday }

fn Desk.add_ticket(edit self, id: Str) {
  @decide(:opened(Opened {
    ticket: id,
    as_of: none,
    client: "thames",
    skill: "billing",
    month: time.YearMonth { year: 2027, month: 1 },
    promised_minutes: 120,
    effort_minutes: 60,
  }))
}

fn desk_with_ticket() -> Desk {
  var desk = example_desk(monday("09:00"))
  desk.add_ticket("T1")
  desk
}

fn Desk.give(edit self, staff: Str, id: Str = "T1") {
  offered = Offered {
    ticket: id,
    staff,
    from: none,
    used_minutes: 0,
    due: none,
    misses_left: 0,
    reason: "",
  }

  @record(:offered(offered))
  @record(:accepted(Accept { ticket: id, staff }))
}

fn question(name: Str) -> Question {
  Question { ticket: "T1", as_of: none, question: name, used_minutes: 0, freed: none }
}

test "a handover keeps the clock and the work done" {
  var desk = desk_with_ticket()
  desk.give("asha")
  desk.move_to(monday("09:40"))
  desk.record(:handover(Release { ticket: "T1", staff: "asha", cause: :away }))
  desk.give("chitra")
  expect desk.used(desk.ticket("T1"), desk.now) == 40
  expect desk.ticket("T1").effort_left(desk.now) == 20
  expect desk.ticket("T1").effort_left(desk.now + 20) == 15
}

test "the clock stays paused until the last question is answered" {
  var desk = desk_with_ticket()
  (a, b) = (question("a"), question("b"))
  for fact in [Fact.asked(a), Fact.asked(b), Fact.answered(a), Fact.answered(b)] {
    desk.move_to(desk.now + 10)
    desk.record(fact)
  }

  expect desk.used(desk.ticket("T1"), desk.now + 5) == 15
}

test "a late ticket is one miss, before and after it's finished" {
  var desk = desk_with_ticket()
  desk.record(:late(Verdict { ticket: "T1", client: "thames", misses_left: -1 }))
  expect desk.misses_left(desk.ticket("T1")) == -1

  desk.record(:finished(Finished {
    ticket: "T1",
    as_of: none,
    used_minutes: 121,
    is_late: true,
    misses_left: -1,
    freed: none,
  }))

  expect desk.standings.values() == [Standing { share: 100, opened: 1, missed: 1 }]
}

test "a damaged entry can't put a clock ahead of the desk's time" {
  var desk = desk_with_ticket()
  ahead = Question { ..question("a"), as_of: Stamp { minute: desk.now + 1 } }
  expect desk.record(:asked(ahead)) fails Refusal {
    reason: "2027-01-11T09:01:00Z is in the future",
  }
}

test "a damaged entry can't give a ticket to two people, or two tickets to one" {
  var desk = desk_with_ticket()
  desk.add_ticket("T2")
  desk.give("asha")
  expect desk.give("chitra") fails Refusal { reason: "T1 isn't waiting" }
  expect desk.give("asha", "T2") fails Refusal { reason: "asha already has T1" }
}

test "a damaged entry can't take a ticket from someone who doesn't have it" {
  var desk = desk_with_ticket()
  if each(false, true) { desk.give("chitra") }
  release = Release { ticket: "T1", staff: "asha", cause: :not_accepted }
  expect desk.record(each(Fact.taken_back(release), Fact.handover(release))) fails Refusal {
    reason: "asha doesn't have T1",
  }
}

test "a damaged entry can't regrade a ticket from a severity that it doesn't have" {
  var desk = desk_with_ticket()
  regraded = Regraded {
    ticket: "T1",
    as_of: none,
    was: "urgent",
    severity: "standard",
    used_minutes: 0,
    promised_minutes: 120,
  }

  expect desk.record(:regraded(regraded)) fails Refusal {
    reason: "T1 doesn't have severity urgent",
  }
}

test "a damaged entry can't reskill a ticket from a skill that it doesn't have" {
  var desk = desk_with_ticket()
  reskilled = Reskilled { ticket: "T1", was: "network", skill: "billing", effort_minutes: 60 }
  expect desk.record(:reskilled(reskilled)) fails Refusal {
    reason: "T1 doesn't have skill network",
  }
}
