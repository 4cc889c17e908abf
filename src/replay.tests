// Plays random days against an auditor, who knows only the rules, the events and what's announced.
// It counts every minute by hand, and calls none of the code that it judges.
import random
import ./config
import ./entries { Entry, Offered }
import ./event_lines as event
import ./helpers { utc }

const center = `
  {"accept_minutes":5,"late_share":40,"skills":{"x":30,"y":30},
  "clients":{
    "a":{"share":100,"within_hours":1,"calendar":{"zone":"Europe/Berlin",
      "hours":["mon-fri 11:00-14:00","sun 00:00-02:30","sun 03:00-05:00","sun 22:00-04:00"]},
      "severities":{"low":{"share":40,"within_hours":1.5},"top":{"share":75,"within_hours":0.25}}},
    "b":{"share":50,"within_hours":1,"calendar":{"zone":"UTC",
      "hours":["mon-fri 10:00-13:00","sat-sun 21:00-03:00"]},
      "severities":{"low":{"share":0,"within_hours":1},"top":{"share":100,"within_hours":1}}},
    "c":{"share":80,"within_hours":2,"calendar":{"zone":"UTC",
      "hours":["mon-sun 00:00-24:00"],"holidays":["2027-11-01"]},
      "severities":{"low":{"share":50,"within_hours":3},"top":{"share":100,"within_hours":0.5}}}},
  "shifts":{
    "day":{"zone":"Asia/Kolkata","hours":["mon-fri 09:30-17:30","sun-mon 01:30-07:00"]},
    "eve":{"zone":"Asia/Kolkata","hours":["mon-fri 17:00-20:00","sun-mon 06:30-09:00"],
      "holidays":["2027-11-01"]}},
  "staff":{
    "p":{"shift":"day","skills":["x"]},"q":{"shift":"day","skills":["x","y"]},
    "r":{"shift":"day","skills":["x","y"]},"s":{"shift":"eve","skills":["x","y"]},
    "t":{"shift":"eve","skills":["x"]}}}
  `

// Each day is six hours from its start, in UTC.
table Day       | start: Str {
  ordinary      | "2027-01-11 09:00"
  clocks_change | "2027-10-30 22:00"  // Berlin has 02:00 to 03:00 twice.
  month_ends    | "2027-10-31 20:30"  // An hour earlier in Berlin, and then comes a holiday.
}

const november = utc("2027-11-01 00:00")
const summer_time = (utc("2027-03-28 01:00"), utc("2027-10-31 01:00"))

// Whether a local time is in hours that begin on one of these days. Monday is 1.
fn is_during(local: Int, days: Str, from: Int, to: Int) -> Bool {
  (day, minute) = ((local - from) / 1440, (local - from) % 1440)
  minute < to - from and days.has(u8('1' + (day + 3) % 7))
}

fn is_holiday(local: Int) -> Bool { november <= local < november + 1440 }

type Client = a | b | c
type Severity = standard | low | top

// The minutes, and the share.
table terms(client: Client, severity: Severity) -> (Int, Int) {
  :a | :standard => (60, 100)
  :a | :low      => (90, 40)
  :a | :top      => (15, 75)
  :b | :standard => (60, 50)
  :b | :low      => (60, 0)
  :b | :top      => (60, 100)
  :c | :standard => (120, 80)
  :c | :low      => (180, 50)
  :c | :top      => (30, 100)
}

fn severity_named(name: Str) -> Severity { Severity.from_name(name) else panic("a severity") }

fn Client.local(self, time: Int) -> Int {
  if self is not :a { return time }

  time + if summer_time.0 <= time < summer_time.1 { 120 } else { 60 }
}

fn Client.is_open(self, time: Int) -> Bool {
  local = @local(time)
  match self {
    :a => is_during(local, "12345", 660, 840)
      or is_during(local, "7", 0, 150)
      or is_during(local, "7", 180, 300)
      or is_during(local, "7", 1320, 1680)
    :b => is_during(local, "12345", 600, 780) or is_during(local, "67", 1260, 1620)
    :c => not is_holiday(local)
  }
}

fn Client.month(self, time: Int) -> Str {
  if time < summer_time.0 { return "2027-01" }

  if @local(time) < november { "2027-10" } else { "2027-11" }
}

table Staff | is_on_days: Bool | skills: Str {
  p         | true             | "x"
  q         | true             | "xy"
  r         | true             | "xy"
  s         | false            | "xy"
  t         | false            | "x"
}

fn Staff.is_at_work(self, time: Int) -> Bool {
  local = time + 330
  if @is_on_days {
    return is_during(local, "12345", 570, 1050) or is_during(local, "71", 90, 420)
  }

  not is_holiday(local)
    and (is_during(local, "12345", 1020, 1200) or is_during(local, "71", 390, 540))
}

// A question is outstanding from when it's asked until it's answered.
data Question { name: Text, asked: Int, answered: Int? = none }

data Case {
  client: Client,
  skill: Text,
  month: Text,
  opened: Int,
  severities: List<(Int, Severity)>,  // Each that it has had, and from when.
  promised: Int,
  questions: List<Question> = [],
  last_event: Int,
  used: Int = 0,
  due: Int = 0,  // Its last minute on time, or when it was answered if it was late by then.
  effort: Int = 30,
  worked: Int = 0,
  is_paused: Bool = false,
  is_finished: Bool = false,
  is_called_late: Bool = false,
  is_deferred: Bool = false,
  holder: Staff? = none,
  offered_at: Int? = none,  // It's none once it's accepted.
  last_worker: Staff? = none,
  lapses: List<Staff> = [],
  wait_left: Int = 0,  // The minutes for which it's still kept from unresponsive people.
}

fn Case.severity(self) -> Severity { @severities[@severities.size - 1].1 }
fn Case.is_late(self) -> Bool { @used > @promised }
fn Case.is_waiting(self) -> Bool { not @is_finished and not @is_paused and @holder is none }

fn Case.effort_left(self) -> Int {
  if @worked < @effort { @effort - @worked } else { (@effort + 3) / 4 }
}

fn Case.shares_allowance(self, other: Case) -> Bool {
  @client == other.client and @severity() == other.severity() and @month == other.month
}

fn Case.counts(self, minute: Int) -> Bool {
  @client.is_open(minute)
    and not @questions.any(
      question => question.asked <= minute < (question.answered else minute + 1)
    )
}

fn Case.reading(self, time: Int) -> Int {
  var total = 0
  for minute in @opened..time { total += Int(@counts(minute)) }
  total
}

fn Case.spent(self, severity: Severity, time: Int) -> Int {
  var total = 0
  for minute in @opened..time {
    had = @severities.last_where(((from, _)) => from <= minute) else panic("it had one")
    total += Int(had.1 == severity and @counts(minute))
  }

  total
}

fn Case.regrade(edit self, severity: Severity, at: Int) {
  (hours, _) = terms(@client, severity)
  if hours >= @promised {
    @promised = hours
  } else {
    // Takes minutes from what's left of the promise, until they fit in what's left of the hours.
    (used, spent) = (@reading(at), @spent(severity, at))
    while @promised > used and spent + (@promised - used) > hours { @promised -= 1 }
  }

  @severities.push((at, severity))
}

// Rule 10.
fn Case.check_hours(self, time: Int) {
  for severity in Severity.all {
    expect @is_late() or @spent(severity, time) <= terms(@client, severity).0
  }
}

// Counts the whole life of the ticket again, since an event may have been backdated.
fn Case.recount(edit self, event: Int, now: Int) {
  (@last_event, @used, @due) = (event, @reading(now), event)
  @is_paused = @questions.any(question => question.answered is none)
  var used = @reading(event)
  while not @is_paused {
    used += Int(@counts(@due))
    if used > @promised { return }
    @due += 1
  }
}

data Auditor {
  time: Int,
  may_backdate: Bool,
  has_severities: Bool,
  has_reskills: Bool,
  cases: Map<Text, Case> = Map(),
  away: Set<Staff> = Set(),
  unresponsive: Set<Staff> = Set(),
  last_offered: Map<Staff, Int> = Map(),
  sent_at: Map<Text, Int> = Map(),      // The time that each ticket's latest event gave.
  sent_effort: Map<Text, Int> = Map(),  // The estimate that its latest reskill should give.
}

fn Auditor.tick(edit self) {
  for id in @cases.keys() {
    edit one = @cases[id]
    if one.wait_left > 0 { one.wait_left -= 1 }
    if one.is_paused or one.is_finished { continue }
    one.used += Int(one.client.is_open(@time))
    one.worked += Int(one.holder is not none and one.offered_at is none)
  }

  @time += 1
}

fn Auditor.team(self, skill: Str) -> List<Staff> {
  Staff.all.filter(staff => {
    staff.skills.contains(skill) and staff.is_at_work(@time) and not @away.has(staff)
  })
}

fn Auditor.may_take(self, staff: Staff, one: Case) -> Bool {
  lapses = one.lapses.count(who => who == staff)
  one.is_waiting()
    and @team(one.skill).has(staff)
    and not @cases.any((_, held) => held.holder == staff)
    and (one.wait_left == 0
      or not @unresponsive.has(staff)
      or @team(one.skill).all(other => lapses <= one.lapses.count(who => who == other)))
}

fn Auditor.can_start(self, one: Case) -> Bool { Staff.all.any(staff => @may_take(staff, one)) }

// `check_at_rest` sees to it that just the late tickets are called late.
fn Auditor.misses_left(self, of: Case) -> Int {
  opened = @cases.count((_, one) => one.shares_allowance(of))
  var left = -@cases.count((_, one) => one.shares_allowance(of) and one.is_called_late)
  for late in 1..=opened {
    if (opened - late) * 100 >= opened * terms(of.client, of.severity()).1 { left += 1 }
  }

  left
}

fn Auditor.on_late_tickets(self, of: Case) -> Int {
  team = @team(of.skill)
  @cases.count((_, held) => {
    who = held.holder else return false
    if held.skill != of.skill and held.due > of.due { return false }
    held.is_late() and team.has(who) and not @unresponsive.has(who)
  })
}

fn Auditor.is_owed(self, one: Case) -> Bool {
  one.is_late() and @can_start(one) and @on_late_tickets(one) * 100 < @team(one.skill).size * 40
}

// The least goes first.
fn Auditor.preference(self, staff: Staff, one: Case) -> (Int, Bool, Int, Int) {
  lapses = one.lapses.count(who => who == staff)
  (lapses, one.last_worker != staff, staff.skills.size, @last_offered.get(staff) else 0)
}

fn Auditor.check_offer(self, offered: Offered, staff: Staff) {
  chosen = @cases[offered.ticket]
  expect @may_take(staff, chosen)
  expect offered.used_minutes == chosen.used and offered.misses_left == @misses_left(chosen)
  expect offered.due?.minute == if chosen.is_late() { none } else { chosen.due }

  expect offered.from == if chosen.last_worker == staff { none } else { chosen.last_worker?.name }
  for other in Staff.all {
    if not @may_take(other, chosen) or @preference(staff, chosen) <= @preference(other, chosen) {
      continue
    }

    // Only the plan passes over the preferred person, to keep them for another ticket.
    expect @cases.any((id, one) => {
      will_be_handed_over =
        one.holder is some(holder) and not holder.is_at_work(@time + one.effort_left() - 1)
      id != offered.ticket
        and (one.is_waiting() or will_be_handed_over)
        and other.skills.contains(one.skill)
    })
  }

  is_owed = @is_owed(chosen)
  if offered.reason.starts_with("late tickets keep") {
    counts = "had {@on_late_tickets(chosen)} of {@team(chosen.skill).size}"
    expect is_owed and offered.reason.ends_with(counts)
  }

  for _, other in @cases {
    if not @can_start(other) { continue }
    expect is_owed or not @is_owed(other)

    // Beyond their share, late tickets wait for the others. Among themselves, they take turns.
    if chosen.is_late() {
      expect is_owed or other.is_late()
      expect chosen.due <= other.due or (is_owed and not @is_owed(other))
    }

    is_equal = other.skill == chosen.skill
      and other.is_late() == chosen.is_late()
      and (other.due, other.effort_left()) == (chosen.due, chosen.effort_left())
    if is_equal and offered.misses_left > 0 { expect @misses_left(other) > 0 }
  }
}

fn named(name: Str) -> Staff { Staff.from_name(name) else panic("one of the staff") }

fn other_skill(skill: Str) -> Text {
  if skill == "x" { "y" } else { "x" }
}

fn Auditor.hear(edit self, entry: Entry) {
  match entry.fact.value {
    :opened(opened) => {
      client = Client.from_name(opened.client) else panic("a client")
      at = @sent_at[opened.ticket]
      month = client.month(at)
      expect "{opened.month}" == month
      severity = severity_named(opened.severity else "standard")
      (promised, _) = terms(client, severity)
      expect opened.promised_minutes == promised
      @cases[opened.ticket] = Case {
        client,
        skill: opened.skill,
        month,
        opened: at,
        severities: [(at, severity)],
        promised,
        last_event: at,
      }

      @cases[opened.ticket].recount(at, @time)
    }
    :offered(offered) => {
      @check_offer(offered, named(offered.staff))
      @last_offered[named(offered.staff)] = @time
      edit one = @cases[offered.ticket]
      (one.holder, one.offered_at, one.is_deferred) = (named(offered.staff), @time, false)
    }
    :accepted(accepted) => {
      @unresponsive.swap_remove(named(accepted.staff))
      edit one = @cases[accepted.ticket]
      expect one.holder == named(accepted.staff)
      (one.offered_at, one.lapses, one.last_worker) = (none, [], one.holder)
    }
    :taken_back(release) | :handover(release) => {
      staff = named(release.staff)
      is_on_duty = @team(@cases[release.ticket].skill).has(staff)
      edit one = @cases[release.ticket]
      expect one.holder == staff and (not is_on_duty or one.offered_at == @time - 5)
      expect (release.cause is :not_qualified) == (not staff.skills.contains(one.skill))
      one.holder = none
      if is_on_duty {
        one.lapses.push(staff)
        one.wait_left = 5 * one.lapses.size
        @unresponsive.add(staff)
      }
    }
    :asked(asked) => {
      at = @sent_at[asked.ticket]
      edit one = @cases[asked.ticket]
      expect asked.used_minutes == one.reading(at) and asked.freed == one.holder?.name
      one.questions.push(Question { name: asked.question else "", asked: at })
      one.recount(at, @time)
      (one.holder, one.is_deferred) = (none, false)
    }
    :answered(answered) => {
      at = @sent_at[answered.ticket]
      edit one = @cases[answered.ticket]
      expect answered.used_minutes == one.reading(at)
      for edit question in one.questions {
        if question.name == (answered.question else "") {
          question.answered = question.answered else at
        }
      }

      one.recount(at, @time)
    }
    :regraded(regraded) => {
      at = @sent_at[regraded.ticket]
      edit one = @cases[regraded.ticket]
      expect regraded.was == one.severity().name and regraded.used_minutes == one.reading(at)
      one.regrade(severity_named(regraded.severity), at)
      expect regraded.promised_minutes == one.promised and one.reading(at) <= one.promised
      one.recount(at, @time)
      one.is_deferred = false
    }
    :reskilled(reskilled) => {
      effort = @sent_effort[reskilled.ticket]
      edit one = @cases[reskilled.ticket]
      skill = other_skill(one.skill)
      expect (reskilled.was, reskilled.skill, reskilled.effort_minutes)
        == (one.skill, skill, effort)
      (one.skill, one.effort, one.is_deferred) = (skill, effort, false)
    }
    :finished(finished) => {
      edit one = @cases[finished.ticket]
      one.used = one.reading(@sent_at[finished.ticket])
      expect finished.used_minutes == one.used and finished.is_late == one.is_late()
      one.check_hours(@sent_at[finished.ticket])
      expect finished.freed == one.holder?.name
      (one.is_finished, one.is_called_late, one.holder) = (true, finished.is_late, none)
      expect finished.misses_left == @misses_left(@cases[finished.ticket])
    }
    :late(verdict) | :on_time(verdict) => {
      edit one = @cases[verdict.ticket]
      expect one.is_late() == (entry.fact.value is :late(_)) and one.is_called_late != one.is_late()
      expect verdict.severity
        == if one.severity() is :standard { none } else { one.severity().name }
      one.is_called_late = one.is_late()
      expect verdict.misses_left == @misses_left(@cases[verdict.ticket])
    }
    :away(presence) => { @away.add(named(presence.staff)) }
    :back(presence) => {
      @away.swap_remove(named(presence.staff))
      @unresponsive.swap_remove(named(presence.staff))
    }
    :deferred(deferred) => {
      edit one = @cases[deferred.ticket]
      expect one.is_waiting() and not one.is_late() and not one.is_deferred
      one.is_deferred = true
    }
    :refused(_) => panic("no event here is wrong")
  }
}

fn Auditor.check_standings(self, desk: Desk) {
  expect desk.standings.values().sum(standing => standing.opened) == @cases.size
  for period, standing in desk.standings {
    cases = @cases.values().filter(one => {
      one.client.name == period.client
        and one.severity().name == period.severity
        and one.month == "{period.month}"
    })

    expect standing.opened == cases.size and standing.missed == cases.count(one => one.is_late())
    expect standing.met == cases.count(one => one.is_finished and not one.is_late())
  }
}

fn Auditor.check_work_left(self, desk: Desk) {
  for id, ticket in desk.tickets { expect ticket.effort_left(@time) == @cases[id].effort_left() }
}

fn Auditor.check_at_rest(self) {
  for _, one in @cases {
    expect one.is_called_late == one.is_late() and not @can_start(one)
    staff = one.holder else continue
    expect @team(one.skill).has(staff) and @time < (one.offered_at else @time) + 5
  }
}

// A line of input, and when it's sent.
data Sent { line: Text, time: Int, is_backdated: Bool }

fn Auditor.send(self, line: Str, at: Int) -> Sent {
  Sent { line, time: @time, is_backdated: at < @time }
}

// The time for an event of a ticket's clock. A third of these may be backdated, by up to 90 minutes
// but not past the ticket's last one.
fn Auditor.clock_time(edit self, edit rng: random.Rng, id: Str) -> Int {
  earliest = @cases.get(id)?.last_event else 0
  delay = if @may_backdate and rng.below(3) == 0 { rng.below(90) } else { 0 }
  @sent_at[id] = max(@time - delay, earliest)
  @sent_at[id]
}

// Half of these have their own estimate. Any time that they give makes no difference.
fn Auditor.reskill(edit self, edit rng: random.Rng, id: Str) -> Sent {
  effort: Int? = if rng.below(2) == 0 { 1 + rng.below(60) } else { none }
  @sent_effort[id] = effort else 30
  at = @time - if @may_backdate { rng.below(90) } else { 0 }
  @send(event.reskill(id, other_skill(@cases[id].skill), effort, at), at)
}

// What happens in one minute. `pace` is how many tickets arrive in an hour or so.
fn Auditor.happenings(edit self, edit rng: random.Rng, pace: Int) -> List<Sent> {
  var sent = List<Sent>()
  for id in @cases.keys() {
    one = @cases[id]
    if one.is_finished { continue }
    (count, roll) = (sent.size, rng.below(400))
    if roll < if one.is_paused { 40 } else { 3 } {
      // A question with no name, or a second one.
      name: Str? = if rng.below(3) == 0 { "2" } else { none }
      is_outstanding =
        one.questions.any(asked => asked.name == (name else "") and asked.answered is none)
      at = @clock_time(edit rng, id)
      line = if is_outstanding { event.answer(id, name, at) } else { event.ask(id, name, at) }
      sent.push(@send(line, at))
    } else if one.holder is some(staff) and one.offered_at is not none {
      if roll < 120 { sent.push(@send(event.accept(id, staff.name, @time), @time)) }
    } else if roll >= if one.holder is none { 399 } else { 386 } {
      at = @clock_time(edit rng, id)
      sent.push(@send(event.finish(id, at), at))
    }

    // A ticket has one event in a minute at most, and isn't regraded if it was late by then.
    if @has_severities and sent.size == count and rng.below(20) == 0 {
      severity = Severity.all[(Int(one.severity()) + 1 + rng.below(2)) % 3]
      at = @clock_time(edit rng, id)
      if one.reading(at) <= one.promised {
        sent.push(@send(event.regrade(id, severity.name, at), at))
      }
    }

    if @has_reskills and sent.size == count and rng.below(20) == 0 {
      sent.push(@reskill(edit rng, id))
    }
  }

  // They come in threes, so that there are ties.
  for index in 0..if rng.below(180) < pace { 3 } else { 0 } {
    (client, skill) = (Client.all[rng.below(3)].name, if rng.below(4) == 0 { "y" } else { "x" })
    severity: Str? = if @has_severities { Severity.all[rng.below(3)].name } else { none }
    id = "T{@cases.size + index}"
    at = @clock_time(edit rng, id)
    sent.push(@send(event.open(id, client, skill, severity, at: at), at))
  }

  staff = Staff.all[rng.below(5)]
  if rng.below(if @away.has(staff) { 4 } else { 60 }) == 0 {
    line = if @away.has(staff) {
      event.back(staff.name, @time)
    } else {
      event.away(staff.name, @time)
    }

    sent.push(@send(line, @time))
  }

  sent
}

fn hear_all(edit auditor: Auditor, edit desk: Desk, edit heard: List<Entry>) {
  for entry in desk.take_entries() {
    auditor.hear(entry)
    heard.push(entry)
  }
}

fn audit(
  day: Day,
  seed: Int,
  pace: Int,
  may_backdate: Bool,
  has_severities: Bool = false,
  has_reskills: Bool = false,
) {
  var rng = random.new(seed)
  var desk = Desk.new(config.parse(center))
  var auditor = Auditor { time: utc(day.start), may_backdate, has_severities, has_reskills }
  var all_sent = List<Sent>(), heard = List<Entry>()
  for now in auditor.time..auditor.time + 360 {
    timers.advance(edit desk, now)
    hear_all(edit auditor, edit desk, edit heard)
    for sent in auditor.happenings(edit rng, pace) {
      feed(edit desk, sent.line, _ => {})
      all_sent.push(sent)
    }

    dispatch.assign(edit desk)
    hear_all(edit auditor, edit desk, edit heard)
    auditor.check_at_rest()
    auditor.check_work_left(desk)
    if now % 60 == 29 { auditor.check_standings(desk) }
    auditor.tick()
  }

  // Jumping from one timer to the next gives just what looking every minute did.
  var jumping = Desk.new(config.parse(center))
  for sent in all_sent {
    if sent.is_backdated {
      run_until(edit jumping, sent.time, _ => {})
    }

    feed(edit jumping, sent.line, _ => {})
  }

  run_until(edit jumping, desk.now, _ => {})
  dispatch.assign(edit jumping)
  expect jumping.take_entries() == heard

  var restored = Desk.new(config.parse(center))
  for entry in heard { restored.restore(entry) }
  expect restored.tickets == desk.tickets and restored.standings == desk.standings
  expect restored.in_hand == desk.in_hand
    and restored.away == desk.away
    and restored.unresponsive == desk.unresponsive
    and restored.last_offered == desk.last_offered
}

test "every rule holds through a day of quiet, work or overload" {
  set_time_limit(120s)
  audit(:ordinary, each(0..12), each(3, 8, 16), each(false, true))
}

test "every rule holds through the night when a client's clocks go back" {
  set_time_limit(120s)
  audit(:clocks_change, each(0..12), each(3, 8, 16), each(false, true))
}

test "every rule holds through the end of a month, and into a holiday" {
  set_time_limit(120s)
  audit(:month_ends, each(0..12), each(3, 8, 16), each(false, true))
}

test "every rule holds when tickets have severities, and are regraded again and again" {
  set_time_limit(120s)
  audit(each(Day.all), each(0..4), each(3, 8, 16), each(false, true), has_severities: true)
}

test "every rule holds when tickets are reskilled again and again, whoever has them" {
  set_time_limit(120s)
  audit(
    each(Day.all),
    each(0..3),
    each(3, 8, 16),
    each(false, true),
    has_severities: each(false, true),
    has_reskills: true,
  )
}

// Any kind of event about a few tickets, so that many are wrong, and many share a minute.
fn any_line(edit rng: random.Rng, at: Int, oldest: Int) -> Text {
  (ticket, staff) = ("T{oldest + rng.below(4)}", ["p", "q", "r", "s", "nobody"][rng.below(5)])
  match rng.below(12) {
    0..=1 => {
      (client, skill) = (Client.all[rng.below(3)].name, ["x", "x", "y", "z"][rng.below(4)])
      event.open(ticket, client, skill, at: at)
    }
    2..=4 => event.accept(ticket, staff, at)
    5 => event.ask(ticket, at: at)
    6 => event.answer(ticket, at: at)
    7 => event.regrade(ticket, ["standard", "low", "top", "unknown"][rng.below(4)], at)
    8 => event.finish(ticket, at)
    9 => event.away(staff, at)
    10 => event.back(staff, at)
    else => event.reskill(ticket, ["x", "y", "z"][rng.below(3)], at: at)
  }
}

test "a replay is the same without its refused lines" {
  var rng = random.new(each(0..100)), now = utc("2027-01-11 10:00")
  var whole = Desk.new(config.parse(center)), cleaned = Desk.new(config.parse(center))
  for step in 0..200 {
    if rng.below(8) == 0 { now += rng.below(12) }
    line = any_line(edit rng, now, step / 8)
    feed(edit whole, line, _ => {}) catch _ { continue }
    feed(edit cleaned, line, _ => {})
  }

  // Only the time of the last refused lines is missing.
  run_until(edit cleaned, now, _ => {})
  dispatch.assign(edit whole)
  dispatch.assign(edit cleaned)
  expect whole.take_entries() == cleaned.take_entries()
}

test "an accept works just when the end of that minute would have brought its offer" {
  var rng = random.new(each(0..100)), now = utc("2027-01-11 10:00")
  var desk = Desk.new(config.parse(center))
  for step in 0..200 {
    if rng.below(8) == 0 { now += rng.below(12) }
    line = any_line(edit rng, now, step / 8)
    run_until(edit desk, now, _ => {})
    _ = desk.take_entries()
    var rested = copy desk, is_taken = true
    feed(edit desk, line, _ => {}) catch _ { is_taken = false }

    :accept(accept) = events.parse(line).event.value else continue
    dispatch.assign(edit rested)
    hold = rested.tickets.get(accept.ticket)?.hold
    expect is_taken
      == (hold is some(offer) and offer.staff == accept.staff and not offer.is_accepted)
  }
}
