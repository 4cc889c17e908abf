// Plays random days against an auditor, who knows only the rules, the events and what's announced.
// It counts every minute by hand, and calls none of the code that it judges.
import random
import ./config
import ./entries { Entry, Offered }
import ./helpers { utc }

// January has no clock changes, so the auditor can keep these hours in UTC.
const center = `
  {"accept_minutes":5,"late_share":40,"skills":{"x":30,"y":30},
  "clients":{
    "a":{"share":100,"within_hours":1,"calendar":{"zone":"Europe/Berlin","hours":["mon-fri 11:00-14:00"]}},
    "b":{"share":50,"within_hours":1,"calendar":{"zone":"UTC","hours":["mon-fri 10:00-13:00"]}},
    "c":{"share":80,"within_hours":2,"calendar":{"zone":"UTC","hours":["mon-fri 00:00-24:00"]}}},
  "shifts":{
    "day":{"zone":"Asia/Kolkata","hours":["mon-fri 09:30-17:30"]},
    "eve":{"zone":"Asia/Kolkata","hours":["mon-fri 17:00-20:00"]}},
  "staff":{
    "p":{"shift":"day","skills":["x"]},"q":{"shift":"day","skills":["x","y"]},
    "r":{"shift":"day","skills":["x","y"]},"s":{"shift":"eve","skills":["x","y"]},
    "t":{"shift":"eve","skills":["x"]}}}
  `

table Client | opens: Int | closes: Int | promised: Int | share: Int {
  a          | 600        | 780         | 60            | 100
  b          | 600        | 780         | 60            | 50
  c          | 0          | 1440        | 120           | 80
}

table Staff | starts: Int | ends: Int | skills: Str {
  p         | 240         | 720       | "x"
  q         | 240         | 720       | "xy"
  r         | 240         | 720       | "xy"
  s         | 690         | 870       | "xy"
  t         | 690         | 870       | "x"
}

data Case {
  client: Client,
  skill: Text,
  used: Int = 0,
  is_paused: Bool = false,
  is_finished: Bool = false,
  holder: Staff? = none,
  offered_at: Int? = none,  // It's none once it's accepted.
  lapses: List<Staff> = [],
  is_untouched: Bool = true,  // Nobody has worked on it, so it has its whole estimate left.
}

fn Case.is_late(self) -> Bool { @used > @client.promised }
fn Case.is_waiting(self) -> Bool { not @is_finished and not @is_paused and @holder is none }

// The time is in minutes since midnight.
data Auditor { time: Int, cases: Map<Text, Case> = Map(), away: Set<Staff> = Set() }

fn Auditor.tick(edit self) {
  for id in @cases.keys() {
    edit one = @cases[id]
    is_open = one.client.opens <= @time < one.client.closes
    if is_open and not one.is_paused and not one.is_finished { one.used += 1 }
  }

  @time += 1
}

fn Auditor.team(self, skill: Str) -> List<Staff> {
  Staff.all.filter(staff => {
    staff.skills.contains(skill) and staff.starts <= @time < staff.ends and not @away.has(staff)
  })
}

fn Auditor.may_take(self, staff: Staff, one: Case) -> Bool {
  lapses = one.lapses.count(who => who == staff)
  one.is_waiting()
    and @team(one.skill).has(staff)
    and not @cases.any((_, held) => held.holder == staff)
    and @team(one.skill).all(other => lapses <= one.lapses.count(who => who == other))
}

fn Auditor.can_start(self, one: Case) -> Bool { Staff.all.any(staff => @may_take(staff, one)) }

fn Auditor.misses_left(self, client: Client) -> Int {
  opened = @cases.count((_, one) => one.client == client)
  var left = -@cases.count((_, one) => one.client == client and one.is_late())
  for late in 1..=opened {
    if (opened - late) * 100 >= opened * client.share { left += 1 }
  }

  left
}

fn Auditor.is_owed(self, one: Case) -> Bool {
  if not one.is_late() or not @can_start(one) { return false }

  team = @team(one.skill)
  on_late = @cases.count((_, held) => held.is_late() and held.holder is some(who) and team.has(who))
  on_late * 100 < team.size * 40
}

fn Auditor.check_offer(self, offered: Offered, staff: Staff) {
  chosen = @cases[offered.ticket]
  expect @may_take(staff, chosen)
  expect offered.used_minutes == chosen.used and offered.misses_left == @misses_left(chosen.client)
  expect @is_owed(chosen) or not @cases.any((_, one) => @is_owed(one))

  // The clients a and b have the same hours and promise.
  if chosen.client is :b and chosen.is_untouched and not chosen.is_late() {
    has_equal = @cases.any((_, one) => {
      one.client is :a
        and one.is_untouched
        and (one.skill, one.used) == (chosen.skill, chosen.used)
        and @can_start(one)
    })

    expect not has_equal or @misses_left(:b) <= 0
  }
}

fn named(name: Str) -> Staff { Staff.from_name(name) else panic("one of the staff") }

fn Auditor.hear(edit self, entry: Entry) {
  match entry.fact.value {
    :opened(opened) => {
      client = Client.from_name(opened.client) else panic("a client")
      @cases[opened.ticket] = Case { client, skill: opened.skill }
    }
    :offered(offered) => {
      @check_offer(offered, named(offered.staff))
      edit one = @cases[offered.ticket]
      (one.holder, one.offered_at) = (named(offered.staff), @time)
    }
    :accepted(accepted) => {
      edit one = @cases[accepted.ticket]
      expect one.holder == named(accepted.staff)
      (one.offered_at, one.lapses, one.is_untouched) = (none, [], false)
    }
    :taken_back(release) | :handover(release) => {
      staff = named(release.staff)
      is_on_duty = @team(@cases[release.ticket].skill).has(staff)
      edit one = @cases[release.ticket]
      expect one.holder == staff and (not is_on_duty or one.offered_at == @time - 5)
      if is_on_duty { one.lapses.push(staff) }
      one.holder = none
    }
    :asked(asked) => {
      edit one = @cases[asked.ticket]
      expect asked.used_minutes == one.used
      (one.is_paused, one.holder) = (true, none)
    }
    :answered(answered) => @cases[answered.ticket].is_paused = false
    :finished(finished) => {
      expect finished.misses_left == @misses_left(@cases[finished.ticket].client)
      edit one = @cases[finished.ticket]
      expect finished.used_minutes == one.used and finished.is_late == one.is_late()
      (one.is_finished, one.holder) = (true, none)
    }
    :late(verdict) => {
      expect @cases[verdict.ticket].used == @cases[verdict.ticket].client.promised + 1
    }
    :away(presence) => { @away.add(named(presence.staff)) }
    :back(presence) => { @away.swap_remove(named(presence.staff)) }
    :deferred(deferred) => { expect @cases[deferred.ticket].is_waiting() }
    :on_time(_) | :refused(_) => panic("no event here is backdated or wrong")
  }
}

fn Auditor.check_at_rest(self) {
  for _, one in @cases {
    expect not @can_start(one)
    staff = one.holder else continue
    expect @team(one.skill).has(staff) and @time < (one.offered_at else @time) + 5
  }
}

// The fields of what happens in one minute. `pace` is how many tickets arrive in an hour or so.
fn Auditor.happenings(self, edit rng: random.Rng, pace: Int) -> List<Text> {
  var fields = List<Text>()
  for id, one in @cases {
    if one.is_finished { continue }
    roll = rng.below(200)
    if one.is_paused {
      if roll < 10 { fields.push("\"type\":\"answer\",\"ticket\":\"{id}\"") }
    } else if roll == 0 {
      fields.push("\"type\":\"ask\",\"ticket\":\"{id}\"")
    } else if one.holder is some(staff) and one.offered_at is not none {
      if roll < 60 {
        fields.push("\"type\":\"accept\",\"ticket\":\"{id}\",\"staff\":\"{staff.name}\"")
      }
    } else if one.holder is not none and roll < 8 {
      fields.push("\"type\":\"finish\",\"ticket\":\"{id}\"")
    }
  }

  // They come in threes, so that there are ties.
  for index in 0..if rng.below(180) < pace { 3 } else { 0 } {
    (client, skill) = (Client.all[rng.below(3)].name, if rng.below(4) == 0 { "y" } else { "x" })
    fields.push(
      "\"type\":\"open\",\"ticket\":\"T{@cases.size + index}\",\"client\":\"{client}\",\"skill\":\"{skill}\""
    )
  }

  staff = Staff.all[rng.below(5)]
  if rng.below(if @away.has(staff) { 4 } else { 60 }) == 0 {
    kind = if @away.has(staff) { "back" } else { "away" }
    fields.push("\"type\":\"{kind}\",\"staff\":\"{staff.name}\"")
  }

  fields
}

fn hear_all(edit auditor: Auditor, edit desk: Desk, edit heard: List<Entry>) {
  for entry in desk.take_entries() {
    auditor.hear(entry)
    heard.push(entry)
  }
}

test "every rule holds through a day of quiet, work or overload" {
  set_time_limit(120s)
  var rng = random.new(each(0..12))
  pace = each(3, 8, 16)
  midnight = utc("2027-01-11 00:00")
  var desk = Desk.new(config.parse(center)), auditor = Auditor { time: 540 }
  var lines = List<Text>(), heard = List<Entry>()
  while auditor.time < 900 {
    now = midnight + auditor.time
    timers.advance(edit desk, now)
    hear_all(edit auditor, edit desk, edit heard)
    for fields in auditor.happenings(edit rng, pace) {
      lines.push("\{\"at\":\"{minutes.start_of(now)}\",{fields}}")
      feed(edit desk, lines[lines.size - 1], _ => {})
    }

    dispatch.assign(edit desk)
    hear_all(edit auditor, edit desk, edit heard)
    auditor.check_at_rest()
    auditor.tick()
  }

  // Jumping from one timer to the next gives just what looking every minute did.
  var jumping = Desk.new(config.parse(center))
  for line in lines {
    feed(edit jumping, line, _ => {})
  }

  run_until(edit jumping, desk.now, _ => {})
  dispatch.assign(edit jumping)
  expect jumping.take_entries() == heard

  var restored = Desk.new(config.parse(center))
  for entry in heard { restored.restore(entry) }
  expect restored.tickets == desk.tickets and restored.standings == desk.standings
  expect restored.away == desk.away and restored.last_offered == desk.last_offered
}
