// A view of the staff at one moment: who is on duty, what they have, and who may take a ticket.
import ./config { Person }
import ./desk { Desk }
import ./minutes { Length, Minute }
import ./rules
import ./ticket { Ticket }

pub data Member {
  name: Str,
  person: read Person,
  is_on_duty: Bool,
  is_unresponsive: Bool,
  ticket: read Ticket?,
}

// It leaves out those who are away. Specialists come first, to keep the others free for what only
// they can do, and then whoever has gone longest without an offer.
pub type Crew {
  pub readonly members: List<Member>,
  teams: Map<Text, Team>,
  now: Minute,
  accept_minutes: Length,
}
  claim every skill: Text { is_team(@teams.get(skill) else nobody, @members, skill) }

// The members who have one skill.
pub data Team { members: List<Size> = [], on_duty: Size = 0 }

// The desk has to be up to date, by `timers.advance`.
pub fn Crew.of(desk: Desk) -> Crew {
  claim result.is_view_of(desk)

  members = members_of(desk)
  teams = teams_of(members)
  Crew { members, teams, now: desk.now, accept_minutes: desk.config.accept_minutes }
}

pub spec fn Crew.is_view_of(self, desk: Desk) -> Bool {
  are_present(@members, desk) and @now == desk.now and @accept_minutes == desk.config.accept_minutes
}

spec fn are_present(members: [Member], desk: Desk) -> Bool {
  (every member in members { member.is_view_of(desk) })
    and (every name, _ in desk.config.staff {
      desk.away.has(name) or any member in members { member.name == name }
    })
    and (every skill: Text {
      members.count(member => member.serves(skill)) == rules.on_duty(desk, skill)
    })
    and every skill: Text {
      every queue_time: Minute {
        members.count(member => member.fills_share(skill, queue_time))
          == rules.on_late_tickets(desk, skill, queue_time)
      }
    }
}

spec fn Member.is_view_of(self, desk: Desk) -> Bool {
  desk.config.staff.get(@name) == @person
    and not desk.away.has(@name)
    and desk.config.shifts.get(@person.shift) is some(shift)
    and @is_on_duty == shift.is_working(desk.now)
    and @is_unresponsive == desk.unresponsive.has(@name)
    and (@ticket is not none) == desk.in_hand.has(@name)
}

spec fn Member.serves(self, skill: Str) -> Bool { @is_on_duty and @person.skills.has(skill) }

spec fn is_team(team: Team, members: [Member], skill: Str) -> Bool {
  (every index in team.members {
    index < members.size and members[index].person.skills.has(skill)
  })
    and (every index, member in members {
      if member.person.skills.has(skill) { team.members.has(index) }
    })
    and team.on_duty == members.count(member => member.serves(skill))
}

fn members_of(desk: Desk) -> List<Member> {
  claim are_present(result, desk)

  var members = List<Member>()
  for name, person in desk.config.staff {
    invariant every member in members { member.is_view_of(desk) }
    invariant every done, _ in desk.config.staff {
      _rest.has(done) or desk.away.has(done) or any member in members { member.name == done }
    }

    invariant every skill: Text {
      members.count(member => member.serves(skill))
          + _rest.keys().count(staff => rules.is_available(desk, staff, skill, desk.now))
        == rules.on_duty(desk, skill)
    }

    invariant every skill: Text {
      every queue_time: Minute {
        members.count(member => member.fills_share(skill, queue_time)) + _rest.keys().count(
          staff => rules.is_available(desk, staff, skill, desk.now)
            and rules.fills_share(desk, staff, skill, queue_time)
        ) == rules.on_late_tickets(desk, skill, queue_time)
      }
    }

    if desk.away.has(name) { continue }
    is_on_duty = desk.config.shift_of(person).is_working(desk.now)
    is_unresponsive = desk.unresponsive.has(name)
    members.push(Member { name, person, is_on_duty, is_unresponsive, ticket: desk.ticket_of(name) })
  }

  members.sort_by(member => (member.person.skills.size, desk.last_offered.get(member.name) else 0))
  members
}

fn teams_of(members: [Member]) -> Map<Text, Team> {
  claim every skill: Text { is_team(result.get(skill) else nobody, members, skill) }

  var teams = Map<Text, Team>()
  for index, member in members {
    invariant every skill: Text {
      is_team(teams.get(skill) else nobody, members[..index], skill)
    }

    for done, skill in member.person.skills {
      invariant every other: Text {
        is_team(
          teams.get(other) else nobody,
          members[..index + Int(member.person.skills[..done].has(other))],
          other,
        )
      }

      edit team = teams.get_or_insert(skill, Team {})
      team.members.push(index)
      team.on_duty += Int(member.is_on_duty)
    }
  }

  teams
}

pub fn Member.is_free(self) -> Bool { @is_on_duty and @ticket is none }

// Someone who isn't at their desk could otherwise use up the late share, with offer after offer.
pub fn Member.has_late_ticket(self) -> Bool {
  not @is_unresponsive and @ticket is some(ticket) and ticket.is_counted_late
}

fn Member.fills_share(self, skill: Str, queue_time: Minute) -> Bool {
  @is_on_duty
    and @has_late_ticket()
    and @ticket is some(held)
    and (held.clock.queue_time() <= queue_time or held.skill == skill)
    and @person.skills.has(skill)
}

pub fn Crew.free_count(self) -> Size { @members.count(member => member.is_free()) }

const nobody = Team {}

pub fn Crew.team(self, skill: Str) -> read Team { @teams.get(skill) else nobody }

// How many people count toward this late ticket's share.
pub fn Crew.on_late_tickets(self, ticket: Ticket) -> Size {
  queue_time = ticket.clock.queue_time()
  @members.count(member => member.fills_share(ticket.skill, queue_time))
}

// The members who may be given a ticket, now or later, with the best choice first. Someone who is
// unresponsive waits until each colleague on duty has had as many chances at it, or the ticket's
// wait is up. Otherwise two people who aren't at their desks could pass it between them all day.
pub fn Crew.eligible(self, ticket: Ticket) -> List<Size> {
  claim every index in result { @team(ticket.skill).members.has(index) }
  claim every index in @team(ticket.skill).members {
    if @members[index].is_on_duty { result.has(index) == @has_turn(index, ticket) }
  }

  var eligible = copy @team(ticket.skill).members
  if ticket.last_worker is some(name) { eligible.sort_by(index => @members[index].name != name) }
  if not ticket.lapses.is_empty() and @fewest_lapses(ticket) is some(fewest) {
    if @now < ticket.kept_until(@accept_minutes) {
      eligible.retain(
        index => not @members[index].is_unresponsive or @lapses(index, ticket) <= fewest
      )
    }

    eligible.sort_by_int(index => @lapses(index, ticket))
  }

  eligible
}

spec fn Crew.has_turn(self, member: Int, ticket: Ticket) -> Bool {
  rules.is_wait_up(ticket, @accept_minutes, @now) or every other in @team(ticket.skill).members {
    if @members[member].is_unresponsive and @members[other].is_on_duty {
      rules.lapses(ticket, @members[member].name) <= rules.lapses(ticket, @members[other].name)
    }
  }
}

// Among those on duty who are qualified for the ticket.
fn Crew.fewest_lapses(self, ticket: Ticket) -> Int? {
  claim every index in @team(ticket.skill).members {
    if @members[index].is_on_duty {
      result is some(fewest) and fewest <= rules.lapses(ticket, @members[index].name)
    }
  }

  claim if result is some(fewest) {
    any index in @team(ticket.skill).members {
      @members[index].is_on_duty and fewest == rules.lapses(ticket, @members[index].name)
    }
  }

  on_duty = @team(ticket.skill).members.filter(index => @members[index].is_on_duty)
  on_duty.map(index => @lapses(index, ticket)).min()
}

fn Crew.lapses(self, member: Size, ticket: Ticket) -> Int {
  require member < @members.size
  claim result == rules.lapses(ticket, @members[member].name)

  ticket.lapses.get(@members[member].name) else 0
}

pub fn Crew.first_free(self, ticket: Ticket) -> Size? {
  claim if result is some(index) {
    @is_open_to(index, ticket)
  } else {
    every index in 0..@members.size { not @is_open_to(index, ticket) }
  }

  try @eligible(ticket).first_where(index => @members[index].is_free())
}

pub fn Crew.may_take(self, member: Size, ticket: Ticket) -> Bool {
  claim result == @is_open_to(member, ticket)

  @eligible(ticket).has(member) and @members[member].is_free()
}

pub spec fn Crew.is_open_to(self, member: Int, ticket: Ticket) -> Bool {
  0 <= member < @members.size
    and @members[member].serves(ticket.skill)
    and @members[member].ticket is none
    and @has_turn(member, ticket)
}

// The crew says that someone may take the ticket just when the rules do, and counts as they do.
pub spec fn Crew.agrees_on(self, desk: Desk, ticket: Ticket) -> Bool {
  (every index, member in @members {
    @is_open_to(index, ticket) == rules.may_take(desk, member.name, ticket)
  })
    and rules.has_taker(desk, ticket)
      == (any index in 0..@members.size { @is_open_to(index, ticket) })
    and @team(ticket.skill).on_duty == rules.on_duty(desk, ticket.skill)
    and @on_late_tickets(ticket)
      == rules.on_late_tickets(desk, ticket.skill, ticket.clock.queue_time())
}

pub proof fn follows_rules(crew: Crew, desk: Desk, ticket: Ticket) {
  require crew.is_view_of(desk)
  claim crew.agrees_on(desk, ticket)

  prove every name, _ in desk.config.staff {
    if rules.is_available(desk, name, ticket.skill, desk.now) {
      any index in crew.team(ticket.skill).members {
        crew.members[index].name == name and crew.members[index].is_on_duty
      }
    }
  }

  prove every index, member in crew.members {
    crew.is_open_to(index, ticket) == rules.may_take(desk, member.name, ticket)
  }
}
