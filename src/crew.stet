// A view of the staff at one moment: who is on duty, what they have, and who may take a ticket.
import ./choice
import ./config { Person }
import ./desk { Desk }
import ./ticket { Ticket }

pub data Member { name: Str, person: read Person, is_on_duty: Bool, ticket: read Ticket? }

// It leaves out those who are away. Specialists come first, to keep the others free for what only
// they can do, and then whoever has gone longest without an offer.
pub type Crew { pub readonly members: List<Member>, teams: Map<Text, Team> }

// The members who have one skill.
pub data Team { members: List<Size> = [], on_duty: Size = 0, on_late_tickets: Size = 0 }

// The desk has to be up to date, by `timers.advance`.
pub fn Crew.of(desk: Desk) -> Crew {
  var members = List<Member>()
  for name, person in desk.config.staff {
    if desk.away.has(name) { continue }
    is_on_duty = desk.config.shift_of(person).is_working(desk.now)
    members.push(Member { name, person, is_on_duty, ticket: desk.ticket_of(name) })
  }

  members.sort_by(member => (member.person.skills.size, desk.last_offered.get(member.name) else 0))

  var teams = Map<Text, Team>()
  for index, member in members {
    for skill in member.person.skills {
      edit team = teams.get_or_insert(skill, Team {})
      team.members.push(index)
      team.on_duty += Int(member.is_on_duty)
      team.on_late_tickets += Int(member.has_late_ticket())
    }
  }

  Crew { members, teams }
}

pub fn Member.is_free(self) -> Bool { @is_on_duty and @ticket is none }

pub fn Member.has_late_ticket(self) -> Bool { @ticket is some(ticket) and ticket.is_counted_late }

const nobody = Team {}

pub fn Crew.team(self, skill: Str) -> read Team { @teams.get(skill) else nobody }

pub fn Team.is_short(self, share: config.LateShare) -> Bool {
  choice.is_share_short(@on_late_tickets, @on_duty, share)
}

// The members who may be given a ticket, now or later, starting with whoever last worked on it.
// Someone who let its offer run out waits until each colleague on duty has had as many chances.
// Otherwise two people who aren't at their desks could pass it between them all day.
pub fn Crew.eligible(self, ticket: Ticket) -> List<Size> {
  var eligible = copy @team(ticket.skill).members
  if not ticket.lapses.is_empty() {
    on_duty = eligible.filter(index => @members[index].is_on_duty)
    if on_duty.map(index => @lapses(index, ticket)).min() is some(fewest) {
      eligible.retain(index => @lapses(index, ticket) <= fewest)
    }
  }

  if ticket.last_worker is some(name) { eligible.sort_by(index => @members[index].name != name) }
  eligible
}

fn Crew.lapses(self, member: Size, ticket: Ticket) -> Int {
  ticket.lapses.count(name => name == @members[member].name)
}

pub fn Crew.first_free(self, ticket: Ticket) -> Size? {
  try @eligible(ticket).first_where(index => @members[index].is_free())
}
