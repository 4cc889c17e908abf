// The standing of each promise, and what's happening to each unfinished ticket.
import unicode
import ./allowance { Period, Standing }
import ./config { promise_name, standard }
import ./crew { Crew }
import ./desk { Desk }
import ./forecast { Forecast }
import ./minutes { Stamp }
import ./rules
import ./ticket { Ticket }

pub fn text(desk: Desk) -> Text {
  proved require rules.is_up_to_date(desk, desk.now)

  "Standing at {Stamp { minute: desk.now }}\n\n{contract_table(desk)}\n{ticket_table(desk)}"
}

fn contract_table(desk: Desk) -> Text {
  var rows: List<List<Text>> = [
    ["client", "month", "promise", "tickets", "met", "missed", "allowed", "standing"],
  ]

  periods = desk.standings.keys().sorted_by((Period { client, severity, month }) => {
    (month.year, month.month, client[..], severity != standard, severity[..])
  })

  for period in periods {
    standing = desk.standings[period]
    if standing.opened == 0 { continue }  // Its tickets have all been regraded.
    rows.push([
      promise_name(period.client, period.severity),
      "{period.month}",
      "{standing.share.text().without_trailing_zeros()}%",
      "{standing.opened}",
      "{standing.met}",
      "{standing.missed}",
      "{standing.allowance()}",
      verdict(standing),
    ])
  }

  unicode.format_table(rows, [:left, :left, :right, :right, :right, :right, :right])
}

fn verdict(standing: Standing) -> Text {
  left = standing.misses_left()
  if left < 0 { return "broken by {-left}" }

  if left == 0 { "no misses left" } else { "{left.with_noun("miss", "misses")} left" }
}

fn ticket_table(desk: Desk) -> Text {
  if desk.tickets.is_empty() { return "No ticket is unfinished.\n" }

  crew = Crew.of(desk)
  forecast = Forecast.of(desk, crew)
  var reasons_to_miss = Map<Text, Text>()
  for index, ticket in forecast.tickets {
    if forecast.reason_to_miss(index) is some(reason) { reasons_to_miss[ticket.id] = reason }
  }

  var rows: List<List<Text>> = [["ticket", "client", "skill", "minutes", "due", "state"]]
  for id in desk.tickets.keys().sorted_by(id => desk.tickets[id].number) {
    ticket = desk.tickets[id]
    var state = state_of(ticket, crew)
    if reasons_to_miss.get(id) is some(reason) { state.add(", expected to be late: {reason}") }
    minutes_used = "{desk.used(ticket, desk.now)}/{ticket.clock.promised}"
    rows.push([id, ticket.promise_name(), ticket.skill, minutes_used, due_of(ticket, desk), state])
  }

  unicode.format_table(rows, [:left, :left, :left, :right])
}

fn due_of(ticket: Ticket, desk: Desk) -> Text {
  if ticket.is_counted_late { return "late" }

  if ticket.clock.due(desk.now) is some(due) and Stamp.of(due) is some(stamp) {
    "{stamp}"
  } else {
    "-"
  }
}

fn state_of(ticket: Ticket, crew: Crew) -> Text {
  if ticket.hold is some(hold) {
    return if hold.is_accepted { "with {hold.staff}" } else { "offered to {hold.staff}" }
  }

  if not ticket.clock.is_running { return "paused for a question" }

  if crew.team(ticket.skill).on_duty == 0 {
    "waiting, with nobody qualified on duty"
  } else {
    "waiting"
  }
}
