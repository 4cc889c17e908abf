import ./helpers { office, utc }

test "a pause moves the deadline by its working minutes alone" {
  london = office("Europe/London")
  var clock = TicketClock.start(london, 240, utc("2027-01-08 14:00"))
  expect clock.due(clock.since) == utc("2027-01-11 10:00")

  clock.pause(london, utc("2027-01-08 16:30"))
  expect clock.due(clock.since) is none and not clock.is_late(utc("2027-06-01 00:00"))

  clock.resume(london, utc("2027-01-11 09:15"))
  expect clock.used(london, utc("2027-01-11 09:15")) == 150
  expect clock.due(clock.since) == utc("2027-01-11 10:45")
  expect not clock.is_late(utc("2027-01-11 10:45")) and clock.is_late(utc("2027-01-11 10:46"))
}

test "a question doesn't make a late ticket on time again" {
  london = office("Europe/London")
  var clock = TicketClock.start(london, 60, utc("2027-01-08 09:00"))
  clock.pause(london, utc("2027-01-08 10:01"))
  expect clock.is_late(clock.since)

  clock.resume(london, utc("2027-01-08 12:00"))
  expect clock.is_late(clock.since) and clock.due(clock.since) is none
}
