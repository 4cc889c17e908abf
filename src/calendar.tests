import ./helpers { office, utc }

fn day_number(date: Str) -> Int { (time.Date.parse(date) else panic("a date")).day_number() }

test "weekends and holidays don't count" {
  var london = office("Europe/London")
  (friday, tuesday) = (utc("2027-01-08 16:00"), utc("2027-01-12 10:00"))
  expect london.minutes_between(friday, tuesday) == 60 + 480 + 60
  london.holidays.add(day_number("2027-01-11"))
  expect london.minutes_between(friday, tuesday) == 120
  expect london.last_within(friday, 120) == tuesday
}

test "time that runs out at closing lasts until the next opening" {
  expect office("Europe/London").last_within(utc("2027-01-08 16:00"), 60) == utc("2027-01-11 09:00")
}

test "hours follow the client's clocks when they change" {
  new_york = office("America/New_York")
  expect new_york.spans(utc("2027-03-12 00:00"), utc("2027-03-16 00:00")) == [
    Span { from: utc("2027-03-12 14:00"), to: utc("2027-03-12 22:00") },
    Span { from: utc("2027-03-15 13:00"), to: utc("2027-03-15 21:00") },
  ]
}

test "a night is an hour shorter or longer when the clocks change in it" {
  nights = Calendar {
    ..office("America/New_York"),
    hours: [Hours { days: [:sat], from: 22 * 60, to: 30 * 60 }],
  }

  expect nights.minutes_between(utc("2027-03-13 00:00"), utc("2027-03-15 00:00")) == 7 * 60
  expect nights.minutes_between(utc("2027-11-06 00:00"), utc("2027-11-08 00:00")) == 9 * 60
}

test "a holiday cancels the night that begins on it, and not the one that ends on it" {
  nights = Calendar {
    ..office("UTC"),
    hours: [Hours { days: [:mon, :tue], from: 22 * 60, to: 30 * 60 }],
    holidays: Set.of([day_number("2027-01-12")]),
  }

  expect nights.is_working(utc("2027-01-12 05:59"))
  expect not nights.is_working(utc("2027-01-12 23:00"))
  expect not nights.is_working(utc("2027-01-13 05:00"))
}

test "a working minute is one that the local clock shows within the hours" (offset: u32) {
  calendar = office(each("Asia/Kolkata", "Australia/Lord_Howe", "America/St_Johns"))
  at = utc("2026-01-01 00:00") + Int(offset) * 7919 % 5_000_000
  local = calendar.zone.to_local(minutes.start_of(at))
  expect calendar.is_working(at) == (local.date.weekday() <= 5 and 9 <= local.time.hour < 17)
}

test "a month is the client's own" {
  expect "{office("Australia/Sydney").month_of(utc("2027-01-31 13:00"))}" == "2027-02"
}

test "a deadline past the year 9999 never comes" {
  expect office("UTC").last_within(utc("9999-12-31 16:00"), 61) == end_of_time
}
