// A ticket's clock. It knows nothing of the staff, and only a pause or its end changes its count.
import ./calendar { Calendar, counts_add_up }
import ./minutes { Minute, end_of_time }

pub type TicketClock {
  pub readonly promised: Size,  // In working minutes.
  pub readonly since: Minute,   // When it last started or stopped.
  pub readonly is_running: Bool,
  banked: Size,  // What it read then.
  // The last minute at which the ticket is on time, or none if it's paused or was late at `since`.
  deadline: Minute?,
}

// What the clock reads at any time from `since` on.
pub spec fn TicketClock.shows(self, calendar: Calendar, at: Minute) -> Int {
  @banked + if @is_running { calendar.counted(@since, at) } else { 0 }
}

pub fn TicketClock.start(calendar: Calendar, promised: Size, at: Minute) -> TicketClock {
  claim result.is_running and result.since == at and result.promised == promised
  claim result.shows(calendar, at) == 0 and result.has_true_deadline(calendar)

  deadline = calendar.last_within(at, promised)
  TicketClock { promised, since: at, is_running: true, banked: 0, deadline }
}

pub fn TicketClock.used(self, calendar: Calendar, at: Minute) -> Size {
  claim result == @shows(calendar, at)

  @banked + if @is_running { calendar.minutes_between(@since, at) } else { 0 }
}

pub fn TicketClock.pause(edit self, calendar: Calendar, at: Minute) {
  require @is_running and @since <= at
  claim not @is_running and @since == at and @promised == old @promised
  claim @shows(calendar, at) == (old self).shows(calendar, at) and @has_true_deadline(calendar)

  self = TicketClock {
    ..self,
    since: at,
    is_running: false,
    banked: @used(calendar, at),
    deadline: none,
  }
}

pub fn TicketClock.resume(edit self, calendar: Calendar, at: Minute) {
  require not @is_running and @since <= at
  claim @is_running and @since == at and @promised == old @promised
  claim @shows(calendar, at) == (old self).shows(calendar, at) and @has_true_deadline(calendar)

  (@since, @is_running) = (at, true)
  @set_deadline(calendar)
}

pub fn TicketClock.change_promise(edit self, calendar: Calendar, promised: Size) {
  @promised = promised
  @set_deadline(calendar)
}

fn TicketClock.set_deadline(edit self, calendar: Calendar) {
  @deadline = if @is_running and @banked <= @promised {
    calendar.last_within(@since, @promised - @banked)
  } else {
    none
  }
}

// The last minute at which the ticket is on time, if its clock is running and it isn't late yet.
pub fn TicketClock.due(self, now: Minute) -> Minute? {
  if @deadline is some(deadline) and now <= deadline { deadline } else { none }
}

// Where a running clock stands in a queue: its deadline, or when it resumed if it was late by then.
pub fn TicketClock.queue_time(self) -> Minute { @deadline else @since }

// This is asked of every ticket at every step, so it goes by the deadline and not the calendar.
pub fn TicketClock.is_late(self, now: Minute) -> Bool {
  if @deadline is some(deadline) { now > deadline } else { @banked > @promised }
}

pub spec fn TicketClock.has_true_deadline(self, calendar: Calendar) -> Bool {
  deadline = @deadline else return not @is_running or @banked > @promised
  @is_running
    and @since <= deadline
    and @shows(calendar, deadline) <= @promised
    and (deadline == end_of_time or @shows(calendar, deadline + 1) > @promised)
}

// Each minute adds one if the client works in it and the clock isn't paused, and otherwise nothing.
pub proof fn counts_each_minute(clock: TicketClock, calendar: Calendar, at: Minute) {
  require clock.since <= at < end_of_time
  claim clock.shows(calendar, at + 1) - clock.shows(calendar, at)
    == if clock.is_running and calendar.is_working(at) { 1 } else { 0 }
}

// Nobody is told that a ticket is late when it isn't, or that it's on time when it's late.
pub proof fn late_means_overrun(clock: TicketClock, calendar: Calendar, now: Minute) {
  require clock.has_true_deadline(calendar) and clock.since <= now
  claim clock.is_late(now) == (clock.shows(calendar, now) > clock.promised)

  if clock.deadline is some(deadline) {
    if now <= deadline {
      // A count never goes down, so it's no more now than at the deadline.
      counts_add_up(calendar, clock.since, now, deadline)
    } else {
      // And it's no less now than in the first late minute.
      counts_add_up(calendar, clock.since, deadline + 1, now)
    }
  }
}

// A running clock queues by its last minute on time, or by when it resumed if it was late by then.
pub proof fn queues_by_deadline(clock: TicketClock, calendar: Calendar) {
  require clock.has_true_deadline(calendar) and clock.is_running

  spec at = clock.queue_time()
  claim if clock.shows(calendar, clock.since) > clock.promised {
    at == clock.since
  } else {
    clock.shows(calendar, at) <= clock.promised
      and (at == end_of_time or clock.shows(calendar, at + 1) > clock.promised)
  }
}
