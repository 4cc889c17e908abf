// An unfinished ticket: its severity, its clock, its outstanding questions and who has it.
import time
import ./allowance { Period }
import ./calendar { Calendar }
import ./config { standard }
import ./entries { Opened, Regraded }
import ./grade { Grade }
import ./minutes { Length, Minute }
import ./ticket_clock { TicketClock }

// `since` is when it was offered, or once it's accepted, when that was.
pub data Hold { staff: Text, since: Minute, is_accepted: Bool }

pub type Ticket {
  pub readonly id: Text,
  pub readonly client: Text,
  pub readonly grade: Frozen<Grade>,  // Shared, so that a replay can copy tickets cheaply.
  pub readonly skill: Text,
  pub readonly month: time.YearMonth,
  pub readonly number: Size,  // In order of arrival.
  pub readonly clock: TicketClock,
  pub readonly questions: List<Text?> = [],
  // The time of its opening, or its latest question or answer. A regrade's time is in `grade`.
  pub readonly last_exchange_at: Minute,
  pub readonly hold: Hold? = none,
  pub readonly last_worker: Text? = none,
  // How many of its offers each person has let run out, since it was last accepted.
  pub readonly lapses: Map<Text, Int> = Map(),
  pub readonly last_lapse_at: Minute = 0,  // When the latest of those was taken back.
  pub readonly is_deferred: Bool = false,
  pub is_counted_late: Bool = false,
  pub readonly effort: Length,
  worked: Size = 0,  // The minutes of earlier holds.
}
  // The clock is paused exactly while a question is outstanding, and then nobody has the ticket.
  claim @clock.is_running == @questions.is_empty()
  claim @clock.is_running or @hold is none
  claim @clock.since <= @last_exchange_at
  claim if @clock.is_running { @clock.since == @last_exchange_at }

pub fn Ticket.open(opened: Opened, number: Size, calendar: Calendar, at: Minute) -> Ticket {
  Ticket {
    id: opened.ticket,
    client: opened.client,
    grade: Frozen.of(Grade(opened.severity else standard)),
    skill: opened.skill,
    month: opened.month,
    number,
    clock: TicketClock.start(calendar, opened.promised_minutes, at),
    last_exchange_at: at,
    effort: opened.effort_minutes,
  }
}

// `at` is when the question was asked, which may be before `now`.
pub fn Ticket.ask(edit self, question: Text?, calendar: Calendar, at: Minute, now: Minute) {
  proved require @last_exchange_at <= at
  claim @questions == old @questions + [question]
  claim @clock.shows(calendar, at) == (old @clock).shows(calendar, at)

  @release(now)
  if @clock.is_running { @clock.pause(calendar, at) }
  @questions.push(question)
  @is_deferred = false
  @last_exchange_at = at
}

pub fn Ticket.answer(edit self, question: Text?, calendar: Calendar, at: Minute) {
  proved require @questions.has(question) and @last_exchange_at <= at
  claim @questions == (old @questions).filter(other => other != question)
  claim @clock.shows(calendar, at) == (old @clock).shows(calendar, at)

  @questions.retain(other => other != question)
  if @questions.is_empty() { @clock.resume(calendar, at) }
  @last_exchange_at = at
}

pub fn Ticket.regrade(edit self, regraded: Regraded, calendar: Calendar, at: Minute) {
  claim @grade.severity == regraded.severity

  used = @clock.used(calendar, at)
  @grade.edit_value(grade => grade.change(regraded.severity, used, at))
  @clock.change_promise(calendar, regraded.promised_minutes)
  @is_deferred = false
}

pub fn Ticket.reskill(edit self, skill: Str, effort: Length) {
  (@skill, @effort) = (skill, effort)
  @is_deferred = false
}

pub fn Ticket.period(self) -> Period {
  Period { client: @client, severity: @grade.severity, month: @month }
}

pub fn Ticket.promise_name(self) -> Text { config.promise_name(@client, @grade.severity) }

pub fn Ticket.is_waiting(self) -> Bool { @clock.is_running and @hold is none }

pub fn Ticket.is_waiting_late(self) -> Bool { @is_counted_late and @is_waiting() }

pub fn Ticket.defer(edit self) { @is_deferred = true }

pub fn Ticket.offer(edit self, staff: Str, now: Minute) {
  require @is_waiting()

  @hold = Hold { staff, since: now, is_accepted: false }
  @is_deferred = false
}

pub fn Ticket.accept(edit self, staff: Str, now: Minute) {
  require @hold is some(hold) and hold.staff == staff

  @hold = Hold { staff, since: now, is_accepted: true }
  @last_worker = staff
  @lapses.clear()
}

pub fn Ticket.release(edit self, now: Minute) {
  @worked = @minutes_worked(now)
  @hold = none
}

pub fn Ticket.note_lapse(edit self, staff: Str, now: Minute) {
  @lapses.get_or_insert(staff, 0) += 1
  @last_lapse_at = now
}

// The minute from which it's no longer kept from unresponsive people. The wait grows with each
// lapse, so that a busy colleague can't keep finding it on offer to someone who has gone.
pub fn Ticket.kept_until(self, accept_minutes: Length) -> Int {
  @last_lapse_at + accept_minutes * @lapses.values().sum()
}

pub fn Ticket.minutes_worked(self, now: Minute) -> Size {
  @worked + if @hold is some(hold) and hold.is_accepted { now - hold.since } else { 0 }
}

// A ticket that has outrun its estimate is expected to need another quarter of it.
pub fn Ticket.effort_left(self, now: Minute) -> Length {
  worked = @minutes_worked(now)
  if worked < @effort { @effort - worked } else { @effort.ceil_div(4) }
}
