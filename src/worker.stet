// The live worker. One loop owns the desk, and waits for input and for the next timer together.
import error
import io
import tasks
import ./config { Config }
import ./desk { Desk }
import ./dispatch { Advice }
import ./entries { Entry }
import ./events
import ./inbox { Inbox }
import ./intake
import ./journal { Journal }
import ./minutes { Minute, Stamp }
import ./rules
import ./timers

// How long offers are made for, before they're announced and the input is looked at again. Without
// this, a long round of them could run out before anyone saw them.
const planning_time = 250ms

// How far the machine's clock may be behind the worker's time, which stands still meanwhile.
const max_lag_minutes = 60

// Works until the input ends or the task is canceled, and returns how many lines were refused.
pub fn run(take config: Config, folder: Path) -> Int {
  claim never uses Stdout except [announce]

  var desk = Desk.new(config)
  var journal = Journal.open(folder, entry => desk.restore(entry))

  // If the clock is wrong, not even the repair is saved.
  _ = now(desk)
  journal.repair()

  var inbox = Inbox.new(), advice = Advice.new(), refusals = 0
  loop {
    refusals += catch_up(edit desk, edit inbox)
    inbox.glance()
    is_assigned = not inbox.holds_up_offers() and offer_for_a_while(edit desk, edit advice)
    announce_news(edit desk, edit journal)
    if is_over(inbox, is_assigned) { return refusals }

    if is_assigned { wait_for_input(desk, edit inbox) }
    inbox.fail_if_broken()
    inbox.renew_reading_time(is_assigned)
  }
}

// Brings the desk up to the machine's time, and takes in the lines that have come. Returns how many
// were refused.
fn catch_up(edit desk: Desk, edit inbox: Inbox) -> Int {
  claim if succeeds { rules.is_up_to_date(desk, desk.now) }

  timers.advance(edit desk, now(desk))
  var refusals = 0
  while inbox.next_line() {
    intake.handle(edit desk, events.parse(inbox.line())) catch refusal {
      intake.refuse(edit desk, inbox.line_number(), refusal)
      refusals += 1
    }
  }

  refusals
}

// Returns whether all of the offers have been made.
fn offer_for_a_while(edit desk: Desk, edit advice: Advice) -> Bool {
  proved require rules.is_up_to_date(desk, desk.now)
  claim rules.is_up_to_date(desk, desk.now)
  claim if result { rules.is_fully_assigned(desk) }

  stop_at = Clock.monotonic() + planning_time
  dispatch.assign_until(edit desk, edit advice, () => Clock.monotonic() >= stop_at)
}

// The entries of one turn of the loop share one write to the disk. They're saved and announced even
// if a signal has come.
fn announce_news(edit desk: Desk, edit journal: Journal) {
  batch = desk.take_entries()
  if not batch.is_empty() {
    tasks.uncanceled(forever, () => announce(edit journal, batch))
  }
}

// At the end of its input, the worker still makes its offers. After a signal, it only takes in what
// it has read.
fn is_over(inbox: Inbox, is_assigned: Bool) -> Bool {
  (inbox.has_ended() and is_assigned) or (tasks.is_canceled() and not inbox.has_arrivals())
}

// The machine's time. It fails if that's too far behind the desk's.
pub fn now(desk: Desk) -> Minute {
  claim if succeeds { desk.now <= result + 60 }

  moment = Clock.now()
  minute = minutes.containing(moment) else fail error.other("the machine's date is out of range")
  if is_far_behind(moment, desk.now) {
    fail error.other(
      "the machine's clock, {Stamp { minute }}, is more than {max_lag_minutes} minutes behind the worker's time, {Stamp { minute: desk.now }}"
    )
  }

  minute
}

fn is_far_behind(moment: Moment, worker_time: Minute) -> Bool {
  minutes.start_of(worker_time) - moment > 1m * max_lag_minutes
}

// Waits for input or for the next timer, unless the last glance at the input found something.
fn wait_for_input(desk: Desk, edit inbox: Inbox) {
  // The worker never rests while there's something to take back or to offer.
  proved require rules.is_up_to_date(desk, desk.now) and rules.is_fully_assigned(desk)

  if not inbox.is_paused() { return }

  wake_at = minutes.start_of(timers.next_due(desk) else minutes.end_of_time)
  inbox.read_during(() => sleep_until(wake_at, desk.now))
}

// Looks at the clock each minute, and wakes early if it has gone too far back.
fn sleep_until(wake_at: Moment, worker_time: Minute) {
  loop {
    moment = Clock.now()
    if moment >= wake_at or is_far_behind(moment, worker_time) { return }
    if tasks.sleep(min(wake_at - moment, 1m)) is not :woke { return }
  }
}

fn announce(edit journal: Journal, batch: [Entry]) {
  // Nothing is announced until it has been saved.
  claim before io.write_stdout(_) { Journal.add(batch: batch) returned _ }

  journal.add(batch)
  io.write_stdout(batch.map(entry => entry.line()).join(""))
}
