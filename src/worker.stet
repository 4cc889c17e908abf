// The live worker. One loop owns the desk, and waits for input and for the next timer together.
import error
import io
import streams
import system
import tasks
import ./config { Config }
import ./desk { Desk }
import ./dispatch
import ./entries { Entry }
import ./events
import ./intake
import ./journal { Journal }
import ./minutes { Minute, Stamp }
import ./rules
import ./timers

// How long offers are made for, before they're announced and the input is looked at again. Without
// this, a long round of them could run out before anyone saw them.
const planning_time = 250ms

// How long waiting input may hold up the offers. Without this, a sender who never pauses could
// stop them.
const reading_time = 5s

// A shorter read than this has taken all that there was. After any other, the sender may need a
// moment to fill its pipe again.
const full_read_bytes = 4096

// How far the machine's clock may be behind the worker's time, which stands still meanwhile.
const max_lag_minutes = 60

// Works until the input ends or the task is canceled, and returns how many lines were refused.
pub fn run(take config: Config, folder: Path) -> Int {
  claim never uses Stdout except [announce]

  var desk = Desk.new(config)
  var journal = Journal.open(folder, entry => desk.restore(entry))

  // If the clock is wrong, not even the repair is saved.
  _ = now(desk)
  journal.repair()

  var lines = streams.LineReader.new(system.no_limit), input = List<u8>()
  var has_ended = false, refusals = 0, offer_by = Clock.monotonic() + reading_time
  var advice = dispatch.Advice.new()
  loop {
    patience = if 0 < input.size < full_read_bytes { 0s } else { 10ms }
    timers.advance(edit desk, now(desk))

    // The events of one read share one write to the disk.
    while next_line(edit lines, edit input, has_ended) {
      if lines.line().trim().is_empty() { continue }
      intake.handle(edit desk, events.parse(lines.line())) catch refusal {
        intake.refuse(edit desk, lines.number, refusal)
        refusals += 1
      }
    }

    // All of the input that's waiting is weighed together.
    var next: Stdin.read = if has_ended { :timed_out } else { glance_at_input(patience) }
    has_paused = next is not :ok(_) | :closed and not tasks.is_canceled()
    var is_assigned = false
    if has_paused or Clock.monotonic() >= offer_by {
      stop_at = Clock.monotonic() + planning_time
      is_assigned =
        dispatch.assign_until(edit desk, edit advice, () => Clock.monotonic() >= stop_at)
    }

    // What has been read is saved and announced, even if a signal has come.
    batch = desk.take_entries()
    if not batch.is_empty() {
      tasks.uncanceled(forever, () => announce(edit journal, batch))
    }

    if has_ended and is_assigned { return refusals }
    if tasks.is_canceled() and next is not :ok(_) { return refusals }

    if is_assigned and next is :timed_out | :canceled { next = wait_for_input(desk) }
    if is_assigned or has_paused { offer_by = Clock.monotonic() + reading_time }
    match take next {
      :ok(bytes) => input = bytes
      :closed => has_ended = true
      :timed_out | :canceled => {}
      :failed(cause) => fail error.other("can't read the input: {cause}")
      :malformed => fail error.other("can't read the input")
    }
  }
}

// The machine's time. It fails if that's too far behind the desk's.
pub fn now(desk: Desk) -> Minute {
  claim if succeeds { desk.now <= result + 60 }

  moment = Clock.now()
  minute = minutes.containing(moment) else fail error.other("the machine's date is out of range")
  if is_far_behind(moment, desk.now) {
    fail error.other(
      "the machine's clock, {Stamp { minute }}, is more than {max_lag_minutes} minutes behind the worker's time, {Stamp { minute: desk.now }}"
    )
  }

  minute
}

fn is_far_behind(moment: Moment, worker_time: Minute) -> Bool {
  minutes.start_of(worker_time) - moment > 1m * max_lag_minutes
}

fn next_line(edit lines: streams.LineReader, edit input: List<u8>, has_ended: Bool) -> Bool {
  lines.next_from_buffer(edit input, has_ended) catch _ { panic("a line has no limit") }
}

fn wait_for_input(desk: Desk) -> Stdin.read {
  // The worker never rests while there's something to take back or to offer.
  proved require rules.is_up_to_date(desk, desk.now) and rules.is_fully_assigned(desk)

  wake_at = minutes.start_of(timers.next_due(desk) else minutes.end_of_time)
  (input, _) = tasks.race(() => Stdin.read(1 << 16), () => sleep_until(wake_at, desk.now))
  input
}

// Looks at the clock each minute, and wakes early if it has gone too far back.
fn sleep_until(wake_at: Moment, worker_time: Minute) {
  loop {
    moment = Clock.now()
    if moment >= wake_at or is_far_behind(moment, worker_time) { return }
    if tasks.sleep(min(wake_at - moment, 1m)) is not :woke { return }
  }
}

// Takes only what has arrived already, or does within this time.
fn glance_at_input(patience: Duration) -> Stdin.read {
  if tasks.is_canceled() { return :canceled }

  (input, _) = tasks.race(() => Stdin.read(1 << 16), () => tasks.sleep(patience))
  input
}

fn announce(edit journal: Journal, batch: [Entry]) {
  // Nothing is announced until it has been saved.
  claim before io.write_stdout(_) { Journal.add(batch: batch) returned _ }

  journal.add(batch)
  io.write_stdout(batch.map(entry => entry.line()).join(""))
}
