// The worker's standard input. It gives the lines that have come, and says whether the offers
// should wait for more, so that events that arrive together are weighed together.
import error
import streams
import system
import tasks

// How long waiting input may hold up the offers. Without this, a sender who never pauses could
// stop them.
const reading_time = 5s

// A shorter read than this has taken all that there was. After any other, the sender gets
// `refill_time` to fill its pipe again.
const full_read_bytes = 4096
const refill_time = 10ms

// What the latest look at the input found.
type State =
  | arrived(size: Size)
  | paused   // Nothing came in time, or the task was canceled.
  | closing  // Nothing more will come, but a last line with no newline may still be untaken.
  | ended    // Every line has been taken.
  | broken(message: LogLine)

pub type Inbox {
  lines: streams.LineReader,
  unread: List<u8> = [],
  state: State = :paused,
  offer_by: MonotonicTime,
}

pub fn Inbox.new() -> Inbox {
  Inbox {
    lines: streams.LineReader.new(system.no_limit),
    offer_by: Clock.monotonic() + reading_time,
  }
}

// Moves on to the next line that has come and isn't blank, and returns whether there is one.
pub fn Inbox.next_line(edit self) -> Bool {
  loop {
    has_line = @lines.next_from_buffer(edit @unread, @is_closed()) catch _ {
      panic("a line has no limit")
    }

    if not has_line { return false }
    if not @line().trim().is_empty() { return true }
  }
}

pub fn Inbox.line(self) -> [u8] { @lines.line() }
pub fn Inbox.line_number(self) -> Int { @lines.number }

fn Inbox.is_closed(self) -> Bool { @state is :closing | :ended }
pub fn Inbox.has_arrivals(self) -> Bool { @state is :arrived(_) }
pub fn Inbox.is_paused(self) -> Bool { @state is :paused }
pub fn Inbox.has_ended(self) -> Bool { @state is :ended }

// Reads only what's waiting already. Call it once every line has been taken.
pub fn Inbox.glance(edit self) {
  if @is_closed() {
    @state = :ended
  } else if tasks.is_canceled() {
    @state = :paused
  } else {
    is_drained = @state is :arrived(size) and 0 < size < full_read_bytes
    patience = if is_drained { 0s } else { refill_time }
    @read_during(() => { _ = tasks.sleep(patience) })
  }
}

// Waits for more input, until `sleep` returns.
pub fn Inbox.read_during(edit self, sleep: concurrent fn()) {
  (input, _) = tasks.race(() => Stdin.read(1 << 16), sleep)
  @state = match take input {
    :ok(bytes) => {
      @unread = bytes
      :arrived(@unread.size)
    }
    :closed => :closing
    :timed_out | :canceled => :paused
    :failed(cause) => :broken("can't read the input: {cause}")
    :malformed => :broken("can't read the input")
  }
}

// Whether the offers should wait for more lines. After a signal, they wait for the next run.
pub fn Inbox.holds_up_offers(self) -> Bool {
  (@state is :arrived(_) | :closing or tasks.is_canceled()) and Clock.monotonic() < @offer_by
}

// The reading time begins again once the input has paused, or all of the offers have been made. So
// after it has run out, a whole round of offers is made before input can hold them up again.
pub fn Inbox.renew_reading_time(edit self, is_assigned: Bool) {
  if is_assigned or @state is :paused | :ended { @offer_by = Clock.monotonic() + reading_time }
}

// A failed read only shows here, so that the worker can first deal with the lines before it.
pub fn Inbox.fail_if_broken(self) {
  if @state is :broken(message) { fail error.other(message) }
}
