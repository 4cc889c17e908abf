// The saved entries. Each line of the file is one batch, as a JSON list, so a crash keeps all of a
// batch or none of it, and can only damage the last line.
import io
import json
import streams
import system
import ./entries { Entry }
import ./events { Refusal }

// A line that can't be read, or that doesn't fit the config or the lines before it.
pub data Damaged { line: Int, reason: Text }

// `end` is where the last whole batch ends.
pub unique type Journal { folder: Path, end: Size, _lock: io.Lock }

pub data InUse {}

fn path_in(folder: Path) -> Path { "{folder}/journal.jsonl" }

// Opens the journal for the folder's only worker, and passes on each entry that it has. This leaves
// its bytes as they are, so call `repair` before adding any.
pub fn Journal.open(folder: Path, restore: fn(Entry) fails Refusal) -> Journal {
  io.make_folders(folder)
  lock = io.lock("{folder}/lock", 0s) catch io.Error { reason: :busy, .. } { fail InUse {} }
  log = io.open_appender(path_in(folder))
  Journal { folder, end: read_batches(log.file, log.size, restore), _lock: lock }
}

// Cuts off an unfinished last line, and syncs what the last worker may not have.
pub fn Journal.repair(self) {
  path = path_in(@folder)
  var log = io.open_appender(path)
  if @end < log.size {
    // A crash leaves such a line, but so can damage to what was announced, so a copy is kept.
    dropped = log.file.read_exact(@end, log.size - @end) else fail io.error(path, :changed)
    io.append_lines("{@folder}/dropped.txt", dropped)
    Log.line("triage: moved the journal's last line, which was unfinished, to dropped.txt")
  }

  log.cut_to(@end)
  log.sync()
}

// The entries are on the disk when this returns.
pub fn Journal.add(edit self, batch: [Entry]) {
  claim if succeeds { io.Appender.sync returned _ }
  claim before io.Appender.sync(_) { io.Appender.add returned _ }
  claim before io.Appender.add(_, _) { not io.Appender.sync called }

  path = path_in(@folder)
  var log = io.open_appender(path)
  if log.size != @end { fail io.error(path, :changed) }

  log.add("{json.encode(batch)}\n")
  log.sync()
  @end = log.size
}

// Passes on each entry. A worker may be running, and is only held up for a moment.
pub fn read(folder: Path, handle: fn(Entry) fails Refusal) {
  file = io.open(path_in(folder))
  file.lock(wait: 30s, shared: true)
  size = file.size()
  file.unlock()
  _ = read_batches(file, size, handle)
}

// Reads the first `size` bytes, and returns where their last whole batch ends.
fn read_batches(file: io.File, size: Size, handle: fn(Entry) fails Refusal) -> Size {
  var lines = streams.LineReader.new(system.no_limit), end: Size = 0
  while file.next_line(edit lines) and lines.at <= size {
    if lines.at == size and is_torn(lines.line_with_ending()) { break }

    batch = json.decode<List<Entry>>(lines.line()) catch e {
      fail Damaged { line: lines.number, reason: "{e}" }
    }

    for entry in batch {
      handle(entry) catch e { fail Damaged { line: lines.number, reason: e.reason } }
    }

    end = lines.at
  }

  end
}

// A power cut can lose the end of a line, or spoil its middle.
fn is_torn(line: [u8]) -> Bool {
  _ = json.parse(line) catch _ { return true }
  not line.ends_with("\n")
}
