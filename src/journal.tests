import format
import system { FakeDisk, FakeLog }
import tasks
import ./entries { Fact, Refused }
import ./minutes { Stamp }

with Fs, Disk, FileInfo, FileControl = FakeDisk.new(), Log = FakeLog.new()

fn batch(numbers: [Int]) -> List<Entry> {
  numbers.map(line => Entry {
    at: Stamp { minute: 0 },
    fact: format.Flat(Fact.refused(Refused { line, reason: "" })),
  })
}

fn saved() -> List<Entry> {
  var found = List<Entry>()
  read("data", entry => found.push(entry))
  found
}

fn open_to_add() -> Journal {
  journal = Journal.open("data", _ => {})
  journal.repair()
  journal
}

fn add_batches(batches: [List<Int>]) {
  var journal = open_to_add()
  for numbers in batches { journal.add(batch(numbers)) }
}

test "a batch that's cut anywhere is dropped whole, and the journal goes on" {
  run_as_written()  // The shorter tests below are rerun with damaged inputs.
  add_batches([[1], [2, 3]])
  bytes = io.read("data/journal.jsonl")
  io.save("data/journal.jsonl", bytes[..each(bytes.find_or_end('\n') + 1..bytes.size)])
  expect saved() == batch([1])

  add_batches([[4]])
  expect saved() == batch([1, 4])
}

test "damage before the last line is refused, and left as it is" {
  add_batches([[1], [2]])
  Fs.files["data/journal.jsonl"][3] = 0
  before = copy Fs.files["data/journal.jsonl"]
  expect add_batches([[3]]) fails Damaged { line: 1, .. }
  expect Fs.files["data/journal.jsonl"] == before
}

test "a whole last line that can't be understood is refused, and not dropped as unfinished" {
  add_batches([[1], [2]])
  changed = io.read("data/journal.jsonl").replace(`"line":2`, `"line":"2"`)
  io.save("data/journal.jsonl", changed)
  expect add_batches([[3]]) fails Damaged { line: 2, .. }
  expect io.read("data/journal.jsonl") == changed
}

test "a batch that a killed worker hadn't synced is safe once the next one has taken it in" {
  add_batches([[1]])
  {
    var log = io.open_appender("data/journal.jsonl")
    log.add("{json.encode(batch([2]))}\n")
  }

  add_batches([])
  Disk.restart(each(0..10))
  expect saved() == batch([1, 2])
}

test "a journal that's removed isn't silently begun again" {
  var journal = open_to_add()
  journal.add(batch([1]))
  io.remove("data/journal.jsonl")
  expect journal.add(batch([2])) fails io.Error { reason: :changed, .. }
}

test "a power cut loses no batch that was added" {
  Disk.power_loss_after = each(0..20)
  var added = List<Int>()
  {
    var journal = open_to_add()
    for number in 0..4 {
      journal.add(batch(List.filled(100, number)))
      added.append(List.filled(100, number))
    }
  } catch _ {}

  Disk.restart(each(0..10))
  add_batches([])
  expect saved() == batch(added) or saved() == batch(added + List.filled(100, added.size / 100))
}

// The bytes of the folder's files.
fn on_disk() -> List<u8> {
  io.list_names("data").reversed().flat_map(name => io.read("data/{name}"))
}

test "a journal whose line endings were spoiled isn't erased" {
  add_batches([[1], [2], [3]])
  spoiled = io.read("data/journal.jsonl").replace("\n", "\r")
  io.save("data/journal.jsonl", spoiled)
  add_batches([])
  expect on_disk().contains(spoiled)
}

test "whatever the damage, opening a journal destroys none of it" (at: u8, damage: List<u8>) {
  add_batches([[1], [2], [3]])
  var spoiled = io.read("data/journal.jsonl")
  spoiled.truncate(Int(at))
  spoiled.extend(damage)
  io.save("data/journal.jsonl", spoiled)
  add_batches([]) catch Damaged(_) {}
  expect on_disk().starts_with(spoiled)
}

test "a reader doesn't see a batch that's being saved, and is then taken out again" {
  add_batches([[1]])
  (_, seen) = tasks.all(
    () => {
      var log = io.open_appender("data/journal.jsonl")
      end = log.size
      log.add("{json.encode(batch([2]))}\n")
      _ = tasks.sleep(2s)
      log.cut_to(end)
    },
    () => {
      _ = tasks.sleep(1s)
      saved()
    },
  )

  expect seen == batch([1])
}
