// These tests run the real main on a simulated machine.
import json
import tasks
import server/scenarios {
  CommandResult, HostProcess, checkpoint, move_clock, power_loss, read_file, run_command,
  start_command, wait, write_file,
}
import ./centers { Center, Hours, Severity, example_center }
import ./event_lines as event
import ./helpers { example, monday }
import ./minutes

const monday_events: [u8] = embed "../example/monday.jsonl"
const monday_entries: Str = embed "../test/monday.out"

fn with_tool(scene: fn()) {
  scenarios.run(main, autostart: false, files: [("center.json", example)], scene)
}

test "the example day is replayed" with scenarios {
  with_tool(() => {
    expect run_command(replay_command, input: monday_events)
      == CommandResult { stdout: monday_entries }
  })
}

test "a replay says which lines it refused, and goes on" with scenarios {
  with_tool(() => {
    input = concat(["\n", event.away("asha"), monday_events])
    result = run_command(replay_command, input: input)
    expect result.exit_code == 1 and result.stderr == "triage: lines refused: 1\n"
    expect result.stdout.lines()[0].contains(`"line":2,"reason":"in a replay, every event needs`)
    expect result.stdout.ends_with(monday_entries)
  })
}

test "a config that's missing or wrong stops the command" with scenarios {
  with_tool(() => {
    expect run_command("replay --config x")
      == CommandResult { exit_code: 2, stderr: "triage: \"x\": no such file or folder\n" }

    write_file("x", example.replace("Europe/Berlin", "Berlin"))
    expect run_command("replay --config x") == CommandResult {
      exit_code: 2,
      stderr: "triage: the config is wrong: client rhein: there's no time zone Berlin\n",
    }
  })
}

test "the report gives each contract's standing, and why a ticket is expected to be late"
    with scenarios {
  with_tool(() => {
    morning = monday_events.split('\n').list()[..7].join("\n")
    expect run_command("{replay_command} --report", input: morning).stdout == """
      Standing at 2027-01-11T09:01:00Z

      client  month    promise  tickets  met  missed  allowed  standing
      rhein   2027-01      60%        3    1       0        1  1 miss left
      thames  2027-01     100%        1    0       0        0  no misses left

      ticket  client  skill    minutes  due                   state
      R2      rhein   billing    1/120  2027-01-11T11:00:00Z  waiting, expected to be late: nobody qualified is free soon enough to finish it in time
      R3      rhein   billing    1/120  2027-01-11T11:00:00Z  waiting, expected to be late: nobody qualified is free soon enough to finish it in time
      T1      thames  billing    1/120  2027-01-11T11:00:00Z  with asha

      """
  })
}

const run = "run --config center.json --data data"
const replay_command = "replay --config center.json"
const show_report = "report --config center.json --data data"

// Runs a scene that begins at this time on Monday.
fn on_monday(time: Str, scene: fn()) {
  with_tool(() => {
    move_clock(minutes.start_of(monday(time)) + 1s - Moment.from_ms(checkpoint().at))
    scene()
  })
}

fn send(worker: HostProcess, line: Str) {
  worker.type_text(line)
  wait(1s)
}

// The time, type and staff of each entry.
fn gist(output: Str) -> List<Text> {
  output.lines().map(line => {
    entry = json.parse(line)
    staff = entry.at("staff").opt_text() else ""
    "{"{entry.at("at").text()[11..16]} {entry.at("type").text()} {staff}".trim_end()}"
  })
}

test "the worker acts on timers while its input is silent" with scenarios {
  on_monday("12:15", () => {
    worker = start_command(run)
    send(worker, event.open("A", "thames", "billing"))
    wait(11m)
    send(worker, event.accept("A", "asha"))
    wait(5m)
    worker.close_input()
    expect worker.wait_for_exit(1s) == 0
    expect gist(worker.stdout()) == [
      "12:15 opened",
      "12:15 offered asha",
      "12:25 taken_back asha",
      "12:25 offered asha",
      "12:26 accepted asha",
      "12:30 handover asha",
      "12:30 offered chitra",
    ]
  })
}

test "an offer is taken back as soon as its last minute is over" with scenarios {
  on_monday("09:00", () => {
    worker = start_command(run)
    send(worker, event.open("A", "thames", "billing"))
    wait(9m + 57s)
    expect not worker.stdout().contains("taken_back")
    wait(2s)
    expect worker.stdout().contains("taken_back")
  })
}

test "a signal doesn't lose what the worker has read and is saving" with scenarios {
  on_monday("09:00", () => {
    worker = start_command(run)
    send(worker, event.open("A", "thames", "billing"))
    worker.type_text(event.open("B", "thames", "billing"))
    wait(each(0ms, 1ms, 2ms, 5ms, 20ms))
    worker.signal(:term)
    _ = worker.wait_for_exit(1m)
    expect worker.stderr() == ""
    expect run_command("history --data data").stdout == worker.stdout()
  })
}

test "a line may come in pieces, with a timer between them, and needs no last newline"
    with scenarios {
  on_monday("09:00", () => {
    worker = start_command(run)
    accept = event.accept("A", "asha")
    send(worker, event.open("A", "thames", "billing") + accept[..9])
    wait(10m)
    send(worker, accept[9..].trim_end())
    worker.close_input()
    expect worker.wait_for_exit(1s) == 0
    expect gist(worker.stdout())[2..]
      == ["09:10 taken_back asha", "09:10 offered asha", "09:10 accepted asha"]
  })
}

test "after a stop, a kill or a power cut, the next worker catches up" with scenarios {
  on_monday("12:00", () => {
    first = start_command(run)
    send(first, event.open("A", "thames", "billing"))
    send(first, event.accept("A", "asha"))
    match each(0..3) {
      0 => first.signal(:term)
      1 => first.signal(:kill)
      else => power_loss()
    }

    wait(3h)
    second = run_command(run)
    expect gist(second.stdout) == ["15:00 late", "15:00 handover asha", "15:00 offered chitra"]
    expect second.stdout.contains(`"from":"asha","used_minutes":180`)
  })
}

test "someone who has left the staff or lost a skill hands over" with scenarios {
  on_monday("09:00", () => {
    _ = run_command(run, input: event.open("A", "thames", "billing"))
    _ = run_command(run, input: event.accept("A", "asha"))
    var unskilled = example_center()
    unskilled.staff["asha"].skills = []
    write_config(each(example_center().replace("asha", "dev"), unskilled))
    expect run_command(run).stdout.contains(`"staff":"asha","cause":"not_qualified"`)
  })
}

// Ticket A is opened at 09:00 and paused from 09:30 to 10:00. This is the report at 10:30, on a
// config that has been changed since.
fn report_after_change(changed: Center) -> List<Text> {
  _ = run_command(run, input: event.open("A", "thames", "billing"))
  for line in [event.ask("A"), event.answer("A")] {
    wait(30m)
    _ = run_command(run, input: line)
  }

  wait(30m)
  write_config(changed)
  _ = run_command(run, input: event.open("B", "thames", "billing"))
  report_rows()
}

test "a ticket keeps the hours that it was promised" with scenarios {
  on_monday("09:00", () => {
    var center = example_center()
    center.clients["thames"].within_hours = 0.5
    report = report_after_change(center)
    expect report[3] == "thames 2027-01 100% 2 0 0 0 no misses left"
    expect report[6].starts_with("A thames billing 60/120 2027-01-11T11:30:00Z")
    expect report[7].starts_with("B thames billing 0/30 2027-01-11T11:00:00Z")
  })
}

test "a new calendar applies to the whole life of an unfinished ticket" with scenarios {
  on_monday("09:00", () => {
    report = report_after_change(example_center().replace("09:00-17:00", "09:20-17:00"))
    expect report[6].starts_with("A thames billing 40/120 2027-01-11T11:50:00Z")
  })
}

test "a new share applies to the tickets that were opened before it" with scenarios {
  on_monday("09:00", () => {
    var center = example_center()
    center.clients["thames"].share = 50
    expect report_after_change(center)[3] == "thames 2027-01 50% 2 0 0 1 1 miss left"
  })
}

test "a client that the journal names has to stay in the config" with scenarios {
  on_monday("09:00", () => {
    _ = run_command(run, input: event.open("A", "thames", "billing"))
    write_config(example_center().replace("thames", "severn"))
    expect run_command(run) == CommandResult {
      exit_code: 2,
      stderr: "triage: can't use line 1 of the journal: there's no client thames\n",
    }
  })
}

test "time doesn't go back when the machine's clock does" with scenarios {
  on_monday("09:00", () => {
    _ = run_command(run, input: event.open("A", "thames", "billing"))
    move_clock(-1h)
    expect gist(run_command(run, input: event.accept("A", "asha")).stdout)
      == ["09:00 accepted asha"]

    wait(90m)
    _ = run_command(run, input: event.away("bala"))
    move_clock(-1h)
    expect gist(run_command(run, input: event.back("bala")).stdout) == ["09:30 back bala"]
  })
}

test "a second worker is turned away" with scenarios {
  on_monday("09:00", () => {
    send(start_command(run), event.open("A", "thames", "billing"))
    expect run_command(run)
      == CommandResult { exit_code: 2, stderr: "triage: another worker is using that folder\n" }
  })
}

test "whatever fails, a ticket that was announced is kept, and a resent one counts once"
    with scenarios {
  on_monday("09:00", () => {
    _ = run_command(run, input: event.open("A", "thames", "billing"))
    first = simulate(() => run_command(run, input: event.open("B", "thames", "billing")))
    again = run_command(
      run,
      input: event.open("A", "thames", "billing") + event.open("B", "thames", "billing"),
    )
    expect again.stdout.contains("A has been opened before")
    expect not first.stdout.contains("opened") or again.stdout.contains("B has been opened before")
    expect (read_file("data/journal.jsonl") else "").count(`"type":"opened"`) == 2
  })
}

test "a damaged line never stops the worker" (position: u16, byte: u8) with scenarios {
  var input = copy monday_events
  input[Int(position) % input.size] = byte
  on_monday("13:00", () => {
    result = run_command(run, input: input)
    expect result.exit_code == Int(result.stdout.contains(`"type":"refused"`))
    expect run_command(run) == CommandResult {}
  })
}

test "the history is what the worker announced" with scenarios {
  on_monday("09:00", () => {
    announced = run_command(
      run,
      input: event.open("A", "thames", "billing") + event.open("B", "thames", "billing"),
    ).stdout
    expect run_command("history --data data") == CommandResult { stdout: announced }
    expect gist(run_command("history --data data A").stdout)
      == ["09:00 opened", "09:00 offered asha"]
  })
}

test "a ticket's history has every kind of entry about it, and no other" with scenarios {
  on_monday("09:00", () => {
    write_file("data/journal.jsonl", monday_entries.lines().map(line => "[{line}]\n").join(""))
    for id in ["R1", "R2", "R3", "T1"] {
      own = monday_entries.lines().filter(line => line.contains("\"ticket\":\"{id}\""))
      expect run_command("history --data data {id}").stdout.lines() == own
    }
  })
}

test "a report counts the time since the worker stopped, and saves nothing" with scenarios {
  on_monday("09:00", () => {
    _ = run_command(run, input: event.open("A", "thames", "billing"))
    saved = read_file("data/journal.jsonl")
    wait(12h)
    expect run_command(show_report).stdout.lines()[3..] == [
      "thames  2027-01     100%        1    0       1        0  broken by 1",
      "",
      "ticket  client  skill    minutes  due   state",
      "A       thames  billing  480/120  late  waiting, with nobody qualified on duty",
    ]
    expect read_file("data/journal.jsonl") == saved
  })
}

test "a report says which tickets are on offer and which are paused" with scenarios {
  on_monday("09:00", () => {
    _ = run_command(
      run,
      input: event.open("A", "thames", "billing")
        + event.open("B", "thames", "billing")
        + event.ask("B"),
    )
    wait(5m)
    expect run_command(show_report).stdout.lines()[6..] == [
      "A       thames  billing    5/120  2027-01-11T11:00:00Z  offered to asha",
      "B       thames  billing    0/120  -                     paused for a question",
    ]
  })
}

test "reports run beside a busy worker, and see at least what it has announced" with scenarios {
  on_monday("09:00", () => {
    worker = start_command(run)
    send(worker, event.open("A", "thames", "billing"))
    _ = simulate(only: [], () => tasks.map_index(3, task => {
      for round in 0..3 {
        worker.type_text(event.open("T{task}{round}", "thames", "billing"))
        announced = worker.stdout().count(`"type":"opened"`)
        result = run_command(show_report)
        expect result.exit_code == 0 and result.stdout.count(" billing ") >= announced
      }
    }))

    worker.close_input()
    expect worker.wait_for_exit(1m) == 0
    expect run_command(show_report).stdout.count(" billing ") == 10
  })
}

// A center in UTC, with ten minutes to accept. Gold may miss nothing, and plain half of its
// tickets. Its staff are the first of Asha, Bala and Chitra, and only Bala can do db.
fn small_center(staff: Size) -> Center {
  office = "mon-fri 09:00-17:00"
  var center = Center([("app", 30), ("db", 110)])
  center.add_client("gold", share: 100, within_hours: 2, hours: office)
  center.add_client("plain", share: 50, within_hours: 2, hours: office)
  people = [("asha", "app"), ("bala", "app db"), ("chitra", "app")]
  for (name, skills) in people[..staff] { center.hire(name, skills, office) }
  center
}

const cases = embed "../test/cases/"

fn case_file(name: Str) -> Str {
  (_, bytes) = cases.first_where(((file, _)) => file == name) else panic("a file in test/cases")
  bytes.utf8() else panic("text")
}

fn case_center(name: Str) -> Center { Center.read(case_file("{name}.json")) }

fn write_config(center: Center) { write_file("center.json", center.text()) }

// Replays NAME.jsonl in this center, and expects just what's in NAME.out.
fn expect_replay(name: Str, center: Center, as_report: Bool = false, exit_code: Int = 0) {
  with_tool(() => {
    write_config(center)
    command = if as_report { "{replay_command} --report" } else { "{replay_command}" }
    result = run_command(command, input: case_file("{name}.jsonl"))
    expect result.stdout == case_file("{name}.out") and result.exit_code == exit_code
  })
}

test "a missed offer is made again, while a colleague is on a long job" with scenarios {
  expect_replay("offered_again", small_center(2))
}

test "each missed offer makes the wait longer, and a colleague who comes free goes first"
    with scenarios {
  expect_replay("longer_waits", small_center(2))
}

test "the wait counts everyone's missed offers, and ends with whoever has missed fewest"
    with scenarios {
  expect_replay("two_absent", small_center(3))
}

// Bala is on a long job from 09:00, and Asha is offered G1 at 09:05.
fn worker_with_bala_busy() -> HostProcess {
  write_config(small_center(2))
  worker = start_command(run)
  send(worker, event.open("LONG", "plain", "db"))
  send(worker, event.accept("LONG", "bala"))
  wait(5m)
  send(worker, event.open("G1", "gold", "app"))
  worker
}

fn offers_of(id: Str) -> List<Text> {
  gist(run_command("history --data data {id}").stdout).filter(line => line.contains("offered"))
}

test "the worker wakes when a wait is up, with no event" with scenarios {
  on_monday("09:00", () => {
    _ = worker_with_bala_busy()
    wait(95m)
    expect offers_of("G1")
      == ["09:05", "09:25", "09:55", "10:35"].map(time => "{time} offered asha")
  })
}

test "a restart doesn't begin the wait again" with scenarios {
  on_monday("09:00", () => {
    first = worker_with_bala_busy()
    wait(40m)
    first.signal(each(:term, :kill))
    wait(5m)
    _ = start_command(run)
    wait(10m)
    expect offers_of("G1") == ["09:05", "09:25", "09:55"].map(time => "{time} offered asha")
  })
}

test "a wait counts from when the offer was taken back, if the worker was down when it ran out"
    with scenarios {
  on_monday("09:00", () => {
    worker_with_bala_busy().signal(:kill)
    wait(25m)
    _ = start_command(run)
    wait(15m)
    expect offers_of("G1") == ["09:05 offered asha", "09:40 offered asha"]
  })
}

const from_the_future = `[{"type":"back","at":"2099-01-05T09:00:00Z","staff":"asha"}]` + "\n"

test "a journal from the future stops the worker and the report, and is left as it is"
    with scenarios {
  on_monday("09:00", () => {
    write_config(small_center(1))
    journal = from_the_future + each("", `[{"type":"aw`)
    write_file("data/journal.jsonl", journal)
    expect run_command(each(run, show_report), input: event.open("G1", "gold", "app"))
      == CommandResult {
        exit_code: 2,
        stderr: "triage: the machine's clock, 2027-01-11T09:00:00Z, is more than 60 minutes behind "
          + "the worker's time, 2099-01-05T09:00:00Z\n",
      }

    expect read_file("data/journal.jsonl") == journal and read_file("data/dropped.txt") is none
    expect gist(run_command("history --data data").stdout) == ["09:00 back asha"]
  })
}

test "a worker stops when a clock that was ahead is put right, and the journal can be mended"
    with scenarios {
  on_monday("09:00", () => {
    worker = start_command(run)
    send(worker, event.open("A", "thames", "billing") + event.ask("A"))
    move_clock(365 * 24h)
    send(worker, event.open("B", "thames", "billing"))
    move_clock(-365 * 24h)
    expect worker.wait_for_exit(61s) == 2

    // This is what README.md says to do.
    lines = (read_file("data/journal.jsonl") else panic("a journal")).lines()
    kept = lines.filter(line => not line.contains(`"at":"2028`))
    write_file("data/journal.jsonl", kept.map(line => "{line}\n").join(""))
    expect gist(run_command(run, input: event.open("B", "thames", "billing")).stdout)
      == ["09:01 opened", "09:01 offered asha"]
    expect gist(run_command("history --data data A").stdout) == ["09:00 opened", "09:00 asked"]
  })
}

// What first meets a clock that has gone back.
type Witness = new_worker | new_report | next_event | wrong_line | end_of_input | idle_worker

// The worker's time is 09:00. Either the command goes on at that time, or it says why it can't, and
// saves and prints nothing more.
fn expect_time_stands_or_stops(behind: Int, witness: Witness) {
  on_monday("09:00", () => {
    var process = start_command(run)
    send(process, event.open("A", "thames", "billing"))
    saved = read_file("data/journal.jsonl")
    move_clock(-1m * behind)
    if witness is :new_worker | :new_report {
      process.signal(:kill)
      _ = process.wait_for_exit(1s)
      process = start_command(if witness is :new_worker { run } else { show_report })
    }

    printed = process.stdout()
    match witness {
      :new_worker | :next_event => process.type_text(event.accept("A", "asha"))
      :wrong_line => process.type_text("?\n")
      :idle_worker => {
        // A minute passes, but the clock is held back.
        for _ in 0..3 {
          wait(20s)
          move_clock(-20s)
        }

        expect process.wait_for_exit(1s) == if behind > 60 { 2 } else { none }
      }
      :new_report | :end_of_input => {}
    }

    process.close_input()
    exit_code = process.wait_for_exit(1s)
    news = process.stdout()[printed.size..]
    if behind <= 60 {
      expect exit_code == Int(witness is :wrong_line)
      expect news.count("2027-01-11T09:00:00Z") == Int(witness is not :end_of_input | :idle_worker)
      return
    }

    expect exit_code == 2 and news == "" and read_file("data/journal.jsonl") == saved
    clock = minutes.Stamp { minute: monday("09:00") - behind }
    expect process.stderr().contains("{clock}")
      and process.stderr().contains("2027-01-11T09:00:00Z")
  })
}

test "a clock may be just 60 minutes behind" with scenarios {
  expect_time_stands_or_stops(each(60, 61), each(Witness.all))
}

test "time never stands still for more than an hour" (behind: u16, witness: Witness)
    with scenarios {
  expect_time_stands_or_stops(Int(behind), witness)
}

test "a refused accept doesn't have that minute's offers made early" with scenarios {
  expect_replay("refused_accept", small_center(1), exit_code: 1)
}

test "a miss is spent for another contract's margin, when that's a minute short" with scenarios {
  expect_replay("margin_kept", small_center(1))
}

test "no miss is spent for a margin that just fits" with scenarios {
  expect_replay("margin_just_fits", small_center(1))
}

test "a worker whose clock is right repairs the journal, even with nothing to save" with scenarios {
  on_monday("09:00", () => {
    write_file("data/journal.jsonl", `[{"type":"aw`)
    expect run_command(run).exit_code == 0 and read_file("data/journal.jsonl") == ""
    expect (read_file("data/dropped.txt") else "").starts_with(`[{"type":"aw`)
  })
}

// Asha alone serves gold, which has 4 hours, 2 if it's high and 1 if it's urgent, and plain.
fn severities() -> Center { case_center("severities") }

test "a ticket gets its severity's hours, and its miss counts there" with scenarios {
  expect_replay("own_hours", severities())
}

test "between one client's equal tickets, the severity with no misses left goes first"
    with scenarios {
  expect_replay("own_allowance", severities())
}

fn report_rows() -> List<Text> {
  run_command(show_report).stdout.lines().map(line => line.words().list().join(" "))
}

test "the report keeps a client's severities together, and apart from a client with a name like theirs"
    with scenarios {
  on_monday("09:00", () => {
    write_config(severities().replace("plain", "gold/low"))
    input = event.open("A", "gold/low", "app", severity: "standard")
      + ["urgent", "high", "standard"]
        .map(name => event.open(name, "gold", "app", severity: name))
        .join("")
    expect run_command(run, input: input).exit_code == 0
    expect report_rows()[3..7] == [
      "gold 2027-01 50% 1 0 0 0 no misses left",
      "gold/high 2027-01 50% 1 0 0 0 no misses left",
      "gold/urgent 2027-01 100% 1 0 0 0 no misses left",
      "gold/low 2027-01 50% 1 0 0 0 no misses left",
    ]
  })
}

test "a severity that a ticket was opened with has to stay in the config" with scenarios {
  on_monday("09:00", () => {
    write_config(severities())
    _ = run_command(run, input: event.open("A", "gold", "app", severity: "high"))
    write_config(severities().replace("high", "low"))
    expect run_command(each(run, show_report)) == CommandResult {
      exit_code: 2,
      stderr: "triage: can't use line 1 of the journal: gold has no severity high\n",
    }
  })
}

test "a raised ticket gets the new hours from now, but no more than it had" with scenarios {
  expect_replay("raised", severities())
}

test "a ticket that's lowered and raised again doesn't get its hours twice" with scenarios {
  expect_replay("raised_again", severities())
}

test "a regrade can be backdated to when the ticket was on time, and gives the miss back"
    with scenarios {
  expect_replay("backdated_regrade", severities(), exit_code: 1)
}

test "a regraded ticket takes its allowance with it, even if that breaks a promise" with scenarios {
  expect_replay("regraded_report", severities(), as_report: true)
}

test "a severity or a regrade that doesn't fit is refused" with scenarios {
  expect_replay("refused_regrades", severities(), exit_code: 1)
}

test "a severity that only a finished ticket's regrade names has to stay in the config"
    with scenarios {
  on_monday("09:00", () => {
    write_config(severities())
    write_file("data/journal.jsonl", case_file("lost_severity.journal"))
    expect run_command(each(run, show_report)) == CommandResult {
      exit_code: 2,
      stderr: "triage: can't use line 1 of the journal: gold has no severity critical\n",
    }
  })
}

// Ticket A is urgent from 09:00 to 09:50, and then standard. At 10:00, the config is changed.
fn lower_then_change(changed: Center) {
  write_config(severities())
  _ = run_command(run, input: event.open("A", "gold", "app", severity: "urgent"))
  wait(50m)
  expect run_command(run, input: event.regrade("A", "standard")).exit_code == 0
  wait(10m)
  write_config(changed)
}

test "the minutes spent at a severity survive a restart, and come off its present hours"
    with scenarios {
  (hours, promised): (Hours, Int) = each((1, 70), (2, 130), (0.5, 60))
  on_monday("09:00", () => {
    var center = severities()
    center.clients["gold"].severities["urgent"].within_hours = hours
    lower_then_change(center)
    expect run_command(run, input: event.regrade("A", "urgent")).exit_code == 0
    expect report_rows()[6].starts_with("A gold/urgent app 60/{promised} ")
    expect gist(run_command("history --data data A").stdout).filter(line => line.contains("regr"))
      == ["09:50 regraded", "10:00 regraded"]
  })
}

test "a regraded ticket keeps its promised minutes, and a promise that it left has no row"
    with scenarios {
  on_monday("09:00", () => {
    var center = severities()
    edit gold = center.clients["gold"]
    (gold.share, gold.within_hours) = (0, 3)
    lower_then_change(center)
    report = report_rows()
    expect report[3..5] == ["gold 2027-01 0% 1 0 0 1 1 miss left", ""]
    expect report[6].starts_with("A gold app 60/240 2027-01-11T13:00:00Z")
  })
}

test "a new calendar recounts the minutes that were spent at a severity" with scenarios {
  on_monday("09:00", () => {
    lower_then_change(severities().replace("09:00-17:00", "09:20-17:00"))
    expect run_command(run, input: event.regrade("A", "urgent")).stdout
      .contains(`"used_minutes":40,"promised_minutes":70`)
  })
}

test "a saved regrade stands, even if the ticket was late then by a new calendar" with scenarios {
  on_monday("07:00", () => {
    write_config(severities())
    _ = run_command(run, input: event.open("A", "gold", "app", severity: "urgent"))
    wait(150m)
    _ = run_command(run, input: event.regrade("A", "high"))
    write_config(severities().replace("09:00-17:00", "07:00-17:00"))
    expect gist(run_command(run).stdout) == ["09:30 late"]
    expect report_rows()[6].starts_with("A gold/high app 150/120 late")
  })
}

// Asha does app and db by day, and Meera does net in the evening. Those take 30, 60 and 20 minutes.
fn skills() -> Center { case_center("skills") }

test "a reskilled ticket is offered by its new skill, with the clock that it had" with scenarios {
  expect_replay("reskilled_waiting", skills())
}

test "a reskill takes effect when it arrives, and a qualified holder carries on" with scenarios {
  expect_replay("reskilled_in_hand", skills())
}

test "an offer to someone who has the new skill runs to its usual end" with scenarios {
  expect_replay("reskilled_on_offer", skills())
}

test "a reskilled ticket stays paused, and its answer can be backdated" with scenarios {
  expect_replay("reskilled_paused", skills())
}

test "a reskilled ticket stays late, and has the new skill's late share" with scenarios {
  expect_replay("reskilled_late", skills())
}

test "the plan goes by the new skill's usual minutes" with scenarios {
  expect_replay("reskilled_deferred", skills())
}

test "the plan and the report go by a reskill's own estimate and skill" with scenarios {
  expect_replay("reskilled_report", skills(), as_report: true)
}

test "a reskill that doesn't fit is refused" with scenarios {
  expect_replay("refused_reskills", skills(), exit_code: 1)
}

// Asha takes ticket A at 09:00, as app, and it's reskilled at 09:20. The worker is left running.
fn reskill_in_hand(skill: Str, effort: Int? = none) -> HostProcess {
  write_config(skills())
  worker = start_command(run)
  send(worker, event.open("A", "gold", "app", severity: "standard"))
  send(worker, event.accept("A", "asha"))
  wait(20m)
  send(worker, event.reskill("A", skill, effort))
  worker
}

test "the new skill and estimate survive a stop, a kill or a power cut" with scenarios {
  // At 09:30, Asha has done 30 minutes of A, and B's 30 just fit after another 210.
  (effort, fits) = each((210, true), (211, false))
  on_monday("09:00", () => {
    worker = reskill_in_hand("db", effort + 30)
    match each(0..3) {
      0 => worker.signal(:term)
      1 => worker.signal(:kill)
      else => power_loss()
    }

    wait(10m)
    expect gist(
      run_command(run, input: event.open("B", "gold", "app", severity: "standard")).stdout
    ) == ["09:30 opened"]
    report = report_rows()
    expect report[6] == "A gold db 30/240 2027-01-11T13:00:00Z with asha"
    expect report[7].ends_with("waiting") == fits
  })
}

test "a ticket's history has its reskill, and the handover that it caused" with scenarios {
  on_monday("09:00", () => {
    _ = reskill_in_hand("net")
    expect run_command("history --data data A").stdout.lines()[3..] == [
      `{"type":"reskilled","at":"2027-01-11T09:20:00Z","ticket":"A","was":"app","skill":"net",`
        + `"effort_minutes":20}`,
      `{"type":"handover","at":"2027-01-11T09:20:00Z","ticket":"A","staff":"asha",`
        + `"cause":"not_qualified"}`,
    ]
  })
}

test "a ticket keeps a skill that has left the config, until it's reskilled again" with scenarios {
  on_monday("09:00", () => {
    reskill_in_hand("net").signal(:kill)
    wait(1s)
    write_config(skills().replace("net", "web"))
    expect report_rows()[6].starts_with("A gold net 20/240 ")

    expect run_command(run, input: event.reskill("A", "net")).stdout
      .contains("there's no skill net")
    expect gist(run_command(run, input: event.reskill("A", "db")).stdout)
      == ["09:20 reskilled", "09:20 offered asha"]
  })
}

// Asha does app and db, and Bala app and net, at all hours. Gold has 90 minutes and may miss
// nothing. Bulk has 8 hours, and may miss half of its tickets.
fn experts() -> Center { case_center("experts") }

// The same, where gold has the severity urgent, and bulk has this name.
fn experts_with_client(name: Str) -> Center {
  var center = experts().replace("bulk", name)
  center.clients["gold"].severities["urgent"] = Severity { share: 90, within_hours: 1 }
  center
}

test "a client can't have the name of another's severity, even if a journal uses both"
    with scenarios {
  on_monday("09:00", () => {
    write_config(experts_with_client("bulk"))
    input = event.open("A", "gold", "app", severity: "urgent")
      + event.open("B", "bulk", "app", severity: "standard")
    expect run_command(run, input: input).exit_code == 0
    journal = read_file("data/journal.jsonl") else panic("a journal")
    write_file("data/journal.jsonl", journal.replace("bulk", "gold/urgent"))
    write_config(experts_with_client("gold/urgent"))
    expect run_command(each(run, show_report, "{replay_command} --report")) == CommandResult {
      exit_code: 2,
      stderr: "triage: the config is wrong: two promises would be called gold/urgent\n",
    }
  })
}

test "a client's name may have a slash" with scenarios {
  expect_replay("slash_in_name", experts_with_client("gold/asia"), as_report: true)
}

// So many of bulk's tickets, then any lines `between`, and then one of gold's.
fn bulk_then_gold(count: Size, between: Str = "") -> Text {
  bulk = List.filled_by(count, number => event.open("B{number}", "bulk", "app"))
  bulk.join("") + between + event.open("G1", "gold", "app")
}

test "the last ticket of a long file is weighed with the others" with scenarios {
  on_monday("09:00", () => {
    write_config(experts())
    expect run_command(run, input: bulk_then_gold(each(900, 1100))).exit_code == 0
    expect offers_of("G1") == ["09:00 offered asha"]
  })
}

fn blank_kilobytes(count: Size) -> Text { "{" ".repeat(1023)}\n".repeat(count) }

type Arrival = at_first_start | at_restart | while_idle

test "no offer is made while input is waiting, however much there is and whenever it comes"
    with scenarios {
  on_monday("09:00", () => {
    (arrival, size) = (each(Arrival.all), each(0, 1, 63, 64, 65, 128, 300))
    if arrival is :at_restart {
      var without_app = experts()
      for _, edit person in without_app.staff { person.skills.retain(skill => skill != "app") }
      write_config(without_app)
      earlier = ["X", "Y"].map(id => event.open(id, "bulk", "app", severity: "standard")).join("")
      expect run_command(run, input: earlier).exit_code == 0
    }

    write_config(experts())
    worker = start_command(run)
    if arrival is :while_idle { wait(10s) }
    send(worker, bulk_then_gold(2, between: blank_kilobytes(size)))
    (before, _) = worker.stdout().cut_text(`"offered"`)
    expect before.count(`"opened"`) == 3 and offers_of("G1") == ["09:00 offered asha"]
  })
}

test "a sender who never pauses holds the offers up for five seconds" with scenarios {
  on_monday("09:00", () => {
    worker = start_command(run)
    wait(each(0s, 20s))
    worker.type_text(event.open("A", "thames", "billing"))
    for tenth in 1..=52 {
      for _ in 0..20 {
        worker.type_text(blank_kilobytes(4))
        wait(5ms)
      }

      if tenth < 50 { expect not worker.stdout().contains("offered") }
    }

    expect gist(worker.stdout()) == ["09:00 opened", "09:00 offered asha"]
  })
}

test "a large backlog's plan is made again after an event, and as time passes" with scenarios {
  on_monday("09:00", () => {
    write_config(experts())
    worker = start_command(run)
    send(worker, bulk_then_gold(1100))
    send(worker, event.open("LONG", "gold", "app", effort: 91))
    send(worker, event.finish("B0"))
    expect gist(run_command("history --data data LONG").stdout).last() == "09:00 deferred"

    // Nobody accepts G1, and after 09:30 it can't be on time.
    wait(45m)
    expect gist(run_command("history --data data G1").stdout).last() == "09:40 deferred"
  })
}

test "a contract's last miss isn't spent for a ticket that's given up too" with scenarios {
  expect_replay("last_miss", example_center(), as_report: true)
}

test "a pressing ticket goes to someone who stays, even if its last worker is free" with scenarios {
  var overlapping = example_center().replace("18:00-02:00", "16:00-02:00")
  overlapping.clients["rhein"].within_hours = 16
  expect_replay(each("leaving", "last_worker_leaving"), overlapping, as_report: true)
}

test "before a change of shift, the miss falls on the contract that can afford it" with scenarios {
  expect_replay("change_of_shift", example_center(), as_report: true)
}

test "the report foresees a miss after a change of shift, as if one shift ran on" with scenarios {
  with_tool(() => {
    var one_shift = example_center().replace("10:00-18:00", "10:00-02:00")
    one_shift.staff["chitra"].skills = []
    write_config(each(one_shift, example_center()))
    until_1130 = case_file("change_of_shift.jsonl").lines()[..7].join("\n")
    report = run_command("{replay_command} --report", input: until_1130).stdout
    expect report.lines()[7..] == [
      "T1      thames  billing    0/120  2027-01-11T13:30:00Z  offered to asha",
      "T2      thames  billing    0/120  2027-01-11T13:30:00Z  waiting",
      "R       rhein   billing   30/120  2027-01-11T13:00:00Z  waiting, expected to be late: "
        + "gives way to T2: rhein can afford 1 miss, and thames has no misses to spare",
    ]
  })
}

test "a late ticket leaves the only expert free, if a colleague can take it" with scenarios {
  expect_replay("only_expert", experts(), as_report: true)
}

test "a late ticket gets its share first, if only the expert can take it" with scenarios {
  expect_replay("late_share_first", experts(), as_report: true)
}

test "a pause, a holiday and a change of clocks each move the deadline" with scenarios {
  expect_replay("holiday_pause", example_center())
}

test "a ticket stays paused until both of its questions are answered" with scenarios {
  expect_replay("two_questions", example_center(), as_report: true)
}

test "a ticket's clock runs on through an absence and a change of shift" with scenarios {
  expect_replay("away_and_handover", example_center())
}

test "a reskill hands the ticket to someone who has the new skill" with scenarios {
  expect_replay("reskilled_handover", example_center())
}

test "tickets of the same minute can belong to different months" with scenarios {
  expect_replay("own_months", example_center(), as_report: true)
}

test "between one contract's tickets, the longer gives way" with scenarios {
  expect_replay("longer_gives_way", example_center())
}

test "a large round gives the oldest late ticket its share, and the other goes last"
    with scenarios {
  expect_replay("usual_order", case_center("large_team"))
}

test "someone whom a revision passed over and left idle gets their ticket after all"
    with scenarios {
  expect_replay("passed_over", case_center("one_leaving"))
}
