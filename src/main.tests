// These tests run the real main on a simulated machine. So do those in cases.tests, running.tests,
// restart.tests, changed_config.tests, wrong_clock.tests and report.tests, with the helpers here.
import json
import server/scenarios {
  CommandResult, HostProcess, checkpoint, move_clock, run_command, start_command, wait, write_file,
}
import ./centers { Center, skills, small_center }
import ./event_lines as event
import ./helpers { example, monday }
import ./minutes

pub const monday_events: [u8] = embed "../example/monday.jsonl"
const monday_entries: Str = embed "../test/monday.out"

pub const run = "run --config center.json --data data"
pub const replay_command = "replay --config center.json"
pub const show_report = "report --config center.json --data data"

pub fn with_tool(scene: fn()) {
  scenarios.run(main, autostart: false, files: [("center.json", example)], scene)
}

// Runs a scene that begins at this time on Monday.
pub fn on_monday(time: Str, scene: fn()) {
  with_tool(() => {
    move_clock(minutes.start_of(monday(time)) + 1s - Moment.from_ms(checkpoint().at))
    scene()
  })
}

pub fn write_config(center: Center) { write_file("center.json", center.text()) }

pub fn send(worker: HostProcess, line: Str) {
  worker.type_text(line)
  wait(1s)
}

// The time, type and staff of each entry.
pub fn gist(output: Str) -> List<Text> {
  output.lines().map(line => {
    entry = json.parse(line)
    staff = entry.at("staff").opt_text() else ""
    "{"{entry.at("at").text()[11..16]} {entry.at("type").text()} {staff}".trim_end()}"
  })
}

pub fn offers_of(id: Str) -> List<Text> {
  gist(run_command("history --data data {id}").stdout).filter(line => line.contains("offered"))
}

pub fn report_rows() -> List<Text> {
  run_command(show_report).stdout.lines().map(line => line.words().list().join(" "))
}

// Bala is on a long job from 09:00, and Asha is offered G1 at 09:05.
pub fn worker_with_bala_busy() -> HostProcess {
  write_config(small_center(2))
  worker = start_command(run)
  send(worker, event.open("LONG", "plain", "db"))
  send(worker, event.accept("LONG", "bala"))
  wait(5m)
  send(worker, event.open("G1", "gold", "app"))
  worker
}

// Asha takes ticket A at 09:00, as app, and it's reskilled at 09:20. The worker is left running.
pub fn reskill_in_hand(skill: Str, effort: Int? = none) -> HostProcess {
  write_config(skills())
  worker = start_command(run)
  send(worker, event.open("A", "gold", "app", severity: "standard"))
  send(worker, event.accept("A", "asha"))
  wait(20m)
  send(worker, event.reskill("A", skill, effort))
  worker
}

test "the example day is replayed" with scenarios {
  with_tool(() => {
    expect run_command(replay_command, input: monday_events)
      == CommandResult { stdout: monday_entries }
  })
}

const readme: Str = embed "../README.md"

test "README.md shows what its examples print" with scenarios {
  with_tool(() => {
    morning = monday_events.split('\n').list()[..6].join("\n")
    entries = run_command(replay_command, input: morning).stdout
    standing = run_command("{replay_command} --report", input: monday_events).stdout
    shown = readme.replace("\n    ", "\n")
    expect shown.contains("center.json\n{entries}\n")
      and shown.contains("monday.jsonl\n{standing}\n")
  })
}

test "a replay says which lines it refused, and goes on" with scenarios {
  with_tool(() => {
    input = concat(["\n", event.away("asha"), monday_events])
    result = run_command(replay_command, input: input)
    expect result.exit_code == 1 and result.stderr == "triage: lines refused: 1\n"
    expect result.stdout.lines()[0].contains(`"line":2,"reason":"in a replay, every event needs`)
    expect result.stdout.ends_with(monday_entries)
  })
}

test "a config that's missing or wrong stops the command" with scenarios {
  with_tool(() => {
    expect run_command("replay --config x")
      == CommandResult { exit_code: 2, stderr: "triage: \"x\": no such file or folder\n" }

    write_file("x", example.replace("Europe/Berlin", "Berlin"))
    expect run_command("replay --config x") == CommandResult {
      exit_code: 2,
      stderr: "triage: the config is wrong: client rhein: there's no time zone Berlin\n",
    }
  })
}

test "a second worker is turned away" with scenarios {
  on_monday("09:00", () => {
    send(start_command(run), event.open("A", "thames", "billing"))
    expect run_command(run)
      == CommandResult { exit_code: 2, stderr: "triage: another worker is using that folder\n" }
  })
}

test "the history is what the worker announced" with scenarios {
  on_monday("09:00", () => {
    announced = run_command(
      run,
      input: event.open("A", "thames", "billing") + event.open("B", "thames", "billing"),
    ).stdout
    expect run_command("history --data data") == CommandResult { stdout: announced }
    expect gist(run_command("history --data data A").stdout)
      == ["09:00 opened", "09:00 offered asha"]
  })
}

test "a ticket's history has every kind of entry about it, and no other" with scenarios {
  on_monday("09:00", () => {
    write_file("data/journal.jsonl", monday_entries.lines().map(line => "[{line}]\n").join(""))
    for id in ["R1", "R2", "R3", "T1"] {
      own = monday_entries.lines().filter(line => line.contains("\"ticket\":\"{id}\""))
      expect run_command("history --data data {id}").stdout.lines() == own
    }
  })
}

test "a ticket's history has its reskill, and the handover that it caused" with scenarios {
  on_monday("09:00", () => {
    _ = reskill_in_hand("net")
    expect run_command("history --data data A").stdout.lines()[3..] == [
      `{"type":"reskilled","at":"2027-01-11T09:20:00Z","ticket":"A","was":"app","skill":"net",`
        + `"effort_minutes":20}`,
      `{"type":"handover","at":"2027-01-11T09:20:00Z","ticket":"A","staff":"asha",`
        + `"cause":"not_qualified"}`,
    ]
  })
}
