// What the report prints, after a replay or beside a worker.
import tasks
import server/scenarios { read_file, run_command, start_command, wait }
import ./centers { case_file, example_center, severities }
import ./event_lines as event
import ./main {
  monday_events, on_monday, replay_command, report_rows, run, send, show_report, with_tool,
  write_config,
}

test "the report gives each contract's standing, and why a ticket is expected to be late"
    with scenarios {
  with_tool(() => {
    morning = monday_events.split('\n').list()[..7].join("\n")
    expect run_command("{replay_command} --report", input: morning).stdout == """
      Standing at 2027-01-11T09:01:00Z

      client  month    promise  tickets  met  missed  allowed  standing
      rhein   2027-01      60%        3    1       0        1  1 miss left
      thames  2027-01     100%        1    0       0        0  no misses left

      ticket  client  skill    minutes  due                   state
      R2      rhein   billing    1/120  2027-01-11T11:00:00Z  waiting, expected to be late: nobody qualified is free soon enough to finish it in time
      R3      rhein   billing    1/120  2027-01-11T11:00:00Z  waiting, expected to be late: nobody qualified is free soon enough to finish it in time
      T1      thames  billing    1/120  2027-01-11T11:00:00Z  with asha

      """
  })
}

test "a report counts the time since the worker stopped, and saves nothing" with scenarios {
  on_monday("09:00", () => {
    _ = run_command(run, input: event.open("A", "thames", "billing"))
    saved = read_file("data/journal.jsonl")
    wait(12h)
    expect run_command(show_report).stdout.lines()[3..] == [
      "thames  2027-01     100%        1    0       1        0  broken by 1",
      "",
      "ticket  client  skill    minutes  due   state",
      "A       thames  billing  480/120  late  waiting, with nobody qualified on duty",
    ]
    expect read_file("data/journal.jsonl") == saved
  })
}

test "a report says which tickets are on offer and which are paused" with scenarios {
  on_monday("09:00", () => {
    _ = run_command(
      run,
      input: event.open("A", "thames", "billing")
        + event.open("B", "thames", "billing")
        + event.ask("B"),
    )
    wait(5m)
    expect run_command(show_report).stdout.lines()[6..] == [
      "A       thames  billing    5/120  2027-01-11T11:00:00Z  offered to asha",
      "B       thames  billing    0/120  -                     paused for a question",
    ]
  })
}

test "the report keeps a client's severities together, and apart from a client with a name like theirs"
    with scenarios {
  on_monday("09:00", () => {
    write_config(severities().replace("plain", "gold/low"))
    input = event.open("A", "gold/low", "app", severity: "standard")
      + ["urgent", "high", "standard"]
        .map(name => event.open(name, "gold", "app", severity: name))
        .join("")
    expect run_command(run, input: input).exit_code == 0
    expect report_rows()[3..7] == [
      "gold 2027-01 50% 1 0 0 0 no misses left",
      "gold/high 2027-01 50% 1 0 0 0 no misses left",
      "gold/urgent 2027-01 100% 1 0 0 0 no misses left",
      "gold/low 2027-01 50% 1 0 0 0 no misses left",
    ]
  })
}

test "the report foresees a miss after a change of shift, as if one shift ran on" with scenarios {
  with_tool(() => {
    var one_shift = example_center().replace("10:00-18:00", "10:00-02:00")
    one_shift.staff["chitra"].skills = []
    write_config(each(one_shift, example_center()))
    until_1130 = case_file("change_of_shift.jsonl").lines()[..7].join("\n")
    report = run_command("{replay_command} --report", input: until_1130).stdout
    expect report.lines()[7..] == [
      "T1      thames  billing    0/120  2027-01-11T13:30:00Z  offered to asha",
      "T2      thames  billing    0/120  2027-01-11T13:30:00Z  waiting",
      "R       rhein   billing   30/120  2027-01-11T13:00:00Z  waiting, expected to be late: "
        + "gives way to T2: rhein can afford 1 miss, and thames has no misses to spare",
    ]
  })
}

test "reports run beside a busy worker, and see at least what it has announced" with scenarios {
  on_monday("09:00", () => {
    worker = start_command(run)
    send(worker, event.open("A", "thames", "billing"))
    _ = simulate(only: [], () => tasks.map_index(3, task => {
      for round in 0..3 {
        worker.type_text(event.open("T{task}{round}", "thames", "billing"))
        announced = worker.stdout().count(`"type":"opened"`)
        result = run_command(show_report)
        expect result.exit_code == 0 and result.stdout.count(" billing ") >= announced
      }
    }))

    worker.close_input()
    expect worker.wait_for_exit(1m) == 0
    expect run_command(show_report).stdout.count(" billing ") == 10
  })
}
