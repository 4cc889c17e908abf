// These tests run the real main on a simulated machine.
import server/scenarios { CommandResult, run_command, write_file }
import ./helpers { example }

const monday: [u8] = embed "../example/monday.jsonl"
const monday_entries: Str = embed "../test/monday.out"

fn with_tool(scene: fn()) {
  scenarios.run(main, autostart: false, files: [("center.json", example)], scene)
}

test "the example day is replayed" with scenarios {
  with_tool(() => {
    expect run_command("replay --config center.json", input: monday)
      == CommandResult { stdout: monday_entries }
  })
}

test "a replay says which lines it refused, and goes on" with scenarios {
  with_tool(() => {
    input = concat(["\n", `{"type":"away","staff":"asha"}`, "\n", monday])
    result = run_command("replay --config center.json", input: input)
    expect result.exit_code == 1 and result.stderr == "triage: lines refused: 1\n"
    expect result.stdout.lines()[0].contains(`"line":2,"reason":"in a replay, every event needs`)
    expect result.stdout.ends_with(monday_entries)
  })
}

test "a config that's missing or wrong stops the command" with scenarios {
  with_tool(() => {
    expect run_command("replay --config x")
      == CommandResult { exit_code: 2, stderr: "triage: \"x\": no such file or folder\n" }

    write_file("x", example.replace("Europe/Berlin", "Berlin"))
    expect run_command("replay --config x") == CommandResult {
      exit_code: 2,
      stderr: "triage: the config is wrong: client rhein: there's no time zone Berlin\n",
    }
  })
}

test "the report gives each contract's standing, and why a ticket is expected to be late"
    with scenarios {
  with_tool(() => {
    morning = monday.split('\n').list()[..7].join("\n")
    expect run_command("replay --config center.json --report", input: morning).stdout == """
      Standing at 2027-01-11T09:01:00Z

      client  month    promise  tickets  met  missed  allowed  standing
      rhein   2027-01      60%        3    1       0        1  1 miss left
      thames  2027-01     100%        1    0       0        0  no misses left

      ticket  client  skill    minutes  due                   state
      R2      rhein   billing    1/120  2027-01-11T11:00:00Z  waiting, expected to be late: nobody qualified is free soon enough to finish it in time
      R3      rhein   billing    1/120  2027-01-11T11:00:00Z  waiting, expected to be late: nobody qualified is free soon enough to finish it in time
      T1      thames  billing    1/120  2027-01-11T11:00:00Z  with asha

      """
  })
}
