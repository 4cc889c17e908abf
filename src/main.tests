// These tests run the real main on a simulated machine.
import server/scenarios { CommandResult, run_command, write_file }
import ./helpers { example }

const monday: [u8] = embed "../example/monday.jsonl"
const monday_entries: Str = embed "../test/monday.out"

fn with_tool(scene: fn()) {
  scenarios.run(main, autostart: false, files: [("center.json", example)], scene)
}

test "the example day is replayed" with scenarios {
  with_tool(() => {
    expect run_command("replay --config center.json", input: monday)
      == CommandResult { stdout: monday_entries }
  })
}

test "a replay says which lines it refused, and goes on" with scenarios {
  with_tool(() => {
    input = concat(["\n", `{"type":"away","staff":"asha"}`, "\n", monday])
    result = run_command("replay --config center.json", input: input)
    expect result.exit_code == 1 and result.stderr == "triage: lines refused: 1\n"
    expect result.stdout.lines()[0].contains(`"line":2,"reason":"in a replay, every event needs`)
    expect result.stdout.ends_with(monday_entries)
  })
}

test "a config that's missing or wrong stops the command" with scenarios {
  with_tool(() => {
    expect run_command("replay --config x")
      == CommandResult { exit_code: 2, stderr: "triage: \"x\": no such file or folder\n" }

    write_file("x", example.replace("Europe/Berlin", "Berlin"))
    expect run_command("replay --config x") == CommandResult {
      exit_code: 2,
      stderr: "triage: the config is wrong: client rhein: there's no time zone Berlin\n",
    }
  })
}
