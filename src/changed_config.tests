// What happens to saved tickets when the config is changed between runs.
import server/scenarios { CommandResult, read_file, run_command, wait, write_file }
import ./centers {
  Center, Hours, case_file, example_center, experts_with_client, severities, skills,
}
import ./event_lines as event
import ./main {
  gist, on_monday, replay_command, report_rows, reskill_in_hand, run, show_report, write_config,
}

test "someone who has left the staff or lost a skill hands over" with scenarios {
  on_monday("09:00", () => {
    _ = run_command(run, input: event.open("A", "thames", "billing"))
    _ = run_command(run, input: event.accept("A", "asha"))
    var unskilled = example_center()
    unskilled.staff["asha"].skills = []
    write_config(each(example_center().replace("asha", "dev"), unskilled))
    expect run_command(run).stdout.contains(`"staff":"asha","cause":"not_qualified"`)
  })
}

// Ticket A is opened at 09:00 and paused from 09:30 to 10:00. This is the report at 10:30, on a
// config that has been changed since.
fn report_after_change(changed: Center) -> List<Text> {
  _ = run_command(run, input: event.open("A", "thames", "billing"))
  for line in [event.ask("A"), event.answer("A")] {
    wait(30m)
    _ = run_command(run, input: line)
  }

  wait(30m)
  write_config(changed)
  _ = run_command(run, input: event.open("B", "thames", "billing"))
  report_rows()
}

test "a ticket keeps the hours that it was promised" with scenarios {
  on_monday("09:00", () => {
    var center = example_center()
    center.clients["thames"].within_hours = 0.5
    report = report_after_change(center)
    expect report[3] == "thames 2027-01 100% 2 0 0 0 no misses left"
    expect report[6].starts_with("A thames billing 60/120 2027-01-11T11:30:00Z")
    expect report[7].starts_with("B thames billing 0/30 2027-01-11T11:00:00Z")
  })
}

test "a new calendar applies to the whole life of an unfinished ticket" with scenarios {
  on_monday("09:00", () => {
    report = report_after_change(example_center().replace("09:00-17:00", "09:20-17:00"))
    expect report[6].starts_with("A thames billing 40/120 2027-01-11T11:50:00Z")
  })
}

test "a new share applies to the tickets that were opened before it" with scenarios {
  on_monday("09:00", () => {
    var center = example_center()
    center.clients["thames"].share = 50
    expect report_after_change(center)[3] == "thames 2027-01 50% 2 0 0 1 1 miss left"
  })
}

test "a client that the journal names has to stay in the config" with scenarios {
  on_monday("09:00", () => {
    _ = run_command(run, input: event.open("A", "thames", "billing"))
    write_config(example_center().replace("thames", "severn"))
    expect run_command(run) == CommandResult {
      exit_code: 2,
      stderr: "triage: can't use line 1 of the journal: there's no client thames\n",
    }
  })
}

test "a severity that a ticket was opened with has to stay in the config" with scenarios {
  on_monday("09:00", () => {
    write_config(severities())
    _ = run_command(run, input: event.open("A", "gold", "app", severity: "high"))
    write_config(severities().replace("high", "low"))
    expect run_command(each(run, show_report)) == CommandResult {
      exit_code: 2,
      stderr: "triage: can't use line 1 of the journal: gold has no severity high\n",
    }
  })
}

test "a severity that only a finished ticket's regrade names has to stay in the config"
    with scenarios {
  on_monday("09:00", () => {
    write_config(severities())
    write_file("data/journal.jsonl", case_file("lost_severity.journal"))
    expect run_command(each(run, show_report)) == CommandResult {
      exit_code: 2,
      stderr: "triage: can't use line 1 of the journal: gold has no severity critical\n",
    }
  })
}

test "a client can't have the name of another's severity, even if a journal uses both"
    with scenarios {
  on_monday("09:00", () => {
    write_config(experts_with_client("bulk"))
    input = event.open("A", "gold", "app", severity: "urgent")
      + event.open("B", "bulk", "app", severity: "standard")
    expect run_command(run, input: input).exit_code == 0
    journal = read_file("data/journal.jsonl") else panic("a journal")
    write_file("data/journal.jsonl", journal.replace("bulk", "gold/urgent"))
    write_config(experts_with_client("gold/urgent"))
    expect run_command(each(run, show_report, "{replay_command} --report")) == CommandResult {
      exit_code: 2,
      stderr: "triage: the config is wrong: two promises would be called gold/urgent\n",
    }
  })
}

// Ticket A is urgent from 09:00 to 09:50, and then standard. At 10:00, the config is changed.
fn lower_then_change(changed: Center) {
  write_config(severities())
  _ = run_command(run, input: event.open("A", "gold", "app", severity: "urgent"))
  wait(50m)
  expect run_command(run, input: event.regrade("A", "standard")).exit_code == 0
  wait(10m)
  write_config(changed)
}

test "the minutes spent at a severity survive a restart, and come off its present hours"
    with scenarios {
  (hours, promised): (Hours, Int) = each((1, 70), (2, 130), (0.5, 60))
  on_monday("09:00", () => {
    var center = severities()
    center.clients["gold"].severities["urgent"].within_hours = hours
    lower_then_change(center)
    expect run_command(run, input: event.regrade("A", "urgent")).exit_code == 0
    expect report_rows()[6].starts_with("A gold/urgent app 60/{promised} ")
    expect gist(run_command("history --data data A").stdout).filter(line => line.contains("regr"))
      == ["09:50 regraded", "10:00 regraded"]
  })
}

test "a regraded ticket keeps its promised minutes, and a promise that it left has no row"
    with scenarios {
  on_monday("09:00", () => {
    var center = severities()
    edit gold = center.clients["gold"]
    (gold.share, gold.within_hours) = (0, 3)
    lower_then_change(center)
    report = report_rows()
    expect report[3..5] == ["gold 2027-01 0% 1 0 0 1 1 miss left", ""]
    expect report[6].starts_with("A gold app 60/240 2027-01-11T13:00:00Z")
  })
}

test "a new calendar recounts the minutes that were spent at a severity" with scenarios {
  on_monday("09:00", () => {
    lower_then_change(severities().replace("09:00-17:00", "09:20-17:00"))
    expect run_command(run, input: event.regrade("A", "urgent")).stdout
      .contains(`"used_minutes":40,"promised_minutes":70`)
  })
}

test "a saved regrade stands, even if the ticket was late then by a new calendar" with scenarios {
  on_monday("07:00", () => {
    write_config(severities())
    _ = run_command(run, input: event.open("A", "gold", "app", severity: "urgent"))
    wait(150m)
    _ = run_command(run, input: event.regrade("A", "high"))
    write_config(severities().replace("09:00-17:00", "07:00-17:00"))
    expect gist(run_command(run).stdout) == ["09:30 late"]
    expect report_rows()[6].starts_with("A gold/high app 150/120 late")
  })
}

test "a ticket keeps a skill that has left the config, until it's reskilled again" with scenarios {
  on_monday("09:00", () => {
    reskill_in_hand("net").signal(:kill)
    wait(1s)
    write_config(skills().replace("net", "web"))
    expect report_rows()[6].starts_with("A gold net 20/240 ")

    expect run_command(run, input: event.reskill("A", "net")).stdout
      .contains("there's no skill net")
    expect gist(run_command(run, input: event.reskill("A", "db")).stdout)
      == ["09:20 reskilled", "09:20 offered asha"]
  })
}
