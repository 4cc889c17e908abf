// What the next worker knows after a stop, a crash or a failing disk.
import server/scenarios { power_loss, read_file, run_command, start_command, wait, write_file }
import ./event_lines as event
import ./main {
  gist, offers_of, on_monday, report_rows, reskill_in_hand, run, send, worker_with_bala_busy,
}

test "after a stop, a kill or a power cut, the next worker catches up" with scenarios {
  on_monday("12:00", () => {
    first = start_command(run)
    send(first, event.open("A", "thames", "billing"))
    send(first, event.accept("A", "asha"))
    match each(0..3) {
      0 => first.signal(:term)
      1 => first.signal(:kill)
      else => power_loss()
    }

    wait(3h)
    second = run_command(run)
    expect gist(second.stdout) == ["15:00 late", "15:00 handover asha", "15:00 offered chitra"]
    expect second.stdout.contains(`"from":"asha","used_minutes":180`)
  })
}

test "whatever fails, a ticket that was announced is kept, and a resent one counts once"
    with scenarios {
  on_monday("09:00", () => {
    _ = run_command(run, input: event.open("A", "thames", "billing"))
    first = simulate(() => run_command(run, input: event.open("B", "thames", "billing")))
    again = run_command(
      run,
      input: event.open("A", "thames", "billing") + event.open("B", "thames", "billing"),
    )
    expect again.stdout.contains("A has been opened before")
    expect not first.stdout.contains("opened") or again.stdout.contains("B has been opened before")
    expect (read_file("data/journal.jsonl") else "").count(`"type":"opened"`) == 2
  })
}

test "a worker whose clock is right repairs the journal, even with nothing to save" with scenarios {
  on_monday("09:00", () => {
    write_file("data/journal.jsonl", `[{"type":"aw`)
    expect run_command(run).exit_code == 0 and read_file("data/journal.jsonl") == ""
    expect (read_file("data/dropped.txt") else "").starts_with(`[{"type":"aw`)
  })
}

test "a restart doesn't begin the wait again" with scenarios {
  on_monday("09:00", () => {
    first = worker_with_bala_busy()
    wait(40m)
    first.signal(each(:term, :kill))
    wait(5m)
    _ = start_command(run)
    wait(10m)
    expect offers_of("G1") == ["09:05", "09:25", "09:55"].map(time => "{time} offered asha")
  })
}

test "a wait counts from when the offer was taken back, if the worker was down when it ran out"
    with scenarios {
  on_monday("09:00", () => {
    worker_with_bala_busy().signal(:kill)
    wait(25m)
    _ = start_command(run)
    wait(15m)
    expect offers_of("G1") == ["09:05 offered asha", "09:40 offered asha"]
  })
}

test "the new skill and estimate survive a stop, a kill or a power cut" with scenarios {
  // At 09:30, Asha has done 30 minutes of A, and B's 30 just fit after another 210.
  (effort, fits) = each((210, true), (211, false))
  on_monday("09:00", () => {
    worker = reskill_in_hand("db", effort + 30)
    match each(0..3) {
      0 => worker.signal(:term)
      1 => worker.signal(:kill)
      else => power_loss()
    }

    wait(10m)
    expect gist(
      run_command(run, input: event.open("B", "gold", "app", severity: "standard")).stdout
    ) == ["09:30 opened"]
    report = report_rows()
    expect report[6] == "A gold db 30/240 2027-01-11T13:00:00Z with asha"
    expect report[7].ends_with("waiting") == fits
  })
}
