// What happens when the machine's clock is behind the worker's time.
import server/scenarios {
  CommandResult, move_clock, read_file, run_command, start_command, wait, write_file,
}
import ./centers { small_center }
import ./event_lines as event
import ./helpers { monday }
import ./main { gist, on_monday, run, send, show_report, write_config }
import ./minutes

test "time doesn't go back when the machine's clock does" with scenarios {
  on_monday("09:00", () => {
    _ = run_command(run, input: event.open("A", "thames", "billing"))
    move_clock(-1h)
    expect gist(run_command(run, input: event.accept("A", "asha")).stdout)
      == ["09:00 accepted asha"]

    wait(90m)
    _ = run_command(run, input: event.away("bala"))
    move_clock(-1h)
    expect gist(run_command(run, input: event.back("bala")).stdout) == ["09:30 back bala"]
  })
}

const from_the_future = `[{"type":"back","at":"2099-01-05T09:00:00Z","staff":"asha"}]` + "\n"

test "a journal from the future stops the worker and the report, and is left as it is"
    with scenarios {
  on_monday("09:00", () => {
    write_config(small_center(1))
    journal = from_the_future + each("", `[{"type":"aw`)
    write_file("data/journal.jsonl", journal)
    expect run_command(each(run, show_report), input: event.open("G1", "gold", "app"))
      == CommandResult {
        exit_code: 2,
        stderr: "triage: the machine's clock, 2027-01-11T09:00:00Z, is more than 60 minutes behind "
          + "the worker's time, 2099-01-05T09:00:00Z\n",
      }

    expect read_file("data/journal.jsonl") == journal and read_file("data/dropped.txt") is none
    expect gist(run_command("history --data data").stdout) == ["09:00 back asha"]
  })
}

test "a worker stops when a clock that was ahead is put right, and the journal can be mended"
    with scenarios {
  on_monday("09:00", () => {
    worker = start_command(run)
    send(worker, event.open("A", "thames", "billing") + event.ask("A"))
    move_clock(365 * 24h)
    send(worker, event.open("B", "thames", "billing"))
    move_clock(-365 * 24h)
    expect worker.wait_for_exit(61s) == 2

    // This is what README.md says to do.
    lines = (read_file("data/journal.jsonl") else panic("a journal")).lines()
    kept = lines.filter(line => not line.contains(`"at":"2028`))
    write_file("data/journal.jsonl", kept.map(line => "{line}\n").join(""))
    expect gist(run_command(run, input: event.open("B", "thames", "billing")).stdout)
      == ["09:01 opened", "09:01 offered asha"]
    expect gist(run_command("history --data data A").stdout) == ["09:00 opened", "09:00 asked"]
  })
}

// What first meets a clock that has gone back.
type Witness = new_worker | new_report | next_event | wrong_line | end_of_input | idle_worker

// The worker's time is 09:00. Either the command goes on at that time, or it says why it can't, and
// saves and prints nothing more.
fn expect_time_stands_or_stops(behind: Int, witness: Witness) {
  on_monday("09:00", () => {
    var process = start_command(run)
    send(process, event.open("A", "thames", "billing"))
    saved = read_file("data/journal.jsonl")
    move_clock(-1m * behind)
    if witness is :new_worker | :new_report {
      process.signal(:kill)
      _ = process.wait_for_exit(1s)
      process = start_command(if witness is :new_worker { run } else { show_report })
    }

    printed = process.stdout()
    match witness {
      :new_worker | :next_event => process.type_text(event.accept("A", "asha"))
      :wrong_line => process.type_text("?\n")
      :idle_worker => {
        // A minute passes, but the clock is held back.
        for _ in 0..3 {
          wait(20s)
          move_clock(-20s)
        }

        expect process.wait_for_exit(1s) == if behind > 60 { 2 } else { none }
      }
      :new_report | :end_of_input => {}
    }

    process.close_input()
    exit_code = process.wait_for_exit(1s)
    news = process.stdout()[printed.size..]
    if behind <= 60 {
      expect exit_code == Int(witness is :wrong_line)
      expect news.count("2027-01-11T09:00:00Z") == Int(witness is not :end_of_input | :idle_worker)
      return
    }

    expect exit_code == 2 and news == "" and read_file("data/journal.jsonl") == saved
    clock = minutes.Stamp { minute: monday("09:00") - behind }
    expect process.stderr().contains("{clock}")
      and process.stderr().contains("2027-01-11T09:00:00Z")
  })
}

test "a clock may be just 60 minutes behind" with scenarios {
  expect_time_stands_or_stops(each(60, 61), each(Witness.all))
}

test "time never stands still for more than an hour" (behind: u16, witness: Witness)
    with scenarios {
  expect_time_stands_or_stops(Int(behind), witness)
}
