// A running worker: its timers, its input and a signal.
import server/scenarios { CommandResult, run_command, start_command, wait }
import ./centers { experts }
import ./event_lines as event
import ./main {
  gist, monday_events, offers_of, on_monday, run, send, worker_with_bala_busy, write_config,
}

test "the worker acts on timers while its input is silent" with scenarios {
  on_monday("12:15", () => {
    worker = start_command(run)
    send(worker, event.open("A", "thames", "billing"))
    wait(11m)
    send(worker, event.accept("A", "asha"))
    wait(5m)
    worker.close_input()
    expect worker.wait_for_exit(1s) == 0
    expect gist(worker.stdout()) == [
      "12:15 opened",
      "12:15 offered asha",
      "12:25 taken_back asha",
      "12:25 offered asha",
      "12:26 accepted asha",
      "12:30 handover asha",
      "12:30 offered chitra",
    ]
  })
}

test "an offer is taken back as soon as its last minute is over" with scenarios {
  on_monday("09:00", () => {
    worker = start_command(run)
    send(worker, event.open("A", "thames", "billing"))
    wait(9m + 57s)
    expect not worker.stdout().contains("taken_back")
    wait(2s)
    expect worker.stdout().contains("taken_back")
  })
}

test "the worker wakes when a wait is up, with no event" with scenarios {
  on_monday("09:00", () => {
    _ = worker_with_bala_busy()
    wait(95m)
    expect offers_of("G1")
      == ["09:05", "09:25", "09:55", "10:35"].map(time => "{time} offered asha")
  })
}

test "a line may come in pieces, with a timer between them, and needs no last newline"
    with scenarios {
  on_monday("09:00", () => {
    worker = start_command(run)
    accept = event.accept("A", "asha")
    send(worker, event.open("A", "thames", "billing") + accept[..9])
    wait(10m)
    send(worker, accept[9..].trim_end())
    worker.close_input()
    expect worker.wait_for_exit(1s) == 0
    expect gist(worker.stdout())[2..]
      == ["09:10 taken_back asha", "09:10 offered asha", "09:10 accepted asha"]
  })
}

test "a damaged line never stops the worker" (position: u16, byte: u8) with scenarios {
  var input = copy monday_events
  input[Int(position) % input.size] = byte
  on_monday("13:00", () => {
    result = run_command(run, input: input)
    expect result.exit_code == Int(result.stdout.contains(`"type":"refused"`))
    expect run_command(run) == CommandResult {}
  })
}

// So many of bulk's tickets, then any lines `between`, and then one of gold's.
fn bulk_then_gold(count: Size, between: Str = "") -> Text {
  bulk = List.filled_by(count, number => event.open("B{number}", "bulk", "app"))
  bulk.join("") + between + event.open("G1", "gold", "app")
}

test "the last ticket of a long file is weighed with the others" with scenarios {
  on_monday("09:00", () => {
    write_config(experts())
    expect run_command(run, input: bulk_then_gold(each(900, 1100))).exit_code == 0
    expect offers_of("G1") == ["09:00 offered asha"]
  })
}

fn blank_kilobytes(count: Size) -> Text { "{" ".repeat(1023)}\n".repeat(count) }

type Arrival = at_first_start | at_restart | while_idle

test "no offer is made while input is waiting, however much there is and whenever it comes"
    with scenarios {
  on_monday("09:00", () => {
    (arrival, size) = (each(Arrival.all), each(0, 1, 63, 64, 65, 128, 300))
    if arrival is :at_restart {
      var without_app = experts()
      for _, edit person in without_app.staff { person.skills.retain(skill => skill != "app") }
      write_config(without_app)
      earlier = ["X", "Y"].map(id => event.open(id, "bulk", "app", severity: "standard")).join("")
      expect run_command(run, input: earlier).exit_code == 0
    }

    write_config(experts())
    worker = start_command(run)
    if arrival is :while_idle { wait(10s) }
    send(worker, bulk_then_gold(2, between: blank_kilobytes(size)))
    (before, _) = worker.stdout().cut_text(`"offered"`)
    expect before.count(`"opened"`) == 3 and offers_of("G1") == ["09:00 offered asha"]
  })
}

test "a sender who never pauses holds the offers up for five seconds" with scenarios {
  on_monday("09:00", () => {
    worker = start_command(run)
    wait(each(0s, 20s))
    worker.type_text(event.open("A", "thames", "billing"))
    for tenth in 1..=52 {
      for _ in 0..20 {
        worker.type_text(blank_kilobytes(4))
        wait(5ms)
      }

      if tenth < 50 { expect not worker.stdout().contains("offered") }
    }

    expect gist(worker.stdout()) == ["09:00 opened", "09:00 offered asha"]
  })
}

test "a large backlog's plan is made again after an event, and as time passes" with scenarios {
  on_monday("09:00", () => {
    write_config(experts())
    worker = start_command(run)
    send(worker, bulk_then_gold(1100))
    send(worker, event.open("LONG", "gold", "app", effort: 91))
    send(worker, event.finish("B0"))
    expect gist(run_command("history --data data LONG").stdout).last() == "09:00 deferred"

    // Nobody accepts G1, and after 09:30 it can't be on time.
    wait(45m)
    expect gist(run_command("history --data data G1").stdout).last() == "09:40 deferred"
  })
}

test "a signal doesn't lose what the worker has read and is saving" with scenarios {
  on_monday("09:00", () => {
    worker = start_command(run)
    send(worker, event.open("A", "thames", "billing"))
    worker.type_text(event.open("B", "thames", "billing"))
    wait(each(0ms, 1ms, 2ms, 5ms, 20ms))
    worker.signal(:term)
    _ = worker.wait_for_exit(1m)
    expect worker.stderr() == ""
    expect run_command("history --data data").stdout == worker.stdout()
  })
}
