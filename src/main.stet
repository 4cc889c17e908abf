// triage: assigns support tickets by each client's calendar and contract.
import cli
import error
import io
import sockets
import system
import ./config { Config }
import ./desk { Desk }
import ./dispatch
import ./intake
import ./journal
import ./replay
import ./report
import ./timers
import ./worker

// Assigns support tickets by each client's working calendar and allowance of misses.
type Command =
  | run(Center)       // take events on standard input, and announce decisions as they're made
  | report(Center)    // print the standing, even while a worker is running
  | history(History)  // print what has been announced, with the reason for each choice
  | replay(Replay)    // try the rules on dated events, and save nothing

data Center {
  config: cli.File,  // the clients, shifts and staff
  data: cli.File,    // where the journal is kept
}

data History {
  data: cli.File,  // where the journal is kept
  ticket: Text?,   // print only this ticket's entries
}

data Replay {
  config: cli.File,  // the clients, shifts and staff
  events: cli.File?,
  report: Bool,  // print the standing at the end, in place of the entries
}

Command is cli.Cli
Center is cli.Cli { data as "--data FOLDER" }
History is cli.Cli { data as "--data FOLDER", ticket as "TICKET" }
Replay is cli.Cli { events as "EVENTS" }

fn read_config(file: cli.File) -> Config { config.parse(io.read(file.path())) }

// Returns how many lines were refused.
fn run_worker(center: Center) -> Int {
  (config, folder) = (read_config(center.config), center.data.path())
  (refusals, received) =
    sockets.until_signal([:int, :term, :hup], 10s, () => { worker.run(config, folder) })

  if received is some(signal) { Signals.exit_with_signal(signal) }
  refusals
}

// Returns how many lines were refused.
fn run_replay(options: Replay) -> Int {
  var desk = Desk.new(read_config(options.config)), line_number = 0, refusals = 0
  io.reader_or_stdin(options.events?.path()).each_line(line => {
    line_number += 1
    if line.trim().is_empty() { return }
    replay.feed(edit desk, line, (edit later) => print_entries(edit later, options)) catch refusal {
      intake.refuse(edit desk, line_number, refusal)
      refusals += 1
    }

    print_entries(edit desk, options)
  })

  dispatch.assign(edit desk)
  print_entries(edit desk, options)
  if options.report { Console.print(report.text(desk).trim_end()) }
  refusals
}

fn print_entries(edit desk: Desk, options: Replay) {
  for entry in desk.take_entries() {
    if not options.report or entry.fact.value is :refused(_) {
      Console.print(entry.line().trim_end())
    }
  }
}

fn print_report(center: Center) {
  var desk = Desk.new(read_config(center.config))
  journal.read(center.data.path(), entry => desk.restore(entry))

  // Tickets go on getting later if the worker is down. This saves nothing.
  timers.advance(edit desk, worker.now(desk))
  Console.print(report.text(desk).trim_end())
}

fn print_history(history: History) {
  journal.read(history.data.path(), entry => {
    if history.ticket is some(id) and entry.fact.value.ticket() != id { return }
    Console.print(entry.line().trim_end())
  })
}

fn complain(message: Str) -> u8 { io.report(2, "triage: {system.unquoted_line(message)}") }

fn main() -> u8 {
  command = cli.read<Command>("triage") catch e { return cli.report(e) }
  refusals = match command {
    :run(center) => run_worker(center)
    :report(center) => {
      print_report(center)
      0
    }
    :history(history) => {
      print_history(history)
      0
    }
    :replay(options) => run_replay(options)
  } catch failure {
    return match failure {
      config.Invalid(e) => complain("the config is wrong: {e.message}")
      journal.InUse(_) => complain("another worker is using that folder")
      journal.Damaged(e) => complain("can't use line {e.line} of the journal: {e.reason}")
      error.Error(e) => complain("{e}")
      io.Error(e) => complain("{e}")
    }
  }

  if refusals == 0 { 0 } else { io.report(1, "triage: lines refused: {refusals}") }
}
