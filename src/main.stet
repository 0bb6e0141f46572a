import cli
import io
import ./days { GivenDay }
import ./faults { Faults }
import ./invent { Plan }
import ./records { Instrument }
import ./register
import ./report { Report }
import ./scope { Scope }
import ./simulation { Simulation }

// Spreads a calibration recall between labs, over an unreliable simulated network.
type Command =
  | run(records: cli.FileOrDash, standard: Text, Run, Faults)  // recall STANDARD, given as LAB/NAME
  | invent(Plan)  // print made-up records, in which lab1/gauge1 is a standard

data Run {
  since: GivenDay?,  // the standard is suspect from this day on, as YYYY-MM-DD
  urgent: Text?,     // recheck this instrument, and what leads to it, first at its lab
  seed: u64 = 1,     // the same seed gives the same run
  trace: Bool,       // print every event
  list: Bool,        // print the rechecked instruments in place of the summary
}

Command is cli.Cli
Run is cli.Cli { since as "--since DAY", urgent as "--urgent LAB/NAME" }

fn main() -> u8 {
  command = cli.read<Command>("recall") catch e { return cli.report(e) }
  match command {
    :run(file, standard, options, faults) => run(file, standard, options, faults)
    :invent(plan) => {
      io.with_stdout(print => invent.write_records(plan, line => print(line)))
      0
    }
  }
}

fn run(file: cli.FileOrDash, standard_name: Str, options: Run, faults: Faults) -> u8 {
  contents = io.reader_or_stdin(file.path()).read_all() catch e {
    return io.report(2, "recall: {e}")
  }

  everyone = register.parse(contents.utf8_lossy()) catch line {
    return io.report(2, "recall: line {line.number}: {line.problem.message}")
  }

  standard = everyone.find(standard_name) else return refuse_unknown(standard_name)
  var urgent: Instrument? = none
  if options.urgent is some(name) {
    urgent = everyone.find(name)
    if urgent is none { return refuse_unknown(name) }
  }

  scope: Scope = if options.since is some(day) { :since(day.day_number()) } else { :without_days }
  cluster = scope.start_recall(everyone, standard, urgent)
  print_run(Simulation(cluster, faults, options.seed), Report(everyone, scope), options)
  0
}

fn refuse_unknown(name: Str) -> u8 { io.report(2, "recall: the records don't mention {name}") }

fn print_run(take simulation: Simulation, take report: Report, options: Run) {
  io.with_stdout(print => {
    while simulation.step() {
      for event in simulation.events {
        report.add(simulation.now, event)
        if options.trace { print(report.trace_line(simulation.now, event)) }
      }
    }

    cluster = simulation.cluster
    print(if options.list { report.list(cluster) } else { report.summary(cluster) })
  })
}
