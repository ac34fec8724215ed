// webstop MILL.json
import cli
import io
import settings
import sockets
import system
import ./journal
import ./mill { Mill }
import ./report
import ./shutdown

// After a signal, this is how long a slow reader has to take the report.
const report_grace = 5s

fn main() -> u8 {
  _ = cli.read<mill.Options>("webstop") catch e { return cli.report(e) }
  machine = mill.load() catch e {
    return match e {
      cli.Error(usage) => cli.report(usage)
      settings.Invalid(invalid) => io.report(2, "webstop: {invalid}")
      mill.Mistake(mistake) => io.report(2, "webstop: {system.unquoted_line(mistake.message)}")
    }
  }

  (exit_code, _) =
    sockets.until_signal([:int, :term, :hup], report_grace, () => stop_machine(machine))
  exit_code
}

fn stop_machine(machine: Mill) -> u8 {
  journal.keep(print => {
    sequencer = shutdown.run(machine, print)
    print(report.text(machine, sequencer))
    report.verdict(sequencer).exit_code
  })
}
