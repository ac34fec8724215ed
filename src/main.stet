// webstop MILL.json
import cli
import io
import settings
import system
import ./journal
import ./mill { Mill }
import ./report
import ./shutdown

fn main() -> u8 {
  _ = cli.read<mill.Options>("webstop") catch e { return cli.report(e) }
  machine = mill.load() catch e {
    return match e {
      cli.Error(usage) => cli.report(usage)
      settings.Invalid(invalid) => io.report(2, "webstop: {invalid}")
      mill.Mistake(mistake) => io.report(2, "webstop: {system.unquoted_line(mistake.message)}")
    }
  }

  stop_machine(machine)
}

fn stop_machine(machine: Mill) -> u8 {
  journal.keep(print => {
    sequencer = shutdown.run(machine, print)
    print(report.text(machine, sequencer))
    report.verdict(sequencer).exit_code
  })
}
