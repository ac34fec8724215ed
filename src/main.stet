// webstop MILL.json
import cli
import io
import settings
import system
import ./mill

fn main() -> u8 {
  _ = cli.read<mill.Options>("webstop") catch e { return cli.report(e) }
  machine = mill.load() catch e {
    return match e {
      cli.Error(usage) => cli.report(usage)
      settings.Invalid(invalid) => io.report(2, "webstop: {invalid}")
      mill.Mistake(mistake) => io.report(2, "webstop: {system.unquoted_line(mistake.message)}")
    }
  }

  for controller in machine.controllers { Console.print(controller.name) }
  0
}
