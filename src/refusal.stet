// Turns down a command line or a mill's file that's wrong, before any order is given.
import cli
import io
import system
import ./exit_codes

pub data Mistake { message: Text }

pub Mistake is Shown {
  fn text(self) -> LogLine { system.unquoted_line(@message) }
}

// `kind` is what the command line took `name` for, which is "section" or "group".
pub fn unknown_name(kind: Str, name: cli.AnyText) -> Mistake {
  Mistake { message: "the mill has no {kind} named \"{name.text()}\"" }
}

// Gives the reason on standard error, and returns the exit code.
pub fn refuse(reason: LogLine) -> u8 {
  claim result == 2

  io.report(exit_codes.refused, "webstop: {reason}")
}
