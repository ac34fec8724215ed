// webstop [--drill [--silent SECTION]... [--dead GROUP]... | --check]
//   [--locked-out SECTION]... MILL.json
import cli

// Stops a paper machine's sections after a sheet break, upstream first.
pub data Options {
  mill: cli.File,
  locked_out: List<cli.AnyText>,  // this section is already isolated, so it gets no order
  drill: Bool,                    // play one shutdown on paper, and contact no device
  silent: List<cli.AnyText>,      // in the drill, this section's controller never answers
  dead: List<cli.AnyText>,        // in the drill, this group's switch never answers
  check: Bool,                    // drill each section as the only silent one, and sum that up
}
  where drill or (silent.is_empty() and dead.is_empty()), "--silent and --dead need --drill",
    not (drill and check), "--drill and --check can't be given together"

pub Options is cli.Cli {
  mill as "MILL.json",
  locked_out as "--locked-out SECTION",
  silent as "--silent SECTION",
  dead as "--dead GROUP"
}

// Whether an option for a trial was given beside --help. The parser stops at that, and returns no
// `Options`, so this has to go by the words.
pub fn mixes_help_with_trial(stop: cli.Error) -> Bool {
  stop.reason is :help
    and Env.args().any(word => word.cut('=').0 is "--drill" | "--check" | "--silent" | "--dead")
}
