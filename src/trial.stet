// Tries a mill's file without stopping the machine, and prints what a shutdown would do.
import cli
import io
import ./check { Cut, Finding }
import ./command_line { Options }
import ./devices { order_word }
import ./drill { Faults }
import ./exit_codes
import ./mill { Device, Mill, recipient }
import ./refusal { Mistake, refuse, unknown_name }
import ./report

// It has passed if the drill would end safe, or the check found a group for every section.
data Outcome { text: Text, has_passed: Bool }

spec fn is_given(outcome: Outcome, exit_code: u8) -> Bool {
  io.printed() == outcome.text.bytes and (exit_code == 4) == outcome.has_passed
}

// Nothing is printed until the outcome is known, so that a refusal leaves standard output empty.
pub fn run(mill: Mill, options: Options) -> u8 {
  claim result is 2 | 4 | 5 | 74
  claim if result == 2 { io.write_stdout never called }

  // A result is given only once all of its text has been written.
  claim if result is 4 | 5 {
    any run_check returned found { is_given(found, result) }
      or any run_drill returned found { is_given(found, result) }
  }

  outcome = {
    if options.check { run_check(mill) } else { run_drill(mill, faults_in(options, mill)) }
  } catch e {
    return match e {
      Mistake(mistake) => refuse("{mistake}")
      drill.TooLong(_) =>
        refuse("a time over {drill.latest_time.ms()} ms is too large to give exactly")
    }
  }

  io.write_stdout(outcome.text) catch e {
    return io.report(exit_codes.trial_output_lost, "webstop: output was lost: {e}")
  }

  if outcome.has_passed { exit_codes.trial_passed } else { exit_codes.trial_failed }
}

fn faults_in(options: Options, mill: Mill) -> Faults {
  silent = options.silent.map(name => number_of(name, "section", mill.controllers))
  if silent.first_where(section => mill.layout.locked_out.has(section)) is some(both) {
    name = mill.controllers[both].name
    fail Mistake { message: "section \"{name}\" can't be both silent and locked out" }
  }

  Faults {
    silent: Set.of(silent),
    dead: Set.of(options.dead.map(name => number_of(name, "group", mill.switches))),
  }
}

fn number_of(name: cli.AnyText, kind: Str, devices: [Device]) -> Size {
  devices.find_where(device => device.name == name.text()) else fail unknown_name(kind, name)
}

fn run_drill(mill: Mill, faults: Faults) -> Outcome {
  played = drill.play(mill, faults)
  var text = "DRILL: no device is contacted\n"
  for given in played.orders {
    word = order_word(given.order)
    text.add("{given.at.ms()} {word} {recipient(mill, given.order).name}\n")
  }

  is_safe = played.sequencer.is_safe()
  ending = if is_safe { "safe" } else { "in an alarm" }
  text.add("\n{report.section_lines(mill, played.sequencer)}")
  text.add("DRILL: would end {ending} at {played.end.ms()} ms\n")
  Outcome { text, has_passed: is_safe }
}

fn run_check(mill: Mill) -> Outcome {
  var text = "CHECK: no device is contacted\n", gaps = 0
  text.add("no fault: {drill.play(mill, Faults {}).end.ms()} ms\n")
  for section, controller in mill.controllers {
    finding = check.examine(mill, section)
    text.add("{controller.name}: {describe(finding, mill)}\n")
    if finding is :no_group(_) { gaps += 1 }
  }

  text.add("CHECK: {gaps} of {mill.controllers.size} sections have no group\n")
  Outcome { text, has_passed: gaps == 0 }
}

fn describe(finding: Finding, mill: Mill) -> Text {
  match finding {
    :locked_out => "locked out"
    :no_group(left_running) => "no group, {left_running} left running"
    :cuts(first, none) => "cuts {describe_cut(first, mill)}; no backup"
    :cuts(first, some(backup)) =>
      "cuts {describe_cut(first, mill)}; backup {describe_cut(backup, mill)}"
  }
}

fn describe_cut(cut: Cut, mill: Mill) -> Text {
  "{mill.switches[cut.group].name}, {cut.end.ms()} ms"
}
