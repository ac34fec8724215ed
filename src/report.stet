// Words the end of a run: each section's last known state, and whether the machine is safe.
import ./exit_codes
import ./mill { Mill }
import ./sequencer { Sequencer }

pub table Verdict | exit_code: u8          | message: Str {
  safe            | exit_codes.safe        | "SAFE: every section is stopped or isolated"
  alarm           | exit_codes.alarm       | "ALARM: the machine is NOT confirmed safe"
  interrupted     | exit_codes.interrupted | "INTERRUPTED: the machine is NOT confirmed safe"
}

pub fn verdict(sequencer: Sequencer) -> Verdict {
  claim if result is :safe or result.exit_code == 0 {
    every status in sequencer.sections { status is :stopped | :isolated(_) | :locked_out }
  }

  claim (result is :alarm) == sequencer.has_alarm

  if sequencer.is_safe() { :safe } else if sequencer.has_alarm { :alarm } else { :interrupted }
}

pub fn text(mill: Mill, sequencer: Sequencer) -> Text {
  // The last line is the verdict.
  claim result.ends_with(verdict(sequencer).message)

  "\n" + section_lines(mill, sequencer) + verdict(sequencer).message
}

pub fn section_lines(mill: Mill, sequencer: Sequencer) -> Text {
  var lines = ""
  for section, controller in mill.controllers {
    lines.add("{controller.name}: {describe(section, sequencer, mill)}\n")
  }

  lines
}

fn describe(section: Size, sequencer: Sequencer, mill: Mill) -> Text {
  claim (result == "locked out") == sequencer.layout.locked_out.has(section)

  match sequencer.sections[section] {
    :running => "not told to stop"
    :ordered(_) | :retry_due => "told to stop, unconfirmed"
    :silent => "silent, waiting for a group"
    :isolating(group) => unconfirmed(group, mill)
    :stranded => match sequencer.smallest_failed_group(section) {
      some(group) => unconfirmed(group, mill)
      none => "silent, no group qualifies"
    }
    :stopped => "stopped"
    :isolated(group) => "isolated by {mill.switches[group].name}"
    :locked_out => "locked out"
  }
}

// The report words a switch that has failed just as it does one that's still at work.
fn unconfirmed(group: Size, mill: Mill) -> Text {
  "silent, isolation of {mill.switches[group].name} unconfirmed"
}
