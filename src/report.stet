// Words the end of a run: each section's last known state, and whether the machine is safe.
import ./mill { Mill }
import ./sequencer { Sequencer, Status }

pub table Verdict | exit_code: u8 | message: Str {
  safe            | 0             | "SAFE: every section is stopped or isolated"
  alarm           | 1             | "ALARM: the machine is NOT confirmed safe"
  interrupted     | 3             | "INTERRUPTED: the machine is NOT confirmed safe"
}

pub fn verdict(sequencer: Sequencer) -> Verdict {
  claim if result is :safe or result.exit_code == 0 {
    every status in sequencer.sections { status is :stopped | :isolated(_) }
  }

  claim (result is :alarm) == sequencer.has_alarm

  if sequencer.is_safe() { :safe } else if sequencer.has_alarm { :alarm } else { :interrupted }
}

pub fn text(mill: Mill, sequencer: Sequencer) -> Text {
  // The last line is the verdict.
  claim result.ends_with(verdict(sequencer).message)

  var report = "\n"
  for section, status in sequencer.sections {
    report.add("{mill.controllers[section].name}: {describe(status, mill)}\n")
  }

  report + verdict(sequencer).message
}

fn describe(status: Status, mill: Mill) -> Text {
  match status {
    :running => "not told to stop"
    :ordered(_) | :retry_due => "told to stop, unconfirmed"
    :silent => "silent, waiting for a group"
    :isolating(group) => "silent, isolation of {mill.switches[group].name} unconfirmed"
    :stranded => "silent, no group qualifies"
    :stopped => "stopped"
    :isolated(group) => "isolated by {mill.switches[group].name}"
  }
}
