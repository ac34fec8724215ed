// Reads the command line, and starts a real run or a trial, which is a drill or a check.
import cli
import settings
import tasks
import ./calls { Calls }
import ./command_line { Options }
import ./devices
import ./drill
import ./exit_codes
import ./inbox
import ./interruption { Loading }
import ./journal { Patience }
import ./mill { Mill }
import ./refusal { Mistake, refuse }
import ./report
import ./sequencer { Sequencer }
import ./shutdown
import ./trial

// An order and its news have one route each, so the claims along it cover every real run. A drill
// has a sequencer of its own, and `stop_machine` plays none.
claim never uses Sequencer.next_order except [shutdown.give_orders, drill.play]
claim never uses shutdown.send except [shutdown.give_orders]
claim never uses shutdown.give_orders except [shutdown.coordinate]
claim never uses shutdown.Outbox except [shutdown.send, shutdown.next_to_deliver]
claim never uses network except [devices.exchange, journal.write_in_time]
claim never uses devices.exchange except [shutdown.deliver]
claim never uses shutdown.deliver except [shutdown.run]
claim never uses inbox.tell except [shutdown.deliver]
claim never uses inbox.Inbox except [inbox.tell, inbox.await_news, inbox.drain_inbox]
claim never uses Calls.hang_up except [shutdown.hang_up_on_settled]
claim never uses Sequencer.confirm except [shutdown.coordinate, drill.play]
claim never uses Sequencer.time_out except [shutdown.coordinate, drill.play]

// Only a real run can reach a device, or give a verdict on the machine.
claim never uses network except [stop_machine]
claim never uses report.verdict except [stop_machine]

fn main() -> u8 {
  // No command line that has an option for a trial leads to a real run.
  claim before stop_machine(_, _) {
    any cli.read<Options>(_, _, _, _, _) returned given {
      not given.drill and not given.check and given.silent.is_empty() and given.dead.is_empty()
    }
  }

  // Nothing else exits with 0 or 1, unless that's std's answer to the command line, as for --help.
  claim result > 1 or stop_machine called or any cli.report returned code { code == result }

  // A trial is of the machine that was made from the file, and its exit code is the program's.
  claim before trial.run(used, _) {
    any mill.build returned made { identical(made, used) }
  }

  claim every trial.run returned code { code == result }

  // The machine that's stopped is the one that was made from the file.
  claim before shutdown.run(used, _) {
    any mill.build returned made { identical(made, used) }
  }

  // It's stopped only once, and the exit code comes from that run.
  claim shutdown.run.calls.size <= 1
  claim if stop_machine called {
    any stop_machine returned code { code == result }
  }

  options = cli.read<Options>("webstop", prints_help: false) catch e {
    // The help exits with 0, which a caller would take for a safe machine.
    if command_line.mixes_help_with_trial(e) { return refuse("give --help by itself") }
    return cli.report(e)
  }

  if options.drill or options.check {
    :loaded(machine) = load_mill() else return exit_codes.refused
    return trial.run(machine, options)
  }

  interruption.supervise(load_mill, stop_machine)
}

fn load_mill() -> Loading {
  machine = mill.load() catch e {
    // Loading only waits while it reads the file, so that's when the signal came.
    if tasks.is_canceled() { return :cut_short }
    _ = match e {
      cli.Error(usage) => cli.report(usage)
      settings.Invalid(invalid) => refuse("{invalid}")
      Mistake(mistake) => refuse("{mistake}")
    }

    return :refused
  }

  :loaded(machine)
}

fn stop_machine(machine: Mill, patience: Patience) -> u8 {
  // The exit code is the verdict on the run that was just made.
  claim any shutdown.run returned ended {
    result == if ended.has_alarm { 1 } else if ended.is_safe() { 0 } else { 3 }
  }

  claim never uses drill.play

  sequencer = journal.keep(
    patience,
    log => shutdown.run(machine, log),
    last_known => report.text(machine, last_known),
  )

  report.verdict(sequencer).exit_code
}
