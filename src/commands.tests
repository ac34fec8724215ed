// Ways to run the real main that several files of tests share.
import unix
import server/scenarios { CommandResult, HostProcess, run_command, start_command, wait }
import ./plant { Plant, with_mill }

pub fn expect_trial(file: Str, options: Str, exit_code: Int, output: Str) {
  with_mill(file, () => {
    expect run_command("{options} mill.json") == CommandResult { exit_code, stdout: "{output}\n" }
    expect Plant.transcript().is_empty()
  })
}

pub fn expect_refusal(file: Str, arguments: Str, message: Str) {
  with_mill(file, () => {
    run = run_command(arguments)
    expect run.exit_code == 2 and run.stdout == "" and run.stderr.contains(message)
    expect Plant.transcript().is_empty()
  })
}

// A run that has ended already is none the worse for this.
pub fn interrupt(process: HostProcess, signal: unix.SignalKind = :int) -> CommandResult {
  process.signal(signal)
  exit_code = process.wait_for_exit(50ms) else panic("it exits at once")
  wait(1m)  // Any order that's still on its way reaches the plant.
  CommandResult { exit_code, stdout: process.stdout(), stderr: process.stderr() }
}

pub fn interrupt_after(delay: Duration, signal: unix.SignalKind = :int) -> CommandResult {
  process = start_command("mill.json")
  wait(delay)
  interrupt(process, signal)
}
