// What signals do to a real run, and how long it then has to report.
//
// SIGHUP does nothing, since a shutdown has to outlast its terminal. SIGINT or SIGTERM cancels the
// run's task, and what follows depends on how far the run has got:
// - While the mill's file is being read, the command ends by that signal, with no report.
// - While the mill is being built from it, that's finished first, and the shutdown starts out
//   canceled. So there's a report, or a refusal, but no order.
// - After that, the shutdown gives no more orders, and reports.
import sockets
import tasks
import unix
import ./exit_codes
import ./journal { Patience }
import ./mill { Mill }

const signals: List<unix.SignalKind> = [:int, :term]

// A signal kills the command if it hasn't ended by this long after.
const time_limit = 10s

// The outputs take turns within that limit, and leave time to exit with the verdict's code.
const stdout_time = 5s
const exit_time = 500ms
const stderr_time = time_limit - stdout_time - exit_time

// Standard output gets this long even if loading the mill has used up its time.
const least_stdout_time = 500ms

// It's `cut_short` if a signal came before the whole file had been read.
pub type Loading = loaded(Mill) | refused | cut_short

// Loads the mill and then stops it, by the rules above. Returns the exit code.
pub fn supervise(load: fn() -> Loading, stop: fn(Mill, Patience) -> u8) -> u8 {
  (exit_code, received) = sockets.ignore_signals([:hup], () => {
    sockets.until_signal(signals, time_limit, () => load_and_stop(load, stop))
  })

  if exit_code is some(code) { return code }

  // The signal ends the command once main returns, so nobody should see this code. If anyone does,
  // it mustn't say that the machine is safe.
  if received is some(signal) { Signals.exit_with_signal(signal) }
  exit_codes.interrupted
}

// Returns the exit code, or none if the loading was cut short.
fn load_and_stop(load: fn() -> Loading, stop: fn(Mill, Patience) -> u8) -> u8? {
  // Loading can compute for seconds, and a signal only cancels the task some waits later. That
  // would be after the first order, so this catches the signals again to ask whether one has come.
  began = Clock.monotonic()
  (loading, received) = sockets.until_signal(signals, time_limit, load)
  match loading {
    :cut_short => none
    :refused => exit_codes.refused
    :loaded(machine) if received is none => stop(machine, Patience { stdout_time, stderr_time })
    :loaded(machine) => {
      _ = tasks.sleep(forever)  // The cancel ends this.

      // The signal's own time isn't known, so it counts as having come when the loading began.
      time_left = max(stdout_time - (Clock.monotonic() - began), least_stdout_time)
      stop(machine, Patience { stdout_time: time_left, stderr_time })
    }
  }
}
