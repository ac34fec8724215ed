// All output goes through a queue and a task of its own, so that a slow or broken reader never
// holds up an order.
import exec { Exec }
import io
import net { Net }
import queue
import tasks

// Once a run is interrupted, standard output has `stdout_time` to take the report. If it doesn't,
// standard error then has `stderr_time`.
pub data Patience { stdout_time: Duration, stderr_time: Duration }

type Entry = log(Text) | report(Text)

shared port Entries = queue.Queue<Entry> { handle }
shared port Writing = Progress { stage, reach }

type Stage = unhurried | interrupted | overdue | done
type Progress { reached: Stage = :unhurried }

const progressed = tasks.Notify.new()

fn Progress.stage(self) -> Stage { @reached }

fn Progress.reach(edit self, stage: Stage) {
  @reached = stage
  progressed.wake_all()
}

fn await_stage(stage: Stage) -> Bool { progressed.wait_until(() => Writing.stage() == stage) }

fn entries(take request: queue.Request<Entry>) -> queue.Response<Entry> { Entries.handle(request) }

fn add(take entry: Entry) {
  if not queue.try_put(entries, entry) { panic("the journal is open and has no limit") }
}

// Runs `work`, which logs as it goes, and prints the report that `report_on` makes of its result.
// This then waits for the output to be written, for as long as it takes unless the task is
// canceled.
pub fn keep<R: Owned>(
  patience: Patience,
  work: fn(fn(take Text)) -> R,
  report_on: fn(R) -> Text,
) -> R {
  with Entries = queue.Queue<Entry>.new(Size.largest()), Writing = Progress {} {
    (result, _) = tasks.all(
      () => {
        result = work(line => add(:log(line)))
        add(:report(report_on(result)))
        queue.close(entries)
        if not await_stage(:done) { Writing.reach(:interrupted) }
        result
      },
      () => write_in_time(patience),
    )

    result
  }
}

fn write_in_time(patience: Patience) {
  // Stet counts the standard streams as connections. No other is touched here.
  claim never uses network except [Net.write, Net.close]
  claim before Net.write(connection, _) { is_standard_stream(connection) }
  claim before Net.close(connection) { is_standard_stream(connection) }

  tasks.uncanceled(forever, () => tasks.cancel_when(write_entries, () => keep_time(patience)))
  Writing.reach(:done)
}

spec fn is_standard_stream(connection: net.Conn) -> Bool {
  any Exec.standard_stream returned :ok(stream) { stream == connection.id() }
}

// Returns once both outputs have had their time.
fn keep_time(patience: Patience) {
  if not await_stage(:interrupted) or tasks.sleep(patience.stdout_time) is not :woke { return }
  Writing.reach(:overdue)

  // This makes the stalled write fail. If that were canceled partway instead, Stet would turn an
  // exit code of 0 into 101.
  if open_stream(:output) is some(stalled) { Net.close(stalled) }
  _ = tasks.sleep(patience.stderr_time)
}

// If standard output fails, the rest goes to standard error once the work is done.
fn write_entries() {
  var unwritten_log = List<Text>(), has_failed = false
  while queue.pop(entries) is :ok(entry) {
    if not has_failed {
      io.write_stdout("{entry.text()}\n") catch e {
        has_failed = true
        unwritten_log.push("webstop: output was lost: {e}")
      }
    }

    if has_failed {
      match entry {
        :log(line) => unwritten_log.push(line)
        :report(report) => write_to_stderr(unwritten_log, report)
      }
    }
  }
}

fn Entry.text(self) -> Str {
  match self {
    :log(text) | :report(text) => text
  }
}

fn write_to_stderr(log: [Text], report: Str) {
  stream = open_stream(:error)
  for line in log {
    if Writing.stage() is not :overdue { write_error_line(stream, line) }
  }

  write_error_line(stream, report)

  // Otherwise the exit would wait again, for any warning of Stet's own that's stalled there.
  if tasks.is_canceled() and stream is some(stalled) { Net.close(stalled) }
}

// If this fails too, there's nowhere left to say so. `io.print_error` is the last resort, since it
// blocks every task for as long as the reader stalls.
fn write_error_line(stream: net.ConnId?, line: Str) {
  if stream is some(open) { _ = Net.write(open, "{line}\n") } else { io.print_error(line) }
}

fn open_stream(which: exec.Stream) -> net.ConnId? {
  if Exec.standard_stream(which) is :ok(stream) { stream } else { none }
}
