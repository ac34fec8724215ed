// All output goes through a queue and a task of its own, so that a slow or broken reader never
// holds up an order.
import io
import queue
import tasks

shared port Lines = queue.Queue<Text> { handle }

fn lines(take request: queue.Request<Text>) -> queue.Response<Text> { Lines.handle(request) }

// Runs `work`, which prints through the function that it's given, and then waits for the output to
// be written, even if the task has been canceled.
pub fn keep<R: Owned>(work: fn(fn(take Text)) -> R) -> R {
  with Lines = queue.Queue<Text>.new(Size.largest()) {
    (result, _) = tasks.all(
      () => {
        result = work(text => {
          if not queue.try_put(lines, text) { panic("the journal is open and has no limit") }
        })

        queue.close(lines)
        result
      },
      () => tasks.uncanceled(forever, write_lines),
    )

    result
  }
}

// If standard output fails, the rest goes to standard error. A write to that can block every task,
// so it waits until the work is done.
fn write_lines() {
  var unwritten = List<Text>()
  while queue.pop(lines) is :ok(line) {
    if not unwritten.is_empty() {
      unwritten.push(line)
      continue
    }

    io.write_stdout("{line}\n") catch e { unwritten = ["webstop: output was lost: {e}", line] }
  }

  for line in unwritten { io.print_error(line) }
}
