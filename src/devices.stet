// Speaks to controllers and switches. Each order has a TCP connection of its own, and is one line
// that's answered by one line.
import error
import net
import printf
import streams
import tasks
import ./mill { Device }
import ./open_files
import ./sequencer { Order }

// A wrong reply is read this far past the length of the right one, so that the log can show it.
const spare_reply_bytes = 200

pub type Outcome = confirmed | trouble(Text)

pub table order_word(order: Order) -> Str {
  :stop(_, _) => "STOP"
  :isolate(_) => "ISOLATE"
}

table reply_word(order: Order) -> Str {
  :stop(_, _) => "STOPPED"
  :isolate(_) => "ISOLATED"
}

// The claims spell the lines out for themselves, so that they check those tables.
spec fn order_line(order: Order, name: Str) -> [u8] {
  match order {
    :stop(_, _) => "STOP " + name + "\n"
    :isolate(_) => "ISOLATE " + name + "\n"
  }
}

spec fn reply_line(order: Order, name: Str) -> [u8] {
  match order {
    :stop(_, _) => "STOPPED " + name
    :isolate(_) => "ISOLATED " + name
  }
}

// Sends an order, and waits for the reply until the task is canceled.
// The reply has to name the device, or a wrong address could confirm the wrong section.
pub fn exchange(device: Device, order: Order) -> Outcome {
  // The order goes out once at most, and only to this device.
  claim before net.connect_within(host, port, _) {
    host == device.address.host and port == device.address.port
  }

  claim before net.Conn.add(_, line) { line == order_line(order, device.name) }
  claim net.Conn.add.calls.size <= 1
  claim never uses network except [net.connect_within, net.Conn.add, net.Conn.next_line]

  // It's still wanted, and in time, once it has its connection.
  claim before net.Conn.add(_, _) {
    last open_files.await_go_ahead(order) returned true
      and after net.connect_within returned _ { open_files.await_go_ahead(order) returned true }
  }

  // Only the exact reply, read after the order was sent, confirms it.
  claim before net.Conn.next_line(_, _, _) { net.Conn.add returned _ }
  claim (result is :confirmed) == any net.Conn.next_line(_, reader, _) returned true {
    reader.line() == reply_line(order, device.name)
  }

  expected = "{reply_word(order)} {device.name}"
  var lines = streams.LineReader.new_fail_fast(expected.size + spare_reply_bytes)
  has_reply = {
    connection = tasks.limit_waits(device.timeout, () => connect(device, order))
      else return :trouble("order not sent, since no open file came free in time")
    connection.add("{order_word(order)} {device.name}\n")
    connection.next_line(edit lines)
  } catch e {
    return :trouble(describe(e, edit lines))
  }

  if not has_reply { return :trouble("hung up without a reply") }
  if lines.line() == expected.bytes { return :confirmed }
  :trouble("unexpected reply: {printf.replace_control_chars(lines.line().utf8_lossy())}")
}

// Waits for an open file if none is free. Returns none if the order may no longer go out.
fn connect(device: Device, order: Order) -> net.Conn? {
  open_files.connect_in_turn(order, () => {
    net.connect_within(device.address.host, device.address.port, device.timeout)
  })
}

// An error's own message may have advice for a programmer, so the log goes by its cause.
fn describe(problem: error.Error, edit lines: streams.LineReader) -> Text {
  match problem.cause {
    :down => "{problem.reason}"  // This is a `net.NotConnected`, such as "connection refused".
    :denied => "the connection isn't allowed"
    :timed_out => "the peer timed out"
    :long_line(_) => "line 1 is too long"
    :gone if has_unfinished_line(edit lines) => "hung up in the middle of a reply"
    else => "the connection was lost"
  }
}

// A clean end has moved the reader past such a line already, but a reset hasn't.
fn has_unfinished_line(edit lines: streams.LineReader) -> Bool {
  var no_more = List<u8>()
  _ = lines.next_from_buffer(edit no_more, ended: true) catch streams.LineTooLong(_) { return true }
  lines.at > 0
}
