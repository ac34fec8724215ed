// Speaks to controllers and switches. Each order has a TCP connection of its own, and is one line
// that's answered by one line.
import net
import printf
import streams
import ./mill { Device }

// A wrong reply is read this far past the length of the right one, so that the log can show it.
const spare_reply_bytes = 200

pub table Command | word: Str | confirmation: Str {
  stop            | "STOP"    | "STOPPED"
  isolate         | "ISOLATE" | "ISOLATED"
}

pub type Outcome = confirmed | trouble(Text)

spec fn order_line(command: Command, name: Str) -> [u8] {
  match command {
    :stop => "STOP " + name + "\n"
    :isolate => "ISOLATE " + name + "\n"
  }
}

spec fn reply_line(command: Command, name: Str) -> [u8] {
  match command {
    :stop => "STOPPED " + name
    :isolate => "ISOLATED " + name
  }
}

// Sends an order, and waits for the reply until the task is canceled.
// The reply has to name the device, or a wrong address could confirm the wrong section.
pub fn exchange(device: Device, command: Command) -> Outcome {
  // The order goes out once at most, and only to this device.
  claim before net.connect_within(host, port, _) {
    host == device.address.host and port == device.address.port
  }

  claim before net.Conn.add(_, line) { line == order_line(command, device.name) }
  claim net.Conn.add.calls.size <= 1
  claim never uses network except [net.connect_within, net.Conn.add, net.Conn.next_line]

  // Only the exact reply, read after the order was sent, confirms it.
  claim before net.Conn.next_line(_, _, _) { net.Conn.add returned _ }
  claim (result is :confirmed) == any net.Conn.next_line(_, reader, _) returned true {
    reader.line() == reply_line(command, device.name)
  }

  expected = "{command.confirmation} {device.name}"
  var lines = streams.LineReader.new_fail_fast(expected.size + spare_reply_bytes)
  has_reply = {
    connection = net.connect_within(device.address.host, device.address.port, device.timeout)
    connection.add("{command.word} {device.name}\n")
    connection.next_line(edit lines)
  } catch e {
    return :trouble("{e}")
  }

  if not has_reply { return :trouble("hung up without a reply") }
  if lines.line() == expected.bytes { return :confirmed }
  :trouble("unexpected reply: {printf.replace_control_chars(lines.line().utf8_lossy())}")
}
