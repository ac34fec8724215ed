// Speaks to controllers and switches. Each order has a TCP connection of its own, and is one line
// that's answered by one line.
import net
import printf
import streams
import ./mill { Device }

// A wrong reply is read this far past the length of the right one, so that the log can show it.
const spare_reply_bytes = 200

pub table Command | word: Str | confirmation: Str {
  stop            | "STOP"    | "STOPPED"
  isolate         | "ISOLATE" | "ISOLATED"
}

pub type Outcome = confirmed | trouble(Text)

// Sends an order, and waits for the reply until the task is canceled, so that a late one is heard.
// The reply has to name the device, or a wrong address could confirm the wrong section.
pub fn exchange(device: Device, command: Command) -> Outcome {
  expected = "{command.confirmation} {device.name}"
  var lines = streams.LineReader.new_fail_fast(expected.size + spare_reply_bytes)
  has_reply = {
    connection = net.connect_within(device.address.host, device.address.port, device.timeout)
    connection.add("{command.word} {device.name}\n")
    connection.next_line(edit lines)
  } catch e {
    return :trouble("{e}")
  }

  if not has_reply { return :trouble("hung up without a reply") }
  if lines.line() == expected.bytes { return :confirmed }
  :trouble("unexpected reply: {printf.replace_control_chars(lines.line().utf8_lossy())}")
}
