// Runs the real main against a simulated plant.
import printf
import random
import sim
import server/scenarios { CommandResult, HostProcess, run_command, start_command, wait }
import ./commands { interrupt_after }
import ./output { Output }
import ./plant {
  FakePlant, Plant, Reaction, group, mill_file, section, with_exact_timing, with_mill,
  with_small_gateway,
}

with scenarios, Plant = FakePlant.new()

// Two wires feed the press, which feeds the dryer. They're listed out of order on purpose.
fn with_two_wires(scene: fn()) {
  sections = [
    section("dryer", ["press"]),
    section("top"),
    section("bottom"),
    section("press", ["top", "bottom"]),
  ]

  groups = [group("all", ["top", "press", "dryer"]), group("wet end", ["top", "press"])]
  with_exact_timing(mill_file(sections, groups), scene)
}

test "independent sections stop together, and the others wait for all that feeds them" {
  with_two_wires(() => {
    Plant.script("STOP bottom", [:confirm_after(700ms)])
    run = run_command("mill.json")
    expect Plant.transcript()
      == ["0.0 STOP bottom", "0.0 STOP top", "0.7 STOP press", "0.8 STOP dryer"]
    expect run.exit_code == 0 and run.stderr == ""
    expect Output(run.stdout).without_times() == """
      section top: told to stop
      section bottom: told to stop
      section top: stopped
      section bottom: stopped
      section press: told to stop
      section press: stopped
      section dryer: told to stop
      section dryer: stopped

      top: stopped
      bottom: stopped
      press: stopped
      dryer: stopped
      SAFE: every section is stopped or isolated
      """
  })
}

test "anything but the section's own whole acknowledgment is a miss, and gets a retry" {
  replies = [
    "",
    "STOPPED bottom\n",
    "STOPPED top",
    "STOPPED top2\n",
    "ISOLATED top\n",
    "x".repeat(999),
  ]
  reactions = replies.map(reply => Reaction.send(reply)) + [Reaction.ignore]
  reaction = reactions[each(0..reactions.size)]
  with_two_wires(() => {
    Plant.script("STOP top", [reaction])
    expect run_command("mill.json").exit_code == 0
    expect Plant.transcript()[2..] == ["1.0 STOP top", "1.1 STOP press", "1.2 STOP dryer"]
  })
}

test "a device's own words don't start a line of the log" {
  with_two_wires(() => {
    Plant.script("STOP top", [:send("ALARM: drive fault\rALARM: hot\nALARM: hot\n")])
    run = run_command("mill.json")
    lines = Output(run.stdout).without_times().lines()
    expect lines.has("section top: unexpected reply: ALARM: drive fault\u{fffd}ALARM: hot")
    expect run.exit_code == 0 and not lines.any(line => line.starts_with("ALARM"))
  })
}

test "a device that hangs up in the middle of a reply is logged in plain words, and has missed" {
  with_mill(mill_file([section("a", ms: 200)], [group("g", ["a"], ms: 200)]), () => {
    Plant.script("STOP a", [:send("STOPPED a"), :send("STOPPED a")])
    Plant.script("ISOLATE g", [:send("ISOLATED g")])
    run = run_command("mill.json")
    expect run.stdout.count(" section a: hung up in the middle of a reply\n") == 2
    expect run.stdout.count(" group g: hung up in the middle of a reply\n") == 1
    expect_alarm(run, "a: silent, isolation of g unconfirmed")
  })
}

// What the log should say of a controller named `a` that sends this, and then hangs up.
fn wording_for(sent: Str, is_reset: Bool) -> Text {
  (line, rest) = sent.cut('\n')
  reply = line.trim_suffix("\r")
  if line.size > 300 { return "line 1 is too long" }
  if rest is not none and reply == "STOPPED a" { return "stopped" }
  if rest is not none {
    return "unexpected reply: {printf.replace_control_chars(reply)}"
  }

  if not line.is_empty() { return "hung up in the middle of a reply" }
  if is_reset { "the connection was lost" } else { "hung up without a reply" }
}

test "whatever a device sends, and however it hangs up, the log is in a crew's words" (seed: u64) {
  var rng = random.new(seed)
  pieces: List<Text> = ["STOPPED a", "STOP", "é", " ", "\r", "\n", "\u{feff}", "x".repeat(301)]
  sent = List.filled_by(rng.below(4), _ => pieces[rng.below(pieces.size)]).join("")
  is_reset = rng.below(2) == 0
  with_mill(mill_file([section("a")]), () => {
    sim.set_max_delay(0ms)
    Plant.script("STOP a", [if is_reset { :break_off(sent) } else { :send(sent) }])
    expect Output(run_command("mill.json").stdout).messages()[1]
      == "section a: {wording_for(sent, is_reset)}"
  })
}

test "a reply to the first order counts during the retry" {
  with_two_wires(() => {
    Plant.script("STOP top", [:confirm_after(1500ms), :ignore])
    expect run_command("mill.json").exit_code == 0
    expect Plant.transcript()[2..] == ["1.0 STOP top", "1.5 STOP press", "1.6 STOP dryer"]
  })
}

test "a silent section's smallest group is isolated, despite a late reply" {
  with_two_wires(() => {
    Plant.script("STOP top", [:ignore, :confirm_after(1200ms)])
    Plant.script("ISOLATE wet end", [:confirm_after(500ms)])
    run = run_command("mill.json")
    expect Plant.transcript()[2..] == ["1.0 STOP top", "2.0 ISOLATE wet end", "2.5 STOP dryer"]
    expect Plant.hang_ups() == ["2.0 STOP top", "2.0 STOP top"]
    expect Plant.history().has("STOPPED top")
    expect run.exit_code == 0
    expect Output(run.stdout).without_times().ends_with("""
      group wet end: told to isolate, because top is silent
      group wet end: isolated
      section dryer: told to stop
      section dryer: stopped

      top: isolated by wet end
      bottom: stopped
      press: isolated by wet end
      dryer: stopped
      SAFE: every section is stopped or isolated
      """)
  })
}

fn expect_alarm(run: CommandResult, report: Str) {
  expect run.exit_code == 1 and not run.stdout.contains("SAFE")
  expect Output(run.stdout)
    .without_times()
    .ends_with("{report}\nALARM: the machine is NOT confirmed safe")
}

test "an unconfirmed isolation is an alarm" {
  with_two_wires(() => {
    Plant.script("STOP top", [:ignore, :ignore])
    Plant.script("ISOLATE wet end", [:confirm_after(2100ms)])
    Plant.script("ISOLATE all", [:confirm_after(2100ms)])
    expect_alarm(run_command("mill.json"), """
      ALARM: group wet end didn't confirm its isolation in 2s
      group all: told to isolate, because top is silent
      ALARM: group all didn't confirm its isolation in 2s
      ALARM: section top is silent, and no group qualifies

      top: silent, isolation of wet end unconfirmed
      bottom: stopped
      press: not told to stop
      dryer: not told to stop
      """)
    expect Plant.transcript()[2..] == ["1.0 STOP top", "2.0 ISOLATE wet end", "4.0 ISOLATE all"]
  })
}

test "a controller that's down and has no group is an alarm, and the other branch still stops" {
  sections = [section("a", address: "127.0.0.1:7001"), section("b", ms: 9000), section("c", ["b"])]
  with_mill(mill_file(sections), () => {
    Plant.script("STOP b", [:confirm_after(5s)])
    expect_alarm(run_command("mill.json"), """
      ALARM: section a is silent, and no group qualifies
      section b: stopped
      section c: told to stop
      section c: stopped

      a: silent, no group qualifies
      b: stopped
      c: stopped
      """)
  })
}

test "a silent section's connections don't keep its isolation from a gateway that they share" {
  sim.set_max_delay(0ms)
  with_small_gateway(mill_file([section("a"), section("b", ["a"])], [group("g", ["a"])]), () => {
    Plant.script("STOP a", [:ignore, :ignore])
    run = run_command("mill.json")
    expect Plant.transcript() == ["0.0 STOP a", "1.0 STOP a", "2.0 ISOLATE g", "2.1 STOP b"]
    expect run.exit_code == 0
  })
}

test "failed switches' connections don't keep the next isolation from their gateway" {
  sim.set_max_delay(0ms)
  groups = ["g", "h", "i"].map(name => group(name, ["a"]))
  with_small_gateway(mill_file([section("a")], groups), () => {
    Plant.script("STOP a", [:ignore, :ignore])
    for name in ["g", "h"] { Plant.script("ISOLATE {name}", [:ignore]) }
    expect_alarm(run_command("mill.json"), "a: isolated by i")
    expect Plant.transcript()[2..] == ["2.0 ISOLATE g", "4.0 ISOLATE h", "6.0 ISOLATE i"]
  })
}

test "a stopped section's unanswered order doesn't keep the next one's retry from their gateway" {
  sim.set_max_delay(0ms)
  with_small_gateway(mill_file([section("a", ms: 9000), section("b", ["a"])]), () => {
    Plant.script("STOP a", [:ignore])
    Plant.script("STOP b", [:ignore])
    run = run_command("mill.json")
    expect Plant.transcript() == ["0.0 STOP a", "9.0 STOP a", "9.1 STOP b", "10.1 STOP b"]
    expect run.exit_code == 0
  })
}

test "the machine is stopped even if nobody reads the log" {
  with_two_wires(() => {
    process = start_command("mill.json")
    process.close_output()
    expect process.wait_for_exit(1m) == 0
    expect Plant.transcript().size == 4
    expect process.stderr().contains("output was lost")
    expect process.stderr()
      .ends_with("dryer: stopped\nSAFE: every section is stopped or isolated\n")
  })
}

// Each of five sections confirms in 200 ms, and the terminal is lost at 300 ms.
fn with_lost_terminal(scene: fn(HostProcess)) {
  chain = [section("s0")] + List.filled_by(4, n => section("s{n + 1}", ["s{n}"]))
  with_exact_timing(mill_file(chain), () => {
    for n in 0..5 { Plant.script("STOP s{n}", [:confirm_after(200ms)]) }
    process = start_command("mill.json")
    wait(300ms)
    process.signal(:hup)
    scene(process)
  })
}

test "losing the terminal doesn't interrupt a run" {
  with_lost_terminal(process => {
    expect process.wait_for_exit(1m) == 0
    expect Plant.transcript()
      == ["0.0 STOP s0", "0.2 STOP s1", "0.4 STOP s2", "0.6 STOP s3", "0.8 STOP s4"]
    expect process.stdout().ends_with("s4: stopped\nSAFE: every section is stopped or isolated\n")
  })
}

test "a run that has lost its terminal can still be interrupted" {
  with_lost_terminal(process => {
    wait(200ms)
    process.signal(each(:int, :term))
    expect process.wait_for_exit(50ms) == 3
    expect Output(process.stdout()).without_times().ends_with("""
      s0: stopped
      s1: stopped
      s2: told to stop, unconfirmed
      s3: not told to stop
      s4: not told to stop
      INTERRUPTED: the machine is NOT confirmed safe
      """)
  })
}

test "an interrupted run reports each section's last known state" {
  with_two_wires(() => {
    Plant.script("STOP top", [:confirm_after(600ms)])
    run = interrupt_after(500ms, each(:int, :term))
    expect run.exit_code == 3 and run.stderr == ""
    expect Plant.transcript() == ["0.0 STOP bottom", "0.0 STOP top"]
    expect Output(run.stdout).without_times().ends_with("""
      section bottom: stopped
      interrupted: no more orders will be given

      top: told to stop, unconfirmed
      bottom: stopped
      press: not told to stop
      dryer: not told to stop
      INTERRUPTED: the machine is NOT confirmed safe
      """)
  })
}

test "an interruption isn't taken for a failed isolation" {
  with_two_wires(() => {
    Plant.script("STOP top", [:ignore, :ignore])
    Plant.script("ISOLATE wet end", [:ignore])
    run = interrupt_after(3s)
    expect run.exit_code == 3 and not run.stdout.contains("ALARM")
    expect run.stdout.contains("top: silent, isolation of wet end unconfirmed\n")
  })
}

test "a signal that comes with a reply or a timeout lets no later order out" {
  with_two_wires(() => {
    Plant.script("STOP top", [:ignore, :ignore])

    // These straddle the retry, the isolation and its reply, each of which calls for an order.
    delay = each(1s, 2s, 2100ms) + Duration.from_ms(each(-2..8))
    process = start_command("mill.json")
    wait(delay)
    process.signal(:int)
    wait(1ms)
    orders = Plant.transcript()
    expect process.wait_for_exit(50ms) == 3
    wait(1m)
    expect Plant.transcript() == orders
  })
}

test "an interruption doesn't hide an alarm" {
  with_mill(mill_file([section("a"), section("b", ms: 9000)]), () => {
    Plant.script("STOP a", [:ignore, :ignore])
    Plant.script("STOP b", [:ignore])
    expect_alarm(interrupt_after(3s), "a: silent, no group qualifies\nb: told to stop, unconfirmed")
  })
}

// The sections of `with_two_wires` that the plant has stopped or isolated in this much history.
fn halted(history: [Text]) -> Set<Text> {
  var names = Set<Text>()
  for line in history {
    if line.strip_prefix("STOPPED ") is some(name) { names.add(name) }
    if line == "ISOLATED wet end" { names.extend(["top", "press"]) }
    if line == "ISOLATED all" { names.extend(["top", "press", "dryer"]) }
  }

  names
}

fn expect_no_harm(run: CommandResult) {
  history = Plant.history()

  // The log moves to standard error if standard output fails, and a write to that can fail too.
  output = run.stdout + Stderr.write.calls.map(call => call.args.bytes.utf8_lossy()).join("")
  for at, line in history {
    before = halted(history[..at])

    // Only the dryer has no smaller group, unless the wet end's switch has failed. The orders that
    // show that may never have reached the plant.
    if line == "ISOLATE all" {
      expect before.has("bottom")
      (earlier, rest) = output.cut_text("group all: told to isolate")
      if rest is none {
        expect run.exit_code == 137  // The log trails the orders, so a kill can cut it short.
      } else if not earlier.contains("ALARM: group wet end") {
        expect before.has("press") and earlier.count("section dryer: no acknowledgment") == 2
      }
    }

    expect history.count(other => other == line) <= if line.starts_with("STOP") { 2 } else { 1 }
    if line == "ISOLATE wet end" { expect before.has("bottom") }
    if line == "STOP press" { expect before.has("top") and before.has("bottom") }
    if line == "STOP dryer" { expect before.size >= 3 and before.has("press") }
  }

  if run.exit_code == 0 or output.contains("SAFE") {
    expect halted(history).size == 4 and not output.contains("ALARM")
  }
}

test "whatever fails, the plant sees its orders in sequence, and SAFE is true" {
  with_two_wires(() => {
    Plant.script("STOP top", List.filled(each(0, 2), Reaction.ignore))
    expect_no_harm(simulate(() => run_command("mill.json")))
  })
}

test "whatever else fails after a dead switch, the orders keep their sequence, and it isn't SAFE" {
  with_two_wires(() => {
    Plant.script("STOP top", [:ignore, :ignore])
    Plant.script("ISOLATE wet end", [:ignore])
    run = simulate(() => run_command("mill.json"))
    expect_no_harm(run)
    expect run.exit_code != 0
  })
}

test "the next group is tried even if neither output takes the alarm" {
  with_two_wires(() => {
    Plant.script("STOP top", [:ignore, :ignore])
    Plant.script("ISOLATE wet end", [:ignore])
    run = simulate(
      replay: "error(Stdout.write_unbuffered, 5, failed(other)), error(Stderr.write, 5, failed(other))",
      () => run_command("mill.json"),
    )

    expect_no_harm(run)
    expect not (run.stdout + run.stderr).contains("ALARM: group")
    expect run.exit_code == 1 and run.stderr.contains("top: isolated by all\n")
  })
}

test "a reply or a signal may come at the same instant as a timeout" {
  with_two_wires(() => {
    Plant.script("STOP top", [:confirm_after(2s), :confirm_after(1s)])
    Plant.script("STOP bottom", [:ignore, :confirm_after(999ms)])
    delay = each(1s, 2s, 2100ms, 1m)
    run = simulate(only: [], () => interrupt_after(delay))
    expect_no_harm(run)
    expect run.stdout.contains("\ndryer: ")
  })
}

test "a section whose orders both stall on the way is isolated" {
  with_two_wires(() => {
    run = simulate(
      replay: "stalled(port_7000_request, 4), stalled(port_7000_request, 5)",
      () => run_command("mill.json"),
    )

    expect_no_harm(run)
    expect run.exit_code == 0 and run.stdout.contains("dryer: isolated by all\n")
  })
}
