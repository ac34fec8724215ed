// Runs the real main with sections locked out, beside a simulated plant.
import server/scenarios { run_command }
import ./commands { expect_refusal, expect_trial }
import ./output { Output }
import ./plant {
  FakePlant, Plant, Reaction, group, mill_file, section, with_exact_timing, with_mill,
}

with scenarios, Plant = FakePlant.new()

fn slow_top_wire(more_groups: List<Text> = []) -> Text {
  sections = [
    section("top wire", ms: 2000),
    section("bottom wire", ms: 500),
    section("press", ["top wire", "bottom wire"], ms: 500),
    section("dryer", ["press"], ms: 800),
    section("reel", ["dryer"], ms: 500),
  ]

  groups = [
    group("wet end", ["top wire", "bottom wire", "press"], ms: 1000),
    group("lower wet end", ["bottom wire", "press"], ms: 700),
  ]

  mill_file(sections, groups + more_groups)
}

test "a real run gives a locked-out section no order, and ends safe without it" {
  with_exact_timing(slow_top_wire(), () => {
    run = run_command("--locked-out 'top wire' mill.json")
    expect Plant.transcript()
      == ["0.0 STOP bottom wire", "0.1 STOP press", "0.2 STOP dryer", "0.3 STOP reel"]
    expect run.exit_code == 0 and run.stderr == ""
    expect Output(run.stdout).messages()[0] == "section top wire: locked out"
    expect run.stdout.ends_with("""

      top wire: locked out
      bottom wire: stopped
      press: stopped
      dryer: stopped
      reel: stopped
      SAFE: every section is stopped or isolated

      """)
  })
}

test "each lockout is logged once, in the report's order, before the first order" {
  with_exact_timing(slow_top_wire(), () => {
    run = run_command("--locked-out reel --locked-out=press mill.json --locked-out reel")
    log = Output(run.stdout).messages()
    expect log[..3]
      == ["section press: locked out", "section reel: locked out", "section top wire: told to stop"]
    expect log.count(line => line.ends_with("locked out")) == 2
  })
}

test "a drill doesn't wait for a locked-out section, which may be named twice" {
  expect_trial(slow_top_wire(), "--drill --locked-out 'top wire' --locked-out 'top wire'", 4, """
    DRILL: no device is contacted
    0 STOP bottom wire
    500 STOP press
    1000 STOP dryer
    1800 STOP reel

    top wire: locked out
    bottom wire: stopped
    press: stopped
    dryer: stopped
    reel: stopped
    DRILL: would end safe at 2300 ms
    """)
}

test "a locked-out section holds up no group, and is still locked out when its own is cut" {
  options = "--drill --locked-out 'top wire' --silent 'bottom wire' --dead 'lower wet end'"
  expect_trial(slow_top_wire(), options, 5, """
    DRILL: no device is contacted
    0 STOP bottom wire
    500 STOP bottom wire
    1000 ISOLATE lower wet end
    1700 ISOLATE wet end
    2700 STOP dryer
    3500 STOP reel

    top wire: locked out
    bottom wire: isolated by wet end
    press: isolated by wet end
    dryer: stopped
    reel: stopped
    DRILL: would end in an alarm at 4000 ms
    """)
}

test "with the press locked out, the dryer still waits for both wires" {
  expect_trial(slow_top_wire(), "--drill --locked-out press", 4, """
    DRILL: no device is contacted
    0 STOP top wire
    0 STOP bottom wire
    2000 STOP dryer
    2800 STOP reel

    top wire: stopped
    bottom wire: stopped
    press: locked out
    dryer: stopped
    reel: stopped
    DRILL: would end safe at 3300 ms
    """)
}

test "a check passes if the only section without a group is locked out" {
  file = slow_top_wire([group("press and dryer", ["press", "dryer"], ms: 1000)])
  expect_trial(file, "--check --locked-out reel", 4, """
    CHECK: no device is contacted
    no fault: 3300 ms
    top wire: cuts wet end, 5800 ms; no backup
    bottom wire: cuts wet end, 2800 ms; backup lower wet end, 3500 ms
    press: cuts lower wet end, 4500 ms; backup press and dryer, 4700 ms
    dryer: cuts press and dryer, 5100 ms; no backup
    reel: locked out
    CHECK: 0 of 5 sections have no group
    """)
}

test "a check doesn't count a locked-out section as left running" {
  expect_trial(slow_top_wire(), "--check --locked-out reel --locked-out 'top wire'", 5, """
    CHECK: no device is contacted
    no fault: 1800 ms
    top wire: locked out
    bottom wire: cuts lower wet end, 2500 ms; backup wet end, 3500 ms
    press: cuts lower wet end, 3000 ms; backup wet end, 4000 ms
    dryer: no group, 1 left running
    reel: locked out
    CHECK: 1 of 5 sections have no group
    """)
}

// The press feeds the group `drive` only by way of the coater.
fn coating_line(more_groups: List<Text> = []) -> Text {
  sections = [
    section("wire", ms: 200),
    section("press", ["wire"], ms: 300),
    section("coater", ["press"], ms: 400),
    section("reel", ["coater"], ms: 500),
  ]

  groups = [group("drive", ["wire", "coater"], ms: 600)]
  mill_file(sections, groups + more_groups)
}

test "a group waits for a running section that feeds only its locked-out member" {
  expect_trial(coating_line(), "--drill --silent wire --locked-out coater", 5, """
    DRILL: no device is contacted
    0 STOP wire
    200 STOP wire

    wire: silent, no group qualifies
    press: not told to stop
    coater: locked out
    reel: not told to stop
    DRILL: would end in an alarm at 400 ms
    """)

  all = group("all", ["wire", "press", "coater", "reel"], ms: 700)
  expect_trial(coating_line([all]), "--drill --silent wire --locked-out coater", 4, """
    DRILL: no device is contacted
    0 STOP wire
    200 STOP wire
    400 ISOLATE all

    wire: isolated by all
    press: isolated by all
    coater: locked out
    reel: isolated by all
    DRILL: would end safe at 1100 ms
    """)

  expect_trial(coating_line(), "--check --locked-out coater", 5, """
    CHECK: no device is contacted
    no fault: 1000 ms
    wire: no group, 3 left running
    press: no group, 2 left running
    coater: locked out
    reel: no group, 1 left running
    CHECK: 3 of 4 sections have no group
    """)
}

test "any section can be locked out, even one whose name looks like an option" {
  name = each("-north", "--help", "a=b", "séchoir")
  with_mill(mill_file([section(name), section("b", [name])]), () => {
    run = run_command("--locked-out {name} --locked-out={name} mill.json")
    expect run.exit_code == 0 and run.stdout.contains("\n{name}: locked out\nb: stopped\n")
    expect Plant.transcript() == ["0.0 STOP b"]
  })
}

test "a wrong lockout is refused before any order" {
  everything = ["'top wire'", "'bottom wire'", "press", "dryer", "reel"]
    .map(name => "--locked-out {name}")
    .join(" ")
  mode = each("", "--drill", "--check")
  cases: List<(Text, Str)> = [
    ("{mode} --locked-out 'wet end'", "no section named \"wet end\""),
    ("{mode} --locked-out reel --locked-out Press", "no section named \"Press\""),
    ("{mode} --locked-out ''", "no section named \"\""),
    ("{mode} --locked-out --drill", "no section named \"--drill\""),
    ("{mode} --locked-out", "MILL.json"),
    ("{mode} {everything}", "every section"),
    ("{mode} {everything} --locked-out reel", "every section"),
    ("--drill --silent reel --locked-out reel", "\"reel\" can't be both"),
    ("--drill --locked-out reel --silent press --silent reel", "\"reel\" can't be both"),
  ]

  (options, message) = cases[each(0..cases.size)]
  expect_refusal(slow_top_wire(), "{options} mill.json", message)
}

test "whatever fails, a locked-out press gets no order, and the dryer waits for both wires" {
  with_exact_timing(slow_top_wire(), () => {
    Plant.script("STOP top wire", List.filled(each(0, 2), Reaction.ignore))
    run = simulate(() => run_command("--locked-out press mill.json"))
    history = Plant.history()
    expect not history.has("STOP press")
    if history.find("STOP dryer") is some(at) {
      before = history[..at]
      expect before.has("ISOLATED wet end") or before.has("STOPPED top wire")
      expect before.has("STOPPED bottom wire") or before.any(line => line.starts_with("ISOLATED"))
    }

    if run.exit_code == 0 {
      expect history.has("STOPPED dryer") and history.has("STOPPED reel")
    }

    for line in run.stdout.lines() {
      if line.contains("locked out") or line.contains("press: ") {
        expect line.ends_with("press: locked out")
      }
    }
  })
}
