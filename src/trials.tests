// Runs the real main's drills beside a simulated plant, which must never hear from them.
import server/scenarios { CommandResult, run_command, start_command }
import ./plant { FakePlant, Plant, group, mill_file, section, with_mill }

with scenarios, Plant = FakePlant.new()

fn two_wires() -> Text {
  sections = [
    section("top wire", ms: 500),
    section("bottom wire", ms: 700),
    section("press", ["top wire", "bottom wire"], ms: 500),
    section("dryer", ["press"], ms: 800),
    section("reel", ["dryer"], ms: 500),
  ]

  groups = [
    group("wet end", ["top wire", "bottom wire", "press"], ms: 1000),
    group("press and dryer", ["press", "dryer"], ms: 1000),
  ]

  mill_file(sections, groups)
}

fn expect_trial(file: Str, options: Str, exit_code: Int, output: Str) {
  with_mill(file, () => {
    expect run_command("{options} mill.json") == CommandResult { exit_code, stdout: "{output}\n" }
    expect Plant.transcript().is_empty()
  })
}

fn expect_refusal(file: Str, arguments: Str, message: Str) {
  with_mill(file, () => {
    run = run_command(arguments)
    expect run.exit_code == 2 and run.stdout == "" and run.stderr.contains(message)
    expect Plant.transcript().is_empty()
  })
}

test "in a drill, each device takes its whole timeout" {
  expect_trial(two_wires(), "--drill", 4, """
    DRILL: no device is contacted
    0 STOP top wire
    0 STOP bottom wire
    700 STOP press
    1200 STOP dryer
    2000 STOP reel

    top wire: stopped
    bottom wire: stopped
    press: stopped
    dryer: stopped
    reel: stopped
    DRILL: would end safe at 2500 ms
    """)
}

test "a drill with a dead switch tries the next group, and would end in an alarm" {
  expect_trial(two_wires(), "--drill --silent press --dead 'press and dryer'", 5, """
    DRILL: no device is contacted
    0 STOP top wire
    0 STOP bottom wire
    700 STOP press
    1200 STOP press
    1700 ISOLATE press and dryer
    2700 ISOLATE wet end
    3700 STOP dryer
    4500 STOP reel

    top wire: isolated by wet end
    bottom wire: isolated by wet end
    press: isolated by wet end
    dryer: stopped
    reel: stopped
    DRILL: would end in an alarm at 5000 ms
    """)
}

test "all that happens at one instant is taken in before a group is chosen" {
  sections = [
    section("top", ms: 200),
    section("bottom", ms: 400),
    section("press", ["top", "bottom"], ms: 300),
    section("reel", ["press"], ms: 100),
  ]

  groups = [
    group("wet end", ["top", "bottom", "press"], ms: 200),
    group("tp", ["top", "press"], ms: 200),
  ]

  expect_trial(mill_file(sections, groups), "--drill --silent top", 4, """
    DRILL: no device is contacted
    0 STOP top
    0 STOP bottom
    200 STOP top
    400 ISOLATE tp
    600 STOP reel

    top: isolated by tp
    bottom: stopped
    press: isolated by tp
    reel: stopped
    DRILL: would end safe at 700 ms
    """)
}

test "groups of one instant follow its stop orders, and confirm in the file's order" {
  sections = [
    section("a", ms: 100),
    section("b", ms: 100),
    section("c", ms: 5000),
    section("d", ms: 200),
    section("e", ["d"], ms: 50),
  ]

  groups = [group("bc", ["b", "c"], ms: 300), group("ac", ["a", "c"], ms: 300)]
  expect_trial(mill_file(sections, groups), "--drill --silent b --silent a --silent b", 4, """
    DRILL: no device is contacted
    0 STOP a
    0 STOP b
    0 STOP c
    0 STOP d
    100 STOP a
    100 STOP b
    200 STOP e
    200 ISOLATE bc
    200 ISOLATE ac

    a: isolated by ac
    b: isolated by bc
    c: isolated by ac
    d: stopped
    e: stopped
    DRILL: would end safe at 500 ms
    """)
}

test "any name in the file can be given a fault, even one that looks like an option" {
  name = each("-north", "--help", "a=b", "séchoir")
  file = mill_file([section(name), section("b", [name])], [group(name, [name])])
  expect_trial(file, "--drill --silent {name} --dead={name} --dead {name}", 5, """
    DRILL: no device is contacted
    0 STOP {name}
    1000 STOP {name}
    2000 ISOLATE {name}

    {name}: silent, isolation of {name} unconfirmed
    b: not told to stop
    DRILL: would end in an alarm at 4000 ms
    """)
}

test "a wrong command line is refused, and never becomes a real run" {
  cases: List<(Str, Str)> = [
    ("--silent press mill.json", "--drill"),
    ("mill.json --dead 'wet end'", "--drill"),
    ("--silent= mill.json", "--drill"),
    ("--silent --drill mill.json", "--drill"),
    ("--drill --dead reel mill.json", "no group named \"reel\""),
    ("--drill --silent press --silent 'wet end' mill.json", "no section named \"wet end\""),
    ("--drill --silent '' mill.json", "no section named \"\""),
    ("--drill mill.json --silent", "--silent"),
    ("--drill=false mill.json", "--drill"),
    ("mill.json -- --drill", "too many"),
    ("--drill", "MILL.json"),
    ("--drill other.json", "other.json"),
    ("--drill --help mill.json", "--help"),
    ("-h --silent=press", "--help"),
    ("--help --dead 'wet end'", "--help"),
  ]

  (arguments, message) = cases[each(0..cases.size)]
  expect_refusal(two_wires(), arguments, message)
}

test "a drill that's too long to time exactly is refused" {
  file = mill_file([section("a"), section("b", ["a"], ms: Int.max_value())])
  expect_refusal(file, "--drill mill.json", "a time over 1152921504606846 ms is too large")
}

test "a trial whose output is lost gives no result" {
  with_mill(two_wires(), () => {
    process = start_command("{each("--drill", "--drill --silent reel")} mill.json")
    process.close_output()
    expect process.wait_for_exit(1s) == 74
    expect process.stderr().contains("output was lost")
  })
}
