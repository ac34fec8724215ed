// Runs the real main's drills and checks beside a simulated plant, which must never hear from them.
import server/scenarios { run_command, start_command }
import ./commands { expect_refusal, expect_trial }
import ./plant { FakePlant, Plant, group, mill_file, section, with_mill }

with scenarios, Plant = FakePlant.new()

fn two_wires() -> Text {
  sections = [
    section("top wire", ms: 500),
    section("bottom wire", ms: 700),
    section("press", ["top wire", "bottom wire"], ms: 500),
    section("dryer", ["press"], ms: 800),
    section("reel", ["dryer"], ms: 500),
  ]

  groups = [
    group("wet end", ["top wire", "bottom wire", "press"], ms: 1000),
    group("press and dryer", ["press", "dryer"], ms: 1000),
  ]

  mill_file(sections, groups)
}

test "in a drill, each device takes its whole timeout" {
  expect_trial(two_wires(), "--drill", 4, """
    DRILL: no device is contacted
    0 STOP top wire
    0 STOP bottom wire
    700 STOP press
    1200 STOP dryer
    2000 STOP reel

    top wire: stopped
    bottom wire: stopped
    press: stopped
    dryer: stopped
    reel: stopped
    DRILL: would end safe at 2500 ms
    """)
}

test "a drill with a dead switch tries the next group, and would end in an alarm" {
  expect_trial(two_wires(), "--drill --silent press --dead 'press and dryer'", 5, """
    DRILL: no device is contacted
    0 STOP top wire
    0 STOP bottom wire
    700 STOP press
    1200 STOP press
    1700 ISOLATE press and dryer
    2700 ISOLATE wet end
    3700 STOP dryer
    4500 STOP reel

    top wire: isolated by wet end
    bottom wire: isolated by wet end
    press: isolated by wet end
    dryer: stopped
    reel: stopped
    DRILL: would end in an alarm at 5000 ms
    """)
}

test "groups of one size are tried as they're listed, and the report names the first" {
  sections = [
    section("wire", ms: 100),
    section("press", ["wire"], ms: 200),
    section("reel", ["press"], ms: 200),
  ]

  groups = [
    group("all", ["wire", "press", "reel"], ms: 500),
    group("main feed", ["wire", "press"], ms: 300),
    group("backup feed", ["wire", "press"], ms: 400),
  ]

  options = "--drill --silent wire --dead all --dead 'backup feed' --dead 'main feed'"
  expect_trial(mill_file(sections, groups), options, 5, """
    DRILL: no device is contacted
    0 STOP wire
    100 STOP wire
    200 ISOLATE main feed
    500 ISOLATE backup feed
    900 ISOLATE all

    wire: silent, isolation of main feed unconfirmed
    press: not told to stop
    reel: not told to stop
    DRILL: would end in an alarm at 1400 ms
    """)
}

test "in a drill, a silent section waits for what feeds its group" {
  sections = [
    section("top", ms: 100),
    section("bottom", ms: 900),
    section("press", ["top", "bottom"], ms: 200),
    section("reel", ["press"], ms: 250),
  ]

  groups = [group("tp", ["top", "press"], ms: 300)]
  expect_trial(mill_file(sections, groups), "--drill --silent top", 4, """
    DRILL: no device is contacted
    0 STOP top
    0 STOP bottom
    100 STOP top
    900 ISOLATE tp
    1200 STOP reel

    top: isolated by tp
    bottom: stopped
    press: isolated by tp
    reel: stopped
    DRILL: would end safe at 1450 ms
    """)
}

test "a drill goes on with the other branch after an alarm" {
  sections = [
    section("top", ms: 100),
    section("bottom", ms: 500),
    section("former", ["bottom"], ms: 300),
    section("press", ["top", "former"], ms: 200),
  ]

  expect_trial(mill_file(sections), "--drill --silent top", 5, """
    DRILL: no device is contacted
    0 STOP top
    0 STOP bottom
    100 STOP top
    500 STOP former

    top: silent, no group qualifies
    bottom: stopped
    former: stopped
    press: not told to stop
    DRILL: would end in an alarm at 800 ms
    """)
}

test "all that happens at one instant is taken in before a group is chosen" {
  sections = [
    section("top", ms: 200),
    section("bottom", ms: 400),
    section("press", ["top", "bottom"], ms: 300),
    section("reel", ["press"], ms: 100),
  ]

  groups = [
    group("wet end", ["top", "bottom", "press"], ms: 200),
    group("tp", ["top", "press"], ms: 200),
  ]

  expect_trial(mill_file(sections, groups), "--drill --silent top", 4, """
    DRILL: no device is contacted
    0 STOP top
    0 STOP bottom
    200 STOP top
    400 ISOLATE tp
    600 STOP reel

    top: isolated by tp
    bottom: stopped
    press: isolated by tp
    reel: stopped
    DRILL: would end safe at 700 ms
    """)
}

test "groups of one instant follow its stop orders, and confirm in the file's order" {
  sections = [
    section("a", ms: 100),
    section("b", ms: 100),
    section("c", ms: 5000),
    section("d", ms: 200),
    section("e", ["d"], ms: 50),
  ]

  groups = [group("bc", ["b", "c"], ms: 300), group("ac", ["a", "c"], ms: 300)]
  expect_trial(mill_file(sections, groups), "--drill --silent b --silent a --silent b", 4, """
    DRILL: no device is contacted
    0 STOP a
    0 STOP b
    0 STOP c
    0 STOP d
    100 STOP a
    100 STOP b
    200 STOP e
    200 ISOLATE bc
    200 ISOLATE ac

    a: isolated by ac
    b: isolated by bc
    c: isolated by ac
    d: stopped
    e: stopped
    DRILL: would end safe at 500 ms
    """)
}

test "a drill's last section waits for the slower of two that feed a locked-out one" {
  sections = [
    section("top wire", ms: 2000),
    section("bottom wire", ms: 500),
    section("press", ["top wire", "bottom wire"], ms: 500),
    section("dryer", ["press"], ms: 800),
  ]

  expect_trial(mill_file(sections), "--drill --locked-out press", 4, """
    DRILL: no device is contacted
    0 STOP top wire
    0 STOP bottom wire
    2000 STOP dryer

    top wire: stopped
    bottom wire: stopped
    press: locked out
    dryer: stopped
    DRILL: would end safe at 2800 ms
    """)
}

test "any name in the file can be given a fault, even one that looks like an option" {
  name = each("-north", "--help", "a=b", "séchoir")
  file = mill_file([section(name), section("b", [name])], [group(name, [name])])
  expect_trial(file, "--drill --silent {name} --dead={name} --dead {name}", 5, """
    DRILL: no device is contacted
    0 STOP {name}
    1000 STOP {name}
    2000 ISOLATE {name}

    {name}: silent, isolation of {name} unconfirmed
    b: not told to stop
    DRILL: would end in an alarm at 4000 ms
    """)
}

test "a check shows the sections whose only group wraps around another section" {
  sections = [
    section("top former", ms: 2000),
    section("bottom former", ms: 3000),
    section("press", ["top former", "bottom former"], ms: 2000),
    section("dryer 1", ["press"], ms: 5000),
    section("dryer 2", ["dryer 1"], ms: 5000),
    section("dryer 3", ["dryer 2"], ms: 5000),
    section("size press", ["dryer 3"], ms: 2000),
    section("dryer 4", ["size press"], ms: 5000),
    section("calender", ["dryer 4"], ms: 2000),
    section("reel", ["calender"], ms: 4000),
  ]

  groups = [
    group("wet end", ["top former", "bottom former", "press"], ms: 1500),
    group("formers", ["top former", "bottom former"], ms: 1000),
    group("dryer bus", ["dryer 1", "dryer 2", "dryer 3", "dryer 4"], ms: 1000),
    group("size press", ["size press"], ms: 1000),
    group("dry end", ["calender", "reel"], ms: 1000),
  ]

  expect_trial(mill_file(sections, groups), "--check", 5, """
    CHECK: no device is contacted
    no fault: 33000 ms
    top former: cuts formers, 35000 ms; backup wet end, 34500 ms
    bottom former: cuts formers, 37000 ms; backup wet end, 36500 ms
    press: cuts wet end, 36500 ms; no backup
    dryer 1: no group, 7 left running
    dryer 2: no group, 6 left running
    dryer 3: no group, 5 left running
    size press: cuts size press, 36000 ms; no backup
    dryer 4: cuts dryer bus, 39000 ms; no backup
    calender: cuts dry end, 32000 ms; no backup
    reel: cuts dry end, 38000 ms; no backup
    CHECK: 3 of 10 sections have no group
    """)
}

test "a check passes if every section has a group, even with no backup" {
  sections = [
    section("reel", ["press"], ms: 10_800_000),
    section("wire", ms: 3_600_000),
    section("press", ["wire"], ms: 7_200_000),
  ]

  groups = [
    group("all", ["wire", "press", "reel"], ms: 500),
    group("w", ["wire"], ms: 100),
    group("wet end", ["wire", "press"], ms: 300),
  ]

  expect_trial(mill_file(sections, groups), "--check", 4, """
    CHECK: no device is contacted
    no fault: 21600000 ms
    wire: cuts w, 25200100 ms; backup wet end, 18000400 ms
    press: cuts wet end, 28800300 ms; backup all, 18000800 ms
    reel: cuts all, 32400500 ms; no backup
    CHECK: 0 of 3 sections have no group
    """)
}

test "a check waits for a group's feeders, and counts only what's left running" {
  sections = [section("top", ms: 10), section("bottom"), section("press", ["top", "bottom"])]
  groups = [group("tp", ["top", "press"]), group("t", ["top"], ms: 5)]
  expect_trial(mill_file(sections, groups), "--check", 5, """
    CHECK: no device is contacted
    no fault: 2000 ms
    top: cuts t, 2000 ms; backup tp, 3000 ms
    bottom: no group, 2 left running
    press: cuts tp, 5000 ms; no backup
    CHECK: 1 of 3 sections have no group
    """)
}

test "a wrong command line is refused, and never becomes a real run" {
  cases: List<(Str, Str)> = [
    ("--silent press mill.json", "--drill"),
    ("mill.json --dead 'wet end'", "--drill"),
    ("--silent= mill.json", "--drill"),
    ("--silent --drill mill.json", "--drill"),
    ("--drill --dead reel mill.json", "no group named \"reel\""),
    ("--drill --silent press --silent 'wet end' mill.json", "no section named \"wet end\""),
    ("--drill --silent '' mill.json", "no section named \"\""),
    ("--drill mill.json --silent", "--silent"),
    ("--drill=false mill.json", "--drill"),
    ("mill.json -- --drill", "too many"),
    ("--drill", "MILL.json"),
    ("--drill other.json", "other.json"),
    ("--check --silent press mill.json", "--drill"),
    ("--check --drill mill.json", "--drill and --check"),
    ("--drill --check mill.json", "together"),
    ("--help --check mill.json", "--help"),
    ("--drill --help mill.json", "--help"),
    ("-h --silent=press", "--help"),
    ("--help --dead 'wet end'", "--help"),
  ]

  (arguments, message) = cases[each(0..cases.size)]
  expect_refusal(two_wires(), arguments, message)
}

test "--help is refused beside each option that it lists, apart from --locked-out" {
  with_mill(two_wires(), () => {
    help = run_command("--help").stdout
    options = help.lines().filter_map(line => (try line.strip_prefix("  --")).cut(' ').0)
    expect options.has("drill") and options.has("locked-out")
    for option in options {
      exit_code = if option == "locked-out" { 0 } else { 2 }
      expect run_command("--help --{option} press").exit_code == exit_code
    }
  })
}

test "a drill that's too long to time exactly is refused" {
  file = mill_file([section("a"), section("b", ["a"], ms: Int.max_value())])
  expect_refusal(file, "--drill mill.json", "a time over 1152921504606846 ms is too large")
}

test "a drill that ends a millisecond past the limit is refused" {
  sections = [section("wire", ms: 1_152_921_504_606_846), section("press", ["wire"], ms: 1)]
  expect_refusal(mill_file(sections), "--drill mill.json", "1152921504606846")
}

test "a check is refused, with nothing printed, if only its last drill is too long" {
  groups = [group("g", ["a"]), group("backup", ["a"], ms: Int.max_value())]
  expect_refusal(mill_file([section("a")], groups), "--check mill.json", "too large")
}

test "a trial whose output is lost gives no result" {
  with_mill(two_wires(), () => {
    process = start_command("{each("--drill", "--drill --silent reel", "--check")} mill.json")
    process.close_output()
    expect process.wait_for_exit(1s) == 74
    expect process.stderr().contains("output was lost")
  })
}

test "whatever fails, a trial contacts no device, and gives a result only with all its output" {
  with_mill(two_wires(), () => {
    arguments = "{each("--drill", "--drill --silent reel", "--check")} mill.json"
    undisturbed = run_command(arguments)
    run = simulate(() => run_command(arguments))
    expect Plant.transcript().is_empty() and run.exit_code is not 0 | 1
    if run.exit_code is 4 | 5 { expect run == undisturbed }
  })
}
