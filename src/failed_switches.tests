// Runs the real main against a simulated plant in which switches fail. Times are in milliseconds.
import server/scenarios { CommandResult, run_command }
import ./commands { interrupt_after }
import ./output { Output }
import ./plant {
  FakePlant, Plant, Reaction, group, mill_file, rounded_ms, section, with_exact_timing,
}

with scenarios, Plant = FakePlant.new()

data Section { name: Text, fed_by: List<Text> = [], timeout: Int = 200 }
data Group { name: Text, sections: List<Text> }

// The devices that `dead` names never answer, and the others confirm in 20 ms.
fn with_dead_devices(sections: [Section], groups: [Group], dead: [Str], scene: fn()) {
  for it in sections { Plant.script("STOP {it.name}", reactions(dead.has(it.name))) }
  for it in groups {
    Plant.script("ISOLATE {it.name}", reactions(dead.has(it.name)))
  }

  file = mill_file(
    sections.map(it => section(it.name, it.fed_by.map(name => name[..]), ms: it.timeout)),
    groups.map(it => group(it.name, it.sections.map(name => name[..]), ms: 200)),
  )

  with_exact_timing(file, scene)
}

fn reactions(is_dead: Bool) -> List<Reaction> {
  List.filled(2, if is_dead { Reaction.ignore } else { Reaction.confirm_after(20ms) })
}

// The log's alarms, each with its time since the first line.
fn alarms(printed: Output) -> List<Text> {
  printed.log.filter_map(entry => {
    "{rounded_ms(printed.time_to(entry))} {try entry.text.strip_prefix("ALARM: ")}"
  })
}

fn expect_run(run: CommandResult, orders: [Str], raised: [Str], report: [Str]) {
  printed = Output(run.stdout)
  expect Plant.timeline().join("\n") == orders.join("\n")
  expect alarms(printed).join("\n") == raised.join("\n")
  expect printed.report == "{report.join("\n")}\nALARM: the machine is NOT confirmed safe\n"
  expect run.exit_code == 1 and run.stderr == ""
}

test "a section that goes silent after a switch has failed takes another group" {
  sections = [
    Section { name: "top" },
    Section { name: "bottom", timeout: 400 },
    Section { name: "former", fed_by: ["bottom"] },
  ]

  groups = [
    Group { name: "wires", sections: ["top", "bottom"] },
    Group { name: "lower", sections: ["bottom", "former"] },
  ]

  with_dead_devices(
    sections,
    groups,
    dead: ["top", "bottom", "wires"],
    () => expect_run(
      run_command("mill.json"),
      orders: [
        "0 STOP bottom",
        "0 STOP top",
        "200 STOP top",
        "400 ISOLATE wires",
        "400 STOP bottom",
        "800 ISOLATE lower",
      ],
      raised: [
        "600 group wires didn't confirm its isolation in 200ms",
        "600 section top is silent, and no group qualifies",
      ],
      report: [
        "top: silent, isolation of wires unconfirmed",
        "bottom: isolated by lower",
        "former: isolated by lower",
      ],
    ),
  )
}

const chain: List<Section> = [
  Section { name: "wire" },
  Section { name: "press", fed_by: ["wire"] },
  Section { name: "reel", fed_by: ["press"] },
]

const nested: List<Group> = [
  Group { name: "all", sections: ["wire", "press", "reel"] },
  Group { name: "wet end", sections: ["wire", "press"] },
  Group { name: "w", sections: ["wire"] },
]

test "after each failed switch, the next smallest group is tried" {
  with_dead_devices(
    chain,
    nested,
    dead: ["wire", "w", "wet end"],
    () => expect_run(
      run_command("mill.json"),
      orders: [
        "0 STOP wire",
        "200 STOP wire",
        "400 ISOLATE w",
        "600 ISOLATE wet end",
        "800 ISOLATE all",
      ],
      raised: [
        "600 group w didn't confirm its isolation in 200ms",
        "800 group wet end didn't confirm its isolation in 200ms",
      ],
      report: ["wire: isolated by all", "press: isolated by all", "reel: isolated by all"],
    ),
  )
}

test "once every group has failed, the report names the smallest" {
  with_dead_devices(
    chain,
    nested,
    dead: ["wire", "w", "wet end", "all"],
    () => expect_run(
      run_command("mill.json"),
      orders: [
        "0 STOP wire",
        "200 STOP wire",
        "400 ISOLATE w",
        "600 ISOLATE wet end",
        "800 ISOLATE all",
      ],
      raised: [
        "600 group w didn't confirm its isolation in 200ms",
        "800 group wet end didn't confirm its isolation in 200ms",
        "1000 group all didn't confirm its isolation in 200ms",
        "1000 section wire is silent, and no group qualifies",
      ],
      report: [
        "wire: silent, isolation of w unconfirmed",
        "press: not told to stop",
        "reel: not told to stop",
      ],
    ),
  )
}

test "an interrupted run names the group that's being tried, and tries no other" {
  with_dead_devices(
    chain,
    nested,
    dead: ["wire", "w", "wet end"],
    () => expect_run(
      interrupt_after(700ms),
      orders: ["0 STOP wire", "200 STOP wire", "400 ISOLATE w", "600 ISOLATE wet end"],
      raised: ["600 group w didn't confirm its isolation in 200ms"],
      report: [
        "wire: silent, isolation of wet end unconfirmed",
        "press: not told to stop",
        "reel: not told to stop",
      ],
    ),
  )
}

test "a failed switch's late reply changes nothing, and the shutdown goes on past the next group" {
  with_dead_devices(chain, [nested[2], nested[1]], dead: ["wire"], () => {
    Plant.script("ISOLATE w", [:confirm_after(250ms)])
    Plant.script("ISOLATE wet end", [:confirm_after(150ms)])
    expect_run(
      run_command("mill.json"),
      orders: [
        "0 STOP wire",
        "200 STOP wire",
        "400 ISOLATE w",
        "600 ISOLATE wet end",
        "750 STOP reel",
      ],
      raised: ["600 group w didn't confirm its isolation in 200ms"],
      report: ["wire: isolated by wet end", "press: isolated by wet end", "reel: stopped"],
    )

    expect Plant.history().has("ISOLATED w")
  })
}

// The switch of t fails, and tp can't be cut until `bottom` has stopped.
fn with_slow_bottom(reactions_of_bottom: List<Reaction>, scene: fn()) {
  sections = [
    Section { name: "top" },
    Section { name: "bottom", timeout: 1000 },
    Section { name: "press", fed_by: ["top", "bottom"] },
  ]

  groups = [
    Group { name: "t", sections: ["top"] },
    Group { name: "tp", sections: ["top", "press"] },
  ]
  with_dead_devices(sections, groups, dead: ["top", "t"], () => {
    Plant.script("STOP bottom", reactions_of_bottom)
    scene()
  })
}

test "the next group waits for what feeds it" {
  with_slow_bottom(
    [:confirm_after(900ms)],
    () => expect_run(
      run_command("mill.json"),
      orders: ["0 STOP bottom", "0 STOP top", "200 STOP top", "400 ISOLATE t", "900 ISOLATE tp"],
      raised: ["600 group t didn't confirm its isolation in 200ms"],
      report: ["top: isolated by tp", "bottom: stopped", "press: isolated by tp"],
    ),
  )
}

test "an interrupted run says that a section is waiting for its next group" {
  with_slow_bottom(
    [:confirm_after(900ms)],
    () => expect_run(
      interrupt_after(750ms),
      orders: ["0 STOP bottom", "0 STOP top", "200 STOP top", "400 ISOLATE t"],
      raised: ["600 group t didn't confirm its isolation in 200ms"],
      report: [
        "top: silent, waiting for a group",
        "bottom: told to stop, unconfirmed",
        "press: not told to stop",
      ],
    ),
  )
}

test "a section is given up on as soon as its next group can no longer qualify" {
  with_slow_bottom(
    [:ignore, :ignore],
    () => expect_run(
      run_command("mill.json"),
      orders: ["0 STOP bottom", "0 STOP top", "200 STOP top", "400 ISOLATE t", "1000 STOP bottom"],
      raised: [
        "600 group t didn't confirm its isolation in 200ms",
        "2000 section top is silent, and no group qualifies",
        "2000 section bottom is silent, and no group qualifies",
      ],
      report: [
        "top: silent, isolation of t unconfirmed",
        "bottom: silent, no group qualifies",
        "press: not told to stop",
      ],
    ),
  )
}

test "a section that another group has isolated needs no more when its own fails" {
  sections = [Section { name: "a" }, Section { name: "b", timeout: 250 }, Section { name: "c" }]
  groups = [
    Group { name: "ga", sections: ["a"] },
    Group { name: "ab", sections: ["a", "b"] },
    Group { name: "all", sections: ["a", "b", "c"] },
  ]

  with_dead_devices(
    sections,
    groups,
    dead: ["a", "b", "ga"],
    () => expect_run(
      run_command("mill.json"),
      orders: [
        "0 STOP a", "0 STOP b", "0 STOP c", "200 STOP a", "250 STOP b", "400 ISOLATE ga",
        "500 ISOLATE ab",
      ],
      raised: ["600 group ga didn't confirm its isolation in 200ms"],
      report: ["a: isolated by ab", "b: isolated by ab", "c: stopped"],
    ),
  )
}
