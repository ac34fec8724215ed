// Runs the real main against a simulated plant in which switches fail. Times are in milliseconds.
import sim
import time
import server/scenarios { CommandResult, run_command }
import ./plant { FakePlant, Plant, Reaction, group, mill_file, rounded_ms, section, with_mill }

with scenarios, Plant = FakePlant.new()

data Section { name: Text, fed_by: List<Text> = [], timeout: Int = 200 }
data Group { name: Text, sections: List<Text> }

// The devices that `dead` names never answer, and the others confirm in 20 ms.
fn with_machine(sections: [Section], groups: [Group], dead: [Str], scene: fn()) {
  sim.set_max_delay(0ms)
  for it in sections { Plant.script("STOP {it.name}", reactions(dead.has(it.name))) }
  for it in groups {
    Plant.script("ISOLATE {it.name}", reactions(dead.has(it.name)))
  }

  file = mill_file(
    sections.map(it => section(it.name, it.fed_by.map(name => name[..]), ms: it.timeout)),
    groups.map(it => group(it.name, it.sections.map(name => name[..]), ms: 200)),
  )

  with_mill(file, scene)
}

fn reactions(is_dead: Bool) -> List<Reaction> {
  List.filled(2, if is_dead { Reaction.ignore } else { Reaction.confirm_after(20ms) })
}

// The log's alarms, each with its time since the first line.
fn alarms(log: Str) -> List<Text> {
  entries = log.lines().map(line => {
    (stamp, some(text)) = line.cut(' ') else panic("a line begins with its time")
    (time.parse(stamp) else panic("that's a time"), text)
  })

  entries.filter_map(
    ((at, text)) => "{rounded_ms(at - entries[0].0)} {try text.strip_prefix("ALARM: ")}"
  )
}

fn expect_run(run: CommandResult, orders: [Str], raised: [Str], report: [Str]) {
  (log, some(ending)) = run.stdout.cut_text("\n\n") else panic("there's a report")
  expect Plant.timeline().join("\n") == orders.join("\n")
  expect alarms(log).join("\n") == raised.join("\n")
  expect ending == "{report.join("\n")}\nALARM: the machine is NOT confirmed safe\n"
  expect run.exit_code == 1 and run.stderr == ""
}

test "a section that goes silent after a switch has failed takes another group" {
  sections = [
    Section { name: "top" },
    Section { name: "bottom", timeout: 400 },
    Section { name: "former", fed_by: ["bottom"] },
  ]

  groups = [
    Group { name: "wires", sections: ["top", "bottom"] },
    Group { name: "lower", sections: ["bottom", "former"] },
  ]

  with_machine(
    sections,
    groups,
    dead: ["top", "bottom", "wires"],
    () => expect_run(
      run_command("mill.json"),
      orders: [
        "0 STOP bottom",
        "0 STOP top",
        "200 STOP top",
        "400 ISOLATE wires",
        "400 STOP bottom",
        "800 ISOLATE lower",
      ],
      raised: [
        "600 group wires didn't confirm its isolation in 200ms",
        "600 section top is silent, and no group qualifies",
      ],
      report: [
        "top: silent, isolation of wires unconfirmed",
        "bottom: isolated by lower",
        "former: isolated by lower",
      ],
    ),
  )
}

const chain: List<Section> = [
  Section { name: "wire" },
  Section { name: "press", fed_by: ["wire"] },
  Section { name: "reel", fed_by: ["press"] },
]

const nested: List<Group> = [
  Group { name: "all", sections: ["wire", "press", "reel"] },
  Group { name: "wet end", sections: ["wire", "press"] },
  Group { name: "w", sections: ["wire"] },
]

test "after each failed switch, the next smallest group is tried" {
  with_machine(
    chain,
    nested,
    dead: ["wire", "w", "wet end"],
    () => expect_run(
      run_command("mill.json"),
      orders: [
        "0 STOP wire",
        "200 STOP wire",
        "400 ISOLATE w",
        "600 ISOLATE wet end",
        "800 ISOLATE all",
      ],
      raised: [
        "600 group w didn't confirm its isolation in 200ms",
        "800 group wet end didn't confirm its isolation in 200ms",
      ],
      report: ["wire: isolated by all", "press: isolated by all", "reel: isolated by all"],
    ),
  )
}
