// These tests run the real main on a simulated machine.
import json
import server/scenarios { CommandResult, run_command }

fn section(name: Str, fed_by: [Str] = [], address: Str = "127.0.0.1:7000", ms: Int = 1000) -> Text {
  json.object()
    .put("name", name)
    .put("fed_by", fed_by)
    .put("controller", address)
    .put("timeout_ms", ms)
    .finish()
}

fn group(name: Str, sections: [Str], address: Str = "127.0.0.1:7000", ms: Int = 1000) -> Text {
  json.object()
    .put("name", name)
    .put("sections", sections)
    .put("switch", address)
    .put("timeout_ms", ms)
    .finish()
}

fn mill_file(sections: [Text], groups: [Text] = []) -> Text {
  "\{\"sections\": [{sections.join(",")}], \"groups\": [{groups.join(",")}]}"
}

fn with_mill(file: Str, scene: fn()) {
  scenarios.run(main, autostart: false, files: [("mill.json", file.bytes)], scene)
}

test "sections may be listed in any order" with scenarios {
  with_mill(
    mill_file([section("reel", ["press"]), section("wire"), section("press", ["wire"])]),
    () => {
      expect run_command("mill.json") == CommandResult { stdout: "wire\npress\nreel\n" }
    },
  )
}

test "a file that can't be sequenced is refused" with scenarios {
  wire = section("wire")
  cases: List<(Text, Str)> = [
    (mill_file([]), "there are no sections"),
    (mill_file([wire, wire]), "section wire is listed twice"),
    (mill_file([section("a", ["b"])]), "section a names b, which isn't a section"),
    (mill_file([section("a", ["a"])]), "the web runs in a circle through a"),
    (mill_file([section("a", ["b"]), section("b", ["a"])]), "in a circle through a, b"),
    (mill_file([section("a", address: "nowhere")]), "the address of a isn't HOST:PORT"),
    (mill_file([section("a", ms: 0)]), "must be at least 1"),
    (mill_file([section("")]), "must be printable"),
    (mill_file([section("a ")]), "must be printable"),
    (mill_file([section("a\nSTOP b")]), "must be printable"),
    (mill_file([wire], [group("g", [])]), "group g has no sections"),
    (mill_file([wire], [group("g", ["a"])]), "group g names a, which isn't a section"),
    (mill_file([wire], [group("g", ["wire", "wire"])]), "group g names wire twice"),
    (mill_file([wire], [group("g", ["wire"]), group("g", ["wire"])]), "group g is listed twice"),
    (mill_file([wire.replace(`"fed_by":[],`, "")]), "fed_by"),
    (mill_file([wire.replace("fed_by", "fedby")]), "fed_by"),
    ("[", "mill.json"),
  ]

  (file, message) = cases[each(0..cases.size)]
  with_mill(file, () => {
    run = run_command("mill.json")
    expect run.exit_code == 2 and run.stdout == ""
    expect run.stderr.contains(message)
  })
}

test "a missing file or argument is refused" with scenarios {
  with_mill("", () => {
    expect run_command("other.json").exit_code == 2
    expect run_command("").exit_code == 2
    expect run_command("--help").stdout.contains("usage")
  })
}
