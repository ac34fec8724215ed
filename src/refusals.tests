// A mill file that's wrong is refused before any order is given.
import server/scenarios { run_command }
import ./commands { expect_refusal }
import ./plant { FakePlant, Plant, group, mill_file, section, with_mill }

with scenarios, Plant = FakePlant.new()

test "a file that can't be sequenced is refused" {
  wire = section("wire")
  cases: List<(Text, Str)> = [
    (mill_file([]), "there are no sections"),
    (mill_file([wire, wire]), "section wire is listed twice"),
    (mill_file([section("a", ["b"])]), "section a names b, which isn't a section"),
    (mill_file([section("wire", ["headbox"], ms: 200)]), "headbox"),
    (mill_file([section("a", ["a"])]), "the web runs in a circle through a"),
    (mill_file([section("a", ["b"]), section("b", ["a"])]), "in a circle through a, b"),
    (mill_file([section("wire", ["press"]), section("press", ["wire"])]), "circle"),
    (mill_file([section("a", address: "nowhere")]), "the address of a isn't HOST:PORT"),
    (mill_file([section("a", ms: 0)]), "must be at least 1"),
    (mill_file([section("")]), "must be printable"),
    (mill_file([section("a ")]), "must be printable"),
    (mill_file([section("a\u{a0}")]), "must be printable"),
    (mill_file([section("\u{3000}")]), "must be printable"),
    (mill_file([wire], [group("\u{2009}g", ["wire"])]), "must be printable"),
    (mill_file([section("a\nSTOP b")]), "must be printable"),
    (mill_file([wire], [group("g", [])]), "group g has no sections"),
    (mill_file([wire], [group("g", ["a"])]), "group g names a, which isn't a section"),
    (mill_file([wire], [group("g", ["wire", "wire"])]), "group g names wire twice"),
    (mill_file([wire], [group("g", ["wire"]), group("g", ["wire"])]), "group g is listed twice"),
    (mill_file([wire.replace(`"fed_by":[],`, "")]), "fed_by"),
    (mill_file([wire.replace("fed_by", "fedby")]), "fed_by"),
    (mill_file([wire.replace(`"fed_by"`, `"feeds":[],"fed_by"`)]), "isn't allowed here"),
    (mill_file([wire.replace(`"fed_by"`, `"fed_by":["wire"],"fed_by"`)]), "fed_by"),
    (mill_file([wire, section("a", ["wire", "wire"])]), "section a names wire twice"),
    (mill_file([wire], [group("g", ["wire"], "nowhere")]), "the address of g isn't HOST:PORT"),
    (mill_file([wire], [group("g", ["wire"], ms: 0)]), "must be at least 1"),
    (mill_file([wire], [group("g\nISOLATE h", ["wire"])]), "must be printable"),
    ("[", "mill.json"),
  ]

  (file, message) = cases[each(0..cases.size)]
  expect_refusal(file, each("mill.json", "--drill mill.json", "--check mill.json"), message)
}

test "a missing file or argument is refused" {
  with_mill("", () => {
    expect run_command("other.json").exit_code == 2
    expect run_command("").exit_code == 2
    expect run_command("--help").stdout.contains("usage")
  })
}
