// Reads the mill's description of its machine, and refuses one that can't be sequenced.
import cli
import graph
import json { Json }
import settings
import system
import ./layout { Layout }

// A name is sent as part of a line, so it can't hold a line break.
type Name = Text where is_name(it), "must be printable, and not empty or padded with spaces"
type Milliseconds = Int where it >= 1, "must be at least 1"

fn is_name(text: Str) -> Bool {
  not text.is_empty() and text == text.trim() and not text.chars.any(c => c.is_unsafe_to_print())
}

// `fed_by` has no default, since a section that left it out by mistake would be stopped first.
data SectionEntry is Json {
  name: Name,
  fed_by: List<Name>,
  controller: system.Setting,
  timeout_ms: Milliseconds,
}

data GroupEntry is Json {
  name: Name,
  sections: List<Name>,
  switch: system.Setting,
  timeout_ms: Milliseconds,
}

data MillFile is Json { sections: List<SectionEntry>, groups: List<GroupEntry> }

// A section's controller or a group's isolation switch.
pub data Device { name: Text, address: settings.Peer, timeout: Duration }

// The devices are numbered as the layout's sections and groups are.
pub data Mill { layout: Layout, controllers: List<Device>, switches: List<Device> }
  where controllers.size == layout.feeders.size, switches.size == layout.groups.size

// Stops a paper machine's sections after a sheet break, upstream first.
pub data Options { mill: cli.File }

pub Options is cli.Cli { mill as "MILL.json" }

pub data Mistake { message: Text }

// Reads the file that the command line names.
pub fn load() -> Mill {
  settings.load(() => check(settings.read_json<MillFile>(cli.given<Options>().mill.path())))
}

fn check(file: MillFile) -> Mill {
  if file.sections.is_empty() { fail Mistake { message: "there are no sections" } }
  _ = number_names("group", file.groups.map(group => group.name))

  sections = upstream_first(file.sections)
  numbers = number_names("section", sections.map(section => section.name))
  layout = Layout {
    feeders: sections.map(section => feeders_of(section, numbers)),
    groups: file.groups.map(group => members_of(group, numbers)),
  }

  Mill {
    layout,
    controllers: sections.map(entry => device(entry.name, entry.controller, entry.timeout_ms)),
    switches: file.groups.map(entry => device(entry.name, entry.switch, entry.timeout_ms)),
  }
}

fn upstream_first(sections: [SectionEntry]) -> List<SectionEntry> {
  numbers = number_names("section", sections.map(section => section.name))
  feeders = sections.map(section => feeders_of(section, numbers))
  feeds = graph.Graph.of(feeders, (edges, targets) => edges.add_all(targets))
  order = feeds.reverse_toposort() catch cycle {
    names = cycle.nodes.map(node => sections[node].name).join(", ")
    fail Mistake { message: "the web runs in a circle through {names}" }
  }

  order.map(node => sections[node])
}

fn number_names(kind: Str, names: [Name]) -> Map<Text, Size> {
  var numbers = Map<Text, Size>()
  for number, name in names {
    if numbers.has(name) { fail Mistake { message: "{kind} {name} is listed twice" } }
    numbers[name] = number
  }

  numbers
}

fn feeders_of(section: SectionEntry, numbers: Map<Text, Size>) -> List<Size> {
  look_up(section.fed_by, numbers, "section {section.name}")
}

fn members_of(group: GroupEntry, numbers: Map<Text, Size>) -> List<Size> {
  if group.sections.is_empty() {
    fail Mistake { message: "group {group.name} has no sections" }
  }

  look_up(group.sections, numbers, "group {group.name}")
}

// A repeated name is refused, because it would make a group look larger than it is.
fn look_up(names: [Name], numbers: Map<Text, Size>, owner: Str) -> List<Size> {
  var found = Set<Size>()
  for name in names {
    number = numbers.get(name)
      else fail Mistake { message: "{owner} names {name}, which isn't a section" }
    if not found.add(number) { fail Mistake { message: "{owner} names {name} twice" } }
  }

  found.keys()
}

fn device(name: Str, address: system.Setting, timeout_ms: Milliseconds) -> Device {
  peer = settings.parse_peer(address)
    else fail Mistake { message: "the address of {name} isn't HOST:PORT" }
  Device { name, address: peer, timeout: Duration.from_ms(timeout_ms) }
}
