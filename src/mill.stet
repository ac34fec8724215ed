// Reads the mill's description of its machine, and refuses one that can't be sequenced.
import cli
import graph
import json { Json }
import settings
import system
import unicode
import ./command_line { Options }
import ./layout { Layout }
import ./refusal { Mistake, unknown_name }
import ./sequencer { Order }

// A name is sent as part of a line, so it can't hold a line break.
type Name = Text where is_name(it), "must be printable, and not empty or padded with spaces"
type Milliseconds = Int where it >= 1, "must be at least 1"

fn is_name(text: Str) -> Bool {
  not text.is_empty()
    and text == unicode.trim(text)
    and not text.chars.any(c => c.is_unsafe_to_print())
}

// `fed_by` has no default, since a section that left it out by mistake would be stopped first.
data SectionEntry is Json {
  name: Name,
  fed_by: List<Name>,
  controller: system.Setting,
  timeout_ms: Milliseconds,
}

data GroupEntry is Json {
  name: Name,
  sections: List<Name>,
  switch: system.Setting,
  timeout_ms: Milliseconds,
}

data MillFile is Json { sections: List<SectionEntry>, groups: List<GroupEntry> }

// A section's controller or a group's isolation switch.
pub data Device { name: Text, address: settings.Peer, timeout: Duration }

// The devices are numbered as the layout's sections and groups are.
pub data Mill { layout: Layout, controllers: List<Device>, switches: List<Device> }
  where controllers.size == layout.feeders.size, switches.size == layout.groups.size

pub fn recipient(mill: Mill, order: Order) -> read Device {
  match order {
    :stop(section, _) => mill.controllers[section]
    :isolate(group) => mill.switches[group]
  }
}

// Whether `mill` is the machine in `file`, apart from the order of its sections. Names are unique,
// so each number stands for the one section that has its name.
spec fn is_faithful(mill: Mill, file: MillFile) -> Bool {
  mill.controllers.size == file.sections.size
    and are_distinct(mill.controllers.map(controller => controller.name))
    and every entry in file.sections {
      any section in 0..mill.controllers.size { is_section(mill, section, entry) }
    }
    and every section in 0..mill.controllers.size {
      any entry in file.sections { is_section(mill, section, entry) }
    }
    and mill.switches.size == file.groups.size
    and every group, entry in file.groups { is_group(mill, group, entry) }
}

spec fn is_section(mill: Mill, section: Int, entry: SectionEntry) -> Bool {
  0 <= section < mill.controllers.size
    and is_device(mill.controllers[section], entry.name, entry.controller, entry.timeout_ms)
    and stand_for(mill, mill.layout.feeders[section], entry.fed_by)
}

spec fn is_group(mill: Mill, group: Int, entry: GroupEntry) -> Bool {
  0 <= group < mill.switches.size
    and is_device(mill.switches[group], entry.name, entry.switch, entry.timeout_ms)
    and stand_for(mill, mill.layout.groups[group], entry.sections)
}

spec fn is_device(
  device: Device,
  name: Str,
  address: system.Setting,
  timeout_ms: Milliseconds,
) -> Bool {
  device.name == name
    and settings.parse_peer(address) == device.address
    and device.timeout == Duration.from_ms(timeout_ms)
}

// Whether these are the numbers of the sections with these names.
spec fn stand_for(mill: Mill, sections: [Size], names: [Name]) -> Bool {
  sections.size == names.size and every at, section in sections {
    section < mill.controllers.size and mill.controllers[section].name == names[at]
  }
}

spec fn are_distinct(names: [Text]) -> Bool {
  every later in 0..names.size {
    every earlier in 0..later { names[earlier] != names[later] }
  }
}

spec fn are_numbers_of(sections: [Size], names: [Name], numbers: Map<Text, Size>) -> Bool {
  sections.size == names.size and every at, name in names { numbers.get(name) == sections[at] }
}

// Reads the file that the command line names, and locks out the sections that it names.
pub fn load() -> Mill {
  claim before build(_, names) {
    any cli.given<Options> returned given { identical(given.locked_out, names) }
  }

  settings.load(() => {
    options = cli.given<Options>()
    build(settings.read_json<MillFile>(options.mill.path()), options.locked_out)
  })
}

fn build(file: MillFile, locked_out: [cli.AnyText]) -> Mill {
  claim if succeeds { is_faithful(result, file) }

  // A section is locked out if it was named, and never otherwise.
  claim if succeeds {
    every section, controller in result.controllers {
      result.layout.locked_out.has(section)
        == any name in locked_out { name.text() == controller.name }
    }
  }

  if file.sections.is_empty() { fail Mistake { message: "there are no sections" } }
  _ = number_names("group", file.groups.map(group => group.name))

  sections = upstream_first(file.sections)
  numbers = number_names("section", sections.map(section => section.name))
  layout = Layout(
    feeders: sections.map(section => feeders_of(section, numbers)),
    groups: file.groups.map(group => members_of(group, numbers)),
    locked_out: lockouts_of(locked_out, numbers),
  )

  mill = Mill {
    layout,
    controllers: sections.map(entry => device(entry.name, entry.controller, entry.timeout_ms)),
    switches: file.groups.map(entry => device(entry.name, entry.switch, entry.timeout_ms)),
  }

  // A section's number is its place in `sections`, for the layout and the controllers alike.
  prove every section, entry in sections { mill.controllers[section].name == entry.name }
  prove every section, entry in sections { is_section(mill, section, entry) }
  mill
}

fn upstream_first(sections: [SectionEntry]) -> List<SectionEntry> {
  claim if succeeds {
    result.size == sections.size
      and every entry in sections {
        any kept in result { identical(kept, entry) }
      }
      and every kept in result {
        any entry in sections { identical(kept, entry) }
      }
  }

  numbers = number_names("section", sections.map(section => section.name))
  feeders = sections.map(section => feeders_of(section, numbers))
  feeds = graph.Graph.of(feeders, (edges, targets) => edges.add_all(targets))
  order = feeds.reverse_toposort() catch cycle {
    names = cycle.nodes.map(node => sections[node].name).join(", ")
    fail Mistake { message: "the web runs in a circle through {names}" }
  }

  order.map(node => sections[node])
}

fn number_names(kind: Str, names: [Name]) -> Map<Text, Size> {
  claim if succeeds { are_distinct(names) }
  claim if succeeds {
    every name, number in result { number < names.size and names[number] == name }
  }

  var numbers = Map<Text, Size>()
  for number, name in names {
    if numbers.has(name) { fail Mistake { message: "{kind} {name} is listed twice" } }
    numbers[name] = number
  }

  numbers
}

fn feeders_of(section: SectionEntry, numbers: Map<Text, Size>) -> List<Size> {
  claim if succeeds { are_numbers_of(result, section.fed_by, numbers) }

  look_up(section.fed_by, numbers, "section {section.name}")
}

fn members_of(group: GroupEntry, numbers: Map<Text, Size>) -> List<Size> {
  claim if succeeds { are_numbers_of(result, group.sections, numbers) }

  if group.sections.is_empty() {
    fail Mistake { message: "group {group.name} has no sections" }
  }

  look_up(group.sections, numbers, "group {group.name}")
}

fn lockouts_of(names: [cli.AnyText], numbers: Map<Text, Size>) -> Set<Size> {
  claim if succeeds {
    every name in names {
      numbers.get(name.text()) is some(number) and result.has(number)
    }
  }

  claim if succeeds {
    every number in result {
      any name in names { numbers.get(name.text()) == number }
    }
  }

  var found = Set<Size>()
  for name in names {
    number = numbers.get(name.text()) else fail unknown_name("section", name)
    _ = found.add(number)
  }

  if found.size == numbers.size { fail Mistake { message: "every section is locked out" } }
  found
}

// A repeated name is refused, because it would make a group look larger than it is.
fn look_up(names: [Name], numbers: Map<Text, Size>, owner: Str) -> List<Size> {
  claim if succeeds { are_numbers_of(result, names, numbers) }

  var found = Set<Size>()
  for name in names {
    number = numbers.get(name)
      else fail Mistake { message: "{owner} names {name}, which isn't a section" }
    if not found.add(number) { fail Mistake { message: "{owner} names {name} twice" } }
  }

  found.keys()
}

fn device(name: Str, address: system.Setting, timeout_ms: Milliseconds) -> Device {
  claim if succeeds { is_device(result, name, address, timeout_ms) }

  peer = settings.parse_peer(address)
    else fail Mistake { message: "the address of {name} isn't HOST:PORT" }
  Device { name, address: peer, timeout: Duration.from_ms(timeout_ms) }
}
