// The shape of a paper machine: which sections feed which, which can be isolated together, and
// which are locked out.

// Sections are numbered upstream first, so the web can't run in a circle. Groups are numbered as
// the mill listed them.
pub type Layout {
  pub readonly feeders: List<List<Size>>,  // For each section, the sections that feed it directly.
  pub readonly groups: List<List<Size>>,   // For each group, its sections.
  pub readonly locked_out: Set<Size>,
  // For each section, the sections in service that feed it, directly or through locked-out ones.
  // The web still runs through those, so a lockout mustn't hide what's upstream of it.
  pub readonly live_feeders: List<List<Size>>,
  inlets: List<List<Size>>,  // For each group, the live feeders that are outside it.
}
  where every section in 0..feeders.size {
    every feeder in feeders[section] { feeder < section }
  },
    every members in groups {
      every member in members { member < feeders.size }
    }
  claim @live_feeders.size == @feeders.size and @inlets.size == @groups.size
  claim every section, found in @live_feeders {
    every feeder in found { feeder < section and not @locked_out.has(feeder) }
  }
  claim every section, found in @live_feeders {
    are_live_feeders(found, @feeders[section], @locked_out, @live_feeders)
  }
  claim every group, members in @groups { are_inlets(@inlets[group], members, @live_feeders) }

// Whether `found` is `direct`, with each locked-out section replaced by its own live feeders.
spec fn are_live_feeders(
  found: [Size],
  direct: [Size],
  locked_out: Set<Size>,
  live_feeders: [List<Size>],
) -> Bool {
  every feeder in direct {
    if locked_out.has(feeder) {
      feeder < live_feeders.size and every source in live_feeders[feeder] { found.has(source) }
    } else {
      found.has(feeder)
    }
  }
    and every source in found {
      any feeder in direct {
        if locked_out.has(feeder) { live_feeders[feeder].has(source) } else { feeder == source }
      }
    }
}

spec fn are_inlets(inlets: [Size], members: [Size], live_feeders: [List<Size>]) -> Bool {
  every inlet in inlets {
    not members.has(inlet) and any member in members { live_feeders[member].has(inlet) }
  }
    and every member in members {
      every feeder in live_feeders[member] { members.has(feeder) or inlets.has(feeder) }
    }
}

pub fn Layout.new(
  take feeders: List<List<Size>>,
  take groups: List<List<Size>>,
  take locked_out: Set<Size> = Set(),
) -> Layout {
  claim result.feeders == old feeders and result.groups == old groups
  claim identical(result.locked_out, old locked_out)

  var live_feeders = List<List<Size>>()
  for direct in feeders {
    live_feeders.push(look_through(direct, locked_out, live_feeders))
  }

  inlets = groups.map(members => inlets_of(members, live_feeders))
  Layout { feeders, groups, locked_out, live_feeders, inlets }
}

fn look_through(direct: [Size], locked_out: Set<Size>, live_feeders: [List<Size>]) -> List<Size> {
  claim are_live_feeders(result, direct, locked_out, live_feeders)

  var found = Set<Size>()
  for feeder in direct {
    if locked_out.has(feeder) { found.extend(live_feeders[feeder]) } else { _ = found.add(feeder) }
  }

  found.keys()
}

fn inlets_of(members: [Size], live_feeders: [List<Size>]) -> List<Size> {
  claim are_inlets(result, members, live_feeders)

  inside = Set.of(members)
  var found = Set<Size>()
  for done, member in members {
    invariant every feeder: Size {
      found.has(feeder) == any at in 0..done { live_feeders[members[at]].has(feeder) }
    }

    found.extend(live_feeders[member])
  }

  found.keys().filter(feeder => not inside.has(feeder))
}

pub fn Layout.section_count(self) -> Size { @feeders.size }

// Whether all that feeds this group from outside is confirmed. A group loses power all at once, so
// its sections needn't wait for one another. This is asked for each waiting section after every
// reply, so it mustn't go through the whole group.
pub fn Layout.keeps_order(self, group: Size, is_confirmed: fn(Size) -> Bool) -> Bool {
  @inlets[group].all(inlet => is_confirmed(inlet))
}
