// The shape of a paper machine: which sections feed which, and which can be isolated together.

// Sections are numbered upstream first, so the web can't run in a circle. Groups are numbered as
// the mill listed them.
pub type Layout {
  pub readonly feeders: List<List<Size>>,  // For each section, the sections that feed it directly.
  pub readonly groups: List<List<Size>>,  // For each group, its sections.
  inlets: List<List<Size>>,  // For each group, the sections that feed it from outside.
}
  where every section in 0..feeders.size {
    every feeder in feeders[section] { feeder < section }
  },
    every members in groups {
      every member in members { member < feeders.size }
    }
  claim @inlets.size == @groups.size
  claim every group, members in @groups { are_inlets(@inlets[group], members, @feeders) }

spec fn are_inlets(inlets: [Size], members: [Size], feeders: [List<Size>]) -> Bool {
  every inlet in inlets {
    not members.has(inlet) and any member in members { feeders[member].has(inlet) }
  }
    and every member in members {
      every feeder in feeders[member] { members.has(feeder) or inlets.has(feeder) }
    }
}

pub fn Layout.new(take feeders: List<List<Size>>, take groups: List<List<Size>>) -> Layout {
  claim result.feeders == old feeders and result.groups == old groups

  inlets = groups.map(members => inlets_of(members, feeders))
  Layout { feeders, groups, inlets }
}

fn inlets_of(members: [Size], feeders: [List<Size>]) -> List<Size> {
  claim are_inlets(result, members, feeders)

  inside = Set.of(members)
  var all_feeders = Set<Size>()
  for done, member in members {
    invariant every feeder: Size {
      all_feeders.has(feeder) == any at in 0..done { feeders[members[at]].has(feeder) }
    }

    all_feeders.extend(feeders[member])
  }

  all_feeders.keys().filter(feeder => not inside.has(feeder))
}

pub fn Layout.section_count(self) -> Size { @feeders.size }

// Whether all that feeds this group from outside is confirmed. A group loses power all at once, so
// its sections needn't wait for one another. This is asked for each waiting section after every
// reply, so it mustn't go through the whole group.
pub fn Layout.keeps_order(self, group: Size, is_confirmed: fn(Size) -> Bool) -> Bool {
  @inlets[group].all(inlet => is_confirmed(inlet))
}
