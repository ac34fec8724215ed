// The shape of a paper machine: which sections feed which, and which can be isolated together.

// Sections are numbered upstream first, so the web can't run in a circle. Groups are numbered as
// the mill listed them.
pub data Layout {
  feeders: List<List<Size>>,  // For each section, the sections that feed it directly.
  groups: List<List<Size>>,   // For each group, its sections.
}
  where every section in 0..feeders.size {
    every feeder in feeders[section] { feeder < section }
  },
    every members in groups {
      every member in members { member < feeders.size }
    }

pub fn Layout.section_count(self) -> Size { @feeders.size }

// Whether all that feeds this group from outside is confirmed. A group loses power all at once, so
// its sections needn't wait for one another.
pub fn Layout.keeps_order(self, group: Size, is_confirmed: fn(Size) -> Bool) -> Bool {
  members = @groups[group]
  members.all(member => @feeders[member].all(feeder => is_confirmed(feeder) or members.has(feeder)))
}
