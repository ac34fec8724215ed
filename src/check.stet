// Finds out, by drills, what would become of a section if it alone were silent.
import ./drill { Drill, Faults }
import ./mill { Mill }
import ./sequencer { covers }

// A group that a drill ordered, and when that drill ended.
pub data Cut { group: Size, end: Duration }

pub type Finding = locked_out | no_group(left_running: Size) | cuts(first: Cut, backup: Cut?)

pub fn examine(mill: Mill, section: Size) -> Finding {
  // `shutdown.coordinate` claims that this is enough for a real run to end safe.
  claim if succeeds and result is :cuts(cut, _) { covers(mill.layout, cut.group, section) }
  claim if succeeds {
    (result is :locked_out) == mill.layout.locked_out.has(section)
  }

  if mill.layout.locked_out.has(section) { return :locked_out }
  silent = Set.of([section])
  alone = drill.play(mill, Faults { silent })
  first = cut_in(alone, apart_from: none)
    else return :no_group(alone.sequencer.sections.count(status => not status.is_confirmed()))

  second = drill.play(mill, Faults { silent, dead: Set.of([first.group]) })
  :cuts(first, cut_in(second, apart_from: first.group))
}

// With one section silent, a drill orders no more groups once a working switch has had its order.
fn cut_in(played: Drill, apart_from: Size?) -> Cut? {
  for given in played.orders {
    if given.order is :isolate(group) and group != apart_from {
      return Cut { group, end: played.end }
    }
  }

  none
}
