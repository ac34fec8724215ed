// Shows that whether a lone silent section gets a group doesn't depend on the timings. That's why a
// check's drill can speak for every real run. There's no code here.
part of sequencer

// Whether this section is `source`, or has to wait for it from however far upstream.
spec fn depends_on(layout: Layout, section: Int, source: Int) -> Bool {
  decreases max(section, 0)

  section == source
    or (0 <= section < layout.feeders.size and any feeder in layout.live_feeders[section] {
      feeder < section and depends_on(layout, feeder, source)
    })
}

// Whether this group holds the section, and all that feeds it from outside can stop without that.
pub spec fn covers(layout: Layout, group: Int, section: Int) -> Bool {
  is_member(layout, group, section) and every member in layout.groups[group] {
    every feeder in layout.live_feeders[member] {
      layout.groups[group].has(feeder) or not depends_on(layout, feeder, section)
    }
  }
}

// Whether no switch has failed, and no other section is silent.
pub spec fn Sequencer.has_no_fault_but(self, section: Int) -> Bool {
  not @switches.has(:failed) and every other, status in @sections {
    other == section or status is not :silent | :isolating(_) | :stranded
  }
}

// If a section is the only fault, and some group covers it, a finished run is safe.
pub proof fn covered_ends_safe(sequencer: Sequencer, group: Int, section: Int) {
  require sequencer.is_finished() and sequencer.has_no_fault_but(section)
  require covers(sequencer.layout, group, section)
  claim sequencer.is_safe()

  prove every other in 0..sequencer.sections.size {
    depends_on(sequencer.layout, other, section) or halted(sequencer.sections[other])
  } by {
    the_rest_halts(sequencer, other, section)
  }

  ends_safe_or_in_alarm(sequencer)
}

proof fn the_rest_halts(sequencer: Sequencer, section: Int, silent: Int) {
  require 0 <= section < sequencer.sections.size
  require sequencer.is_finished() and sequencer.has_no_fault_but(silent)
  claim depends_on(sequencer.layout, section, silent) or halted(sequencer.sections[section])
  decreases section

  prove every feeder in sequencer.layout.live_feeders[section] {
    depends_on(sequencer.layout, feeder, silent) or halted(sequencer.sections[feeder])
  } by {
    the_rest_halts(sequencer, feeder, silent)
  }
}

// Nothing in service that depends on a section is confirmed before it.
proof fn dependents_wait(sequencer: Sequencer, section: Int, source: Int) {
  require 0 <= section < sequencer.sections.size and not halted_at(sequencer.sections, source)
  claim not (sequencer.sections[section] is :stopped | :isolated(_)
    and depends_on(sequencer.layout, section, source))
  decreases section

  prove every feeder in sequencer.layout.live_feeders[section] {
    not (halted(sequencer.sections[feeder]) and depends_on(sequencer.layout, feeder, source))
  } by {
    dependents_wait(sequencer, feeder, source)
  }
}

// Whatever the timings, a group that's ordered for a silent section is one that covers it.
pub proof fn qualifying_covers(sequencer: Sequencer, section: Int) {
  require 0 <= section < sequencer.sections.size
  claim every group in 0..sequencer.switches.size {
    if sequencer.sections[section] is :silent
        and qualifies(sequencer.layout, sequencer.sections, sequencer.switches, group, section) {
      covers(sequencer.layout, group, section)
    }
  }

  if sequencer.sections[section] is :silent {
    prove every other in 0..sequencer.sections.size {
      not (sequencer.sections[other] is :stopped | :isolated(_)
        and depends_on(sequencer.layout, other, section))
    } by {
      dependents_wait(sequencer, other, section)
    }
  }
}
