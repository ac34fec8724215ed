// Works out which sections could still be confirmed, so that none is given up on too soon.
part of sequencer

spec fn hopeful(hope: [Bool], section: Int) -> Bool { 0 <= section < hope.size and hope[section] }

spec fn may_be_told(layout: Layout, sections: [Status], hope: [Bool], section: Int) -> Bool {
  0 <= section < sections.size
    and section < layout.feeders.size
    and sections[section] is :running | :ordered(_) | :retry_due
    and every feeder in layout.live_feeders[section] { hopeful(hope, feeder) }
}

spec fn may_qualify(layout: Layout, switches: [Switch], hope: [Bool], group: Int) -> Bool {
  0 <= group < layout.groups.size
    and not has_failed(switches, group)
    and every member in layout.groups[group] {
      every feeder in layout.live_feeders[member] {
        hopeful(hope, feeder) or layout.groups[group].has(feeder)
      }
    }
}

spec fn may_be_cut(
  layout: Layout,
  sections: [Status],
  switches: [Switch],
  hope: [Bool],
  group: Int,
) -> Bool {
  may_qualify(layout, switches, hope, group) and group < switches.size and match switches[group] {
    :ordered => true
    :unused => any member in layout.groups[group] {
      sections.get(member) is some(:silent | :isolating(_))
        or may_be_told(layout, sections, hope, member)
    }
    :confirmed | :failed => false
  }
}

// No reply or timeout, in any sequence, can confirm a section that's outside `hope`.
spec fn bounds_future(
  layout: Layout,
  sections: [Status],
  switches: [Switch],
  hope: [Bool],
) -> Bool {
  hope.size == sections.size
    and every section in 0..sections.size {
      if halted(sections[section]) or may_be_told(layout, sections, hope, section) { hope[section] }
    }
    and every group in 0..layout.groups.size {
      if may_be_cut(layout, sections, switches, hope, group) {
        every member in layout.groups[group] { hopeful(hope, member) }
      }
    }
}

spec fn is_hopeless(layout: Layout, switches: [Switch], hope: [Bool], section: Int) -> Bool {
  every group in 0..layout.groups.size {
    not (is_member(layout, group, section) and may_qualify(layout, switches, hope, group))
  }
}

spec fn is_within(some_hope: [Bool], more_hope: [Bool]) -> Bool {
  some_hope.size == more_hope.size
    and every section in 0..some_hope.size { more_hope[section] or not some_hope[section] }
}

// Says which sections could still end up confirmed. Any section that gets an order may answer it,
// or may go silent and call for its groups, one after another as their switches fail.
fn Sequencer.best_case(self) -> List<Bool> {
  claim bounds_future(@layout, @sections, @switches, result) and is_within(result, @hope)
  claim terminates

  var reached = @sections.map(status => status.is_confirmed())
  loop {
    decreases reached.count_of(false)
    invariant every section in 0..@sections.size {
      reached[section] or not halted(@sections[section])
    }

    has_stopped_more = @reach_by_stopping(edit reached)
    has_isolated_more = @reach_by_isolating(edit reached)
    if not has_stopped_more and not has_isolated_more { return reached }
  }
}

// Adds the sections that could answer a stop order, and returns whether there were any.
fn Sequencer.reach_by_stopping(self, edit reached: List<Bool>) -> Bool {
  proved require is_within(reached, @hope)
  claim is_within(old reached, reached) and is_within(reached, @hope)
  claim if result { reached.count_of(false) < (old reached).count_of(false) }
  claim if not result {
    reached == old reached and every section in 0..@sections.size {
      reached[section] or not may_be_told(@layout, @sections, reached, section)
    }
  }

  var has_grown = false
  for section in 0..@sections.size {
    if reached[section] or not @may_answer(section, reached) { continue }
    reached[section] = true
    has_grown = true
  }

  has_grown
}

// Adds the sections that a group could cut off, and returns whether there were any.
fn Sequencer.reach_by_isolating(self, edit reached: List<Bool>) -> Bool {
  proved require is_within(reached, @hope)
  claim is_within(old reached, reached) and is_within(reached, @hope)
  claim if result { reached.count_of(false) < (old reached).count_of(false) }
  claim if not result {
    reached == old reached and every group in 0..@switches.size {
      if may_be_cut(@layout, @sections, @switches, reached, group) {
        every member in @layout.groups[group] { reached[member] }
      }
    }
  }

  var has_grown = false
  for group, members in @layout.groups {
    if members.all(member => reached[member]) or not @may_isolate(group, reached) { continue }
    for member in members { reached[member] = true }
    has_grown = true
  }

  has_grown
}

// Whether this section has a stop order out, or will get one once the `reached` ones are confirmed.
fn Sequencer.may_answer(self, section: Size, reached: [Bool]) -> Bool {
  @sections[section] is :running | :ordered(_) | :retry_due
    and @layout.live_feeders[section].all(feeder => reached[feeder])
}

// Whether this group would qualify then, and has an order out or a section that could call for one.
fn Sequencer.may_isolate(self, group: Size, reached: [Bool]) -> Bool {
  claim result == may_be_cut(@layout, @sections, @switches, reached, group)

  is_wanted = match @switches[group] {
    :ordered => true
    :unused => @layout.groups[group].any(member => {
      @sections[member] is :silent | :isolating(_) or @may_answer(member, reached)
    })
    :confirmed | :failed => false
  }

  is_wanted and @layout.keeps_order(group, feeder => reached[feeder])
}
