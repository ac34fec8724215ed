// Decides which orders to give. It's told what happened to each, and uses no clock or network.
import ./layout { Layout }

part cover, outlook

pub type Attempt = first | retry

pub type Status =
  | running                 // It hasn't been told to stop.
  | ordered(Attempt)        // It has been told, and its time hasn't run out.
  | retry_due               // It missed the first order.
  | silent                  // It missed the retry too, and has no group yet, or its group failed.
  | isolating(group: Size)  // It's silent, and the switch of this group is at work on it.
  | stranded                // It's silent, and no group can be isolated for it.
  | stopped
  | isolated(group: Size)
  | locked_out  // The crew's word is that it's isolated already.

pub fn Status.is_confirmed(self) -> Bool { self is :stopped | :isolated(_) | :locked_out }

// What's known of a group's isolation switch. It has `failed` once its timeout has run out.
pub type Switch = unused | ordered | confirmed | failed

pub type Order = stop(section: Size, attempt: Attempt) | isolate(group: Size)

// It can't be copied, so no caller can go back to an earlier state.
pub unique type Sequencer {
  pub readonly layout: Layout,
  pub readonly sections: List<Status>,
  pub readonly switches: List<Switch>,
  pub readonly has_alarm: Bool = false,
  hope: ProofOnly<List<Bool>>,  // The latest `best_case`, which only proofs keep.
}
  claim @sections.size == @layout.feeders.size and @switches.size == @layout.groups.size
  // Just the sections that the crew named are locked out, from start to end.
  claim every section, status in @sections {
    (status is :locked_out) == @layout.locked_out.has(section)
  }
  // Nothing has been done to a section while something that feeds it may still be running.
  claim every section in 0..@sections.size {
    @sections[section] is :running | :locked_out or feeders_halted(@layout, @sections, section)
  }
  claim every group in 0..@switches.size {
    @switches[group] is :unused or safe_to_cut(@layout, @sections, group)
  }
  // What a section's status says of its group is what that group's switch says.
  claim every section in 0..@sections.size {
    agrees_with_switch(@layout, @switches, section, @sections[section])
  }
  claim every group in 0..@switches.size {
    if @switches[group] is :confirmed {
      every member in @layout.groups[group] { @sections[member] is :isolated(_) | :locked_out }
    }
  }
  // An alarm is raised for these two causes, and for nothing else.
  claim @has_alarm == (@switches.has(:failed) or @sections.has(:stranded))
  // "No group qualifies" is true when it's said, and stays true whatever happens afterward.
  claim every section in 0..@sections.size {
    if @sections[section] is :stranded { has_no_group(@layout, @sections, @switches, section) }
  }
  // These two are why it stays true.
  claim bounds_future(@layout, @sections, @switches, @hope)
  claim every section in 0..@sections.size {
    if @sections[section] is :stranded { is_hopeless(@layout, @switches, @hope, section) }
  }
  // An alarm is never lifted, and nothing ever goes back a stage, except to look for another group.
  // So no order is given twice, and a section that was given up on never counts as stopped.
  claim every method {
    identical(@layout, old @layout) and (@has_alarm or not old @has_alarm)
  }
  claim every method {
    every section in 0..@sections.size {
      may_follow((old @sections)[section], @sections[section], @switches)
    }
  }
  claim every method {
    every group in 0..@switches.size { switch_may_follow((old @switches)[group], @switches[group]) }
  }
  // Only a reply can make a section count as stopped or isolated.
  claim every method except [confirm] {
    every section in 0..@sections.size {
      halted(@sections[section]) == halted((old @sections)[section])
    }
  }
  // Only a timeout can make an order count as missed.
  claim every method except [time_out] {
    every section in 0..@sections.size {
      if @sections[section] is :retry_due | :silent {
        @sections[section] == (old @sections)[section]
      }
    }
  }
  // Only a reply or a timeout can settle a switch.
  claim every method except [confirm, time_out] {
    every group in 0..@switches.size {
      if @switches[group] is :confirmed | :failed { @switches[group] == (old @switches)[group] }
    }
  }

spec fn halted(status: Status) -> Bool { status is :stopped | :isolated(_) | :locked_out }

spec fn halted_at(sections: [Status], section: Int) -> Bool {
  0 <= section < sections.size and halted(sections[section])
}

spec fn feeders_halted(layout: Layout, sections: [Status], section: Int) -> Bool {
  0 <= section < layout.feeders.size
    and every feeder in layout.live_feeders[section] { halted_at(sections, feeder) }
}

spec fn safe_to_cut(layout: Layout, sections: [Status], group: Int) -> Bool {
  0 <= group < layout.groups.size and every member in layout.groups[group] {
    every feeder in layout.live_feeders[member] {
      halted_at(sections, feeder) or layout.groups[group].has(feeder)
    }
  }
}

spec fn has_failed(switches: [Switch], group: Int) -> Bool {
  0 <= group < switches.size and switches[group] is :failed
}

spec fn qualifies(
  layout: Layout,
  sections: [Status],
  switches: [Switch],
  group: Int,
  section: Int,
) -> Bool {
  safe_to_cut(layout, sections, group)
    and is_member(layout, group, section)
    and not has_failed(switches, group)
}

spec fn has_no_group(layout: Layout, sections: [Status], switches: [Switch], section: Int) -> Bool {
  every group in 0..layout.groups.size { not qualifies(layout, sections, switches, group, section) }
}

spec fn is_smallest(
  layout: Layout,
  sections: [Status],
  switches: [Switch],
  group: Int,
  section: Size,
) -> Bool {
  qualifies(layout, sections, switches, group, section) and every other in 0..layout.groups.size {
    if qualifies(layout, sections, switches, other, section) { ranks_first(layout, group, other) }
  }
}

// The smaller of two groups comes first, and a tie goes to the one that's listed first.
spec fn ranks_first(layout: Layout, group: Int, other: Int) -> Bool {
  0 <= group < layout.groups.size
    and 0 <= other < layout.groups.size
    and (layout.groups[group].size < layout.groups[other].size
      or (layout.groups[group].size == layout.groups[other].size and group <= other))
}

// Whether this section calls for a stop order, a retry or a group right now.
pub spec fn Sequencer.is_due(self, section: Int) -> Bool {
  0 <= section < @sections.size and match @sections[section] {
    :running => feeders_halted(@layout, @sections, section)
    :retry_due => true
    :silent => not has_no_group(@layout, @sections, @switches, section)
    :ordered(_) | :isolating(_) | :stranded | :stopped | :isolated(_) | :locked_out => false
  }
}

pub spec fn Sequencer.has_nothing_due(self) -> Bool {
  every section in 0..@sections.size { not @is_due(section) }
}

// Whether each silent section that a working switch could cut off has a switch at work on it.
pub spec fn Sequencer.leaves_none_powered(self) -> Bool {
  every section in 0..@sections.size {
    if @sections[section] is :silent | :isolating(_) | :stranded {
      (any group in 0..@switches.size {
        is_member(@layout, group, section) and @switches[group] is :ordered
      })
        or every group in 0..@switches.size {
          not is_member(@layout, group, section)
            or not safe_to_cut(@layout, @sections, group)
            or @switches[group] is :failed
        }
    }
  }
}

// Whether no order is due and none is out, so that nothing more can happen.
pub spec fn Sequencer.is_finished(self) -> Bool {
  @has_nothing_due()
    and not @switches.has(:ordered)
    and every status in @sections { status is not :ordered(_) }
}

spec fn may_follow(was: Status, now: Status, switches: [Switch]) -> Bool {
  now == was or (now is :isolated(_) and was is not :stranded | :locked_out) or match was {
    :running => now is :ordered(:first)
    :ordered(:first) => now is :retry_due | :stopped
    :retry_due => now is :ordered(:retry) | :stopped
    :ordered(:retry) => now is :silent | :stopped
    :silent => now is :isolating(_) | :stranded
    :isolating(group) => now is :silent and has_failed(switches, group)
    :stranded | :stopped | :isolated(_) | :locked_out => false
  }
}

// A switch gets one order, and its outcome is final.
spec fn switch_may_follow(was: Switch, now: Switch) -> Bool {
  now == was or match was {
    :unused => now is :ordered
    :ordered => now is :confirmed | :failed
    :confirmed | :failed => false
  }
}

spec fn agrees_with_switch(
  layout: Layout,
  switches: [Switch],
  section: Int,
  status: Status,
) -> Bool {
  match status {
    :isolating(group) => is_member(layout, group, section) and switches.get(group) is some(:ordered)
    :isolated(group) =>
      is_member(layout, group, section) and switches.get(group) is some(:confirmed)
    else => true
  }
}

spec fn is_member(layout: Layout, group: Int, section: Int) -> Bool {
  0 <= group < layout.groups.size and any member in layout.groups[group] { member == section }
}

// The web is never driven into a section that has been told to stop or cut off, from however far
// upstream, and through however many locked-out sections. Each section in `path` is fed by the
// next.
pub proof fn nothing_runs_upstream(sequencer: Sequencer, path: [Size]) {
  require path.size > 0, every section in path { section < sequencer.sections.size }
  require every at in 1..path.size { sequencer.layout.feeders[path[at - 1]].has(path[at]) }
  require sequencer.sections[path[0]] is not :running | :locked_out
  claim every at in 1..path.size { halted(sequencer.sections[path[at]]) }
  claim feeders_halted(sequencer.layout, sequencer.sections, path[path.size - 1])

  if path.size > 1 { nothing_runs_upstream(sequencer, path[..path.size - 1]) }
}

// A run that has nothing left to do is never left undecided.
pub proof fn ends_safe_or_in_alarm(sequencer: Sequencer) {
  require sequencer.is_finished() and not sequencer.sections.has(:silent)
  claim sequencer.is_safe() or sequencer.has_alarm
}

pub fn Sequencer.new(take layout: Layout) -> Sequencer {
  claim identical(result.layout, old layout) and not result.has_alarm
  claim every status in result.sections { status is :running | :locked_out }
  claim every switch in result.switches { switch is :unused }

  Sequencer {
    sections: List.filled_by(layout.section_count(), section => {
      if layout.locked_out.has(section) { Status.locked_out } else { Status.running }
    }),
    switches: List.filled(layout.groups.size, Switch.unused),
    hope: proof_only(layout.feeders.map(_ => true)),
    layout,
  }
}

// Returns the order that this section calls for now, if any, and counts it as given.
pub fn Sequencer.next_order(edit self, section: Size) -> Order? {
  require section < @sections.size

  // A locked-out section calls for no stop order, and for no group.
  claim if @layout.locked_out.has(section) { result is none }

  claim if result is some(:stop(told, attempt)) {
    told == section
      and @sections[section] == :ordered(attempt)
      and feeders_halted(@layout, old @sections, section)
  }

  claim (result is some(:stop(_, :first)))
    == ((old @sections)[section] is :running and feeders_halted(@layout, old @sections, section))
  claim (result is some(:stop(_, :retry))) == ((old @sections)[section] is :retry_due)
  claim if result is some(:isolate(group)) {
    (old @sections)[section] is :silent
      and is_smallest(@layout, old @sections, old @switches, group, section)
      and (old @switches)[group] is :unused
      and @switches[group] is :ordered
  }

  // A silent section gets its group as soon as one qualifies, and that group gets its order.
  claim if @sections[section] is :silent {
    every group in 0..@switches.size {
      not qualifies(@layout, old @sections, old @switches, group, section)
    }
  }

  claim if (old @sections)[section] is :silent and @sections[section] is :isolating(group) {
    is_smallest(@layout, old @sections, old @switches, group, section)
      and (result == :isolate(group) or (old @switches)[group] is not :unused)
  }

  claim not @is_due(section)
  claim every other in 0..@sections.size { (old self).is_due(other) or not @is_due(other) }

  // Nothing counts as ordered but what's returned.
  claim every other in 0..@sections.size {
    @sections[other] == (old @sections)[other]
      or (other == section and (result is some(:stop(_, _)) or @sections[other] is :isolating(_)))
  }

  claim every group in 0..@switches.size {
    @switches[group] == (old @switches)[group] or result == :isolate(group)
  }

  match @sections[section] {
    :running if @is_unfed(section) => @order_stop(section, :first)
    :retry_due => @order_stop(section, :retry)
    :silent => @order_isolation(section, try @smallest_group(section))
    else => none
  }
}

fn Sequencer.is_unfed(self, section: Size) -> Bool {
  @layout.live_feeders[section].all(feeder => @sections[feeder].is_confirmed())
}

fn Sequencer.order_stop(edit self, section: Size, attempt: Attempt) -> Order {
  proved require section < @sections.size and feeders_halted(@layout, @sections, section)
  proved require may_follow(@sections[section], :ordered(attempt), @switches)

  @sections[section] = :ordered(attempt)
  :stop(section, attempt)
}

// Of groups that are equally small, this takes the first that the mill listed.
fn Sequencer.smallest_group(self, section: Size) -> Size? {
  claim if result is some(group) { is_smallest(@layout, @sections, @switches, group, section) }
  claim if result is none {
    every group in 0..@switches.size {
      not qualifies(@layout, @sections, @switches, group, section)
    }
  }

  var smallest: Size? = none
  for group, members in @layout.groups {
    // `smallest` is the best of the groups so far. Saying so saves the prover a long search.
    invariant if smallest is some(best) {
      best < group and qualifies(@layout, @sections, @switches, best, section)
    }

    invariant every other in 0..group {
      if qualifies(@layout, @sections, @switches, other, section) {
        smallest is some(best) and ranks_first(@layout, best, other)
      }
    }

    if smallest is some(best) and @layout.groups[best].size <= members.size { continue }
    if @switches[group] is :failed or not members.has(section) { continue }
    if @layout.keeps_order(group, feeder => @sections[feeder].is_confirmed()) { smallest = group }
  }

  smallest
}

// The smallest group that holds this section and has failed, if any.
pub fn Sequencer.smallest_failed_group(self, section: Size) -> Size? {
  claim if result is some(group) {
    is_member(@layout, group, section) and has_failed(@switches, group)
  }

  claim every other in 0..@switches.size {
    if is_member(@layout, other, section) and has_failed(@switches, other) {
      result is some(group) and ranks_first(@layout, group, other)
    }
  }

  var smallest: Size? = none
  for group, members in @layout.groups {
    if smallest is some(best) and @layout.groups[best].size <= members.size { continue }
    if @switches[group] is :failed and members.has(section) { smallest = group }
  }

  smallest
}

// Returns none if the switch already has its order, on behalf of another section.
fn Sequencer.order_isolation(edit self, section: Size, group: Size) -> Order? {
  proved require section < @sections.size and @sections[section] is :silent
  proved require qualifies(@layout, @sections, @switches, group, section)

  @sections[section] = :isolating(group)
  if @switches[group] is not :unused { return none }
  @switches[group] = :ordered
  :isolate(group)
}

// Whether a reply to this order would count. One to the first order still does during the retry,
// since the section has stopped either way.
pub fn Sequencer.awaits(self, order: Order) -> Bool {
  match order {
    :stop(section, _) => @sections[section] is :ordered(_) | :retry_due
    :isolate(group) => @switches[group] is :ordered
  }
}

// Takes a reply, and returns false if it came too late to count.
pub fn Sequencer.confirm(edit self, order: Order) -> Bool {
  claim result == match order {
    :stop(section, _) => (old @sections)[section] is :ordered(_) | :retry_due
    :isolate(group) => (old @switches)[group] is :ordered
  }

  claim if not result { identical(self, old self) }

  // A reply confirms exactly the sections that it speaks for.
  claim if result {
    every section in 0..@sections.size {
      @sections[section] == match order {
        :stop(told, _) if told == section => :stopped
        :isolate(_) if @layout.locked_out.has(section) => :locked_out
        :isolate(group) if @layout.groups[group].has(section) => :isolated(group)
        else => (old @sections)[section]
      }
    }
  }

  claim every group in 0..@switches.size {
    @switches[group]
      == if result and order == :isolate(group) { :confirmed } else { (old @switches)[group] }
  }

  if not @awaits(order) { return false }
  match order {
    :stop(section, _) => @sections[section] = :stopped
    :isolate(group) => {
      @switches[group] = :confirmed
      for done, member in @layout.groups[group] {
        // Saying which members are done saves the prover a long search.
        invariant every section in 0..@sections.size {
          is_cut =
            @layout.groups[group][..done].has(section) and not @layout.locked_out.has(section)
          @sections[section] == if is_cut { :isolated(group) } else { (old @sections)[section] }
        }

        if @sections[member] is not :locked_out { @sections[member] = :isolated(group) }
      }
    }
  }

  true
}

// Notes that an order's time is up, and returns false if it was no longer being waited for.
pub fn Sequencer.time_out(edit self, order: Order) -> Bool {
  claim if order is :stop(section, attempt) and (old @sections)[section] == :ordered(attempt) {
    @sections[section] == if attempt is :first { :retry_due } else { :silent }
  }

  claim if order is :isolate(group) and (old @switches)[group] is :ordered { @has_alarm }

  // Each section that was relying on a failed group needs another.
  claim every section in 0..@sections.size {
    if order is :isolate(group) and (old @sections)[section] == :isolating(group) {
      @sections[section] is :silent
    }
  }

  // A timeout counts only against the order that it belongs to.
  claim every section in 0..@sections.size {
    @sections[section] == (old @sections)[section] or match order {
      :stop(told, attempt) => told == section and (old @sections)[section] == :ordered(attempt)
      :isolate(group) => (old @sections)[section] == :isolating(group)
    }
  }

  claim every group in 0..@switches.size {
    was = (old @switches)[group]
    @switches[group] == if was is :ordered and order == :isolate(group) { :failed } else { was }
  }

  claim result == not identical(self, old self)

  // So an order's timer can be dropped along with its connection.
  claim if result { (old self).awaits(order) }

  match order {
    :stop(section, attempt) => {
      if @sections[section] != :ordered(attempt) { return false }
      @sections[section] = if attempt is :first { :retry_due } else { :silent }
    }
    :isolate(group) => {
      if @switches[group] is not :ordered { return false }
      @switches[group] = :failed
      @has_alarm = true
      for member in @layout.groups[group] {
        if @sections[member] == :isolating(group) { @sections[member] = :silent }
      }
    }
  }

  true
}

// Raises the alarm for each silent section that no group will ever qualify for, and returns those.
// The others go on waiting for what feeds their groups.
pub fn Sequencer.strand_hopeless(edit self) -> List<Size> {
  claim every section in 0..@sections.size {
    if result.has(section) {
      (old @sections)[section] is :silent and @sections[section] is :stranded
    } else {
      @sections[section] == (old @sections)[section]
    }
  }

  claim @switches == old @switches
  claim if (old self).has_nothing_due() { @has_nothing_due() }

  // Nobody is left waiting for a group when there's nothing more to wait for.
  claim if (old self).is_finished() { not @sections.has(:silent) }

  var stranded = List<Size>()
  if not @sections.has(:silent) { return stranded }

  // Once the run has finished, there's no hope for what isn't confirmed already.
  @hope = proof_only(if @is_finished() { @sections.map(status => halted(status)) } else { @hope })
  reached = @best_case()
  @hope = proof_only(reached)
  for section, has_hope in reached {
    if has_hope or @sections[section] is not :silent { continue }
    @sections[section] = :stranded
    @has_alarm = true
    stranded.push(section)
  }

  stranded
}

pub fn Sequencer.is_waiting(self) -> Bool {
  claim result
    == (any status in @sections { status is :ordered(_) }
      or any switch in @switches { switch is :ordered })

  @sections.any(status => status is :ordered(_)) or @switches.has(:ordered)
}

// A switch that has yet to answer could still raise an alarm, so it's waited for even if another
// group has covered its sections.
pub fn Sequencer.is_safe(self) -> Bool {
  claim result
    == (not @has_alarm
      and not @switches.has(:ordered)
      and every status in @sections { halted(status) })

  @sections.all(status => status.is_confirmed()) and not @has_alarm and not @is_waiting()
}
