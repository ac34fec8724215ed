// Decides which orders to give. It's told what happened to each, and uses no clock or network.
import ./layout { Layout }

pub type Attempt = first | retry

pub type Status =
  | running           // It hasn't been told to stop.
  | ordered(Attempt)  // It has been told, and its time hasn't run out.
  | retry_due
  | silent                  // It missed the retry too, and has no group yet.
  | isolating(group: Size)  // It's silent, and this group was chosen for it.
  | stranded                // It's silent, and no group can be isolated for it.
  | stopped
  | isolated(group: Size)

pub fn Status.is_confirmed(self) -> Bool { self is :stopped | :isolated(_) }

// What's known of a group's isolation switch.
pub type Switch = unused | ordered | confirmed | unconfirmed

pub type Order = stop(section: Size, attempt: Attempt) | isolate(group: Size)

pub type Sequencer {
  pub readonly layout: Layout,
  pub readonly sections: List<Status>,
  pub readonly switches: List<Switch>,
  pub readonly has_alarm: Bool = false,
}

pub fn Sequencer.new(take layout: Layout) -> Sequencer {
  Sequencer {
    sections: List.filled(layout.section_count(), Status.running),
    switches: List.filled(layout.groups.size, Switch.unused),
    layout,
  }
}

// Returns the order that this section calls for now, if any, and counts it as given.
pub fn Sequencer.next_order(edit self, section: Size) -> Order? {
  require section < @sections.size

  match @sections[section] {
    :running if @is_unfed(section) => @order_stop(section, :first)
    :retry_due => @order_stop(section, :retry)
    :silent => @order_isolation(section, try @smallest_group(section))
    else => none
  }
}

fn Sequencer.is_unfed(self, section: Size) -> Bool {
  @layout.feeders[section].all(feeder => @sections[feeder].is_confirmed())
}

fn Sequencer.order_stop(edit self, section: Size, attempt: Attempt) -> Order {
  @sections[section] = :ordered(attempt)
  :stop(section, attempt)
}

// Of groups that are equally small, this takes the first that the mill listed.
fn Sequencer.smallest_group(self, section: Size) -> Size? {
  var smallest: Size? = none
  for group, members in @layout.groups {
    if smallest is some(best) and @layout.groups[best].size <= members.size { continue }
    if not members.has(section) { continue }
    if @layout.keeps_order(group, feeder => @sections[feeder].is_confirmed()) { smallest = group }
  }

  smallest
}

// Returns none if the switch already has its order, on behalf of another section.
fn Sequencer.order_isolation(edit self, section: Size, group: Size) -> Order? {
  @sections[section] = :isolating(group)
  if @switches[group] is not :unused { return none }
  @switches[group] = :ordered
  :isolate(group)
}

// Takes a reply, and returns false if it came too late to count. A reply to the first order still
// counts during the retry, since the section has stopped either way.
pub fn Sequencer.confirm(edit self, order: Order) -> Bool {
  match order {
    :stop(section, _) => {
      if @sections[section] is not :ordered(_) | :retry_due { return false }
      @sections[section] = :stopped
    }
    :isolate(group) => {
      if @switches[group] is not :ordered { return false }
      @switches[group] = :confirmed
      for member in @layout.groups[group] { @sections[member] = :isolated(group) }
    }
  }

  true
}

// Notes that an order's time is up, and returns false if it was no longer being waited for.
pub fn Sequencer.time_out(edit self, order: Order) -> Bool {
  match order {
    :stop(section, attempt) => {
      if @sections[section] != :ordered(attempt) { return false }
      @sections[section] = if attempt is :first { :retry_due } else { :silent }
    }
    :isolate(group) => {
      if @switches[group] is not :ordered { return false }
      @switches[group] = :unconfirmed
      @has_alarm = true
    }
  }

  true
}

// Raises the alarm for each silent section that no group will ever qualify for, and returns those.
// The others go on waiting for what feeds their groups.
pub fn Sequencer.strand_hopeless(edit self) -> List<Size> {
  var stranded = List<Size>()
  if not @sections.has(:silent) { return stranded }

  for section, has_hope in @best_case() {
    if has_hope or @sections[section] is not :silent { continue }
    @sections[section] = :stranded
    @has_alarm = true
    stranded.push(section)
  }

  stranded
}

// Says which sections could end up confirmed, if every order from now on were answered in time.
fn Sequencer.best_case(self) -> List<Bool> {
  var reached = @sections.map(status => status.is_confirmed())
  loop {
    count_before = reached.count(it => it)
    for section, feeders in @layout.feeders {
      can_answer = @sections[section] is :running | :ordered(_) | :retry_due
      if can_answer and feeders.all(feeder => reached[feeder]) { reached[section] = true }
    }

    for group, members in @layout.groups {
      if @may_isolate(group) and @layout.keeps_order(group, feeder => reached[feeder]) {
        for member in members { reached[member] = true }
      }
    }

    if reached.count(it => it) == count_before { return reached }
  }
}

// Whether this group's switch has an order out, or a silent section that could call for one.
fn Sequencer.may_isolate(self, group: Size) -> Bool {
  match @switches[group] {
    :ordered => true
    :unused => @layout.groups[group].any(member => @sections[member] is :silent)
    :confirmed | :unconfirmed => false
  }
}

pub fn Sequencer.is_waiting(self) -> Bool {
  @sections.any(status => status is :ordered(_)) or @switches.has(:ordered)
}

// A switch that has yet to answer could still raise an alarm, so it's waited for even if another
// group has covered its sections.
pub fn Sequencer.is_safe(self) -> Bool {
  @sections.all(status => status.is_confirmed()) and not @has_alarm and not @is_waiting()
}
