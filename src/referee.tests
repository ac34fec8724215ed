// Judges a shutdown by the spec's words. The referee keeps its own records, and shares no code with
// the sequencer.
import random
import ./layout { Layout }
import ./sequencer { Order, Status }

pub type Referee {
  layout: Layout,
  stop_orders: List<Int>,
  misses: List<Int>,
  confirmed: Set<Size>,  // A locked-out section is in this from the start.
  cut_by: Map<Size, Size> = Map(),
  cut_orders: Set<Size> = Set(),
  cuts_awaited: Set<Size> = Set(),
  cuts_failed: Set<Size> = Set(),
  choices: Map<Size, Size> = Map(),  // Each silent section's group, until that fails.
  stranded: Set<Size> = Set(),
}

pub fn Referee.new(layout: Layout) -> Referee {
  size = layout.feeders.size
  Referee {
    layout,
    stop_orders: List.filled(size, 0),
    misses: List.filled(size, 0),
    confirmed: layout.locked_out,
  }
}

fn Referee.upstream(self, section: Size) -> Set<Size> {
  var found = Set.of(@layout.feeders[section])
  for other in reverse 0..section {
    if found.has(other) { found.extend(@layout.feeders[other]) }
  }

  found
}

fn Referee.qualifying(self, section: Size) -> List<Size> {
  var groups = List<Size>()
  for group, members in @layout.groups {
    keeps_order = members.all(member => {
      @upstream(member).all(other => @confirmed.has(other) or members.has(other))
    })

    if members.has(section) and keeps_order and not @cuts_failed.has(group) { groups.push(group) }
  }

  groups.sorted_by(group => (@layout.groups[group].size, group))
}

fn Referee.is_silent(self, section: Size) -> Bool {
  @misses[section] == 2 and not @confirmed.has(section)
}

// The order that this section calls for now, if any.
pub fn Referee.due_order(self, section: Size) -> Order? {
  if @confirmed.has(section) or not @confirmed.has_all(@upstream(section)) { return none }
  match (@stop_orders[section], @misses[section]) {
    (0, 0) => :stop(section, :first)
    (1, 1) => :stop(section, :retry)
    (2, 2) if not @choices.has(section) => {
      group = try @qualifying(section).first()
      if @cut_orders.has(group) { none } else { :isolate(group) }
    }
    else => none
  }
}

pub fn Referee.see_order(edit self, section: Size, order: Order) {
  match order {
    :stop(told, _) => {
      expect told == section and not @confirmed.has(section)
      expect @confirmed.has_all(@upstream(section))
      expect @stop_orders[section] == @misses[section] and @stop_orders[section] < 2
      @stop_orders[section] += 1
    }
    :isolate(group) => {
      expect @is_silent(section) and @qualifying(section).first() == group
      expect not @choices.has(section)
      expect @cut_orders.add(group)
      @cuts_awaited.add(group)
    }
  }
}

// Whether a reply to this order, which has been given, would still count.
pub fn Referee.would_count(self, order: Order) -> Bool {
  match order {
    :stop(section, _) => @misses[section] < 2 and not @confirmed.has(section)
    :isolate(group) => @cuts_awaited.has(group)
  }
}

pub fn Referee.see_reply(edit self, order: Order) {
  match order {
    :stop(section, _) => if @misses[section] < 2 { @confirmed.add(section) }
    :isolate(group) => if @cuts_awaited.swap_remove(group) {
      @confirmed.extend(@layout.groups[group])
      for member in @layout.groups[group] { @cut_by[member] = group }
    }
  }
}

pub fn Referee.see_timeout(edit self, order: Order) {
  match order {
    :stop(section, _) => @misses[section] += 1
    :isolate(group) => if @cuts_awaited.swap_remove(group) {
      @cuts_failed.add(group)
      @choices.retain((_, chosen) => chosen != group)
    }
  }
}

// A silent section takes the smallest group as soon as one qualifies, and keeps it unless it fails.
fn Referee.choose_groups(edit self) {
  for section in 0..@stop_orders.size {
    if not @is_silent(section) or @choices.has(section) { continue }
    if @qualifying(section).first() is some(group) { @choices[section] = group }
  }
}

// Checks that nothing that could be done has been put off, whatever has failed elsewhere.
fn Referee.expect_nothing_due(self) {
  for section in 0..@stop_orders.size {
    if @confirmed.has(section) or not @confirmed.has_all(@upstream(section)) { continue }
    expect @stop_orders[section] == min(@misses[section] + 1, 2)
  }

  for section, group in @choices {
    expect @cut_orders.has(group)
    expect @confirmed.has(section) or @cuts_awaited.has(group)
  }
}

// Checks that no alarm came too soon: a section that was given up on never does get a group.
fn Referee.expect_stranded_truly(self) {
  for section in @stranded {
    expect @is_silent(section) and @qualifying(section).is_empty()
  }
}

// Confirms what this section's turn would bring about, if every order were answered.
fn Referee.imagine_turn(edit self, section: Size) {
  if not @confirmed.has_all(@upstream(section)) { return }
  if @is_silent(section) and @qualifying(section).first() is some(group) {
    @confirmed.extend(@layout.groups[group])
  }

  if @misses[section] < 2 { @confirmed.add(section) }
}

// The sections that are waiting for a group, and have none to wait for.
fn Referee.hopeless(self) -> List<Size> {
  undecided = List
    .filled_by(@misses.size, section => Size(section))
    .filter(section => not (@confirmed.has(section) or @choices.has(section)))
  var future = copy self
  for group in @cuts_awaited { future.confirmed.extend(@layout.groups[group]) }
  for _ in undecided {
    for section in undecided { future.imagine_turn(section) }
  }

  undecided.filter(section => @status(section) is :silent and not future.confirmed.has(section))
}

// Called once a round's orders are given. Returns the sections that call for an alarm now.
pub fn Referee.end_round(edit self) -> List<Size> {
  @choose_groups()
  hopeless = @hopeless()
  @stranded.extend(hopeless)
  @expect_nothing_due()
  @expect_stranded_truly()
  hopeless
}

pub fn Referee.status(self, section: Size) -> Status {
  if @layout.locked_out.has(section) { return :locked_out }
  if @cut_by.get(section) is some(group) { return :isolated(group) }
  if @confirmed.has(section) { return :stopped }
  if @stranded.has(section) { return :stranded }
  if @choices.get(section) is some(group) { return :isolating(group) }
  match (@stop_orders[section], @misses[section]) {
    (0, _) => :running
    (_, 0) => :ordered(:first)
    (_, 1) => :ordered(:retry)
    else => :silent
  }
}

// The group that the report names for a section that was given up on.
pub fn Referee.blamed_group(self, section: Size) -> Size? {
  @cuts_failed.keys()
    .filter(group => @layout.groups[group].has(section))
    .min_by(group => (@layout.groups[group].size, group))
}

pub fn Referee.has_alarm(self) -> Bool { @cuts_failed.size + @stranded.size > 0 }

pub fn Referee.is_safe(self) -> Bool {
  @confirmed.size == @misses.size and @cuts_awaited.is_empty() and not @has_alarm()
}

pub fn Referee.is_waiting(self) -> Bool {
  for section, misses in @misses {
    if @stop_orders[section] > misses and not @confirmed.has(section) { return true }
  }

  not @cuts_awaited.is_empty()
}

fn random_subset(edit rng: random.Rng, below: Int, one_in: Int) -> List<Size> {
  var subset = List<Size>()
  for number in 0..below {
    if rng.below(one_in) == 0 { subset.push(number) }
  }

  subset
}

pub fn random_layout(edit rng: random.Rng) -> Layout {
  size = 1 + rng.below(7)
  feeders = List.filled_by(size, section => random_subset(edit rng, section, 3))
  groups = List.filled_by(rng.below(9), _ => random_subset(edit rng, size, 2))
  Layout(feeders, groups)
}

// The same machine with some of its sections locked out, but never all.
pub fn with_random_lockouts(layout: Layout, edit rng: random.Rng) -> Layout {
  in_service = rng.below(layout.feeders.size)
  locked_out = random_subset(edit rng, layout.feeders.size, 2 + rng.below(2))
  Layout(layout.feeders, layout.groups, Set.of(locked_out.filter(section => section != in_service)))
}

// Which of `count` devices never answer. A number may come up more than once.
pub fn random_faults(edit rng: random.Rng, count: Int) -> List<Size> {
  List.filled_by(rng.below(count + 1), _ => Size(rng.below(count)))
}
