// Plays random machines against the sequencer, and judges each order by the spec's words. The
// referee keeps its own records, and shares no code with the sequencer.
import random
import ./layout { Layout }
import ./sequencer { Order, Sequencer, Status }

type Referee {
  layout: Layout,
  stop_orders: List<Int>,
  misses: List<Int>,
  confirmed: Set<Size> = Set(),
  cut_orders: Set<Size> = Set(),
  cuts_awaited: Set<Size> = Set(),
  cuts_failed: Set<Size> = Set(),
  choices: Map<Size, Size> = Map(),  // Each silent section's group, once one has qualified.
  stranded: Set<Size> = Set(),
}

fn Referee.upstream(self, section: Size) -> Set<Size> {
  var found = Set.of(@layout.feeders[section])
  for other in reverse 0..section {
    if found.has(other) { found.extend(@layout.feeders[other]) }
  }

  found
}

fn Referee.qualifying(self, section: Size) -> List<Size> {
  var groups = List<Size>()
  for group, members in @layout.groups {
    keeps_order = members.all(member => {
      @upstream(member).all(other => @confirmed.has(other) or members.has(other))
    })

    if members.has(section) and keeps_order { groups.push(group) }
  }

  groups.sorted_by(group => (@layout.groups[group].size, group))
}

fn Referee.is_silent(self, section: Size) -> Bool {
  @misses[section] == 2 and not @confirmed.has(section)
}

fn Referee.see_order(edit self, section: Size, order: Order) {
  match order {
    :stop(told, _) => {
      expect told == section and not @confirmed.has(section)
      expect @confirmed.has_all(@upstream(section))
      expect @stop_orders[section] == @misses[section] and @stop_orders[section] < 2
      @stop_orders[section] += 1
    }
    :isolate(group) => {
      expect @is_silent(section) and @qualifying(section).first() == group
      expect not @choices.has(section)
      expect @cut_orders.add(group)
      @cuts_awaited.add(group)
    }
  }
}

fn Referee.see_reply(edit self, order: Order) {
  match order {
    :stop(section, _) => if @misses[section] < 2 { @confirmed.add(section) }
    :isolate(group) => if @cuts_awaited.swap_remove(group) {
      @confirmed.extend(@layout.groups[group])
    }
  }
}

fn Referee.see_timeout(edit self, order: Order) {
  match order {
    :stop(section, _) => @misses[section] += 1
    :isolate(group) => if @cuts_awaited.swap_remove(group) { @cuts_failed.add(group) }
  }
}

// A silent section takes the smallest group as soon as one qualifies, and keeps it.
fn Referee.choose_groups(edit self) {
  for section in 0..@stop_orders.size {
    if not @is_silent(section) or @choices.has(section) { continue }
    if @qualifying(section).first() is some(group) { @choices[section] = group }
  }
}

// Checks that nothing that could be done has been put off, whatever has failed elsewhere.
fn Referee.expect_nothing_due(self) {
  for section in 0..@stop_orders.size {
    if @confirmed.has(section) or not @confirmed.has_all(@upstream(section)) { continue }
    expect @stop_orders[section] == min(@misses[section] + 1, 2)
  }

  for _, group in @choices { expect @cut_orders.has(group) }
}

// Checks that no alarm came too soon: a section that was given up on never does get a group.
fn Referee.expect_stranded_truly(self) {
  for section in @stranded {
    expect @is_silent(section) and @qualifying(section).is_empty()
  }
}

// Confirms what this section's turn would bring about, if every order were answered. After a failed
// isolation, any of its groups might be the one that gets around that.
fn Referee.imagine_turn(edit self, section: Size) {
  if not @confirmed.has_all(@upstream(section)) { return }
  groups = @qualifying(section).filter(group => not @cuts_failed.has(group))
  tried = if not @cuts_failed.is_empty() { groups.size } else { Int(@is_silent(section)) }
  for group in groups.first_items(tried) { @confirmed.extend(@layout.groups[group]) }
  if @misses[section] < 2 { @confirmed.add(section) }
}

// Checks that no alarm is late: each section that's waiting for a group has one to wait for.
fn Referee.expect_hope(self) {
  undecided = List
    .filled_by(@misses.size, section => Size(section))
    .filter(section => not (@confirmed.has(section) or @choices.has(section)))
  var future = copy self
  for group in @cuts_awaited { future.confirmed.extend(@layout.groups[group]) }
  for _ in undecided {
    for section in undecided { future.imagine_turn(section) }
  }

  for section in undecided {
    if @is_silent(section) and not @stranded.has(section) { expect future.confirmed.has(section) }
  }
}

fn Referee.expect_status(self, section: Size, status: Status) {
  if @confirmed.has(section) {
    expect status is :stopped | :isolated(_)
  } else if @stranded.has(section) {
    expect status is :stranded
  } else if @choices.get(section) is some(group) {
    expect status == :isolating(group)
  } else {
    expect status == match (@stop_orders[section], @misses[section]) {
      (0, _) => :running
      (_, 0) => :ordered(:first)
      (_, 1) => :ordered(:retry)
      else => :silent
    }
  }
}

fn random_subset(edit rng: random.Rng, below: Int, one_in: Int) -> List<Size> {
  var subset = List<Size>()
  for number in 0..below {
    if rng.below(one_in) == 0 { subset.push(number) }
  }

  subset
}

fn random_layout(edit rng: random.Rng) -> Layout {
  size = 1 + rng.below(7)
  feeders = List.filled_by(size, section => random_subset(edit rng, section, 3))
  groups = List.filled_by(rng.below(9), _ => random_subset(edit rng, size, 2))
  Layout { feeders, groups }
}

type Happening = reply(Order) | timeout(Order)

// Every order times out sooner or later, and some get a reply, before that or after. On some
// machines few do, so that failures pile up.
fn play(edit rng: random.Rng) {
  layout = random_layout(edit rng)
  size = layout.feeders.size
  most_replies = 1 + rng.below(3)
  var sequencer = Sequencer.new(layout), coming = List<Happening>()
  var referee = Referee { layout, stop_orders: List.filled(size, 0), misses: List.filled(size, 0) }
  loop {
    for section in 0..size {
      order = sequencer.next_order(section) else continue
      referee.see_order(section, order)
      coming.push(:timeout(order))
      for _ in 0..rng.below(most_replies + 1) { coming.push(:reply(order)) }
    }

    referee.choose_groups()
    for section in sequencer.strand_hopeless() { expect referee.stranded.add(section) }
    referee.expect_nothing_due()
    referee.expect_stranded_truly()
    referee.expect_hope()
    for section, status in sequencer.sections { referee.expect_status(section, status) }
    expect sequencer.has_alarm == (referee.cuts_failed.size + referee.stranded.size > 0)
    all_confirmed = referee.confirmed.size == size and referee.cuts_awaited.is_empty()
    expect sequencer.is_safe() == (all_confirmed and not sequencer.has_alarm)
    expect sequencer.is_waiting() or sequencer.is_safe() or sequencer.has_alarm
    if coming.is_empty() { break }

    for _ in 0..min(1 + rng.below(3), coming.size) {
      match coming.swap_remove(rng.below(coming.size)) {
        :reply(order) => {
          referee.see_reply(order)
          _ = sequencer.confirm(order)
        }
        :timeout(order) => {
          referee.see_timeout(order)
          _ = sequencer.time_out(order)
        }
      }
    }
  }

  expect not sequencer.is_waiting() and not sequencer.sections.has(:silent)
}

test "every rule holds on random machines, whatever the timing" (seed: u64) {
  var rng = random.new(seed)
  for _ in 0..40 { play(edit rng) }
}
