fn Sequencer.orders(edit self) -> List<Order> {
  var orders = List<Order>()
  for section in 0..@sections.size {
    if @next_order(section) is some(order) { orders.push(order) }
  }

  orders
}

fn Sequencer.answer(edit self, section: Size) { expect @confirm(:stop(section, :first)) }

// Lets a section that has had its first order miss that and the retry.
fn Sequencer.miss_both(edit self, section: Size) {
  expect @time_out(:stop(section, :first))
  expect @next_order(section) == :stop(section, :retry)
  expect @time_out(:stop(section, :retry))
}

// Returns a sequencer that has given its first orders.
fn started(
  feeders: List<List<Size>>,
  groups: List<List<Size>> = [],
  locked_out: [Size] = [],
) -> Sequencer {
  var sequencer = Sequencer.new(Layout(feeders, groups, Set.of(locked_out)))
  _ = sequencer.orders()
  sequencer
}

test "independent sections are told together, and a merge waits for both" {
  var sequencer = Sequencer.new(Layout(feeders: [[], [], [0, 1]], groups: []))
  expect sequencer.orders() == [:stop(0, :first), :stop(1, :first)]
  sequencer.answer(1)
  expect sequencer.orders() == []
  sequencer.answer(0)
  expect sequencer.orders() == [:stop(2, :first)]
  expect sequencer.is_waiting() and not sequencer.is_safe()
  sequencer.answer(2)
  expect sequencer.is_safe() and not sequencer.is_waiting()
}

test "a slow section doesn't hold up another branch" {
  var sequencer = started([[], [], [0], [1]])
  sequencer.answer(1)
  expect sequencer.orders() == [:stop(3, :first)]
}

test "during the retry, a reply to either order counts" {
  var sequencer = started([[]])
  expect sequencer.time_out(:stop(0, :first))
  expect sequencer.orders() == [:stop(0, :retry)]
  expect not sequencer.time_out(:stop(0, :first))
  expect sequencer.confirm(:stop(0, each(Attempt.all)))
  expect not sequencer.time_out(:stop(0, :retry))
  expect sequencer.is_safe()
}

test "there is no third order, and a reply after the retry is too late" {
  var sequencer = started([[], [0]])
  sequencer.miss_both(0)
  expect not sequencer.confirm(:stop(0, each(Attempt.all)))
  expect sequencer.orders() == []
  expect not sequencer.is_safe() and not sequencer.is_waiting()
}

test "a reply from a section that wasn't told doesn't count" {
  var sequencer = started([[], [0]])
  expect not sequencer.confirm(:stop(1, :first))
  expect sequencer.sections[1] is :running
}

test "the smallest group is isolated, the first listed wins a tie, and the rest then go on" {
  var sequencer = started([[], [0], [0], [1]], [[0, 1, 2], [3], [0, 2], [0, 1]])
  sequencer.miss_both(0)
  expect sequencer.orders() == [:isolate(2)]
  expect sequencer.orders() == []
  expect sequencer.confirm(:isolate(2))
  expect sequencer.orders() == [:stop(1, :first)]
  expect sequencer.sections == [:isolated(2), :ordered(:first), :isolated(2), :running]
}

test "a smaller group is passed over if something running feeds it from outside" {
  var sequencer = started([[], [0], [1]], [[0, 2], [0, 1, 2]])
  sequencer.miss_both(0)
  expect sequencer.orders() == [:isolate(1)]
  expect sequencer.confirm(:isolate(1))
  expect sequencer.is_safe()
}

test "a late reply doesn't undo the choice of a group" {
  var sequencer = started([[], [0]], [[0]])
  sequencer.miss_both(0)
  expect sequencer.orders() == [:isolate(0)]
  expect not sequencer.confirm(:stop(0, each(Attempt.all)))
  expect sequencer.orders() == []
  expect sequencer.sections == [:isolating(0), :running]
}

test "two silent sections share one order to their group" {
  var sequencer = started([[], []], [[0, 1]])
  sequencer.miss_both(0)
  sequencer.miss_both(1)
  expect sequencer.orders() == [:isolate(0)]
  expect sequencer.confirm(:isolate(0))
  expect sequencer.is_safe()
}

test "a section that's isolated while it has an order gets no retry" {
  var sequencer = started([[], []], [[0, 1]])
  sequencer.miss_both(0)
  expect sequencer.orders() == [:isolate(0)]
  expect sequencer.confirm(:isolate(0))
  expect not sequencer.time_out(:stop(1, :first))
  expect sequencer.orders() == []
}

test "an unconfirmed isolation is an alarm, which a late confirmation doesn't lift" {
  var sequencer = started([[], [0]], [[0], [0, 1]])
  sequencer.miss_both(0)
  expect sequencer.orders() == [:isolate(0)]
  expect sequencer.time_out(:isolate(0))
  expect not sequencer.confirm(:isolate(0))
  expect sequencer.orders() == [:isolate(1)]
  expect sequencer.confirm(:isolate(1))
  expect sequencer.sections == [:isolated(1), :isolated(1)]
  expect sequencer.has_alarm and not sequencer.is_safe() and not sequencer.is_waiting()
}

test "an unconfirmed isolation is an alarm even if another group covers its sections" {
  var sequencer = started([[], []], [[0], [0, 1]])
  sequencer.miss_both(0)
  sequencer.miss_both(1)
  expect sequencer.orders() == [:isolate(0), :isolate(1)]
  expect sequencer.confirm(:isolate(1))
  expect not sequencer.is_safe()
  expect sequencer.time_out(:isolate(0))
  expect sequencer.has_alarm and not sequencer.is_safe()
}

test "a section with no possible group is an alarm at once, and other branches go on" {
  // Section 1 is outside the only group, and can't stop before section 0 does.
  var sequencer = started([[], [0], [1], [], [3]], [[0, 2]])
  sequencer.miss_both(0)
  expect sequencer.orders() == []
  expect sequencer.strand_hopeless() == [0] and sequencer.has_alarm
  expect sequencer.strand_hopeless() == []
  sequencer.answer(3)
  expect sequencer.orders() == [:stop(4, :first)]
}

test "a group that waits for another branch is no alarm" {
  var sequencer = started([[], [], [1], [0, 2]], [[0, 3]])
  sequencer.miss_both(0)
  expect sequencer.orders() == [] and sequencer.strand_hopeless() == []
  sequencer.answer(1)
  expect sequencer.orders() == [:stop(2, :first)] and sequencer.strand_hopeless() == []
  sequencer.answer(2)
  expect sequencer.orders() == [:isolate(0)]
}

test "a group may wait for another group, and falls with it" {
  var sequencer = started([[], [], [0, 1]], [[0, 2], [1]])
  sequencer.miss_both(0)
  sequencer.miss_both(1)
  expect sequencer.orders() == [:isolate(1)] and sequencer.strand_hopeless() == []
  if each(true, false) {
    expect sequencer.confirm(:isolate(1))
    expect sequencer.orders() == [:isolate(0)]
  } else {
    expect sequencer.time_out(:isolate(1))
    expect sequencer.orders() == [] and sequencer.strand_hopeless() == [0, 1]
  }
}

test "groups that wait for each other are an alarm" {
  var sequencer = started([[], [], [0, 1], [0, 1]], [[0, 2], [1, 3]])
  sequencer.miss_both(0)
  sequencer.miss_both(1)
  expect sequencer.orders() == [] and sequencer.strand_hopeless() == [0, 1]
}

test "after a failed isolation, a section waits while another's group could still clear its way" {
  // Section 1's only group is fed by section 0, whose own switch fails.
  var sequencer = started([[], [], [], [0, 1]], [[0], [1, 3], [0, 2]])
  sequencer.miss_both(0)
  sequencer.miss_both(1)
  expect sequencer.orders() == [:isolate(0)]
  expect sequencer.time_out(:isolate(0))
  expect sequencer.orders() == [:isolate(2)] and sequencer.strand_hopeless() == []
  is_third_silent = each(true, false)
  if is_third_silent { sequencer.miss_both(2) } else { sequencer.answer(2) }
  expect sequencer.orders() == [] and sequencer.strand_hopeless() == []
  if each(true, false) {
    expect sequencer.confirm(:isolate(2))
    expect sequencer.orders() == [:isolate(1)]
  } else {
    expect sequencer.time_out(:isolate(2))
    expect sequencer.orders() == []
    expect sequencer.strand_hopeless() == if is_third_silent { [0, 1, 2] } else { [0, 1] }
  }
}

test "sections that shared a failed group each choose again, and may share the next" {
  var sequencer = started([[], [], [], []], [[0, 1, 2], [0, 1, 3], [0, 1, 2, 3]])
  for section in 0..3 { sequencer.miss_both(section) }
  expect sequencer.orders() == [:isolate(0)]
  expect sequencer.time_out(:isolate(0))
  expect sequencer.orders() == [:isolate(1), :isolate(2)]
  expect sequencer.sections[..3] == [:isolating(1), :isolating(1), :isolating(2)]
}

test "the smallest failed group needn't be the first to fail, and the first listed wins a tie" {
  // Until section 1 stops, only the largest group qualifies.
  var sequencer = started([[], [], [1], [1]], [[0, 1, 2], [0, 3], [0, 2], [1]])
  sequencer.miss_both(0)
  expect sequencer.orders() == [:isolate(0)] and sequencer.smallest_failed_group(0) is none
  sequencer.answer(1)
  expect sequencer.orders() == [:stop(2, :first), :stop(3, :first)]
  for failed in 0..2 {
    expect sequencer.time_out(:isolate(failed))
    expect sequencer.orders() == [:isolate(failed + 1)]
  }

  expect sequencer.time_out(:isolate(2))
  expect sequencer.orders() == [] and sequencer.strand_hopeless() == [0]
  expect sequencer.smallest_failed_group(0) == 1
}

test "a section whose only group has already failed is given up on" {
  var sequencer = started([[], []], [[0, 1]])
  sequencer.miss_both(0)
  expect sequencer.orders() == [:isolate(0)]
  expect sequencer.time_out(:isolate(0))
  sequencer.miss_both(1)
  expect sequencer.orders() == []
  expect sequencer.strand_hopeless() == [0, 1]
  expect sequencer.smallest_failed_group(each(0, 1)) == 0
}

test "what a locked-out section feeds still waits for what feeds that" {
  var sequencer = started([[], [0], [1], [2]], locked_out: [1, 2])
  expect sequencer.sections == [:ordered(:first), :locked_out, :locked_out, :running]
  expect not sequencer.confirm(:stop(1, :first)) and not sequencer.time_out(:stop(1, :first))
  sequencer.answer(0)
  expect sequencer.orders() == [:stop(3, :first)]
  sequencer.answer(3)
  expect sequencer.is_safe()
}

test "a group that wraps around a locked-out section qualifies" {
  var sequencer = started([[], [0], [1]], [[0, 1, 2], [0, 2]], locked_out: [1])
  sequencer.miss_both(0)
  expect sequencer.orders() == [:isolate(1)]
  expect sequencer.confirm(:isolate(1)) and sequencer.is_safe()
}

test "a locked-out section counts toward its group's size, and stays locked out when that's cut" {
  var sequencer = started([[], [], [], []], [[0, 1, 2], [0, 3]], locked_out: [1, 2])
  sequencer.miss_both(0)
  expect sequencer.orders() == [:isolate(1)]
  expect sequencer.time_out(:isolate(1))
  expect sequencer.orders() == [:isolate(0)]
  expect sequencer.confirm(:isolate(0))
  expect sequencer.sections == [:isolated(0), :locked_out, :locked_out, :ordered(:first)]
}

test "a group waits for what feeds it from outside, through a locked-out section or into one" {
  members: List<Size> = if each(true, false) { [0, 3] } else { [0, 2] }
  var sequencer = started([[], [], [1], [2]], [members], locked_out: [2])
  sequencer.miss_both(0)
  expect sequencer.orders() == [] and sequencer.strand_hopeless() == []
  sequencer.answer(1)
  expect sequencer.orders() == [:isolate(0), :stop(3, :first)]
}
