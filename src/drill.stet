// Plays a shutdown on paper. The real sequencer makes every decision, and a list of deadlines
// stands in for the devices and the clock.
import ./layout { Layout }
import ./mill { Mill, recipient }
import ./sequencer { Order, Sequencer, covers, qualifying_covers }

// The last whole millisecond that a Duration can hold. Longer timeouts and sums are clamped to just
// past it, so any time up to this one is exact.
pub const latest_time = Duration.from_ms((1 << 60) / 1000)

pub data TooLong {}

// The controllers and the switches that never answer.
pub data Faults { silent: Set<Size> = Set(), dead: Set<Size> = Set() }

// `at` is the time since the start.
pub data TimedOrder { at: Duration, order: Order }

pub type Drill {
  pub readonly orders: List<TimedOrder>,
  pub readonly sequencer: Sequencer,
  pub readonly end: Duration,
}

// Whether only the controllers in `faults` have gone silent.
spec fn keeps_to(sequencer: Sequencer, faults: Faults) -> Bool {
  every section, status in sequencer.sections {
    if status is :silent | :isolating(_) { faults.silent.has(section) }
  }
}

// An isolation is called for only if its group covers one of the silent sections.
pub spec fn is_called_for(order: Order, layout: Layout, faults: Faults) -> Bool {
  if order is :isolate(group) {
    any section in 0..layout.feeders.size {
      faults.silent.has(section) and covers(layout, group, section)
    }
  }
}

// Every device without a fault confirms its first order just as its timeout ends.
pub fn play(mill: Mill, faults: Faults) -> Drill {
  // It ends as a real run does, with no order due and none out.
  claim if succeeds { result.sequencer.is_finished() and result.end <= latest_time }
  claim if succeeds {
    every given in result.orders { is_called_for(given.order, mill.layout, faults) }
  }

  var sequencer = Sequencer.new(mill.layout), now = 0s
  var orders = List<TimedOrder>(), deadlines = List<TimedOrder>()
  loop {
    invariant keeps_to(sequencer, faults) and identical(sequencer.layout, mill.layout)

    for order in due_orders(edit sequencer) {
      orders.push(TimedOrder { at: now, order })
      deadlines.push(TimedOrder { at: now + recipient(mill, order).timeout, order })
    }

    if not sequencer.is_waiting() { return Drill { orders, sequencer, end: now } }
    now = deadlines.map(deadline => deadline.at).min() else panic("each order has a deadline")
    if now > latest_time { fail TooLong {} }

    ending = deadlines.filter(deadline => deadline.at == now).map(deadline => deadline.order)
    for order in ending.sorted_by(rank) { settle(edit sequencer, order, faults) }
    deadlines.retain(deadline => deadline.at > now)
  }
}

fn due_orders(edit sequencer: Sequencer) -> List<Order> {
  claim sequencer.has_nothing_due()
  claim every section, status in sequencer.sections {
    if status is :silent | :isolating(_) {
      (old sequencer).sections[section] is :silent | :isolating(_)
    }
  }

  claim every order in result {
    if order is :isolate(group) {
      any section, status in (old sequencer).sections {
        status is :silent and covers(sequencer.layout, group, section)
      }
    }
  }

  var orders = List<Order>()
  for section in 0..sequencer.sections.size {
    proof qualifying_covers(sequencer, section)
    if sequencer.next_order(section) is some(order) { orders.push(order) }
  }

  _ = sequencer.strand_hopeless()
  orders.sorted_by(rank)
}

// Within an instant, sections come in the report's order, and then groups in the file's.
fn rank(order: Order) -> (Int, Size) {
  match order {
    :stop(section, _) => (0, section)
    :isolate(group) => (1, group)
  }
}

fn settle(edit sequencer: Sequencer, order: Order, faults: Faults) {
  is_ignored = match order {
    :stop(section, _) => faults.silent.has(section)
    :isolate(group) => faults.dead.has(group)
  }

  _ = if is_ignored { sequencer.time_out(order) } else { sequencer.confirm(order) }
}
