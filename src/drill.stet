// Plays a shutdown on paper. The real sequencer makes every decision, and a list of deadlines
// stands in for the devices and the clock.
import ./mill { Mill, recipient }
import ./sequencer { Order, Sequencer }

// The last whole millisecond that a Duration can hold. Longer timeouts and sums are clamped to just
// past it, so any time up to this one is exact.
pub const latest_time = Duration.from_ms((1 << 60) / 1000)

pub data TooLong {}

// The controllers and the switches that never answer.
pub data Faults { silent: Set<Size> = Set(), dead: Set<Size> = Set() }

// `at` is the time since the start.
pub data TimedOrder { at: Duration, order: Order }

pub type Drill {
  pub readonly orders: List<TimedOrder>,
  pub readonly sequencer: Sequencer,
  pub readonly end: Duration,
}

// Every device without a fault confirms its first order just as its timeout ends.
pub fn play(mill: Mill, faults: Faults) -> Drill {
  var sequencer = Sequencer.new(mill.layout), now = 0s
  var orders = List<TimedOrder>(), deadlines = List<TimedOrder>()
  loop {
    for order in due_orders(edit sequencer) {
      orders.push(TimedOrder { at: now, order })
      deadlines.push(TimedOrder { at: now + recipient(mill, order).timeout, order })
    }

    if not sequencer.is_waiting() { return Drill { orders, sequencer, end: now } }
    now = deadlines.map(deadline => deadline.at).min() else panic("each order has a deadline")
    if now > latest_time { fail TooLong {} }

    ending = deadlines.filter(deadline => deadline.at == now).map(deadline => deadline.order)
    for order in ending.sorted_by(rank) { settle(edit sequencer, order, faults) }
    deadlines.retain(deadline => deadline.at > now)
  }
}

fn due_orders(edit sequencer: Sequencer) -> List<Order> {
  var orders = List<Order>()
  for section in 0..sequencer.sections.size {
    if sequencer.next_order(section) is some(order) { orders.push(order) }
  }

  _ = sequencer.strand_hopeless()
  orders.sorted_by(rank)
}

// Within an instant, sections come in the report's order, and then groups in the file's.
fn rank(order: Order) -> (Int, Size) {
  match order {
    :stop(section, _) => (0, section)
    :isolate(group) => (1, group)
  }
}

fn settle(edit sequencer: Sequencer, order: Order, faults: Faults) {
  is_ignored = match order {
    :stop(section, _) => faults.silent.has(section)
    :isolate(group) => faults.dead.has(group)
  }

  _ = if is_ignored { sequencer.time_out(order) } else { sequencer.confirm(order) }
}
