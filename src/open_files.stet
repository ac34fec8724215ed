// Each connection takes one of the program's open files. If those run out, orders wait in line.
//
// The first in line gets a turn whenever a file may be free, and lines up again if it finds none.
// There are three such times:
// - Another order has just found a file, so there may be more (`connect_in_turn`).
// - Another order has finished with its file (`release`).
// - A short while has passed (`keep_line_moving`).
import error
import net
import tasks
import ./calls
import ./inbox
import ./sequencer { Order }

pub shared port Line = WaitingLine { issue, ticket, join, is_empty, pop, call_up }

pub type Delay = not_delayed | in_line | had_turn

// Every order that has been given has one of these.
pub data Ticket {
  deadline: MonotonicTime,  // The order's timer doesn't end before this.
  called_up: tasks.Notify,
  delay: Delay = :not_delayed,
}

data Place { order: Order, deadline: MonotonicTime }

pub type WaitingLine {
  tickets: Map<Order, Ticket> = Map(),
  places: Heap<Place> = Heap(),  // Some of these may have been hung up on since.
}

// No order announces a file that's freed by a name's lookup, or by another program.
const recheck_interval = 10ms

const joined = tasks.Notify.new()

pub fn WaitingLine.new() -> WaitingLine { WaitingLine {} }

// A new order joins any line, or a busy chain could keep its file from those that are waiting.
pub fn WaitingLine.issue(edit self, order: Order, deadline: MonotonicTime) {
  @tickets[order] = Ticket { deadline, called_up: tasks.Notify.new() }
  if not @is_empty() { @join(order) }
}

pub fn WaitingLine.ticket(self, order: Order) -> Ticket { @tickets[order] }

pub fn WaitingLine.join(edit self, order: Order) {
  edit ticket = @tickets[order]
  ticket.delay = :in_line
  @places.push(Place { order, deadline: ticket.deadline }, goes_before)
  joined.wake_all()
}

pub fn WaitingLine.is_empty(self) -> Bool { @places.is_empty() }

pub fn WaitingLine.pop(edit self) -> Order? { @places.pop(goes_before)?.order }

pub fn WaitingLine.call_up(edit self, order: Order) {
  edit ticket = @tickets[order]
  ticket.delay = :had_turn
  ticket.called_up.wake_all()
}

// Switches go first, since they get no retry. Then it's whichever has the least time left.
fn goes_before(a: Place, b: Place) -> Bool {
  (a.order is :stop(_, _), a.deadline) < (b.order is :stop(_, _), b.deadline)
}

fn give_next_turn() {
  while Line.pop() is some(first) {
    if not calls.is_open(first) { continue }
    Line.call_up(first)
    return
  }
}

// Calls `dial`, and again at each of the order's turns if no file was free. Returns none if the
// order may no longer go out. Otherwise the caller has to send it without another wait.
pub fn connect_in_turn(order: Order, dial: fn() -> net.Conn fails error.Error) -> net.Conn? {
  while await_go_ahead(order) {
    connection = dial() catch error.Error { cause: :busy, .. } {
      if calls.is_open(order) { Line.join(order) }
      continue
    }

    give_next_turn()
    return if await_go_ahead(order) { connection } else { none }
  }

  none
}

// Waits while an order is in line, and returns whether it may still go out. The answer is only good
// until the caller's next wait.
pub fn await_go_ahead(order: Order) -> Bool {
  if not calls.is_open(order) { return false }
  ticket = Line.ticket(order)
  if ticket.delay is :not_delayed { return true }

  // If the order is hung up on meanwhile, `calls.hold` cancels this.
  _ = ticket.called_up.wait_until(() => Line.ticket(order).delay != :in_line)

  // The very reply that freed a file may have settled this order.
  inbox.await_all_read()
  calls.is_wanted(order) and Clock.monotonic() < ticket.deadline
}

// Says that an order has closed any connection that it had.
pub fn release() { give_next_turn() }

// Runs until the task is canceled.
pub fn keep_line_moving() {
  while joined.wait_until(() => not Line.is_empty()) and tasks.sleep(recheck_interval) is :woke {
    give_next_turn()
  }
}
