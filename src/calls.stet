// Keeps track of the orders that are under way, so that each can be hung up on. A connection that
// was kept for nothing could leave a device, or this program, with no room for the next order. If
// this program's open files run out even so, orders wait in line for them.
import tasks
import ./inbox
import ./sequencer { Order }

pub shared port Calls = OpenCalls {
  open,
  wanted,
  find,
  hang_up,
  is_clear,
  close,
  line_up,
  has_line,
  offer_file,
}

pub type Delay = not_delayed | in_line | had_turn

pub data Call {
  deadline: MonotonicTime,  // Its timer doesn't end before this.
  changed: tasks.Notify,    // This is woken when it's hung up on, or its turn comes.
  delay: Delay = :not_delayed,
}

data Place { order: Order, deadline: MonotonicTime }

pub type OpenCalls {
  listening: Map<Order, Call> = Map(),
  closing: Set<Order> = Set(),
  line: Heap<Place> = Heap(),  // Some of these may have been hung up on since.
}

// No call announces a file that's freed by a name's lookup, or by another program.
const recheck_interval = 10ms

const cleared = tasks.Notify.new()
const lined_up = tasks.Notify.new()

pub fn OpenCalls.new() -> OpenCalls { OpenCalls {} }

// A new order joins any line, or a busy chain could keep its file from those that are waiting.
pub fn OpenCalls.open(edit self, order: Order, deadline: MonotonicTime) {
  @listening[order] = Call { deadline, changed: tasks.Notify.new() }
  if @has_line() { @line_up(order) }
}

pub fn OpenCalls.wanted(self) -> List<Order> { @listening.keys() }

pub fn OpenCalls.find(self, order: Order) -> Call? { @listening.get(order) }

pub fn OpenCalls.hang_up(edit self, order: Order) {
  call = @listening.swap_remove(order) else panic("only a wanted call is hung up on")
  @closing.add(order)
  call.changed.wake_all()
}

pub fn OpenCalls.is_clear(self) -> Bool { @closing.is_empty() }

pub fn OpenCalls.close(edit self, order: Order) {
  _ = @listening.swap_remove(order)
  if @closing.swap_remove(order) and @closing.is_empty() { cleared.wake_all() }
  @offer_file()
}

pub fn OpenCalls.line_up(edit self, order: Order) {
  edit call = @listening.get(order) else return
  call.delay = :in_line
  @line.push(Place { order, deadline: call.deadline }, goes_before)
  lined_up.wake_all()
}

pub fn OpenCalls.has_line(self) -> Bool { not @line.is_empty() }

// A file may be free, so the first order in line gets a turn. If it finds none, it lines up again.
pub fn OpenCalls.offer_file(edit self) {
  while @line.pop(goes_before) is some(first) {
    edit call = @listening.get(first.order) else continue
    call.delay = :had_turn
    call.changed.wake_all()
    return
  }
}

// Switches go first, since they get no retry. Then it's whichever has the least time left.
fn goes_before(a: Place, b: Place) -> Bool {
  (a.order is :stop(_, _), a.deadline) < (b.order is :stop(_, _), b.deadline)
}

// Runs `work` for an order that has been opened, and cancels it if the order is hung up on. It
// starts once the calls that were hung up on have closed, since it may need their room.
pub fn hold(order: Order, work: fn()) {
  tasks.cancel_when(
    () => {
      _ = cleared.wait_until(() => Calls.is_clear())
      work()
    },
    () => if Calls.find(order) is some(call) {
      _ = call.changed.wait_until(() => Calls.find(order) is none)
    },
  )

  Calls.close(order)
}

// Waits while an order is in line, and returns whether it may still go out. The answer is only good
// until the caller's next wait.
pub fn await_go_ahead(order: Order) -> Bool {
  call = Calls.find(order) else return false
  if call.delay is :not_delayed { return true }
  _ = call.changed.wait_until(() => Calls.find(order)?.delay != :in_line)

  // The very reply that freed a file may have settled this order.
  inbox.await_all_read()
  is_wanted(order) and Clock.monotonic() < call.deadline
}

pub fn is_wanted(order: Order) -> Bool { Calls.find(order) is not none and not tasks.is_canceled() }

// Runs until the task is canceled.
pub fn keep_line_moving() {
  while lined_up.wait_until(() => Calls.has_line()) and tasks.sleep(recheck_interval) is :woke {
    Calls.offer_file()
  }
}
