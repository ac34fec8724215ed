// Keeps track of the orders that are under way, so that each can be hung up on. A connection that
// was kept for nothing could leave a device, or this program, with no room for the next order.
import tasks
import ./sequencer { Order }

pub shared port Calls = OpenCalls { open, wanted, find, hang_up, is_clear, close }

pub data Call { hung_up: tasks.Notify }

pub type OpenCalls { listening: Map<Order, Call> = Map(), closing: Set<Order> = Set() }

const cleared = tasks.Notify.new()

pub fn OpenCalls.new() -> OpenCalls { OpenCalls {} }

pub fn OpenCalls.open(edit self, order: Order) {
  @listening[order] = Call { hung_up: tasks.Notify.new() }
}

pub fn OpenCalls.wanted(self) -> List<Order> { @listening.keys() }

pub fn OpenCalls.find(self, order: Order) -> Call? { @listening.get(order) }

pub fn OpenCalls.hang_up(edit self, order: Order) {
  call = @listening.swap_remove(order) else panic("only a wanted call is hung up on")
  @closing.add(order)
  call.hung_up.wake_all()
}

pub fn OpenCalls.is_clear(self) -> Bool { @closing.is_empty() }

pub fn OpenCalls.close(edit self, order: Order) {
  _ = @listening.swap_remove(order)
  if @closing.swap_remove(order) and @closing.is_empty() { cleared.wake_all() }
}

// Runs `work` for an order that has been opened, and cancels it if the order is hung up on. It
// starts once the calls that were hung up on have closed, since it may need their room.
pub fn hold(order: Order, work: fn()) {
  tasks.cancel_when(
    () => {
      _ = cleared.wait_until(() => Calls.is_clear())
      work()
    },
    () => if Calls.find(order) is some(call) {
      _ = call.hung_up.wait_until(() => not is_open(order))
    },
  )

  Calls.close(order)
}

pub fn is_open(order: Order) -> Bool { Calls.find(order) is not none }

// Only the order's own task may ask this, since an interruption shows as that task's cancel.
pub fn is_wanted(order: Order) -> Bool { is_open(order) and not tasks.is_canceled() }
