// Keeps track of the orders that are under way, so that each can be hung up on. A connection that
// was kept for nothing could leave a device, or this program, with no room for the next order.
import tasks
import ./sequencer { Order }

pub shared port Calls = OpenCalls { open, wanted, hang_up, hang_up_key, is_clear, close }

pub type OpenCalls {
  listening: Map<Order, tasks.Notify> = Map(),  // Each is woken when its order is hung up on.
  closing: Set<Order> = Set(),
}

const cleared = tasks.Notify.new()

pub fn OpenCalls.new() -> OpenCalls { OpenCalls {} }

pub fn OpenCalls.open(edit self, order: Order) { @listening[order] = tasks.Notify.new() }

pub fn OpenCalls.wanted(self) -> List<Order> { @listening.keys() }

pub fn OpenCalls.hang_up(edit self, order: Order) {
  hung_up = @listening.swap_remove(order) else panic("only a wanted call is hung up on")
  @closing.add(order)
  hung_up.wake_all()
}

pub fn OpenCalls.hang_up_key(self, order: Order) -> tasks.Notify? { @listening.get(order) }

pub fn OpenCalls.is_clear(self) -> Bool { @closing.is_empty() }

pub fn OpenCalls.close(edit self, order: Order) {
  _ = @listening.swap_remove(order)
  if @closing.swap_remove(order) and @closing.is_empty() { cleared.wake_all() }
}

// Runs `work` for an order that has been opened, and cancels it if the order is hung up on. It
// starts once the calls that were hung up on have closed, since it may need their room.
pub fn hold(order: Order, work: fn()) {
  tasks.cancel_when(
    () => {
      _ = cleared.wait_until(() => Calls.is_clear())
      work()
    },
    () => if Calls.hang_up_key(order) is some(key) {
      _ = key.wait_until(() => Calls.hang_up_key(order) is none)
    },
  )

  Calls.close(order)
}
