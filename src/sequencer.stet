// Decides which orders to give. It's told what happened to each, and uses no clock or network.
import ./layout { Layout }

pub type Attempt = first | retry

pub type Status =
  | running           // It hasn't been told to stop.
  | ordered(Attempt)  // It has been told, and its time hasn't run out.
  | retry_due
  | silent  // It missed the retry too.
  | stopped

pub fn Status.is_confirmed(self) -> Bool { self is :stopped }

pub type Order = stop(section: Size, attempt: Attempt)

pub type Sequencer { pub readonly layout: Layout, pub readonly sections: List<Status> }

pub fn Sequencer.new(take layout: Layout) -> Sequencer {
  Sequencer { sections: List.filled(layout.section_count(), Status.running), layout }
}

// Returns the order that this section calls for now, if any, and counts it as given.
pub fn Sequencer.next_order(edit self, section: Size) -> Order? {
  require section < @sections.size

  match @sections[section] {
    :running if @is_unfed(section) => @order_stop(section, :first)
    :retry_due => @order_stop(section, :retry)
    else => none
  }
}

fn Sequencer.is_unfed(self, section: Size) -> Bool {
  @layout.feeders[section].all(feeder => @sections[feeder].is_confirmed())
}

fn Sequencer.order_stop(edit self, section: Size, attempt: Attempt) -> Order {
  @sections[section] = :ordered(attempt)
  :stop(section, attempt)
}

// Takes a reply, and returns false if it came too late to count. A reply to the first order still
// counts during the retry, since the section has stopped either way.
pub fn Sequencer.confirm(edit self, order: Order) -> Bool {
  :stop(section, _) = order
  if @sections[section] is not :ordered(_) | :retry_due { return false }
  @sections[section] = :stopped
  true
}

// Notes that an order's time is up, and returns false if it was no longer being waited for.
pub fn Sequencer.time_out(edit self, order: Order) -> Bool {
  :stop(section, attempt) = order
  if @sections[section] != :ordered(attempt) { return false }
  @sections[section] = if attempt is :first { :retry_due } else { :silent }
  true
}

pub fn Sequencer.is_waiting(self) -> Bool { @sections.any(status => status is :ordered(_)) }

pub fn Sequencer.is_safe(self) -> Bool { @sections.all(status => status.is_confirmed()) }
