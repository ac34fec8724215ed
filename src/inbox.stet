// Carries news of each order from its own task to the one that makes the decisions.
import queue
import tasks
import ./sequencer { Order }

pub type News = confirmed(Order) | timed_out(Order) | trouble(Order, Text)

pub shared port Inbox = queue.Queue<News> { handle }

// News is unread from when it's told until it has been acted on, even once it has left the queue.
pub shared port Unread = Flag { set, is_set }

pub type Flag { value: Bool = false }

pub fn Flag.new() -> Flag { Flag {} }
pub fn Flag.set(edit self, value: Bool) { @value = value }
pub fn Flag.is_set(self) -> Bool { @value }

const all_read = tasks.Notify.new()

fn inbox(take request: queue.Request<News>) -> queue.Response<News> { Inbox.handle(request) }

pub fn tell(take news: News) {
  Unread.set(true)
  if not queue.try_put(inbox, news) { panic("the inbox is open and has no limit") }
}

pub fn await_news() -> tasks.Next<List<News>> { queue.pop_many(inbox, Size.largest()) }
pub fn drain_inbox() -> List<News> { queue.drain(inbox) }

// The caller mustn't have waited since `await_news`, or there could be more that it hasn't seen.
pub fn mark_all_read() {
  Unread.set(false)
  all_read.wake_all()
}

pub fn await_all_read() { _ = all_read.wait_until(() => not Unread.is_set()) }
