// Carries out a shutdown. One task owns the sequencer and makes every decision. Each order gets a
// task of its own, which only reports back what happened.
import queue
import tasks
import ./calls { Calls, OpenCalls }
import ./devices
import ./inbox { Inbox, News, Unread, await_news, drain_inbox, tell }
import ./mill { Device, Mill, recipient }
import ./open_files { Line, WaitingLine }
import ./sequencer { Order, Sequencer, covered_ends_safe, covers, ends_safe_or_in_alarm }

shared port Outbox = queue.Queue<Order> { handle }

fn outbox(take request: queue.Request<Order>) -> queue.Response<Order> { Outbox.handle(request) }

fn send(order: Order, timeout: Duration) {
  Calls.open(order)
  Line.issue(order, Clock.monotonic() + timeout)
  if not queue.try_put(outbox, order) { panic("the outbox is open and has no limit") }
}

fn next_to_deliver() -> tasks.Next<Order> { queue.pop(outbox) }

// Claims can't name these calls of std, so each has a function here.
fn is_interrupted() -> Bool { tasks.is_canceled() }
fn wait_out(time: Duration) -> Bool { tasks.sleep(time) is :woke }

// Returns once there's nothing left to wait for, or the task is canceled.
pub fn run(mill: Mill, print: fn(take Text)) -> Sequencer {
  // Only an order that came through the outbox is delivered.
  claim before deliver(_, order) {
    any next_to_deliver returned :ok(queued) { queued == order }
  }

  claim before deliver(used, _) { identical(used, mill) }
  claim before coordinate(used, _) { identical(used, mill) }
  claim coordinate.calls.size == 1
  claim any coordinate returned last_known { identical(last_known, result) }

  // Neither queue needs a limit, since a section has at most two orders and a group at most one.
  with Outbox = queue.Queue<Order>.new(Size.largest()),
      Inbox = queue.Queue<News>.new(Size.largest()),
      Unread = inbox.Flag.new(),
      Calls = OpenCalls.new(),
      Line = WaitingLine.new() {
    tasks.cancel_when(
      () => coordinate(mill, text => print("{Clock.now()} {text}")),
      () => tasks.cancel_when(
        () => tasks.workers(max_tasks: tasks.unlimited, next_to_deliver, order => {
          claim deliver.calls.size == 1

          deliver(mill, order)
        }),
        open_files.keep_line_moving,
      ),
    )
  }
}

spec fn has_arrived(news: News) -> Bool {
  any await_news returned :ok(batch) { batch.has(news) }
    or any drain_inbox returned batch { batch.has(news) }
}

// The inbox is never closed, so a wait for news only ends without any if the task is canceled.
spec fn was_interrupted() -> Bool {
  is_interrupted returned true or await_news returned :not_yet | :done
}

fn coordinate(mill: Mill, log: fn(Str)) -> Sequencer {
  // Every order that goes out is the one that the sequencer has just given.
  claim before send(order, _) {
    last Sequencer.next_order returned some(given) and given == order
  }

  // None is for a locked-out section.
  claim before send(order, _) {
    if order is :stop(section, _) { not mill.layout.locked_out.has(section) }
  }

  // None goes out twice.
  claim before send(_, _) {
    after send returned _ { Sequencer.next_order returned some(_) }
  }

  // It looks for an interruption after each wait, and gives no order once it has seen one.
  claim before send(_, _) {
    is_interrupted returned false
      and after await_news returned _ { is_interrupted returned false }
      and not was_interrupted()
  }

  // It never waits without giving the orders that the latest news calls for.
  claim before await_news {
    give_orders returned _ and after take_in_all returned _ { give_orders returned _ }
  }

  // One sequencer sees the run through, so no order or alarm is forgotten.
  claim Sequencer.new.calls.size == 1
  claim identical(result.layout, mill.layout)

  // It hangs up on what the latest news has settled before it gives another order.
  claim before give_orders(_, _, _) {
    after take_in_all returned _ { hang_up_on_settled returned _ }
  }

  // The sequencer hears only of news that came through the inbox.
  claim before Sequencer.confirm(_, order) { has_arrived(:confirmed(order)) }
  claim before Sequencer.time_out(_, order) { has_arrived(:timed_out(order)) }

  // No news is dropped, even at an interruption.
  claim after await_news returned :ok(batch) { take_in_all(_, batch) called }
  claim after drain_inbox returned batch { take_in_all(_, batch) called }
  claim not was_interrupted() or drain_inbox called

  // Unless it's interrupted, it ends with the machine safe or the alarm raised.
  claim result.is_safe() or result.has_alarm or was_interrupted()

  // An alarm is no reason to end while a silent section could still be cut off.
  claim (result.leaves_none_powered() and not result.is_waiting()) or was_interrupted()

  // One silent section is no cause for an alarm if a group covers it, whatever the timings.
  claim every section: Int, group: Int {
    if not was_interrupted()
        and result.has_no_fault_but(section)
        and covers(mill.layout, group, section) {
      result.is_safe()
    }
  } by {
    covered_ends_safe(result, group, section)
  }

  for section, controller in mill.controllers {
    if mill.layout.locked_out.has(section) { log("section {controller.name}: locked out") }
  }

  var sequencer = Sequencer.new(mill.layout)
  while not is_interrupted() {
    give_orders(edit sequencer, mill, log)
    if not sequencer.is_waiting() { return sequencer }
    :ok(batch) = await_news() else break
    take_in_all(edit sequencer, batch, mill, log)
    hang_up_on_settled(sequencer)

    // Orders that waited for a file were held back in case this news settled them. Any that it did
    // have now been hung up on, so the rest may go.
    inbox.mark_all_read()
  }

  // News that came just before the interruption is part of the last known state.
  take_in_all(edit sequencer, drain_inbox(), mill, log)
  log("interrupted: no more orders will be given")
  sequencer
}

fn give_orders(edit sequencer: Sequencer, mill: Mill, log: fn(Str)) {
  proved require mill.controllers.size == sequencer.sections.size

  // No order is put off, and none is decided on but not sent.
  claim after Sequencer.next_order returned some(order) { send(order, _) called }
  claim sequencer.has_nothing_due()
  claim sequencer.is_waiting() or sequencer.is_safe() or sequencer.has_alarm

  // No silent section stays powered for want of an order, however many switches have failed.
  claim sequencer.leaves_none_powered()

  for section, controller in mill.controllers {
    invariant every done in 0..section { not sequencer.is_due(done) }

    order = sequencer.next_order(section) else continue
    send(order, recipient(mill, order).timeout)
    log(match order {
      :stop(_, :first) => "{subject(mill, order)}: told to stop"
      :stop(_, :retry) => "{subject(mill, order)}: told to stop again"
      :isolate(_) => "{subject(mill, order)}: told to isolate, because {controller.name} is silent"
    })
  }

  for section in sequencer.strand_hopeless() {
    log("ALARM: section {mill.controllers[section].name} is silent, and no group qualifies")
  }

  prove if sequencer.is_finished() { sequencer.is_safe() or sequencer.has_alarm } by {
    ends_safe_or_in_alarm(sequencer)
  }
}

fn hang_up_on_settled(sequencer: Sequencer) {
  // No reply that would count is ever shut out.
  claim before Calls.hang_up(order) { not sequencer.awaits(order) }

  for order in Calls.wanted() {
    if not sequencer.awaits(order) { Calls.hang_up(order) }
  }
}

fn take_in_all(edit sequencer: Sequencer, batch: [News], mill: Mill, log: fn(Str)) {
  claim every news in batch { take_in(_, news) called }

  for news in batch { take_in(edit sequencer, news, mill, log) }
}

fn take_in(edit sequencer: Sequencer, news: News, mill: Mill, log: fn(Str)) {
  claim match news {
    :confirmed(order) => Sequencer.confirm(order: order) called
    :timed_out(order) => Sequencer.time_out(order: order) called
    :trouble(_, _) => identical(sequencer, old sequencer)
  }

  match news {
    :confirmed(order) => {
      done = if order is :stop(_, _) { "stopped" } else { "isolated" }
      outcome = if sequencer.confirm(order) { done } else { "late reply ignored" }
      log("{subject(mill, order)}: {outcome}")
    }
    :timed_out(order) => if sequencer.time_out(order) {
      timeout = recipient(mill, order).timeout
      log(match order {
        :stop(_, _) => "{subject(mill, order)}: no acknowledgment in {timeout}"
        :isolate(_) => "ALARM: {subject(mill, order)} didn't confirm its isolation in {timeout}"
      })
    }
    :trouble(order, text) => log("{subject(mill, order)}: {text}")
  }
}

// An order that fails early still gets its whole time. Otherwise a controller that's out of reach
// for an instant would use up its retry in that same instant.
fn deliver(mill: Mill, order: Order) {
  claim before devices.exchange(device, sent) {
    is_recipient(mill, order, device) and sent == order
  }

  claim devices.exchange.calls.size <= 1
  claim before await_timeout(device, _) { is_recipient(mill, order, device) }

  // It reports only on its own order, and only what really happened.
  claim before tell(news) {
    match news {
      :confirmed(about) => about == order and devices.exchange returned :confirmed
      :timed_out(about) => about == order and wait_out returned true
      :trouble(about, _) => about == order
    }
  }

  // Every order is both tried and timed.
  claim await_reply called and await_timeout called

  device = recipient(mill, order)
  calls.hold(order, () => {
    _ = tasks.all(() => await_reply(device, order), () => await_timeout(device, order))
  })

  open_files.release()
}

fn await_reply(device: Device, order: Order) {
  claim devices.exchange called
  claim after devices.exchange returned :confirmed { tell(:confirmed(order)) called }

  match devices.exchange(device, order) {
    :confirmed => tell(:confirmed(order))
    :trouble(text) => if calls.is_wanted(order) {
      tell(:trouble(order, text))
      open_files.release()  // The call lasts until its timeout, but its connection has closed.
    }
  }
}

fn await_timeout(device: Device, order: Order) {
  claim wait_out called
  claim before wait_out(time) { time == device.timeout }
  claim after wait_out returned true { tell(:timed_out(order)) called }

  if wait_out(device.timeout) { tell(:timed_out(order)) }
}

spec fn is_recipient(mill: Mill, order: Order, device: Device) -> Bool {
  match order {
    :stop(section, _) => mill.controllers.get(section) is some(listed) and identical(listed, device)
    :isolate(group) => mill.switches.get(group) is some(listed) and identical(listed, device)
  }
}

fn subject(mill: Mill, order: Order) -> Text {
  "{if order is :stop(_, _) { "section" } else { "group" }} {recipient(mill, order).name}"
}
