// Compares drills with the referee's account of them, which goes a millisecond at a time.
import random
import settings
import ./layout { Layout }
import ./mill { Device }
import ./referee { Referee, random_faults, random_layout, with_random_lockouts }

fn devices(timeouts: [Int]) -> List<Device> {
  address = settings.parse_peer("127.0.0.1:7000") else panic("that's an address")
  timeouts.map(ms => Device { name: "unit", address, timeout: Duration.from_ms(ms) })
}

fn expect_as_refereed(mill: Mill, faults: Faults) {
  var referee = Referee.new(mill.layout), given = List<TimedOrder>(), now = 0s
  var controllers = Map<Size, TimedOrder>(), switches = Map<Size, Duration>()
  loop {
    for section, controller in mill.controllers {
      some(:stop(_, attempt)) = referee.due_order(section) else continue
      order = Order.stop(section, attempt)
      referee.see_order(section, order)
      given.push(TimedOrder { at: now, order })
      controllers[section] = TimedOrder { at: now + controller.timeout, order }
    }

    for group, switch in mill.switches {
      for section in mill.layout.groups[group] {
        if referee.due_order(section) != :isolate(group) { continue }
        referee.see_order(section, :isolate(group))
        given.push(TimedOrder { at: now, order: :isolate(group) })
        switches[group] = now + switch.timeout
      }
    }

    _ = referee.end_round()
    if not referee.is_waiting() { break }
    now += 1ms
    for group in 0..mill.switches.size {
      if switches.get(group) != now { continue }
      if not faults.dead.has(group) { referee.see_reply(:isolate(group)) }
      referee.see_timeout(:isolate(group))
    }

    for section, last in controllers {
      if last.at != now { continue }
      if not faults.silent.has(section) { referee.see_reply(last.order) }
      referee.see_timeout(last.order)
    }
  }

  drill = play(mill, faults)
  expect drill.orders == given and drill.end == now
  for section, status in drill.sequencer.sections { expect status == referee.status(section) }
  expect drill.sequencer.is_safe() == referee.is_safe()
}

// The timeouts are short, so that much happens at the same instant.
fn try_random_faults(layout: Layout, edit rng: random.Rng) {
  controllers = devices(layout.feeders.map(_ => 1 + rng.below(4)))
  switches = devices(layout.groups.map(_ => 1 + rng.below(4)))
  silent = Set.of(random_faults(edit rng, controllers.size))
  dead = Set.of(random_faults(edit rng, switches.size))
  expect_as_refereed(Mill { layout, controllers, switches }, Faults { silent, dead })
}

test "a drill's orders, states and end are the referee's, on random machines" (seed: u64) {
  var rng = random.new(seed)
  for _ in 0..20 { try_random_faults(random_layout(edit rng), edit rng) }
}

test "they're the referee's with sections locked out, too" (seed: u64) {
  var rng = random.new(seed)
  for _ in 0..20 {
    try_random_faults(with_random_lockouts(random_layout(edit rng), edit rng), edit rng)
  }
}

fn pair(first_ms: Int, second_ms: Int) -> Mill {
  Mill { layout: Layout([[], [0]], []), controllers: devices([first_ms, second_ms]), switches: [] }
}

test "a time is exact up to the limit, and refused past it" {
  limit = 1_152_921_504_606_846
  expect play(pair(limit - 1, 1), Faults {}).end.ms() == limit
  expect play(pair(each(limit, limit + 1, Int.max_value()), 1), Faults {}) fails TooLong {}
  expect play(pair(limit / 2 + 1, 1), Faults { silent: Set.of([0]) }) fails TooLong {}
}

test "a timeout that's never waited out may be of any length" {
  mill = Mill {
    layout: Layout(feeders: [[], []], groups: [[0, 1], [1]]),
    controllers: devices([10, Int.max_value()]),
    switches: devices([5, Int.max_value()]),
  }

  expect play(mill, Faults { silent: Set.of([0]) }).end == 25ms
}
