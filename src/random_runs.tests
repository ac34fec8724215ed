// Plays random machines against the sequencer, and has the referee judge every step.
import random
import ./layout { Layout }
import ./referee { Referee, random_layout, with_random_lockouts }
import ./sequencer { Order, Sequencer }

type Happening = reply(Order) | timeout(Order)

// Every order times out sooner or later, and some get a reply, before that or after. On some
// machines few do, so that failures pile up.
fn play(layout: Layout, edit rng: random.Rng) {
  size = layout.feeders.size
  most_replies = 1 + rng.below(3)
  var sequencer = Sequencer.new(layout), coming = List<Happening>()
  var referee = Referee.new(layout)
  loop {
    for section in 0..size {
      order = sequencer.next_order(section) else continue
      referee.see_order(section, order)
      coming.push(:timeout(order))
      for _ in 0..rng.below(most_replies + 1) { coming.push(:reply(order)) }
    }

    expect sequencer.strand_hopeless() == referee.end_round()
    for section, status in sequencer.sections { expect status == referee.status(section) }
    expect sequencer.has_alarm == referee.has_alarm() and sequencer.is_safe() == referee.is_safe()
    expect sequencer.is_waiting() == referee.is_waiting()
    expect sequencer.is_waiting() or sequencer.is_safe() or sequencer.has_alarm
    if coming.is_empty() { break }

    for _ in 0..min(1 + rng.below(3), coming.size) {
      match coming.swap_remove(rng.below(coming.size)) {
        :reply(order) => {
          referee.see_reply(order)
          _ = sequencer.confirm(order)
        }
        :timeout(order) => {
          referee.see_timeout(order)
          _ = sequencer.time_out(order)
        }
      }
    }
  }

  expect not sequencer.is_waiting() and not sequencer.sections.has(:silent)
}

test "every rule holds on random machines, whatever the timing" (seed: u64) {
  var rng = random.new(seed)
  for _ in 0..40 { play(random_layout(edit rng), edit rng) }
}

test "every rule holds with sections locked out, whatever the timing" (seed: u64) {
  var rng = random.new(seed)
  for _ in 0..40 {
    play(with_random_lockouts(random_layout(edit rng), edit rng), edit rng)
  }
}
