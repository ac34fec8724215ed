test "with no lockout, the live feeders are the direct ones" {
  layout = Layout(feeders: [[], [], [1, 0], [2]], groups: [])
  expect layout.live_feeders == layout.feeders
}

test "a section is fed through any number of locked-out ones, and by each source once" {
  layout = Layout([[], [], [0, 1], [2], [3, 0], [4]], groups: [], locked_out: Set.of([2, 3]))
  expect layout.live_feeders == [[], [], [0, 1], [0, 1], [0, 1], [4]]
}

test "a group may wrap around a locked-out section, but waits for what else feeds that" {
  layout = Layout([[], [], [0, 1], [2]], groups: [[0, 1, 3], [0, 3]], locked_out: Set.of([2]))
  expect layout.keeps_order(0, _ => false)
  expect not layout.keeps_order(1, section => section != 1)
  expect layout.keeps_order(1, section => section == 1)
}
