const source: Source = :controller(0)

fn Panel.changes(edit self, holds: [Bool; 2], now: Int) -> List<(Int, Change)> {
  var conditions = [Condition {}; max_alarms]
  for bit in 0..2 { conditions[bit].holds = holds[bit] }
  @judge(conditions, source, now).map(event => (Int(event.bit), event.change))
}

test "a condition that comes back within five minutes keeps its alarm active" {
  var panel = Panel()
  expect panel.changes([true, true], 10) == [(0, :raised), (1, :raised)]
  expect panel.changes([false, false], 11) == []
  expect panel.changes([true, false], 309) == []
  expect panel.changes([false, false], 310) == [(1, :cleared)]
  expect panel.changes([false, false], 608) == []
  expect panel.changes([false, true], 609) == [(0, :cleared), (1, :raised)]
}

test "an alarm needs attention until it has both cleared and been acknowledged" {
  var panel = Panel()
  _ = panel.changes([true, true], 0)
  expect panel.acknowledge(0b111110, source, 1)
    == [Event { seconds: 1, source, bit: 1, change: :acknowledged }]
  expect panel.changes([true, true], 1) == []
  expect panel.acknowledge(0b10, source, 1) == []
  expect panel.alarms[1].is_active()

  _ = panel.changes([false, false], 301)
  expect panel.needs_attention()
  expect panel.acknowledge(0b11, source, 302).size == 1
  expect not panel.needs_attention()
}
