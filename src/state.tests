// A rule that allowed too much would be proved too, so these try each one on a bad change.
import ./units { day, hour }

fn installed() -> State {
  var state = State {}
  state.install(layout.standard())
  state
}

// The air has cleared since a spill, and a fill is waiting.
fn locked_out() -> State {
  var state = installed()
  state.write(255, Write { first: 2, values: [100] })
  state.run_for(hour)
  state.write(1, Write { first: 2, values: [1] })
  state
}

fn is_allowed(before: State, after: State) -> Bool {
  var tx = saved_state.fake_tx("", Moment.epoch())
  saved_state.run_rules(before, after, edit tx)
  tx.broken_rule is none
}

test "a write to the reset register may end a lockout, and no other change may" {
  before = locked_out()
  var reset = copy before
  reset.write(255, Write { first: 0, values: each([1], [1, 50], [1, 50, 1]) })
  expect not reset.plant.room.is_locked_out() and is_allowed(before, reset)
  expect not is_allowed(before, State { ..before, plant: reset.plant })
}

test "a locked-out plant can't be swapped for another, even one of the same age" {
  var other = installed()
  other.run_for(each(0, hour))
  expect not is_allowed(locked_out(), other)
}

test "a lockout can't be lifted for a fill and then put back" {
  before = locked_out()
  var after = copy before
  after.plant.command_room(:reset)
  after.run_for(hour)
  after.write(255, Write { first: 2, values: [100] })
  expect after.plant.room.is_locked_out() and not is_allowed(before, after)
}

test "a plant that's open can't be rewound or given another layout" {
  var later = installed()
  later.run_for(1)
  expect is_allowed(installed(), later) and not is_allowed(later, installed())

  other = Plant(Layout { ..layout.standard(), trunk_chill_litres: 1 })
  expect not is_allowed(installed(), State { ..installed(), plant: other })
}

test "a plant can't be turned back into a placeholder for the next start to replace" {
  expect is_allowed(State {}, installed())
  expect not is_allowed(locked_out(), State { ..locked_out(), is_installed: false })
}

test "a write is judged at once, and a long run is judged at each of its seconds" {
  var state = installed()
  state.write(8, Write { first: 0, values: [1] })
  state.run_for(700)
  state.write(8, Write { first: 0, values: [0] })
  state.run_for(hour)
  state.write(255, Write { first: 2, values: [100] })
  log = state.alarms.log
  expect List.filled_by(log.latest_number, i => log.get(i + 1)?.seconds)
    == [600, 1_000, 4_300, 4_300]
}
