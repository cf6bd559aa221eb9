// Gross losses, as a monitor sees them. vessel.tests has the hours of evidence, for one vessel.
import ./alarm_model { expect_agreement, Model, small_vessels }
import ./layout { Branch, Layout }
import ./monitor { after_an_hour, Monitor }
import ./sample_layouts { rating }

// Each change is a time and the vessel's heat leak from then on.
fn Monitor.leak(edit self, unit: Int, changes: [(Int, Int)]) {
  for (clock, percent) in changes {
    @run_until(clock)
    @set(unit, 1, [percent])
  }
}

test "a lost vacuum is singled out in five minutes, even in a lockout" {
  var monitor = after_an_hour()
  is_locked_out = each(false, true)
  if is_locked_out { monitor.set(255, 2, [100]) }
  earlier = monitor.log()
  monitor.set(3, 1, [2_000])
  monitor.run_until(3_899)
  expect monitor.inputs(3, 7) == [0]
  monitor.run_until(3_900)
  expect monitor.inputs(3, 6, 2) + monitor.inputs(3, 11, 2) == [100, 1, 16, 16]
  expect monitor.inputs(255, 1) == [1]
  expect monitor.inputs(255, 200, 9) == [3, 0, 0, 0, 0, 0, 0, 0, 0]
  expect monitor.log() == earlier + [(if is_locked_out { 3 } else { 1 }, 3_900, 3, 4, 1, 2_986)]
}

test "exactly 500% isn't gross, and still takes three hours" {
  var monitor = after_an_hour()
  monitor.set(1, 1, [500])
  monitor.set(2, 1, [501])
  monitor.run_until(18_000)
  expect monitor.log() == [(1, 3_900, 2, 4, 1, 1_994), (2, 14_400, 1, 4, 1, 1_953)]
}

test "one second at 500% starts the count again" {
  var monitor = Monitor()
  monitor.leak(3, [(3_600, 2_000), (3_899, 500), (3_900, 2_000)])
  monitor.run_until(7_200)
  expect monitor.log() == [(1, 4_200, 3, 4, 1, 2_978)]
}

test "the hour that a gross loss was in clears the vessel, if it's within the limit" {
  var monitor = Monitor()
  monitor.leak(3, [(3_600, 600), (3_900, 100)])
  monitor.run_until(7_199)
  expect monitor.inputs(3, 6, 2) == [100, 1]
  monitor.run_until(7_200)
  expect monitor.inputs(3, 6, 2) == [141, 0]
  monitor.run_until(10_800)
  expect monitor.log() == [(1, 3_900, 3, 4, 1, 2_992), (2, 7_499, 3, 4, 2, 2_987)]
}

test "an hour within the limit doesn't clear a vessel whose loss is gross as it ends" {
  var monitor = Monitor()
  monitor.leak(3, [(6_840, 501)])
  monitor.run_until(7_139)
  expect monitor.inputs(3, 7) == [0]
  monitor.run_until(7_140)
  expect monitor.inputs(3, 7) == [1]
  monitor.run_until(7_200)
  expect monitor.inputs(3, 6, 2) == [140, 1]
  monitor.set(3, 1, [100])
  monitor.run_until(10_799)
  expect monitor.inputs(3, 6, 2) == [140, 1]
  monitor.run_until(10_800)
  expect monitor.inputs(3, 6, 2) == [100, 0]
}

test "a fill doesn't hide a gross loss, though the level is rising" {
  var monitor = Monitor(Layout {
    supply_litres_per_minute: 1,
    branches: [Branch { chill_litres: 4, vessels: [rating(1, 200, 60, 7_000)] }],
  })

  monitor.run_until(172_800)
  monitor.set(1, 2, [1])
  monitor.run_until(174_900)
  expect monitor.inputs(1, 0) + monitor.inputs(1, 9) == [1_898, 3]
  monitor.set(1, 1, [1_000])
  monitor.run_until(175_199)
  expect monitor.inputs(1, 7) == [0]
  monitor.run_until(175_200)
  expect monitor.inputs(1, 0) + monitor.inputs(1, 7) + monitor.inputs(1, 9) == [1_945, 1, 3]
  expect monitor.log() == [(1, 175_200, 1, 4, 1, 1_945)]
}

test "an open lid isn't a gross loss, even on top of a leak that nearly is" {
  var monitor = after_an_hour()
  monitor.set(3, 0, [1, each(100, 500)])
  monitor.run_until(each(3_600, 5_400))
  monitor.set(3, 0, [0])
  monitor.run_until(9_000)
  expect monitor.log().filter(entry => entry.3 == 4) == []
}

test "a lid pauses the count, unless the loss drops meanwhile" {
  var monitor = Monitor()
  monitor.leak(3, [(3_600, 2_000)])
  monitor.run_until(3_800)
  monitor.set(3, 0, [1])
  monitor.run_until(3_860)
  monitor.set(3, 0, [0])
  does_drop = each(false, true)
  if does_drop { monitor.leak(3, [(4_700, 500), (4_701, 2_000)]) }
  monitor.run_until(7_200)
  expect monitor.log().map(entry => (entry.1, entry.3))
    == [(if does_drop { 5_060 } else { 4_860 }, 4)]
}

test "a lid that's opened every 15 minutes hides a lost vacuum, but not a short reserve" {
  var monitor = after_an_hour()
  monitor.set(3, 1, [2_000])
  for clock in 3_600..=31_500 by 900 {
    monitor.run_until(clock)
    monitor.set(3, 0, [1])
    monitor.set(3, 0, [0])
  }

  monitor.run_until(32_699)
  expect monitor.inputs(3, 7) == [0]
  monitor.run_until(32_700)
  expect monitor.inputs(3, 7) == [1]
  expect monitor.log() == [(1, 22_500, 3, 5, 1, 2_399), (2, 32_700, 3, 4, 1, 2_079)]
}

// ## Any leaks, against the model

type Pick = Int where 0 <= it < 6

// The sessions in alarms.tests seldom leave a lid alone for long, or come near 500%.
data Spell { heat_leak: Pick, length: Pick, mishap: Pick }

test "leaks that come and go are judged as the model says, through lids, fills and running dry" (
  spells: [Spell; 16],
) {
  set_time_limit(120s)
  var monitor = Monitor(small_vessels())
  var model = Model { plant: monitor.state.plant }
  for spell in spells {
    var writes: List<(Int, Int, Int)> = [(2, 1, [501, 100, 500, 5_000, 100, 600][spell.heat_leak])]
    if spell.mishap == 3 { writes.push((2, 2, 1)) }
    if spell.mishap == 4 { writes.append([(2, 0, 1), (2, 0, 0)]) }
    if spell.mishap == 5 { writes.push((255, 2, 100)) }
    for (unit, register, value) in writes {
      monitor.set(unit, register, [value])
      model.set(unit, register, [value])
    }

    model.run_for([1, 150, 299, 300, 1_000, 3_200][spell.length])
    monitor.run_until(model.plant.seconds)
    expect_agreement(monitor, model)
  }
}
