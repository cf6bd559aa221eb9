import ./alarm_model { expect_agreement, Model, small_vessels }
import ./layout { Layout, RoomRating }
import ./monitor { after_an_hour, Monitor }
import ./sample_layouts { hall_with }
import ./units { day }

test "a lid's alarm clears by itself, and is listed until it's acknowledged" {
  var monitor = after_an_hour()
  monitor.set(8, 0, [1])
  monitor.run_until(3_900)
  monitor.set(8, 0, [1])
  monitor.run_until(4_199)
  expect monitor.inputs(8, 11, 2) == [0, 0]
  monitor.run_until(4_200)
  expect monitor.inputs(8, 11, 2) == [4, 4]
  monitor.run_until(4_500)
  monitor.set(8, 0, [0])
  monitor.run_until(4_799)
  expect monitor.inputs(8, 11, 2) == [4, 4]
  monitor.run_until(4_800)
  expect monitor.inputs(8, 11, 2) == [0, 4]

  monitor.run_until(7_200)
  expect monitor.inputs(255, 14, 2) == [0, 1]
  expect monitor.inputs(255, 500, 3) == [8, 0, 0]
  for _ in 0..2 { monitor.set(8, 3, [63]) }
  expect monitor.inputs(255, 500, 3) == [0, 0, 0]
  expect monitor.log()
    == [(1, 4_200, 8, 2, 1, 694), (2, 4_800, 8, 2, 2, 692), (3, 7_200, 8, 2, 3, 690)]
  expect monitor.inputs(255, 1_000, 8) == [0, 1, 0, 4_200, 8, 2, 1, 694]
}

test "an alarm that's raised twice is logged twice, and one acknowledgement covers both" {
  var monitor = Monitor()
  for (clock, is_open) in [(3_600, 1), (4_500, 0), (5_400, 1), (6_300, 0)] {
    monitor.run_until(clock)
    monitor.set(8, 0, [is_open])
  }

  monitor.run_until(7_199)
  expect monitor.inputs(8, 11, 2) == [0, 4]
  monitor.run_until(7_200)
  monitor.set(8, 3, [4])
  expect monitor.inputs(8, 11, 2) == [0, 0]
  expect monitor.log() == [
    (1, 4_200, 8, 2, 1, 694),
    (2, 4_800, 8, 2, 2, 692),
    (3, 6_000, 8, 2, 1, 688),
    (4, 6_600, 8, 2, 2, 685),
    (5, 7_200, 8, 2, 3, 684),
  ]
}

test "a spill's alarms are raised after its whole write, and acknowledging ends no lockout" {
  var monitor = after_an_hour()
  monitor.set(255, 2, [100, 3])
  expect monitor.inputs(255, 12, 2) == [3, 3]
  monitor.set(255, 3, [1])
  monitor.run_until(7_200)
  expect monitor.inputs(255, 12, 2) == [3, 2]
  expect monitor.supply() == :locked_out

  monitor.set(255, 0, [1])
  monitor.run_until(7_500)
  expect monitor.inputs(255, 12, 2) == [0, 2]
  expect monitor.log() == [
    (1, 3_600, 255, 0, 1, 1_779),
    (2, 3_600, 255, 1, 1, 1_779),
    (3, 3_600, 255, 0, 3, 1_779),
    (4, 7_200, 255, 0, 2, 2_087),
    (5, 7_500, 255, 1, 2, 2_088),
  ]

  monitor.set(255, 2, [100])
  expect monitor.inputs(255, 12, 6) == [3, 3, 2, 2, 0, 7]
}

test "a lid can keep the reserve alarm active, but can't raise it" {
  var monitor = after_an_hour()
  monitor.set(8, 0, [1, 5_000])
  monitor.run_until(3_900)
  monitor.set(8, 0, [0])
  monitor.run_until(5_400)
  monitor.set(8, 0, [1])
  monitor.run_until(5_900)
  expect monitor.inputs(8, 11, 2) == [48, 48]
  expect monitor.log() == [(1, 4_800, 8, 5, 1, 660), (2, 5_100, 8, 4, 1, 651)]
}

test "fills that wait out a lockout raise their alarms, and can't be withdrawn from the group" {
  var monitor = after_an_hour()
  monitor.set(255, 2, [100])
  for unit in [4, 7] { monitor.set(unit, 2, [1]) }
  monitor.run_until(7_200)
  monitor.set(7, 2, [0])
  monitor.run_until(18_000)
  monitor.set(255, 0, [1])
  expect monitor.delivered_litres() == 0 and monitor.chilling_litres() == 0

  monitor.run_until(21_600)
  expect monitor.holdings(4, 2) + monitor.holdings(7, 2) == [0, 0]
  expect monitor.chilling_litres() == 26
  expect monitor.log()[2..] == [
    (3, 14_400, 4, 3, 1, 1_191),
    (4, 14_400, 7, 3, 1, 495),
    (5, 18_000, 255, 0, 2, 2_088),
    (6, 18_300, 255, 1, 2, 2_024),
    (7, 18_423, 4, 3, 2, 1_199),
    (8, 18_466, 7, 3, 2, 499),
  ]
}

test "a room with too little air runs a vessel dry without a lockout, and that raises its alarm" {
  set_time_limit(120s)
  room = RoomRating { cubic_metres: 30, air_changes_per_hour: 1 }
  var monitor = Monitor(Layout { ..layout.standard(), room })
  monitor.run_until(1_296_000)
  expect monitor.inputs(255, 2, 3) == [1_970, 1, 4]
  expect monitor.delivered_litres() == 0 and monitor.chilling_litres() == 16
  expect monitor.log().last() == (16, 1_209_608, 8, 1, 1, 0)
  expect not monitor.log().any(entry => entry is (_, _, 255, 0, _, _))
}

test "a vessel that runs dry while it waits for air raises each of its alarms in turn" {
  var monitor = after_an_hour(hall_with([1]))
  monitor.set(255, 1, [0, 1_900])
  monitor.set(1, 1, [5_000])
  monitor.run_until(32_400)
  expect monitor.inputs(1, 11, 2) == [51, 51]
  expect monitor.inputs(255, 12, 6) == [2, 2, 5, 5, 0, 5]
  expect monitor.inputs(255, 500, 3) == [1, 255, 0]
  expect monitor.log() == [
    (1, 3_600, 255, 1, 1, 1_960),
    (2, 3_601, 1, 5, 1, 498),
    (3, 3_900, 1, 4, 1, 493),
    (4, 23_689, 1, 0, 1, 149),
    (5, 32_329, 1, 1, 1, 0),
  ]
}

test "a new limit applies at once, to the time that's already counted" {
  var monitor = after_an_hour()
  monitor.set(1, 2, [1])
  monitor.run_until(3_900)
  monitor.set(255, 5, [5])
  expect monitor.inputs(1, 11, 2) == [8, 8]
  monitor.run_until(7_200)
  expect monitor.log() == [(1, 3_900, 1, 3, 1, 1_996), (2, 4_898, 1, 3, 2, 1_999)]
}

test "a full log puts each new event in the oldest one's slot" {
  var monitor = after_an_hour()
  monitor.set(255, 4, [1])
  for _ in 0..501 {
    opened = monitor.clock()
    monitor.set(3, 0, [1])
    monitor.run_until(opened + 60)
    monitor.set(3, 0, [0])
    monitor.run_until(opened + 360)
  }

  expect monitor.latest_event() == 1_002
  expect monitor.entry_at(1_000) == (1_001, 183_660, 3, 2, 1, 1_159)
  expect monitor.entry_at(1_008) == (1_002, 183_960, 3, 2, 2, 1_156)
  expect monitor.entry_at(1_016) == (3, 4_020, 3, 2, 1, 2_990)
  expect monitor.entry_at(8_992) == (1_000, 183_600, 3, 2, 2, 1_160)
}

test "a bit, a limit or a register that doesn't exist is refused" {
  var monitor = after_an_hour()
  monitor.set(255, 2, [100])
  expect monitor.set(1, 3, [64]) fails :illegal_value
  expect monitor.set(255, 3, [4]) fails :illegal_value
  for limit in 4..=6 {
    for value in [0, 1_441] { expect monitor.set(255, limit, [value]) fails :illegal_value }
  }

  expect monitor.set(255, 3, [3, 20, 0]) fails :illegal_value
  expect monitor.set(1, 4, [10]) fails :illegal_address
  expect monitor.set(255, 7, [10]) fails :illegal_address
  expect monitor.holdings(255, 3, 4) == [0, 10, 180, 24]
  expect monitor.inputs(255, 12, 6) == [3, 3, 2, 2, 0, 2]

  expect monitor.inputs(1, 13) fails :illegal_address
  for register in [18, 499, 748, 999, 9_000] {
    expect monitor.inputs(255, register) fails :illegal_address
  }
}

test "a month of routine fills raises no alarm" {
  set_time_limit(120s)
  var monitor = Monitor()
  monitor.run_until(30 * day)
  expect monitor.latest_event() == 0 and monitor.log() == []
  expect monitor.delivered_litres() == 1_652 and monitor.chilling_litres() == 90
}

test "an acknowledgement in a spill's write is logged with the oxygen after the spill" {
  var monitor = after_an_hour()
  monitor.set(255, 2, [30])
  monitor.set(255, 2, [100, 3])
  oxygen = monitor.oxygen()
  expect monitor.log()[1..] == [(2, 3_600, 255, 1, 3, oxygen), (3, 3_600, 255, 0, 1, oxygen)]
}

test "a plant that hasn't been judged yet has nothing to acknowledge" {
  var monitor = Monitor()
  expect monitor.inputs(9, 11, 2) == [0, 0]
  monitor.set(9, 3, [63])
  expect monitor.holdings(9, 3) == [0]
  expect monitor.inputs(255, 12, 6) == [0, 0, 0, 0, 0, 0]
}

test "the list has room for every unit of the largest plant, in the layout's order" {
  addresses = List.filled_by(247, i => 247 - i)
  var monitor = Monitor(hall_with(addresses))
  monitor.set(255, 2, [5_000, 0, 10, 180, 1_440])
  expect monitor.inputs(255, 500, 124) + monitor.inputs(255, 624, 124) == addresses + [255]
  expect monitor.log().map(entry => entry.2) == addresses + [255, 255]
  expect monitor.inputs(255, 14, 2) == [249, 249]
}

// ## Lockouts in quick succession

fn after_an_acknowledged_lockout() -> Monitor {
  var monitor = after_an_hour()
  monitor.set(255, 2, [50])
  monitor.run_until(3_900)
  monitor.set(255, 3, [3])
  monitor
}

test "a lockout that comes soon after a reset is raised anew" {
  (clock, oxygen) = each((4_140, 1_859), (3_900, 1_828))
  var monitor = after_an_acknowledged_lockout()
  monitor.set(255, 0, [1])
  expect monitor.inputs(255, 12, 2) == [2, 0]
  monitor.run_until(clock)
  monitor.set(255, 2, [50])
  expect monitor.inputs(255, 12, 2) == [3, 1]
  monitor.run_until(7_200)
  expect monitor.log() == [
    (1, 3_600, 255, 0, 1, 1_921),
    (2, 3_600, 255, 1, 1, 1_921),
    (3, 3_900, 255, 0, 3, 1_987),
    (4, 3_900, 255, 1, 3, 1_987),
    (5, 3_900, 255, 0, 2, 1_987),
    (6, clock, 255, 0, 1, oxygen),
  ]
}

test "a write that both resets and trips the lockout neither clears nor raises its alarm" {
  var monitor = after_an_acknowledged_lockout()
  monitor.set(255, 0, [1, 100, 50])
  monitor.run_until(7_200)
  expect monitor.supply() == :locked_out
  expect monitor.inputs(255, 12, 6) == [3, 0, 2, 0, 0, 4]
}

type Pick = Int where 0 <= it < 6

// One write to all of the controller's first four registers, and the time until the next.
data Drill { reset: Pick, fans: Pick, spill: Pick, acknowledges: Bool, wait: Pick }

// The log gains a raising of the lockout alarm just when the supply is seen to go into lockout.
fn expect_announcement(edit monitor: Monitor, change: fn(edit Monitor)) {
  was_locked_out = monitor.supply() == :locked_out
  seen = monitor.latest_event()
  change(edit monitor)
  added =
    List.filled_by(monitor.latest_event() - seen, i => monitor.entry_at(1_000 + 8 * (seen + i)))
  raisings = added.count(entry => entry is (_, _, 255, 0, 1, _))
  if not was_locked_out and monitor.supply() == :locked_out {
    expect raisings == 1 and (monitor.inputs(255, 13)[0] & 1) == 1
  } else {
    expect raisings == 0
  }
}

test "each lockout that a monitor can see is raised once, however soon it comes" (
  drills: [Drill; 24],
) {
  // This room clears a spill in a minute. With its fans off, boil-off locks it out in five.
  room = RoomRating { cubic_metres: 2, air_changes_per_hour: 100 }
  var monitor = Monitor(Layout { ..layout.standard(), room })
  for drill in drills {
    values = [
      if drill.reset != 1 and monitor.oxygen() >= 1_950 { 1 } else { 0 },
      [100, 100, 0, 100, 0, 100][drill.fans],
      [1, 0, 0, 1, 0, 0][drill.spill],
      if drill.acknowledges { 3 } else { 0 },
    ]

    expect_announcement(edit monitor, (edit changed) => changed.set(255, 0, values))
    end = monitor.clock() + [60, 0, 1, 60, 299, 301][drill.wait]
    expect_announcement(edit monitor, (edit changed) => changed.run_until(end))
  }
}

// ## Any session, against the model

// Each writes a run of a unit's registers, whose values are picked from those below.
data Step { unit: Pick, first: Pick, count: Pick, values: [Pick; 7], wait: Pick }

const vessel_values = [
  [1, 0, 1, 0, 0, 1],
  [5_000, 100, 140, 200, 100, 5_000],
  [1, 0, 1, 0, 1, 1],
  [63, 0, 1, 12, 50, 32],
]

const controller_values = [
  [1, 0, 1, 1, 0, 1],
  [100, 0, 100, 20, 100, 100],
  [0, 100, 0, 30, 0, 0],
  [3, 0, 1, 2, 1, 2],
  [1, 5, 10, 2, 1, 1_440],
  [1, 5, 180, 16, 20, 1_440],
  [24, 1, 3, 23, 25, 1_440],
]

const waits = [0, 1, 60, 299, 300, 901]

test "the alarms follow the model, and the plant does just what it would without them" (
  has_leaked_for_hours: Bool,
  steps: [Step; 24],
) {
  set_time_limit(120s)
  var monitor = Monitor(small_vessels())
  var model = Model { plant: monitor.state.plant }
  if has_leaked_for_hours {
    monitor.set(2, 1, [200])
    model.set(2, 1, [200])
    monitor.run_until(10_000)
    model.run_for(10_000)
  }

  for step in steps {
    unit = [7, 2, 255][step.unit % 3]
    choices = if unit == 255 { controller_values[..] } else { vessel_values[..] }
    first = step.first % choices.size
    count = min(step.count + 1, choices.size - first)
    values = List.filled_by(count, i => choices[first + i][step.values[i]])

    // A reset is refused while the oxygen is low.
    monitor.set(unit, first, values) catch :illegal_function { continue }
    model.set(unit, first, values)
    expect_agreement(monitor, model)

    model.run_for(waits[step.wait])
    monitor.run_until(model.plant.seconds)
    expect_agreement(monitor, model)
  }
}
