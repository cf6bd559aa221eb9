import ./layout { Branch, Layout, Litres, RoomRating }
import ./monitor { after_an_hour, Monitor }
import ./sample_layouts { branches_of, Installed, rating }
import ./units { hour, minute }

test "a write reaches just the vessel that it addresses" {
  var monitor = Monitor()
  monitor.set(2, 0, [1, 300])
  expect monitor.holdings(2, 0, 2) == [1, 300]
  expect monitor.holdings(each(1, 3), 0, 2) == [0, 100]
}

test "a write to the wrong place, or of a value out of range, is refused" {
  var monitor = Monitor()
  expect monitor.set(10, 0, [1]) fails :no_such_unit
  expect monitor.set(1, each(3, 0xFFFF), [0, 0]) fails :illegal_address
  expect monitor.set(1, 0, [2]) fails :illegal_value
  expect monitor.set(1, 1, [each(99, 5_001)]) fails :illegal_value
  expect monitor.set(255, 1, [101]) fails :illegal_value
  expect monitor.set(255, 2, [5_001]) fails :illegal_value
}

test "a write gets the exception for its first bad register" {
  var monitor = Monitor()
  expect monitor.set(1, 0, [2, 100, 0, 0, 0]) fails :illegal_value
  expect monitor.set(1, 3, [64, 0]) fails :illegal_value
  expect monitor.set(255, 6, [0, 1]) fails :illegal_value
  expect monitor.set(255, 6, [1, 0]) fails :illegal_address

  monitor.set(255, 2, [100])
  expect monitor.set(255, 0, [1, 101, 0, 4, 0, 0, 0, 0]) fails :illegal_function
}

test "a lid that's left open shortens the reserve" {
  var monitor = Monitor()
  expect monitor.inputs(7, 4, 2) == [4_000, 2_800]
  monitor.set(7, 0, [1])
  monitor.run_for(1)
  expect monitor.inputs(7, 4, 2) == [444, 311]
}

test "a reserve that's too long for its register reads 65535" {
  branch = Branch { chill_litres: 4, vessels: [rating(1, 300, 100, 1_000)] }
  monitor = after_an_hour(Layout { branches: [branch] })
  expect monitor.inputs(1, 0, 6) == [2_999, 3_000, 1_000, 1, 65_535, 47_990]
}

test "the controller lists the failing vessels, and not one whose lid is open" {
  var monitor = Monitor()
  monitor.set(1, 0, [1, 100])
  monitor.set(4, 0, [0, 300])
  monitor.set(9, 0, [0, 160])
  monitor.run_for(3 * hour)
  expect monitor.inputs(255, 0, 2) == [9, 2]
  expect monitor.inputs(255, 200, 3) == [4, 9, 0]
  expect monitor.inputs(1, 6, 2) == [0, 0]
  expect monitor.inputs(2, 6, 2) == [100, 0]
  expect monitor.inputs(4, 6, 2) == [300, 1]
}

test "with the fans off, boil-off alone locks the supply out, and only a reset undoes that" {
  var monitor = Monitor()
  expect monitor.inputs(255, 2, 2) == [2_090, 0]
  monitor.set(255, 1, [0])
  monitor.run_for(12 * hour)
  expect monitor.supply() == :cautious
  monitor.run_for(6 * hour)
  expect monitor.supply() == :locked_out
  expect monitor.set(255, 0, [1]) fails :illegal_function

  monitor.set(255, 1, [100])
  monitor.run_for(hour)
  monitor.set(255, 0, monitor.holdings(255, 0, 3))
  expect monitor.supply() == :locked_out
  monitor.set(255, 0, [1])
  expect monitor.supply() == :open
}

test "a requested fill waits for company, chills the pipe, and fills the vessel" {
  var monitor = Monitor()
  monitor.run_for(24 * hour)
  expect monitor.inputs(3, 9, 2) == [0, 100]
  monitor.set(3, 2, [1])
  monitor.run_for(15 * minute)
  expect monitor.inputs(3, 9, 2) == [1, 100]
  monitor.run_for(48)
  expect monitor.inputs(3, 9, 2) == [2, 50]
  monitor.run_for(minute)
  expect monitor.inputs(3, 9, 2) == [3, 0]
  expect monitor.inputs(255, 4, 2) == [0, 1]
  expect monitor.holdings(3, 2) == [1]

  monitor.run_for(192)
  expect monitor.inputs(3, 0) == [2_999]
  expect monitor.holdings(3, 2) == [0]
  expect monitor.inputs(255, 6, 6) == [1, 22_064, 0, 12, 0, 16]  // 87,600 seconds have passed.
}

test "a vessel that runs low during a lockout is reported as low and waiting" {
  var monitor = Monitor()
  monitor.set(255, 2, [100])
  monitor.set(7, 1, [5_000])
  monitor.run_for(6 * hour)
  expect monitor.inputs(7, 8, 2) == [1, 1]
  expect monitor.inputs(255, 3, 3) == [2, 1, 0]
}

// The supply gives 60 litres an hour, and at its worst the vessel loses 100.
fn slowly_supplied(capacity_litres: Litres) -> Monitor {
  vessel = rating(1, capacity_litres, capacity_litres - 100, 48_000)
  Monitor(Layout {
    room: RoomRating { cubic_metres: 5_000 },
    supply_litres_per_minute: 1,
    branches: [Branch { chill_litres: 4, vessels: [vessel] }],
  })
}

test "a vessel that leaks faster than it can be filled is singled out, even if it's soon dry" {
  var monitor = slowly_supplied(each(1_000, 150))
  monitor.set(1, 1, [5_000])
  monitor.run_for(3 * hour)
  expect monitor.inputs(1, 7, 3) == [1, 1, 3]
  expect monitor.inputs(255, 200) == [1]
}

test "insulation that fails during a fill shortens the reserve" {
  var monitor = slowly_supplied(1_000)
  while monitor.inputs(1, 9) != [3] { monitor.run_for(1) }
  monitor.set(1, 1, [5_000])
  monitor.run_for(20 * hour)
  expect monitor.inputs(1, 0) == [1_094]
  expect monitor.inputs(1, 4) == [10]
}

// ## Any session on any plant

type Position = Int where 0 <= it < 3
type AlarmRegister = Int where 3 <= it <= 6
type Minutes = Int where 0 <= it <= 300

type Step =
  | pass(Minutes)
  | vessel_write(Position, register: Position, value: u16)
  | room_write(register: Position, value: u16)
  | vessel_acknowledgement(Position, bits: u8)
  | alarm_write(register: AlarmRegister, value: u16)

// Each block is a first and a last input register of the controller's.
fn Monitor.read_blocks(self, blocks: [(Int, Int)]) {
  for (first, last) in blocks {
    for start in first..=last by 125 {
      count = min(last + 1 - start, 125)
      expect @inputs(255, start, count).size == count
    }
  }
}

test "every register stays readable, and the rules hold, whatever clients write" (
  room: RoomRating,
  supply_litres_per_minute: Litres,
  trunk_chill_litres: Litres,
  installed: [Installed; 3],
  steps: List<Step>,
) {
  branches = branches_of(installed)
  var monitor = Monitor(Layout { room, supply_litres_per_minute, trunk_chill_litres, branches })
  var was_damaged = [false; 3], needs_reset = false
  for step in steps {
    meters = monitor.inputs(255, 8, 4)
    match step {
      :pass(minutes) => monitor.run_for(minutes * minute)
      :vessel_write(index, register, value) => {
        monitor.set(index + 1, register, [Int(value)]) catch :illegal_value { continue }
        if register == 1 and value > 150 { was_damaged[index] = true }
      }
      :room_write(register, value) => {
        monitor.set(255, register, [Int(value)]) catch _ { continue }
        if register == 0 and value == 1 { needs_reset = false }
      }
      :vessel_acknowledgement(index, bits) => monitor.set(index + 1, 3, [
        Int(bits),
      ]) catch :illegal_value {
        continue
      }
      :alarm_write(register, value) => monitor.set(255, register, [
        Int(value),
      ]) catch :illegal_value {
        continue
      }
    }

    if needs_reset { expect monitor.inputs(255, 8, 4) == meters }
    expect monitor.holdings(255, 0, 7).size == 7
    monitor.read_blocks([(200, 446), (500, 747)])
    controller = monitor.inputs(255, 0, 18)
    if controller[2] < 1_950 { needs_reset = true }
    if needs_reset { expect controller[3] == 2 and controller[5] == 0 }
    needs_reset = controller[3] == 2

    for index in 0..3 {
      expect monitor.holdings(index + 1, 0, 4).size == 4
      gauges = monitor.inputs(index + 1, 0, 13)
      expect gauges[0] <= gauges[1]
      if gauges[0] < gauges[2] and not needs_reset { expect gauges[9] is 2 | 3 }
      if not was_damaged[index] { expect gauges[6] <= 150 and gauges[7] == 0 }
    }
  }

  // The log is long, and still has the session's events at the end.
  monitor.read_blocks([(1_000, 8_999)])
}
