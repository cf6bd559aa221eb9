// These tests are of the plant alone. Those of the alarms' registers are in alarms.tests.
import ./layout { Branch, Layout, Litres, RoomRating }
import ./sample_layouts { branches_of, hall_with, in_room, Installed, rating, small_vessel_branch }
import ./units { day, hour, minute }

fn standard_plant() -> Plant { Plant(layout.standard()) }

fn inputs(plant: Plant, unit: u8, first: u16, count: modbus.ReadCount = 1) -> List<u16> {
  read(plant, Alarms(), unit, Read { bank: :input, first, count })
}

fn holdings(plant: Plant, unit: u8, first: u16, count: modbus.ReadCount = 1) -> List<u16> {
  read(plant, Alarms(), unit, Read { bank: :holding, first, count })
}

fn set(edit plant: Plant, unit: u8, first: u16, values: List<u16>) {
  var alarms = Alarms()
  write(edit plant, edit alarms, unit, Write { first, values })
}

test "a write reaches just the vessel that it addresses" {
  var plant = standard_plant()
  set(edit plant, 2, 0, [1, 300])
  expect holdings(plant, 2, 0, 2) == [1, 300]
  expect holdings(plant, each(1, 3), 0, 2) == [0, 100]
}

test "a write to the wrong place, or of a value out of range, is refused" {
  var plant = standard_plant()
  expect set(edit plant, 10, 0, [1]) fails :no_such_unit
  expect set(edit plant, 1, each(3, 0xFFFF), [0, 0]) fails :illegal_address
  expect set(edit plant, 1, 0, [2]) fails :illegal_value
  expect set(edit plant, 1, 1, [each(99, 5_001)]) fails :illegal_value
  expect set(edit plant, 255, 1, [101]) fails :illegal_value
  expect set(edit plant, 255, 2, [5_001]) fails :illegal_value
}

test "a lid that's left open shortens the reserve" {
  var plant = standard_plant()
  expect inputs(plant, 7, 4, 2) == [4_000, 2_800]
  set(edit plant, 7, 0, [1])
  plant.run_for(1)
  expect inputs(plant, 7, 4, 2) == [444, 311]
}

test "a reserve that's too long for its register reads 65535" {
  branch = Branch { chill_litres: 4, vessels: [rating(1, 300, 100, 1_000)] }
  plant = after_an_hour(Layout { branches: [branch] })
  expect inputs(plant, 1, 0, 6) == [2_999, 3_000, 1_000, 1, 65_535, 47_990]
}

test "the controller lists the failing vessels, and not one whose lid is open" {
  var plant = standard_plant()
  set(edit plant, 1, 0, [1, 100])
  set(edit plant, 4, 0, [0, 300])
  set(edit plant, 9, 0, [0, 160])
  plant.run_for(3 * hour)
  expect inputs(plant, 255, 0, 2) == [9, 2]
  expect inputs(plant, 255, 200, 3) == [4, 9, 0]
  expect inputs(plant, 1, 6, 2) == [0, 0]
  expect inputs(plant, 2, 6, 2) == [100, 0]
  expect inputs(plant, 4, 6, 2) == [300, 1]
}

test "with the fans off, boil-off alone locks the supply out, and only a reset undoes that" {
  var plant = standard_plant()
  expect inputs(plant, 255, 2, 2) == [2_090, 0]
  set(edit plant, 255, 1, [0])
  plant.run_for(12 * hour)
  expect inputs(plant, 255, 3) == [1]
  plant.run_for(6 * hour)
  expect inputs(plant, 255, 3) == [2]
  expect set(edit plant, 255, 0, [1]) fails :illegal_function

  set(edit plant, 255, 1, [100])
  plant.run_for(hour)
  set(edit plant, 255, 0, holdings(plant, 255, 0, 3))
  expect inputs(plant, 255, 3) == [2]
  set(edit plant, 255, 0, [1])
  expect inputs(plant, 255, 3) == [0]
}

test "a requested fill waits for company, chills the pipe, and fills the vessel" {
  var plant = standard_plant()
  plant.run_for(24 * hour)
  expect inputs(plant, 3, 9, 2) == [0, 100]
  set(edit plant, 3, 2, [1])
  plant.run_for(15 * minute)
  expect inputs(plant, 3, 9, 2) == [1, 100]
  plant.run_for(48)
  expect inputs(plant, 3, 9, 2) == [2, 50]
  plant.run_for(minute)
  expect inputs(plant, 3, 9, 2) == [3, 0]
  expect inputs(plant, 255, 4, 2) == [0, 1]
  expect holdings(plant, 3, 2) == [1]

  plant.run_for(192)
  expect inputs(plant, 3, 0) == [2_999]
  expect holdings(plant, 3, 2) == [0]
  expect inputs(plant, 255, 6, 6) == [1, 22_064, 0, 12, 0, 16]  // 87,600 seconds have passed.
}

test "a vessel that runs low during a lockout is reported as low and waiting" {
  var plant = standard_plant()
  set(edit plant, 255, 2, [100])
  set(edit plant, 7, 1, [5_000])
  plant.run_for(6 * hour)
  expect inputs(plant, 7, 8, 2) == [1, 1]
  expect inputs(plant, 255, 3, 3) == [2, 1, 0]
}

// The supply gives 60 litres an hour, and at its worst the vessel loses 100.
fn slowly_supplied(capacity_litres: Litres) -> Plant {
  vessel = rating(1, capacity_litres, capacity_litres - 100, 48_000)
  Plant(Layout {
    room: RoomRating { cubic_metres: 5_000 },
    supply_litres_per_minute: 1,
    branches: [Branch { chill_litres: 4, vessels: [vessel] }],
  })
}

test "a vessel that leaks faster than it can be filled is singled out, even if it's soon dry" {
  var plant = slowly_supplied(each(1_000, 150))
  set(edit plant, 1, 1, [5_000])
  plant.run_for(3 * hour)
  expect inputs(plant, 1, 7, 3) == [1, 1, 3]
  expect inputs(plant, 255, 200) == [1]
}

test "insulation that fails during a fill shortens the reserve" {
  var plant = slowly_supplied(1_000)
  while inputs(plant, 1, 9) != [3] { plant.run_for(1) }
  set(edit plant, 1, 1, [5_000])
  plant.run_for(20 * hour)
  expect inputs(plant, 1, 0) == [1_094]
  expect inputs(plant, 1, 4) == [10]
}

// ## Chilling at the pace of the room's air

fn oxygen_reading(plant: Plant) -> Int { inputs(plant, 255, 2)[0] }

fn is_supply_open(plant: Plant) -> Bool { inputs(plant, 255, 3) == [0] }

fn low_vessels(plant: Plant) -> Int { inputs(plant, 255, 4)[0] }

fn meter(plant: Plant, first: u16) -> Int {
  words = inputs(plant, 255, first, 2)
  Int(words[0]) * 65_536 + words[1]
}

fn delivered_litres(plant: Plant) -> Int { meter(plant, 8) }

fn chilling_litres(plant: Plant) -> Int { meter(plant, 10) }

fn after_an_hour(chosen: Layout) -> Plant {
  var plant = Plant(chosen)
  plant.run_for(hour)
  plant
}

fn set_every_heat_leak(edit plant: Plant, percent: u16) {
  for unit in 1..=plant.vessels.size { set(edit plant, u8(unit), 1, [percent]) }
}

fn drain_in_a_lockout_and_reset(edit plant: Plant) {
  set(edit plant, 255, 2, [100])
  set_every_heat_leak(edit plant, 5_000)
  plant.run_for(12 * hour)
  set_every_heat_leak(edit plant, 100)
  plant.run_for(hour)
  expect low_vessels(plant) == plant.vessels.size
  set(edit plant, 255, 0, [1])
}

fn run_without_lockout(edit plant: Plant, seconds: Size) {
  for _ in 0..seconds {
    plant.run_for(1)
    expect inputs(plant, 255, 3) != [2] and oxygen_reading(plant) >= 1_970
  }
}

fn run_with_supply_open(edit plant: Plant, seconds: Size) {
  for _ in 0..seconds {
    plant.run_for(1)
    expect is_supply_open(plant)
  }
}

// The level is within a tenth of a litre of the top, and no fill is waiting or under way.
fn is_fill_finished(plant: Plant, unit: u8) -> Bool {
  gauges = inputs(plant, unit, 0, 2)
  gauges[0] + 1 >= gauges[1] and holdings(plant, unit, 2) == [0]
}

test "after one reset, low vessels in a small room recover without another lockout" {
  var plant = after_an_hour(in_room(100))
  drain_in_a_lockout_and_reset(edit plant)
  run_without_lockout(edit plant, 65 * minute)
  expect low_vessels(plant) == 0
  run_without_lockout(edit plant, 3 * hour - 65 * minute)
  expect chilling_litres(plant) == 30
}

test "after one reset, low vessels on twelve branches recover without another lockout" {
  branches = List.filled_by(12, i => small_vessel_branch([i + 1], chill_litres: 8))
  var plant = after_an_hour(Layout { branches })
  drain_in_a_lockout_and_reset(edit plant)
  run_without_lockout(edit plant, 45 * minute)
  expect low_vessels(plant) == 0
  expect chilling_litres(plant) == 108
}

test "a requested fill in a small room takes one chill of its pipe" {
  var plant = after_an_hour(in_room(70))
  set(edit plant, 7, 2, [1])
  run_with_supply_open(edit plant, hour)
  expect is_fill_finished(plant, 7)
  run_with_supply_open(edit plant, day)
  expect chilling_litres(plant) == 20
}

test "a routine fill from a fast supply leaves the supply open" {
  var plant = after_an_hour(Layout {
    ..layout.standard(),
    supply_litres_per_minute: 3_000,
    trunk_chill_litres: 50,
  })

  set(edit plant, 1, 2, [1])
  run_with_supply_open(edit plant, 30 * minute)
  expect is_fill_finished(plant, 1)
  expect chilling_litres(plant) == 54
}

test "under the floor, a low vessel waits for air with its valve open, and needs no reset" {
  var plant = after_an_hour(hall_with([1]))
  set(edit plant, 255, 1, [0, 1_900])
  set(edit plant, 1, 1, [5_000])
  plant.run_for(8 * hour)
  expect inputs(plant, 255, 3, 3) == [1, 1, 1]
  expect inputs(plant, 1, 8, 2) == [1, 2]
  expect plant.delivered == 0 and plant.vented == 0

  set(edit plant, 255, 1, [100])
  plant.run_for(5 * minute)
  expect low_vessels(plant) == 0
  expect chilling_litres(plant) == 16
}

test "under the floor, a fill through a pipe with no warmth left goes on at the full rate" {
  var plant = Plant(hall_with([1]))
  plant.run_for(5 * day)
  set(edit plant, 1, 2, [1])
  while inputs(plant, 1, 9) != [3] { plant.run_for(1) }
  set(edit plant, 255, 1, [0, 1_900])
  expect oxygen_reading(plant) == 1_959

  plant.run_for(1)
  expect plant.vessels[0].inflow == 10 * litre / minute
  plant.run_for(2 * minute - 1)
  expect is_fill_finished(plant, 1)
  expect delivered_litres(plant) == 15 and chilling_litres(plant) == 16
}

test "a month's fills spend no more on chilling in a small room than in the default one" {
  set_time_limit(120s)
  (cubic_metres, litres) = each((400, 1_652), (70, 1_659))
  var plant = Plant(in_room(cubic_metres))
  run_with_supply_open(edit plant, 30 * day)
  expect delivered_litres(plant) == litres and chilling_litres(plant) == 90
}

test "with the fans off, chilling stops at the floor, and boil-off still trips the lockout" {
  var plant = after_an_hour(layout.standard())
  set(edit plant, 255, 1, [0])
  for unit in [u8(1), 4, 7] { set(edit plant, unit, 2, [1]) }
  plant.run_for(12 * hour)
  expect chilling_litres(plant) == 24
  expect inputs(plant, 255, 3) == [2]
}

// ## Holding the vessels that have regained their minimum

fn run_until(edit plant: Plant, clock: Int) { plant.run_for(clock - plant.seconds) }

// Returns the clock at the first second when no vessel is low, unless that's after the deadline.
fn recovery_time(edit plant: Plant, deadline: Int) -> Int? {
  while low_vessels(plant) > 0 {
    if plant.seconds >= deadline { return none }
    plant.run_for(1)
  }

  plant.seconds
}

fn has_a_fill(plant: Plant) -> Bool { plant.vessels.any(vessel => vessel.demand is not :idle) }

test "after a reset, low vessels on twenty branches recover for one chill of the pipe" {
  branches = List.filled_by(20, i => Branch {
    chill_litres: 12,
    vessels: [rating(i + 1, 200, 60, 5_000 + 300 * (i + 1))],
  })

  var plant = after_an_hour(Layout { ..in_room(100), branches })
  set(edit plant, 255, 2, [50])
  set_every_heat_leak(edit plant, 5_000)
  run_until(edit plant, 46_800)
  set_every_heat_leak(edit plant, 100)
  run_until(edit plant, 54_000)
  set(edit plant, 255, 0, [1])
  expect recovery_time(edit plant, deadline: 172_800) == 76_058

  run_until(edit plant, 93_088)
  expect has_a_fill(plant)
  run_until(edit plant, 93_089)
  expect not has_a_fill(plant)
  run_until(edit plant, 172_800)
  expect delivered_litres(plant) == 3_723 and chilling_litres(plant) == 252
}

test "in a crowded room that nobody touches, no vessel runs dry" {
  set_time_limit(120s)
  var branches = List.filled_by(20, i => Branch {
    chill_litres: 12,
    vessels: [rating(i + 1, 50, 35, 3_000 + 20 * (i + 1))],
  })

  branches.push(Branch { chill_litres: 40, vessels: [rating(21, 20, 4, 2_000)] })
  var plant = Plant(Layout { ..in_room(30), branches })
  for _ in 0..1_728_000 {
    plant.run_for(1)
    expect plant.vessels.all(vessel => vessel.level > 0)
  }

  expect low_vessels(plant) == 0
  expect delivered_litres(plant) == 1_062 and chilling_litres(plant) == 1_133
}

// Both vessels run low in a lockout. Vessel 1 soon recovers, while vessel 2's pipe takes hours.
fn reset_with_a_long_branch() -> Plant {
  branches = [small_vessel_branch([1], chill_litres: 4), small_vessel_branch([2], chill_litres: 40)]
  var plant = after_an_hour(Layout { ..in_room(30), branches })
  set(edit plant, 255, 2, [15])
  set_every_heat_leak(edit plant, 5_000)
  run_until(edit plant, 25_200)
  set_every_heat_leak(edit plant, 100)
  run_until(edit plant, 28_800)
  set(edit plant, 255, 0, [1])
  plant
}

test "a held vessel keeps its level and its cold pipe, and reads as filling" {
  var plant = reset_with_a_long_branch()
  for clock in [36_000, 39_600] {
    run_until(edit plant, clock)
    expect inputs(plant, 255, 4, 2) == [1, 2]
    expect inputs(plant, 1, 0) + inputs(plant, 1, 8, 3) == [150, 0, 3, 0]
    expect inputs(plant, 2, 9) == [2]
  }

  expect recovery_time(edit plant, deadline: 46_800) == 41_234
  run_until(edit plant, 46_800)
  expect chilling_litres(plant) == 56
}

test "a held vessel keeps its level with its lid open, and isn't suspected for that" {
  var plant = reset_with_a_long_branch()
  run_until(edit plant, 36_000)
  set(edit plant, 1, 0, [1])
  for clock in [37_800, 39_600] {
    run_until(edit plant, clock)
    expect inputs(plant, 1, 0) + inputs(plant, 1, 4) == [150, 133]
    expect inputs(plant, 1, 7, 4) == [0, 0, 3, 0]
  }

  run_until(edit plant, 46_800)
  expect low_vessels(plant) == 0
  expect delivered_litres(plant) == 78 and chilling_litres(plant) == 56
}

test "a held vessel that leaks gets no more than its part of a tenth of the supply" {
  var plant = after_an_hour(Layout {
    supply_litres_per_minute: 1,
    branches: [
      Branch { chill_litres: 4, vessels: [rating(1, 50, 15, 3_000), rating(3, 300, 60, 10_000)] },
      Branch { chill_litres: 40, vessels: [rating(2, 300, 200, 10_000)] },
    ],
  })

  set(edit plant, 255, 2, [50])
  for unit in [u8(1), 2] { set(edit plant, unit, 1, [5_000]) }
  run_until(edit plant, 25_200)
  for unit in [u8(1), 2] { set(edit plant, unit, 1, [100]) }
  set(edit plant, 3, 2, [1])
  run_until(edit plant, 28_800)
  set(edit plant, 255, 0, [1])
  run_until(edit plant, 31_200)
  expect inputs(plant, 255, 5) == [3]
  expect [u8(1), 2, 3].flat_map(unit => inputs(plant, unit, 0)) == [150, 1_738, 2_965]

  set(edit plant, 3, 1, [5_000])
  run_until(edit plant, 33_600)
  expect [u8(1), 2, 3].flat_map(unit => inputs(plant, unit, 0)) == [150, 1_925, 2_846]
  expect recovery_time(edit plant, deadline: 36_000) == 34_075
}

// ## Caution that ends in steady air

test "one failed vessel doesn't keep a requested fill waiting, or let sound vessels run low" {
  set_time_limit(120s)
  var plant = after_an_hour(in_room(100))
  set(edit plant, 3, 1, [5_000])
  while plant.seconds < 1_728_000 {
    if plant.seconds == 86_400 { set(edit plant, 4, 2, [1]) }
    plant.run_for(1)
    if plant.seconds == 93_480 { expect not is_fill_finished(plant, 4) }
    if plant.seconds == 93_481 { expect is_fill_finished(plant, 4) }
    expect plant.vessels.all(vessel => vessel.rating.address == 3 or not vessel.is_below_minimum())
  }
}

test "a cautious supply opens after an hour at 20.0%, which a spill starts again" {
  var plant = after_an_hour(in_room(20_000))
  set(edit plant, 255, 1, [0, 1_400])
  run_until(edit plant, 7_200)
  set(edit plant, 255, 1, [1])
  run_until(edit plant, 11_851)
  expect oxygen_reading(plant) == 1_999
  run_until(edit plant, 11_852)
  expect oxygen_reading(plant) == 2_000

  run_until(edit plant, 14_400)
  is_spilled = each(false, true)
  if is_spilled {
    set(edit plant, 255, 2, [100])
    expect oxygen_reading(plant) == 1_996
  }

  run_until(edit plant, if is_spilled { 20_223 } else { 15_450 })
  expect inputs(plant, 255, 3) == [1]
  plant.run_for(1)
  expect is_supply_open(plant)
}

test "neither a needless reset nor a spill that leaves 20.0% starts that hour again" {
  var plant = after_an_hour(in_room(20_000))
  set(edit plant, 255, 1, [0, 1_400])
  run_until(edit plant, 7_200)
  set(edit plant, 255, 1, [1])
  run_until(edit plant, 14_400)
  set(edit plant, 255, 0, [1])
  set(edit plant, 255, 2, [10])
  expect oxygen_reading(plant) == 2_002

  run_until(edit plant, 15_450)
  expect inputs(plant, 255, 3) == [1]
  run_until(edit plant, 15_451)
  expect is_supply_open(plant)
}

test "that hour starts at the reset, however long the air was good during the lockout" {
  var plant = after_an_hour(in_room(20_000))
  set(edit plant, 255, 1, [0, 2_500])
  run_until(edit plant, 7_200)
  set(edit plant, 255, 1, [100])
  run_until(edit plant, 7_800)
  set(edit plant, 255, 1, [0])
  expect inputs(plant, 255, 2, 2) == [2_028, 2]

  run_until(edit plant, 14_400)
  set(edit plant, 255, 0, [1])
  run_until(edit plant, 17_999)
  expect inputs(plant, 255, 2, 2) == [2_028, 1]
  run_until(edit plant, 18_000)
  expect inputs(plant, 255, 2, 2) == [2_028, 0]
}

// ## Any session on any plant

type Position = Int where 0 <= it < 3
type Minutes = Int where 0 <= it <= 300

type Step =
  | pass(Minutes)
  | vessel_write(Position, register: Position, value: u16)
  | room_write(register: Position, value: u16)

test "every register stays readable, and the rules hold, whatever clients write" (
  room: RoomRating,
  supply_litres_per_minute: Litres,
  trunk_chill_litres: Litres,
  installed: [Installed; 3],
  steps: List<Step>,
) {
  branches = branches_of(installed)
  var plant = Plant(Layout { room, supply_litres_per_minute, trunk_chill_litres, branches })
  var was_damaged = [false; 3], needs_reset = false
  for step in steps {
    meters = inputs(plant, 255, 8, 4)
    match step {
      :pass(minutes) => plant.run_for(minutes * minute)
      :vessel_write(index, register, value) => {
        set(edit plant, u8(index + 1), u16(register), [value]) catch :illegal_value { continue }
        if register == 1 and value > 150 { was_damaged[index] = true }
      }
      :room_write(register, value) => {
        set(edit plant, 255, u16(register), [value]) catch _ { continue }
        if register == 0 and value == 1 { needs_reset = false }
      }
    }

    if needs_reset { expect inputs(plant, 255, 8, 4) == meters }
    controller = inputs(plant, 255, 0, 12)
    if controller[2] < 1_950 { needs_reset = true }
    if needs_reset { expect controller[3] == 2 and controller[5] == 0 }
    needs_reset = controller[3] == 2

    for index in 0..3 {
      gauges = inputs(plant, u8(index + 1), 0, 11)
      expect gauges[0] <= gauges[1]
      if gauges[0] < gauges[2] and not needs_reset { expect gauges[9] is 2 | 3 }
      if not was_damaged[index] { expect gauges[6] <= 150 and gauges[7] == 0 }
    }
  }
}

// ## Several vessels low at once, which those sessions seldom reach

type FewLitres = Int where 1 <= it <= 5
type FastBoilOff = Int where 10_000 <= it <= 50_000
type ModestSupply = Int where 10 <= it <= 60

data SmallVessel {
  minimum_litres: FewLitres,
  spare_litres: FewLitres,
  boil_off_ml_per_day: FastBoilOff,
  chill_litres: FewLitres,
  has_new_branch: Bool,
}

fn SmallVessel.installed(self) -> Installed {
  Installed {
    rating: rating(1, @minimum_litres + @spare_litres, @minimum_litres, @boil_off_ml_per_day),
    chill_litres: @chill_litres,
    has_new_branch: @has_new_branch,
  }
}

test "after a long lockout, low vessels recover as fast as the supply allows, and are then filled" (
  supply_litres_per_minute: ModestSupply,
  trunk_chill_litres: FewLitres,
  vessels: [SmallVessel; 5],
) {
  room = RoomRating { cubic_metres: 20_000 }
  branches = branches_of(vessels.map(vessel => vessel.installed()))
  var plant = Plant(Layout { room, supply_litres_per_minute, trunk_chill_litres, branches })
  set(edit plant, 255, 2, [5_000])
  while inputs(plant, 255, 4)[0] < 3 { plant.run_for(10 * minute) }
  set(edit plant, 255, 0, [1])

  // A shared branch is chilled once. Boil-off and warming take under 8% of the supply, and each
  // vessel may overshoot its minimum by a second's worth.
  chill = (trunk_chill_litres + branches.sum(branch => branch.chill_litres)) * litre
  missing = plant.vessels.sum(vessel => max(vessel.rating.minimum() - vessel.level, 0))
  useful_flow = supply_litres_per_minute * litre / minute * 92 / 100
  var low = [u8(1), 2, 3, 4, 5].filter(unit => inputs(plant, unit, 8) == [1])
  var unfilled = copy low
  for _ in 0..(chill + missing).ceil_div(useful_flow) + vessels.size {
    plant.run_for(1)
    low.retain(unit => inputs(plant, unit, 8) == [1])
    if low.is_empty() { break }
  }

  expect low == []
  for _ in 0..10 * minute {
    unfilled.retain(unit => inputs(plant, unit, 0)[0] + 1 < inputs(plant, unit, 1)[0])
    plant.run_for(1)
  }

  expect unfilled == []
}

// ## Rooms that are small for their pipe or their supply

type SmallRoom = Int where 20 <= it <= 150
type BriskAirChanges = Int where 6 <= it <= 100

data Cramped {
  cubic_metres: SmallRoom,
  air_changes_per_hour: BriskAirChanges,
  supply_litres_per_minute: Litres,
  trunk_chill_litres: FewLitres,
  branch_chills: [FewLitres; 4],
}

// The worst of these rooms clears the gas from the longest of these pipes in under four hours.
fn Cramped.plant(self) -> Plant {
  after_an_hour(Layout {
    room: RoomRating { cubic_metres: @cubic_metres, air_changes_per_hour: @air_changes_per_hour },
    supply_litres_per_minute: @supply_litres_per_minute,
    trunk_chill_litres: @trunk_chill_litres,
    branches: List.filled_by(4, i => small_vessel_branch([i + 1], @branch_chills[i])),
  })
}

test "in any cramped room, one reset is enough for low vessels to recover" (cramped: Cramped) {
  var plant = cramped.plant()
  drain_in_a_lockout_and_reset(edit plant)
  deadline = plant.seconds + 5 * hour
  while low_vessels(plant) > 0 {
    run_without_lockout(edit plant, 1)
    expect plant.seconds < deadline
  }
}

test "in any cramped room, requested fills take one chill and leave the supply open" (
  cramped: Cramped,
) {
  var plant = cramped.plant()
  for unit in [u8(1), 2, 3, 4] { set(edit plant, unit, 2, [1]) }
  run_with_supply_open(edit plant, 5 * hour)
  for unit in [u8(1), 2, 3, 4] { expect holdings(plant, unit, 2) == [0] }
  expect chilling_litres(plant) == cramped.trunk_chill_litres + cramped.branch_chills.sum()
}

// ## Many unlike vessels that compete for a small room's air

type SlowBoilOff = Int where 2_000 <= it <= 8_000

data Crowded { boil_off_ml_per_day: SlowBoilOff, chill_litres: FewLitres, has_new_branch: Bool }

// Each regains its minimum at a different time, and then has to wait for the rest.
test "in any crowded room, low vessels recover for one chill of the pipe, and are then filled" (
  cubic_metres: SmallRoom,
  supply_litres_per_minute: ModestSupply,
  trunk_chill_litres: FewLitres,
  vessels: [Crowded; 12],
) {
  set_time_limit(120s)
  branches = branches_of(vessels.map(vessel => Installed {
    rating: rating(1, 20, 15, vessel.boil_off_ml_per_day),
    chill_litres: vessel.chill_litres,
    has_new_branch: vessel.has_new_branch,
  }))

  room = RoomRating { cubic_metres, air_changes_per_hour: 12 }
  var plant = Plant(Layout { room, supply_litres_per_minute, trunk_chill_litres, branches })
  set(edit plant, 255, 2, [100])
  set_every_heat_leak(edit plant, 5_000)
  plant.run_for(90 * minute)
  set_every_heat_leak(edit plant, 100)
  plant.run_for(30 * minute)
  expect low_vessels(plant) == 12
  set(edit plant, 255, 0, [1])

  one_chill = (trunk_chill_litres + branches.sum(branch => branch.chill_litres)) * litre
  deadline = plant.seconds + 5 * hour
  while has_a_fill(plant) {
    plant.run_for(1)
    expect plant.vented <= one_chill and plant.seconds < deadline
  }

  expect low_vessels(plant) == 0
}
