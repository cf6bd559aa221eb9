import ./layout { Branch, RoomRating }
import ./sample_layouts { rating }
import ./units { day, hour, litre, minute }

// Vessels 0 and 1 share a branch, and vessel 2 has another. Each holds 120 litres, with a minimum
// of 20. The supply gives a litre in five seconds, and the trunk and each branch take 12 to chill.
fn with_levels(litres: [Int], cubic_metres: layout.CubicMetres = 5_000) -> Plant {
  var plant = Plant(Layout {
    room: RoomRating { cubic_metres },
    supply_litres_per_minute: 12,
    trunk_chill_litres: 12,
    branches: [
      Branch { chill_litres: 12, vessels: [rating(1, 120, 20, 8_640), rating(2, 120, 20, 8_640)] },
      Branch { chill_litres: 12, vessels: [rating(3, 120, 20, 8_640)] },
    ],
  })

  for index, level in litres {
    while plant.vessels[index].level > level * litre { _ = plant.vessels[index].tick(0) }
  }

  plant
}

// To the nearest litre.
fn Plant.levels(self) -> List<Int> { @vessels.map(vessel => (vessel.level + litre / 2) / litre) }

fn Plant.open_valves(self) -> List<Bool> { @valves().map(valve => valve.is_open()) }

test "a vessel below its minimum is filled to the top, once the pipe is chilled" {
  var plant = with_levels([12, 120, 120])
  expect plant.open_valves() == [true, false, false]
  plant.run_for(2 * minute)
  expect plant.levels() == [12, 120, 120]
  plant.run_for(minute)
  expect plant.levels() == [24, 120, 120]

  plant.run_for(9 * minute)
  expect plant.levels() == [120, 120, 120]
  expect plant.open_valves() == [false, false, false]
  expect plant.delivered / litre == 108
  expect plant.vented == 24 * litre
}

test "vessels below their minimum share the supply, and a fill in progress gives way" {
  var plant = with_levels([19, 5, 120])
  expect plant.open_valves() == [true, true, false]
  plant.run_for(3 * minute)
  expect plant.levels() == [20, 16, 120]
  expect plant.valves() == [:holding(litre / 10_000), :sharing, :shut]
  plant.run_for(20 * minute)
  expect plant.levels() == [120, 120, 120]
}

test "a lockout stops even an urgent fill, which carries on after the reset" {
  var plant = with_levels([5, 120, 120])
  plant.run_for(3 * minute)
  plant.command_room(:spill(1_000 * litre))
  plant.run_for(3 * hour)
  expect plant.levels() == [16, 119, 119]
  expect plant.delivered + plant.vented == 36 * litre

  plant.command_room(:reset)
  plant.run_for(15 * minute)
  expect plant.levels() == [120, 119, 119]
}

test "in a small room, a low vessel's pipe is chilled only as fast as the air clears" {
  var plant = with_levels([5, 120, 120], cubic_metres: 50)
  plant.run_for(30 * minute)
  expect plant.room.oxygen / 100_000 == 1_970
  expect plant.delivered == 0

  plant.run_for(30 * minute)
  expect not plant.room.is_locked_out()
  expect plant.levels() == [120, 120, 120]
  expect plant.vented == 24 * litre
}

test "the part of the limit that a cold branch doesn't need isn't passed to a warm one" {
  var plant = with_levels([1, 120, 120], cubic_metres: 50)
  while plant.delivered == 0 { plant.run_for(1) }
  while not plant.vessels[2].is_below_minimum() { _ = plant.vessels[2].tick(0) }
  limit = plant.room.chilling_limit(has_low_vessel: true)
  plant.run_for(1)
  expect plant.vessels[0].inflow == litre / 10
  expect plant.vented == 24 * litre + limit / 2
}

test "a valve is throttled only for the warmth that the valves before it have left" {
  var plant = with_levels([1, 1, 120], cubic_metres: 1)
  part = plant.room.chilling_limit(has_low_vessel: true) / 2
  _ = plant.pipe.carry(0, 24 * litre - 2 * part)
  plant.run_for(1)
  expect plant.vessels.map(vessel => vessel.inflow) == [0, litre / 10 - part, 0]
  expect plant.vented == 2 * part
}

// Vessel 0 is being filled when vessel 2 runs low, in air that allows no chilling.
fn interrupted_under_the_floor() -> Plant {
  var plant = with_levels([29, 120, 120])
  plant.run_for(3 * minute)
  while not plant.vessels[2].is_below_minimum() { _ = plant.vessels[2].tick(0) }
  plant.command_room(:set_ventilation(0))
  plant.command_room(:spill(450 * litre))
  plant
}

test "under the floor, a low vessel's pipe warms, and one with any warmth isn't held" {
  var plant = interrupted_under_the_floor()
  plant.pipe.tick()
  plant.run_for(45 * minute)
  expect plant.open_valves() == [false, false, true]
  expect plant.delivered + plant.vented == 36 * litre
  expect plant.pipe.chill_cost(1) / litre == 19
}

test "under the floor, a held vessel keeps its level and keeps the trunk cold, until a lockout" {
  var plant = interrupted_under_the_floor()
  level = plant.vessels[0].level
  plant.run_for(45 * minute)
  expect plant.open_valves() == [true, false, true]
  expect plant.vessels[0].level == level and plant.vented == 24 * litre
  expect plant.pipe.chill_cost(0) == 0 and plant.pipe.chill_cost(1) == 12 * litre

  plant.command_room(:spill(450 * litre))
  plant.run_for(1)
  expect plant.vessels[0].inflow == 0 and plant.pipe.chill_cost(0) > 0
}

test "a vessel that joins the group while another is low is held from that very second" {
  var plant = interrupted_under_the_floor()
  _ = plant.vessels[1].tick(0)
  _ = plant.vessels[1].tick(0)
  plant.command_vessel(1, :request_fill)
  plant.run_for(1)
  expect plant.vessels.map(vessel => vessel.inflow) == [litre / 10_000, litre / 10_000, 0]
}

test "nothing is filled through a warm pipe until a vessel is due" {
  var plant = with_levels([31, 31, 31])
  plant.run_for(2 * hour)
  expect plant.vented == 0
  plant.run_for(2 * hour)
  expect plant.levels() == [120, 120, 120]
  expect plant.vented == 36 * litre
}

test "a neighbour joins for a top-up that wouldn't be worth chilling another branch for" {
  var plant = with_levels([29, 100, 100])
  plant.run_for(20 * minute)
  expect plant.levels() == [120, 120, 100]
  expect plant.vented == 24 * litre
}

test "another branch joins if it needs enough, and a nearly full neighbour doesn't" {
  var plant = with_levels([29, 115, 70])
  plant.run_for(20 * minute)
  expect plant.levels() == [120, 115, 120]
}

test "a vessel below its minimum on a warm branch goes ahead of a group on a cold one" {
  var plant = with_levels([29, 50, 120])
  plant.run_for(3 * minute)
  expect plant.levels() == [35, 56, 120]

  while not plant.vessels[2].is_below_minimum() { _ = plant.vessels[2].tick(0) }
  plant.run_for(minute + 1)
  expect not plant.vessels[2].is_below_minimum()
  expect plant.levels() == [35, 56, 20]
}

test "a group slows its chilling for the air to clear, and so doesn't trip the lockout" {
  var plant = with_levels([29, 50, 50], cubic_metres: 150)
  plant.run_for(minute)
  expect plant.room.supply == :open and plant.room.oxygen / 100_000 == 2_000
  expect plant.open_valves() == [true, true, false]

  plant.run_for(2 * hour)
  expect not plant.room.is_locked_out()
  expect plant.levels().all(level => level >= 119)
}

test "a cautious supply fills through a cold branch, and chills a warm one only for a low vessel" {
  var plant = with_levels([29, 120, 115])
  plant.run_for(3 * minute)
  plant.command_room(:set_ventilation(0))
  plant.command_room(:spill(350 * litre))
  plant.command_vessel(2, :request_fill)
  plant.run_for(10 * minute)
  expect plant.levels() == [120, 120, 115]
  expect plant.vented == 24 * litre

  while not plant.vessels[2].is_below_minimum() { _ = plant.vessels[2].tick(0) }
  plant.run_for(15 * minute)
  expect plant.room.supply == :cautious
  expect plant.levels() == [120, 120, 120]
}

test "a group chills one branch at a time" {
  var plant = with_levels([29, 50, 50])
  plant.run_for(minute)
  expect plant.open_valves() == [true, true, false]
  plant.run_for(minute)
  expect plant.open_valves() == [true, true, true]
}

// Each branch has one vessel, which has asked for a top-up.
fn with_requests(trunk_chill_litres: layout.Litres, branch_chills: [layout.Litres]) -> Plant {
  branches = List.filled_by(branch_chills.size, i => Branch {
    chill_litres: branch_chills[i],
    vessels: [rating(i + 1, 120, 20, 8_640)],
  })

  var plant = Plant(Layout { trunk_chill_litres, branches })
  plant.run_for(1)
  for index in 0..branches.size { plant.command_vessel(index, :request_fill) }
  plant
}

test "a group on many short branches doesn't trip the lockout" {
  var plant = with_requests(12, List.filled(100, 1))
  plant.run_for(2 * hour)
  expect not plant.room.is_locked_out()
  expect plant.vessels.all(vessel => vessel.demand is :idle)
}

// It takes 14.8 litres to bring the default room from caution to a lockout, which is more than a
// tenth of any of these pipes.
type TrunkChill = Int where 1 <= it <= 40
type BranchChill = Int where 1 <= it <= 4

test "top-ups finish without a lockout, whatever the shape of the pipe" (
  trunk_chill: TrunkChill,
  branch_chills: [BranchChill; 25],
) {
  var plant = with_requests(trunk_chill, branch_chills.map(chill => layout.Litres(chill)))
  while plant.vessels.any(vessel => vessel.demand is not :idle) {
    plant.run_for(minute)
    expect not plant.room.is_locked_out() and plant.seconds < 4 * hour
  }
}

test "requests made close together share one chill, however often they're repeated" {
  var plant = with_levels([115, 120, 115])
  for minutes in 0..20 {
    if minutes < 16 { plant.command_vessel(0, :request_fill) }
    if minutes == 14 { plant.command_vessel(2, :request_fill) }
    plant.run_for(minute)
  }

  expect plant.levels() == [120, 120, 120]
  expect plant.vented / litre == 36
}

test "a request doesn't wait if its pipe is still cold" {
  var plant = with_levels([29, 115, 120])
  plant.run_for(11 * minute)
  expect plant.open_valves() == [false, false, false]
  plant.command_vessel(1, :request_fill)
  plant.run_for(minute)
  expect plant.levels() == [120, 120, 120]
}

test "a request on a short, warm branch doesn't wait while the trunk is still cold" {
  var plant = with_requests(12, [1, 1])
  plant.command_vessel(1, :withdraw_request)
  while plant.vessels[0].demand is not :idle { plant.run_for(1) }
  plant.command_vessel(1, :request_fill)
  plant.run_for(1)
  expect plant.open_valves() == [false, true]
}

test "withdrawing stops a request, but not a fill that the vessel needs" {
  var plant = with_levels([10, 120, 115])
  plant.run_for(3 * minute)
  plant.command_vessel(2, :request_fill)
  for index in [0, 2] { plant.command_vessel(index, :withdraw_request) }
  plant.run_for(hour)
  expect plant.levels() == [120, 120, 115]
}

test "over two months, grouping saves two thirds of the waste, and no vessel runs low" {
  set_time_limit(120s)
  var plant = Plant(layout.standard())
  for _ in 0..60 * day / minute {
    plant.run_for(minute)
    expect not plant.vessels.any(vessel => vessel.is_below_minimum())
  }

  // Filled alone, each vessel would need a warm pipe chilled whenever it reached its minimum.
  waste_alone = plant.vessels.sum(vessel => {
    rating = vessel.rating
    fills = plant.seconds * rating.boil_off() / (rating.capacity() - rating.minimum())
    fills * plant.pipe.full_chill_cost(vessel.branch)
  })

  expect 3 * plant.vented < waste_alone
  expect plant.delivered / litre == 3_305 and plant.vented / litre == 180
  expect not plant.room.is_locked_out()
  expect plant.suspects() == []
}

test "the slowest boil-off reaches the air, and locks out a closed cupboard" {
  vessel = rating(1, 120, 20, 50)
  var plant = Plant(Layout {
    room: RoomRating { cubic_metres: 1 },
    branches: [Branch { chill_litres: 1, vessels: [vessel] }],
  })

  // That's 34.7 litres of gas a day, which takes two days to bring 20.9% down to 19.5%.
  plant.command_room(:set_ventilation(0))
  plant.run_for(47 * hour)
  expect plant.room.oxygen / 1_000_000 == 195
  plant.run_for(2 * hour)
  expect plant.room.is_locked_out()
}
