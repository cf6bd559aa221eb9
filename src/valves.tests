// How the supply is divided, as a monitor sees it. plant.tests looks closely at single fills.
import ./layout { Branch, Layout, Litres, RoomRating }
import ./monitor { after_an_hour, Monitor }
import ./sample_layouts { branches_of, hall_with, in_room, Installed, rating, small_vessel_branch }
import ./units { day, hour, litre, minute }

type FewLitres = Int where 1 <= it <= 5
type ModestSupply = Int where 10 <= it <= 60
type SmallRoom = Int where 20 <= it <= 150

// ## Sharing the supply among low vessels

type FastBoilOff = Int where 10_000 <= it <= 50_000

data SmallVessel {
  minimum_litres: FewLitres,
  spare_litres: FewLitres,
  boil_off_ml_per_day: FastBoilOff,
  chill_litres: FewLitres,
  has_new_branch: Bool,
}

fn SmallVessel.installed(self) -> Installed {
  Installed {
    rating: rating(1, @minimum_litres + @spare_litres, @minimum_litres, @boil_off_ml_per_day),
    chill_litres: @chill_litres,
    has_new_branch: @has_new_branch,
  }
}

test "after a long lockout, low vessels recover as fast as the supply allows, and are then filled" (
  supply_litres_per_minute: ModestSupply,
  trunk_chill_litres: FewLitres,
  vessels: [SmallVessel; 5],
) {
  room = RoomRating { cubic_metres: 20_000 }
  branches = branches_of(vessels.map(vessel => vessel.installed()))
  var monitor = Monitor(Layout { room, supply_litres_per_minute, trunk_chill_litres, branches })
  monitor.set(255, 2, [5_000])
  while monitor.low_count() < 3 { monitor.run_for(10 * minute) }
  monitor.set(255, 0, [1])

  // A shared branch is chilled once. Boil-off and warming take under 8% of the supply, and each
  // vessel may overshoot its minimum by a second's worth.
  chill = (trunk_chill_litres + branches.sum(branch => branch.chill_litres)) * litre
  missing =
    monitor.state.plant.vessels.sum(vessel => max(vessel.rating.minimum() - vessel.level, 0))
  useful_flow = supply_litres_per_minute * litre / minute * 92 / 100
  var low = [1, 2, 3, 4, 5].filter(unit => monitor.inputs(unit, 8) == [1])
  var unfilled = copy low
  for _ in 0..(chill + missing).ceil_div(useful_flow) + vessels.size {
    monitor.run_for(1)
    low.retain(unit => monitor.inputs(unit, 8) == [1])
    if low.is_empty() { break }
  }

  expect low == []
  for _ in 0..10 * minute {
    unfilled.retain(unit => monitor.inputs(unit, 0)[0] + 1 < monitor.inputs(unit, 1)[0])
    monitor.run_for(1)
  }

  expect unfilled == []
}

// ## Throttling the chilling to the pace of the room's air

fn Monitor.drain_in_a_lockout_and_reset(edit self) {
  @set(255, 2, [100])
  @set_every_heat_leak(5_000)
  @run_for(12 * hour)
  @set_every_heat_leak(100)
  @run_for(hour)
  expect @low_count() == @state.plant.vessels.size
  @set(255, 0, [1])
}

fn Monitor.run_without_lockout(edit self, seconds: Size) {
  for _ in 0..seconds {
    @run_for(1)
    expect @supply() != :locked_out and @oxygen() >= 1_970
  }
}

fn Monitor.run_with_supply_open(edit self, seconds: Size) {
  for _ in 0..seconds {
    @run_for(1)
    expect @supply() == :open
  }
}

test "after one reset, low vessels in a small room recover without another lockout" {
  var monitor = after_an_hour(in_room(100))
  monitor.drain_in_a_lockout_and_reset()
  monitor.run_without_lockout(65 * minute)
  expect monitor.low_count() == 0
  monitor.run_without_lockout(3 * hour - 65 * minute)
  expect monitor.chilling_litres() == 30
}

test "after one reset, low vessels on twelve branches recover without another lockout" {
  branches = List.filled_by(12, i => small_vessel_branch([i + 1], chill_litres: 8))
  var monitor = after_an_hour(Layout { branches })
  monitor.drain_in_a_lockout_and_reset()
  monitor.run_without_lockout(45 * minute)
  expect monitor.low_count() == 0
  expect monitor.chilling_litres() == 108
}

test "a requested fill in a small room takes one chill of its pipe" {
  var monitor = after_an_hour(in_room(70))
  monitor.set(7, 2, [1])
  monitor.run_with_supply_open(hour)
  expect monitor.is_fill_finished(7)
  monitor.run_with_supply_open(day)
  expect monitor.chilling_litres() == 20
}

test "a routine fill from a fast supply leaves the supply open" {
  var monitor = after_an_hour(Layout {
    ..layout.standard(),
    supply_litres_per_minute: 3_000,
    trunk_chill_litres: 50,
  })

  monitor.set(1, 2, [1])
  monitor.run_with_supply_open(30 * minute)
  expect monitor.is_fill_finished(1)
  expect monitor.chilling_litres() == 54
}

test "under the floor, a low vessel waits for air with its valve open, and needs no reset" {
  var monitor = after_an_hour(hall_with([1]))
  monitor.set(255, 1, [0, 1_900])
  monitor.set(1, 1, [5_000])
  monitor.run_for(8 * hour)
  expect monitor.inputs(255, 3, 3) == [1, 1, 1]
  expect monitor.inputs(1, 8, 2) == [1, 2]
  expect monitor.state.plant.delivered == 0 and monitor.state.plant.vented == 0

  monitor.set(255, 1, [100])
  monitor.run_for(5 * minute)
  expect monitor.low_count() == 0
  expect monitor.chilling_litres() == 16
}

test "under the floor, a fill through a pipe with no warmth left goes on at the full rate" {
  var monitor = Monitor(hall_with([1]))
  monitor.run_for(5 * day)
  monitor.set(1, 2, [1])
  while monitor.inputs(1, 9) != [3] { monitor.run_for(1) }
  monitor.set(255, 1, [0, 1_900])
  expect monitor.oxygen() == 1_959

  monitor.run_for(1)
  expect monitor.state.plant.vessels[0].inflow == 10 * litre / minute
  monitor.run_for(2 * minute - 1)
  expect monitor.is_fill_finished(1)
  expect monitor.delivered_litres() == 15 and monitor.chilling_litres() == 16
}

test "a month's fills spend no more on chilling in a small room than in the default one" {
  set_time_limit(120s)
  (cubic_metres, litres) = each((400, 1_652), (70, 1_659))
  var monitor = Monitor(in_room(cubic_metres))
  monitor.run_with_supply_open(30 * day)
  expect monitor.delivered_litres() == litres and monitor.chilling_litres() == 90
}

test "with the fans off, chilling stops at the floor, and boil-off still trips the lockout" {
  var monitor = after_an_hour()
  monitor.set(255, 1, [0])
  for unit in [1, 4, 7] { monitor.set(unit, 2, [1]) }
  monitor.run_for(12 * hour)
  expect monitor.chilling_litres() == 24
  expect monitor.supply() == :locked_out
}

type BriskAirChanges = Int where 6 <= it <= 100

// A room that's small for its pipe or its supply.
data Cramped {
  cubic_metres: SmallRoom,
  air_changes_per_hour: BriskAirChanges,
  supply_litres_per_minute: Litres,
  trunk_chill_litres: FewLitres,
  branch_chills: [FewLitres; 4],
}

// The worst of these rooms clears the gas from the longest of these pipes in under four hours.
fn Cramped.monitor(self) -> Monitor {
  after_an_hour(Layout {
    room: RoomRating { cubic_metres: @cubic_metres, air_changes_per_hour: @air_changes_per_hour },
    supply_litres_per_minute: @supply_litres_per_minute,
    trunk_chill_litres: @trunk_chill_litres,
    branches: List.filled_by(4, i => small_vessel_branch([i + 1], @branch_chills[i])),
  })
}

test "in any cramped room, one reset is enough for low vessels to recover" (cramped: Cramped) {
  var monitor = cramped.monitor()
  monitor.drain_in_a_lockout_and_reset()
  deadline = monitor.clock() + 5 * hour
  while monitor.low_count() > 0 {
    monitor.run_without_lockout(1)
    expect monitor.clock() < deadline
  }
}

test "in any cramped room, requested fills take one chill and leave the supply open" (
  cramped: Cramped,
) {
  var monitor = cramped.monitor()
  for unit in [1, 2, 3, 4] { monitor.set(unit, 2, [1]) }
  monitor.run_with_supply_open(5 * hour)
  for unit in [1, 2, 3, 4] { expect monitor.holdings(unit, 2) == [0] }
  expect monitor.chilling_litres() == cramped.trunk_chill_litres + cramped.branch_chills.sum()
}

// ## Holding the vessels that have regained their minimum

// Returns the clock at the first second when no vessel is low, unless that's after the deadline.
fn Monitor.recovery_time(edit self, deadline: Int) -> Int? {
  while @low_count() > 0 {
    if @clock() >= deadline { return none }
    @run_for(1)
  }

  @clock()
}

fn Monitor.has_a_fill(self) -> Bool {
  @state.plant.vessels.any(vessel => vessel.demand is not :idle)
}

test "after a reset, low vessels on twenty branches recover for one chill of the pipe" {
  branches = List.filled_by(20, i => Branch {
    chill_litres: 12,
    vessels: [rating(i + 1, 200, 60, 5_000 + 300 * (i + 1))],
  })

  var monitor = after_an_hour(Layout { ..in_room(100), branches })
  monitor.set(255, 2, [50])
  monitor.set_every_heat_leak(5_000)
  monitor.run_until(46_800)
  monitor.set_every_heat_leak(100)
  monitor.run_until(54_000)
  monitor.set(255, 0, [1])
  expect monitor.recovery_time(deadline: 172_800) == 76_058

  monitor.run_until(93_088)
  expect monitor.has_a_fill()
  monitor.run_until(93_089)
  expect not monitor.has_a_fill()
  monitor.run_until(172_800)
  expect monitor.delivered_litres() == 3_723 and monitor.chilling_litres() == 252
}

test "in a crowded room that nobody touches, no vessel runs dry" {
  set_time_limit(120s)
  var branches = List.filled_by(20, i => Branch {
    chill_litres: 12,
    vessels: [rating(i + 1, 50, 35, 3_000 + 20 * (i + 1))],
  })

  branches.push(Branch { chill_litres: 40, vessels: [rating(21, 20, 4, 2_000)] })
  var monitor = Monitor(Layout { ..in_room(30), branches })
  for _ in 0..1_728_000 {
    monitor.run_for(1)
    expect monitor.state.plant.vessels.all(vessel => vessel.level > 0)
  }

  expect monitor.low_count() == 0
  expect monitor.delivered_litres() == 1_062 and monitor.chilling_litres() == 1_133
}

// Both vessels run low in a lockout. Vessel 1 soon recovers, while vessel 2's pipe takes hours.
fn reset_with_a_long_branch() -> Monitor {
  branches = [small_vessel_branch([1], chill_litres: 4), small_vessel_branch([2], chill_litres: 40)]
  var monitor = after_an_hour(Layout { ..in_room(30), branches })
  monitor.set(255, 2, [15])
  monitor.set_every_heat_leak(5_000)
  monitor.run_until(25_200)
  monitor.set_every_heat_leak(100)
  monitor.run_until(28_800)
  monitor.set(255, 0, [1])
  monitor
}

test "a held vessel keeps its level and its cold pipe, and reads as filling" {
  var monitor = reset_with_a_long_branch()
  for clock in [36_000, 39_600] {
    monitor.run_until(clock)
    expect monitor.inputs(255, 4, 2) == [1, 2]
    expect monitor.inputs(1, 0) + monitor.inputs(1, 8, 3) == [150, 0, 3, 0]
    expect monitor.inputs(2, 9) == [2]
  }

  expect monitor.recovery_time(deadline: 46_800) == 41_234
  monitor.run_until(46_800)
  expect monitor.chilling_litres() == 56
}

test "a held vessel keeps its level with its lid open, and isn't suspected for that" {
  var monitor = reset_with_a_long_branch()
  monitor.run_until(36_000)
  monitor.set(1, 0, [1])
  for clock in [37_800, 39_600] {
    monitor.run_until(clock)
    expect monitor.inputs(1, 0) + monitor.inputs(1, 4) == [150, 133]
    expect monitor.inputs(1, 7, 4) == [0, 0, 3, 0]
  }

  monitor.run_until(46_800)
  expect monitor.low_count() == 0
  expect monitor.delivered_litres() == 78 and monitor.chilling_litres() == 56
}

test "a held vessel that leaks gets no more than its part of a tenth of the supply" {
  var monitor = after_an_hour(Layout {
    supply_litres_per_minute: 1,
    branches: [
      Branch { chill_litres: 4, vessels: [rating(1, 50, 15, 3_000), rating(3, 300, 60, 10_000)] },
      Branch { chill_litres: 40, vessels: [rating(2, 300, 200, 10_000)] },
    ],
  })

  monitor.set(255, 2, [50])
  for unit in [1, 2] { monitor.set(unit, 1, [5_000]) }
  monitor.run_until(25_200)
  for unit in [1, 2] { monitor.set(unit, 1, [100]) }
  monitor.set(3, 2, [1])
  monitor.run_until(28_800)
  monitor.set(255, 0, [1])
  monitor.run_until(31_200)
  expect monitor.inputs(255, 5) == [3]
  expect [1, 2, 3].flat_map(unit => monitor.inputs(unit, 0)) == [150, 1_738, 2_965]

  monitor.set(3, 1, [5_000])
  monitor.run_until(33_600)
  expect [1, 2, 3].flat_map(unit => monitor.inputs(unit, 0)) == [150, 1_925, 2_846]
  expect monitor.recovery_time(deadline: 36_000) == 34_075
}

type SlowBoilOff = Int where 2_000 <= it <= 8_000

// One of many unlike vessels that compete for a small room's air.
data Crowded { boil_off_ml_per_day: SlowBoilOff, chill_litres: FewLitres, has_new_branch: Bool }

// Each regains its minimum at a different time, and then has to wait for the rest.
test "in any crowded room, low vessels recover for one chill of the pipe, and are then filled" (
  cubic_metres: SmallRoom,
  supply_litres_per_minute: ModestSupply,
  trunk_chill_litres: FewLitres,
  vessels: [Crowded; 12],
) {
  set_time_limit(120s)
  branches = branches_of(vessels.map(vessel => Installed {
    rating: rating(1, 20, 15, vessel.boil_off_ml_per_day),
    chill_litres: vessel.chill_litres,
    has_new_branch: vessel.has_new_branch,
  }))

  room = RoomRating { cubic_metres, air_changes_per_hour: 12 }
  var monitor = Monitor(Layout { room, supply_litres_per_minute, trunk_chill_litres, branches })
  monitor.set(255, 2, [100])
  monitor.set_every_heat_leak(5_000)
  monitor.run_for(90 * minute)
  monitor.set_every_heat_leak(100)
  monitor.run_for(30 * minute)
  expect monitor.low_count() == 12
  monitor.set(255, 0, [1])

  one_chill = (trunk_chill_litres + branches.sum(branch => branch.chill_litres)) * litre
  deadline = monitor.clock() + 5 * hour
  while monitor.has_a_fill() {
    monitor.run_for(1)
    expect monitor.state.plant.vented <= one_chill and monitor.clock() < deadline
  }

  expect monitor.low_count() == 0
}
