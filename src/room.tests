import ./monitor { after_an_hour }
import ./sample_layouts { in_room }
import ./units { litre, minute }

// Each litre that's spilled here makes a thousandth of the room's volume in gas.
fn sample() -> Room {
  Room(RoomRating { cubic_metres: 694, air_changes_per_hour: 6 })
}

fn Room.air_out(edit self, seconds: Int) {
  for _ in 0..seconds { @tick(0) }
}

test "a spill dilutes the oxygen, and ventilation brings it back" {
  var room = sample()
  room.apply(:spill(100 * litre))
  expect room.oxygen == 190_000_000

  // One change of air leaves 1/e of the shortfall.
  room.air_out(10 * minute)
  expect room.oxygen / 100_000 == 2_020
  room.air_out(5 * hour)
  expect room.oxygen == fresh_oxygen
}

test "a lockout outlasts the low oxygen, and can't be reset before that's over" {
  var room = sample()
  room.apply(:set_ventilation(0))
  room.apply(:spill(100 * litre))
  room.air_out(hour)
  expect room.apply(:reset) fails OxygenStillLow {}

  room.apply(:set_ventilation(100))
  room.air_out(hour)
  expect room.supply == :locked_out
  room.apply(:reset)
  expect room.supply == :open
}

test "a reset in air that has barely recovered leaves the supply cautious" {
  var room = sample()
  room.apply(:spill(100 * litre))
  room.air_out(4 * minute)
  room.apply(:reset)
  expect room.supply == :cautious
  room.air_out(hour)
  expect room.supply == :open
}

test "the floor is 20.0% only while the supply is open and no vessel is low" {
  var room = sample()
  expect room.chilling_limit(has_low_vessel: false) == 45 * litre
  expect room.chilling_limit(has_low_vessel: true) == 12_000 * litre / 197

  room.set_oxygen(197_197_000)
  expect room.chilling_limit(each(true, false)) == litre
  room.set_oxygen(each(197_000_000, 196_999_999))
  expect room.chilling_limit(each(true, false)) == 0
}

test "the thresholds are exact" {
  expect next_supply(:open, 200_000_000) == :open
  expect next_supply(:open, each(199_999_999, 195_000_000)) == :cautious
  expect next_supply(each(:open, :cautious), 194_999_999) == :locked_out
  expect next_supply(:cautious, 203_999_999) == :cautious
  expect next_supply(:cautious, 204_000_000) == :open
}

// ## Caution in a whole plant, as a monitor sees it

test "one failed vessel doesn't keep a requested fill waiting, or let sound vessels run low" {
  set_time_limit(120s)
  var monitor = after_an_hour(in_room(100))
  monitor.set(3, 1, [5_000])
  while monitor.clock() < 1_728_000 {
    if monitor.clock() == 86_400 { monitor.set(4, 2, [1]) }
    monitor.run_for(1)
    if monitor.clock() == 93_480 { expect not monitor.is_fill_finished(4) }
    if monitor.clock() == 93_481 { expect monitor.is_fill_finished(4) }
    expect monitor.state.plant.vessels.all(
      vessel => vessel.rating.address == 3 or not vessel.is_below_minimum()
    )
  }
}

test "a cautious supply opens after an hour at 20.0%, which a spill starts again" {
  var monitor = after_an_hour(in_room(20_000))
  monitor.set(255, 1, [0, 1_400])
  monitor.run_until(7_200)
  monitor.set(255, 1, [1])
  monitor.run_until(11_851)
  expect monitor.oxygen() == 1_999
  monitor.run_until(11_852)
  expect monitor.oxygen() == 2_000

  monitor.run_until(14_400)
  is_spilled = each(false, true)
  if is_spilled {
    monitor.set(255, 2, [100])
    expect monitor.oxygen() == 1_996
  }

  monitor.run_until(if is_spilled { 20_223 } else { 15_450 })
  expect monitor.supply() == :cautious
  monitor.run_for(1)
  expect monitor.supply() == :open
}

test "neither a needless reset nor a spill that leaves 20.0% starts that hour again" {
  var monitor = after_an_hour(in_room(20_000))
  monitor.set(255, 1, [0, 1_400])
  monitor.run_until(7_200)
  monitor.set(255, 1, [1])
  monitor.run_until(14_400)
  monitor.set(255, 0, [1])
  monitor.set(255, 2, [10])
  expect monitor.oxygen() == 2_002

  monitor.run_until(15_450)
  expect monitor.supply() == :cautious
  monitor.run_until(15_451)
  expect monitor.supply() == :open
}

test "that hour starts at the reset, however long the air was good during the lockout" {
  var monitor = after_an_hour(in_room(20_000))
  monitor.set(255, 1, [0, 2_500])
  monitor.run_until(7_200)
  monitor.set(255, 1, [100])
  monitor.run_until(7_800)
  monitor.set(255, 1, [0])
  expect monitor.inputs(255, 2, 2) == [2_028, 2]

  monitor.run_until(14_400)
  monitor.set(255, 0, [1])
  monitor.run_until(17_999)
  expect monitor.inputs(255, 2, 2) == [2_028, 1]
  monitor.run_until(18_000)
  expect monitor.inputs(255, 2, 2) == [2_028, 0]
}

// ## Any spells of air, against a slow model

// The supply's state, worked out from the rules and the oxygen alone.
data SupplyModel {
  supply: Supply = :open,
  endings: List<Bool> = [],  // whether it was cautious, for each second since it was under 20.0%
}

fn SupplyModel.observe(edit self, oxygen: Int, has_second_ended: Bool) {
  if oxygen < 195_000_000 { @supply = :locked_out }
  if oxygen < 200_000_000 {
    @endings.clear()
    if @supply is :open { @supply = :cautious }
    return
  }

  if has_second_ended { @endings.push(@supply is :cautious) }
  has_lasted =
    @endings.size >= 3_600 and @endings.last_items(3_600).all(was_cautious => was_cautious)
  if @supply is :cautious and (oxygen >= 204_000_000 or has_lasted) { @supply = :open }
}

type Pick = Int where 0 <= it < 6

data Spell { mishap: Pick, gas: Pick, length: Pick }

test "the supply is cautious for just as long as the rules say, wherever the oxygen settles" (
  spells: [Spell; 12],
) {
  var room = sample(), model = SupplyModel {}
  for spell in spells {
    if spell.mishap == 5 and room.oxygen >= low_oxygen {
      room.apply(:reset)
      if model.supply is :locked_out { model.supply = :cautious }
    } else {
      room.apply(:spill([50, 0, 1, 12, 80, 0][spell.mishap] * litre))
    }

    model.observe(room.oxygen, has_second_ended: false)
    expect room.supply == model.supply

    // Sooner or later these hold the oxygen at about 20.2, 20.05, 20.35, 19.9 and 20.9%.
    boiled = [58, 70, 45, 85, 0, 58][spell.gas] * litre / 1_000
    for _ in 0..[5_000, 1, 600, 1_800, 3_599, 3_600][spell.length] {
      room.tick(boiled)
      model.observe(room.oxygen, has_second_ended: true)
      expect room.supply == model.supply
    }
  }
}
