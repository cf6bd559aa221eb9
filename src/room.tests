import ./units { litre, minute }

// Each litre that's spilled here makes a thousandth of the room's volume in gas.
fn sample() -> Room {
  Room(RoomRating { cubic_metres: 694, air_changes_per_hour: 6 })
}

fn Room.air_out(edit self, seconds: Int) {
  for _ in 0..seconds { @tick(0) }
}

test "a spill dilutes the oxygen, and ventilation brings it back" {
  var room = sample()
  room.apply(:spill(100 * litre))
  expect room.oxygen == 190_000_000

  // One change of air leaves 1/e of the shortfall.
  room.air_out(10 * minute)
  expect room.oxygen / 100_000 == 2_020
  room.air_out(5 * hour)
  expect room.oxygen == fresh_oxygen
}

test "a lockout outlasts the low oxygen, and can't be reset before that's over" {
  var room = sample()
  room.apply(:set_ventilation(0))
  room.apply(:spill(100 * litre))
  room.air_out(hour)
  expect room.apply(:reset) fails OxygenStillLow {}

  room.apply(:set_ventilation(100))
  room.air_out(hour)
  expect room.supply == :locked_out
  room.apply(:reset)
  expect room.supply == :open
}

test "a reset in air that has barely recovered leaves the supply cautious" {
  var room = sample()
  room.apply(:spill(100 * litre))
  room.air_out(4 * minute)
  room.apply(:reset)
  expect room.supply == :cautious
  room.air_out(hour)
  expect room.supply == :open
}

test "the floor is 20.0% only while the supply is open and no vessel is low" {
  var room = sample()
  expect room.chilling_limit(has_low_vessel: false) == 45 * litre
  expect room.chilling_limit(has_low_vessel: true) == 12_000 * litre / 197

  room.set_oxygen(197_197_000)
  expect room.chilling_limit(each(true, false)) == litre
  room.set_oxygen(each(197_000_000, 196_999_999))
  expect room.chilling_limit(each(true, false)) == 0
}

test "the thresholds are exact" {
  expect next_supply(:open, 200_000_000) == :open
  expect next_supply(:open, each(199_999_999, 195_000_000)) == :cautious
  expect next_supply(each(:open, :cautious), 194_999_999) == :locked_out
  expect next_supply(:cautious, 203_999_999) == :cautious
  expect next_supply(:cautious, 204_000_000) == :open
}

// ## Any spells of air, against a slow model

// The supply's state, worked out from the rules and the oxygen alone.
data SupplyModel {
  supply: Supply = :open,
  endings: List<Bool> = [],  // whether it was cautious, for each second since it was under 20.0%
}

fn SupplyModel.observe(edit self, oxygen: Int, has_second_ended: Bool) {
  if oxygen < 195_000_000 { @supply = :locked_out }
  if oxygen < 200_000_000 {
    @endings.clear()
    if @supply is :open { @supply = :cautious }
    return
  }

  if has_second_ended { @endings.push(@supply is :cautious) }
  has_lasted =
    @endings.size >= 3_600 and @endings.last_items(3_600).all(was_cautious => was_cautious)
  if @supply is :cautious and (oxygen >= 204_000_000 or has_lasted) { @supply = :open }
}

type Pick = Int where 0 <= it < 6

data Spell { mishap: Pick, gas: Pick, length: Pick }

test "the supply is cautious for just as long as the rules say, wherever the oxygen settles" (
  spells: [Spell; 12],
) {
  var room = sample(), model = SupplyModel {}
  for spell in spells {
    if spell.mishap == 5 and room.oxygen >= low_oxygen {
      room.apply(:reset)
      if model.supply is :locked_out { model.supply = :cautious }
    } else {
      room.apply(:spill([50, 0, 1, 12, 80, 0][spell.mishap] * litre))
    }

    model.observe(room.oxygen, has_second_ended: false)
    expect room.supply == model.supply

    // Sooner or later these hold the oxygen at about 20.2, 20.05, 20.35, 19.9 and 20.9%.
    boiled = [58, 70, 45, 85, 0, 58][spell.gas] * litre / 1_000
    for _ in 0..[5_000, 1, 600, 1_800, 3_599, 3_600][spell.length] {
      room.tick(boiled)
      model.observe(room.oxygen, has_second_ended: true)
      expect room.supply == model.supply
    }
  }
}
