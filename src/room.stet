// The room's air, and the interlock that closes the nitrogen supply when its oxygen runs low.
import server/store
import ./layout { RoomRating }
import ./units { hour, litre, Volume }

// Oxygen is counted in parts per billion, so these are 20.9%, 20.4%, 20.0%, 19.7% and 19.5%.
const fresh_oxygen = 209_000_000
const all_clear_oxygen = 204_000_000
const caution_oxygen = 200_000_000
const lowest_floor = 197_000_000
const low_oxygen = 195_000_000

// Caution also ends once the oxygen has stayed at 20.0% or more for this long.
const steady_time = hour

// Liquid nitrogen takes this many times its volume as a gas at room temperature.
const expansion = 694

pub type Oxygen = Int where 0 <= it <= fresh_oxygen

type SteadyTime = Int where 0 <= it < steady_time

// A percentage of the room's rated air changes.
pub type Ventilation = Int where 0 <= it <= 100

// While the supply is cautious, a warm pipe is chilled only for a vessel below its minimum.
pub type Supply = open | cautious | locked_out

pub type RoomCommand = reset | set_ventilation(Ventilation) | spill(Volume)

pub data OxygenStillLow {}

pub type Room {
  rating: RoomRating,
  pub readonly oxygen: Oxygen = fresh_oxygen,
  pub readonly ventilation: Ventilation = 100,
  pub readonly supply: Supply = :open,
  steady_seconds: SteadyTime = 0,  // counted towards the end of caution
}
  // There's never a moment when oxygen is below 19.5% and the supply isn't locked out.
  claim @oxygen >= 195_000_000 or @supply is :locked_out

  // It's never open below 20.0%, or cautious at 20.4%.
  claim @oxygen >= 200_000_000 or @supply is not :open
  claim @oxygen < 204_000_000 or @supply is not :cautious

  // Any fall below 20.0% starts the count again, and nothing is counted during a lockout.
  claim @steady_seconds == 0 or (@supply is :cautious and @oxygen >= 200_000_000)

  // It only opens at 20.4% or as the count ends, and is only held back or locked out once the
  // oxygen has really fallen.
  claim every method {
    (old @supply is :open
        or @supply is not :open
        or @oxygen >= 204_000_000
        or old @steady_seconds == 3_599)
      and (old @supply is not :open or @supply is :open or @oxygen < 200_000_000)
      and (old @is_locked_out() or not @is_locked_out() or @oxygen < 195_000_000)
  }

  claim every method except [apply] {
    if old @is_locked_out() { @is_locked_out() }
  }

pub Room is store.Row

pub fn Room.new(rating: RoomRating) -> Room { Room { rating } }

pub fn Room.is_locked_out(self) -> Bool { @supply is :locked_out }

// The most liquid that may be spent on chilling in the coming second: its gas, by itself, would
// leave the oxygen at or above the floor.
pub fn Room.chilling_limit(self, has_low_vessel: Bool) -> Volume {
  spec least = @floor(has_low_vessel)

  claim if @oxygen <= least { result == 0 }
  claim every liquid in 1..=result { @diluted(@oxygen, liquid) >= least }
  claim @diluted(@oxygen, result + 1) < least

  floor = if @supply is :open and not has_low_vessel { caution_oxygen } else { lowest_floor }
  if @oxygen <= floor { return 0 }
  (@oxygen - floor).mul_div(@air(), floor * expansion, :floor) else never
}

pub fn Room.apply(edit self, command: RoomCommand) {
  // Only a reset ends a lockout, and it always does once the oxygen is back.
  claim if old @is_locked_out() and command is not :reset { @is_locked_out() }
  claim if command is :reset and old @oxygen >= 195_000_000 { succeeds and not @is_locked_out() }

  // No command opens the supply below 20.4%, or changes a count that's still running.
  claim old @supply is :open or @supply is not :open or @oxygen >= 204_000_000
  claim @steady_seconds == old @steady_seconds or @oxygen < 200_000_000

  // All of a spill goes into the air, and no other command changes the oxygen.
  claim @oxygen
    == if command is :spill(liquid) { (old self).diluted(old @oxygen, liquid) } else { old @oxygen }

  match command {
    :reset => {
      if @oxygen < low_oxygen { fail OxygenStillLow {} }
      if @is_locked_out() { @supply = next_supply(:cautious, @oxygen) }
    }
    :set_ventilation(percent) => @ventilation = percent
    :spill(liquid) => @set_oxygen(@evaporate_into(@oxygen, liquid))
  }
}

// `boiled` is all the liquid that turned to gas in this second.
pub fn Room.tick(edit self, boiled: Size) {
  claim @oxygen == (old self).oxygen_after_second(boiled)
  claim @has_counted_second(old self)

  // With the fans off, no amount of gas is too small to lower the oxygen.
  claim if @ventilation == 0 and boiled > 0 and old @oxygen > 0 { @oxygen < old @oxygen }

  shortfall = fresh_oxygen - @oxygen
  recovered = (shortfall * @rating.air_changes_per_hour * @ventilation).ceil_div(100 * hour)
  @set_oxygen(@evaporate_into(@oxygen + recovered, boiled))
  if @supply is :cautious and @oxygen >= caution_oxygen {
    if @steady_seconds + 1 < steady_time {
      @steady_seconds += 1
    } else {
      @supply = :open
      @steady_seconds = 0
    }
  }
}

// The gas mixes evenly with the air, and pushes as much of the mixture out of the room.
fn Room.evaporate_into(self, oxygen: Oxygen, liquid: Size) -> Oxygen {
  claim result == @diluted(oxygen, liquid)

  gas = liquid * expansion
  oxygen.mul_div(@air(), @air() + gas, :floor) else never
}

// This stays in nanolitres, since a vessel can give off less than a millilitre of gas a second.
fn Room.air(self) -> Int { @rating.cubic_metres * 1_000 * litre }

fn Room.set_oxygen(edit self, oxygen: Oxygen) {
  @supply = next_supply(@supply, oxygen)
  @oxygen = oxygen
  if @supply is not :cautious or oxygen < caution_oxygen { @steady_seconds = 0 }
}

// Caution ends at a higher level than it begins, so that the valves don't chatter.
fn next_supply(supply: Supply, oxygen: Oxygen) -> Supply {
  if supply is :locked_out or oxygen < low_oxygen { return :locked_out }
  if oxygen < caution_oxygen { return :cautious }
  if oxygen >= all_clear_oxygen { :open } else { supply }
}

// ## Terms for claims

// The oxygen after a second of ventilation, and then the gas from `boiled` nanolitres of liquid.
pub spec fn Room.oxygen_after_second(self, boiled: Int) -> Int {
  percent_per_hour = @rating.air_changes_per_hour * @ventilation
  @diluted(@oxygen + ((209_000_000 - @oxygen) * percent_per_hour).ceil_div(360_000), boiled)
}

// A second that ends with the supply cautious at 20.0% or more adds one to the count, and the
// 3600th opens the supply.
pub spec fn Room.has_counted_second(self, earlier: Room) -> Bool {
  if earlier.supply is not :cautious or not (200_000_000 <= @oxygen < 204_000_000) {
    return @steady_seconds == 0
  }

  if earlier.steady_seconds == 3_599 { return @supply is :open }
  @supply is :cautious and @steady_seconds == earlier.steady_seconds + 1
}

pub spec fn Room.floor(self, has_low_vessel: Bool) -> Int {
  if @supply is :open and not has_low_vessel { 200_000_000 } else { 197_000_000 }
}

pub spec fn Room.diluted(self, oxygen: Int, liquid: Int) -> Int {
  air = @rating.cubic_metres * 1_000_000_000_000
  if liquid > 0 { oxygen * air / (air + 694 * liquid) } else { oxygen }
}
