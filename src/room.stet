// The room's air, and the interlock that closes the nitrogen supply when its oxygen runs low.
import server/store
import ./layout { RoomRating }
import ./units { hour, millilitre, Volume }

// Oxygen is counted in parts per billion, so these are 20.9%, 20.4%, 20.0% and 19.5%.
const fresh_oxygen = 209_000_000
const all_clear_oxygen = 204_000_000
const caution_oxygen = 200_000_000
const low_oxygen = 195_000_000

// Liquid nitrogen takes this many times its volume as a gas at room temperature.
const expansion = 694

pub type Oxygen = Int where 0 <= it <= fresh_oxygen

// A percentage of the room's rated air changes.
pub type Ventilation = Int where 0 <= it <= 100

// While the supply is cautious, a warm pipe is chilled only for a vessel below its minimum.
pub type Supply = open | cautious | locked_out

pub type RoomCommand = reset | set_ventilation(Ventilation) | spill(Volume)

pub data OxygenStillLow {}

pub type Room {
  rating: RoomRating,
  pub readonly oxygen: Oxygen = fresh_oxygen,
  pub readonly ventilation: Ventilation = 100,
  pub readonly supply: Supply = :open,
}
  // There's never a moment when oxygen is below 19.5% and the supply isn't locked out.
  claim @oxygen >= 195_000_000 or @supply is :locked_out

  claim every method except [apply] {
    if old @is_locked_out() { @is_locked_out() }
  }

pub Room is store.Row

pub fn Room.new(rating: RoomRating) -> Room { Room { rating } }

pub fn Room.is_locked_out(self) -> Bool { @supply is :locked_out }

pub fn Room.apply(edit self, command: RoomCommand) {
  // Only a reset ends a lockout, and it always does once the oxygen is back.
  claim if old @is_locked_out() and command is not :reset { @is_locked_out() }
  claim if command is :reset and old @oxygen >= 195_000_000 { succeeds and not @is_locked_out() }

  match command {
    :reset => {
      if @oxygen < low_oxygen { fail OxygenStillLow {} }
      if @is_locked_out() { @supply = next_supply(:cautious, @oxygen) }
    }
    :set_ventilation(percent) => @ventilation = percent
    :spill(liquid) => @evaporate(liquid)
  }
}

// `boiled` is all the liquid that turned to gas in this second.
pub fn Room.tick(edit self, boiled: Size) {
  shortfall = fresh_oxygen - @oxygen
  @oxygen += (shortfall * @rating.air_changes_per_hour * @ventilation).ceil_div(100 * hour)
  @evaporate(boiled)
}

// The gas mixes evenly with the air, and pushes as much of the mixture out of the room.
fn Room.evaporate(edit self, liquid: Size) {
  air_ml = @rating.cubic_metres * 1_000_000
  gas_ml = liquid * expansion / millilitre
  oxygen = @oxygen * air_ml / (air_ml + gas_ml)
  @supply = next_supply(@supply, oxygen)
  @oxygen = oxygen
}

// Caution ends at a higher level than it begins, so that the valves don't chatter.
fn next_supply(supply: Supply, oxygen: Oxygen) -> Supply {
  if supply is :locked_out or oxygen < low_oxygen { return :locked_out }
  if oxygen < caution_oxygen { return :cautious }
  if oxygen >= all_clear_oxygen { :open } else { supply }
}
