// What is installed: the facts about the plant that never change while it runs.
import json { Json }
import ./units { day, litre, max_litres, millilitre, minute, Volume }

// The unit ids that Modbus allows a device behind a gateway.
pub const max_address = 247
pub type Address = Int where 1 <= it <= max_address

pub type Litres = Int where 1 <= it <= max_litres
pub type MillilitresPerDay = Int where 50 <= it <= 100_000
pub type CubicMetres = Int where 1 <= it <= 20_000
pub type AirChanges = Int where 1 <= it <= 100

pub data VesselRating {
  address: Address,
  capacity_litres: Litres,
  minimum_litres: Litres,
  boil_off_ml_per_day: MillilitresPerDay,
} where minimum_litres < capacity_litres, "a vessel's minimum must be below its capacity"

pub fn VesselRating.capacity(self) -> Volume { @capacity_litres * litre }

pub fn VesselRating.minimum(self) -> Volume { @minimum_litres * litre }

// What boils away in a second, with the lid closed and sound insulation.
pub fn VesselRating.boil_off(self) -> Volume { @boil_off_ml_per_day * millilitre / day }

// A pipe's `chill_litres` is the liquid that it turns to gas when it starts at room temperature.
pub data Branch { chill_litres: Litres, vessels: List<VesselRating> }
  where not vessels.is_empty(), "a branch must have a vessel"

pub data RoomRating { cubic_metres: CubicMetres = 400, air_changes_per_hour: AirChanges = 6 }

pub data Layout {
  room: RoomRating = RoomRating {},
  supply_litres_per_minute: Litres = 10,
  trunk_chill_litres: Litres = 12,
  branches: List<Branch>,
}
  where not branches.is_empty(), "there must be a branch",
    has_distinct_addresses(branches), "no two vessels may have the same address"

pub Layout is Json

fn has_distinct_addresses(branches: [Branch]) -> Bool {
  addresses = branches.flat_map(branch => branch.vessels.map(vessel => vessel.address))
  Set.of(addresses).size == addresses.size
}

// What the supply gives in a second.
pub fn Layout.flow(self) -> Volume {
  claim 60 * result <= @supply_litres_per_minute * 1_000_000_000 < 60 * (result + 1)

  @supply_litres_per_minute * litre / minute
}

// A room of nine vessels on three branches.
pub fn standard() -> Layout {
  Layout {
    branches: [
      Branch {
        chill_litres: 4,
        vessels: [rated(1, 200, 60, 7), rated(2, 200, 60, 9), rated(3, 300, 90, 12)],
      },
      Branch {
        chill_litres: 6,
        vessels: [rated(4, 120, 40, 5), rated(5, 160, 50, 8), rated(6, 200, 60, 6)],
      },
      Branch {
        chill_litres: 8,
        vessels: [rated(7, 50, 15, 3), rated(8, 70, 20, 5), rated(9, 120, 40, 6)],
      },
    ],
  }
}

fn rated(
  address: Address,
  capacity_litres: Litres,
  minimum_litres: Litres,
  litres_per_day: Int,
) -> VesselRating {
  VesselRating {
    address,
    capacity_litres,
    minimum_litres,
    boil_off_ml_per_day: litres_per_day * 1_000,
  }
}
