// What is installed: the facts about the plant that never change while it runs.
import ./units { litre, max_litres, Volume }

// The unit ids that Modbus allows a device behind a gateway.
pub type Address = Int where 1 <= it <= 247

pub type Litres = Int where 1 <= it <= max_litres

pub data VesselRating { address: Address, capacity_litres: Litres, minimum_litres: Litres }
  where minimum_litres < capacity_litres, "a vessel's minimum must be below its capacity"

pub fn VesselRating.capacity(self) -> Volume { @capacity_litres * litre }

pub fn VesselRating.minimum(self) -> Volume { @minimum_litres * litre }

pub data Branch { vessels: List<VesselRating> }

pub data Layout { branches: List<Branch> }

// A room of nine vessels on three branches.
pub fn standard() -> Layout {
  Layout {
    branches: [
      Branch { vessels: [rated(1, 200, 60), rated(2, 200, 60), rated(3, 300, 90)] },
      Branch { vessels: [rated(4, 120, 40), rated(5, 160, 50), rated(6, 200, 60)] },
      Branch { vessels: [rated(7, 50, 15), rated(8, 70, 20), rated(9, 120, 40)] },
    ],
  }
}

fn rated(address: Address, capacity_litres: Litres, minimum_litres: Litres) -> VesselRating {
  VesselRating { address, capacity_litres, minimum_litres }
}
