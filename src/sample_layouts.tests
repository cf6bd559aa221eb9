// Plants for tests to build. `layout.standard()` is the default one.
import ./layout {
  Address, Branch, CubicMetres, Layout, Litres, MillilitresPerDay, RoomRating, VesselRating,
}

// The numbers are those of a layout file, in its order and its units.
pub fn rating(
  address: Address,
  capacity_litres: Litres,
  minimum_litres: Litres,
  boil_off_ml_per_day: MillilitresPerDay,
) -> VesselRating {
  VesselRating { address, capacity_litres, minimum_litres, boil_off_ml_per_day }
}

// The default plant, in a room of another size.
pub fn in_room(cubic_metres: CubicMetres) -> Layout {
  Layout { ..layout.standard(), room: RoomRating { cubic_metres } }
}

// Each vessel is like the default plant's smallest.
pub fn small_vessel_branch(addresses: [Int], chill_litres: Litres) -> Branch {
  Branch { chill_litres, vessels: addresses.map(address => rating(address, 50, 15, 3_000)) }
}

// One short branch in the largest room, where only a spill lowers the oxygen.
pub fn hall_with(addresses: [Int]) -> Layout {
  Layout { ..in_room(20_000), branches: [small_vessel_branch(addresses, chill_litres: 4)] }
}

// A vessel of a generated layout.
pub data Installed { rating: VesselRating, chill_litres: Litres, has_new_branch: Bool }

// Addresses count from 1. A vessel without a new branch shares that of the one before it.
pub fn branches_of(installed: [Installed]) -> List<Branch> {
  var branches = List<Branch>()
  for index, item in installed {
    vessel = VesselRating { ..item.rating, address: index + 1 }
    if not item.has_new_branch and branches.pop() is some(branch) {
      branches.push(Branch { ..branch, vessels: branch.vessels + [vessel] })
    } else {
      branches.push(Branch { chill_litres: item.chill_litres, vessels: [vessel] })
    }
  }

  branches
}
