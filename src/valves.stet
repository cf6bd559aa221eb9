// Decides which vessels' valves are open. Grouping only proposes fills, and this has the last word.
import ./pipe { Pipe }
import ./room { Supply }
import ./vessel { Vessel }

// Returns whether each vessel's valve is open.
pub fn decide(vessels: [Vessel], pipe: Pipe, supply: Supply) -> List<Bool> {
  claim result.size == vessels.size
  claim if supply is :locked_out {
    every is_open in result { not is_open }
  }

  // Vessels below their minimum are all served at once, and have the supply to themselves.
  claim if supply is not :locked_out and vessels.any(vessel => vessel.is_below_minimum()) {
    every index, vessel in vessels { result[index] == vessel.is_below_minimum() }
  }

  is_emergency = vessels.any(vessel => vessel.is_below_minimum())
  vessels.map(vessel => is_valve_open(vessel, pipe, supply, is_emergency))
}

fn is_valve_open(vessel: Vessel, pipe: Pipe, supply: Supply, is_emergency: Bool) -> Bool {
  if supply is :locked_out { return false }
  if is_emergency { return vessel.is_below_minimum() }

  // A fill through a cold pipe makes almost no gas, so it's safe even when the air is thin.
  vessel.demand is :grouped and (supply is :open or pipe.is_cold(vessel.branch))
}
