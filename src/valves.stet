// Decides which vessels' valves are open, and how far. Grouping only proposes fills, and this has
// the last word.
import ./pipe { Pipe }
import ./room { Supply }
import ./units { Volume }
import ./vessel { Vessel }

// Returns whether each vessel's valve is open.
pub fn decide(vessels: [Vessel], pipe: Pipe, supply: Supply) -> List<Bool> {
  claim result.size == vessels.size
  claim if supply is :locked_out {
    every is_open in result { not is_open }
  }

  // Vessels below their minimum are all served at once, and have the supply to themselves.
  claim if supply is not :locked_out and vessels.any(vessel => vessel.is_below_minimum()) {
    every index, vessel in vessels { result[index] == vessel.is_below_minimum() }
  }

  // A cautious supply goes down a warm branch only for a vessel below its minimum.
  claim if supply is :cautious {
    every index, vessel in vessels {
      if result[index] { vessel.is_below_minimum() or pipe.is_cold(vessel.branch) }
    }
  }

  // The group's fills through cold branches stop only for a lockout or a vessel below its minimum.
  claim if supply is not :locked_out and not vessels.any(vessel => vessel.is_below_minimum()) {
    every index, vessel in vessels {
      if vessel.demand is :grouped and pipe.is_cold(vessel.branch) { result[index] }
    }
  }

  if supply is :locked_out { return List.filled(vessels.size, false) }
  if vessels.any(vessel => vessel.is_below_minimum()) {
    return vessels.map(vessel => vessel.is_below_minimum())
  }

  // A fill through a cold pipe makes little gas, so it goes on even while the supply is cautious.
  chilling = if supply is :open { branch_to_chill(vessels, pipe) } else { none }
  vessels.map(
    vessel => vessel.demand is :grouped
      and (pipe.is_cold(vessel.branch) or chilling == vessel.branch)
  )
}

// What an open valve sends down the pipe: its `share` of the supply, unless that would spend more
// than its `part` of the room's limit on chilling.
pub fn throttle(share: Volume, part: Volume, chill_cost: Size) -> Volume {
  if min(share, chill_cost) > part { part } else { share }
}

// A group chills one branch at a time, coldest first. With several at once, they would split what
// the room's air can take, and the first liquid would be slower to get through.
fn branch_to_chill(vessels: [Vessel], pipe: Pipe) -> Size? {
  var coldest: Size? = none
  for vessel in vessels {
    if vessel.demand is not :grouped or pipe.is_cold(vessel.branch) { continue }
    if coldest is some(branch) and pipe.chill_cost(branch) <= pipe.chill_cost(vessel.branch) {
      continue
    }

    coldest = vessel.branch
  }

  coldest
}

// Singling a vessel out never moves a valve.
pub proof fn evidence_is_ignored(a: [Vessel], b: [Vessel], pipe: Pipe, supply: Supply) {
  require a.size == b.size
  require every index, vessel in a { vessel.differs_only_in_evidence(b[index]) }

  claim if decide(a, pipe, supply) returns for_a and decide(b, pipe, supply) returns for_b {
    for_a == for_b
  }
}
