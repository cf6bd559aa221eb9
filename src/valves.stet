// Decides which vessels' valves are open, and divides the supply among them. Grouping only proposes
// fills, and this has the last word.
import ./pipe { Pipe }
import ./room { Room, Supply }
import ./units { Volume }
import ./vessel { Vessel }

// A sharing valve has an equal share of the supply, and may be throttled. A holding one draws a
// trickle, which keeps its vessel's level and its pipe's chill.
pub type Valve = shut | sharing | holding(trickle: Volume)

pub fn Valve.is_open(self) -> Bool { self is not :shut }

pub fn Valve.trickle(self) -> Volume {
  if self is :holding(trickle) { trickle } else { 0 }
}

// ## Which valves open

// Returns each vessel's valve. `flow` is what the supply gives in a second.
pub fn decide(vessels: [Vessel], pipe: Pipe, supply: Supply, flow: Volume) -> List<Valve> {
  spec is_urgent = supply is not :locked_out and vessels.any(vessel => vessel.is_below_minimum())

  claim result.size == vessels.size
  claim if supply is :locked_out {
    every valve in result { valve is :shut }
  }

  // Vessels below their minimum are all served at once, and no other has a share of the supply.
  claim if is_urgent {
    every index, vessel in vessels { (result[index] is :sharing) == vessel.is_below_minimum() }
  }

  // Meanwhile, each held vessel draws what it last lost, up to an equal part of a tenth of the
  // supply. No vessel is held at any other time.
  spec held_count = vessels.count(vessel => is_held(vessel, pipe))
  claim every index, vessel in vessels {
    if is_urgent and is_held(vessel, pipe) {
      result[index] == :holding(min(vessel.latest_loss(), flow / 10 / held_count))
    } else {
      result[index] is not :holding(_)
    }
  }

  // That's never nothing, which would let its pipe warm.
  claim if flow >= 10 * vessels.size {
    every valve in result {
      if valve is :holding(trickle) { trickle > 0 }
    }
  }

  claim 10 * result.sum(valve => valve.trickle()) <= flow by {
    trickles_add_up(result, vessels, pipe, flow / 10 / max(held_count, 1))
  }

  // A cautious supply goes down a warm branch only for a vessel below its minimum.
  claim if supply is :cautious {
    every index, vessel in vessels {
      if result[index].is_open() { vessel.is_below_minimum() or pipe.is_cold(vessel.branch) }
    }
  }

  // The group's fills through cold branches stop only for a lockout or a vessel below its minimum.
  claim if supply is not :locked_out and not is_urgent {
    every index, vessel in vessels {
      if vessel.demand is :grouped and pipe.is_cold(vessel.branch) { result[index] is :sharing }
    }
  }

  if supply is :locked_out { return List.filled(vessels.size, Valve.shut) }
  if vessels.any(vessel => vessel.is_below_minimum()) {
    return for_low_vessels(vessels, pipe, flow)
  }

  // A fill through a cold pipe makes little gas, so it goes on even while the supply is cautious.
  chilling = if supply is :open { branch_to_chill(vessels, pipe) } else { none }
  vessels.map(vessel => {
    is_served =
      vessel.demand is :grouped and (pipe.is_cold(vessel.branch) or chilling == vessel.branch)
    if is_served { Valve.sharing } else { Valve.shut }
  })
}

fn for_low_vessels(vessels: [Vessel], pipe: Pipe, flow: Volume) -> List<Valve> {
  held_count = vessels.count(vessel => can_hold(vessel, pipe))
  most = if held_count > 0 { flow / 10 / held_count } else { 0 }
  vessels.map(vessel => {
    if vessel.is_below_minimum() { return Valve.sharing }
    if not can_hold(vessel, pipe) { return Valve.shut }
    Valve.holding(min(vessel.latest_loss(), most))
  })
}

// With its valve shut, such a vessel's pipe would warm while it waited. Chilling that again would
// take the air that the low vessels need.
fn can_hold(vessel: Vessel, pipe: Pipe) -> Bool {
  vessel.demand is :grouped
    and not vessel.is_below_minimum()
    and pipe.chill_cost(vessel.branch) == 0
}

// A group chills one branch at a time, coldest first. With several at once, they would split what
// the room's air can take, and the first liquid would be slower to get through.
fn branch_to_chill(vessels: [Vessel], pipe: Pipe) -> Size? {
  var coldest: Size? = none
  for vessel in vessels {
    if vessel.demand is not :grouped or pipe.is_cold(vessel.branch) { continue }
    if coldest is some(branch) and pipe.chill_cost(branch) <= pipe.chill_cost(vessel.branch) {
      continue
    }

    coldest = vessel.branch
  }

  coldest
}

// ## What each valve sends

// One second's valves. Each one that's sharing has the same `share` of the supply, and the same
// `part` of the room's limit on chilling.
pub data Division { valves: List<Valve>, share: Volume, part: Volume }

// The held valves' trickles come out of the flow first.
pub fn divide(take valves: List<Valve>, flow: Volume, room: Room, vessels: [Vessel]) -> Division {
  sharing_count = valves.count(valve => valve is :sharing)
  if sharing_count == 0 { return Division { valves, share: 0, part: 0 } }

  rest = flow - valves.sum(valve => valve.trickle())
  limit = room.chilling_limit(has_low_vessel: vessels.any(vessel => vessel.is_below_minimum()))
  Division { valves, share: rest / sharing_count, part: limit / sharing_count }
}

// What a valve sends down a pipe that would turn `chill_cost` of it to gas. A sharing one is
// throttled to its part, if its share would spend more than that on chilling.
pub fn Division.sent_by(self, index: Size, chill_cost: Size) -> Volume {
  match @valves[index] {
    :shut => 0
    :holding(trickle) => trickle
    :sharing => if min(@share, chill_cost) > @part { @part } else { @share }
  }
}

// ## Terms for claims

// While any vessel is below its minimum, one is held if it's in the group, has its minimum, and has
// no warmth at all in its trunk or branch.
pub spec fn is_held(vessel: Vessel, pipe: Pipe) -> Bool {
  vessel.demand is :grouped
    and vessel.level >= vessel.rating.minimum_litres * 1_000_000_000
    and pipe.has_no_warmth(vessel.branch)
}

proof fn trickles_add_up(settings: [Valve], vessels: [Vessel], pipe: Pipe, most: Int) {
  require settings.size == vessels.size
  require every index, vessel in vessels {
    settings[index].trickle() <= if is_held(vessel, pipe) { most } else { 0 }
  }

  claim settings.sum(valve => valve.trickle())
    <= vessels.count(vessel => is_held(vessel, pipe)) * most

  last = vessels.size - 1
  if last >= 0 {
    trickles_add_up(settings[..last], vessels[..last], pipe, most)
  }
}

// Singling a vessel out never moves a valve.
pub proof fn evidence_is_ignored(
  a: [Vessel],
  b: [Vessel],
  pipe: Pipe,
  supply: Supply,
  flow: Volume,
) {
  require a.size == b.size
  require every index, vessel in a { vessel.differs_only_in_evidence(b[index]) }

  claim if decide(a, pipe, supply, flow) returns for_a
      and decide(b, pipe, supply, flow) returns for_b {
    for_a == for_b
  }
}
