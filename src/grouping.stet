// Chooses which vessels to top up together, so that less liquid goes on chilling the pipe.
import ./pipe { Pipe }
import ./vessel { Vessel }

// Adds to the group each vessel that's worth filling now. One that joins makes it cheaper for its
// neighbours to, so a group grows over a few seconds.
pub fn extend_group(edit vessels: [Vessel], pipe: Pipe) {
  // Grouping changes nothing but what each vessel is waiting for.
  claim every index, vessel in vessels { vessel.differs_only_in_demand((old vessels)[index]) }

  // It drops nobody from the group.
  claim every index, vessel in old vessels {
    if vessel.demand is :grouped { vessels[index].demand is :grouped }
  }

  var is_branch_booked = List.filled(pipe.branch_count(), false)
  for vessel in vessels {
    if vessel.demand is :grouped { is_branch_booked[vessel.branch] = true }
  }

  is_trunk_booked = is_branch_booked.has(true)
  for edit vessel in vessels {
    // A vessel isn't charged for pipe that the group will chill anyway.
    extra_cost = if is_branch_booked[vessel.branch] {
      0
    } else if is_trunk_booked {
      pipe.branch_chill_cost(vessel.branch)
    } else {
      pipe.chill_cost(vessel.branch)
    }

    cost_alone = pipe.full_chill_cost(vessel.branch)
    is_request_ready = vessel.demand is :requested(seconds_left)
      and (seconds_left == 0 or is_trunk_booked or 10 * extra_cost <= cost_alone)
    if is_request_ready or is_worth_topping_up(vessel, extra_cost, cost_alone) {
      vessel.join_group()
    }
  }
}

// A vessel that has used some share of its allowance puts off its next fill by that share of a
// cycle, if it's topped up now. That's worth the same share of chilling a warm pipe for it alone.
// So one that has used it all goes ahead whatever the cost.
fn is_worth_topping_up(vessel: Vessel, extra_cost: Size, cost_alone: Size) -> Bool {
  used_percent = 100 * vessel.headroom() / allowance(vessel)

  // A vessel that has just been filled mustn't rejoin, or its group would never end.
  used_percent >= 10 and 100 * extra_cost <= used_percent * cost_alone
}

// What a vessel may lose before it's due, which leaves a margin above its minimum.
fn allowance(vessel: Vessel) -> Int {
  (vessel.rating.capacity() - vessel.rating.minimum()) * 9 / 10
}
