// The rules that the plant's claims name. None of this is run.
part of plant

// ## The rules of a second

// A rule in the past tense is asked of the plant at the end of the second. `before` is the plant at
// its start, and `ready` is that once the group has taken in any newcomers.

// No nitrogen is drawn, and none reaches a vessel.
spec fn Plant.drew_nothing(self, before: Plant) -> Bool {
  @delivered == before.delivered
    and @vented == before.vented
    and every vessel in @vessels { vessel.inflow == 0 }
}

// The vessels that begin the second below their minimum split the limit with no other vessel, and
// the supply with none but the held ones, who leave them at least nine tenths of it.
spec fn Plant.favours_low_vessels(self, sharing: Sharing) -> Bool {
  sharing.part == @chilling_limit() / @low_count()
    and sharing.share == (@layout.flow() - sharing.trickled()) / @low_count()
    and 10 * sharing.trickled() <= @layout.flow()
    and every index, vessel in @vessels {
      (sharing.valves[index] is :sharing) == vessel.is_below_minimum()
    }
}

// Each of them is served, unless it's throttled to nothing. Each that isn't throttled gets its
// share, less at most what chills its own pipe, unless that would overfill it.
spec fn Plant.served_low_vessels(self, before: Plant, sharing: Sharing) -> Bool {
  every index, vessel in before.vessels {
    if vessel.is_below_minimum() {
      (sharing.is_waiting_for_air(index) or is_served(@vessels[index], @pipe, before.pipe))
        and (sharing.is_throttled(index)
          or has_had_share(@vessels[index].inflow, sharing.share, vessel, before.pipe))
    }
  }
}

// Each held vessel gets what it lost in the last second, up to an equal part of a tenth of the
// supply. Not a drop goes to any other that has its minimum.
spec fn Plant.held_the_rest(self, ready: Plant) -> Bool {
  held_count = ready.vessels.count(vessel => valves.is_held(vessel, ready.pipe))
  every index, vessel in ready.vessels {
    if valves.is_held(vessel, ready.pipe) {
      @vessels[index].inflow
        == min(min(vessel.latest_loss(), @layout.flow() / 10 / held_count), vessel.headroom())
    } else {
      vessel.is_below_minimum() or @vessels[index].inflow == 0
    }
  }
}

// The group is served on each cold branch, except through a valve that's throttled to nothing.
spec fn Plant.served_the_group(self, before: Plant, sharing: Sharing) -> Bool {
  every index, vessel in before.vessels {
    if vessel.demand is :grouped
        and vessel.headroom() > 0
        and before.pipe.is_cold(vessel.branch)
        and not sharing.is_waiting_for_air(index) {
      is_served(@vessels[index], @pipe, before.pipe)
    }
  }
}

// No warm branch is chilled, except one with a vessel below its minimum. If that leaves no branch,
// the trunk isn't chilled either.
spec fn Plant.chilled_cautiously(self, before: Plant) -> Bool {
  (@drawn_since(before) <= 0
      or any vessel in before.vessels { before.is_cold_or_urgent(vessel.branch) })
    and every branch in 0..before.pipe.branch_count() {
      before.is_cold_or_urgent(branch)
        or @pipe.branch_chill_cost(branch) >= before.pipe.branch_chill_cost(branch)
    }
}

// A pipe with no warmth left never warms while it has a vessel in the group.
spec fn Plant.kept_the_chill(self, ready: Plant) -> Bool {
  every vessel in ready.vessels {
    if vessel.demand is :grouped and ready.pipe.chill_cost(vessel.branch) == 0 {
      @pipe.chill_cost(vessel.branch) == 0
    }
  }
}

// Each held valve draws its trickle, each throttled one its part, and each other open one its
// share, unless a vessel is filled to the top. All that a throttled valve draws goes on chilling.
spec fn Plant.drew_what_was_offered(self, before: Plant, sharing: Sharing) -> Bool {
  has_topped_up = any index, vessel in before.vessels {
    sharing.valves[index].is_open() and @vessels[index].inflow == vessel.headroom()
  }

  (@drawn_since(before) == sharing.offered_before(before.vessels.size) or has_topped_up)
    and every index, vessel in @vessels {
      if sharing.is_throttled(index) { vessel.inflow == 0 }
    }
}

// Chilling alone never takes the oxygen below the floor, and there's none at or under it.
spec fn Plant.kept_to_the_floor(self, before: Plant) -> Bool {
  spent = @vented - before.vented
  floor = before.oxygen_floor()
  spent == 0
    or (before.room.oxygen > floor and before.room.diluted(before.room.oxygen, spent) >= floor)
}

// What's counted as delivered is exactly what the vessels received, and what's counted as spent on
// chilling is exactly what made the pipe colder. No more is drawn than the supply gives, and all
// the gas from chilling and boil-off goes into the room's air.
spec fn Plant.accounted_for_every_drop(self, before: Plant) -> Bool {
  @delivered == before.delivered + @vessels.sum(vessel => vessel.inflow)
    and @vented == before.vented + @pipe.chilling_since(before.pipe)
    and 0 <= @drawn_since(before) <= @layout.flow()
    and @room.oxygen == before.room.oxygen_after_second(@boiled_since(before))
}

// The second counts once towards the end of caution, if the air allows. Every vessel's loss is
// counted too, even during a fill or a lockout.
spec fn Plant.counted_the_second(self, before: Plant) -> Bool {
  @room.has_counted_second(before.room)
    and every index, vessel in before.vessels { @vessels[index].has_counted_second(vessel) }
}

// Time damages no insulation, moves no lid, and adds no evidence against a vessel whose lid is
// open.
spec fn Plant.blamed_no_open_lid(self, before: Plant) -> Bool {
  @vessels.size == before.vessels.size and every index, was in before.vessels {
    now = @vessels[index]
    now.heat_leak == was.heat_leak
      and now.is_lid_open == was.is_lid_open
      and (not was.is_lid_open
        or (now.evidence == was.evidence and now.gross_seconds <= was.gross_seconds))
  }
}

// ## Terms that the rules use

// Each vessel that had sound insulation, and nothing against it, still has nothing against it.
pub spec fn Plant.blames_no_sound_vessel_since(self, earlier: Plant) -> Bool {
  @vessels.size == earlier.vessels.size and every index, vessel in earlier.vessels {
    if vessel.evidence.is_clean() and vessel.heat_leak <= 150 {
      @vessels[index].evidence.is_clean()
    }
  }
}

// Liquid has reached the vessel in this second, or else its pipe has got colder.
spec fn is_served(vessel: Vessel, pipe: Pipe, pipe_before: Pipe) -> Bool {
  vessel.inflow > 0 or pipe.chill_cost(vessel.branch) < pipe_before.chill_cost(vessel.branch)
}

pub spec fn Plant.low_count(self) -> Int { @vessels.count(vessel => vessel.is_below_minimum()) }

spec fn Plant.is_urgent(self) -> Bool { not @room.is_locked_out() and @low_count() > 0 }

spec fn Plant.is_routine(self) -> Bool { not @room.is_locked_out() and @low_count() == 0 }

spec fn Plant.chilling_limit(self) -> Volume {
  @room.chilling_limit(has_low_vessel: @low_count() > 0)
}

spec fn Plant.oxygen_floor(self) -> Int { @room.floor(has_low_vessel: @low_count() > 0) }

// The vessel and the pipe are as they were at the start of the second.
spec fn has_had_share(inflow: Int, share: Int, vessel: Vessel, pipe: Pipe) -> Bool {
  min(share - pipe.chill_cost(vessel.branch), vessel.headroom()) <= inflow <= share
}

spec fn Plant.is_cold_or_urgent(self, branch: Size) -> Bool {
  not @pipe.has_warm_section(branch)
    or any vessel in @vessels { vessel.branch == branch and vessel.is_below_minimum() }
}

// The liquid that has left the supply.
spec fn Plant.drawn_since(self, earlier: Plant) -> Int {
  @delivered - earlier.delivered + @vented - earlier.vented
}

// The liquid that's in the vessels.
spec fn Plant.stored(self) -> Int { @vessels.sum(vessel => vessel.level) }

// Whatever was in a vessel or has been drawn since, and isn't in a vessel now.
spec fn Plant.boiled_since(self, earlier: Plant) -> Int {
  earlier.stored() + @drawn_since(earlier) - @stored()
}

// The plant as the coming second finds it.
spec fn Plant.with_newcomers(self) -> Plant {
  var plant = self
  plant.take_in_newcomers()
  plant
}

// ## How the supply should be divided

// A second's supply and its limit on chilling, as the rules divide them among the open valves. This
// checks `valves.Division`, so the two must stay apart.
spec data Sharing { plant: Plant, valves: List<Valve>, share: Volume, part: Volume }

spec fn Plant.sharing(self, settings: [Valve]) -> Sharing {
  count = max(settings.count(valve => valve is :sharing), 1)
  rest = max(@layout.flow() - settings.sum(valve => valve.trickle()), 0)
  Sharing { plant: self, valves: settings, share: rest / count, part: @chilling_limit() / count }
}

// All that the held valves draw.
spec fn Sharing.trickled(self) -> Int { @valves.sum(valve => valve.trickle()) }

// The valve has a share, which would spend more than its part on chilling this pipe.
spec fn Sharing.would_overspend(self, index: Int, pipe: Pipe) -> Bool {
  vessel = @plant.vessels.get(index) else return false
  @valves.get(index) == Valve.sharing
    and vessel.branch < pipe.branch_count()
    and @share > @part
    and pipe.chill_cost(vessel.branch) > @part
}

spec fn Sharing.offer(self, index: Int, pipe: Pipe) -> Volume {
  valve = @valves.get(index) else return 0
  if valve is not :sharing { return valve.trickle() }
  if @would_overspend(index, pipe) { @part } else { @share }
}

// The pipe as the valves before this one have left it.
spec fn Sharing.pipe_at(self, index: Int) -> Pipe {
  previous = @plant.vessels.get(index - 1) else return @plant.pipe
  pipe = @pipe_at(index - 1)
  pipe.after_carrying(previous.branch, @offer(index - 1, pipe))
}

spec fn Sharing.is_throttled(self, index: Int) -> Bool { @would_overspend(index, @pipe_at(index)) }

spec fn Sharing.is_waiting_for_air(self, index: Int) -> Bool { @is_throttled(index) and @part == 0 }

spec fn Sharing.offered_before(self, end: Int) -> Int {
  range_list(0, end).sum(index => @offer(index, @pipe_at(index)))
}
