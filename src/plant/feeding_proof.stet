// The proof that a second keeps the rules in rules.stet: what holds as `Plant.feed_vessels` goes
// from one vessel to the next, and why that's enough.
part of plant

// The code has divided the supply as the rules do, and no held valve will chill anything.
spec fn is_as_specified(division: Division, sharing: Sharing) -> Bool {
  plant = sharing.plant
  division.valves.size == plant.vessels.size
    and sharing.trickled() <= plant.layout.flow()
    and every index, valve in division.valves {
      match valve {
        :shut => true
        :holding(trickle) => trickle > 0 and plant.pipe.chill_cost(plant.vessels[index].branch) == 0
        :sharing => division.share == sharing.share > 0 and division.part == sharing.part
      }
    }
}

// The feeding as a whole kept to the limit and the supply, and drew only through an open valve.
spec fn Plant.drew_within_bounds(self, sharing: Sharing) -> Bool {
  before = sharing.plant
  0 <= @vented - before.vented <= before.chilling_limit()
    and @drawn_since(before) <= @layout.flow()
    and (@drawn_since(before) == 0 or sharing.valves.any(valve => valve.is_open()))
}

// The first `count` vessels have had their turns, and `boiled` has turned to gas.
spec fn Plant.has_fed(self, sharing: Sharing, count: Int, boiled: Int) -> Bool {
  before = sharing.plant
  @blames_no_sound_vessel_since(before)
    and @blamed_no_open_lid(before)
    and every index, vessel in before.vessels {
      if index < count {
        @vessels[index].has_counted_second(vessel) and @vessels[index].branch == vessel.branch
      } else {
        identical(@vessels[index], vessel)
      }
    }
    and @has_accounted(before, count, boiled)
    and @has_drawn(sharing, count)
    and @has_served(sharing, count)
    and @has_chilled(sharing, count)
}

// Where the liquid has gone so far.
spec fn Plant.has_accounted(self, before: Plant, count: Int, boiled: Int) -> Bool {
  @delivered == before.delivered + @vessels[..count].sum(vessel => vessel.inflow)
    and @pipe.has_only_carried_since(before.pipe)
    and @vented == before.vented + @pipe.chilling_since(before.pipe)
    and boiled == @boiled_since(before)
}

// Each open valve has drawn its trickle, its share or its part, unless its vessel filled up.
spec fn Plant.has_drawn(self, sharing: Sharing, count: Int) -> Bool {
  before = sharing.plant
  turns = sharing.valves[..count].count(valve => valve is :sharing)
  trickled = sharing.valves[..count].sum(valve => valve.trickle())
  offered = sharing.offered_before(count)
  identical(@pipe, sharing.pipe_at(count))
    and 0 <= @vented - before.vented <= turns * sharing.part
    and 0 <= @drawn_since(before) <= offered <= trickled + turns * sharing.share
    and (@drawn_since(before) == offered or any done in 0..count {
      sharing.valves[done].is_open() and @vessels[done].inflow == before.vessels[done].headroom()
    })
}

// Each vessel has had what its valve lets through.
spec fn Plant.has_served(self, sharing: Sharing, count: Int) -> Bool {
  before = sharing.plant
  every done in 0..count {
    if sharing.valves[done] is :shut or sharing.is_throttled(done) { @vessels[done].inflow == 0 }
  }
    and every done, vessel in before.vessels[..count] {
      if sharing.valves[done] is :sharing
          and vessel.headroom() > 0
          and not sharing.is_waiting_for_air(done) {
        @pipe.is_carrying(@vessels[done].branch) and is_served(@vessels[done], @pipe, before.pipe)
      }
    }
    and every done, vessel in before.vessels[..count] {
      if sharing.valves[done] is :sharing and not sharing.is_throttled(done) {
        has_had_share(@vessels[done].inflow, sharing.share, vessel, before.pipe)
      }
    }
    and every done, vessel in before.vessels[..count] {
      if sharing.valves[done] is :holding(trickle) {
        @vessels[done].inflow == min(trickle, vessel.headroom())
      }
    }
}

// The pipe has got no warmer, and only the branches with an open valve have got colder.
spec fn Plant.has_chilled(self, sharing: Sharing, count: Int) -> Bool {
  before = sharing.plant
  every branch in 0..@pipe.branch_count() {
    @pipe.chill_cost(branch) <= before.pipe.chill_cost(branch)
  }
    and every done, vessel in before.vessels[..count] {
      if sharing.valves[done].is_open() and before.pipe.chill_cost(vessel.branch) == 0 {
        @pipe.is_carrying(vessel.branch)
      }
    }
    and every branch in 0..before.pipe.branch_count() {
      @pipe.branch_chill_cost(branch) >= before.pipe.branch_chill_cost(branch)
        or any index, vessel in before.vessels {
          vessel.branch == branch and sharing.valves[index].is_open()
        }
    }
}

// `fed` is the plant just after the feeding, and `after` is that at the end of the second.
proof fn feeding_keeps_the_rules(
  before: Plant,
  sharing: Sharing,
  fed: Plant,
  boiled: Int,
  after: Plant,
) {
  require sharing.plant.has_only_grouped_since(before)
  require sharing.plant.valves() == sharing.valves
  require fed.has_fed(sharing, fed.vessels.size, boiled) and fed.drew_within_bounds(sharing)
  require after.has_only_warmed_since(fed)

  claim if before.is_routine() { after.served_the_group(before, sharing) }
  claim if before.room.supply is :cautious { after.chilled_cautiously(before) }
  claim before.room.is_locked_out() or after.kept_the_chill(sharing.plant)
  claim after.drew_what_was_offered(before, sharing)

  valves_suit_the_rules(before, sharing.plant, sharing.valves)
}

spec fn Plant.has_only_warmed_since(self, fed: Plant) -> Bool {
  identical(@vessels, fed.vessels)
    and @delivered == fed.delivered
    and @vented == fed.vented
    and @pipe.branch_count() == fed.pipe.branch_count()
    and every branch in 0..@pipe.branch_count() {
      @pipe.branch_chill_cost(branch) >= fed.pipe.branch_chill_cost(branch)
        and (not fed.pipe.is_carrying(branch)
          or @pipe.chill_cost(branch) == fed.pipe.chill_cost(branch))
    }
}

// What the rules need to know of the valves, in terms of the vessels before any joined the group.
proof fn valves_suit_the_rules(before: Plant, ready: Plant, settings: [Valve]) {
  require ready.has_only_grouped_since(before)
  require ready.valves() == settings

  claim if before.is_urgent() {
    every index, vessel in before.vessels {
      (settings[index] is :sharing) == vessel.is_below_minimum()
    }
  }

  claim if before.is_routine() {
    every index, vessel in before.vessels {
      if vessel.demand is :grouped and before.pipe.is_cold(vessel.branch) {
        settings[index] is :sharing
      }
    }
  }

  claim if before.room.supply is :cautious {
    every index, vessel in before.vessels {
      if settings[index].is_open() { before.is_cold_or_urgent(vessel.branch) }
    }
  }

  claim before.room.is_locked_out() or every index, vessel in ready.vessels {
    if vessel.demand is :grouped and ready.pipe.chill_cost(vessel.branch) == 0 {
      settings[index].is_open()
    }
  }
}

spec fn Plant.has_only_grouped_since(self, before: Plant) -> Bool {
  identical(self, Plant { ..before, vessels: @vessels })
    and @vessels.size == before.vessels.size
    and @low_count() == before.low_count()
    and @stored() == before.stored()
    and every index, vessel in before.vessels {
      @vessels[index].differs_only_in_demand(vessel)
        and (vessel.demand is not :grouped or @vessels[index].demand is :grouped)
    }
}
