// The whole simulated installation.
import server/store
import ./grouping
import ./insulation
import ./layout { Address, Layout, max_address }
import ./pipe { Pipe }
import ./room { Room, RoomCommand }
import ./units { Volume }
import ./valves { Valve }
import ./vessel { VesselCommand, Vessel }

pub type Plant {
  pub readonly layout: Layout,
  pub readonly room: Room,
  pub readonly vessels: List<Vessel>,
  pub readonly pipe: Pipe,
  pub readonly seconds: Int = 0,     // the simulated time that has passed
  pub readonly delivered: i128 = 0,  // all the liquid that has reached a vessel
  pub readonly vented: i128 = 0,     // all the liquid that has gone on chilling the pipe
} where vessels.size <= max_address
  claim every vessel in @vessels { vessel.branch < @pipe.branch_count() }

  // Neither time nor anything that's done to a vessel ends a lockout.
  claim every method except [command_room] {
    if old @room.is_locked_out() { @room.is_locked_out() }
  }

  claim every method { @blames_no_sound_vessel_since(old self) }

pub Plant is store.Row

pub fn Plant.new(layout: Layout) -> Plant {
  claim every vessel in result.vessels { vessel.evidence.is_clean() and vessel.heat_leak == 100 }

  var vessels = List<Vessel>()
  for index, branch in layout.branches {
    for rating in branch.vessels { vessels.push(Vessel(rating, index)) }
  }

  Plant { layout, room: Room(layout.room), vessels, pipe: Pipe(layout) }
}

// Returns the vessel's position in `vessels`.
pub fn Plant.find_vessel(self, address: Int) -> Size? {
  @vessels.find_where(vessel => vessel.rating.address == address)
}

// The vessels whose insulation seems to be failing.
pub fn Plant.suspects(self) -> List<Address> {
  @vessels.filter(vessel => vessel.evidence.is_suspect()).map(vessel => vessel.rating.address)
}

// Each vessel's valve, for the group as it stands. A second begins by taking in any newcomers, so a
// monitor only sees their valves open once that second is over.
pub fn Plant.valves(self) -> List<Valve> {
  valves.decide(@vessels, @pipe, @room.supply, @layout.flow())
}

pub fn Plant.command_vessel(edit self, index: Size, command: VesselCommand) {
  require index < @vessels.size

  @vessels[index].apply(command)
}

pub fn Plant.command_room(edit self, command: RoomCommand) { @room.apply(command) }

pub fn Plant.run_for(edit self, seconds: Size) {
  claim @seconds == old @seconds + seconds
  claim if old @room.is_locked_out() { @delivered == old @delivered and @vented == old @vented }

  // Time damages no insulation, and adds no evidence against a vessel whose lid is open.
  claim every index, vessel in old @vessels {
    @vessels[index].heat_leak == vessel.heat_leak
      and (not vessel.is_lid_open or @vessels[index].evidence == vessel.evidence)
      and (not vessel.is_lid_open or @vessels[index].gross_seconds <= vessel.gross_seconds)
  }

  for _ in 0..seconds {
    // The proof is much slower if it has to find this for itself.
    invariant if old @room.is_locked_out() {
      @room.is_locked_out() and @delivered == old @delivered and @vented == old @vented
    }

    @tick()
  }
}

// Simulates one second. Held vessels draw their trickles, and the other open valves have equal
// shares of the rest of the supply, and equal parts of the chilling that the room's air can take.
fn Plant.tick(edit self) {
  spec before = old self
  spec ready = before.with_newcomers()
  spec group = ready.vessels
  spec sharing = before.sharing(ready.valves(), before.chilling_limit())

  claim @vessels.size == before.vessels.size

  // Every vessel's loss is counted in every second, even during a fill or a lockout.
  claim every index, vessel in before.vessels { @vessels[index].has_counted_second(vessel) }

  // Nothing that moves a valve asks whether a vessel is suspect.
  claim never uses insulation.Evidence.is_suspect

  // During a lockout, no nitrogen is drawn and none reaches a vessel.
  claim if before.room.is_locked_out() {
    @delivered == before.delivered
      and @vented == before.vented
      and every vessel in @vessels { vessel.inflow == 0 }
  }

  // Otherwise a vessel is served in every second that it begins below its minimum, unless it's
  // throttled to nothing.
  claim before.room.is_locked_out() or every index, vessel in before.vessels {
    if vessel.is_below_minimum() and not sharing.is_waiting_for_air(index) {
      is_served(@vessels[index], @pipe, before.pipe)
    }
  }

  // Each of those that isn't throttled gets its share of the supply, less at most what chills its
  // own pipe, unless that would overfill it.
  claim before.room.is_locked_out() or every index, vessel in before.vessels {
    if vessel.is_below_minimum() and not sharing.is_throttled(index) {
      has_had_share(@vessels[index].inflow, sharing.share, vessel, before.pipe)
    }
  }

  // They split the limit with no other vessel, and the supply with none but the held ones, who
  // leave them at least nine tenths of it.
  spec is_urgent = not before.room.is_locked_out() and before.low_count() > 0
  claim if is_urgent {
    sharing.part == before.chilling_limit() / before.low_count()
      and sharing.share == (@layout.flow() - sharing.trickled()) / before.low_count()
      and 10 * sharing.trickled() <= @layout.flow()
      and every index, vessel in before.vessels {
        (sharing.valves[index] is :sharing) == vessel.is_below_minimum()
      }
  }

  // Each held valve draws its trickle, each throttled one its part, and each other open one its
  // share, unless a vessel is filled to the top.
  claim @drawn_since(before) == sharing.offered_before(before.vessels.size)
    or any index, vessel in before.vessels {
      sharing.valves[index].is_open() and @vessels[index].inflow == vessel.headroom()
    }

  // All that a throttled valve draws goes on chilling.
  claim every index, vessel in @vessels {
    if sharing.is_throttled(index) { vessel.inflow == 0 }
  }

  // While any vessel is below its minimum, each held one gets what it lost in the last second, up
  // to an equal part of a tenth of the supply. Not a drop goes to any other that has its minimum.
  spec held_count = group.count(vessel => valves.is_held(vessel, before.pipe))
  claim if is_urgent {
    every index, vessel in group {
      if valves.is_held(vessel, before.pipe) {
        @vessels[index].inflow
          == min(min(vessel.loss_per_second(), @layout.flow() / 10 / held_count), vessel.headroom())
      } else {
        vessel.is_below_minimum() or @vessels[index].inflow == 0
      }
    }
  }

  // With no lockout and no vessel below its minimum, the group is served on each cold branch,
  // except through a valve that's throttled to nothing.
  claim before.room.is_locked_out()
    or before.low_count() > 0
    or every index, vessel in before.vessels {
      if vessel.demand is :grouped
          and vessel.headroom() > 0
          and before.pipe.is_cold(vessel.branch)
          and not sharing.is_waiting_for_air(index) {
        is_served(@vessels[index], @pipe, before.pipe)
      }
    }

  // No chill is thrown away. Outside a lockout, a pipe with no warmth left never warms while it has
  // a vessel in the group.
  claim before.room.is_locked_out() or every vessel in group {
    if vessel.demand is :grouped and before.pipe.chill_cost(vessel.branch) == 0 {
      @pipe.chill_cost(vessel.branch) == 0
    }
  }

  // A cautious supply chills no warm branch, except one with a vessel below its minimum. If that
  // leaves it no branch, it doesn't chill the trunk either.
  claim if before.room.supply is :cautious {
    every branch in 0..before.pipe.branch_count() {
      before.is_cold_or_urgent(branch)
        or @pipe.branch_chill_cost(branch) >= before.pipe.branch_chill_cost(branch)
    }
  }

  claim if before.room.supply is :cautious and @drawn_since(before) > 0 {
    any vessel in before.vessels { before.is_cold_or_urgent(vessel.branch) }
  }

  // Chilling alone never takes the oxygen below the floor, and there's none at or under it.
  claim @vented == before.vented
    or before.room.diluted(before.room.oxygen, @vented - before.vented) >= before.oxygen_floor()
  claim if before.room.oxygen <= before.oxygen_floor() { @vented == before.vented }

  // What's counted as delivered is exactly what the vessels received.
  claim @delivered == before.delivered + @vessels.sum(vessel => vessel.inflow)

  // What's counted as spent on chilling is exactly what made the pipe colder.
  claim @vented == before.vented + @pipe.chilling_since(before.pipe)

  // No more is drawn than the supply gives.
  claim 0 <= @drawn_since(before) <= @layout.flow()

  // All the gas from chilling and boil-off goes into the room's air.
  claim @room.oxygen == before.room.oxygen_after_second(@boiled_since(before))

  // The second counts once towards the end of caution, if the air allows.
  claim @room.has_counted_second(before.room)

  @take_in_newcomers()
  division = valves.divide(@valves(), @layout.flow(), @room, @vessels)
  spec settings = division.valves
  spec share = division.share
  spec part = division.part
  spec sharing_count = settings.count(valve => valve is :sharing)
  spec rest = @layout.flow() - settings.sum(valve => valve.trickle())
  prove settings == sharing.valves
  prove if is_urgent {
    every index, vessel in before.vessels {
      (settings[index] is :sharing) == vessel.is_below_minimum()
    }
  }

  prove if is_urgent { sharing_count == before.low_count() }
  prove before.room.is_locked_out() or is_urgent or every index, vessel in before.vessels {
    if vessel.demand is :grouped and before.pipe.is_cold(vessel.branch) {
      settings[index] is :sharing
    }
  }

  prove @chilling_limit() == before.chilling_limit()
  prove if sharing_count > 0 {
    part == sharing.part and share == sharing.share and share > 0
  }

  prove sharing_count * share <= rest
  prove every valve in settings {
    if valve is :sharing { sharing_count > 0 }
  }

  prove every valve in settings {
    if valve is :holding(trickle) { trickle > 0 }
  }

  var boiled = 0
  for index in 0..@vessels.size {
    // Where the liquid has gone so far.
    invariant @delivered == before.delivered + @vessels[..index].sum(vessel => vessel.inflow)
    invariant @pipe.has_only_carried_since(before.pipe)
    invariant @vented == before.vented + @pipe.chilling_since(before.pipe)
    invariant boiled == @boiled_since(before)

    // Each open valve has drawn its trickle, its share or its part, unless its vessel filled up.
    spec turns = settings[..index].count(valve => valve is :sharing)
    spec trickled = settings[..index].sum(valve => valve.trickle())
    spec offered = sharing.offered_before(index)

    invariant identical(@pipe, sharing.pipe_at(index))
    invariant 0 <= @vented - before.vented <= turns * part
    invariant 0 <= @drawn_since(before) <= offered <= trickled + turns * share
    invariant @drawn_since(before) == offered or any done in 0..index {
      settings[done].is_open() and @vessels[done].inflow == before.vessels[done].headroom()
    }

    // Nothing has got past a valve that's shut or throttled.
    invariant every done in 0..index {
      if settings[done] is :shut or sharing.is_throttled(done) { @vessels[done].inflow == 0 }
    }

    // The vessels with open valves have been served, by a pipe that has got no warmer.
    invariant every branch in 0..@pipe.branch_count() {
      @pipe.chill_cost(branch) <= before.pipe.chill_cost(branch)
    }

    invariant every done, vessel in before.vessels[..index] {
      if settings[done] is :sharing
          and vessel.headroom() > 0
          and not sharing.is_waiting_for_air(done) {
        @pipe.is_carrying(@vessels[done].branch) and is_served(@vessels[done], @pipe, before.pipe)
      }
    }

    invariant every done, vessel in before.vessels[..index] {
      if settings[done] is :sharing and not sharing.is_throttled(done) {
        has_had_share(@vessels[done].inflow, share, vessel, before.pipe)
      }
    }

    invariant every done, vessel in before.vessels[..index] {
      if settings[done] is :holding(trickle) {
        @vessels[done].inflow == min(trickle, vessel.headroom())
      }
    }

    invariant every done, vessel in before.vessels[..index] {
      if settings[done].is_open() and before.pipe.chill_cost(vessel.branch) == 0 {
        @pipe.is_carrying(vessel.branch)
      }
    }

    invariant if before.room.supply is :cautious {
      every branch in 0..before.pipe.branch_count() {
        before.is_cold_or_urgent(branch)
          or @pipe.branch_chill_cost(branch) >= before.pipe.branch_chill_cost(branch)
      }
    }

    invariant @blames_no_sound_vessel_since(before)

    var inflow = 0
    if division.valves[index].is_open() {
      branch = @vessels[index].branch
      sent = division.sent_by(index, @pipe.chill_cost(branch))
      arriving = @pipe.carry(branch, sent)

      // A valve shuts the moment that its vessel is full, so the rest is never drawn.
      inflow = min(arriving, @vessels[index].headroom())
      @delivered += inflow
      @vented += sent - arriving
      boiled += sent - arriving
    }

    boiled += @vessels[index].tick(inflow)
  }

  prove 0 <= @vented - before.vented <= before.chilling_limit()
  prove @drawn_since(before) <= sharing.trickled() + sharing_count * share
  prove if @drawn_since(before) > 0 { settings.any(valve => valve.is_open()) }
  @pipe.tick()
  @room.tick(boiled)
  @seconds += 1
}

fn Plant.take_in_newcomers(edit self) { grouping.extend_group(edit @vessels, @pipe) }

// ## Terms for claims

// Each vessel that had sound insulation, and nothing against it, still has nothing against it.
pub spec fn Plant.blames_no_sound_vessel_since(self, earlier: Plant) -> Bool {
  @vessels.size == earlier.vessels.size and every index, vessel in earlier.vessels {
    if vessel.evidence.is_clean() and vessel.heat_leak <= 150 {
      @vessels[index].evidence.is_clean()
    }
  }
}

// Liquid has reached the vessel in this second, or else its pipe has got colder.
spec fn is_served(vessel: Vessel, pipe: Pipe, pipe_before: Pipe) -> Bool {
  vessel.inflow > 0 or pipe.chill_cost(vessel.branch) < pipe_before.chill_cost(vessel.branch)
}

pub spec fn Plant.low_count(self) -> Int { @vessels.count(vessel => vessel.is_below_minimum()) }

spec fn Plant.chilling_limit(self) -> Volume {
  @room.chilling_limit(has_low_vessel: @low_count() > 0)
}

spec fn Plant.oxygen_floor(self) -> Int { @room.floor(has_low_vessel: @low_count() > 0) }

// The vessel and the pipe are as they were at the start of the second.
spec fn has_had_share(inflow: Int, share: Int, vessel: Vessel, pipe: Pipe) -> Bool {
  min(share - pipe.chill_cost(vessel.branch), vessel.headroom()) <= inflow <= share
}

spec fn Plant.is_cold_or_urgent(self, branch: Size) -> Bool {
  not @pipe.has_warm_section(branch)
    or any vessel in @vessels { vessel.branch == branch and vessel.is_below_minimum() }
}

// The liquid that has left the supply.
spec fn Plant.drawn_since(self, earlier: Plant) -> Int {
  @delivered - earlier.delivered + @vented - earlier.vented
}

// The liquid that's in the vessels.
spec fn Plant.stored(self) -> Int { @vessels.sum(vessel => vessel.level) }

// Whatever was in a vessel or has been drawn since, and isn't in a vessel now.
spec fn Plant.boiled_since(self, earlier: Plant) -> Int {
  earlier.stored() + @drawn_since(earlier) - @stored()
}

// The plant as the coming second finds it.
spec fn Plant.with_newcomers(self) -> Plant {
  var plant = self
  plant.take_in_newcomers()
  plant
}

// How a second's supply and its limit on chilling are divided among the open valves.
spec data Sharing { plant: Plant, valves: List<Valve>, share: Volume, part: Volume }

spec fn Plant.sharing(self, settings: [Valve], limit: Volume) -> Sharing {
  count = max(settings.count(valve => valve is :sharing), 1)
  rest = max(@layout.flow() - settings.sum(valve => valve.trickle()), 0)
  Sharing { plant: self, valves: settings, share: rest / count, part: limit / count }
}

// All that the held valves draw.
spec fn Sharing.trickled(self) -> Int { @valves.sum(valve => valve.trickle()) }

// The valve has a share, which would spend more than its part on chilling this pipe.
spec fn Sharing.would_overspend(self, index: Int, pipe: Pipe) -> Bool {
  vessel = @plant.vessels.get(index) else return false
  @valves.get(index) == Valve.sharing
    and vessel.branch < pipe.branch_count()
    and @share > @part
    and pipe.chill_cost(vessel.branch) > @part
}

spec fn Sharing.offer(self, index: Int, pipe: Pipe) -> Volume {
  valve = @valves.get(index) else return 0
  if valve is not :sharing { return valve.trickle() }
  if @would_overspend(index, pipe) { @part } else { @share }
}

// The pipe as the valves before this one have left it.
spec fn Sharing.pipe_at(self, index: Int) -> Pipe {
  previous = @plant.vessels.get(index - 1) else return @plant.pipe
  pipe = @pipe_at(index - 1)
  pipe.after_carrying(previous.branch, @offer(index - 1, pipe))
}

spec fn Sharing.is_throttled(self, index: Int) -> Bool { @would_overspend(index, @pipe_at(index)) }

spec fn Sharing.is_waiting_for_air(self, index: Int) -> Bool { @is_throttled(index) and @part == 0 }

spec fn Sharing.offered_before(self, end: Int) -> Int {
  range_list(0, end).sum(index => @offer(index, @pipe_at(index)))
}
