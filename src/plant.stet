// The whole simulated installation.
part plant/rules, plant/feeding_proof

import server/store
import ./grouping
import ./insulation
import ./layout { Address, Layout, max_address }
import ./pipe { Pipe }
import ./room { Room, RoomCommand }
import ./units { Volume }
import ./valves { Division, Valve }
import ./vessel { VesselCommand, Vessel }

pub type Plant {
  pub readonly layout: Layout,
  pub readonly room: Room,
  pub readonly vessels: List<Vessel>,
  pub readonly pipe: Pipe,
  pub readonly seconds: Int = 0,     // the simulated time that has passed
  pub readonly delivered: i128 = 0,  // all the liquid that has reached a vessel
  pub readonly vented: i128 = 0,     // all the liquid that has gone on chilling the pipe
} where vessels.size <= max_address
  claim every vessel in @vessels { vessel.branch < @pipe.branch_count() }

  // Neither time nor anything that's done to a vessel ends a lockout.
  claim every method except [command_room] {
    if old @room.is_locked_out() { @room.is_locked_out() }
  }

  claim every method { @blames_no_sound_vessel_since(old self) }

pub Plant is store.Row

pub fn Plant.new(layout: Layout) -> Plant {
  claim every vessel in result.vessels { vessel.evidence.is_clean() and vessel.heat_leak == 100 }

  var vessels = List<Vessel>()
  for index, branch in layout.branches {
    for rating in branch.vessels { vessels.push(Vessel(rating, index)) }
  }

  Plant { layout, room: Room(layout.room), vessels, pipe: Pipe(layout) }
}

// Returns the vessel's position in `vessels`.
pub fn Plant.find_vessel(self, address: Int) -> Size? {
  @vessels.find_where(vessel => vessel.rating.address == address)
}

// The vessels whose insulation seems to be failing.
pub fn Plant.suspects(self) -> List<Address> {
  @vessels.filter(vessel => vessel.evidence.is_suspect()).map(vessel => vessel.rating.address)
}

// Each vessel's valve, for the group as it stands. A second begins by taking in any newcomers, so a
// monitor only sees their valves open once that second is over.
pub fn Plant.valves(self) -> List<Valve> {
  valves.decide(@vessels, @pipe, @room.supply, @layout.flow())
}

pub fn Plant.command_vessel(edit self, index: Size, command: VesselCommand) {
  require index < @vessels.size

  @vessels[index].apply(command)
}

pub fn Plant.command_room(edit self, command: RoomCommand) { @room.apply(command) }

pub fn Plant.run_for(edit self, seconds: Size) {
  claim @seconds == old @seconds + seconds
  claim if old @room.is_locked_out() { @delivered == old @delivered and @vented == old @vented }
  claim @blamed_no_open_lid(old self)

  for _ in 0..seconds {
    // The proof is much slower if it has to find this for itself.
    invariant if old @room.is_locked_out() {
      @room.is_locked_out() and @delivered == old @delivered and @vented == old @vented
    }

    @tick()
  }
}

// Simulates one second. plant/rules.stet spells out each rule that's claimed here.
fn Plant.tick(edit self) {
  spec before = old self
  spec ready = before.with_newcomers()
  spec sharing = ready.sharing(ready.valves())

  claim @vessels.size == before.vessels.size
  claim if before.room.is_locked_out() { @drew_nothing(before) }
  claim if before.is_urgent() { before.favours_low_vessels(sharing) }
  claim if before.is_urgent() { @served_low_vessels(before, sharing) }
  claim if before.is_urgent() { @held_the_rest(ready) }
  claim if before.is_routine() { @served_the_group(before, sharing) }
  claim if before.room.supply is :cautious { @chilled_cautiously(before) }
  claim before.room.is_locked_out() or @kept_the_chill(ready)
  claim @drew_what_was_offered(before, sharing)
  claim @kept_to_the_floor(before)
  claim @accounted_for_every_drop(before)
  claim @counted_the_second(before)
  claim @blamed_no_open_lid(before)

  // Nothing that moves a valve asks whether a vessel is suspect.
  claim never uses insulation.Evidence.is_suspect

  @take_in_newcomers()
  division = @divide_supply()
  prove identical(self, ready) and division.valves == sharing.valves
  boiled = @feed_vessels(division)
  spec fed = self
  @pipe.tick()
  @room.tick(boiled)
  @seconds += 1
  proof feeding_keeps_the_rules(before, sharing, fed, boiled, self)
}

fn Plant.take_in_newcomers(edit self) {
  claim @has_only_grouped_since(old self)

  grouping.extend_group(edit @vessels, @pipe)
}

fn Plant.divide_supply(self) -> Division {
  claim is_as_specified(result, @sharing(result.valves))
  claim if @is_urgent() {
    result.valves.count(valve => valve is :sharing) == @low_count()
  }

  valves.divide(@valves(), @layout.flow(), @room, @vessels)
}

// Each vessel in turn draws through its valve, and boils for a second. Returns all the liquid that
// turned to gas, in the pipe and in the vessels.
fn Plant.feed_vessels(edit self, division: Division) -> Size {
  spec before = old self
  spec sharing = before.sharing(division.valves)

  proved require is_as_specified(division, sharing)

  claim @has_fed(sharing, @vessels.size, result)
  claim @drew_within_bounds(sharing)

  var boiled = 0
  for index in 0..@vessels.size {
    invariant @has_fed(sharing, index, boiled)

    var inflow = 0
    if division.valves[index].is_open() {
      branch = @vessels[index].branch
      sent = division.sent_by(index, @pipe.chill_cost(branch))
      arriving = @pipe.carry(branch, sent)

      // A valve shuts the moment that its vessel is full, so the rest is never drawn.
      inflow = min(arriving, @vessels[index].headroom())
      @delivered += inflow
      @vented += sent - arriving
      boiled += sent - arriving
    }

    boiled += @vessels[index].tick(inflow)
  }

  boiled
}
