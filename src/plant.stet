// The whole simulated installation.
import server/store
import ./grouping
import ./layout { Address, Layout }
import ./pipe { Pipe }
import ./room { Room, RoomCommand }
import ./units { Volume }
import ./valves
import ./vessel { VesselCommand, Vessel }

pub type Plant {
  pub readonly layout: Layout,
  pub readonly room: Room,
  pub readonly vessels: List<Vessel>,
  pub readonly pipe: Pipe,
  pub readonly seconds: Int = 0,     // the simulated time that has passed
  pub readonly delivered: i128 = 0,  // all the liquid that has reached a vessel
  pub readonly vented: i128 = 0,     // all the liquid that has gone on chilling the pipe
}
  // Neither time nor anything that's done to a vessel ends a lockout.
  claim every method except [command_room] {
    if old @room.is_locked_out() { @room.is_locked_out() }
  }

pub Plant is store.Row

pub fn Plant.new(layout: Layout) -> Plant {
  var vessels = List<Vessel>()
  for index, branch in layout.branches {
    for rating in branch.vessels { vessels.push(Vessel(rating, index)) }
  }

  Plant { layout, room: Room(layout.room), vessels, pipe: Pipe(layout) }
}

// Returns the vessel's position in `vessels`.
pub fn Plant.find_vessel(self, address: Int) -> Size? {
  @vessels.find_where(vessel => vessel.rating.address == address)
}

// The vessels whose insulation seems to be failing.
pub fn Plant.suspects(self) -> List<Address> {
  @vessels.filter(vessel => vessel.evidence.is_suspect()).map(vessel => vessel.rating.address)
}

pub fn Plant.open_valves(self) -> List<Bool> { valves.decide(@vessels, @pipe, @room.supply) }

pub fn Plant.command_vessel(edit self, index: Size, command: VesselCommand) {
  require index < @vessels.size

  @vessels[index].apply(command)
}

pub fn Plant.command_room(edit self, command: RoomCommand) { @room.apply(command) }

pub fn Plant.run_for(edit self, seconds: Size) {
  for _ in 0..seconds { @tick() }
}

fn Plant.tick(edit self) {
  grouping.extend_group(edit @vessels, @pipe)
  boiled = @move_liquid()
  @pipe.tick()
  @room.tick(boiled)
  @seconds += 1
}

// Shares a second's supply equally among the open valves, and lets each vessel boil for a second.
// Returns all the liquid that turned to gas.
fn Plant.move_liquid(edit self) -> Size {
  is_open = @open_valves()
  open_count = is_open.count(each => each)
  var boiled = 0
  for index in 0..@vessels.size {
    var inflow = 0
    if is_open[index] {
      share = @layout.flow() / open_count
      arriving = @pipe.carry(@vessels[index].branch, share)

      // A valve shuts the moment that its vessel is full, so the rest is never drawn.
      inflow = min(arriving, @vessels[index].headroom())
      @delivered += inflow
      @vented += share - arriving
      boiled += share - arriving
    }

    boiled += @vessels[index].tick(inflow)
  }

  boiled
}
