// The whole simulated installation.
import server/store
import ./layout { Address, Layout }
import ./room { Room, RoomCommand }
import ./vessel { VesselCommand, Vessel }

pub type Plant {
  pub readonly layout: Layout,
  pub readonly room: Room,
  pub readonly vessels: List<Vessel>,
}
  // Neither time nor anything that's done to a vessel ends a lockout.
  claim every method except [command_room] {
    if old @room.is_locked_out() { @room.is_locked_out() }
  }

pub Plant is store.Row

pub fn Plant.new(layout: Layout) -> Plant {
  var vessels = List<Vessel>()
  for index, branch in layout.branches {
    for rating in branch.vessels { vessels.push(Vessel(rating, index)) }
  }

  Plant { layout, room: Room(layout.room), vessels }
}

// Returns the vessel's position in `vessels`.
pub fn Plant.find_vessel(self, address: Int) -> Size? {
  @vessels.find_where(vessel => vessel.rating.address == address)
}

// The vessels whose insulation seems to be failing.
pub fn Plant.suspects(self) -> List<Address> {
  @vessels.filter(vessel => vessel.evidence.is_suspect()).map(vessel => vessel.rating.address)
}

pub fn Plant.command_vessel(edit self, index: Size, command: VesselCommand) {
  require index < @vessels.size

  @vessels[index].apply(command)
}

pub fn Plant.command_room(edit self, command: RoomCommand) { @room.apply(command) }

pub fn Plant.run_for(edit self, seconds: Size) {
  for _ in 0..seconds { @tick() }
}

fn Plant.tick(edit self) {
  var boiled = 0
  for edit vessel in @vessels { boiled += vessel.tick() }
  @room.tick(boiled)
}
