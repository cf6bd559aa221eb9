// The whole simulated installation.
import server/store
import ./layout { Address, Layout }
import ./vessel { Command, Vessel }

pub type Plant { pub readonly layout: Layout, pub readonly vessels: List<Vessel> }

pub Plant is store.Row

pub fn Plant.new(layout: Layout) -> Plant {
  var vessels = List<Vessel>()
  for index, branch in layout.branches {
    for rating in branch.vessels { vessels.push(Vessel(rating, index)) }
  }

  Plant { layout, vessels }
}

// Returns the vessel's position in `vessels`.
pub fn Plant.find_vessel(self, address: Int) -> Size? {
  @vessels.find_where(vessel => vessel.rating.address == address)
}

// The vessels whose insulation seems to be failing.
pub fn Plant.suspects(self) -> List<Address> {
  @vessels.filter(vessel => vessel.evidence.is_suspect()).map(vessel => vessel.rating.address)
}

pub fn Plant.command_vessel(edit self, index: Size, command: Command) {
  require index < @vessels.size

  @vessels[index].apply(command)
}

pub fn Plant.run_for(edit self, seconds: Size) {
  for _ in 0..seconds { @tick() }
}

fn Plant.tick(edit self) {
  for edit vessel in @vessels { vessel.tick() }
}
