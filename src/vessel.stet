// One sample vessel and the liquid in it.
import server/store
import ./layout { VesselRating }
import ./units { Volume }

pub type Vessel {
  pub readonly rating: VesselRating,
  pub readonly branch: Size,  // counted from 0
  pub readonly level: Volume,
  latest_loss: Volume,  // how far the level was last seen to fall in a second
}
  // A vessel is never overfilled.
  claim @level <= @rating.capacity()
  claim @latest_loss > 0

pub Vessel is store.Row

pub fn Vessel.new(rating: VesselRating, branch: Size) -> Vessel {
  Vessel { rating, branch, level: rating.capacity(), latest_loss: rating.boil_off() }
}

// How long the level would take to fall to `mark`, if it went on falling as it is now.
pub fn Vessel.seconds_until(self, mark: Volume) -> Int { max(@level - mark, 0) / @latest_loss }

pub fn Vessel.tick(edit self) {
  loss = min(@rating.boil_off(), @level)
  @level -= loss
  if @level > 0 { @latest_loss = loss }
}
