// One sample vessel and the liquid in it.
import server/store
import ./layout { VesselRating }
import ./units { Volume }

pub type Vessel {
  pub readonly rating: VesselRating,
  pub readonly branch: Size,  // counted from 0
  pub readonly level: Volume,
}
  // A vessel is never overfilled.
  claim @level <= @rating.capacity()

pub Vessel is store.Row

pub fn Vessel.new(rating: VesselRating, branch: Size) -> Vessel {
  Vessel { rating, branch, level: rating.capacity() }
}
