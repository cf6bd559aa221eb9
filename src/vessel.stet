// One sample vessel and the liquid in it.
import server/store
import ./layout { VesselRating }
import ./units { minute, Volume }

// An open lid adds this many times the rated boil-off. Once it's closed, that fades steadily away.
const open_lid_factor = 8
const lid_fade_time = 10 * minute

type FadeTime = Int where 0 <= it <= lid_fade_time

// The heat that gets through the walls, as a percentage of what sound insulation lets through.
pub type HeatLeak = Int where 100 <= it <= 5_000

pub type Command = open_lid | close_lid | set_heat_leak(HeatLeak)

pub type Vessel {
  pub readonly rating: VesselRating,
  pub readonly branch: Size,  // counted from 0
  pub readonly level: Volume,
  pub readonly heat_leak: HeatLeak = 100,
  pub readonly is_lid_open: Bool = false,
  lid_heat: FadeTime = 0,  // the seconds until the heat that came in by the lid is gone
  latest_loss: Volume,     // how far the level was last seen to fall in a second
}
  // A vessel is never overfilled.
  claim @level <= @rating.capacity()
  claim @latest_loss > 0

pub Vessel is store.Row

pub fn Vessel.new(rating: VesselRating, branch: Size) -> Vessel {
  Vessel { rating, branch, level: rating.capacity(), latest_loss: rating.boil_off() }
}

// How long the level would take to fall to `mark`, if it went on falling as it is now.
pub fn Vessel.seconds_until(self, mark: Volume) -> Int { max(@level - mark, 0) / @latest_loss }

pub fn Vessel.apply(edit self, command: Command) {
  match command {
    :open_lid => {
      @is_lid_open = true
      @lid_heat = lid_fade_time
    }
    :close_lid => @is_lid_open = false
    :set_heat_leak(percent) => @heat_leak = percent
  }
}

pub fn Vessel.tick(edit self) {
  loss = min(@wall_boil_off() + @lid_boil_off(), @level)
  @level -= loss
  if @level > 0 { @latest_loss = loss }
  if not @is_lid_open and @lid_heat > 0 { @lid_heat -= 1 }
}

fn Vessel.wall_boil_off(self) -> Volume { @rating.boil_off() * @heat_leak / 100 }

fn Vessel.lid_boil_off(self) -> Volume {
  @rating.boil_off() * open_lid_factor * @lid_heat / lid_fade_time
}
