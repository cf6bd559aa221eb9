// One sample vessel and the liquid in it.
import server/store
import ./insulation { Evidence, Observation }
import ./layout { VesselRating }
import ./units { minute, Volume }

// An open lid adds this many times the rated boil-off. Once it's closed, that fades steadily away.
const open_lid_factor = 8
const lid_fade_time = 10 * minute

// Boil-off isn't evidence until the lid has been closed for this long.
const lid_settle_time = 15 * minute

// How long a requested fill waits for company, before it starts a group of its own.
const request_wait_time = 15 * minute

type WaitTime = Int where 0 <= it <= request_wait_time
type FadeTime = Int where 0 <= it <= lid_fade_time
type SettleTime = Int where 0 <= it <= lid_settle_time
type GrossTime = Int where 0 <= it <= insulation.gross_time

// The heat that gets through the walls, as a percentage of what sound insulation lets through.
pub type HeatLeak = Int where 100 <= it <= 5_000

// A vessel that's grouped stays so until it's full.
pub type Demand = idle | requested(seconds_left: WaitTime) | grouped

pub type VesselCommand =
  | request_fill
  | withdraw_request
  | open_lid
  | close_lid
  | set_heat_leak(HeatLeak)

pub type Vessel {
  pub readonly rating: VesselRating,
  pub readonly branch: Size,  // counted from 0
  pub readonly level: Volume,
  pub readonly inflow: Volume = 0,  // in the last second
  pub readonly demand: Demand = :idle,
  pub readonly heat_leak: HeatLeak = 100,
  pub readonly is_lid_open: Bool = false,
  lid_heat: FadeTime = 0,    // the seconds until the heat that came in by the lid is gone
  settling: SettleTime = 0,  // the seconds until boil-off counts as evidence again
  latest_loss: Volume,       // the boil-off in the last second that left any liquid
  pub readonly evidence: Evidence = Evidence(),
  pub readonly gross_seconds: GrossTime = 0,  // counted towards a gross loss
}
  // A vessel is never overfilled.
  claim @level <= @rating.capacity()
  claim @latest_loss > 0

  // The heat from a lid is always gone before boil-off counts again.
  claim @lid_heat <= @settling and (not @is_lid_open or @settling == lid_settle_time)

  // A vessel whose loss is gross is suspect, whatever its hours of evidence say.
  claim @gross_seconds < 300 or @evidence.is_suspect()

  // Whatever is done with its lid, a vessel with sound insulation is never singled out.
  claim every method {
    if old @evidence.is_clean() and old @heat_leak <= insulation.limit_percent {
      @evidence.is_clean()
    }
  }

pub Vessel is store.Row

pub fn Vessel.new(rating: VesselRating, branch: Size) -> Vessel {
  claim result.evidence.is_clean()

  Vessel { rating, branch, level: rating.capacity(), latest_loss: rating.boil_off() }
}

pub fn Vessel.is_below_minimum(self) -> Bool {
  claim result == (@level < @rating.minimum_litres * 1_000_000_000)

  @level < @rating.minimum()
}

pub fn Vessel.headroom(self) -> Volume {
  claim @level + result == @rating.capacity_litres * 1_000_000_000

  @rating.capacity() - @level
}

// The lid is closed, and has been for long enough that its heat is gone.
pub fn Vessel.is_settled(self) -> Bool {
  claim if result { not @is_lid_open }

  @settling == 0
}

pub fn Vessel.join_group(edit self) { @demand = :grouped }

pub fn Vessel.latest_loss(self) -> Volume { @latest_loss }

// How long the level would take to fall to `mark`, at its present boil-off and with no fill.
pub fn Vessel.seconds_until(self, mark: Volume) -> Int { max(@level - mark, 0) / @latest_loss }

pub fn Vessel.apply(edit self, command: VesselCommand) {
  claim @evidence == old @evidence and @level == old @level
  claim @gross_seconds == old @gross_seconds

  match command {
    // Asking again mustn't restart the wait, or a client that asks at every poll would starve.
    :request_fill => if @demand is :idle { @demand = :requested(request_wait_time) }
    :withdraw_request => if @demand is :requested(_) { @demand = :idle }
    :open_lid => {
      @is_lid_open = true
      @lid_heat = lid_fade_time
      @settling = lid_settle_time
    }
    :close_lid => @is_lid_open = false
    :set_heat_leak(percent) => @heat_leak = percent
  }
}

// Returns what boiled away in this second.
pub fn Vessel.tick(edit self, inflow: Volume) -> Volume {
  proved require inflow <= @headroom()

  claim @level == old @level + inflow - result and @inflow == inflow

  // The rate of loss and the reserve are never out of date.
  claim @level == 0 or @latest_loss() == result
  claim @level == 0 or every mark: Volume { @seconds_until(mark) == max(@level - mark, 0) / result }

  // All that's ever counted as evidence is the heat that came through the walls.
  spec is_settled = old @settling == 0
  spec percent_lost = (100 * result).ceil_div((old @rating).boil_off())
  claim if is_settled {
    percent_lost == @heat_leak or (@level == 0 and percent_lost < @heat_leak)
  }

  // Nothing but a lid can hide a loss that's over the limit, and running dry clears no vessel.
  claim @evidence
    == if is_settled and @gross_seconds == 300 {
      (old @evidence).with_second(percent_lost).singled_out()
    } else if is_settled and (percent_lost > 150 or @level > 0) {
      (old @evidence).with_second(percent_lost)
    } else {
      old @evidence
    }

  claim @has_counted_second(old self)

  // Neither a lid nor a fill ever makes a slighter leak count as gross.
  claim if @gross_seconds > old @gross_seconds { @heat_leak > 500 and not @is_lid_open }

  // No fill hides a gross leak from the count, while the vessel has liquid to lose.
  claim if is_settled and @heat_leak > 500 and @level > 0 {
    @gross_seconds > old @gross_seconds or @evidence.is_suspect()
  }

  @inflow = inflow
  @level += inflow
  @update_demand()
  loss = @boil()
  @gross_seconds = insulation.judge_second(edit @evidence, @gross_seconds, @observed(loss))
  @settle_lid()
  loss
}

// A fill ends once the vessel is full, and a request's wait for company runs down.
fn Vessel.update_demand(edit self) {
  if @level == @rating.capacity() { @demand = :idle }
  if @demand is :requested(left) and left > 0 { @demand = :requested(left - 1) }
}

// Takes a second's boil-off from the level, and returns it.
fn Vessel.boil(edit self) -> Volume {
  loss = min(@wall_boil_off() + @lid_boil_off(), @level)
  @level -= loss
  if @level > 0 { @latest_loss = loss }
  loss
}

fn Vessel.wall_boil_off(self) -> Volume { @rating.boil_off() * @heat_leak / 100 }

fn Vessel.lid_boil_off(self) -> Volume {
  @rating.boil_off() * open_lid_factor * @lid_heat / lid_fade_time
}

fn Vessel.observed(self, loss: Volume) -> Observation {
  percent = (loss * 100).ceil_div(@rating.boil_off())
  Observation { percent, is_dry: @level == 0, is_settled: @is_settled() }
}

fn Vessel.settle_lid(edit self) {
  if @is_lid_open { return }
  @lid_heat = max(@lid_heat - 1, 0)
  @settling = max(@settling - 1, 0)
}

// ## Terms for claims

pub spec fn Vessel.differs_only_in_demand(self, other: Vessel) -> Bool {
  identical(self, Vessel { ..other, demand: @demand })
}

pub spec fn Vessel.differs_only_in_evidence(self, other: Vessel) -> Bool {
  identical(self, Vessel { ..other, evidence: @evidence, gross_seconds: @gross_seconds })
}

// A second's loss that's over 500% adds one to the count, unless a lid pauses it, and any other
// starts it again.
pub spec fn Vessel.has_counted_second(self, earlier: Vessel) -> Bool {
  lost = earlier.level + @inflow - @level
  if lost <= 5 * earlier.rating.boil_off() { return @gross_seconds == 0 }
  @gross_seconds == min(earlier.gross_seconds + (if earlier.settling == 0 { 1 } else { 0 }), 300)
}
