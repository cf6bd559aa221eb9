// Judges a vessel's insulation from how fast it loses liquid while its lid is closed.
import server/store
import ./units { hour, minute }

// Insulation is suspect once this many hours of evidence in a row have averaged over the limit.
pub const limit_percent = 150
const hours_to_suspect = 3

// A loss is gross once it has been over this in every second for this long, and is suspect at once.
const gross_percent = 500
pub const gross_time = 5 * minute

type Seconds = Int where 0 <= it < hour
type BadHours = Int where 0 <= it <= hours_to_suspect

// Boil-off is a percentage of the vessel's rating. An hour's seconds needn't be consecutive.
pub type Evidence {
  pub readonly last_hour_percent: Size? = none,
  bad_hours: BadHours = 0,
  seconds: Seconds = 0,   // of the hour that's being gathered
  percent_sum: Size = 0,  // over those seconds
}

pub Evidence is store.Row

pub fn Evidence.new() -> Evidence { Evidence {} }

pub fn Evidence.is_suspect(self) -> Bool { @bad_hours == hours_to_suspect }

// As if it had had its bad hours. The hour that's being gathered carries on.
pub fn Evidence.singled_out(self) -> Evidence {
  claim result.is_suspect() and result.last_hour_percent == @last_hour_percent
  claim result.seconds == @seconds and result.percent_sum == @percent_sum

  Evidence { ..self, bad_hours: hours_to_suspect }
}

pub fn Evidence.with_second(self, percent: Size) -> Evidence {
  claim if @is_clean() and percent <= limit_percent { result.is_clean() }

  // Each second that's over the limit brings a vessel a second nearer to being singled out.
  claim if percent > 150 and not @is_suspect() {
    result.seconds_to_suspect() < @seconds_to_suspect()
  }

  percent_sum = @percent_sum + percent
  if @seconds + 1 < hour {
    return Evidence { ..self, seconds: @seconds + 1, percent_sum }
  }

  average = percent_sum / hour
  bad_hours = if average > limit_percent { min(@bad_hours + 1, hours_to_suspect) } else { 0 }
  Evidence { last_hour_percent: average, bad_hours }
}

// ## Judging a second

// All that a level gauge, a flow meter and a lid switch could tell of a second. The heat leak
// itself isn't known to the controller.
pub data Observation {
  percent: Size,  // the liquid that was lost, rounded up
  is_dry: Bool,
  is_settled: Bool,  // The lid has been closed for long enough that its heat is gone.
}

// Adds the second to the evidence, and returns the new count towards a gross loss.
pub fn judge_second(edit evidence: Evidence, gross_seconds: Size, seen: Observation) -> Size {
  if is_evidence(seen) { evidence = evidence.with_second(seen.percent) }

  // This follows the hour's verdict, which mustn't clear a vessel whose loss is gross.
  count_gross_loss(edit evidence, gross_seconds, seen)
}

// A dry vessel would have lost more if it could, so its loss only counts against it.
fn is_evidence(seen: Observation) -> Bool {
  seen.is_settled and (not seen.is_dry or seen.percent > limit_percent)
}

fn count_gross_loss(edit evidence: Evidence, gross_seconds: Size, seen: Observation) -> Size {
  if seen.percent <= gross_percent { return 0 }

  // A lid alone would pass for a gross loss, so it pauses the count.
  if not seen.is_settled { return gross_seconds }

  count = min(gross_seconds + 1, gross_time)
  if count == gross_time { evidence = evidence.singled_out() }
  count
}

// ## Terms for claims

// Nothing counts against the vessel, even in the unfinished hour.
pub spec fn Evidence.is_clean(self) -> Bool {
  claim if result { not @is_suspect() }

  @bad_hours == 0 and @percent_sum <= limit_percent * @seconds
}

// The most evidence over the limit that it could take to single the vessel out. The unfinished hour
// may not count, if it began within the limit.
spec fn Evidence.seconds_to_suspect(self) -> Int {
  claim 0 <= result <= 4 * 3_600 and (result == 0) == @is_suspect()

  if @is_suspect() { return 0 }
  hours = if @percent_sum >= 151 * @seconds { 3 - @bad_hours } else { 4 }
  hours * 3_600 - @seconds
}
