// Judges a vessel's insulation from how fast it loses liquid while its lid is closed.
import server/store
import ./units { hour, minute }

// Insulation is suspect once this many hours of evidence in a row have averaged over the limit.
pub const limit_percent = 150
const hours_to_suspect = 3

// A loss is gross once it has been over this in every second for this long, and is suspect at once.
pub const gross_percent = 500
pub const gross_time = 5 * minute

type Seconds = Int where 0 <= it < hour
type BadHours = Int where 0 <= it <= hours_to_suspect

// Boil-off is a percentage of the vessel's rating. An hour's seconds needn't be consecutive.
pub type Evidence {
  pub readonly last_hour_percent: Size? = none,
  bad_hours: BadHours = 0,
  seconds: Seconds = 0,   // of the hour that's being gathered
  percent_sum: Size = 0,  // over those seconds
}

pub Evidence is store.Row

pub fn Evidence.new() -> Evidence { Evidence {} }

pub fn Evidence.is_suspect(self) -> Bool { @bad_hours == hours_to_suspect }

// As if it had had its bad hours. The hour that's being gathered carries on.
pub fn Evidence.singled_out(self) -> Evidence {
  claim result.is_suspect() and result.last_hour_percent == @last_hour_percent
  claim result.seconds == @seconds and result.percent_sum == @percent_sum

  Evidence { ..self, bad_hours: hours_to_suspect }
}

// Nothing counts against the vessel, even in the unfinished hour.
pub spec fn Evidence.is_clean(self) -> Bool {
  claim if result { not @is_suspect() }

  @bad_hours == 0 and @percent_sum <= limit_percent * @seconds
}

// The most evidence over the limit that it could take to single the vessel out. The unfinished hour
// may not count, if it began within the limit.
spec fn Evidence.seconds_to_suspect(self) -> Int {
  claim 0 <= result <= 4 * 3_600 and (result == 0) == @is_suspect()

  if @is_suspect() { return 0 }
  hours = if @percent_sum >= 151 * @seconds { 3 - @bad_hours } else { 4 }
  hours * 3_600 - @seconds
}

pub fn Evidence.with_second(self, percent: Size) -> Evidence {
  claim if @is_clean() and percent <= limit_percent { result.is_clean() }

  // Each second that's over the limit brings a vessel a second nearer to being singled out.
  claim if percent > 150 and not @is_suspect() {
    result.seconds_to_suspect() < @seconds_to_suspect()
  }

  percent_sum = @percent_sum + percent
  if @seconds + 1 < hour {
    return Evidence { ..self, seconds: @seconds + 1, percent_sum }
  }

  average = percent_sum / hour
  bad_hours = if average > limit_percent { min(@bad_hours + 1, hours_to_suspect) } else { 0 }
  Evidence { last_hour_percent: average, bad_hours }
}
