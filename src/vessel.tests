import ./grouping
import ./layout
import ./pipe { Pipe }
import ./sample_layouts { rating }
import ./valves
import ./units { hour, litre }

// It loses a tenth of a millilitre a second, which is 0.36 litres an hour.
fn sample() -> Vessel { Vessel(rating(1, 90, 18, 8_640), 0) }

fn Vessel.stand(edit self, seconds: Int) {
  for _ in 0..seconds { _ = @tick(0) }
}

test "liquid boils away at the rated pace, and the reserve counts down with it" {
  var vessel = sample()
  expect vessel.seconds_until(0) == 250 * hour
  vessel.stand(50 * hour)
  expect vessel.level == 72 * litre
  expect vessel.seconds_until(0) == 200 * hour
  expect vessel.seconds_until(vessel.rating.minimum()) == 150 * hour
}

test "a vessel that has run dry has no reserve" {
  var vessel = sample()
  vessel.stand(251 * hour)
  expect vessel.level == 0
  expect vessel.seconds_until(each(0, 18 * litre)) == 0
}

test "a lid's extra boil-off fades over ten minutes once it's closed" {
  var vessel = sample()
  vessel.apply(:open_lid)
  vessel.stand(hour)
  expect vessel.latest_loss == 900_000

  vessel.apply(:close_lid)
  vessel.stand(5 * minute + 1)
  expect vessel.latest_loss == 500_000
  vessel.stand(5 * minute)
  expect vessel.latest_loss == 100_000
}

test "a heat leak speeds up the boil-off" {
  var vessel = sample()
  vessel.apply(:set_heat_leak(500))
  vessel.stand(10 * hour)
  expect vessel.level == 72 * litre
  expect vessel.seconds_until(0) == 40 * hour
}

test "failing insulation is singled out in three hours or five minutes, and a good hour clears it" {
  var vessel = sample()
  (percent, seconds) = each((151, 3 * hour), (500, 3 * hour), (501, 300), (5_000, 300))
  vessel.apply(:set_heat_leak(percent))
  vessel.stand(seconds - 1)
  expect not vessel.evidence.is_suspect()
  vessel.stand(1)
  expect vessel.evidence.is_suspect()
  vessel.stand(3 * hour - seconds)
  expect vessel.evidence.is_suspect()
  expect vessel.evidence.last_hour_percent == vessel.heat_leak

  vessel.apply(:set_heat_leak(150))
  vessel.stand(hour)
  expect not vessel.evidence.is_suspect()
}

test "nothing is evidence while a lid is open, however briefly, or for a quarter of an hour after" {
  var vessel = sample()
  vessel.apply(:open_lid)
  vessel.stand(each(0, 5 * hour))
  vessel.apply(:close_lid)
  vessel.stand(15 * minute)
  expect vessel.evidence == Evidence()
  vessel.stand(hour)
  expect vessel.evidence.last_hour_percent == 100
}

test "a lid that's opened twice an hour doesn't hide failing insulation" {
  var vessel = sample()
  vessel.apply(:set_heat_leak(200))
  for _ in 0..14 {
    vessel.apply(:open_lid)
    vessel.stand(2 * minute)
    vessel.apply(:close_lid)
    vessel.stand(28 * minute)
  }

  expect vessel.evidence.is_suspect()
  expect vessel.evidence.last_hour_percent == 200
}

test "running dry doesn't clear a vessel" {
  var vessel = sample()
  vessel.apply(:set_heat_leak(5_000))
  vessel.stand(10 * hour)
  expect vessel.level == 0
  expect vessel.evidence.is_suspect()
}

test "a gross loss isn't singled out if the vessel is dry before its 300th second" {
  var vessel = sample()
  seconds = each(299, 300)
  while vessel.level > seconds * 1_000_000 { vessel.stand(1) }
  vessel.apply(:set_heat_leak(1_000))
  vessel.stand(2 * hour)
  expect vessel.level == 0 and vessel.gross_seconds == 0
  expect vessel.evidence.is_suspect() == (seconds == 300)
}

test "a dry vessel's loss is whatever it's filled with" {
  var vessel = sample()
  vessel.stand(251 * hour)
  vessel.apply(:set_heat_leak(5_000))
  inflow = each(0, 500_000, 500_001)
  for _ in 0..300 { _ = vessel.tick(inflow) }
  expect vessel.level == 0
  expect vessel.evidence.is_suspect() == (inflow > 500_000)
}

type Percent = Int where 20 <= it <= 100

// Each is one of the default plant's first six vessels.
data Standing { percent_full: Percent, demand: Demand, heat_leak: HeatLeak, is_gross: Bool }

test "suspect vessels are grouped, served and filled just as they would be if they weren't" (
  standings: [Standing; 6],
  chilled: Volume,
) {
  chosen = layout.standard()
  var pipe = Pipe(chosen), trusted = List<Vessel>(), accused = List<Vessel>()
  _ = pipe.carry(0, chilled)
  for index, standing in standings {
    full = Vessel(chosen.branches[index / 3].vessels[index % 3], index / 3)
    level = full.level * standing.percent_full / 100
    vessel = Vessel { ..full, level, demand: standing.demand, heat_leak: standing.heat_leak }
    trusted.push(vessel)
    accused.push(
      if standing.is_gross {
        Vessel { ..vessel, evidence: vessel.evidence.singled_out(), gross_seconds: 300 }
      } else {
        vessel
      }
    )
  }

  for _ in 0..10 {
    grouping.extend_group(edit trusted, pipe)
    grouping.extend_group(edit accused, pipe)
    settings = valves.decide(trusted, pipe, :open, litre)
    expect valves.decide(accused, pipe, :open, litre) == settings
    for index in 0..standings.size {
      inflow = if settings[index].is_open() { min(litre, trusted[index].headroom()) } else { 0 }
      expect accused[index].tick(inflow) == trusted[index].tick(inflow)
      expect accused[index].demand == trusted[index].demand
    }
  }
}
