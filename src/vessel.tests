import ./units { hour, litre }

// It loses a tenth of a millilitre a second, which is 0.36 litres an hour.
fn sample() -> Vessel {
  rating = VesselRating {
    address: 1,
    capacity_litres: 90,
    minimum_litres: 18,
    boil_off_ml_per_day: 8_640,
  }

  Vessel(rating, 0)
}

fn Vessel.stand(edit self, seconds: Int) {
  for _ in 0..seconds { @tick() }
}

test "liquid boils away at the rated pace, and the reserve counts down with it" {
  var vessel = sample()
  expect vessel.seconds_until(0) == 250 * hour
  vessel.stand(50 * hour)
  expect vessel.level == 72 * litre
  expect vessel.seconds_until(0) == 200 * hour
  expect vessel.seconds_until(vessel.rating.minimum()) == 150 * hour
}

test "a vessel that has run dry has no reserve" {
  var vessel = sample()
  vessel.stand(251 * hour)
  expect vessel.level == 0
  expect vessel.seconds_until(each(0, 18 * litre)) == 0
}

test "a lid's extra boil-off fades over ten minutes once it's closed" {
  var vessel = sample()
  vessel.apply(:open_lid)
  vessel.stand(hour)
  expect vessel.latest_loss == 900_000

  vessel.apply(:close_lid)
  vessel.stand(5 * minute + 1)
  expect vessel.latest_loss == 500_000
  vessel.stand(5 * minute)
  expect vessel.latest_loss == 100_000
}

test "a heat leak speeds up the boil-off" {
  var vessel = sample()
  vessel.apply(:set_heat_leak(500))
  vessel.stand(10 * hour)
  expect vessel.level == 72 * litre
  expect vessel.seconds_until(0) == 40 * hour
}
