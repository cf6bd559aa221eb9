import ./units { day }

test "the first liquid chills the trunk, which every branch shares, and then its own branch" {
  var pipe = Pipe(layout.standard())
  expect pipe.carry(0, 10 * litre) == 0
  expect pipe.carry(0, 10 * litre) == 4 * litre
  expect pipe.is_cold(0)
  expect pipe.chill_cost(1) == 6 * litre
  expect not pipe.is_cold(1)
}

test "the least flow keeps a pipe from warming, and none doesn't" {
  var pipe = Pipe(layout.standard())
  for liquid in [20 * litre, 1, 0] {
    _ = pipe.carry(0, liquid)
    pipe.tick()
    expect (pipe.chill_cost(0) == 0) == (liquid > 0)
  }
}

test "a pipe warms only while it's idle" {
  var pipe = Pipe(layout.standard())
  _ = pipe.carry(0, 20 * litre)
  pipe.tick()
  expect pipe.chill_cost(0) == 0

  for _ in 0..warming_time { pipe.tick() }
  expect 100 * pipe.chill_cost(0) / pipe.full_chill_cost(0) == 63
  for _ in 0..day { pipe.tick() }
  expect pipe.chill_cost(0) == 16 * litre
}
