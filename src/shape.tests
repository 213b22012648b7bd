import ./fixtures { dive_of }

test "a shape doesn't depend on the clock, or on how often it was sampled" {
  sparse = Shape(dive_of([(0, 200), (60, 1400), (120, 0)]))
  dense = Shape(dive_of([(9000, 200), (9020, 600), (9060, 1400), (9090, 700), (9120, 0)]))
  expect sparse.mismatch(dense) == 0
}

test "a dive that has ended counts as being at the surface" {
  short = Shape(dive_of([(0, 1000), (30, 1000)]))
  long = Shape(dive_of([(0, 1200), (90, 1200)]))
  expect short.mismatch(long) == 700 and long.mismatch(short) == 700
}
