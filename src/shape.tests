import ./fixtures { dive_of }

test "a shape doesn't depend on the clock, or on how often it was sampled" {
  sparse = Shape(dive_of([(0, 200), (60, 1400), (120, 0)]))
  dense = Shape(dive_of([(9000, 200), (9020, 600), (9060, 1400), (9090, 700), (9120, 0)]))
  expect sparse.mismatch(dense) == 0
}

test "a dive that has ended counts as being at the surface" {
  short = Shape(dive_of([(0, 1000), (30, 1000)]))
  long = Shape(dive_of([(0, 1200), (90, 1200)]))
  expect short.mismatch(long) == 700 and long.mismatch(short) == 700
}

test "a partner who goes down late and then follows along is lined up by the rest of the dive" {
  course: List<(Int, Int)> = [
    (600, 1000),
    (660, 2500),
    (1500, 2500),
    (1600, 1200),
    (2400, 1200),
    (2520, 0),
  ]
  prompt = dive_of([(0, 110), (60, 1000)] + course)
  late = dive_of(([(120, 110), (180, 1000)] + course).map(((time, depth)) => (time + 7000, depth)))
  expect clock_lead(late, prompt) == 7000 and clock_lead(prompt, late) == -7000
}

test "a partner who stays deeper through a slow ascent isn't taken to be later" {
  upper = dive_of([(0, 110), (120, 2500), (3000, 500), (3060, 0)])
  lower = dive_of([(0, 110), (120, 2700), (3000, 700), (3060, 0)])
  expect clock_lead(lower, upper) == 0
}

test "a recording that starts at depth isn't lined up as if it began with a descent" {
  corners: List<(Int, Int)> = [(0, 110), (120, 2500), (600, 2500), (900, 1200), (3000, 1200)]
  whole = dive_of(corners + [(3120, 0)])
  woken = dive_of(List.filled_by(90, at => (7200 + 10 * at, whole.depth_at(200 + 10 * at))))
  expect clock_lead(woken, whole) == 7000
  expect clock_lead(dive_of([(7000, 2500)]), whole) == 7000
}
