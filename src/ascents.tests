import ./fixtures { dive_of }

// Gives each ascent's first and last times, and its peak rate, with a limit of 10 m a minute.
fn ascents_in(points: [(Int, Int)]) -> List<(Int, Int, Int)> {
  find(dive_of(points), 1000).map(ascent => (ascent.from.time, ascent.to.time, ascent.peak_rate))
}

test "an ascent at the limit is fine, and one just over it isn't" {
  expect ascents_in([(0, 2000), (60, 1000), (120, 0)]).is_empty()
  expect ascents_in([(0, 2001), (60, 1000), (120, 0)]) == [(0, 60, 1001)]
}

test "going down fast isn't noted, and nor is bobbing by less than 3 m" {
  expect ascents_in([(0, 200), (10, 2000), (12, 1701), (14, 2000), (600, 0)]).is_empty()
}

test "a bolt is one ascent, without the slow water around it" {
  points = [
    (0, 2000),
    (10, 2000),
    (20, 1800),
    (30, 1300),
    (40, 900),
    (50, 700),
    (60, 700),
    (600, 0),
  ]
  expect ascents_in(points) == [(10, 50, 3000)]
}

test "two bolts are two ascents, and the last step to the surface counts" {
  expect ascents_in([(0, 2000), (20, 500), (200, 500), (210, 0)])
    == [(0, 20, 4500), (200, 210, 3000)]
}

test "a fast ascent is found through a noisy sensor that's read every second" {
  points = List.filled_by(60, at => (at, 2000 - 25 * at + (at % 2) * 30))
  [(from, to, _)] = ascents_in(points) else panic("it's one ascent")
  expect from <= 1 and to >= 58
}

type Step = Int where -4 <= it <= 4
type Wait = Int where 1 <= it <= 20

test "every rise that's too fast is in an ascent, and ascents don't overlap" (
  steps: [(Wait, Step)],
) {
  var points: List<(Int, Int)> = [(0, 2000)]
  for (wait, step) in steps {
    (time, depth) = points[points.size - 1]
    points.push((time + wait, (depth + step * 100).clamp(200, 100_000)))
  }

  found = ascents_in(points)
  for at, (from, deeper) in points {
    for (to, shallower) in points[at + 1..] {
      if deeper - shallower >= 300 and (deeper - shallower) * 60 > 1000 * (to - from) {
        expect found.any(ascent => ascent.0 < to and from < ascent.1)
      }
    }
  }

  expect found.all(ascent => ascent.2 > 1000)
  for at in 1..found.size { expect found[at - 1].1 < found[at].0 }
}

test "a bolt from the safety stop counts its last meter" {
  points = [(0, 380), (60, 380), (62, 280), (64, 190), (66, 90), (68, 0), (70, 0)]
  expect ascents_in(points) == [(60, 68, 2850)]
}

type Stop = Int where 300 <= it <= 600
type Speed = Int where 17 <= it <= 100  // In centimeters a second, so each is over the limit.

test "a fast rise to the surface is noted, however often it's sampled" (
  stop: Stop,
  speed: Speed,
  wait: Wait,
) {
  steps = stop.ceil_div(speed * wait)
  points = List.filled_by(steps + 3, at => (at * wait, max(steps - at, 0) * speed * wait))
  expect ascents_in(points) == [(0, steps * wait, speed * 60)]
}
