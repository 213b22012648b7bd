// Compares dives by their profiles alone, with no clock involved.
import ./dives { Dive }
import ./units { Centimeters }

const step_seconds = 30

// A dive's depth at even steps from its start.
pub type Shape { depths: List<Centimeters> }

pub fn Shape.new(dive: Dive) -> Shape {
  count = dive.length() / step_seconds + 1
  Shape { depths: List.filled_by(count, at => dive.depth_at(dive.start() + at * step_seconds)) }
}

// The average difference in depth, until both dives are over.
pub fn Shape.mismatch(self, other: Shape) -> Centimeters {
  shared = min(@depths.size, other.depths.size)
  var total = @depths[shared..].sum() + other.depths[shared..].sum()
  for at in 0..shared { total += (@depths[at] - other.depths[at]).abs() }
  total / max(@depths.size, other.depths.size)
}
