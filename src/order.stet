// A reset loses the time, but not the order: dives after it can't be on earlier outings than dives
// before it. The two sides may share one outing, since a computer can reset in the water.
import ./alignment { Alignment }

pub spec fn precedes(earlier: Alignment, later: Alignment) -> Bool {
  every a in earlier.pairs {
    every b in later.pairs { a.outing <= b.outing }
  }
}

pub fn is_in_order(earlier: Alignment, later: Alignment) -> Bool {
  claim result == precedes(earlier, later)

  last = earlier.pairs.last() else return true
  first = later.pairs.first() else return true
  last.outing <= first.outing
}

// The same for two of a device's series, whichever comes first.
pub fn fit_together(at: Size, own: Alignment, other: Size, theirs: Alignment) -> Bool {
  if other < at { is_in_order(theirs, own) } else { is_in_order(own, theirs) }
}

// How often an outing counts if it has a dive from each side of a reset.
pub type Sharing = once | twice

// How many outings a device's other series can fill around one series. `before[n]` counts what the
// earlier series can fill of the first n outings, and `after[n]` what the later ones can of the
// last n.
pub type Room { before: List<Int>, after: List<Int>, sharing: Sharing }

// The outings that an alignment spans, and how many of them it fills.
data Reach { first: Size, last: Size, count: Int }

// Each of the other series is given as the alignments that it could have.
pub fn Room.new(
  earlier: [List<Alignment>],
  later: [List<Alignment>],
  outing_count: Size,
  sharing: Sharing,
) -> Room {
  var before = List.filled(outing_count + 1, 0), after = List.filled(outing_count + 1, 0)
  for options in earlier {
    before = extended(before, options.filter_map(option => reach_of(option)), sharing)
  }

  for _, options in reverse later {
    reaches = options.filter_map(option => (try reach_of(option)).mirrored(outing_count))
    after = extended(after, reaches, sharing)
  }

  Room { before, after, sharing }
}

// The most outings that the device can fill if the series has this alignment.
pub fn Room.total_with(self, alignment: Alignment) -> Int {
  reach = reach_of(alignment) else return @total_without()
  mirrored = reach.mirrored(@after.size - 1)
  filled_up_to(@before, reach.first, @sharing)
    + reach.count
    + filled_up_to(@after, mirrored.first, @sharing)
}

// The most outings that the device can fill if the series is left unmatched.
pub fn Room.total_without(self) -> Int {
  claim result >= 0

  var most = 0
  for count, filled in @before { most = max(most, filled + @after[@after.size - 1 - count]) }
  most
}

fn reach_of(alignment: Alignment) -> Reach? {
  first = try alignment.pairs.first()
  last = try alignment.pairs.last()
  Reach { first: first.outing, last: last.outing, count: alignment.pairs.size }
}

// Counts the outings from the trip's end.
fn Reach.mirrored(self, outing_count: Size) -> Reach {
  Reach { first: outing_count - 1 - @last, last: outing_count - 1 - @first, count: @count }
}

// What can be filled ahead of a series that begins on this outing.
fn filled_up_to(most: [Int], outing: Size, sharing: Sharing) -> Int {
  match sharing {
    :once => max(most[outing], most[outing + 1] - 1)
    :twice => most[outing + 1]
  }
}

// Adds one more series, which takes one of these reaches or none.
fn extended(most: [Int], reaches: [Reach], sharing: Sharing) -> List<Int> {
  var next = copy most
  for reach in reaches {
    total = filled_up_to(most, reach.first, sharing) + reach.count
    for count in reach.last + 1..next.size { next[count] = max(next[count], total) }
  }

  next
}
