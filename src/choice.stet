// Chooses among the alignments of a series, or declines to. A wrong logbook does more harm than an
// unmatched dive, so nothing here settles a tie by guessing.
import ./alignment { Alignment }

// The total is how many outings the device can fill, across its resets, if this alignment is right.
pub data Candidate { alignment: Alignment, total: Int }

fn Candidate.outnumbers(self, rival: Candidate) -> Bool { @total > rival.total }

fn Candidate.holds_against(self, rival: Candidate) -> Bool {
  if rival.outnumbers(self) { return false }
  @outnumbers(rival) or @alignment.agrees_with(rival.alignment)
}

pub fn Candidate.is_convincing(self, candidates: [Candidate]) -> Bool {
  // No other story fits as many dives.
  claim if result {
    every rival in candidates {
      rival.total < @total or @alignment.agrees_with(rival.alignment)
    }
  }

  candidates.all(rival => @holds_against(rival))
}
