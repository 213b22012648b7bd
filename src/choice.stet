// Chooses among the alignments of a series, or declines to. A wrong logbook does more harm than an
// unmatched dive, so nothing here settles a tie by guessing.
import ./alignment { Alignment }
import ./units { Centimeters, day }

// Profiles are alike if they're this close on average, and unlike if they're further apart than
// this.
const alike = 150
const unlike = 400

// A lead that's smaller than this may be no more than a sensor's error.
const smallest_lead = 50

pub data Candidate {
  alignment: Alignment,
  // How many outings the device can fill, across its resets, if this alignment is right.
  total: Int,
  // How far its dives are from the most similar ones on the same outings, if enough are known.
  mismatch: Centimeters?,
}

// A computer may still hold last year's trip, which can fit the roster as well as this year's does.
fn Candidate.may_be_old_trip(self) -> Bool { @alignment.offset.abs() > 14 * day }
fn Candidate.has_right_date(self) -> Bool { @alignment.offset.abs() <= day }

fn Candidate.outnumbers(self, rival: Candidate) -> Bool {
  @total > rival.total and not (@may_be_old_trip() and rival.has_right_date())
}

fn Candidate.is_alike(self) -> Bool { @mismatch is some(mismatch) and mismatch <= alike }

// Having nobody to compare with is no evidence either way.
fn Candidate.looks_better(self, rival: Candidate) -> Bool {
  own = @mismatch else return false
  theirs = rival.mismatch else return false
  @is_alike() and theirs >= 2 * own and theirs - own >= smallest_lead
}

// A rival with few dives can look good by luck, and profiles that are alike need no other
// explanation.
fn Candidate.is_vetoed_by(self, rival: Candidate) -> Bool {
  2 * rival.alignment.pairs.size >= @alignment.pairs.size
    and rival.looks_better(self)
    and not @is_alike()
}

// The number of dives comes first. Profiles settle a tie, and can veto a lead.
fn Candidate.holds_against(self, rival: Candidate) -> Bool {
  if rival.outnumbers(self) { return false }
  is_ahead = if @outnumbers(rival) { not @is_vetoed_by(rival) } else { @looks_better(rival) }
  is_ahead or @alignment.agrees_with(rival.alignment)
}

pub fn Candidate.is_convincing(self, candidates: [Candidate]) -> Bool {
  // If another story fits as many dives, this one's profiles are close, and at least twice as
  // close.
  claim if result {
    every rival in candidates {
      if rival.total >= @total and not @alignment.agrees_with(rival.alignment) {
        @mismatch is some(own)
          and rival.mismatch is some(theirs)
          and own <= 150
          and 2 * own <= theirs
      }
    }
  }

  candidates.all(rival => @holds_against(rival))
}

// Says whether the dives seem to be from another trip, by both their dates and their profiles. One
// or two odd dives don't show that, since they may be just the drifts that the guides should hear
// of.
pub fn Candidate.is_foreign(self) -> Bool {
  @alignment.pairs.size > 2
    and @may_be_old_trip()
    and @mismatch is some(mismatch)
    and mismatch > unlike
}

// Returns the best of the candidates, which comes first, and those that it doesn't hold against.
pub fn contenders(ranked: [Candidate]) -> List<Alignment> {
  best = ranked[0]
  rivals = ranked.filter(rival => not best.holds_against(rival))
  [best.alignment] + rivals.map(rival => rival.alignment)
}
