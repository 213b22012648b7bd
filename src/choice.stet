// Chooses among the alignments of a series, or declines to. A wrong logbook does more harm than an
// unmatched dive, so nothing here settles a close call by guessing.
import ./alignment { Alignment }
import ./units { Centimeters }

// Two profiles are alike if they're this close on average, and unlike if they're further apart than
// this.
pub const alike = 150
const unlike = 400

// If one profile is closer than another by less than this, it may be only a sensor's error.
pub const smallest_gain = 50

// What profiles have to score to settle a close call. See `points`.
const convincing_points = 5

// How many more outings an alignment has to fill than its rival, to win by timing alone.
pub type Lead = Int where 1 <= it <= 3

pub data Candidate {
  alignment: Alignment,
  // How many outings the device can fill, across its resets, if this alignment is right. One that
  // a reset may have split counts twice.
  total: Int,
  // For each pair, how far its dive is from the most similar one that's known on its outing.
  mismatches: List<Centimeters?>,
} where mismatches.size == alignment.pairs.size

// If the roster accounts for every dive, the true alignment can't be behind, so any lead will do.
// If not, a shifted one can get ahead by putting unlisted dives on outings that the guest skipped.
// That takes skipped outings, so the more are left empty, the greater the lead has to be.
pub fn needed_lead(is_roster_complete: Bool, empty_outings: Size) -> Lead {
  if is_roster_complete { 1 } else { min(1 + empty_outings / 2, 3) }
}

pub fn Candidate.is_convincing(self, candidates: [Candidate], lead: Lead) -> Bool {
  // Every other story fills clearly fewer outings, or has worse profiles.
  claim if result {
    every rival in candidates {
      @alignment.agrees_with(rival.alignment)
        or @total - rival.total >= lead
        or @looks_better(rival)
    }
  }

  // With nobody else's dives to go by, a tie is never settled.
  claim if result and @mismatches.all(mismatch => mismatch is none) {
    every rival in candidates {
      rival.total < @total or @alignment.agrees_with(rival.alignment)
    }
  }

  candidates.all(rival => @holds_against(rival, lead))
}

// Returns the best of the candidates, which comes first, and those that it doesn't hold against.
pub fn contenders(ranked: [Candidate], lead: Lead) -> List<Alignment> {
  claim every story in result {
    any candidate in ranked { candidate.alignment == story }
  }

  best = ranked[0]
  rivals = ranked.filter(rival => not best.holds_against(rival, lead))
  [best.alignment] + rivals.map(rival => rival.alignment)
}

// Says whether the dives seem to be from another trip, by both their dates and their profiles. One
// or two odd dives don't show that, since they may be just the drifts that the guides should hear
// of.
pub fn Candidate.is_old_and_unlike(self) -> Bool {
  known = @known_mismatches()
  @alignment.may_be_old_trip() and known.size > 2 and known.sum() > unlike * known.size
}

// Says whether there are other dives to compare with, and these are like them on average.
pub fn Candidate.looks_alike(self) -> Bool {
  known = @known_mismatches()
  known.size > 0 and known.sum() <= alike * known.size
}

// The number of outings comes first. Profiles settle a close call, and can veto a lead.
fn Candidate.holds_against(self, rival: Candidate, lead: Lead) -> Bool {
  if rival.outnumbers(self, lead) { return false }
  if @outnumbers(rival, lead) and not @is_vetoed_by(rival) { return true }
  if @alignment.agrees_with(rival.alignment) { @total >= rival.total } else { @looks_better(rival) }
}

// A computer may still hold last year's trip, which can fit the roster as well as this year's does.
fn Candidate.outnumbers(self, rival: Candidate, lead: Lead) -> Bool {
  @total - rival.total >= lead
    and not (@alignment.may_be_old_trip() and rival.alignment.has_right_date())
}

// A rival with few dives can look good by luck, and profiles that are alike need no explaining.
fn Candidate.is_vetoed_by(self, rival: Candidate) -> Bool {
  if 2 * rival.alignment.pairs.size < @alignment.pairs.size { return false }
  known = @known_mismatches()
  known.sum() > alike * known.size and rival.looks_better(self)
}

fn Candidate.known_mismatches(self) -> List<Centimeters> {
  @mismatches.filter_map(mismatch => mismatch)
}

// Compares the two a dive at a time. Having nobody to compare with is no evidence either way.
fn Candidate.looks_better(self, rival: Candidate) -> Bool {
  same_dives =
    @alignment.pairs.map(pair => rival.alignment.pairs.find_where(other => other.dive == pair.dive))
  shares_dives = same_dives.any(position => position is not none)

  var compared = 0, score = 0
  for at, same_dive in same_dives {
    // Alignments with no dive in common, such as two trips', are compared in order.
    counterpart = if shares_dives { same_dive else continue } else { at }
    own = @mismatches[at] else continue
    theirs = (rival.mismatches.get(counterpart) else continue) else continue
    compared += 1
    score += points(own, theirs) - 2 * points(theirs, own)
  }

  if score >= convincing_points { return true }

  // A short series can't score that, so half of its dives have to be compared, and all score in
  // full.
  fewest = min(@alignment.pairs.size, rival.alignment.pairs.size)
  compared > 0 and 2 * compared >= fewest and score == 2 * compared
}

// A profile scores one point for being closer, and two for being alike where the other plainly
// isn't.
fn points(own: Centimeters, theirs: Centimeters) -> Int {
  if theirs - own < smallest_gain { return 0 }
  if own <= alike and theirs - own >= alike { 2 } else { 1 }
}
