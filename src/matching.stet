// Matches each series of a trip to the roster.
import ./alignment { Alignment }
import ./choice { Candidate }
import ./schedule { Schedule }
import ./trip { Series, Trip }
import ./units { Seconds }

pub type Outcome = matched(Alignment) | unmatched(Doubt)

pub type Doubt =
  | no_dives
  | ambiguous(List<Alignment>)  // These fit about as well as each other.

// Returns an outcome for each of the trip's series.
pub fn match_trip(trip: Trip, leeway: Seconds) -> List<Outcome> {
  trip.series.map(series => {
    options =
      alignment.candidates(series.dives, Schedule(trip.roster.outings, series.guest, leeway))
    judge(rank(series, options))
  })
}

// Puts the best first. Of those that tell the same story, that's the one with most time under
// water.
fn rank(series: Series, options: [Alignment]) -> List<Candidate> {
  var candidates = options.map(option => Candidate { alignment: option, total: option.pairs.size })
  candidates.sort_by(candidate => {
    (-candidate.total, -candidate.alignment.pairs.sum(pair => series.dives[pair.dive].length()))
  })

  candidates
}

fn judge(candidates: [Candidate]) -> Outcome {
  if candidates.is_empty() { return :unmatched(:no_dives) }
  winner = candidates.first_where(candidate => candidate.is_convincing(candidates))
    else return :unmatched(:ambiguous(leaders(candidates)))
  :matched(winner.alignment)
}

fn leaders(candidates: [Candidate]) -> List<Alignment> {
  candidates.filter_map(candidate => {
    if candidate.total == candidates[0].total { candidate.alignment } else { none }
  })
}
