// A guest can't be at two depths at once. Where two of their computers say so, one is wrongly
// matched, and their partners' dives may show which.
import ./choice { alike, smallest_gain }
import ./log { BoatLog, DatedDive }
import ./units { Centimeters }

// Two series of one guest's, from different computers, with dives that differ.
data Dispute { first: Size, second: Size }

// What settled a dispute, from the surest. A partner's computer that's in a dispute itself may hold
// old dives too.
type Basis = undisputed_partners | any_partners | nothing

// One that the operator vouched for is never among the losers.
data Verdict { basis: Basis, losers: List<Size> }

// Lists the series that lose by the surest verdicts. The other disputes wait, since they may look
// different once those series are stopped.
pub fn losers(boat_log: BoatLog) -> List<Size> {
  claim if result.is_empty() { boat_log.has_nobody_at_two_depths() }

  disputes = find_disputes(boat_log)
  disputed = disputes.flat_map(dispute => stoppable(boat_log, [dispute.first, dispute.second]))
  verdicts = disputes.map(dispute => dispute.verdict(boat_log, disputed))
  surest = verdicts.filter(verdict => verdict.losers.size > 0).min_by(verdict => Int(verdict.basis))
    else return []
  verdicts.filter(verdict => verdict.basis == surest.basis).flat_map(verdict => verdict.losers)
}

fn find_disputes(boat_log: BoatLog) -> List<Dispute> {
  claim every guest in 0..boat_log.trip.roster.guests.size {
    every a in boat_log.dated_dives(guest) {
      every b in boat_log.dated_dives(guest) {
        if boat_log.may_not_differ(a, b) and a.differs_from(b) {
          result.has(Dispute { first: a.series, second: b.series })
        }
      }
    }
  }

  var found = List<Dispute>()
  for guest in 0..boat_log.trip.roster.guests.size {
    dives = boat_log.dated_dives(guest)
    for a in dives {
      for b in dives {
        if a.series < b.series
            and not boat_log.is_same_device(a.series, b.series)
            and a.differs_from(b) {
          found.push_unique(Dispute { first: a.series, second: b.series })
        }
      }
    }
  }

  found
}

fn stoppable(boat_log: BoatLog, series: [Size]) -> List<Size> {
  series.filter(at => not boat_log.trip.series[at].is_vouched_for())
}

fn Dispute.verdict(self, boat_log: BoatLog, disputed: [Size]) -> Verdict {
  claim result.losers.size > 0
    or boat_log.has_operators_word(@first)
    or boat_log.has_operators_word(@second)

  if @less_alike(boat_log, ignored: disputed) is some((loser, _)) {
    return Verdict { basis: :undisputed_partners, losers: stoppable(boat_log, [loser]) }
  }

  // Partners' backups from the same old trip are as alike as their real dives are.
  if @less_alike(boat_log, ignored: []) is some((loser, distance)) and distance > alike {
    return Verdict { basis: :any_partners, losers: stoppable(boat_log, [loser]) }
  }

  Verdict { basis: :nothing, losers: stoppable(boat_log, [@first, @second]) }
}

// Returns the series that's clearly further from the partners' dives, and how far. That goes by the
// dives that differ, or by all of them if no partner recorded those.
fn Dispute.less_alike(self, boat_log: BoatLog, ignored: [Size]) -> (Size, Centimeters)? {
  claim if result is some((loser, _)) { loser == @first or loser == @second }

  dives = boat_log.dated_dives(boat_log.trip.series[@first].guest)
  own = dives.filter(dated => dated.series == @first)
  theirs = dives.filter(dated => dated.series == @second)
  by_differing = distances(boat_log, differing(own, theirs), differing(theirs, own), ignored)
  (first, second) = try (by_differing else distances(boat_log, own, theirs, ignored))
  if (first - second).abs() < smallest_gain { return none }
  if first > second { (@first, first) } else { (@second, second) }
}

fn differing(dives: [DatedDive], others: [DatedDive]) -> List<DatedDive> {
  dives.filter(dated => others.any(other => dated.differs_from(other)))
}

fn distances(
  boat_log: BoatLog,
  first: [DatedDive],
  second: [DatedDive],
  ignored: [Size],
) -> (Centimeters, Centimeters)? {
  (
    try distance_from_partners(boat_log, first, ignored),
    try distance_from_partners(boat_log, second, ignored),
  )
}

// Says how far the dives are, on average, from the nearest partner's. Those series are left out.
fn distance_from_partners(boat_log: BoatLog, dives: [DatedDive], ignored: [Size]) -> Centimeters? {
  nearest = dives.filter_map(dated => {
    outing = boat_log.trip.roster.outings[try dated.outing]
    outing.partners_of(boat_log.trip.series[dated.series].guest)
      .flat_map(partner => boat_log.dated_dives(partner))
      .filter(theirs => not ignored.has(theirs.series))
      .filter_map(theirs => dated.distance_from(theirs))
      .min()
  })

  if nearest.is_empty() { none } else { nearest.sum() / nearest.size }
}
