// A guest may wear several computers. This decides which of their recordings are of one dive, which
// of those is logged, and where the others are read in its place.
import ./dives { Coverage }
import ./log { BoatLog, DatedDive }
import ./roster { Guest }
import ./units { Seconds, Time, minute }

// A row can do without this much of the time, and of the depth, that another computer recorded.
const most_time_lost = 2 * minute
const most_depth_lost = 150

// One recording retraces another if it's never further from it than this.
const retracing_error = 150

// The recordings that one dive's row is made from. The logged one gives it its outing, and each
// supplement adds time or depth.
pub data MergedDive { logged: DatedDive, supplements: List<DatedDive> = [] }

// The time from one sample to the next, whichever recordings they're in. It's read from this
// supplement, or else from the logged recording.
pub data Leg { from: Time, to: Time, supplement: Size?, coverage: Coverage }

// Which recording of a dive is logged, from the first choice. Of two that tie, it's the longer.
type Preference = retraces_named_dive | on_outing | off_roster

pub spec fn MergedDive.parts(self) -> [DatedDive] { [@logged] + @supplements }

pub spec fn MergedDive.is_own(self, boat_log: BoatLog, guest: Int) -> Bool {
  every part in @parts() { boat_log.is_dive_of(guest, part) }
}

// The part is this recording, or another computer's that overlaps it and isn't plainly different.
spec fn stands_for(boat_log: BoatLog, part: DatedDive, dated: DatedDive) -> Bool {
  part == dated
    or (boat_log.are_two_devices(part.series, dated.series)
      and part.dive.start() - part.offset <= dated.dive.end() - dated.offset
      and dated.dive.start() - dated.offset <= part.dive.end() - part.offset
      and not part.differs_from(dated))
}

spec fn is_about_as_deep(part: DatedDive, dated: DatedDive) -> Bool {
  any deepest in part.dive.samples {
    every sample in dated.dive.samples { sample.depth <= deepest.depth + 150 }
  }
}

// The dive stands for the recording, shows its depth to within 1.5 m, isn't logged from a plainly
// different one, and is on its outing if that was named.
pub spec fn MergedDive.accounts_for(self, boat_log: BoatLog, dated: DatedDive) -> Bool {
  (any part in @parts() { stands_for(boat_log, part, dated) })
    and (any part in @parts() { is_about_as_deep(part, dated) })
    and (@logged == dated or not @logged.differs_from(dated))
    and (@logged.outing == dated.outing or not boat_log.was_named(dated))
}

// Lists the guest's dated dives, each once, however many computers recorded it.
pub fn merged_dives(boat_log: BoatLog, guest: Guest) -> List<MergedDive> {
  claim every merged in result { merged.is_own(boat_log, guest) }
  claim every dated in boat_log.dated_dives(guest) {
    any merged in result { merged.accounts_for(boat_log, dated) }
  }

  var left = boat_log.dated_dives(guest)
  named = left.filter(dated => boat_log.is_named(dated))
  left.sort_by(dated => (Int(preference_for(dated, named)), -dated.dive.length()))

  var found = List<MergedDive>()
  spec recorded = left
  while left.size > 0 {
    invariant every dated in left { recorded.has(dated) }
    invariant every dated in recorded {
      left.has(dated) or any merged in found { merged.accounts_for(boat_log, dated) }
    }

    found.push(take_one_dive(boat_log, edit left))
  }

  found
}

fn preference_for(dated: DatedDive, named: [DatedDive]) -> Preference {
  if named.any(given => retraces(dated, given)) { return :retraces_named_dive }
  if dated.outing is none { :off_roster } else { :on_outing }
}

// Logs the first recording, and removes it and all that are of the same dive.
fn take_one_dive(boat_log: BoatLog, edit left: List<DatedDive>) -> MergedDive {
  claim every part in result.parts() { (old left).has(part) }
  claim every dated in left { (old left).has(dated) }
  claim every dated in old left { left.has(dated) or result.accounts_for(boat_log, dated) }

  var merged = MergedDive { logged: left.remove(0) }
  prove merged.accounts_for(boat_log, merged.logged)
  while left.find_where(dated => merged.takes_in(boat_log, dated)) is some(at) {
    invariant every dated in left { (old left).has(dated) }
    invariant every dated in old left { left.has(dated) or merged.accounts_for(boat_log, dated) }

    other = left.remove(at)
    if is_supplement(boat_log, merged.logged, other) { merged.supplements.push(other) }
    proof depths_compare(merged.logged, other)
    proof depths_compare(other, other)
    prove merged.accounts_for(boat_log, other)
  }

  merged
}

proof fn depths_compare(part: DatedDive, dated: DatedDive) {
  claim if dated.dive.max_depth() <= part.dive.max_depth() + 150 { is_about_as_deep(part, dated) }
}

// Says whether the recording is of this dive, and so gets no row of its own. One that only a
// supplement overlaps keeps its row, if it's on another outing.
fn MergedDive.takes_in(self, boat_log: BoatLog, other: DatedDive) -> Bool {
  is_on_other_outing = other.outing is not none and other.outing != @logged.outing
  is_linked = are_simultaneous(boat_log, @logged, other)
    or (not is_on_other_outing
      and @supplements.any(part => are_simultaneous(boat_log, part, other)))
  is_linked
    and not hides_named_dive(boat_log, @logged, other)
    and not @recordings().any(part => part.differs_from(other))
}

// Says whether two computers made these recordings, at least partly at the same time.
fn are_simultaneous(boat_log: BoatLog, first: DatedDive, second: DatedDive) -> Bool {
  first.overlaps(second) and not boat_log.is_same_device(first.series, second.series)
}

// Says whether another recording of the dive has enough to add to the logged one.
fn is_supplement(boat_log: BoatLog, logged: DatedDive, other: DatedDive) -> Bool {
  other.dive.max_depth() > logged.dive.max_depth() + most_depth_lost
    or (time_added(logged, other) > most_time_lost
      and not stretches_named_dive(boat_log, logged, other))
}

// Returns how much time the other recording has that the logged one lacks.
fn time_added(logged: DatedDive, other: DatedDive) -> Seconds {
  both = MergedDive { logged, supplements: [other] }
  added = both.legs().filter(leg => leg.supplement is not none and leg.coverage is :recorded)
  added.sum(leg => leg.to - leg.from)
}

pub fn MergedDive.recordings(self) -> List<DatedDive> {
  claim result == @parts()

  [@logged] + @supplements
}

// Each leg is read from the recording that shows most of it, and a tie goes to the logged one. Any
// time between recordings that don't overlap is left out.
pub fn MergedDive.legs(self) -> List<Leg> {
  var times =
    @recordings().flat_map(part => part.dive.samples.map(sample => sample.time - part.offset))
  times.sort()
  times.dedup()

  var legs = List<Leg>()
  for at in 1..times.size {
    (from, to) = (times[at - 1], times[at])
    var best =
      @logged.coverage_after(from).map(coverage => Leg { from, to, supplement: none, coverage })
    for supplement, dated in @supplements {
      coverage = dated.coverage_after(from) else continue
      if best is some(leg) and Int(leg.coverage) <= Int(coverage) { continue }
      best = Leg { from, to, supplement, coverage }
    }

    if best is some(leg) { legs.push(leg) }
  }

  legs
}

pub fn MergedDive.recording_of(self, leg: Leg) -> read DatedDive {
  if leg.supplement is some(at) { @supplements[at] } else { @logged }
}

// The rest of this file is about named dives. A correction speaks for one recording, and the other
// computer may be wrongly matched. So a recording that retraces a named dive, as that dive itself
// does, is the first choice to be logged, and no other may hide the dive or stretch it.

// Says whether the recording shows all that the named dive does, and on the same outing.
fn retraces(dated: DatedDive, named: DatedDive) -> Bool {
  dated.outing == named.outing and named.dive.samples.all(sample => {
    (dated.depth_at(sample.time - named.offset) - sample.depth).abs() <= retracing_error
  })
}

// Says whether the other is a named dive that the logged recording can't stand in for, as it
// neither retraces it nor is named for the same outing.
fn hides_named_dive(boat_log: BoatLog, logged: DatedDive, other: DatedDive) -> Bool {
  boat_log.is_named(other)
    and not retraces(logged, other)
    and not (boat_log.is_named(logged) and logged.outing == other.outing)
}

// Says whether the other recording runs from a whole, named dive into another of that computer's.
// To add its time would hand the outing to a dive that the operator passed over.
fn stretches_named_dive(boat_log: BoatLog, logged: DatedDive, other: DatedDive) -> Bool {
  if not boat_log.is_named(logged) or logged.is_incomplete() { return false }
  own_dives = boat_log.trip.series[logged.series].dives
  own_dives.count(dive => other.overlaps(DatedDive { ..logged, dive })) > 1
}
