// Matches each series of a trip to the roster. One match is evidence for others, so this goes in
// rounds, and each round judges every series against the matches of the round before.
import ./alignment { Alignment, Pair }
import ./choice { Candidate }
import ./named
import ./order { Room, Sharing }
import ./pooling
import ./schedule { Schedule }
import ./shape { Shape }
import ./trip { Series, Trip }
import ./units { Centimeters, Seconds }
import ./vetting { Objection }

pub type Outcome = matched(Alignment) | unmatched(Doubt)

pub type Doubt =
  | no_dives
  | no_outings                  // Its guest sat out all of theirs.
  | ambiguous(List<Alignment>)  // None of these is clearly the best.
  | out_of_order                // The device's other series leave no room for this one.
  | old_and_unlike              // Its dates are weeks out, and its profiles are unlike others'.
  | old_and_unconfirmed         // Its dates are weeks out, and no profile confirms the match.
  | adrift                      // It fits, but the rest of the boat's dives don't bear it out.
  | stopped(Objection)          // It was matched, but the match didn't stand up to vetting.

// The trip is matched again whenever vetting stops a match. This is what the earlier passes have
// made of a series, and only one that's open can be matched. The others are matched as if a stopped
// one had no dives, but the dives of one that never matched still count in judging the roster.
pub type Standing = open | never_matched(Doubt) | stopped(Objection)

// Each list has an item for each of the trip's series.
type Matcher {
  trip: read Trip,
  leeway: Seconds,
  standings: [Standing],
  schedules: List<Schedule>,
  options: List<List<Alignment>>,
  shapes: List<List<Shape>>,
  is_roster_complete: Bool,  // Every series has an alignment that leaves no dive over.
  held: List<Alignment?>,    // The match so far.
  withdrawn: List<Doubt?>,   // Why a match was taken back. That series isn't tried again.
}
  claim @options.size == @trip.series.size and @held.size == @trip.series.size
  claim every at, options in @options {
    every option in options { is_fit(@trip, @leeway, at, option) }
  }

  claim are_sound_doubts(@trip, @leeway, @withdrawn)
  claim are_sound_standings(@trip, @leeway, @standings)
  claim every at, held in @held {
    if held is some(chosen) { is_fit(@trip, @leeway, at, chosen) }
  }

// The alignment lays the series's own dives on its own guest's outings, at its boat time if it has
// one, and keeps its named dives.
pub spec fn is_fit(trip: Trip, leeway: Int, at: Int, chosen: Alignment) -> Bool {
  series = trip.series.get(at) else return false
  chosen.is_layout(series.dives, series.named, trip.roster.outings, series.guest, leeway)
    and (series.checked_offset else chosen.offset) == chosen.offset
}

spec fn is_sound(trip: Trip, leeway: Int, at: Int, outcome: Outcome) -> Bool {
  match outcome {
    :matched(chosen) => is_fit(trip, leeway, at, chosen)
    :unmatched(:ambiguous(several)) => every story in several { is_fit(trip, leeway, at, story) }
    :unmatched(_) => true
  }
}

pub spec fn are_sound(trip: Trip, leeway: Int, outcomes: [Outcome]) -> Bool {
  outcomes.size == trip.series.size
    and every at, outcome in outcomes { is_sound(trip, leeway, at, outcome) }
}

spec fn are_sound_doubts(trip: Trip, leeway: Int, doubts: [Doubt?]) -> Bool {
  every at, found in doubts {
    if found is some(doubt) { is_sound(trip, leeway, at, :unmatched(doubt)) }
  }
}

pub spec fn are_sound_standings(trip: Trip, leeway: Int, standings: [Standing]) -> Bool {
  every at, standing in standings {
    if standing is :never_matched(doubt) { is_sound(trip, leeway, at, :unmatched(doubt)) }
  }
}

// Dives before a reset are never on later outings than dives after it.
pub spec fn are_in_order(trip: Trip, outcomes: [Outcome]) -> Bool {
  outcomes.size == trip.series.size and every later in 0..outcomes.size {
    every earlier in 0..later {
      if trip.series[earlier].device == trip.series[later].device
          and outcomes[earlier] is :matched(a)
          and outcomes[later] is :matched(b) {
        order.precedes(a, b)
      }
    }
  }
}

// This alignment of a series is in order with the matches of its device's earlier series.
spec fn Matcher.follows_earlier(self, at: Int, option: Alignment) -> Bool {
  every other, held in @held {
    if other < at < @held.size
        and @trip.series[other].device == @trip.series[at].device
        and held is some(earlier) {
      order.precedes(earlier, option)
    }
  }
}

// Returns an outcome for each of the trip's series.
pub fn match_trip(trip: Trip, leeway: Seconds, standings: [Standing]) -> List<Outcome> {
  require standings.size == trip.series.size
  proved require are_sound_standings(trip, leeway, standings)
  claim are_sound(trip, leeway, result)
  claim are_in_order(trip, result)

  var matcher = Matcher(trip, leeway, standings)
  outcomes = matcher.settle()

  // A named dive ties the others to the roster, and so does a checked watch that's on an outing.
  for at, series in trip.series {
    if series.is_named() { return outcomes }
    if series.checked_offset is not none and outcomes[at].is_on_roster() { return outcomes }
  }

  // If the roster seems to lack some dives, one guest's timing isn't enough.
  if outcomes.any(outcome => outcome.is_on_roster()) {
    if matcher.is_roster_complete or matcher.is_borne_out() { return outcomes }
  }

  matcher.try_each_story() else outcomes.map(outcome => {
    if outcome.is_on_roster() { Outcome.unmatched(:adrift) } else { outcome }
  })
}

fn Matcher.new(trip: Trip, leeway: Seconds, standings: [Standing]) -> Matcher {
  proved require are_sound_standings(trip, leeway, standings)
  claim result.trip == trip and result.leeway == leeway

  schedules = trip.series.map(series => Schedule(trip.roster.outings, series.guest, leeway))
  count = trip.series.size
  var options = List.filled(count, List<Alignment>()), is_roster_complete = true
  for at, series in trip.series {
    if standings[at] is :stopped(_) { continue }
    options[at] = options_for(trip, leeway, at, schedules[at])
    if most_pairs(options[at]) < series.dives.size { is_roster_complete = false }
  }

  var matcher = Matcher {
    trip,
    leeway,
    standings,
    schedules,
    options,
    shapes: trip.series.map(series => series.dives.map(dive => Shape(dive))),
    is_roster_complete,
    held: List.filled(count, none),
    withdrawn: List.filled(count, none),
  }

  matcher.hold_only_given()
  matcher
}

fn options_for(trip: Trip, leeway: Seconds, at: Size, schedule: Schedule) -> List<Alignment> {
  proved require at < trip.series.size
    and schedule.is_for(trip.roster.outings, trip.series[at].guest, leeway)
  claim every option in result { is_fit(trip, leeway, at, option) }

  series = trip.series[at]
  if series.is_named() {
    named.stories(trip, at, leeway)
  } else {
    options_by_timing(series, schedule)
  }
}

fn options_by_timing(series: Series, schedule: Schedule) -> List<Alignment> {
  claim every option in result {
    option.follows(series.dives, [], schedule)
      and (series.checked_offset else option.offset) == option.offset
  }

  if series.dives.is_empty() { return [] }
  offset = series.checked_offset else return alignment.candidates(series.dives, schedule)
  [alignment.at_offset(series.dives, schedule, offset)]
}

fn most_pairs(options: [Alignment]) -> Int { options.map(option => option.pairs.size).max() else 0 }

// Runs rounds until one changes nothing. That comes, since each of the others adds a match or
// withdraws a series for good. The match of the `supposed` series isn't questioned, but goes if any
// is withdrawn.
fn Matcher.settle(edit self, supposed: Size? = none) -> List<Outcome> {
  claim are_sound(@trip, @leeway, result)
  claim if supposed is none { are_in_order(@trip, result) }

  loop {
    outcomes = List.filled_by(@held.size, at => {
      if supposed == at and @held[at] is some(story) { Outcome.matched(story) } else { @judge(at) }
    })

    if not @adopt(outcomes) { return outcomes }
  }
}

// Where no guest's timing is enough, everyone's together may be. This supposes each story of the
// longest series in turn, and lets the others follow it. It succeeds if exactly one then stands up.
fn Matcher.try_each_story(edit self) -> List<Outcome>? {
  claim if result is some(outcomes) {
    are_sound(@trip, @leeway, outcomes) and are_in_order(@trip, outcomes)
  }

  first = try List
    .filled_by(@options.size, at => at)
    .filter(at => @standings[at] is :open)
    .max_by(at => most_pairs(@options[at]))
  @return_to_start()
  contenders = match @judge(first) {
    :matched(only) => List.filled(1, only)
    :unmatched(:ambiguous(several)) => several
    :unmatched(_) => return none
  }

  var found = List<List<Outcome>>()
  for story in alignment.distinct_stories(contenders) {
    // Partners who made an earlier trip together would bear each other out.
    if @may_be_before_trip(first, story) { continue }

    @return_to_start()
    @held[first] = story
    _ = @settle(supposed: first)
    outcomes = @settle()
    if @held[first] == story and @is_borne_out() { found.push(outcomes) }
  }

  if found.size == 1 { found[0] } else { none }
}

// Says whether most of the boat is matched, and wouldn't fit as well at another time.
fn Matcher.is_borne_out(self) -> Bool {
  matched = @held.filter_map(held => held).sum(chosen => chosen.pairs.size)
  on_roster =
    @held.map(held => if held is some(chosen) and chosen.pairs.size > 0 { held } else { none })
  2 * matched > @options.sum(options => most_pairs(options))
    and pooling.is_pinned(@trip, @schedules, on_roster, @is_roster_complete)
}

pub fn Outcome.alignment(self) -> Alignment? {
  if self is :matched(chosen) { chosen } else { none }
}

// What the first pass's outcome leaves a series for the later ones.
pub fn Outcome.standing(self) -> Standing {
  if self is :unmatched(doubt) { :never_matched(doubt) } else { :open }
}

fn Outcome.is_on_roster(self) -> Bool { self is :matched(chosen) and chosen.pairs.size > 0 }

// Returns false if the round changed nothing.
fn Matcher.adopt(edit self, outcomes: [Outcome]) -> Bool {
  proved require are_sound(@trip, @leeway, outcomes)
  claim result or every at, outcome in outcomes { (old @held)[at] == outcome.alignment() }

  var has_withdrawn = false
  for at, outcome in outcomes {
    if @held[at] is not none and outcome is :unmatched(doubt) {
      @withdrawn[at] = doubt
      has_withdrawn = true
    }
  }

  // Other matches may have rested on one that was withdrawn.
  if has_withdrawn {
    @hold_only_given()
    return true
  }

  next = outcomes.map(outcome => outcome.alignment())
  has_changed = next != @held
  @held = next
  has_changed
}

// Undoes all that the rounds did, including their withdrawals.
fn Matcher.return_to_start(edit self) {
  @withdrawn = List.filled(@held.size, none)
  @hold_only_given()
}

// Holds only the matches of the watches that were checked against the boat's clock, or that named
// dives settle. A series that was withdrawn stays so.
fn Matcher.hold_only_given(edit self) {
  for at in 0..@held.size {
    is_known = @is_given(at) and @ruled_out_by(at) is none
    @held[at] = if is_known { @options[at].first() } else { none }
  }
}

// Says why the series isn't to be tried, if an earlier pass or an earlier round decided that.
fn Matcher.ruled_out_by(self, at: Size) -> Doubt? {
  match @standings[at] {
    :open => @withdrawn[at]
    :never_matched(doubt) => doubt
    :stopped(objection) => Doubt.stopped(objection)
  }
}

// Says whether a boat time or named dives leave the series just one alignment.
fn Matcher.is_given(self, at: Size) -> Bool {
  series = @trip.series[at]
  series.checked_offset is not none or (series.is_named() and @options[at].size == 1)
}

// The series's match so far. Until it has one, named dives still settle what all its stories share.
fn Matcher.known_pairs(self, at: Size) -> List<Pair> {
  if @held[at] is some(chosen) { return chosen.pairs }
  if not @trip.series[at].is_named() { return [] }
  first = @options[at].first() else return []
  first.pairs.filter(pair => @options[at].all(story => story.pairs.has(pair)))
}

fn Matcher.judge(self, at: Size) -> Outcome {
  claim is_sound(@trip, @leeway, at, result)
  claim if result is :matched(chosen) { @follows_earlier(at, chosen) }

  if @ruled_out_by(at) is some(doubt) { return :unmatched(doubt) }
  if @trip.series[at].dives.is_empty() { return :unmatched(:no_dives) }

  is_named = @trip.series[at].is_named()
  if @options[at].is_empty() {
    return :unmatched(if is_named { :out_of_order } else { :no_outings })
  }

  if @is_given(at) {
    only = @options[at][0]
    is_in_order = @keeps_order(at, only, @trip.siblings(at))
    return if is_in_order { :matched(only) } else { :unmatched(:out_of_order) }
  }

  candidates = @rank(at, @room_around(at, @sharing_for(at)))

  // Unless a dive is named, a match has to add an outing, since any stray dive could be said to
  // share one.
  room = @room_around(at, :once)
  least = room.total_without()
  useful = candidates.filter(candidate => {
    candidate.total > 0 and (is_named or room.total_with(candidate.alignment) > least)
  })

  best = useful.first() else return :unmatched(:out_of_order)
  empty_outings = @schedules[at].windows.size - room.total_with(best.alignment)
  lead = choice.needed_lead(@is_roster_complete, empty_outings)
  winner = useful.first_where(candidate => {
    (@held[at] else candidate.alignment) == candidate.alignment
      and candidate.is_convincing(candidates, lead)
  }) else return :unmatched(:ambiguous(choice.contenders(candidates, lead)))

  if is_named { return :matched(winner.alignment) }
  if winner.is_old_and_unlike() { return :unmatched(:old_and_unlike) }
  if @may_be_before_trip(at, winner.alignment) and not winner.looks_alike() {
    return :unmatched(:old_and_unconfirmed)
  }

  :matched(winner.alignment)
}

// Says whether the alignment's dates are far out, and this trip could be elsewhere in the
// recording: in dives that have the right date, or after a reset.
fn Matcher.may_be_before_trip(self, at: Size, option: Alignment) -> Bool {
  if not option.may_be_old_trip() or @follows_match(at) { return false }
  @options[at].any(other => other.has_right_date()) or @trip.siblings(at).any(other => other > at)
}

// Says whether an earlier series of the device is on an outing, so that the trip had begun.
fn Matcher.follows_match(self, at: Size) -> Bool {
  @trip.siblings(at).any(other => other < at and @known_pairs(other).size > 0)
}

// Puts the best first. Of those that tell the same story, that's the one with most time under
// water.
fn Matcher.rank(self, at: Size, room: Room) -> List<Candidate> {
  claim every candidate in result { @options[at].has(candidate.alignment) }
  claim every candidate in result {
    candidate.total == 0 or @follows_earlier(at, candidate.alignment)
  }

  dives = @trip.series[at].dives
  siblings = @trip.siblings(at)
  nearest = @nearest_mismatches(at)
  var candidates = @options[at].map(option => {
    total = if @keeps_order(at, option, siblings) { room.total_with(option) } else { 0 }
    mismatches = option.pairs.map(pair => nearest[pair.dive][pair.outing])
    Candidate { alignment: option, total, mismatches }
  })

  candidates.sort_by(candidate => {
    (-candidate.total, -candidate.alignment.pairs.sum(pair => dives[pair.dive].length()))
  })

  candidates
}

// For each of the series's dives and each outing, says how far that dive is from the most similar
// one that another device has on the outing. It needn't be a partner's, as partners often skip
// together.
fn Matcher.nearest_mismatches(self, at: Size) -> List<List<Centimeters?>> {
  own = @trip.series[at]
  outings = @trip.roster.outings
  unknown: List<Centimeters?> = List.filled(outings.size, none)
  var nearest = List.filled(own.dives.size, unknown)
  for other, series in @trip.series {
    if series.device == own.device { continue }
    for pair in @known_pairs(other) {
      if not outings[pair.outing].has(own.guest) { continue }
      for dive, own_shape in @shapes[at] {
        mismatch = own_shape.mismatch(@shapes[other][pair.dive])
        nearest[dive][pair.outing] = min(mismatch, nearest[dive][pair.outing] else mismatch)
      }
    }
  }

  nearest
}

// Says whether this alignment of a series is in order with the matches of those other series. One
// with a named dive has to be matched in the end, so it's left a story until then.
fn Matcher.keeps_order(self, at: Size, option: Alignment, others: [Size]) -> Bool {
  others.all(other => {
    if other == at { return true }
    if @held[other] is some(held) { return order.fit_together(at, option, other, held) }
    not @trip.series[other].is_named()
      or @options[other].any(story => order.fit_together(at, option, other, story))
  })
}

// If a reset may have split an outing, both parts have to count, or moving one to a skipped outing
// would win.
fn Matcher.sharing_for(self, at: Size) -> Sharing {
  own = (@trip.siblings(at) + [at]).sorted()
  may_be_split = own[..own.size - 1].any(before_reset => {
    @trip.series[before_reset].dives.last() is some(last) and last.may_go_on(@leeway)
  })

  if may_be_split { :twice } else { :once }
}

fn Matcher.room_around(self, at: Size, sharing: Sharing) -> Room {
  var earlier = List<List<Alignment>>(), later = List<List<Alignment>>()
  siblings = @trip.siblings(at)
  for other in siblings {
    // Dives that may be from before the trip need no room in it.
    is_placed = @held[other] is not none or @trip.series[other].is_named()
    if other < at and not is_placed and not @follows_match(other) { continue }

    possible = @options[other].filter(option => {
      (@held[other] else option) == option and @keeps_order(other, option, siblings)
    })

    if other < at { earlier.push(possible) } else { later.push(possible) }
  }

  Room(earlier, later, @trip.roster.outings.size, sharing)
}
