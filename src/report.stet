// Lays the boat's log out as text.
import printf
import unicode { Align }
import ./alignment { Alignment }
import ./clocks
import ./log { BoatLog }
import ./logbook { Break }
import ./matching { Doubt }
import ./review { AscentNote, Gap, GapNote, Limits }
import ./roster { Guest, Outing }
import ./row { Row, Summary }
import ./scope { Scope }
import ./trip { Series }
import ./units {
  Centimeters, Seconds, date_text, depth_text, minutes_text, seconds_text, time_of_day_text,
}

const headings: List<Text> = [
  "Date", "In", "Site", "With", "Time", "Max", "Average", "Break", "Notes",
]

const columns: List<Align> = [:left, :left, :left, :left, :right, :right, :right, :right]
const off_roster = "(not on the roster)"
const starts_at_depth = "recording starts at depth"
const stops_at_depth = "recording stops at depth"

const how_to_settle = "  To settle one, name a dive's outing with --corrections, or write a boat time in its recording.\n"

pub fn text(boat_log: BoatLog, limits: Limits, scope: Scope = :boat) -> Text {
  // No one else's logbook or fast ascents are even looked up for a guest's page.
  claim before logbook_text(_, shown) {
    if scope is :guest(chosen) { shown == chosen }
  }

  claim before review.fast_ascents(_, shown, _) {
    if scope is :guest(chosen) { shown == chosen }
  }

  // Their own always are.
  claim if scope is :guest(chosen) and chosen < boat_log.trip.roster.guests.size {
    logbook_text(guest: chosen) called and review.fast_ascents(guest: chosen) called
  }

  var parts: List<Text> = ["LOGBOOKS\n"]
  for guest in 0..boat_log.trip.roster.guests.size {
    if scope.has(guest) { parts.push(logbook_text(boat_log, guest)) }
  }

  parts.push("FOR THE GUIDES\n")
  parts.push(ascents_text(boat_log, limits, scope))
  parts.push(drifts_text(boat_log, limits, scope))
  parts.push(gaps_text(boat_log, scope))
  parts.push(clocks_text(boat_log, scope))
  parts.join("\n")
}

// Names and sites come from other people's files, so they mustn't be able to control the terminal.
fn line(text: Str) -> Text { "{printf.replace_control_chars(text)}\n" }

fn indented_table(rows: [List<Text>], alignments: [Align]) -> Text {
  unicode.format_table(rows, alignments).lines().map(row => "  {row.trim_end()}\n").join("")
}

fn section(title: Str, rows: [List<Text>]) -> Text {
  line(title) + if rows.is_empty() { "  none\n" } else { indented_table(rows, []) }
}

fn logbook_text(boat_log: BoatLog, guest: Guest) -> Text {
  var rows: List<List<Text>> = [headings], lengths = List<Seconds>()
  undated = boat_log.undated_series(guest)
  for entry in logbook.entries(boat_log, guest) {
    match entry {
      :dived(logged, before) => {
        rows.push(dated_row(boat_log, guest, logged, before))
        lengths.push(logged.summary.length())
      }
      :missed(outing) =>
        rows.push(missed_row(boat_log.trip.roster.outings[outing], missed_text(boat_log, guest)))
      :sat_out(outing) => rows.push(missed_row(boat_log.trip.roster.outings[outing], "sat out"))
    }
  }

  var summary = "{lengths.size.with_noun("dive", "dives")}, {minutes_text(lengths.sum())}"
  if not boat_log.trip.series.any(series => series.guest == guest) { summary = "no recording" }
  undated_count = undated.sum(at => boat_log.trip.series[at].dives.size)
  if undated_count > 0 { summary.add(", and {undated_count} unmatched") }

  var page = line("{boat_log.trip.roster.guests[guest]}: {summary}") + indented_table(rows, columns)
  for at in undated { page.add(undated_text(boat_log.trip.series[at])) }
  page + left_out_text(boat_log, guest)
}

fn left_out_text(boat_log: BoatLog, guest: Guest) -> Text {
  var counts = Map<Text, Int>()
  for series in boat_log.trip.series {
    if series.guest == guest and series.left_out > 0 {
      counts.get_or_insert(series.device, 0) += series.left_out
    }
  }

  lines = counts.map((device, count) => {
    line("  Left out from {device}: {count.with_noun("dive", "dives")} before the trip")
  })

  lines.join("")
}

fn dated_row(boat_log: BoatLog, guest: Guest, logged: Row, before: Break) -> List<Text> {
  var site = off_roster, partners = List<Text>()
  if logged.outing() is some(at) {
    outing = boat_log.trip.roster.outings[at]
    site = outing.site
    partners = outing.partners_of(guest).map(partner => boat_log.trip.roster.guests[partner])
  }

  start = logged.summary.start
  [date_text(start), time_of_day_text(start), site, partners.join(", ")]
    + dive_cells(logged.summary, before)
}

fn missed_text(boat_log: BoatLog, guest: Guest) -> Text {
  if boat_log.undated_series(guest).is_empty() { "no dive recorded" } else { "no dive matched" }
}

fn missed_row(outing: Outing, note: Str) -> List<Text> {
  [date_text(outing.start), "-", outing.site, "", "", "", "", "", note]
}

fn undated_text(series: Series) -> Text {
  var rows: List<List<Text>> = [headings[..2] + headings[4..]]
  dives = series.dives.map(dive => Summary(dive))
  for at, dive in dives {
    before = if dives.get(at - 1) is some(last) {
      logbook.break_between(last, dive)
    } else {
      :unknown
    }

    rows.push([date_text(dive.start), time_of_day_text(dive.start)] + dive_cells(dive, before))
  }

  line("  Unmatched dives from {series.name()}, by the watch's own clock:")
    + indented_table(rows, columns[2..])
}

fn dive_cells(dive: Summary, before: Break) -> List<Text> {
  var notes = List<Text>()
  if dive.surfacings > 0 {
    notes.push(dive.surfacings.with_noun("surfacing", "surfacings"))
  }

  if dive.starts_at_depth { notes.push(starts_at_depth) }
  if dive.is_cut_short or dive.has_hole { notes.push(stops_at_depth) }
  break_text = match before {
    :first_dive => "-"
    :lasted(length) => minutes_text(length)
    :unknown => "?"
  }

  [
    minutes_text(dive.length()),
    depth_text(dive.max_depth),
    depth_text(dive.average_depth),
    break_text,
    notes.join(", "),
  ]
}

fn ascents_text(boat_log: BoatLog, limits: Limits, scope: Scope) -> Text {
  var rows = List<List<Text>>()
  for guest, name in boat_log.trip.roster.guests {
    if not scope.has(guest) { continue }
    for note in review.fast_ascents(boat_log, guest, limits) {
      rows.push(ascent_row(boat_log, name, note))
    }
  }

  section("Ascents faster than {rate_text(limits.ascent_rate)}", rows)
}

fn ascent_row(boat_log: BoatLog, name: Str, note: AscentNote) -> List<Text> {
  (from, to) = (note.ascent.from, note.ascent.to)
  site = if note.outing is some(at) {
    boat_log.trip.roster.outings[at].site
  } else if note.offset is none {
    "(by the watch)"
  } else {
    off_roster
  }

  rise = "{depth_text(from.depth)} to {depth_text(to.depth)} in {seconds_text(to.time - from.time)}"
  [
    units.time_text(from.time - (note.offset else 0)),
    site,
    name,
    "{rise}, at up to {rate_text(note.ascent.peak_rate)}",
  ]
}

fn rate_text(rate: Centimeters) -> Text { "{depth_text(rate.round_up(10))}/min" }

fn drifts_text(boat_log: BoatLog, limits: Limits, scope: Scope) -> Text {
  var rows = List<List<Text>>()
  names = boat_log.trip.roster.guests
  for at, outing in boat_log.trip.roster.outings {
    for note in review.drifts(boat_log, at, limits) {
      if not scope.has(note.guests.0) and not scope.has(note.guests.1) { continue }
      (first, second) = (names[note.guests.0], names[note.guests.1])
      (a, b) = note.drift.depths
      rows.push([
        units.time_text(note.drift.start),
        outing.site,
        "{first} and {second}",
        "{seconds_text(note.drift.length)}, at worst {first} at {level_text(a)} and {second} at {level_text(b)}",
      ])
    }
  }

  section(
    "Partners over {depth_text(limits.apart)} apart for {seconds_text(limits.apart_for)} or more",
    rows,
  )
}

fn level_text(depth: Centimeters) -> Text {
  if depth == 0 { "the surface" } else { depth_text(depth) }
}

fn gaps_text(boat_log: BoatLog, scope: Scope) -> Text {
  var rows = List<List<Text>>()
  for guest, name in boat_log.trip.roster.guests {
    rows.append(gap_rows(boat_log, guest, name, scope))
    if not scope.has(guest) { continue }
    for logged in review.unlisted_dives(boat_log, guest) {
      length = minutes_text(logged.summary.length())
      rows.push([units.time_text(logged.summary.start), off_roster, name, "a dive of {length}"])
    }
  }

  section("Not compared with their partners", rows)
}

fn gap_rows(boat_log: BoatLog, guest: Guest, name: Str, scope: Scope) -> List<List<Text>> {
  // A guest's page is never silent where they, or a partner of theirs, couldn't be compared.
  claim every at, outing in boat_log.trip.roster.outings {
    if scope is :guest(chosen)
        and (chosen == guest or outing.are_partners(guest, chosen))
        and review.gap(boat_log, at, guest) is not none {
      result.size > 0
    }
  }

  outings = boat_log.trip.roster.outings
  review.gap_notes(boat_log, guest)
    .filter(note => note.outings().any(at => scope.has_gap_of(guest, outings[at])))
    .map(note => not_compared_row(boat_log, guest, name, note))
}

fn not_compared_row(boat_log: BoatLog, guest: Guest, name: Str, note: GapNote) -> List<Text> {
  match note {
    :one_outing(at, gap) => {
      outing = boat_log.trip.roster.outings[at]
      [units.time_text(outing.start), outing.site, name, reason_text(boat_log, guest, gap)]
    }
    :every_outing(_) => ["every outing", "", name, reason_text(boat_log, guest, :no_dive)]
  }
}

fn reason_text(boat_log: BoatLog, guest: Guest, gap: Gap) -> Text {
  match gap {
    :no_partner => "no partner dived"
    :no_dive => missed_text(boat_log, guest)
    :interrupted => "{stops_at_depth} or at a reset"
    :starts_at_depth => starts_at_depth
  }
}

fn clocks_text(boat_log: BoatLog, scope: Scope) -> Text {
  var rows = List<List<Text>>(), has_undated = false
  for at, series in boat_log.trip.series {
    if not scope.has(series.guest) { continue }
    finding = match boat_log.outcomes[at] {
      :matched(_) => offset_text(boat_log.offsets[at] else panic("a matched series has an offset"))
      :unmatched(doubt) => doubt_text(boat_log, series, doubt)
    }

    rows.push([series.name(), finding])
    if boat_log.outcomes[at] is :unmatched(doubt) and doubt is not :no_dives { has_undated = true }
  }

  page = section("Watches, against the boat's clock", rows)
  if has_undated { page + how_to_settle } else { page }
}

fn offset_text(offset: Seconds) -> Text {
  if offset == 0 { return "on time" }
  "{seconds_text(offset.abs())} {if offset > 0 { "ahead" } else { "behind" }}"
}

fn doubt_text(boat_log: BoatLog, series: Series, doubt: Doubt) -> Text {
  match doubt {
    :no_dives => "no dives"
    :no_outings => "not matched: its guest sat out every outing"
    :ambiguous(options) | :stopped(:own_times(options)) =>
      "not matched: it could be {offsets_text(boat_log, series, options)}"
    :out_of_order => "not matched: it doesn't fit in order with the dives across a reset"
    :old_and_unlike => "not matched: both its dates and its profiles seem to be from another trip"
    :old_and_unconfirmed => "not matched: by its dates, it may be from an earlier trip"
    :stopped(:evicts_a_dive) => "not matched: it may hold dives from another trip"
    :stopped(:disagrees) => "not matched: it disagrees with its guest's other computer"
    :adrift => "not matched: taken together, the boat's dives don't clearly fit the roster"
  }
}

// Gives the two smallest offsets that tell different stories.
fn offsets_text(boat_log: BoatLog, series: Series, options: [Alignment]) -> Text {
  offsets = alignment.distinct_stories(options)
    .map(story => clocks.roster_offset(boat_log.trip, series, story))
  shown =
    offsets.sorted_by(offset => offset.abs()).first_items(2).map(offset => offset_text(offset))
  shown.join(" or ") + if offsets.size == 2 { "" } else { ", among others" }
}
