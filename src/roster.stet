// The boat's roster: when and where each outing was, and who was to dive with whom.
import unicode
import ./sheet { Sheet }
import ./units { Time, day }

// A position in the roster's guests.
pub type Guest = Size

// A guest who sat the outing out is among its absences, and in none of its teams.
pub data Outing { start: Time, site: Text, teams: List<List<Guest>>, absences: List<Absence> = [] }

// The partners are those whom the guest left in their teams.
pub data Absence { guest: Guest, partners: List<Guest> }

// Guests are in the order they're first named, and outings in the order they start.
pub data Roster { guests: List<Text> = [], outings: List<Outing> = [] }

// Each row is one team. Rows with the same start and site are one outing.
pub fn parse(text: Str) -> Roster {
  var rows = Sheet(text)
  for column in ["start", "site", "divers"] { rows.need_column(column) }

  var roster = Roster {}
  while rows.next_row() { roster.add_team(rows) }
  if roster.outings.is_empty() { fail rows.mistake("the roster has no outings") }

  roster.outings.sort_by(outing => outing.start)
  roster
}

fn Roster.add_team(edit self, rows: Sheet) {
  start = rows.time("start")
  site = rows.cell("site")
  found = @outings.find_where(outing => outing.start == start and is_same_name(outing.site, site))
  at = found else @outings.size
  if found is none { @outings.push(Outing { start, site, teams: [] }) }

  var team = List<Guest>()
  for written in rows.cell("divers").split('+') {
    name = unicode.trim(written)
    if name.is_empty() { fail rows.mistake("a diver's name is missing") }
    guest = @find_guest(name) else @guests.size
    if guest == @guests.size { @guests.push(name) }

    if team.has(guest) { fail rows.mistake("{name} is in this team twice") }
    for other, outing in @outings {
      if other != at and outing.start == start and outing.has(guest) {
        fail rows.mistake("{name} is at {outing.site} at the same time")
      }
    }

    team.push(guest)
  }

  @outings[at].teams.push(team)
}

pub fn is_same_name(a: Str, b: Str) -> Bool { unicode.name_key(a) == unicode.name_key(b) }

pub fn Roster.find_guest(self, name: Str) -> Guest? {
  @guests.find_where(guest => is_same_name(guest, name))
}

// A recording is named for its guest, as "Ann" is, or as "Ann (backup)" for another computer.
pub fn Roster.find_owner(self, device: Str) -> Guest? {
  if @find_guest(device) is some(guest) { return guest }
  (name, label) = device.cut_last('(')
  if (try label).ends_with(")") { @find_guest(name) } else { none }
}

// Says whether the time is on the first outing's day, the last's or one in between.
pub fn Roster.spans(self, time: Time) -> Bool {
  first = @outings.first() else return false
  last = @outings[@outings.size - 1]
  first.start.floor_div(day) <= time.floor_div(day) <= last.start.floor_div(day)
}

pub fn Outing.has(self, guest: Guest) -> Bool { @teams.any(team => team.has(guest)) }

pub spec fn Outing.are_partners(self, a: Int, b: Int) -> Bool {
  a != b and any team in @teams {
    (any x in team { x == a }) and (any y in team { y == b })
  }
}

// The team's first `count` members are each paired with all who come after them.
spec fn are_paired(team: [Guest], count: Int, pairs: [(Guest, Guest)]) -> Bool {
  every i, a in team {
    every j, b in team {
      if i < count and i < j { pairs.has((min(a, b), max(a, b))) }
    }
  }
}

// Lists each two guests who share a team, once. A guide may be in several teams.
pub fn Outing.partners(self) -> List<(Guest, Guest)> {
  claim every (a, b) in result {
    a <= b and any team in @teams { team.has(a) and team.has(b) }
  }

  claim every a: Guest {
    every b: Guest {
      if a < b and @are_partners(a, b) { result.has((a, b)) }
    }
  }

  var pairs = List<(Guest, Guest)>()
  for count, team in @teams {
    invariant every done in @teams[..count] { are_paired(done, done.size, pairs) }

    for at, first in team {
      for next in at + 1..team.size {
        pairs.push_unique((min(first, team[next]), max(first, team[next])))
      }
    }
  }

  pairs
}

pub fn Outing.partners_of(self, guest: Guest) -> List<Guest> {
  claim every other: Guest {
    if @are_partners(guest, other) { result.has(other) }
  }

  @partners().filter_map(((a, b)) => if a == guest { b } else if b == guest { a } else { none })
}

pub fn Outing.sit_out(edit self, guest: Guest) {
  claim every other: Guest { @has(other) == (other != guest and (old self).has(other)) }
  claim every other: Guest {
    @is_sat_out_by(other) == (other == guest or (old self).is_sat_out_by(other))
  }

  @absences.push(Absence { guest, partners: @partners_of(guest) })
  @teams = @teams.map(team => team.filter(member => member != guest))
}

pub fn Outing.is_sat_out_by(self, guest: Guest) -> Bool {
  @absences.any(absence => absence.guest == guest)
}

// Says whether the guest was given partners, and they all sat out.
pub fn Outing.is_left_alone(self, guest: Guest) -> Bool {
  @absences.any(absence => absence.partners.has(guest))
    and @has(guest)
    and @partners_of(guest).is_empty()
}
