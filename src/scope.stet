// Whom a report is about. A scope only chooses among the whole boat's findings, and changes none.
import ./roster { Guest, Outing }

pub type Scope = boat | guest(Guest)

pub fn Scope.has(self, guest: Guest) -> Bool {
  match self {
    :boat => true
    :guest(chosen) => guest == chosen
  }
}

// If a guest wasn't compared on an outing, then their partners there weren't compared with them.
pub fn Scope.has_gap_of(self, guest: Guest, outing: Outing) -> Bool {
  @has(guest) or outing.partners_of(guest).any(partner => @has(partner))
}
