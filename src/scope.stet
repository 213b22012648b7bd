// Whom a report is about. A scope only chooses among the whole boat's findings, and changes none.
import ./roster { Guest }

pub type Scope = boat | guest(Guest)

pub fn Scope.has(self, guest: Guest) -> Bool {
  match self {
    :boat => true
    :guest(chosen) => guest == chosen
  }
}
