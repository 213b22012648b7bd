// When a dive has to start, by the boat's clock, to count as one of a guest's outings.
import ./roster { Guest, Outing }
import ./units { Seconds, Time }

// The outing is a position in the roster's outings. Both ends are part of the window.
pub data Window { outing: Size, from: Time, to: Time }

pub spec fn Window.holds(self, time: Int) -> Bool { @from <= time <= @to }

pub type Schedule { pub readonly windows: List<Window> }
  // The windows are in the roster's order, and no moment is in two of them.
  claim every later in 0..@windows.size {
    every earlier in 0..later {
      @windows[earlier].outing < @windows[later].outing
        and @windows[earlier].to < @windows[later].from
    }
  }

// The time is within the leeway of this outing of the guest's, and nearer to it than to any other.
pub spec fn is_due(outings: [Outing], guest: Int, leeway: Int, at: Int, time: Int) -> Bool {
  0 <= at < outings.size
    and is_listed(outings[at], guest)
    and (time - outings[at].start).abs() <= leeway
    and every other, outing in outings {
      if other != at and is_listed(outing, guest) {
        (time - outings[at].start).abs() < (time - outing.start).abs()
      }
    }
}

pub spec fn is_listed(outing: Outing, guest: Int) -> Bool {
  any team in outing.teams {
    any member in team { member == guest }
  }
}

pub spec fn Schedule.is_for(self, outings: [Outing], guest: Int, leeway: Int) -> Bool {
  is_narrow = every window in @windows {
    window.outing < outings.size
      and is_listed(outings[window.outing], guest)
      and window.from >= outings[window.outing].start - leeway
      and window.to <= outings[window.outing].start + leeway
      and window.holds(outings[window.outing].start)
  }

  is_complete = every at, outing in outings {
    if is_listed(outing, guest) {
      any window in @windows { window.outing == at }
    }
  }

  // A window is narrower than the leeway only where another of the guest's outings is as near.
  is_narrow and is_complete and every window in @windows {
    start = outings[window.outing].start
    reaches_back = window.from == start - leeway or any other in outings {
      is_listed(other, guest)
        and other.start < start
        and 2 * (window.from - 1) <= other.start + start
    }

    reaches_on = window.to == start + leeway or any other in outings {
      is_listed(other, guest) and other.start > start and 2 * (window.to + 1) >= other.start + start
    }

    reaches_back and reaches_on
  }
}

// Each of the guest's outings gets the times within `leeway` of its start. Where two outings are
// close together, they meet halfway.
pub fn Schedule.new(outings: [Outing], guest: Guest, leeway: Seconds) -> Schedule {
  require leeway >= 0
  claim result.is_for(outings, guest, leeway)

  var windows = List<Window>()
  for at, outing in outings {
    if not outing.has(guest) { continue }
    var from = outing.start - leeway
    if edit windows.last() is some(previous) {
      previous_start = outings[previous.outing].start
      if previous_start >= outing.start { panic("a guest's outings start one after another") }
      halfway = previous_start + (outing.start - previous_start) / 2
      previous.to = min(previous.to, halfway)
      from = max(from, halfway + 1)
    }

    windows.push(Window { outing: at, from, to: outing.start + leeway })
  }

  Schedule { windows }
}

pub fn Schedule.outing_at(self, time: Time) -> Size? {
  claim every window in @windows { window.holds(time) == (result == window.outing) }

  @windows.first_where(window => window.from <= time <= window.to)?.outing
}

test "a guest has a window for each of their outings, and close ones meet halfway" {
  outings = [(0, 0), (500, 1), (1000, 0), (1100, 0)].map(((start, guest)) => {
    Outing { start, site: "Reef", teams: [[guest]] }
  })

  expect Schedule(outings, 0, 100).windows == [
    Window { outing: 0, from: -100, to: 100 },
    Window { outing: 2, from: 900, to: 1050 },
    Window { outing: 3, from: 1051, to: 1200 },
  ]
}
