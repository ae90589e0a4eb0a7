// Values that the tests of the rules share.
import time
import ./cover { Address, Cover, Edit, Item, Name }
import ./history { Change, History }
import ./rates { standard_rates }
import ./replay { Answers, Decision, Replay, replay }
import ./request { Request }
import ./term { Day, Term }
import ./terms { Terms }
import ./trail { Trail, to_replay }
import ./year { Year }

pub const bike = Item { kind: :bicycle, value: 2000 }
pub const cello = Item { kind: :instrument, value: 10_000 }
pub const city = Address { street: "9 Market Street", zone: :city }

// A year of this costs $36.50 for the fee, $208.50 for the cello and $120 for the bike. That's
// $365, or a dollar a day.
pub fn dollar_a_day() -> Cover {
  var items = Map<Name, Item>()
  items["Cello"] = Item { kind: :instrument, value: 13_900 }
  items["Bike"] = bike
  Cover {
    holder: "Ana",
    address: Address { street: "1 Elm Road", zone: :suburb },
    deductible: :standard,
    rates: standard_rates,
    items,
  }
}

pub const year_2026 = Term { first: 20_454, last: 20_818 }

// A day of 2026.
pub fn on(month: Int, day: Int) -> Day {
  (time.Date.of(2026, month, day) else panic("there's no such date")).day_number()
}

pub fn history_of(changes: [(Day, Edit)]) -> History {
  var history = History(Terms(year_2026), dollar_a_day())
  for (effective, what) in changes {
    if not history.push(Change { effective, what, document: 1 }) { panic("a change was refused") }
  }

  history
}

pub fn year_of(changes: [(Day, Edit)]) -> Year { history_of(changes).year(0) }

pub fn change(effective: Day, what: Edit, document: Int = 2) -> Change {
  Change { effective, what, document }
}

// Each answer comes with the position of the change that it's about.
pub fn replayed(history: History, request: Request, answers: [(Int, Decision)]) -> Replay {
  replay(history, request.line_up(history, Trail(history)), Map.of(answers, it => it))
}
