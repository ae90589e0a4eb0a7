// A register for the page tests, whose figures are easy to work out by hand. In a test, today is
// March 1, 2027.
import json
import test_tabs { BrowserTab, open_tab }
import time
import ../rules/cover { Edit }
import ../rules/rates { Rates }
import ../rules/register { Register }
import ../rules/request { Request }
import ../rules/samples { change, city, dollar_a_day }
import ../rules/term { Day, Term }
import ../saved { Saved }

pub fn day(text: Str) -> Day {
  (time.Date.parse(text) else panic("that isn't a date")).day_number()
}

pub fn enter(edit register: Register, effective: Str, what: Edit, reported: Str) {
  seen = copy register.policies[0]
  request = Request { entered: change(day(effective), what, document: seen.documents.size + 1) }
  register.amend(1001, seen, request, Map(), day(reported))
}

// Ana's policy costs $1 a day from October 1. Her bike's new value makes that $1.30 from December
// 1, and a higher deductible makes it $1.156 from January 1.
pub fn changed_twice() -> Register {
  var register = Register()
  term = Term { first: day("2026-10-01"), last: day("2027-09-30") }
  _ = register.open(term, dollar_a_day(), day("2026-10-01"))
  enter(edit register, "2026-12-01", :revalue("Bike", 3825), "2026-12-01")
  enter(edit register, "2027-01-01", :set_deductible(:high), "2027-01-01")
  register
}

// The premium is then 31 days at $1, 30 at $1.36, 31 at $1.78 and 273 at $1.5784.
pub fn moved_late() -> Register {
  var register = changed_twice()
  enter(edit register, "2026-11-01", :move(city), "2027-02-10")
  register
}

pub fn renew(edit register: Register, today: Str) {
  (seen, rates) = (copy register.policies[0], copy register.rates)
  register.renew(1001, seen, rates, day(today))
}

// Document 4 renews Ana from October 1, 2027, with the fee doubled. That year has 366 days, and
// costs $458.44.
pub fn renewed() -> Register {
  var register = changed_twice()
  register.rates = Rates { ..register.rates, fee: 73_00 }
  renew(edit register, "2027-02-01")
  register
}

// Document 5 charges $140.99 for the first year, as in `moved_late`, and $154.17 for the second.
pub fn renewed_and_moved() -> Register {
  var register = renewed()
  enter(edit register, "2026-11-01", :move(city), "2027-02-10")
  register
}

pub fn open_with(register: Register, address: Str) -> BrowserTab {
  open_with_saved(json.encode(Saved { register }), address)
}

// A test can reach the area `:unsent` only once the page has been visited.
pub fn open_with_saved(text: Str, address: Str) -> BrowserTab {
  tab = open_tab("/nowhere")
  tab.store(:unsent, "hindsight", text)
  tab.visit(address)
  tab
}
