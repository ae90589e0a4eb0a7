import json
import test_tabs { css }
import ../fixture { changed_twice, day, enter, moved_late, open_with, rows }
import ../rules/register { Register }
import ../rules/samples { dollar_a_day, year_2026 }

with test_tabs

test "a policy's row leads to its changes, in the order that they took effect" {
  tab = open_with(moved_late(), "/")
  expect rows(tab, ".policies") == ["Ana No. 1001 9 Market Street Oct 1, 2026 In force 4 $557.88"]
  tab.click("Ana")
  expect tab.texts(css(".changes li")) == [
    "Moved to 9 Market Street, City center Nov 1, 2026 · Document 4, 101 days late",
    "Bike revalued to $3,825 Dec 1, 2026 · Document 2",
    "Deductible set to $1,000 Jan 1, 2027 · Document 3",
  ]
}

test "a day's cover is shown as it was known then and as it's known now" {
  tab = open_with(moved_late(), "/policies/1001")
  tab.type("Day", "2026-12-15")
  expect rows(tab, ".comparison") == [
    "Policyholder Ana Ana",
    "Address 1 Elm Road, Suburbs 9 Market Street, City center",
    "Deductible $500 $500",
    "Cello $13,900 (Instrument) $13,900 (Instrument)",
    "Bike $3,825 (Bicycle) $3,825 (Bicycle)",
    "Yearly rate $474.50 $649.70",
    "Cost of this day $1.30 $1.78",
  ]

  expect tab.texts(css(".comparison ins")) == ["9 Market Street, City center", "$649.70", "$1.78"]
  expect tab.texts(css(".sources")) == [
    "Document 2 put the year's premium at $456.20. Document 4 puts it at $557.88, a difference of +$101.68.",
  ]

  // By the day of the late report, there's nothing left to differ.
  tab.type("Day", "2027-02-10")
  expect tab.count(css(".comparison ins")) == 0
  expect tab.is_visible("Both are from document 4, since nothing has been reported after it.")
}

test "any document can stand for then" {
  tab = open_with(moved_late(), "/policies/1001")
  tab.click("Dec 1, 2026")
  expect tab.value("Day") == "2026-12-01"
  tab.type("“Then” means", "Document 1, of Oct 1, 2026")
  expect rows(tab, ".comparison")[4] == "Bike $2,000 (Bicycle) $3,825 (Bicycle)"
}

test "nothing is covered once a policy is canceled" {
  var register = changed_twice()
  enter(edit register, "2027-02-01", :cancel, "2027-02-20")
  tab = open_with(register, "/policies/1001?day=2027-02-01")
  expect rows(tab, ".comparison")[3] == "Cello $13,900 (Instrument) Not covered"
  expect tab.texts(css("hgroup .badge")) == ["Canceled"]
}

test "nothing was known before the first document" {
  var register = Register()
  _ = register.open(changed_twice().policies[0].terms().opening, dollar_a_day(), day("2026-10-05"))
  tab = open_with(register, "/policies/1001?day=2026-10-04")
  expect rows(tab, ".comparison")[0] == "Policyholder – Ana"
  expect tab.is_visible("No document had been issued by that day.")
  expect tab.is_visible("Nothing has changed since the policy was opened.")
}

test "a day outside the year, or a policy that isn't there, does no harm" {
  tab = open_with(changed_twice(), "/policies/1001?day=2031-01-01")
  expect tab.is_visible("Cover on Sep 30, 2027")
  tab.type("Day", "2020-09-30")
  expect tab.is_visible("Cover on Sep 30, 2027")
  tab.visit("/policies/1002")
  expect tab.is_visible("There's no such policy.")
  tab.visit("/nowhere")
  expect tab.is_visible("There's no such page.")
}

test "the screen follows a register that another tab has replaced" {
  tab = open_with(moved_late(), "/policies/1001")
  tab.type("“Then” means", "Document 4, of Feb 10, 2027")
  tab.store(:unsent, "hindsight", json.encode(desk.Saved { register: changed_twice() }))
  expect tab.is_visible("Both are from document 3, since nothing has been reported after it.")

  var register = Register()
  _ = register.open(year_2026, dollar_a_day(), day("2026-01-01"))
  tab.store(:unsent, "hindsight", json.encode(desk.Saved { register }))
  expect tab.is_visible("Cover on Dec 31, 2026")
}

test "a day's cost has that day's own odd cent" {
  // At $421.94 a year, the first 92, 93 and 94 days cost $106.35, $107.50 and $108.66.
  tab = open_with(changed_twice(), "/policies/1001?day=2027-01-01")
  expect rows(tab, ".comparison").last() == "Cost of this day $1.15 $1.15"
  tab.type("Day", "2027-01-02")
  expect rows(tab, ".comparison").last() == "Cost of this day $1.16 $1.16"
}
