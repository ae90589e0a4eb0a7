import json
import test_tabs { css }
import ../rules/register { Register }
import ../rules/samples { dollar_a_day, year_2026 }
import ../saved { Saved }
import ../testing/fixture {
  changed_twice, day, enter, moved_late, open_with, renewed, renewed_and_moved,
}
import ../testing/readings { rows }

with test_tabs

test "a policy's row leads to its changes, in the order that they took effect" {
  tab = open_with(moved_late(), "/")
  expect rows(tab, ".policies")
    == ["Ana No. 1001 9 Market Street Oct 1, 2026 – Sep 30, 2027 In force 4 $557.88"]
  tab.click("Ana")
  expect tab.texts(css(".changes li")) == [
    "Moved to 9 Market Street, City center Nov 1, 2026 · Document 4, 101 days late",
    "Bike revalued to $3,825 Dec 1, 2026 · Document 2",
    "Deductible set to $1,000 Jan 1, 2027 · Document 3",
  ]
}

test "a day's cover is shown as it was known then and as it's known now" {
  tab = open_with(moved_late(), "/policies/1001")
  tab.type("Day", "2026-12-15")
  expect rows(tab, ".comparison") == [
    "Policyholder Ana Ana",
    "Address 1 Elm Road, Suburbs 9 Market Street, City center",
    "Deductible $500 $500",
    "Cello $13,900 (Instrument) $13,900 (Instrument)",
    "Bike $3,825 (Bicycle) $3,825 (Bicycle)",
    "Yearly rate $474.50 $649.70",
    "Cost of this day $1.30 $1.78",
  ]

  expect tab.texts(css(".comparison ins")) == ["9 Market Street, City center", "$649.70", "$1.78"]
  expect tab.texts(css(".sources")) == [
    "Document 2 put the year's premium at $456.20. Document 4 puts it at $557.88, a difference of +$101.68.",
  ]

  // By the day of the late report, there's nothing left to differ.
  tab.type("Day", "2027-02-10")
  expect tab.count(css(".comparison ins")) == 0
  expect tab.is_visible("Both are from document 4, since nothing has been reported after it.")
}

test "any document can stand for then" {
  tab = open_with(moved_late(), "/policies/1001")
  tab.click("Dec 1, 2026")
  expect tab.value("Day") == "2026-12-01"
  tab.type("“Then” means", "Document 1, of Oct 1, 2026")
  expect rows(tab, ".comparison")[4] == "Bike $2,000 (Bicycle) $3,825 (Bicycle)"
}

test "nothing is covered once a policy is canceled" {
  var register = changed_twice()
  enter(edit register, "2027-02-01", :cancel, "2027-02-20")
  tab = open_with(register, "/policies/1001?day=2027-02-01")
  expect rows(tab, ".comparison")[3] == "Cello $13,900 (Instrument) Not covered"
  expect tab.texts(css("hgroup .badge")) == ["Canceled"]
}

test "nothing was known before the first document" {
  var register = Register()
  _ = register.open(changed_twice().policies[0].terms().opening, dollar_a_day(), day("2026-10-05"))
  tab = open_with(register, "/policies/1001?day=2026-10-04")
  expect rows(tab, ".comparison")[0] == "Policyholder – Ana"
  expect tab.is_visible("No document had been issued by that day.")
  expect tab.is_visible("Nothing has changed since the policy was opened.")
}

test "a day outside the year, or a policy that isn't there, does no harm" {
  tab = open_with(changed_twice(), "/policies/1001?day=2031-01-01")
  expect tab.is_visible("Cover on Sep 30, 2027")
  tab.type("Day", "2020-09-30")
  expect tab.is_visible("Cover on Sep 30, 2027")
  tab.visit("/policies/1002")
  expect tab.is_visible("There's no such policy.")
  tab.visit("/nowhere")
  expect tab.is_visible("There's no such page.")
}

test "the screen follows a register that another tab has replaced" {
  tab = open_with(moved_late(), "/policies/1001")
  tab.type("“Then” means", "Document 4, of Feb 10, 2027")
  tab.store(:unsent, "hindsight", json.encode(Saved { register: changed_twice() }))
  expect tab.is_visible("Both are from document 3, since nothing has been reported after it.")

  var register = Register()
  _ = register.open(year_2026, dollar_a_day(), day("2026-01-01"))
  tab.store(:unsent, "hindsight", json.encode(Saved { register }))
  expect tab.is_visible("Cover on Dec 31, 2026")
}

test "a day's cost has that day's own odd cent" {
  // At $421.94 a year, the first 92, 93 and 94 days cost $106.35, $107.50 and $108.66.
  tab = open_with(changed_twice(), "/policies/1001?day=2027-01-01")
  expect rows(tab, ".comparison").last() == "Cost of this day $1.15 $1.15"
  tab.type("Day", "2027-01-02")
  expect rows(tab, ".comparison").last() == "Cost of this day $1.16 $1.16"
}

const second_year = "Year 2: Oct 1, 2027 – Sep 30, 2028"

test "the page opens on today's year, and gives its totals and those of all the years" {
  var register = renewed_and_moved()
  enter(edit register, "2028-09-30", :cancel, "2027-02-20")
  tab = open_with(register, "/policies/1001")
  expect tab.is_visible("Cover on Mar 1, 2027") and tab.count(css(".changes li")) == 3
  expect tab.texts(css(".this-year dd")) == ["$597.19", "$39.31", "$557.88"]
  expect tab.texts(css(".all-years dd")) == ["$1,209.80", "$40.99", "$1,168.81"]

  tab.type("Policy year", second_year)
  expect tab.texts(css(".this-year dd")) == ["$612.61", "$1.68", "$610.93"]
  expect tab.is_visible("Cover on Oct 1, 2027") and tab.has_text(css(".renewal"), "fee at $73.00")
  expect tab.texts(css(".changes strong")) == ["Policy canceled"]
  expect tab.texts(css(".lane.bars"))[1] == "Deductible $1,000"

  // The menu names the change by its place among those of all the years.
  tab.click("Alter “Policy canceled, from Sep 30, 2028”")
  tab.click("Withdraw…")
  expect tab.address() == "/policies/1001/withdraw/6/3"
}

test "a day of any year is shown as it was known then, when it may not have been renewed" {
  tab = open_with(renewed_and_moved(), "/policies/1001")
  tab.type("Day", "2028-02-29")
  expect tab.is_visible("Both are from document 5, since nothing has been reported after it.")
  tab.type("“Then” means", "Document 4, of Feb 1, 2027")
  expect rows(tab, ".comparison")[5] == "Yearly rate $458.44 $612.61"
  expect tab.texts(css(".sources")) == [
    "Document 4 put the year's premium at $458.44. Document 5 puts it at $612.61, a difference of +$154.17.",
  ]

  // The renewal's document says nothing of the first year.
  tab.type("Day", "2027-09-30")
  expect tab.has_text(css(".sources"), "Document 3 put the year's premium at $416.89.")

  tab.type("“Then” means", "Document 3, of Jan 1, 2027")
  tab.type("Day", "2027-10-01")
  expect rows(tab, ".comparison")[5] == "Yearly rate Not yet renewed $612.61"
  expect tab.is_visible("Document 3 was issued before this year's renewal.")
}

test "the screen follows a register in which its year is no longer there" {
  tab = open_with(renewed(), "/policies/1001")
  expect tab.is_visible("Both are from document 3, since no later one covers this year.")
  tab.type("Policy year", second_year)
  expect tab.is_visible("There are no changes in this year.")
  tab.store(:unsent, "hindsight", json.encode(Saved { register: changed_twice() }))
  expect tab.is_visible("Cover on Mar 1, 2027") and tab.count(css(".year-picker")) == 0
}
