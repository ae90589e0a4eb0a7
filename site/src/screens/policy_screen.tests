import json
import test_tabs { css }
import ../rules/register { Register }
import ../rules/samples { dollar_a_day, year_2026 }
import ../saved { Saved }
import ../testing/fixture {
  changed_twice, day, enter, moved_late, open_with, renewed, renewed_and_moved,
}
import ../testing/readings { rows }

with test_tabs

test "a policy's row leads to its changes, in the order that they took effect" {
  tab = open_with(moved_late(), "/")
  expect rows(tab, ".policies")
    == ["Ana No. 1001 9 Market Street Oct 1, 2026 – Sep 30, 2027 In force 4 $557.88"]
  tab.click("Ana")
  expect tab.texts(css(".changes li")) == [
    "Moved to 9 Market Street, City center Nov 1, 2026 · Document 4, 101 days late",
    "Bike revalued to $3,825 Dec 1, 2026 · Document 2",
    "Deductible set to $1,000 Jan 1, 2027 · Document 3",
  ]
}

test "a day outside the year, or a policy that isn't there, does no harm" {
  tab = open_with(changed_twice(), "/policies/1001?day=2031-01-01")
  expect tab.is_visible("Cover on Sep 30, 2027")
  tab.type("Day", "2020-09-30")
  expect tab.is_visible("Cover on Sep 30, 2027")
  tab.visit("/policies/1002")
  expect tab.is_visible("There's no such policy.")
  tab.visit("/nowhere")
  expect tab.is_visible("There's no such page.")
}

test "the screen follows a register that another tab has replaced" {
  tab = open_with(moved_late(), "/policies/1001")
  tab.type("“Then” means", "Document 4, of Feb 10, 2027")
  tab.store(:unsent, "hindsight", json.encode(Saved { register: changed_twice() }))
  expect tab.is_visible("Both are from document 3, since nothing has been reported after it.")

  var register = Register()
  _ = register.open(year_2026, dollar_a_day(), day("2026-01-01"))
  tab.store(:unsent, "hindsight", json.encode(Saved { register }))
  expect tab.is_visible("Cover on Dec 31, 2026")
}

const second_year = "Year 2: Oct 1, 2027 – Sep 30, 2028"

test "the page opens on today's year, and gives its totals and those of all the years" {
  var register = renewed_and_moved()
  enter(edit register, "2028-09-30", :cancel, "2027-02-20")
  tab = open_with(register, "/policies/1001")
  expect tab.is_visible("Cover on Mar 1, 2027") and tab.count(css(".changes li")) == 3
  expect tab.texts(css(".this-year dd")) == ["$597.19", "$39.31", "$557.88"]
  expect tab.texts(css(".all-years dd")) == ["$1,209.80", "$40.99", "$1,168.81"]

  tab.type("Policy year", second_year)
  expect tab.texts(css(".this-year dd")) == ["$612.61", "$1.68", "$610.93"]
  expect tab.is_visible("Cover on Oct 1, 2027") and tab.has_text(css(".renewal"), "fee at $73.00")
  expect tab.texts(css(".changes strong")) == ["Policy canceled"]
  expect tab.texts(css(".lane.bars"))[1] == "Deductible $1,000"

  // The menu names the change by its place among those of all the years.
  tab.click("Alter “Policy canceled, from Sep 30, 2028”")
  tab.click("Withdraw…")
  expect tab.address() == "/policies/1001/withdraw/6/3"
}

test "the screen follows a register in which its year is no longer there" {
  tab = open_with(renewed(), "/policies/1001")
  expect tab.is_visible("Both are from document 3, since no later one covers this year.")
  tab.type("Policy year", second_year)
  expect tab.is_visible("There are no changes in this year.")
  tab.store(:unsent, "hindsight", json.encode(Saved { register: changed_twice() }))
  expect tab.is_visible("Cover on Mar 1, 2027") and tab.count(css(".year-picker")) == 0
}
