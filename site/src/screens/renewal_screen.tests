// Offering and issuing a renewal. What comes after one is in journeys/several_years.tests.
import json
import test_tabs { css }
import ../rules/register { Register }
import ../rules/samples { dollar_a_day }
import ../rules/term { Term }
import ../saved { Saved }
import ../testing/fixture { changed_twice, day, enter, open_with, renew, renewed }
import ../testing/readings { rows }

with test_tabs

test "a renewal shows the last day's cover and both yearly rates, and then charges for the year" {
  var register = changed_twice()
  enter(edit register, "2027-09-30", :remove("Cello"), "2027-03-01")
  register.rates.fee = 73_00
  tab = open_with(register, "/policies/1001")
  tab.click("Renew")
  expect tab.is_visible("Year 2: Oct 1, 2027 – Sep 30, 2028")
  expect tab.texts(css(".schedule div"))
    == ["Bike (Bicycle), insured for $3,825 $201.96 a year", "Policy fee $73.00 a year"]
  expect tab.texts(css(".yearly-rates dd")) == ["$238.46", "$274.96"]
  tab.click("Issue document 5")
  expect tab.is_visible("Document 5 issued, with a charge of $274.96.")
  expect tab.is_visible("Cover on Oct 1, 2027")
}

test "the page says why a policy can't be renewed" {
  tab = open_with(renewed(), "/policies/1001/renew")
  expect tab.texts(css(".alert"))
    == ["This policy can't be renewed yet, since its latest year doesn't begin until Oct 1, 2027."]

  var register = changed_twice()
  enter(edit register, "2027-09-30", :cancel, "2027-03-01")
  other = open_with(register, "/policies/1001/renew")
  expect other.texts(css(".alert"))
    == ["This policy can't be renewed, since it's canceled on its last day, Sep 30, 2027."]
  expect other.count(css(".bill button")) == 0
}

fn long_expired() -> Register {
  var register = Register()
  first = day("2021-01-01")
  _ = register.open(Term { first, last: first + 364 }, dollar_a_day(), first)
  register
}

test "a double click renews an expired policy for only one year" {
  tab = open_with(long_expired(), "/policies/1001/renew")
  tab.double_click("Issue document 2")
  expect rows(tab, ".ledger").size == 2
}

test "a year that another tab has just renewed isn't followed by the next" {
  is_heard = each(true, false)
  tab = open_with(long_expired(), "/policies/1001/renew")
  var register = long_expired()
  renew(edit register, "2027-03-01")
  tab.store(:unsent, "hindsight", json.encode(Saved { register }), is_heard: is_heard)
  if not is_heard { tab.click("Issue document 2") }
  expect tab.texts(css("h1")) == ["This link is out of date."]
  expect tab.stored(:unsent, "hindsight") == json.encode(Saved { register })
}

test "a policy isn't renewed at rates that this tab hasn't shown" {
  tab = open_with(changed_twice(), "/policies/1001/renew")
  var register = changed_twice()
  register.rates.fee = 73_00
  tab.store(:unsent, "hindsight", json.encode(Saved { register }), is_heard: false)
  tab.click("Issue document 4")
  expect tab.has_text(css("body"), "have just been changed in another tab")
  expect tab.texts(css(".yearly-rates dd")) == ["$421.94", "$458.44"]
  expect tab.is_enabled("Issue document 4")
}
