import json
import test_tabs { BrowserTab, css, open_tab }
import ../saved { Saved }
import ../testing/fixture { changed_twice, enter, open_with, renew, renewed }
import ../testing/readings { rows }
import ../testing/steps { answer, begin_change, reinstate }

with test_tabs

fn sell_the_bike(tab: BrowserTab) {
  begin_change(tab, "Sold or lost an item", "2026-11-01", item: "Bike")
}

fn open_ana() -> BrowserTab { open_with(changed_twice(), "/policies/1001") }

fn open_form() -> BrowserTab { open_with(changed_twice(), "/policies/1001/enter") }

test "a late move is slipped beneath two newer changes, priced and issued" {
  tab = open_ana()
  begin_change(tab, "Moved house", "2026-11-01")
  expect tab.is_visible("Enter the new address.") and tab.is_disabled("Issue document 4")
  tab.type("New address", "9 Market Street")
  tab.type("Area", "City center")
  expect tab.texts(css(".steps li")) == [
    "Moved to 9 Market Street, City center Nov 1, 2026 New",
    "Bike revalued to $3,825 Dec 1, 2026 Replayed",
    "Deductible set to $1,000 Jan 1, 2027 Replayed",
  ]

  expect tab.texts(css(".settlement dd")) == ["$557.88", "$416.89", "$140.99"]
  expect tab.texts(css(".periods .amount")) == ["$0.00", "+$10.80", "+$14.88", "+$115.31"]
  tab.click("Day by day")
  expect tab.texts(css(".days-total")) == ["Over 334 days: +$140.99"]

  tab.double_click("Issue document 4")
  expect tab.is_visible("Document 4 issued, with a charge of $140.99.")
  expect tab.is_visible("Cover on Nov 1, 2026")
  tab.reload()
  expect rows(tab, ".ledger")[3].ends_with("Mar 1, 2027 Current +$140.99 $557.88")
  expect rows(tab, ".ledger").size == 4
}

test "a later change to an item that's gone has to be decided before anything is issued" {
  tab = open_ana()
  sell_the_bike(tab)
  expect tab.texts(css(".question legend"))
    == ["Bike isn't on the policy on Dec 1, 2026. What should happen?"]
  expect tab.is_visible("1 later change needs a decision first.")
  expect tab.is_disabled("Issue document 4") and tab.count(css(".change-marker.raised")) == 1

  // Putting it back leaves only November's 30 days to refund, at $120 a year.
  tab.click("Put Bike (Bicycle) back on that day, at $3,825")
  expect tab.texts(css(".settlement .total")) == ["Refund $9.86"]

  // Dropping it leaves $31 for October, $40.95 to the end of December and $164.54 after that.
  tab.click("Drop this change")
  expect tab.texts(css(".settlement .total")) == ["Refund $180.40"]
  tab.click("Issue document 4")
  expect tab.texts(css(".changes strong")) == ["Bike removed", "Deductible set to $1,000"]
  tab.visit("/policies/1001/documents/4")
  expect tab.texts(css(".reasons li"))[1]
    == "No longer made sense: Bike revalued to $3,825, from Dec 1, 2026. Dropped."
}

test "a backdated cancellation raises every later change, and reinstating settles the rest" {
  tab = open_ana()
  begin_change(tab, "Canceled the policy", "2026-11-01")
  expect tab.is_visible("2 later changes need a decision first.")
  answer(tab, "Bike revalued to $3,825", reinstate)
  expect tab.texts(css(".steps .badge")) == ["New", "Decided", "Replayed"]
  expect tab.texts(css(".settlement .total")) == ["Refund $30.00"]
}

test "a decision doesn't carry over to a different question" {
  tab = open_ana()
  sell_the_bike(tab)
  tab.click("Drop this change")
  tab.type("What happened", "Canceled the policy")
  expect tab.texts(css(".steps .badge")) == ["New", "Raised", "Raised"]
  expect tab.count(css(".question input:checked")) == 0
}

test "a change that doesn't fit its own day can't be issued" {
  tab = open_ana()
  begin_change(tab, "Changed the deductible", "2027-02-01")
  expect tab.texts(css(".objection")) == ["That's what the policy already says on Feb 1, 2027."]
  expect tab.is_visible("2 earlier changes are left alone.") and tab.is_disabled("Issue document 4")
  tab.type("Took effect on", "2026-09-30")
  expect tab.is_visible("Choose a day in the policy's year.")
}

test "nothing is issued by Enter, or by leaving" {
  tab = open_form()
  tab.type("New address", "2 Oak Street")
  tab.press("enter")
  expect tab.is_enabled("Issue document 4")
  tab.click("Back without issuing")
  expect rows(tab, ".ledger").size == 3
}

test "when two tabs work on one policy, the second has to decide again" {
  first = open_form()
  second = open_tab("/policies/1001")
  sell_the_bike(second)
  second.click("Drop this change")
  first.type("New address", "2 Oak Street")
  first.click("Issue document 4")
  expect second.is_disabled("Issue document 5")
  second.click("Drop this change")
  second.click("Issue document 5")
  expect first.texts(css(".changes strong"))
    == ["Bike removed", "Deductible set to $1,000", "Moved to 2 Oak Street, Suburbs"]
}

test "a document isn't issued over one that this tab hasn't heard about" {
  tab = open_form()
  tab.type("New address", "2 Oak Street")
  var register = changed_twice()
  enter(edit register, "2027-02-01", :remove("Cello"), "2027-03-01")
  tab.store(:unsent, "hindsight", json.encode(Saved { register }), is_heard: false)
  tab.click("Issue document 4")
  expect tab.is_visible("The policy has just been changed in another tab. Check it again.")
  expect tab.is_enabled("Issue document 5")
}

test "an item isn't insured twice because of a stray space in its name" {
  tab = open_tab("/policies/1002/enter")
  tab.type("What happened", "Got a new item")
  tab.type("Item's name", "Road  bike")
  tab.type("Value in dollars", "3200")
  expect tab.texts(css(".objection")) == ["That item is already on the policy by Mar 1, 2027."]
}

// Ana has three years, and revalues her bike again on the first day of the second.
fn open_with_three_years() -> BrowserTab {
  var register = renewed()
  enter(edit register, "2027-10-01", :revalue("Bike", 2000), "2027-02-01")
  renew(edit register, "2027-10-01")
  open_with(register, "/policies/1001")
}

test "the replay runs on through the later years, and marks where each begins" {
  tab = open_with_three_years()
  begin_change(tab, "Sold or lost an item", "2027-09-01", item: "Bike")
  expect tab.texts(css(".steps :is(strong, b)"))
    == ["Bike removed", "Year 2 begins", "Bike revalued to $2,000", "Year 3 begins"]
  expect tab.is_disabled("Issue document 7") and tab.count(css(".change-marker.raised")) == 0
  tab.type("Policy year", "Year 2: Oct 1, 2027 – Sep 30, 2028")
  expect tab.count(css(".change-marker.raised")) == 1

  // The bike cost $201.96 a year in September, and $105.60 in each of the later years.
  tab.click("Drop this change")
  expect tab.texts(css(".net"))
    == ["Year 1 −$16.59 Year 2 −$105.60 Year 3 −$105.60 Net refund $227.79"]
  expect tab.is_visible("It supersedes documents 3, 5 and 6, which are kept as they are.")
  expect tab.texts(css(".periods .amount"))
    == ["$0.00", "$0.00", "$0.00", "−$16.59", "−$105.60", "−$105.60"]
  expect tab.texts(css(".for-year dd"))[3..6] == ["$256.48", "$362.08", "−$105.60"]
  tab.click("Day by day")
  expect tab.texts(css(".days-total"))
    == ["Over 30 days: −$16.59", "Over 366 days: −$105.60", "Over 365 days: −$105.60"]
}

test "a change on a year's first day follows the renewal, and leaves the earlier years out" {
  tab = open_with_three_years()
  begin_change(tab, "Canceled the policy", "2028-10-01")
  expect tab.texts(css(".steps :is(strong, b)")) == ["Year 3 begins", "Policy canceled"]
  expect tab.texts(css(".net")) == ["Year 3 −$362.08 Net refund $362.08"]
  expect tab.is_visible("It supersedes document 6, which is kept as it is.")
  tab.type("Took effect on", "2029-10-01")
  expect tab.is_visible("Choose a day in one of the policy's years.")
}
