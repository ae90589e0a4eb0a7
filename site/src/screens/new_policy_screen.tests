import test_tabs { BrowserTab, css }
import ../testing/fixture { changed_twice, open_with }
import ../testing/readings { rows }
import ../testing/steps { fill_item }

with test_tabs

fn begin_for_bo() -> BrowserTab {
  tab = open_with(changed_twice(), "/")
  tab.click("Open a policy")
  expect tab.is_visible("Enter the policyholder's name.") and tab.is_disabled("Issue the policy")
  tab.type("Policyholder", "Bo")
  tab.type("Address", "5 Quay Side")
  expect tab.is_visible("Enter at least one item.")
  fill_item(tab, 1, "Ring", "Jewelry", "5,000")
  tab
}

test "a policy is quoted and issued once, even at a double click" {
  tab = begin_for_bo()
  tab.type("Area", "Coast")
  tab.type("Deductible", "$1,000")
  tab.type("First day of cover", "2027-04-01")
  tab.click("Add an item")

  // The ring is $90, times 165% for the coast and 88% for the deductible.
  expect tab.texts(css("#quote dd")) == ["$130.68 a year", "$36.50 a year", "$167.18"]
  tab.double_click("Issue the policy")
  tab.visit("/")
  expect rows(tab, ".policies")[1..]
    == ["Bo No. 1002 5 Quay Side Apr 1, 2027 – Mar 31, 2028 Not started 1 $167.18"]
}

test "each item needs its own name and a value, and a line can be removed" {
  tab = begin_for_bo()
  tab.click("Add an item")
  fill_item(tab, 2, "RING", "Art", "100")
  expect tab.is_visible("Two items are called Ring. Give each its own name.")
  fill_item(tab, 2, "Print", "Art", "12.50")
  expect tab.is_visible("Enter a value in whole dollars, from $1 to $2,000,000.")
  fill_item(tab, 2, "Print", "Art", "100")
  tab.click("Remove item 1")
  expect tab.texts(css("#quote dt")) == ["Print, insured for $100", "Policy fee", "Premium"]
}

test "a policy whose year is over is shown as expired" {
  tab = begin_for_bo()
  tab.type("First day of cover", "2026-03-01")
  tab.click("Issue the policy")
  expect tab.texts(css("hgroup .badge")) == ["Expired"]
  expect tab.is_visible("Cover on Feb 28, 2027")
}
