// A new document names each item's kind and each rate that's switched to, and an older one keeps
// its wording. These start from the examples.
import test_tabs { BrowserTab, css, open_tab }
import ../testing/archive { older_examples }
import ../testing/readings { bill, reasons }
import ../testing/steps { correct, issue, restore }

with test_tabs

const ring_as_jewelry = "Engagement ring (Jewelry) added at $6,500"
const ring_as_art = "Engagement ring (Art) added at $6,500"

fn correct_the_ring(tab: BrowserTab) {
  tab.visit("/policies/1001")
  correct(tab, "{ring_as_jewelry}, from Dec 12, 2026", "Kind", "Art")
}

fn expect_both_kinds_in_document_4(tab: BrowserTab) {
  expect reasons(tab, 1001, 4) == [
    "Withdrawn: {ring_as_jewelry}, from Dec 12, 2026.",
    "Entered: {ring_as_art}, from Dec 12, 2026.",
  ]

  expect tab.texts(css(".schedule dt"))[1] == "Cello (Instrument), insured for $12,000"
  expect tab.texts(css(".history dt"))[0] == ring_as_art
  expect bill(tab)[1] == "Refund $33.64"
}

test "correcting an item's kind names both kinds" {
  tab = open_tab("/policies/1001/correct/3/0")
  tab.type("Kind", "Art")
  expect tab.texts(css(".steps :is(del, strong)"))[..2] == [ring_as_jewelry, ring_as_art]
  issue(tab)
  expect tab.texts(css(".changes strong"))[0] == ring_as_art
  expect_both_kinds_in_document_4(tab)

  // Freshly loaded examples count as new.
  tab.visit("/policies/1001/documents/1")
  expect tab.texts(css(".schedule dt"))[1] == "Cello (Instrument), insured for $12,000"
}

test "an item that's put back has its kind named, in the replay and in the document" {
  tab = open_tab("/policies/1002/enter?from_report=true")
  tab.click("Put Road bike (Bicycle) back on that day, at $2,600")
  issue(tab)
  expect reasons(tab, 1002, 4)[1].ends_with("Replaced by: Road bike (Bicycle) added at $2,600.")
}

// Sets these two rates, and tries switching Tomás to them.
fn switch_rates(tab: BrowserTab, bicycle: Str, fee: Str, date: Str) {
  tab.visit("/rates")
  tab.type("Bicycle", bicycle)
  tab.type("Policy fee", fee)
  tab.click("Save the rates")
  tab.visit("/policies/1002/enter")
  tab.type("What happened", "Switched to the current rates")
  tab.type("Took effect on", date)
}

fn switches(texts: [Text]) -> List<Text> { texts.filter(text => text.starts_with("Switched")) }

test "each switch names the rates that differ from the opening ones, or says that none does" {
  differing = "Switched to new rates (differing from those the policy opened with:"
  february = "{differing} Bicycle at $70.00 per $1,000)"
  november = "{differing} Bicycle at $50.00 per $1,000; the fee at $40.00)"
  april = "Switched to new rates (no rate differs from those the policy opened with)"

  tab = open_tab("/")
  switch_rates(tab, "70.00", "36.50", "2027-02-01")
  expect bill(tab)[1] == "Charge $27.04"
  issue(tab)

  switch_rates(tab, "50.00", "40.00", "2026-11-01")
  expect switches(tab.texts(css(".steps strong"))) == [november, february]
  expect tab.count(css(".question")) == 0 and bill(tab) == ["$752.59", "Refund $16.75"]
  issue(tab)

  switch_rates(tab, "60.00", "36.50", "2027-04-01")
  expect bill(tab)[1] == "Refund $16.41"
  issue(tab)
  expect switches(tab.texts(css(".changes strong"))) == [november, february, april]

  expect reasons(tab, 1002, 5) == ["Entered: {november}, from Nov 1, 2026."]
  expect switches(tab.texts(css(".history dt"))) == [november, february]
  expect reasons(tab, 1002, 6) == ["Entered: {april}, from Apr 1, 2027."]
}

fn expect_each_its_own_wording(tab: BrowserTab) {
  tab.visit("/policies/1001")
  expect tab.texts(css(".ledger .row-link"))[1..] == [
    "2. Engagement ring added at $6,500, from Dec 12, 2026",
    "3. Deductible set to $1,000, from Jan 20, 2027",
    "4. Corrected: {ring_as_art}, from Dec 12, 2026",
  ]

  tab.visit("/policies/1001/documents/3")
  expect tab.texts(css(".schedule dt"))[1] == "Cello, insured for $12,000"
  expect tab.texts(css(".history dt"))[0] == "Engagement ring added at $6,500"
  expect_both_kinds_in_document_4(tab)
}

test "older documents keep their wording on a policy that gets a new one" {
  set_time_limit(120s)
  tab = open_tab("/")
  restore(tab, older_examples)
  correct_the_ring(tab)
  issue(tab)
  expect_each_its_own_wording(tab)
  tab.reload()
  expect_each_its_own_wording(tab)

  tab.visit("/")
  tab.click("Download a backup")
  other = open_tab("/", browser: "laptop")
  restore(other, tab.downloads()[0].text())
  expect_each_its_own_wording(other)
}
