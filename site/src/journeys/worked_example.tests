// README.md's worked example, step by step. If this has to change, so does that.
import test_tabs { css, open_tab, wait }
import ../testing/readings { bill, rows }
import ../testing/steps { begin_change, fill_item, issue }

with test_tabs

test "the worked example gives its figures on any day" {
  set_time_limit(120s)
  wait(each(0, 306, 4000) * 24h)
  tab = open_tab("/")
  tab.click("Open a policy")
  tab.type("Policyholder", "Ana")
  tab.type("Address", "1 Elm Road")
  tab.type("First day of cover", "2026-01-01")
  fill_item(tab, 1, "Cello", "Instrument", "13900")
  tab.click("Add an item")
  fill_item(tab, 2, "Bike", "Bicycle", "2000")
  tab.click("Issue the policy")
  expect tab.is_visible("Policy 1004 opened, with a charge of $365.00.")

  begin_change(tab, "An item's value changed", "2026-04-01", item: "Bike")
  tab.type("Value in dollars", "3825")
  expect bill(tab)[1] == "Charge $82.50"
  issue(tab)
  begin_change(tab, "Changed the deductible", "2026-05-01")
  tab.type("Deductible", "$1,000")
  expect bill(tab)[1] == "Refund $35.28"
  issue(tab)

  begin_change(tab, "Moved house", "2026-03-01")
  tab.type("New address", "9 Market Street")
  tab.type("Area", "City center")
  expect tab.texts(css(".steps .badge")) == ["New", "Replayed", "Replayed"]
  expect rows(tab, ".periods") == [
    "Jan 1, 2026 – Feb 28, 2026 59 $365.00 $365.00 $0.00",
    "Mar 1, 2026 – Mar 31, 2026 31 $365.00 $496.40 +$11.16",
    "Apr 1, 2026 – Apr 30, 2026 30 $474.50 $649.70 +$14.40",
    "May 1, 2026 – Dec 31, 2026 245 $421.94 $576.11 +$103.49",
  ]

  tab.click("Issue document 4")
  expect tab.is_visible("Document 4 issued, with a charge of $129.05.")
  expect tab.texts(css(".totals dd")) == ["$576.55", "$35.28", "$541.27"]
  expect tab.is_visible("Cover on Mar 1, 2026")
  tab.type("“Then” means", tab.texts(css(".day-panel option"))[3])
  expect rows(tab, ".comparison")[1] == "Address 1 Elm Road, Suburbs 9 Market Street, City center"
}
