// A renewed policy's changes are replayed and billed through all its years. These start from the
// examples.
import json
import test_tabs { BrowserTab, css, open_tab }
import ../saved { Saved }
import ../testing/archive { before_renewals, before_renewals_text }
import ../testing/fixture { day }
import ../testing/readings { rows }
import ../testing/steps {
  answer, begin_change, correct, drop, issue, issue_a_renewal, restore, withdraw,
}

with test_tabs

const maya = 1001
const tomas = 1002
const ingrid = 1003

fn set_rate(tab: BrowserTab, field: Str, value: Str) {
  tab.visit("/rates")
  tab.type(field, value)
  tab.click("Save the rates")
}

// Issues the change, and expects its document to end as the workbench did.
fn expect_to_issue(tab: BrowserTab, net: Str, supersedes: Str) {
  expect tab.texts(css(".net")) == [net]
  issue(tab)
  tab.click(tab.texts(css(".ledger .row-link")).last() else panic("there's no document"))
  expect tab.texts(css(".net")) == [net] and tab.is_visible("Why this supersedes {supersedes}")
}

// Each year's, and then that of all the years together.
fn premiums(tab: BrowserTab, policy: Int) -> List<Text> {
  tab.visit("/policies/{policy}")
  var found = List<Text>()
  for year in tab.texts(css(".year-picker option")) {
    tab.type("Policy year", year)
    found.push(tab.texts(css(".this-year dd"))[2])
  }

  found + [tab.texts(css(".all-years dd"))[2]]
}

fn renew_maya(tab: BrowserTab) {
  set_rate(tab, "Jewelry", "20.00")
  set_rate(tab, "Policy fee", "40.00")
  tab.visit("/policies/{maya}/renew")
  expect tab.is_visible("Year 2: Sep 1, 2027 – Aug 31, 2028")
  expect tab.is_visible("At 8 Linden Avenue, Suburbs, with a deductible of $1,000.")
  expect tab.texts(css(".schedule dt")).map(line => Text(line.cut(' ').0))
    == ["Furniture", "Cello", "Laptop", "Engagement", "Policy"]
  expect tab.texts(css(".yearly-rates dd")) == ["$615.54", "$630.48"]
  issue(tab)
  expect tab.texts(css(".ledger .badge"))[2..] == ["Current for year 1", "Current for year 2"]
  expect premiums(tab, maya) == ["$613.35", "$630.48", "$1,243.83"]

  tab.visit("/policies/{maya}/documents/4")
  expect tab.texts(css(".total")) == ["Net charge $630.48"]
  expect tab.texts(css(".renewal"))[0]
    .ends_with("Jewelry at $20.00 per $1,000; the fee at $40.00).")
  expect not tab.has_text(css(".paper"), "supersedes")
}

fn move_maya(tab: BrowserTab) {
  begin_change(tab, "Moved house", "2026-11-14", policy: maya)
  tab.type("New address", "41 Canal Street")
  tab.type("Area", "City center")
  expect tab.texts(css(".steps .badge")) == ["New", "Replayed", "Replayed"]
  expect_to_issue(tab, "Year 1 +$186.86 Year 2 +$236.19 Net charge $423.05", "documents 3 and 4")
  expect premiums(tab, maya)[..2] == ["$800.21", "$866.67"]
  tab.visit("/policies/{maya}/documents/4")
  expect tab.is_visible("At 8 Linden Avenue, Suburbs, with a deductible of $1,000.")

  tab.visit("/policies/{maya}")
  move = "Moved to 41 Canal Street, City center, from Nov 14, 2026"
  correct(tab, move, "Took effect on", "2027-09-14")
  expect_to_issue(tab, "Year 1 −$186.86 Year 2 −$8.39 Net refund $195.25", "document 5")
  expect premiums(tab, maya)[..2] == ["$613.35", "$858.28"]
}

test "Maya is renewed at the new rates, and her first year stays as it was" {
  set_time_limit(120s)
  tab = open_tab("/")
  renew_maya(tab)
  tab.visit("/")
  expect rows(tab, ".policies")[0].ends_with("Sep 1, 2026 – Aug 31, 2027 In force 4 $613.35")
  tab.visit("/policies/{maya}/renew")
  expect tab.has_text(css(".alert"), "can't be renewed yet")

  tab.visit("/policies/{maya}")
  tab.type("Day", "2027-09-01")
  tab.type("“Then” means", "Document 3, of Jan 20, 2027")
  expect rows(tab, ".comparison")[0] == "Policyholder Not yet renewed Maya Okafor"
}

test "Maya's move is charged in both years, and a correction takes it to the second" {
  set_time_limit(120s)
  tab = open_tab("/")
  renew_maya(tab)
  move_maya(tab)
}

test "selling the camera raises its revaluation in the next year, which can come back" {
  set_time_limit(120s)
  tab = open_tab("/")
  expect issue_a_renewal(tab, tomas) == "$767.30"
  begin_change(tab, "An item's value changed", "2027-08-10", item: "Camera", policy: tomas)
  tab.type("Value in dollars", "3000")
  expect_to_issue(tab, "Year 2 +$22.44 Net charge $22.44", "document 4")

  begin_change(tab, "Sold or lost an item", "2027-02-01", item: "Camera", policy: tomas)
  expect tab.texts(css(".steps .badge")) == ["New", "Raised"]
    and tab.is_disabled("Issue document 6")
  tab.click("Put Camera (Electronics) back on that day, at $3,000")
  expect tab.texts(css(".net .amount")) == ["−$41.42", "−$11.01"]
  tab.click("Drop this change")
  expect_to_issue(tab, "Year 1 −$41.42 Year 2 −$123.24 Net refund $164.66", "documents 3 and 5")

  tab.visit("/policies/{tomas}")
  withdraw(tab, "Camera removed, from Feb 1, 2027")
  expect tab.texts(css(".steps .badge")) == ["Withdrawn", "Brought back"]
  expect_to_issue(tab, "Year 1 +$41.42 Year 2 +$123.24 Net charge $164.66", "document 6")
  expect premiums(tab, tomas)[..2] == ["$742.30", "$789.74"]
}

test "Ingrid's cancellation carries on into her next year, until she's reinstated at its rates" {
  set_time_limit(120s)
  tab = open_tab("/")
  set_rate(tab, "Art", "12.00")
  expect issue_a_renewal(tab, ingrid) == "$2,100.98"
  begin_change(tab, "Sold or lost an item", "2027-10-01", item: "Piano", policy: ingrid)
  expect_to_issue(tab, "Year 2 −$455.40 Net refund $455.40", "document 5")

  begin_change(tab, "Canceled the policy", "2026-11-01", policy: ingrid)
  raised = tab.texts(css(".raised strong"))
  expect raised == ["Deductible set to $250", "Piano removed"]
  for change in raised { answer(tab, change, drop) }

  net = "Year 1 −$1,115.22 Year 2 −$1,645.58 Net refund $2,760.80"
  expect_to_issue(tab, net, "documents 4 and 6")
  expect tab.has_text(css(".year:last-of-type"), "The policy starts this year canceled.")
  expect premiums(tab, ingrid)[..2] == ["$615.75", "$0.00"]

  begin_change(tab, "Reinstated the policy", "2027-07-01", policy: ingrid)
  expect rows(tab, ".periods")[1] == "Jul 1, 2027 – May 31, 2028 336 $0.00 $1,831.70 +$1,681.57"
  expect_to_issue(tab, "Year 2 +$1,681.57 Net charge $1,681.57", "document 7")
  tab.visit("/policies/{ingrid}")
  expect tab.texts(css(".ledger .badge"))[6..] == ["Current for year 1", "Current for year 2"]
}

test "a move while she's canceled is free in both years, and prices her reinstatement" {
  set_time_limit(120s)
  tab = open_tab("/")
  set_rate(tab, "Coast", "200")
  expect issue_a_renewal(tab, maya) == "$615.54"
  begin_change(tab, "Canceled the policy", "2027-08-01", policy: maya)
  expect_to_issue(tab, "Year 1 −$52.28 Year 2 −$615.54 Net refund $667.82", "documents 3 and 4")

  begin_change(tab, "Moved house", "2027-08-15", policy: maya)
  tab.type("New address", "5 Quay Road")
  tab.type("Area", "Coast")
  expect_to_issue(tab, "Year 1 $0.00 Year 2 $0.00 Nothing to pay $0.00", "document 5")

  begin_change(tab, "Reinstated the policy", "2027-10-01", policy: maya)
  expect_to_issue(tab, "Year 2 +$1,096.67 Net charge $1,096.67", "document 6")
  tab.visit("/policies/{maya}?day=2027-10-01")
  expect rows(tab, ".comparison").has("Yearly rate $1,194.58 $1,194.58")
}

test "a switch of rates ends with its year, and canceling from its first day refunds a renewal" {
  set_time_limit(120s)
  tab = open_tab("/")
  set_rate(tab, "Bicycle", "70.00")
  expect issue_a_renewal(tab, tomas) == "$833.10"
  set_rate(tab, "Bicycle", "50.00")
  begin_change(tab, "Switched to the current rates", "2027-02-01", policy: tomas)
  expect_to_issue(tab, "Year 1 −$27.04 Year 2 $0.00 Net refund $27.04", "documents 3 and 4")
  begin_change(tab, "Canceled the policy", "2027-07-01", policy: tomas)
  expect_to_issue(tab, "Year 2 −$833.10 Net refund $833.10", "document 5")
  expect premiums(tab, tomas)[..2] == ["$715.26", "$0.00"]
}

test "a policy from February 29 is renewed four times, and one document covers all five years" {
  set_time_limit(120s)
  tab = open_tab("/new")
  tab.type("Policyholder", "Bo")
  tab.type("Address", "5 Quay Side")
  tab.type("First day of cover", "2024-02-29")
  tab.type(css(".item-line > :first-child input"), "Bicycle")
  tab.type("Kind", "Bicycle")
  tab.type("Value in dollars", "1000")
  expect tab.texts(css(".total dd")) == ["$96.50"]
  tab.click("Issue the policy")
  for _ in 0..4 { expect issue_a_renewal(tab, 1004) == "$96.50" }
  expect tab.texts(css(".year-picker option")) == [
    "Year 1: Feb 29, 2024 – Feb 28, 2025",
    "Year 2: Mar 1, 2025 – Feb 28, 2026",
    "Year 3: Mar 1, 2026 – Feb 28, 2027",
    "Year 4: Mar 1, 2027 – Feb 29, 2028",
    "Year 5: Mar 1, 2028 – Feb 28, 2029",
  ]

  tab.click("Renew")
  expect tab.has_text(css(".alert"), "doesn't begin until Mar 1, 2028")
  begin_change(tab, "An item's value changed", "2025-02-28", item: "Bicycle", policy: 1004)
  tab.type("Value in dollars", "2000")
  net =
    "Year 1 +$0.16 Year 2 +$60.00 Year 3 +$60.00 Year 4 +$60.00 Year 5 +$60.00 Net charge $240.16"
  expect_to_issue(tab, net, "documents 1, 2, 3, 4 and 5")
}

fn mayas_papers(tab: BrowserTab, count: Size) -> List<Text> {
  var papers = List<Text>()
  for number in 1..=count {
    tab.visit("/policies/{maya}/documents/{number}")
    papers += tab.texts(css(".paper"))
  }

  papers
}

test "an older backup is renewed with the same figures, and no document's words alter" {
  set_time_limit(120s)
  tab = open_tab("/")
  restore(tab, before_renewals)
  renew_maya(tab)
  as_renewed = mayas_papers(tab, 4)
  move_maya(tab)
  papers = mayas_papers(tab, 6)
  expect papers[..3].join("\n") == before_renewals_text.trim() and papers[..4] == as_renewed
  tab.reload()
  expect mayas_papers(tab, 6) == papers

  tab.visit("/")
  tab.click("Download a backup")
  other = open_tab("/", browser: "laptop")
  restore(other, tab.downloads()[0].text())
  expect mayas_papers(other, 6) == papers
}

test "if another tab renews Maya, a change isn't issued until the new year's figures are shown" {
  is_heard = each(true, false)
  tab = open_tab("/policies/{maya}/enter?from_report=true")
  expect tab.texts(css(".total")) == ["Charge $186.86"]

  var saved = json.decode<Saved>(before_renewals)
  (seen, rates) = (copy saved.register.policies[0], copy saved.register.rates)
  saved.register.renew(maya, seen, rates, day("2027-03-01"))
  tab.store(:unsent, "hindsight", json.encode(saved), is_heard: is_heard)
  if not is_heard { issue(tab) }
  expect tab.stored(:unsent, "hindsight") == json.encode(saved)

  // In the city her items cost $374.53, $221.76, $70.22 and $144.14, against $579.04 in all.
  expect tab.texts(css(".net")) == ["Year 1 +$186.86 Year 2 +$231.61 Net charge $418.47"]
  expect tab.is_enabled("Issue document 5")
}
