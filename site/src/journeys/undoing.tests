// Taking a change back undoes the decisions that were made when it was entered. These start from
// the examples.
import test_tabs { BrowserTab, css, open_blank_tab, open_tab }
import ../testing/archive { saved_before_undoing }
import ../testing/readings { bill, reasons, rows }
import ../testing/steps { answer, correct, drop, issue, reinstate, withdraw }

with test_tabs

const november_move = "Moved to 41 Canal Street, City center, from Nov 14, 2026"
const bike_sold = "Road bike removed, from Sep 3, 2026"
const november_cancellation = "Policy canceled, from Nov 1, 2026"
const put_back = "Put Road bike (Bicycle) back on that day, at $2,600"
const revalue_other = "Revalue Gravel bike to $2,600 instead"

// Enters what the customer reported, and settles the question that it raises.
fn enter_report(number: Int, choice: Str) -> BrowserTab {
  tab = open_tab("/policies/{number}/enter?from_report=true", browser: choice)
  tab.click(choice)
  issue(tab)
  tab
}

fn changes(tab: BrowserTab) -> List<Text> { tab.texts(css(".changes li > div")) }

fn steps(tab: BrowserTab) -> List<Text> { tab.texts(css(".steps li")) }

test "withdrawing a mistaken move brings back the one that it displaced" {
  tab = open_tab("/policies/1001/enter?from_report=true")
  tab.type("Took effect on", "2027-02-01")
  issue(tab)
  tab.click("Enter a change")
  tab.type("Took effect on", "2026-11-14")
  tab.type("New address", "41 Canal Street")
  tab.type("Area", "City center")
  tab.click(drop)
  issue(tab)

  withdraw(tab, november_move)
  expect steps(tab) == [
    "Moved to 41 Canal Street, City center Nov 14, 2026 Withdrawn",
    "Engagement ring (Jewelry) added at $6,500 Dec 12, 2026 Replayed",
    "Deductible set to $1,000 Jan 20, 2027 Replayed",
    "Moved to 41 Canal Street, City center Feb 1, 2027 Brought back",
  ]

  expect bill(tab) == ["$747.88", "Refund $52.33"]
  issue(tab)
  expect changes(tab) == [
    "Engagement ring (Jewelry) added at $6,500 Dec 12, 2026 · Document 2",
    "Deductible set to $1,000 Jan 20, 2027 · Document 3",
    "Moved to 41 Canal Street, City center Feb 1, 2027 · Document 4, 28 days late",
  ]

  expect reasons(tab, 1001, 6) == [
    "Withdrawn: {november_move}.",
    "Brought back: Moved to 41 Canal Street, City center, from Feb 1, 2027.",
  ]
}

test "withdrawing a removal puts the policy back, whatever was decided" {
  for (choice, charge) in [(drop, "$194.60"), (put_back, "$77.33"), (revalue_other, "$172.05")] {
    tab = enter_report(1002, choice)
    withdraw(tab, bike_sold)
    expect tab.count(css(".question")) == 0
    expect bill(tab) == ["$742.30", "Charge {charge}"]
    issue(tab)
    expect changes(tab) == [
      "Gravel bike (Bicycle) added at $2,100 Oct 9, 2026 · Document 2",
      "Road bike revalued to $2,600 Dec 17, 2026 · Document 3",
    ]
  }
}

test "the replay and the document both say what comes back and what goes" {
  tab = enter_report(1002, revalue_other)
  withdraw(tab, bike_sold)
  expect steps(tab) == [
    "Road bike removed Sep 3, 2026 Withdrawn",
    "Gravel bike revalued to $2,600 Dec 17, 2026 Taken out",
    "Gravel bike (Bicycle) added at $2,100 Oct 9, 2026 Replayed",
    "Road bike revalued to $2,600 Dec 17, 2026 Brought back",
  ]

  issue(tab)
  expect reasons(tab, 1002, 5) == [
    "Withdrawn: {bike_sold}.",
    "Brought back: Road bike revalued to $2,600, from Dec 17, 2026.",
    "Taken out: Gravel bike revalued to $2,600, from Dec 17, 2026.",
  ]
}

test "a change that comes back is shown, even if it's earlier than the one that's withdrawn" {
  tab = open_tab("/policies/1002")
  tab.click("Enter a change")
  tab.type("What happened", "An item's value changed")
  tab.type("Took effect on", "2026-11-01")
  tab.type("Item", "Gravel bike")
  tab.type("Value in dollars", "1900")
  issue(tab)
  correct(
    tab,
    "Gravel bike (Bicycle) added at $2,100, from Oct 9, 2026",
    "Took effect on",
    "2027-01-05",
  )
  tab.click(drop)
  issue(tab)

  withdraw(tab, "Gravel bike (Bicycle) added at $2,100, from Jan 5, 2027")
  expect tab.texts(css(".steps .badge")) == ["Withdrawn", "Raised", "Replayed"]
  expect tab.texts(css(".raised strong")) == ["Gravel bike revalued to $1,900"]
}

test "correcting a cancellation's date brings back a change that now fits" {
  tab = enter_report(1003, drop)
  correct(tab, november_cancellation, "Took effect on", "2027-02-01")
  expect tab.is_visible("2 earlier changes are left alone.")
  expect tab.texts(css(".steps .badge")) == ["Withdrawn", "Brought back", "New"]
  expect bill(tab) == ["$1,072.67", "Charge $456.92"]
}

test "a change that comes back and doesn't fit is raised again, and can come back again" {
  tab = enter_report(1003, drop)
  correct(tab, november_cancellation, "Took effect on", "2026-12-01")
  expect tab.texts(css(".raised strong")) == ["Deductible set to $250"]
  expect tab.texts(css(".steps .badge")) == ["Withdrawn", "New", "Raised"]
  expect tab.is_disabled("Issue document 6")
  tab.click(drop)
  expect tab.texts(css(".steps .badge")) == ["Withdrawn", "New", "Decided"]
  expect bill(tab) == ["$759.25", "Charge $143.50"]
  issue(tab)

  withdraw(tab, "Policy canceled, from Dec 1, 2026")
  expect bill(tab) == ["$1,730.97", "Charge $971.72"]
  expect reasons(tab, 1003, 6)[2..] == [
    "Brought back: Deductible set to $250, from Jan 8, 2027.",
    "No longer made sense: Deductible set to $250, from Jan 8, 2027. Dropped.",
  ]
}

test "withdrawing a cancellation takes out the reinstatement that it called for" {
  tab = enter_report(1003, "Reinstate the policy that day, and keep it")
  withdraw(tab, november_cancellation)
  expect tab.texts(css(".steps .badge")) == ["Withdrawn", "Taken out", "Replayed"]
  expect tab.count(css(".question")) == 0
  expect bill(tab) == ["$1,730.97", "Charge $325.26"]
  issue(tab)
  expect tab.texts(css(".changes strong")) == [
    "Piano (Instrument) added at $24,000",
    "Seascape in oils revalued to $26,000",
    "Deductible set to $250",
  ]
}

test "a change that's raised again has the same choices as before" {
  tab = enter_report(1002, drop)
  correct(tab, bike_sold, "Took effect on", "2026-10-01")
  expect tab.texts(css(".question label")) == [drop, put_back, revalue_other]
  tab.click(put_back)
  expect bill(tab) == ["$685.59", "Charge $137.89"]
}

test "a decision is left as it is once what it put in has been corrected" {
  tab = enter_report(1002, revalue_other)
  correct(tab, "Gravel bike revalued to $2,600, from Dec 17, 2026", "Value in dollars", "2400")
  expect bill(tab)[1] == "Refund $9.02"
  issue(tab)

  withdraw(tab, bike_sold)
  expect bill(tab) == ["$782.90", "Charge $221.67"]
  issue(tab)
  expect tab.texts(css(".changes strong"))
    == ["Gravel bike (Bicycle) added at $2,100", "Gravel bike revalued to $2,400"]
}

test "a decision that was saved by the earlier page is undone, and its documents read the same" {
  tab = open_blank_tab()
  tab.store(:local, "hindsight", saved_before_undoing)
  tab.visit("/policies/1001")
  withdraw(tab, "Policy canceled, from Dec 15, 2026")
  expect bill(tab) == ["$237.80", "Charge $175.95"] and tab.count(css(".alert")) == 0
  issue(tab)

  // The correction's document decided nothing, so there's nothing more to undo.
  withdraw(tab, "Bike removed, from Nov 5, 2026")
  issue(tab)
  expect changes(tab) == ["Deductible set to $1,000 Jan 1, 2027 · Document 3"]
  expect rows(tab, ".ledger")[4].ends_with("Feb 2, 2027 Superseded +$1.31 $237.80")
  expect reasons(tab, 1001, 5)
    == ["Withdrawn: Bike removed, from Nov 1, 2026.", "Entered: Bike removed, from Nov 5, 2026."]
}

test "an item that comes back isn't insured twice under other capitals" {
  tab = open_tab("/policies/1001/enter")
  tab.type("What happened", "Canceled the policy")
  tab.type("Took effect on", "2026-12-01")
  answer(tab, "Engagement ring (Jewelry) added at $6,500", drop)
  answer(tab, "Deductible set to $1,000", reinstate)
  issue(tab)
  tab.click("Enter a change")
  tab.type("What happened", "Got a new item")
  tab.type("Item's name", "engagement RING")
  tab.type("Value in dollars", "7000")
  issue(tab)

  withdraw(tab, "Policy canceled, from Dec 1, 2026")
  expect tab.texts(css(".question label")) == [drop, "Revalue Engagement ring to $7,000 instead"]
}
