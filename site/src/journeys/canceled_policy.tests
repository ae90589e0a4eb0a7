// A customer can move or change her name while her policy is canceled.
import test_tabs { BrowserTab, css, open_tab }
import ../testing/archive { dropped_move, dropped_move_text }
import ../testing/readings { bill, rows }
import ../testing/steps { answer, begin_change, drop, issue, restore, withdraw }

with test_tabs

fn addressee(tab: BrowserTab, document: Int) -> Text {
  tab.visit("/policies/1001/documents/{document}")
  lines = tab.texts(css(".paper > p"))[0]
  tab.click("Back to the policy")
  lines.cut_text(" Policy year").0
}

test "a backdated cancellation's refund goes to where she lives now, and she can move again" {
  set_time_limit(120s)
  tab = open_tab("/policies/1001/enter?from_report=true")
  issue(tab)
  begin_change(tab, "Canceled the policy", "2026-11-01")
  raised = tab.texts(css(".raised strong"))
  expect raised == ["Engagement ring (Jewelry) added at $6,500", "Deductible set to $1,000"]
  for change in raised { answer(tab, change, drop) }
  expect bill(tab) == ["$96.51", "Refund $703.70"]
  issue(tab)
  expect addressee(tab, 5) == "Maya Okafor 41 Canal Street"

  begin_change(tab, "Moved house", "2027-02-01")
  tab.type("New address", "41 Canal Street")
  expect tab.is_visible("That's what the policy already says on Feb 1, 2027.")
  tab.type("New address", "5 Quay Road")
  tab.type("Area", "Coast")
  tab.click("Issue document 6")
  expect tab.is_visible("Document 6 issued, with nothing to pay.")
  begin_change(tab, "Changed name", "2027-02-01")
  tab.type("New name", "Maya Smith")
  tab.click("Issue document 7")
  expect tab.is_visible("Document 7 issued, with nothing to pay.")
  expect addressee(tab, 7) == "Maya Smith 5 Quay Road"

  begin_change(tab, "Got a new item", "2027-02-01")
  tab.type("Item's name", "Piano")
  tab.type("Value in dollars", "24000")
  expect tab.is_visible("The policy has been canceled by Feb 1, 2027.")
  expect tab.is_disabled("Issue document 8")

  tab.type("What happened", "Reinstated the policy")
  tab.type("Took effect on", "2027-03-01")
  expect bill(tab) == ["$564.91", "Charge $468.40"]
  issue(tab)
  expect rows(tab, ".comparison").has("Yearly rate $929.15 $929.15")
}

test "an earlier decision to drop a move stands, and is undone as before" {
  set_time_limit(120s)
  tab = open_tab("/")
  restore(tab, dropped_move)
  expect addressee(tab, 5) == "Maya Okafor 8 Linden Avenue"
  withdraw(tab, "Policy canceled, from Nov 1, 2026")
  expect tab.count(css(".steps .badge", text: "Brought back")) == 3
    and tab.count(css(".alert")) == 0
  expect bill(tab) == ["$800.21", "Charge $703.70"]
  issue(tab)
  tab.visit("/policies/1001/documents/5")
  expect tab.texts(css(".paper")) == [dropped_move_text.trim()]
}
