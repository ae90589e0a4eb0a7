// The replay warns of a dropped change that fits again. These start from the examples.
import test_tabs { BrowserTab, css, open_tab }
import ../testing/archive { dropped_deductible, dropped_move }
import ../testing/readings { bill, promises_no_trace, warnings }
import ../testing/steps {
  answer, begin_adding, begin_change, correct, drop, issue, restore, withdraw,
}

with test_tabs

fn fits_again(change: Str) -> Text {
  "“{change}” was dropped earlier, and fits again after this. It stays out unless you enter it again."
}

test "a reinstatement warns of the cancellation that a gap in cover made her drop" {
  set_time_limit(120s)
  tab = open_tab("/policies/1001")
  begin_change(tab, "Canceled the policy", "2027-06-01")
  expect bill(tab)[1] == "Refund $155.15" and warnings(tab) == []
  issue(tab)
  begin_change(tab, "Canceled the policy", "2027-02-01")
  tab.click("Drop this change")
  expect bill(tab)[1] == "Refund $202.37" and warnings(tab) == []
  issue(tab)

  begin_change(tab, "Reinstated the policy", "2027-02-15")
  expect warnings(tab) == [fits_again("Policy canceled, from Jun 1, 2027")]
  expect bill(tab) == ["$589.74", "Charge $333.91"]
  issue(tab)
  tab.visit("/policies/1001/documents/6")
  expect warnings(tab) == [] and not tab.has_text(css(".paper"), "Jun 1")

  tab.click("Back to the policy")
  begin_change(tab, "Changed name", "2027-03-01")
  tab.type("New name", "Maya Smith")
  expect warnings(tab) == []
  issue(tab)
  begin_change(tab, "Canceled the policy", "2027-06-01")
  expect bill(tab) == ["$434.59", "Refund $155.15"] and warnings(tab) == []
}

test "a dropped deductible is warned of unless it's brought back, in an older register too" {
  set_time_limit(120s)
  tab = open_tab("/")
  if each(true, false) {
    restore(tab, dropped_deductible)
    tab.click("Maya Okafor")
  } else {
    tab.click("Maya Okafor")
    begin_change(tab, "Changed the deductible", "2026-10-01")
    tab.type("Deductible", "$1,000")
    tab.click("Drop this change")
    issue(tab)
  }

  begin_change(tab, "Changed the deductible", "2026-11-01")
  tab.type("Deductible", "$250")
  expect warnings(tab) == [fits_again("Deductible set to $1,000, from Jan 20, 2027")]
  expect bill(tab)[1] == "Charge $144.42"

  tab.click("Back without issuing")
  withdraw(tab, "Deductible set to $1,000, from Oct 1, 2026")
  expect tab.is_visible("Brought back") and warnings(tab) == [] and bill(tab)[0] == "$613.35"
}

test "a withdrawal warns of an item that was dropped in an earlier one" {
  set_time_limit(120s)
  tab = open_tab("/policies/1001")
  begin_change(tab, "Canceled the policy", "2027-02-01")
  issue(tab)
  begin_change(tab, "Reinstated the policy", "2027-02-05")
  issue(tab)
  begin_adding(tab, "2027-02-10", "Piano", "Instrument", "24000")
  issue(tab)
  withdraw(tab, "Policy reinstated, from Feb 5, 2027")
  tab.click("Drop this change")
  expect warnings(tab) == [] and promises_no_trace(tab)
  issue(tab)

  withdraw(tab, "Policy canceled, from Feb 1, 2027")
  expect warnings(tab) == [fits_again("Piano (Instrument) added at $24,000, from Feb 10, 2027")]
  expect not promises_no_trace(tab) and bill(tab) == ["$613.35", "Charge $357.52"]
}

test "each change that fits again is named once the questions are settled, as the form has it" {
  set_time_limit(120s)
  tab = open_tab("/policies/1001")
  begin_change(tab, "Canceled the policy", "2026-12-01")
  answer(tab, "Engagement ring (Jewelry) added at $6,500", drop)
  answer(tab, "Deductible set to $1,000", drop)
  issue(tab)
  begin_change(tab, "Reinstated the policy", "2027-02-15")
  expect warnings(tab) == []
  issue(tab)

  begin_change(tab, "Reinstated the policy", "2026-12-05")
  expect tab.count(css(".steps .raised")) == 1 and warnings(tab) == []
  tab.click("Drop this change")
  deductible = fits_again("Deductible set to $1,000, from Jan 20, 2027")
  expect warnings(tab)
    == [fits_again("Engagement ring (Jewelry) added at $6,500, from Dec 12, 2026"), deductible]
  tab.type("Took effect on", "2026-12-13")
  expect warnings(tab) == [deductible] and tab.is_enabled("Issue document 6")
}

test "a decision that's left is warned of first, and then what fits again, by date" {
  set_time_limit(120s)
  tab = open_tab("/policies/1001")
  begin_adding(tab, "2027-02-20", "Piano", "Instrument", "24000")
  issue(tab)
  begin_change(tab, "Canceled the policy", "2027-02-01")
  tab.click("Reinstate the policy that day, and keep it")
  issue(tab)
  begin_change(tab, "An item's value changed", "2027-02-25", item: "Cello")
  tab.type("Value in dollars", "15000")
  issue(tab)
  withdraw(tab, "Policy reinstated, from Feb 20, 2027")
  answer(tab, "Piano (Instrument) added at $24,000", drop)
  answer(tab, "Cello revalued to $15,000", drop)
  expect bill(tab)[1] == "Refund $513.40"
  issue(tab)

  withdraw(tab, "Policy canceled, from Feb 1, 2027")
  piano = "Piano (Instrument) added at $24,000, from Feb 20, 2027"
  expect warnings(tab) == [
    "The decision about “{piano}” is left as it is, and that change stays out.",
    fits_again(piano),
    fits_again("Cello revalued to $15,000, from Feb 25, 2027"),
  ]

  expect bill(tab) == ["$613.35", "Charge $357.52"]
}

// Cancels from June 1, and then from `earlier`, which drops that.
fn drop_a_june_cancellation(tab: BrowserTab, earlier: Str) {
  begin_change(tab, "Canceled the policy", "2027-06-01")
  issue(tab)
  begin_change(tab, "Canceled the policy", earlier)
  tab.click("Drop this change")
  issue(tab)
}

test "a change that was dropped twice has one warning" {
  set_time_limit(120s)
  tab = open_tab("/policies/1001")
  drop_a_june_cancellation(tab, "2027-02-01")
  begin_change(tab, "Reinstated the policy", "2027-02-15")
  issue(tab)
  drop_a_june_cancellation(tab, "2027-03-01")
  begin_change(tab, "Reinstated the policy", "2027-04-01")
  expect warnings(tab) == [fits_again("Policy canceled, from Jun 1, 2027")]
  expect bill(tab) == ["$537.47", "Charge $258.03"]
}

test "a correction warns of a dropped change only if it makes that fit on its very day" {
  set_time_limit(120s)
  tab = open_tab("/policies/1001")
  drop_a_june_cancellation(tab, "2027-02-01")
  begin_change(tab, "Reinstated the policy", "2027-07-01")
  issue(tab)
  correct(tab, "Policy reinstated, from Jul 1, 2027", "Took effect on", "2027-06-02")
  expect warnings(tab) == [] and tab.is_enabled("Issue document 7")
  tab.type("Took effect on", "2027-06-01")
  expect warnings(tab) == [fits_again("Policy canceled, from Jun 1, 2027")]
  expect bill(tab)[1] == "Charge $50.59"
}

test "a change that was replaced, and not dropped, isn't warned of when it fits again" {
  set_time_limit(120s)
  tab = open_tab("/policies/1002/enter?from_report=true")
  tab.click("Revalue Gravel bike to $2,600 instead")
  expect bill(tab)[1] == "Refund $172.05"
  issue(tab)
  begin_adding(tab, "2026-10-01", "Road bike", "Bicycle", "3200")
  expect tab.count(css(".question")) == 0 and warnings(tab) == []
  expect bill(tab) == ["$771.30", "Charge $201.05"]
}

test "a move that an earlier version dropped isn't warned of, and can be entered again" {
  set_time_limit(120s)
  tab = open_tab("/")
  restore(tab, dropped_move)
  tab.click("Maya Okafor")
  begin_change(tab, "Reinstated the policy", "2026-11-10")
  expect warnings(tab) == [
    fits_again("Engagement ring (Jewelry) added at $6,500, from Dec 12, 2026"),
    fits_again("Deductible set to $1,000, from Jan 20, 2027"),
  ]

  expect bill(tab)[1] == "Charge $466.75"
  issue(tab)
  begin_change(tab, "Moved house", "2026-11-14")
  tab.type("New address", "41 Canal Street")
  tab.type("Area", "City center")
  expect bill(tab) == ["$735.79", "Charge $172.53"]
}

// Maya's own cello was entered twice. Withdrawing the second drops its new value for good.
fn with_a_dropped_revaluation(name: Str) -> BrowserTab {
  tab = open_tab("/policies/1001")
  begin_adding(tab, "2027-02-01", name, "Instrument", "12000")
  issue(tab)
  begin_change(tab, "An item's value changed", "2027-02-10", item: name)
  tab.type("Value in dollars", "15000")
  issue(tab)
  withdraw(tab, "{name} (Instrument) added at $12,000, from Feb 1, 2027")
  tab.click("Drop this change")
  issue(tab)
  tab.type("Item", "Cello")
  tab.click("Fix the name")
  tab
}

test "a fix warns of a dropped change that it would make fit, before it's confirmed" {
  set_time_limit(120s)
  tab = with_a_dropped_revaluation("violoncello")
  for name in ["Viola", "", "laptop"] {
    tab.type("Item's name", name)
    expect warnings(tab) == []
  }

  tab.type("Item's name", "Violoncello")
  expect warnings(tab) == [fits_again("Violoncello revalued to $15,000, from Feb 10, 2027")]
  tab.click("Confirm")
  expect tab.is_visible("Document 7 issued, with nothing to pay.") and warnings(tab) == []
}

test "that warning fits a phone, however long the name in it" {
  set_time_limit(120s)
  tab = with_a_dropped_revaluation("W".repeat(60))
  tab.resize(360, 740)
  tab.type("Item's name", "W".repeat(60))
  expect warnings(tab).size == 1 and not tab.overflows_horizontally(css("html, dialog, .alert"))
}
