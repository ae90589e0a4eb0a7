// The replay warns of a decision that's left in place, and of a change that comes back without the
// one that led to it. These start from the examples.
import test_tabs { BrowserTab, css, open_blank_tab, open_tab }
import ../testing/archive { brief_backup, saved_before_undoing }
import ../testing/fixture { open_with_saved }
import ../testing/readings { bill, promises_no_trace, reasons, warnings }
import ../testing/steps { begin_adding, begin_change, correct, fix_name, issue, withdraw }

with test_tabs

const road_bike_sold = "Road bike removed, from Sep 3, 2026"
const gravel_bike_sold = "Gravel bike removed, from Nov 1, 2026"
const road_bike_revalued = "Road bike revalued to $2,600, from Dec 17, 2026"
const gravel_bike_revalued = "Gravel bike revalued to $2,600, from Dec 17, 2026"

const stays_out =
  "The decision about “{road_bike_revalued}” is left as it is, and that change stays out."

const comes_back = "“{gravel_bike_revalued}” comes back, but it was put in because of “{road_bike_sold}”, which is no longer there."

// Road bike's sale hands its revaluation to Gravel bike, whose own sale then drops it.
fn after_the_two_sales() -> BrowserTab {
  tab = open_tab("/policies/1002/enter?from_report=true")
  tab.click("Revalue Gravel bike to $2,600 instead")
  issue(tab)
  tab.click("Enter a change")
  tab.type("What happened", "Sold or lost an item")
  tab.type("Took effect on", "2026-11-01")
  tab.type("Item", "Gravel bike")
  tab.click("Drop this change")
  expect bill(tab)[0] == "$430.75" and warnings(tab) == []
  issue(tab)
  tab
}

test "withdrawing two sales oldest first warns each time, and the documents don't" {
  tab = after_the_two_sales()
  withdraw(tab, road_bike_sold)
  expect warnings(tab) == [stays_out] and not promises_no_trace(tab)
  expect bill(tab) == ["$652.42", "Charge $221.67"]
  issue(tab)

  withdraw(tab, gravel_bike_sold)
  expect warnings(tab) == [comes_back] and not promises_no_trace(tab)
  expect tab.texts(css(".steps .badge")) == ["Withdrawn", "Brought back"]
  expect bill(tab) == ["$791.92", "Charge $139.50"]
  issue(tab)

  expect reasons(tab, 1002, 6) == ["Withdrawn: {road_bike_sold}."]
  expect tab.count(css(".alert")) == 0
  expect reasons(tab, 1002, 7)
    == ["Withdrawn: {gravel_bike_sold}.", "Brought back: {gravel_bike_revalued}."]
  expect tab.count(css(".alert")) == 0
}

test "withdrawing them newest first puts everything back, with no warning" {
  tab = after_the_two_sales()
  withdraw(tab, gravel_bike_sold)
  expect warnings(tab) == [] and promises_no_trace(tab)
  expect bill(tab) == ["$570.25", "Charge $139.50"]
  issue(tab)

  withdraw(tab, road_bike_sold)
  expect warnings(tab) == [] and promises_no_trace(tab)
  expect bill(tab) == ["$742.30", "Charge $172.05"]
}

test "a correction warns of a decision that it leaves in place" {
  tab = after_the_two_sales()
  correct(tab, road_bike_sold, "Took effect on", "2027-01-15")
  expect warnings(tab) == [stays_out]
  expect bill(tab) == ["$529.44", "Charge $98.69"]
}

test "a change that comes back without its cause is warned of, even if it's raised" {
  tab = after_the_two_sales()
  correct(tab, road_bike_sold, "Took effect on", "2027-01-15")
  issue(tab)
  correct(tab, gravel_bike_sold, "Took effect on", "2026-11-20")
  expect tab.texts(css(".raised strong")) == ["Gravel bike revalued to $2,600"]
  expect warnings(tab) == [comes_back]
  tab.click("Drop this change")
  expect warnings(tab) == [comes_back] and tab.is_enabled("Issue document 7")
}

test "a warning doesn't say that a change stays out if the decision kept it" {
  tab = open_tab("/policies/1003/enter?from_report=true")
  tab.click("Reinstate the policy that day, and keep it")
  issue(tab)
  correct(tab, "Policy reinstated, from Jan 8, 2027", "Took effect on", "2026-12-01")
  issue(tab)
  withdraw(tab, "Policy canceled, from Nov 1, 2026")
  expect warnings(tab)
    == ["The decision about “Deductible set to $250, from Jan 8, 2027” is left as it is."]
  expect not promises_no_trace(tab)
}

test "a warning doesn't give a withdrawn item the name of one that had its name for a while" {
  set_time_limit(120s)
  tab = open_tab("/policies/1001")
  begin_adding(tab, "2027-03-01", "Piano", "Instrument", "24000")
  issue(tab)
  begin_change(tab, "Canceled the policy", "2027-02-01")
  tab.click("Reinstate the policy that day, and keep it")
  issue(tab)
  withdraw(tab, "Piano (Instrument) added at $24,000, from Mar 1, 2027")
  issue(tab)
  fix_name(tab, "Cello", "Piano")
  fix_name(tab, "Piano", "Cello")
  withdraw(tab, "Policy canceled, from Feb 1, 2027")
  expect warnings(tab) == [
    "The decision about “Piano (Instrument) added at $24,000, from Mar 1, 2027” is left as it is, and that change stays out.",
  ]
}

// `brief_backup` is from before there were warnings. Bo's cancellation dropped his new name, and
// kept his move with a reinstatement, which an earlier reinstatement then dropped.
const bo_canceled = "Policy canceled, from May 15, 2026"
const bo_reinstated = "Policy reinstated, from Jun 20, 2026"

const move_is_left =
  "The decision about “Moved to Mill Farm, Countryside, from Jul 14, 2026” is left as it is."

const reinstatement_comes_back = "“Policy reinstated, from Jul 14, 2026” comes back, but it was put in because of “{bo_canceled}”, which is no longer there."

test "decisions in an older register get the same warnings" {
  tab = open_with_saved(brief_backup, "/policies/1002")
  correct(tab, bo_canceled, "Took effect on", "2026-06-10")
  expect warnings(tab) == [move_is_left]
  issue(tab)
  withdraw(tab, bo_reinstated)
  expect warnings(tab) == [reinstatement_comes_back]
}

test "so do decisions that can't be undone, because a backup was edited" {
  edited = brief_backup.replace(`"objection":"policy_canceled"`, `"objection":"item_gone"`)
  doubt =
    "Document 5's reasons don't account for its history, so no decision up to it will be undone."
  tab = open_with_saved(edited, "/policies/1002")
  withdraw(tab, bo_canceled)
  expect not promises_no_trace(tab)
    and warnings(tab) == [
      doubt,
      "The decision about “Name changed to Bo Achterberg, from Jun 1, 2026” is left as it is, and that change stays out.",
      move_is_left,
    ]

  tab.click("Back without issuing")
  withdraw(tab, bo_reinstated)
  expect not promises_no_trace(tab) and warnings(tab) == [doubt]

  tab.click("Back without issuing")
  correct(tab, bo_canceled, "Took effect on", "2026-06-10")
  issue(tab)
  withdraw(tab, bo_reinstated)
  expect warnings(tab) == [doubt, reinstatement_comes_back]
}

test "if a saved document's reasons were edited, withdrawing says that decisions are left" {
  tab = open_blank_tab()
  edited = saved_before_undoing.replace(`"objection":"policy_canceled"`, `"objection":"no_effect"`)
  tab.store(:local, "hindsight", edited)
  tab.visit("/policies/1001")
  withdraw(tab, "Policy canceled, from Dec 15, 2026")
  expect warnings(tab) == [
    "Document 6's reasons don't account for its history, so no decision up to it will be undone.",
    "The decision about “Deductible set to $1,000, from Jan 1, 2027” is left as it is, and that change stays out.",
    "“Deductible set to $1,000, from Jan 1, 2027” was dropped earlier, and fits again after this. It stays out unless you enter it again.",
  ]
  expect tab.texts(css(".steps .badge")) == ["Withdrawn"]
}

test "a warning fits a phone, however long the name in it" {
  tab = open_with_saved(brief_backup.replace("Mill Farm", "W".repeat(60)), "/")
  tab.resize(360, 740)
  tab.visit("/policies/1002/withdraw/6/0")
  expect warnings(tab).size == 1 and not tab.overflows_horizontally(css("html, .alert"))
}
