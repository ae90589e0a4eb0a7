// How a fixed name gets on with the rest of the page.
import json
import test_tabs { BrowserTab, css, open_tab, wait }
import ../rules/cover { max_name_length }
import ../rules/name_fix { NameFix }
import ../rules/samples { bike }
import ../saved { Saved }
import ../testing/archive { brief_backup }
import ../testing/fixture { changed_twice, day, enter, open_with, open_with_saved, renewed }
import ../testing/readings { bill, lanes, reasons, rows }
import ../testing/steps { answer, drop, fix_name, issue, withdraw }

with test_tabs

test "a waiting call and a change that comes back both have the right name" {
  set_time_limit(120s)
  tab = open_tab("/policies/1002")
  fix_name(tab, "Road bike", "Racer")
  tab.visit("/policies/1002/enter?from_report=true")
  expect tab.value("Item") == "Racer"
  tab.click("Drop this change")
  issue(tab)

  fix_name(tab, "Racer", "Racing bike")
  withdraw(tab, "Racing bike removed, from Sep 3, 2026")
  expect tab.texts(css(".steps .badge")) == ["Withdrawn", "Replayed", "Brought back"]
  expect tab.count(css(".alert")) == 0 and bill(tab)[0] == "$742.30"
  expect lanes(tab) == ["Furniture", "Racing bike", "Camera", "Gravel bike"]
  issue(tab)
  expect reasons(tab, 1002, 7)[1]
    == "Brought back: Racing bike revalued to $2,600, from Dec 17, 2026."
}

test "an item is one row and one lane against every document, and its real differences show" {
  set_time_limit(120s)
  tab = open_with(changed_twice(), "/policies/1001")
  fix_name(tab, "Bike", "Tandem")
  fix_name(tab, "Cello", "Bike")
  for then in tab.texts(css(".day-panel option"))[1..] {
    tab.type("“Then” means", then)
    was = if then.starts_with("Document 1,") { "$2,000" } else { "$3,825" }
    expect lanes(tab) == ["Bike", "Tandem"] and rows(tab, ".comparison").size == 7
    expect rows(tab, ".comparison")[3..5] == [
      "Bike $13,900 (Instrument) $13,900 (Instrument)",
      "Tandem {was} (Bicycle) $3,825 (Bicycle)",
    ]
  }
}

test "the name of an item that could come back is refused, with the reason" {
  tab = open_tab("/policies/1001/enter")
  tab.type("What happened", "Canceled the policy")
  tab.type("Took effect on", "2026-12-01")
  answer(tab, "Engagement ring (Jewelry) added at $6,500", drop)
  answer(tab, "Deductible set to $1,000", drop)
  issue(tab)
  fix_name(tab, "Laptop", "engagement ring")
  expect tab.texts(css("[role=alert]")) == [
    "Another item is called Engagement ring, in a change that a decision left out and that could come back.",
  ]
}

test "just the items of the year shown are offered, and a year may have none" {
  var register = renewed()
  enter(edit register, "2027-02-01", :remove("Bike"), "2027-02-01")
  enter(edit register, "2027-02-01", :remove("Cello"), "2027-02-01")
  tab = open_with(register, "/policies/1001")
  expect tab.texts(css(".name-fixer option")) == ["Cello", "Bike"]
  tab.type("Day", "2027-10-01")
  expect not tab.is_visible("Fix the name")
}

test "a name is fixed on an expired policy that an earlier version of the page saved" {
  set_time_limit(120s)
  wait(800 * 24h)
  tab = open_with_saved(brief_backup, "/policies/1001")
  (titles, totals) = (tab.texts(css(".ledger .row-link")), tab.texts(css(".totals")))
  wrong = lanes(tab)[0]
  expect tab.is_visible("Expired")
  tab.click("Fix the name")
  tab.type("Item's name", "Heirloom")
  tab.press("enter")
  tab.reload()
  expect lanes(tab)[0] == "Heirloom" and tab.texts(css(".totals")) == totals
  expect tab.texts(css(".ledger .row-link"))
    == titles + ["{titles.size + 1}. Name fixed: “{wrong}” to “Heirloom”"]
}

test "a name isn't fixed once another tab has given it to another item" {
  is_heard = each(true, false)
  tab = open_with(changed_twice(), "/policies/1001")
  tab.click("Fix the name")
  tab.type("Item's name", "Viola")
  var register = changed_twice()
  for fix in [
    NameFix { wrong: "Cello", right: "Bass" },
    NameFix { wrong: "Bike", right: "Cello" },
  ] {
    register.fix_name(1001, copy register.policies[0], fix, day("2027-03-01"))
  }

  tab.store(:unsent, "hindsight", json.encode(Saved { register }), is_heard: is_heard)
  tab.click("Confirm")
  expect tab.has_text(css("[role=alert]"), "has just been changed in another tab")
  expect tab.stored(:unsent, "hindsight") == json.encode(Saved { register })
}

test "the longest names fit a phone, in the dialog, on the policy and on the document" {
  (wrong, right) = ("W".repeat(max_name_length), "M".repeat(max_name_length))
  var register = changed_twice()
  enter(edit register, "2027-02-01", :add(wrong, bike), "2027-02-01")
  tab = open_with(register, "/policies/1001")
  tab.resize(360, 740)
  fix_name(tab, "Bike", wrong)
  expect not tab.overflows_horizontally(css("html, dialog, .name-fixer"))
  tab.click("Go back")
  fix_name(tab, wrong, right)
  expect not tab.overflows_horizontally(css("html, .name-fixer, div:has(> table), td"))
  tab.visit("/policies/1001/documents/5")
  expect not tab.overflows_horizontally(css("html, .paper :is(li, dl)"))
}
