// Fixing a name: what's offered and refused, and where the right name then shows. How "As known
// then" tells items apart is in day_panel.tests.
import json
import test_tabs { BrowserTab, css, open_tab, wait }
import ../rules/cover { max_name_length }
import ../rules/names/applying_a_fix { NameFix }
import ../rules/samples { bike }
import ../saved { Saved }
import ../testing/archive { brief_backup }
import ../testing/fixture { changed_twice, day, enter, open_with, open_with_saved, renewed }
import ../testing/readings { bill, lanes, reasons, rows, stored }
import ../testing/steps { answer, drop, fix_name, issue, restore, withdraw }

with test_tabs

// Each row has the item, as it was known then and as it's known now.
fn items_on(tab: BrowserTab, date: Str) -> List<Text> {
  tab.type("Day", date)
  all = rows(tab, ".comparison")
  all[3..all.size - 2]
}

fn same(name: Str, cover: Str) -> Text { "{name} {cover} {cover}" }

test "Maya's Cello is a Violoncello on every day, for nothing, and on her current schedule" {
  set_time_limit(120s)
  tab = open_tab("/policies/1001/documents/3")
  issued = tab.texts(css(".paper"))
  tab.visit("/policies/1001")
  fix_name(tab, "Cello", "Violoncello")
  expect tab.is_visible("Document 4 issued, with nothing to pay.") and tab.count(css("dialog")) == 0
  opening: List<Text> = [
    same("Furniture", "$38,000 (Home contents)"),
    same("Violoncello", "$12,000 (Instrument)"),
    same("Laptop", "$1,900 (Electronics)"),
  ]

  expect items_on(tab, "2027-03-01") == opening + [same("Engagement ring", "$6,500 (Jewelry)")]
  expect items_on(tab, "2026-09-01") == opening
  expect lanes(tab) == ["Furniture", "Violoncello", "Laptop", "Engagement ring"]
  expect tab.count(css(".bar.struck")) == 0 and tab.count(css(".comparison ins")) == 0
  expect tab.count(css(".changes li")) == 2 and tab.texts(css(".totals dd"))[2] == "$613.35"
  expect tab.texts(css(".ledger .badge"))[2..] == ["Superseded", "Current"]

  tab.click("4. Name fixed: “Cello” to “Violoncello”")
  expect tab.texts(css(".schedule div"))[1]
    == "Violoncello (Instrument), insured for $12,000 $180.00 a year"
  expect bill(tab) == ["$613.35", "Nothing to pay $0.00"]
  tab.visit("/policies/1001/documents/3")
  expect tab.texts(css(".paper")) == issued
}

test "Maya's ring has its right name in her list and in the form, and can be revalued" {
  set_time_limit(120s)
  tab = open_tab("/policies/1001")
  fix_name(tab, "Engagement ring", "Sapphire ring")
  expect tab.texts(css(".changes li"))[0]
    == "Sapphire ring (Jewelry) added at $6,500 Dec 12, 2026 · Document 2"
  tab.click("Enter a change")
  tab.type("What happened", "An item's value changed")
  expect tab.texts(css("option"))[9..]
    == ["Choose…", "Furniture", "Cello", "Laptop", "Sapphire ring"]
  tab.type("Took effect on", "2027-03-01")
  tab.type("Item", "Sapphire ring")
  tab.type("Value in dollars", "8000")
  expect bill(tab) == ["$625.33", "Charge $11.98"]
  issue(tab)
  expect tab.texts(css(".totals dd"))[2] == "$625.33"
}

test "a fix from Ingrid's second year holds for her first" {
  set_time_limit(120s)
  tab = open_tab("/policies/1003/renew")
  expect bill(tab)[1] == "Charge $2,002.31"
  issue(tab)
  fix_name(tab, "Seascape in oils", "Seascape in Oils")
  expect lanes(tab) == ["Furniture", "Seascape in Oils", "Piano"]
  expect tab.texts(css(".this-year dd"))[2] == "$2,002.31"
  tab.type("Policy year", "Year 1: Jun 1, 2026 – May 31, 2027")
  expect tab.texts(css(".this-year dd"))[2] == "$1,730.97"
  expect tab.texts(css(".changes strong"))[1] == "Seascape in Oils revalued to $26,000"
  for date in ["2027-03-01", "2026-06-01", "2026-10-01"] {
    tab.type("Day", date)
    expect lanes(tab) == ["Furniture", "Seascape in Oils", "Piano"]
  }

  expect tab.texts(css(".ledger .badge"))[3..]
    == ["Superseded", "Superseded", "Current for years 1 and 2"]
  tab.visit("/policies/1003/documents/6")
  expect tab.texts(css(".schedule dt")).filter(line => line.starts_with("Seascape")) == [
    "Seascape in Oils (Art), insured for $18,000",
    "Seascape in Oils (Art), insured for $26,000",
  ]
}

test "Tomás's Camera is refused four names, each with its reason, and is then a Leica" {
  set_time_limit(120s)
  tab = open_tab("/policies/1002")
  before = stored(tab)
  refusals: List<(Text, Text)> = [
    ("   ", "Enter the item's name."),
    ("x".repeat(61), "Keep the item's name to 60 characters."),
    ("Camera", "That's the name that it already has."),
    ("gravel BIKE", "Another item on this policy is called Gravel bike."),
  ]

  for (name, reason) in refusals {
    fix_name(tab, "Camera", name)
    expect tab.texts(css("[role=alert]")) == [reason] and stored(tab) == before
    tab.click("Go back")
  }

  tab.click("Fix the name")
  expect tab.value("Item's name") == "Camera"
  tab.type("Item's name", "Leica")
  tab.click("Go back")
  expect lanes(tab)[2] == "Camera" and stored(tab) == before
  fix_name(tab, "Camera", " Leica ")
  expect lanes(tab)[2] == "Leica" and stored(tab).contains(`"right":"Leica"`)
}

test "Maya's Household goods are hers alone, outlast a reload and a backup, and can be fixed back" {
  set_time_limit(120s)
  tab = open_tab("/policies/1001")
  days = ["2026-09-01", "2026-12-11", "2026-12-12", "2027-01-20", "2027-08-31"]
  at_first = days.map(date => items_on(tab, date))
  fix_name(tab, "Furniture", "Household goods")
  tab.reload()
  expect lanes(tab)[0] == "Household goods"
  for other in [1002, 1003] {
    tab.visit("/policies/{other}")
    expect lanes(tab)[0] == "Furniture"
  }

  tab.visit("/")
  tab.click("Download a backup")
  backup = tab.downloads()[0].text()
  tab.click("Start empty")
  tab.click("Replace the register")
  restore(tab, backup)
  tab.visit("/policies/1001")
  expect lanes(tab)[0] == "Household goods"
  fix_name(tab, "Household goods", "Furniture")
  expect days.map(date => items_on(tab, date)) == at_first
}

test "Maya's Laptop can be fixed after she has canceled" {
  set_time_limit(120s)
  tab = open_tab("/policies/1001/enter")
  tab.type("What happened", "Canceled the policy")
  expect bill(tab) == ["$303.05", "Refund $310.30"]
  issue(tab)
  fix_name(tab, "Laptop", "Notebook")
  expect items_on(tab, "2027-02-28")[2] == same("Notebook", "$1,900 (Electronics)")
  expect tab.texts(css(".changes li"))[2] == "Policy canceled Mar 1, 2027 · Document 4"
  expect tab.is_visible("Canceled") and tab.texts(css(".totals dd"))[2] == "$303.05"
}

test "a waiting call and a change that comes back both have the right name" {
  set_time_limit(120s)
  tab = open_tab("/policies/1002")
  fix_name(tab, "Road bike", "Racer")
  tab.visit("/policies/1002/enter?from_report=true")
  expect tab.value("Item") == "Racer"
  tab.click("Drop this change")
  issue(tab)

  fix_name(tab, "Racer", "Racing bike")
  withdraw(tab, "Racing bike removed, from Sep 3, 2026")
  expect tab.texts(css(".steps .badge")) == ["Withdrawn", "Replayed", "Brought back"]
  expect tab.count(css(".alert")) == 0 and bill(tab)[0] == "$742.30"
  expect lanes(tab) == ["Furniture", "Racing bike", "Camera", "Gravel bike"]
  issue(tab)
  expect reasons(tab, 1002, 7)[1]
    == "Brought back: Racing bike revalued to $2,600, from Dec 17, 2026."
}

test "the name of an item that could come back is refused, with the reason" {
  tab = open_tab("/policies/1001/enter")
  tab.type("What happened", "Canceled the policy")
  tab.type("Took effect on", "2026-12-01")
  answer(tab, "Engagement ring (Jewelry) added at $6,500", drop)
  answer(tab, "Deductible set to $1,000", drop)
  issue(tab)
  fix_name(tab, "Laptop", "engagement ring")
  expect tab.texts(css("[role=alert]")) == [
    "Another item is called Engagement ring, in a change that a decision left out and that could come back.",
  ]
}

test "just the items of the year shown are offered, and a year may have none" {
  var register = renewed()
  enter(edit register, "2027-02-01", :remove("Bike"), "2027-02-01")
  enter(edit register, "2027-02-01", :remove("Cello"), "2027-02-01")
  tab = open_with(register, "/policies/1001")
  expect tab.texts(css(".name-fixer option")) == ["Cello", "Bike"]
  tab.type("Day", "2027-10-01")
  expect not tab.is_visible("Fix the name")
}

test "a name is fixed on an expired policy that an earlier version of the page saved" {
  set_time_limit(120s)
  wait(800 * 24h)
  tab = open_with_saved(brief_backup, "/policies/1001")
  (titles, totals) = (tab.texts(css(".ledger .row-link")), tab.texts(css(".totals")))
  wrong = lanes(tab)[0]
  expect tab.is_visible("Expired")
  tab.click("Fix the name")
  tab.type("Item's name", "Heirloom")
  tab.press("enter")
  tab.reload()
  expect lanes(tab)[0] == "Heirloom" and tab.texts(css(".totals")) == totals
  expect tab.texts(css(".ledger .row-link"))
    == titles + ["{titles.size + 1}. Name fixed: “{wrong}” to “Heirloom”"]
}

test "a name isn't fixed once another tab has given it to another item" {
  is_heard = each(true, false)
  tab = open_with(changed_twice(), "/policies/1001")
  tab.click("Fix the name")
  tab.type("Item's name", "Viola")
  var register = changed_twice()
  for fix in [
    NameFix { wrong: "Cello", right: "Bass" },
    NameFix { wrong: "Bike", right: "Cello" },
  ] {
    register.fix_name(1001, copy register.policies[0], fix, day("2027-03-01"))
  }

  tab.store(:unsent, "hindsight", json.encode(Saved { register }), is_heard: is_heard)
  tab.click("Confirm")
  expect tab.has_text(css("[role=alert]"), "has just been changed in another tab")
  expect tab.stored(:unsent, "hindsight") == json.encode(Saved { register })
}

test "the longest names fit a phone, in the dialog, on the policy and on the document" {
  (wrong, right) = ("W".repeat(max_name_length), "M".repeat(max_name_length))
  var register = changed_twice()
  enter(edit register, "2027-02-01", :add(wrong, bike), "2027-02-01")
  tab = open_with(register, "/policies/1001")
  tab.resize(360, 740)
  fix_name(tab, "Bike", wrong)
  expect not tab.overflows_horizontally(css("html, dialog, .name-fixer"))
  tab.click("Go back")
  fix_name(tab, wrong, right)
  expect not tab.overflows_horizontally(css("html, .name-fixer, div:has(> table), td"))
  tab.visit("/policies/1001/documents/5")
  expect not tab.overflows_horizontally(css("html, .paper :is(li, dl)"))
}
