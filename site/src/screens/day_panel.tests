// A day's cover, as it was known then and as it's known now.
import test_tabs { BrowserTab, css, open_tab }
import ../rules/register { Register }
import ../rules/samples { dollar_a_day }
import ../testing/fixture { changed_twice, day, enter, moved_late, open_with, renewed_and_moved }
import ../testing/readings { lanes, reasons, rows }
import ../testing/steps { begin_adding, begin_change, fix_name, issue, withdraw }

with test_tabs

test "a day's cover is shown as it was known then and as it's known now" {
  tab = open_with(moved_late(), "/policies/1001")
  tab.type("Day", "2026-12-15")
  expect rows(tab, ".comparison") == [
    "Policyholder Ana Ana",
    "Address 1 Elm Road, Suburbs 9 Market Street, City center",
    "Deductible $500 $500",
    "Cello $13,900 (Instrument) $13,900 (Instrument)",
    "Bike $3,825 (Bicycle) $3,825 (Bicycle)",
    "Yearly rate $474.50 $649.70",
    "Cost of this day $1.30 $1.78",
  ]

  expect tab.texts(css(".comparison ins")) == ["9 Market Street, City center", "$649.70", "$1.78"]
  expect tab.texts(css(".sources")) == [
    "Document 2 put the year's premium at $456.20. Document 4 puts it at $557.88, a difference of +$101.68.",
  ]

  // By the day of the late report, there's nothing left to differ.
  tab.type("Day", "2027-02-10")
  expect tab.count(css(".comparison ins")) == 0
  expect tab.is_visible("Both are from document 4, since nothing has been reported after it.")
}

test "any document can stand for then" {
  tab = open_with(moved_late(), "/policies/1001")
  tab.click("Dec 1, 2026")
  expect tab.value("Day") == "2026-12-01"
  tab.type("“Then” means", "Document 1, of Oct 1, 2026")
  expect rows(tab, ".comparison")[4] == "Bike $2,000 (Bicycle) $3,825 (Bicycle)"
}

test "nothing is covered once a policy is canceled" {
  var register = changed_twice()
  enter(edit register, "2027-02-01", :cancel, "2027-02-20")
  tab = open_with(register, "/policies/1001?day=2027-02-01")
  expect rows(tab, ".comparison")[3] == "Cello $13,900 (Instrument) Not covered"
  expect tab.texts(css("hgroup .badge")) == ["Canceled"]
}

test "nothing was known before the first document" {
  var register = Register()
  _ = register.open(changed_twice().policies[0].terms().opening, dollar_a_day(), day("2026-10-05"))
  tab = open_with(register, "/policies/1001?day=2026-10-04")
  expect rows(tab, ".comparison")[0] == "Policyholder – Ana"
  expect tab.is_visible("No document had been issued by that day.")
  expect tab.is_visible("Nothing has changed since the policy was opened.")
}

test "a day's cost has that day's own odd cent" {
  // At $421.94 a year, the first 92, 93 and 94 days cost $106.35, $107.50 and $108.66.
  tab = open_with(changed_twice(), "/policies/1001?day=2027-01-01")
  expect rows(tab, ".comparison").last() == "Cost of this day $1.15 $1.15"
  tab.type("Day", "2027-01-02")
  expect rows(tab, ".comparison").last() == "Cost of this day $1.16 $1.16"
}

test "a day of any year is shown as it was known then, when it may not have been renewed" {
  tab = open_with(renewed_and_moved(), "/policies/1001")
  tab.type("Day", "2028-02-29")
  expect tab.is_visible("Both are from document 5, since nothing has been reported after it.")
  tab.type("“Then” means", "Document 4, of Feb 1, 2027")
  expect rows(tab, ".comparison")[5] == "Yearly rate $458.44 $612.61"
  expect tab.texts(css(".sources")) == [
    "Document 4 put the year's premium at $458.44. Document 5 puts it at $612.61, a difference of +$154.17.",
  ]

  // The renewal's document says nothing of the first year.
  tab.type("Day", "2027-09-30")
  expect tab.has_text(css(".sources"), "Document 3 put the year's premium at $416.89.")

  tab.type("“Then” means", "Document 3, of Jan 1, 2027")
  tab.type("Day", "2027-10-01")
  expect rows(tab, ".comparison")[5] == "Yearly rate Not yet renewed $612.61"
  expect tab.is_visible("Document 3 was issued before this year's renewal.")
}

// The rest are about giving each item one row and one lane, whatever has become of its name.

test "an item is one row and one lane against every document, and its real differences show" {
  set_time_limit(120s)
  tab = open_with(changed_twice(), "/policies/1001")
  fix_name(tab, "Bike", "Tandem")
  fix_name(tab, "Cello", "Bike")
  for then in tab.texts(css(".day-panel option"))[1..] {
    tab.type("“Then” means", then)
    was = if then.starts_with("Document 1,") { "$2,000" } else { "$3,825" }
    expect lanes(tab) == ["Bike", "Tandem"] and rows(tab, ".comparison").size == 7
    expect rows(tab, ".comparison")[3..5] == [
      "Bike $13,900 (Instrument) $13,900 (Instrument)",
      "Tandem {was} (Bicycle) $3,825 (Bicycle)",
    ]
  }
}

// From here on, each change is to Maya's example policy, on March 1.
fn add(tab: BrowserTab, name: Str, kind: Str, dollars: Str) {
  begin_adding(tab, "2027-03-01", name, kind, dollars)
  issue(tab)
}

fn take_back(tab: BrowserTab, change: Str) {
  withdraw(tab, "{change}, from Mar 1, 2027")
  issue(tab)
}

fn with_withdrawn(piano: Str) -> BrowserTab {
  tab = open_tab("/policies/1001")
  add(tab, piano, "Instrument", "24000")
  take_back(tab, "{piano} (Instrument) added at $24,000")
  tab
}

// The rows of the items that these tests are about, each of which has to have a lane of its own.
fn against(tab: BrowserTab, document: Int) -> List<Text> {
  tab.type("“Then” means", "Document {document}, of Mar 1, 2027")
  (all, labels) = (rows(tab, ".comparison"), lanes(tab))
  items = all[3..all.size - 2]
  expect labels.size == items.size and labels.all(lane => items.any(row => row.starts_with(lane)))
  items.filter(row => not ["Furniture", "Laptop", "Engagement"].any(it => row.starts_with(it)))
}

const cello = "Cello $12,000 (Instrument) $12,000 (Instrument)"

test "a name that's fixed and fixed back doesn't take a withdrawn item's cover with it" {
  set_time_limit(120s)
  tab = with_withdrawn("Piano")
  add(tab, "Watch", "Jewelry", "900")
  fix_name(tab, "Watch", "Piano")
  fix_name(tab, "Piano", "Watch")
  expect against(tab, 4)
    == [cello, "Watch Not covered $900 (Jewelry)", "Piano $24,000 (Instrument) Not covered"]
}

test "a withdrawn item is marked only while another has its name" {
  set_time_limit(120s)
  tab = with_withdrawn("Piano")
  fix_name(tab, "Cello", "Piano")
  expect against(tab, 4) == [
    "Piano $12,000 (Instrument) $12,000 (Instrument)",
    "Piano (another item) $24,000 (Instrument) Not covered",
  ]

  fix_name(tab, "Piano", "Cello")
  expect against(tab, 4) == [cello, "Piano $24,000 (Instrument) Not covered"]
  add(tab, "Piano", "Instrument", "24000")
  expect against(tab, 4) == [cello, "Piano $24,000 (Instrument) $24,000 (Instrument)"]
}

test "an item isn't marked if it took the other's place on the day that it came" {
  set_time_limit(120s)
  tab = open_tab("/policies/1001")
  add(tab, "Violoncello", "Instrument", "12000")
  begin_change(tab, "Sold or lost an item", "2027-03-01", item: "Cello")
  issue(tab)
  take_back(tab, "Cello removed")
  take_back(tab, "Violoncello (Instrument) added at $12,000")
  fix_name(tab, "Cello", "Violoncello")
  expect against(tab, 5) == ["Violoncello $12,000 (Instrument) $12,000 (Instrument)"]
}

test "an item that's entered again with other capitals is one item, under today's spelling" {
  set_time_limit(120s)
  tab = with_withdrawn("piano")
  add(tab, "Piano", "Instrument", "24000")
  expect against(tab, 4) == [cello, "Piano $24,000 (Instrument) $24,000 (Instrument)"]
  expect reasons(tab, 1001, 4)
    == ["Entered: piano (Instrument) added at $24,000, from Mar 1, 2027."]
}

test "so is one whose capitals and spaces were fixed before it was withdrawn" {
  set_time_limit(120s)
  tab = open_tab("/policies/1001")
  add(tab, "Grand piano", "Instrument", "24000")
  fix_name(tab, "Grand piano", "Grand Piano")
  take_back(tab, "Grand Piano (Instrument) added at $24,000")
  add(tab, "grand  piano", "Instrument", "24000")
  expect against(tab, 4) == [cello, "grand piano $24,000 (Instrument) $24,000 (Instrument)"]
}
