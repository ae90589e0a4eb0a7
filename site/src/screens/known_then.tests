// "As known then" gives each item one row and one lane, whatever has become of its name. These are
// all on Maya's example policy, on March 1.
import test_tabs { BrowserTab, css, open_tab }
import ../testing/readings { lanes, reasons, rows }
import ../testing/steps { begin_adding, begin_change, fix_name, issue, withdraw }

with test_tabs

fn add(tab: BrowserTab, name: Str, kind: Str, dollars: Str) {
  begin_adding(tab, "2027-03-01", name, kind, dollars)
  issue(tab)
}

fn take_back(tab: BrowserTab, change: Str) {
  withdraw(tab, "{change}, from Mar 1, 2027")
  issue(tab)
}

fn with_withdrawn(piano: Str) -> BrowserTab {
  tab = open_tab("/policies/1001")
  add(tab, piano, "Instrument", "24000")
  take_back(tab, "{piano} (Instrument) added at $24,000")
  tab
}

// The rows of the items that these tests are about, each of which has to have a lane of its own.
fn against(tab: BrowserTab, document: Int) -> List<Text> {
  tab.type("“Then” means", "Document {document}, of Mar 1, 2027")
  (all, labels) = (rows(tab, ".comparison"), lanes(tab))
  items = all[3..all.size - 2]
  expect labels.size == items.size and labels.all(lane => items.any(row => row.starts_with(lane)))
  items.filter(row => not ["Furniture", "Laptop", "Engagement"].any(it => row.starts_with(it)))
}

const cello = "Cello $12,000 (Instrument) $12,000 (Instrument)"

test "a name that's fixed and fixed back doesn't take a withdrawn item's cover with it" {
  set_time_limit(120s)
  tab = with_withdrawn("Piano")
  add(tab, "Watch", "Jewelry", "900")
  fix_name(tab, "Watch", "Piano")
  fix_name(tab, "Piano", "Watch")
  expect against(tab, 4)
    == [cello, "Watch Not covered $900 (Jewelry)", "Piano $24,000 (Instrument) Not covered"]
}

test "a withdrawn item is marked only while another has its name" {
  set_time_limit(120s)
  tab = with_withdrawn("Piano")
  fix_name(tab, "Cello", "Piano")
  expect against(tab, 4) == [
    "Piano $12,000 (Instrument) $12,000 (Instrument)",
    "Piano (another item) $24,000 (Instrument) Not covered",
  ]

  fix_name(tab, "Piano", "Cello")
  expect against(tab, 4) == [cello, "Piano $24,000 (Instrument) Not covered"]
  add(tab, "Piano", "Instrument", "24000")
  expect against(tab, 4) == [cello, "Piano $24,000 (Instrument) $24,000 (Instrument)"]
}

test "an item isn't marked if it took the other's place on the day that it came" {
  set_time_limit(120s)
  tab = open_tab("/policies/1001")
  add(tab, "Violoncello", "Instrument", "12000")
  begin_change(tab, "Sold or lost an item", "2027-03-01", item: "Cello")
  issue(tab)
  take_back(tab, "Cello removed")
  take_back(tab, "Violoncello (Instrument) added at $12,000")
  fix_name(tab, "Cello", "Violoncello")
  expect against(tab, 5) == ["Violoncello $12,000 (Instrument) $12,000 (Instrument)"]
}

test "a warning doesn't give a withdrawn item the name of one that had its name for a while" {
  set_time_limit(120s)
  tab = open_tab("/policies/1001")
  add(tab, "Piano", "Instrument", "24000")
  begin_change(tab, "Canceled the policy", "2027-02-01")
  tab.click("Reinstate the policy that day, and keep it")
  issue(tab)
  take_back(tab, "Piano (Instrument) added at $24,000")
  fix_name(tab, "Cello", "Piano")
  fix_name(tab, "Piano", "Cello")
  withdraw(tab, "Policy canceled, from Feb 1, 2027")
  expect tab.texts(css(".alert")) == [
    "The decision about “Piano (Instrument) added at $24,000, from Mar 1, 2027” is left as it is, and that change stays out.",
  ]
}

test "an item that's entered again with other capitals is one item, under today's spelling" {
  set_time_limit(120s)
  tab = with_withdrawn("piano")
  add(tab, "Piano", "Instrument", "24000")
  expect against(tab, 4) == [cello, "Piano $24,000 (Instrument) $24,000 (Instrument)"]
  expect reasons(tab, 1001, 4)
    == ["Entered: piano (Instrument) added at $24,000, from Mar 1, 2027."]
}

test "so is one whose capitals and spaces were fixed before it was withdrawn" {
  set_time_limit(120s)
  tab = open_tab("/policies/1001")
  add(tab, "Grand piano", "Instrument", "24000")
  fix_name(tab, "Grand piano", "Grand Piano")
  take_back(tab, "Grand Piano (Instrument) added at $24,000")
  add(tab, "grand  piano", "Instrument", "24000")
  expect against(tab, 4) == [cello, "grand piano $24,000 (Instrument) $24,000 (Instrument)"]
}
