// Two changes can have the same day, content and document, when decisions put them both in.
import test_tabs { BrowserTab, css, open_tab }

with test_tabs

const drop = "Drop this change"

fn issue(tab: BrowserTab) { tab.click(css(".bill button")) }

fn begin(tab: BrowserTab, sort: Str, date: Str, item: Str) {
  tab.click("Enter a change")
  tab.type("What happened", sort)
  tab.type("Took effect on", date)
  tab.type("Item", item)
}

// Rows are counted from 1, and the entered change has the first.
fn choose(tab: BrowserTab, row: Int, choice: Str) {
  tab.click(css(".steps li:nth-child({row}) label", text: choice))
}

fn chosen(tab: BrowserTab) -> List<Text> { tab.texts(css(".question label:has(input:checked)")) }

// On December 17, document 6 revalues Tomás's gravel bike to $2,600, $3,000 and $2,600 again. Its
// sale in November then raises all three.
fn with_alike_questions() -> BrowserTab {
  tab = open_tab("/policies/1002")
  for value in ["3000", "2600"] {
    begin(tab, "An item's value changed", "2026-12-17", "Road bike")
    tab.type("Value in dollars", value)
    issue(tab)
  }

  begin(tab, "Sold or lost an item", "2026-11-01", "Road bike")
  for i, value in ["$2,600", "$3,000", "$2,600"] {
    choose(tab, i + 2, "Revalue Gravel bike to {value} instead")
  }

  issue(tab)
  begin(tab, "Sold or lost an item", "2026-11-15", "Gravel bike")
  tab
}

test "two alike changes that are raised each get their own answer" {
  tab = with_alike_questions()
  choose(tab, 2, drop)
  expect tab.texts(css(".steps .badge")) == ["New", "Decided", "Raised", "Raised"]

  put_back = "Put Gravel bike (Bicycle) back on that day, at $2,600"
  choose(tab, 3, drop)
  choose(tab, 4, put_back)
  expect chosen(tab) == [drop, drop, put_back]

  issue(tab)
  tab.visit("/policies/1002/documents/7")
  expect tab.texts(css(".reasons li"))[1..] == [
    "No longer made sense: Gravel bike revalued to $2,600, from Dec 17, 2026. Dropped.",
    "No longer made sense: Gravel bike revalued to $3,000, from Dec 17, 2026. Dropped.",
    "No longer made sense: Gravel bike revalued to $2,600, from Dec 17, 2026. Replaced by: Gravel bike (Bicycle) added at $2,600.",
  ]
}

test "an answer stays with its change when the entered one moves past others" {
  tab = with_alike_questions()
  choose(tab, 4, drop)
  tab.type("Took effect on", "2026-10-20")
  expect tab.texts(css(".steps .badge")) == ["New", "Replayed", "Raised", "Raised", "Decided"]
}
