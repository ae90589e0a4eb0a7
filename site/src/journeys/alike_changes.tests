// Two changes can have the same day, content and document, when decisions put them both in.
import test_tabs { BrowserTab, css, open_tab }
import ../testing/steps { answer_question, begin_change, drop, issue }

with test_tabs

fn chosen(tab: BrowserTab) -> List<Text> { tab.texts(css(".question label:has(input:checked)")) }

// On December 17, document 6 revalues Tomás's gravel bike to $2,600, $3,000 and $2,600 again. Its
// sale in November then raises all three.
fn with_alike_questions() -> BrowserTab {
  tab = open_tab("/policies/1002")
  for value in ["3000", "2600"] {
    begin_change(tab, "An item's value changed", "2026-12-17", item: "Road bike")
    tab.type("Value in dollars", value)
    issue(tab)
  }

  begin_change(tab, "Sold or lost an item", "2026-11-01", item: "Road bike")
  for i, value in ["$2,600", "$3,000", "$2,600"] {
    answer_question(tab, i + 1, "Revalue Gravel bike to {value} instead")
  }

  issue(tab)
  begin_change(tab, "Sold or lost an item", "2026-11-15", item: "Gravel bike")
  tab
}

test "two alike changes that are raised each get their own answer" {
  tab = with_alike_questions()
  answer_question(tab, 1, drop)
  expect tab.texts(css(".steps .badge")) == ["New", "Decided", "Raised", "Raised"]

  put_back = "Put Gravel bike (Bicycle) back on that day, at $2,600"
  answer_question(tab, 2, drop)
  answer_question(tab, 3, put_back)
  expect chosen(tab) == [drop, drop, put_back]

  issue(tab)
  tab.visit("/policies/1002/documents/7")
  expect tab.texts(css(".reasons li"))[1..] == [
    "No longer made sense: Gravel bike revalued to $2,600, from Dec 17, 2026. Dropped.",
    "No longer made sense: Gravel bike revalued to $3,000, from Dec 17, 2026. Dropped.",
    "No longer made sense: Gravel bike revalued to $2,600, from Dec 17, 2026. Replaced by: Gravel bike (Bicycle) added at $2,600.",
  ]
}

test "an answer stays with its change when the entered one moves past others" {
  tab = with_alike_questions()
  answer_question(tab, 3, drop)
  tab.type("Took effect on", "2026-10-20")
  expect tab.texts(css(".steps .badge")) == ["New", "Replayed", "Raised", "Raised", "Decided"]
}
