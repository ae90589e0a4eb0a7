import test_tabs { BrowserTab }
import ./fixture { changed_twice, open_with }

with test_tabs

fn issue_a_move(tab: BrowserTab) {
  tab.click("Enter a change")
  tab.type("New address", "2 Oak Street")
  tab.click("Issue document 4")
}

// A test can't kill the browser, so this looks in the one area that outlasts that.
test "an issued document is saved where a crash can't take it" {
  tab = open_with(changed_twice(), "/policies/1001")
  issue_a_move(tab)
  expect tab.stored(:unsent, "hindsight")?.contains("2 Oak Street") == true
}
