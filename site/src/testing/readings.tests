// Reading back what the page shows and stores.
import test_tabs { BrowserTab, css }

pub fn rows(tab: BrowserTab, table: Str) -> List<Text> { tab.texts(css("{table} tbody tr")) }

// The premium, and then the charge or the refund.
pub fn bill(tab: BrowserTab) -> List<Text> {
  [tab.texts(css(".settlement dd"))[0]] + tab.texts(css(".settlement .total"))
}

// This goes to the document's page.
pub fn reasons(tab: BrowserTab, policy: Int, document: Int) -> List<Text> {
  tab.visit("/policies/{policy}/documents/{document}")
  tab.texts(css(".reasons li"))
}

// The items that have a lane in the timeline, below those of the address and the deductible.
pub fn lanes(tab: BrowserTab) -> List<Text> { tab.texts(css(".bars .lane-label"))[2..] }

// They have to be in the replay or the dialog, and there can be no other alert.
pub fn warnings(tab: BrowserTab) -> List<Text> {
  found = tab.texts(css(":is(#replay, dialog) .alert"))
  expect tab.count(css(".alert")) == found.size
  found
}

pub fn promises_no_trace(tab: BrowserTab) -> Bool {
  tab.has_text(css("main"), "as if this had never happened")
}

pub fn stored(tab: BrowserTab) -> Text {
  tab.stored(:unsent, "hindsight") else panic("nothing's saved")
}
