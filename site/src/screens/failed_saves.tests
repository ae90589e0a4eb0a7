// What can't be saved isn't done. These start from the examples.
import json
import test_tabs { BrowserTab, css, open_tab }
import ../desk { Saved }
import ../fixture { bill, issue, rows }

with test_tabs

const not_issued =
  "This document couldn't be saved, so it wasn't issued. The browser's storage may be full."

fn alerts(tab: BrowserTab) -> List<Text> { tab.texts(css("[role=alert]")) }

fn backup_from(tab: BrowserTab) -> Saved {
  tab.click("Register")
  tab.click("Download a backup")
  json.decode<Saved>((tab.downloads().last() else panic("nothing was downloaded")).text())
}

fn count_documents(saved: Saved) -> List<Int> {
  saved.register.policies.map(policy => Int(policy.documents.size))
}

fn rename_tomas() {
  tab = open_tab("/policies/1002/enter")
  tab.type("What happened", "Changed name")
  tab.type("New name", "Tomás Vega")
  issue(tab)
}

test "a document that can't be saved isn't issued, and can be once there's room" {
  set_time_limit(120s)
  tab = open_tab("/")
  tab.set_storage_full(true)
  tab.click("Enter Maya Okafor's change")
  tab.click("Issue document 4")
  expect alerts(tab) == [not_issued] and tab.value("New address") == "41 Canal Street"
  expect count_documents(backup_from(tab)) == [3, 3, 4] and tab.count(css(".tray li")) == 3

  tab.set_storage_full(false)
  rename_tomas()
  expect tab.is_visible("Tomás Vega") and count_documents(backup_from(tab)) == [3, 4, 4]

  tab.click("Enter Maya Okafor's change")
  expect bill(tab) == ["$800.21", "Charge $186.86"]
  tab.click("Issue document 4")
  tab.reload()
  expect rows(tab, ".ledger").size == 4 and count_documents(backup_from(tab)) == [4, 4, 4]
}
