import json
import test_tabs { BrowserTab, open_blank_tab, open_tab }
import ../rules/register { Register }
import ../saved { Saved }
import ../testing/fixture { changed_twice, open_with }
import ../testing/readings { rows }
import ../testing/steps { issue_a_move }

with test_tabs

// A test can't kill the browser, so this looks in the one area that outlasts that.
test "an issued document is saved where a crash can't take it" {
  tab = open_with(changed_twice(), "/policies/1001")
  issue_a_move(tab, 4)
  expect tab.stored(:unsent, "hindsight")?.contains("2 Oak Street") == true
}

fn blank_tab_with_older_register() -> BrowserTab {
  tab = open_blank_tab()
  tab.store(:local, "hindsight", json.encode(Saved { register: changed_twice() }))
  tab
}

test "a register that an earlier version saved is moved there, and only once" {
  tab = blank_tab_with_older_register()
  tab.visit("/policies/1001")
  expect tab.stored(:unsent, "hindsight") == json.encode(Saved { register: changed_twice() })
  expect tab.stored(:local, "hindsight") is none
  issue_a_move(tab, 4)

  // A tab that still has the earlier version may save again.
  tab.store(:local, "hindsight", json.encode(Saved { register: Register() }))
  expect rows(open_tab("/policies/1001"), ".ledger").size == 4
}

test "an older register that can't be moved is still there to be used" {
  tab = blank_tab_with_older_register()
  tab.set_storage_full(true)
  tab.visit("/policies/1001")
  expect rows(tab, ".ledger").size == 3
  tab.set_storage_full(false)
  tab.reload()
  expect rows(tab, ".ledger").size == 3
}
