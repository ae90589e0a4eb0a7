import test_tabs { BrowserTab, css, open_tab }
import ../rules/samples { dollar_a_day, year_2026 }
import ../testing/fixture { changed_twice, day, enter, moved_late, open_with }
import ../testing/readings { rows }
import ../testing/steps { choose_backup, issue_a_move }

with test_tabs

test "a backup brings the register to another browser" {
  tab = open_with(moved_late(), "/")
  tab.click("Download a backup")
  backup = tab.downloads()[0]
  expect backup.name == "hindsight-2027-03-01.json"

  other = open_tab("/", browser: "laptop")
  choose_backup(other, backup.text())
  other.click("Replace the register")
  expect rows(other, ".policies") == rows(tab, ".policies")
}

test "an older backup says what it would erase, and can be turned down" {
  tab = open_with(moved_late(), "/")
  choose_backup(tab, json.encode(Saved { register: changed_twice() }))
  expect tab.has_text(css("dialog"), "which erases 1 document.")
  tab.press("escape")
  expect rows(tab, ".policies")[0].ends_with("4 $557.88")
}

test "a backup whose money has been altered is refused" {
  tab = open_tab("/")
  choose_backup(tab, json.encode(Saved { register: changed_twice() }).replace("-3931", "-4931"))
  expect tab.is_visible("That file isn't a backup, or its figures don't add up.")
  expect rows(tab, ".policies").size == 3
}

test "an emptied register stays empty, until the examples are asked for" {
  tab = open_tab("/")
  tab.click("Start empty")
  expect tab.has_text(css("dialog"), "which erases 10 documents.")
  tab.click("Replace the register")
  tab.reload()
  expect tab.is_visible("There are no policies yet.") and tab.count(css(".tray li")) == 0
  tab.click("Reset the examples")
  tab.click("Replace the register")
  expect tab.count(css(".tray li")) == 3
}

fn with_unsaved_replacement() -> BrowserTab {
  tab = open_with(changed_twice(), "/")
  tab.set_storage_full(true)
  choose_backup(tab, json.encode(Saved { register: moved_late() }))
  tab.click("Replace the register")
  tab
}

fn try_a_move(tab: BrowserTab) {
  tab.click("Ana")
  issue_a_move(tab, 5)
}

test "when the browser can't save a replacement, the page says so and keeps it for a backup" {
  tab = with_unsaved_replacement()
  try_a_move(tab)
  expect tab.has_text(css(".objection"), "wasn't issued")
  expect tab.has_text(css(".alert"), "couldn't save")
  expect tab.has_text(css(".alert"), "closed or reloaded. Download a backup first.")
  tab.click("Register")
  tab.click("Download a backup")
  expect json.decode<Saved>(tab.downloads()[0].text()).register == moved_late()

  tab.set_storage_full(false)
  try_a_move(tab)
  expect tab.count(css(".alert")) == 0
  tab.reload()
  expect rows(tab, ".ledger").size == 5
}

test "a document isn't saved over another tab's work along with an unsaved replacement" {
  tab = with_unsaved_replacement()
  tab.set_storage_full(false)
  tab.store(:unsent, "hindsight", saved_after(:document))
  try_a_move(tab)
  expect tab.has_text(css(".objection"), "wasn't issued")
  expect tab.stored(:unsent, "hindsight") == saved_after(:document)
}

test "a backup with a different document of the same number says that it would erase this one" {
  tab = open_with(moved_late(), "/")
  var other = changed_twice()
  enter(edit other, "2027-02-01", :cancel, "2027-02-10")
  choose_backup(tab, json.encode(Saved { register: other }))
  expect tab.has_text(css("dialog"), "which erases 1 document.")
}

test "a yes to erasing no documents doesn't erase one that another tab has issued since" {
  tab = open_with(changed_twice(), "/")
  choose_backup(tab, json.encode(Saved { register: changed_twice() }))
  expect tab.has_text(css("dialog"), "which erases 0 documents.")
  issue_a_move(open_tab("/policies/1001"), 4)
  tab.click("Replace the register")
  expect rows(tab, ".policies")
    == ["Ana No. 1001 2 Oak Street Oct 1, 2026 – Sep 30, 2027 In force 4 $416.89"]
  expect tab.is_visible("The register has just been changed in another tab, so it wasn't replaced.")
}

type Replacement = backup | examples | nothing
type OtherWork = document | policy | rates

fn ask_for(tab: BrowserTab, replacement: Replacement) {
  match replacement {
    :backup => choose_backup(tab, json.encode(Saved { register: changed_twice() }))
    :examples => tab.click("Reset the examples")
    :nothing => tab.click("Start empty")
  }
}

fn saved_after(work: OtherWork) -> Text {
  var register = changed_twice()
  match work {
    :document => enter(edit register, "2027-02-01", :cancel, "2027-03-01")
    :policy => _ = register.open(year_2026, dollar_a_day(), day("2027-03-01"))
    :rates => register.rates.fee = 1
  }

  json.encode(Saved { register })
}

// A tab that's frozen, or kept for the Back button, doesn't hear what the others save.
test "no way of replacing the register erases work that it didn't ask about" {
  set_time_limit(120s)
  (replacement, is_heard) = (each(Replacement.backup, :examples, :nothing), each(true, false))
  tab = open_with(changed_twice(), "/")
  for work in OtherWork.all {
    ask_for(tab, replacement)
    tab.store(:unsent, "hindsight", saved_after(work), is_heard: is_heard)
    tab.click("Replace the register")
    expect tab.stored(:unsent, "hindsight") == saved_after(work)
  }

  // It goes through once it has been asked about as it is.
  ask_for(tab, replacement)
  tab.click("Replace the register")
  expect json.decode<Saved>(tab.stored(:unsent, "hindsight") else "").register.rates.fee == 36_50
}

test "a register that the storage had no room for can itself be replaced" {
  tab = with_unsaved_replacement()
  expect tab.has_text(css(".alert"), "couldn't save")
  tab.set_storage_full(false)
  tab.click("Start empty")
  expect tab.has_text(css("dialog"), "which erases 4 documents.")
  tab.click("Replace the register")
  expect tab.count(css(".alert")) == 0
  tab.reload()
  expect tab.is_visible("There are no policies yet.")
}

test "a document that couldn't be saved isn't counted among those that a replacement erases" {
  tab = open_with(changed_twice(), "/policies/1001")
  tab.set_storage_full(true)
  issue_a_move(tab, 4)
  tab.click("Register")
  tab.set_storage_full(false)
  tab.click("Start empty")
  expect tab.has_text(css("dialog"), "which erases 3 documents.")
  tab.click("Replace the register")
  expect tab.count(css(".alert")) == 0
  tab.reload()
  expect tab.is_visible("There are no policies yet.")
}
