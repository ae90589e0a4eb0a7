// What can't be saved isn't done. These start from the examples.
import json
import test_tabs { BrowserTab, css, open_tab }
import ../saved { Saved }
import ../testing/archive { older_examples }
import ../testing/fixture { open_with_saved }
import ../testing/readings { bill, rows, stored }
import ../testing/steps { correct, issue, withdraw }

with test_tabs

const not_issued =
  "This document couldn't be saved, so it wasn't issued. The browser's storage may be full."

const rates_not_saved =
  "The rates couldn't be saved, so they're as they were. The browser's storage may be full."

const not_dismissed =
  "That couldn't be saved, so the call is still waiting. The browser's storage may be full."

fn alerts(tab: BrowserTab) -> List<Text> { tab.texts(css("[role=alert]")) }

fn backup_from(tab: BrowserTab) -> Saved {
  tab.click("Register")
  tab.click("Download a backup")
  json.decode<Saved>((tab.downloads().last() else panic("nothing was downloaded")).text())
}

fn count_documents(saved: Saved) -> List<Int> {
  saved.register.policies.map(policy => Int(policy.documents.size))
}

fn rename_tomas() {
  tab = open_tab("/policies/1002/enter")
  tab.type("What happened", "Changed name")
  tab.type("New name", "Tomás Vega")
  issue(tab)
}

test "a document that can't be saved isn't issued, and can be once there's room" {
  set_time_limit(120s)
  tab = open_tab("/")
  tab.set_storage_full(true)
  tab.click("Enter Maya Okafor's change")
  tab.click("Issue document 4")
  expect alerts(tab) == [not_issued] and tab.value("New address") == "41 Canal Street"
  expect count_documents(backup_from(tab)) == [3, 3, 4] and tab.count(css(".tray li")) == 3

  tab.set_storage_full(false)
  rename_tomas()
  expect tab.is_visible("Tomás Vega") and count_documents(backup_from(tab)) == [3, 4, 4]

  tab.click("Enter Maya Okafor's change")
  expect bill(tab) == ["$800.21", "Charge $186.86"]
  tab.click("Issue document 4")
  tab.reload()
  expect rows(tab, ".ledger").size == 4 and count_documents(backup_from(tab)) == [4, 4, 4]
}

// Every way that the page adds to the register or its calls, with the button that does it.
table Work   | button: Str                    | refusal: Str {
  call       | "Issue document 4"             | not_issued
  correction | "Issue document 4"             | not_issued
  withdrawal | "Issue document 4"             | not_issued
  renewal    | "Issue document 4"             | not_issued
  fix        | "Confirm"                      | not_issued
  policy     | "Issue the policy"             | not_issued
  rates      | "Save the rates"               | rates_not_saved
  dismissal  | "Dismiss Maya Okafor's report" | not_dismissed
}

fn prepare(tab: BrowserTab, work: Work) {
  deductible = "Deductible set to $1,000, from Jan 20, 2027"
  if work is (:correction | :withdrawal | :renewal | :fix) { tab.click("Maya Okafor") }
  match work {
    :call => {
      tab.click("Enter Tomás Rivera's change")
      tab.click("Revalue Gravel bike to $2,600 instead")
    }
    :correction => correct(tab, deductible, "Took effect on", "2027-01-02")
    :withdrawal => withdraw(tab, deductible)
    :renewal => tab.click("Renew")
    :fix => {
      tab.click("Fix the name")
      tab.type("Item's name", "Household goods")
    }
    :policy => {
      tab.click("Open a policy")
      tab.type("Policyholder", "Bo")
      tab.type("Address", "5 Quay Side")
      tab.type(css(".item-line label:first-child input"), "Sofa")
      tab.type(css(".item-line [inputmode]"), "900")
    }
    :rates => {
      tab.click("Rates")
      tab.type("Coast", "170")
    }
    :dismissal => {}
  }
}

// An earlier version saved `older_examples`, so the page can't put that back just as it is.
test "any work that can't be saved is refused, and is done just once at the next try" {
  set_time_limit(120s)
  (work, other) = (each(Work.all), open_with_saved(older_examples, "/"))
  prepare(other, work)
  other.click(work.button)
  expected = json.decode<Saved>(stored(other))
  other.close()
  expect expected != json.decode<Saved>(older_examples)

  tab = open_with_saved(older_examples, "/")
  prepare(tab, work)
  tab.set_storage_full(true)
  for _ in 0..2 { tab.click(work.button) }
  expect tab.is_visible(work.refusal) and tab.count(css(".alert, [data-kind=success]")) == 0
  expect tab.stored(:unsent, "hindsight") == older_examples

  tab.set_storage_full(false)
  tab.click(work.button)
  expect json.decode<Saved>(stored(tab)) == expected and backup_from(tab) == expected
}

test "after any work has failed to save, the tab is as it was and follows the others" {
  set_time_limit(120s)
  (work, tab) = (each(Work.all), open_with_saved(older_examples, "/"))
  prepare(tab, work)
  tab.set_storage_full(true)
  tab.click(work.button)
  if work is :fix { tab.click("Go back") }
  expect backup_from(tab) == json.decode<Saved>(older_examples)

  tab.set_storage_full(false)
  rename_tomas()
  expect tab.is_visible("Tomás Vega") and backup_from(tab) == json.decode<Saved>(stored(tab))
}
