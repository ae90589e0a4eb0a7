// What an administrator does on the page. Unless one says otherwise, it starts on a policy's page.
import test_tabs { BrowserTab, css, in_row }

pub const drop = "Drop this change"
pub const reinstate = "Reinstate the policy that day, and keep it"

// Fills in the start of the form. Given a policy's number, it starts from anywhere.
pub fn begin_change(
  tab: BrowserTab,
  happening: Str,
  effective: Str,
  item: Str? = none,
  policy: Int? = none,
) {
  if policy is some(number) { tab.visit("/policies/{number}") }
  tab.click("Enter a change")
  tab.type("What happened", happening)
  tab.type("Took effect on", effective)
  if item is some(name) { tab.type("Item", name) }
}

pub fn begin_adding(tab: BrowserTab, effective: Str, name: Str, kind: Str, dollars: Str) {
  begin_change(tab, "Got a new item", effective)
  tab.type("Item's name", name)
  tab.type("Kind", kind)
  tab.type("Value in dollars", dollars)
}

pub fn withdraw(tab: BrowserTab, change: Str) {
  tab.click("Alter “{change}”")
  tab.click("Withdraw…")
}

pub fn correct(tab: BrowserTab, change: Str, field: Str, value: Str) {
  tab.click("Alter “{change}”")
  tab.click("Correct…")
  tab.type(field, value)
}

// Answers the replay's question about a change.
pub fn answer(tab: BrowserTab, change: Str, choice: Str) { tab.click(in_row(change, choice)) }

// This is for changes that read the same. The replay's questions are counted from 1.
pub fn answer_question(tab: BrowserTab, number: Int, choice: Str) {
  tab.click(css(".steps li:nth-child({number} of :has(.question)) label", text: choice))
}

// Issues the change or the renewal that's on the screen.
pub fn issue(tab: BrowserTab) { tab.click(css(".bill button")) }

// The move is dated today, and is free.
pub fn issue_a_move(tab: BrowserTab, document: Int) {
  tab.click("Enter a change")
  tab.type("New address", "2 Oak Street")
  tab.click("Issue document {document}")
}

// This starts from anywhere, and returns what it charged.
pub fn issue_a_renewal(tab: BrowserTab, policy: Int) -> Text {
  tab.visit("/policies/{policy}")
  tab.click("Renew")
  charge = tab.texts(css(".total dd"))[0]
  issue(tab)
  charge
}

pub fn fix_name(tab: BrowserTab, wrong: Str, right: Str) {
  tab.type("Item", wrong)
  tab.click("Fix the name")
  tab.type("Item's name", right)
  tab.click("Confirm")
}

// This fills in one line of a new policy's form.
pub fn fill_item(tab: BrowserTab, number: Int, name: Str, kind: Str, value: Str) {
  tab.type(css("[aria-label='Item {number}'] label:first-child input"), name)
  tab.type(css("[aria-label='Item {number}'] select"), kind)
  tab.type(css("[aria-label='Item {number}'] [inputmode]"), value)
}

// These two start on the first screen.
pub fn choose_backup(tab: BrowserTab, text: Str) {
  tab.add_file("backup.json", "application/json", text.bytes)
  tab.type(css("input[type=file]"), "backup.json")
}

pub fn restore(tab: BrowserTab, backup: Str) {
  choose_backup(tab, backup)
  tab.click("Replace the register")
}
