import test_tabs { css, open_tab }

with test_tabs

test "a report fills in the form, and leaves the tray once it's issued" {
  tab = open_tab("/")
  expect tab.texts(css(".tray p"))[0] == "That was 107 days ago, beneath 2 newer changes."
  tab.click("Enter Maya Okafor's change")
  expect tab.value("Took effect on") == "2026-11-14"
  expect tab.texts(css(".steps .badge")) == ["New", "Replayed", "Replayed"]
  tab.click("Issue document 4")
  tab.click("Register")
  expect tab.texts(css(".tray strong")) == ["Tomás Rivera called", "Ingrid Halvorsen called"]
}

test "the other two reports each raise a question" {
  for holder in ["Tomás Rivera", "Ingrid Halvorsen"] {
    tab = open_tab("/")
    tab.click("Enter {holder}'s change")
    expect tab.is_visible("1 later change needs a decision first.")
  }
}

test "a report waits through other changes to its policy, until it's dismissed" {
  tab = open_tab("/policies/1001/enter")
  tab.type("New address", "2 Oak Street")
  tab.click("Issue document 4")
  tab.click("Register")
  tab.click("Dismiss Maya Okafor's report")
  tab.reload()
  expect tab.count(css(".tray li")) == 2
}

test "a report leaves the tray whatever is issued from its form" {
  tab = open_tab("/")
  tab.click("Enter Maya Okafor's change")
  tab.type("What happened", "Changed name")
  tab.type("Took effect on", "2027-03-01")
  tab.type("New name", "Maya Smith")
  tab.click("Issue document 4")
  tab.click("Register")
  expect tab.texts(css(".tray strong")) == ["Tomás Rivera called", "Ingrid Halvorsen called"]
}
