import test_tabs { css, open_tab }
import ../testing/fixture { changed_twice, open_with }

with test_tabs

test "new rates reach a policy only through a dated change" {
  tab = open_with(changed_twice(), "/policies/1001/documents/3")
  as_issued = tab.texts(css(".paper"))
  tab.click("Rates")
  tab.type("Policy fee", "73")
  tab.click("Save the rates")
  tab.visit("/policies/1001")
  expect tab.texts(css(".totals .equals dd")) == ["$416.89"]

  // The fee has gone up by 10 cents a day, and September has 30 of them.
  tab.click("Enter a change")
  tab.type("What happened", "Switched to the current rates")
  tab.type("Took effect on", "2027-09-01")
  tab.click("Issue document 4")
  expect tab.texts(css(".totals .equals dd")) == ["$419.89"]
  tab.visit("/policies/1001/documents/3")
  expect tab.texts(css(".paper")) == as_issued
}

test "each rate is saved in its own place, and a new policy is quoted by them" {
  tab = open_tab("/rates")
  tab.type("Home contents", "10.50")
  tab.type("Suburbs", "200")
  tab.type("$500", "50")
  tab.click("Save the rates")
  tab.visit("/new")
  tab.type("Policyholder", "Bo")
  tab.type("Address", "5 Quay Side")
  tab.type(css(".item-line label:first-child input"), "Sofa")
  tab.type("Value in dollars", "2000")
  expect tab.texts(css("#quote dd")) == ["$21.00 a year", "$36.50 a year", "$57.50"]
}

test "a rate that's blank or out of range is refused, and can be discarded" {
  tab = open_tab("/rates")
  tab.type("Coast", "301")
  tab.click("Save the rates")
  expect tab.is_visible("The factor for “Coast” has to be a whole percentage from 10 to 300.")
  tab.type("Art", "")
  tab.click("Save the rates")
  expect tab.is_visible("The rate for “Art” has to be from $0 to $200.")
  tab.click("Discard")
  expect tab.value("Coast") == "165" and tab.count(css(".objection")) == 0
}

test "the form follows a save in another tab" {
  (first, second) = (open_tab("/rates"), open_tab("/rates"))
  first.type("Coast", "170")
  first.click("Save the rates")
  expect second.value("Coast") == "170"
}
