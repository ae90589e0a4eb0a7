import test_tabs { css }
import ../rules/rates { Rates }
import ../rules/register { Register }
import ../rules/samples { bike }
import ../testing/fixture { changed_twice, enter, moved_late, open_with }
import ../testing/readings { rows }

with test_tabs

fn with_tandem() -> Register {
  var register = changed_twice()
  enter(edit register, "2027-01-10", :add("Tandm", bike), "2027-01-10")
  enter(edit register, "2027-02-01", :revalue("Tandm", 1500), "2027-02-01")
  register
}

test "withdrawing a change refunds what it cost, and only once" {
  tab = open_with(moved_late(), "/policies/1001")
  tab.click("Alter “Moved to 9 Market Street, City center, from Nov 1, 2026”")
  tab.click("Withdraw…")
  expect tab.texts(css(".steps .badge")) == ["Withdrawn", "Replayed", "Replayed"]
  tab.click("Issue document 5")
  expect rows(tab, ".ledger")[4].ends_with("Current −$140.99 $416.89")

  tab.visit("/policies/1001/withdraw/4/0")
  expect tab.is_visible("This link is out of date.")
}

test "correcting a date charges for the days between" {
  tab = open_with(moved_late(), "/policies/1001")
  tab.click("Alter “Moved to 9 Market Street, City center, from Nov 1, 2026”")
  tab.click("Correct…")
  expect tab.value("New address") == "9 Market Street" and tab.is_disabled("Issue document 5")
  tab.type("Took effect on", "2026-10-22")
  expect tab.texts(css(".settlement .total")) == ["Charge $3.60"]
  tab.click("Issue document 5")
  expect tab.texts(css(".changes .link")) == ["Oct 22, 2026", "Dec 1, 2026", "Jan 1, 2027"]
  expect rows(tab, ".ledger")[4].starts_with("5. Corrected: Moved to 9 Market Street")
}

test "correcting an item's name raises the changes that used the old one" {
  tab = open_with(with_tandem(), "/policies/1001/correct/5/2")
  tab.type("Item's name", "Tandem")
  tab.click("Revalue Tandem to $1,500 instead")
  expect tab.texts(css(".settlement .total")) == ["Nothing to pay $0.00"]

  // It's no longer offered for an item of another kind, but it still stands, so it's still shown.
  tab.type("Kind", "Art")
  expect tab.is_checked("Revalue Tandem to $1,500 instead")
}

test "withdrawing an item raises the later changes to it" {
  tab = open_with(with_tandem(), "/policies/1001/withdraw/5/2")
  expect tab.texts(css(".steps .badge")) == ["Withdrawn", "Raised"]
  expect tab.is_disabled("Issue document 6")
}

test "correcting the date of a switch of rates keeps the rates that it had" {
  var register = changed_twice()
  enter(edit register, "2027-09-01", :rerate(Rates { ..register.rates, fee: 73_00 }), "2027-03-01")
  tab = open_with(register, "/policies/1001/correct/4/2")
  expect tab.has_text(css("form"), "It keeps the earlier ones.")
  tab.type("Took effect on", "2027-09-11")
  expect tab.texts(css(".settlement .total")) == ["Refund $1.00"]
}
