// A restored backup can give a policy's number to another policy, even one with as many documents.
import json
import test_tabs { css, open_tab }
import ../saved { Saved }
import ../testing/fixture { changed_twice, enter, moved_late, open_with }

with test_tabs

// This has four documents, as `moved_late` does, but its first change is the bike's revaluation.
fn sold_cello() -> Text {
  var register = changed_twice()
  enter(edit register, "2027-02-01", :remove("Cello"), "2027-02-10")
  json.encode(Saved { register })
}

test "a cancellation that was begun for one customer isn't offered for another" {
  tab = open_with(changed_twice(), "/policies/1001/enter")
  tab.type("What happened", "Canceled the policy")
  other = open_tab("/")
  other.click("Reset the examples")
  other.click("Replace the register")
  expect tab.texts(css("h1")) == ["This link is out of date."]
}

test "withdrawing a move doesn't withdraw whatever now has its position" {
  tab = open_with(moved_late(), "/policies/1001/withdraw/4/0")
  tab.store(:unsent, "hindsight", sold_cello(), is_heard: false)
  tab.click("Issue document 5")
  expect tab.stored(:unsent, "hindsight") == sold_cello()
  expect tab.is_visible("The policy has just been changed in another tab. Check it again.")
}

test "no screen issues its work on a policy that has taken its own policy's place" {
  set_time_limit(120s)
  (screen, is_heard) = (each("enter", "correct/4/0", "withdraw/4/0"), each(true, false))
  tab = open_with(moved_late(), "/policies/1001/{screen}")
  if screen != "withdraw/4/0" { tab.type("New address", "2 Oak Street") }
  expect tab.is_enabled("Issue document 5")
  tab.store(:unsent, "hindsight", sold_cello(), is_heard: is_heard)
  if not is_heard { tab.click("Issue document 5") }
  expect tab.texts(css("h1")) == ["This link is out of date."]
  expect tab.stored(:unsent, "hindsight") == sold_cello()
}
