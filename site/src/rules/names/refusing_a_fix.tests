import json
import ../billing { reaches_of }
import ../clerk { drop, edits, enter, fix, keep, revalue_other, with_changes_in_may, withdraw }
import ../policy { Policy }
import ../rates { standard_rates }
import ../reach { Reach }
import ../samples { bike, on, year_2026 }

test "a fix is a free document, which leaves the earlier ones as they were" {
  var policy = with_changes_in_may([:revalue("Bike", 5)])
  before = copy policy
  fix(edit policy, "Bike", "BIKE")
  expect policy.documents[..2] == before.documents and edits(policy) == [:revalue("BIKE", 5)]
  expect (policy.latest().adjustment, policy.latest().premium) == (0, before.latest().premium)
  expect json.decode<Policy>(json.encode(policy)) == policy and policy.retraced().doubted == 0
}

test "a fix covers the earliest year that has the item, and all the later ones" {
  var policy = with_changes_in_may([:remove("Bike")])
  policy.renew(standard_rates, year_2026.last)
  policy.renew(standard_rates, year_2026.last + 1)
  enter(edit policy, year_2026.last + 1, :add("Tandom", bike))
  fix(edit policy, "Tandom", "Tandem")
  fix(edit policy, "Bike", "Bicycle")
  expect reaches_of(policy.documents)[5..]
    == [Reach { first: 1, last: 2 }, Reach { first: 0, last: 2 }]
}

test "a name is refused if it's as it was, or reads as that of an item on any day" {
  var policy = with_changes_in_may([:add("Road bike", bike), :remove("Road bike")])
  expect fix(edit policy, "Boat", "Yacht") fails FixObstacle.no_such_item
  expect fix(edit policy, "Bike", "Bike") fails FixObstacle.unchanged
  expect fix(edit policy, "Bike", "Cello") fails FixObstacle.taken("Cello")
  expect fix(edit policy, "Bike", "ROAD \u{a0}bi\u{200b}ke") fails FixObstacle.taken("Road bike")
  expect policy.documents.size == 3
}

test "a decision that was made before a fix is undone under the right name" {
  for answer in [drop, keep, revalue_other] {
    var policy = with_changes_in_may([:add("Tandom", bike), :revalue("Bike", 5)])
    enter(edit policy, on(3, 1), :remove("Bike"), answers: [answer])
    fix(edit policy, "Bike", "Bicycle")
    fix(edit policy, "Tandom", "Tandem")
    withdraw(edit policy, 0)
    expect edits(policy) == [:add("Tandem", bike), :revalue("Bicycle", 5)]
  }
}

test "the name of an item that could come back is kept for it, until it can't" {
  var policy = with_changes_in_may([:add("Tandem", bike)])
  enter(edit policy, on(4, 1), :cancel, answers: [drop])
  expect fix(edit policy, "Bike", "tandem") fails FixObstacle.may_come_back("Tandem")

  // This drops that cancellation, so it would take two withdrawals.
  var twice = copy policy
  enter(edit twice, on(3, 1), :cancel, answers: [drop])
  expect fix(edit twice, "Bike", "Tandem") fails FixObstacle.may_come_back("Tandem")

  // Here it's dropped in a withdrawal, so it never comes back to be withdrawn.
  var for_good = with_changes_in_may([:cancel, :reinstate])
  enter(edit for_good, on(7, 1), :add("Tandem", bike))
  enter(edit for_good, on(6, 1), :cancel, answers: [drop])
  withdraw(edit for_good, 1, answers: [drop])
  expect fix(edit for_good, "Bike", "Tandem") succeeds
}

test "a sale and a purchase that stood in for a fix can be withdrawn, and the name fixed" {
  var policy = with_changes_in_may([:remove("Bike"), :add("Bicycle", bike), :revalue("Bicycle", 5)])
  withdraw(edit policy, 1, answers: [drop])
  withdraw(edit policy, 0)
  fix(edit policy, "Bike", "Bicycle")
  expect policy.latest().history.item_names() == ["Cello", "Bicycle"]
}

test "a fix that was edited by hand doesn't account for its history" {
  var policy = with_changes_in_may([])
  fix(edit policy, "Bike", "Bicycle")
  for right in ["Tandem", "Cello"] {
    var documents = copy policy.documents
    documents[1].fix = NameFix { wrong: "Bike", right }
    expect json.decode<Policy>(json.encode(documents)).retraced().doubted == 2
  }
}
