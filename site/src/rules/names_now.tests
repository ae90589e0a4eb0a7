import json
import ./clerk { drop, enter, fix, with_changes_in_may, withdraw }
import ./policy { Policy }
import ./samples { bike, cello, on }
import ./warnings { Warning, warnings_for_doubted }
import ./request { Request }

// The items of June 1 in a document, with their values.
fn known(policy: Policy, number: Int) -> List<Text> {
  year = policy.year_as_known(number, 0) else panic("there's no such document")
  year.cover_on(on(6, 1)).items.map((name, item) => "{name} {item.value}")
}

test "each document's items are followed through the fixes after it, even if two swap names" {
  var policy = with_changes_in_may([])
  fix(edit policy, "Bike", "Spare")
  fix(edit policy, "Cello", "Bike")
  fix(edit policy, "Spare", "Cello")
  for number in 1..=4 { expect known(policy, number) == ["Bike 13900", "Cello 2000"] }
}

test "a new item that takes a name which was fixed is another item" {
  var policy = with_changes_in_may([])
  fix(edit policy, "Cello", "Viola")
  enter(edit policy, on(5, 1), :add("Cello", cello))
  expect known(policy, 1) == ["Viola 13900", "Bike 2000"]
  expect known(policy, 3) == ["Viola 13900", "Bike 2000", "Cello 10000"]
}

test "an item that was withdrawn stays apart from the one that has since taken its name" {
  var policy = with_changes_in_may([:add("Viola", cello)])
  withdraw(edit policy, 0)
  fix(edit policy, "Cello", "Viola")
  expect known(policy, 2) == ["Viola 13900", "Bike 2000", "Viola (another item) 10000"]
}

test "an item that makes way has one name all year, even after the other is sold" {
  var policy = with_changes_in_may([:add("Viola", cello), :remove("Cello")])
  withdraw(edit policy, 0)
  fix(edit policy, "Cello", "Viola")
  expect known(policy, 3) == ["Bike 2000", "Viola (another item) 10000"]
}

test "an item that makes way takes no other's name, and may have the longest name there is" {
  longest = "🎻".repeat(60)
  marked = "{"🎻".repeat(50)} (another item)"
  var policy = with_changes_in_may([:add(longest, cello), :add(marked, bike)])
  withdraw(edit policy, 0)
  fix(edit policy, "Cello", longest)
  expect known(policy, 3)[2..] == ["{"🎻".repeat(50)} (another item 2) 10000", "{marked} 2000"]
}

test "an item that a raised change was about is known by its right name" {
  var policy = with_changes_in_may([:revalue("Bike", 5)])
  enter(edit policy, on(3, 1), :remove("Bike"), answers: [drop])
  fix(edit policy, "Bike", "BIKE")
  expect policy.raised_item_names() == ["BIKE"]
}

test "a decision in an edited backup is still warned of after a fix, by the right name" {
  var policy = with_changes_in_may([:revalue("Bike", 5)])
  enter(edit policy, on(3, 1), :remove("Bike"), answers: [drop])
  var documents = copy policy.documents
  documents[2].decisions[0].objection = :no_effect
  var edited = json.decode<Policy>(json.encode(documents))
  fix(edit edited, "Bike", "Bicycle")
  lines = Request { withdrawn: 0 }.line_up(edited.latest().history, edited.trail())
  left = Change { effective: on(5, 1), what: :revalue("Bicycle", 5), document: 2 }
  expect warnings_for_doubted(edited.documents, edited.retraced().doubted, lines)
    == [Warning.decision_left(left, true)]
}
