import json
import ./clerk { drop, edits, enter, keep, revalue_other, with_changes_in_may, withdraw }
import ./cover { Item }
import ./model/visits { Visit, carry_out, crowded_run }
import ./policy { Policy }
import ./request { Request }
import ./samples { bike, change, city, dollar_a_day, on, year_2026 }

test "a change comes back to its old place, though the rest of its day has altered" {
  var policy = with_changes_in_may([:set_deductible(:low), :revalue("Bike", 5), :rename("Anna")])
  enter(edit policy, on(3, 1), :remove("Bike"), answers: [drop])
  enter(edit policy, on(5, 1), :set_deductible(:high), in_place_of: 1)
  withdraw(edit policy, 2)
  enter(edit policy, on(5, 1), :move(city))
  withdraw(edit policy, 0)
  expect edits(policy) == [:set_deductible(:high), :revalue("Bike", 5), :move(city)]
}

test "changes that were displaced separately come back in their old order" {
  var policy = with_changes_in_may([:revalue("Bike", 5), :revalue("Cello", 5)])
  enter(edit policy, on(2, 1), :remove("Bike"), answers: [drop])
  enter(edit policy, on(3, 1), :remove("Cello"), answers: [drop])
  withdraw(edit policy, 1)
  withdraw(edit policy, 0)
  expect edits(policy) == [:revalue("Bike", 5), :revalue("Cello", 5)]
}

test "a decision is left alone while what it put in is away, but not once that's back" {
  var policy = with_changes_in_may([:remove("Bike")])
  enter(edit policy, on(3, 1), :cancel, answers: [keep])
  enter(edit policy, on(4, 1), :reinstate, answers: [drop])

  var away = copy policy
  withdraw(edit away, 0, answers: [drop])
  expect edits(away) == [:remove("Bike")] and away.latest().taken_out.is_empty()

  withdraw(edit policy, 1)
  withdraw(edit policy, 0)
  expect edits(policy) == [:remove("Bike")]
  expect policy.latest().taken_out == [change(on(5, 1), :reinstate, document: 3)]
}

test "a change that was kept and then withdrawn doesn't come back" {
  var policy = with_changes_in_may([:remove("Bike")])
  enter(edit policy, on(3, 1), :cancel, answers: [keep])
  withdraw(edit policy, 2)
  withdraw(edit policy, 0, answers: [drop])
  expect edits(policy).is_empty()
}

test "withdrawing what a decision put in brings nothing back" {
  var policy = with_changes_in_may([:add("Tandem", bike), :revalue("Bike", 5)])
  enter(edit policy, on(3, 1), :remove("Bike"), answers: [revalue_other])
  withdraw(edit policy, 2)
  withdraw(edit policy, 0)
  expect edits(policy) == [:add("Tandem", bike)]
}

test "dropping a change doesn't undo the decisions that it called for" {
  var policy = with_changes_in_may([:revalue("Bike", 5)])
  enter(edit policy, on(3, 1), :remove("Bike"), answers: [drop])
  enter(edit policy, on(2, 1), :remove("Bike"), answers: [drop])
  expect policy.latest().history.changes == [change(on(2, 1), :remove("Bike"), document: 4)]
}

// The two decisions about $5 each put in "Tandem revalued to $5", on one day and in one document.
fn with_twins() -> Policy {
  var policy = with_changes_in_may([
    :add("Tandem", bike),
    :revalue("Bike", 5),
    :revalue("Bike", 6),
    :revalue("Bike", 5),
  ])

  enter(edit policy, on(3, 1), :remove("Bike"), answers: [revalue_other; 3])
  policy
}

test "of two changes that are alike, only the one that's still there has its decision undone" {
  for (twin, documents) in [(2, [2, 4, 5]), (4, [2, 3, 4])] {
    var policy = with_twins()
    withdraw(edit policy, twin)
    withdraw(edit policy, 0)
    expect policy.latest().history.changes.map(it => it.document) == documents
  }
}

test "of two changes that are alike, the one that was dropped comes back to its own place" {
  var policy = with_twins()
  enter(
    edit policy,
    on(5, 1),
    :add("Tandem", Item { ..bike, value: 5 }),
    answers: [drop],
    in_place_of: 1,
  )
  expect edits(policy)[2..] == [:revalue("Tandem", 6), :revalue("Tandem", 5)]

  enter(edit policy, on(5, 1), :add("Tandem", bike), in_place_of: 1)
  expect edits(policy) == edits(with_twins())
}

// Withdrawing either of the two revaluations to $5 drops one to $2,000, and leaves the same
// history.
test "of two changes that are alike, the trail follows the one that was really withdrawn" {
  for (twin, documents) in [(2, [2, 5, 6]), (4, [2, 3, 4])] {
    var policy = with_changes_in_may([:add("Tandem", bike)])
    for value in [5, 2000, 5, 2000] { enter(edit policy, on(5, 1), :revalue("Bike", value)) }
    enter(edit policy, on(3, 1), :remove("Bike"), answers: [revalue_other; 4])
    withdraw(edit policy, twin, answers: [drop])
    withdraw(edit policy, 0)
    expect policy.latest().history.changes.map(it => it.document) == documents
  }
}

// "Gift" is a bicycle and then a jewel on one day, and decisions revalue both to $5.
test "of two changes that are alike, each has its own item put back" {
  jewel = Item { kind: :jewelry, value: 900 }
  var policy = with_changes_in_may([
    :add("Gift", bike),
    :revalue("Bike", 5),
    :remove("Gift"),
    :add("Gift", jewel),
  ])
  enter(edit policy, on(2, 1), :add("Ring", jewel))
  enter(edit policy, on(5, 1), :revalue("Ring", 5))
  enter(edit policy, on(2, 1), :remove("Bike"), answers: [revalue_other; 2], in_place_of: 0)
  withdraw(edit policy, 4, answers: [keep])
  expect edits(policy).last() == :add("Gift", Item { ..jewel, value: 5 })
}

test "an older document, which doesn't say where a withdrawn change stood, is read by its history" {
  for twin in [2, 4] {
    var policy = with_twins()
    withdraw(edit policy, twin)
    documents = policy.documents.map(it => Document { ..it, withdrawn_at: none })
    expect json.decode<Policy>(json.encode(documents)).trail() == policy.trail()
  }
}

test "a backup whose reasons were edited by hand still opens, and undoes nothing" {
  var policy = with_changes_in_may([:revalue("Bike", 5)])
  enter(edit policy, on(3, 1), :remove("Bike"), answers: [drop])
  var documents = copy policy.documents
  documents[2].decisions = []
  var edited = json.decode<Policy>(json.encode(documents))
  withdraw(edit edited, 0)
  expect edits(edited).is_empty() and edited.retraced().doubted == 3
}

test "a decision that's made after an edited document can still be undone" {
  var documents = with_changes_in_may([:revalue("Bike", 5)]).documents
  documents[1].entered = none
  var edited = json.decode<Policy>(json.encode(documents))
  enter(edit edited, on(3, 1), :remove("Bike"), answers: [drop])
  withdraw(edit edited, 0)
  expect edits(edited) == [:revalue("Bike", 5)] and edited.retraced().doubted == 2
}

test "entering any changes and withdrawing them in turn leaves all as it was" (seed: u64) {
  set_time_limit(120s)
  var policy = Policy(year_2026, dollar_a_day(), year_2026.first)
  for visit in crowded_run(seed, 40) { _ = carry_out(edit policy, visit) }

  var earlier = List<(Document, Change?)>()
  for visit in crowded_run(~seed, 12) {
    before = copy policy.latest()
    if carry_out(edit policy, Visit { ..visit, withdrawn: none }) {
      earlier.push((before, policy.latest().entered))
    }
  }

  for (before, entered) in earlier.reversed() {
    withdrawn = policy.latest().history.changes.find_where(change => entered == change)
    expect policy.amend(Request { withdrawn }, Map(), year_2026.last) succeeds
    expect policy.latest().history == before.history
    expect policy.documents.sum(it => it.adjustment) == before.premium
  }
}
