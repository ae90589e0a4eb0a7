import ./clerk { drop, enter, keep, with_changes_in_may, withdraw }
import ./cover { Edit }
import ./rates { Rates, standard_rates }
import ./samples { bike, city, on, year_2026 }

const new_year = year_2026.last + 1

// Its years are 2026, 2027 and 2028, which has 366 days.
fn renewed_twice(whats: [Edit]) -> Policy {
  var policy = with_changes_in_may(whats)
  for _ in 0..2 { policy.renew(standard_rates, new_year) }

  policy
}

fn last_bills(policy: Policy) -> List<(Int, Int)> {
  before = policy.documents[policy.documents.size - 2].history
  bills_for(before, policy.latest().history).map(bill => (Int(bill.year), bill.difference()))
}

test "a renewal bills only its new year, and a change bills its own and all the later ones" {
  var policy = renewed_twice([])
  expect last_bills(policy) == [(2, 365_00)]

  // The city costs 36 cents more a day, or $131.40 a year.
  enter(edit policy, new_year + 355, :move(city))
  expect last_bills(policy) == [(1, 3_60), (2, 131_40)]
  enter(edit policy, on(12, 31), :move(city), in_place_of: 0)
  expect last_bills(policy) == [(0, 36), (1, 127_80), (2, 0)]
}

test "the bills of a policy's only year are those that pricing its documents would give" {
  policy = with_changes_in_may([:move(city), :remove("Bike"), :rename("Anna")])
  priced = List.filled_by(policy.documents.size, i => {
    bills_for(policy.document(i)?.history, policy.documents[i].history)
  })

  expect all_bills(policy) == priced.flat_map(bills => bills)
}

test "a later year is covered even if nothing in it has altered" {
  var policy = renewed_twice([])
  enter(edit policy, on(12, 22), :rerate(Rates { ..standard_rates, fee: 73_00 }))
  expect last_bills(policy) == [(0, 1_00), (1, 0), (2, 0)]
}

test "a change that comes back takes the document back to its year, unless it's dropped again" {
  var policy = renewed_twice([:add("Tandem", bike), :revalue("Tandem", 5)])
  enter(edit policy, new_year, :add("Tandem", bike), answers: [drop], in_place_of: 0)

  var dropped = copy policy
  withdraw(edit dropped, 0, answers: [drop])
  expect last_bills(dropped).map(it => it.0) == [1, 2]

  withdraw(edit policy, 0, answers: [keep])
  expect last_bills(policy).map(it => it.0) == [0, 1, 2]
}
