import ./cover { Edit }
import ./replay { Decision }
import ./samples { change, city, dollar_a_day, on, year_2026 }

fn enter(edit policy: Policy, effective: Day, what: Edit, reported: Day, answers: Answers = Map()) {
  entered = change(effective, what, document: policy.documents.size + 1)
  policy.amend(Request { entered }, answers, reported)
}

// The bike is revalued in April, and the deductible goes up in May.
fn changed_twice() -> Policy {
  var policy = Policy(year_2026, dollar_a_day(), on(1, 1))
  enter(edit policy, on(4, 1), :revalue("Bike", 3825), on(4, 1))
  enter(edit policy, on(5, 1), :set_deductible(:high), on(5, 3))
  policy
}

fn adjustments(policy: Policy) -> List<Int> { policy.documents.map(it => it.adjustment) }

test "a move in March that's mentioned in June is charged for, through the later changes" {
  var policy = changed_twice()
  before = copy policy.documents
  enter(edit policy, on(3, 1), :move(city), on(6, 15))

  // The bike's new value adds 30 cents a day, and the high deductible then takes off 14.4 cents.
  // The city adds 36 cents a day in March, 48 in April and 42.24 in the 245 days after that.
  expect adjustments(policy) == [365_00, 82_50, -35_28, 11_16 + 14_40 + 103_49]
  expect policy.latest().premium == 541_27
  expect policy.documents[..3] == before
}

test "nothing is issued while a raised change is undecided" {
  var policy = changed_twice()
  expect enter(edit policy, on(3, 1), :remove("Bike"), on(6, 15)) fails Refusal.undecided
  expect policy == changed_twice()

  drop = Decision { change: policy.latest().history.changes[0], objection: :item_gone, instead: [] }

  answers: Answers = Map.of(policy.trail().present()[..1], mark => (mark.id, drop))
  enter(edit policy, on(3, 1), :remove("Bike"), on(6, 15), answers: answers)
  expect policy.latest().decisions == [drop]
}

test "a change that's senseless or outside the term is refused" {
  var policy = changed_twice()
  expect enter(edit policy, on(3, 1), :remove("Boat"), on(6, 1)) fails Refusal.senseless
  expect enter(edit policy, on(1, 1) - 1, :cancel, on(6, 1)) fails Refusal.invalid_request
  expect policy.amend(Request { withdrawn: 2 }, Map(), on(6, 1)) fails Refusal.invalid_request
  expect policy.amend(Request {}, Map(), on(6, 1)) fails Refusal.invalid_request
}

test "withdrawing a change gives back just what it cost" {
  var policy = changed_twice()
  policy.amend(Request { withdrawn: 1 }, Map(), on(6, 1))
  expect adjustments(policy) == [365_00, 82_50, -35_28, 35_28]
}

test "what was known on a day is what had been issued by then" {
  var policy = changed_twice()
  expect policy.known_on(on(1, 1) - 1) is none
  expect [on(1, 1), on(5, 2), on(5, 3)].map(day => policy.known_on(day) else 0) == [1, 2, 3]

  enter(edit policy, on(3, 1), :move(city), on(2, 1))
  expect policy.latest().issued_on == on(5, 3)
}

test "a saved policy is loaded only if its money adds up" {
  saved = json.encode(changed_twice())
  expect json.try_decode<Policy>(saved) == changed_twice()
  expect json.try_decode<Policy>(saved.replace(`"adjustment":8250`, `"adjustment":8251`)) is none
  expect json.try_decode<Policy>(saved.replace("3825", "3900")) is none
  expect json.try_decode<Policy>("[]") is none
}
