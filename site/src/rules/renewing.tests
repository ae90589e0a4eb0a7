import json
import ./clerk { drop, edits, enter, with_changes_in_may, withdraw }
import ./cover { Cover }
import ./document { Refusal }
import ./policy { Policy }
import ./rates { Rates, standard_rates }
import ./request { Request }
import ./samples { change, city, dollar_a_day, history_of, on, year_2026 }

// These add 10 cents and 20 cents to each day.
const dearer = Rates { ..standard_rates, fee: 73_00 }
const dearest = Rates { ..standard_rates, fee: 109_50 }

const new_year = year_2026.last + 1

fn renewed(take policy: Policy) -> Policy {
  policy.renew(dearer, on(12, 1))
  policy
}

fn premiums(policy: Policy) -> List<Int> {
  List.filled_by(policy.terms().count(), year => policy.latest().history.year(year).premium())
}

test "a policy can be renewed once its latest year has begun, unless that ends canceled" {
  history = history_of([(on(3, 1), :cancel), (on(12, 31), :reinstate)])
  expect [on(1, 1) - 1, on(1, 1), new_year + 900].map(day => obstacle_to_renewing(history, day))
    == [some(Obstacle.not_begun), none, none]
  expect obstacle_to_renewing(history.renewed(dearer), on(12, 31)) == :not_begun
  expect obstacle_to_renewing(history_of([(on(12, 31), :cancel)]), on(6, 1)) == :ends_canceled
}

test "a renewal is due from 30 days before the last day" {
  expect [on(11, 30), on(12, 1), new_year + 900].map(day => is_renewal_due(history_of([]), day))
    == [false, true, true]
}

test "a new year has the last day's cover, at the rates that it was renewed at" {
  policy = renewed(with_changes_in_may([:move(city), :rerate(dearest)]))
  year = policy.latest().history.year(1)
  expect year.opening() == Cover { ..dollar_a_day(), address: city, rates: dearer }
  expect (year.term.first, year.term.size(), policy.latest().adjustment) == (new_year, 365, 532_90)
}

test "a change is judged by its own year's rates, and follows the renewal on its first day" {
  var policy = renewed(with_changes_in_may([:rerate(dearest)]))
  expect enter(edit policy, new_year, :rerate(dearer)) fails Refusal.senseless
  enter(edit policy, new_year, :rerate(dearest))
  expect policy.latest().history.year(1).opening().rates == dearer
  expect premiums(policy) == [365_00 + 245 * 20, 438_00]

  too_late = Request { entered: change(new_year + 365, :cancel) }
  expect policy.amend(too_late, Map(), new_year) fails Refusal.invalid_request
}

test "a cancellation carries on into a later year, which keeps its rates" {
  var policy = renewed(with_changes_in_may([]))
  enter(edit policy, on(12, 31), :cancel)
  expect premiums(policy) == [364_00, 0]
  enter(edit policy, new_year + 355, :reinstate)
  expect premiums(policy) == [364_00, 11_00]
}

test "a decision from before a renewal is still undone after it" {
  var policy = with_changes_in_may([:revalue("Bike", 5)])
  enter(edit policy, on(3, 1), :remove("Bike"), answers: [drop])
  policy = renewed(policy)
  withdraw(edit policy, 0)
  expect edits(policy) == [:revalue("Bike", 5)] and policy.retraced().doubted == 0
}

test "a renewed policy is loaded only if its years follow on, and none has gone" {
  policy = renewed(with_changes_in_may([]))
  saved = json.encode(policy)
  expect json.try_decode<Policy>(saved) == policy
  expect json.try_decode<Policy>(saved.replace("7300", "7301")) is none

  late = saved.replace(`"first":20819,"last":21183`, `"first":20820,"last":21184`)
  expect late != saved and json.try_decode<Policy>(late) is none

  undoing = document.Document { ..policy.documents[0], issued_on: new_year, adjustment: -401_50 }
  expect Policy.from_stand_in(policy.documents + [undoing]) is none
}
