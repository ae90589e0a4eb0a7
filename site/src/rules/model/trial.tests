// A policy and the slow model side by side. Each step does the same to both, and expects them to
// agree.
import json
import ../billing { Bill, all_bills, bills_for }
import ../clerk { offered, steps_for }
import ../dropped { fitting_again }
import ../history { Change }
import ../names/applying_a_fix { NameFix }
import ../policy { Policy }
import ../rates { Rates, standard_rates }
import ../register { Register }
import ../replay { Answers, Decision }
import ../request { Request }
import ../retrace { Retraced, retrace }
import ../samples { dollar_a_day, year_2026 }
import ../term { Day, Term }
import ../warnings { warnings_for }
import ./memory { Memory, Question, Upshot }
import ./model { Model, ModelYear, model_on, model_years }
import ./visits { Visit, days_of }

// The register has the one policy. `years` has each of its years, with the rates that it began at.
pub data Trial { register: Register, memory: Memory, years: List<(Term, Rates)> }

// A request that's ready to issue. `memory` and `upshot` are what the model made of it.
pub data Draft { request: Request, answers: Answers, memory: Memory, upshot: Upshot }

// These are 2027, 2028 and 2029.
const later_years = [
  Term { first: 20_819, last: 21_183 },
  Term { first: 21_184, last: 21_549 },
  Term { first: 21_550, last: 21_914 },
]

pub fn Trial.new(term: Term = year_2026) -> Trial {
  var register = Register()
  _ = register.open(term, dollar_a_day(), term.first)
  Trial { register, memory: Memory(Model.of(dollar_a_day())), years: [(term, standard_rates)] }
}

pub fn Trial.policy(self) -> read Policy { @register.policies[0] }

pub fn Trial.today(self) -> Day { @years[0].0.last }

fn Trial.modeled(self) -> List<ModelYear> {
  model_years(@memory.opening, @years, @memory.changes())
}

pub fn Trial.visit(edit self, visit: Visit) {
  before = copy @policy()
  draft = @draft(visit, before.retraced()) else return
  @register.amend(1001, before, draft.request, draft.answers, @today()) catch refusal {
    expect draft.upshot.is_refused and refusal is :senseless and @policy() == before
    return
  }

  @expect_issued(draft)
}

// Expects the model's questions, replay and warnings. It's none if the visit asks for nothing.
pub fn Trial.draft(self, visit: Visit, retraced: Retraced, undoes: Bool = true) -> Draft? {
  policy = @policy()
  request = try visit.request_for(policy)
  var memory = copy @memory
  upshot = memory.carry_out(request, visit.picks(), policy.documents.size + 1, undoes)
  answers = answer_as_the_model_does(policy, retraced, request, upshot.questions)
  expect steps_for(policy, retraced, request, answers).map(step => step.change) == upshot.replayed
  expect warnings_for(policy, retraced, request, none) == upshot.warnings
  Draft { request, answers, memory, upshot }
}

// Answers the model's questions as an administrator might. She first gives each question on the
// screen some other answer, from the bottom up, and then goes down the list and changes her mind.
fn answer_as_the_model_does(
  policy: Policy,
  retraced: Retraced,
  request: Request,
  questions: [Question],
) -> Answers {
  var answers: Answers = Map()
  for step in steps_for(policy, retraced, request, Map()).reversed() {
    if offered(policy, retraced, step).last() is some(choice) { answers[step.id] = choice }
  }

  for question in questions {
    step = steps_for(policy, retraced, request, answers)[question.turn]
    expect is_same_set(offered(policy, retraced, step), question.choices)
    answers[step.id] = question.answer
  }

  answers
}

fn is_same_set(found: [Decision], expected: [Decision]) -> Bool {
  found.size == expected.size and expected.all(choice => found.has(choice))
}

// Expects the policy's latest document to be the draft's, and brings the model up to date.
pub fn Trial.expect_issued(edit self, draft: Draft) {
  was = @modeled()
  expect_the_same_to_fit_again(@policy(), draft.memory.fitting_again(@memory))
  @memory = draft.memory

  (policy, upshot, now) = (@policy(), draft.upshot, @modeled())
  (before, latest) = (policy.documents[policy.documents.size - 2].history, policy.latest())
  expect not upshot.is_refused and latest.history.changes == @memory.changes()
  expect policy.retraced().doubted == 0
  expect latest.decisions == upshot.questions.map(question => question.answer)
  expect (latest.entered, latest.withdrawn) == (draft.request.entered, upshot.withdrawn)
  expect (latest.brought_back, latest.taken_out) == (upshot.brought_back, upshot.taken_out)
  expect_the_same_years(policy, now)
  expect bills_for(before, latest.history) == model_bills(was, now)

  // The days before the earliest change that was touched keep their cover.
  listed =
    [latest.entered, latest.withdrawn].filter_map(it => it) + latest.brought_back + latest.taken_out
  touched = listed.map(it => it.effective).min() else panic("nothing changed")
  if touched > before.terms.opening.first {
    expect latest.history.cover_on(touched - 1) == before.cover_on(touched - 1)
  }
}

// It does nothing once the policy has all the later years.
pub fn Trial.renew(edit self, rates: Rates) {
  term = later_years.get(@years.size - 1) else return
  latest = @modeled().last() else panic("there's no year")
  is_on = model_on(latest.term.last, latest.opening, latest.changes).is_on
  seen = copy @policy()
  @register.rates = rates
  @register.renew(1001, seen, rates, latest.term.first) catch refusal {
    expect not is_on and refusal is :not_renewable and @policy() == seen
    return
  }

  expect is_on
  @years.push((term, rates))
  @memory.renew(term.first, rates)
  expect_the_same_to_fit_again(@policy(), [])
  expect_the_same_years(@policy(), @modeled())
}

pub fn Trial.fix_name(edit self, fix: NameFix) {
  (was, earlier, seen) = (@modeled(), copy @memory, copy @policy())
  is_allowed = @memory.fix_name(fix.wrong, fix.right)
  @register.fix_name(1001, seen, fix, @today()) catch _ {
    expect not is_allowed and @policy() == seen
    return
  }

  now = @modeled()
  expect is_allowed and now.map(it => it.costs()) == was.map(it => it.costs())
  expect_the_same_years(@policy(), now)
  expect_the_same_to_fit_again(@policy(), @memory.fitting_again(earlier))

  // No timeline gains a lane, whichever document is set against the latest, unless the fix gives a
  // name back to a withdrawn item.
  given_back = if @memory.has_had_item(fix.wrong) { 1 } else { 0 }
  for number in 1..=seen.documents.size {
    for year in 0..@years.size {
      expect count_lanes(@policy(), number, year) <= count_lanes(seen, number, year) + given_back
    }
  }

  // Its document covers the earliest year that has the item, and all the later ones.
  bills = bills_for(seen.latest().history, @policy().latest().history)
  expect bills.first()?.year == was.find_where(year => {
    year.opening.items.has(fix.wrong)
      or year.changes.any(it => it.what is :add(name, _) and name == fix.wrong)
  })

  expect bills.last()?.year == @years.size - 1 and bills.all(bill => bill.difference() == 0)
}

// Expects each year's bills to total its premium, and the register to be loaded as it's saved.
pub fn Trial.finish(self) {
  bills = all_bills(@policy())
  for year, model in @modeled() {
    expect bills.filter(it => it.year == year).sum(it => it.difference()) == model.costs().sum()
  }

  expect json.decode<Register>(json.encode(@register)) == @register
}

fn expect_the_same_to_fit_again(policy: Policy, expected: [Change]) {
  found = fitting_again(policy.documents[..policy.documents.size - 1], policy.latest())
  for change in found + expected {
    expect found.count(it => it == change) == expected.count(it => it == change)
  }

  // Each really can be entered again.
  for change in found {
    request = Request { entered: Change { ..change, document: policy.documents.size + 1 } }
    steps = steps_for(policy, retrace([policy.latest()]), request, Map())
    expect steps.any(step => request.entered == step.change and step.verdict is :fits)
  }
}

fn count_lanes(policy: Policy, number: Int, year: Size) -> Int {
  then = policy.year_as_known(number, year)?.item_names() else []
  Set.of(then + policy.latest().history.year(year).item_names()).size
}

// There's one for the earliest year whose list of changes is altered, and for each later year.
fn model_bills(was: [ModelYear], now: [ModelYear]) -> List<Bill> {
  var bills = List<Bill>()
  for year, model in now {
    if bills.is_empty() and model.changes == was[year].changes { continue }
    bills.push(Bill { year, billed: was[year].costs().sum(), premium: model.costs().sum() })
  }

  bills
}

fn expect_the_same_years(policy: Policy, expected: [ModelYear]) {
  history = policy.latest().history
  expect history.terms.count() == expected.size
  var total = 0
  for i, model in expected {
    (year, costs) = (history.year(i), model.costs())
    expect (year.term, year.changes) == (model.term, model.changes)
    expect Model.of(year.opening()) == model.opening and year.daily_costs() == costs
    for day in days_of(model.term) {
      cover = model_on(day, model.opening, model.changes)
      expect Model.of(history.cover_on(day)) == cover and Model.of(year.cover_on(day)) == cover
    }

    total += costs.sum()
  }

  expect policy.documents.sum(it => it.adjustment) == total
}
