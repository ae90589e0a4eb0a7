// Runs of generated changes and decisions, checked against a slow model that shares no code with
// the rules.
import random
import ./billing { Bill, all_bills, bills_for }
import ./clerk { offered, steps_for, try_to_amend }
import ./cover { Address, Edit, Item }
import ./document { Document }
import ./dropped { fitting_again }
import ./history { Change, History }
import ./memory { Memory, Question }
import ./model { Model, ModelYear, model_on, model_years }
import ./rates { Deductible, Kind, Zone }
import ./retrace { Retraced, retrace }
import ./samples { dollar_a_day, year_2026 }
import ./warnings { warnings_for }

// There are few days, items and values, so that changes often collide.
type Pick = Int where 0 <= it <= 2
type Slot = Int where 0 <= it <= 4

type Happening =
  | move(Zone)
  | add(Pick, Pick, Kind)
  | revalue(Pick, Pick)
  | remove(Pick)
  | deductible(Deductible)
  | rename(Pick)
  | rerate(Pick)
  | cancel
  | reinstate

// The questions that a visit raises get its answers in turn.
data Visit {
  day: Slot,
  year: Slot = 0,
  happening: Happening?,
  withdrawn: Size?,
  answers: [Pick; 3],
}

// This runs from March 1, 2027 through February 29, 2028.
const leap_year = Term { first: 20_878, last: 21_243 }

// These are 2027, 2028 and 2029.
const later_years = [
  Term { first: 20_819, last: 21_183 },
  Term { first: 21_184, last: 21_549 },
  Term { first: 21_550, last: 21_914 },
]

fn days_of(term: Term) -> [Day; 5] {
  [term.first, term.first + 59, term.first + 60, term.first + 200, term.last]
}

const holders: List<Text> = ["Ana", "Ana Ruiz", "ana"]
const names: List<Text> = ["Bike", "Cello", "Tandem"]
const values = [2000, 777, 2_000_000]

// No two of the second tariff's entries are the same, and the third has the extremes.
const tariffs = [
  standard_rates,
  Rates {
    fee: 1999,
    kinds: [701, 5303, 1907, 1409, 3301, 997],
    zones: [79, 103, 151, 173],
    deductibles: [121, 97, 83],
  },
  Rates {
    fee: 0,
    kinds: [20_000, 1, 0, 20_000, 0, 1],
    zones: [300, 10, 300, 10],
    deductibles: [300, 300, 10],
  },
]

fn edit_for(happening: Happening) -> Edit {
  match happening {
    :move(zone) => :move(Address { street: "1 Elm Road", zone })
    :add(name, value, kind) => :add(names[name], Item { kind, value: values[value] })
    :revalue(name, value) => :revalue(names[name], values[value])
    :remove(name) => :remove(names[name])
    :deductible(deductible) => :set_deductible(deductible)
    :rename(holder) => :rename(holders[holder])
    :rerate(tariff) => :rerate(tariffs[tariff])
    :cancel => :cancel
    :reinstate => :reinstate
  }
}

fn opening_model() -> Model { Model.of(dollar_a_day()) }

fn request_for(visit: Visit, policy: Policy) -> Request {
  count = policy.latest().history.changes.size
  effective = days_of(policy.terms().at(visit.year % policy.terms().count()))[visit.day]
  document = policy.documents.size + 1
  Request {
    entered: visit.happening.map(it => Change { effective, what: edit_for(it), document }),
    withdrawn: if visit.withdrawn is some(at) and count > 0 { Size(at % count) } else { none },
  }
}

// Answers the model's questions as an administrator might. She first gives each question on the
// screen some other answer, from the bottom up, and then goes down the list and changes her mind.
fn answer_as_the_model_does(
  policy: Policy,
  retraced: Retraced,
  request: Request,
  questions: [Question],
) -> Answers {
  var answers: Answers = Map()
  for step in steps_for(policy, retraced, request, Map()).reversed() {
    if offered(policy, retraced, step).last() is some(choice) { answers[step.id] = choice }
  }

  for question in questions {
    step = steps_for(policy, retraced, request, answers)[question.turn]
    expect is_same_set(offered(policy, retraced, step), question.choices)
    answers[step.id] = question.answer
  }

  answers
}

fn is_same_set(found: [Decision], expected: [Decision]) -> Bool {
  found.size == expected.size and expected.all(choice => found.has(choice))
}

// The first `old_visits` are made as the page's first version made them, which undid no decisions.
// The first `strict_visits` are made as they were while a cancellation raised moves and new names.
// A renewal is tried before each of the visits in `renewals`, at one of the tariffs, and
// a fix before each of those in `fixes`.
fn check_against_the_model(
  visits: [Visit],
  term: Term = year_2026,
  old_visits: Int = 0,
  strict_visits: Int = 0,
  renewals: Map<Int, Pick> = Map(),
  fixes: Map<Int, NameFix> = Map(),
) {
  var register = Register(), memory = Memory(opening_model())
  var years: List<(Term, Rates)> = [(term, standard_rates)]
  number = register.open(term, dollar_a_day(), term.first)
  for i, visit in visits {
    if renewals.get(i) is some(tariff) and years.size <= later_years.size {
      register.rates = tariffs[tariff]
      renew_as_the_model_does(edit register, edit memory, edit years)
    }

    if fixes.get(i) is some(fix) {
      fix_as_the_model_does(edit register, edit memory, years, fix)
    }

    is_old = i < old_visits
    before = copy register.policies[0]
    seen = before.documents.size
    request = request_for(visit, before)
    if not request.is_valid_for(before.latest().history) { continue }
    if i < strict_visits {
      issue_strictly(edit register.policies[0], edit memory, request, visit)
      continue
    }

    retraced = if is_old { retrace([before.latest()]) } else { before.retraced() }
    var expected = copy memory
    upshot = expected.carry_out(request, visit.answers.map(it => Int(it)), seen + 1, not is_old)
    decisions = answer_as_the_model_does(before, retraced, request, upshot.questions)
    steps = steps_for(before, retraced, request, decisions)
    expect steps.map(step => step.change) == upshot.replayed
    expect warnings_for(before, retraced, request, none) == upshot.warnings

    {
      if is_old {
        next = before.latest().next(retraced.trail, request, decisions, term.last)
        register.policies[0] = Policy.from_stand_in(
          before.documents + [Document { ..next, withdrawn_at: none }]
        ) else panic("it wasn't loaded")
      } else {
        register.amend(number, before, request, decisions, term.last)
      }
    } catch refusal {
      expect upshot.is_refused and refusal is :senseless and register.policies[0] == before
      continue
    }

    was = model_years(memory.opening, years, memory.changes())
    expect_the_same_to_fit_again(register.policies[0], expected.fitting_again(memory))
    memory = expected
    after = register.policies[0]
    latest = after.latest()
    expect not upshot.is_refused and latest.history.changes == memory.changes()
    expect after.retraced().doubted == 0
    expect latest.decisions == upshot.questions.map(question => question.answer)
    expect (latest.entered, latest.withdrawn) == (request.entered, upshot.withdrawn)
    expect (latest.brought_back, latest.taken_out) == (upshot.brought_back, upshot.taken_out)
    now = model_years(memory.opening, years, memory.changes())
    expect_the_same_years(after, now)
    expect bills_for(before.latest().history, latest.history) == model_bills(was, now)

    // The days before the earliest change that was touched keep their cover.
    listed = [latest.entered, latest.withdrawn].filter_map(it => it)
      + latest.brought_back
      + latest.taken_out
    touched = listed.map(it => it.effective).min() else panic("nothing changed")
    if touched > term.first {
      expect latest.history.cover_on(touched - 1) == before.latest().history.cover_on(touched - 1)
    }
  }

  bills = all_bills(register.policies[0])
  for year, model in model_years(memory.opening, years, memory.changes()) {
    expect bills.filter(it => it.year == year).sum(it => it.difference()) == model.costs().sum()
  }

  expect json.decode<Register>(json.encode(register)) == register
}

fn expect_the_same_to_fit_again(policy: Policy, expected: [Change]) {
  found = fitting_again(policy.documents[..policy.documents.size - 1], policy.latest())
  for change in found + expected {
    expect found.count(it => it == change) == expected.count(it => it == change)
  }

  // Each really can be entered again.
  for change in found {
    request = Request { entered: Change { ..change, document: policy.documents.size + 1 } }
    steps = steps_for(policy, retrace([policy.latest()]), request, Map())
    expect steps.any(step => request.entered == step.change and step.verdict is :fits)
  }
}

// The rules can no longer issue such a document, so it's written out from the model.
fn issue_strictly(edit policy: Policy, edit memory: Memory, request: Request, visit: Visit) {
  var next = copy memory
  picks = visit.answers.map(it => Int(it))
  upshot = next.carry_out(request, picks, policy.documents.size + 1, true, is_strict: true)
  if upshot.is_refused { return }
  memory = next

  var history = History(policy.terms(), dollar_a_day())
  for change in memory.changes() { expect history.push(change) }
  document = Document {
    issued_on: policy.latest().issued_on,
    history,
    premium: history.premium(),
    adjustment: history.premium() - policy.latest().premium,
    entered: request.entered,
    withdrawn: upshot.withdrawn,
    withdrawn_at: request.withdrawn,
    brought_back: upshot.brought_back,
    taken_out: upshot.taken_out,
    decisions: upshot.questions.map(question => question.answer),
  }

  policy = Policy.from_stand_in(policy.documents + [document]) else panic("it wasn't loaded")
}

fn renew_as_the_model_does(
  edit register: Register,
  edit memory: Memory,
  edit years: List<(Term, Rates)>,
) {
  latest = model_years(memory.opening, years, memory.changes()).last() else panic("there's no year")
  is_on = model_on(latest.term.last, latest.opening, latest.changes).is_on
  (seen, rates) = (copy register.policies[0], copy register.rates)
  register.renew(1001, seen, rates, latest.term.first) catch refusal {
    expect not is_on and refusal is :not_renewable and register.policies[0] == seen
    return
  }

  expect is_on
  term = later_years[years.size - 1]
  years.push((term, rates))
  memory.renew(term.first, rates)
  expect_the_same_to_fit_again(register.policies[0], [])
  expect_the_same_years(register.policies[0], model_years(memory.opening, years, memory.changes()))
}

fn fix_as_the_model_does(
  edit register: Register,
  edit memory: Memory,
  years: [(Term, Rates)],
  fix: NameFix,
) {
  was = model_years(memory.opening, years, memory.changes())
  earlier = copy memory
  is_allowed = memory.fix_name(fix.wrong, fix.right)
  seen = copy register.policies[0]
  register.fix_name(1001, seen, fix, years[0].0.last) catch _ {
    expect not is_allowed and register.policies[0] == seen
    return
  }

  now = model_years(memory.opening, years, memory.changes())
  expect is_allowed and now.map(it => it.costs()) == was.map(it => it.costs())
  expect_the_same_years(register.policies[0], now)
  expect_the_same_to_fit_again(register.policies[0], memory.fitting_again(earlier))

  // No timeline gains a lane, whichever document is set against the latest, unless the fix gives a
  // name back to a withdrawn item.
  given_back = if memory.has_had_item(fix.wrong) { 1 } else { 0 }
  for number in 1..=seen.documents.size {
    for year in 0..years.size {
      expect count_lanes(register.policies[0], number, year)
        <= count_lanes(seen, number, year) + given_back
    }
  }

  // Its document covers the earliest year that has the item, and all the later ones.
  bills = bills_for(seen.latest().history, register.policies[0].latest().history)
  expect bills.first()?.year == was.find_where(year => {
    year.opening.items.has(fix.wrong)
      or year.changes.any(it => it.what is :add(name, _) and name == fix.wrong)
  })

  expect bills.last()?.year == years.size - 1 and bills.all(bill => bill.difference() == 0)
}

fn count_lanes(policy: Policy, number: Int, year: Size) -> Int {
  then = policy.year_as_known(number, year)?.item_names() else []
  Set.of(then + policy.latest().history.year(year).item_names()).size
}

// There's one for the earliest year whose list of changes is altered, and for each later year.
fn model_bills(was: [ModelYear], now: [ModelYear]) -> List<Bill> {
  var bills = List<Bill>()
  for year, model in now {
    if bills.is_empty() and model.changes == was[year].changes { continue }
    bills.push(Bill { year, billed: was[year].costs().sum(), premium: model.costs().sum() })
  }

  bills
}

fn expect_the_same_years(policy: Policy, expected: [ModelYear]) {
  history = policy.latest().history
  expect history.terms.count() == expected.size
  var total = 0
  for i, model in expected {
    (year, costs) = (history.year(i), model.costs())
    expect (year.term, year.changes) == (model.term, model.changes)
    expect Model.of(year.opening()) == model.opening and year.daily_costs() == costs
    for day in days_of(model.term) {
      cover = model_on(day, model.opening, model.changes)
      expect Model.of(history.cover_on(day)) == cover and Model.of(year.cover_on(day)) == cover
    }

    total += costs.sum()
  }

  expect policy.documents.sum(it => it.adjustment) == total
}

// A long run on three days and two bicycles, so that decisions pile up on one another.
fn crowded_run(seed: u64, length: Size) -> List<Visit> {
  var rng = random.new(seed)
  List.filled_by(length, _ => {
    (item, value) = (2 * rng.below(2), rng.below(2))
    happenings: List<Happening> = [
      :add(item, value, :bicycle), :revalue(item, value), :revalue(item, value), :remove(item),
      :deductible(Deductible.all[value]), :cancel, :reinstate,
    ]

    sort = rng.below(8)
    Visit {
      day: rng.below(3),
      happening: if sort > 0 { happenings[rng.below(happenings.size)] } else { none },
      withdrawn: if sort <= 1 { Size(rng.below(1000)) } else { none },
      answers: [rng.below(3), rng.below(3), rng.below(3)],
    }
  })
}

// A run with every sort of change, in which the cover is seldom canceled.
fn varied_run(seed: u64, length: Size) -> List<Visit> {
  var rng = random.new(seed)
  crowded_run(seed, length).map(visit => {
    (first, second) = (rng.below(3), rng.below(3))
    happenings: List<Happening> = [
      :move(Zone.all[rng.below(4)]),
      :add(first, second, Kind.all[rng.below(6)]),
      :revalue(first, second),
      :deductible(Deductible.all[first]),
      :rename(first),
      :rerate(first),
    ]

    happening = if rng.below(4) > 0 {
      happenings[rng.below(happenings.size)]
    } else {
      visit.happening
    }

    Visit { ..visit, day: rng.below(5), happening }
  })
}

// A crowded run of moves and new names, among cancellations and reinstatements.
fn run_with_moves(seed: u64, length: Size) -> List<Visit> {
  crowded_run(seed, length).map(visit => {
    happening = visit.happening.map(it => match it {
      :add(_, value, _) | :revalue(_, value) => Happening.move(Zone.all[value])
      :remove(name) => Happening.rename(name)
      other => other
    })

    Visit { ..visit, happening }
  })
}

// A crowded run that begins with two pairs of changes that are alike. The bike is revalued four
// times on one day, and its sale then hands all four revaluations to the tandem.
fn run_with_twins(seed: u64, length: Size) -> List<Visit> {
  plain = Visit { day: 2, happening: none, withdrawn: none, answers: [2, 2, 2] }
  var visits: List<Visit> = [Visit { ..plain, day: 0, happening: :add(2, 0, :bicycle) }]
  for i in 1..=4 {
    visits.push(Visit { ..plain, happening: :revalue(0, i % 2) })
  }

  visits + [Visit { ..plain, day: 1, happening: :remove(0) }] + crowded_run(seed, length)
}

test "any run of changes and decisions agrees with the model" (visits: [Visit; 10]) {
  check_against_the_model(visits)
}

test "a run with every sort of change agrees with the model, in a year of either length" (
  seed: u64,
) {
  set_time_limit(120s)
  for term in [year_2026, leap_year] { check_against_the_model(varied_run(seed, 20), term: term) }
}

test "a long and crowded run agrees with the model" (seed: u64) {
  set_time_limit(120s)
  check_against_the_model(crowded_run(seed, 60))
}

test "a run with changes that are alike agrees with the model" (seed: u64) {
  set_time_limit(120s)
  check_against_the_model(run_with_twins(seed, 15))
}

test "a run that the page's first version began agrees with the model" (seed: u64) {
  set_time_limit(120s)
  check_against_the_model(crowded_run(seed, 60), old_visits: 30)
}

test "a run that began while cancellations raised moves agrees with the model" (seed: u64) {
  set_time_limit(120s)
  check_against_the_model(run_with_moves(seed, 50), strict_visits: 20)
}

test "a run that's renewed along the way agrees with the model" (seed: u64, is_crowded: Bool) {
  set_time_limit(120s)
  var rng = random.new(~seed)
  run = if is_crowded { crowded_run(seed, 30) } else { varied_run(seed, 20) }
  visits = run.map(visit => Visit { ..visit, year: rng.below(4) })
  renewals: Map<Int, Pick> = Map.of([0; 6], _ => (rng.below(visits.size), rng.below(3)))
  check_against_the_model(visits, renewals: renewals)
}

test "a run whose names are fixed along the way agrees with the model" (seed: u64) {
  set_time_limit(120s)
  var rng = random.new(~seed)
  visits = crowded_run(seed, 40).map(visit => Visit { ..visit, year: rng.below(2) })
  spellings = names + ["Bicycle"]
  fixes: Map<Int, NameFix> = Map.of([0; 30], _ => {
    (
      rng.below(visits.size),
      NameFix { wrong: spellings[rng.below(4)], right: spellings[rng.below(4)] },
    )
  })

  renewals: Map<Int, Pick> = Map.of([0; 2], _ => (rng.below(visits.size), rng.below(3)))
  check_against_the_model(visits, renewals: renewals, fixes: fixes)
}

// Returns false if the visit's change doesn't fit.
fn carry_out(edit policy: Policy, visit: Visit) -> Bool {
  request = request_for(visit, policy)
  request.is_valid_for(policy.latest().history)
    and try_to_amend(edit policy, request, visit.answers.map(it => Int(it)))
}

test "entering any changes and withdrawing them in turn leaves all as it was" (seed: u64) {
  set_time_limit(120s)
  var policy = Policy(year_2026, dollar_a_day(), year_2026.first)
  for visit in crowded_run(seed, 40) { _ = carry_out(edit policy, visit) }

  var earlier = List<(Document, Change?)>()
  for visit in crowded_run(~seed, 12) {
    before = copy policy.latest()
    if carry_out(edit policy, Visit { ..visit, withdrawn: none }) {
      earlier.push((before, policy.latest().entered))
    }
  }

  for (before, entered) in earlier.reversed() {
    withdrawn = policy.latest().history.changes.find_where(change => entered == change)
    expect policy.amend(Request { withdrawn }, Map(), year_2026.last) succeeds
    expect policy.latest().history == before.history
    expect policy.documents.sum(it => it.adjustment) == before.premium
  }
}

fn addressees(policy: Policy) -> List<(Text, Address)> {
  days_of(year_2026).map(day => {
    cover = policy.latest().history.cover_on(day)
    (Text(cover.holder), cover.address)
  })
}

test "only her own moves and new names ever alter whom a document would be sent to" (seed: u64) {
  set_time_limit(120s)
  var policy = Policy(year_2026, dollar_a_day(), year_2026.first)
  others = crowded_run(~seed, 20)
  for i, varied in varied_run(seed, 20) {
    for visit in [varied, others[i]] {
      before = addressees(policy)
      if not carry_out(edit policy, visit) { continue }
      asked = [policy.latest().entered, policy.latest().withdrawn]
      expect addressees(policy) == before
        or asked.any(it => it is some(change) and change.what is (:move(_) | :rename(_)))
    }
  }
}

test "withdrawing changes in any order leaves all as it was, or else warns or asks" (seed: u64) {
  set_time_limit(120s)
  var start = Policy(year_2026, dollar_a_day(), year_2026.first), rng = random.new(seed)
  plain = Visit { day: 3, happening: none, withdrawn: none, answers: [0, 0, 0] }
  expect carry_out(edit start, Visit { ..plain, day: 0, happening: :add(2, 0, :bicycle) })
  expect carry_out(edit start, Visit { ..plain, happening: :revalue(0, 1) })

  // Each of these can raise the revaluation, or what a decision has put in its place.
  sorts: List<Happening> = [:remove(0), :remove(2), :revalue(2, 1), :cancel, :reinstate]
  for _ in 0..10 {
    var policy = copy start, mistakes = List<Change?>()
    for _ in 0..3 {
      happening = sorts[rng.below(sorts.size)]
      visit = Visit { ..plain, day: rng.below(3), happening, answers: [rng.below(3); 3] }
      if carry_out(edit policy, visit) { mistakes.push(policy.latest().entered) }
    }

    rng.shuffle(edit mistakes)
    if withdraws_without_a_word(edit policy, mistakes) {
      expect policy.latest().history == start.latest().history
    }
  }
}

// Returns false at the first warning or question, or if a decision has taken one of them out.
fn withdraws_without_a_word(edit policy: Policy, changes: [Change?]) -> Bool {
  for change in changes {
    history = copy policy.latest().history
    position = history.changes.find_where(it => change == it) else return false
    request = Request { withdrawn: position }
    if not warnings_for(policy, policy.retraced(), request, none).is_empty() { return false }
    policy.amend(request, Map(), year_2026.last) catch refusal {
      expect refusal is :undecided
      return false
    }
  }

  true
}

test "a request is refused unless it's about the policy as it is now" {
  var register = Register()
  number = register.open(year_2026, dollar_a_day(), year_2026.first)
  opened = copy register.policies[0]
  request = Request { entered: Change { effective: year_2026.last, what: :cancel, document: 2 } }
  today = year_2026.last
  namesake = Policy(year_2026, Cover { ..dollar_a_day(), holder: "Bo" }, year_2026.first)
  expect register.amend(number, namesake, request, Map(), today) fails Refusal.out_of_date
  expect register.amend(number + 1, opened, request, Map(), today) fails Refusal.out_of_date
  expect register.amend(number, opened, request, Map(), today) succeeds
  withdrawal = Request { withdrawn: 0 }
  expect register.amend(number, opened, withdrawal, Map(), today) fails Refusal.out_of_date
}
