// Runs of generated changes and decisions, checked against a slow model that shares no code with
// the rules.
import random
import ./cover { Address, Edit, Item }
import ./document { Document }
import ./history { Change }
import ./model { Model, model_costs, model_on }
import ./rates { Deductible, Kind, Zone }
import ./replay { Step, replay }
import ./samples { dollar_a_day, year_2026 }
import ./trail { Trail, to_replay }

// There are few days, items and values, so that changes often collide.
type Pick = Int where 0 <= it <= 2
type Slot = Int where 0 <= it <= 4

type Happening =
  | move(Zone)
  | add(Pick, Pick, Kind)
  | revalue(Pick, Pick)
  | remove(Pick)
  | deductible(Deductible)
  | rename(Pick)
  | rerate(Pick)
  | cancel
  | reinstate

// The questions that a visit raises get its answers in turn.
data Visit { day: Slot, happening: Happening?, withdrawn: Size?, answers: [Pick; 3] }

// This runs from March 1, 2027 through February 29, 2028.
const leap_year = Term { first: 20_878, last: 21_243 }

fn days_of(term: Term) -> [Day; 5] {
  [term.first, term.first + 59, term.first + 60, term.first + 200, term.last]
}

const holders: List<Text> = ["Ana", "Ana Ruiz", "ana"]
const names: List<Text> = ["Bike", "Cello", "Tandem"]
const values = [2000, 777, 2_000_000]

// No two of the second tariff's entries are the same, and the third has the extremes.
const tariffs = [
  standard_rates,
  Rates {
    fee: 1999,
    kinds: [701, 5303, 1907, 1409, 3301, 997],
    zones: [79, 103, 151, 173],
    deductibles: [121, 97, 83],
  },
  Rates {
    fee: 0,
    kinds: [20_000, 1, 0, 20_000, 0, 1],
    zones: [300, 10, 300, 10],
    deductibles: [300, 300, 10],
  },
]

fn edit_for(happening: Happening) -> Edit {
  match happening {
    :move(zone) => :move(Address { street: "1 Elm Road", zone })
    :add(name, value, kind) => :add(names[name], Item { kind, value: values[value] })
    :revalue(name, value) => :revalue(names[name], values[value])
    :remove(name) => :remove(names[name])
    :deductible(deductible) => :set_deductible(deductible)
    :rename(holder) => :rename(holders[holder])
    :rerate(tariff) => :rerate(tariffs[tariff])
    :cancel => :cancel
    :reinstate => :reinstate
  }
}

fn opening_model() -> Model { Model.of(dollar_a_day()) }

// The model's memory: every change there has ever been, and every decision. A day's changes are in
// the order of their places, and `entered_in` is none for a change that a decision put in.
data Record { change: Change, place: List<Int>, entered_in: Int? = none, is_in: Bool = true }
data Ruling { document: Int, about: Size, instead: List<Size> }
data Memory { records: List<Record> = [], rulings: List<Ruling> = [] }

// The records that are in the history, in its order.
fn Memory.order(self) -> List<Size> {
  List
    .filled_by(@records.size, i => Size(i))
    .filter(i => @records[i].is_in)
    .sorted_by(i => (@records[i].change.effective, @records[i].place + [Int.max_value()]))
}

fn Memory.changes(self) -> List<Change> { @order().map(i => @records[i].change) }

fn Memory.carry_out(edit self, request: Request, document: Int, undoes: Bool) {
  var place: List<Int> = [document]
  if request.withdrawn is some(position) {
    index = @order()[position]
    withdrawn = copy @records[index]
    @records[index].is_in = false
    if request.entered?.effective == withdrawn.change.effective { place = withdrawn.place }
    for ruling in @rulings {
      if not undoes or withdrawn.entered_in != ruling.document { continue }
      if ruling.instead.any(i => not @records[i].is_in) { continue }
      for i in ruling.instead { @records[i].is_in = false }
      @records[ruling.about].is_in = true
    }
  }

  if request.entered is some(change) {
    @records.push(Record { change, place, entered_in: document })
  }
}

// A replacement takes the place of the raised change, and a reinstatement goes just before it.
fn Memory.note_decisions(edit self, steps: [Step], document: Int) {
  order = @order()
  for turn, about in order {
    decision = steps[turn].decision() else continue
    is_kept = decision.objection is :policy_canceled and not decision.instead.is_empty()
    @records[about].is_in = is_kept
    var instead: List<Size> = if is_kept { [about] } else { [] }
    if decision.instead.first() is some(change) {
      var place = copy @records[about].place
      if is_kept { place.push(document) }
      instead.push(@records.size)
      @records.push(Record { change, place })
    }

    @rulings.push(Ruling { document, about, instead })
  }
}

fn request_for(visit: Visit, policy: Policy) -> Request {
  count = policy.latest().history.changes.size
  effective = days_of(policy.term())[visit.day]
  document = policy.documents.size + 1
  Request {
    entered: visit.happening.map(it => Change { effective, what: edit_for(it), document }),
    withdrawn: if visit.withdrawn is some(at) and count > 0 { Size(at % count) } else { none },
  }
}

fn steps_for(policy: Policy, trail: Trail, request: Request, decisions: Answers) -> List<Step> {
  history = policy.latest().history
  replay(history, request.line_up(history, trail), decisions).steps
}

// Settles the raised changes in order, each by one of the choices that the page would offer.
fn decide_all(policy: Policy, trail: Trail, request: Request, answers: [Pick]) -> Answers {
  var decisions: Answers = Map()
  for question in 0..=steps_for(policy, trail, request, Map()).size {
    steps = steps_for(policy, trail, request, decisions)
    step = steps.first_where(it => it.verdict is :raised(_)) else return decisions
    choices = policy.choices_for(step)
    decisions[step.id] = choices[answers[question % answers.size] % choices.size]
  }

  panic("a choice that was offered didn't settle its change")
}

// Whether the replay raised just what the model finds senseless.
fn raises_as_the_model_does(steps: [Step]) -> Bool {
  var model = opening_model()
  for step in steps {
    if model.make(step.change.what) != (step.verdict is :fits) { return false }
    if step.verdict is not :decided(decision) { continue }
    for change in decision.instead { _ = model.make(change.what) }
  }

  true
}

// The first `old_visits` are made as the page's first version made them, which undid no decisions.
fn check_against_the_model(visits: [Visit], term: Term = year_2026, old_visits: Int = 0) {
  var register = Register(), memory = Memory {}
  number = register.open(term, dollar_a_day(), term.first)
  for i, visit in visits {
    is_old = i < old_visits
    before = copy register.policies[0]
    seen = before.documents.size
    request = request_for(visit, before)
    if not request.is_valid_for(before.latest().history) { continue }
    trail = if is_old { Trail(before.latest().history) } else { before.trail() }
    decisions = decide_all(before, trail, request, visit.answers)
    steps = steps_for(before, trail, request, decisions)
    expect raises_as_the_model_does(steps)

    var expected = copy memory
    expected.carry_out(request, seen + 1, not is_old)
    expect steps.map(step => step.change) == expected.changes()
    expected.note_decisions(steps, seen + 1)

    {
      if is_old {
        next = before.latest().next(trail, request, decisions, term.last)
        register.policies[0] =
          Policy.from_stand_in(before.documents + [next]) else panic("it wasn't loaded")
      } else {
        register.amend(number, seen, request, decisions, term.last)
      }
    } catch refusal {
      expect refusal is :senseless and register.policies[0] == before
      continue
    }

    memory = expected
    after = register.policies[0]
    latest = after.latest()
    expect latest.history.changes == memory.changes()
    costs = model_costs(opening_model(), term, latest.history.changes)
    expect latest.history.daily_costs() == costs
    expect after.documents.sum(it => it.adjustment) == costs.sum()
    for day in days_of(term) {
      expect Model.of(latest.history.cover_on(day))
        == model_on(day, opening_model(), latest.history.changes)
    }

    // The days before the earliest change that was touched keep their cover.
    listed = [latest.entered, latest.withdrawn].filter_map(it => it)
      + latest.brought_back
      + latest.taken_out
    touched = listed.map(it => it.effective).min() else panic("nothing changed")
    if touched > term.first {
      expect latest.history.cover_on(touched - 1) == before.latest().history.cover_on(touched - 1)
    }
  }

  expect json.decode<Register>(json.encode(register)) == register
}

// A long run on three days and two bicycles, so that decisions pile up on one another.
fn crowded_run(seed: u64, length: Size) -> List<Visit> {
  var rng = random.new(seed)
  List.filled_by(length, _ => {
    (item, value) = (2 * rng.below(2), rng.below(2))
    happenings: List<Happening> = [
      :add(item, value, :bicycle), :revalue(item, value), :revalue(item, value), :remove(item),
      :deductible(Deductible.all[value]), :cancel, :reinstate,
    ]

    sort = rng.below(8)
    Visit {
      day: rng.below(3),
      happening: if sort > 0 { happenings[rng.below(happenings.size)] } else { none },
      withdrawn: if sort <= 1 { Size(rng.below(1000)) } else { none },
      answers: [rng.below(3), rng.below(3), rng.below(3)],
    }
  })
}

// A run with every sort of change, in which the cover is seldom canceled.
fn varied_run(seed: u64, length: Size) -> List<Visit> {
  var rng = random.new(seed)
  crowded_run(seed, length).map(visit => {
    (first, second) = (rng.below(3), rng.below(3))
    happenings: List<Happening> = [
      :move(Zone.all[rng.below(4)]),
      :add(first, second, Kind.all[rng.below(6)]),
      :revalue(first, second),
      :deductible(Deductible.all[first]),
      :rename(first),
      :rerate(first),
    ]

    happening = if rng.below(4) > 0 {
      happenings[rng.below(happenings.size)]
    } else {
      visit.happening
    }

    Visit { ..visit, day: rng.below(5), happening }
  })
}

test "any run of changes and decisions agrees with the model" (visits: [Visit; 10]) {
  check_against_the_model(visits)
}

test "a run with every sort of change agrees with the model, in a year of either length" (
  seed: u64,
) {
  set_time_limit(120s)
  for term in [year_2026, leap_year] { check_against_the_model(varied_run(seed, 20), term: term) }
}

test "a long and crowded run agrees with the model" (seed: u64) {
  set_time_limit(120s)
  check_against_the_model(crowded_run(seed, 60))
}

test "a run that the page's first version began agrees with the model" (seed: u64) {
  set_time_limit(120s)
  check_against_the_model(crowded_run(seed, 60), old_visits: 30)
}

// Returns false if the visit's change doesn't fit.
fn carry_out(edit policy: Policy, visit: Visit) -> Bool {
  request = request_for(visit, policy)
  if not request.is_valid_for(policy.latest().history) { return false }
  decisions = decide_all(policy, policy.trail(), request, visit.answers)
  policy.amend(policy.documents.size, request, decisions, year_2026.last) catch refusal {
    expect refusal is :senseless
    return false
  }

  true
}

test "entering any changes and withdrawing them in turn leaves all as it was" (seed: u64) {
  set_time_limit(120s)
  var policy = Policy(year_2026, dollar_a_day(), year_2026.first)
  for visit in crowded_run(seed, 40) { _ = carry_out(edit policy, visit) }

  var earlier = List<(Document, Change?)>()
  for visit in crowded_run(~seed, 12) {
    before = copy policy.latest()
    if carry_out(edit policy, Visit { ..visit, withdrawn: none }) {
      earlier.push((before, policy.latest().entered))
    }
  }

  for (before, entered) in earlier.reversed() {
    withdrawn = policy.latest().history.changes.find_where(change => entered == change)
    expect policy.amend(
      policy.documents.size,
      Request { withdrawn },
      Map(),
      year_2026.last,
    ) succeeds
    expect policy.latest().history == before.history
    expect policy.documents.sum(it => it.adjustment) == before.premium
  }
}
