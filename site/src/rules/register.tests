// Runs of generated changes and decisions, checked against a slow model that shares no code with
// the rules.
import ./choices { choices_for }
import ./cover { Address, Edit, Item }
import ./history { Change }
import ./rates { Deductible, Zone }
import ./replay { replay }
import ./samples { dollar_a_day, year_2026 }

// There are few days, items and values, so that changes often collide.
type Pick = Int where 0 <= it <= 2
type Slot = Int where 0 <= it <= 4

type Happening =
  | move(Zone)
  | add(Pick, Pick)
  | revalue(Pick, Pick)
  | remove(Pick)
  | deductible(Deductible)
  | cancel
  | reinstate

data Visit { day: Slot, happening: Happening?, withdrawn: Slot?, answer: Pick }

const offsets = [0, 59, 60, 200, 364]
const names: List<Text> = ["Bike", "Cello", "Tandem"]
const values = [2000, 777, 2_000_000]

fn edit_for(happening: Happening) -> Edit {
  match happening {
    :move(zone) => :move(Address { street: "1 Elm Road", zone })
    :add(name, value) => :add(names[name], Item { kind: :bicycle, value: values[value] })
    :revalue(name, value) => :revalue(names[name], values[value])
    :remove(name) => :remove(names[name])
    :deductible(deductible) => :set_deductible(deductible)
    :cancel => :cancel
    :reinstate => :reinstate
  }
}

// Each item has its rate and its value.
data Model {
  zone: Int = 100,
  deductible: Int = 100,
  is_on: Bool = true,
  items: Map<Text, (Int, Int)>,
}

fn opening_model() -> Model {
  var items = Map<Text, (Int, Int)>()
  items["Cello"] = (1500, 13_900)
  items["Bike"] = (6000, 2000)
  Model { items }
}

// Returns false, and does nothing, if the edit makes no sense.
fn Model.make(edit self, what: Edit) -> Bool {
  if not @is_on and what is not :reinstate { return false }
  before = copy self
  match what {
    :move(address) => @zone = [85, 100, 140, 165][Int(address.zone)]
    :set_deductible(deductible) => @deductible = [115, 100, 88][Int(deductible)]
    :add(name, item) => if not @items.has(name) {
      @items[name] = ([800, 6000, 1800, 1500, 3000, 1000][Int(item.kind)], Int(item.value))
    }
    :revalue(name, value) => if edit @items.get(name) is some(item) { item.1 = value }
    :remove(name) => _ = @items.swap_remove(name)
    :cancel => @is_on = false
    :reinstate => @is_on = true
    else => panic("the model isn't given this edit")
  }

  self != before
}

fn model_premium(changes: [Change]) -> Int {
  var model = opening_model(), total = 0
  for offset in 0..365 {
    for change in changes {
      if change.effective == year_2026.first + offset and not model.make(change.what) {
        panic("a senseless change was kept")
      }
    }

    if not model.is_on { continue }
    var rate = 3650
    for _, item in model.items {
      rate += (item.0 * item.1 * model.zone * model.deductible + 5_000_000) / 10_000_000
    }

    total += rate * (offset + 1) / 365 - rate * offset / 365
  }

  total
}

fn request_for(visit: Visit, policy: Policy) -> Request {
  count = policy.latest().history.changes.size
  effective = year_2026.first + offsets[visit.day]
  document = policy.documents.size + 1
  Request {
    entered: visit.happening.map(it => Change { effective, what: edit_for(it), document }),
    withdrawn: if visit.withdrawn is some(at) and at < count { Size(at) } else { none },
  }
}

// Settles the raised changes in order, each by one of the choices that the page would offer.
fn decide_all(policy: Policy, request: Request, answer: Int) -> List<Decision> {
  history = policy.latest().history
  var decisions = List<Decision>()
  for _ in 0..=history.changes.size + 1 {
    steps = replay(history, request, decisions).steps
    step = steps.first_where(it => it.verdict is :raised(_)) else return decisions
    choices = choices_for(step, history, policy.documents.size + 1)
    decisions.push(choices[answer % choices.size])
  }

  panic("a choice that was offered didn't settle its change")
}

// Whether the replay raised just what the model finds senseless.
fn raises_as_the_model_does(policy: Policy, request: Request, decisions: [Decision]) -> Bool {
  var model = opening_model()
  for step in replay(policy.latest().history, request, decisions).steps {
    if model.make(step.change.what) != (step.verdict is :fits) { return false }
    if step.verdict is not :decided(decision) { continue }
    for change in decision.instead { _ = model.make(change.what) }
  }

  true
}

test "any run of changes and decisions agrees with the model" (visits: [Visit; 10]) {
  var register = Register()
  number = register.open(year_2026, dollar_a_day(), year_2026.first)
  for visit in visits {
    before = copy register.policies[0]
    request = request_for(visit, before)
    if not request.is_valid_for(before.latest().history) { continue }
    decisions = decide_all(before, request, visit.answer)
    expect raises_as_the_model_does(before, request, decisions)

    register.amend(
      number, before.documents.size, request, decisions, year_2026.last,
    ) catch refusal {
      expect refusal is :senseless and register.policies[0] == before
      continue
    }

    after = register.policies[0]
    latest = after.latest()
    expect after.documents.sum(it => it.adjustment) == model_premium(latest.history.changes)

    // The days before the earliest change that was touched keep their cover.
    touched = [latest.entered, latest.withdrawn].filter_map(it => it?.effective).min()
      else panic("nothing changed")
    if touched > year_2026.first {
      expect latest.history.cover_on(touched - 1) == before.latest().history.cover_on(touched - 1)
    }
  }

  expect json.decode<Register>(json.encode(register)) == register
}
