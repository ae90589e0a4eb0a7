// A slow model of the cover and its cost, which shares no code with the rules.
import ../cover { Cover, Edit }
import ../history { Change }
import ../rates { Deductible, Kind, Rates, Zone }
import ../term { Term }

// Each item has its kind and its value.
pub data Model {
  holder: Text,
  street: Text,
  zone: Zone,
  deductible: Deductible,
  rates: Rates,
  is_on: Bool,
  items: Map<Text, (Kind, Int)>,
}

pub fn Model.of(cover: Cover) -> Model {
  var items = Map<Text, (Kind, Int)>()
  for name, item in cover.items { items[name] = (item.kind, Int(item.value)) }
  Model {
    holder: cover.holder,
    street: cover.address.street,
    zone: cover.address.zone,
    deductible: cover.deductible,
    rates: cover.rates,
    is_on: not cover.is_canceled,
    items,
  }
}

// Returns false, and does nothing, if the edit makes no sense.
pub fn Model.make(edit self, what: Edit) -> Bool {
  if not @is_on and what is not (:reinstate | :move(_) | :rename(_)) { return false }
  before = copy self
  match what {
    :move(address) => {
      @street = address.street
      @zone = address.zone
    }
    :set_deductible(deductible) => @deductible = deductible
    :add(name, item) => if not @items.has(name) { @items[name] = (item.kind, Int(item.value)) }
    :revalue(name, value) => if edit @items.get(name) is some(item) { item.1 = value }
    :remove(name) => _ = @items.swap_remove(name)
    :rename(holder) => @holder = holder
    :rerate(rates) => @rates = rates
    :cancel => @is_on = false
    :reinstate => @is_on = true
  }

  self != before
}

// A tariff's entries are found by name here, so that reordering a table's rows is noticed.
const kind_order = [Kind.contents, :bicycle, :jewelry, :instrument, :electronics, :art]
const zone_order = [Zone.country, :suburb, :city, :coast]
const deductible_order = [Deductible.low, :standard, :high]

pub fn Model.yearly_rate(self) -> Int {
  if not @is_on { return 0 }
  area = @rates.zones[zone_order.find(@zone) else panic("that's a new area")]
  excess = @rates.deductibles[deductible_order.find(@deductible) else panic("that's a new amount")]
  var rate = Int(@rates.fee)
  for _, (kind, value) in @items {
    for_each_thousand = @rates.kinds[kind_order.find(kind) else panic("that's a new kind")]
    rate += (for_each_thousand * value * area * excess + 5_000_000) / 10_000_000
  }

  rate
}

// What each day of the term costs.
fn model_costs(opening: Model, term: Term, changes: [Change]) -> List<Int> {
  var model = copy opening, costs = List<Int>()
  days = term.last - term.first + 1
  for offset in 0..days {
    for change in changes {
      if change.effective == term.first + offset and not model.make(change.what) {
        panic("a senseless change was kept")
      }
    }

    rate = model.yearly_rate()
    costs.push(rate * (offset + 1) / days - rate * offset / days)
  }

  costs
}

pub fn model_on(day: Int, opening: Model, changes: [Change]) -> Model {
  var model = copy opening
  for change in changes {
    if change.effective <= day { _ = model.make(change.what) }
  }

  model
}

pub data ModelYear { term: Term, opening: Model, changes: List<Change> }

// Each year comes with the rates that it starts at, and takes the rest from the year before.
pub fn model_years(start: Model, years: [(Term, Rates)], changes: [Change]) -> List<ModelYear> {
  var model = copy start, found = List<ModelYear>()
  for (term, rates) in years {
    model.rates = rates
    own = changes.filter(change => term.first <= change.effective <= term.last)
    found.push(ModelYear { term, opening: model, changes: own })
    model = model_on(term.last, model, own)
  }

  found
}

pub fn ModelYear.costs(self) -> List<Int> { model_costs(@opening, @term, @changes) }
