// What a policy covers on one day, and the edits that can be made to it.
import json { Json }
import ./rates { Deductible, Kind, Rates, Value, Zone }

pub const max_name_length = 60

// The limit is in bytes, and leaves room for the longest name in any alphabet.
pub type Name = Text where 1 <= it.size <= 4 * max_name_length

pub data Address { street: Name, zone: Zone }
pub data Item { kind: Kind, value: Value }

// An item is known by its name. A canceled policy keeps its details, in case it's reinstated.
pub data Cover {
  holder: Name,
  address: Address,
  deductible: Deductible,
  rates: Rates,
  items: Map<Name, Item>,
  is_canceled: Bool = false,
}

pub Cover is Json

pub type Edit =
  | move(to: Address)
  | add(name: Name, item: Item)
  | revalue(name: Name, value: Value)
  | remove(name: Name)
  | set_deductible(to: Deductible)
  | rename(holder: Name)
  | rerate(rates: Rates)
  | cancel
  | reinstate

// Why an edit makes no sense.
pub type Objection = item_gone | item_already_covered | policy_canceled | no_effect

// The item that has to be on the policy for this edit to make sense.
pub fn Edit.needed_item(self) -> Text? {
  match self {
    :revalue(name, _) | :remove(name) => name
    else => none
  }
}

pub fn Cover.objection_to(self, what: Edit) -> Objection? {
  // An edit to an item that's gone is never let through.
  claim if what is (:revalue(name, _) | :remove(name)) and not @items.has(name) {
    result == if @is_canceled { Objection.policy_canceled } else { Objection.item_gone }
  }

  claim if @is_canceled { (result is none) == (what is :reinstate) }

  if @is_canceled {
    return if what is :reinstate { none } else { :policy_canceled }
  }

  if what.needed_item() is some(name) and not @items.has(name) { return :item_gone }
  if what is :add(name, _) and @items.has(name) { return :item_already_covered }
  if @after(what) == self { :no_effect } else { none }
}

pub fn Cover.after(self, what: Edit) -> Cover {
  // An item comes only by being added, and goes only by being removed.
  claim every name: Text {
    result.items.has(name) == match what {
      :add(added, _) => @items.has(name) or name == added
      :remove(removed) => @items.has(name) and name != removed
      else => @items.has(name)
    }
  }

  var cover = copy self
  match what {
    :move(address) => cover.address = address
    :add(name, item) => cover.items[name] = item
    :revalue(name, value) => if edit cover.items.get(name) is some(item) { item.value = value }
    :remove(name) => cover.items.retain((other, _) => other != name)
    :set_deductible(deductible) => cover.deductible = deductible
    :rename(holder) => cover.holder = holder
    :rerate(rates) => cover.rates = rates
    :cancel => cover.is_canceled = true
    :reinstate => cover.is_canceled = false
  }

  cover
}

pub fn Cover.price_of(self, item: Item) -> Int {
  @rates.price(item.kind, item.value, @address.zone, @deductible)
}

// What a whole year of this cover would cost.
pub fn Cover.yearly_rate(self) -> Int {
  claim result >= 0
  claim if @is_canceled { result == 0 }

  if @is_canceled { return 0 }
  @rates.fee + @items.values().sum(item => @price_of(item))
}
