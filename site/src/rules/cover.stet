// What a policy covers on one day, and the edits that can be made to it.
import json { Json }
import unicode
import ./rates { Deductible, Kind, Rates, Value, Zone }

pub const max_name_length = 60

// The limit is in bytes, and leaves room for the longest name in any alphabet.
pub type Name = Text where 1 <= it.size <= 4 * max_name_length

// Leaves out capitals, invisible characters, and the kind and number of spaces between words.
pub fn as_it_reads(name: Str) -> Text {
  var visible = ""
  for c in name.chars {
    if not unicode.is_default_ignorable(c) { visible.push_char(c) }
  }

  unicode.name_key(unicode.words(visible).join(" "))
}

pub data Address { street: Name, zone: Zone }
pub data Item { kind: Kind, value: Value }

// An item is known by its name. A canceled policy keeps its details, in case it's reinstated.
pub data Cover {
  holder: Name,
  address: Address,
  deductible: Deductible,
  rates: Rates,
  items: Map<Name, Item>,
  is_canceled: Bool = false,
}

pub Cover is Json

pub fn item_names(covers: [Cover]) -> List<Text> {
  claim every name: Text {
    result.has(name) == any cover in covers { cover.items.has(name) }
  }

  Set.of(covers.flat_map(cover => cover.items.keys())).keys()
}

pub type Edit =
  | move(to: Address)
  | add(name: Name, item: Item)
  | revalue(name: Name, value: Value)
  | remove(name: Name)
  | set_deductible(to: Deductible)
  | rename(holder: Name)
  | rerate(rates: Rates)
  | cancel
  | reinstate

// Why an edit makes no sense.
pub type Objection = item_gone | item_already_covered | policy_canceled | no_effect

// The item that has to be on the policy for this edit to make sense.
pub fn Edit.needed_item(self) -> Text? {
  match self {
    :revalue(name, _) | :remove(name) => name
    else => none
  }
}

// The item that this edit is about.
pub fn Edit.item(self) -> Text? {
  if self is :add(name, _) { name } else { @needed_item() }
}

// Whether this only says who or where the customer is, which can change while there's no cover.
pub fn Edit.is_readdressing(self) -> Bool { self is (:move(_) | :rename(_)) }

pub fn Cover.objection_to(self, what: Edit) -> Objection? {
  // An edit to an item that's gone is never let through.
  claim if what is (:revalue(name, _) | :remove(name)) and not @items.has(name) {
    result == if @is_canceled { Objection.policy_canceled } else { Objection.item_gone }
  }

  // Documents are addressed by the cover, so nothing stops its name or address being put right.
  claim if what is (:move(_) | :rename(_)) {
    result == if already_says(self, what) { some(Objection.no_effect) } else { none }
  }

  // These are all the other objections that there are.
  claim if @is_canceled and what is not (:move(_) | :rename(_)) {
    result == if what is :reinstate { none } else { some(Objection.policy_canceled) }
  }

  claim if not @is_canceled {
    result == match what {
      :revalue(name, _) | :remove(name) if not @items.has(name) => some(Objection.item_gone)
      :add(name, _) if @items.has(name) => some(Objection.item_already_covered)
      else => if already_says(self, what) { some(Objection.no_effect) } else { none }
    }
  }

  if @is_canceled and not what.is_readdressing() {
    return if what is :reinstate { none } else { :policy_canceled }
  }

  if what.needed_item() is some(name) and not @items.has(name) { return :item_gone }
  if what is :add(name, _) and @items.has(name) { return :item_already_covered }
  if @after(what) == self { :no_effect } else { none }
}

pub spec fn already_says(cover: Cover, what: Edit) -> Bool {
  match what {
    :move(address) => cover.address == address
    :add(name, item) => cover.items.get(name) == item
    :revalue(name, value) => cover.items.get(name)?.value == value
    :remove(name) => not cover.items.has(name)
    :set_deductible(deductible) => cover.deductible == deductible
    :rename(holder) => cover.holder == holder
    :rerate(rates) => cover.rates == rates
    :cancel => cover.is_canceled
    :reinstate => not cover.is_canceled
  }
}

pub fn Cover.after(self, what: Edit) -> Cover {
  // The cover then says what the edit does, unless that revalues an item that isn't there.
  claim already_says(result, what) or (what is :revalue(name, _) and not @items.has(name))

  // Nothing else is altered.
  claim what is :move(_) or result.address == @address
  claim what is :set_deductible(_) or result.deductible == @deductible
  claim what is :rename(_) or result.holder == @holder
  claim what is :rerate(_) or result.rates == @rates
  claim what is (:cancel | :reinstate) or result.is_canceled == @is_canceled
  claim every name, item in @items {
    match what {
      :add(other, _) | :remove(other) if other == name => true
      :revalue(other, _) if other == name => result.items.get(name)?.kind == item.kind
      else => result.items.get(name) == item
    }
  }

  // An item comes only by being added, and goes only by being removed.
  claim every name: Text {
    result.items.has(name) == match what {
      :add(added, _) => @items.has(name) or name == added
      :remove(removed) => @items.has(name) and name != removed
      else => @items.has(name)
    }
  }

  var cover = copy self
  match what {
    :move(address) => cover.address = address
    :add(name, item) => cover.items[name] = item
    :revalue(name, value) => if edit cover.items.get(name) is some(item) { item.value = value }
    :remove(name) => cover.items.retain((other, _) => other != name)
    :set_deductible(deductible) => cover.deductible = deductible
    :rename(holder) => cover.holder = holder
    :rerate(rates) => cover.rates = rates
    :cancel => cover.is_canceled = true
    :reinstate => cover.is_canceled = false
  }

  cover
}

// An item's price in cents, from this cover's own rates, area and deductible. Half a cent goes up.
spec fn tariff_price(cover: Cover, item: Item) -> Int {
  for_each_thousand = cover.rates.kinds[Int(item.kind)]
  area_percent = cover.rates.zones[Int(cover.address.zone)]
  deductible_percent = cover.rates.deductibles[Int(cover.deductible)]
  (item.value * for_each_thousand * area_percent * deductible_percent + 5_000_000) / 10_000_000
}

pub fn Cover.price_of(self, item: Item) -> Int {
  claim result == tariff_price(self, item)

  @rates.price(item.kind, item.value, @address.zone, @deductible)
}

// What a whole year of this cover would cost.
pub fn Cover.yearly_rate(self) -> Int {
  claim result >= 0
  claim if @is_canceled { result == 0 }
  claim if not @is_canceled {
    result == @rates.fee + @items.values().sum(item => tariff_price(self, item))
  }

  if @is_canceled { return 0 }
  @rates.fee + @items.values().sum(item => @price_of(item))
}

// Nobody pays for more than they asked for: a change to one item moves the rate by that item's
// price alone, and a new name is free.
pub proof fn an_edit_costs_only_its_own_price(cover: Cover, what: Edit) {
  require not cover.is_canceled and cover.objection_to(what) is none

  spec rise = cover.after(what).yearly_rate() - cover.yearly_rate()
  claim match what {
    :add(_, item) => rise == cover.price_of(item)
    :remove(name) => rise == -cover.price_of(cover.items[name])
    :revalue(name, value) => {
      item = cover.items[name]
      rise == cover.price_of(Item { ..item, value }) - cover.price_of(item)
    }
    :rename(_) => rise == 0
    else => true
  }
}

// Two covers are equal even if their items came in another order, which alters no sum.
pub proof fn equal_covers_cost_the_same(one: Cover, other: Cover) {
  require one == other
  claim one.yearly_rate() == other.yearly_rate()

  permutation_of_equal_maps(one.items, other.items)
}
