// What's been typed into the form for a change, and the change that it comes to.
import time
import ../rules/cover { Address, Edit, Item }
import ../rules/history { Change, History }
import ../rules/policy { Policy }
import ../rules/rates { Deductible, Kind, Rates, Zone }
import ../rules/request { Request }
import ../rules/term { Day }
import ./typed { Gap, Proposal, read_name, read_value, spelled_as_before }

pub table Sort   | label: Str {
  move           | "Moved house"
  add            | "Got a new item"
  revalue        | "An item's value changed"
  remove         | "Sold or lost an item"
  set_deductible | "Changed the deductible"
  rename         | "Changed name"
  rerate         | "Switched to the current rates"
  cancel         | "Canceled the policy"
  reinstate      | "Reinstated the policy"
}

// Each sort of change reads only some of these fields. The others keep what was typed in them.
pub data Entry {
  sort: Sort = :move,
  date: time.Date?,
  street: Text = "",
  zone: Zone,
  new_item: Text = "",
  kind: Kind = :contents,
  item: Text = "",
  value: Int? = none,
  deductible: Deductible,
  holder: Text = "",
  rates: Rates,
}

pub fn Entry.blank(history: History, today: Day, rates: Rates) -> Entry {
  day = history.terms.nearest(today)
  cover = history.cover_on(day)
  date = time.Date.from_day_number(day)
  Entry { date, zone: cover.address.zone, deductible: cover.deductible, rates }
}

// This entry, filled in to say `what` happened on `day`.
pub fn Entry.saying(self, day: Day, what: Edit) -> Entry {
  dated = Entry { ..self, date: time.Date.from_day_number(day) }
  match what {
    :move(address) => Entry { ..dated, sort: :move, street: address.street, zone: address.zone }
    :add(name, item) => Entry {
      ..dated,
      sort: :add,
      new_item: name,
      kind: item.kind,
      value: item.value,
    }
    :revalue(item, value) => Entry { ..dated, sort: :revalue, item, value }
    :remove(item) => Entry { ..dated, sort: :remove, item }
    :set_deductible(deductible) => Entry { ..dated, sort: :set_deductible, deductible }
    :rename(holder) => Entry { ..dated, sort: :rename, holder }
    :rerate(rates) => Entry { ..dated, sort: :rerate, rates }
    :cancel => Entry { ..dated, sort: :cancel }
    :reinstate => Entry { ..dated, sort: :reinstate }
  }
}

// The request to enter this change. A correction gives the position of the change that it replaces.
pub fn Entry.propose(self, policy: Policy, in_place_of: Size? = none) -> Proposal<Request> {
  (history, document) = (policy.latest().history, policy.documents.size + 1)
  entered = @to_change(history, document, other_names: policy.raised_item_names()) catch gap {
    return :unfinished(gap.message)
  }

  request = Request { entered, withdrawn: in_place_of }
  if request.withdrawn_from(history) is some(original)
      and (entered.effective, entered.what) == (original.effective, original.what) {
    return :unfinished("This is the change as it stands. Alter whatever was wrong.")
  }

  :ready(request)
}

// A new item is spelled as it was before, in the history or among `other_names`.
fn Entry.to_change(self, history: History, document: Int, other_names: [Text] = []) -> Change {
  date = @date else fail Gap { message: "Enter the day that it took effect." }
  if not history.terms.has(date.day_number()) {
    years = if history.terms.is_renewed() {
      "one of the policy's years"
    } else {
      "the policy's year"
    }

    fail Gap { message: "Choose a day in {years}." }
  }

  Change {
    effective: date.day_number(),
    what: @to_edit(history.item_names(), other_names),
    document,
  }
}

fn Entry.to_edit(self, known: [Text], other_names: [Text]) -> Edit {
  if @sort is (:revalue | :remove) and not known.has(@item) {
    fail Gap { message: "Choose the item." }
  }

  match @sort {
    :move => :move(Address { street: read_name(@street, "the new address"), zone: @zone })
    :add => {
      // An older history can have two names that read the same, and each has to stay itself.
      typed = read_name(@new_item, "the item's name")
      name = if known.has(typed) { typed } else { spelled_as_before(typed, known + other_names) }
      :add(name, Item { kind: @kind, value: read_value(@value) })
    }
    :revalue => :revalue(@item, read_value(@value))
    :remove => :remove(@item)
    :set_deductible => :set_deductible(@deductible)
    :rename => :rename(read_name(@holder, "the new name"))
    :rerate => :rerate(@rates)
    :cancel => :cancel
    :reinstate => :reinstate
  }
}
