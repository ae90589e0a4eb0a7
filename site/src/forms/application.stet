// What's been typed into the form for a new policy, and the history that it would begin with.
import time
import ../rules/cover { Address, Cover, Item, Name }
import ../rules/history { History }
import ../rules/rates { Deductible, Kind, Rates, Zone }
import ../rules/term { Term }
import ../rules/terms { Terms }
import ./typed { Gap, Proposal, read_name, read_value, spelled_as_before }

pub data ItemLine { key id: Int, name: Text = "", kind: Kind = :contents, value: Int? = none }

pub data Application {
  holder: Text = "",
  street: Text = "",
  zone: Zone = :suburb,
  starts: time.Date?,
  deductible: Deductible = :standard,
  lines: List<ItemLine> = [ItemLine { id: 1 }],
}

pub fn Application.add_line(edit self) {
  @lines.push(ItemLine { id: (@lines.last()?.id else 0) + 1 })
}

pub fn Application.propose(self, rates: Rates) -> Proposal<History> {
  :ready(@to_history(rates) catch gap { return :unfinished(gap.message) })
}

fn Application.to_history(self, rates: Rates) -> History {
  holder = read_name(@holder, "the policyholder's name")
  address = Address { street: read_name(@street, "the address"), zone: @zone }
  starts = @starts else fail Gap { message: "Enter the first day of cover." }
  term = Term.beginning(starts) else fail Gap { message: "Choose an earlier first day." }
  History(Terms(term), Cover {
    holder,
    address,
    deductible: @deductible,
    rates,
    items: read_items(@lines),
  })
}

// A line that's wholly blank is skipped.
fn read_items(lines: [ItemLine]) -> Map<Name, Item> {
  var items = Map<Name, Item>()
  for line in lines {
    if line.name.is_blank() and line.value is none { continue }
    name = spelled_as_before(read_name(line.name, "each item's name"), items.keys())
    if items.has(name) {
      fail Gap { message: "Two items are called {name}. Give each its own name." }
    }

    items[name] = Item { kind: line.kind, value: read_value(line.value) }
  }

  if items.is_empty() { fail Gap { message: "Enter at least one item." } }
  items
}
