// Values that the tests of the rules share.
import ./cover { Address, Cover, Item }
import ./rates { standard_rates }

pub const bike = Item { kind: :bicycle, value: 2000 }
pub const cello = Item { kind: :instrument, value: 10_000 }
pub const city = Address { street: "9 Market Street", zone: :city }

// A year of this costs $36.50 for the fee, $208.50 for the cello and $120 for the bike. That's
// $365, or a dollar a day.
pub fn dollar_a_day() -> Cover {
  var items = Map<Text, Item>()
  items["Cello"] = Item { kind: :instrument, value: 13_900 }
  items["Bike"] = bike
  Cover {
    holder: "Ana",
    address: Address { street: "1 Elm Road", zone: :suburb },
    deductible: :standard,
    rates: standard_rates,
    items,
  }
}
