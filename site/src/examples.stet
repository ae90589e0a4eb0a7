// The policies that a first visit starts with. They're dated back from today, so they're always in
// force.
import time
import ./rules/cover { Address, Cover, Edit, Item }
import ./rules/history { Change }
import ./rules/rates { Kind, Value, standard_rates }
import ./rules/register { Register }
import ./rules/request { Request }
import ./rules/term { Day, Term }
import ./saved { Report, Saved }

pub fn examples(today: Day) -> Saved {
  Saved { register: example_register(today), reports: example_reports(today) }
}

fn example_reports(today: Day) -> List<Report> {
  [
    Report {
      policy: 1001,
      said: "Oh, did I never say? I moved into town months ago.",
      effective: date(today, -4, 14),
      what: :move(Address { street: "41 Canal Street", zone: :city }),
    },
    Report {
      policy: 1002,
      said: "Why am I still paying for the road bike? I sold it ages ago.",
      effective: date(today, -6, 3),
      what: :remove("Road bike"),
    },
    Report {
      policy: 1003,
      said: "I've been insured elsewhere for a while. Can you backdate that?",
      effective: date(today, -4, 1),
      what: :cancel,
    },
  ]
}

fn example_register(today: Day) -> Register {
  var register = Register()
  add_maya(edit register, today)
  add_tomas(edit register, today)
  add_ingrid(edit register, today)
  register
}

fn add_maya(edit register: Register, today: Day) {
  home = Address { street: "8 Linden Avenue", zone: :suburb }
  items: List<(Text, Kind, Value)> = [
    ("Furniture", :contents, 38_000),
    ("Cello", :instrument, 12_000),
    ("Laptop", :electronics, 1900),
  ]

  number = open(edit register, date(today, -6, 1), "Maya Okafor", home, items)
  ring = Item { kind: :jewelry, value: 6500 }
  amend(edit register, number, date(today, -3, 12), :add("Engagement ring", ring), days_late: 0)
  amend(edit register, number, date(today, -2, 20), :set_deductible(:high), days_late: 0)
}

fn add_tomas(edit register: Register, today: Day) {
  home = Address { street: "212 Foundry Street", zone: :city }
  items: List<(Text, Kind, Value)> = [
    ("Furniture", :contents, 21_000),
    ("Road bike", :bicycle, 3200),
    ("Camera", :electronics, 2400),
  ]

  number = open(edit register, date(today, -8, 1), "Tomás Rivera", home, items)
  gravel_bike = Item { kind: :bicycle, value: 2100 }
  amend(edit register, number, date(today, -5, 9), :add("Gravel bike", gravel_bike), days_late: 0)
  amend(edit register, number, date(today, -3, 17), :revalue("Road bike", 2600), days_late: 0)
}

// This one has already had a change slipped beneath a newer one.
fn add_ingrid(edit register: Register, today: Day) {
  home = Address { street: "3 Lighthouse Lane", zone: :coast }
  items: List<(Text, Kind, Value)> = [
    ("Furniture", :contents, 52_000), ("Seascape in oils", :art, 18_000),
  ]
  number = open(edit register, date(today, -9, 1), "Ingrid Halvorsen", home, items)
  piano = Item { kind: :instrument, value: 24_000 }
  amend(
    edit register,
    number,
    date(today, -6, 5),
    :revalue("Seascape in oils", 26_000),
    days_late: 0,
  )
  amend(edit register, number, date(today, -8, 21), :add("Piano", piano), days_late: 104)
  amend(edit register, number, date(today, -2, 8), :set_deductible(:low), days_late: 0)
}

// A day of the month that's `months` after today's.
fn date(today: Day, months: Int, day: Int) -> Day {
  month = time.Date.from_day_number(today).plus_months(months) else panic("the clock is far out")
  month.with_day(day).day_number()
}

fn open(
  edit register: Register,
  first: Day,
  holder: Str,
  address: Address,
  items: [(Text, Kind, Value)],
) -> Int {
  term = Term.beginning(time.Date.from_day_number(first)) else panic("the clock is far out")
  cover = Cover {
    holder,
    address,
    deductible: :standard,
    rates: standard_rates,
    items: Map.of(items, ((name, kind, value)) => (name, Item { kind, value })),
  }

  register.open(term, cover, first)
}

fn amend(edit register: Register, number: Int, effective: Day, what: Edit, days_late: Int) {
  seen = copy (register.policy(number) else panic("the example has no such policy"))
  request = Request { entered: Change { effective, what, document: seen.documents.size + 1 } }
  register.amend(number, seen, request, Map(), effective + days_late) catch _ {
    panic("an example's change was refused")
  }
}
