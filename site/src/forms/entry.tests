import ../rules/rates { standard_rates }
import ../rules/samples { bike, change, city, history_of, on }

fn blank() -> Entry { Entry.blank(history_of([]), on(6, 15), standard_rates) }

fn gap_in(entry: Entry) -> Text {
  _ = entry.to_change(history_of([]), 2) catch gap { return gap.message }
  ""
}

test "an entry reads back as the change that filled it in" {
  edits: List<Edit> = [
    :move(city),
    :add("Tandem", bike),
    :revalue("Bike", 5),
    :remove("Cello"),
    :set_deductible(:low),
    :rename("Ana Ruiz"),
    :rerate(Rates { ..standard_rates, fee: 1 }),
    :cancel,
    :reinstate,
  ]

  for what in edits {
    expect blank().saying(on(3, 1), what).to_change(history_of([]), 2) == change(on(3, 1), what)
  }
}

test "an item's name is matched however it's spelled" {
  entry = Entry { ..blank(), sort: :add, new_item: " bIKE ", kind: :bicycle, value: 2000 }
  expect entry.to_change(history_of([]), 2).what == :add("Bike", bike)
}

test "two items that were already insured under names that read the same stay apart" {
  history = history_of([(on(2, 1), :add("Road bike", bike)), (on(3, 1), :add("Road  bike", bike))])
  for it in history.changes {
    expect blank().saying(it.effective, it.what).to_change(history, 1) == it
  }
}

test "an unfinished entry says what it needs" {
  expect gap_in(Entry { ..blank(), street: " \u{a0}" }) == "Enter the new address."
  expect gap_in(Entry { ..blank(), street: "界".repeat(60) }) == ""
  expect gap_in(Entry { ..blank(), street: "x".repeat(61) })
    == "Keep the new address to 60 characters."
  expect gap_in(Entry { ..blank(), date: none }) == "Enter the day that it took effect."
  expect gap_in(blank().saying(on(12, 31) + 1, :cancel)) == "Choose a day in the policy's year."
  expect gap_in(Entry { ..blank(), sort: :remove }) == "Choose the item."
  for value in [0, -1, 2_000_001] {
    expect gap_in(Entry { ..blank(), sort: :revalue, item: "Bike", value })
      == "Enter a value in whole dollars, from $1 to $2,000,000."
  }
}
