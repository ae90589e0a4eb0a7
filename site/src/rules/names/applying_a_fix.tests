import json
import ../history { History }
import ../samples { bike, city, history_of, on }

// The item is sold, and another is bought under its name.
fn with_item(name: Name) -> History {
  history_of([
    (on(2, 1), :add(name, bike)),
    (on(3, 1), :revalue(name, 5)),
    (on(3, 1), :revalue("Bike", 7)),
    (on(4, 1), :rename("Tandom")),
    (on(5, 1), :remove(name)),
    (on(6, 1), :move(city)),
    (on(7, 1), :add(name, Item { kind: :art, value: 900 })),
    (on(8, 1), :cancel),
  ])
}

test "a fixed history is the one that the right name would have made" {
  fixed = with_item("Tandom").fixed(NameFix { wrong: "Tandom", right: "Tandem" })
  expect json.encode(fixed) == json.encode(with_item("Tandem")) and fixed == with_item("Tandem")
}

test "an item of the opening cover keeps its place, and can have its old name back" {
  history = with_item("Tandem")
  fixed = history.fixed(NameFix { wrong: "Cello", right: "Violoncello" })
  expect fixed.cover_on(on(2, 1)).items.keys() == ["Violoncello", "Bike", "Tandem"]
  expect fixed.year(0).daily_costs() == history.year(0).daily_costs()
  again = fixed.fixed(NameFix { wrong: "Violoncello", right: "Cello" })
  expect json.encode(again) == json.encode(history)
}

test "a history admits a fix only to an item that it has, and to a name that it never had" {
  history = history_of([(on(1, 1), :remove("Bike")), (on(2, 1), :add("Tandem", bike))])
  expect history.admits(NameFix { wrong: "Bike", right: "Bicycle" })
  expect not history.admits(NameFix { wrong: "Boat", right: "Bicycle" })
  expect not history.admits(NameFix { wrong: "Tandem", right: "Bike" })
  expect not history.admits(NameFix { wrong: "Tandem", right: "Tandem" })
}
