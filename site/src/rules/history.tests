import ./samples { city, dollar_a_day, history_of, on }

test "a change counts from the start of its day" {
  history = history_of([(on(3, 1), :move(city)), (on(5, 1), :remove("Bike"))])
  expect history.cover_on(on(2, 28)) == dollar_a_day()
  expect history.cover_on(on(3, 1)).address == city
  expect history.cover_on(on(4, 30)).items.has("Bike")
  expect not history.cover_on(on(5, 1)).items.has("Bike")
}

test "the premium adds up each day at that day's rate" {
  expect history_of([]).premium() == 365_00
  expect history_of([(on(1, 1), :cancel)]).premium() == 0
  expect history_of([(on(12, 31), :cancel)]).premium() == 364_00
  expect history_of([(on(2, 1), :cancel), (on(3, 1), :reinstate)]).premium() == 337_00

  // The city costs $1.36 a day, and March 1 leaves 306 days.
  expect history_of([(on(3, 1), :move(city))]).premium() == 59_00 + 306 * 1_36
}

test "a history refuses a change that's out of order, out of the term or senseless" {
  var history = history_of([(on(5, 1), :remove("Bike"))])
  expect not history.push(Change { effective: on(4, 30), what: :cancel, document: 2 })
  expect not history.push(Change { effective: on(12, 31) + 1, what: :cancel, document: 2 })
  expect not history.push(Change { effective: on(6, 1), what: :revalue("Bike", 5), document: 2 })
  expect history.push(Change { effective: on(5, 1), what: :cancel, document: 2 })
}

test "a saved history is loaded only if it makes sense" {
  history = history_of([(on(3, 1), :revalue("Bike", 5)), (on(5, 1), :remove("Bike"))])
  saved = json.encode(history)
  expect json.try_decode<History>(saved) == history
  expect json.try_decode<History>(saved.replace(`["Bike",5]`, `["Boat",5]`)) is none
}
