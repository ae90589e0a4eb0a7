import ./request { Request }
import ./samples { bike, change, city, history_of, on, replayed }

fn edits(result: Replay) -> List<Edit> { result.history.changes.map(it => it.what) }

fn verdicts(result: Replay) -> List<Verdict> { result.steps.map(it => it.verdict) }

fn revalued_twice() -> History {
  history_of([(on(4, 1), :revalue("Bike", 2500)), (on(5, 1), :revalue("Bike", 3000))])
}

fn bike_sold() -> Request { Request { entered: change(on(3, 1), :remove("Bike")) } }

test "a late change slips beneath the newer ones, which are made again" {
  result = replayed(revalued_twice(), Request { entered: change(on(3, 1), :move(city)) }, [])
  expect edits(result) == [:move(city), :revalue("Bike", 2500), :revalue("Bike", 3000)]
  expect result.is_settled() and result.history.cover_on(on(4, 1)).address == city
}

test "a change goes after the others on its day, but a correction keeps its place" {
  history = history_of([(on(4, 1), :add("Tandem", bike)), (on(4, 1), :revalue("Tandem", 900))])
  entered = replayed(history, Request { entered: change(on(4, 1), :revalue("Tandem", 5)) }, [])
  expect edits(entered) == [:add("Tandem", bike), :revalue("Tandem", 900), :revalue("Tandem", 5)]

  cheaper = Edit.add("Tandem", cover.Item { ..bike, value: 700 })
  corrected = replayed(history, Request { entered: change(on(4, 1), cheaper), withdrawn: 0 }, [])
  expect edits(corrected) == [cheaper, :revalue("Tandem", 900)]
}

test "each later change to an item that's gone is raised" {
  result = replayed(revalued_twice(), bike_sold(), [])
  expect verdicts(result) == [:fits, :raised(:item_gone), :raised(:item_gone)]
  expect not result.is_settled()
}

test "withdrawing an item raises what was done to it" {
  history = history_of([(on(4, 1), :add("Tandem", bike)), (on(5, 1), :remove("Tandem"))])
  expect verdicts(replayed(history, Request { withdrawn: 0 }, [])) == [:raised(:item_gone)]
}

test "dropping one change leaves the next raised, and putting the item back mends it" {
  history = revalued_twice()
  drop = Decision { change: history.changes[0], objection: :item_gone, instead: [] }
  expect verdicts(replayed(history, bike_sold(), [(0, drop)]))
    == [:fits, :decided(drop), :raised(:item_gone)]

  put_back = Decision { ..drop, instead: [change(on(4, 1), :add("Bike", bike))] }
  result = replayed(history, bike_sold(), [(0, drop), (0, put_back)])
  expect verdicts(result) == [:fits, :decided(put_back), :fits]
  expect edits(result) == [:remove("Bike"), :add("Bike", bike), :revalue("Bike", 3000)]
}

test "a decision that doesn't fit leaves the change raised" {
  history = revalued_twice()
  drop = Decision { change: history.changes[0], objection: :item_gone, instead: [] }
  for unfit in [
    Decision { ..drop, objection: :policy_canceled },
    Decision { ..drop, change: history.changes[1] },
    Decision { ..drop, instead: [change(on(4, 2), :add("Bike", bike))] },
    Decision {
      ..drop,
      instead: [change(on(4, 1), :move(city)), change(on(4, 1), :remove("Bike"))],
    },
  ] {
    result = replayed(history, bike_sold(), [(0, unfit)])
    expect verdicts(result)[1] == :raised(:item_gone) and edits(result) == [:remove("Bike")]
  }
}

test "of two changes that are alike, each gets the answer that was given for it" {
  values = [5, 6, 5]
  history = history_of(values.map(value => (on(4, 1), Edit.revalue("Bike", value))))
  drop = Decision { change: history.changes[0], objection: :item_gone, instead: [] }
  put_back = Decision { ..drop, instead: [change(on(4, 1), :add("Bike", bike))] }
  expect verdicts(replayed(history, bike_sold(), [(0, drop)]))[3] == :raised(:item_gone)
  expect verdicts(replayed(history, bike_sold(), [(0, drop), (2, put_back)]))
    == [:fits, :decided(drop), :raised(:item_gone), :decided(put_back)]
}
