import ./request { Request }
import ./samples { bike, change, city, history_of, on, replayed }
import ./trail { Trail }

// What could be done instead of the last of these changes, once `late` has been entered beneath it.
fn offered(earlier: [Edit], late: Edit) -> List<List<Edit>> {
  history = history_of(earlier.map(what => (on(5, 1), what)))
  steps = replayed(history, Request { entered: change(on(3, 1), late) }, []).steps
  var kinds: Kinds = Map()
  note_kinds(edit kinds, Trail(history).present(), history)
  choices = choices_for(steps[steps.size - 1], kinds, 2)
  choices.map(choice => choice.instead.map(it => it.what))
}

test "a gone item can be put back, or its change can go to another of its kind" {
  expect offered([:add("Tandem", bike), :revalue("Bike", 900)], :remove("Bike"))
    == [[], [:add("Bike", Item { kind: :bicycle, value: 900 })], [:revalue("Tandem", 900)]]

  expect offered([:add("Tandem", bike), :remove("Bike")], :remove("Bike"))
    == [[], [:remove("Tandem")]]
}

test "adding an item twice can become a revaluation, if the values differ" {
  cheaper = Item { ..bike, value: 700 }
  expect offered([:add("Tandem", cheaper)], :add("Tandem", bike)) == [[], [:revalue("Tandem", 700)]]
  expect offered([:add("Tandem", bike)], :add("Tandem", bike)) == [[]]
}

test "a canceled policy can be reinstated for a change" {
  expect offered([:remove("Bike")], :cancel) == [[], [:reinstate, :remove("Bike")]]
  expect offered([:cancel], :cancel) == [[]]
}

test "a change that repeats the late one can only be dropped" {
  expect offered([:move(city)], :move(city)) == [[]]
  expect offered([:move(city)], :remove("Bike")).is_empty()
}

test "an item that's put back keeps its kind" {
  expect offered([:revalue("Cello", 2000)], :remove("Cello"))
    == [[], [:add("Cello", Item { kind: :instrument, value: 2000 })]]
}
