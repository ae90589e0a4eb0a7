// The ways to settle a change that was raised. These are only suggestions, since the replay checks
// whichever is chosen.
import ./cover { Edit, Item, Objection }
import ./history { Change, History }
import ./rates { Kind }
import ./replay { Decision, Step }
import ./trail { Mark }

// The kind of item that each revaluation or removal was about when it last made sense, by the
// change's id. The name won't do, since it may have been used for items of two kinds.
pub type Kinds = Map<Int, Kind>

// `marks` are those of the history's changes.
pub fn note_kinds(edit kinds: Kinds, marks: [Mark], history: History) {
  for position, mark in marks {
    name = mark.change.what.needed_item() else continue
    kinds[mark.id] = history.covers[position].items[name].kind
  }
}

// `document` is the one being prepared.
pub fn choices_for(step: Step, kinds: Kinds, document: Int) -> List<Decision> {
  // A change that's raised can always be dropped, so nobody gets stuck.
  claim if step.objection() is some(objection) {
    result.first() == Decision { change: step.change, objection, instead: [] }
  }

  // Whichever is chosen, the replay will accept it.
  claim if step.objection() == step.cover.objection_to(step.change.what) {
    every choice in result {
      if choice.settles(step.change, step.cover) returns settles { settles }
    }
  }

  objection = step.objection() else return []
  change = step.change
  var choices: List<Decision> = [Decision { change, objection, instead: [] }]
  for edits in alternatives(step, objection, kinds) {
    instead = edits.map(what => if what == change.what {
      change
    } else {
      Change { ..change, what, document }
    })

    choice = Decision { change, objection, instead }
    if choice.settles(change, step.cover) { choices.push(choice) }
  }

  choices
}

fn alternatives(step: Step, objection: Objection, kinds: Kinds) -> List<List<Edit>> {
  what = step.change.what
  match objection {
    :item_gone => alternatives_for_gone_item(step, kinds)
    :item_already_covered => if what is :add(name, item) {
      [[:revalue(name, item.value)]]
    } else {
      []
    }
    :policy_canceled => if what is :cancel { [] } else { [[:reinstate, what]] }
    :no_effect => []
  }
}

// The item may have come back, or the change may have been meant for another of its kind.
fn alternatives_for_gone_item(step: Step, kinds: Kinds) -> List<List<Edit>> {
  kind = kinds.get(step.id) else return []
  name = step.change.what.needed_item() else return []
  others = step.cover.items.filter((_, item) => item.kind == kind).keys()

  if step.change.what is not :revalue(_, value) { return others.map(other => [:remove(other)]) }
  var found: List<List<Edit>> = [[:add(name, Item { kind, value })]]
  for other in others { found.push([:revalue(other, value)]) }

  found
}
